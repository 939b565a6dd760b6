const narrow = Settings { lowest_hz: 1400, highest_hz: 1600 }

fn band(ours: [i32], theirs: [i32] = []) -> Band {
  var heard = Band {}
  for hz in ours { heard.our_slots.add(hz) }
  for hz in theirs { heard.their_slots.add(hz) }
  heard
}

test "the clear frequency that's nearest to the preferred one is chosen" {
  expect band([]).choose(none, narrow) == 1500
  expect band([1440, 1560]).choose(none, narrow) == 1500
  expect band([1441]).choose(none, narrow) == 1501
  expect band([1510], theirs: [1440]).choose(none, narrow) == 1570
}

test "we move only for a signal in our own slots" {
  expect band([], theirs: [1420]).choose(1420, narrow) == 1420
  expect band([1420]).choose(1420, narrow) == 1500
}

test "a crowded band is shared with their slots, but never with ours" {
  crowd: [i32; 2] = [1450, 1550]
  expect band([1510], theirs: crowd).choose(none, narrow) == 1450
  expect band(crowd).choose(1500, narrow) is none
}

test "both edges of the passband can be used" {
  expect band([1460, 1550]).choose(none, narrow) == 1400
  expect band([1450, 1540]).choose(none, narrow) == 1600
  top = Settings { lowest_hz: 65535, preferred_hz: 65535, highest_hz: 65535 }
  expect band([]).choose(none, top) == 65535
}

test "a signal is remembered until two more slots have been listened to" {
  var survey = Survey()
  survey.begin_slot(0)
  survey.add(1500)
  for _ in 0..3 { survey.begin_slot(100) }
  expect not survey.is_clear(1500, 60)
  survey.begin_slot(102)
  expect survey.is_clear(1500, 60)
}
