// A station that we're working is heard in our own slots, where it can't hear us.

import ./club { Club, cq }
import ../settings { Settings }

const report = "K1ABC S59ABC -10"
const k1_calls = "S59ABC K1ABC FN42"
const k1_rogers = "S59ABC K1ABC R-03"
const k1_calls_cq = "CQ K1ABC FN42"

// K1ABC says one thing to us in slot 5, and this is heard in slot 6 while we're stopped.
fn club_after_move(to_us: Str, in_our_slot: Str, settings: Settings = Settings {}) -> Club {
  var club = Club(settings)
  club.will_hear(k1_calls, [3])
  club.will_hear(to_us, [5])
  club.will_hear(in_our_slot, [6])
  expect club.run_to(5) == ["4 {report}"]
  club.stop_until(6)
  club
}

test "a station that has moved to our slots gets its RR73 only when it asks again" {
  moved = each(k1_calls_cq, "CQ JA K1ABC", "W9XX <K1ABC> -07", k1_rogers, "S59ABC K1ABC 73")
  var club = club_after_move(k1_rogers, moved)
  expect club.run_to(9) == ["8 {cq}"]
  expect club.hear_late(k1_rogers).is_empty()
  expect club.plan_next() == "K1ABC S59ABC RR73"
  entry = club.sequencer.sent(10) else panic("not logged")
  expect entry.call == "K1ABC" and entry.report_sent == -10 and entry.report_received == -3
}

test "it isn't a partner, so we change slots at once if it's picked, and call it" {
  var club = club_after_move(k1_rogers, k1_calls_cq)
  club.pick("K1ABC")
  expect club.run_to(7) == ["7 K1ABC S59ABC JN76"]
}

test "it isn't overdue, so a CQ is answered" {
  var club = club_after_move(k1_rogers, k1_calls_cq)
  club.will_hear("CQ JA1XYZ PM95", [13])
  club.stop_until(13)
  expect club.run_to(14) == ["14 JA1XYZ S59ABC JN76"]
}

test "it has called for no reply, so its CQ from the other slots is answered" {
  var club = club_after_move(k1_rogers, k1_calls_cq)
  club.will_hear(k1_calls_cq, [7])
  expect club.run_to(8) == ["8 K1ABC S59ABC JN76"]
}

test "it gets no try back" {
  var club = club_after_move(k1_calls, k1_calls_cq, Settings { max_tries: 2 })
  club.will_hear(k1_calls, [9])
  expect club.run_to(12) == ["8 {cq}", "10 {report}", "12 {cq}"]
}

test "it's forgotten no later for being heard in our slots" {
  var club = club_after_move(k1_rogers, k1_rogers, Settings { forget_after_slots: 5 })
  club.will_hear(k1_rogers, [11])
  expect club.run_to(12) == ["8 {cq}", "10 {cq}", "12 K1ABC S59ABC R-10"]
}

test "free text, or a message that's only addressed to it, cancels nothing" {
  var club = club_after_move(k1_rogers, each("TNX K1ABC GL", "K1ABC W9XX -07"))
  expect club.run_to(8) == ["8 K1ABC S59ABC RR73", "8 log K1ABC"]
}

test "a plan that was already made isn't withdrawn" {
  var club = club_after_move(k1_rogers, "")
  club.sequencer.operator_active(7)
  expect club.sequencer.plan(8) is :send(planned) and planned.text == "K1ABC S59ABC RR73"
  expect club.hear_late(k1_calls_cq).is_empty()
  expect club.sequencer.sent(8)?.call == "K1ABC"
}
