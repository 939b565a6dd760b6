// With no frequency set, we choose one that's clear of the signals that we've heard.

import ./club { Club, cq }
import ../sequencer { Transmission }
import ../settings { Settings }

test "a slot that we sent in isn't counted as listened to, though the next is planned already" {
  var club = Club(Settings { lowest_hz: 1400, highest_hz: 1500 })
  club.hear_signal(0, hz: 1500)
  for slot in [2, 4] {
    expect club.transmit(slot) == cq
    expect club.planned_hz(slot + 2) == 1440
    _ = club.hear(slot, [])
  }

  // This drives us off our frequency, and the signal on the preferred one may still be there.
  club.hear_signal(6, hz: 1440)
  expect club.sequencer.plan(8) == :hold(:no_clear_frequency)
}

test "any signal in our slots is avoided, whatever it says and however weak it is" {
  text = each("", "TNX BOB GL", "CQ K1ABC FN42", "W1XYZ K1ABC -03", "S59ABC K1ABC 73")
  var club = Club(Settings { lowest_hz: 1500 })
  club.hear_signal(2, text, snr: each(-99, 99), hz: 1500)
  _ = club.hear(2, [])
  expect club.planned_hz(4) == 1560
}

test "we stay on our frequency when a station answers on it" {
  var club = Club()
  expect club.planned_hz(2) == 1500
  club.hear_signal(3, "S59ABC K1ABC FN42", hz: 1500)
  expect club.planned_hz(4) == 1500
}

test "our own signal doesn't drive us away" {
  var club = Club()
  _ = club.answer(1, ["S59ABC K1ABC FN42"])
  club.hear_signal(2, "K1ABC S59ABC -10", hz: 1500)
  expect club.planned_hz(4) == 1500
}

test "a signal with our call sign is avoided if we weren't sending, and isn't answered" {
  var club = Club(Settings { lowest_hz: 1500 })
  club.hear_signal(each(0, 1), each(cq, "K1ABC S59ABC -10", "S59ABC S59ABC JN76"), hz: 1500)
  expect club.sequencer.plan(2) == :send(Transmission { text: cq, hz: 1560 })
}

test "with no clear frequency we listen, and the reply waits" {
  var club = Club(Settings { lowest_hz: 1500, highest_hz: 1500 })
  club.hear_signal(0, hz: 1520)
  for slot in [1, 3] {
    expect club.answer(slot, ["S59ABC K1ABC FN42"]) == "(no_clear_frequency)"
    _ = club.hear(slot + 1, [])
  }

  expect club.transmit(6) == "K1ABC S59ABC -10"
}

test "a wider spacing keeps us further from a signal" {
  (settings, hz) = each((Settings { spacing_hz: 100 }, 1410), (Settings {}, 1450))
  var club = Club { ..Club(settings), shows_hz: true }
  club.will_hear("TNX BOB GL", [2], hz: 1510)
  expect club.run_to(4) == ["4 {cq} at {hz}"]
}
