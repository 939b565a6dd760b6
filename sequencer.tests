// The settings, the order of the calls, and what can only be seen from inside a sequencer. The
// tests of each other topic are in tests/.

import ./tests/club { Club, cq }

test "we send only in our own slots, and only to stations in the others" {
  var club = Club(Settings { sends_in: :odd })
  expect club.answer(1, ["S59ABC W1XYZ FN42"]) == "(not_our_slot)"
  expect club.transmit(3) == cq
  expect club.answer(4, ["S59ABC K1ABC FN42"]) == "K1ABC S59ABC -10"
}

test "a signal in our slots is avoided for as long as we send over our chance to hear it" {
  var club = Club(Settings { lowest_hz: 1400, highest_hz: 1500 })
  club.hear_signal(0, hz: 1500)
  for slot in 1..11 by 2 {
    club.hear_signal(slot, "S59ABC K1ABC FN42", hz: 1440)
    expect club.planned_hz(slot + 1) == 1440
    _ = club.hear(slot + 1, [])
    _ = club.confirm(slot + 1)
  }

  expect not club.sequencer.band.our_slots.newer.is_empty()
}

test "calls that are out of order are refused" {
  var club = Club()
  expect club.confirm(0) fails :not_planned
  _ = club.answer(1, ["S59ABC K1ABC FN42"])
  expect club.confirm(2) fails :not_planned
  expect club.sequencer.plan(2) == :hold(:slot_is_over)
  expect club.hear(1, ["S59ABC K1ABC R-03"]) fails :out_of_order
  expect club.sequencer.plan(4) is :send(_)
  expect club.confirm(6) fails :not_planned
  _ = club.hear(5, [])
  expect club.confirm(4) fails :out_of_order
}

test "bad settings are refused" {
  expect Sequencer("CLUB", "JN76", Settings {}) fails :call
  expect Sequencer("S59ABC", "JN76TB", Settings {}) fails :square
  expect Club(Settings { max_tries: 0 }) fails :max_tries
  expect Club(Settings { forget_after_slots: 1 }) fails :forget_after_slots
  expect Club(Settings { preferred_hz: each(299, 2701) }) fails :frequencies
  expect Club(Settings { spacing_hz: 0 }) fails :frequencies
  expect Club(Settings { pick_tries: 0 }) fails :pick_tries
}

test "the defaults are the ones that README.md and the header give" {
  expect default_settings() == Settings {
    sends_in: :even,
    watchdog_slots: 24,
    max_tries: 3,
    forget_after_slots: 20,
    cqs_in_a_row: 4,
    answers_cqs: true,
    lowest_hz: 300,
    preferred_hz: 1500,
    highest_hz: 2700,
    spacing_hz: 60,
    pick_tries: 10,
  }
}
