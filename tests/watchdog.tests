// Nothing is sent unless the operator has been active lately.

import ./club { Club, cq }
import ../sequencer { Sequencer }
import ../settings { Settings }

test "the watchdog stops transmission until the operator is back, whatever is heard" {
  var club = Club(Settings { watchdog_slots: 4 })
  expect club.answer(3, ["S59ABC K1ABC FN42"]) == "K1ABC S59ABC -10"
  expect club.answer(5, ["S59ABC K1ABC R-03"]) == "(no_operator)"
  club.sequencer.operator_active(7)
  expect club.transmit(8) == "K1ABC S59ABC RR73 (logged)"
  expect club.answer(11, ["S59ABC K1ABC R-03"]) == "(no_operator)"
}

test "nothing is sent before any activity, after a halt, or on activity in the future" {
  var club = Club { sequencer: Sequencer("S59ABC", "JN76", Settings {}) }
  expect club.answer(1, ["S59ABC K1ABC FN42"]) == "(no_operator)"
  club.sequencer.operator_active(1)
  club.sequencer.halt()
  expect club.transmit(2) == "(no_operator)"
  club.sequencer.operator_active(u32.max_value())
  expect club.transmit(2) == "(no_operator)"
}

test "activity from before the clock was set back doesn't start us up when its slot comes" {
  var club = Club()
  club.sequencer.operator_active(100)
  for slot in 2..130 by 2 { expect club.transmit(slot) == "(no_operator)" }
  club.sequencer.operator_active(129)
  expect club.transmit(130) == cq
}

test "activity still counts after a plan that came just too late for its slot" {
  var club = Club()
  club.sequencer.operator_active(5)
  expect club.transmit(4) == "(no_operator)"
  expect club.transmit(6) == cq
}
