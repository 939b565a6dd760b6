// A contact goes from its first message to its one entry in the log.

import ./club { Club, cq }
import ../sequencer { Hold }
import ../settings { Settings }

test "a caller is logged at our first RR73, and gets another each time it repeats itself" {
  var club = Club()
  expect club.answer(1, ["S59ABC K1ABC FN42"]) == "K1ABC S59ABC -10"
  expect club.answer(3, ["S59ABC K1ABC FN42"]) == "K1ABC S59ABC -10"
  expect club.answer(5, ["S59ABC K1ABC R-03"]) == "K1ABC S59ABC RR73 (logged)"
  for slot in 7..19 by 2 {
    expect club.answer(slot, ["S59ABC K1ABC R-03"]) == "K1ABC S59ABC RR73"
  }

  expect club.answer(19, ["S59ABC K1ABC 73"]) == cq
}

test "a station that reports first is logged at its first RR73" {
  var club = Club()
  expect club.answer(1, ["S59ABC K1ABC -03"]) == "K1ABC S59ABC R-10"
  expect club.hear(3, ["S59ABC K1ABC RR73", "S59ABC K1ABC RR73"]) == ["K1ABC"]
  expect club.transmit(4) == "K1ABC S59ABC 73"
  expect club.answer(5, ["S59ABC K1ABC RR73"]) == "K1ABC S59ABC 73"
  expect club.answer(7, []) == cq
}

test "a station is answered and logged however weak or strong it is" {
  (snr, report) = each((i32.min_value(), "-30"), (-30, "-30"), (-25, "-25"), (50, "+49"))
  var club = Club()
  for at, (word, reply) in [("FN42", report), ("FN42", report), ("R-03", "RR73 (logged)")] {
    club.hear_signal(2 * at + 1, "S59ABC K1ABC {word}", snr)
    expect club.transmit(2 * at + 2) == "K1ABC S59ABC {reply}"
  }
}

test "a logged station that comes back much later is answered, and not logged again" {
  var club = Club(Settings { watchdog_slots: 1000 })
  _ = club.answer(1, ["S59ABC K1ABC FN42"])
  expect club.answer(3, ["S59ABC K1ABC R-03"]) == "K1ABC S59ABC RR73 (logged)"
  expect club.answer(101, ["S59ABC K1ABC R-03"]) == "K1ABC S59ABC RR73"
  expect club.answer(201, ["S59ABC K1ABC FN42"]) == "K1ABC S59ABC -10"
  expect club.answer(203, ["S59ABC K1ABC R-05"]) == "K1ABC S59ABC RR73"
}

test "after a restart, a station from the log gets its reply and no second entry" {
  var club = Club()
  expect club.sequencer.add_logged("k1abc") and not club.sequencer.add_logged("")
  expect club.answer(1, ["S59ABC K1ABC R-03"]) == "K1ABC S59ABC RR73"
  expect club.answer(3, ["S59ABC K1ABC -03"]) == "K1ABC S59ABC R-10"
  expect club.answer(5, ["S59ABC K1ABC RR73"]) == "K1ABC S59ABC 73"
}

test "a second caller is served while the first fades, and both are finished" {
  var club = Club()
  expect club.answer(1, ["S59ABC K1ABC FN42"]) == "K1ABC S59ABC -10"
  expect club.answer(3, ["S59ABC JA1XYZ PM95"]) == "JA1XYZ S59ABC -10"
  expect club.answer(5, ["S59ABC K1ABC R-20"]) == "K1ABC S59ABC RR73 (logged)"
  expect club.answer(7, []) == "JA1XYZ S59ABC -10"
  expect club.answer(9, ["S59ABC JA1XYZ R-15"]) == "JA1XYZ S59ABC RR73 (logged)"
}

test "a half-finished contact is kept for exactly as long as the settings say" {
  (slot, reply) = each((5, "K1ABC S59ABC RR73 (logged)"), (7, "K1ABC S59ABC R-10"))
  var club = Club(Settings { forget_after_slots: 4 })
  _ = club.answer(1, ["S59ABC K1ABC FN42"])
  expect club.answer(slot, ["S59ABC K1ABC R-03"]) == reply
}

test "a station that was already saying R before our report isn't logged for repeating that" {
  var club = Club(Settings { watchdog_slots: 1000 })
  was_forgotten = each(false, true)
  if was_forgotten {
    club.hear_signal(1, "S59ABC K1ABC FN42", snr: 5)
    expect club.transmit(2) == "K1ABC S59ABC +05"
  }

  for slot in 31..43 by 2 {
    expect club.answer(slot, ["S59ABC K1ABC R-03"]) == "K1ABC S59ABC R-10"
  }

  expect club.hear(43, ["S59ABC K1ABC RR73"]) == ["K1ABC"]
}

test "an RR73 that didn't go out logs nothing, and stays due" {
  var club = Club()
  _ = club.answer(1, ["S59ABC K1ABC FN42"])
  _ = club.hear(3, ["S59ABC K1ABC R-03"])
  expect club.sequencer.plan(4) is :send(_)
  expect club.answer(5, []) == "K1ABC S59ABC RR73 (logged)"
}

test "an RR73 that a hold has withdrawn can't be confirmed, and stays due" {
  var club = Club(Settings { lowest_hz: 1500, highest_hz: 1500 })
  _ = club.answer(1, ["S59ABC K1ABC FN42"])
  _ = club.hear(3, ["S59ABC K1ABC R-03"])
  expect club.sequencer.plan(4) is :send(_)

  hold = each(Hold.no_operator, :not_our_slot, :slot_is_over, :no_clear_frequency)
  if hold is :no_operator { club.sequencer.halt() }
  if hold is :slot_is_over | :no_clear_frequency { club.hear_signal(4, hz: 1500) }
  slot: u32 = match hold {
    :not_our_slot => 5
    :no_clear_frequency => 6
    else => 4
  }

  expect club.sequencer.plan(slot) == :hold(hold)
  expect club.confirm(4) fails :not_planned

  for quiet in [6, 8] { _ = club.hear(quiet, []) }
  club.sequencer.operator_active(9)
  expect club.transmit(10) == "K1ABC S59ABC RR73 (logged)"
}

test "an RR73 that went out before a halt is still logged" {
  var club = Club()
  _ = club.answer(1, ["S59ABC K1ABC FN42"])
  _ = club.hear(3, ["S59ABC K1ABC R-03"])
  expect club.sequencer.plan(4) is :send(_)
  club.sequencer.halt()
  expect club.confirm(4) == "K1ABC"
}

test "an RR73 that another plan has replaced logs nothing" {
  var club = Club()
  _ = club.answer(1, ["S59ABC K1ABC FN42"])
  _ = club.hear(3, ["S59ABC K1ABC R-03"])
  expect club.sequencer.plan(4) is :send(_)
  expect club.answer(3, ["S59ABC K1ABC FN42"]) == "K1ABC S59ABC -10"
}
