import ./tests/club { Club, cq }

test "a caller is logged at our first RR73, and gets another each time it repeats itself" {
  var club = Club()
  expect club.answer(1, ["S59ABC K1ABC FN42"]) == "K1ABC S59ABC -10"
  expect club.answer(3, ["S59ABC K1ABC FN42"]) == "K1ABC S59ABC -10"
  expect club.answer(5, ["S59ABC K1ABC R-03"]) == "K1ABC S59ABC RR73 (logged)"
  for slot in 7..19 by 2 {
    expect club.answer(slot, ["S59ABC K1ABC R-03"]) == "K1ABC S59ABC RR73"
  }

  expect club.answer(19, ["S59ABC K1ABC 73"]) == cq
}

test "a station that reports first is logged at its first RR73" {
  var club = Club()
  expect club.answer(1, ["S59ABC K1ABC -03"]) == "K1ABC S59ABC R-10"
  expect club.hear(3, ["S59ABC K1ABC RR73", "S59ABC K1ABC RR73"]) == ["K1ABC"]
  expect club.transmit(4) == "K1ABC S59ABC 73"
  expect club.answer(5, ["S59ABC K1ABC RR73"]) == "K1ABC S59ABC 73"
  expect club.answer(7, []) == cq
}

test "a station is answered and logged however weak or strong it is" {
  (snr, report) = each((i32.min_value(), "-30"), (-30, "-30"), (-25, "-25"), (50, "+49"))
  var club = Club()
  for at, (word, reply) in [("FN42", report), ("FN42", report), ("R-03", "RR73 (logged)")] {
    club.hear_signal(2 * at + 1, "S59ABC K1ABC {word}", snr)
    expect club.transmit(2 * at + 2) == "K1ABC S59ABC {reply}"
  }
}

test "a logged station that comes back much later is answered, and not logged again" {
  var club = Club(Settings { watchdog_slots: 1000 })
  _ = club.answer(1, ["S59ABC K1ABC FN42"])
  expect club.answer(3, ["S59ABC K1ABC R-03"]) == "K1ABC S59ABC RR73 (logged)"
  expect club.answer(101, ["S59ABC K1ABC R-03"]) == "K1ABC S59ABC RR73"
  expect club.answer(201, ["S59ABC K1ABC FN42"]) == "K1ABC S59ABC -10"
  expect club.answer(203, ["S59ABC K1ABC R-05"]) == "K1ABC S59ABC RR73"
}

test "after a restart, a station from the log gets its reply and no second entry" {
  var club = Club()
  expect club.sequencer.add_logged("k1abc") and not club.sequencer.add_logged("")
  expect club.answer(1, ["S59ABC K1ABC R-03"]) == "K1ABC S59ABC RR73"
  expect club.answer(3, ["S59ABC K1ABC -03"]) == "K1ABC S59ABC R-10"
  expect club.answer(5, ["S59ABC K1ABC RR73"]) == "K1ABC S59ABC 73"
}

test "a region from an earlier log waits for a new one" {
  (worked, reply) = each(("FN42", "JA1XYZ S59ABC -11"), ("pm95", "K1ABC S59ABC -10"))
  var club = Club()
  expect club.sequencer.add_worked_region(worked) and not club.sequencer.add_worked_region("FN42AB")
  expect club.answer(1, ["S59ABC K1ABC FN42", "S59ABC JA1XYZ PM95"]) == reply
}

test "a CQ from a worked region waits for one from a new region, and for a caller" {
  (other, reply) =
    each(("CQ JA1XYZ PM95", "JA1XYZ S59ABC JN76"), ("S59ABC W1XYZ", "W1XYZ S59ABC -11"))
  var club = Club(worked: ["FN42"])
  expect club.answer(1, ["CQ K1ABC FN42", other]) == reply
}

test "a station that's in the log already doesn't take the slot of a new region" {
  var club = Club()
  if each(true, false) {
    expect club.sequencer.add_logged("K1ABC")
  } else {
    _ = club.answer(1, ["S59ABC K1ABC -03"])
    expect club.hear(3, ["S59ABC K1ABC RR73"]) == ["K1ABC"]
  }

  expect club.answer(5, ["S59ABC K1ABC FN42", "CQ JA1XYZ PM95"]) == "JA1XYZ S59ABC JN76"
  expect club.answer(7, []) == "K1ABC S59ABC -10"
}

test "a new region goes first in a later step too" {
  var club = Club(worked: ["FN42"])
  _ = club.hear(1, ["CQ K1ABC FN42", "CQ JA1XYZ PM95"])
  expect club.answer(3, ["S59ABC K1ABC -03", "S59ABC JA1XYZ -03"]) == "JA1XYZ S59ABC R-11"
}

test "a second caller is served while the first fades, and both are finished" {
  var club = Club()
  expect club.answer(1, ["S59ABC K1ABC FN42"]) == "K1ABC S59ABC -10"
  expect club.answer(3, ["S59ABC JA1XYZ PM95"]) == "JA1XYZ S59ABC -10"
  expect club.answer(5, ["S59ABC K1ABC R-20"]) == "K1ABC S59ABC RR73 (logged)"
  expect club.answer(7, []) == "JA1XYZ S59ABC -10"
  expect club.answer(9, ["S59ABC JA1XYZ R-15"]) == "JA1XYZ S59ABC RR73 (logged)"
}

test "on a busy band, a station that keeps repeating neither hogs our slots nor goes unanswered" {
  var club = Club(Settings { max_tries: 2 })
  expect club.sequencer.add_logged("K1ABC")
  for turn, to in ["K1ABC", "K1ABC", "W2XYZ", "W3XYZ", "K1ABC", "W5XYZ", "W6XYZ", "K1ABC"] {
    new_cq = "CQ W{turn}XYZ FN42"
    expect club.answer(2 * turn + 1, ["S59ABC K1ABC R-03", new_cq]).starts_with(to)
  }
}

test "a half-finished contact is kept for exactly as long as the settings say" {
  (slot, reply) = each((5, "K1ABC S59ABC RR73 (logged)"), (7, "K1ABC S59ABC R-10"))
  var club = Club(Settings { forget_after_slots: 4 })
  _ = club.answer(1, ["S59ABC K1ABC FN42"])
  expect club.answer(slot, ["S59ABC K1ABC R-03"]) == reply
}

test "a station that was already saying R before our report isn't logged for repeating that" {
  var club = Club(Settings { watchdog_slots: 1000 })
  was_forgotten = each(false, true)
  if was_forgotten {
    club.hear_signal(1, "S59ABC K1ABC FN42", snr: 5)
    expect club.transmit(2) == "K1ABC S59ABC +05"
  }

  for slot in 31..43 by 2 {
    expect club.answer(slot, ["S59ABC K1ABC R-03"]) == "K1ABC S59ABC R-10"
  }

  expect club.hear(43, ["S59ABC K1ABC RR73"]) == ["K1ABC"]
}

test "an RR73 that didn't go out logs nothing, and stays due" {
  var club = Club()
  _ = club.answer(1, ["S59ABC K1ABC FN42"])
  _ = club.hear(3, ["S59ABC K1ABC R-03"])
  expect club.sequencer.plan(4) is :send(_)
  expect club.answer(5, []) == "K1ABC S59ABC RR73 (logged)"
}

test "an RR73 that a hold has withdrawn can't be confirmed, and stays due" {
  var club = Club(Settings { lowest_hz: 1500, highest_hz: 1500 })
  _ = club.answer(1, ["S59ABC K1ABC FN42"])
  _ = club.hear(3, ["S59ABC K1ABC R-03"])
  expect club.sequencer.plan(4) is :send(_)

  hold = each(Hold.no_operator, :not_our_slot, :slot_is_over, :no_clear_frequency)
  if hold is :no_operator { club.sequencer.halt() }
  if hold is :slot_is_over | :no_clear_frequency { club.hear_signal(4, hz: 1500) }
  slot: u32 = match hold {
    :not_our_slot => 5
    :no_clear_frequency => 6
    else => 4
  }

  expect club.sequencer.plan(slot) == :hold(hold)
  expect club.confirm(4) fails :not_planned

  for quiet in [6, 8] { _ = club.hear(quiet, []) }
  club.sequencer.operator_active(9)
  expect club.transmit(10) == "K1ABC S59ABC RR73 (logged)"
}

test "an RR73 that went out before a halt is still logged" {
  var club = Club()
  _ = club.answer(1, ["S59ABC K1ABC FN42"])
  _ = club.hear(3, ["S59ABC K1ABC R-03"])
  expect club.sequencer.plan(4) is :send(_)
  club.sequencer.halt()
  expect club.confirm(4) == "K1ABC"
}

test "an RR73 that another plan has replaced logs nothing" {
  var club = Club()
  _ = club.answer(1, ["S59ABC K1ABC FN42"])
  _ = club.hear(3, ["S59ABC K1ABC R-03"])
  expect club.sequencer.plan(4) is :send(_)
  expect club.answer(3, ["S59ABC K1ABC FN42"]) == "K1ABC S59ABC -10"
}

test "the watchdog stops transmission until the operator is back, whatever is heard" {
  var club = Club(Settings { watchdog_slots: 4 })
  expect club.answer(3, ["S59ABC K1ABC FN42"]) == "K1ABC S59ABC -10"
  expect club.answer(5, ["S59ABC K1ABC R-03"]) == "(no_operator)"
  club.sequencer.operator_active(7)
  expect club.transmit(8) == "K1ABC S59ABC RR73 (logged)"
  expect club.answer(11, ["S59ABC K1ABC R-03"]) == "(no_operator)"
}

test "nothing is sent before any activity, after a halt, or on activity in the future" {
  var club = Club { sequencer: Sequencer("S59ABC", "JN76", Settings {}) }
  expect club.answer(1, ["S59ABC K1ABC FN42"]) == "(no_operator)"
  club.sequencer.operator_active(1)
  club.sequencer.halt()
  expect club.transmit(2) == "(no_operator)"
  club.sequencer.operator_active(u32.max_value())
  expect club.transmit(2) == "(no_operator)"
}

test "activity from before the clock was set back doesn't start us up when its slot comes" {
  var club = Club()
  club.sequencer.operator_active(100)
  for slot in 2..130 by 2 { expect club.transmit(slot) == "(no_operator)" }
  club.sequencer.operator_active(129)
  expect club.transmit(130) == cq
}

test "activity still counts after a plan that came just too late for its slot" {
  var club = Club()
  club.sequencer.operator_active(5)
  expect club.transmit(4) == "(no_operator)"
  expect club.transmit(6) == cq
}

test "we send only in our own slots, and only to stations in the others" {
  var club = Club(Settings { sends_in: :odd })
  expect club.answer(1, ["S59ABC W1XYZ FN42"]) == "(not_our_slot)"
  expect club.transmit(3) == cq
  expect club.answer(4, ["S59ABC K1ABC FN42"]) == "K1ABC S59ABC -10"
}

test "with nobody to answer we call CQ, and pause now and then to listen" {
  var club = Club(Settings { cqs_in_a_row: 2 })
  for at, text in [cq, cq, "(nothing_to_say)", cq, cq] { expect club.transmit(2 * at + 2) == text }

  expect club.answer(11, ["S59ABC K1ABC FN42"]) == "K1ABC S59ABC -10"
}

test "calling CQ and answering CQs can be turned off" {
  var club = Club(Settings { cqs_in_a_row: 0, answers_cqs: false })
  expect club.answer(1, ["CQ K1ABC FN42"]) == "(nothing_to_say)"
}

test "a CQ is answered, and then neither that station nor its region is new" {
  var club = Club()
  expect club.answer(1, ["CQ K1ABC FN42"]) == "K1ABC S59ABC JN76"
  expect club.answer(3, ["S59ABC K1ABC -03"]) == "K1ABC S59ABC R-10"
  expect club.hear(5, ["S59ABC K1ABC RR73"]) == ["K1ABC"]
  expect club.transmit(6) == "K1ABC S59ABC 73"
  club.sequencer.operator_active(99)
  expect club.answer(101, ["CQ K1ABC FN42"]) == cq
  expect club.answer(103, ["S59ABC W1XYZ FN42", "CQ ZS6QQ KG33"]) == "ZS6QQ S59ABC JN76"
}

test "a station is called only straight after its CQ" {
  var club = Club()
  expect club.answer(1, ["CQ K1ABC FN42"]) == "K1ABC S59ABC JN76"
  expect club.answer(3, ["W1XYZ K1ABC -03"]) == cq
}

test "a station that doesn't hear us is given a rest" {
  var club = Club(Settings { max_tries: 2, forget_after_slots: 6 })
  call = "K1ABC S59ABC JN76"
  for at, text in [call, call, cq, cq, cq, call] {
    expect club.answer(2 * at + 1, ["CQ K1ABC FN42"]) == text
  }
}

test "only our calls use up the tries for a station's CQ" {
  var club = Club(Settings { max_tries: 2, forget_after_slots: 4 })
  expect club.answer(1, ["CQ K1ABC FN42", "S59ABC K1ABC FN42"]) == "K1ABC S59ABC -11"
  expect club.answer(3, ["CQ K1ABC FN42"]) == "K1ABC S59ABC -11"
  expect club.answer(5, ["CQ K1ABC FN42"]) == "K1ABC S59ABC JN76"
}

test "a station that calls CQ after its RR73 was lost is asked for it again" {
  var club = Club()
  _ = club.answer(1, ["S59ABC K1ABC -03"])
  expect club.answer(3, ["CQ K1ABC FN42"]) == "K1ABC S59ABC R-10"
}

test "a station's CQ is answered after its stray RR73 or 73, or after it gave up calling us" {
  var club = Club(Settings { max_tries: 1 })
  if each(false, true) { _ = club.hear(1, ["S59ABC K1ABC FN42"]) }
  expect club.answer(3, ["S59ABC K1ABC {each("RR73", "73")}"]) == cq
  expect club.answer(5, ["CQ K1ABC FN42"]) == "K1ABC S59ABC JN76"
  expect club.answer(7, ["S59ABC K1ABC -03"]) == "K1ABC S59ABC R-10"
  expect club.hear(9, ["S59ABC K1ABC RR73"]) == ["K1ABC"]
}

test "a new sequencer answers no directed CQ" {
  var club = Club()
  expect club.answer(1, ["CQ JA JA1XYZ PM95"]) == cq
}

test "a directed CQ is answered only if we're in its audience" {
  var club = Club()
  club.sequencer.answer_cqs_to("eu")
  expect club.answer(1, ["CQ NA K1ABC FN42", "CQ DX DL1AAA JO62"]) == cq
  expect club.answer(3, ["CQ EU K1ABC FN42"]) == "K1ABC S59ABC JN76"
  club.sequencer.answer_cqs_to("POTA")
  expect club.answer(5, ["CQ PO DL1AAA JO62", "CQ POTA W1XYZ FN42"]) == "W1XYZ S59ABC JN76"
}

test "a signal in our slots is avoided for as long as we send over our chance to hear it" {
  var club = Club(Settings { lowest_hz: 1400, highest_hz: 1500 })
  club.hear_signal(0, hz: 1500)
  for slot in 1..11 by 2 {
    club.hear_signal(slot, "S59ABC K1ABC FN42", hz: 1440)
    expect club.planned_hz(slot + 1) == 1440
    _ = club.hear(slot + 1, [])
    _ = club.confirm(slot + 1)
  }

  expect not club.sequencer.band.our_slots.newer.is_empty()
}

test "a slot that we sent in isn't counted as listened to, though the next is planned already" {
  var club = Club(Settings { lowest_hz: 1400, highest_hz: 1500 })
  club.hear_signal(0, hz: 1500)
  for slot in [2, 4] {
    expect club.transmit(slot) == cq
    expect club.planned_hz(slot + 2) == 1440
    _ = club.hear(slot, [])
  }

  // This drives us off our frequency, and the signal on the preferred one may still be there.
  club.hear_signal(6, hz: 1440)
  expect club.sequencer.plan(8) == :hold(:no_clear_frequency)
}

test "any signal in our slots is avoided, whatever it says and however weak it is" {
  text = each("", "TNX BOB GL", "CQ K1ABC FN42", "W1XYZ K1ABC -03", "S59ABC K1ABC 73")
  var club = Club(Settings { lowest_hz: 1500 })
  club.hear_signal(2, text, snr: each(-99, 99), hz: 1500)
  _ = club.hear(2, [])
  expect club.planned_hz(4) == 1560
}

test "we stay on our frequency when a station answers on it" {
  var club = Club()
  expect club.planned_hz(2) == 1500
  club.hear_signal(3, "S59ABC K1ABC FN42", hz: 1500)
  expect club.planned_hz(4) == 1500
}

test "our own signal doesn't drive us away" {
  var club = Club()
  _ = club.answer(1, ["S59ABC K1ABC FN42"])
  club.hear_signal(2, "K1ABC S59ABC -10", hz: 1500)
  expect club.planned_hz(4) == 1500
}

test "a signal with our call sign is avoided if we weren't sending, and isn't answered" {
  var club = Club(Settings { lowest_hz: 1500 })
  club.hear_signal(each(0, 1), each(cq, "K1ABC S59ABC -10", "S59ABC S59ABC JN76"), hz: 1500)
  expect club.sequencer.plan(2) == :send(Transmission { text: cq, hz: 1560 })
}

test "with no clear frequency we listen, and the reply waits" {
  var club = Club(Settings { lowest_hz: 1500, highest_hz: 1500 })
  club.hear_signal(0, hz: 1520)
  for slot in [1, 3] {
    expect club.answer(slot, ["S59ABC K1ABC FN42"]) == "(no_clear_frequency)"
    _ = club.hear(slot + 1, [])
  }

  expect club.transmit(6) == "K1ABC S59ABC -10"
}

test "calls that are out of order are refused" {
  var club = Club()
  expect club.confirm(0) fails :not_planned
  _ = club.answer(1, ["S59ABC K1ABC FN42"])
  expect club.confirm(2) fails :not_planned
  expect club.sequencer.plan(2) == :hold(:slot_is_over)
  expect club.hear(1, ["S59ABC K1ABC R-03"]) fails :out_of_order
  expect club.sequencer.plan(4) is :send(_)
  expect club.confirm(6) fails :not_planned
  _ = club.hear(5, [])
  expect club.confirm(4) fails :out_of_order
}

test "bad settings are refused" {
  expect Sequencer("CLUB", "JN76", Settings {}) fails :call
  expect Sequencer("S59ABC", "JN76TB", Settings {}) fails :square
  expect Club(Settings { max_tries: 0 }) fails :max_tries
  expect Club(Settings { forget_after_slots: 1 }) fails :forget_after_slots
  expect Club(Settings { preferred_hz: each(299, 2701) }) fails :frequencies
  expect Club(Settings { spacing_hz: 0 }) fails :frequencies
  expect Club(Settings { pick_tries: 0 }) fails :pick_tries
}

test "the defaults are the ones that README.md and the header give" {
  expect default_settings() == Settings {
    sends_in: :even,
    watchdog_slots: 24,
    max_tries: 3,
    forget_after_slots: 20,
    cqs_in_a_row: 4,
    answers_cqs: true,
    lowest_hz: 300,
    preferred_hz: 1500,
    highest_hz: 2700,
    spacing_hz: 60,
    pick_tries: 10,
  }
}
