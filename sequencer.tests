const cq = "CQ S59ABC JN76"

// The club's station, which sends in even slots, with its operator active in slot 0.
fn club(settings: Settings = Settings {}) -> Sequencer {
  var sequencer = Sequencer("S59ABC", "JN76", settings)
  sequencer.operator_active(0)
  sequencer
}

// Hears some messages, and returns the calls that were logged.
fn Sequencer.hear_texts(edit self, slot: u32, texts: [Str]) -> List<Text> {
  decodes = texts.map(text => Decode { text: text.bytes, snr: -10, hz: 700 })
  @hear(slot, decodes).map(entry => "{entry.call}")
}

// Plans a slot and sends it. Returns the text, marked if it completed a contact, or why it held.
fn Sequencer.transmit(edit self, slot: u32) -> Text {
  match @plan(slot) {
    :hold(reason) => "({reason})"
    :send(transmission) => transmission.text + if @sent(slot) is none { "" } else { " (logged)" }
  }
}

// Hears some messages that complete nothing, and transmits in the next slot.
fn Sequencer.answer(edit self, slot: u32, texts: [Str]) -> Text {
  expect @hear_texts(slot, texts).is_empty()
  @transmit(slot + 1)
}

test "a caller is logged at our first RR73, and gets another each time it repeats itself" {
  var station = club()
  expect station.answer(1, ["S59ABC K1ABC FN42"]) == "K1ABC S59ABC -10"
  expect station.answer(3, ["S59ABC K1ABC FN42"]) == "K1ABC S59ABC -10"
  expect station.answer(5, ["S59ABC K1ABC R-03"]) == "K1ABC S59ABC RR73 (logged)"
  for slot in 7..19 by 2 {
    expect station.answer(u32(slot), ["S59ABC K1ABC R-03"]) == "K1ABC S59ABC RR73"
  }

  expect station.answer(19, ["S59ABC K1ABC 73"]) == cq
}

test "a station that reports first is logged at its first RR73" {
  var station = club()
  expect station.answer(1, ["S59ABC K1ABC -03"]) == "K1ABC S59ABC R-10"
  expect station.hear_texts(3, ["S59ABC K1ABC RR73", "S59ABC K1ABC RR73"]) == ["K1ABC"]
  expect station.transmit(4) == "K1ABC S59ABC 73"
  expect station.answer(5, ["S59ABC K1ABC RR73"]) == "K1ABC S59ABC 73"
  expect station.answer(7, []) == cq
}

test "a station is answered and logged however weak or strong it is" {
  (snr, report) = each((i32.min_value(), "-30"), (-30, "-30"), (-25, "-25"), (50, "+49"))
  var station = club()
  for at, (word, reply) in [("FN42", report), ("FN42", report), ("R-03", "RR73 (logged)")] {
    text = "S59ABC K1ABC {word}"
    _ = station.hear(u32(2 * at + 1), [Decode { text: text.bytes, snr, hz: 700 }])
    expect station.transmit(u32(2 * at + 2)) == "K1ABC S59ABC {reply}"
  }
}

test "a logged station that comes back much later is answered, and not logged again" {
  var station = club(Settings { watchdog_slots: 1000 })
  _ = station.answer(1, ["S59ABC K1ABC FN42"])
  expect station.answer(3, ["S59ABC K1ABC R-03"]) == "K1ABC S59ABC RR73 (logged)"
  expect station.answer(101, ["S59ABC K1ABC R-03"]) == "K1ABC S59ABC RR73"
  expect station.answer(201, ["S59ABC K1ABC FN42"]) == "K1ABC S59ABC -10"
  expect station.answer(203, ["S59ABC K1ABC R-05"]) == "K1ABC S59ABC RR73"
}

test "after a restart, a station from the log gets its reply and no second entry" {
  var station = club()
  expect station.add_logged("k1abc") and not station.add_logged("")
  expect station.answer(1, ["S59ABC K1ABC R-03"]) == "K1ABC S59ABC RR73"
  expect station.answer(3, ["S59ABC K1ABC -03"]) == "K1ABC S59ABC R-10"
  expect station.answer(5, ["S59ABC K1ABC RR73"]) == "K1ABC S59ABC 73"
}

test "a region from an earlier log waits for a new one" {
  (worked, reply) = each(("FN42", "JA1XYZ S59ABC -10"), ("pm95", "K1ABC S59ABC -10"))
  var station = club()
  expect station.add_worked_region(worked) and not station.add_worked_region("FN42AB")
  expect station.answer(1, ["S59ABC K1ABC FN42", "S59ABC JA1XYZ PM95"]) == reply
}

test "a CQ from a worked region waits for one from a new region, and for a caller" {
  (other, reply) =
    each(("CQ JA1XYZ PM95", "JA1XYZ S59ABC JN76"), ("S59ABC W1XYZ", "W1XYZ S59ABC -10"))
  var station = club()
  expect station.add_worked_region("FN42")
  expect station.answer(1, ["CQ K1ABC FN42", other]) == reply
}

test "a station that's in the log already doesn't take the slot of a new region" {
  var station = club()
  if each(true, false) {
    expect station.add_logged("K1ABC")
  } else {
    _ = station.answer(1, ["S59ABC K1ABC -03"])
    expect station.hear_texts(3, ["S59ABC K1ABC RR73"]) == ["K1ABC"]
  }

  expect station.answer(5, ["S59ABC K1ABC FN42", "CQ JA1XYZ PM95"]) == "JA1XYZ S59ABC JN76"
  expect station.answer(7, []) == "K1ABC S59ABC -10"
}

test "a new region goes first in a later step too" {
  var station = club()
  expect station.add_worked_region("FN42")
  _ = station.hear_texts(1, ["CQ K1ABC FN42", "CQ JA1XYZ PM95"])
  expect station.answer(3, ["S59ABC K1ABC -03", "S59ABC JA1XYZ -03"]) == "JA1XYZ S59ABC R-10"
}

test "a second caller is served while the first fades, and both are finished" {
  var station = club()
  expect station.answer(1, ["S59ABC K1ABC FN42"]) == "K1ABC S59ABC -10"
  expect station.answer(3, ["S59ABC JA1XYZ PM95"]) == "JA1XYZ S59ABC -10"
  expect station.answer(5, ["S59ABC K1ABC R-20"]) == "K1ABC S59ABC RR73 (logged)"
  expect station.answer(7, []) == "JA1XYZ S59ABC -10"
  expect station.answer(9, ["S59ABC JA1XYZ R-15"]) == "JA1XYZ S59ABC RR73 (logged)"
}

test "on a busy band, a station that keeps repeating neither hogs our slots nor goes unanswered" {
  var station = club(Settings { max_tries: 2 })
  expect station.add_logged("K1ABC")
  for turn, to in ["K1ABC", "K1ABC", "W2XYZ", "W3XYZ", "K1ABC", "W5XYZ", "W6XYZ", "K1ABC"] {
    new_cq = "CQ W{turn}XYZ FN42"
    expect station.answer(u32(2 * turn + 1), ["S59ABC K1ABC R-03", new_cq]).starts_with(to)
  }
}

test "a half-finished contact is kept for exactly as long as the settings say" {
  (slot, reply) = each((5, "K1ABC S59ABC RR73 (logged)"), (7, "K1ABC S59ABC R-10"))
  var station = club(Settings { forget_after_slots: 4 })
  _ = station.answer(1, ["S59ABC K1ABC FN42"])
  expect station.answer(u32(slot), ["S59ABC K1ABC R-03"]) == reply
}

test "a station that was already saying R before our report isn't logged for repeating that" {
  var station = club(Settings { watchdog_slots: 1000 })
  was_forgotten = each(false, true)
  if was_forgotten {
    _ = station.hear(1, [Decode { text: "S59ABC K1ABC FN42".bytes, snr: 5, hz: 700 }])
    expect station.transmit(2) == "K1ABC S59ABC +05"
  }

  for slot in 31..43 by 2 {
    expect station.answer(u32(slot), ["S59ABC K1ABC R-03"]) == "K1ABC S59ABC R-10"
  }

  expect station.hear_texts(43, ["S59ABC K1ABC RR73"]) == ["K1ABC"]
}

test "an RR73 that didn't go out logs nothing, and stays due" {
  var station = club()
  _ = station.answer(1, ["S59ABC K1ABC FN42"])
  _ = station.hear_texts(3, ["S59ABC K1ABC R-03"])
  expect station.plan(4) is :send(_)
  expect station.answer(5, []) == "K1ABC S59ABC RR73 (logged)"
}

test "an RR73 that a hold has withdrawn can't be confirmed, and stays due" {
  var station = club(Settings { lowest_hz: 1500, highest_hz: 1500 })
  _ = station.answer(1, ["S59ABC K1ABC FN42"])
  _ = station.hear_texts(3, ["S59ABC K1ABC R-03"])
  expect station.plan(4) is :send(_)

  hold = each(Hold.no_operator, :not_our_slot, :slot_is_over, :no_clear_frequency)
  if hold is :no_operator { station.halt() }
  if hold is :slot_is_over | :no_clear_frequency { station.hear_signal(4, 1500) }
  slot: u32 = match hold {
    :not_our_slot => 5
    :no_clear_frequency => 6
    else => 4
  }

  expect station.plan(slot) == :hold(hold)
  expect station.sent(4) fails :not_planned

  for quiet in [u32(6), 8] { _ = station.hear_texts(quiet, []) }
  station.operator_active(9)
  expect station.transmit(10) == "K1ABC S59ABC RR73 (logged)"
}

test "an RR73 that went out before a halt is still logged" {
  var station = club()
  _ = station.answer(1, ["S59ABC K1ABC FN42"])
  _ = station.hear_texts(3, ["S59ABC K1ABC R-03"])
  expect station.plan(4) is :send(_)
  station.halt()
  expect station.sent(4)?.call == "K1ABC"
}

test "an RR73 that another plan has replaced logs nothing" {
  var station = club()
  _ = station.answer(1, ["S59ABC K1ABC FN42"])
  _ = station.hear_texts(3, ["S59ABC K1ABC R-03"])
  expect station.plan(4) is :send(_)
  expect station.answer(3, ["S59ABC K1ABC FN42"]) == "K1ABC S59ABC -10"
}

test "the watchdog stops transmission until the operator is back, whatever is heard" {
  var station = club(Settings { watchdog_slots: 4 })
  expect station.answer(3, ["S59ABC K1ABC FN42"]) == "K1ABC S59ABC -10"
  expect station.answer(5, ["S59ABC K1ABC R-03"]) == "(no_operator)"
  station.operator_active(7)
  expect station.transmit(8) == "K1ABC S59ABC RR73 (logged)"
  expect station.answer(11, ["S59ABC K1ABC R-03"]) == "(no_operator)"
}

test "nothing is sent before any activity, after a halt, or on activity in the future" {
  var station = Sequencer("S59ABC", "JN76", Settings {})
  expect station.answer(1, ["S59ABC K1ABC FN42"]) == "(no_operator)"
  station.operator_active(1)
  station.halt()
  expect station.transmit(2) == "(no_operator)"
  station.operator_active(u32.max_value())
  expect station.transmit(2) == "(no_operator)"
}

test "activity from before the clock was set back doesn't start us up when its slot comes" {
  var station = club()
  station.operator_active(100)
  for slot in 2..130 by 2 { expect station.transmit(u32(slot)) == "(no_operator)" }
  station.operator_active(129)
  expect station.transmit(130) == cq
}

test "activity still counts after a plan that came just too late for its slot" {
  var station = club()
  station.operator_active(5)
  expect station.transmit(4) == "(no_operator)"
  expect station.transmit(6) == cq
}

test "we send only in our own slots, and only to stations in the others" {
  var station = club(Settings { sends_in: :odd })
  expect station.answer(1, ["S59ABC W1XYZ FN42"]) == "(not_our_slot)"
  expect station.transmit(3) == cq
  expect station.answer(4, ["S59ABC K1ABC FN42"]) == "K1ABC S59ABC -10"
}

test "with nobody to answer we call CQ, and pause now and then to listen" {
  var station = club(Settings { cqs_in_a_row: 2 })
  for at, text in [cq, cq, "(nothing_to_say)", cq, cq] {
    expect station.transmit(u32(2 * at + 2)) == text
  }

  expect station.answer(11, ["S59ABC K1ABC FN42"]) == "K1ABC S59ABC -10"
}

test "calling CQ and answering CQs can be turned off" {
  var station = club(Settings { cqs_in_a_row: 0, answers_cqs: false })
  expect station.answer(1, ["CQ K1ABC FN42"]) == "(nothing_to_say)"
}

test "a CQ is answered, and then neither that station nor its region is new" {
  var station = club()
  expect station.answer(1, ["CQ K1ABC FN42"]) == "K1ABC S59ABC JN76"
  expect station.answer(3, ["S59ABC K1ABC -03"]) == "K1ABC S59ABC R-10"
  expect station.hear_texts(5, ["S59ABC K1ABC RR73"]) == ["K1ABC"]
  expect station.transmit(6) == "K1ABC S59ABC 73"
  station.operator_active(99)
  expect station.answer(101, ["CQ K1ABC FN42"]) == cq
  expect station.answer(103, ["S59ABC W1XYZ FN42", "CQ ZS6QQ KG33"]) == "ZS6QQ S59ABC JN76"
}

test "a station is called only straight after its CQ" {
  var station = club()
  expect station.answer(1, ["CQ K1ABC FN42"]) == "K1ABC S59ABC JN76"
  expect station.answer(3, ["W1XYZ K1ABC -03"]) == cq
}

test "a station that doesn't hear us is given a rest" {
  var station = club(Settings { max_tries: 2, forget_after_slots: 6 })
  call = "K1ABC S59ABC JN76"
  for at, text in [call, call, cq, cq, cq, call] {
    expect station.answer(u32(2 * at + 1), ["CQ K1ABC FN42"]) == text
  }
}

test "only our calls use up the tries for a station's CQ" {
  var station = club(Settings { max_tries: 2, forget_after_slots: 4 })
  expect station.answer(1, ["CQ K1ABC FN42", "S59ABC K1ABC FN42"]) == "K1ABC S59ABC -10"
  expect station.answer(3, ["CQ K1ABC FN42"]) == "K1ABC S59ABC -10"
  expect station.answer(5, ["CQ K1ABC FN42"]) == "K1ABC S59ABC JN76"
}

test "a station that calls CQ after its RR73 was lost is asked for it again" {
  var station = club()
  _ = station.answer(1, ["S59ABC K1ABC -03"])
  expect station.answer(3, ["CQ K1ABC FN42"]) == "K1ABC S59ABC R-10"
}

test "a station's CQ is answered after its stray RR73 or 73, or after it gave up calling us" {
  var station = club(Settings { max_tries: 1 })
  if each(false, true) { _ = station.hear_texts(1, ["S59ABC K1ABC FN42"]) }
  expect station.answer(3, ["S59ABC K1ABC {each("RR73", "73")}"]) == cq
  expect station.answer(5, ["CQ K1ABC FN42"]) == "K1ABC S59ABC JN76"
  expect station.answer(7, ["S59ABC K1ABC -03"]) == "K1ABC S59ABC R-10"
  expect station.hear_texts(9, ["S59ABC K1ABC RR73"]) == ["K1ABC"]
}

test "a new sequencer answers no directed CQ" {
  var station = club()
  expect station.answer(1, ["CQ JA JA1XYZ PM95"]) == cq
}

test "a directed CQ is answered only if we're in its audience" {
  var station = club()
  station.answer_cqs_to("eu")
  expect station.answer(1, ["CQ NA K1ABC FN42", "CQ DX DL1AAA JO62"]) == cq
  expect station.answer(3, ["CQ EU K1ABC FN42"]) == "K1ABC S59ABC JN76"
  station.answer_cqs_to("POTA")
  expect station.answer(5, ["CQ PO DL1AAA JO62", "CQ POTA W1XYZ FN42"]) == "W1XYZ S59ABC JN76"
}

fn Sequencer.hear_signal(edit self, slot: u32, hz: i32, text: Str = "TNX BOB GL") {
  expect @hear(slot, [Decode { text: text.bytes, snr: -10, hz }]).is_empty()
}

fn Sequencer.planned_hz(edit self, slot: u32) -> u16? {
  if @plan(slot) is :send(transmission) { transmission.hz } else { none }
}

test "a signal in our slots is avoided for as long as we send over our chance to hear it" {
  var station = club(Settings { lowest_hz: 1400, highest_hz: 1500 })
  station.hear_signal(0, 1500)
  for slot in 1..11 by 2 {
    station.hear_signal(u32(slot), 1440, "S59ABC K1ABC FN42")
    expect station.planned_hz(u32(slot + 1)) == 1440
    _ = station.hear(u32(slot + 1), [])
    _ = station.sent(u32(slot + 1))
  }

  expect not station.band.our_slots.newer.is_empty()
}

test "a slot that we sent in isn't counted as listened to, though the next is planned already" {
  var station = club(Settings { lowest_hz: 1400, highest_hz: 1500 })
  station.hear_signal(0, 1500)
  for slot in [u32(2), 4] {
    expect station.transmit(slot) == cq
    expect station.planned_hz(slot + 2) == 1440
    _ = station.hear(slot, [])
  }

  // This drives us off our frequency, and the signal on the preferred one may still be there.
  station.hear_signal(6, 1440)
  expect station.plan(8) == :hold(:no_clear_frequency)
}

test "any signal in our slots is avoided, whatever it says and however weak it is" {
  text = each("", "TNX BOB GL", "CQ K1ABC FN42", "W1XYZ K1ABC -03", "S59ABC K1ABC 73")
  var station = club(Settings { lowest_hz: 1500 })
  _ = station.hear(2, [Decode { text: text.bytes, snr: each(-99, 99), hz: 1500 }])
  _ = station.hear(2, [])
  expect station.planned_hz(4) == 1560
}

test "we stay on our frequency when a station answers on it" {
  var station = club()
  expect station.planned_hz(2) == 1500
  station.hear_signal(3, 1500, "S59ABC K1ABC FN42")
  expect station.planned_hz(4) == 1500
}

test "our own signal doesn't drive us away" {
  var station = club()
  _ = station.answer(1, ["S59ABC K1ABC FN42"])
  station.hear_signal(2, 1500, "K1ABC S59ABC -10")
  expect station.planned_hz(4) == 1500
}

test "a signal with our call sign is avoided if we weren't sending, and isn't answered" {
  var station = club(Settings { lowest_hz: 1500 })
  station.hear_signal(each(0, 1), 1500, each(cq, "K1ABC S59ABC -10", "S59ABC S59ABC JN76"))
  expect station.plan(2) == :send(Transmission { text: cq, hz: 1560 })
}

test "with no clear frequency we listen, and the reply waits" {
  var station = club(Settings { lowest_hz: 1500, highest_hz: 1500 })
  station.hear_signal(0, 1520)
  for slot in [u32(1), 3] {
    expect station.answer(slot, ["S59ABC K1ABC FN42"]) == "(no_clear_frequency)"
    _ = station.hear(slot + 1, [])
  }

  expect station.transmit(6) == "K1ABC S59ABC -10"
}

test "calls that are out of order are refused" {
  var station = club()
  expect station.sent(0) fails :not_planned
  _ = station.answer(1, ["S59ABC K1ABC FN42"])
  expect station.sent(2) fails :not_planned
  expect station.plan(2) == :hold(:slot_is_over)
  expect station.hear_texts(1, ["S59ABC K1ABC R-03"]) fails :out_of_order
  expect station.plan(4) is :send(_)
  expect station.sent(6) fails :not_planned
  _ = station.hear_texts(5, [])
  expect station.sent(4) fails :out_of_order
}

test "bad settings are refused" {
  expect Sequencer("CLUB", "JN76", Settings {}) fails :call
  expect Sequencer("S59ABC", "JN76TB", Settings {}) fails :square
  expect club(Settings { max_tries: 0 }) fails :max_tries
  expect club(Settings { forget_after_slots: 1 }) fails :forget_after_slots
  expect club(Settings { preferred_hz: each(299, 2701) }) fails :frequencies
  expect club(Settings { spacing_hz: 0 }) fails :frequencies
  expect club(Settings { pick_tries: 0 }) fails :pick_tries
}

test "the defaults are the ones that README.md and the header give" {
  expect default_settings() == Settings {
    sends_in: :even,
    watchdog_slots: 24,
    max_tries: 3,
    forget_after_slots: 20,
    cqs_in_a_row: 4,
    answers_cqs: true,
    lowest_hz: 300,
    preferred_hz: 1500,
    highest_hz: 2700,
    spacing_hz: 60,
    pick_tries: 10,
  }
}
