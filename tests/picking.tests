// The operator picks a station.

import ./club { Club, cq }
import ../settings { Parity, Settings }

const vk_is_busy = "W9XX VK9XX RR73"
const k1_calls = "S59ABC K1ABC FN42"
const ja_calls = "S59ABC JA1XYZ PM95"
const call_vk = "VK9XX S59ABC JN76"
const changing = "(changing_slots)"

// VK9XX is busy in this slot, and is picked after slot 2.
fn club_with_pick(busy_in: Int, settings: Settings = Settings {}) -> Club {
  var club = Club(settings)
  club.will_hear(vk_is_busy, [busy_in])
  _ = club.run_to(2)
  club.pick("VK9XX")
  club
}

// ---- Making and ending a pick ----

test "a station can be picked after any standard message, in either slot" {
  var club = Club(Settings { answers_cqs: false })
  club.will_hear(each(vk_is_busy, "CQ JA VK9XX", "S59ABC <VK9XX> 73"), [each(1, 2)])
  _ = club.run_to(2)
  expect club.picked() == "nobody"
  club.pick("vk9xx")
  expect club.picked() == "VK9XX"
  club.sequencer.cancel_pick()
  expect club.picked() == "nobody"
}

test "a pick that's refused says why, and leaves the old one, which a good pick replaces" {
  var club = Club()
  for text in [vk_is_busy, k1_calls, "CQ S59ABC", "CQ JA1XYZ", "TNX DL1AA GL"] {
    club.will_hear(text, [1])
  }

  _ = club.run_to(2)
  expect club.sequencer.add_logged("K1ABC") and club.sequencer.add_logged("K2ABC")
  club.pick("VK9XX")
  expect club.pick(each("", "HELLO", "JN76")) fails :not_a_call_sign
  expect club.pick(each("K1ABC", "K2ABC")) fails :logged
  expect club.pick(each("W9XX", "DL1AA", "S59ABC")) fails :not_heard
  expect club.picked() == "VK9XX"
  club.pick("JA1XYZ")
  expect club.picked() == "JA1XYZ"
}

test "a station can be picked for exactly as long as the settings say" {
  var club = Club(Settings { forget_after_slots: 7 })
  club.will_hear(vk_is_busy, [1])
  _ = club.run_to(8)
  club.pick("VK9XX")
  expect club.sequencer.pick(9, "VK9XX") fails :not_heard
  _ = club.run_to(9)
  expect club.sequencer.pick(8, "VK9XX") fails :not_heard
}

test "a pick lasts while its station is heard, even through a halt" {
  var club = club_with_pick(busy_in: 1, Settings { forget_after_slots: 6 })
  club.will_hear(vk_is_busy, [7])
  club.will_hear("VK9XX W9XX 73", [9])
  club.stop_until(13)
  expect club.picked() == "VK9XX"
  club.stop_until(14)
  expect club.picked() == "nobody"
}

test "a pick ends when its station is logged, by what's heard or by what's sent" {
  (first, second, logged_in) = each(("-15", "RR73", u32(5)), ("QH29", "R-15", u32(6)))
  var club = club_with_pick(busy_in: 1)
  club.will_hear("S59ABC VK9XX {first}", [3])
  club.will_hear("S59ABC VK9XX {second}", [5])
  _ = club.run_to(logged_in - 1)
  expect club.picked() == "VK9XX"
  expect club.run_to(logged_in).has("{logged_in} log VK9XX") and club.picked() == "nobody"
}

test "a pick ends when its station is marked as logged" {
  var club = club_with_pick(busy_in: 1)
  expect club.sequencer.add_logged("K1ABC") and club.picked() == "VK9XX"
  expect club.sequencer.add_logged("VK9XX") and club.picked() == "nobody"
}

// ---- Who gets the slot ----

test "a picked station is worked while an overdue caller waits" {
  var club = Club()
  club.will_hear(vk_is_busy, [1])
  club.will_hear("S59ABC VK9XX -15", [9])
  club.will_hear("S59ABC VK9XX RR73", [11])
  club.will_hear(k1_calls, [1, 3, 5, 7, 9, 11, 13])
  _ = club.run_to(2)
  club.pick("VK9XX")
  expect club.run_to(11)
    == ["4 {call_vk}", "6 {call_vk}", "8 {call_vk}", "10 VK9XX S59ABC R-10", "11 log VK9XX"]
  expect club.picked() == "nobody"
  expect club.run_to(14) == ["12 VK9XX S59ABC 73", "14 K1ABC S59ABC -11"]
}

test "a picked station gets its reply past its tries, until the pick has used up its own" {
  var club = club_with_pick(busy_in: 1, Settings { pick_tries: 5 })
  club.will_hear("S59ABC VK9XX -15", [5])
  reply = "VK9XX S59ABC R-10"
  expect club.run_to(12) == ["4 {call_vk}", "6 {reply}", "8 {reply}", "10 {reply}", "12 {reply}"]
  expect club.picked() == "nobody"
  expect club.run_to(14) == ["14 {cq}"]
}

test "picking isn't activity, and the watchdog doesn't end a pick" {
  var club = club_with_pick(busy_in: 1, Settings { watchdog_slots: 4 })
  club.is_attended = false
  expect club.run_to(7) == ["4 {call_vk}", "6 {call_vk}", "7 (no_operator)"]
  club.pick("VK9XX")
  expect club.run_to(8) == ["8 (no_operator)"]
  club.sequencer.operator_active(9)
  expect club.run_to(10) == ["10 {call_vk}"]
}

test "picking the same station again starts its count afresh" {
  var club = club_with_pick(busy_in: 1, Settings { pick_tries: 2 })
  expect club.run_to(5) == ["4 {call_vk}"]
  club.pick("VK9XX")
  expect club.run_to(10) == ["6 {call_vk}", "8 {call_vk}", "10 {cq}"]
}

test "a transmission that isn't confirmed neither counts for the pick nor makes a partner" {
  var club = Club(Settings { pick_tries: 1 })
  club.will_hear(vk_is_busy, [1])
  club.will_hear(k1_calls, [1])
  _ = club.run_to(3)
  expect club.sequencer.plan(4) is :send(planned) and planned.text == "K1ABC S59ABC -11"
  club.pick("VK9XX")
  expect club.sequencer.plan(4) is :send(replaced) and replaced.text == call_vk
  expect club.run_to(6) == ["4 {call_vk}", "6 K1ABC S59ABC -11"]
}

test "a picked station is called whatever the settings say about CQs" {
  var club = Club(Settings { answers_cqs: false, cqs_in_a_row: 0 })
  club.will_hear("CQ JA VK9XX QH29", [1])
  _ = club.run_to(2)
  club.pick("VK9XX")
  expect club.run_to(4) == ["4 {call_vk}"]
}

test "a partner's slots don't count for the pick, and a repeat past its tries has to wait" {
  var club = Club(Settings { max_tries: 2, pick_tries: 2 })
  club.will_hear(k1_calls, [3, 5, 7, 9, 11])
  club.will_hear(vk_is_busy, [3])
  report = "K1ABC S59ABC -10"
  expect club.run_to(4) == ["4 {report}"]
  club.pick("VK9XX")
  expect club.run_to(12) == ["6 {report}", "8 {call_vk}", "10 {call_vk}", "12 {report}"]
}

test "a station whose CQ we answered is a partner once it replies, however much later" {
  var club = Club(Settings { forget_after_slots: 4 })
  club.will_hear("CQ K1ABC FN42", [3])
  club.will_hear(vk_is_busy, [3, 7, 11])
  club.will_hear("S59ABC K1ABC -03", [9])
  expect club.run_to(4) == ["4 K1ABC S59ABC JN76"]
  club.pick("VK9XX")
  expect club.run_to(10) == ["6 {call_vk}", "8 {call_vk}", "10 K1ABC S59ABC R-10"]
}

test "partners keep their order, though a station that isn't one is overdue" {
  var club = Club(Settings { max_tries: 2 })
  club.will_hear("S59ABC K1ABC -03", [5])
  club.will_hear(ja_calls, [3, 7])
  club.will_hear("S59ABC W1XYZ", [1])
  club.will_hear(vk_is_busy, [1])
  expect club.run_to(6) == ["4 JA1XYZ S59ABC -10", "6 K1ABC S59ABC R-10"]
  club.pick("VK9XX")
  expect club.run_to(12) == ["8 K1ABC S59ABC R-10", "10 JA1XYZ S59ABC -10", "12 {call_vk}"]
}

// ---- Changing slots ----

test "we change slots for a picked station, clear of their signals, and change back after its 73" {
  var club = Club()
  club.will_hear("W9XX DL1AA 73", [1], hz: 1510)
  club.will_hear("CQ JA VK9XX QH29", [2])
  club.will_hear("S59ABC VK9XX -15", [4])
  club.will_hear("S59ABC VK9XX RR73", [6])
  _ = club.run_to(2)
  club.pick("VK9XX")
  expect club.sequencer.our_slots() == :even
  expect club.run_to(3) == ["3 {call_vk}"] and club.sequencer.our_slots() == :odd
  expect club.run_to(9)
    == ["5 VK9XX S59ABC R-10", "6 log VK9XX", "7 VK9XX S59ABC 73", "9 {changing}"]
  expect club.sequencer.our_slots() == :odd
  expect club.run_to(10) == ["10 {cq}"] and club.sequencer.our_slots() == :even
  expect club.frequencies_used.keys() == [1450]
}

test "a partner is finished, and its repeat answered, before we change" {
  var club = Club()
  club.will_hear(vk_is_busy, [2])
  club.will_hear(k1_calls, [3])
  club.will_hear("S59ABC K1ABC R-03", [5, 7])
  club.will_hear(ja_calls, [5, 7, 9])
  expect club.run_to(4) == ["4 K1ABC S59ABC -10"]
  club.pick("VK9XX")
  roger = "K1ABC S59ABC RR73"
  expect club.run_to(11)
    == ["6 {roger}", "6 log K1ABC", "8 {roger}", "10 {changing}", "11 {call_vk}"]
}

test "a quiet partner gets its tries before we change, though a caller is overdue" {
  var club = Club()
  club.will_hear(vk_is_busy, [2])
  club.will_hear(k1_calls, [3])
  club.will_hear(ja_calls, [1, 3, 5, 7, 9])
  report = "K1ABC S59ABC -10"
  expect club.run_to(4) == ["4 {report}"]
  club.pick("VK9XX")
  expect club.run_to(11) == ["6 {report}", "8 {report}", "10 {changing}", "11 {call_vk}"]
}

test "we change back when the picked station falls silent, and drop a caller in the other slots" {
  var club = club_with_pick(busy_in: 2, Settings { forget_after_slots: 6 })
  club.will_hear(ja_calls, [6])
  expect club.run_to(8) == ["3 {call_vk}", "5 {call_vk}", "7 {call_vk}"]
  expect club.picked() == "VK9XX"
  expect club.sequencer.plan(9) == :hold(:changing_slots) and club.picked() == "nobody"
  expect club.run_to(12) == ["9 {changing}", "10 {cq}", "12 {cq}"]
}

test "refused picks leave us changing for the old one, and we change back when it's cancelled" {
  var club = Club()
  club.will_hear("W9XX K1ABC 73", [1])
  club.will_hear(vk_is_busy, [2])
  _ = club.run_to(2)
  expect club.sequencer.add_logged("K1ABC")
  club.pick("vk9xx")
  expect club.pick("HELLO") fails :not_a_call_sign
  expect club.pick("K1ABC") fails :logged
  expect club.pick("W9XX") fails :not_heard
  expect club.picked() == "VK9XX" and club.run_to(3) == ["3 {call_vk}"]
  club.sequencer.cancel_pick()
  expect club.run_to(6) == ["5 {changing}", "6 {cq}"]
}

test "we follow a picked station that moves to our slots" {
  var club = club_with_pick(busy_in: 1, Settings { sends_in: each(Parity.even, :odd) })
  club.will_hear(vk_is_busy, [4])
  club.stop_until(4)
  expect club.run_to(7) == ["5 {call_vk}", "7 {call_vk}"]
}

test "we change only straight after listening to both slots" {
  var club = Club()
  club.hear_signal(0, vk_is_busy)
  if each(false, true) { _ = club.hear(each(1, 3, 4), []) }
  club.sequencer.pick(4, "VK9XX")
  expect club.sequencer.plan(5) == :hold(:not_our_slot) and club.sequencer.our_slots() == :even
}

test "a slot that we planned to send in wasn't listened to, even if the plan was withdrawn" {
  var club = Club()
  club.will_hear(vk_is_busy, [2])
  _ = club.run_to(3)
  expect club.sequencer.plan(4) is :send(_)
  club.pick("VK9XX")
  expect club.run_to(7) == ["4 {changing}", "6 {changing}", "7 {call_vk}"]
}

test "a plan that holds for the operator, or whose slot is over, makes no change" {
  var club = club_with_pick(busy_in: 2)
  club.sequencer.halt()
  expect club.sequencer.plan(3) == :hold(:no_operator)
  club.sequencer.operator_active(3)
  _ = club.sequencer.hear(3, [])
  expect club.sequencer.plan(3) == :hold(:slot_is_over) and club.sequencer.our_slots() == :even
}

test "a partner stops a change for as long as it's remembered, though we've only listened" {
  (forget_after_slots, event) = each((u32(4), "8 {changing}"), (u32(3), "7 {call_vk}"))
  var club = Club(Settings { forget_after_slots })
  club.will_hear(k1_calls, [3])
  club.will_hear(vk_is_busy, [6])
  _ = club.run_to(4)
  club.stop_until(6)
  club.pick("VK9XX")
  expect club.run_to(8) == [event]
}

test "a slot that's planned as usual after a change may have no clear frequency" {
  var club = Club(Settings { lowest_hz: 1500, highest_hz: 1500 })
  club.will_hear("TNX BOB GL", [1], hz: 1500)
  club.will_hear(vk_is_busy, [2])
  _ = club.run_to(2)
  club.pick("VK9XX")
  expect club.run_to(7) == ["3 (no_clear_frequency)", "5 (no_clear_frequency)", "7 {call_vk}"]
}

test "a station that we've sent to is a partner again after we've changed and changed back" {
  var club = Club(Settings { max_tries: 1 })
  club.will_hear(vk_is_busy, [2])
  club.will_hear(k1_calls, [3, 11])
  club.will_hear("W9XX JA1XYZ 73", [1])
  _ = club.run_to(4)
  club.pick("VK9XX")
  expect club.run_to(7) == ["6 {changing}", "7 {call_vk}"]
  club.pick("JA1XYZ")
  expect club.run_to(12) == ["9 {changing}", "10 JA1XYZ S59ABC JN76", "12 K1ABC S59ABC -10"]
}
