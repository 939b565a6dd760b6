// A later pass of the decoder comes after the next slot's plan was asked for.

import random
import ./club { Club, cq }
import ../settings { Settings }

// K1ABC reports in slot 3, gets all of our tries, and is about to be forgotten.
fn club_awaiting_rr73() -> Club {
  var club = Club(Settings { forget_after_slots: 6 })
  club.will_hear("S59ABC K1ABC -05", [3])
  reply = "K1ABC S59ABC R-10"
  expect club.run_to(9) == ["4 {reply}", "6 {reply}", "8 {reply}"]
  expect club.plan_next() == cq
  club
}

test "a late RR73 finishes a contact in the last slot that its station is remembered" {
  var club = club_awaiting_rr73()
  [entry] = club.hear_late("S59ABC K1ABC RR73") else panic("not logged")
  expect entry.call == "K1ABC" and entry.report_sent == -10 and entry.report_received == -5
  expect club.run_to(10) == ["10 K1ABC S59ABC 73"]
}

test "an RR73 in a later slot finds its station forgotten" {
  var club = club_awaiting_rr73()
  club.will_hear("S59ABC K1ABC RR73", [11])
  expect club.run_to(12) == ["10 {cq}", "12 {cq}"]
}

test "with an odd forget_after_slots, the answer to our last reply can come too late" {
  var club = Club(Settings { forget_after_slots: 5 })
  club.will_hear("S59ABC K1ABC -05", [3])
  club.will_hear("S59ABC K1ABC RR73", [9])
  reply = "K1ABC S59ABC R-10"
  expect club.run_to(10) == ["4 {reply}", "6 {reply}", "8 {reply}", "10 {cq}"]
}

test "a late answer to our first try gets its RR73, however soon stations are forgotten" {
  var club = Club(Settings { forget_after_slots: 2 })
  club.will_hear("S59ABC K1ABC FN42", [3])
  expect club.run_to(5) == ["4 K1ABC S59ABC -10"]
  expect club.plan_next() == cq
  expect club.hear_late("S59ABC K1ABC R-03").is_empty()
  expect club.run_to(6) == ["6 K1ABC S59ABC RR73", "6 log K1ABC"]
}

test "a late CQ doesn't cut short the rest of a station that hasn't heard our calls" {
  var club = Club(Settings { max_tries: 1, forget_after_slots: 2 })
  club.will_hear("CQ K1ABC FN42", [3, 7])
  expect club.run_to(5) == ["4 K1ABC S59ABC JN76"]
  expect club.plan_next() == cq
  expect club.hear_late("CQ K1ABC FN42").is_empty()
  expect club.run_to(8) == ["6 {cq}", "8 K1ABC S59ABC JN76"]
}

test "a plan for a slot that's far ahead forgets nobody" {
  var club = Club(Settings { watchdog_slots: 1000 })
  club.will_hear("S59ABC K1ABC -05", [3])
  club.will_hear("S59ABC K1ABC RR73", [7])
  expect club.run_to(5) == ["4 K1ABC S59ABC R-10"]
  expect club.sequencer.plan(100) is :send(far) and far.text == cq
  expect club.run_to(7) == ["6 K1ABC S59ABC R-10", "7 log K1ABC"]
}

test "a station whose time is up gets a call, and not the reply that it once called for" {
  var club = Club(Settings { max_tries: 1, forget_after_slots: 2 })
  is_picked = each(false, true)
  club.will_hear("S59ABC K1ABC -05", [3])
  club.will_hear(if is_picked { "W9XX K1ABC 73" } else { "CQ K1ABC FN42" }, [5])
  expect club.run_to(5) == ["4 K1ABC S59ABC R-10"]
  if is_picked { club.pick("K1ABC") }
  expect club.run_to(6) == ["6 K1ABC S59ABC JN76"]
}

test "a late decode doesn't bring back a pick that a plan has ended" {
  var club = Club(Settings { forget_after_slots: 2 })
  club.will_hear("W9XX VK9XX RR73", [3])
  _ = club.run_to(3)
  club.pick("VK9XX")
  expect club.run_to(5) == ["4 VK9XX S59ABC JN76"]
  expect club.plan_next() == cq
  expect club.hear_late("W9XX VK9XX RR73").is_empty()
  expect club.picked() == "nobody" and club.run_to(6) == ["6 {cq}"]
}

test "a late decode doesn't undo a change of slots, or bring back a contact that it dropped" {
  var club = Club()
  club.will_hear("S59ABC K1ABC -05", [1])
  club.will_hear("W9XX VK9XX RR73", [2])
  _ = club.run_to(2)
  club.pick("VK9XX")
  expect club.plan_next() == "VK9XX S59ABC JN76"
  expect club.hear_late("S59ABC K1ABC RR73").is_empty()
  club.sequencer.cancel_pick()
  expect club.sequencer.our_slots() == :odd and club.run_to(3) == ["3 (changing_slots)"]
}

// ---- Twins, of which only one asks for a plan before each late decode ----

fn any_message(edit rng: random.Rng) -> Text {
  call = "K{rng.below(3)}ABC"
  word = ["FN42", "-03", "R-03", "RR73", "73"][rng.below(5)]
  if rng.below(3) == 0 { "CQ {call} FN42" } else { "S59ABC {call} {word}" }
}

test "asking for a plan first changes nothing that's sent or logged" (seed: u64) {
  var rng = random.new(seed)
  settings = Settings { max_tries: u8(1 + rng.below(3)), forget_after_slots: u32(2 + rng.below(7)) }
  var eager = Club(settings), patient = Club(settings)
  for slot in 1..60 {
    expect eager.run_to(u32(slot)) == patient.run_to(u32(slot))
    if slot % 2 == 0 { continue }

    for _ in 0..rng.below(3) {
      text = any_message(edit rng)
      _ = eager.plan_next()
      expect eager.hear_late(text) == patient.hear_late(text)
    }
  }
}
