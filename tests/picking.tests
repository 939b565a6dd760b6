// The operator picks a station.

import ../sequencer { Decode, Sequencer }
import ../settings { Settings }

const vk_is_busy = "W9XX VK9XX RR73"
const k1_calls = "S59ABC K1ABC FN42"

// Runs a sequencer as a C program would. Slots 1 and 2 are only listened to.
type Club {
  sequencer: Sequencer,
  is_attended: Bool = true,
  // The last slot that has been run.
  now: u32 = 0,
  // What's still to be heard, as its slot, its text and its frequency.
  band: List<(Int, Text, i32)> = [],
  // What we've sent and logged, and each hold in a slot of ours, since the last `run_to`.
  events: List<Text> = [],
}

fn Club.new(settings: Settings = Settings {}) -> Club {
  Club { sequencer: Sequencer("S59ABC", "JN76", settings) }
}

fn Club.will_hear(edit self, text: Str, slots: [Int], hz: i32 = 700) {
  for slot in slots { @band.push((slot, text, hz)) }
}

// A slot's first message is at -10 dB, and its second at -11.
fn Club.listen(edit self) {
  heard = @band.filter(((slot, _, _)) => slot == @now)
  var decodes = List<Decode>()
  for at, (_, text, hz) in heard {
    decodes.push(Decode { text: text.bytes, snr: i32(-10 - at), hz })
  }

  for entry in @sequencer.hear(@now, decodes) { @events.push("{@now} log {entry.call}") }
}

// Returns whether we transmitted.
fn Club.transmit(edit self) -> Bool {
  match @sequencer.plan(@now) {
    :hold(reason) => {
      if reason is not :not_our_slot { @events.push("{@now} ({reason})") }
      false
    }
    :send(transmission) => {
      @events.push("{@now} {transmission.text}")
      if @sequencer.sent(@now) is some(entry) { @events.push("{@now} log {entry.call}") }
      true
    }
  }
}

// Runs each slot up to this one, and returns what happened.
fn Club.run_to(edit self, last: u32) -> List<Text> {
  while @now < last {
    @now += 1
    if @is_attended { @sequencer.operator_active(@now) }
    if @now <= 2 or not @transmit() { @listen() }
  }

  replace(edit @events, [])
}

fn Club.pick(edit self, call: Str) { @sequencer.pick(@now, call) }

fn Club.picked(self) -> Text { @sequencer.picked() else "nobody" }

// VK9XX is busy in this slot, and is picked after slot 2.
fn club_with_pick(busy_in: Int, settings: Settings = Settings {}) -> Club {
  var club = Club(settings)
  club.will_hear(vk_is_busy, [busy_in])
  _ = club.run_to(2)
  club.pick("VK9XX")
  club
}

// ---- Making and ending a pick ----

test "a station can be picked after any standard message, in either slot" {
  var club = Club(Settings { answers_cqs: false })
  club.will_hear(each(vk_is_busy, "CQ JA VK9XX", "S59ABC <VK9XX> 73"), [each(1, 2)])
  _ = club.run_to(2)
  expect club.picked() == "nobody"
  club.pick("vk9xx")
  expect club.picked() == "VK9XX"
  club.sequencer.cancel_pick()
  expect club.picked() == "nobody"
}

test "a pick that's refused says why, and leaves the old one, which a good pick replaces" {
  var club = Club()
  for text in [vk_is_busy, k1_calls, "CQ S59ABC", "CQ JA1XYZ", "TNX DL1AA GL"] {
    club.will_hear(text, [1])
  }

  _ = club.run_to(2)
  expect club.sequencer.add_logged("K1ABC") and club.sequencer.add_logged("K2ABC")
  club.pick("VK9XX")
  expect club.pick(each("", "HELLO", "JN76")) fails :not_a_call_sign
  expect club.pick(each("K1ABC", "K2ABC")) fails :logged
  expect club.pick(each("W9XX", "DL1AA", "S59ABC")) fails :not_heard
  expect club.picked() == "VK9XX"
  club.pick("JA1XYZ")
  expect club.picked() == "JA1XYZ"
}

test "a station can be picked for exactly as long as the settings say" {
  var club = Club(Settings { forget_after_slots: 7 })
  club.will_hear(vk_is_busy, [1])
  _ = club.run_to(8)
  club.pick("VK9XX")
  expect club.sequencer.pick(9, "VK9XX") fails :not_heard
  _ = club.run_to(9)
  expect club.sequencer.pick(8, "VK9XX") fails :not_heard
}

test "a pick lasts while its station is heard, even through a halt" {
  var club = club_with_pick(busy_in: 1, Settings { forget_after_slots: 6 })
  club.will_hear(vk_is_busy, [7])
  club.will_hear("VK9XX W9XX 73", [9])
  club.is_attended = false
  club.sequencer.halt()
  _ = club.run_to(13)
  expect club.picked() == "VK9XX"
  _ = club.run_to(14)
  expect club.picked() == "nobody"
}

test "a pick ends when its station is logged, by what's heard or by what's sent" {
  (first, second, logged_in) = each(("-15", "RR73", u32(5)), ("QH29", "R-15", u32(6)))
  var club = club_with_pick(busy_in: 1)
  club.will_hear("S59ABC VK9XX {first}", [3])
  club.will_hear("S59ABC VK9XX {second}", [5])
  _ = club.run_to(logged_in - 1)
  expect club.picked() == "VK9XX"
  expect club.run_to(logged_in).has("{logged_in} log VK9XX") and club.picked() == "nobody"
}

test "a pick ends when its station is marked as logged" {
  var club = club_with_pick(busy_in: 1)
  expect club.sequencer.add_logged("K1ABC") and club.picked() == "VK9XX"
  expect club.sequencer.add_logged("VK9XX") and club.picked() == "nobody"
}
