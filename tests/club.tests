// A station for tests that go slot by slot.

import ../contacts { LogEntry }
import ../sequencer { Decode, Sequencer }
import ../settings { Settings }

// Runs a sequencer as a C program would. Slots 1 and 2 are only listened to.
pub data Club {
  sequencer: Sequencer,
  is_attended: Bool = true,
  // Whether an event gives its transmission's frequency.
  shows_hz: Bool = false,
  // The last slot that has been run.
  now: u32 = 0,
  // What's still to be heard, as its slot, its text and its frequency.
  band: List<(Int, Text, i32)> = [],
  // What we've sent and logged, and each hold in a slot of ours, since the last `run_to`.
  events: List<Text> = [],
  log: List<LogEntry> = [],
  frequencies_used: Set<u16> = Set(),
}

pub fn Club.new(settings: Settings = Settings {}) -> Club {
  Club { sequencer: Sequencer("S59ABC", "JN76", settings) }
}

pub fn Club.will_hear(edit self, text: Str, slots: [Int], hz: i32 = 700) {
  for slot in slots { @band.push((slot, text, hz)) }
}

fn Club.record(edit self, entry: LogEntry) {
  @events.push("{@now} log {entry.call}")
  @log.push(entry)
}

// A slot's first message is at -10 dB, and its second at -11.
fn Club.listen(edit self) {
  heard = @band.filter(((slot, _, _)) => slot == @now)
  var decodes = List<Decode>()
  for at, (_, text, hz) in heard {
    decodes.push(Decode { text: text.bytes, snr: i32(-10 - at), hz })
  }

  for entry in @sequencer.hear(@now, decodes) { @record(entry) }
}

// Returns whether we transmitted.
fn Club.transmit(edit self) -> Bool {
  match @sequencer.plan(@now) {
    :hold(reason) => {
      if reason is not :not_our_slot { @events.push("{@now} ({reason})") }
      false
    }
    :send(transmission) => {
      at = if @shows_hz { " at {transmission.hz}" } else { "" }
      @events.push("{@now} {transmission.text}{at}")
      @frequencies_used.add(transmission.hz)
      if @sequencer.sent(@now) is some(entry) { @record(entry) }
      true
    }
  }
}

// Runs each slot up to this one, and returns what happened.
pub fn Club.run_to(edit self, last: u32) -> List<Text> {
  while @now < last {
    @now += 1
    if @is_attended { @sequencer.operator_active(@now) }
    if @now <= 2 or not @transmit() { @listen() }
  }

  replace(edit @events, [])
}

// Asks for the next slot's plan, and returns its text or its reason to hold. `run_to` asks again.
pub fn Club.plan_next(edit self) -> Text {
  match @sequencer.plan(@now + 1) {
    :hold(reason) => "({reason})"
    :send(transmission) => transmission.text
  }
}

// A later pass of the decoder finds this in the last slot that was run.
pub fn Club.hear_late(edit self, text: Str) -> List<LogEntry> {
  @sequencer.hear(@now, [Decode { text: text.bytes, snr: -10, hz: 700 }])
}

// The operator halts us, and is active again after this slot.
pub fn Club.stop_until(edit self, last: u32) {
  @sequencer.halt()
  @is_attended = false
  expect @run_to(last).all(event => event.ends_with("(no_operator)"))
  @is_attended = true
}

pub fn Club.pick(edit self, call: Str) { @sequencer.pick(@now, call) }

pub fn Club.picked(self) -> Text { @sequencer.picked() else "nobody" }
