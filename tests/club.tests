// The club's station, S59ABC in JN76, with the helpers that the tests share. A test either makes
// each call itself, or says what will be heard and then lets `run_to` go through the slots.

import ../contacts { LogEntry }
import ../sequencer { Decode, Plan, Sequencer }
import ../settings { Settings }

pub const cq = "CQ S59ABC JN76"

// A decode that owns its text.
pub data Heard { text: Text, snr: i32 = -10, hz: i32 = 700 }

pub data Club {
  sequencer: Sequencer,
  // Each contact that a helper has seen logged.
  log: List<LogEntry> = [],
  // The rest is for `run_to`. This says whether the operator is active in each slot that it runs.
  is_attended: Bool = true,
  // Whether an event gives its transmission's frequency.
  shows_hz: Bool = false,
  // The last slot that has been run.
  now: u32 = 0,
  // What's still to be heard, as its slot, its text and its frequency.
  band: List<(Int, Text, i32)> = [],
  // What we've sent and logged, and each hold in a slot of ours, since the last `run_to`.
  events: List<Text> = [],
  frequencies_used: Set<u16> = Set(),
}

// Its operator is active in slot 0, and has worked these regions before.
pub fn Club.new(settings: Settings = Settings {}, worked: [Str] = []) -> Club {
  var sequencer = Sequencer("S59ABC", "JN76", settings)
  sequencer.operator_active(0)
  for square in worked { expect sequencer.add_worked_region(square) }
  Club { sequencer }
}

// A slot's first message is at -10 dB, its second at -11, and so on.
fn strength_of(position: Int) -> i32 { i32(-10 - position) }

// Returns the plan's text, or its reason to hold in parentheses.
fn describe(plan: Plan) -> Text {
  match plan {
    :hold(reason) => "({reason})"
    :send(transmission) => transmission.text
  }
}

// ---- One call at a time ----

// Returns the calls that were logged.
pub fn Club.hear_decodes(edit self, slot: Int, heard: [Heard]) -> List<Text> {
  decodes = heard.map(one => Decode { text: one.text.bytes, snr: one.snr, hz: one.hz })
  entries = @sequencer.hear(u32(slot), decodes)
  @log.extend(entries)
  entries.map(entry => "{entry.call}")
}

// Returns the calls that were logged.
pub fn Club.hear(edit self, slot: Int, texts: [Str]) -> List<Text> {
  heard = List.filled_by(texts.size, at => Heard { text: texts[at], snr: strength_of(at) })
  @hear_decodes(slot, heard)
}

// Hears one signal, which completes no contact.
pub fn Club.hear_signal(
  edit self,
  slot: Int,
  text: Str = "TNX BOB GL",
  snr: i32 = -10,
  hz: i32 = 700,
) {
  expect @hear_decodes(slot, [Heard { text, snr, hz }]).is_empty()
}

// Asks for a plan, and sends nothing.
pub fn Club.plan(edit self, slot: Int) -> Text { describe(@sequencer.plan(u32(slot))) }

pub fn Club.planned_hz(edit self, slot: Int) -> u16? {
  if @sequencer.plan(u32(slot)) is :send(transmission) { transmission.hz } else { none }
}

// Reports that the plan went out, and returns the call that was logged, if any.
pub fn Club.confirm(edit self, slot: Int) -> Text? {
  entry = try @sequencer.sent(u32(slot))
  @log.push(entry)
  "{entry.call}"
}

// Plans a slot and sends it. The text is marked if it completed a contact.
pub fn Club.transmit(edit self, slot: Int) -> Text {
  plan = @sequencer.plan(u32(slot))
  has_logged = plan is :send(_) and @confirm(slot) is not none
  describe(plan) + if has_logged { " (logged)" } else { "" }
}

// Hears some messages that complete no contact, and transmits in the next slot.
pub fn Club.answer(edit self, slot: Int, texts: [Str]) -> Text {
  expect @hear(slot, texts).is_empty()
  @transmit(slot + 1)
}

// ---- Slot by slot, as a C program would ----

pub fn Club.will_hear(edit self, text: Str, slots: [Int], hz: i32 = 700) {
  for slot in slots { @band.push((slot, text, hz)) }
}

// Runs each slot up to this one, and returns what happened. Slots 1 and 2 are only listened to.
pub fn Club.run_to(edit self, last: u32) -> List<Text> {
  while @now < last {
    @now += 1
    if @is_attended { @sequencer.operator_active(@now) }
    if @now <= 2 or not @use_slot() { @listen() }
  }

  replace(edit @events, [])
}

// Returns whether we transmitted.
fn Club.use_slot(edit self) -> Bool {
  plan = @sequencer.plan(@now)
  :send(transmission) = plan else {
    if plan is not :hold(:not_our_slot) { @events.push("{@now} {describe(plan)}") }
    return false
  }

  at = if @shows_hz { " at {transmission.hz}" } else { "" }
  @events.push("{@now} {transmission.text}{at}")
  @frequencies_used.add(transmission.hz)
  if @confirm(@now) is some(call) { @events.push("{@now} log {call}") }
  true
}

fn Club.listen(edit self) {
  var heard = List<Heard>()
  for (slot, text, hz) in @band {
    if slot == @now { heard.push(Heard { text, snr: strength_of(heard.size), hz }) }
  }

  for call in @hear_decodes(@now, heard) { @events.push("{@now} log {call}") }
}

// Asks for the next slot's plan early. `run_to` asks again.
pub fn Club.plan_next(edit self) -> Text { @plan(@now + 1) }

// A later pass of the decoder finds this in the last slot that was run. Returns what it logged.
pub fn Club.hear_late(edit self, text: Str) -> List<LogEntry> {
  logged_before = @log.size
  _ = @hear(@now, [text])
  copy @log[logged_before..]
}

// The operator halts us, and is active again after this slot.
pub fn Club.stop_until(edit self, last: u32) {
  @sequencer.halt()
  @is_attended = false
  expect @run_to(last).all(event => event.ends_with("(no_operator)"))
  @is_attended = true
}

pub fn Club.pick(edit self, call: Str) { @sequencer.pick(@now, call) }

pub fn Club.picked(self) -> Text { @sequencer.picked() else "nobody" }
