// Keeps the station that the operator has picked, and remembers the stations that could be.

import ./logbook { Logbook }
import ./message { Call }
import ./settings { Parity, parity_of }

pub type Picker {
  pub readonly picked: Call? = none,
  // How many more transmissions the picked station gets.
  pub readonly tries_left: u32 = 0,
  // The last slot in which each station sent a standard message, to anyone.
  pub readonly heard_in: Map<Call, u32> = Map(),
}
  claim if @picked is some(call) { @heard_in.has(call) }

// The last slot in which the station was heard, unless that was before `oldest`.
pub spec fn Picker.remembered(self, call: Call, oldest: Int) -> u32? {
  slot = try @heard_in.get(call)
  if slot < oldest { none } else { slot }
}

// The pick, unless its station has been silent since before `oldest`.
pub spec fn Picker.still_picked(self, oldest: Int) -> Call? {
  call = try @picked
  if @remembered(call, oldest) is none { none } else { call }
}

pub spec fn Picker.only_pick_changed(self, before: Picker) -> Bool {
  identical(self, Picker { ..before, picked: @picked })
}

pub fn Picker.new() -> Picker { Picker {} }

pub fn Picker.note_heard(edit self, take call: Call, slot: u32) { @heard_in[call] = slot }

pub fn Picker.has_heard_since(self, call: Call, oldest: Int) -> Bool {
  @heard_in.get(call) is some(slot) and slot >= oldest
}

pub fn Picker.forget_before(edit self, oldest: Int) {
  @end_if_silent_since(oldest)
  @heard_in.retain((_, slot) => slot >= oldest)
}

pub fn Picker.start(edit self, take call: Call, tries: u32) {
  proved require @heard_in.has(call)

  @picked = call
  @tries_left = tries
}

pub fn Picker.end(edit self) { @picked = none }

// Returns the slots in which the picked station is listening, if there's a pick.
pub fn Picker.wanted_slots(self) -> Parity? { parity_of(try @heard_in.get(try @picked)).opposite() }

pub fn Picker.note_sent(edit self, to: Call) {
  if @picked != to { return }
  if @tries_left > 1 { @tries_left -= 1 } else { @end() }
}

pub fn Picker.end_if_silent_since(edit self, oldest: Int) {
  if @picked is some(call) and not @has_heard_since(call, oldest) { @end() }
}

pub fn Picker.end_if_logged(edit self, logbook: Logbook) {
  if @picked is some(call) and logbook.calls.has(call) { @end() }
}
