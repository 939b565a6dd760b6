// Keeps the station that the operator has picked, until the pick ends.

import ./logbook { Logbook }
import ./message { Call }
import ./roster { Roster }

part terms/picker

pub type Picker {
  pub readonly picked: Call? = none,
  // How many more transmissions the picked station gets.
  pub readonly tries_left: u32 = 0,
}

pub fn Picker.new() -> Picker { Picker {} }

pub fn Picker.start(edit self, take call: Call, tries: u32) {
  @picked = call
  @tries_left = tries
}

pub fn Picker.end(edit self) { @picked = none }

pub fn Picker.note_sent(edit self, to: Call) {
  if @picked != to { return }
  if @tries_left > 1 { @tries_left -= 1 } else { @end() }
}

pub fn Picker.end_if_silent(edit self, roster: Roster, oldest: Int) {
  if @picked is some(call) and not roster.has_heard_since(call, oldest) { @end() }
}

pub fn Picker.end_if_logged(edit self, logbook: Logbook) {
  if @picked is some(call) and logbook.calls.has(call) { @end() }
}
