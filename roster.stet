// Remembers when each station on the band was last heard, whomever it spoke to.
//
// That says which stations can be picked, and in which slots each one is listening. So the claims
// that we only send to a station that can hear us rest on this too, with or without a pick.

import ./message { Call }
import ./settings { Parity, parity_of }

part terms/roster

pub type Roster {
  // The last slot in which each station sent a standard message.
  pub readonly heard_in: Map<Call, u32> = Map(),
}

pub fn Roster.new() -> Roster { Roster {} }

pub fn Roster.note_heard(edit self, take call: Call, slot: u32) { @heard_in[call] = slot }

pub fn Roster.has_heard_since(self, call: Call, oldest: Int) -> Bool {
  @heard_in.get(call) is some(slot) and slot >= oldest
}

// Returns the slots in which a station can hear us.
pub fn Roster.listens_in(self, call: Call) -> Parity? {
  parity_of(try @heard_in.get(call)).opposite()
}

pub fn Roster.forget_before(edit self, oldest: Int) {
  @heard_in.retain((_, slot) => slot >= oldest)
}
