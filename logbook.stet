// Remembers which stations and regions have been worked.

import ./message { Call, Square }

pub type Logbook {
  pub readonly calls: Set<Call> = Set(),
  worked_regions: Set<Square> = Set(),
  // Only the first messages of a station carry its square, and those may not have been to us.
  squares: Map<Call, Square> = Map(),
}
  claim every method {
    every call in old @calls { @calls.has(call) }
  }

pub fn Logbook.new() -> Logbook { Logbook {} }

// Returns false if the station was in the log already.
pub fn Logbook.enter(edit self, call: Call) -> Bool {
  claim result == not (old @calls).has(call)
  claim every other: Call {
    @calls.has(other) == (other == call or (old @calls).has(other))
  }

  if @calls.has(call) { return false }
  @calls.add(call)
  if @squares.get(call) is some(square) { @worked_regions.add(square) }
  true
}

pub fn Logbook.locate(edit self, call: Call, square: Square) { @squares[call] = square }

pub fn Logbook.square_of(self, call: Call) -> Square? { @squares.get(call) }

pub fn Logbook.add_worked_region(edit self, square: Square) { @worked_regions.add(square) }

// A station whose square is unknown isn't counted as new.
pub fn Logbook.is_in_new_region(self, call: Call) -> Bool {
  @squares.get(call) is some(square) and not @worked_regions.has(square)
}
