// Remembers which stations and regions have been worked.

import ./message { Call, Square }

part terms/logbook

pub type Logbook {
  pub readonly calls: Set<Call> = Set(),
  pub readonly worked_regions: Set<Square> = Set(),
  // Only the first messages of a station carry its square, and those may not have been to us.
  pub readonly squares: Map<Call, Square> = Map(),
}
  claim every method {
    every call in old @calls { @calls.has(call) }
  }

pub fn Logbook.new() -> Logbook { Logbook {} }

// Returns false if the station was in the log already.
pub fn Logbook.enter(edit self, call: Call) -> Bool {
  claim result == not (old @calls).has(call)
  claim every other: Call {
    @calls.has(other) == (other == call or (old @calls).has(other))
  }

  claim @has_added_region(old self, if result { @squares.get(call) } else { none })

  // A station is favored for its region exactly if logging it gains one.
  claim (old self).knows_as_new(call) == (@worked_regions.size > old @worked_regions.size)

  if @calls.has(call) { return false }
  @calls.add(call)
  if @squares.get(call) is some(square) { @worked_regions.add(square) }
  true
}

pub fn Logbook.locate(edit self, call: Call, square: Square) { @squares[call] = square }

pub fn Logbook.square_of(self, call: Call) -> Square? { @squares.get(call) }

pub fn Logbook.add_worked_region(edit self, square: Square) { @worked_regions.add(square) }

// A station isn't counted as new if its square is unknown, or if it can't be logged again.
pub fn Logbook.is_in_new_region(self, call: Call) -> Bool {
  claim result == @knows_as_new(call)

  not @calls.has(call) and @squares.get(call) is some(square) and not @worked_regions.has(square)
}
