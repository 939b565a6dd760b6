// The terms that claims use to speak of logbook.stet. They deliberately call none of its code.

part of logbook

// The station isn't logged, and has given a square that isn't any of those that we've worked.
pub spec fn Logbook.knows_as_new(self, call: Call) -> Bool {
  not @calls.has(call)
    and @squares.has(call)
    and every worked in @worked_regions { worked != @squares[call] }
}

// This region, if there is one, now counts as worked. All else that's known of regions is the same.
pub spec fn Logbook.has_added_region(self, before: Logbook, added: Square?) -> Bool {
  identical(@squares, before.squares) and every square: Square {
    @worked_regions.has(square) == (before.worked_regions.has(square) or added == square)
  }
}
