// Who gets our next slot when neither the step, a repeat nor a new region decides. Nothing is
// proved of this. Each case is tried with either station as the winner, so that the order in which
// they were first heard can't decide it.

import ./club { Club, Heard }

fn winner_and_loser() -> (Text, Text) { each(("K1ABC", "K2ABC"), ("K2ABC", "K1ABC")) }

// Takes each message with its strength, and puts them in the order of their texts.
fn by_text(messages: [(Text, i32)]) -> List<Heard> {
  messages.sorted().map(((text, snr)) => Heard { text, snr })
}

test "a weak caller goes before a strong CQ" {
  (winner, loser) = winner_and_loser()
  var club = Club()
  _ = club.hear_decodes(1, by_text([("S59ABC {winner}", -20), ("CQ {loser}", 20)]))
  expect club.transmit(2).starts_with("{winner} ")
}

test "of two callers or two CQs, the stronger goes first" {
  (winner, loser) = winner_and_loser()
  to = each("S59ABC", "CQ")
  var club = Club()
  _ = club.hear_decodes(1, by_text([("{to} {winner}", -9), ("{to} {loser}", -10)]))
  expect club.transmit(2).starts_with("{winner} ")
}

test "it's the latest strength that counts, though the report stays as it was" {
  (winner, loser) = winner_and_loser()
  var club = Club()
  _ = club.hear_decodes(1, by_text([("S59ABC {winner}", -20), ("S59ABC {loser}", 5)]))
  _ = club.hear_decodes(3, by_text([("S59ABC {winner}", -9), ("S59ABC {loser}", -10)]))
  expect club.plan(4) == "{winner} S59ABC -20"
}

test "the caller that was heard last goes before a stronger one" {
  (winner, loser) = winner_and_loser()
  var club = Club()
  _ = club.hear_decodes(1, by_text([("S59ABC {winner}", -20), ("S59ABC {loser}", 20)]))
  _ = club.hear_decodes(3, by_text([("S59ABC {winner}", -20)]))
  expect club.transmit(4).starts_with("{winner} ")
}

test "a caller with fewer tries goes before a stronger one" {
  (winner, loser) = winner_and_loser()
  var club = Club()
  _ = club.hear_decodes(1, by_text([("S59ABC {winner}", -20), ("S59ABC {loser}", 20)]))
  for at, to in [loser, winner, loser, winner] {
    expect club.transmit(2 * at + 2).starts_with("{to} ")
  }
}

test "a CQ that we've called less often goes before a stronger one" {
  (winner, loser) = winner_and_loser()
  var club = Club()
  for at, to in [loser, winner, loser, winner] {
    _ = club.hear_decodes(2 * at + 1, by_text([("CQ {winner}", -20), ("CQ {loser}", 20)]))
    expect club.transmit(2 * at + 2).starts_with("{to} ")
  }
}
