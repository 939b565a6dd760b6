// Who gets our next slot when neither the step, a repeat nor a new region decides. Nothing is
// proved of this. Each case is tried with either station as the winner, so that the order in which
// they were first heard can't decide it.

import ../sequencer { Decode, Sequencer }
import ../settings { Settings }

fn club() -> Sequencer {
  var sequencer = Sequencer("S59ABC", "JN76", Settings {})
  sequencer.operator_active(0)
  sequencer
}

fn winner_and_loser() -> (Text, Text) { each(("K1ABC", "K2ABC"), ("K2ABC", "K1ABC")) }

// Hears each message at its strength, in the order of their texts.
fn Sequencer.hear_at(edit self, slot: u32, signals: [(Text, i32)]) {
  in_order = signals.sorted()
  _ = @hear(slot, in_order.map(((text, snr)) => Decode { text: text.bytes, snr, hz: 700 }))
}

// Plans a slot and sends it. Returns the first word, which is whom it went to.
fn Sequencer.transmit(edit self, slot: u32) -> Text {
  :send(transmission) = @plan(slot) else panic("nothing was planned")
  _ = @sent(slot)
  transmission.text.cut(' ').0
}

test "a weak caller goes before a strong CQ" {
  (winner, loser) = winner_and_loser()
  var station = club()
  station.hear_at(1, [("S59ABC {winner}", -20), ("CQ {loser}", 20)])
  expect station.transmit(2) == winner
}

test "of two callers or two CQs, the stronger goes first" {
  (winner, loser) = winner_and_loser()
  to = each("S59ABC", "CQ")
  var station = club()
  station.hear_at(1, [("{to} {winner}", -9), ("{to} {loser}", -10)])
  expect station.transmit(2) == winner
}

test "it's the latest strength that counts, though the report stays as it was" {
  (winner, loser) = winner_and_loser()
  var station = club()
  station.hear_at(1, [("S59ABC {winner}", -20), ("S59ABC {loser}", 5)])
  station.hear_at(3, [("S59ABC {winner}", -9), ("S59ABC {loser}", -10)])
  expect station.plan(4) is :send(transmission) and transmission.text == "{winner} S59ABC -20"
}

test "the caller that was heard last goes before a stronger one" {
  (winner, loser) = winner_and_loser()
  var station = club()
  station.hear_at(1, [("S59ABC {winner}", -20), ("S59ABC {loser}", 20)])
  station.hear_at(3, [("S59ABC {winner}", -20)])
  expect station.transmit(4) == winner
}

test "a caller with fewer tries goes before a stronger one" {
  (winner, loser) = winner_and_loser()
  var station = club()
  station.hear_at(1, [("S59ABC {winner}", -20), ("S59ABC {loser}", 20)])
  for at, to in [loser, winner, loser, winner] { expect station.transmit(u32(2 * at + 2)) == to }
}

test "a CQ that we've called less often goes before a stronger one" {
  (winner, loser) = winner_and_loser()
  var station = club()
  for at, to in [loser, winner, loser, winner] {
    station.hear_at(u32(2 * at + 1), [("CQ {winner}", -20), ("CQ {loser}", 20)])
    expect station.transmit(u32(2 * at + 2)) == to
  }
}
