// Makes the calls in any order that's accepted, and checks that we never send on top of a signal.
// Which signals may still be there is worked out here, from the calls alone.

import random
import ../sequencer { Decode, Sequencer }
import ../settings { Settings }

// There's room for three signals, so that we often have to move.
const narrow = Settings { lowest_hz: 1440, highest_hz: 1560, cqs_in_a_row: 3 }

data Signal { slot: u32, hz: i32 }

// A sequencer, and the signals that it has to keep off. All of these slots are ours.
type SignalModel {
  sequencer: Sequencer,
  signals: List<Signal> = [],
  planned_slots: Set<u32> = Set(),
  listened_slots: Set<u32> = Set(),
}

fn SignalModel.hear(edit self, slot: u32, edit rng: random.Rng) {
  if not @planned_slots.has(slot) { @listened_slots.add(slot) }

  _ = @sequencer.hear(slot, [])
  if rng.below(3) == 0 {
    hz = i32(1440 + 60 * rng.below(3))
    from = ["K1ABC", "S59ABC", "<S59ABC>", "<...>"][rng.below(4)]
    text = "{["CQ", "W1XYZ", "S59ABC"][rng.below(3)]} {from} FN42"
    _ = @sequencer.hear(slot, [Decode { text: text.bytes, snr: -10, hz }])

    could_be_ours = from.contains("S59ABC") and @planned_slots.has(slot)
    if not could_be_ours { @signals.push(Signal { slot, hz }) }
  }
}

fn SignalModel.plan(edit self, slot: u32) {
  :send(transmission) = @sequencer.plan(slot) else return
  @planned_slots.add(slot)
  for signal in @signals {
    if (Int(signal.hz) - transmission.hz).abs() < narrow.spacing_hz {
      expect @listened_slots.count(listened => listened > signal.slot) >= 2
    }
  }
}

test "we take a signal's frequency only after listening for it twice" (seed: u64) {
  var model = SignalModel { sequencer: Sequencer("S59ABC", "JN76", narrow) }, rng = random.new(seed)
  for turn in 0..30 {
    slot = u32(2 * turn)
    model.sequencer.operator_active(slot)
    for _ in 0..4 {
      match rng.below(4) {
        0 => model.plan(slot + u32(2 * rng.below(3)))
        1 => _ = model.sequencer.sent(slot) catch _ {}
        else => model.hear(slot, edit rng)
      }
    }
  }
}
