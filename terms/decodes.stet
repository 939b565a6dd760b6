// Says what there is in a slot's decodes, leaving out messages under our own call sign. The
// claims on `hear` use this.

import ../message { Call, Cq, Directed, Square }
import ../sequencer { Decode }
import ./wording { message_in }

// These are the messages to a station, in order.
pub spec fn directed_in(decodes: [Decode], us: Call) -> [Directed] {
  last = decodes.last() else return []
  earlier = directed_in(decodes[..decodes.size - 1], us)
  if message_in(last.text) is some(:directed(message)) and message.from != us {
    earlier + [message]
  } else {
    earlier
  }
}

pub spec fn cqs_in(decodes: [Decode], us: Call) -> [Cq] {
  last = decodes.last() else return []
  earlier = cqs_in(decodes[..decodes.size - 1], us)
  if message_in(last.text) is some(:cq(cq)) and cq.from != us { earlier + [cq] } else { earlier }
}

// Others may send under our call sign, so no signal is ours unless we may have been sending.
pub spec fn is_our_signal(decode: Decode, us: Call, was_keyed: Bool) -> Bool {
  was_keyed and message_in(decode.text) is some(message) and message.is_from(us)
}

// Text that isn't a message is still a signal.
pub spec fn signals_in(decodes: [Decode], us: Call, was_keyed: Bool) -> [i32] {
  claim every decode in decodes {
    is_our_signal(decode, us, was_keyed) or result.has(decode.hz)
  }

  last = decodes.last() else return []
  earlier = signals_in(decodes[..decodes.size - 1], us, was_keyed)
  if is_our_signal(last, us, was_keyed) { earlier } else { earlier + [last.hz] }
}

// The last square that a station gave, in a CQ or in a call to anyone.
pub spec fn square_given(decodes: [Decode], us: Call, station: Call) -> Square? {
  last = decodes.last() else return none
  given: Square? = match message_in(last.text) {
    some(:cq(cq)) if cq.from == station => cq.square
    some(:directed(Directed { from, payload: :calling(square), .. })) if from == station => square
    else => none
  }

  if given is not none and station != us {
    given
  } else {
    square_given(decodes[..decodes.size - 1], us, station)
  }
}

// The station sent a standard message, to anyone.
pub spec fn was_heard(decodes: [Decode], us: Call, station: Call) -> Bool {
  last = decodes.last() else return false
  (station != us and message_in(last.text) is some(message) and message.is_from(station))
    or was_heard(decodes[..decodes.size - 1], us, station)
}
