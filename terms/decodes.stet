// Says what there is in a slot's decodes, leaving out our own signal. The claims on `hear` use
// this.

import ../message { Call, Directed }
import ../sequencer { Decode }
import ./wording { message_in }

// These are the messages to a station, in order.
pub spec fn directed_in(decodes: [Decode], us: Call) -> [Directed] {
  last = decodes.last() else return []
  earlier = directed_in(decodes[..decodes.size - 1], us)
  if message_in(last.text) is some(:directed(message)) and message.from != us {
    earlier + [message]
  } else {
    earlier
  }
}

pub spec fn is_our_signal(decode: Decode, us: Call) -> Bool {
  message_in(decode.text) is some(message) and message.is_from(us)
}

// Text that isn't a message is still a signal.
pub spec fn signals_in(decodes: [Decode], us: Call) -> [i32] {
  claim every decode in decodes { is_our_signal(decode, us) or result.has(decode.hz) }

  last = decodes.last() else return []
  earlier = signals_in(decodes[..decodes.size - 1], us)
  if is_our_signal(last, us) { earlier } else { earlier + [last.hz] }
}
