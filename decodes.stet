// Says what there is in a slot's decodes, leaving out our own signal. The claims on `hear` use
// this.

import ./message { Call, Directed }
import ./sequencer { Decode }
import ./wording { message_in }

// These are the messages to a station, in order.
pub spec fn directed_in(decodes: [Decode], us: Call) -> [Directed] {
  last = decodes.last() else return []
  earlier = directed_in(decodes[..decodes.size - 1], us)
  if message_in(last.text) is some(:directed(message)) and message.from != us {
    earlier + [message]
  } else {
    earlier
  }
}
