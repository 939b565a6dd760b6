// Says how the standard messages are worded, byte by byte. Claims use this, and it deliberately
// calls none of the code that reads or writes a message.

import ./message { Cq, Directed, Message, Payload }

// A sign and two digits.
pub spec fn decibels(report: Int) -> [u8] {
  size = if report < 0 { -report } else { report }
  [if report < 0 { '-' } else { '+' }, u8.wrap('0' + size / 10), u8.wrap('0' + size % 10)]
}

spec fn ending(payload: Payload) -> [u8] {
  match payload {
    :calling(none) => []
    :calling(some(square)) => " ".bytes + square.bytes
    :report(report) => " ".bytes + decibels(report)
    :roger_report(report) => " R".bytes + decibels(report)
    :roger => " RR73".bytes
    :goodbye => " 73".bytes
  }
}

pub spec fn wording(message: Message) -> [u8] {
  match message {
    :directed(Directed { to, from, payload }) => to.bytes + " ".bytes + from.bytes + ending(payload)
    :cq(Cq { from, audience, square }) => {
      start = if audience is some(word) { "CQ ".bytes + word.bytes } else { "CQ".bytes }
      start + " ".bytes + from.bytes + ending(:calling(square))
    }
  }
}
