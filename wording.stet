// Says how the standard messages are worded, byte by byte. Claims use this, and it deliberately
// calls none of the code that reads or writes a message.

import ./message { Call, Cq, Directed, Message, Payload }

// ---- What we send ----

// A sign and two digits.
pub spec fn decibels(report: Int) -> [u8] {
  size = if report < 0 { -report } else { report }
  [if report < 0 { '-' } else { '+' }, u8.wrap('0' + size / 10), u8.wrap('0' + size % 10)]
}

spec fn ending(payload: Payload) -> [u8] {
  match payload {
    :calling(none) => []
    :calling(some(square)) => " ".bytes + square.bytes
    :report(report) => " ".bytes + decibels(report)
    :roger_report(report) => " R".bytes + decibels(report)
    :roger => " RR73".bytes
    :goodbye => " 73".bytes
  }
}

pub spec fn wording(message: Message) -> [u8] {
  match message {
    :directed(Directed { to, from, payload }) => to.bytes + " ".bytes + from.bytes + ending(payload)
    :cq(Cq { from, audience, square }) => {
      start = if audience is some(word) { "CQ ".bytes + word.bytes } else { "CQ".bytes }
      start + " ".bytes + from.bytes + ending(:calling(square))
    }
  }
}

// ---- What a decoder may hand us ----

pub spec fn upper(text: [u8]) -> [u8] { text.map(c => c.upper_ascii()) }

pub spec fn names(word: [u8], call: Call) -> Bool {
  call.bytes == upper(if word is ['<', .., '>'] { word[1..word.size - 1] } else { word })
}

pub spec fn gives(word: [u8], report: Int) -> Bool {
  word == decibels(report) or (report == 0 and word == "-00".bytes)
}

pub spec fn says(word: [u8], payload: Payload) -> Bool {
  match payload {
    :calling(square) => square is some(given) and given.bytes == upper(word)
    :report(report) => gives(word, report)
    :roger_report(report) => word is ['R', ..] and gives(word[1..], report)
    :roger => word == "RRR".bytes or word == "RR73".bytes
    :goodbye => word == "73".bytes
  }
}

pub spec fn is_directed(words: [[u8]], message: Directed) -> Bool {
  (if message.payload is :calling(none) { words.size == 2 } else { words.size == 3 })
    and names(words[0], message.to)
    and names(words[1], message.from)
    and (words.size == 2 or says(words[2], message.payload))
}

// These are the words after CQ. A call sign is never an audience.
pub spec fn is_cq(words: [[u8]], cq: Cq) -> Bool {
  at = if cq.audience is none { 0 } else { 1 }
  words.size == at + (if cq.square is none { 1 } else { 2 })
    and names(words[at], cq.from)
    and (cq.square is none or says(words[at + 1], :calling(cq.square)))
    and if cq.audience is some(audience) {
      words[0] == audience.bytes and every call: Call { not names(words[0], call) }
    } else {
      true
    }
}

// Neither the case of its letters nor the spaces around its words change what a decode says.
pub spec fn reads_as(decoded: [u8], message: Message) -> Bool {
  words = upper(decoded).word_list()
  is_utf8(upper(decoded)) and match message {
    :directed(directed) => is_directed(words, directed)
    :cq(cq) => words.size > 0 and words[0] == "CQ".bytes and is_cq(words[1..], cq)
  }
}
