// Says how the standard messages are worded, byte by byte. Claims use this, and it deliberately
// calls none of the code that reads or writes a message.

import ../message { Call, Cq, Directed, Message, Payload, Report, Square }

// ---- What we send ----

// A sign and two digits.
pub spec fn decibels(report: Int) -> [u8] {
  size = if report < 0 { -report } else { report }
  [if report < 0 { '-' } else { '+' }, u8.wrap('0' + size / 10), u8.wrap('0' + size % 10)]
}

spec fn ending(payload: Payload) -> [u8] {
  match payload {
    :calling(none) => []
    :calling(some(square)) => " ".bytes + square.bytes
    :report(report) => " ".bytes + decibels(report)
    :roger_report(report) => " R".bytes + decibels(report)
    :roger => " RR73".bytes
    :goodbye => " 73".bytes
  }
}

pub spec fn wording(message: Message) -> [u8] {
  match message {
    :directed(Directed { to, from, payload }) => to.bytes + " ".bytes + from.bytes + ending(payload)
    :cq(Cq { from, audience, square }) => {
      start = if audience is some(word) { "CQ ".bytes + word.bytes } else { "CQ".bytes }
      start + " ".bytes + from.bytes + ending(:calling(square))
    }
  }
}

// An ordinary call sign is a prefix, one digit, and one to three letters, with /P or /R at the end
// or neither. Any other leaves no room for a square in a CQ.
pub spec fn is_ordinary_call(call: [u8]) -> Bool {
  bare = if call is [.., '/', 'P' | 'R'] { call[..call.size - 2] } else { call }
  match bare {
    ['A'..='Z', '0'..='9', 'A'..='Z', ..] => is_suffix(bare[2..])
    ['A'..='Z', 'A'..='Z' | '0'..='9', '0'..='9', ..] => is_suffix(bare[3..])
    ['0'..='9', 'A'..='Z', '0'..='9', ..] => is_suffix(bare[3..])
    else => false
  }
}

spec fn is_suffix(letters: [u8]) -> Bool {
  1 <= letters.size <= 3 and every letter in letters { letter is 'A'..='Z' }
}

// ---- What a decoder may hand us ----

spec fn upper(text: [u8]) -> [u8] { text.map(c => c.upper_ascii()) }

pub spec fn call_in(word: [u8]) -> Call? {
  bare = upper(if word is ['<', .., '>'] { word[1..word.size - 1] } else { word })
  if bare.size <= 11 and is_utf8(bare) { Call.of(bare) } else { none }
}

pub spec fn square_in(word: [u8]) -> Square? {
  if word.size == 4 and is_utf8(upper(word)) { Square.of(upper(word)) } else { none }
}

pub spec fn report_in(word: [u8]) -> Report? {
  if word is not ['+' | '-', '0'..='9', '0'..='9'] { return none }
  size = 10 * (Int(word[1]) - '0') + (Int(word[2]) - '0')
  Report.of(if word[0] == '-' { -size } else { size })
}

pub spec fn payload_in(word: [u8]) -> Payload? {
  if report_in(word) is some(report) { return :report(report) }
  if word is ['R', ..] and report_in(word[1..]) is some(report) { return :roger_report(report) }
  if word == "RRR".bytes or word == "RR73".bytes { return :roger }
  if word == "73".bytes { return :goodbye }
  :calling(try square_in(word))
}

// These are the words after CQ. A call sign is never an audience.
pub spec fn cq_in(words: [[u8]]) -> Cq? {
  first = try words.first()
  at = if call_in(first) is none { 1 } else { 0 }
  if not at < words.size <= at + 2 or not is_text(first) { return none }
  Cq {
    from: try call_in(words[at]),
    audience: if at == 1 { first } else { none },
    square: if words.size == at + 2 { try square_in(words[at + 1]) } else { none },
  }
}

spec fn is_text(bytes: [u8]) -> Bool { bytes.size <= Size.max_items() and is_utf8(bytes) }

// Neither the case of its letters nor the spaces around its words change what a decode says.
pub spec fn message_in(decoded: [u8]) -> Message? {
  if not is_utf8(upper(decoded)) { return none }
  words = upper(decoded).word_list()
  if words.size > 0 and words[0] == "CQ".bytes { return :cq(try cq_in(words[1..])) }
  if not 2 <= words.size <= 3 { return none }
  payload: Payload = if words.size == 3 { try payload_in(words[2]) } else { :calling(none) }
  :directed(Directed { to: try call_in(words[0]), from: try call_in(words[1]), payload })
}
