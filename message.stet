// Reads and writes the standard messages of FT8 and FT4.

import ./terms/wording {
  call_in, cq_in, decibels, is_ordinary_call, message_in, payload_in, report_in, square_in, wording,
}

part terms/message

// A call sign in upper case, such as S59ABC or 9A/S51A/P.
pub type Call = Text where is_call(it)

// A Maidenhead square, such as JN76.
pub type Square = Text where is_square(it)

// How well a signal was received, in decibels. The mode can't carry any other value.
pub type Report = Int where -50 <= it <= 49

// What one station says to another.
pub type Payload =
  | calling(Square?)
  | report(Report)
  | roger_report(Report)  // "I have your report, and here is mine."
  | roger                 // "I have your report." This is RRR or RR73.
  | goodbye               // 73

pub fn Payload.report_given(self) -> Report? {
  if self is :report(report) | :roger_report(report) { report } else { none }
}

// A bare 73 doesn't count, since a station that gives up sends it too.
pub fn Payload.acknowledges(self) -> Bool { self is :roger_report(_) | :roger }

// The audience is a word such as DX or EU, which says who should answer.
pub data Cq { from: Call, audience: Text? = none, square: Square? = none }
pub data Directed { to: Call, from: Call, payload: Payload }
pub type Message = cq(Cq) | directed(Directed)

pub fn Message.sender(self) -> Call {
  match self {
    :cq(cq) => cq.from
    :directed(message) => message.from
  }
}

// Returns the sender's square, if the message gives it.
pub fn Message.square(self) -> Square? {
  match self {
    :cq(cq) => cq.square
    :directed(message) => if message.payload is :calling(square) { square } else { none }
  }
}

const max_call_size = 11

fn is_call(word: [u8]) -> Bool {
  3 <= word.size <= max_call_size
    and word.all(c => c is 'A'..='Z' | '0'..='9' | '/')
    and word.any(c => c.is_letter())
    and word.any(c => c.is_digit())
    and not looks_like_square(word)
}

// Only an ordinary call sign leaves room for a square in a CQ. Its prefix ends at its last digit.
pub fn is_ordinary(call: [u8]) -> Bool {
  claim result == is_ordinary_call(call)

  bare = call.strip_suffix("/P") else call.strip_suffix("/R") else call
  digit_at = bare.find_last_where(c => c.is_digit()) else return false
  prefix = bare[..digit_at]
  suffix = bare[digit_at + 1..]
  prefix.size <= 2
    and prefix.all(c => c is 'A'..='Z' | '0'..='9')
    and prefix.any(c => c.is_letter())
    and 1 <= suffix.size <= 3
    and suffix.all(c => c is 'A'..='Z')
}

// RR73 would be a square in the Arctic Ocean, but the mode uses it as an acknowledgment.
fn is_square(word: [u8]) -> Bool { looks_like_square(word) and word != "RR73".bytes }

fn looks_like_square(word: [u8]) -> Bool { word is ['A'..='R', 'A'..='R', '0'..='9', '0'..='9'] }

// A decoder puts angle brackets around a call sign that was sent as a hash.
pub fn parse_call(word: [u8]) -> Call? {
  claim result == call_in(word)

  bare = if word is ['<', .., '>'] { word[1..word.size - 1] } else { word }
  Call.of((try bare.utf8()).upper_ascii())
}

pub fn parse_square(word: [u8]) -> Square? {
  claim result == square_in(word)

  Square.of((try word.utf8()).upper_ascii())
}

fn parse_report(word: [u8]) -> Report? {
  claim result == report_in(word)

  if word is not ['+' | '-', '0'..='9', '0'..='9'] { return none }
  Report.of(try word.to_int())
}

fn parse_payload(word: Str) -> Payload? {
  claim result == payload_in(word)

  if word is "RRR" | "RR73" { return :roger }
  if word == "73" { return :goodbye }
  if parse_square(word) is some(square) { return :calling(square) }
  if word.strip_prefix("R") is some(rest) { return :roger_report(try parse_report(rest)) }
  :report(try parse_report(word))
}

// Returns none for anything but a standard message, such as free text or a contest exchange.
pub fn parse(decoded: [u8]) -> Message? {
  claim result == message_in(decoded)

  text = try decoded.upper_ascii().into_text()
  words = text.words().list()
  match words {
    ["CQ", ..] => :cq(try parse_cq(words[1..]))
    [to, from] => directed(to, from, :calling(none))
    [to, from, payload] => directed(to, from, try parse_payload(payload))
    else => none
  }
}

fn parse_cq(words: [Str]) -> Cq? {
  claim result == cq_in(words)

  first = try words.first()
  has_audience = parse_call(first) is none
  audience: Text? = if has_audience { first } else { none }
  match if has_audience { words[1..] } else { words } {
    [from] => Cq { from: try parse_call(from), audience }
    [from, square] => Cq { from: try parse_call(from), audience, square: try parse_square(square) }
    else => none
  }
}

fn directed(to: Str, from: Str, take payload: Payload) -> Message? {
  :directed(Directed { to: try parse_call(to), from: try parse_call(from), payload })
}

pub fn Message.text(self) -> Text {
  claim result.bytes == wording(self)

  match self {
    :cq(cq) => "CQ{optional_word(cq.audience)} {cq.from}{optional_word(cq.square)}"
    :directed(message) => "{message.to} {message.from}{optional_word(message.payload.word())}"
  }
}

fn optional_word(word: Str?) -> Text {
  if word is some(text) { " {text}" } else { "" }
}

fn Payload.word(self) -> Text? {
  match self {
    :calling(square) => square
    :report(report) => signed(report)
    :roger_report(report) => "R{signed(report)}"
    :roger => "RR73"
    :goodbye => "73"
  }
}

fn signed(report: Report) -> Text {
  claim result.bytes == decibels(report)

  sign = if report < 0 { "-" } else { "+" }
  "{sign}{report.abs().zero_pad(2)}"
}
