// Hears a message, and sends the reply.
fn Exchange.answer(edit self, heard: Payload) -> Payload? {
  @hear(heard)
  reply = try @reply(heard, is_logged: false)
  @note_sent(reply)
  reply
}

test "a station that calls us is confirmed when our RR73 goes out" {
  var exchange = Exchange(-10)
  expect exchange.answer(:calling("FN42")) == :report(-10)
  exchange.hear(:roger_report(-3))
  expect exchange.confirmed_report() is none
  exchange.note_sent(:roger)
  expect exchange.confirmed_report() == -3
}

test "a station that reports first is confirmed when its RR73 arrives" {
  var exchange = Exchange(-10)
  expect exchange.answer(:report(-3)) == :roger_report(-10)
  expect exchange.confirmed_report() is none
  expect exchange.answer(:roger) == :goodbye
  expect exchange.confirmed_report() == -3
  expect exchange.answer(:goodbye) is none
}

test "an acknowledgment of a report that we never sent doesn't count" {
  var exchange = Exchange(-10)
  expect exchange.answer(:roger_report(-3)) == :roger_report(-10)
  expect exchange.confirmed_report() is none
}

test "an RR73 can't stand in for their report" {
  var exchange = Exchange(-10)
  expect exchange.answer(:calling(none)) == :report(-10)
  expect exchange.answer(:roger) == :report(-10)
  expect exchange.confirmed_report() is none
}

test "a 73 can't stand in for their acknowledgment" {
  var exchange = Exchange(-10)
  expect exchange.answer(:report(-3)) == :roger_report(-10)
  expect exchange.answer(:goodbye) == :roger_report(-10)
  expect exchange.confirmed_report() is none
}

test "a stray RR73 or 73 gets no reply" {
  var exchange = Exchange(-10)
  expect exchange.answer(each(:roger, :goodbye)) is none
}

test "a report that changes has to be acknowledged again" {
  var exchange = Exchange(-10)
  expect exchange.answer(:report(-3)) == :roger_report(-10)
  exchange.hear(:roger_report(-4))
  expect exchange.confirmed_report() is none
  expect exchange.answer(:roger_report(-4)) == :roger
  expect exchange.confirmed_report() == -4
}

test "a report that comes again unchanged stays acknowledged" {
  var exchange = Exchange(-10)
  expect exchange.answer(:report(-3)) == :roger_report(-10)
  exchange.hear(:roger_report(-3))
  expect exchange.confirmed_report() == -3
}

test "a logged station gets its reply though the exchange was forgotten" {
  expect Exchange(-10).reply(:roger_report(-3), is_logged: true) == :roger
  expect Exchange(-10).reply(:roger, is_logged: true) == :goodbye
}

expect Exchange(-99).ours == -30 and Exchange(99).ours == 49
