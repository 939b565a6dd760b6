fn to_club(take payload: Payload) -> Message {
  :directed(Directed { to: "S59ABC", from: "K1ABC", payload })
}

test "each message of an exchange is read" {
  expect parse("S59ABC K1ABC FN42") == to_club(:calling("FN42"))
  expect parse("S59ABC K1ABC") == to_club(:calling(none))
  expect parse("S59ABC K1ABC -07") == to_club(:report(-7))
  expect parse("S59ABC K1ABC R+12") == to_club(:roger_report(12))
  expect parse("S59ABC K1ABC RRR") == to_club(:roger)
  expect parse("S59ABC K1ABC 73") == to_club(:goodbye)
}

test "RR73 is an acknowledgment, though its neighbors are squares" {
  expect parse("S59ABC K1ABC RR73") == to_club(:roger)
  expect parse("S59ABC K1ABC RR72") == to_club(:calling("RR72"))
}

test "a CQ may name its audience and its square" {
  expect parse("CQ K1ABC FN42") == :cq(Cq { from: "K1ABC", square: "FN42" })
  expect parse("CQ PJ4/K1ABC") == :cq(Cq { from: "PJ4/K1ABC" })
  expect parse("CQ DX K1ABC") == :cq(Cq { from: "K1ABC", audience: "DX" })
  expect parse("CQ 290 K1ABC FN42") == :cq(Cq { from: "K1ABC", audience: "290", square: "FN42" })
}

test "padding, lower case and a hash's brackets make no difference" {
  expect parse("  s59abc   <K1ABC> r-01  ") == to_club(:roger_report(-1))
}

test "anything else is not a message" {
  expect parse(each("", "CQ", "CQ DX", "CQ TEST JN76", "TNX BOB 73", "S59ABC", "< >")) is none
  expect parse(each("S59ABC <...> -07", "S59ABC K1ABC R FN42", "S59ABC K1ABC 579 MA")) is none
  expect parse("S59ABC K1ABC {each("-7", "07", "+50", "-51", "R", "R73", "SA00", "-0x")}") is none
  expect parse("S59ABC PJ4/K1ABC/QRP -07") is none
  expect parse([0xff, ' ', 0]) is none
}

test "messages are written in their standard form" {
  text = each(
    "CQ S59ABC JN76",
    "CQ EU S59ABC",
    "K1ABC S59ABC JN76",
    "K1ABC S59ABC",
    "K1ABC S59ABC +00",
    "K1ABC S59ABC R-05",
    "K1ABC S59ABC RR73",
    "K1ABC S59ABC 73",
  )
  expect parse(text)?.text() == text
}

test "every report reads back as it was written" {
  report: Report = each(-50..50)
  message = to_club(each(:report(report), :roger_report(report)))
  expect parse(message.text()) == message
}

test "a call sign has 3 to 11 characters, with a letter and a digit among them" {
  expect parse_call(each("K1A", "9A/S51ABC/P", "<9A/S51ABC/P>")) is not none
  expect parse_call(each("K1", "9A/S51ABC/MM", "KABC", "1234", "JN76", "RR73", "<K1ABC")) is none
}

test "a call sign has only letters, digits and slashes" {
  byte = u8(each(0..256))
  is_allowed = byte.is_letter() or byte.is_digit() or byte == '/'
  expect (parse_call(['K', '1', byte, 'A']) is not none) == is_allowed
}

test "a square is two letters from A to R and two digits, and isn't RR73" {
  byte = u8(each(0..256))
  is_field = byte is 'A'..='R' | 'a'..='r'
  expect (parse_square([byte, 'N', '7', '6']) is not none) == is_field
  expect (parse_square(['J', byte, '7', '6']) is not none) == is_field
  expect (parse_square(['J', 'N', byte, '6']) is not none) == byte.is_digit()
  expect (parse_square(['J', 'N', '7', byte]) is not none) == byte.is_digit()
  expect parse_square("RR73") is none
}
