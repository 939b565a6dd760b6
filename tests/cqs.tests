// We call CQ, and answer other stations' CQs.

import ./club { Club, cq }
import ../settings { Settings }

test "with nobody to answer we call CQ, and pause now and then to listen" {
  var club = Club(Settings { cqs_in_a_row: 2 })
  for at, text in [cq, cq, "(nothing_to_say)", cq, cq] { expect club.transmit(2 * at + 2) == text }

  expect club.answer(11, ["S59ABC K1ABC FN42"]) == "K1ABC S59ABC -10"
}

test "calling CQ and answering CQs can be turned off" {
  var club = Club(Settings { cqs_in_a_row: 0, answers_cqs: false })
  expect club.answer(1, ["CQ K1ABC FN42"]) == "(nothing_to_say)"
}

test "a CQ is answered, and then neither that station nor its region is new" {
  var club = Club()
  expect club.answer(1, ["CQ K1ABC FN42"]) == "K1ABC S59ABC JN76"
  expect club.answer(3, ["S59ABC K1ABC -03"]) == "K1ABC S59ABC R-10"
  expect club.hear(5, ["S59ABC K1ABC RR73"]) == ["K1ABC"]
  expect club.transmit(6) == "K1ABC S59ABC 73"
  club.sequencer.operator_active(99)
  expect club.answer(101, ["CQ K1ABC FN42"]) == cq
  expect club.answer(103, ["S59ABC W1XYZ FN42", "CQ ZS6QQ KG33"]) == "ZS6QQ S59ABC JN76"
}

test "a station is called only straight after its CQ" {
  var club = Club()
  expect club.answer(1, ["CQ K1ABC FN42"]) == "K1ABC S59ABC JN76"
  expect club.answer(3, ["W1XYZ K1ABC -03"]) == cq
}

test "a station that doesn't hear us is given a rest" {
  var club = Club(Settings { max_tries: 2, forget_after_slots: 6 })
  call = "K1ABC S59ABC JN76"
  for at, text in [call, call, cq, cq, cq, call] {
    expect club.answer(2 * at + 1, ["CQ K1ABC FN42"]) == text
  }
}

test "only our calls use up the tries for a station's CQ" {
  var club = Club(Settings { max_tries: 2, forget_after_slots: 4 })
  expect club.answer(1, ["CQ K1ABC FN42", "S59ABC K1ABC FN42"]) == "K1ABC S59ABC -11"
  expect club.answer(3, ["CQ K1ABC FN42"]) == "K1ABC S59ABC -11"
  expect club.answer(5, ["CQ K1ABC FN42"]) == "K1ABC S59ABC JN76"
}

test "a station that calls CQ after its RR73 was lost is asked for it again" {
  var club = Club()
  _ = club.answer(1, ["S59ABC K1ABC -03"])
  expect club.answer(3, ["CQ K1ABC FN42"]) == "K1ABC S59ABC R-10"
}

test "a station's CQ is answered after its stray RR73 or 73, or after it gave up calling us" {
  var club = Club(Settings { max_tries: 1 })
  if each(false, true) { _ = club.hear(1, ["S59ABC K1ABC FN42"]) }
  expect club.answer(3, ["S59ABC K1ABC {each("RR73", "73")}"]) == cq
  expect club.answer(5, ["CQ K1ABC FN42"]) == "K1ABC S59ABC JN76"
  expect club.answer(7, ["S59ABC K1ABC -03"]) == "K1ABC S59ABC R-10"
  expect club.hear(9, ["S59ABC K1ABC RR73"]) == ["K1ABC"]
}

test "a new sequencer answers no directed CQ" {
  var club = Club()
  expect club.answer(1, ["CQ JA JA1XYZ PM95"]) == cq
}

test "a directed CQ is answered only if we're in its audience" {
  var club = Club()
  club.sequencer.answer_cqs_to("eu")
  expect club.answer(1, ["CQ NA K1ABC FN42", "CQ DX DL1AAA JO62"]) == cq
  expect club.answer(3, ["CQ EU K1ABC FN42"]) == "K1ABC S59ABC JN76"
  club.sequencer.answer_cqs_to("POTA")
  expect club.answer(5, ["CQ PO DL1AAA JO62", "CQ POTA W1XYZ FN42"]) == "W1XYZ S59ABC JN76"
}
