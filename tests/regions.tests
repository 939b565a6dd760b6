// Within a step, a station from a new region goes first.

import ./club { Club }

test "a region from an earlier log waits for a new one" {
  (worked, reply) = each(("FN42", "JA1XYZ S59ABC -11"), ("pm95", "K1ABC S59ABC -10"))
  var club = Club()
  expect club.sequencer.add_worked_region(worked) and not club.sequencer.add_worked_region("FN42AB")
  expect club.answer(1, ["S59ABC K1ABC FN42", "S59ABC JA1XYZ PM95"]) == reply
}

test "a CQ from a worked region waits for one from a new region, and for a caller" {
  (other, reply) =
    each(("CQ JA1XYZ PM95", "JA1XYZ S59ABC JN76"), ("S59ABC W1XYZ", "W1XYZ S59ABC -11"))
  var club = Club(worked: ["FN42"])
  expect club.answer(1, ["CQ K1ABC FN42", other]) == reply
}

test "a station that's in the log already doesn't take the slot of a new region" {
  var club = Club()
  if each(true, false) {
    expect club.sequencer.add_logged("K1ABC")
  } else {
    _ = club.answer(1, ["S59ABC K1ABC -03"])
    expect club.hear(3, ["S59ABC K1ABC RR73"]) == ["K1ABC"]
  }

  expect club.answer(5, ["S59ABC K1ABC FN42", "CQ JA1XYZ PM95"]) == "JA1XYZ S59ABC JN76"
  expect club.answer(7, []) == "K1ABC S59ABC -10"
}

test "a new region goes first in a later step too" {
  var club = Club(worked: ["FN42"])
  _ = club.hear(1, ["CQ K1ABC FN42", "CQ JA1XYZ PM95"])
  expect club.answer(3, ["S59ABC K1ABC -03", "S59ABC JA1XYZ -03"]) == "JA1XYZ S59ABC R-11"
}
