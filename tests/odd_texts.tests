// Decodes that aren't read as an operator would read them.

import ./club { Club, cq }

test "free text that reads as a standard message is taken for one, unless it's passed as empty" {
  (text, reply) =
    each(("S59ABC TNX73", "TNX73 S59ABC -10"), ("CQ FT8", "FT8 S59ABC JN76"), ("", cq))
  var club = Club()
  club.will_hear(text, [3])
  expect club.run_to(4) == ["4 {reply}"]
}

test "an RR73 with a decoder's marker left on it finishes nothing" {
  var club = Club()
  club.will_hear("S59ABC K1ABC -05", [3])
  club.will_hear("S59ABC K1ABC RR73 a3", [5])
  club.will_hear("S59ABC K1ABC RR73", [7])
  reply = "K1ABC S59ABC R-10"
  expect club.run_to(8) == ["4 {reply}", "6 {reply}", "7 log K1ABC", "8 K1ABC S59ABC 73"]
  expect club.log[0].report_sent == -10 and club.log[0].report_received == -5
}

test "a call sign with no digit isn't answered, and can't be picked" {
  var club = Club()
  club.will_hear("S59ABC RAEM KO85", [3])
  club.will_hear("CQ RAEM KO85", [5])
  expect club.run_to(5) == ["4 {cq}"]
  expect club.pick("RAEM") fails :not_a_call_sign
  expect club.run_to(6) == ["6 {cq}"]
}

test "a station that comes back with /P is another station" {
  var club = Club()
  club.will_hear("S59ABC K1ABC -05", [3])
  club.will_hear("S59ABC K1ABC RR73", [5])
  club.will_hear("S59ABC K1ABC/P -07", [7])
  club.will_hear("S59ABC K1ABC/P RR73", [9])
  expect club.run_to(6) == ["4 K1ABC S59ABC R-10", "5 log K1ABC", "6 K1ABC S59ABC 73"]
  expect club.run_to(10) == ["8 K1ABC/P S59ABC R-10", "9 log K1ABC/P", "10 K1ABC/P S59ABC 73"]
  expect club.log.map(entry => Int(entry.report_received)) == [-5, -7]
}
