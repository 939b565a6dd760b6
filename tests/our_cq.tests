// FT8 has room for a square in our CQ only if our call sign is an ordinary one.

import ./club { Club }
import ../sequencer { Sequencer }
import ../settings { Settings }

fn club_called(call: Str) -> Club { Club { sequencer: Sequencer(call, "JN75", Settings {}) } }

test "with a compound call sign our CQ has no square, though our call to a station does" {
  var club = club_called("9A/S59ABC")
  club.will_hear("CQ K1ABC FN42", [5])
  expect club.run_to(6) == ["4 CQ 9A/S59ABC", "6 K1ABC 9A/S59ABC JN75"]
}

test "with any other call sign that isn't ordinary, our CQ has no square" {
  call = each("S5100A", "3DA0XYZ", "S59ABCD", "S59", "11A", "S59ABC/M", "S59ABC/P/R", "K1/P")
  var club = club_called(call)
  expect club.run_to(4) == ["4 CQ {call}"]
}

test "with an ordinary call sign our CQ has its square" {
  call = each("S59ABC/P", "9A1A", "K1A", "K1ABC/R", "DL1AA", "s59abc/p")
  var club = club_called(call)
  expect club.run_to(4) == ["4 CQ {call.upper_ascii()} JN75"]
}
