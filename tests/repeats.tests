// Who gets our next slot when a station repeats itself.

import ./club { Club, cq }
import ../settings { Settings }

const k1_calls = "S59ABC K1ABC FN42"
const k2_calls = "S59ABC K2ABC FN42"
const ja_calls = "S59ABC JA1XYZ PM95"
const k1_report = "K1ABC S59ABC -10"
const ja_report = "JA1XYZ S59ABC -10"

test "a station that missed our report gets it again, though new regions keep calling CQ" {
  var club = Club(worked: ["FN42"])
  expect club.answer(1, [k1_calls]) == k1_report
  for n in 1..=9 {
    reply: Text = if 2 * n + 2 is 4 | 6 | 14 { k1_report } else { "JA{n}XYZ S59ABC JN76" }
    expect club.answer(2 * n + 1, [k1_calls, "CQ JA{n}XYZ PM95"]) == reply
  }
}

test "a repeat goes before a new caller" {
  var club = Club()
  expect club.answer(1, [k1_calls]) == k1_report
  expect club.answer(3, [k1_calls, ja_calls]) == k1_report
  expect club.answer(5, ["S59ABC K1ABC R-03", ja_calls]) == "K1ABC S59ABC RR73 (logged)"
  expect club.answer(7, [ja_calls]) == "JA1XYZ S59ABC -11"
}

test "a repeat waits for a further step" {
  var club = Club()
  expect club.answer(1, [k1_calls]) == k1_report
  expect club.answer(3, [ja_calls]) == ja_report
  expect club.answer(5, [k1_calls, "S59ABC JA1XYZ R-14"]) == "JA1XYZ S59ABC RR73 (logged)"
  expect club.answer(7, []) == k1_report
}

test "of two repeats, the station that we sent to longest ago goes first" {
  var club = Club(worked: ["FN42"])
  expect club.answer(1, [k1_calls]) == k1_report
  expect club.answer(3, [ja_calls]) == ja_report
  expect club.answer(5, [ja_calls, k1_calls]) == k1_report
  expect club.answer(7, [ja_calls, k1_calls]) == ja_report
}

test "a caller that we've never answered isn't repeating" {
  var club = Club(worked: ["FN42"])
  expect club.answer(1, [k1_calls, "CQ JA1XYZ PM95"]) == "JA1XYZ S59ABC JN76"
  expect club.answer(3, [k1_calls, "CQ JA2XYZ PM95"]) == "JA2XYZ S59ABC JN76"
}

test "a repeated report goes before a new one" {
  var club = Club()
  expect club.answer(1, ["S59ABC K1ABC -03"]) == "K1ABC S59ABC R-10"
  expect club.answer(3, ["S59ABC JA1XYZ -14", "S59ABC K1ABC -03"]) == "K1ABC S59ABC R-10"
  expect club.answer(5, []) == "JA1XYZ S59ABC R-10"
}

test "a station that has only gone quiet isn't repeating" {
  var club = Club(worked: ["FN42"])
  expect club.answer(1, [k1_calls]) == k1_report
  expect club.answer(3, [ja_calls]) == ja_report
}

test "a repeated CQ isn't a repeat" {
  var club = Club(worked: ["FN42"])
  expect club.answer(1, ["CQ K1ABC FN42"]) == "K1ABC S59ABC JN76"
  expect club.answer(3, ["CQ K1ABC FN42", ja_calls]) == "JA1XYZ S59ABC -11"
}

test "a station that has been forgotten starts afresh" {
  (slot, reply) = each((5, k1_report), (7, "JA1XYZ S59ABC -11"))
  var club = Club(Settings { forget_after_slots: 4 }, worked: ["FN42"])
  expect club.answer(1, [k1_calls]) == k1_report
  expect club.answer(slot, [k1_calls, ja_calls]) == reply
}

test "a reply counts as sent even if a late decode called for another" {
  var club = Club(worked: ["FN42"])
  expect club.hear(1, [k1_calls]).is_empty()
  expect club.sequencer.plan(2) is :send(_)
  expect club.hear(1, ["S59ABC K1ABC -03"]).is_empty()
  expect club.confirm(2) is none
  expect club.answer(3, [k1_calls, ja_calls]) == k1_report
}

test "a repeat for a lost RR73 goes before a first RR73, and isn't logged again" {
  var club = Club()
  expect club.answer(1, [k1_calls]) == k1_report
  expect club.answer(3, [ja_calls]) == ja_report
  expect club.answer(5, ["S59ABC K1ABC R-03"]) == "K1ABC S59ABC RR73 (logged)"
  expect club.answer(7, ["S59ABC JA1XYZ R-14", "S59ABC K1ABC R-03"]) == "K1ABC S59ABC RR73"
  expect club.answer(9, []) == "JA1XYZ S59ABC RR73 (logged)"
}

test "on a busy band, a station that keeps repeating neither hogs our slots nor goes unanswered" {
  var club = Club(Settings { max_tries: 2 })
  expect club.sequencer.add_logged("K1ABC")
  for turn, to in ["K1ABC", "K1ABC", "W2XYZ", "W3XYZ", "K1ABC", "W5XYZ", "W6XYZ", "K1ABC"] {
    new_cq = "CQ W{turn}XYZ FN42"
    expect club.answer(2 * turn + 1, ["S59ABC K1ABC R-03", new_cq]).starts_with(to)
  }
}

test "stations that have used up their tries all give way after one of them is answered" {
  var club = Club(Settings { max_tries: 1 }, worked: ["FN42"])
  k2_report = "K2ABC S59ABC -11"
  expect club.answer(1, [k1_calls, k2_calls]) == k1_report
  expect club.answer(3, [k1_calls, k2_calls]) == k2_report
  for at, reply in [k1_report, "JA2XYZ S59ABC JN76", k2_report, "JA4XYZ S59ABC JN76", k1_report] {
    expect club.answer(5 + 2 * at, [k1_calls, k2_calls, "CQ JA{at + 1}XYZ PM95"]) == reply
  }
}

test "no station gives way for an extra try that never happened" {
  var club = Club(Settings { max_tries: 1 }, worked: ["FN42"])
  club.sequencer.operator_active(997)
  expect club.answer(997, [k1_calls]) == k1_report
  expect club.answer(999, []) == cq
  expect club.answer(1001, [k1_calls, "CQ JA1XYZ PM95"]) == k1_report
}

test "stations that can't hear our RR73 don't take every slot between them" {
  var club = Club(Settings { max_tries: 1 })
  expect club.sequencer.add_logged("K1ABC") and club.sequencer.add_logged("K2ABC")
  for turn, to in ["K1ABC", "K2ABC", "K1ABC", "JA3XYZ", "K2ABC", "JA5XYZ"] {
    new_cq = "CQ JA{turn}XYZ PM95"
    reply = club.answer(2 * turn + 1, ["S59ABC K1ABC R-03", "S59ABC K2ABC R-03", new_cq])
    expect reply.starts_with(to)
  }
}

test "stations that give way are still answered in turn if there's nobody else" {
  var club = Club(Settings { max_tries: 1 })
  for turn in 0..6 {
    reply = if turn % 2 == 0 { k1_report } else { "K2ABC S59ABC -11" }
    expect club.answer(2 * turn + 1, [k1_calls, k2_calls]) == reply
  }
}

// ---- Tries are counted for each reply ----

const k1_reports = "S59ABC K1ABC -03"
const ja_reports = "S59ABC JA1XYZ -05"

test "a station that both calls and reports in each slot uses up its tries" {
  var club = Club(worked: ["FN42"])
  for slot in 1..=13 by 2 {
    reply = if slot + 1 is 8 | 10 | 12 { "K1ABC S59ABC -12" } else { "JA1XYZ S59ABC R-10" }
    expect club.answer(slot, [ja_calls, ja_reports, k1_calls]) == reply
  }
}

test "two stations that switch between a call and a report use up their tries for both" {
  var club = Club(Settings { max_tries: 1 }, worked: ["FN42"])
  first = [ja_calls, "S59ABC JA2XYZ -05", k1_calls]
  second = [ja_reports, "S59ABC JA2XYZ PM95", k1_calls]
  expect club.answer(1, first) == "JA2XYZ S59ABC R-11"
  expect club.answer(3, second) == "JA1XYZ S59ABC R-10"
  expect club.answer(5, first) == "JA2XYZ S59ABC R-11"
  expect club.answer(7, second) == "JA2XYZ S59ABC -11"
  expect club.answer(9, first) == ja_report
  expect club.answer(11, second) == "JA2XYZ S59ABC -11"
  expect club.answer(13, first) == "K1ABC S59ABC -12"
}

test "a station that goes back to calling has only the tries that were left for our report" {
  var club = Club()
  expect club.answer(1, [k1_calls]) == k1_report
  expect club.answer(3, [k1_calls]) == k1_report
  expect club.answer(5, [k1_reports]) == "K1ABC S59ABC R-10"
  expect club.answer(7, [k1_calls]) == k1_report
  for slot in [9, 11] { expect club.answer(slot, []) == cq }
}

// The late decodes come between the plan and its transmission.
fn answer_despite(edit club: Club, slot: Int, texts: [Str], late: [Str]) -> Text {
  expect club.hear(slot, texts).is_empty()
  planned = club.plan(slot + 1)
  expect club.hear(slot, late).is_empty() and club.confirm(slot + 1) is none
  planned
}

test "stations whose late decodes always call for another reply still use up their tries" {
  var club = Club(Settings { max_tries: 1 }, worked: ["FN42"])
  texts = [ja_reports, "S59ABC JA2XYZ -05", k1_calls]
  late = [ja_calls, "S59ABC JA2XYZ PM95"]
  for turn, to in ["JA1XYZ", "JA2XYZ", "JA1XYZ", "K1ABC"] {
    expect answer_despite(edit club, 2 * turn + 1, texts, late).starts_with(to)
  }
}

// ---- An overdue station goes before those that haven't asked ----

fn new_region_calls_cq(slot: Int) -> Text { "CQ JA{(slot + 1) / 2}XYZ PM95" }

test "a caller waits for CQs from new regions only until it's overdue" {
  var club = Club(worked: ["FN42"])
  for slot in 1..=9 by 2 {
    reply: Text = if slot < 7 { "JA{(slot + 1) / 2}XYZ S59ABC JN76" } else { k1_report }
    expect club.answer(slot, [k1_calls, new_region_calls_cq(slot)]) == reply
  }
}

test "an overdue repeat goes before a further step to a station that has gone quiet" {
  var club = Club(worked: ["FN42"])
  expect club.answer(1, [k1_calls]) == k1_report
  expect club.answer(3, [k1_calls, "S59ABC DL1AA -05"]) == "DL1AA S59ABC R-11"
  for slot in [5, 7] { expect club.answer(slot, [k1_calls]) == "DL1AA S59ABC R-11" }

  expect club.answer(9, [k1_calls, "S59ABC DL2AA -05"]) == "DL2AA S59ABC R-11"
  expect club.answer(11, [k1_calls]) == k1_report
  expect club.answer(13, []) == "DL2AA S59ABC R-11"
}

test "an overdue station goes before a CQ, but not before another that's unanswered" {
  var club = Club(Settings { max_tries: 1 }, worked: ["FN42"])
  expect club.answer(1, [k1_calls, "CQ JA1XYZ PM95"]) == "JA1XYZ S59ABC JN76"
  expect club.answer(3, [k1_calls, "S59ABC JA2XYZ PM95"]) == "JA2XYZ S59ABC -11"
  expect club.answer(5, [k1_calls, "CQ JA3XYZ PM95"]) == k1_report
  expect club.answer(7, [k1_calls, "CQ JA4XYZ PM95"]) == "JA4XYZ S59ABC JN76"
}

test "a station becomes overdue though it calls only once, and we send nothing meanwhile" {
  (slot, reply) = each((5, "JA3XYZ S59ABC JN76"), (7, k1_report))
  var club = Club(worked: ["FN42"])
  expect club.hear(1, [k1_calls]).is_empty()
  expect club.answer(slot, [new_region_calls_cq(slot)]) == reply
}

test "changing its message doesn't start a station's wait again" {
  var club = Club(worked: ["FN42"])
  expect club.hear(1, [k1_calls]).is_empty()
  expect club.hear(3, [k1_reports]).is_empty()
  expect club.answer(7, [k1_calls, "CQ JA1XYZ PM95"]) == k1_report
}

test "a station's wait starts again after no reply was due, or it was forgotten" {
  (slot, reply) = each((11, "JA6XYZ S59ABC JN76"), (13, k1_report))
  gives_up = each(true, false)
  settings = Settings { forget_after_slots: if gives_up { 20 } else { 5 } }
  var club = Club(settings, worked: ["FN42"])
  expect club.hear(1, [k1_calls]).is_empty()
  expect club.hear(7, if gives_up { ["S59ABC K1ABC 73", k1_calls] } else { [k1_calls] }).is_empty()
  expect club.hear(9, [k1_calls]).is_empty()
  expect club.answer(slot, [k1_calls, new_region_calls_cq(slot)]) == reply
}

// ---- Long runs among stations that can't hear us ----

type Crowd = says_both | switches | calls_cq | goes_quiet

fn Crowd.texts(self, turn: Int) -> List<Text> {
  match self {
    :says_both => [ja_calls, ja_reports]
    :switches if turn % 2 == 0 => [ja_calls, "S59ABC JA2XYZ -05"]
    :switches => [ja_reports, "S59ABC JA2XYZ PM95"]
    :calls_cq => List.filled_by(20, n => "CQ JA{n}XYZ PM95")
    :goes_quiet => if turn % 3 == 1 { ["S59ABC DL{turn}AA -05"] } else { [] }
  }
}

test "a caller from a worked region gets all of its tries, whichever crowd it's in" {
  crowd = each(Crowd.all)
  var club = Club(Settings { watchdog_slots: 400 }, worked: ["FN42"]), reports = 0
  for turn in 0..200 {
    texts = crowd.texts(turn) + [k1_calls]
    reply = club.answer(2 * turn + 1, texts.map(text => text[..]))
    expect reply.contains("S59ABC")
    if reply.starts_with("K1ABC") { reports += 1 }
  }

  expect reports >= 3
}
