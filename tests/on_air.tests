// Puts sequencers on a simulated band, and judges them only by the text that was on the air.

import random
import ../sequencer { Decode, Sequencer }
import ../contacts { LogEntry }
import ../settings { Parity, Settings }

// A sequencer, and a record of all that it heard and sent, in order.
type Station { call: Text, sequencer: Sequencer, air: List<Text> = [], log: List<LogEntry> = [] }

fn station(call: Str, square: Str, settings: Settings) -> Station {
  Station { call, sequencer: Sequencer(call, square, settings) }
}

fn decibels(report: Int) -> Text {
  (if report < 0 { "-" } else { "+" }) + report.abs().zero_pad(2)
}

fn find_report(air: [Text], from: Str, to: Str, report: Int) -> Int? {
  given = ["{to} {from} {decibels(report)}", "{to} {from} R{decibels(report)}"]
  air.find_where(text => given.has(text))
}

fn was_acknowledged(air: [Text], from: Str, to: Str, report: Int) -> Bool {
  at = find_report(air, from, to, report) else return false
  air[at + 1..].any(text => text.starts_with("{from} {to} R"))
}

fn Station.record(edit self, take entry: LogEntry) {
  expect @log.all(earlier => earlier.call != entry.call)
  expect was_acknowledged(@air, from: @call, to: entry.call, report: entry.report_sent)
  expect was_acknowledged(@air, from: entry.call, to: @call, report: entry.report_received)
  @log.push(entry)
}

fn Station.hear(edit self, slot: u32, decodes: [Decode]) {
  for decode in decodes { @air.push(decode.text.utf8_lossy()) }
  for entry in take @sequencer.hear(slot, decodes) { @record(entry) }
}

fn Station.confirm(edit self, slot: u32, text: Str) {
  @air.push(text)
  if @sequencer.sent(slot) is some(entry) { @record(entry) }
}

// ---- A pileup of well-behaved stations, on a band that loses messages ----

data Signal { text: Text, hz: u16 }

// The club comes first. Everyone else sends in the other slots, and can only work the club.
fn pileup() -> List<Station> {
  var stations: List<Station> = [station("S59ABC", "JN76", Settings {})]
  for n in 0..6 {
    settings = Settings { sends_in: :odd, preferred_hz: u16(500 + 300 * n) }
    stations.push(station("K{n}ABC", "FN4{n % 3}", settings))
  }

  stations
}

fn run_slot(edit stations: [Station], slot: u32, loss_percent: Int, edit rng: random.Rng) {
  var signals = List<Signal>(), listeners = List<Int>()
  for at, edit each_station in stations {
    each_station.sequencer.operator_active(slot)
    if each_station.sequencer.plan(slot) is :send(transmission) {
      signals.push(Signal { text: transmission.text, hz: transmission.hz })
      each_station.confirm(slot, transmission.text)
    } else {
      listeners.push(at)
    }
  }

  for at in listeners {
    var decodes = List<Decode>()
    for signal in signals {
      snr = i32(rng.below(40) - 24)
      if rng.below(100) >= loss_percent {
        decodes.push(Decode { text: signal.text.bytes, snr, hz: signal.hz })
      }
    }

    stations[at].hear(slot, decodes)
  }
}

test "on a perfect band, everyone is worked, and both logs agree" (seed: u64) {
  var stations = pileup(), rng = random.new(seed)
  for slot in 0..60 {
    run_slot(edit stations, u32(slot), loss_percent: 0, edit rng)
  }

  for other in stations[1..] {
    ours = stations[0].log.first_where(entry => entry.call == other.call) else panic("not worked")
    expect other.log.size == 1
    expect other.log[0].report_sent == ours.report_received
    expect other.log[0].report_received == ours.report_sent
  }
}

test "on a band that loses a third of all messages, the club still works everyone" (seed: u64) {
  var stations = pileup(), rng = random.new(seed)
  for slot in 0..400 {
    run_slot(edit stations, u32(slot), loss_percent: 33, edit rng)
  }

  expect stations[0].log.size == 6
}

// The log is judged here by what reached the other station, which the sequencer can't see.
test "however long the fades, a report is logged only if the other station received it" (
  seed: u64,
) {
  var stations = List<Station>(), rng = random.new(seed)
  for n in 0..4 {
    settings = Settings {
      sends_in: if n == 0 { :even } else { :odd },
      max_tries: u8(1 + rng.below(8)),
      forget_after_slots: u32(2 + rng.below(if n == 0 { 4 } else { 20 })),
      preferred_hz: u16(500 + 300 * n),
    }

    stations.push(station("K{n}ABC", "FN4{n}", settings))
  }

  for slot in 0..100 {
    run_slot(edit stations, u32(slot), loss_percent: 50, edit rng)
  }

  for logger in stations {
    for entry in logger.log {
      other = stations.first_where(found => found.call == entry.call) else panic("no such station")
      expect find_report(other.air, from: logger.call, to: other.call, report: entry.report_sent)
        is not none
    }
  }
}

// ---- Stations that say anything at all, and a caller that's late or fails to transmit ----

type Peer = k1abc | ja1xyz

table Word   | text: Str {
  square     | "FN42"
  weak       | "-20"
  strong     | "+05"
  roger_weak | "R-20"
  roger_loud | "R+05"
  rrr        | "RRR"
  rr73       | "RR73"
  goodbye    | "73"
}

fn random_message(edit rng: random.Rng) -> Text {
  from = Peer.all[rng.below(2)].name.upper_ascii()
  word = Word.all[rng.below(Word.all.size)].text
  match rng.below(8) {
    0 => "CQ {from} FN42"
    1 => "W1XYZ {from} {word}"
    else => "S59ABC {from} {word}"
  }
}

fn Station.hear_anything(edit self, slot: u32, edit rng: random.Rng) {
  for _ in 0..rng.below(3) {
    text = random_message(edit rng)
    @hear(slot, [Decode { text: text.bytes, snr: i32(rng.below(40) - 24), hz: 1500 }])
  }
}

test "whatever is heard, no entry is false, and nothing is sent unattended" (seed: u64) {
  settings = Settings { watchdog_slots: 7, max_tries: 2, forget_after_slots: 4 }
  var club = station("S59ABC", "JN76", settings), rng = random.new(seed), active_in = -99
  for turn in 1..40 {
    slot = u32(2 * turn)
    if rng.below(3) == 0 {
      active_in = slot - 1
      club.sequencer.operator_active(slot - 1)
    }

    club.hear_anything(slot - 1, edit rng)
    plan = club.sequencer.plan(slot)
    expect (plan == :hold(:no_operator)) == (slot - active_in > 7)
    club.hear_anything(slot - 1, edit rng)
    if plan is :send(transmission) and rng.below(5) > 0 { club.confirm(slot, transmission.text) }
  }
}
