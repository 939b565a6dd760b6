// Draws bands with stations in both slots, and an operator who picks, cancels and halts at any
// time, and may set frequencies too. Who is picked, who is a partner, which slots are ours and
// which frequency we must use are worked out here, from the calls alone.

import random
import ../sequencer { Decode, Hold, Sequencer, Transmission }
import ../settings { Settings }

// Our replies, and a message that calls for each.
table Reply    | called_for_by: Str | word: Str {
  report       | "FN42"             | "-10"
  roger_report | "-03"              | "R-10"
  roger        | "R-03"             | "RR73"
  goodbye      | "RR73"             | "73"
}

// A station that has spoken to us in the other slots, and hasn't been forgotten. It wants nothing
// if it has been heard in ours since.
type Peer { heard_in: Int, wants: Reply?, is_unanswered: Bool = true, replies: List<Reply> = [] }

type Pick { call: Text, transmissions: Int = 0 }

data Signal { slot: Int, hz: i32 }

// A sequencer, and what the rules say that it should know.
type PickModel {
  sequencer: Sequencer,
  settings: Settings,
  // Our slots leave this when they're divided by 2.
  ours: Int,
  pick: Pick? = none,
  is_halted: Bool = false,
  set_hz: Int? = none,
  last_planned_hz: Int? = none,
  heard_in: Map<Text, Int> = Map(),
  peers: Map<Text, Peer> = Map(),
  sent_to: Set<Text> = Set(),
  logged: Set<Text> = Set(),
  signals: List<Signal> = [],
  planned_slots: Set<Int> = Set(),
  listened_slots: Set<Int> = Set(),
}

fn PickModel.is_recent(self, call: Str, slot: Int) -> Bool {
  @heard_in.get(call) is some(heard_in) and slot - heard_in <= @settings.forget_after_slots
}

fn PickModel.pass_time(edit self, slot: Int) {
  oldest = slot - @settings.forget_after_slots
  @peers.retain((_, peer) => peer.heard_in >= oldest)
  if @pick is some(pick) and not @is_recent(pick.call, slot) { @pick = none }
}

fn PickModel.log(edit self, call: Str) {
  expect not @logged.has(call)
  @logged.add(call)
  if @pick is some(pick) and pick.call == call { @pick = none }
}

fn PickModel.is_partner(self, call: Str) -> Bool {
  peer = @peers.get(call) else return false
  @sent_to.has(call)
    and peer.wants is not none
    and (peer.is_unanswered or not @logged.has(call))
    and peer.replies.count(reply => reply == peer.wants) < @settings.max_tries
}

fn PickModel.has_partner(self) -> Bool { @peers.any((call, _) => @is_partner(call)) }

fn PickModel.is_waiting(self) -> Bool {
  if @pick is some(pick) { return @heard_in[pick.call] % 2 == @ours }
  @ours != if @settings.sends_in is :even { 0 } else { 1 }
}

// A station never acknowledges a report that it wasn't sent.
fn PickModel.choose_request(self, call: Str, edit rng: random.Rng) -> Reply {
  peer = @peers.get(call) else return Reply.all[rng.below(2)]
  if peer.replies.has(:roger_report) { return Reply.all[rng.below(4)] }
  Reply.all[rng.below(if peer.replies.has(:report) { 3 } else { 2 })]
}

fn PickModel.hear_station(edit self, call: Str, slot: Int, edit rng: random.Rng) {
  wants = @choose_request(call, edit rng)
  to = ["S59ABC", "S59ABC", "W9XX", "CQ"][rng.below(4)]
  text = if to == "CQ" { "CQ {call}" } else { "{to} {call} {wants.called_for_by}" }
  hz = i32([700, 700, 1440, 1500, 1560][rng.below(5)])
  @heard_in[call] = slot
  @signals.push(Signal { slot, hz })
  if slot % 2 == @ours {
    if edit @peers.get(call) is some(peer) { peer.wants = none }
  } else if to == "S59ABC" {
    replies = @peers.get(call)?.replies else []
    @peers[call] = Peer { heard_in: slot, wants, replies }
  }

  for entry in @sequencer.hear(u32(slot), [Decode { text: text.bytes, snr: -10, hz }]) {
    @log(entry.call)
  }
}

// Even stations mostly send in even slots, and odd ones in odd slots.
fn PickModel.listen(edit self, slot: Int, edit rng: random.Rng) {
  _ = @sequencer.hear(u32(slot), [])
  @pass_time(slot)
  if not @planned_slots.has(slot) { @listened_slots.add(slot) }
  for n in 0..6 {
    if rng.below(if n % 2 == slot % 2 { 2 } else { 20 }) == 0 {
      @hear_station("K{n}ABC", slot, edit rng)
    }
  }
}

fn PickModel.operate(edit self, slot: Int, edit rng: random.Rng) {
  call = "K{rng.below(6)}ABC"
  match rng.below(24) {
    0..=3 if @logged.has(call) => expect @sequencer.pick(u32(slot), call) fails :logged
    0..=3 if @is_recent(call, slot) => {
      @sequencer.pick(u32(slot), call)
      @pick = Pick { call }
    }
    0..=3 => expect @sequencer.pick(u32(slot), call) fails :not_heard
    4 => {
      @sequencer.cancel_pick()
      @pick = none
    }
    5 => {
      @sequencer.halt()
      @is_halted = true
    }
    6..=15 => {
      @sequencer.operator_active(u32(slot))
      @is_halted = false
    }
    else => {}
  }
}

// The frequencies are on, near and just clear of the stations', and at and past the band's edges.
fn PickModel.tune(edit self, edit rng: random.Rng) {
  hz = 1440 + 60 * rng.below(4) + rng.below(3) - 1
  match rng.below(12) {
    0 | 1 if hz < @settings.lowest_hz => expect @sequencer.set_frequency(hz) fails :too_low
    0 | 1 if hz > @settings.highest_hz => expect @sequencer.set_frequency(hz) fails :too_high
    0 | 1 => {
      @sequencer.set_frequency(hz)
      @set_hz = hz
    }
    2 => {
      @sequencer.release_frequency()
      @set_hz = none
    }
    else => {}
  }
}

// Changes slots if it's time to, and returns the reason to hold that the pick's rules give.
fn PickModel.begin_slot(edit self, slot: Int) -> Hold? {
  if @is_halted { return :no_operator }

  @pass_time(slot)
  if slot % 2 != @ours {
    has_listened = @listened_slots.has(slot - 1) and @listened_slots.has(slot - 2)
    if not @is_waiting() or @has_partner() or not has_listened { return :not_our_slot }
    @ours = slot % 2
    @peers = Map()
  }

  if @is_waiting() and not @has_partner() { :changing_slots } else { none }
}

fn PickModel.expect_right_station(self, text: Str) {
  to = text.cut(' ').0
  expect to == "CQ" or @heard_in[to] % 2 != @ours
  if @pick is none and not @is_waiting() { return }

  expect if @has_partner() { @is_partner(to) } else { @pick is some(pick) and pick.call == to }
  word = @peers.get(to)?.wants?.word else "JN76"
  expect text == "{to} S59ABC {word}"
}

fn PickModel.is_in_use(self, hz: Int, slot: Int) -> Bool {
  @signals.any(signal => {
    signal.slot % 2 == slot % 2
      and (signal.hz - hz).abs() < @settings.spacing_hz
      and @listened_slots.count(later => later > signal.slot and later % 2 == slot % 2) < 2
  })
}

fn PickModel.expect_right_frequency(self, hz: Int, slot: Int) {
  expect not @is_in_use(hz, slot)
  if @set_hz is some(set) and not @is_in_use(set, slot) {
    expect hz == set
  } else if @last_planned_hz is some(last) and not @is_in_use(last, slot) {
    expect hz == last
  }
}

fn PickModel.plan(edit self, slot: Int) -> Transmission? {
  plan = @sequencer.plan(u32(slot))
  if @begin_slot(slot) is some(reason) {
    expect plan == :hold(reason)
    return none
  }

  if plan == :hold(:nothing_to_say) and @pick is none and not @is_waiting() { return none }
  if @set_hz is some(set) and @is_in_use(set, slot) and not @is_waiting() {
    expect plan == :hold(:frequency_in_use)
    return none
  }

  // There's always a clear frequency.
  :send(transmission) = plan else panic("nothing was planned")
  expect not @planned_slots.has(slot - 1)
  @planned_slots.add(slot)
  @expect_right_station(transmission.text)
  @expect_right_frequency(transmission.hz, slot)
  @last_planned_hz = Int(transmission.hz)
  transmission
}

fn PickModel.confirm(edit self, slot: Int, text: Str) {
  [to, _, word] = text.words().list() else panic("not a standard message")
  if @sequencer.sent(u32(slot)) is some(entry) { @log(entry.call) }
  @sent_to.add(to)
  if edit @peers.get(to) is some(peer)
      and Reply.all.first_where(r => r.word == word) is some(reply) {
    peer.replies.push(reply)
    if reply == peer.wants { peer.is_unanswered = false }
  }

  if edit @pick is some(pick) and pick.call == to { pick.transmissions += 1 }
  if @pick?.transmissions == Int(@settings.pick_tries) { @pick = none }
}

fn PickModel.expect_same_state(self) {
  expect (@sequencer.picked() else "nobody") == (@pick?.call else "nobody")
  expect (@sequencer.our_slots() is :even) == (@ours == 0)
  expect @sequencer.fixed_frequency().map(hz => Int(hz)) == @set_hz
}

fn run_band(seed: u64, sets_frequencies: Bool) {
  var rng = random.new(seed)
  ours = rng.below(2)
  settings = Settings {
    sends_in: if ours == 0 { :even } else { :odd },
    watchdog_slots: 1000,
    max_tries: u8(1 + rng.below(3)),
    forget_after_slots: u32(2 + rng.below(10)),
    lowest_hz: 1440,
    highest_hz: 1620,
    pick_tries: u32(1 + rng.below(6)),
  }

  var model = PickModel { sequencer: Sequencer("S59ABC", "JN76", settings), settings, ours }
  model.sequencer.operator_active(0)
  for slot in 1..100 {
    var planned = model.plan(slot)
    model.expect_same_state()

    // The operator may act at any time, and the C program may then plan again.
    model.operate(slot, edit rng)
    if sets_frequencies { model.tune(edit rng) }
    if rng.below(4) == 0 { planned = model.plan(slot) }

    // The transmitter or the decoder may fail, and the receiver may be on while we send.
    if planned is some(transmission) and rng.below(8) > 0 { model.confirm(slot, transmission.text) }
    if (planned is none) == (rng.below(8) > 0) { model.listen(slot, edit rng) }
    model.expect_same_state()
  }
}

test "whatever is picked and heard, each slot is used as the rules say" (seed: u64) {
  run_band(seed, sets_frequencies: false)
}

test "whatever is set and released, each slot and frequency is as the rules say" (seed: u64) {
  run_band(seed, sets_frequencies: true)
}
