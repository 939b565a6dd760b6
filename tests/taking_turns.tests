// Draws busy bands, on which stations repeat any step, and checks who gets each of our slots. What
// a station is waiting for is worked out here, from the messages alone.

import random
import ../sequencer { Decode, Sequencer }
import ../settings { Settings }

// Our replies, from the first step of a contact to the furthest, and a message that calls for each.
table Reply    | called_for_by: Str {
  report       | "FN42"
  goodbye      | "RR73"
  roger_report | "-03"
  roger        | "R-03"
}

// A call counts as a report, since both open a contact.
fn reply_in(word: Str) -> Reply {
  if word == "RR73" { return :roger }
  if word == "73" { return :goodbye }
  if word.starts_with("R") { :roger_report } else { :report }
}

type Peer {
  heard_in: Int,
  wants: Reply,
  is_unanswered: Bool = false,
  // Our slots that have gone by since it became unanswered.
  slots_waited: Int = 0,
  // Each reply that it has had, and the slot of the last one.
  replies: List<Reply> = [],
  sent_to_in: Int = 0,
}

fn Peer.is_repeating(self) -> Bool { @is_unanswered and @replies.last() == @wants }

// A sequencer, and what the rules say that each station is waiting for.
type TurnModel {
  sequencer: Sequencer,
  settings: Settings,
  peers: Map<Text, Peer> = Map(),
  // The slots that went to a station that had already used up its tries.
  extra_tries: Set<Int> = Set(),
}

fn TurnModel.has_used_up(self, peer: Peer, reply: Reply) -> Bool {
  peer.replies.count(earlier => earlier == reply) >= @settings.max_tries
}

fn TurnModel.gives_way(self, peer: Peer, slot: Int) -> Bool {
  our_slots_since = (slot - peer.sent_to_in) / 2
  @has_used_up(peer, peer.wants)
    and (our_slots_since <= @settings.max_tries or @extra_tries.has(slot - 2))
}

fn TurnModel.forget_silent_peers(edit self, slot: Int) {
  oldest = slot - @settings.forget_after_slots
  @peers.retain((_, peer) => peer.heard_in >= oldest)
}

fn TurnModel.hear(edit self, slot: Int, text: Str, edit rng: random.Rng) {
  decode = Decode { text: text.bytes, snr: i32(rng.below(40) - 24), hz: 700 }
  _ = @sequencer.hear(u32(slot), [decode])
}

// A station mostly says the same again. It never acknowledges a report that it wasn't sent.
fn TurnModel.hear_peer(edit self, call: Str, slot: Int, edit rng: random.Rng) {
  edit peer = @peers.get_or_insert(call, Peer { heard_in: slot, wants: :report })
  wants = Reply.all[rng.below(4)]
  is_possible = match wants {
    :report | :roger_report => true
    :roger => not peer.replies.is_empty()
    :goodbye => peer.replies.has(:roger_report) or peer.replies.has(:roger)
  }

  if rng.below(4) == 0 and is_possible { peer.wants = wants }

  peer.heard_in = slot
  if not peer.is_unanswered { peer.slots_waited = 0 }
  peer.is_unanswered = true
  text = "S59ABC {call} {peer.wants.called_for_by}"
  @hear(slot, text, edit rng)
}

fn TurnModel.note_sent(edit self, to: Str, reply: Reply, slot: Int) {
  _ = @sequencer.sent(u32(slot))
  if @peers.get(to) is some(tried) and @has_used_up(tried, reply) { @extra_tries.add(slot) }
  edit peer = @peers.get(to) else return
  peer.replies.push(reply)
  peer.sent_to_in = slot
  if reply == peer.wants { peer.is_unanswered = false }
}

fn TurnModel.expect_no_repeat_is_passed_over(self, to: Str, reply: Reply, slot: Int) {
  for call, peer in @peers {
    if call == to or not peer.is_repeating() or @gives_way(peer, slot) { continue }

    has_waited_longer = @peers.get(to) is some(chosen)
      and chosen.is_repeating()
      and chosen.sent_to_in < peer.sent_to_in
    expect Int(reply) > Int(peer.wants) or (reply == peer.wants and has_waited_longer)
  }
}

fn TurnModel.expect_no_slot_is_hogged(self, to: Str, slot: Int, was_cq_heard: Bool) {
  if @peers.get(to) is some(chosen) and @gives_way(chosen, slot) {
    expect not was_cq_heard
    expect @peers.all((_, peer) => not peer.is_unanswered or @gives_way(peer, slot))
  }
}

fn TurnModel.expect_nobody_overdue_waits_in_vain(self, to: Str, slot: Int) {
  for _, peer in @peers {
    is_overdue = peer.is_unanswered and peer.slots_waited >= @settings.max_tries
    if is_overdue and not @gives_way(peer, slot) {
      expect @peers.get(to) is some(chosen) and chosen.is_unanswered
    }
  }
}

test "on any busy band, each of our slots goes to a station whose turn it is" (seed: u64) {
  var rng = random.new(seed)
  settings = Settings {
    max_tries: u8(1 + rng.below(3)),
    forget_after_slots: u32(2 + rng.below(20)),
    cqs_in_a_row: 255,
  }

  var model = TurnModel { sequencer: Sequencer("S59ABC", "JN76", settings), settings }
  for turn in 1..40 {
    slot = 2 * turn
    model.sequencer.operator_active(u32(slot))
    model.forget_silent_peers(slot - 1)
    for n in 0..4 {
      if rng.below(3) > 0 { model.hear_peer("K{n}ABC", slot - 1, edit rng) }
    }

    // A newcomer calls us, or calls CQ from a new region.
    if rng.below(4) == 0 { model.hear_peer("W{turn}XYZ", slot - 1, edit rng) }
    was_cq_heard = rng.below(2) == 0
    if was_cq_heard { model.hear(slot - 1, "CQ JA{turn}XYZ PM95", edit rng) }

    // The plan leaves out the peers whose time is up in this slot, but a late decode finds them.
    remembered = copy model.peers
    model.forget_silent_peers(slot)
    :send(transmission) = model.sequencer.plan(u32(slot)) else panic("nothing was planned")
    [to, _, word] = transmission.text.words().list() else panic("not a standard message")
    model.expect_no_repeat_is_passed_over(to, reply_in(word), slot)
    model.expect_no_slot_is_hogged(to, slot, was_cq_heard)
    model.expect_nobody_overdue_waits_in_vain(to, slot)
    model.peers = remembered

    // A decode may come late, and the transmitter may fail.
    if rng.below(4) == 0 { model.hear_peer("K{rng.below(4)}ABC", slot - 1, edit rng) }
    if rng.below(8) > 0 { model.note_sent(to, reply_in(word), slot) }
    for _, edit peer in model.peers { peer.slots_waited += 1 }
  }
}
