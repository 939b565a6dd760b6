// The terms that the claims in sequencer.stet use. They read its fields, and deliberately call
// none of its code.

part of sequencer

// The station and its settings are the same, and nobody has left the log. Each export that edits a
// sequencer claims this, and says what it does to `operator_seen_in`. With `claim every method`,
// the C header would list both as not proved, so test/header.sh checks that no export leaves them
// out.
spec fn Sequencer.continues(self, before: Sequencer) -> Bool {
  @settings == before.settings
    and @contacts.own_call == before.contacts.own_call
    and @own_square == before.own_square
    and every call in before.contacts.logbook.calls { @contacts.logbook.calls.has(call) }
}

spec fn Sequencer.activity_up_to(self, slot: Int) -> u32? {
  seen = try @operator_seen_in
  if seen <= slot { seen } else { none }
}

spec fn Sequencer.only_logbook_changed(self, before: Sequencer) -> Bool {
  identical(self, Sequencer { ..before, contacts: @contacts })
    and @contacts.only_logbook_changed(before.contacts)
}

spec fn Sequencer.times_logged(self, call: Call) -> Int {
  if @contacts.logbook.calls.has(call) { 1 } else { 0 }
}

// A station that sends when we do can't hear us.
spec fn Sequencer.answerable(self, decodes: [Decode], slot: u32) -> [Directed] {
  if @sends_in(slot) { [] } else { directed_in(decodes, @contacts.own_call) }
}

spec fn Sequencer.answerable_cqs(self, decodes: [Decode], slot: u32) -> [Cq] {
  if @sends_in(slot) or not @settings.answers_cqs {
    []
  } else {
    cqs_in(decodes, @contacts.own_call)
  }
}

spec fn Sequencer.has_surveyed(self, before: Band, decodes: [Decode], slot: u32) -> Bool {
  signals = signals_in(decodes, @contacts.own_call, @keyed_slots.has(slot))
  listened_to: u32? = if @keyed_slots.has(slot) { none } else { slot }
  if @sends_in(slot) {
    @band.our_slots.has_taken_in(before.our_slots, signals, listened_to)
      and identical(@band.their_slots, before.their_slots)
  } else {
    @band.their_slots.has_taken_in(before.their_slots, signals, listened_to)
      and identical(@band.our_slots, before.our_slots)
  }
}

spec fn Sequencer.sends_in(self, slot: u32) -> Bool {
  slot % 2 == if @ours is :even { 0 } else { 1 }
}

// What we could send to a station: the reply that it's due, or else an answer to its CQ.
spec fn Sequencer.could_send(self, call: Call, slot: u32) -> Payload? {
  if @leads.may_call(call, slot, @contacts) { return :calling(@own_square) }
  @contacts.reply_due_to(call)
}

// We send a station nothing else, and call CQ only if there's nobody to send to.
spec fn Sequencer.is_best_use_of(self, slot: u32, chosen: Message) -> Bool {
  match chosen {
    :cq(cq) => cq.audience is none and cq.square == @own_square and @has_nobody_to_send_to(slot)
    :directed(sent) => {
      @could_send(sent.to, slot) == sent.payload
        and every call: Call { not @goes_before(call, sent, slot) }
    }
  }
}

spec fn Sequencer.has_nobody_to_send_to(self, slot: u32) -> Bool {
  every call: Call { @could_send(call, slot) is none }
}

spec fn Sequencer.keeps_someone_overdue(self, slot: u32) -> Bool {
  any call: Call {
    @contacts.is_overdue(call, slot) and not @contacts.gives_way(call, slot)
  }
}

// While we keep someone overdue, a station that hasn't asked goes before nobody. Of the others, one
// that doesn't give way goes before one that does. Otherwise it goes before an earlier step, and if
// its region is new, before one in its own step that's neither new nor repeating.
spec fn Sequencer.goes_before(self, call: Call, other: Directed, slot: u32) -> Bool {
  payload = @could_send(call, slot) else return false
  if @keeps_someone_overdue(slot) and not @contacts.is_unanswered(call) { return false }
  other_gives_way = @contacts.gives_way(other.to, slot)
  if @contacts.gives_way(call, slot) != other_gives_way { return other_gives_way }
  is_further_step(payload, other.payload)
    or (not is_further_step(other.payload, payload)
      and @contacts.logbook.knows_as_new(call)
      and not @contacts.logbook.knows_as_new(other.to)
      and @contacts.repeat_waiting_since(other.to) is none)
}

// If the station has a repeat waiting and isn't giving way, the message is its reply, a further
// step, or the reply to a repeat in the same step from a station that we last sent to no later.
spec fn is_fair_to(call: Call, chosen: Message, contacts: Contacts, slot: u32) -> Bool {
  since = contacts.repeat_waiting_since(call) else return true
  if contacts.gives_way(call, slot) { return true }
  reply = contacts.reply_due_to(call) else return false
  :directed(sent) = chosen else return false
  if sent.to == call and sent.payload == reply { return true }

  is_further_step(sent.payload, reply)
    or (not is_further_step(reply, sent.payload)
      and contacts.reply_due_to(sent.to) == sent.payload
      and contacts.repeat_waiting_since(sent.to) is some(other_since)
      and other_since <= since)
}

// Each station is where it last said that it was, and the entries' regions now count as worked.
spec fn Sequencer.has_noted_regions(
  self,
  before: Logbook,
  decodes: [Decode],
  entries: [LogEntry],
) -> Bool {
  logbook = @contacts.logbook
  every call: Call {
    logbook.squares.get(call)
      == (square_given(decodes, @contacts.own_call, call) else before.squares.get(call))
  }
    and every square: Square {
      logbook.worked_regions.has(square)
        == (before.worked_regions.has(square) or any entry in entries { entry.square == square })
    }
}
