// The terms that the claims in sequencer.stet and sequencer/ use. They read its fields, and
// deliberately call none of its code.

part of sequencer

// The station and its settings are the same, and nobody has left the log. Each export that edits a
// sequencer claims this, and says what it does to `operator_seen_in`. With `claim every method`,
// the C header would list both as not proved, so test/header.sh checks that no export leaves them
// out.
spec fn Sequencer.continues(self, before: Sequencer) -> Bool {
  @settings == before.settings
    and @contacts.own_call == before.contacts.own_call
    and @own_square == before.own_square
    and every call in before.contacts.logbook.calls { @contacts.logbook.calls.has(call) }
}

spec fn Sequencer.activity_up_to(self, slot: Int) -> u32? {
  seen = try @operator_seen_in
  if seen <= slot { seen } else { none }
}

spec fn Sequencer.only_logbook_changed(self, before: Sequencer) -> Bool {
  identical(self, Sequencer { ..before, contacts: @contacts, picker: @picker })
    and @contacts.only_logbook_changed(before.contacts)
}

spec fn Sequencer.unless_logged(self, picked: Call?) -> Call? {
  call = try picked
  if @contacts.logbook.calls.has(call) { none } else { call }
}

// A transmission to this station has been confirmed.
spec fn Sequencer.has_counted(self, before: Sequencer, to: Call) -> Bool {
  tries_left = before.picker.tries_left - if before.picker.picked == to { 1 } else { 0 }
  is_used_up = before.picker.picked == to and tries_left <= 0
  @picker.picked == (if is_used_up { none } else { @unless_logged(before.picker.picked) })
    and (@picker.picked is none or @picker.tries_left == tries_left)
    and every call: Call {
      @contacts.sent_to.has(call) == (call == to or before.contacts.sent_to.has(call))
    }
}

spec fn Sequencer.has_noted_senders(
  self,
  before: Roster,
  oldest: Int,
  decodes: [Decode],
  slot: u32,
) -> Bool {
  every call: Call {
    @roster.remembered(call, oldest)
      == if was_heard(decodes, @contacts.own_call, call) {
        slot
      } else {
        before.remembered(call, oldest)
      }
  }
}

spec fn Sequencer.times_logged(self, call: Call) -> Int {
  if @contacts.logbook.calls.has(call) { 1 } else { 0 }
}

// A station that sends when we do can't hear us.
spec fn Sequencer.answerable(self, decodes: [Decode], slot: u32) -> [Directed] {
  if @sends_in(slot) { [] } else { directed_in(decodes, @contacts.own_call) }
}

spec fn Sequencer.answerable_cqs(self, decodes: [Decode], slot: u32) -> [Cq] {
  if @sends_in(slot) or not @settings.answers_cqs {
    []
  } else {
    cqs_in(decodes, @contacts.own_call)
  }
}

// Stations that were last heard before `oldest` were forgotten, and then each one that sent a
// standard message had its reply cancelled.
spec fn Sequencer.has_cancelled_replies(
  self,
  before: Contacts,
  oldest: Int,
  decodes: [Decode],
) -> Bool {
  @contacts.has_same_extra_try(before) and every call: Call {
    @contacts.has_kept(call, before, oldest, was_heard(decodes, @contacts.own_call, call))
  }
}

spec fn Sequencer.has_surveyed(self, before: Band, decodes: [Decode], slot: u32) -> Bool {
  signals = signals_in(decodes, @contacts.own_call, @keyed_slots.has(slot))
  listened_to: u32? = if @keyed_slots.has(slot) { none } else { slot }
  if @sends_in(slot) {
    @band.our_slots.has_taken_in(before.our_slots, signals, listened_to)
      and identical(@band.their_slots, before.their_slots)
  } else {
    @band.their_slots.has_taken_in(before.their_slots, signals, listened_to)
      and identical(@band.our_slots, before.our_slots)
  }
}

spec fn Sequencer.sends_in(self, slot: u32) -> Bool {
  slot % 2 == if @ours is :even { 0 } else { 1 }
}

spec fn Sequencer.wants(self, slot: u32) -> Bool {
  if @picker.picked is some(call) and @roster.heard_in.get(call) is some(heard_in) {
    slot % 2 != heard_in % 2
  } else {
    slot % 2 == if @settings.sends_in is :even { 0 } else { 1 }
  }
}

// What we know of the signals in even slots, if this one is even, and otherwise in odd ones.
spec fn Sequencer.survey_of(self, slot: u32) -> Survey {
  if @sends_in(slot) { @band.our_slots } else { @band.their_slots }
}

spec fn Sequencer.has_no_clear_frequency(self) -> Bool {
  every hz in @settings.lowest_hz..=@settings.highest_hz {
    not @band.our_slots.leaves_room(hz, @settings.spacing_hz)
  }
}

spec fn Sequencer.has_just_listened_to(self, slot: Int) -> Bool {
  (@band.our_slots.slot is some(ours) and ours == slot)
    or (@band.their_slots.slot is some(theirs) and theirs == slot)
}

// The last slot that the survey listened to is over, and we never planned to send in it.
spec fn Sequencer.has_really_listened(self, survey: Survey, is_ours: Bool) -> Bool {
  slot = survey.slot else return true
  @sends_in(slot) == is_ours
    and not @keyed_slots.has(slot)
    and @latest_slot is some(latest)
    and slot <= latest
}

// There's a pick, or we're waiting to change back after one.
spec fn Sequencer.is_reserved(self) -> Bool {
  @picker.picked is not none or @ours != @settings.sends_in
}

// A contact that was last heard before this counts as forgotten in the slot's plan.
spec fn Sequencer.oldest_in(self, slot: u32) -> Int { slot - @settings.forget_after_slots }

spec fn Sequencer.has_partner(self, slot: u32) -> Bool {
  any call: Call {
    @contacts.remembers(call, @oldest_in(slot)) and @contacts.is_partner(call)
  }
}

// The station's contact counts in this slot. While our slots are reserved, the usual order is kept
// as if there were only partners.
spec fn Sequencer.is_in_the_running(self, call: Call, slot: u32) -> Bool {
  @contacts.remembers(call, @oldest_in(slot)) and (not @is_reserved() or @contacts.is_partner(call))
}

spec fn Sequencer.is_unanswered(self, call: Call, slot: u32) -> Bool {
  @is_in_the_running(call, slot) and @contacts.is_unanswered(call)
}

spec fn Sequencer.is_repeating(self, call: Call, slot: u32) -> Bool {
  @is_in_the_running(call, slot) and @contacts.repeat_waiting_since(call) is not none
}

spec fn Sequencer.gives_way(self, call: Call, slot: u32) -> Bool {
  @is_in_the_running(call, slot) and @contacts.gives_way(call, slot)
}

// What we could send to a station: the reply that it's due, or else an answer to its CQ.
spec fn Sequencer.could_send(self, call: Call, slot: u32) -> Payload? {
  if not @is_reserved() and @leads.may_call(call, slot, @contacts, @oldest_in(slot)) {
    return :calling(@own_square)
  }

  if @is_in_the_running(call, slot) { @contacts.reply_due_to(call) } else { none }
}

// All that the ranking is told about the station is so.
spec fn Sequencer.is_true_of_station(self, candidate: Candidate, slot: u32) -> Bool {
  call = candidate.to
  is_running = @is_in_the_running(call, slot)
  @could_send(call, slot) == candidate.payload
    and @is_unanswered(call, slot) == (candidate.wait is not :has_not_asked)
    and (is_running and @contacts.is_overdue(call, slot)) == (candidate.wait is :overdue)
    and @gives_way(call, slot) == candidate.gives_way
    and @contacts.logbook.knows_as_new(call) == candidate.is_new_region
    and candidate.repeat_waiting_since
      == if is_running { @contacts.repeat_waiting_since(call) } else { none }
}

// We send a station nothing else, and call CQ only if there's nobody to send to. But a reserved
// slot that no partner needs is for the picked station, if it can hear us.
spec fn Sequencer.is_best_use_of(self, slot: u32, chosen: Message) -> Bool {
  if @is_reserved() and not @has_partner(slot) {
    return @wants(slot)
      and chosen is :directed(sent)
      and @picker.picked == sent.to
      and @contacts.is_next_for_pick(sent, @own_square, @oldest_in(slot))
  }

  match chosen {
    :cq(cq) => cq.audience is none and cq.square == @square_in_cq() and @has_nobody_to_send_to(slot)
    :directed(sent) => {
      @could_send(sent.to, slot) == sent.payload
        and every call: Call { not @goes_before(call, sent, slot) }
    }
  }
}

// Our CQ gives our square exactly if FT8 has room for it.
spec fn Sequencer.square_in_cq(self) -> Square? {
  if is_ordinary_call(@contacts.own_call.bytes) { @own_square } else { none }
}

spec fn Sequencer.has_nobody_to_send_to(self, slot: u32) -> Bool {
  every call: Call { @could_send(call, slot) is none }
}

spec fn Sequencer.keeps_someone_overdue(self, slot: u32) -> Bool {
  any call: Call {
    @is_in_the_running(call, slot)
      and @contacts.is_overdue(call, slot)
      and not @contacts.gives_way(call, slot)
  }
}

// While we keep someone overdue, a station that hasn't asked goes before nobody. Of the others, one
// that doesn't give way goes before one that does. Otherwise it goes before an earlier step, and if
// its region is new, before one in its own step that's neither new nor repeating.
spec fn Sequencer.goes_before(self, call: Call, other: Directed, slot: u32) -> Bool {
  payload = @could_send(call, slot) else return false
  if @keeps_someone_overdue(slot) and not @is_unanswered(call, slot) { return false }
  other_gives_way = @gives_way(other.to, slot)
  if @gives_way(call, slot) != other_gives_way { return other_gives_way }
  is_further_step(payload, other.payload)
    or (not is_further_step(other.payload, payload)
      and @contacts.logbook.knows_as_new(call)
      and not @contacts.logbook.knows_as_new(other.to)
      and not @is_repeating(other.to, slot))
}

// While we keep someone overdue, the message is the reply to a station that's unanswered.
spec fn Sequencer.is_fair_to_overdue(self, slot: u32, chosen: Message) -> Bool {
  not @keeps_someone_overdue(slot)
    or (chosen is :directed(sent)
      and @is_unanswered(sent.to, slot)
      and @contacts.reply_due_to(sent.to) == sent.payload)
}

spec fn Sequencer.is_fair_to_repeats(self, slot: u32, chosen: Message) -> Bool {
  every call: Call {
    if @is_in_the_running(call, slot) { is_fair_to(call, chosen, @contacts, slot) }
  }
}

// If the station has a repeat waiting and isn't giving way, the message is its reply, a further
// step, or the reply to a repeat in the same step from a station that we last sent to no later.
spec fn is_fair_to(call: Call, chosen: Message, contacts: Contacts, slot: u32) -> Bool {
  since = contacts.repeat_waiting_since(call) else return true
  if contacts.gives_way(call, slot) { return true }
  reply = contacts.reply_due_to(call) else return false
  :directed(sent) = chosen else return false
  if sent.to == call and sent.payload == reply { return true }

  is_further_step(sent.payload, reply)
    or (not is_further_step(reply, sent.payload)
      and contacts.reply_due_to(sent.to) == sent.payload
      and contacts.repeat_waiting_since(sent.to) is some(other_since)
      and other_since <= since)
}

// Each station is where it last said that it was, and the entries' regions now count as worked.
spec fn Sequencer.has_noted_regions(
  self,
  before: Logbook,
  decodes: [Decode],
  entries: [LogEntry],
) -> Bool {
  logbook = @contacts.logbook
  every call: Call {
    logbook.squares.get(call)
      == (square_given(decodes, @contacts.own_call, call) else before.squares.get(call))
  }
    and every square: Square {
      logbook.worked_regions.has(square)
        == (before.worked_regions.has(square) or any entry in entries { entry.square == square })
    }
}
