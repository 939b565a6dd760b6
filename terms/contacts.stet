// The terms that the claims in contacts.stet use. They read its fields, and deliberately call
// none of its code.

part of contacts

// All that the exchange believes really happened.
spec fn is_backed(exchange: Exchange, on_air: [Directed], us: Call, them: Call) -> Bool {
  (not exchange.is_ours_sent or was_given(on_air, us, them, exchange.ours))
    and (not exchange.is_ours_acknowledged or was_acknowledged(on_air, us, them, exchange.ours))
    and if exchange.theirs is some(theirs) {
      was_given(on_air, them, us, theirs)
        and (not exchange.is_theirs_acknowledged or was_acknowledged(on_air, them, us, theirs))
    } else {
      true
    }
}

// Both of the entry's reports were on the air, and each was then acknowledged, ours by more than a
// repeat of what the station had been saying before it.
pub spec fn Contacts.can_vouch_for(self, entry: LogEntry) -> Bool {
  was_acknowledged(@on_air, @own_call, entry.call, entry.report_sent)
    and was_acknowledged(@on_air, entry.call, @own_call, entry.report_received)
    and @open.get(entry.call) is some(contact)
    and they_heard_us(contact.exchange.talk, entry.report_sent)
    and they_reported(contact.exchange.talk)
}

// An exchange that isn't logged may need a step again, so only its first two replies are fixed. A
// 73 gets no reply, or two polite stations would never stop.
spec fn is_matching(heard: Payload, reply: Payload?, is_logged: Bool) -> Bool {
  match heard {
    :calling(_) => reply is some(:report(_))
    :report(_) => reply is some(:roger_report(_))
    :roger_report(_) => reply is some(:roger) or (not is_logged and reply is some(:roger_report(_)))
    :roger => not is_logged or reply is some(:goodbye)
    :goodbye => not is_logged or reply is none
  }
}

spec fn Contact.next_step(self) -> Payload? { next_step(@exchange.talk, @exchange.ours) }

// It's the same contact, or a new one if there was none, and these turns have been taken since.
spec fn Contact.continues(self, before: Contact?, turns: [Turn]) -> Bool {
  was = before else return @exchange.talk == turns
  @exchange.talk == was.exchange.talk + turns and @exchange.ours == was.exchange.ours
}

// A station that has spoken is unanswered if it calls for a reply, and a wait that had begun goes
// on. Only RRR, RR73 or 73 can leave no reply due, so that a later message here begins a new wait.
spec fn Contact.keeps_waiting(self, before: Contact?, payloads: [Payload], slot: u32) -> Bool {
  if @reply is none { return @unanswered_since is none }
  @unanswered_since == (before?.unanswered_since else slot)
    or (@unanswered_since == slot
      and any at in 0..payloads.size - 1 { payloads[at] is :roger | :goodbye })
}

// This goes by all that was said since the station was last forgotten.
pub spec fn Contacts.has_finished_with(self, call: Call) -> Bool {
  @open.get(call) is some(contact) and is_finished(contact.exchange.talk, contact.exchange.ours)
}

// The station isn't logged, and nothing that it has said calls for a reply.
pub spec fn Contacts.is_stranger(self, call: Call, oldest: Int) -> Bool {
  @remembered(call, oldest)?.reply is none and not @logbook.calls.has(call)
}

// The slot in which the station last spoke to us, if it still calls for a reply.
pub spec fn Contacts.asked_in(self, call: Call) -> u32? {
  contact = try @open.get(call)
  if contact.reply is none { none } else { contact.heard_in }
}

// This goes by all that we've sent since the station was last forgotten, whatever it has said.
spec fn Contacts.has_used_up(self, call: Call, reply: Payload) -> Bool {
  @open.get(call) is some(contact) and tries_used(contact.exchange.talk, reply) >= @max_tries
}

// It has used up its tries for the reply that it now calls for.
spec fn Contacts.is_past_its_tries(self, call: Call) -> Bool {
  @open.get(call)?.reply is some(reply) and @has_used_up(call, reply)
}

pub spec fn Contacts.is_unanswered(self, call: Call) -> Bool {
  @open.get(call)?.unanswered_since is not none
}

// Its wait began in one of the other slots, and `max_tries` of ours lie between that and this one.
pub spec fn Contacts.is_overdue(self, call: Call, slot: u32) -> Bool {
  @open.get(call)?.unanswered_since is some(since) and since + 2 * @max_tries < slot
}

// A station that has gone quiet is due its reply again until it's logged or is past its tries.
pub spec fn Contacts.reply_due_to(self, call: Call) -> Payload? {
  contact = try @open.get(call)
  if @is_unanswered(call) { return contact.reply }
  if @logbook.calls.has(call) or @is_past_its_tries(call) { none } else { contact.reply }
}

spec fn Contacts.last_sent_to(self, call: Call) -> Sent? { (try @open.get(call)).last_sent }

// The station has spoken since we last sent to it, and is due the same again.
pub spec fn Contacts.repeat_waiting_since(self, call: Call) -> u32? {
  sent = try @last_sent_to(call)
  if @is_unanswered(call) and @reply_due_to(call) == sent.payload { sent.slot } else { none }
}

// A station that's past its tries gives way for `max_tries` of our slots after each reply to it,
// and in our next slot after anyone's extra try.
pub spec fn Contacts.gives_way(self, call: Call, slot: u32) -> Bool {
  @is_past_its_tries(call)
    and ((@last_sent_to(call) is some(sent) and slot <= sent.slot + 2 * @max_tries)
      or (@extra_try_in is some(extra) and slot == extra + 2))
}

// We've sent it something, it's due a reply, and it has tries left for that reply.
pub spec fn Contacts.is_partner(self, call: Call) -> Bool {
  @sent_to.has(call) and @reply_due_to(call) is not none and not @is_past_its_tries(call)
}

// It's the reply that the station last called for, or a call if there's none.
pub spec fn Contacts.is_next_for_pick(
  self,
  sent: Directed,
  own_square: Square,
  oldest: Int,
) -> Bool {
  sent.payload == (@remembered(sent.to, oldest)?.reply else :calling(own_square))
}

pub spec fn Contacts.has_had_no_extra_try(self) -> Bool { @extra_try_in is none }

pub spec fn Contacts.has_same_extra_try(self, before: Contacts) -> Bool {
  @extra_try_in == before.extra_try_in
}

// Stations that were last heard before `oldest` were forgotten, and then these messages came.
pub spec fn Contacts.has_heard(
  self,
  before: Contacts,
  oldest: Int,
  messages: [Directed],
  slot: u32,
) -> Bool {
  @extra_try_in == before.extra_try_in and every call: Call {
    @has_heard_from(call, before.remembered(call, oldest), said(messages, call, @own_call), slot)
  }
}

// A station is due the reply to the last thing that it said. If it said nothing, it's as it was.
spec fn Contacts.has_heard_from(
  self,
  call: Call,
  before: Contact?,
  payloads: [Payload],
  slot: u32,
) -> Bool {
  last = payloads.last() else return identical(@open.get(call), before)
  now = @open.get(call) else return false
  is_matching(last, @reply_due_to(call), @logbook.calls.has(call))
    and (@logbook.calls.has(call) or last is :calling(_) or now.reply == now.next_step())
    and now.continues(before, payloads.map(payload => Turn.heard(payload)))
    and now.keeps_waiting(before, payloads, slot)
    and now.heard_in == slot
    and now.last_sent == before?.last_sent
}

// Unless it was forgotten, the contact is as it was, but for a reply that has been cancelled.
pub spec fn Contacts.has_kept(
  self,
  call: Call,
  before: Contacts,
  oldest: Int,
  is_cancelled: Bool,
) -> Bool {
  was = before.remembered(call, oldest) else return not @open.has(call)
  @open.get(call) is some(now)
    and identical(
      now,
      if is_cancelled { Contact { ..was, reply: none, unanswered_since: none } } else { was },
    )
}

// We've sent to the station, which only answers it if that was the reply that it called for.
// No other station is affected, except that an extra try makes those past their tries give way.
pub spec fn Contacts.has_sent(
  self,
  before: Contacts,
  to: Call,
  payload: Payload,
  slot: u32,
) -> Bool {
  @extra_try_in == (if before.has_used_up(to, payload) { slot } else { before.extra_try_in })
    and every call: Call {
      call == to or identical(@open.get(call), before.open.get(call))
    }
    and if before.open.get(to) is some(was) {
      is_reply = payload == was.reply
      @open.get(to) is some(now)
        and now.continues(was, [:sent(payload)])
        and now.last_sent == Sent { payload, slot }
        and now.reply == was.reply
        and now.heard_in == was.heard_in
        and now.unanswered_since == if is_reply { none } else { was.unanswered_since }
    } else {
      not @open.has(to)
    }
}

// Each contact that was last heard before `oldest` is gone, and nothing else has changed.
spec fn Contacts.has_forgotten(self, before: Contacts, oldest: Int) -> Bool {
  identical(self, Contacts { ..before, open: @open })
    and every call: Call { identical(@open.get(call), before.remembered(call, oldest)) }
}

spec fn Contacts.remembered(self, call: Call, oldest: Int) -> Contact? {
  contact = try @open.get(call)
  if contact.heard_in < oldest { none } else { contact }
}

pub spec fn Contacts.remembers(self, call: Call, oldest: Int) -> Bool {
  @remembered(call, oldest) is not none
}

pub spec fn Contacts.has_forgotten_all(self, before: Contacts) -> Bool {
  identical(self, Contacts { ..before, open: @open }) and @open.is_empty()
}

pub spec fn Contacts.only_logbook_changed(self, before: Contacts) -> Bool {
  identical(self, Contacts { ..before, logbook: @logbook })
}

// ---- Lemmas ----

pub proof fn one_more_message(
  now: Contacts,
  before: Contacts,
  first: Contacts,
  oldest: Int,
  messages: [Directed],
  message: Directed,
  slot: u32,
) {
  require now.own_call == before.own_call and now.max_tries == before.max_tries
  require now.extra_try_in == before.extra_try_in
  require before.has_heard(first, oldest, messages, slot)
  require every call: Call {
    if call == message.from and message.to == now.own_call {
      now.has_heard_from(call, before.open.get(call), [message.payload], slot)
    } else {
      identical(now.open.get(call), before.open.get(call))
        and now.logbook.calls.has(call) == before.logbook.calls.has(call)
    }
  }

  claim now.has_heard(first, oldest, messages + [message], slot)
}
