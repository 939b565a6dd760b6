// Keeps the half-finished contacts, and moves each into the log when it's complete.

import ./exchange { Exchange }
import ./logbook { Logbook }
import ./message { Call, Directed, Payload, Report, Square }
import ./ranking { Candidate, Wait }
import ./terms/air { said, was_acknowledged, was_given }
import ./terms/talk { Turn, is_finished, next_step, they_heard_us, they_reported, tries_used }
import ./tries { Tries }

part terms/contacts

// A finished contact, for the station's log.
pub data LogEntry {
  call: Call,
  square: Square?,
  report_sent: Report,
  report_received: Report,
  // The slot in which the station first addressed us.
  first_slot: u32,
  // The slot that completed the contact.
  last_slot: u32,
}

type Sent { payload: Payload, slot: u32 }

type Contact {
  exchange: Exchange,
  first_heard_in: u32,
  heard_in: u32,
  snr: i32,
  reply: Payload? = none,
  // If the station has spoken since we last sent it the reply, the slot in which its wait began.
  unanswered_since: u32? = none,
  tries: Tries = Tries(),
  last_sent: Sent? = none,
}
  claim if @reply is some(:report(report) | :roger_report(report)) { report == @exchange.ours }
  claim if @reply is none { @unanswered_since is none }

fn Contact.new(slot: u32, snr: i32) -> Contact {
  Contact { exchange: Exchange(snr), first_heard_in: slot, heard_in: slot, snr }
}

fn Contact.hear(edit self, payload: Payload, slot: u32, snr: i32, is_logged: Bool) {
  @exchange.hear(payload)
  @reply = @exchange.reply(payload, is_logged)
  @unanswered_since = if @reply is none { none } else { @unanswered_since else slot }
  @heard_in = slot
  @snr = snr
}

fn Contact.note_sent(edit self, payload: Payload, slot: u32, max_tries: u8) {
  @exchange.note_sent(payload)
  @last_sent = Sent { payload, slot }
  @tries.note_sent(payload, max_tries)

  // A late decode may have changed the reply while the earlier one was on the air.
  if @reply == payload { @unanswered_since = none }
}

fn Contact.log_if_complete(self, call: Call, slot: u32, edit logbook: Logbook) -> LogEntry? {
  report_received = try @exchange.confirmed_report()
  if not logbook.enter(call) { return none }

  LogEntry {
    call,
    square: logbook.square_of(call),
    report_sent: @exchange.ours,
    report_received,
    first_slot: @first_heard_in,
    last_slot: slot,
  }
}

fn Contact.is_unanswered(self) -> Bool { @unanswered_since is not none }

// A station that has gone quiet is sent the reply again only while we still need its answer.
fn Contact.reply_due(self, is_logged: Bool, max_tries: u8) -> Payload? {
  reply = try @reply
  if @is_unanswered() or (not is_logged and @tries.used(reply) < max_tries) { reply } else { none }
}

// Every other slot is ours, and counts whether or not we sent in it.
fn Contact.wait(self, slot: u32, max_tries: u8) -> Wait {
  since = @unanswered_since else return :has_not_asked
  if Int(slot) - since > 2 * Int(max_tries) { :overdue } else { :unanswered }
}

// If the station is asking again for the reply that we last sent it, returns when that was.
fn Contact.repeat_waiting_since(self) -> u32? {
  sent = try @last_sent
  if @is_unanswered() and @reply == sent.payload { sent.slot } else { none }
}

// A station that has used up its tries gives way to others, but only for that many of our slots.
// Otherwise its repeats would never be answered on a busy band. Several such stations could still
// fill every slot by turns, so they all give way straight after any of them has had an extra try.
fn Contact.gives_way(self, reply: Payload, slot: u32, max_tries: u8, extra_try_in: u32?) -> Bool {
  is_resting = @last_sent is some(sent) and Int(slot) - sent.slot <= 2 * Int(max_tries)
  follows_extra_try = extra_try_in is some(extra) and Int(slot) - extra == 2
  @tries.used(reply) >= max_tries and (is_resting or follows_extra_try)
}

pub type Contacts {
  pub readonly own_call: Call,
  pub readonly max_tries: u8,
  open: Map<Call, Contact> = Map(),
  // The last slot in which we sent a station a reply for which it had already used up its tries.
  extra_try_in: u32? = none,
  // Each station that we've sent anything to, even if it has been forgotten since.
  pub readonly sent_to: Set<Call> = Set(),
  pub readonly logbook: Logbook = Logbook(),
  // Each message that was passed to `hear` or `note_sent`, in order.
  pub readonly on_air: ProofOnly<List<Directed>> = proof_only([]),
}
  claim every call, contact in @open { is_backed(contact.exchange, @on_air, @own_call, call) }
  // Until a station is forgotten, nothing that it says gives it back a try.
  claim every _, contact in @open {
    every reply: Payload {
      contact.tries.used(reply) == min(tries_used(contact.exchange.talk, reply), @max_tries)
    }
  }
  // A finished contact is always logged.
  claim every call, contact in @open {
    if is_finished(contact.exchange.talk, contact.exchange.ours) { @logbook.calls.has(call) }
  }

pub fn Contacts.new(own_call: Call, max_tries: u8) -> Contacts { Contacts { own_call, max_tries } }

// Takes in a message from another station, and returns the contact that it completes.
pub fn Contacts.hear(edit self, message: Directed, slot: u32, snr: i32) -> LogEntry? {
  claim @on_air == old @on_air + [message]
  claim if result is some(entry) { @can_vouch_for(entry) }
  claim if result is some(entry) { entry.square == @logbook.squares.get(entry.call) }
  claim @logbook.has_added_region(old @logbook, result?.square)

  // Only the sender can enter the log, and it's returned if it does.
  claim if result is some(entry) {
    entry.call == message.from
      and message.to == @own_call
      and not (old @logbook.calls).has(entry.call)
  }

  claim every call: Call {
    @logbook.calls.has(call) == ((old @logbook.calls).has(call) or result?.call == call)
  }

  // The sender's contact takes the message in, so the matching reply falls due, however often the
  // message has been heard before. No other contact changes.
  claim if message.to == @own_call and message.from != @own_call {
    @has_heard_from(message.from, (old @open).get(message.from), [message.payload], slot)
  }

  claim @extra_try_in == old @extra_try_in and identical(@sent_to, old @sent_to)
  claim every call: Call {
    (call == message.from and message.to == @own_call and call != @own_call)
      or identical(@open.get(call), (old @open).get(call))
  }

  // The message leaves a repeat waiting exactly if it calls for the reply that we last sent.
  claim if message.to == @own_call and message.from != @own_call {
    if @last_sent_to(message.from) is some(sent) and @reply_due_to(message.from) == sent.payload {
      @repeat_waiting_since(message.from) == sent.slot
    } else {
      @repeat_waiting_since(message.from) is none
    }
  }

  // Only a station's own message to us can begin or end the wait of its repeat here.
  claim every call: Call {
    (call == message.from and message.to == @own_call)
      or @repeat_waiting_since(call) == (old self).repeat_waiting_since(call)
  }

  @on_air = proof_only(@on_air + [message])
  if message.to != @own_call or message.from == @own_call { return none }

  is_logged = @logbook.calls.has(message.from)
  edit contact = @open.get_or_insert(message.from, Contact(slot, snr))
  contact.hear(message.payload, slot, snr, is_logged)
  contact.log_if_complete(message.from, slot, edit @logbook)
}

// Takes in a message that we sent, and returns the contact that it completes.
pub fn Contacts.note_sent(edit self, to: Call, payload: Payload, slot: u32) -> LogEntry? {
  claim @on_air == old @on_air + [Directed { to, from: @own_call, payload }]
  claim if result is some(entry) { @can_vouch_for(entry) }
  claim if result is some(entry) { entry.square == @logbook.squares.get(entry.call) }
  claim @logbook.has_added_region(old @logbook, result?.square)
  claim @has_sent(old self, to, payload, slot)
  claim every call: Call {
    @sent_to.has(call) == (call == to or (old @sent_to).has(call))
  }

  // This ends the wait of the station's repeat, and nobody else's.
  claim @repeat_waiting_since(to) is none
  claim every call: Call {
    call == to or @repeat_waiting_since(call) == (old self).repeat_waiting_since(call)
  }

  @on_air = proof_only(@on_air + [Directed { to, from: @own_call, payload }])
  @sent_to.add(to)
  edit contact = try @open.get(to)
  if contact.tries.used(payload) >= @max_tries { @extra_try_in = slot }
  contact.note_sent(payload, slot, @max_tries)
  contact.log_if_complete(to, slot, edit @logbook)
}

// The station's reports and tries stay, for when it next speaks to us.
pub fn Contacts.cancel_reply(edit self, call: Call) {
  edit contact = @open.get(call) else return
  contact.reply = none
  contact.unanswered_since = none
}

pub fn Contacts.forget_before(edit self, oldest: Int) {
  claim @has_forgotten(old self, oldest)

  @open.retain((_, contact) => contact.heard_in >= oldest)
}

pub fn Contacts.forget_all(edit self) { @open = Map() }

// Returns a candidate for each station that's due a reply in this slot. Like the calls below, it
// leaves out those that were last heard before `oldest`, and sequencer/forgetting.stet says why.
pub fn Contacts.candidates(self, slot: u32, oldest: Int) -> List<Candidate> {
  claim every candidate in result {
    @remembers(candidate.to, oldest)
      and @reply_due_to(candidate.to) == candidate.payload
      and @is_unanswered(candidate.to) == (candidate.wait is not :has_not_asked)
      and @is_overdue(candidate.to, slot) == (candidate.wait is :overdue)
      and @repeat_waiting_since(candidate.to) == candidate.repeat_waiting_since
      and @gives_way(candidate.to, slot) == candidate.gives_way
      and @logbook.knows_as_new(candidate.to) == candidate.is_new_region
      and @is_past_its_tries(candidate.to) == (candidate.tries >= @max_tries)
      and @open.get(candidate.to)?.heard_in == candidate.heard_in
  }

  claim every call: Call {
    not @remembers(call, oldest)
      or @reply_due_to(call) is none
      or any candidate in result { candidate.to == call }
  }

  @open.filter_map((call, contact) => {
    if contact.heard_in < oldest { return none }
    @candidate(call, contact, slot)
  })
}

// These are the stations that we finish with before we turn to a pick, or change slots.
pub fn Contacts.partners(self, slot: u32, oldest: Int) -> List<Candidate> {
  @candidates(slot, oldest)
    .filter(candidate => @sent_to.has(candidate.to) and candidate.tries < @max_tries)
}

// Returns the reply that a station last called for, whether or not it's still due.
pub fn Contacts.last_called_for(self, call: Call, oldest: Int) -> Payload? {
  contact = try @open.get(call)
  if contact.heard_in < oldest { none } else { contact.reply }
}

fn Contacts.candidate(self, call: Call, contact: Contact, slot: u32) -> Candidate? {
  reply = try contact.reply_due(@logbook.calls.has(call), @max_tries)
  Candidate {
    to: call,
    payload: reply,
    wait: contact.wait(slot, @max_tries),
    repeat_waiting_since: contact.repeat_waiting_since(),
    is_new_region: @logbook.is_in_new_region(call),
    gives_way: contact.gives_way(reply, slot, @max_tries, @extra_try_in),
    tries: contact.tries.used(reply),
    heard_in: contact.heard_in,
    snr: contact.snr,
  }
}

// A stray RR73 or 73, or a cancelled reply, leaves a record with no reply, which isn't a contact.
pub fn Contacts.is_under_way_or_logged(self, call: Call, oldest: Int) -> Bool {
  @last_called_for(call, oldest) is not none or @logbook.calls.has(call)
}

pub fn Contacts.add_logged(edit self, call: Call) { _ = @logbook.enter(call) }

pub fn Contacts.add_worked_region(edit self, square: Square) { @logbook.add_worked_region(square) }

pub fn Contacts.locate(edit self, call: Call, square: Square) { @logbook.locate(call, square) }
