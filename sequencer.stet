// Chooses what an amateur station sends in each of its time slots, and says when a contact can be
// logged.
//
// The caller numbers the slots in order, for FT8 as Unix time / 15. It passes on what was decoded
// with `hear`, asks what to send with `plan`, and reports a finished transmission with `sent`.

// A panic would stop the C program, perhaps with its transmitter keyed.
must not panic

import ./band { Band, Survey }
import ./contacts { Contacts, LogEntry, one_more_message }
import ./cq_run { CqRun }
import ./leads { Leads }
import ./logbook { Logbook }
import ./message { Call, Cq, Directed, Message, Payload, Square }
import ./picker { Picker }
import ./ranking { Candidate, is_further_step }
import ./settings { BadSetting, Parity, Settings, parity_of }
import ./terms/decodes { cqs_in, directed_in, is_our_signal, signals_in, square_given, was_heard }
import ./terms/wording { call_in, is_ordinary_call, square_in, wording }

part terms/sequencer

// One line from the decoder. The text is bytes, so that no garbage in it can stop a call.
pub data Decode { text: [u8], snr: i32, hz: i32 }

pub data Transmission { text: Text, hz: u16 }

// Why nothing is to be sent.
pub type Hold =
  | no_operator
  | slot_is_over
  | not_our_slot
  | nothing_to_say
  | no_clear_frequency
  | changing_slots
  | frequency_in_use

pub type Plan = send(Transmission) | hold(Hold)

// A call that's refused changes nothing.
pub type Refusal = out_of_order | not_planned

// Why a pick was refused.
pub type BadPick = not_a_call_sign | logged | not_heard

// Why a frequency was refused.
pub type BadFrequency = too_low | too_high

type Planned { slot: u32, message: Message }

// One station's contacts on one band, for one session.
pub type Sequencer {
  settings: Settings,
  own_square: Square,
  // The slots that we now send in.
  ours: Parity,
  contacts: Contacts,
  leads: Leads,
  picker: Picker = Picker(),
  band: Band = Band {},
  // The frequency of the last transmission that was planned.
  hz: u16? = none,
  // The frequency that the operator has set.
  fixed_hz: u16? = none,
  cq_run: CqRun = CqRun(),
  operator_seen_in: u32? = none,
  // The last slot that was passed to `hear` or `sent`.
  latest_slot: u32? = none,
  // What `plan` last chose, until `sent` confirms it.
  planned: Planned? = none,
  // Each slot that has had a transmission planned, in which the receiver may have been off.
  keyed_slots: Set<u32> = Set(),
  // The last slot that `sent` accepted.
  sent_in: ProofOnly<u32?> = proof_only(none),
}
  // We only send under our own call sign.
  claim if @planned is some(planned) { planned.message.is_from(@contacts.own_call) }
  claim @contacts.max_tries == @settings.max_tries and @leads.max_tries == @settings.max_tries
  claim @settings.max_tries >= 1
  claim @leads.own_square == @own_square
  claim if @fixed_hz is some(fixed) { @settings.lowest_hz <= fixed <= @settings.highest_hz }
  claim @has_really_listened(@band.our_slots, true)
    and @has_really_listened(@band.their_slots, false)
  claim if @planned is some(planned) { @sends_in(planned.slot) and @keyed_slots.has(planned.slot) }
  // The slots that we last sent in stay ours until a later slot is over.
  claim if @sent_in is some(sent) {
    @keyed_slots.has(sent)
      and @latest_slot is some(latest)
      and (sent < latest or (sent == latest and @sends_in(sent)))
      and not (@planned is some(planned) and planned.slot == sent + 1)
  }
  // A station that calls for a reply was last heard in the other slots.
  claim every call: Call {
    if @contacts.asked_in(call) is some(asked) {
      @picker.heard_in.get(call) is some(heard) and asked <= heard and not @sends_in(heard)
    }
  }
  // A station was last heard no earlier than its CQ, and in a slot that's over.
  claim every call: Call {
    if @leads.called_cq_in(call) is some(called) {
      @picker.heard_in.get(call) is some(heard) and called <= heard
    }
  }
  claim every _, heard in @picker.heard_in { @latest_slot is some(latest) and heard <= latest }

export fn default_settings() -> Settings { Settings {} }

// The square has four characters. Nothing is sent until `operator_active` has been called.
export fn Sequencer.new(call: [u8], square: [u8], settings: Settings) -> Sequencer
    fails BadSetting {
  claim succeeds
    == (call_in(call) is not none
      and square_in(square) is not none
      and settings.max_tries >= 1
      and settings.forget_after_slots >= 2
      and settings.spacing_hz >= 1
      and settings.lowest_hz <= settings.preferred_hz <= settings.highest_hz
      and settings.pick_tries >= 1)

  claim if succeeds {
    result.settings == settings
      and call_in(call) == result.contacts.own_call
      and square_in(square) == result.own_square
  }

  claim if succeeds {
    result.operator_seen_in is none and result.planned is none and result.contacts.on_air.is_empty()
  }

  claim if succeeds {
    result.contacts.logbook.calls.is_empty() and result.contacts.logbook.worked_regions.is_empty()
  }

  // No slot is over or planned yet, and we have no frequency to keep.
  claim if succeeds {
    result.latest_slot is none and result.keyed_slots.is_empty() and result.hz is none
  }

  claim if succeeds { result.fixed_hz is none }

  claim if succeeds {
    every slot: u32 { result.has_nobody_to_send_to(slot) }
  }

  // We answer no directed CQ, and nobody is to give way for an extra try.
  claim if succeeds {
    result.leads.is_in_no_audience() and result.contacts.has_had_no_extra_try()
  }

  // Nobody has been heard, picked or sent to, and the slots are those of the settings.
  claim if succeeds {
    result.picker.picked is none
      and result.picker.heard_in.is_empty()
      and result.contacts.sent_to.is_empty()
      and result.ours == settings.sends_in
  }

  own_call = message.parse_call(call) else fail :call
  own_square = message.parse_square(square) else fail :square
  settings.check()
  Sequencer {
    settings,
    own_square,
    ours: settings.sends_in,
    contacts: Contacts(own_call, settings.max_tries),
    leads: Leads(own_square, settings.max_tries),
  }
}

// Marks a station as logged, so that it's never called or logged again, but is still answered.
// After a restart, pass each call from this session's log. Returns false if it isn't a call sign.
// It ends a pick of that station.
export fn Sequencer.add_logged(edit self, call: [u8]) -> Bool {
  claim result == (call_in(call) is not none)
  claim if call_in(call) is some(logged) { @contacts.logbook.calls.has(logged) }
  claim every other: Call {
    call_in(call) == other or @times_logged(other) == (old self).times_logged(other)
  }

  // If we know where a station that's new to the log is, its region counts as worked.
  spec was = old @contacts.logbook
  claim @contacts.logbook.has_added_region(
    was,
    if call_in(call) is some(logged) and not was.calls.has(logged) {
      was.squares.get(logged)
    } else {
      none
    },
  )

  // This ends a pick of that station.
  claim @picker.picked
    == if result { @unless_logged(old @picker.picked) } else { old @picker.picked }
  claim @only_logbook_changed(old self) and @picker.only_pick_changed(old @picker)
  claim @continues(old self) and @operator_seen_in == old @operator_seen_in

  parsed = message.parse_call(call) else return false
  @contacts.add_logged(parsed)
  @picker.end_if_logged(@contacts.logbook)
  true
}

// Marks a four-character square from an earlier log as not new. Returns false if it isn't one.
export fn Sequencer.add_worked_region(edit self, square: [u8]) -> Bool {
  claim result == (square_in(square) is not none)
  claim @contacts.logbook.has_added_region(old @contacts.logbook, square_in(square))
  claim identical(@contacts.logbook.calls, old @contacts.logbook.calls)
  claim @only_logbook_changed(old self) and identical(@picker, old @picker)
  claim @continues(old self) and @operator_seen_in == old @operator_seen_in

  parsed = message.parse_square(square) else return false
  @contacts.add_worked_region(parsed)
  true
}

// Answers CQs that are directed to this word, such as EU or POTA. No other directed CQ is answered.
export fn Sequencer.answer_cqs_to(edit self, audience: [u8]) {
  claim identical(self, Sequencer { ..old self, leads: @leads })
  claim @leads.only_audiences_changed(old @leads)
  claim @continues(old self) and @operator_seen_in == old @operator_seen_in

  @leads.join_audience(audience)
}

// Call this with the current slot when a person does something, and never from a timer.
export fn Sequencer.operator_active(edit self, slot: u32) {
  claim identical(self, Sequencer { ..old self, operator_seen_in: slot })
  claim @continues(old self) and @operator_seen_in == slot

  @operator_seen_in = slot
}

// Plans nothing more until the operator is next active.
export fn Sequencer.halt(edit self) {
  claim identical(self, Sequencer { ..old self, operator_seen_in: none })
  claim @continues(old self) and @operator_seen_in is none

  @operator_seen_in = none
}

// Picks a station to work, in place of any earlier pick. Pass the current slot. This isn't operator
// activity, and a refusal changes nothing.
export fn Sequencer.pick(edit self, slot: u32, call: [u8]) fails BadPick {
  spec oldest = max(slot, old @latest_slot else slot) - old @settings.forget_after_slots
  claim if call_in(call) is some(station) {
    if @contacts.logbook.calls.has(station) {
      fails :logged
    } else if @picker.remembered(station, oldest) is none {
      fails :not_heard
    } else {
      succeeds and @picker.picked == station and @picker.tries_left == @settings.pick_tries
    }
  } else {
    fails :not_a_call_sign
  }

  claim if fails { identical(self, old self) }
  claim identical(self, Sequencer { ..old self, picker: @picker })
  claim identical(@picker.heard_in, old @picker.heard_in)
  claim @continues(old self) and @operator_seen_in == old @operator_seen_in

  parsed = message.parse_call(call) else fail :not_a_call_sign
  if @contacts.logbook.calls.has(parsed) { fail :logged }

  now = max(slot, @latest_slot else slot)
  if not @picker.has_heard_since(parsed, @oldest_remembered(now)) { fail :not_heard }
  @picker.start(parsed, @settings.pick_tries)
}

// Ends the pick, if there is one. This isn't operator activity.
export fn Sequencer.cancel_pick(edit self) {
  claim @picker.picked is none and @picker.only_pick_changed(old @picker)
  claim identical(self, Sequencer { ..old self, picker: @picker })
  claim @continues(old self) and @operator_seen_in == old @operator_seen_in

  @picker.end()
}

// Returns the station that's picked, if any. A pick also ends by itself, so ask after each slot.
export fn Sequencer.picked(self) -> Call? {
  claim result == @picker.picked

  @picker.picked
}

// Returns the slots that we now send in. Only `plan` changes them.
export fn Sequencer.our_slots(self) -> Parity {
  claim (result is :even) == @sends_in(0)

  @ours
}

// From the next plan on, we send on this frequency, until it's released or replaced. While a signal
// in our own slots is too near it, `plan` holds with `frequency_in_use`, except that a reply that
// keeps us from changing slots goes out on a clear one. This isn't operator activity, and withdraws
// no plan. One that's outside the passband is refused, and changes nothing.
export fn Sequencer.set_frequency(edit self, hz: Int) fails BadFrequency {
  claim if hz < @settings.lowest_hz {
    fails :too_low
  } else if hz > @settings.highest_hz {
    fails :too_high
  } else {
    succeeds and @fixed_hz is some(fixed) and fixed == hz
  }

  // No contact, pick or plan is lost.
  claim identical(self, Sequencer { ..old self, fixed_hz: @fixed_hz })
  claim if fails { identical(self, old self) }
  claim @continues(old self) and @operator_seen_in == old @operator_seen_in

  if hz < @settings.lowest_hz { fail :too_low }
  if hz > @settings.highest_hz { fail :too_high }
  @fixed_hz = u16(hz)
}

// Lets `plan` choose the frequency again, carrying on from the last transmission that it planned.
// This isn't operator activity, and withdraws no plan.
export fn Sequencer.release_frequency(edit self) {
  claim identical(self, Sequencer { ..old self, fixed_hz: none })
  claim @continues(old self) and @operator_seen_in == old @operator_seen_in

  @fixed_hz = none
}

// Returns the frequency that's set, if any.
export fn Sequencer.fixed_frequency(self) -> u16? {
  claim result == @fixed_hz

  @fixed_hz
}

fn Sequencer.is_our_slot(self, slot: u32) -> Bool { parity_of(slot) == @ours }

// Takes in what was decoded in a slot, and returns the contacts to log. Call it again with the same
// slot for each later pass of the decoder, until a later slot has been passed to `hear` or `sent`.
// Call it for a slot in which nothing was decoded too, since that's how a frequency becomes clear.
// A station that's heard in our own slots can't hear us, so its reply is cancelled.
export fn Sequencer.hear(edit self, slot: u32, decodes: [Decode]) -> List<LogEntry> fails Refusal {
  claim fails == (old @latest_slot is some(latest) and slot < latest)
  claim if fails { identical(self, old self) }

  // A late decode leaves the plan as it is, since that may be on the air already.
  claim @planned == old @planned and identical(@keyed_slots, old @keyed_slots) and @hz == old @hz
  claim if succeeds { @latest_slot == slot }
  claim @fixed_hz == old @fixed_hz

  // What counts as heard is each message to a station in the other slots, and nothing else.
  claim if succeeds {
    @contacts.on_air == old @contacts.on_air + @answerable(decodes, slot)
  }

  // Each station that spoke to us is due the matching reply, and the others are left as they were,
  // unless they've been silent for long enough to be forgotten.
  spec oldest = slot - old @settings.forget_after_slots
  claim if succeeds and not @sends_in(slot) {
    @contacts.has_heard(old @contacts, oldest, @answerable(decodes, slot), slot)
  }

  // In our own slots, any standard message cancels its sender's reply, and keeps all else.
  claim if succeeds and @sends_in(slot) { @has_cancelled_replies(old @contacts, oldest, decodes) }

  // Each CQ that we may answer is noted, and no other.
  claim if succeeds {
    @leads.has_heard(old @leads, oldest, @answerable_cqs(decodes, slot), slot)
  }

  // Each station that sent a standard message has been heard. A pick ends only if its station had
  // been silent for too long, or is now logged.
  claim if succeeds { @has_noted_senders(old @picker, oldest, decodes, slot) }
  claim if succeeds {
    @picker.picked == @unless_logged((old @picker).still_picked(oldest))
  }

  claim @picker.tries_left == old @picker.tries_left and @ours == old @ours
  claim identical(@contacts.sent_to, old @contacts.sent_to) and @sent_in == old @sent_in

  // We learn each square that's given, and a region is only worked by logging a contact in it.
  claim if succeeds { @has_noted_regions(old @contacts.logbook, decodes, result) }

  // Each signal but our own is remembered, with the others from slots of its kind.
  claim if succeeds { @has_surveyed(old @band, decodes, slot) }
  claim if succeeds and @sends_in(slot) {
    every decode in decodes {
      is_our_signal(decode, @contacts.own_call, @keyed_slots.has(slot))
        or @band.our_slots.newer.has(decode.hz)
    }
  }

  // The result has each station that enters the log, once, and no other.
  claim if succeeds {
    every call: Call {
      result.count(entry => entry.call == call)
        == @times_logged(call) - (old self).times_logged(call)
    }
  }

  // A contact that's finished is in the log.
  claim every call: Call {
    if @contacts.has_finished_with(call) { @contacts.logbook.calls.has(call) }
  }

  // Each entry's reports were exchanged and acknowledged.
  claim if succeeds {
    every entry in result { @contacts.can_vouch_for(entry) }
  }

  // Nothing that's heard counts as operator activity.
  claim @continues(old self) and @operator_seen_in == old @operator_seen_in

  is_first_pass = @latest_slot != slot
  @advance_to(slot)
  @forget_silent_stations(slot)

  // This goes through every station on the band, so it isn't done for each pass of the decoder.
  if is_first_pass { @picker.forget_before(@oldest_remembered(slot)) }

  is_ours = @is_our_slot(slot)
  was_keyed = @keyed_slots.has(slot)
  if not was_keyed { @band.survey(is_ours).begin_slot(slot) }

  var entries = List<LogEntry>()
  for at, decode in decodes {
    invariant @settings == old @settings and @contacts.own_call == old @contacts.own_call
    invariant @contacts.on_air == old @contacts.on_air + @answerable(decodes[..at], slot)
    invariant if not is_ours {
      @contacts.has_heard(old @contacts, oldest, @answerable(decodes[..at], slot), slot)
    }

    invariant if is_ours { @has_cancelled_replies(old @contacts, oldest, decodes[..at]) }
    invariant @leads.has_heard(old @leads, oldest, @answerable_cqs(decodes[..at], slot), slot)
    invariant @has_noted_senders(old @picker, oldest, decodes[..at], slot)
    invariant @picker.picked == (old @picker).still_picked(oldest)
    invariant identical(@contacts.sent_to, old @contacts.sent_to)
    invariant @has_noted_regions(old @contacts.logbook, decodes[..at], entries)
    invariant @has_surveyed(old @band, decodes[..at], slot)
    invariant every entry in entries { @contacts.can_vouch_for(entry) }
    invariant every call: Call {
      entries.count(entry => entry.call == call)
        == @times_logged(call) - (old self).times_logged(call)
    }

    parsed = message.parse(decode.text)
    has_our_call = parsed?.sender() == @contacts.own_call
    if has_our_call and was_keyed { continue }  // The decoder heard our own signal.

    @band.survey(is_ours).add(decode.hz)
    if has_our_call { continue }  // Another transmitter is using it.

    heard = parsed else continue
    spec before = @contacts
    if @take_in(heard, slot, decode.snr) is some(entry) { entries.push(entry) }
    proof if heard is :directed(directed) and not is_ours {
      one_more_message(
        @contacts,
        before,
        old @contacts,
        oldest,
        @answerable(decodes[..at], slot),
        directed,
        slot,
      )
    }
  }

  @picker.end_if_logged(@contacts.logbook)
  entries
}

fn Sequencer.take_in(edit self, heard: Message, slot: u32, snr: i32) -> LogEntry? {
  proved require @latest_slot == slot

  is_ours = @is_our_slot(slot)
  @picker.note_heard(heard.sender(), slot)
  if heard.square() is some(square) { @contacts.locate(heard.sender(), square) }

  // A station that sends when we do can't hear us.
  if is_ours {
    @contacts.cancel_reply(heard.sender())
    return none
  }

  match heard {
    :directed(directed) => @contacts.hear(directed, slot, snr)
    :cq(cq) => {
      if @settings.answers_cqs { @leads.hear(cq, slot, snr) }
      none
    }
  }
}

// Says what to send in a slot that's about to begin. Asking again, as after a late decode, replaces
// the plan. Ask in the other slots too, since that's when we change to them for a pick, and back.
// Asking forgets no station, unless we change slots.
export fn Sequencer.plan(edit self, slot: u32) -> Plan {
  // ---- The operator ----

  // The watchdog stops us exactly when it should.
  claim (result is :hold(:no_operator))
    == not (@operator_seen_in is some(seen) and seen <= slot <= seen + @settings.watchdog_slots)

  // Whatever its date, the activity came before this call. So it mustn't keep us on the air for
  // longer than activity in the very next slot would.
  claim if @operator_seen_in is some(seen) { seen <= slot + 1 }

  // Planning doesn't count as activity, and drops none that's dated up to the next slot.
  claim @continues(old self) and @operator_seen_in == (old self).activity_up_to(slot + 1)

  // ---- When we send ----

  // We plan only for a slot that's later than any that has been passed to `hear` or `sent`.
  claim if result is :send(_) and @latest_slot is some(latest) { latest < slot }

  // We hold for the slot only if it's over, or isn't ours.
  claim if result is :hold(:slot_is_over) { @latest_slot is some(latest) and slot <= latest }
  claim if result is :hold(:not_our_slot) { not @sends_in(slot) }

  // We never send in two slots running, even if the first transmission wasn't confirmed.
  claim if result is :send(_) and @sent_in is some(sent) { slot > sent + 1 }
  claim if @ours != old @ours {
    every keyed in @keyed_slots { keyed != slot - 1 and keyed != slot - 2 }
  }

  // ---- Picks, and changing slots ----

  // A pick ends only if its station has been silent for too long.
  spec oldest = slot - old @settings.forget_after_slots
  claim @picker.only_pick_changed(old @picker)
  claim @picker.picked
    == if result is :hold(:no_operator | :slot_is_over) {
      old @picker.picked
    } else {
      (old @picker).still_picked(oldest)
    }

  // During a pick, and until we've changed back, we call no CQ and take on no other station.
  claim if result is :send(_) and @planned is some(planned) and @is_reserved() {
    planned.message is :directed(sent)
      and (@picker.picked == sent.to or @contacts.sent_to.has(sent.to))
  }

  // While we wait to change slots, we hold in each of ours that no partner needs.
  claim (result is :hold(:changing_slots))
    == (result is not :hold(:no_operator | :slot_is_over | :not_our_slot)
      and not @wants(slot)
      and not @has_partner(slot))

  // We change slots exactly when we should, and so never while there's a partner.
  claim (@ours != old @ours)
    == (result is not :hold(:no_operator)
      and not (@latest_slot is some(latest) and slot <= latest)
      and @wants(slot)
      and not (old self).sends_in(slot)
      and (old self).has_just_listened_to(slot - 1)
      and (old self).has_just_listened_to(slot - 2)
      and not (old self).has_partner(slot))

  // What we know of even and of odd slots stays, whichever are now ours.
  claim every other: u32 { identical(@survey_of(other), (old self).survey_of(other)) }

  // ---- Who gets the slot ----

  // Further steps go first, and new regions within a step, but those that give way go last. That
  // leaves out those that haven't asked, if someone is overdue.
  claim if result is :send(_) and @planned is some(planned) {
    @is_best_use_of(slot, planned.message)
  }

  // No repeat is passed over out of turn.
  claim if result is :send(_) and @planned is some(planned) {
    @is_fair_to_repeats(slot, planned.message)
  }

  // No slot goes to a CQ, or to a station that has gone quiet, while a station that isn't giving
  // way is overdue.
  claim if result is :send(_) and @planned is some(planned) {
    @is_fair_to_overdue(slot, planned.message)
  }

  // We only send to a station that can hear us, since we last heard it in the other slots.
  claim if @planned?.message is some(:directed(sent)) {
    @picker.heard_in.get(sent.to) is some(heard_in) and not @sends_in(heard_in)
  }

  // Nobody waits while a slot goes unused.
  claim if result is :hold(:nothing_to_say) { not @is_reserved() and @has_nobody_to_send_to(slot) }

  // ---- The frequency ----

  // We send in our own slots, inside the passband, and clear of what was heard in those slots.
  claim if result is :send(transmission) {
    @sends_in(slot)
      and @settings.lowest_hz <= transmission.hz <= @settings.highest_hz
      and @band.our_slots.leaves_room(transmission.hz, @settings.spacing_hz)
  }

  // We send on the frequency that's set, unless it's in use while we're waiting to change slots.
  // Then, or with none, we keep ours for as long as it's clear.
  claim if result is :send(transmission) {
    if @fixed_hz is some(fixed)
        and (@wants(slot) or @band.our_slots.leaves_room(fixed, @settings.spacing_hz)) {
      transmission.hz == fixed
    } else {
      @band.is_best_frequency(transmission.hz, old @hz, @settings)
    }
  }

  claim if result is :send(transmission) { @hz == transmission.hz } else { @hz == old @hz }
  claim @fixed_hz == old @fixed_hz

  // We hold for the frequency only if none is clear, or the one that's set isn't.
  claim if result is :hold(:no_clear_frequency) { @fixed_hz is none and @has_no_clear_frequency() }
  claim if result is :hold(:frequency_in_use) {
    @fixed_hz is some(fixed) and not @band.our_slots.leaves_room(fixed, @settings.spacing_hz)
  }

  // A partner that keeps us from changing slots is never kept waiting while any frequency is clear.
  claim if @sends_in(slot) and not @wants(slot) and @has_partner(slot) {
    result is :send(_) | :hold(:no_operator | :slot_is_over) or @has_no_clear_frequency()
  }

  // ---- What a plan leaves behind ----

  // The text is that of the message that `sent` will count.
  claim if result is :send(transmission) {
    @planned is some(planned)
      and planned.slot == slot
      and transmission.text.bytes == wording(planned.message)
  }

  // A hold withdraws any earlier plan, so that `sent` can't confirm it.
  claim if result is :hold(_) { @planned is none }

  // No slot that we've ever planned to send in will count as listened to.
  claim every other: u32 {
    @keyed_slots.has(other)
      == ((old @keyed_slots).has(other) or (other == slot and result is :send(_)))
  }

  // Planning puts nothing on the air, ends no slot, and logs nobody.
  claim @contacts.on_air == old @contacts.on_air and @sent_in == old @sent_in
  claim @latest_slot == old @latest_slot
  claim identical(@contacts.logbook, old @contacts.logbook)

  // Asking for a plan forgets no station, unless we change slots.
  claim identical(@leads, old @leads)
    and if @ours == old @ours {
      identical(@contacts, old @contacts)
    } else {
      @contacts.has_forgotten_all(old @contacts)
    }

  // ---- The plan itself ----

  // Activity from a clock that was ahead would start us up unattended when its slot came. One slot
  // is allowed for, since a plan can be asked for just as its slot ends.
  if @operator_seen_in is some(seen) and Int(seen) - slot > 1 { @operator_seen_in = none }

  @planned = none
  if @reason_to_hold(slot) is some(reason) { return :hold(reason) }

  @picker.end_if_silent_since(@oldest_remembered(slot))
  if not @is_our_slot(slot) {
    if not @can_change_slots(slot) { return :hold(:not_our_slot) }
    @change_slots()
  }

  chosen = @choose_message(slot)
    else return :hold(if @is_waiting_to_change() { :changing_slots } else { :nothing_to_say })

  hz = @choose_frequency()
    else return :hold(if @fixed_hz is none { :no_clear_frequency } else { :frequency_in_use })

  @hz = hz
  @keyed_slots.add(slot)
  @planned = Planned { slot, message: chosen }
  :send(Transmission { text: chosen.text(), hz })
}

// We use the frequency that's set, and hold while it's in use. With none set, the band chooses.
//
// It also chooses if the set one is in use while we're waiting to change slots. Then we send only
// to partners, and the signal in their way may be the picked station's. Holding for it would keep
// us from ever changing.
fn Sequencer.choose_frequency(self) -> u16? {
  if @fixed_hz is some(fixed) {
    if @band.our_slots.is_clear(fixed, @settings.spacing_hz) { return fixed }
    if not @is_waiting_to_change() { return none }
  }

  @band.choose(@hz, @settings)
}

fn Sequencer.reason_to_hold(self, slot: u32) -> Hold? {
  if not @is_attended(slot) { return :no_operator }
  if @latest_slot is some(latest) and slot <= latest { return :slot_is_over }
  none
}

// Activity that's dated after the slot doesn't count, or a wrong clock could keep us on the air.
fn Sequencer.is_attended(self, slot: u32) -> Bool {
  @operator_seen_in is some(seen) and seen <= slot and slot - seen <= @settings.watchdog_slots
}

fn Sequencer.is_waiting_to_change(self) -> Bool {
  (@picker.wanted_slots() else @settings.sends_in) != @ours
}

// Having listened to both slots, we know who is in the new ones, and didn't send in the last.
fn Sequencer.can_change_slots(self, slot: u32) -> Bool {
  @is_waiting_to_change()
    and @band.is_surveyed_before(slot)
    and @contacts.partners(slot, @oldest_remembered(slot)).is_empty()
}

// The stations that we were working send in our new slots, so they can no longer hear us.
fn Sequencer.change_slots(edit self) {
  proved require @planned is none and (@sent_in is none or @sent_in != @latest_slot)

  @ours = @ours.opposite()
  @band.change_slots()
  @contacts.forget_all()
}

// A slot of ours goes to the best candidate, or else to the picked station, or else to a CQ.
// Returns none if there's no candidate while we wait to change slots, or while our CQs pause.
fn Sequencer.choose_message(self, slot: u32) -> Message? {
  proved require @sends_in(slot)
  claim if result is some(chosen) { @is_best_use_of(slot, chosen) }
  claim if result is some(chosen) { @is_fair_to_repeats(slot, chosen) }
  claim if result is some(chosen) { @is_fair_to_overdue(slot, chosen) }

  if ranking.best(@candidates(slot)) is some(best) { return @message_to(best.to, best.payload) }
  if @is_waiting_to_change() { return none }
  if @picker.picked is some(picked) {
    reply = @contacts.last_called_for(picked, @oldest_remembered(slot))
    return @message_to(picked, reply else :calling(@own_square))
  }

  if @cq_run.count_before(slot) < @settings.cqs_in_a_row { @our_cq() } else { none }
}

// During a pick, and until we've changed back, only partners compete for a slot.
fn Sequencer.candidates(self, slot: u32) -> List<Candidate> {
  claim every candidate in result { @is_true_of_station(candidate, slot) }
  claim every call: Call {
    @could_send(call, slot) is none or any candidate in result { candidate.to == call }
  }

  oldest = @oldest_remembered(slot)
  if @picker.picked is not none or @is_waiting_to_change() {
    @contacts.partners(slot, oldest)
  } else {
    @contacts.candidates(slot, oldest) + @leads.candidates(slot, @contacts, oldest)
  }
}

fn Sequencer.message_to(self, to: Call, payload: Payload) -> Message {
  :directed(Directed { to, from: @contacts.own_call, payload })
}

fn Sequencer.our_cq(self) -> Message {
  from = @contacts.own_call
  :cq(Cq { from, square: if message.is_ordinary(from.bytes) { @own_square } else { none } })
}

// Reports that the slot's last plan went out in full, and returns the contact to log, if any. If
// the transmitter failed or was cut short, leave this call out, and the message stays due.
export fn Sequencer.sent(edit self, slot: u32) -> LogEntry? fails Refusal {
  // It accepts the plan for this slot, once, unless a later slot has been heard.
  claim succeeds
    == (old @planned?.slot == slot and not (old @latest_slot is some(latest) and slot < latest))
  claim if succeeds { @planned is none and @latest_slot == slot }
  claim if fails { identical(self, old self) }

  // What counts as sent is the planned message, and nothing else.
  claim if succeeds and old @planned is some(planned) {
    @contacts.on_air
      == old @contacts.on_air + if planned.message is :directed(directed) { [directed] } else { [] }
  }

  // It uses up one of that station's tries for the reply, and answers it if that reply is due.
  claim if succeeds and old @planned is some(planned) {
    match planned.message {
      :directed(sent) => @contacts.has_sent(old @contacts, sent.to, sent.payload, slot)
      :cq(_) => identical(@contacts, old @contacts)
    }
  }

  claim identical(@band, old @band) and identical(@keyed_slots, old @keyed_slots) and @hz == old @hz

  // The station can be a partner from now on. If it's picked, it has used one of the pick's tries,
  // and the pick ends with the last of those, or once it's logged.
  claim if succeeds and old @planned is some(planned) {
    match planned.message {
      :directed(sent) => @has_counted(old self, sent.to)
      :cq(_) => identical(@picker, old @picker)
    }
  }

  // We never send in two slots running.
  claim if succeeds {
    @sent_in == slot and not (old @sent_in is some(last) and slot == last + 1)
  }

  claim @ours == old @ours and @fixed_hz == old @fixed_hz

  // Sending makes no station's CQ any fresher, and drops none.
  claim @leads.has_same_cqs(old @leads)

  // The result is the one station that enters the log, if there is one.
  claim if succeeds {
    every call: Call {
      (result?.call == call) == (@times_logged(call) > (old self).times_logged(call))
    }
  }

  // Its region, and no other, now counts as worked.
  claim if succeeds {
    @contacts.logbook.has_added_region(old @contacts.logbook, result?.square)
  }

  // Its reports were exchanged and acknowledged.
  claim if succeeds and result is some(entry) { @contacts.can_vouch_for(entry) }

  // A contact that's finished is in the log.
  claim every call: Call {
    if @contacts.has_finished_with(call) { @contacts.logbook.calls.has(call) }
  }

  // Nothing that's sent counts as operator activity.
  claim @continues(old self) and @operator_seen_in == old @operator_seen_in

  planned = @planned else fail :not_planned
  if planned.slot != slot { fail :not_planned }
  @advance_to(slot)
  @planned = none
  @sent_in = proof_only(slot)

  match planned.message {
    :directed(directed) => {
      if directed.payload is :calling(_) { @leads.note_called(directed.to) }
      entry = @contacts.note_sent(directed.to, directed.payload, slot)
      @picker.note_sent(directed.to)
      @picker.end_if_logged(@contacts.logbook)
      entry
    }
    :cq(_) => {
      @cq_run.note_sent(slot)
      none
    }
  }
}

fn Sequencer.advance_to(edit self, slot: u32) fails Refusal {
  if @latest_slot is some(latest) and slot < latest { fail :out_of_order }
  @latest_slot = slot
}

// A station that was last heard before the slot that this returns has been silent for too long.
fn Sequencer.oldest_remembered(self, slot: u32) -> Int { Int(slot) - @settings.forget_after_slots }

// Only `hear` may call this. When a plan is asked for, decodes of earlier slots can still come.
fn Sequencer.forget_silent_stations(edit self, slot: u32) {
  oldest = @oldest_remembered(slot)
  @contacts.forget_before(oldest)
  @leads.forget_before(oldest)
  @picker.end_if_silent_since(oldest)
}
