// Chooses what an amateur station sends in each of its time slots, and says when a contact can be
// logged.
//
// The caller numbers the slots in order, for FT8 as Unix time / 15. It passes on what was decoded
// with `hear`, asks what to send with `plan`, and reports a finished transmission with `sent`.
// Each of those has a file in sequencer/, beside the rules that they use. This file has the state,
// and the other calls from C.

// A panic would stop the C program, perhaps with its transmitter keyed.
must not panic

import ./band { Band, Survey }
import ./contacts { Contacts, LogEntry, one_more_message }
import ./cq_run { CqRun }
import ./leads { Leads }
import ./logbook { Logbook }
import ./message { Call, Cq, Directed, Message, Payload, Square }
import ./picker { Picker }
import ./ranking { Candidate, is_further_step }
import ./roster { Roster }
import ./settings { BadSetting, Parity, Settings, parity_of }
import ./terms/decodes { cqs_in, directed_in, is_our_signal, signals_in, square_given, was_heard }
import ./terms/wording { call_in, is_ordinary_call, square_in, wording }

part sequencer/hear, sequencer/plan, sequencer/sent
part sequencer/choose_frequency, sequencer/choose_message, sequencer/forgetting, sequencer/slots
part terms/sequencer

// One line from the decoder. The text is bytes, so that no garbage in it can stop a call.
pub data Decode { text: [u8], snr: i32, hz: i32 }

pub data Transmission { text: Text, hz: u16 }

// Why nothing is to be sent.
pub type Hold =
  | no_operator
  | slot_is_over
  | not_our_slot
  | nothing_to_say
  | no_clear_frequency
  | changing_slots
  | frequency_in_use

pub type Plan = send(Transmission) | hold(Hold)

// A call that's refused changes nothing.
pub type Refusal = out_of_order | not_planned

// Why a pick was refused.
pub type BadPick = not_a_call_sign | logged | not_heard

// Why a frequency was refused.
pub type BadFrequency = too_low | too_high

type Planned { slot: u32, message: Message }

// One station's contacts on one band, for one session.
pub type Sequencer {
  settings: Settings,
  own_square: Square,
  // The slots that we now send in.
  ours: Parity,
  contacts: Contacts,
  leads: Leads,
  roster: Roster = Roster(),
  picker: Picker = Picker(),
  band: Band = Band {},
  // The frequency of the last transmission that was planned.
  last_planned_hz: u16? = none,
  // The frequency that the operator has set, which C reads with `fixed_frequency`.
  set_hz: u16? = none,
  cq_run: CqRun = CqRun(),
  operator_seen_in: u32? = none,
  // The last slot that was passed to `hear` or `sent`.
  latest_slot: u32? = none,
  // What `plan` last chose, until `sent` confirms it.
  planned: Planned? = none,
  // Each slot that has had a transmission planned, in which the receiver may have been off.
  keyed_slots: Set<u32> = Set(),
  // The last slot that `sent` accepted.
  sent_in: ProofOnly<u32?> = proof_only(none),
}
  // We only send under our own call sign.
  claim if @planned is some(planned) { planned.message.is_from(@contacts.own_call) }
  claim @contacts.max_tries == @settings.max_tries and @leads.max_tries == @settings.max_tries
  claim @settings.max_tries >= 1
  claim @leads.own_square == @own_square
  claim if @set_hz is some(set) { @settings.lowest_hz <= set <= @settings.highest_hz }
  claim @has_really_listened(@band.our_slots, true)
    and @has_really_listened(@band.their_slots, false)
  claim if @planned is some(planned) { @sends_in(planned.slot) and @keyed_slots.has(planned.slot) }
  // The slots that we last sent in stay ours until a later slot is over.
  claim if @sent_in is some(sent) {
    @keyed_slots.has(sent)
      and @latest_slot is some(latest)
      and (sent < latest or (sent == latest and @sends_in(sent)))
      and not (@planned is some(planned) and planned.slot == sent + 1)
  }
  // A station that calls for a reply was last heard in the other slots.
  claim every call: Call {
    if @contacts.asked_in(call) is some(asked) {
      @roster.heard_in.get(call) is some(heard) and asked <= heard and not @sends_in(heard)
    }
  }
  // A station was last heard no earlier than its CQ, and in a slot that's over.
  claim every call: Call {
    if @leads.called_cq_in(call) is some(called) {
      @roster.heard_in.get(call) is some(heard) and called <= heard
    }
  }
  claim every _, heard in @roster.heard_in { @latest_slot is some(latest) and heard <= latest }
  // We know which slots the picked station sends in.
  claim if @picker.picked is some(call) { @roster.heard_in.has(call) }

// ---- Starting up ----

export fn default_settings() -> Settings { Settings {} }

// The square has four characters. Nothing is sent until `operator_active` has been called.
export fn Sequencer.new(call: [u8], square: [u8], settings: Settings) -> Sequencer
    fails BadSetting {
  claim succeeds
    == (call_in(call) is not none
      and square_in(square) is not none
      and settings.max_tries >= 1
      and settings.forget_after_slots >= 2
      and settings.spacing_hz >= 1
      and settings.lowest_hz <= settings.preferred_hz <= settings.highest_hz
      and settings.pick_tries >= 1)

  claim if succeeds {
    result.settings == settings
      and call_in(call) == result.contacts.own_call
      and square_in(square) == result.own_square
  }

  claim if succeeds {
    result.operator_seen_in is none and result.planned is none and result.contacts.on_air.is_empty()
  }

  claim if succeeds {
    result.contacts.logbook.calls.is_empty() and result.contacts.logbook.worked_regions.is_empty()
  }

  // No slot is over or planned yet, and we have no frequency to keep.
  claim if succeeds {
    result.latest_slot is none and result.keyed_slots.is_empty() and result.last_planned_hz is none
  }

  claim if succeeds { result.set_hz is none }

  claim if succeeds {
    every slot: u32 { result.has_nobody_to_send_to(slot) }
  }

  // We answer no directed CQ, and nobody is to give way for an extra try.
  claim if succeeds {
    result.leads.is_in_no_audience() and result.contacts.has_had_no_extra_try()
  }

  // Nobody has been heard, picked or sent to, and the slots are those of the settings.
  claim if succeeds {
    result.picker.picked is none
      and result.roster.heard_in.is_empty()
      and result.contacts.sent_to.is_empty()
      and result.ours == settings.sends_in
  }

  own_call = message.parse_call(call) else fail :call
  own_square = message.parse_square(square) else fail :square
  settings.check()
  Sequencer {
    settings,
    own_square,
    ours: settings.sends_in,
    contacts: Contacts(own_call, settings.max_tries),
    leads: Leads(own_square, settings.max_tries),
  }
}

// Marks a station as logged, so that it's never called or logged again, but is still answered.
// After a restart, pass each call from this session's log. Returns false if it isn't a call sign.
// It ends a pick of that station.
export fn Sequencer.add_logged(edit self, call: [u8]) -> Bool {
  claim result == (call_in(call) is not none)
  claim if call_in(call) is some(logged) { @contacts.logbook.calls.has(logged) }
  claim every other: Call {
    call_in(call) == other or @times_logged(other) == (old self).times_logged(other)
  }

  // If we know where a station that's new to the log is, its region counts as worked.
  spec was = old @contacts.logbook
  claim @contacts.logbook.has_added_region(
    was,
    if call_in(call) is some(logged) and not was.calls.has(logged) {
      was.squares.get(logged)
    } else {
      none
    },
  )

  // This ends a pick of that station.
  claim @picker.picked
    == if result { @unless_logged(old @picker.picked) } else { old @picker.picked }
  claim @only_logbook_changed(old self) and @picker.only_pick_changed(old @picker)
  claim @continues(old self) and @operator_seen_in == old @operator_seen_in

  parsed = message.parse_call(call) else return false
  @contacts.add_logged(parsed)
  @picker.end_if_logged(@contacts.logbook)
  true
}

// Marks a four-character square from an earlier log as not new. Returns false if it isn't one.
export fn Sequencer.add_worked_region(edit self, square: [u8]) -> Bool {
  claim result == (square_in(square) is not none)
  claim @contacts.logbook.has_added_region(old @contacts.logbook, square_in(square))
  claim identical(@contacts.logbook.calls, old @contacts.logbook.calls)
  claim @only_logbook_changed(old self) and identical(@picker, old @picker)
  claim @continues(old self) and @operator_seen_in == old @operator_seen_in

  parsed = message.parse_square(square) else return false
  @contacts.add_worked_region(parsed)
  true
}

// Answers CQs that are directed to this word, such as EU or POTA. No other directed CQ is answered.
export fn Sequencer.answer_cqs_to(edit self, audience: [u8]) {
  claim identical(self, Sequencer { ..old self, leads: @leads })
  claim @leads.only_audiences_changed(old @leads)
  claim @continues(old self) and @operator_seen_in == old @operator_seen_in

  @leads.join_audience(audience)
}

// ---- What the operator does ----

// Call this with the current slot when a person does something, and never from a timer.
export fn Sequencer.operator_active(edit self, slot: u32) {
  claim identical(self, Sequencer { ..old self, operator_seen_in: slot })
  claim @continues(old self) and @operator_seen_in == slot

  @operator_seen_in = slot
}

// Plans nothing more until the operator is next active.
export fn Sequencer.halt(edit self) {
  claim identical(self, Sequencer { ..old self, operator_seen_in: none })
  claim @continues(old self) and @operator_seen_in is none

  @operator_seen_in = none
}

// Picks a station to work, in place of any earlier pick. Pass the current slot. This isn't operator
// activity, and a refusal changes nothing.
export fn Sequencer.pick(edit self, slot: u32, call: [u8]) fails BadPick {
  spec oldest = max(slot, old @latest_slot else slot) - old @settings.forget_after_slots
  claim if call_in(call) is some(station) {
    if @contacts.logbook.calls.has(station) {
      fails :logged
    } else if @roster.remembered(station, oldest) is none {
      fails :not_heard
    } else {
      succeeds and @picker.picked == station and @picker.tries_left == @settings.pick_tries
    }
  } else {
    fails :not_a_call_sign
  }

  claim if fails { identical(self, old self) }
  claim identical(self, Sequencer { ..old self, picker: @picker })
  claim @continues(old self) and @operator_seen_in == old @operator_seen_in

  parsed = message.parse_call(call) else fail :not_a_call_sign
  if @contacts.logbook.calls.has(parsed) { fail :logged }

  now = max(slot, @latest_slot else slot)
  if not @roster.has_heard_since(parsed, @oldest_remembered(now)) { fail :not_heard }
  @picker.start(parsed, @settings.pick_tries)
}

// Ends the pick, if there is one. This isn't operator activity.
export fn Sequencer.cancel_pick(edit self) {
  claim @picker.picked is none and @picker.only_pick_changed(old @picker)
  claim identical(self, Sequencer { ..old self, picker: @picker })
  claim @continues(old self) and @operator_seen_in == old @operator_seen_in

  @picker.end()
}

// Returns the station that's picked, if any. A pick also ends by itself, so ask after each slot.
export fn Sequencer.picked(self) -> Call? {
  claim result == @picker.picked

  @picker.picked
}

// Returns the slots that we now send in. Only `plan` changes them.
export fn Sequencer.our_slots(self) -> Parity {
  claim (result is :even) == @sends_in(0)

  @ours
}

// From the next plan on, we send on this frequency, until it's released or replaced. While a signal
// in our own slots is too near it, `plan` holds with `frequency_in_use`, except that a reply that
// keeps us from changing slots goes out on a clear one. This isn't operator activity, and withdraws
// no plan. One that's outside the passband is refused, and changes nothing.
export fn Sequencer.set_frequency(edit self, hz: Int) fails BadFrequency {
  claim if hz < @settings.lowest_hz {
    fails :too_low
  } else if hz > @settings.highest_hz {
    fails :too_high
  } else {
    succeeds and @set_hz is some(set) and set == hz
  }

  // No contact, pick or plan is lost.
  claim identical(self, Sequencer { ..old self, set_hz: @set_hz })
  claim if fails { identical(self, old self) }
  claim @continues(old self) and @operator_seen_in == old @operator_seen_in

  if hz < @settings.lowest_hz { fail :too_low }
  if hz > @settings.highest_hz { fail :too_high }
  @set_hz = u16(hz)
}

// Lets `plan` choose the frequency again, carrying on from the last transmission that it planned.
// This isn't operator activity, and withdraws no plan.
export fn Sequencer.release_frequency(edit self) {
  claim identical(self, Sequencer { ..old self, set_hz: none })
  claim @continues(old self) and @operator_seen_in == old @operator_seen_in

  @set_hz = none
}

// Returns the frequency that's set, if any.
export fn Sequencer.fixed_frequency(self) -> u16? {
  claim result == @set_hz

  @set_hz
}
