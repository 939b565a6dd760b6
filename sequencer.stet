// Chooses what an amateur station sends in each of its time slots, and says when a contact can be
// logged.
//
// The caller numbers the slots in order, for FT8 as Unix time / 15. It passes on what was decoded
// with `hear`, asks what to send with `plan`, and reports a finished transmission with `sent`.

import ./band { Band, Survey }
import ./contacts { Contacts, LogEntry }
import ./leads { Leads }
import ./message { Cq, Directed, Message, Square }
import ./ranking
import ./settings { BadSetting, Settings }

// One line from the decoder. The text is bytes, so that no garbage in it can stop a call.
pub data Decode { text: [u8], snr: i32, hz: i32 }

pub data Transmission { text: Text, hz: u16 }

// Why nothing is to be sent.
pub type Hold = no_operator | slot_is_over | not_our_slot | nothing_to_say | no_clear_frequency

pub type Plan = send(Transmission) | hold(Hold)

// A call that's refused changes nothing.
pub type Refusal = out_of_order | not_planned

type Planned { slot: u32, message: Message }

// CQs that were sent in consecutive slots of ours.
type CqRun { last_slot: u32 = 0, count: u8 = 0 }

fn CqRun.count_before(self, slot: u32) -> u8 {
  if Int(slot) - @last_slot == 2 { @count } else { 0 }
}

// One station's contacts on one band, for one session.
pub type Sequencer {
  settings: Settings,
  own_square: Square,
  contacts: Contacts,
  leads: Leads,
  band: Band = Band {},
  hz: u16? = none,
  cq_run: CqRun = CqRun {},
  operator_seen_in: u32? = none,
  // The last slot that was passed to `hear` or `sent`.
  latest_slot: u32? = none,
  // What `plan` last chose, until `sent` confirms it.
  planned: Planned? = none,
  // The last slot with a transmission planned, in which the receiver may have been off.
  keyed_slot: u32? = none,
}

export fn default_settings() -> Settings { Settings {} }

// The square has four characters. Nothing is sent until `operator_active` has been called.
export fn Sequencer.new(call: [u8], square: [u8], settings: Settings) -> Sequencer
    fails BadSetting {
  claim if succeeds {
    result.settings == settings and result.operator_seen_in is none
  }

  own_call = message.parse_call(call) else fail :call
  own_square = message.parse_square(square) else fail :square
  settings.check()
  Sequencer {
    settings,
    own_square,
    contacts: Contacts(own_call, settings.max_tries),
    leads: Leads(own_square, settings.max_tries),
  }
}

// Marks a station as logged, so that it's never called or logged again, but is still answered.
// After a restart, pass each call from this session's log. Returns false if it isn't a call sign.
export fn Sequencer.add_logged(edit self, call: [u8]) -> Bool {
  claim result == (message.parse_call(call) is not none)
  claim if message.parse_call(call) is some(logged) { @contacts.logbook.calls.has(logged) }

  @contacts.add_logged(message.parse_call(call) else return false)
  true
}

// Marks a four-character square from an earlier log as not new. Returns false if it isn't one.
export fn Sequencer.add_worked_region(edit self, square: [u8]) -> Bool {
  @contacts.add_worked_region(message.parse_square(square) else return false)
  true
}

// Answers CQs that are directed to this word, such as EU or POTA. No other directed CQ is answered.
export fn Sequencer.answer_cqs_to(edit self, audience: [u8]) { @leads.join_audience(audience) }

// Call this with the current slot when a person does something, and never from a timer.
export fn Sequencer.operator_active(edit self, slot: u32) {
  claim @operator_seen_in == slot

  @operator_seen_in = slot
}

// Plans nothing more until the operator is next active.
export fn Sequencer.halt(edit self) {
  claim @operator_seen_in is none

  @operator_seen_in = none
}

// Takes in what was decoded in a slot, and returns the contacts to log. Call it again with the same
// slot for each later pass of the decoder, until a later slot has been passed to `hear` or `sent`.
// Call it for a slot in which nothing was decoded too, since that's how a frequency becomes clear.
export fn Sequencer.hear(edit self, slot: u32, decodes: [Decode]) -> List<LogEntry> fails Refusal {
  @advance_to(slot)
  @forget_silent_stations(slot)

  if @keyed_slot != slot { @survey_of(slot).begin_slot(slot) }

  var entries = List<LogEntry>()
  for decode in decodes {
    parsed = message.parse(decode.text)
    if parsed?.sender() == @contacts.own_call { continue }  // The decoder heard our own signal.

    @survey_of(slot).add(decode.hz)
    heard = parsed else continue
    if @take_in(heard, slot, decode.snr) is some(entry) { entries.push(entry) }
  }

  entries
}

fn Sequencer.survey_of(self, slot: u32) -> edit Survey {
  if @settings.is_our_slot(slot) { @band.our_slots } else { @band.their_slots }
}

fn Sequencer.take_in(edit self, heard: Message, slot: u32, snr: i32) -> LogEntry? {
  if heard.square() is some(square) { @contacts.locate(heard.sender(), square) }

  // A station that sends when we do can't hear us.
  if @settings.is_our_slot(slot) { return none }

  match heard {
    :directed(directed) => @contacts.hear(directed, slot, snr)
    :cq(cq) => {
      if @settings.answers_cqs { @leads.hear(cq, slot, snr) }
      none
    }
  }
}

// Says what to send in a slot that's about to begin. Asking again, as after a late decode, replaces
// the plan.
export fn Sequencer.plan(edit self, slot: u32) -> Plan {
  @planned = none
  if @reason_to_hold(slot) is some(reason) { return :hold(reason) }

  @forget_silent_stations(slot)
  chosen = @choose_message(slot) else return :hold(:nothing_to_say)
  hz = @band.choose(@hz, @settings) else return :hold(:no_clear_frequency)
  @hz = hz
  @keyed_slot = slot
  @planned = Planned { slot, message: chosen }
  :send(Transmission { text: chosen.text(), hz })
}

fn Sequencer.reason_to_hold(self, slot: u32) -> Hold? {
  if not @is_attended(slot) { return :no_operator }
  if @latest_slot is some(latest) and slot <= latest { return :slot_is_over }
  if not @settings.is_our_slot(slot) { return :not_our_slot }
  none
}

// Activity that's dated after the slot doesn't count, or a wrong clock could keep us on the air.
fn Sequencer.is_attended(self, slot: u32) -> Bool {
  @operator_seen_in is some(seen) and seen <= slot and slot - seen <= @settings.watchdog_slots
}

fn Sequencer.choose_message(self, slot: u32) -> Message? {
  from = @contacts.own_call
  candidates = @contacts.candidates() + @leads.candidates(slot, @contacts)
  if ranking.best(candidates) is some(chosen) {
    return :directed(Directed { to: chosen.to, from, payload: chosen.payload })
  }

  if @cq_run.count_before(slot) >= @settings.cqs_in_a_row { return none }
  :cq(Cq { from, square: @own_square })
}

// Reports that the slot's last plan went out in full, and returns the contact to log, if any. If
// the transmitter failed or was cut short, leave this call out, and the message stays due.
export fn Sequencer.sent(edit self, slot: u32) -> LogEntry? fails Refusal {
  planned = @planned else fail :not_planned
  if planned.slot != slot { fail :not_planned }
  @advance_to(slot)
  @planned = none

  match planned.message {
    :directed(directed) => {
      if directed.payload is :calling(_) { @leads.note_called(directed.to) }
      @contacts.note_sent(directed.to, directed.payload, slot)
    }
    :cq(_) => {
      @cq_run = CqRun { last_slot: slot, count: @cq_run.count_before(slot) + 1 }
      none
    }
  }
}

fn Sequencer.advance_to(edit self, slot: u32) fails Refusal {
  if @latest_slot is some(latest) and slot < latest { fail :out_of_order }
  @latest_slot = slot
}

fn Sequencer.forget_silent_stations(edit self, slot: u32) {
  oldest = Int(slot) - @settings.forget_after_slots
  @contacts.forget_before(oldest)
  @leads.forget_before(oldest)
}
