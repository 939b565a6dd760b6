// Takes in a transmission that has gone out.

part of sequencer

// Reports that the slot's last plan went out in full, and returns the contact to log, if any. If
// the transmitter failed or was cut short, leave this call out, and the message stays due.
export fn Sequencer.sent(edit self, slot: u32) -> LogEntry? fails Refusal {
  // It accepts the plan for this slot, once, unless a later slot has been heard.
  claim succeeds
    == (old @planned?.slot == slot and not (old @latest_slot is some(latest) and slot < latest))
  claim if succeeds { @planned is none and @latest_slot == slot }
  claim if fails { identical(self, old self) }

  // What counts as sent is the planned message, and nothing else.
  claim if succeeds and old @planned is some(planned) {
    @contacts.on_air
      == old @contacts.on_air + if planned.message is :directed(directed) { [directed] } else { [] }
  }

  // It uses up one of that station's tries for the reply, and answers it if that reply is due.
  claim if succeeds and old @planned is some(planned) {
    match planned.message {
      :directed(sent) => @contacts.has_sent(old @contacts, sent.to, sent.payload, slot)
      :cq(_) => identical(@contacts, old @contacts)
    }
  }

  claim identical(@band, old @band)
    and identical(@keyed_slots, old @keyed_slots)
    and @last_planned_hz == old @last_planned_hz

  // The station can be a partner from now on. If it's picked, it has used one of the pick's tries,
  // and the pick ends with the last of those, or once it's logged.
  claim if succeeds and old @planned is some(planned) {
    match planned.message {
      :directed(sent) => @has_counted(old self, sent.to)
      :cq(_) => identical(@picker, old @picker)
    }
  }

  // We never send in two slots running.
  claim if succeeds {
    @sent_in == slot and not (old @sent_in is some(last) and slot == last + 1)
  }

  claim @ours == old @ours and @set_hz == old @set_hz

  // Sending makes no station or CQ any fresher, and drops none.
  claim identical(@roster, old @roster) and @leads.has_same_cqs(old @leads)

  // The result is the one station that enters the log, if there is one.
  claim if succeeds {
    every call: Call {
      (result?.call == call) == (@times_logged(call) > (old self).times_logged(call))
    }
  }

  // Its region, and no other, now counts as worked.
  claim if succeeds {
    @contacts.logbook.has_added_region(old @contacts.logbook, result?.square)
  }

  // Its reports were exchanged and acknowledged.
  claim if succeeds and result is some(entry) { @contacts.can_vouch_for(entry) }

  // A contact that's finished is in the log.
  claim every call: Call {
    if @contacts.has_finished_with(call) { @contacts.logbook.calls.has(call) }
  }

  // Nothing that's sent counts as operator activity.
  claim @continues(old self) and @operator_seen_in == old @operator_seen_in

  planned = @planned else fail :not_planned
  if planned.slot != slot { fail :not_planned }
  @advance_to(slot)
  @planned = none
  @sent_in = proof_only(slot)

  match planned.message {
    :directed(directed) => {
      if directed.payload is :calling(_) { @leads.note_called(directed.to) }
      entry = @contacts.note_sent(directed.to, directed.payload, slot)
      @picker.note_sent(directed.to)
      @picker.end_if_logged(@contacts.logbook)
      entry
    }
    :cq(_) => {
      @cq_run.note_sent(slot)
      none
    }
  }
}
