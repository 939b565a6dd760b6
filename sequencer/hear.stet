// Takes in what was decoded in a slot.

part of sequencer

// Takes in what was decoded in a slot, and returns the contacts to log. Call it again with the same
// slot for each later pass of the decoder, until a later slot has been passed to `hear` or `sent`.
// Call it for a slot in which nothing was decoded too, since that's how a frequency becomes clear.
// A station that's heard in our own slots can't hear us, so its reply is cancelled.
export fn Sequencer.hear(edit self, slot: u32, decodes: [Decode]) -> List<LogEntry> fails Refusal {
  claim fails == (old @latest_slot is some(latest) and slot < latest)
  claim if fails { identical(self, old self) }

  // A late decode leaves the plan as it is, since that may be on the air already.
  claim @planned == old @planned
    and identical(@keyed_slots, old @keyed_slots)
    and @last_planned_hz == old @last_planned_hz
  claim if succeeds { @latest_slot == slot }
  claim @set_hz == old @set_hz

  // What counts as heard is each message to a station in the other slots, and nothing else.
  claim if succeeds {
    @contacts.on_air == old @contacts.on_air + @answerable(decodes, slot)
  }

  // Each station that spoke to us is due the matching reply, and the others are left as they were,
  // unless they've been silent for long enough to be forgotten.
  spec oldest = slot - old @settings.forget_after_slots
  claim if succeeds and not @sends_in(slot) {
    @contacts.has_heard(old @contacts, oldest, @answerable(decodes, slot), slot)
  }

  // In our own slots, any standard message cancels its sender's reply, and keeps all else.
  claim if succeeds and @sends_in(slot) { @has_cancelled_replies(old @contacts, oldest, decodes) }

  // Each CQ that we may answer is noted, and no other.
  claim if succeeds {
    @leads.has_heard(old @leads, oldest, @answerable_cqs(decodes, slot), slot)
  }

  // Each station that sent a standard message has been heard. A pick ends only if its station had
  // been silent for too long, or is now logged.
  claim if succeeds { @has_noted_senders(old @roster, oldest, decodes, slot) }
  claim if succeeds {
    @picker.picked == @unless_logged((old @picker).still_picked(old @roster, oldest))
  }

  claim @picker.tries_left == old @picker.tries_left and @ours == old @ours
  claim identical(@contacts.sent_to, old @contacts.sent_to) and @sent_in == old @sent_in

  // We learn each square that's given, and a region is only worked by logging a contact in it.
  claim if succeeds { @has_noted_regions(old @contacts.logbook, decodes, result) }

  // Each signal but our own is remembered, with the others from slots of its kind.
  claim if succeeds { @has_surveyed(old @band, decodes, slot) }
  claim if succeeds and @sends_in(slot) {
    every decode in decodes {
      is_our_signal(decode, @contacts.own_call, @keyed_slots.has(slot))
        or @band.our_slots.newer.has(decode.hz)
    }
  }

  // The result has each station that enters the log, once, and no other.
  claim if succeeds {
    every call: Call {
      result.count(entry => entry.call == call)
        == @times_logged(call) - (old self).times_logged(call)
    }
  }

  // A contact that's finished is in the log.
  claim every call: Call {
    if @contacts.has_finished_with(call) { @contacts.logbook.calls.has(call) }
  }

  // Each entry's reports were exchanged and acknowledged.
  claim if succeeds {
    every entry in result { @contacts.can_vouch_for(entry) }
  }

  // Nothing that's heard counts as operator activity.
  claim @continues(old self) and @operator_seen_in == old @operator_seen_in

  is_first_pass = @latest_slot != slot
  @advance_to(slot)
  @forget_silent_stations(slot, is_first_pass)

  is_ours = @is_our_slot(slot)
  was_keyed = @keyed_slots.has(slot)
  if not was_keyed { @band.survey(is_ours).begin_slot(slot) }

  var entries = List<LogEntry>()
  for at, decode in decodes {
    invariant @settings == old @settings and @contacts.own_call == old @contacts.own_call
    invariant @contacts.on_air == old @contacts.on_air + @answerable(decodes[..at], slot)
    invariant if not is_ours {
      @contacts.has_heard(old @contacts, oldest, @answerable(decodes[..at], slot), slot)
    }

    invariant if is_ours { @has_cancelled_replies(old @contacts, oldest, decodes[..at]) }
    invariant @leads.has_heard(old @leads, oldest, @answerable_cqs(decodes[..at], slot), slot)
    invariant @has_noted_senders(old @roster, oldest, decodes[..at], slot)
    invariant @picker.picked == (old @picker).still_picked(old @roster, oldest)
    invariant identical(@contacts.sent_to, old @contacts.sent_to)
    invariant @has_noted_regions(old @contacts.logbook, decodes[..at], entries)
    invariant @has_surveyed(old @band, decodes[..at], slot)
    invariant every entry in entries { @contacts.can_vouch_for(entry) }
    invariant every call: Call {
      entries.count(entry => entry.call == call)
        == @times_logged(call) - (old self).times_logged(call)
    }

    parsed = message.parse(decode.text)
    has_our_call = parsed?.sender() == @contacts.own_call
    if has_our_call and was_keyed { continue }  // The decoder heard our own signal.

    @band.survey(is_ours).add(decode.hz)
    if has_our_call { continue }  // Another transmitter is using it.

    heard = parsed else continue
    spec before = @contacts
    if @take_in(heard, slot, decode.snr) is some(entry) { entries.push(entry) }
    proof if heard is :directed(directed) and not is_ours {
      one_more_message(
        @contacts,
        before,
        old @contacts,
        oldest,
        @answerable(decodes[..at], slot),
        directed,
        slot,
      )
    }
  }

  @picker.end_if_logged(@contacts.logbook)
  entries
}

fn Sequencer.take_in(edit self, heard: Message, slot: u32, snr: i32) -> LogEntry? {
  proved require @latest_slot == slot

  is_ours = @is_our_slot(slot)
  @roster.note_heard(heard.sender(), slot)
  if heard.square() is some(square) { @contacts.locate(heard.sender(), square) }

  // A station that sends when we do can't hear us.
  if is_ours {
    @contacts.cancel_reply(heard.sender())
    return none
  }

  match heard {
    :directed(directed) => @contacts.hear(directed, slot, snr)
    :cq(cq) => {
      if @settings.answers_cqs { @leads.hear(cq, slot, snr) }
      none
    }
  }
}
