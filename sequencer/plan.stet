// Says what to send in a slot. Most of this file is `plan`'s claims, and its code is at their end.

part of sequencer

// Says what to send in a slot that's about to begin. Asking again, as after a late decode, replaces
// the plan. Ask in the other slots too, since that's when we change to them for a pick, and back.
// Asking forgets no station, unless we change slots.
export fn Sequencer.plan(edit self, slot: u32) -> Plan {
  // ---- The operator ----

  // The watchdog stops us exactly when it should.
  claim (result is :hold(:no_operator))
    == not (@operator_seen_in is some(seen) and seen <= slot <= seen + @settings.watchdog_slots)

  // Whatever its date, the activity came before this call. So it mustn't keep us on the air for
  // longer than activity in the very next slot would.
  claim if @operator_seen_in is some(seen) { seen <= slot + 1 }

  // Planning doesn't count as activity, and drops none that's dated up to the next slot.
  claim @continues(old self) and @operator_seen_in == (old self).activity_up_to(slot + 1)

  // ---- When we send ----

  // We plan only for a slot that's later than any that has been passed to `hear` or `sent`.
  claim if result is :send(_) and @latest_slot is some(latest) { latest < slot }

  // We hold for the slot only if it's over, or isn't ours.
  claim if result is :hold(:slot_is_over) { @latest_slot is some(latest) and slot <= latest }
  claim if result is :hold(:not_our_slot) { not @sends_in(slot) }

  // We never send in two slots running, even if the first transmission wasn't confirmed.
  claim if result is :send(_) and @sent_in is some(sent) { slot > sent + 1 }
  claim if @ours != old @ours {
    every keyed in @keyed_slots { keyed != slot - 1 and keyed != slot - 2 }
  }

  // ---- Picks, and changing slots ----

  // A pick ends only if its station has been silent for too long.
  spec oldest = slot - old @settings.forget_after_slots
  claim @picker.only_pick_changed(old @picker)
  claim @picker.picked
    == if result is :hold(:no_operator | :slot_is_over) {
      old @picker.picked
    } else {
      (old @picker).still_picked(old @roster, oldest)
    }

  // During a pick, and until we've changed back, we call no CQ and take on no other station.
  claim if result is :send(_) and @planned is some(planned) and @is_reserved() {
    planned.message is :directed(sent)
      and (@picker.picked == sent.to or @contacts.sent_to.has(sent.to))
  }

  // While we wait to change slots, we hold in each of ours that no partner needs.
  claim (result is :hold(:changing_slots))
    == (result is not :hold(:no_operator | :slot_is_over | :not_our_slot)
      and not @wants(slot)
      and not @has_partner(slot))

  // We change slots exactly when we should, and so never while there's a partner.
  claim (@ours != old @ours)
    == (result is not :hold(:no_operator)
      and not (@latest_slot is some(latest) and slot <= latest)
      and @wants(slot)
      and not (old self).sends_in(slot)
      and (old self).has_just_listened_to(slot - 1)
      and (old self).has_just_listened_to(slot - 2)
      and not (old self).has_partner(slot))

  // What we know of even and of odd slots stays, whichever are now ours.
  claim every other: u32 { identical(@survey_of(other), (old self).survey_of(other)) }

  // ---- Who gets the slot ----

  // Further steps go first, and new regions within a step, but those that give way go last. That
  // leaves out those that haven't asked, if someone is overdue.
  claim if result is :send(_) and @planned is some(planned) {
    @is_best_use_of(slot, planned.message)
  }

  // No repeat is passed over out of turn.
  claim if result is :send(_) and @planned is some(planned) {
    @is_fair_to_repeats(slot, planned.message)
  }

  // No slot goes to a CQ, or to a station that has gone quiet, while a station that isn't giving
  // way is overdue.
  claim if result is :send(_) and @planned is some(planned) {
    @is_fair_to_overdue(slot, planned.message)
  }

  // We only send to a station that can hear us, since we last heard it in the other slots.
  claim if @planned?.message is some(:directed(sent)) {
    @roster.heard_in.get(sent.to) is some(heard_in) and not @sends_in(heard_in)
  }

  // Nobody waits while a slot goes unused.
  claim if result is :hold(:nothing_to_say) { not @is_reserved() and @has_nobody_to_send_to(slot) }

  // ---- The frequency ----

  // We send in our own slots, inside the passband, and clear of what was heard in those slots.
  claim if result is :send(transmission) {
    @sends_in(slot)
      and @settings.lowest_hz <= transmission.hz <= @settings.highest_hz
      and @band.our_slots.leaves_room(transmission.hz, @settings.spacing_hz)
  }

  // We send on the frequency that's set, unless it's in use while we're waiting to change slots.
  // Then, or with none, we keep ours for as long as it's clear.
  claim if result is :send(transmission) {
    if @set_hz is some(set)
        and (@wants(slot) or @band.our_slots.leaves_room(set, @settings.spacing_hz)) {
      transmission.hz == set
    } else {
      @band.is_best_frequency(transmission.hz, old @last_planned_hz, @settings)
    }
  }

  claim if result is :send(transmission) {
    @last_planned_hz == transmission.hz
  } else {
    @last_planned_hz == old @last_planned_hz
  }

  claim @set_hz == old @set_hz

  // We hold for the frequency only if none is clear, or the one that's set isn't.
  claim if result is :hold(:no_clear_frequency) { @set_hz is none and @has_no_clear_frequency() }
  claim if result is :hold(:frequency_in_use) {
    @set_hz is some(set) and not @band.our_slots.leaves_room(set, @settings.spacing_hz)
  }

  // A partner that keeps us from changing slots is never kept waiting while any frequency is clear.
  claim if @sends_in(slot) and not @wants(slot) and @has_partner(slot) {
    result is :send(_) | :hold(:no_operator | :slot_is_over) or @has_no_clear_frequency()
  }

  // ---- What a plan leaves behind ----

  // The text is that of the message that `sent` will count.
  claim if result is :send(transmission) {
    @planned is some(planned)
      and planned.slot == slot
      and transmission.text.bytes == wording(planned.message)
  }

  // A hold withdraws any earlier plan, so that `sent` can't confirm it.
  claim if result is :hold(_) { @planned is none }

  // No slot that we've ever planned to send in will count as listened to.
  claim every other: u32 {
    @keyed_slots.has(other)
      == ((old @keyed_slots).has(other) or (other == slot and result is :send(_)))
  }

  // Planning puts nothing on the air, ends no slot, and logs nobody.
  claim @contacts.on_air == old @contacts.on_air and @sent_in == old @sent_in
  claim @latest_slot == old @latest_slot
  claim identical(@contacts.logbook, old @contacts.logbook)

  // Asking for a plan forgets no station, unless we change slots.
  claim identical(@roster, old @roster)
    and identical(@leads, old @leads)
    and if @ours == old @ours {
      identical(@contacts, old @contacts)
    } else {
      @contacts.has_forgotten_all(old @contacts)
    }

  // ---- The plan itself ----

  // Activity from a clock that was ahead would start us up unattended when its slot came. One slot
  // is allowed for, since a plan can be asked for just as its slot ends.
  if @operator_seen_in is some(seen) and Int(seen) - slot > 1 { @operator_seen_in = none }

  @planned = none
  if @reason_to_hold(slot) is some(reason) { return :hold(reason) }

  @picker.end_if_silent(@roster, @oldest_remembered(slot))
  if not @is_our_slot(slot) {
    if not @can_change_slots(slot) { return :hold(:not_our_slot) }
    @change_slots()
  }

  chosen = @choose_message(slot)
    else return :hold(if @is_waiting_to_change() { :changing_slots } else { :nothing_to_say })

  hz = @choose_frequency()
    else return :hold(if @set_hz is none { :no_clear_frequency } else { :frequency_in_use })

  @last_planned_hz = hz
  @keyed_slots.add(slot)
  @planned = Planned { slot, message: chosen }
  :send(Transmission { text: chosen.text(), hz })
}

fn Sequencer.reason_to_hold(self, slot: u32) -> Hold? {
  if not @is_attended(slot) { return :no_operator }
  if @latest_slot is some(latest) and slot <= latest { return :slot_is_over }
  none
}

// Activity that's dated after the slot doesn't count, or a wrong clock could keep us on the air.
fn Sequencer.is_attended(self, slot: u32) -> Bool {
  @operator_seen_in is some(seen) and seen <= slot and slot - seen <= @settings.watchdog_slots
}
