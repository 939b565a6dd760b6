// Follows the slots as they pass, and changes which are ours for a pick, and back after it.

part of sequencer

fn Sequencer.advance_to(edit self, slot: u32) fails Refusal {
  if @latest_slot is some(latest) and slot < latest { fail :out_of_order }
  @latest_slot = slot
}

fn Sequencer.is_our_slot(self, slot: u32) -> Bool { parity_of(slot) == @ours }

fn Sequencer.is_waiting_to_change(self) -> Bool {
  (@slots_for_pick() else @settings.sends_in) != @ours
}

fn Sequencer.slots_for_pick(self) -> Parity? { @roster.listens_in(try @picker.picked) }

// Having listened to both slots, we know who is in the new ones, and didn't send in the last.
fn Sequencer.can_change_slots(self, slot: u32) -> Bool {
  @is_waiting_to_change()
    and @band.is_surveyed_before(slot)
    and @contacts.partners(slot, @oldest_remembered(slot)).is_empty()
}

// The stations that we were working send in our new slots, so they can no longer hear us.
fn Sequencer.change_slots(edit self) {
  proved require @planned is none and (@sent_in is none or @sent_in != @latest_slot)

  @ours = @ours.opposite()
  @band.change_slots()
  @contacts.forget_all()
}
