// Forgets the stations that have been silent for too long.

part of sequencer

// A station that was last heard before the slot that this returns has been silent for too long.
fn Sequencer.oldest_remembered(self, slot: u32) -> Int { Int(slot) - @settings.forget_after_slots }

// Only `hear` may call this. When a plan is asked for, decodes of earlier slots can still come.
fn Sequencer.forget_silent_stations(edit self, slot: u32) {
  oldest = @oldest_remembered(slot)
  @contacts.forget_before(oldest)
  @leads.forget_before(oldest)
  @picker.end_if_silent(@roster, oldest)
}
