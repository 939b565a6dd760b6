// Forgets the stations that have been silent for more than `forget_after_slots`.
//
// There's one cutoff, which is called `oldest` wherever it's passed, and it's used in two ways:
// - `hear` drops what's older, since no decode of an earlier slot can come after it.
// - `plan` and `pick` only leave out what's older. A late decode of an earlier slot can still come,
//   and has to find its station. So they pass `oldest` to each call that looks a station up.
//
// Each record has its own idea of silence. A contact ages from the station's last message to us in
// the other slots, a lead from its last CQ that we could answer, and the roster from its last
// standard message to anyone.
//
// A plan does two things that no late decode undoes. It ends a pick whose station has been silent
// for too long, and a change of slots drops every contact.

part of sequencer

// A station that was last heard before the slot that this returns has been silent for too long.
fn Sequencer.oldest_remembered(self, slot: u32) -> Int { Int(slot) - @settings.forget_after_slots }

// Only `hear` may call this. Its sweeps are a little faster if they are inlined there.
inline fn Sequencer.forget_silent_stations(edit self, slot: u32, is_first_pass: Bool) {
  oldest = @oldest_remembered(slot)
  @contacts.forget_before(oldest)
  @leads.forget_before(oldest)
  @picker.end_if_silent(@roster, oldest)

  // This goes through every station on the band, so it isn't done for each pass of the decoder.
  if is_first_pass { @roster.forget_before(oldest) }
}
