// Chooses the frequency for a message. band.stet knows which ones are clear.

part of sequencer

// We use the frequency that's set, and hold while it's in use. With none set, the band chooses.
//
// It also chooses if the set one is in use while we're waiting to change slots. Then we send only
// to partners, and the signal in their way may be the picked station's. Holding for it would keep
// us from ever changing.
fn Sequencer.choose_frequency(self) -> u16? {
  if @set_hz is some(set) {
    if @band.our_slots.is_clear(set, @settings.spacing_hz) { return set }
    if not @is_waiting_to_change() { return none }
  }

  @band.choose(@last_planned_hz, @settings)
}
