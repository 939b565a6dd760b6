// The terms that claims use to speak of band.stet. They deliberately call none of its code.

part of band

pub spec fn Survey.leaves_room(self, hz: Int, spacing: Int) -> Bool {
  every signal in @newer + @older { signal <= hz - spacing or hz + spacing <= signal }
}

// The signals have been added. Older ones only age if we listened to a slot that's new.
pub spec fn Survey.has_taken_in(self, before: Survey, signals: [i32], listened_to: u32?) -> Bool {
  if listened_to is none or listened_to == before.slot {
    @slot == before.slot and @newer == before.newer + signals and @older == before.older
  } else {
    @slot == listened_to and @newer == signals and @older == before.newer
  }
}

// We stay where we are if we can. Otherwise we take a frequency that's clear in the other slots too
// if there is one, and then the one that's nearest to the preferred frequency.
pub spec fn Band.is_best_frequency(self, hz: u16, current: u16?, settings: Settings) -> Bool {
  if current is some(kept) and @can_use(kept, settings) { return hz == kept }

  every other: u16 {
    not (@can_use(other, settings) and @is_better(other, hz, settings))
  }
}

spec fn Band.is_better(self, a: Int, b: Int, settings: Settings) -> Bool {
  is_a_free = @their_slots.leaves_room(a, settings.spacing_hz)
  if is_a_free != @their_slots.leaves_room(b, settings.spacing_hz) { return is_a_free }
  (a - settings.preferred_hz).abs() < (b - settings.preferred_hz).abs()
}

spec fn Band.can_use(self, hz: u16, settings: Settings) -> Bool {
  settings.lowest_hz <= hz <= settings.highest_hz
    and @our_slots.leaves_room(hz, settings.spacing_hz)
}
