// Remembers where signals were heard, and finds a clear frequency.

import ./settings { Settings }

part terms/band

// The signals in the last two slots that were listened to, out of every second slot. One isn't
// enough, since a station may fade or pause for a turn. These age by listening and not by the
// clock, because we learn nothing about our own slots while we send in them.
pub type Survey {
  // The last slot that was listened to.
  pub readonly slot: u32? = none,
  pub readonly newer: List<i32> = [],
  pub readonly older: List<i32> = [],
}

pub fn Survey.new() -> Survey { Survey {} }

pub fn Survey.begin_slot(edit self, slot: u32) {
  if @slot == slot { return }
  @slot = slot
  @older = replace(edit @newer, [])
}

pub fn Survey.add(edit self, hz: i32) { @newer.push(hz) }

pub fn Survey.is_clear(self, hz: u16, spacing: u16) -> Bool {
  claim result == @leaves_room(hz, spacing)

  is_apart(hz, @newer, spacing) and is_apart(hz, @older, spacing)
}

fn is_apart(hz: u16, signals: [i32], spacing: u16) -> Bool {
  signals.all(signal => (Int(signal) - hz).abs() >= spacing)
}

pub data Band { our_slots: Survey = Survey(), their_slots: Survey = Survey() }

pub fn Band.survey(self, is_our_slot: Bool) -> edit Survey {
  if is_our_slot { @our_slots } else { @their_slots }
}

pub fn Band.change_slots(edit self) { swap(edit @our_slots, edit @their_slots) }

// Says whether we've just listened to both of the slots before this one, which isn't ours.
pub fn Band.is_surveyed_before(self, slot: u32) -> Bool {
  @our_slots.slot is some(ours)
    and @their_slots.slot is some(theirs)
    and Int(slot) - ours == 1
    and Int(slot) - theirs == 2
}

// Only a signal in our own slots can collide with ours. So we stay put when a station answers on
// our frequency. But a new frequency avoids their slots too if it can, since a signal there draws
// answers in ours.
pub fn Band.choose(self, current: u16?, settings: Settings) -> u16? {
  claim if result is some(hz) {
    settings.lowest_hz <= hz <= settings.highest_hz
      and @our_slots.leaves_room(hz, settings.spacing_hz)
  }

  claim if result is none {
    every hz in settings.lowest_hz..=settings.highest_hz {
      not @our_slots.leaves_room(hz, settings.spacing_hz)
    }
  }

  claim if result is some(hz) { @is_best_frequency(hz, current, settings) }

  var usable = List<u16>()
  for hz in settings.lowest_hz..=settings.highest_hz {
    invariant every other: u16 {
      usable.has(other) == (other < hz and @can_use(other, settings))
    }

    if @our_slots.is_clear(hz, settings.spacing_hz) { usable.push(hz) }
  }

  if current is some(hz) and usable.has(hz) { return hz }
  usable.min_by(
    hz => (
      not @their_slots.is_clear(hz, settings.spacing_hz),
      (Int(hz) - settings.preferred_hz).abs(),
    )
  )
}
