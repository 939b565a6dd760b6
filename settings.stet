// What the operator chooses. The numbers have no ranged types, so that a bad one from C is refused
// with a reason and doesn't stop the process.

pub type Parity = even | odd

pub fn parity_of(slot: u32) -> Parity {
  if slot % 2 == 0 { :even } else { :odd }
}

pub fn Parity.opposite(self) -> Parity {
  if self is :even { :odd } else { :even }
}

// The defaults suit FT8, whose slots last 15 seconds.
pub data Settings {
  // We send in slots with these numbers, and hear our contacts in the others, unless a pick makes
  // us change. Any value but even or odd ends the process.
  sends_in: Parity = :even,
  // Nothing is sent more than this many slots after the operator's last activity.
  watchdog_slots: u32 = 24,
  // How often each message is sent to a station that doesn't answer, and how many of our slots a
  // station waits for its reply before it's overdue. At least 1.
  max_tries: u8 = 3,
  // A half-finished contact, or a pick, is dropped after this many slots of silence. At least 2.
  forget_after_slots: u32 = 20,
  // With nobody to answer, we call CQ this many times, and then listen for one of our slots to see
  // whether the frequency is still clear. With 0 we never call CQ.
  cqs_in_a_row: u8 = 4,
  // Whether we call stations that call CQ.
  answers_cqs: Bool = true,
  // The audio frequencies that we may send on, each measured at the signal's lowest tone.
  lowest_hz: u16 = 300,
  preferred_hz: u16 = 1500,
  highest_hz: u16 = 2700,
  // The least distance from another signal, which is a signal's width and a margin. At least 1.
  spacing_hz: u16 = 60,
  // A pick ends after this many confirmed transmissions to its station. At least 1.
  pick_tries: u32 = 10,
}

pub type BadSetting = call | square | max_tries | forget_after_slots | frequencies | pick_tries

pub fn Settings.check(self) fails BadSetting {
  if @max_tries == 0 { fail :max_tries }

  // An answer to our reply comes two slots after the message that we replied to.
  if @forget_after_slots < 2 { fail :forget_after_slots }
  if not @lowest_hz <= @preferred_hz <= @highest_hz or @spacing_hz == 0 { fail :frequencies }
  if @pick_tries == 0 { fail :pick_tries }
}
