// The operator sets our frequency.

import ./club { Club, cq }
import ../sequencer { Transmission }
import ../settings { Settings }

const in_use = "(frequency_in_use)"

fn new_club(settings: Settings = Settings {}) -> Club { Club { ..Club(settings), shows_hz: true } }

// Listens to slots 1 and 2, and then sets a frequency.
fn Club.start_on(edit self, hz: Int) {
  _ = @run_to(2)
  @sequencer.set_frequency(hz)
}

// ---- Setting and releasing ----

test "no frequency is set at first, and we send on one that is" {
  var club = new_club()
  expect club.sequencer.fixed_frequency() is none
  club.start_on(2200)
  expect club.sequencer.fixed_frequency() == 2200
  expect club.run_to(6) == ["4 {cq} at 2200", "6 {cq} at 2200"]
}

test "a contact is finished on the set frequency, though its station sends there too" {
  var club = new_club()
  club.will_hear("S59ABC K1ABC FN42", [3], hz: 2200)
  club.will_hear("S59ABC K1ABC R-03", [5], hz: 2200)
  expect club.run_to(5) == ["4 K1ABC S59ABC -10 at 1500"]
  club.sequencer.set_frequency(2200)
  expect club.run_to(7) == ["6 K1ABC S59ABC RR73 at 2200", "6 log K1ABC"]
}

test "both edges of the passband can be set, and nothing beyond them" {
  var club = new_club()
  club.start_on(300)
  expect club.run_to(4) == ["4 {cq} at 300"]
  expect club.sequencer.set_frequency(each(299, -5, 1500 - 65536, Int.min_value())) fails :too_low
  expect club.sequencer.set_frequency(each(2701, 1500 + 65536, Int.max_value())) fails :too_high
  expect club.sequencer.fixed_frequency() == 300
  expect club.run_to(6) == ["6 {cq} at 300"]
  club.sequencer.set_frequency(2700)
  expect club.run_to(8) == ["8 {cq} at 2700"]
}

test "after a release we carry on from the last transmission that was planned" {
  var club = new_club()
  club.start_on(2200)
  club.sequencer.release_frequency()
  expect club.run_to(4) == ["4 {cq} at 1500"]
  club.sequencer.set_frequency(900)
  expect club.run_to(6) == ["6 {cq} at 900"]
  club.sequencer.release_frequency()
  expect club.sequencer.fixed_frequency() is none
  expect club.run_to(8) == ["8 {cq} at 900"]
}

test "a plan that was never confirmed is carried on from too, until a signal comes near" {
  var club = new_club()
  club.will_hear("TNX BOB GL", [4], hz: 910)
  club.start_on(900)
  expect club.sequencer.plan(4) == :send(Transmission { text: cq, hz: 900 })
  club.sequencer.release_frequency()
  expect club.sequencer.plan(4) == :send(Transmission { text: cq, hz: 900 })
  club.stop_until(4)
  expect club.run_to(6) == ["6 {cq} at 1500"]
}

test "setting and releasing withdraw no plan, and count from the next one" {
  var club = new_club()
  _ = club.run_to(3)
  expect club.sequencer.plan(4) == :send(Transmission { text: cq, hz: 1500 })
  club.sequencer.set_frequency(2200)
  expect club.sequencer.sent(4) is none
  _ = club.sequencer.hear(5, [])
  expect club.sequencer.plan(6) == :send(Transmission { text: cq, hz: 2200 })
  club.sequencer.set_frequency(2300)
  expect club.sequencer.plan(6) == :send(Transmission { text: cq, hz: 2300 })
  club.sequencer.release_frequency()
  expect club.sequencer.sent(6) is none
}

test "the frequency stays set through a pick, a change of slots and the change back" {
  var club = new_club()
  club.will_hear("CQ JA VK9XX QH29", [2])
  club.will_hear("S59ABC VK9XX -15", [4])
  club.will_hear("S59ABC VK9XX RR73", [6])
  club.start_on(2200)
  club.pick("VK9XX")
  expect club.run_to(10) == [
    "3 VK9XX S59ABC JN76 at 2200",
    "5 VK9XX S59ABC R-10 at 2200",
    "6 log VK9XX",
    "7 VK9XX S59ABC 73 at 2200",
    "9 (changing_slots)",
    "10 {cq} at 2200",
  ]
  expect club.sequencer.fixed_frequency() == 2200
}

test "setting isn't activity, and the watchdog leaves the frequency set" {
  var club = new_club(Settings { watchdog_slots: 4 })
  club.start_on(2200)
  club.is_attended = false
  expect club.run_to(7) == ["4 {cq} at 2200", "6 {cq} at 2200", "7 (no_operator)"]
  club.sequencer.set_frequency(2300)
  expect club.run_to(8) == ["8 (no_operator)"]
  club.sequencer.operator_active(9)
  expect club.run_to(10) == ["10 {cq} at 2300"]
}

test "a halt leaves the frequency set, and releasing it doesn't end the halt" {
  var club = new_club()
  club.start_on(2200)
  club.sequencer.halt()
  expect club.sequencer.plan(4) == :hold(:no_operator) and club.sequencer.fixed_frequency() == 2200
  club.sequencer.release_frequency()
  expect club.sequencer.plan(4) == :hold(:no_operator)
}

// ---- A set frequency that's in use ----

test "we hold while a signal in our own slots is too near, and the reply waits" {
  var club = new_club()
  club.will_hear("TNX BOB GL", [2], hz: each(2141, 2200, 2259))
  club.will_hear("S59ABC K1ABC FN42", [3])
  club.start_on(2200)
  expect club.run_to(8) == ["4 {in_use}", "6 {in_use}", "8 K1ABC S59ABC -10 at 2200"]
}

test "a signal that's just far enough away doesn't hold us" {
  var club = new_club()
  club.will_hear("TNX BOB GL", [2], hz: each(2140, 2260))
  club.start_on(2200)
  expect club.run_to(4) == ["4 {cq} at 2200"]
}

test "a frequency that we only held on leaves no trace after its release" {
  var club = new_club()
  club.will_hear("TNX BOB GL", [2], hz: 2200)
  club.start_on(2200)
  expect club.run_to(6) == ["4 {in_use}", "6 {in_use}"]
  club.sequencer.release_frequency()
  expect club.run_to(8) == ["8 {cq} at 1500"]
}

test "after a change, only the signals in our new slots can hold us" {
  var club = new_club()
  club.will_hear("W9XX DL1AA 73", [1], hz: 2210)
  club.will_hear("CQ JA VK9XX QH29", [2, 4, 6], hz: 2200)
  club.start_on(2200)
  club.pick("VK9XX")
  expect club.run_to(7) == ["3 {in_use}", "5 {in_use}", "7 VK9XX S59ABC JN76 at 2200"]
}

test "with nothing to say, that's the reason that we hold" {
  var club = new_club(Settings { cqs_in_a_row: 0 })
  club.will_hear("TNX BOB GL", [2], hz: 2200)
  club.start_on(2200)
  expect club.run_to(4) == ["4 (nothing_to_say)"]
}

// ---- A partner's reply, while we wait to change slots ----

// VK9XX is on 2200 Hz in our slots, and that's set just when K1ABC is due its RR73.
fn club_set_on_vk(settings: Settings = Settings {}) -> Club {
  var club = new_club(settings)
  club.will_hear("CQ JA VK9XX QH29", [2, 4, 6, 8], hz: 2200)
  club.will_hear("S59ABC K1ABC FN42", [3])
  club.will_hear("S59ABC K1ABC R-03", [5])
  expect club.run_to(5) == ["4 K1ABC S59ABC -10 at 1500"]
  club.sequencer.set_frequency(2200)
  club
}

test "a partner is finished on a clear frequency, if the picked station's own is set" {
  var club = club_set_on_vk()
  club.pick("VK9XX")
  expect club.run_to(9) == [
    "6 K1ABC S59ABC RR73 at 1500",
    "6 log K1ABC",
    "8 (changing_slots)",
    "9 VK9XX S59ABC JN76 at 2200",
  ]
  expect club.sequencer.fixed_frequency() == 2200
}

test "a partner waits for the set frequency if we aren't waiting to change slots" {
  var club = club_set_on_vk()
  if each(false, true) { club.pick("K1ABC") }
  expect club.run_to(8) == ["6 {in_use}", "8 {in_use}"]
}

test "a partner waits if neither the set frequency nor any other is clear" {
  var club = new_club(Settings { lowest_hz: 1450, highest_hz: 1550 })
  club.will_hear("S59ABC K1ABC FN42", [3])
  club.will_hear("CQ JA VK9XX QH29", [6, 8], hz: 1500)
  expect club.run_to(5) == ["4 K1ABC S59ABC -10 at 1500"]
  club.stop_until(6)
  club.sequencer.set_frequency(1500)
  club.pick("VK9XX")
  expect club.run_to(8) == ["8 {in_use}"]
}

test "a partner is finished on a clear frequency while we wait to change back, too" {
  var club = new_club()
  club.will_hear("W9XX DL1AA 73", [1], hz: 2200)
  club.will_hear("CQ JA VK9XX QH29", [2])
  club.will_hear("S59ABC VK9XX -15", [4])
  _ = club.run_to(2)
  club.pick("VK9XX")
  expect club.run_to(4) == ["3 VK9XX S59ABC JN76 at 1500"]
  club.sequencer.set_frequency(2200)
  club.sequencer.cancel_pick()
  expect club.run_to(5) == ["5 VK9XX S59ABC R-10 at 1500"]
}
