// With no frequency set, we choose one that's clear of the signals that we've heard.

import ./club { Club, cq }
import ../settings { Settings }

test "a wider spacing keeps us further from a signal" {
  (settings, hz) = each((Settings { spacing_hz: 100 }, 1410), (Settings {}, 1450))
  var club = Club { ..Club(settings), shows_hz: true }
  club.will_hear("TNX BOB GL", [2], hz: 1510)
  expect club.run_to(4) == ["4 {cq} at {hz}"]
}
