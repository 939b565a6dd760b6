#!/bin/sh
# Checks that each call that edits a sequencer has the claims that all of them must keep, so that a
# call that's added later is covered too. `stet prove` then has to prove them.
set -eu

stet build --lib c sequencer.stet -o dist/header
awk '
  /^$/ { claims = "" }
  /^\/\/ - `/ { claims = claims $0 }
  /^\/\/ - `every (pub )?method/ {
    print "The header of a release would call this not proved: " $0
    has_failed = 1
  }
  /^static inline .* sequencer_Sequencer_[a-z0-9_]*\(sequencer_Sequencer \*self.*;$/ {
    calls++
    activity = "== old @operator_seen_in"
    if (/_operator_active\(/) activity = "== slot"
    if (/_halt\(/) activity = "is none"
    if (/_plan\(/) activity = "== (old self).activity_up_to(slot + 1)"
    wanted = "`@continues(old self) and @operator_seen_in " activity "`"
    if (!index(claims, wanted)) {
      print "This has to claim " wanted ": " $0
      has_failed = 1
    }
  }
  END {
    if (calls < 10) print "Only " calls + 0 " calls were found in the header."
    exit has_failed || calls < 10
  }
' dist/header/sequencer.h
