#!/bin/sh
# Builds the library for C, and runs the C tests and the small caller against it.
set -eu

stet build --lib c sequencer.stet -o dist/c
for program in test replay; do
  cc -O2 -Wall -Wextra -Werror -iquote dist/c "hosts/c/$program.c" dist/c/libsequencer.a -pthread -o "dist/$program"
done

dist/test
for recording in evening pick; do
  dist/replay S59ABC JN76 < "hosts/c/$recording.txt" > "dist/$recording.out"
  diff "hosts/c/$recording.expected" "dist/$recording.out"
done

# The caller fails if it can't write its log, or can't read the recording.
expect_failure() {
  status=0
  dist/replay S59ABC JN76 2> dist/replay.err || status=$?
  [ "$status" = 1 ] && grep -q "$1" dist/replay.err || { echo "replay didn't say: $1" >&2; exit 1; }
}
expect_failure "couldn't write" < hosts/c/evening.txt >&-
expect_failure "couldn't read" < hosts/c
