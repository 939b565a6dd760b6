#!/bin/sh
# Builds the library for C, and runs the C tests and the small caller against it.
set -eu

stet build --lib c sequencer.stet -o dist/c
for program in test replay; do
  cc -O2 -Wall -Wextra -Werror -iquote dist/c "hosts/c/$program.c" dist/c/libsequencer.a -pthread -o "dist/$program"
done

dist/test
for recording in evening pick frequency; do
  dist/replay S59ABC JN76 < "hosts/c/$recording.txt" > "dist/$recording.out"
  diff "hosts/c/$recording.expected" "dist/$recording.out"
done

# The examples in README.md print just what it shows.
awk '/^dist\/replay /, /^END$/' README.md > dist/readme.sh
awk '/^```/ { is_output = /text/; next } is_output' README.md > dist/readme.expected
[ -s dist/readme.expected ]
sh -e dist/readme.sh > dist/readme.out
diff dist/readme.expected dist/readme.out

# The caller fails if it can't write its log, or can't read the recording.
expect_failure() {
  status=0
  dist/replay S59ABC JN76 2> dist/replay.err || status=$?
  [ "$status" = 1 ] && grep -q "$1" dist/replay.err || { echo "replay didn't say: $1" >&2; exit 1; }
}
expect_failure "couldn't write" < hosts/c/evening.txt >&-
expect_failure "couldn't read" < hosts/c

# Takes what the caller should say, and then its arguments. It has to print nothing else.
expect_silent_failure() {
  reason=$1
  shift
  status=0
  dist/replay "$@" > dist/replay.out 2> dist/replay.err || status=$?
  [ "$status" = 1 ] && [ ! -s dist/replay.out ] && grep -q "$reason" dist/replay.err ||
    { echo "replay didn't just say: $reason" >&2; exit 1; }
}
printf '3 operator\n2 operator\n' | expect_silent_failure "bad slot" S59ABC JN76
expect_silent_failure "bad call sign or square" CLUB JN76 < /dev/null
expect_silent_failure "usage: replay CALL SQUARE" S59ABC < /dev/null

# A line can have 254 bytes before its newline, even if it's a comment.
printf '#%0253d\n' 0 | dist/replay S59ABC JN76
printf '#%0254d\n' 0 | expect_silent_failure "a line is too long" S59ABC JN76

# Only a whole number can follow `frequency`.
for rest in ' ' ' -' ' abc' ' 2200x' ' 2200.5' ' 2200 ' '  2200' ' 2200 2300' ' 0x898' ' --5' 2200; do
  echo "1 frequency$rest" | expect_failure "bad line"
done

# It's refused however far out of range it is, though any other line has a limit on its length.
zeros=$(printf '%0100000d' 0)
for number in 4294968796 18446744073709553116 "1$zeros"; do
  printf '1 frequency %s\n' "${zeros}900" "$number" "-$number" > dist/far.txt
  echo 2 >> dist/far.txt
  dist/replay S59ABC JN76 < dist/far.txt > dist/far.out
  printf '%s\n' "  1 frequency $number refused: too high" "  1 frequency -$number refused: too low" \
    "  2 TX   900 Hz  CQ S59ABC JN76" | cmp - dist/far.out
done
echo "1 pick K$zeros" | expect_failure "too long"

# A line that isn't well formed is refused, and isn't read in part.
for line in '1 -10 700.5 S59ABC K1ABC FN42\n' '1 -10 9A1AA K1ABC FN42\n' \
  '1 -10 12345678901 S59ABC K1ABC FN42\n' '1 frequency 2200\rjunk\n' '3 frequency 2200\0junk'; do
  printf "1 operator\n$line" | expect_failure "bad line"
done

# A line may end in CR LF, a decode may have no text, and a strength may take all of 32 bits.
printf '%s\r\n' '1 operator' '1 -10 700 S59ABC K1ABC FN42' '1 -10 1500' \
  '3 2147483647 700 S59ABC K2ABC -01' '5 -2147483648 700 S59ABC K3ABC -01' 6 > dist/whole.txt
dist/replay S59ABC JN76 < dist/whole.txt > dist/whole.out
printf '%s\n' '  1 RX   700 Hz  S59ABC K1ABC FN42' '  1 RX  1500 Hz  ' \
  '  2 TX  1440 Hz  K1ABC S59ABC -10' \
  '  3 RX   700 Hz  S59ABC K2ABC -01' '  4 TX  1440 Hz  K2ABC S59ABC R+49' \
  '  5 RX   700 Hz  S59ABC K3ABC -01' '  6 TX  1440 Hz  K3ABC S59ABC R-30' | diff - dist/whole.out
