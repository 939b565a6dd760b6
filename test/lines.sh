#!/bin/sh
# Damages good lines of a recording at each byte, and checks that the small caller reads each one
# as it's written, or refuses it. What a line says is worked out here, by splitting it into words.
set -eu

dir=dist/lines
stet build --lib c sequencer.stet -o $dir
cc -O2 -iquote $dir hosts/c/replay.c $dir/libsequencer.a -pthread -o $dir/replay

# In these lines, ~ stands for a carriage return and @ for a zero byte.
awk -v cases=$dir/cases -v expected=$dir/expected '
  function fits(word, low, high) {
    return word ~ /^[-+]?[0-9]+$/ && low <= word + 0 && word + 0 <= high
  }

  # A line that is not a decode is only damaged with ~ and @, and prints nothing if it is read.
  function answer(line, is_decode,   words) {
    sub(/~$/, "", line)
    if (line ~ /[~@]/) return "exit 1\n"
    if (!is_decode) return ""

    split(line, words)
    if (!fits(words[1], 0, 2 ^ 32 - 1) || !fits(words[2], -2 ^ 31, 2 ^ 31 - 1) ||
        !fits(words[3], -2 ^ 31, 2 ^ 31 - 1)) return "exit 1\n"
    sub(/^[ \t]*[^ \t]+[ \t]+[^ \t]+[ \t]+[^ \t]+[ \t]*/, "", line)
    return sprintf("%3.0f RX  %4.0f Hz  %s\n", words[1] + 0, words[3] + 0, line)
  }

  function try(line, is_decode,   escaped) {
    escaped = line
    gsub(/~/, "\\r", escaped)
    gsub(/@/, "\\0000", escaped)
    printf "%s\n%s\\n\n", escaped, escaped > cases
    printf "%s\n%s", escaped, answer(line, is_decode) > expected
    printf "%s\\n\n%s", escaped, answer(line, is_decode) > expected
  }

  {
    is_decode = $2 ~ /[0-9]/
    bytes = is_decode ? "~@ \t09.-+x" : "~@"
    for (at = 1; at <= length($0) + 1; at++) {
      for (i = 1; i <= length(bytes); i++) {
        start = substr($0, 1, at - 1) substr(bytes, i, 1)
        try(start substr($0, at), is_decode)
        if (is_decode) try(start substr($0, at + 1), is_decode)
      }
    }
  }
' <<'LINES'
1 -10 700 9A1A K1A
1 5 1500~
4294967295 -2147483648 2147483647 CQ
4294967296 -2147483649 2147483648
1 0 -2147483648
1 0 2147483648
1 2147483648 1
1 operator
1 pick
1 frequency 2200~
1
# a comment
LINES

while IFS= read -r line; do
  printf '%s\n' "$line"
  printf '%b' "$line" | $dir/replay S59ABC JN76 2> /dev/null || echo "exit $?"
done < $dir/cases > $dir/actual
diff -U1 $dir/expected $dir/actual
