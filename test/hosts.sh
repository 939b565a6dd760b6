#!/bin/sh
# Builds the library for C, and runs the C tests and the small caller against it.
set -eu

stet build --lib c sequencer.stet -o dist/c
for program in test replay; do
  cc -O2 -Wall -Wextra -Werror -iquote dist/c "hosts/c/$program.c" dist/c/libsequencer.a -pthread -o "dist/$program"
done

dist/test
dist/replay S59ABC JN76 < hosts/c/evening.txt > dist/evening.out
diff hosts/c/evening.expected dist/evening.out
