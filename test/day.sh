#!/bin/sh
# Runs whole days through the built program, $PROGRAM. It runs in an empty folder.
set -eu

# graded COUNT SWINGS SECONDS prints a row whose first pendulum swings SWINGS times in SECONDS, with
# errors of up to 1 mm.
graded() {
  awk -v count="$1" -v swings="$2" -v seconds="$3" 'BEGIN {
    print "length_mm,error_mm"
    for (i = 0; i < count; i++) {
      printf "%.2f,%.1f\n", 248.405 * (seconds / (swings + i)) ^ 2, (i * 8 % 21 - 10) / 10
    }
  }'
}

expect_count() {
  found=$(grep -c -- "$2" out || true)
  [ "$found" = "$1" ] || { echo "expected '$2' on $1 lines, but got: $(cat out)"; exit 1; }
}

# After a day, the last frame has every ball back in line at the far right.
graded 15 51 60 | "$PROGRAM" - --repeat 60s --frames 1 > out
expect_count 15 'O|$'
expect_count 1 '^15 of 15 pendulums stayed within 20ms for 24:00:00'

graded 60 200 300 | "$PROGRAM" - --repeat 5m --frames 1 > out
expect_count 60 'O|$'
expect_count 1 '^60 of 60 pendulums stayed within 20ms for 24:00:00'

# Without magnets, every ball is named and ends up hanging still.
code=0
graded 15 51 60 | "$PROGRAM" - --repeat 60s --frames 1 --strength 0 > out || code=$?
[ "$code" = 1 ] || { echo "expected exit code 1, but got $code"; exit 1; }
expect_count 15 '^Pendulum .* drifted beyond tolerance at .*, and stalled at'
expect_count 15 '|           O           |$'
