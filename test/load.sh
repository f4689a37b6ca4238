#!/bin/sh
# Runs the load that the program is tuned for through $PROGRAM, and prints how long each row takes.
# The checksums are of what it printed when it ran one step at a time. The two longer rows are
# chaotic, so a nanosecond's difference anywhere in the day would change their last drifts.
set -eu

# check COUNT SWINGS SECONDS RUN CHECKSUM runs a graded row whose first pendulum swings SWINGS times
# in SECONDS, with errors of up to 1 mm.
check() {
  awk -v count="$1" -v swings="$2" -v seconds="$3" 'BEGIN {
    print "length_mm,error_mm"
    for (i = 0; i < count; i++) {
      printf "%.2f,%.1f\n", 248.405 * (seconds / (swings + i)) ^ 2, (i * 8 % 21 - 10) / 10
    }
  }' > row.csv
  start=$(date +%s%N)
  "$PROGRAM" row.csv --repeat "$3s" --run "$4" > out
  echo "$1 pendulums for $4: $((($(date +%s%N) - start) / 1000000)) ms"
  [ "$(cksum < out)" = "$5" ] || { echo "the output has changed: $(cat out)"; exit 1; }
}

check 60 200 300 24h '970491501 14004'
check 200 600 1200 24h '3709463699 46580'
check 15 51 60 720h '158423243 3738'
