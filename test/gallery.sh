#!/bin/sh
# Runs a day of 15 pendulums with a thousand events through $PROGRAM. It runs in an empty folder.
set -eu

awk 'BEGIN {
  print "length_mm,error_mm"
  for (i = 0; i < 15; i++) printf "%.2f,%.1f\n", 894259 / (51 + i) ^ 2, (i * 8 % 21 - 10) / 10
}' > row.csv

# They come 85 seconds apart, last first, and each stretch is undone by the next.
awk 'BEGIN {
  print "at,what,pendulum,amount"
  for (i = 1000; i > 0; i--) {
    who = int(i / 4) % 16
    if (who == 0) who = "all"
    if (i % 4 == 0) printf "%ds,hold,%s,%dms\n", 85 * i, who, 100 + i * 37 % 3000
    if (i % 4 == 1) printf "%ds,stretch,%s,5\n", 85 * i, who
    if (i % 4 == 2) printf "%ds,stretch,%s,-5\n", 85 * i, who
    if (i % 4 == 3) printf "%ds,cut,%s,%ds\n", 85 * i, who, 1 + i % 60
  }
}' > day.csv

start=$(date +%s%N)
code=0
"$PROGRAM" row.csv --repeat 60s --frames 1 --events day.csv --recover > out || code=$?
took=$((($(date +%s%N) - start) / 1000000))
echo "a day with a thousand events: $took ms"

# Every ball was named, came back, and ends the day in line at the far right.
[ "$code" = 1 ] && [ "$(grep -c 'has been back since' out)" = 15 ] &&
  [ "$(grep -c 'O|$' out)" = 15 ] || { echo "exit code $code: $(cat out)"; exit 1; }
[ "$took" -lt 10000 ] || { echo "that's too slow"; exit 1; }
