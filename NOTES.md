# Notes

## Rules that must always hold
1. Only one magnet is powered at a time.
2. A magnet is powered only while its ball is within reach.
3. When nudges compete, the pendulum with the greatest timing error gets the supply. With
   `--recover`, that's the error that remains after forgiving.
4. Every pendulum that drifts beyond the tolerance, stalls, is still held or wasn't timed is named in
   the printed report, whatever the options, and none is wrongly named. Drift is what the sensor
   measures, lag included.
5. The pattern that the controller aims for repeats exactly on time, however long the run.
6. The simulated balls move as real pendulums would under the same pulses.
7. Making a suggested string adjustment puts that pendulum, as it was released, on its beat.
8. No magnet is powered during its cut, or while its ball is held.
9. Forgiving moves a beat only by whole swings, and takes nothing off the record. No ball has a swing
   forgiven without being named.
10. A pendulum is said to be back only if every measurement since was within tolerance, at least ten
    of its own swings have passed, and it has neither stalled nor been left held.
11. No pendulum that's left out of the table has a greater worst drift, as printed, than one that's
    in it.
12. `--worst` changes nothing in the run. Every figure shown is what it would be without it.
13. Nudges are gentle, even as a ball all but stalls. Each is sized to change a ball's speed by at
    most 5%. A sensor can't show every stretch in time, so for one pass a nudge may go over that, but
    it stays under 8% after any stretches that are accepted, and under 11% with holds too.
14. Once a hold, or a stretch that's been undone, is well past, a magnet can correct as much as before.

## Other rules
- Unless its count is given, a pendulum gets the whole number of swings per repeat that is nearest
  to what its designed length gives by the textbook formula, 2π√(L/g).
- A magnet can pull or push. How far it reaches is an option, and so is the tolerance.
- A timing error is how late or early a ball turns at the far end of its swing. It's measured when
  the ball next reaches its sensor. Without `--recover`, a whole swing gained or lost counts in full.
- A turn is taken to be halfway through the lit time, which friction puts after the real turn. That
  lag isn't subtracted. It's 0.06 ms for a 300 mm string with the defaults, and at most 1/3800 of a
  period for each 1% of friction.
- "Last drift" is shown as measured, before any swings are forgiven.
- The ten swings that it takes to be back are counted from the exact time of the measurement, which is
  up to 1 ms after the time that's printed.
- A last turn that isn't measured by the end of the run isn't judged.
- A nudge may be interrupted. The greatest timing error has the supply at every instant, and the
  part of a nudge that loses, or that falls in a cut, is dropped.
- When timing errors tie, the pendulum that comes first in the row gets the supply.
- No ball is nudged on its first three passes, while the controller times it.
- Without `--recover`, a ball that's more than an eighth of a swing off is kept swinging, but its
  timing is left alone, so that it can't starve the others of the supply.
- Since nudges are gentle, past a point a stronger magnet only makes them shorter, and can't correct a
  greater error.
- A hold or an undone stretch is well past eight swings after the sensor last showed a sign of it. Until
  then, nudges may be shorter. A ball near its magnet's limit may still take hours to work off its error.
- The sensor covers the inner 90% of the magnet's reach. A ball that no longer swings clear of it
  has stalled, and is never nudged again.
- The balls are released together from the right, all the same distance along their arcs. The
  sensors have no noise, and only a stretch changes a string.
- The controller knows of stretches and holds only by its sensor. So the first measurement after a
  hold shows half of it, and the next shows the rest. It keeps a swing's width whatever becomes of the
  string.
- While a string has shrunk by over a tenth and its swing is narrow, its nudges are kept short, in
  case it grows again unseen.
- An event whose time comes while its ball is held waits for the next turn, on the other side. A cut
  waits for no turn.
- The limits of half and twice go by the sum of a string's stretches to nine decimal places. The
  earliest stretch to break them or the allowed lengths is the one that's named.
- Stretches with the same `at` are added up before the string's length is checked. Those with
  different times are checked one after another, even if they would act at the same turn.
- The model's ranges are enforced: a string is from 10 mm to 50 m, and at least twice as long as the
  swing is wide. Friction is at most 5% a swing, and a run or a repeat at most a year. A count of
  swings is refused if no such string could keep it, even the default count of an allowed length.
  Times are read to the microsecond.
- A string that's exactly on a limit of length is allowed, with its error and after its stretches. For
  the sake of rounding, so is one that's up to a millionth of a millimeter beyond.
- `--worst N` lists the N greatest worst drifts as they're printed, greatest first, and in a tie the
  earlier in the row. It shortens only the table. The lines that name pendulums go in the table's
  order, and then in the row's.
- Frames lead up to the end of the run, and any that would come before the release are left out.
- A day of 15 pendulums takes seconds at most, even with a thousand events. A row that crowds the
  supply may be slow, and a gallery run may be slower than a calm one.
- The state is integers. Floating-point lanes may hold it, so long as they're exact.
