# Notes

## Rules that must always hold
1. Only one magnet is powered at a time.
2. A magnet is powered only while its ball is within reach, and never during its cut or while its
   ball is held.
3. When nudges compete, the pendulum with the greatest timing error gets the supply. With
   `--recover`, that's the error that remains after forgiving.
4. Every pendulum that drifts beyond the tolerance, stalls, is still held or wasn't timed is named in
   the printed report, whatever the options, and none is wrongly named. Drift is what the sensor
   measures, lag included.
5. The pattern that the controller aims for repeats exactly on time, however long the run.
6. The simulated balls move as real pendulums would under the same pulses.
7. Making a suggested string adjustment puts that pendulum, as it was released, on its beat.
8. Forgiving moves a beat only by whole swings, and takes nothing off the record. No ball has a swing
   forgiven without being named.
9. A pendulum is said to be back only if every measurement since was within tolerance, at least ten
   of its own swings have passed, and it has neither stalled nor been left held. The ten are counted
   from the exact time of the measurement, which is up to 1 ms after the time that's printed.
10. `--worst` shortens only the table, and every figure shown is what it would be without it. No
    pendulum that's left out has a greater worst drift, as printed, than one that's in the table.
11. Nudges are gentle, even as a ball all but stalls. Each is sized to change a ball's speed by at
    most 5%, so past a point a stronger magnet only makes them shorter, and can't correct a greater
    error. A sensor can't show every stretch in time, so for one pass a nudge may go over that, but it
    stays under 8% after any stretches that are accepted, and under 11% with holds too. While a
    string has shrunk by over a tenth and its swing is narrow, its nudges are kept short, in case it
    grows again unseen.
12. Once a hold, or a stretch that's been undone, is well past, a magnet can correct as much as
    before. That's eight swings after the sensor last showed a sign of it. Until then, nudges may be
    shorter.

## Other rules
- The balls are released together from the right, all the same distance along their arcs. The
  sensors have no noise, and only a stretch changes a string.
- The sensor covers the inner 90% of the magnet's reach. A ball that no longer swings clear of it
  has stalled, and is never nudged again.
- A timing error is for a turn at the far end of the swing, and is measured when the ball next reaches
  its sensor. So a last turn that isn't measured by the end of the run isn't judged.
- A turn is taken to be halfway through the lit time, which friction puts after the real turn. That
  lag isn't subtracted. It's 0.06 ms for a 300 mm string with the defaults, and at most 1/3800 of a
  period for each 1% of friction.
- "Last drift" is shown as measured, before any swings are forgiven.
- No ball is nudged on its first three passes, while the controller times it.
- A magnet can pull or push, and a nudge may be interrupted. The greatest timing error has the supply
  at every instant, and the part of a nudge that loses, or that falls in a cut, is dropped.
- Without `--recover`, a whole swing gained or lost counts in full. A ball that's more than an eighth
  of a swing off is kept swinging, but its timing is left alone, so that it can't starve the others of
  the supply.
- The controller knows of stretches and holds only by its sensor. So the first measurement after a
  hold shows half of it, and the next shows the rest.
- A stretch or a hold whose time comes while its ball is held waits for the next turn, on the other
  side.
- A string is from 10 mm to 50 m, and at least twice as long as the swing is wide, with or without its
  error and after its stretches. One that's exactly on a limit is allowed. For the sake of rounding,
  so is one that's up to a millionth of a millimeter beyond, and the limits of half and twice go by
  the sum of its stretches to nine decimal places. A count of swings is refused if no allowed string
  could keep it.
- Stretches with the same `at` are added up before the string's length is checked. Those with
  different times are checked one after another, even if they would act at the same turn. The earliest
  to break a limit is the one that's named.
- Friction is at most 5% a swing, and a run or a repeat at most a year. Times are read to the
  microsecond.
- Frames lead up to the end of the run, and any that would come before the release are left out.
- A day of 15 pendulums takes seconds at most, even with a thousand events. A row that crowds the
  supply may be slow.
- The simulation's state is integers. Floating-point lanes may hold it only so long as they're exact.
