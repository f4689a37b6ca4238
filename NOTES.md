# Notes

## Open questions about the spec
- **Which pattern is wanted?** The spec gives lengths and a repeat time, but no counts of swings.
  Each pendulum gets the whole number of swings per repeat that is nearest to what its designed
  length gives by the textbook formula, 2π√(L/g). The sculptor can state the count instead.
- **Can a magnet push?** One that only pulls toward the middle can hurry a ball but never delay it,
  so a string that is too short could not be corrected. Here a magnet can pull or push.
- **May a nudge be interrupted?** Yes. The greatest timing error has the supply at every instant,
  and the part of a nudge that loses is dropped.
- **How far is "within reach", and what is the tolerance?** The spec gives no numbers, so both are
  options.
- **Should the controller allow for its sensor's lag?** A turn is taken to be halfway through the
  lit time, and friction puts that after the real turn, as it would for a real sensor. So a ball that
  reads as on time is a little early: by 0.06 ms for a 300 mm string with the defaults, and at most
  by 1/3800 of its period for each 1% of friction. That's 1.4 ms for 300 mm at `--friction 5`, and
  18 ms for 50 m. A tolerance that small could name a pendulum wrongly, or miss one. The lag could be
  subtracted, if the controller may trust the friction that it's told.
- **Does a run's very last turn count?** Only if the ball is back over its sensor by the end, so the
  line-up that ends a run of whole repeats isn't judged. A ball that's first beyond the tolerance
  there isn't named. The run could go on for another half swing to measure it.
- **How long a row has to be quick?** The spec gives no size. A row that crowds the supply is
  slow: a day can take a minute for 200 pendulums, and two for 1,000.

## Rules that must always hold
1. Only one magnet is powered at a time.
2. A magnet is powered only while its ball is within reach.
3. When nudges compete, the pendulum with the greatest timing error gets the supply.
4. Every pendulum that drifts beyond the tolerance is named, and none is wrongly said to have.
5. The pattern that the controller aims for repeats exactly on time, however long the run.
6. The simulated balls move as real pendulums would under the same pulses.
7. Making a suggested string adjustment puts that pendulum on its beat.

## Other rules
- A timing error is how late or early a ball turns at the far end of its swing. It's measured when
  the ball next reaches its sensor, and a whole swing gained or lost counts in full.
- When timing errors tie, the pendulum that comes first in the row gets the supply.
- No ball is nudged on its first three passes, while the controller times it.
- A ball that's more than an eighth of a swing off is kept swinging, but its timing is left alone,
  so that it can't starve the others of the supply.
- No nudge changes a ball's speed by much more than 5%. So past a point, a stronger magnet only
  makes the nudges shorter, and can't correct a greater error.
- The sensor covers the inner 90% of the magnet's reach. A ball that no longer swings clear of it
  has stalled, and is never nudged again.
- The balls are released together from the right, all the same distance along their arcs. The
  sensors have no noise, and the strings don't change during a run.
- A pendulum is also named if it stalls, or if the run ends before it has been timed.
- The model's ranges are enforced: a string is from 10 mm to 50 m, and at least twice as long as the
  swing is wide. Friction is at most 5% a swing, and a run or a repeat at most a year. A count of
  swings is refused if no such string could keep it.
- Frames lead up to the end of the run, and any that would come before the release are left out.
