# Endless Pendulum Wave

Simulates a row of pendulums whose traveling waves never fade. Each has a light sensor and a small
magnet under it, and the magnets share one pulse supply. You give it the strings' lengths, their
errors and a repeat time. It draws the wave, reports each pendulum's drift, suggests how to adjust
each string, and names any pendulum that lost its place. A day of 15 pendulums takes about 0.1 s.

## Running it
Build it with `stet build`, and then:

    tmp/main examples/classic.csv --repeat 60s --frames 3

```text
   | 23:59:56              | 23:59:58              | 24:00:00              |
 1 |  O        .           |        O  .           |           .          O|
 2 |O          .           |          O.           |           .          O|
 3 |O          .           |           .O          |           .          O|
 4 |  O        .           |           .  O        |           .          O|
 5 |     O     .           |           .     O     |           .          O|
 6 |          O.           |           .      O    |           .          O|
 7 |           .  O        |           .        O  |           .          O|
 8 |           .      O    |           .         O |           .          O|
 9 |           .         O |           .          O|           .          O|
10 |           .          O|           .          O|           .          O|
11 |           .         O |           .          O|           .          O|
12 |           .      O    |           .         O |           .          O|
13 |           .  O        |           .        O  |           .          O|
14 |          O.           |           .      O    |           .          O|
15 |     O     .           |           .    O      |           .          O|

 #    length  swings  worst drift  last drift  magnet on  string
 1  343.8 mm      51       4.4 ms     -0.1 ms       0.7%  shorten 1.70 mm
 2  330.7 mm      52       0.4 ms     -0.1 ms       0.1%  lengthen 0.17 mm
 3  318.4 mm      53       3.6 ms     -0.2 ms       0.6%  shorten 1.33 mm
...

15 of 15 pendulums stayed within 20ms for 24:00:00.
The supply was on for 14.0% of that time.
```

Frames look down on the row, with a line for each ball. A ball is `O`, or `@` while its magnet is on.
Drift is how late a ball is, so early is negative. Adjustments are for the strings as they really
hang at release, and allow for a wide swing being slower than the textbook says.

To watch the first waves form, or to see what happens without magnets:

    tmp/main examples/classic.csv --repeat 60s --run 8s --every 1s --frames 9
    tmp/main examples/classic.csv --repeat 60s --run 2m --strength 0

The file is CSV, or `-` for standard input, with a row for each pendulum:

| Column | Meaning |
|-|-|
| `length_mm` | The length as designed |
| `error_mm` | How much longer the string really is, or shorter if negative |
| `swings` | Optional: swings per repeat. By default, the whole number nearest to what the length gives |

`--help` lists the options for the run's length, the tolerance, the swing, friction and the magnets.
The exit code is 0 if the pattern held, 1 if a pendulum was named, 2 for bad input, and 3 if the
output couldn't be written.

## Just the worst few
`--worst N` cuts the table down to the N pendulums with the greatest worst drift, greatest first:

    tmp/main examples/classic.csv --repeat 60s --frames 0 --worst 3

It goes by the worst drift as it's printed, and a tie goes to the earlier in the row. Every pendulum
that failed is still named, even one that stalled with too little drift to be listed. The lines of
those in the table come first, in its order, and then the others' in the row's order. The frames, the
last two lines and the exit code are for the whole row.

## A day in the gallery
`--events FILE` disturbs the row, and `--recover` has the pattern mend itself:

    tmp/main examples/classic.csv --repeat 60s --events examples/gallery.csv --recover

The file is CSV with the columns `at`, `what`, `pendulum` and `amount`, and its rows may be in any
order. `at` is a time such as `10m`, and `pendulum` is a number or `all`.

| `what` | Meaning |
|-|-|
| `stretch` | The string grows by `amount` percent of its real length at release, or shrinks if that's negative. The swing keeps its width |
| `hold` | The ball is held still for the time `amount`, and then let go |
| `cut` | The magnet has no power from `at` for the time `amount`. Its sensor still works |

Stretches and holds add up, and act at the ball's first turn at or after `at`, but never before its
fourth. A stalled ball ignores them. A bad row is refused with its line, even if it's after the run.

**Stretches may never take a string below half, or above twice, its real length at release.** So in
order of time, their sum stays from -50 to 100, both included. They may not take it outside the
allowed lengths either.

With `--recover`, each timing error goes on record in full. If it's over half a swing, the nearest
whole number of swings is then forgiven for good, and nudges compete by what remains. A ball is
steered back however far off it is, with one exception:

**If a ball is over an eighth of a swing off and its error has just grown, it's only kept swinging.
It's steered again as soon as one of its half swings is nearer to its beat's than the magnet can
correct in one pass.** The controller's idea of that is 10% or 20% hopeful, so it does keep trying
with a ball that's only just beyond its magnet.

**With `--recover`, `--tolerance` may be at most half the shortest swing in the row,** where a swing is
the repeat divided by a pendulum's count. That's 461.538ms for the classic row. More is refused, since
forgiving could keep a hopeless ball within it. Without `--recover`, there's no such limit.

A ball that hasn't reached its sensor since a hold began is named as still held. With either option,
each pendulum that drifted, stalled or was still held gets a second line:

```text
Pendulum 8 drifted beyond tolerance at 0:10:02.249.
Pendulum 8 was out for 0:00:44.983 in all, and has been back since 0:10:45.165.
```

Each spell out runs from the last measurement within tolerance, or the release, to the next one, or
the run's end. A pendulum that came back is still named, with exit code 1.

**To be back, a pendulum has to have come back at least ten of its own swings before the run's end.**
With less, it may only be passing its beat, so its line ends `and it's too soon to say if it's back.`
Its time out is the same either way.

## How it works
The controller sees only when each sensor goes dark and lit. It times one free swing, and then plans
two nudges for each pass, one on the way in and one on the way out. Their sum corrects the timing, in
a phase-locked loop, and their difference makes up for friction. With the defaults, the magnets can
correct about 1% of a period, which is 5 mm on a 300 mm string. A shorter reach corrects less.

The simulation's state is integer nanoseconds and fixed point, and it has two ways to move on:
- A **step** jumps to the next pulse, or to the next change in a sensor. This defines what the simulation does. Start reading at
  src/rig.stet.
- A **sprint** runs sixteen pendulums side by side with vector instructions, about half a swing at a
  time, and ends in exactly the state that steps would. It holds the same integers in floating-point
  lanes, and checks their rounding. Anything unusual, such as a stall or a swamped supply, is left
  to steps. See src/sprint.stet.

A row that keeps its pattern with supply to spare spends nearly all of a long run in sprints. With
`--events` or `--recover`, a run goes by steps alone.

## Speed
These are the graded rows that test/load.sh runs. Each needs about 1 MB of memory.

| Pendulums | Run | With AVX-512 | With AVX2 | By steps alone |
|-|-|-|-|-|
| 60 | A day | 0.6 s | 0.9 s | 3.6 s |
| 200 | A day | 1.5 s | 2.1 s | 19 s |
| 15 | 30 days | 3.7 s | 7.7 s | 14 s |

A day of 15 pendulums with a thousand events takes 0.7 s, in test/gallery.sh.

## What's proved, and what's tested
The proofs are about the simulation. Reading your files and options, the printing and the exit code
are only tested. So is how well the magnets keep a ball on its beat.

Proved of the supply, in steps and in sprints (the claims are on `Rig.step` and `Sprint.run_window`):
- Only one magnet is powered at a time.
- A magnet is powered only while the simulation has its ball over its sensor. That the ball is then
  within reach is proved only in part, as said below.
- When nudges compete, the greatest measured timing error gets the supply, and a tie goes to the first
  in the row. With `--recover`, that's the error that remains after forgiving.
- The supply is never idle during a scheduled nudge. The scheduling is only tested.
- Every timing error that's measured goes on record, in full.

For a sprint, those proofs take its times and timing errors as given. The floating-point arithmetic
that works them out, moves the balls, and hands over between steps and sprints is only tested.

Proved for every run:
- Nothing comes off the record. A worst drift never shrinks, and going beyond tolerance or stalling is
  never forgotten. The tolerance and the pace of each beat never change.
- A run never stops short of its end. That it finishes at all is only tested.
- A pendulum counts as failed exactly when its record shows that it went beyond tolerance, stalled,
  was never timed, or is still held. Telling whether it's still held is only tested.
- The text that follows the table names every pendulum that failed, whichever ones the table lists.
  What its lines say, their order, and that they name no other are only tested.
- `--worst N` picks N different pendulums, or all of a shorter row, greatest worst drift first, and in
  a tie the earlier. None that's left out has a greater worst drift than one that's picked. It goes by
  the drift as rounded for printing, and that rounding is only tested.
- Each pendulum's beat keeps its count of swings, and ends exactly on every repeat, however long the
  run. Working out the count from a length is only tested.
- The magnet reaches at least a tenth farther than the sensor.

Proved for runs with `--events` or `--recover`, which go by steps alone:
- No magnet is powered during any of its cuts, or competes for the supply then. That it still gets the
  rest of its nudges is only tested.
- No magnet is powered while its ball is held, and no hold or stretch acts before the fourth turn.
  That each one does act, on the right ball, at the right turn and by the right amount, is only tested.
- A beat moves only by whole swings, only with `--recover`, and only for an error of over half a
  swing. At most half a swing then remains, and the record keeps the error as it was measured. That
  isn't always all the time lost: with `--recover`, a long hold shows as about half its length.
- No ball has a swing forgiven without going on record as beyond tolerance, and so being named.
- A pendulum counts as back only from a measurement within tolerance, if all since were too, and it
  has neither stalled nor been left held. That measurement also has to be at least ten of its swings
  before the run's end, or else it counts as too soon to say. The time that it was out is only tested.

Proved for steps but not for sprints, where a long calm run spends nearly all its time:
- A timing error is how late the ball turned, against its own beat. A turn is taken to be the middle
  of its time away from its sensor, and that a real ball turns then is only tested.
- No turn is skipped, no stall goes unrecorded, and only a measured error raises a worst drift.
- A ball over its sensor is within its magnet's reach until it's nudged, and again on its way out
  afterward. That it's within reach during a nudge, or on its way in after one, is only tested. So is
  the effect of friction during the pass, which the proof leaves out.

Checked at run time, as each sprint ends:
- Time hasn't gone back, no ball is past the end of the run, and the magnets' time on adds up to no
  more than the time that passed.
- No pendulum went beyond tolerance for the first time, since only a step notes when that happens.
- Each pendulum's last timing error is on record, none of its turns was skipped, and any nudge that's
  still scheduled is for its present pass. If it's over its sensor, that error is worked out again.

Overflow and indexes are checked at run time too, and so is the limit on friction that the proof of
reach relies on.

Only tested:
- A sprint ends exactly where steps would, and gives the very same pulses. The two are compared on
  fixed and generated rows, and test/load.sh checks three long runs against what steps printed.
- The balls move as real ones would, and are within reach at both ends of every pulse. The pulses of
  steps and of sprints are replayed through Newton's law.
- A sensor changes as Newton's ball crosses its edge, and a measured timing error is that ball's,
  plus the lag that friction gives a real sensor. That's 0.06 ms with the defaults. NOTES.md has more.
- The controller locks on and keeps the swing's width, for a whole day.
- A hopeless pendulum doesn't drag its neighbors along, with or without `--recover`. That holds in the
  tested rows, but not in all: see REVIEWS.md.
- Stretched and held balls move as Newton's do. The controller keeps their width.
- No stretch that's accepted makes a nudge violent, even as a ball all but stalls. Nudges are sized to
  change a ball's speed by 5%. They stay under 8% after stretches, and under 11% with holds as well.
- Once a hold or an undone stretch is well past, a magnet corrects as much as before. That's tried on
  strings with the greatest error that their magnets can manage.
- `--recover` brings balls back, and leaves a hopeless one alone. REVIEWS.md has a ball that it first
  lets slip a whole swing, though its magnet could have brought it straight back.
- A suggested adjustment gives Newton's ball the right period, to 1 part in 10,000, before it's
  rounded to 0.01 mm.
- `--worst` changes no figure. Its report is compared with the full one, on generated rows.
- The frames, the report and the refusal of bad input.
