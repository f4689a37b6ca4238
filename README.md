# Endless Pendulum Wave

Simulates a row of pendulums whose traveling waves never fade. Each has a light sensor and a small
magnet under it, and the magnets share one pulse supply. You give it the strings' lengths, their
errors and a repeat time. It draws the wave, reports each pendulum's drift, suggests how to adjust
each string, and names any pendulum that lost its place. A day of 15 pendulums takes about 0.1 s.

## Running it
Build it with `stet build`, and then:

    tmp/main examples/classic.csv --repeat 60s --frames 3

```text
   | 23:59:56              | 23:59:58              | 24:00:00              |
 1 |  O        .           |        O  .           |           .          O|
 2 |O          .           |          O.           |           .          O|
 3 |O          .           |           .O          |           .          O|
 4 |  O        .           |           .  O        |           .          O|
 5 |     O     .           |           .     O     |           .          O|
 6 |          O.           |           .      O    |           .          O|
 7 |           .  O        |           .        O  |           .          O|
 8 |           .      O    |           .         O |           .          O|
 9 |           .         O |           .          O|           .          O|
10 |           .          O|           .          O|           .          O|
11 |           .         O |           .          O|           .          O|
12 |           .      O    |           .         O |           .          O|
13 |           .  O        |           .        O  |           .          O|
14 |          O.           |           .      O    |           .          O|
15 |     O     .           |           .    O      |           .          O|

 #    length  swings  worst drift  last drift  magnet on  string
 1  343.8 mm      51       4.4 ms     -0.1 ms       0.7%  shorten 1.70 mm
 2  330.7 mm      52       0.4 ms     -0.1 ms       0.1%  lengthen 0.17 mm
 3  318.4 mm      53       3.5 ms     -0.2 ms       0.6%  shorten 1.33 mm
...

15 of 15 pendulums stayed within 20ms for 24:00:00.
The supply was on for 14.0% of that time.
```

Frames look down on the row, with a line for each ball. A ball is `O`, or `@` while its magnet is on.
Drift is how late a ball is, so early is negative. Adjustments are for the strings as they really
hang, and allow for a wide swing being slower than the textbook says.

To watch the first waves form, or to see what happens without magnets:

    tmp/main examples/classic.csv --repeat 60s --run 8s --every 1s --frames 9
    tmp/main examples/classic.csv --repeat 60s --run 2m --strength 0

The file is CSV, or `-` for standard input, with a row for each pendulum:

| Column | Meaning |
|-|-|
| `length_mm` | The length as designed |
| `error_mm` | How much longer the string really is, or shorter if negative |
| `swings` | Optional: swings per repeat. By default, the whole number nearest to what the length gives |

`--help` lists the options for the run's length, the tolerance, the swing, friction and the magnets.
The exit code is 0 if the pattern held, 1 if a pendulum was named, 2 for bad input, and 3 if the
output couldn't be written.

## How it works
The controller sees only when each sensor goes dark and lit. It times one free swing, and then plans
two nudges for each pass, one on the way in and one on the way out. Their sum corrects the timing, in
a phase-locked loop, and their difference makes up for friction. The magnets can correct about 1% of
a period, which is 5 mm on a 300 mm string.

The simulation's state is integer nanoseconds and fixed point, and it has two ways to move on:
- A **step** jumps to the next event. This defines what the simulation does. Start reading at
  src/rig.stet.
- A **sprint** runs sixteen pendulums side by side with vector instructions, about half a swing at a
  time, and ends in exactly the state that steps would. It holds the same integers in floating-point
  lanes, and checks their rounding. Anything unusual, such as a stall or a swamped supply, is left
  to steps. See src/sprint.stet.

A row that keeps its pattern spends nearly all of a long run in sprints.

## Speed
These are the graded rows that test/load.sh runs. Each needs about 1 MB of memory.

| Pendulums | Run | With AVX-512 | With AVX2 | By steps alone |
|-|-|-|-|-|
| 60 | A day | 0.5 s | 0.7 s | 3.7 s |
| 200 | A day | 1.4 s | 1.9 s | 19 s |
| 15 | 30 days | 3.4 s | 6.7 s | 14 s |

## What's proved, and what's tested
Proved for every step, but not for the time that a sprint covers, which is most of a long run:
- Only one magnet is powered at a time.
- A magnet is powered only while its simulated ball is passing over its sensor. That this keeps the
  ball within the magnet's reach is only tested.
- No pendulum gets the supply while one with a greater measured timing error has a nudge scheduled,
  and the supply is never idle during a scheduled nudge. The scheduling is only tested.
- Every timing error that's measured goes on record.

Proved for every run:
- A pendulum is on the list to be named exactly when its worst recorded timing error is beyond the
  tolerance, it was recorded as stalled, or it was never timed. The measuring, the recording during
  a sprint and the printing are only tested.
- A beat ends exactly on every repeat, with no rounding that adds up. That each ball follows its own
  beat is only tested.

Only tested:
- A sprint ends exactly where steps would, and so keeps the same rules. The two are compared on
  fixed and generated rows, and test/load.sh checks three long runs against what steps printed.
- The balls move as real ones would. The same pulses are replayed through Newton's law.
- The controller locks on and keeps the swing's width, for a whole day, and a hopeless pendulum
  doesn't drag its neighbors along.
- A suggested adjustment gives the right period, to 1 part in 10,000.
- The frames, the report and the refusal of bad input.

Overflow and indexes are checked at run time. So is what the proofs of a step assume about the state
that each sprint hands back.
