# Endless Pendulum Wave

A row of pendulums with graded lengths makes traveling waves, until friction and small errors in the
strings spoil them. This program is for a sculptor who wants those waves never to fade. It simulates
a row in which each ball has a light sensor and a small magnet under it, and the magnets share one
pulse supply.

You give it the strings' lengths, their errors and the time in which the pattern should repeat. It
draws the wave, reports each pendulum's drift, suggests how to adjust each string, and names any
pendulum that lost its place.

## Running it
From the top of this project, these two commands build the program and simulate a day of the classic
row of 15 pendulums. The day takes about 0.1 s.

    stet build
    tmp/main examples/classic.csv --repeat 60s --frames 3

```text
   | 23:59:56              | 23:59:58              | 24:00:00              |
 1 |  O        .           |        O  .           |           .          O|
 2 |O          .           |          O.           |           .          O|
 3 |O          .           |           .O          |           .          O|
 4 |  O        .           |           .  O        |           .          O|
 5 |     O     .           |           .     O     |           .          O|
 6 |          O.           |           .      O    |           .          O|
 7 |           .  O        |           .        O  |           .          O|
 8 |           .      O    |           .         O |           .          O|
 9 |           .         O |           .          O|           .          O|
10 |           .          O|           .          O|           .          O|
11 |           .         O |           .          O|           .          O|
12 |           .      O    |           .         O |           .          O|
13 |           .  O        |           .        O  |           .          O|
14 |          O.           |           .      O    |           .          O|
15 |     O     .           |           .    O      |           .          O|

 #    length  swings  worst drift  last drift  magnet on  string
 1  343.8 mm      51       4.4 ms     -0.1 ms       0.7%  shorten 1.70 mm
 2  330.7 mm      52       0.4 ms     -0.1 ms       0.1%  lengthen 0.17 mm
 3  318.4 mm      53       3.6 ms     -0.2 ms       0.6%  shorten 1.33 mm
 4  306.7 mm      54       7.2 ms     -0.4 ms       1.4%  shorten 2.65 mm
 5  295.6 mm      55       1.8 ms      0.0 ms       0.3%  shorten 0.64 mm
 6  285.2 mm      56       2.1 ms      0.0 ms       0.5%  lengthen 0.76 mm
 7  275.2 mm      57       5.7 ms     -0.2 ms       1.3%  shorten 2.00 mm
 8  265.8 mm      58       3.4 ms     -0.2 ms       0.8%  shorten 1.15 mm
 9  256.9 mm      59       1.6 ms     -0.1 ms       0.4%  shorten 0.53 mm
10  248.4 mm      60       7.4 ms      0.1 ms       2.0%  shorten 2.46 mm
11  240.3 mm      61       0.3 ms      0.1 ms       0.2%  lengthen 0.11 mm
12  232.6 mm      62       5.7 ms     -0.3 ms       1.6%  shorten 1.82 mm
13  225.3 mm      63       3.8 ms     -0.1 ms       1.1%  shorten 1.19 mm
14  218.3 mm      64       7.7 ms     -0.1 ms       2.6%  shorten 2.42 mm
15  211.7 mm      65       2.1 ms     -0.1 ms       0.7%  shorten 0.64 mm

15 of 15 pendulums stayed within 20ms for 24:00:00.
The supply was on for 14.0% of that time.
```

Frames look down on the row, with a line for each ball. A ball is `O`, or `@` while its magnet is on.
Drift is how late a ball is, so early is negative. Adjustments are for the strings as they really
hang at release, and allow for a wide swing being slower than the textbook says.

The first command below shows the waves forming, and the second shows a row without magnets.

    tmp/main examples/classic.csv --repeat 60s --run 8s --every 1s --frames 9
    tmp/main examples/classic.csv --repeat 60s --run 2m --strength 0

To try your own sculpture, write a CSV file like examples/classic.csv, with a row for each pendulum
and these columns. Give `-` in place of the file's name to read standard input.

| Column | Meaning |
|-|-|
| `length_mm` | This is the string's length as it was designed. |
| `error_mm` | The string is really this much longer, or shorter if it's negative. |
| `swings` | The ball should swing this often in each repeat. If you leave it out, it's the whole number nearest to what the designed length gives by the textbook formula, 2π√(L/g). |

`--help` lists the options for the run's length, the tolerance, the swing, friction and the magnets.
The exit code is 0 if the pattern held, 1 if a pendulum was named, 2 for bad input, and 3 if the
output couldn't be written.

## Just the worst few
`--worst N` cuts the table down to the N pendulums with the greatest worst drift, greatest first:

    tmp/main examples/classic.csv --repeat 60s --frames 0 --worst 3

It goes by the worst drift as it's printed, and a tie goes to the earlier in the row. Every pendulum
that failed is still named, even one that stalled with too little drift to be listed. The lines of
those in the table come first, in its order, and then the others' in the row's order. The frames, the
last two lines and the exit code are for the whole row.

## A day in the gallery
`--events FILE` disturbs the row, and `--recover` has the pattern mend itself:

    tmp/main examples/classic.csv --repeat 60s --events examples/gallery.csv --recover

The file is CSV with the columns `at`, `what`, `pendulum` and `amount`, and its rows may be in any
order. `at` is a time such as `10m`, and `pendulum` is a number or `all`.

| `what` | Meaning |
|-|-|
| `stretch` | The string grows by `amount` percent of its real length at release, or shrinks if that's negative. The swing keeps its width. |
| `hold` | The ball is held still for the time `amount`, and then let go. |
| `cut` | The magnet has no power from `at` for the time `amount`. Its sensor still works. |

Stretches and holds add up, and act at the ball's first turn at or after `at`, but never before its
fourth. A stalled ball ignores them. A bad row is refused with its line, even if it's after the run.

**Stretches may never take a string below half, or above twice, its real length at release.** So in
order of time, their sum stays from -50 to 100, both included. They may not take it outside the
allowed lengths either.

With `--recover`, each timing error goes on record in full. If it's over half a swing, the nearest
whole number of swings is then forgiven for good, and nudges compete by what remains. A ball is
steered back however far off it is, with one exception:

**If a ball is over an eighth of a swing off and its error has just grown, it's only kept swinging.
It's steered again as soon as one of its half swings is nearer to its beat's than the magnet can
correct in one pass.** The controller's idea of that is 10% or 20% hopeful, so it does keep trying
with a ball that's only just beyond its magnet.

**With `--recover`, `--tolerance` may be at most half the shortest swing in the row,** where a swing is
the repeat divided by a pendulum's count. That's 461.538ms for the classic row. More is refused, since
forgiving could keep a hopeless ball within it. Without `--recover`, there's no such limit.

A ball that hasn't reached its sensor since a hold began is named as still held. With either option,
each pendulum that drifted, stalled or was still held gets a second line:

```text
Pendulum 8 drifted beyond tolerance at 0:10:02.249.
Pendulum 8 was out for 0:00:44.983 in all, and has been back since 0:10:45.165.
```

Each spell out runs from the last measurement within tolerance, or the release, to the next one, or
the run's end. A pendulum that came back is still named, with exit code 1.

**To be back, a pendulum has to have come back at least ten of its own swings before the run's end.**
With less, it may only be passing its beat, so its line ends `and it's too soon to say if it's back.`
Its time out is the same either way.

## Known limits
- A hopeless ball, which is one that its magnet can't keep on its beat, can briefly drag a neighbor
  beyond tolerance.
- With `--recover`, a long hold goes on record at about half its length, which can misorder `--worst`.
- A run that ends just after a hold may have measured only half of it, and pass.
- With `--recover`, a ball near its magnet's limit may be given up on and come back the long way
  round, or take hours or days to come back.
- Writing an adjusted length back into the file can change its count of swings. Change the error
  instead, or give `swings`.
- A swing can overshoot after a cut, and frames then draw the ball at their edge.
- A string of an allowed length can be refused for its default count of swings, as `100,0` is with a
  60s repeat. A `swings` column avoids that.

## What's proved, and what's only tested
A rule that's **proved** holds for every input. One that's **checked** is tried as the program runs,
and the program stops if it's broken. One that's **only tested** has held on the examples and the
generated sculptures that were tried.

The proofs are about the simulation. Reading your files and options, refusing bad ones, the frames,
the printing of the report and the exit code are only tested.

Some rules are proved for *steps* but not for *sprints*, which are the simulation's two ways to move
on. A run with `--events` or `--recover` goes by steps alone, but a long run with neither spends
nearly all its time in sprints. Even where a rule is proved for sprints, the proof takes their times
and timing errors as given. The floating-point arithmetic that works those out, moves the balls, and
hands over between steps and sprints is only tested.

### The magnets and their supply
| Rule | How sure it is |
|-|-|
| Only one magnet is powered at a time. | This is proved. |
| A magnet is powered only while its ball is within reach. | This is proved in part. It's proved that the simulation then has the ball over its sensor, and that the magnet reaches at least a tenth farther than the sensor. For steps, it's proved that a ball over its sensor is within reach until it's nudged, and again on its way out afterward. That proof relies on a limit on friction, which is checked, and leaves out the effect of friction during the pass. That effect is only tested. So is being within reach during a nudge, or on the way in after one, which is tried at both ends of every pulse. |
| When nudges compete, the greatest measured timing error gets the supply, and a tie goes to the first in the row. With `--recover`, that's the error that remains after forgiving. | This is proved. |
| The supply is never idle during a scheduled nudge. | This is proved, but the scheduling is only tested. |
| Nudges are gentle, even as a ball all but stalls. They're sized to change its speed by 5%, and stay under 8% after any stretches that are accepted, and under 11% with holds as well. | This is only tested. |

### Keeping the pattern
| Rule | How sure it is |
|-|-|
| Each pendulum's beat keeps its count of swings and its pace, and ends exactly on every repeat, however long the run. | This is proved. Working out the count from a length is only tested. |
| The magnets bring a ball onto its beat, and keep it there with the same width of swing. | This is only tested, for up to a whole day. |
| A hopeless pendulum doesn't drag its neighbors along, with or without `--recover`. | This holds in the tested rows, but not in all, as the known limits say. |
| The balls move as real ones would. | This is only tested, by replaying the pulses of steps and of sprints through Newton's law. |
| A suggested adjustment gives the right period, to 1 part in 10,000, before it's rounded to 0.01 mm. | This is only tested, against Newton's law. |

### Measuring drift
| Rule | How sure it is |
|-|-|
| A timing error is how late the ball turned, against its own beat. | This is proved for steps, taking a turn to be the middle of the ball's time away from its sensor. As each sprint ends, the error is checked for any ball that's over its sensor. |
| A real ball would turn then, and would cross its sensor's edge when the simulated one does. | This is only tested, against Newton's law. A measured error includes the lag that friction gives a real sensor, which is 0.06 ms with the defaults. NOTES.md has more. |
| Every timing error that's measured goes on record, in full. | This is proved, and each ball's last error is also checked as each sprint ends. It isn't always all the time that a hold took, as the known limits say. |
| No turn is skipped, no stall goes unrecorded, and only a measured error raises a worst drift. | This is proved for steps. That no turn was skipped is checked as each sprint ends. |
| Nothing comes off the record. A worst drift never shrinks, going beyond tolerance or stalling is never forgotten, and the tolerance never changes. | This is proved. |
| The time at which a ball first goes beyond tolerance is noted. | Only a step notes it, so each sprint is checked to have stopped short of that. |

### Naming the pendulums that failed
| Rule | How sure it is |
|-|-|
| A pendulum counts as failed exactly when its record shows that it went beyond tolerance, stalled, was never timed, or is still held. | This is proved. Telling whether it's still held is only tested. |
| The text after the table names every pendulum that failed, whichever ones the table lists. | This is proved. What its lines say, their order, and that they name no other are only tested. |
| `--worst N` picks N different pendulums, or all of a shorter row, greatest worst drift first, and in a tie the earlier. None that's left out has a greater worst drift than one that's picked. | This is proved. It goes by the drift as rounded for printing, and that rounding is only tested. |
| `--worst` changes no figure. | This is only tested, by comparing its report with the full one on generated rows. |

### Cuts, holds and stretches
| Rule | How sure it is |
|-|-|
| No magnet is powered during any of its cuts, or competes for the supply then. | This is proved. That it still gets the rest of its nudges is only tested. |
| No magnet is powered while its ball is held. | This is proved. |
| No hold or stretch acts before the fourth turn. | This is proved. That each one does act, on the right ball, at the right turn and by the right amount, is only tested. |
| Stretched and held balls move as real ones would, and their swings keep their width. | This is only tested. |
| Once a hold or an undone stretch is well past, a magnet corrects as much as before. | This is only tested, on strings with the greatest error that their magnets can manage. |

### Recovering
| Rule | How sure it is |
|-|-|
| A beat moves only by whole swings, only with `--recover`, and only for an error of over half a swing. At most half a swing then remains, and the record keeps the error as it was measured. | This is proved. |
| No ball has a swing forgiven without going on record as beyond tolerance, and so being named. | This is proved. |
| `--recover` brings balls back, and leaves a hopeless one alone. | This is only tested, and a ball near its magnet's limit may first slip a whole swing, as the known limits say. |
| A pendulum counts as back only from a measurement within tolerance, if all since were too, and it has neither stalled nor been left held. That measurement has to be at least ten of its swings before the run's end, or else it's too soon to say. | This is proved. The time that it was out is only tested. |

### The run itself
| Rule | How sure it is |
|-|-|
| A run never stops short of its end. | This is proved. That it finishes at all is only tested. |
| A sprint ends exactly where steps would, and gives the very same pulses. | This is only tested. The two are compared on fixed and generated rows, and test/load.sh compares three long runs with what steps printed. |
| Time never goes back, and no ball is taken past the end of the run. The magnets' time on adds up to no more than the time that passed, and any nudge that's still scheduled is for its ball's present pass. | These are checked as each sprint ends. |
| No number overflows, and no index is out of range. | This is checked. |

## How it works
The controller sees only when each sensor goes dark and lit. It times one free swing, and then plans
two nudges for each pass, one on the way in and one on the way out. Their sum corrects the timing, in
a phase-locked loop, and their difference makes up for friction. With the defaults, the magnets can
correct about 1% of a period, which is 5 mm on a 300 mm string. A shorter reach corrects less.

The simulation's state is integer nanoseconds and fixed point, and it has two ways to move on.
- A **step** jumps to the next pulse, or to the next change in a sensor. This defines what the
  simulation does.
- A **sprint** runs sixteen pendulums side by side with vector instructions, about half a swing at a
  time, and ends in exactly the state that steps would. It holds the same integers in floating-point
  lanes, and checks their rounding. Anything unusual, such as a stall or a swamped supply, is left
  to steps.

A row that keeps its pattern with supply to spare spends nearly all of a long run in sprints. With
`--events` or `--recover`, a run goes by steps alone.

## Finding your way in the code
Start reading at src/rig.stet. The other files named here are in src/ too.

| To change | Look in |
|-|-|
| The options and the exit code | main.stet |
| How the files are read and refused | row_file.stet, events_file.stet, stretches.stet and input.stet |
| A step, and the supply | rig.stet, station.stet and supply.stet |
| How a ball moves | ball.stet |
| How its nudges are planned | controller.stet, tuning.stet and lookout.stet |
| What events do | events.stet, cuts.stet and upsets.stet |
| When sprints are run, and how | rig_pacing.stet, sprint.stet and the files that it imports |
| Who failed, and who is back | findings.stet |
| What's printed | report.stet and frames.stet |

The main*.tests files run the whole command, and the rig*.tests files run the simulation. Newton's
ball, in newton.tests, is a slow model that's kept apart from the code that it checks. NOTES.md has
the rules that must always hold. Check a change with `stet prove --thorough` and then
`stet test --thorough --scripts`.

## Speed
These are the graded rows that test/load.sh runs. Each needs about 1 MB of memory.

| Pendulums | Run | With AVX-512 | With AVX2 | By steps alone |
|-|-|-|-|-|
| 60 | A day | 0.6 s | 0.9 s | 3.6 s |
| 200 | A day | 1.5 s | 2.1 s | 19 s |
| 15 | 30 days | 3.7 s | 7.7 s | 14 s |

A day of 15 pendulums with a thousand events takes 0.7 s, in test/gallery.sh.
