# Reviews

## 2027-01-09, at 761e6dc

### What was tried
- 30,000 random sculptures from all over the allowed ranges, with and without events, and about 40,000
  more with a cut that all but stalls a ball as it's stretched or held. None panicked or hung.
- 12,000 of the first kind again, several ways each. Frames, `--worst` and an events file with only a
  header changed no figure, and every adjustment gave the right period by the exact formula.
- Recovery from one hold, cut or passing stretch, in about 8,800 rows that keep their pattern when
  calm. Each ball of the classic row was also held and stretched by many amounts.
- Odd files: a byte-order mark, CRLF, blank lines, a doubled header, a file cut short, NaN, a link, a
  folder, the program's own output, and a full disk. Each was read rightly, or gave the right error.
- Large runs: the classic row for a year (48 s), 1,000 pendulums for an hour (11 s), 60 with 172,800
  events (6 s), and 86,400 frames (0.6 s).

### Bugs
Both are small, and in both the report truly says what the simulated balls did.

**1. After one brief hold, a ball that its magnet kept on its beat all day is lost for good.**

    printf 'length_mm,error_mm\n343.8,-7.8\n' > one.csv
    printf 'at,what,pendulum,amount\n10m,hold,1,100ms\n' > hold.csv
    tmp/main one.csv --repeat 60s --frames 0 --recover --events hold.csv

- Right answer: it comes back and stays. Without `--events` it's within 20ms for the whole day, with a
  last drift of 0.0 ms, so it isn't beyond its magnet. A hold changes neither the string nor the
  magnet, and README.md says that `--recover` brings balls back.
- The program: "was out for 23:48:30.821 in all, and isn't back", with a worst drift of 593.3 ms. The
  ball is within tolerance again at 10m5s, and then slips early: -28 ms at 11m, and -70 ms at 20m.
- With `--tolerance 150ms` the hold itself is within tolerance, yet the ball is named at 0:36:37, with
  or without `--recover`. A stretch of 10 that's undone a second later loses it too.
- It takes a string near its magnet's limit: here, errors from -7.75 to -7.89 mm. Six of the 8,800
  rows weren't back after three hours, and four of those still weren't after ten days.

**2. A hopeless pendulum can drag its neighbor beyond tolerance, in the classic row with the defaults.**

    printf 'at,what,pendulum,amount\n10m,stretch,15,5.5\n' > heat.csv
    tmp/main examples/classic.csv --repeat 60s --run 1h --events heat.csv

- Right answer: only pendulum 15 is named, as for a stretch of 5. README.md says that "a hopeless
  pendulum doesn't drag its neighbors along", and the same of `--recover`.
- The program: it also names pendulum 14, which nothing touched, at 0:10:06.283. Its worst drift goes
  from 7.7 ms to 24.1 ms, and it's back 3 s later. `--recover` gives the same.
- This happened in 6 of 2,040 runs with one string of the classic row stretched. With other settings,
  mostly weaker magnets, one disturbed ball got others named in 17 of the 8,800 rows. In one more, a
  ball stalled though nothing had touched it.
- SPEC.md does give the supply to the greatest error, so the owner may prefer to soften the promise.

### Gaps, for the owner to decide
These are all in the classic row, with `--repeat 60s`.
- **With `--recover`, a long hold goes on record at about half its length.** The first measurement
  shows half of it, and swings are forgiven before the next. So `--worst` puts a ball held for 700ms
  (700.1 ms) above one held for 1300ms (649.8 ms). With `--tolerance 1s`, `10m,hold,1,1500ms` names
  nobody and exits with 0.
- **A run that ends just after a hold can pass it.** `10m,hold,1,30ms` exits with 0 for `--run 10m1s`,
  when only half of it has been measured, and with 1 for `--run 10m2s`.
- **`--worst` can leave out the only pendulum that failed.** With `10m,hold,1,24h` and `--worst 3`, it
  lists three sound ones and says "14 of 15", but not which was still held. README.md warns of this
  only for a stall.
- **A nudge just after a stretch can go over 5%,** as NOTES.md says. The most in 1,260 near stalls,
  in a scratch test, was 6.9%, which is within its 8%.
- **A swing can overshoot as it recovers from a cut.** With `--strength 100`, a scratch test saw 1.22
  times its width. Frames draw such a ball at their edge, and the report doesn't mention it.

## 2027-01-09, a second review, at 0cd4ec5
The code is as it was for the first, whose findings still stand and aren't repeated here.

### What was tried
- 6,000 unpowered balls with holds, stretches and stalls, against a separate model of Newton's law and
  of the report's rules. The frames, drifts, times out and times back agreed. Three runs differed by
  one measurement, which was within 0.02 ms of the tolerance or of the run's end.
- Sprints against steps, in 932 rows of up to 300 pendulums, 76 of them run for over 13 days. Also 339
  rows with and without AVX-512. No figure differed.
- 2,000 event files, each written six more ways: shuffled, with `all` spelled out, with each event
  split in two, with cuts doubled, with events after the run, and with a stretch of 0. None differed.
- Six million frames, 1 ms apart. No ball jumped, and no `@` was out of reach, in a cut or beside
  another.
- Holds, cuts and stretches of `all`, in rows of 15, 30 and 60. With `--recover` every ball was back
  within 50 minutes, apart from those that stalled in a cut of 150 s.
- Recovery of well-tuned strings under weak magnets and wide swings, and of strings near their limit.
- Odd times, numbers and columns, and files that are pipes. Only bug 2 came of those.

### Bugs
Both are small.

**1. `--recover` lets a ball slip farther off, though its magnet can bring it back.**

    printf 'length_mm,error_mm,swings\n240.76,0,60\n' > one.csv
    printf 'at,what,pendulum,amount\n10m,cut,1,18s\n' > cut.csv
    tmp/main one.csv --repeat 60s --swing 120 --reach 5 --friction 1 --frames 0 --recover --events cut.csv

- Right answer: its error shrinks from the -138.3 ms that it has at 20m. The gallery ticket says that
  a ball over an eighth of a swing off is steered back, unless its magnet can't do it. This one can.
  After a cut of 17s, which leaves the ball just under an eighth off, it goes from -123.7 ms at 20m to
  -38.5 ms at 24h, and is back at 29:08:08.
- The program: the error grows all day, to -296.6 ms. With `--run 240h` the ball slips a whole swing,
  its worst drift is 500.0 ms, and it's back only at 59:28:33.
- It happens with the default settings too, in 18 of 677 strings that keep their beat when calm. For
  `343.8,-7.6` and `10m,hold,1,941ms`, the error goes from -253 ms at 10m5s to -586 ms at 11m30s. There
  the long way round takes only two minutes, so it does little harm.
- This isn't the first review's bug 1: it needs no hold or stretch, and the ball does stay once it's
  back. README.md's rule for giving up may allow it, so the owner may prefer to leave it.

**2. A string of exactly the shortest allowed length can be refused.**

    printf 'length_mm,error_mm\n128.2,-28.2\n' | tmp/main - --repeat 60s

- Right answer: it runs, as `128.3,-28.3` does. Both strings are really 100 mm long.
- The program: exit code 2, and "a string must be from 100 to 50000 mm, with or without its error".
- Likewise `256.4,-56.4` is refused `10m,stretch,1,-50`, which leaves exactly half, and exactly 100 mm.

### Gaps, for the owner to decide
- **Writing an adjusted length back into the file can change its count of swings, with no warning.**
  With `--repeat 240s`, `248.4,0` gets 240 swings and "shorten 1.26 mm". The result, `247.14,0`, gets
  241 swings and "shorten 2.07 mm", and exits with 0. NOTES.md does say that counts go by the textbook
  formula, but adjustments don't. A `swings` column avoids it.
- **With `--recover`, a hopeless ball can be said to be back.** It's within tolerance for a moment each
  time that it slips a swing. `343.8,22` with `--repeat 60s` "has been back since 23:59:59.024", though
  it slips a swing about every 37 s. `343.8,10` was called back at 39 of 1,100 lengths of run.
- **With `--recover`, a tolerance of just over half a swing passes a hopeless ball.** `343.8,10` with
  `--repeat 60s --tolerance 600ms` "stayed within 600ms" and exits with 0. Without `--recover` it's
  named, and is 22 minutes late.
