# Reviews

## 2027-01-09, at 761e6dc

### What was tried
- 30,000 random sculptures from all over the allowed ranges, with and without events, and about 40,000
  more with a cut that all but stalls a ball as it's stretched or held. None panicked or hung.
- 12,000 of the first kind again, several ways each. Frames, `--worst` and an events file with only a
  header changed no figure, and every adjustment gave the right period by the exact formula.
- Recovery from one hold, cut or passing stretch, in about 8,800 rows that keep their pattern when
  calm. Each ball of the classic row was also held and stretched by many amounts.
- Odd files: a byte-order mark, CRLF, blank lines, a doubled header, a file cut short, NaN, a link, a
  folder, the program's own output, and a full disk. Each was read rightly, or gave the right error.
- Large runs: the classic row for a year (48 s), 1,000 pendulums for an hour (11 s), 60 with 172,800
  events (6 s), and 86,400 frames (0.6 s).

### Bugs
Both are small, and in both the report truly says what the simulated balls did.

**1. After one brief hold, a ball that its magnet kept on its beat all day is lost for good.**

    printf 'length_mm,error_mm\n343.8,-7.8\n' > one.csv
    printf 'at,what,pendulum,amount\n10m,hold,1,100ms\n' > hold.csv
    tmp/main one.csv --repeat 60s --frames 0 --recover --events hold.csv

- Right answer: it comes back and stays. Without `--events` it's within 20ms for the whole day, with a
  last drift of 0.0 ms, so it isn't beyond its magnet. A hold changes neither the string nor the
  magnet, and README.md says that `--recover` brings balls back.
- The program: "was out for 23:48:30.821 in all, and isn't back", with a worst drift of 593.3 ms. The
  ball is within tolerance again at 10m5s, and then slips early: -28 ms at 11m, and -70 ms at 20m.
- With `--tolerance 150ms` the hold itself is within tolerance, yet the ball is named at 0:36:37, with
  or without `--recover`. A stretch of 10 that's undone a second later loses it too.
- It takes a string near its magnet's limit: here, errors from -7.75 to -7.89 mm. Six of the 8,800
  rows weren't back after three hours, and four of those still weren't after ten days.

**2. A hopeless pendulum can drag its neighbor beyond tolerance, in the classic row with the defaults.**

    printf 'at,what,pendulum,amount\n10m,stretch,15,5.5\n' > heat.csv
    tmp/main examples/classic.csv --repeat 60s --run 1h --events heat.csv

- Right answer: only pendulum 15 is named, as for a stretch of 5. README.md says that "a hopeless
  pendulum doesn't drag its neighbors along", and the same of `--recover`.
- The program: it also names pendulum 14, which nothing touched, at 0:10:06.283. Its worst drift goes
  from 7.7 ms to 24.1 ms, and it's back 3 s later. `--recover` gives the same.
- This happened in 6 of 2,040 runs with one string of the classic row stretched. With other settings,
  mostly weaker magnets, one disturbed ball got others named in 17 of the 8,800 rows. In one more, a
  ball stalled though nothing had touched it.
- SPEC.md does give the supply to the greatest error, so the owner may prefer to soften the promise.

### Gaps, for the owner to decide
These are all in the classic row, with `--repeat 60s`.
- **With `--recover`, a long hold goes on record at about half its length.** The first measurement
  shows half of it, and swings are forgiven before the next. So `--worst` puts a ball held for 700ms
  (700.1 ms) above one held for 1300ms (649.8 ms). With `--tolerance 1s`, `10m,hold,1,1500ms` names
  nobody and exits with 0.
- **A run that ends just after a hold can pass it.** `10m,hold,1,30ms` exits with 0 for `--run 10m1s`,
  when only half of it has been measured, and with 1 for `--run 10m2s`.
- **`--worst` can leave out the only pendulum that failed.** With `10m,hold,1,24h` and `--worst 3`, it
  lists three sound ones and says "14 of 15", but not which was still held. README.md warns of this
  only for a stall.
- **A nudge just after a stretch can go over 5%,** as NOTES.md says. The most in 1,260 near stalls,
  in a scratch test, was 6.9%, which is within its 8%.
- **A swing can overshoot as it recovers from a cut.** With `--strength 100`, a scratch test saw 1.22
  times its width. Frames draw such a ball at their edge, and the report doesn't mention it.
