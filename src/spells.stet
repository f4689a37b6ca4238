// How long one pendulum has been out of tolerance, and whether it's back. A spell out runs from the
// last good measurement before the trouble, or the release, to the next good one.
import ./fixed { Nanos }

pub type Standing =
  | steady       // Every measurement has been within tolerance.
  | out          // The latest one wasn't.
  | back(Nanos)  // Some were not, but this one was, and so were all those since.

pub type Spells {
  pub readonly standing: Standing = :steady,
  last_good: Nanos = 0,
  pub readonly finished: Nanos = 0,  // The length of the spells that are over, in all.
}

pub fn Spells.new() -> Spells { Spells {} }

// Whether this is the standing that the earlier one leads to, after one more measurement.
pub spec fn Standing.comes_of(self, earlier: Standing, now: Int, is_good: Bool) -> Bool {
  match self {
    :steady => is_good and earlier is :steady
    :out => not is_good
    :back(since) => is_good and (earlier == self or (earlier is :out and since == now))
  }
}

pub fn Spells.record(edit self, now: Nanos, is_good: Bool) {
  claim @standing.comes_of(old @standing, now, is_good)

  if not is_good {
    @standing = :out
    return
  }

  if @standing is :out {
    @standing = :back(now)
    @finished += now - @last_good
  }

  @last_good = now
}

// The time out in all, if the trouble since the last good measurement lasts to the end of the run.
pub fn Spells.total_if_still_out(self, run: Nanos) -> Nanos { @finished + run - @last_good }

test "the time out is every gap between good measurements that has a bad one in it" (
  measurements: List<Bool>,
) {
  var spells = Spells()
  for index, is_good in measurements { spells.record(index + 1, is_good) }

  // There's one measurement at each whole time, and the release at time 0 counts as good.
  good = [true] + measurements
  gaps = List.filled_by(measurements.size, time => good[time] and good[time + 1])
  run = measurements.size
  total = if spells.standing is :out { spells.total_if_still_out(run) } else { spells.finished }
  expect total == gaps.count(is_fine => not is_fine)
  expect spells.standing == match good.find_last_where(is_good => not is_good) {
    none => Standing.steady
    some(time) if time == measurements.size => Standing.out
    some(time) => Standing.back(time + 1)
  }
}
