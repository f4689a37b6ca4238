// A record of how far one pendulum has strayed from its beat.
import ./fixed { Nanos }

pub type Drift {
  pub readonly tolerance: Nanos,
  pub readonly worst: Nanos = 0,           // The greatest error so far, whether early or late.
  pub readonly strayed_at: Nanos? = none,  // When an error was first beyond the tolerance.
}
  claim (@strayed_at is not none) == (@worst > @tolerance)

pub fn Drift.new(tolerance: Nanos) -> Drift {
  require tolerance >= 0
  claim result.tolerance == tolerance and result.worst == 0

  Drift { tolerance }
}

// Whether this record has kept all that the earlier one had.
pub spec fn Drift.follows(self, earlier: Drift) -> Bool {
  @tolerance == earlier.tolerance
    and @worst >= earlier.worst
    and (earlier.strayed_at is none or @strayed_at == earlier.strayed_at)
}

pub fn Drift.record(edit self, now: Nanos, error: Nanos) {
  claim @worst == max(old @worst, error.abs()) and @follows(old self)
  claim if old @strayed_at is none { @strayed_at is none or @strayed_at == now }

  @worst = max(@worst, error.abs())
  if @strayed_at is none and @worst > @tolerance { @strayed_at = now }
}

test "an error just at the tolerance is allowed, and one beyond it is never forgotten" {
  sign = each(1, -1)
  var drift = Drift(20)
  drift.record(1, sign * 20)
  expect drift.strayed_at is none
  for (now, error) in [(2, 21), (3, 30), (4, 0)] { drift.record(now, sign * error) }
  expect drift.strayed_at == 2 and drift.worst == 30
}
