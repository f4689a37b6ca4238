// The one pulse supply that all the magnets share.
import ./fixed { Nanos }

// A pull draws the ball toward the middle of its swing, and a push drives it away.
pub type Polarity = pull | push

// A stretch of time, from `start` up to but not including `end`, for which one pendulum's magnet
// wants power.
pub data Nudge {
  pendulum: Size,
  start: Nanos,
  end: Nanos,
  polarity: Polarity,
  urgency: Nanos,  // How far the pendulum is off its beat, whether early or late.
}

pub spec fn Nudge.is_part_of(self, whole: Nudge) -> Bool {
  @pendulum == whole.pendulum
    and @polarity == whole.polarity
    and @urgency == whole.urgency
    and whole.start <= @start
    and @end <= whole.end
}

// The part of a nudge that got power.
pub data Pulse { nudge: Nudge, start: Nanos, end: Nanos }

pub type Supply {
  pub readonly now: Nanos = 0,  // The end of the last pulse. Earlier time can't be given out again.
  pub readonly booked: List<Nudge> = [],
}
  claim every nudge in @booked { nudge.start < nudge.end and @now < nudge.end }

pub fn Supply.new() -> Supply { Supply {} }

// A supply whose last pulse ended at `now`, with these nudges still to finish.
pub fn Supply.resume(now: Nanos, take booked: List<Nudge>) -> Supply {
  require every nudge in booked { nudge.start < nudge.end and now < nudge.end }
  claim result.now == now and result.booked == booked

  Supply { now, booked }
}

pub fn Supply.book(edit self, nudge: Nudge) {
  require @now <= nudge.start < nudge.end
  claim @booked == old @booked + [nudge] and @now == old @now

  @booked.push(nudge)
}

pub fn Supply.cancel(edit self, pendulum: Size) {
  claim @booked == (old @booked).filter(nudge => nudge.pendulum != pendulum)
  claim @now == old @now

  @booked.retain(nudge => nudge.pendulum != pendulum)
}

// A tie goes to the pendulum that comes first in the row.
fn Nudge.outranks(self, other: Nudge) -> Bool {
  @urgency > other.urgency or (@urgency == other.urgency and @pendulum < other.pendulum)
}

// The rule that `outranks` has to keep.
spec fn Nudge.yields_to(self, winner: Nudge) -> Bool {
  @urgency <= winner.urgency and if @urgency == winner.urgency { winner.pendulum <= @pendulum }
}

// The nudge that gets the power at this time, as things are booked now.
pub fn Supply.winner_at(self, time: Nanos) -> Nudge? {
  claim if result is some(best) { @booked.has(best) and best.start <= time < best.end }
  claim every rival in @booked {
    if rival.start <= time < rival.end { result is some(best) and rival.yields_to(best) }
  }

  var winner: Nudge? = none
  for nudge in @booked {
    if nudge.start <= time < nudge.end {
      if winner is some(best) and not nudge.outranks(best) { continue }
      winner = nudge
    }
  }

  winner
}

// Gives out the next pulse, if a nudge wants power before `until`. It lasts until its nudge ends, a
// more urgent one starts, or `until` comes, since new nudges may be booked then.
pub fn Supply.fire(edit self, until: Nanos) -> Pulse? {
  // Each pulse comes after the one before it.
  claim if result is some(pulse) {
    old @now <= pulse.start < pulse.end <= until and @now == pulse.end
  }

  claim if result is none { identical(self, old self) }

  // A pulse was asked for, and any other nudge that wanted its time had to yield.
  claim if result is some(pulse) {
    (old @booked).has(pulse.nudge)
      and pulse.nudge.start <= pulse.start
      and pulse.end <= pulse.nudge.end
  }

  claim if result is some(pulse) {
    every rival in old @booked {
      if rival.start < pulse.end and pulse.start < rival.end { rival.yields_to(pulse.nudge) }
    }
  }

  // The supply is never idle while a nudge wants it, and forgets only nudges that are over.
  claim every nudge in old @booked {
    max(nudge.start, old @now) >= if result is some(pulse) { pulse.start } else { until }
  }

  claim if result is some(pulse) {
    @booked == (old @booked).filter(nudge => nudge.end > pulse.end)
  }

  var start = until
  for nudge in @booked { start = min(start, max(nudge.start, @now)) }
  if start == until { return none }

  winner = @winner_at(start) else panic("some nudge wants power at `start`")
  var end = min(winner.end, until)
  for rival in @booked {
    if rival.start > start and rival.outranks(winner) { end = min(end, rival.start) }
  }

  @now = end
  @booked.retain(nudge => nudge.end > end)
  Pulse { nudge: winner, start, end }
}
