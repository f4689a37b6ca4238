// Why a window that the director has settled keeps the rules.
part of sprint

spec fn ends_a_pulse(director: Director, time: F64) -> Bool {
  any rehearsal in director.rehearsals {
    any pulses in rehearsal.outcome.rounds {
      any k in 0..lane_count { pulses.sign[k] != 0.0 and pulses.end[k] == time }
    }
  }
}

spec fn is_last_pulse_end(director: Director, count: Int, window: Window, now: F64) -> Bool {
  count == director.rehearsals.size
    and window.now <= now
    and (now == window.now or ends_a_pulse(director, now))
    and every rehearsal in director.rehearsals {
      every pulses in rehearsal.outcome.rounds {
        every k in 0..lane_count {
          if pulses.sign[k] != 0.0 { not (now < pulses.end[k]) }
        }
      }
    }
}

spec fn Sprint.rank(self, pendulum: Int) -> F64 {
  require 0 <= pendulum < @squads.size * lane_count

  @squads[pendulum / lane_count].bookings.rank[pendulum % lane_count]
}

spec fn Sprint.is_ready(self) -> Bool {
  every squad in @squads { squad.bookings.are_in_order() and squad.has_exact_ranks() }
}

proof fn ranks_are_fair(sprint: Sprint, a: Int, b: Int) {
  require sprint.is_ready(),
    0 <= a < sprint.squads.size * lane_count,
    0 <= b < sprint.squads.size * lane_count
  claim sprint.timing_error(a) >= 0.0 and sprint.timing_error(b) >= 0.0
  claim (sprint.rank(a) < sprint.rank(b))
    == (sprint.timing_error(a) < sprint.timing_error(b)
      or (sprint.timing_error(a) == sprint.timing_error(b) and b < a))

  (ours, theirs, row_size) =
    (sprint.squads[a / lane_count], sprint.squads[b / lane_count], sprint.squads.size * lane_count)
  (k, j) = (a % lane_count, b % lane_count)
  squad.ranks_follow_errors(ours, a - k, k, theirs, b - j, j, row_size)
  squad.ranks_follow_errors(theirs, b - j, j, ours, a - k, k, row_size)
}

proof fn winning_is_coming_first(sprint: Sprint) {
  require sprint.is_ready()
  claim every pendulum in 0..sprint.squads.size * lane_count {
    every time: F64 {
      wins(sprint.squads, pendulum / lane_count, pendulum % lane_count, time)
        == sprint.comes_first(pendulum, time)
    }
  }

  prove every a in 0..sprint.squads.size * lane_count {
    every b in 0..sprint.squads.size * lane_count {
      sprint.timing_error(a) >= 0.0
        and (sprint.rank(a) < sprint.rank(b))
          == (sprint.timing_error(a) < sprint.timing_error(b)
            or (sprint.timing_error(a) == sprint.timing_error(b) and b < a))
    }
  } by {
    ranks_are_fair(sprint, a, b)
  }

  prove every index, squad in sprint.squads {
    every k in 0..lane_count {
      identical(sprint.rank(index * lane_count + k), squad.bookings.rank[k]) and every time: F64 {
        sprint.wants(index * lane_count + k, time) == squad.bookings.wants(k, time)
      }
    }
  }
}

proof fn one_winner(sprint: Sprint) {
  claim every a in 0..sprint.squads.size * lane_count {
    every b in 0..sprint.squads.size * lane_count {
      every time: F64 {
        if sprint.comes_first(a, time) and sprint.comes_first(b, time) { a == b }
      }
    }
  }
}

proof fn waiting_is_still_booked(
  before: Sprint,
  director: Director,
  window: Window,
  after: Sprint,
) {
  require before.is_ready(), before.squads.size == after.squads.size
  require is_last_pulse_end(director, before.squads.size, window, after.now)
  require every index, rehearsal in director.rehearsals {
    every k in 0..lane_count {
      is_settled(before.squads, index, k, window, rehearsal.outcome)
        and after.squads[index].has_moved_on(
          before.squads[index],
          k,
          rehearsal.outcome.exits[k],
          window.horizon,
        )
    }
  }

  claim every pendulum in 0..before.squads.size * lane_count {
    every time: F64 {
      if window.has(time)
          and before.comes_first(pendulum, time)
          and not director.powers(pendulum, time) {
        time >= after.now and after.wants(pendulum, time)
      }
    }
  } by {
    winning_is_coming_first(before)
    one_winner(before)
    (index, k) = (pendulum / lane_count, pendulum % lane_count)
    prove every later: F64 {
      if time <= later < window.horizon {
        before.comes_first(pendulum, later) and not director.powers(pendulum, later)
      }
    }

    exit = director.rehearsals[index].outcome.exits[k]
    prove if exit < window.horizon { time <= exit and not before.wants(pendulum, exit) }
    prove every at, rehearsal in director.rehearsals {
      every pulses in rehearsal.outcome.rounds {
        every j in 0..lane_count {
          if pulses.sign[j] != 0.0 { pulses.end[j] <= time }
        }
      }
    } by {
      later = if time < pulses.start[j] { pulses.start[j] } else { time }
      prove director.powers(at * lane_count + j, later)
      prove before.comes_first(at * lane_count + j, later)
    }
  }
}
