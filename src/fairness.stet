// The words for what a sprint claims of a window. Nothing here runs.
import ./ball { Pulses, end_before, is_on }
import ./lanes { lane_count }
import ./spans { Window }
import ./squad { Outcome, Squad }
import ./supply_lanes { Rival }

pub spec fn are_in_order(squads: [Squad]) -> Bool {
  every squad in squads { squad.bookings.are_in_order() }
}

// Whether any pendulum with a higher rank than this wants the supply at this time.
pub spec fn is_outranked(squads: [Squad], rank: F64, time: F64) -> Bool {
  any squad in squads {
    any k in 0..lane_count {
      squad.bookings.wants(k, time) and rank < squad.bookings.rank[k]
    }
  }
}

// Whether these block only what some pendulum's nudge does.
pub spec fn are_real(rivals: [Rival], squads: [Squad]) -> Bool {
  every rival in rivals { is_real(rival, squads) }
}

pub spec fn is_real(rival: Rival, squads: [Squad]) -> Bool {
  rival.is_sound() and every time: F64 {
    every rank: F64 {
      if rival.start <= time < rival.end and rank < rival.rank { is_outranked(squads, rank, time) }
    }
  }
}

// Whether the pendulum in lane k of this squad should have the supply at this time.
pub spec fn wins(squads: [Squad], index: Int, k: Int, time: F64) -> Bool {
  0 <= index < squads.size
    and squads[index].bookings.wants(k, time)
    and not is_outranked(squads, squads[index].bookings.rank[k], time)
}

// Whether the pulses in this seat of the rounds are right for the pendulum in lane k. Its magnet is
// on exactly while it wins, up to a pulse that would last until the horizon, which has to wait.
pub spec fn is_served<n>(
  squads: [Squad],
  index: Int,
  k: Int,
  window: Window,
  rounds: [Pulses<n>],
  seat: Int,
) -> Bool {
  end_before(rounds, seat, window.horizon) and every time: F64 {
    (if is_on(rounds, seat, time) { window.has(time) and wins(squads, index, k, time) })
      and if window.has(time) and wins(squads, index, k, time) and not is_on(rounds, seat, time) {
        every later: F64 {
          if time <= later < window.horizon {
            wins(squads, index, k, later) and not is_on(rounds, seat, later)
          }
        }
      }
  }
}

// Whether lane k's ball stays over its sensor until its nudges are over, or else all through the
// window.
pub spec fn outlasts_nudges(squad: Squad, k: Int, window: Window, exit: F64) -> Bool {
  0 <= k < lane_count and min(squad.bookings.outward.end[k], window.horizon) <= exit
}

pub spec fn is_settled(
  squads: [Squad],
  index: Int,
  k: Int,
  window: Window,
  outcome: Outcome,
) -> Bool {
  0 <= index < squads.size
    and is_served(squads, index, k, window, outcome.rounds, k)
    and 0 <= k < lane_count
    and outlasts_nudges(squads[index], k, window, outcome.exits[k])
}
