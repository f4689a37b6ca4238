// The words for what a sprint claims of a window. Nothing here runs.
import ./lanes { lane_count }
import ./squad { Squad }
import ./supply_lanes { Rival }

pub spec fn are_in_order(squads: [Squad]) -> Bool {
  every squad in squads { squad.bookings.are_in_order() }
}

// Whether any pendulum with a higher rank than this wants the supply at this time.
pub spec fn is_outranked(squads: [Squad], rank: F64, time: F64) -> Bool {
  any squad in squads {
    any k in 0..lane_count {
      squad.bookings.wants(k, time) and rank < squad.bookings.rank[k]
    }
  }
}

// Whether these block only what some pendulum's nudge does.
pub spec fn are_real(rivals: [Rival], squads: [Squad]) -> Bool {
  every rival in rivals { is_real(rival, squads) }
}

pub spec fn is_real(rival: Rival, squads: [Squad]) -> Bool {
  rival.is_sound() and every time: F64 {
    every rank: F64 {
      if rival.start <= time < rival.end and rank < rival.rank { is_outranked(squads, rank, time) }
    }
  }
}
