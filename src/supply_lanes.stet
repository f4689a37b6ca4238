// Works out the pulses that Supply would give to many pendulums at once, without going through them
// in order of time. Each lane only has to know the few rivals that overlap its own nudges.
import masks
import ./ball { Pulses }
import ./lanes { Row, Whole, greater, lane_count, lesser, zeros }

// A nudge for each lane, which is empty if it has none. `sign` is 1 to push and -1 to pull.
pub data Nudges<n> {
  start: [Whole; n] = [0.0; n],
  end: [Whole; n] = [0.0; n],
  sign: [F64; n] = [0.0; n],
}

// Each lane's nudges for its present pass, or else its next. The inward one starts as the ball
// enters its shadow, even if it's empty.
pub data Bookings<n> {
  inward: Nudges<n> = Nudges {},
  outward: Nudges<n> = Nudges {},
  rank: [Whole; n] = [0.0; n],  // The higher rank gets the supply. No two pendulums have the same.
}

pub inline fn Nudges.put<n, m>(edit self, k: Size, other: Nudges<m>, j: Size) {
  require k < n, j < m

  lanes.put(edit @start, k, other.start[j])
  lanes.put(edit @end, k, other.end[j])
  lanes.put(edit @sign, k, other.sign[j])
}

// Something that can cut a pulse short: another nudge, or any ball reaching an edge of its shadow.
pub data Rival {
  start: Whole,
  end: Whole,
  rank: Whole,
  cuts_below: Whole,  // Its start ends any pulse whose rank is below this.
}

const any_rank = F64.infinity()

pub inline fn Rival.edge(time: Whole) -> Rival {
  Rival { start: time, end: time, rank: 0.0, cuts_below: any_rank }
}

pub inline fn Bookings.inward_rival<n>(self, k: Size) -> Rival {
  require k < n

  Rival { start: @inward.start[k], end: @inward.end[k], rank: @rank[k], cuts_below: any_rank }
}

pub inline fn Bookings.outward_rival<n>(self, k: Size) -> Rival {
  require k < n

  (start, end, rank) = (@outward.start[k], @outward.end[k], @rank[k])
  Rival { start, end, rank, cuts_below: if start < end { rank } else { -any_rank } }
}

// Adds a round with each lane's first pulse from its `cursor` on, and moves the cursor to its end.
// Returns false, and adds nothing, if no lane has one that ends before the horizon.
pub inline fn Bookings.fire<n>(
  self,
  rivals: [Rival],
  horizon: Whole,
  edit cursor: [Whole; n],
  edit rounds: List<Pulses<n>>,
) -> Bool {
  var pulses = Pulses<n> {}
  loop {
    for k in 0..n {
      start = greater(cursor[k], @inward.start[k])
      is_inward = start < @inward.end[k]
      pulses.start[k] = if is_inward { start } else { greater(cursor[k], @outward.start[k]) }
      pulses.end[k] = if is_inward { @inward.end[k] } else { @outward.end[k] }
      pulses.sign[k] = if is_inward { @inward.sign[k] } else { @outward.sign[k] }
    }

    cursor = pulses.start
    for rival in rivals {
      for k in 0..n {
        is_ahead = rival.start > pulses.start[k]
        cuts = is_ahead & (@rank[k] < rival.cuts_below)
        pulses.end[k] = lesser(pulses.end[k], if cuts { rival.start } else { any_rank })
        blocks = (not is_ahead) & (@rank[k] < rival.rank)
        cursor[k] = greater(cursor[k], if blocks { rival.end } else { -any_rank })
      }
    }

    // A lane that had to wait for a rival starts again from there.
    if not lanes.any<n>(k => cursor[k] > pulses.start[k]) { break }
  }

  for k in 0..n {
    fires = (pulses.start[k] < pulses.end[k]) & (pulses.end[k] < horizon)
    pulses.sign[k] = if fires { pulses.sign[k] } else { 0.0 }
    cursor[k] = if fires { pulses.end[k] } else { cursor[k] }
  }

  if not lanes.any<n>(k => pulses.sign[k] != 0.0) { return false }
  rounds.push(pulses)
  true
}

// What the rivals leave of each lane's nudge. That's nearly always one stretch or nothing, which is
// quicker to find than `fire` is.
pub data Shares {
  nudges: Nudges<lane_count> = Nudges {},
  broken: u16 = 0,  // A bit for each lane whose nudge may be in pieces. Those are left whole.
}

pub inline fn Shares.new(
  nudges: Nudges<lane_count>,
  rank: Row,
  rivals: [Rival],
  now: Whole,
) -> Shares {
  var start = zeros
  for k in 0..lane_count { start[k] = greater(nudges.start[k], now) }

  // A share lies between the rivals that block the nudge's start and those that block its end.
  var won_from = copy start, lost_from = copy nudges.end, first_cut = copy nudges.end
  for rival in rivals {
    for k in 0..lane_count {
      (loses, is_ahead) = (rank[k] < rival.rank, rival.start > start[k])
      blocks_start = loses & (not is_ahead)
      blocks_end = loses & (rival.end >= nudges.end[k])
      cuts = is_ahead & (rank[k] < rival.cuts_below)
      won_from[k] = greater(won_from[k], if blocks_start { rival.end } else { -any_rank })
      lost_from[k] = lesser(lost_from[k], if blocks_end { rival.start } else { any_rank })
      first_cut[k] = lesser(first_cut[k], if cuts { rival.start } else { any_rank })
    }
  }

  var shares = Nudges<lane_count> { sign: nudges.sign }
  for k in 0..lane_count {
    is_broken = greater(first_cut[k], won_from[k]) < lost_from[k]
    shares.start[k] = if is_broken { start[k] } else { won_from[k] }
    shares.end[k] = if is_broken { nudges.end[k] } else { lost_from[k] }
  }

  broken = masks.bitmask_x16(k => greater(first_cut[k], won_from[k]) < lost_from[k])
  Shares { nudges: shares, broken }
}

// Each lane's share as one pulse, which is right unless it's broken or an exit cuts it.
pub inline fn Shares.pulses(self, horizon: Whole) -> Pulses<lane_count> {
  var pulses = Pulses<lane_count> { start: @nudges.start, end: @nudges.end }
  for k in 0..lane_count {
    fires = (pulses.start[k] < pulses.end[k]) & (pulses.end[k] < horizon)
    pulses.sign[k] = if fires { @nudges.sign[k] } else { 0.0 }
  }

  pulses
}

// A bit for each lane whose share an edge at this time would cut in two.
pub inline fn Shares.cut_by(self, time: Whole) -> u16 {
  masks.bitmask_x16(k => (@nudges.start[k] < time) & (time < @nudges.end[k]))
}
