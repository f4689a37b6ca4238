// Works out the pulses that Supply would give to many pendulums at once, without going through them
// in order of time. Each lane only has to know the few rivals that overlap its own nudges.
import masks
import ./ball { Pulses, end_before, is_on }
import ./lanes { Row, Whole, greater, lane_count, lesser, zeros }

// A nudge for each lane, which is empty if it has none. `sign` is 1 to push and -1 to pull.
pub data Nudges<n> {
  start: [Whole; n] = [0.0; n],
  end: [Whole; n] = [0.0; n],
  sign: [F64; n] = [0.0; n],
}

pub spec fn Nudges.covers<n>(self, k: Int, time: F64) -> Bool {
  0 <= k < n and @start[k] <= time < @end[k]
}

// Whether lane k has numbers for its times, and either pushes or pulls.
pub spec fn Nudges.is_sound<n>(self, k: Int) -> Bool {
  0 <= k < n and @start[k] == @start[k] and @end[k] == @end[k] and @sign[k] != 0.0
}

// Each lane's nudges for its present pass, or else its next. The inward one starts as the ball
// enters its shadow, even if it's empty.
pub data Bookings<n> {
  inward: Nudges<n> = Nudges {},
  outward: Nudges<n> = Nudges {},
  rank: [Whole; n] = [0.0; n],  // The higher rank gets the supply. No two pendulums have the same.
}

pub spec fn Bookings.wants<n>(self, k: Int, time: F64) -> Bool {
  @inward.covers(k, time) or @outward.covers(k, time)
}

pub spec fn Bookings.has_nudges_of<n>(self, other: Bookings<n>, k: Int) -> Bool {
  0 <= k < n
    and identical(@inward.start[k], other.inward.start[k])
    and identical(@inward.end[k], other.inward.end[k])
    and identical(@outward.start[k], other.outward.start[k])
    and identical(@outward.end[k], other.outward.end[k])
}

// Whether lane k's nudges are sound, and the inward one is over before the outward one starts.
pub spec fn Bookings.is_sound<n>(self, k: Int) -> Bool {
  @inward.is_sound(k)
    and @outward.is_sound(k)
    and if @inward.start[k] < @inward.end[k] and @outward.start[k] < @outward.end[k] {
      @inward.end[k] <= @outward.start[k]
    }
}

// No nudge is this far from a sprint's origin.
pub const far = 1e19

// Whether every lane has a rank, and two nudges that are in order.
pub spec fn Bookings.are_in_order<n>(self) -> Bool {
  every k in 0..n {
    -far <= @inward.start[k] <= @inward.end[k] <= @outward.start[k] <= @outward.end[k] <= far
      and @inward.sign[k] != 0.0
      and @outward.sign[k] != 0.0
      and @rank[k] == @rank[k]
  }
}

pub inline fn Bookings.check_order<n>(self) -> Bool {
  proved require n <= 16
  claim result == @are_in_order()

  not lanes.any<n>(
    k => not ((-far <= @inward.start[k])
      & (@inward.start[k] <= @inward.end[k])
      & (@inward.end[k] <= @outward.start[k])
      & (@outward.start[k] <= @outward.end[k])
      & (@outward.end[k] <= far)
      & (@inward.sign[k] != 0.0)
      & (@outward.sign[k] != 0.0)
      & (@rank[k] == @rank[k]))
  )
}

// Whether lane k should have the supply at this time, if these are its only rivals.
pub spec fn Bookings.beats<n>(self, rivals: [Rival], k: Int, time: F64) -> Bool {
  @wants(k, time) and not is_blocked(rivals, @rank[k], time)
}

pub inline fn Nudges.put<n, m>(edit self, k: Size, other: Nudges<m>, j: Size) {
  require k < n, j < m

  lanes.put(edit @start, k, other.start[j])
  lanes.put(edit @end, k, other.end[j])
  lanes.put(edit @sign, k, other.sign[j])
}

// Something that can cut a pulse short: another nudge, or any ball reaching an edge of its shadow.
pub data Rival {
  start: Whole,
  end: Whole,
  rank: Whole,
  cuts_below: Whole,  // Its start ends any pulse whose rank is below this.
}

pub spec fn Rival.is_sound(self) -> Bool {
  @start <= @end and if @start < @end { @rank <= @cuts_below }
}

pub spec fn is_among(rival: Rival, rivals: [Rival]) -> Bool {
  any other in rivals { identical(other, rival) }
}

pub spec fn is_blocked(rivals: [Rival], rank: F64, time: F64) -> Bool {
  any rival in rivals { rival.start <= time < rival.end and rank < rival.rank }
}

pub spec fn block_as_much(rivals: [Rival], others: [Rival]) -> Bool {
  every rank: F64 {
    every time: F64 {
      if is_blocked(others, rank, time) { is_blocked(rivals, rank, time) }
    }
  }
}

const any_rank = F64.infinity()

pub inline fn Rival.edge(time: Whole) -> Rival {
  Rival { start: time, end: time, rank: 0.0, cuts_below: any_rank }
}

pub inline fn Bookings.inward_rival<n>(self, k: Size) -> Rival {
  require k < n

  Rival { start: @inward.start[k], end: @inward.end[k], rank: @rank[k], cuts_below: any_rank }
}

pub inline fn Bookings.outward_rival<n>(self, k: Size) -> Rival {
  require k < n

  (start, end, rank) = (@outward.start[k], @outward.end[k], @rank[k])
  Rival { start, end, rank, cuts_below: if start < end { rank } else { -any_rank } }
}

// The inward nudges are in the first n slots, and the outward ones in the next n.
pub inline fn Bookings.rival<n>(self, slot: Size) -> Rival {
  require slot < 2 * n

  if slot < n { @inward_rival(slot) } else { @outward_rival(slot - n) }
}

// Adds a round with each lane's first pulse from its `cursor` on, and moves the cursor to its end.
// Returns false, and adds nothing, if no lane has one that ends before the horizon.
pub inline fn Bookings.fire<n>(
  self,
  rivals: [Rival],
  horizon: Whole,
  edit cursor: [Whole; n],
  edit rounds: List<Pulses<n>>,
) -> Bool {
  proved require n <= 16 and every rival in rivals { rival.is_sound() }

  // A magnet is on for all the time that its lane wins, as far as the cursor goes, and for no
  // other.
  claim every k in 0..n {
    if @is_sound(k) and (old cursor)[k] == (old cursor)[k] {
      (old cursor)[k] <= cursor[k] and every time: F64 {
        is_on(rounds, k, time)
          == (is_on(old rounds, k, time)
            or ((old cursor)[k] <= time < cursor[k] and @beats(rivals, k, time)))
      }
    }
  }

  claim every k in 0..n {
    if end_before(old rounds, k, horizon) { end_before(rounds, k, horizon) }
  }

  // All that may be left in the end is a pulse that lasts until the horizon.
  claim every k in 0..n {
    if not result and @is_sound(k) and (old cursor)[k] == (old cursor)[k] {
      every time: F64 {
        if cursor[k] <= time < horizon { @beats(rivals, k, time) == @beats(rivals, k, cursor[k]) }
      }
    }
  }

  pulses = @next_won(rivals, edit cursor).before(horizon)
  for k in 0..n {
    cursor[k] = if pulses.sign[k] != 0.0 { pulses.end[k] } else { cursor[k] }
  }

  if not lanes.any<n>(k => pulses.sign[k] != 0.0) { return false }
  rounds.push(pulses)
  true
}

// Moves each cursor past the time that its lane doesn't win, and returns what it wins from there.
inline fn Bookings.next_won<n>(self, rivals: [Rival], edit cursor: [Whole; n]) -> Nudges<n> {
  proved require n <= 16 and every rival in rivals { rival.is_sound() }
  claim every k in 0..n {
    if @is_sound(k) and (old cursor)[k] == (old cursor)[k] {
      result.is_sound(k)
        and (old cursor)[k] <= cursor[k]
        and cursor[k] == result.start[k]
        and every time: F64 {
          if (old cursor)[k] <= time
              and (time < result.end[k] or result.end[k] <= result.start[k]) {
            @beats(rivals, k, time) == result.covers(k, time)
          }
        }
    }
  }

  loop {
    invariant every k in 0..n {
      if @is_sound(k) and (old cursor)[k] == (old cursor)[k] {
        (old cursor)[k] <= cursor[k] and every time: F64 {
          if (old cursor)[k] <= time < cursor[k] { not @beats(rivals, k, time) }
        }
      }
    }

    var next = @next_wanted(cursor)
    cursor = next.yield_to(rivals, @rank)

    // A lane that had to wait for a rival starts again from there.
    if not lanes.any<n>(k => cursor[k] > next.start[k]) { return next }
  }
}

// What's left of each lane's first nudge that isn't over by its cursor.
inline fn Bookings.next_wanted<n>(self, cursor: [Whole; n]) -> Nudges<n> {
  claim every k in 0..n {
    if @is_sound(k) and cursor[k] == cursor[k] {
      result.is_sound(k) and cursor[k] <= result.start[k] and every time: F64 {
        if cursor[k] <= time and (time < result.end[k] or result.end[k] <= result.start[k]) {
          @wants(k, time) == result.covers(k, time)
        }
      }
    }
  }

  var next = Nudges<n> {}
  for k in 0..n {
    start = greater(cursor[k], @inward.start[k])
    is_inward = start < @inward.end[k]
    next.start[k] = if is_inward { start } else { greater(cursor[k], @outward.start[k]) }
    next.end[k] = if is_inward { @inward.end[k] } else { @outward.end[k] }
    next.sign[k] = if is_inward { @inward.sign[k] } else { @outward.sign[k] }
  }

  next
}

// Ends each nudge where a rival cuts it, and returns when the rivals that block its start are over.
inline fn Nudges.yield_to<n>(edit self, rivals: [Rival], rank: [Whole; n]) -> [Whole; n] {
  proved require every rival in rivals { rival.is_sound() }
  claim identical(@start, old @start) and identical(@sign, old @sign)
  claim every k in 0..n {
    if (old self).is_sound(k) {
      has_yielded(rivals, rank[k], @start[k], (old @end)[k], result[k], @end[k])
    }
  }

  var free_from = copy @start
  for rival in rivals {
    for k in 0..n {
      is_ahead = rival.start > @start[k]
      cuts = is_ahead & (rank[k] < rival.cuts_below)
      @end[k] = lesser(@end[k], if cuts { rival.start } else { any_rank })
      blocks = (not is_ahead) & (rank[k] < rival.rank)
      free_from[k] = greater(free_from[k], if blocks { rival.end } else { -any_rank })
    }
  }

  free_from
}

spec fn has_yielded(
  rivals: [Rival],
  rank: F64,
  start: F64,
  end: F64,
  free_from: F64,
  cut: F64,
) -> Bool {
  start <= free_from and cut <= end and (start < cut) == (start < end) and every time: F64 {
    (if start <= time < free_from { is_blocked(rivals, rank, time) })
      and if free_from <= time < cut { not is_blocked(rivals, rank, time) }
  }
}

// Each nudge as a pulse, unless it's empty or lasts until the horizon.
pub inline fn Nudges.before<n>(self, horizon: Whole) -> Pulses<n> {
  claim identical(result.start, @start) and identical(result.end, @end)
  claim every k in 0..n {
    (result.sign[k] != 0.0) == (@sign[k] != 0.0 and @start[k] < @end[k] < horizon)
  }

  var pulses = Pulses<n> { start: @start, end: @end }
  for k in 0..n {
    fires = (@start[k] < @end[k]) & (@end[k] < horizon)
    pulses.sign[k] = if fires { @sign[k] } else { 0.0 }
  }

  pulses
}

// What the rivals leave of each lane's nudge. That's nearly always one stretch or nothing, which is
// quicker to find than `fire` is.
pub data Shares {
  nudges: Nudges<lane_count> = Nudges {},
  broken: u16 = 0,  // A bit for each lane whose nudge may be in pieces. Those are left whole.
}

pub spec fn Shares.are_left_of(
  self,
  nudges: Nudges<lane_count>,
  rank: Row,
  rivals: [Rival],
  now: F64,
) -> Bool {
  every k in 0..lane_count {
    if nudges.is_sound(k) {
      @nudges.is_sound(k) and every time: F64 {
        @nudges.covers(k, time)
          == (nudges.covers(k, time)
            and now <= time
            and (has_bit(@broken, k) or not is_blocked(rivals, rank[k], time)))
      }
    }
  }
}

pub inline fn Shares.new(
  nudges: Nudges<lane_count>,
  rank: Row,
  rivals: [Rival],
  now: Whole,
) -> Shares {
  proved require now == now and every rival in rivals { rival.is_sound() }
  claim result.are_left_of(nudges, rank, rivals, now)

  var start = zeros
  for k in 0..lane_count { start[k] = greater(nudges.start[k], now) }

  // A share lies between the rivals that block the nudge's start and those that block its end.
  var won_from = copy start, lost_from = copy nudges.end, first_cut = copy nudges.end
  for at, rival in rivals {
    invariant every k in 0..lane_count {
      if nudges.is_sound(k) {
        start[k] <= won_from[k]
          and lost_from[k] <= nudges.end[k]
          and first_cut[k] <= nudges.end[k]
          and every time: F64 {
            (if start[k] <= time < won_from[k] or lost_from[k] <= time < nudges.end[k] {
              is_blocked(rivals[..at], rank[k], time)
            })
              and if won_from[k] <= time < first_cut[k] {
                not is_blocked(rivals[..at], rank[k], time)
              }
          }
      }
    }

    for k in 0..lane_count {
      (loses, is_ahead) = (rank[k] < rival.rank, rival.start > start[k])
      blocks_start = loses & (not is_ahead)
      blocks_end = loses & (rival.end >= nudges.end[k])
      cuts = is_ahead & (rank[k] < rival.cuts_below)
      won_from[k] = greater(won_from[k], if blocks_start { rival.end } else { -any_rank })
      lost_from[k] = lesser(lost_from[k], if blocks_end { rival.start } else { any_rank })
      first_cut[k] = lesser(first_cut[k], if cuts { rival.start } else { any_rank })
    }
  }

  var shares = Nudges<lane_count> { sign: nudges.sign }
  for k in 0..lane_count {
    is_broken = greater(first_cut[k], won_from[k]) < lost_from[k]
    shares.start[k] = if is_broken { start[k] } else { won_from[k] }
    shares.end[k] = if is_broken { nudges.end[k] } else { lost_from[k] }
  }

  broken = masks.bitmask_x16(k => greater(first_cut[k], won_from[k]) < lost_from[k])
  Shares { nudges: shares, broken }
}

// A bit for each lane whose share an edge at this time would cut in two.
pub inline fn Shares.cut_by(self, time: Whole) -> u16 {
  claim if result != 0 { time == time }

  masks.bitmask_x16(k => (@nudges.start[k] < time) & (time < @nudges.end[k]))
}
