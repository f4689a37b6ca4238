// Works out the pulses that Supply would give to sixteen pendulums, without going through them in
// order of time. Most nudges overlap nothing, so it first finds the few that do.
import masks
import ./ball { Pulses }
import ./lanes { Row, Whole, greater, lane_count, lesser, zeros }

// A nudge for each lane, which is empty if it has none. `sign` is 1 to push and -1 to pull.
pub data Nudges { start: Row = zeros, end: Row = zeros, sign: Row = zeros }

// Each lane's nudges for its present pass, or else its next. The inward one starts as the ball
// enters its shadow, even if it's empty.
pub data Bookings {
  inward: Nudges = Nudges {},
  outward: Nudges = Nudges {},
  rank: Row = zeros,  // The higher rank gets the supply. No two pendulums have the same.
}

// Something that can cut a pulse short: another nudge, or any ball reaching an edge of its shadow.
pub data Rival {
  start: Whole,
  end: Whole,
  rank: Whole,
  cuts_below: Whole,  // Its start ends any pulse whose rank is below this.
}

const any_rank = F64.infinity()

pub inline fn Rival.edge(time: Whole) -> Rival {
  Rival { start: time, end: time, rank: 0.0, cuts_below: any_rank }
}

// The inward nudges are in slots 0 to 15, and the outward ones in 16 to 31.
pub type Slot = masks.Lane32
const slot_count = 2 * lane_count

pub inline fn Bookings.rival(self, slot: Slot) -> Rival {
  k = slot % lane_count
  rank = @rank[k]
  if slot < lane_count {
    return Rival { start: @inward.start[k], end: @inward.end[k], rank, cuts_below: any_rank }
  }

  (start, end) = (@outward.start[k], @outward.end[k])
  Rival { start, end, rank, cuts_below: if start < end { rank } else { -any_rank } }
}

// The stretch of time in which pulses are being given out. It starts at the end of the last pulse.
// A pulse that would end at the horizon or after is left for the next window.
pub type Window { pub readonly now: Whole, pub readonly horizon: Whole, ticks_per_nano: F64 }

// A time in a window, rounded so that 32 of them fit in a vector.
pub type Tick = i16
const last_tick = 32_000

pub inline fn Window.new(now: Whole, horizon: Whole) -> Window {
  Window { now, horizon, ticks_per_nano: F64(last_tick) / (horizon - now) }
}

// A time outside the window gets the tick of the nearer end.
pub inline fn Window.tick(self, time: Whole) -> Tick {
  i16(((time - @now) * @ticks_per_nano).to_int_clamped(0, last_tick))
}

// The first and last tick of each slot's nudge.
pub data Spans {
  first: [Tick; slot_count] = [0; slot_count],
  last: [Tick; slot_count] = [0; slot_count],
}

// A nudge that's outside the window gets a span that overlaps nothing.
pub inline fn Spans.new(bookings: Bookings, window: Window) -> Spans {
  var spans = Spans {}
  spans.mark(0, bookings.inward, window)
  spans.mark(lane_count, bookings.outward, window)
  spans
}

inline fn Spans.mark(edit self, first_slot: Int, nudges: Nudges, window: Window) {
  require 0 <= first_slot <= lane_count

  for k in 0..lane_count {
    is_inside = (nudges.start[k] < window.horizon) & (nudges.end[k] > window.now)
    @first[first_slot + k] = if is_inside { window.tick(nudges.start[k]) } else { last_tick + 1 }
    @last[first_slot + k] = if is_inside { window.tick(nudges.end[k]) } else { -1 }
  }
}

// A bit for each slot whose span overlaps this one.
inline fn Spans.touching(self, first: Tick, last: Tick) -> u32 {
  masks.bitmask_x32(slot => (@first[slot] <= last) & (first <= @last[slot]))
}

// A bit for each slot whose span overlaps one of `others`. If those are the same spans, a slot's
// overlap with itself doesn't count.
pub inline fn Spans.overlapping(self, others: Spans, is_same: Bool) -> u32 {
  var once: u32 = 0, twice: u32 = 0
  for slot in 0..slot_count {
    touched = @touching(others.first[slot], others.last[slot])
    twice |= once & touched
    once |= touched
  }

  if is_same { twice } else { once }
}

// This is a quick test, which is true of every tick that a nudge covers and of a few others.
pub inline fn Spans.may_cover(self, tick: Tick) -> Bool { @touching(tick, tick) != 0 }

// Whether an edge at this time would cut one of the nudges in two.
pub inline fn Bookings.covers(self, time: Whole) -> Bool {
  masks.bitmask_x16(k => {
    ((@inward.start[k] < time) & (time < @inward.end[k]))
      | ((@outward.start[k] < time) & (time < @outward.end[k]))
  }) != 0
}

// Sets `pulses` to each lane's first pulse from its `cursor` on, and moves the cursor to its end.
// Returns false if no lane has one before the horizon.
pub inline fn Bookings.fire(
  self,
  rivals: [Rival],
  horizon: Whole,
  edit cursor: Row,
  edit pulses: Pulses,
) -> Bool {
  loop {
    for k in 0..lane_count {
      start = greater(cursor[k], @inward.start[k])
      is_inward = start < @inward.end[k]
      pulses.start[k] = if is_inward { start } else { greater(cursor[k], @outward.start[k]) }
      pulses.end[k] = if is_inward { @inward.end[k] } else { @outward.end[k] }
      pulses.sign[k] = if is_inward { @inward.sign[k] } else { @outward.sign[k] }
    }

    cursor = pulses.start
    for rival in rivals {
      for k in 0..lane_count {
        is_ahead = rival.start > pulses.start[k]
        cuts = is_ahead & (@rank[k] < rival.cuts_below)
        pulses.end[k] = if cuts { lesser(pulses.end[k], rival.start) } else { pulses.end[k] }
        blocks = (not is_ahead) & (@rank[k] < rival.rank)
        cursor[k] = if blocks { greater(cursor[k], rival.end) } else { cursor[k] }
      }
    }

    // A lane that had to wait for a rival starts again from there.
    if masks.bitmask_x16(k => cursor[k] > pulses.start[k]) == 0 { break }
  }

  for k in 0..lane_count {
    fires = (pulses.start[k] < pulses.end[k]) & (pulses.end[k] < horizon)
    pulses.sign[k] = if fires { pulses.sign[k] } else { 0.0 }
    cursor[k] = if fires { pulses.end[k] } else { cursor[k] }
  }

  masks.bitmask_x16(k => pulses.sign[k] != 0.0) != 0
}
