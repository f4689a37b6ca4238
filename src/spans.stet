// Finds what overlaps what in a window of time. Times are rounded to 16 bits here, so that one
// instruction compares all 32 of a squad's nudges. That can only add overlaps, and never lose one.
part proofs/spans

import masks
import ./lanes { Row, Whole, lane_count }
import ./supply_lanes { Bookings, Nudges, far }

// The stretch of time in which pulses are being given out. It starts at the end of the last pulse.
// A pulse that would end at the horizon or after is left for the next window.
pub type Window { pub readonly now: Whole, pub readonly horizon: Whole, ticks_per_nano: F64 }
  where -1e16 <= now, now + 1.0 <= horizon <= 1e16, 0.0 < ticks_per_nano < 1e9

pub type Tick = i16
pub const last_tick = 31_999
pub const no_tick = last_tick + 1  // No span has this one.

pub inline fn Window.new(now: Whole, horizon: Whole) -> Window {
  Window { now, horizon, ticks_per_nano: F64(last_tick) / (horizon - now) }
}

pub spec fn Window.has(self, time: F64) -> Bool { @now <= time < @horizon }

// A time outside the window gets the tick of the nearer end.
pub inline fn Window.tick(self, time: Whole) -> Tick {
  i16(((time - @now) * @ticks_per_nano).to_int_clamped(0, last_tick))
}

// A time at the horizon or after gets `no_tick`.
pub inline fn Window.ticks(self, times: Row) -> [Tick; lane_count] {
  var ticks = [Tick(0); lane_count]
  for k in 0..lane_count {
    ticks[k] = if times[k] < @horizon { @tick(times[k]) } else { no_tick }
  }

  ticks
}

// A squad's inward nudges are in slots 0 to 15, and its outward ones in 16 to 31.
pub const slot_count = 2 * lane_count

// Clears the lowest bit that's set, and returns its slot.
pub inline fn take_lowest(edit slots: u32) -> masks.Lane32 {
  require slots != 0
  claim has_bit(old slots, result)
  claim every slot in 0..slot_count {
    has_bit(slots, slot) == (has_bit(old slots, slot) and slot != result)
  }

  slot = slots.trailing_zeros()
  slots &= slots - 1
  slot
}

// The first and last tick of each slot's nudge.
pub data Spans {
  first: [Tick; slot_count] = [0; slot_count],
  last: [Tick; slot_count] = [0; slot_count],
}

// Whether each span is a range of ticks, or else holds none.
pub spec fn Spans.are_sound(self) -> Bool {
  every slot in 0..slot_count {
    0 <= @first[slot] <= @last[slot] <= last_tick or (@first[slot] == no_tick and @last[slot] == -1)
  }
}

pub spec fn Spans.holds(self, slot: Int, tick: Int) -> Bool {
  0 <= slot < slot_count and @first[slot] <= tick <= @last[slot]
}

pub spec fn Spans.overlaps(self, slot: Int, other: Spans, their_slot: Int) -> Bool {
  0 <= slot < slot_count
    and 0 <= their_slot < slot_count
    and @first[slot] <= other.last[their_slot]
    and other.first[their_slot] <= @last[slot]
}

// Whether one of any two spans that overlap is among the suspects.
pub spec fn Spans.are_caught_by(self, suspects: u32) -> Bool {
  every a in 0..slot_count {
    every b in 0..slot_count {
      if a != b and @overlaps(a, self, b) { has_bit(suspects, a) or has_bit(suspects, b) }
    }
  }
}

// Whether only the suspects overlap the other spans.
pub spec fn Spans.meet_only_by(self, suspects: u32, other: Spans) -> Bool {
  every a in 0..slot_count {
    every b in 0..slot_count {
      if @overlaps(a, other, b) { has_bit(suspects, a) }
    }
  }
}

// Whether each span holds the tick of every time in the window that its nudge wants.
pub spec fn Spans.stand_for(self, bookings: Bookings<lane_count>, window: Window) -> Bool {
  @are_sound() and every k in 0..lane_count {
    every time: F64 {
      if window.has(time) {
        (if bookings.inward.covers(k, time) { @holds(k, window.tick(time)) })
          and if bookings.outward.covers(k, time) { @holds(lane_count + k, window.tick(time)) }
      }
    }
  }
}

// A nudge that's outside the window gets a span that overlaps nothing.
pub inline fn Spans.new(bookings: Bookings<lane_count>, window: Window) -> Spans {
  proved require bookings.are_in_order()
  claim result.stand_for(bookings, window)

  // Each nudge's ticks are in the order of its times.
  prove every k in 0..lane_count {
    window.ticks_span(bookings.inward.start[k], bookings.inward.end[k])
      and window.ticks_span(bookings.outward.start[k], bookings.outward.end[k])
  } by {
    ticks_span(window, bookings.inward.start[k], bookings.inward.end[k])

    // The same goes for the outward one.
    ticks_span(window, bookings.outward.start[k], bookings.outward.end[k])
  }

  var spans = Spans {}
  spans.fill(0, bookings.inward, window)
  spans.fill(lane_count, bookings.outward, window)
  spans
}

inline fn Spans.fill(edit self, first_slot: Int, nudges: Nudges<lane_count>, window: Window) {
  require 0 <= first_slot <= lane_count

  for k in 0..lane_count {
    is_inside = (nudges.start[k] < window.horizon) & (nudges.end[k] > window.now)
    @first[first_slot + k] = if is_inside { window.tick(nudges.start[k]) } else { no_tick }
    @last[first_slot + k] = if is_inside { window.tick(nudges.end[k]) } else { -1 }
  }
}

// These each return a bit for every slot that they're true of.
pub inline fn Spans.occupied(self) -> u32 { masks.bitmask_x32(slot => @last[slot] >= 0) }

pub inline fn Spans.touching(self, first: Tick, last: Tick) -> u32 {
  claim every slot in 0..slot_count {
    has_bit(result, slot) == (@first[slot] <= last and first <= @last[slot])
  }

  masks.bitmask_x32(slot => (@first[slot] <= last) & (first <= @last[slot]))
}

pub inline fn Spans.holding(self, ticks: [Tick; lane_count]) -> u32 {
  var even = [u16.max_value(); slot_count], odd = [u16.max_value(); slot_count]
  for k in 0..lane_count / 2 {
    for slot in 0..slot_count {
      even[slot] = min(even[slot], @distance(slot, ticks[2 * k]))
      odd[slot] = min(odd[slot], @distance(slot, ticks[2 * k + 1]))
    }
  }

  masks.bitmask_x32(slot => @reaches(slot, min(even[slot], odd[slot])))
}

// Of any two spans that overlap, one holds the other's start.
pub inline fn Spans.holding_another(self) -> u32 {
  proved require @are_sound()
  claim @are_caught_by(result)

  var even = [u16.max_value(); slot_count], odd = [u16.max_value(); slot_count]
  for k in 0..lane_count {
    invariant every slot in 0..slot_count {
      every other in 0..2 * k {
        if other != slot { min(even[slot], odd[slot]) <= @distance(slot, @first[other]) }
      }
    }

    for slot in 0..slot_count {
      (a, b) = (2 * k, 2 * k + 1)
      even[slot] = if slot == a { even[slot] } else { min(even[slot], @distance(slot, @first[a])) }
      odd[slot] = if slot == b { odd[slot] } else { min(odd[slot], @distance(slot, @first[b])) }
    }
  }

  masks.bitmask_x32(slot => @reaches(slot, min(even[slot], odd[slot])))
}

// How far a tick is past a span's start. One before it wraps around to further than any span
// reaches.
inline fn Spans.distance(self, slot: masks.Lane32, tick: Tick) -> u16 {
  u16.wrap(tick -% @first[slot])
}

inline fn Spans.reaches(self, slot: masks.Lane32, distance: u16) -> Bool {
  (@last[slot] >= 0) & (distance <= @distance(slot, @last[slot]))
}
