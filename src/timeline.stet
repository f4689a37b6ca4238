// Which parts of a window some nudge wants. In a long row, this rules out most nudges and exits
// before they're compared with every squad's.
import masks
import ./spans { Spans, Tick, no_tick }

const cell_places = 2  // A cell is 4 ticks.
const stroke = 64      // How many cells are looked at and marked at once.
const cell_count = (no_tick >> cell_places) + stroke

pub type Timeline { cells: [u8; cell_count] = [0; cell_count] }

pub fn Timeline.new() -> Timeline { Timeline {} }

pub inline fn Timeline.clear(edit self) { @cells.fill(0) }

pub inline fn Timeline.is_wanted(self, tick: Tick) -> Bool { @cells[Int(tick) >> cell_places] != 0 }

// Marks the spans as wanted. Returns a bit for each that may overlap one that was marked before it.
pub inline fn Timeline.mark(edit self, spans: Spans) -> u32 {
  var slots = spans.occupied(), overlapping: u32 = 0
  while slots != 0 {
    slot = slots.trailing_zeros()
    slots &= slots - 1
    var at = Int(spans.first[slot]) >> cell_places
    last = Int(spans.last[slot]) >> cell_places
    loop {
      edit cells = @cells[at..at + stroke]
      reach = u8(min(last - at, stroke - 1))
      taken = masks.bitmask_x64(j => (u8(j) <= reach) & (cells[j] != 0))
      for j in 0..stroke {
        cells[j] = if u8(j) <= reach { 1 } else { cells[j] }
      }

      overlapping |= u32(taken != 0) << slot
      at += stroke
      if at > last { break }
    }
  }

  overlapping
}
