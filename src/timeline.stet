// Which parts of a window some nudge wants. In a long row, this rules out most nudges and exits
// before they're compared with every squad's.
import masks
import ./spans { Spans, Tick, no_tick, slot_count, take_lowest }

const cell_places = 2  // A cell is 4 ticks.
const stroke = 64      // How many cells are looked at and marked at once.
const cell_count = (no_tick >> cell_places) + stroke

pub type Timeline { cells: [u8; cell_count] = [0; cell_count] }

pub fn Timeline.new() -> Timeline { Timeline {} }

pub inline fn Timeline.clear(edit self) { @cells.fill(0) }

pub inline fn Timeline.is_wanted(self, tick: Tick) -> Bool { @cells[Int(tick) >> cell_places] != 0 }

pub spec fn Timeline.has_marked(self, spans: Spans) -> Bool {
  every slot in 0..slot_count { @has_marked_slot(spans, slot) }
}

spec fn Timeline.has_marked_slot(self, spans: Spans, slot: Int) -> Bool {
  every cell in 0..cell_count {
    if is_in_span(spans, slot, cell) { @cells[cell] != 0 }
  }
}

spec fn is_in_span(spans: Spans, slot: Int, cell: Int) -> Bool {
  0 <= slot < slot_count
    and Int(spans.first[slot]) >> cell_places <= cell <= Int(spans.last[slot]) >> cell_places
}

// Marks the spans as wanted. Returns a bit for each that may overlap one that was marked before it.
pub inline fn Timeline.mark(edit self, spans: Spans) -> u32 {
  proved require spans.are_sound()
  claim @has_marked(spans) and spans.are_caught_by(result)
  claim every earlier: Spans {
    if earlier.are_sound() and (old self).has_marked(earlier) {
      @has_marked(earlier) and spans.meet_only_by(result, earlier)
    }
  }

  var slots = spans.occupied(), overlapping: u32 = 0
  while slots != 0 {
    invariant every cell in 0..cell_count {
      if (old @cells)[cell] != 0 { @cells[cell] != 0 }
    }

    invariant every slot in 0..slot_count {
      if has_bit(slots, slot) {
        spans.last[slot] >= 0
      } else {
        @has_marked_slot(spans, slot) and every cell in 0..cell_count {
          if is_in_span(spans, slot, cell) and (old @cells)[cell] != 0 {
            has_bit(overlapping, slot)
          }
        }
      }
    }

    invariant spans.are_caught_by(overlapping | slots)

    slot = take_lowest(edit slots)
    is_taken =
      @mark_cells(Int(spans.first[slot]) >> cell_places, Int(spans.last[slot]) >> cell_places)
    prove every other in 0..slot_count {
      if spans.overlaps(slot, spans, other) {
        cell = Int(max(spans.first[slot], spans.first[other])) >> cell_places
        is_in_span(spans, slot, cell) and is_in_span(spans, other, cell)
      }
    }

    overlapping |= u32(is_taken) << slot
  }

  prove every earlier: Spans {
    every slot in 0..slot_count {
      every other in 0..slot_count {
        if earlier.are_sound() and spans.overlaps(slot, earlier, other) {
          cell = Int(max(spans.first[slot], earlier.first[other])) >> cell_places
          0 <= cell < cell_count
            and is_in_span(spans, slot, cell)
            and is_in_span(earlier, other, cell)
        }
      }
    }
  }

  overlapping
}

// Returns whether any of them was marked already.
inline fn Timeline.mark_cells(edit self, first: Int, last: Int) -> Bool {
  proved require 0 <= first <= last <= no_tick >> cell_places
  claim every cell in 0..cell_count {
    (@cells[cell] != 0) == (first <= cell <= last or (old @cells)[cell] != 0)
  }

  claim every cell in first..=last {
    if (old @cells)[cell] != 0 { result }
  }

  var at = first, is_taken = false
  loop {
    invariant every cell in 0..cell_count {
      (@cells[cell] != 0) == (first <= cell < at or (old @cells)[cell] != 0)
    }

    edit cells = @cells[at..at + stroke]
    reach = u8(min(last - at, stroke - 1))
    is_taken |= masks.bitmask_x64(j => (u8(j) <= reach) & (cells[j] != 0)) != 0
    for j in 0..stroke {
      cells[j] = if u8(j) <= reach { 1 } else { cells[j] }
    }

    at += stroke
    if at > last { return is_taken }
  }
}
