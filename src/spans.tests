import ./timeline { Timeline }

// Each tick of this window is a nanosecond.
const window = Window(0.0, F64(last_tick))

// Nudges with these starts and lengths, in slots from 0 on. They may run past either end of the
// window.
fn spans_of(nudges: [(i16, u8)]) -> Spans {
  var bookings = Bookings<lane_count> {}
  for slot, (start, length) in nudges.first_items(slot_count) {
    edit kind = if slot < lane_count { bookings.inward } else { bookings.outward }
    kind.start[slot % lane_count] = F64(start)
    kind.end[slot % lane_count] = F64(start) + F64(Int(length) * 9)
  }

  Spans(bookings, window)
}

fn has_bit(slots: u32, slot: Int) -> Bool { (slots >> slot) & 1 == 1 }

test "a span holds a time from its nudge's start to its end" (nudges: List<(i16, u8)>, time: i16) {
  var times = [1e18; lane_count]
  times[each(0, 15)] = F64(time).abs()
  held = spans_of(nudges).holding(window.ticks(times))
  for slot, (start, length) in nudges.first_items(slot_count) {
    (at, end) = (Int(time).abs(), Int(start) + Int(length) * 9)
    expect has_bit(held, slot) == (Int(start) <= at <= end and at < last_tick and end > 0)
  }
}

test "of two spans that overlap, one is a suspect, by either method" (nudges: List<(i16, u8)>) {
  spans = spans_of(nudges)
  var timeline = Timeline()
  suspects = if each(true, false) { timeline.mark(spans) } else { spans.holding_another() }
  for slot in 0..slot_count {
    others = spans.touching(spans.first[slot], spans.last[slot]) & ~(u32(1) << slot)
    expect has_bit(suspects, slot) or others & ~suspects == 0
  }
}

test "spans that are well apart aren't suspects, and a timeline knows where they are" {
  spans = spans_of([(100, 200), (2000, 0), (2100, 1), (31_990, 9)])
  var timeline = Timeline()
  expect spans.holding_another() == 0 and timeline.mark(spans) == 0
  expect timeline.is_wanted(each(100, 1000, 1900, 2000, 2109, last_tick))
  expect not timeline.is_wanted(each(0, 95, 1904, 2120, no_tick))
}
