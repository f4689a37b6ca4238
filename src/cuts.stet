// The times at which one magnet has no power.
import ./events { Event, is_cut_off }
import ./fixed { Nanos }
import ./supply { Nudge, Supply }

// From `start` up to but not including `end`.
pub data Cut { start: Nanos, end: Nanos } where start < end

pub type Cuts { merged: List<Cut> }
  claim are_apart(@merged)

spec fn are_apart(cuts: [Cut]) -> Bool {
  every later in 0..cuts.size {
    every earlier in 0..later { cuts[earlier].end < cuts[later].start }
  }
}

spec fn is_in_any(cuts: [Cut], time: Int) -> Bool {
  any cut in cuts { cut.start <= time < cut.end }
}

pub spec fn Cuts.cover(self, time: Int) -> Bool { is_in_any(@merged, time) }

pub spec fn Cuts.spare(self, start: Int, end: Int) -> Bool {
  every time in start..end { not @cover(time) }
}

// They may overlap, and come in any order.
pub fn Cuts.new(cuts: [Cut]) -> Cuts {
  claim every time: Int { result.cover(time) == is_in_any(cuts, time) }

  sorted = cuts.sorted_by(cut => cut.start)
  var merged = List<Cut>()
  for at, cut in sorted {
    invariant every time: Int { is_in_any(merged, time) == is_in_any(sorted[..at], time) }
    invariant if merged.size > 0 {
      every later in sorted[at..] { merged[merged.size - 1].start <= later.start }
    }

    if merged.size > 0 and cut.start <= merged[merged.size - 1].end {
      edit last = merged[merged.size - 1]
      last.end = max(last.end, cut.end)
    } else {
      merged.push(cut)
    }
  }

  Cuts { merged }
}

// Those that the events deal to the magnet at this place in the row.
pub fn cuts_of(events: [Event], index: Size) -> Cuts {
  claim every time: Int { result.cover(time) == is_cut_off(events, index, time) }

  var own = List<Cut>()
  for done, event in events {
    invariant every time: Int {
      is_in_any(own, time) == is_cut_off(events[..done], index, time)
    }

    if event.befalls(index) and event.can_happen() and event.what is :cut(length) {
      start = fixed.from_duration(event.at)
      own.push(Cut { start, end: start + fixed.from_duration(length) })
    }
  }

  Cuts(own)
}

// Books the parts of a nudge that have power. The rest never competes for the supply.
pub fn Cuts.book_around(self, nudge: Nudge, edit supply: Supply) {
  claim supply.now == old supply.now
  claim every part in supply.booked {
    (old supply.booked).has(part) or (part.is_part_of(nudge) and @spare(part.start, part.end))
  }

  var start = nudge.start
  for index in @merged.partition_point(cut => cut.end <= nudge.start)..@merged.size {
    cut = @merged[index]
    if cut.start >= nudge.end { break }
    if start < cut.start { supply.book(Nudge { ..nudge, start, end: cut.start }) }
    start = cut.end
  }

  if start < nudge.end { supply.book(Nudge { ..nudge, start }) }
}

type Small = Int where 0 <= it < 12

test "a nudge is booked for just the time that no cut takes" (
  outages: List<(Small, Small)>,
  start: Small,
  width: Small,
) {
  cuts = outages.map(((at, length)) => Cut { start: 2 * at, end: 2 * at + length / 2 + 1 })
  nudge = Nudge { pendulum: 3, start, end: start + width + 1, polarity: :push, urgency: 7 }
  var supply = Supply()
  Cuts(cuts).book_around(nudge, edit supply)
  for time in 0..30 {
    has_power = not cuts.any(cut => cut.start <= time < cut.end)
    expect supply.booked.count(part => part.start <= time < part.end)
      == Int(has_power and nudge.start <= time < nudge.end)
  }

  expect supply.booked.all(part => Nudge { ..part, start, end: nudge.end } == nudge)
}
