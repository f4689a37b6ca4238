// What the director knows at each stage of settling a window.
part of director

// Whether each rehearsal up to `count` has its squad's spans, and only real rivals.
spec fn have_begun(rehearsals: [Rehearsal], squads: [Squad], window: Window, count: Int) -> Bool {
  count <= rehearsals.size and rehearsals.size == squads.size and every at in 0..count {
    rehearsals[at].spans.stand_for(squads[at].bookings, window)
      and rehearsals[at].has_real_rivals(squads)
  }
}

// Whether each of our nudges knows of each of theirs that overlaps it.
spec fn has_met(rehearsals: [Rehearsal], squads: [Squad], ours: Int, theirs: Int) -> Bool {
  0 <= ours < rehearsals.size
    and 0 <= theirs < rehearsals.size
    and rehearsals.size == squads.size
    and every slot in 0..slot_count {
      every other in 0..slot_count {
        if rehearsals[ours].spans.overlaps(slot, rehearsals[theirs].spans, other)
            and (ours != theirs or slot != other) {
          rehearsals[ours].knows(slot, squads[theirs].bookings.rival(other))
        }
      }
    }
}

spec fn have_met(rehearsals: [Rehearsal], squads: [Squad], count: Int) -> Bool {
  every ours in 0..count {
    every theirs in 0..count { has_met(rehearsals, squads, ours, theirs) }
  }
}

proof fn meeting_finds_all_rivals(
  rehearsals: [Rehearsal],
  squads: [Squad],
  index: Int,
  window: Window,
) {
  require 0 <= index < squads.size, fairness.are_in_order(squads)
  require have_begun(rehearsals, squads, window, squads.size)
    and have_met(rehearsals, squads, squads.size)
  claim rehearsals[index].has_all_rivals(squads, index, window)
}

// Whether every lane is settled, or else stale, or waiting in the batch from `first_seat` on.
spec fn Director.is_under_way(self, squads: [Squad], window: Window, first_seat: Int) -> Bool {
  @rehearsals.size == squads.size and every index, rehearsal in @rehearsals {
    is_under_way(rehearsal, squads, index, window, @batch, first_seat)
  }
}

spec fn is_under_way(
  rehearsal: Rehearsal,
  squads: [Squad],
  index: Int,
  window: Window,
  batch: Batch,
  first_seat: Int,
) -> Bool {
  rehearsal.has_shares(squads, index, window) and every k in 0..lane_count {
    is_settled(squads, index, k, window, rehearsal.outcome)
      or has_bit(rehearsal.stale, k)
      or batch.has(index * lane_count + k, first_seat)
  }
}

spec fn Director.only_grew_staler(self, earlier: Director) -> Bool {
  @rehearsals.size == earlier.rehearsals.size
    and identical(@batch, earlier.batch)
    and every index, rehearsal in @rehearsals {
      rehearsal.only_grew_staler(earlier.rehearsals[index])
    }
}
