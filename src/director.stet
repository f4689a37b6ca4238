// Works out what a window does to every squad.
//
// Each squad first learns which nudges overlap its own, and gives every ball at most two pulses.
// But a nudge may be broken in pieces by its rivals, or cut by another ball's exit from its shadow,
// which isn't known until that ball has felt its own pulses. About one pass in six is, and is run
// again in a batch. That moves its own exit, and so on. An exit depends only on earlier ones, so
// this settles.
part proofs/director

import ./ball { is_on }
import ./batch { Batch, seat_count }
import ./fairness { is_served, is_settled }
import ./lanes { Row, Whole, greater, lane_count, lesser }
import ./rehearsal { Contests, Rehearsal }
import ./spans { Spans, Window, slot_count, take_lowest }
import ./squad { Squad, never_due }
import ./timeline { Timeline }

// How many rivals a window's batches may go through, for each squad, before stepping would be
// quicker. A row that keeps its pattern needs about 5, and one that swamps the supply needs
// hundreds.
const rivals_worth_settling = 200

// This is all working space, which is kept from one window to the next to save allocating it.
pub type Director { pub readonly rehearsals: List<Rehearsal>, batch: Batch, timeline: Timeline }

pub fn Director.new(squads: [Squad]) -> Director {
  require squads.size >= 1

  var batch = Batch {}
  for seat in 0..seat_count { batch.courses.put(seat, squads[0].balls.courses, 0) }
  Director { rehearsals: List.filled(squads.size, Rehearsal()), batch, timeline: Timeline() }
}

// Whether this pendulum's magnet is on at this time, in the window that was last settled.
pub spec fn Director.powers(self, pendulum: Int, time: F64) -> Bool {
  0 <= pendulum < @rehearsals.size * lane_count
    and is_on(@rehearsals[pendulum / lane_count].outcome.rounds, pendulum % lane_count, time)
}

// When its ball left its shadow in that window, or `never_due` if it didn't.
pub spec fn Director.exit(self, pendulum: Int) -> F64 {
  if 0 <= pendulum < @rehearsals.size * lane_count {
    @rehearsals[pendulum / lane_count].outcome.exits[pendulum % lane_count]
  } else {
    never_due
  }
}

// Leaves each squad's outcome in its rehearsal. Returns false if a check fails, or if the window is
// better left to stepping.
pub inline fn Director.settle(edit self, squads: [Squad], window: Window) -> Bool {
  require @rehearsals.size == squads.size
  proved require fairness.are_in_order(squads)
  claim @rehearsals.size == squads.size
  claim if result {
    every index, rehearsal in @rehearsals {
      every k in 0..lane_count { is_settled(squads, index, k, window, rehearsal.outcome) }
    }
  }

  @find_rivals(squads, window)
  prove every at in 0..squads.size { @rehearsals[at].has_all_rivals(squads, at, window) } by {
    meeting_finds_all_rivals(@rehearsals, squads, at, window)
  }

  for index in 0..squads.size {
    invariant every at in 0..index {
      is_under_way(@rehearsals[at], squads, at, window, @batch, seat_count)
    }

    if not @rehearsals[index].run(squads, index, window) { return false }
  }

  @find_cuts(window)
  var budget = rivals_worth_settling * squads.size
  loop {
    // Between batches every lane is settled or stale, so all are settled once none is stale.
    invariant @is_under_way(squads, window, seat_count)

    if not @fill_batch(squads, window) { return true }
    budget -= @batch.rivals.size
    if budget < 0 { return false }
    if not @batch.run(squads, window) { return false }
    if not @empty_batch(squads, window) { return false }
  }
}

// Of any two nudges that overlap, at least one is a suspect, and is compared with the other. A
// single squad finds its suspects sooner without the timeline.
inline fn Director.find_rivals(edit self, squads: [Squad], window: Window) {
  require @rehearsals.size == squads.size
  proved require fairness.are_in_order(squads)
  claim have_begun(@rehearsals, squads, window, squads.size)
    and have_met(@rehearsals, squads, squads.size)

  if squads.size > 1 { @timeline.clear() }
  for ours, squad in squads {
    // The squads before this one know of all their overlaps with each other.
    invariant have_begun(@rehearsals, squads, window, ours) and have_met(@rehearsals, squads, ours)
    invariant every at in 0..ours {
      if squads.size > 1 { @timeline.has_marked(@rehearsals[at].spans) }
    }

    @rehearsals[ours].begin(squad, window)
    own = @rehearsals[ours].spans
    suspects = if squads.size > 1 { @timeline.mark(own) } else { own.holding_another() }
    for theirs in 0..ours + 1 {
      invariant have_begun(@rehearsals, squads, window, ours + 1)
        and have_met(@rehearsals, squads, ours)

      invariant every at in 0..theirs {
        has_met(@rehearsals, squads, ours, at) and has_met(@rehearsals, squads, at, ours)
      }

      introduce(edit @rehearsals, squads, ours, suspects, theirs)
    }
  }
}

// Tells two squads' rehearsals of each other's nudges that overlap theirs.
inline fn introduce(
  edit rehearsals: [Rehearsal],
  squads: [Squad],
  ours: Size,
  suspects: u32,
  theirs: Size,
) {
  require theirs <= ours < rehearsals.size, rehearsals.size == squads.size
  proved require fairness.are_in_order(squads)
  proved require rehearsals[ours].has_real_rivals(squads)
    and rehearsals[theirs].has_real_rivals(squads)
  proved require if ours == theirs {
    rehearsals[ours].spans.are_caught_by(suspects)
  } else {
    rehearsals[ours].spans.meet_only_by(suspects, rehearsals[theirs].spans)
  }

  claim has_met(rehearsals, squads, ours, theirs) and has_met(rehearsals, squads, theirs, ours)
  claim every at, rehearsal in rehearsals {
    rehearsal.spans == (old rehearsals)[at].spans
      and if (old rehearsals)[at].has_real_rivals(squads) { rehearsal.has_real_rivals(squads) }
  }

  claim every a in 0..squads.size {
    every b in 0..squads.size {
      if has_met(old rehearsals, squads, a, b) { has_met(rehearsals, squads, a, b) }
    }
  }

  (to_ours, to_theirs) =
    contests(rehearsals[ours].spans, suspects, rehearsals[theirs].spans, ours == theirs)
  if to_ours.inward | to_ours.outward == 0 { return }
  if ours == theirs {
    inward = to_ours.inward | to_theirs.inward
    rehearsals[ours].add_rivals(squads, ours, Contests {
      inward,
      outward: to_ours.outward | to_theirs.outward,
    })
  } else {
    rehearsals[ours].add_rivals(squads, theirs, to_ours)
    rehearsals[theirs].add_rivals(squads, ours, to_theirs)
  }
}

// Their slots that overlap our suspects, and our suspects that overlap their slots.
inline fn contests(
  ours: Spans,
  suspects: u32,
  theirs: Spans,
  is_same: Bool,
) -> (Contests, Contests) {
  claim every slot in 0..slot_count {
    every other in 0..slot_count {
      if has_bit(suspects, slot)
          and ours.overlaps(slot, theirs, other)
          and not (is_same and slot == other) {
        result.0.has(slot, other) and result.1.has(other, slot)
      }
    }
  }

  var to_ours = Contests {}, to_theirs = Contests {}, left = suspects
  while left != 0 {
    invariant every slot in 0..slot_count {
      every other in 0..slot_count {
        if has_bit(suspects, slot)
            and not has_bit(left, slot)
            and ours.overlaps(slot, theirs, other)
            and not (is_same and slot == other) {
          to_ours.has(slot, other) and to_theirs.has(other, slot)
        }
      }
    }

    slot = take_lowest(edit left)
    bit = u32(1) << slot
    touched = theirs.touching(ours.first[slot], ours.last[slot]) & ~(if is_same { bit } else { 0 })
    to_ours.inward |= if slot < lane_count { touched } else { 0 }
    to_ours.outward |= if slot < lane_count { 0 } else { touched }
    to_theirs.inward |= if touched & 0xffff != 0 { bit } else { 0 }
    to_theirs.outward |= if touched >> lane_count != 0 { bit } else { 0 }
  }

  (to_ours, to_theirs)
}

// Tells every squad of the exits that may fall inside a nudge, sixteen at a time.
inline fn Director.find_cuts(edit self, window: Window) {
  claim @only_grew_staler(old self)

  if @rehearsals.size == 1 { return @add_exits(@rehearsals[0].outcome.exits, window) }

  var suspects = [never_due; lane_count], count: Size = 0
  for index in 0..@rehearsals.size {
    ticks = window.ticks(@rehearsals[index].outcome.exits)
    for k in 0..lane_count {
      suspects[count] = @rehearsals[index].outcome.exits[k]
      count += Int(@timeline.is_wanted(ticks[k]))
      if count == lane_count {
        @add_exits(suspects, window)
        count = 0
      }
    }
  }

  for k in 0..lane_count {
    suspects[k] = if k < count { suspects[k] } else { never_due }
  }

  @add_exits(suspects, window)
}

inline fn Director.add_exits(edit self, exits: Row, window: Window) {
  claim @only_grew_staler(old self)

  ticks = window.ticks(exits)
  for edit rehearsal in @rehearsals { rehearsal.add_exits(exits, ticks) }
}

inline fn Director.move_exit(edit self, before: Whole, after: Whole, window: Window) {
  claim @only_grew_staler(old self)

  (first, last) = (window.tick(lesser(before, after)), window.tick(greater(before, after)))
  for edit rehearsal in @rehearsals {
    if rehearsal.spans.touching(first, last) != 0 { rehearsal.move_exit(before, after) }
  }
}

// Returns false if no lane is stale.
inline fn Director.fill_batch(edit self, squads: [Squad], window: Window) -> Bool {
  require @rehearsals.size == squads.size
  proved require fairness.are_in_order(squads) and @is_under_way(squads, window, seat_count)
  claim @is_under_way(squads, window, 0) and @batch.stands_for(squads, window)
  claim if not result {
    @batch.taken == 0 and every rehearsal in @rehearsals { rehearsal.stale == 0 }
  }

  @batch.clear()
  for index in 0..squads.size {
    invariant @is_under_way(squads, window, 0) and @batch.stands_for(squads, window)

    if @rehearsals[index].stale == 0 { continue }
    @rehearsals[index].enlist(squads, index, window, edit @batch)
    if @batch.taken == seat_count { break }
  }

  @batch.taken > 0
}

// Hands each seat's outcome back to its rehearsal. Returns false if a check fails.
inline fn Director.empty_batch(edit self, squads: [Squad], window: Window) -> Bool {
  require @rehearsals.size == squads.size
  proved require fairness.are_in_order(squads) and @is_under_way(squads, window, 0)
  proved require @batch.taken <= seat_count and every seat in 0..@batch.taken {
    is_served(
      squads,
      @batch.pendulums[seat] / lane_count,
      @batch.pendulums[seat] % lane_count,
      window,
      @batch.rounds,
      seat,
    )
  }

  claim @rehearsals.size == squads.size and if result { @is_under_way(squads, window, seat_count) }

  for seat in 0..@batch.taken {
    invariant @is_under_way(squads, window, seat) and identical(@batch, old @batch)

    (index, k) = (@batch.pendulums[seat] / lane_count, @batch.pendulums[seat] % lane_count)
    before = @rehearsals[index].outcome.exits[k]
    if not @rehearsals[index].take_back(squads, index, k, window, @batch, seat) { return false }
    prove @is_under_way(squads, window, seat + 1)
    after = @rehearsals[index].outcome.exits[k]
    if after != before { @move_exit(before, after, window) }
  }

  true
}
