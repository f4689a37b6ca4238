// Works out what a window does to every squad.
//
// Each squad first learns which nudges overlap its own, and gives every ball at most two pulses.
// But a nudge may be broken in pieces by its rivals, or cut by another ball's exit from its shadow,
// which isn't known until that ball has felt its own pulses. About one pass in six is, and is run
// again in a batch. That moves its own exit, and so on. An exit depends only on earlier ones, so
// this settles.
import ./batch { Batch, seat_count }
import ./lanes { Row, Whole, greater, lane_count, lesser }
import ./rehearsal { Contests, Rehearsal }
import ./spans { Spans, Window }
import ./squad { Squad, never_due }
import ./timeline { Timeline }

// How many rivals a window's batches may go through, for each squad, before stepping would be
// quicker. A row that keeps its pattern needs about 5, and one that swamps the supply needs
// hundreds.
const rivals_worth_settling = 200

// This is all working space, which is kept from one window to the next to save allocating it.
pub type Director { pub readonly rehearsals: List<Rehearsal>, batch: Batch, timeline: Timeline }

pub fn Director.new(squads: [Squad]) -> Director {
  require squads.size >= 1

  var batch = Batch {}
  for seat in 0..seat_count { batch.courses.put(seat, squads[0].balls.courses, 0) }
  Director { rehearsals: List.filled(squads.size, Rehearsal()), batch, timeline: Timeline() }
}

// Leaves each squad's outcome in its rehearsal. Returns false if a check fails, or if the window is
// better left to stepping.
pub inline fn Director.settle(edit self, squads: [Squad], window: Window) -> Bool {
  require @rehearsals.size == squads.size

  @find_rivals(squads, window)
  for index, edit rehearsal in @rehearsals {
    if not rehearsal.run(squads[index], window) { return false }
  }

  @find_cuts(window)
  var budget = rivals_worth_settling * squads.size
  while @fill_batch(squads) {
    budget -= @batch.rivals.size
    if budget < 0 { return false }
    if not @batch.run(window, squads[0].balls.arcsines) { return false }
    for seat in 0..@batch.taken {
      (index, k) = (@batch.pendulums[seat] / lane_count, @batch.pendulums[seat] % lane_count)
      before = @rehearsals[index].outcome.exits[k]
      if not @rehearsals[index].take_back(k, squads[index], window, @batch, seat) { return false }
      after = @rehearsals[index].outcome.exits[k]
      if after != before { @move_exit(before, after, window) }
    }
  }

  true
}

// Of any two nudges that overlap, at least one is a suspect, and is compared with the other. A
// single squad finds its suspects sooner without the timeline.
inline fn Director.find_rivals(edit self, squads: [Squad], window: Window) {
  require @rehearsals.size == squads.size

  if squads.size > 1 { @timeline.clear() }
  for ours, squad in squads {
    @rehearsals[ours].begin(squad, window)
    own = @rehearsals[ours].spans
    suspects = if squads.size > 1 { @timeline.mark(own) } else { own.holding_another() }
    for theirs in 0..=ours {
      (to_ours, to_theirs) = contests(own, suspects, @rehearsals[theirs].spans, ours == theirs)
      if to_ours.inward | to_ours.outward == 0 { continue }
      if ours == theirs {
        inward = to_ours.inward | to_theirs.inward
        @rehearsals[ours].add_rivals(squad, Contests {
          inward,
          outward: to_ours.outward | to_theirs.outward,
        })
      } else {
        @rehearsals[ours].add_rivals(squads[theirs], to_ours)
        @rehearsals[theirs].add_rivals(squad, to_theirs)
      }
    }
  }
}

// Their slots that overlap our suspects, and our suspects that overlap their slots.
inline fn contests(
  ours: Spans,
  suspects: u32,
  theirs: Spans,
  is_same: Bool,
) -> (Contests, Contests) {
  var to_ours = Contests {}, to_theirs = Contests {}, left = suspects
  while left != 0 {
    slot = left.trailing_zeros()
    left &= left - 1
    bit = u32(1) << slot
    touched = theirs.touching(ours.first[slot], ours.last[slot]) & ~(if is_same { bit } else { 0 })
    to_ours.inward |= if slot < lane_count { touched } else { 0 }
    to_ours.outward |= if slot < lane_count { 0 } else { touched }
    to_theirs.inward |= if touched & 0xffff != 0 { bit } else { 0 }
    to_theirs.outward |= if touched >> lane_count != 0 { bit } else { 0 }
  }

  (to_ours, to_theirs)
}

// Tells every squad of the exits that may fall inside a nudge, sixteen at a time.
inline fn Director.find_cuts(edit self, window: Window) {
  if @rehearsals.size == 1 { return @add_exits(@rehearsals[0].outcome.exits, window) }

  var suspects = [never_due; lane_count], count: Size = 0
  for index in 0..@rehearsals.size {
    ticks = window.ticks(@rehearsals[index].outcome.exits)
    for k in 0..lane_count {
      suspects[count] = @rehearsals[index].outcome.exits[k]
      count += Int(@timeline.is_wanted(ticks[k]))
      if count == lane_count {
        @add_exits(suspects, window)
        count = 0
      }
    }
  }

  for k in 0..lane_count {
    suspects[k] = if k < count { suspects[k] } else { never_due }
  }

  @add_exits(suspects, window)
}

inline fn Director.add_exits(edit self, exits: Row, window: Window) {
  ticks = window.ticks(exits)
  for edit rehearsal in @rehearsals { rehearsal.add_exits(exits, ticks) }
}

inline fn Director.move_exit(edit self, before: Whole, after: Whole, window: Window) {
  (first, last) = (window.tick(lesser(before, after)), window.tick(greater(before, after)))
  for edit rehearsal in @rehearsals {
    if rehearsal.spans.touching(first, last) != 0 { rehearsal.move_exit(before, after) }
  }
}

// Returns false if no lane is stale.
inline fn Director.fill_batch(edit self, squads: [Squad]) -> Bool {
  require @rehearsals.size == squads.size

  @batch.clear()
  for index, edit rehearsal in @rehearsals {
    if rehearsal.stale == 0 { continue }
    rehearsal.enlist(squads[index], index * lane_count, edit @batch)
    if @batch.taken == seat_count { break }
  }

  @batch.taken > 0
}
