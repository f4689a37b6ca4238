// What the present window does to one squad, as far as that's known. Nothing here changes the
// squad.
import masks
import ./batch { Batch, seat_count }
import ./fairness { are_real }
import ./lanes { Check, Lane, Row, Whole, greater, lane_count, lesser, zeros }
import ./spans { Spans, Tick, Window, slot_count, take_lowest }
import ./squad { Outcome, Squad, never_due }
import ./supply_lanes { Rival, Shares, is_among }

pub type Rehearsal {
  pub readonly spans: Spans = Spans {},
  inward_rivals: List<Rival> = [],  // The nudges that overlap one of the squad's inward ones.
  outward_rivals: List<Rival> = [],
  inward: Shares = Shares {},
  outward: Shares = Shares {},
  cuts: List<Whole> = [],       // The exits that fall inside one of those shares.
  pub readonly stale: u16 = 0,  // A bit for each lane whose outcome has to be worked out again.
  pub readonly outcome: Outcome = Outcome {},
}

pub fn Rehearsal.new() -> Rehearsal { Rehearsal {} }

pub inline fn Rehearsal.begin(edit self, squad: Squad, window: Window) {
  proved require squad.bookings.are_in_order()
  claim @spans.stand_for(squad.bookings, window)
  claim @inward_rivals.is_empty() and @outward_rivals.is_empty()

  @spans = Spans(squad.bookings, window)
  @inward_rivals.clear()
  @outward_rivals.clear()
  @cuts.clear()
}

// A bit for each of some squad's slots that overlaps an inward nudge, and the same for an outward
// one.
pub data Contests { inward: u32 = 0, outward: u32 = 0 }

pub spec fn Contests.has(self, slot: Int, their_slot: Int) -> Bool {
  has_bit(if slot < lane_count { @inward } else { @outward }, their_slot)
}

pub spec fn Rehearsal.has_real_rivals(self, squads: [Squad]) -> Bool {
  are_real(@inward_rivals, squads) and are_real(@outward_rivals, squads)
}

// Whether the nudge in this slot will be compared with this rival.
pub spec fn Rehearsal.knows(self, slot: Int, rival: Rival) -> Bool {
  if slot < lane_count { is_among(rival, @inward_rivals) } else { is_among(rival, @outward_rivals) }
}

// Takes the rivals from the squad at `theirs`.
pub inline fn Rehearsal.add_rivals(edit self, squads: [Squad], theirs: Size, contests: Contests) {
  require theirs < squads.size
  proved require fairness.are_in_order(squads) and @has_real_rivals(squads)
  claim @has_real_rivals(squads) and @spans == old @spans
  claim every slot in 0..slot_count {
    every rival: Rival {
      if (old self).knows(slot, rival) { @knows(slot, rival) }
    }
  }

  claim every slot in 0..slot_count {
    every other in 0..slot_count {
      if contests.has(slot, other) { @knows(slot, squads[theirs].bookings.rival(other)) }
    }
  }

  push_rivals(edit @inward_rivals, squads, theirs, contests.inward)
  push_rivals(edit @outward_rivals, squads, theirs, contests.outward)
}

inline fn push_rivals(edit rivals: List<Rival>, squads: [Squad], theirs: Size, slots: u32) {
  require theirs < squads.size
  proved require fairness.are_in_order(squads) and are_real(rivals, squads)
  claim are_real(rivals, squads)
  claim every rival: Rival {
    if is_among(rival, old rivals) { is_among(rival, rivals) }
  }

  claim every slot in 0..slot_count {
    if has_bit(slots, slot) { is_among(squads[theirs].bookings.rival(slot), rivals) }
  }

  var left = slots
  while left != 0 {
    invariant are_real(rivals, squads)
    invariant every rival: Rival {
      if is_among(rival, old rivals) { is_among(rival, rivals) }
    }

    invariant every slot in 0..slot_count {
      if has_bit(slots, slot) and not has_bit(left, slot) {
        is_among(squads[theirs].bookings.rival(slot), rivals)
      }
    }

    rivals.push(squads[theirs].bookings.rival(take_lowest(edit left)))
  }
}

// Gives each lane its shares as two pulses, and finds when its ball then leaves the shadow. That's
// right for most lanes. Returns false if a check fails.
pub inline fn Rehearsal.run(edit self, squad: Squad, window: Window) -> Bool {
  inward = Shares(squad.bookings.inward, squad.bookings.rank, @inward_rivals, window.now)
  outward = Shares(squad.bookings.outward, squad.bookings.rank, @outward_rivals, window.now)
  (@inward, @outward, @stale) = (inward, outward, inward.broken | outward.broken)

  (first, second) = (inward.nudges.before(window.horizon), outward.nudges.before(window.horizon))
  @outcome.rounds.clear()
  @outcome.rounds.push(first)
  @outcome.rounds.push(second)

  var courses = copy squad.balls.courses, slack = zeros
  courses.feel(first, edit slack)
  courses.feel(second, edit slack)
  (@outcome.amplitude, @outcome.crossing) = (courses.amplitude, courses.crossing)
  for k, exit in courses.exits(squad.balls.arcsines, edit slack) {
    var check = Check { slack: slack[k] }
    @outcome.exits[k] = if_due(k, exit, squad, window, edit check)
    slack[k] = check.slack
  }

  lanes.all_passed(slack)
}

// Checks that a ball doesn't leave while one of its nudges wants power in this window, since that
// would cancel the nudge.
inline fn if_due(k: Lane, exit: Whole, squad: Squad, window: Window, edit check: Check) -> Whole {
  nudges_end = greater(squad.bookings.inward.end[k], squad.bookings.outward.end[k])
  check.at_most(lesser(nudges_end, window.horizon), exit)
  if exit < window.horizon { exit } else { never_due }
}

// Notes each of these exits that falls inside a share. `ticks` has their ticks.
pub inline fn Rehearsal.add_exits(edit self, exits: Row, ticks: [Tick; lane_count]) {
  var slots = @spans.holding(ticks), cutting: u16 = 0
  while slots != 0 {
    slot = slots.trailing_zeros()
    slots &= slots - 1
    k = slot % lane_count
    shares = if slot < lane_count { @inward.nudges } else { @outward.nudges }
    inside = masks.bitmask_x16(j => (shares.start[k] < exits[j]) & (exits[j] < shares.end[k]))
    cutting |= inside
    @stale |= u16(inside != 0) << k
  }

  while cutting != 0 {
    @cuts.push(exits[cutting.trailing_zeros()])
    cutting &= cutting - 1
  }
}

// Notes that an exit which it has been told of is now at another time.
pub inline fn Rehearsal.move_exit(edit self, before: Whole, after: Whole) {
  were_cut = @inward.cut_by(before) | @outward.cut_by(before)
  are_cut = @inward.cut_by(after) | @outward.cut_by(after)
  @stale |= were_cut | are_cut
  if were_cut != 0 {
    _ = @cuts.swap_remove(@cuts.find(before) else panic("it was noted"))
  }

  if are_cut != 0 { @cuts.push(after) }
}

// Moves as many of the stale lanes to the batch as it has seats for, with all that can cut them.
// `first` is the place in the row of the squad's first pendulum.
pub inline fn Rehearsal.enlist(edit self, squad: Squad, first: Size, edit batch: Batch) {
  for cut in @cuts { batch.rivals.push(Rival.edge(cut)) }
  if @stale & @inward.broken != 0 {
    for rival in @inward_rivals { batch.rivals.push(rival) }
  }

  if @stale & @outward.broken != 0 {
    for rival in @outward_rivals { batch.rivals.push(rival) }
  }

  while @stale != 0 and batch.taken < seat_count {
    (k, seat) = (@stale.trailing_zeros(), batch.taken)
    @stale &= @stale - 1
    batch.taken += 1
    batch.pendulums[seat] = first + k
    batch.courses.put(seat, squad.balls.courses, k)
    batch.bookings.inward.put(seat, @inward.nudges, k)
    batch.bookings.outward.put(seat, @outward.nudges, k)
    lanes.put(edit batch.bookings.rank, seat, squad.bookings.rank[k])
  }
}

// Takes lane k's outcome back from its seat. Returns false if a check fails.
pub inline fn Rehearsal.take_back(
  edit self,
  k: Lane,
  squad: Squad,
  window: Window,
  batch: Batch,
  seat: Size,
) -> Bool {
  var check = Check {}
  @outcome.amplitude[k] = batch.courses.amplitude[seat]
  @outcome.crossing[k] = batch.courses.crossing[seat]
  @outcome.replace_pulses(k, batch.rounds, seat)
  @outcome.exits[k] = if_due(k, batch.exits[seat], squad, window, edit check)
  check.slack >= 0.0
}
