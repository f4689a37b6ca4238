// What the present window does to one squad, as far as that's known. Nothing here changes the
// squad.
import masks
import ./ball { is_on }
import ./batch { Batch, is_seated, seat_count }
import ./fairness {
  are_in_order, are_real, is_outranked, is_served, is_settled, outlasts_nudges, wins,
}
import ./lanes { Check, Lane, Row, Whole, lane_count, lesser, zeros }
import ./spans { Spans, Tick, Window, slot_count, take_lowest }
import ./squad { Outcome, Squad, never_due }
import ./supply_lanes { Rival, Shares, block_as_much, is_among, is_blocked }

pub type Rehearsal {
  pub readonly spans: Spans = Spans {},
  inward_rivals: List<Rival> = [],  // The nudges that overlap one of the squad's inward ones.
  outward_rivals: List<Rival> = [],
  inward: Shares = Shares {},
  outward: Shares = Shares {},
  cuts: List<Whole> = [],       // The exits that fall inside one of those shares.
  pub readonly stale: u16 = 0,  // A bit for each lane whose outcome has to be worked out again.
  pub readonly outcome: Outcome = Outcome {},
}
  claim every cut in @cuts { not cut.is_nan() }

pub fn Rehearsal.new() -> Rehearsal { Rehearsal {} }

pub inline fn Rehearsal.begin(edit self, squad: Squad, window: Window) {
  proved require squad.bookings.are_in_order()
  claim @spans.stand_for(squad.bookings, window)
  claim @inward_rivals.is_empty() and @outward_rivals.is_empty()

  @spans = Spans(squad.bookings, window)
  @inward_rivals.clear()
  @outward_rivals.clear()
  @cuts.clear()
}

// A bit for each of some squad's slots that overlaps an inward nudge, and the same for an outward
// one.
pub data Contests { inward: u32 = 0, outward: u32 = 0 }

pub spec fn Contests.has(self, slot: Int, their_slot: Int) -> Bool {
  has_bit(if slot < lane_count { @inward } else { @outward }, their_slot)
}

pub spec fn Rehearsal.has_real_rivals(self, squads: [Squad]) -> Bool {
  are_real(@inward_rivals, squads) and are_real(@outward_rivals, squads)
}

// Whether the nudge in this slot will be compared with this rival.
pub spec fn Rehearsal.knows(self, slot: Int, rival: Rival) -> Bool {
  if slot < lane_count { is_among(rival, @inward_rivals) } else { is_among(rival, @outward_rivals) }
}

// Takes the rivals from the squad at `theirs`.
pub inline fn Rehearsal.add_rivals(edit self, squads: [Squad], theirs: Size, contests: Contests) {
  require theirs < squads.size
  proved require are_in_order(squads) and @has_real_rivals(squads)
  claim @has_real_rivals(squads) and @spans == old @spans
  claim every slot in 0..slot_count {
    every rival: Rival {
      if (old self).knows(slot, rival) { @knows(slot, rival) }
    }
  }

  claim every slot in 0..slot_count {
    every other in 0..slot_count {
      if contests.has(slot, other) { @knows(slot, squads[theirs].bookings.rival(other)) }
    }
  }

  push_rivals(edit @inward_rivals, squads, theirs, contests.inward)
  push_rivals(edit @outward_rivals, squads, theirs, contests.outward)
}

inline fn push_rivals(edit rivals: List<Rival>, squads: [Squad], theirs: Size, slots: u32) {
  require theirs < squads.size
  proved require are_in_order(squads) and are_real(rivals, squads)
  claim are_real(rivals, squads)
  claim every rival: Rival {
    if is_among(rival, old rivals) { is_among(rival, rivals) }
  }

  claim every slot in 0..slot_count {
    if has_bit(slots, slot) { is_among(squads[theirs].bookings.rival(slot), rivals) }
  }

  var left = slots
  while left != 0 {
    invariant every slot in 0..slot_count {
      if has_bit(slots, slot) and not has_bit(left, slot) {
        is_among(squads[theirs].bookings.rival(slot), rivals)
      }
    }

    rivals.push(squads[theirs].bookings.rival(take_lowest(edit left)))
  }
}

// Whether a nudge of the squad at `index` is blocked by its rivals whenever it's outranked.
pub spec fn Rehearsal.has_all_rivals(self, squads: [Squad], index: Int, window: Window) -> Bool {
  0 <= index < squads.size and @has_real_rivals(squads) and every k in 0..lane_count {
    every time: F64 {
      bookings = squads[index].bookings
      if window.has(time) and is_outranked(squads, bookings.rank[k], time) {
        (if bookings.inward.covers(k, time) { is_blocked(@inward_rivals, bookings.rank[k], time) })
          and if bookings.outward.covers(k, time) {
            is_blocked(@outward_rivals, bookings.rank[k], time)
          }
      }
    }
  }
}

// Whether it has those rivals, and the shares that they leave.
pub spec fn Rehearsal.has_shares(self, squads: [Squad], index: Int, window: Window) -> Bool {
  @has_all_rivals(squads, index, window)
    and @inward.are_left_of(
      squads[index].bookings.inward,
      squads[index].bookings.rank,
      @inward_rivals,
      window.now,
    )
    and @outward.are_left_of(
      squads[index].bookings.outward,
      squads[index].bookings.rank,
      @outward_rivals,
      window.now,
    )
}

// Gives each lane its shares as two pulses, and finds when its ball then leaves the shadow. That's
// right for most lanes. Returns false if a check fails.
pub inline fn Rehearsal.run(edit self, squads: [Squad], index: Size, window: Window) -> Bool {
  require index < squads.size
  proved require are_in_order(squads) and @has_all_rivals(squads, index, window)
  claim @has_shares(squads, index, window)
  claim every k in 0..lane_count {
    if result {
      has_bit(@stale, k) or is_settled(squads, index, k, window, @outcome)
    }
  }

  squad = squads[index]
  inward = Shares(squad.bookings.inward, squad.bookings.rank, @inward_rivals, window.now)
  outward = Shares(squad.bookings.outward, squad.bookings.rank, @outward_rivals, window.now)
  (@inward, @outward, @stale) = (inward, outward, inward.broken | outward.broken)

  (first, second) = (inward.nudges.before(window.horizon), outward.nudges.before(window.horizon))
  @outcome.rounds.clear()
  @outcome.rounds.push(first)
  @outcome.rounds.push(second)
  prove every k in 0..lane_count {
    every time: F64 {
      is_on(@outcome.rounds, k, time)
        == ((inward.nudges.covers(k, time) and inward.nudges.end[k] < window.horizon)
          or (outward.nudges.covers(k, time) and outward.nudges.end[k] < window.horizon))
    }
  }

  prove every k in 0..lane_count {
    every time: F64 {
      if not has_bit(@stale, k) and window.has(time) {
        wins(squads, index, k, time)
          == (inward.nudges.covers(k, time) or outward.nudges.covers(k, time))
      }
    }
  }

  prove every k in 0..lane_count {
    has_bit(@stale, k) or is_served(squads, index, k, window, @outcome.rounds, k)
  }

  var courses = copy squad.balls.courses, slack = zeros
  courses.feel(first, edit slack)
  courses.feel(second, edit slack)
  (@outcome.amplitude, @outcome.crossing) = (courses.amplitude, courses.crossing)
  for k, exit in courses.exits(squad.balls.arcsines, edit slack) {
    invariant every j in 0..k {
      if slack[j] >= 0.0 { outlasts_nudges(squad, j, window, @outcome.exits[j]) }
    }

    var check = Check { slack: slack[k] }
    @outcome.exits[k] = if_due(k, exit, squad, window, edit check)
    slack[k] = check.slack
  }

  lanes.all_passed(slack)
}

// Checks that a ball doesn't leave while one of its nudges wants power in this window, since that
// would cancel the nudge.
inline fn if_due(k: Lane, exit: Whole, squad: Squad, window: Window, edit check: Check) -> Whole {
  proved require squad.bookings.are_in_order()
  claim if check.slack >= 0.0 { outlasts_nudges(squad, k, window, result) }

  check.at_most(lesser(squad.bookings.outward.end[k], window.horizon), exit)
  if exit < window.horizon { exit } else { never_due }
}

pub spec fn Rehearsal.has_rivals_of(self, other: Rehearsal) -> Bool {
  identical(@inward_rivals, other.inward_rivals)
    and identical(@outward_rivals, other.outward_rivals)
    and identical(@inward, other.inward)
    and identical(@outward, other.outward)
}

pub spec fn Rehearsal.only_grew_staler(self, earlier: Rehearsal) -> Bool {
  @has_rivals_of(earlier) and identical(@outcome, earlier.outcome) and every k in 0..lane_count {
    if has_bit(earlier.stale, k) { has_bit(@stale, k) }
  }
}

// Notes each of these exits that falls inside a share. `ticks` has their ticks.
pub inline fn Rehearsal.add_exits(edit self, exits: Row, ticks: [Tick; lane_count]) {
  claim @only_grew_staler(old self)

  var slots = @spans.holding(ticks), cutting: u16 = 0
  while slots != 0 {
    invariant every j in 0..lane_count {
      if has_bit(cutting, j) { not exits[j].is_nan() }
    }

    slot = take_lowest(edit slots)
    k = slot % lane_count
    shares = if slot < lane_count { @inward.nudges } else { @outward.nudges }
    inside = masks.bitmask_x16(j => (shares.start[k] < exits[j]) & (exits[j] < shares.end[k]))
    cutting |= inside
    @stale |= u16(inside != 0) << k
  }

  while cutting != 0 {
    @cuts.push(exits[cutting.trailing_zeros()])
    cutting &= cutting - 1
  }
}

// Notes that an exit which it has been told of is now at another time.
pub inline fn Rehearsal.move_exit(edit self, before: Whole, after: Whole) {
  claim @only_grew_staler(old self)

  were_cut = @inward.cut_by(before) | @outward.cut_by(before)
  are_cut = @inward.cut_by(after) | @outward.cut_by(after)
  @stale |= were_cut | are_cut
  if were_cut != 0 {
    _ = @cuts.swap_remove(@cuts.find(before) else panic("it was noted"))
  }

  if are_cut != 0 { @cuts.push(after) }
}

// Moves as many of the stale lanes to the batch as it has seats for, with all that can cut them.
pub inline fn Rehearsal.enlist(
  edit self,
  squads: [Squad],
  index: Size,
  window: Window,
  edit batch: Batch,
) {
  require index < squads.size
  proved require are_in_order(squads)
    and @has_shares(squads, index, window)
    and batch.stands_for(squads, window)
  claim @has_rivals_of(old self)
    and identical(@outcome, old @outcome)
    and batch.stands_for(squads, window)
  claim @stale == 0 or batch.taken == seat_count
  claim every pendulum: Int {
    if (old batch).has(pendulum, 0) { batch.has(pendulum, 0) }
  }

  claim every k in 0..lane_count {
    if has_bit(old @stale, k) { has_bit(@stale, k) or batch.has(index * lane_count + k, 0) }
  }

  @lend_rivals(squads, edit batch.rivals)
  prove batch.stands_for(squads, window)
  while @stale != 0 and batch.taken < seat_count {
    invariant every k in 0..lane_count {
      if has_bit(old @stale, k) {
        has_bit(@stale, k) or batch.has(index * lane_count + k, 0)
      } else {
        not has_bit(@stale, k)
      }
    }

    k = @stale.trailing_zeros()
    @stale &= @stale - 1
    @seat(k, squads, index, window, edit batch)
  }
}

// Whether these rivals block lane k wherever its share is broken by one of its own.
spec fn Rehearsal.is_covered_by(self, rivals: [Rival], k: Int) -> Bool {
  (if has_bit(@inward.broken, k) { block_as_much(rivals, @inward_rivals) })
    and if has_bit(@outward.broken, k) { block_as_much(rivals, @outward_rivals) }
}

inline fn Rehearsal.lend_rivals(self, squads: [Squad], edit rivals: List<Rival>) {
  proved require @has_real_rivals(squads) and are_real(rivals, squads)
  claim are_real(rivals, squads)
  claim block_as_much(rivals, old rivals)
  claim every k in 0..lane_count {
    if has_bit(@stale, k) { @is_covered_by(rivals, k) }
  }

  for cut in @cuts { rivals.push(Rival.edge(cut)) }
  if @stale & @inward.broken != 0 {
    for rival in @inward_rivals { rivals.push(rival) }
  }

  if @stale & @outward.broken != 0 {
    for rival in @outward_rivals { rivals.push(rival) }
  }
}

inline fn Rehearsal.seat(
  self,
  k: Lane,
  squads: [Squad],
  index: Size,
  window: Window,
  edit batch: Batch,
) {
  require index < squads.size, batch.taken < seat_count
  proved require are_in_order(squads)
    and @has_shares(squads, index, window)
    and batch.stands_for(squads, window)
  proved require @is_covered_by(batch.rivals, k)
  claim batch.stands_for(squads, window) and identical(batch.rivals, old batch.rivals)
  claim batch.has(index * lane_count + k, 0)
  claim every pendulum: Int {
    if (old batch).has(pendulum, 0) { batch.has(pendulum, 0) }
  }

  seat = batch.taken
  batch.taken += 1
  batch.pendulums[seat] = index * lane_count + k
  batch.courses.put(seat, squads[index].balls.courses, k)
  batch.bookings.inward.put(seat, @inward.nudges, k)
  batch.bookings.outward.put(seat, @outward.nudges, k)
  lanes.put(edit batch.bookings.rank, seat, squads[index].bookings.rank[k])
  prove every time: F64 {
    batch.bookings.inward.covers(seat, time) == @inward.nudges.covers(k, time)
      and batch.bookings.outward.covers(seat, time) == @outward.nudges.covers(k, time)
  }

  prove if @inward.nudges.start[k] < @inward.nudges.end[k]
      and @outward.nudges.start[k] < @outward.nudges.end[k] {
    @inward.nudges.covers(k, @inward.nudges.start[k])
      and @outward.nudges.covers(k, @outward.nudges.start[k])
      and not @inward.nudges.covers(k, @outward.nudges.start[k])
  }

  prove is_seated(batch.bookings, batch.rivals, seat, squads, index, k, window)
}

// Takes lane k's outcome back from its seat. Returns false if a check fails.
pub inline fn Rehearsal.take_back(
  edit self,
  squads: [Squad],
  index: Size,
  k: Lane,
  window: Window,
  batch: Batch,
  seat: Size,
) -> Bool {
  require index < squads.size, seat < seat_count
  proved require are_in_order(squads) and is_served(squads, index, k, window, batch.rounds, seat)
  claim @has_rivals_of(old self) and @stale == old @stale
  claim if result { is_settled(squads, index, k, window, @outcome) }
  claim every j in 0..lane_count {
    if j != k and is_settled(squads, index, j, window, old @outcome) {
      is_settled(squads, index, j, window, @outcome)
    }
  }

  var check = Check {}
  @outcome.amplitude[k] = batch.courses.amplitude[seat]
  @outcome.crossing[k] = batch.courses.crossing[seat]
  @outcome.replace_pulses(k, batch.rounds, seat)
  @outcome.exits[k] = if_due(k, batch.exits[seat], squads[index], window, edit check)
  check.slack >= 0.0
}
