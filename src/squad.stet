// Sixteen stations that run side by side, one in each lane.
part proofs/squad

import ./ball { Balls, Progress, Pulses, has_same_pulses }
import ./controller { Controllers }
import ./fixed { Nanos }
import ./lanes { Check, Lane, Row, Whole, greater, lane_count, zeros }
import ./station { Station }
import ./supply { Nudge }
import ./supply_lanes { Bookings, Nudges }

// A time that no window reaches.
pub const never_due: Whole = 1e18

// This is 52 days, and leaves an F64 room to add a time to it.
const largest_exact = 1 << 52

// Up to these, rounding can't move a rank by half a unit.
const largest_rank = 4e15
const longest_row = 1e9

pub type Squad {
  row_size: Whole,  // How many lanes there are, in all the squads.
  index: Row = zeros,
  pub readonly balls: Balls = Balls(),
  pub readonly controllers: Controllers = Controllers(),
  pub readonly bookings: Bookings<lane_count> = Bookings {},
  passes: Row = zeros,     // How many times each ball has left its shadow since it was loaded.
  last_exit: Row = zeros,  // The last of those.
  powered: Row = zeros,    // Since it was loaded.
  pub readonly worst: Row = zeros,
  // A greater error needs a note of its time.
  worst_allowed: Row = zeros,
}

// What a window's pulses do to a squad.
pub data Outcome {
  rounds: List<Pulses<lane_count>> = [],  // Each lane's pulses, in order.
  amplitude: Row = zeros,
  crossing: Row = zeros,
  exits: Row = zeros,  // It's `never_due` for a ball that doesn't leave before the horizon.
}

pub spec fn Outcome.has_moved(self, before: Row, after: Row) -> Bool {
  every k in 0..lane_count { is_last_end(@rounds, k, before[k], after[k]) }
}

// Adds up how long each lane's magnet is on, and moves its `last_end` on to the end of its pulses.
inline fn Outcome.add_to(self, edit powered: Row, edit last_end: Row) {
  claim @has_moved(old last_end, last_end)

  var total = copy powered, latest = copy last_end
  for pulses in @rounds {
    for k in 0..lane_count {
      total[k] += if pulses.sign[k] != 0.0 { pulses.end[k] - pulses.start[k] } else { 0.0 }
      latest[k] = greater(if pulses.sign[k] != 0.0 { pulses.end[k] } else { latest[k] }, latest[k])
    }
  }

  (powered, last_end) = (total, latest)
}

// Gives lane k the pulses of this seat in a batch, in place of its own.
pub inline fn Outcome.replace_pulses<n>(edit self, k: Lane, rounds: [Pulses<n>], seat: Size) {
  require seat < n
  claim has_same_pulses(@rounds, k, rounds, seat) and identical(@exits, old @exits)
  claim every j in 0..lane_count {
    if j != k { has_same_pulses(@rounds, j, old @rounds, j) }
  }

  while @rounds.size < rounds.size { @rounds.push(Pulses {}) }

  for at, edit pulses in @rounds {
    if at < rounds.size {
      pulses.start[k] = rounds[at].start[seat]
      pulses.end[k] = rounds[at].end[seat]
      pulses.sign[k] = rounds[at].sign[seat]
    } else {
      pulses.sign[k] = 0.0
    }
  }
}

pub fn fits_a_lane(station: Station) -> Bool {
  station.ball.entry() is not none
    and station.controller.is_in_control()
    and station.controller.remaining_error.abs() <= largest_exact
}

// Loads the sixteen stations from `first` on. Any lanes past the end of the row get a ball that
// arrives long after `never_due`, so that its nudges can't be cut by that.
pub fn Squad.new(stations: [Station], first: Size, booked: [Nudge], origin: Nanos) -> Squad {
  claim result.stands_at(first, stations.size.round_up(lane_count))

  var squad = Squad { row_size: F64(stations.size.round_up(lane_count)) }
  for k in 0..lane_count { squad.index[k] = F64(first + k) }

  for k in 0..lane_count {
    if first + k < stations.size {
      squad.load(k, stations[first + k], first + k, booked, origin)
    } else {
      squad.load(k, stations[first], first, booked, origin - 2 * lanes.to_int(never_due))
    }
  }

  squad.rank()
  squad
}

fn Squad.load(edit self, k: Lane, station: Station, index: Size, booked: [Nudge], origin: Nanos) {
  entry = station.ball.entry() else panic("the station fits a lane")
  var planned = station.controller
  nudges = if station.ball.stage is :shading {
    booked.filter(nudge => nudge.pendulum == index)
  } else {
    planned.see_dark(entry, index).filter_map(nudge => nudge)
  }

  @balls.load(k, station.ball, origin)
  @controllers.load(k, station.controller, planned, origin)
  inward = nudges.first_where(n => n.start == entry)
  load_nudge(edit @bookings.inward, k, inward, entry, origin)
  load_nudge(
    edit @bookings.outward,
    k,
    nudges.first_where(n => n.start != entry),
    inward?.end else entry,
    origin,
  )
  has_strayed = station.drift.strayed_at is not none
  @worst_allowed[k] = if has_strayed { F64.infinity() } else { F64(station.drift.tolerance) }
}

// If there's none, the lane gets an empty one at `earliest`.
fn load_nudge(
  edit nudges: Nudges<lane_count>,
  k: Lane,
  nudge: read Nudge?,
  earliest: Nanos,
  origin: Nanos,
) {
  nudges.start[k] = F64((nudge?.start else earliest) - origin)
  nudges.end[k] = F64((nudge?.end else earliest) - origin)
  nudges.sign[k] = if nudge?.polarity is some(:push) { 1.0 } else { -1.0 }
}

// Brings lane k's station up to date with every edge before `horizon`, and returns the nudges of
// the pass that it's in, if it's in one. Some of them may be over.
pub fn Squad.store(
  self,
  k: Lane,
  edit station: Station,
  origin: Nanos,
  horizon: Whole,
) -> List<Nudge> {
  claim station.drift.worst == max(old station.drift.worst, lanes.to_int(@worst[k]).abs())
  claim station.follows(old station) and station.ball.enters_within_reach()

  progress = Progress {
    passes: lanes.to_int(@passes[k]),
    exit: origin + lanes.to_int(@last_exit[k]),
    entry: origin + lanes.to_int(@bookings.inward.start[k]),
    is_shading: @bookings.inward.start[k] < horizon,
  }

  sightings = progress.passes + Int(progress.is_shading) - Int(station.ball.stage is :shading)
  @balls.store(k, edit station.ball, origin, progress)
  @controllers.store(k, edit station.controller, origin, sightings, is_dark: progress.is_shading)
  if progress.passes > 0 { station.controller.see_light(progress.exit) }
  station.powered += lanes.to_int(@powered[k])

  // The time isn't used, since no lane strays for the first time.
  station.drift.record(progress.entry, lanes.to_int(@worst[k]))
  if not progress.is_shading { return [] }

  [@bookings.inward, @bookings.outward].map(nudges => Nudge {
    pendulum: lanes.to_int(@index[k]),
    start: origin + lanes.to_int(nudges.start[k]),
    end: origin + lanes.to_int(nudges.end[k]),
    polarity: if nudges.sign[k] > 0.0 { :push } else { :pull },
    urgency: station.controller.remaining_error.abs(),
  })
}

// The size of the timing error that lane k's nudges were planned for, in whole nanoseconds.
pub inline fn Squad.timing_error(self, k: Lane) -> Whole {
  @controllers.remaining_error(k).abs().floor()
}

// The greater timing error comes first, and then the earlier place in the row.
inline fn Squad.rank(edit self) {
  claim @is_ranked()

  for k in 0..lane_count {
    @bookings.rank[k] = @timing_error(k).mul_add(@row_size, -@index[k])
  }
}

spec fn Squad.is_ranked(self) -> Bool {
  every k in 0..lane_count {
    identical(@bookings.rank[k], @timing_error(k).mul_add(@row_size, -@index[k]))
  }
}

// Whether it's ranked as the lanes from `first` on, in a row of this many.
pub spec fn Squad.stands_at(self, first: Int, row_size: Int) -> Bool {
  0 <= first <= 1 << 56
    and 0 <= row_size <= 1 << 56
    and @is_ranked()
    and identical(@row_size, F64(row_size))
    and every k in 0..lane_count { identical(@index[k], F64(first + k)) }
}

// Whether its nudges are in order, and its ranks small enough for rounding not to reorder them.
pub inline fn Squad.is_ready(self) -> Bool {
  claim result == (@bookings.are_in_order() and @has_exact_ranks())

  @row_size <= longest_row
    and @bookings.check_order()
    and not lanes.any<lane_count>(k => not (@timing_error(k) * @row_size <= largest_rank))
}

pub spec fn Squad.has_exact_ranks(self) -> Bool {
  @row_size <= longest_row
    and every k in 0..lane_count { @timing_error(k) * @row_size <= largest_rank }
}

// A time before which no ball should begin a pass that isn't planned yet. `finish` checks that.
pub inline fn Squad.horizons(self) -> Row {
  var horizons = zeros
  for k in 0..lane_count {
    horizons[k] = @bookings.inward.start[k] + (@balls.half_period[k] * (31.0 / 32.0)).floor()
  }

  horizons
}

// Whether lane k has kept its record, and changed passes only if its ball has left.
pub spec fn Squad.has_moved_on(self, earlier: Squad, k: Lane, exit: F64, horizon: F64) -> Bool {
  not (@worst[k] < earlier.worst[k])
    and (if earlier.bookings.inward.start[k] < horizon {
      not (@worst[k] < earlier.timing_error(k))
    })
    and if exit < horizon {
      not (@bookings.inward.start[k] < horizon)
    } else {
      @bookings.has_nudges_of(earlier.bookings, k)
        and identical(@timing_error(k), earlier.timing_error(k))
    }
}

// Keeps the outcome, and plans the next pass of each ball that has left its shadow. Returns false
// if a check fails, which leaves the squad of no use.
pub inline fn Squad.finish(
  edit self,
  outcome: Outcome,
  horizon: Whole,
  edit pulse_ends: Row,
) -> Bool {
  claim @is_ranked() and identical(@index, old @index) and identical(@row_size, old @row_size)
  claim every k in 0..lane_count {
    if result { @has_moved_on(old self, k, outcome.exits[k], horizon) }
  }

  claim outcome.has_moved(old pulse_ends, pulse_ends)

  var slack = zeros
  @balls.courses.amplitude = outcome.amplitude
  @balls.courses.crossing = outcome.crossing
  entries = @balls.turn(outcome.exits, horizon, edit slack)
  for k in 0..lane_count {
    invariant every j in 0..k {
      if outcome.exits[j] < horizon and entries[j] < horizon { not (slack[j] >= 0.0) }
    }

    var check = Check { slack: slack[k] }
    has_left = outcome.exits[k] < horizon
    error = if @bookings.inward.start[k] < horizon { @timing_error(k) } else { 0.0 }
    @worst[k] = greater(@worst[k], error)
    check.at_most(error, @worst_allowed[k])
    check.at_most(horizon, if has_left { entries[k] } else { horizon })
    @passes[k] += if has_left { 1.0 } else { 0.0 }
    @last_exit[k] = if has_left { outcome.exits[k] } else { @last_exit[k] }
    slack[k] = check.slack
  }

  @controllers.plan(outcome.exits, entries, horizon, edit @bookings, edit slack)
  @rank()
  outcome.add_to(edit @powered, edit pulse_ends)
  lanes.all_passed(slack)
}
