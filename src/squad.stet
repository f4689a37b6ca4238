// Sixteen stations that run side by side, one in each lane.
import ./ball { Balls, Progress, Pulses, has_same_pulses }
import ./controller { Controllers }
import ./fixed { Nanos }
import ./lanes { Check, Lane, Row, Whole, greater, lane_count, zeros }
import ./rig { Station }
import ./supply { Nudge }
import ./supply_lanes { Bookings, Nudges }

// A time that no window reaches.
pub const never_due: Whole = 1e18

// This is 52 days, and leaves an F64 room to add a time to it.
const largest_exact = 1 << 52

pub type Squad {
  row_size: Whole,  // How many pendulums there are, in all the squads.
  index: Row = zeros,
  pub readonly balls: Balls = Balls(),
  pub readonly controllers: Controllers = Controllers(),
  pub readonly bookings: Bookings<lane_count> = Bookings {},
  passes: Row = zeros,     // How many times each ball has left its shadow since it was loaded.
  last_exit: Row = zeros,  // The last of those.
  powered: Row = zeros,    // Since it was loaded.
  worst: Row = zeros,
  // A greater error needs a note of its time, or would spoil the ranks.
  worst_allowed: Row = zeros,
}

// What a window's pulses do to a squad.
pub data Outcome {
  rounds: List<Pulses<lane_count>> = [],  // Each lane's pulses, in order.
  amplitude: Row = zeros,
  crossing: Row = zeros,
  exits: Row = zeros,  // It's `never_due` for a ball that doesn't leave before the horizon.
}

// Adds up how long each lane's magnet is on, and moves its `last_end` on to the end of its pulses.
inline fn Outcome.add_to(self, edit powered: Row, edit last_end: Row) {
  var total = copy powered, latest = copy last_end
  for pulses in @rounds {
    for k in 0..lane_count {
      total[k] += if pulses.sign[k] != 0.0 { pulses.end[k] - pulses.start[k] } else { 0.0 }
      latest[k] = greater(if pulses.sign[k] != 0.0 { pulses.end[k] } else { latest[k] }, latest[k])
    }
  }

  (powered, last_end) = (total, latest)
}

// Gives lane k the pulses of this seat in a batch, in place of its own.
pub inline fn Outcome.replace_pulses<n>(edit self, k: Lane, rounds: [Pulses<n>], seat: Size) {
  require seat < n
  claim has_same_pulses(@rounds, k, rounds, seat) and identical(@exits, old @exits)
  claim every j in 0..lane_count {
    if j != k { has_same_pulses(@rounds, j, old @rounds, j) }
  }

  while @rounds.size < rounds.size {
    invariant @rounds.size >= old @rounds.size
    invariant every at, pulses in @rounds {
      if at < old @rounds.size {
        identical(pulses, (old @rounds)[at])
      } else {
        identical(pulses.sign, zeros)
      }
    }

    @rounds.push(Pulses {})
  }

  for at, edit pulses in @rounds {
    if at < rounds.size {
      pulses.start[k] = rounds[at].start[seat]
      pulses.end[k] = rounds[at].end[seat]
      pulses.sign[k] = rounds[at].sign[seat]
    } else {
      pulses.sign[k] = 0.0
    }
  }
}

pub fn fits_a_lane(station: Station) -> Bool {
  station.ball.entry() is not none
    and station.controller.is_in_control()
    and station.controller.lateness.abs() <= largest_exact
}

// Loads the sixteen stations from `first` on. Any lanes past the end of the row get a ball that
// arrives long after `never_due`, so that its nudges can't be cut by that.
pub fn Squad.new(stations: [Station], first: Size, booked: [Nudge], origin: Nanos) -> Squad {
  var squad = Squad { row_size: F64(stations.size) }
  for k in 0..lane_count {
    if first + k < stations.size {
      squad.load(k, stations[first + k], first + k, booked, origin)
    } else {
      squad.load(k, stations[first], first, booked, origin - 2 * lanes.to_int(never_due))
    }
  }

  squad.rank()
  squad
}

fn Squad.load(edit self, k: Lane, station: Station, index: Size, booked: [Nudge], origin: Nanos) {
  entry = station.ball.entry() else panic("the station fits a lane")
  var planned = station.controller
  nudges = if station.ball.stage is :shading {
    booked.filter(nudge => nudge.pendulum == index)
  } else {
    planned.see_dark(entry, index).filter_map(nudge => nudge)
  }

  @index[k] = F64(index)
  @balls.load(k, station.ball, origin)
  @controllers.load(k, station.controller, planned, origin)
  inward = nudges.first_where(n => n.start == entry)
  load_nudge(edit @bookings.inward, k, inward, entry, origin)
  load_nudge(
    edit @bookings.outward,
    k,
    nudges.first_where(n => n.start != entry),
    inward?.end else entry,
    origin,
  )
  has_strayed = station.drift.strayed_at is not none
  rankable = largest_exact / lanes.to_int(@row_size)
  @worst_allowed[k] =
    F64(if has_strayed { rankable } else { min(station.drift.tolerance, rankable) })
}

// If there's none, the lane gets an empty one at `earliest`.
fn load_nudge(
  edit nudges: Nudges<lane_count>,
  k: Lane,
  nudge: read Nudge?,
  earliest: Nanos,
  origin: Nanos,
) {
  nudges.start[k] = F64((nudge?.start else earliest) - origin)
  nudges.end[k] = F64((nudge?.end else earliest) - origin)
  nudges.sign[k] = if nudge?.polarity is some(:push) { 1.0 } else { -1.0 }
}

// Brings lane k's station up to date with every edge before `horizon`, and returns the nudges of
// the pass that it's in, if it's in one. Some of them may be over.
pub fn Squad.store(
  self,
  k: Lane,
  edit station: Station,
  origin: Nanos,
  horizon: Whole,
) -> List<Nudge> {
  claim station.follows(old station) and station.ball.enters_within_reach()

  progress = Progress {
    passes: lanes.to_int(@passes[k]),
    exit: origin + lanes.to_int(@last_exit[k]),
    entry: origin + lanes.to_int(@bookings.inward.start[k]),
    is_shading: @bookings.inward.start[k] < horizon,
  }

  sightings = progress.passes + Int(progress.is_shading) - Int(station.ball.stage is :shading)
  @balls.store(k, edit station.ball, origin, progress)
  @controllers.store(k, edit station.controller, origin, sightings, is_dark: progress.is_shading)
  if progress.passes > 0 { station.controller.see_light(progress.exit) }
  station.powered += lanes.to_int(@powered[k])

  // The time isn't used, since no lane strays for the first time.
  station.drift.record(progress.entry, lanes.to_int(@worst[k]))
  if not progress.is_shading { return [] }

  [@bookings.inward, @bookings.outward].map(nudges => Nudge {
    pendulum: lanes.to_int(@index[k]),
    start: origin + lanes.to_int(nudges.start[k]),
    end: origin + lanes.to_int(nudges.end[k]),
    polarity: if nudges.sign[k] > 0.0 { :push } else { :pull },
    urgency: station.controller.lateness.abs(),
  })
}

// The greater timing error comes first, and then the earlier place in the row.
inline fn Squad.rank(edit self) {
  for k in 0..lane_count {
    @bookings.rank[k] = @controllers.lateness(k).abs().mul_add(@row_size, -@index[k])
  }
}

// A time before which no ball should begin a pass that isn't planned yet. `finish` checks that.
pub inline fn Squad.horizons(self) -> Row {
  var horizons = zeros
  for k in 0..lane_count {
    horizons[k] = @bookings.inward.start[k] + (@balls.half_period[k] * (31.0 / 32.0)).floor()
  }

  horizons
}

// Keeps the outcome, and plans the next pass of each ball that has left its shadow. Returns false
// if a check fails, which leaves the squad of no use.
pub inline fn Squad.finish(
  edit self,
  outcome: Outcome,
  horizon: Whole,
  edit pulse_ends: Row,
) -> Bool {
  var slack = zeros
  @balls.courses.amplitude = outcome.amplitude
  @balls.courses.crossing = outcome.crossing
  entries = @balls.turn(outcome.exits, horizon, edit slack)
  for k in 0..lane_count {
    var check = Check { slack: slack[k] }
    has_left = outcome.exits[k] < horizon
    error = if @bookings.inward.start[k] < horizon { @controllers.lateness(k).abs() } else { 0.0 }
    @worst[k] = greater(@worst[k], error)
    check.at_most(error, @worst_allowed[k])
    check.at_most(horizon, if has_left { entries[k] } else { horizon })
    @passes[k] += if has_left { 1.0 } else { 0.0 }
    @last_exit[k] = if has_left { outcome.exits[k] } else { @last_exit[k] }
    slack[k] = check.slack
  }

  @controllers.plan(outcome.exits, entries, horizon, edit @bookings, edit slack)
  @rank()
  outcome.add_to(edit @powered, edit pulse_ends)
  lanes.all_passed(slack)
}
