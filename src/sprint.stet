// Runs a settled row far faster than Rig.step can, with exactly the same result.
//
// A ball's next pass is planned when it leaves its shadow, most of a half swing before it comes
// back. So every nudge is known for a window of time, and the squads can run that window side by
// side.
//
// Anything unusual, such as a stall, fails a check. The sprint then ends just before that window,
// and leaves it to Rig.step.
import cpu/simd
import cpu/simd512
import ./director { Director }
import ./fairness
import ./fixed { Nanos }
import ./lanes { Whole, greater, lane_count, lesser }
import ./rig { Station }
import ./spans { Window }
import ./squad { Squad, fits_a_lane }
import ./supply { Nudge, Supply }

// How many windows are run between checkpoints.
const leg = 64

// This is 13 days. The sum of two times has to be exact in an F64.
const longest: Nanos = 1 << 50

pub type Sprint {
  origin: Nanos,
  pub readonly squads: List<Squad>,
  now: Whole,      // The end of the last pulse.
  horizon: Whole,  // Every edge before this has been run, and none after.
}

// A window lasts up to one half swing of the quickest ball, which is `pace`, and takes about as
// long however few of the balls move in it. So stepping is quicker for a single pendulum, or for
// one among hundreds that are far slower.
pub fn pays(stations: [Station], pace: Nanos) -> Bool {
  passes = stations.sum(station => F64(pace) / F64(station.ball.half_period))
  passes >= 1.0 + 0.5 * F64(stations.size.ceil_div(lane_count))
}

// A sprint that's at `next_edge`, which is the rig's next. Returns none if the row isn't settled.
pub fn start(stations: [Station], supply: Supply, next_edge: Nanos) -> Sprint? {
  if not stations.all(station => fits_a_lane(station)) { return none }
  if next_edge - supply.now > longest { return none }
  squads = List.filled_by(stations.size.ceil_div(lane_count), index => {
    Squad(stations, index * lane_count, supply.booked, origin: next_edge)
  })

  Sprint { origin: next_edge, squads, now: F64(supply.now - next_edge), horizon: 0.0 }
}

// Runs from `next_edge`, and stops short of `end`. Returns none if it got
// nowhere.
pub fn run(stations: [Station], supply: Supply, next_edge: Nanos, end: Nanos) -> Sprint? {
  require next_edge < end

  var sprint = try start(stations, supply, next_edge), checkpoint = copy sprint
  var director = Director(sprint.squads)
  last_horizon = F64(min(end - next_edge, longest))
  while sprint.horizon < last_horizon {
    checkpoint.squads.copy_from(sprint.squads)
    (checkpoint.now, checkpoint.horizon) = (sprint.now, sprint.horizon)
    passed = sprint.run_windows(leg, edit director, last_horizon)
    if passed < leg and sprint.horizon < last_horizon {
      // The window that failed has spoiled the squads, so run the ones before it again.
      _ = checkpoint.run_windows(passed, edit director, last_horizon)
      return if checkpoint.horizon > 0.0 { checkpoint } else { none }
    }
  }

  sprint
}

// Brings the stations that it started from up to date, and returns their supply.
pub fn Sprint.store(self, edit stations: [Station]) -> Supply {
  claim rig.all_follow(stations, old stations)
  claim every station in stations { station.ball.enters_within_reach() }

  now = @origin + lanes.to_int(@now)
  var booked = List<Nudge>()
  for index, edit station in stations {
    booked.append(
      @squads[index / lane_count].store(index % lane_count, edit station, @origin, @horizon)
    )
  }

  booked.retain(nudge => nudge.start < nudge.end and now < nudge.end)
  Supply.resume(now, booked)
}

// Returns how many it ran, which is fewer if it reaches the last horizon or a check fails.
simd fn Sprint.run_windows(
  edit self,
  count: Int,
  edit director: Director,
  last_horizon: Whole,
) -> Int {
  simd512.enable()
  simd.enable_gathers()
  for passed in 0..count {
    if not @run_window(edit director, last_horizon) { return passed }
  }

  count
}

// Leaves the window's pulses in the director's rehearsals. Returns false if it's at the last
// horizon already, or if a check fails, which may leave the sprint of no use.
pub inline fn Sprint.run_window(edit self, edit director: Director, last_horizon: Whole) -> Bool {
  var horizons = [last_horizon; lane_count]
  for at, squad in @squads {
    invariant fairness.are_in_order(@squads[..at])

    if not squad.bookings.check_order() { return false }
    for k, time in squad.horizons() { horizons[k] = lesser(horizons[k], time) }
  }

  horizon = lanes.least(horizons)
  if horizon <= @horizon { return false }
  window = Window(@now, horizon)
  if not director.settle(@squads, window) { return false }

  var pulse_ends = [@now; lane_count]
  for index, edit squad in @squads {
    outcome = director.rehearsals[index].outcome
    if not squad.finish(outcome, window.horizon, edit pulse_ends) { return false }
  }

  (@now, @horizon) = (lanes.greatest(pulse_ends), window.horizon)
  true
}
