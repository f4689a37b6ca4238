// Runs a settled row far faster than Rig.step can, with exactly the same result.
//
// A ball's next pass is planned when it leaves its shadow, most of a half swing before it comes
// back. So every nudge is known for a window of time, and the squads can run that window side by
// side. The catch is that a ball's exit cuts any pulse in two, and isn't known until the ball has
// felt its own pulses. So a squad rehearses the window again whenever it learns of another exit
// inside one of its nudges. An exit depends only on earlier ones, so that soon settles.
//
// Anything unusual, such as a stall, fails a check. The sprint then goes back a few windows and
// ends, and leaves that part to Rig.step.
import masks
import cpu/simd
import cpu/simd512
import ./fixed { Nanos }
import ./lanes { Whole, greater, lane_count, lesser }
import ./rig { Station }
import ./squad { Outcome, Squad, fits_a_lane, never_due }
import ./supply { Nudge, Supply }
import ./supply_lanes { Rival, Spans, Window }

// How many windows are run between checkpoints.
pub const leg = 32

// This is 13 days. The sum of two times has to be exact in an F64.
const longest: Nanos = 1 << 50

pub type Sprint {
  origin: Nanos,
  squads: List<Squad>,
  now: Whole,      // The end of the last pulse.
  horizon: Whole,  // Every edge before this has been run, and none after.
}

// One squad's part in the present window.
type Rehearsal {
  spans: Spans = Spans {},
  rivals: List<Rival> = [],
  outcome: Outcome = Outcome {},
  is_stale: Bool = true,
}

// Runs from `next_edge`, which is the rig's next, and stops short of `end`. Returns none if it got
// nowhere.
pub fn run(stations: [Station], supply: Supply, next_edge: Nanos, end: Nanos) -> Sprint? {
  if not stations.all(station => fits_a_lane(station)) { return none }
  if next_edge - supply.now > longest { return none }
  squads = List.filled_by(stations.size.ceil_div(lane_count), index => {
    Squad(stations, index * lane_count, supply.booked, origin: next_edge)
  })

  now = F64(supply.now - next_edge)
  var sprint = Sprint { origin: next_edge, squads, now, horizon: 0.0 }, checkpoint = copy sprint
  var rehearsals = List.filled(sprint.squads.size, Rehearsal {})
  last_horizon = F64(min(end - next_edge, longest))
  while checkpoint.horizon < last_horizon and sprint.run_leg(edit rehearsals, last_horizon) {
    checkpoint.squads.copy_from(sprint.squads)
    (checkpoint.now, checkpoint.horizon) = (sprint.now, sprint.horizon)
  }

  if checkpoint.horizon > 0.0 { checkpoint } else { none }
}

// Brings the stations that it started from up to date, and returns their supply.
pub fn Sprint.store(self, edit stations: [Station]) -> Supply {
  now = @origin + lanes.to_int(@now)
  var booked = List<Nudge>()
  for index, edit station in stations {
    booked.append(
      @squads[index / lane_count].store(index % lane_count, edit station, @origin, @horizon)
    )
  }

  booked.retain(nudge => nudge.start < nudge.end and now < nudge.end)
  Supply.resume(now, booked)
}

// Returns false if a check fails.
simd fn Sprint.run_leg(edit self, edit rehearsals: [Rehearsal], last_horizon: Whole) -> Bool {
  require rehearsals.size == @squads.size

  simd512.enable()
  simd.enable_gathers()
  for _ in 0..leg {
    var horizons = [last_horizon; lane_count]
    for squad in @squads {
      own = squad.horizons()
      for k in 0..lane_count { horizons[k] = lesser(horizons[k], own[k]) }
    }

    window = Window(@now, lanes.least(horizons))
    if window.horizon <= @horizon { return @horizon == last_horizon }
    find_rivals(@squads, window, edit rehearsals)
    if not settle(@squads, window, edit rehearsals) { return false }

    var pulse_ends = [@now; lane_count]
    for index, edit squad in @squads {
      outcome = rehearsals[index].outcome
      if not squad.finish(outcome, window.horizon) { return false }
      for k in 0..lane_count {
        pulse_ends[k] = greater(pulse_ends[k], outcome.last_pulse_end[k])
      }
    }

    (@now, @horizon) = (lanes.greatest(pulse_ends), window.horizon)
  }

  true
}

// Starts each squad's rehearsal, with the nudges that overlap its own as its rivals.
inline fn find_rivals(squads: [Squad], window: Window, edit rehearsals: [Rehearsal]) {
  require rehearsals.size == squads.size

  for index, edit rehearsal in rehearsals {
    rehearsal.spans = Spans(squads[index].bookings, window)
    rehearsal.rivals.clear()
    rehearsal.outcome.exits = [never_due; lane_count]
    rehearsal.is_stale = true
  }

  for ours in 0..squads.size {
    for theirs, squad in squads {
      var slots = rehearsals[theirs].spans.overlapping(rehearsals[ours].spans, ours == theirs)
      while slots != 0 {
        rehearsals[ours].rivals.push(squad.bookings.rival(slots.trailing_zeros()))
        slots &= slots - 1
      }
    }
  }
}

// Rehearses the window until every squad knows of every exit that cuts its nudges.
inline fn settle(squads: [Squad], window: Window, edit rehearsals: [Rehearsal]) -> Bool {
  require rehearsals.size == squads.size

  var index: Size = 0, settled = 0
  while settled < squads.size {
    settled += 1
    if rehearsals[index].is_stale {
      edit rehearsal = rehearsals[index]
      rehearsal.is_stale = false
      before = rehearsal.outcome.exits
      if not squads[index].rehearse(window, rehearsal.rivals, edit rehearsal.outcome) {
        return false
      }

      after = rehearsal.outcome.exits
      var moved = masks.bitmask_x16(k => after[k] != before[k])
      while moved != 0 {
        k = moved.trailing_zeros()
        moved &= moved - 1
        if before[k] < never_due { announce(squads, window, edit rehearsals, before[k], false) }
        if after[k] < never_due { announce(squads, window, edit rehearsals, after[k], true) }
      }

      settled = 0
    }

    index = if index + 1 < squads.size { index + 1 } else { 0 }
  }

  true
}

// Tells each squad whose nudges cover this time that a ball leaves its shadow then, or no longer
// does.
inline fn announce(
  squads: [Squad],
  window: Window,
  edit rehearsals: [Rehearsal],
  exit: Whole,
  is_due: Bool,
) {
  require rehearsals.size == squads.size

  tick = window.tick(exit)
  for index, edit rehearsal in rehearsals {
    if rehearsal.spans.may_cover(tick) and squads[index].bookings.covers(exit) {
      rehearsal.is_stale = true
      if is_due {
        rehearsal.rivals.push(Rival.edge(exit))
      } else {
        at = rehearsal.rivals.find(Rival.edge(exit)) else panic("it was announced before")
        _ = rehearsal.rivals.swap_remove(at)
      }
    }
  }
}
