// Runs a settled row far faster than Rig.step can, with exactly the same result.
//
// A ball's next pass is planned when it leaves its shadow, most of a half swing before it comes
// back. So every nudge is known for a window of time, and the squads can run that window side by
// side.
//
// Anything unusual, such as a stall, fails a check. The sprint then ends just before that window,
// and leaves it to Rig.step.
part proofs/sprint

import cpu/simd
import cpu/simd512
import ./director { Director }
import ./fairness { is_settled, wins }
import ./fixed { Nanos }
import ./lanes { Whole, greater, lane_count, lesser }
import ./spans { Window }
import ./squad { Squad, fits_a_lane }
import ./station { Station, all_follow }
import ./supply { Nudge, Supply }

// How many windows are run between checkpoints.
const leg = 64

// This is 13 days. The sum of two times has to be exact in an F64.
const longest: Nanos = 1 << 50

pub type Sprint {
  origin: Nanos,
  pub readonly squads: List<Squad>,
  now: Whole,      // The end of the last pulse.
  horizon: Whole,  // Every edge before this has been run, and none after.
  // A window that fails partway leaves the squads of no use.
  pub readonly is_intact: ProofOnly<Bool> = proof_only(true),
}
  claim are_ranked(@squads)

// A window lasts up to one half swing of the quickest ball, which is `pace`, and takes about as
// long however few of the balls move in it. So stepping is quicker for a single pendulum, or for
// one among hundreds that are far slower.
pub fn pays(stations: [Station], pace: Nanos) -> Bool {
  passes = stations.sum(station => F64(pace) / F64(station.ball.half_period))
  passes >= 1.0 + 0.5 * F64(stations.size.ceil_div(lane_count))
}

// A sprint that's at `next_edge`, which is the rig's next. Returns none if the row isn't settled.
pub fn start(stations: [Station], supply: Supply, next_edge: Nanos) -> Sprint? {
  claim if result is some(sprint) { sprint.is_intact }

  if not stations.all(station => fits_a_lane(station)) { return none }
  if next_edge - supply.now > longest { return none }
  squads = List.filled_by(stations.size.ceil_div(lane_count), index => {
    Squad(stations, index * lane_count, supply.booked, origin: next_edge)
  })

  Sprint { origin: next_edge, squads, now: F64(supply.now - next_edge), horizon: 0.0 }
}

// Runs from `next_edge`, and stops short of `end`. Returns none if it got nowhere.
pub fn run(stations: [Station], supply: Supply, next_edge: Nanos, end: Nanos) -> Sprint? {
  require next_edge < end
  claim if result is some(sprint) { sprint.is_intact }

  var sprint = try start(stations, supply, next_edge), director = Director(sprint.squads)
  last_horizon = F64(min(end - next_edge, longest))
  var count = leg
  while sprint.horizon < last_horizon {
    checkpoint = copy sprint
    if sprint.run_windows(count, edit director, last_horizon) is some(passed) {
      // The window that failed has spoiled the squads, so run the ones before it again. One of
      // those may fail this time, as a batch's spare seats hold whatever was in them last.
      (sprint, count) = (checkpoint, passed)
    } else if count < leg {
      break
    }
  }

  if sprint.horizon > 0.0 { sprint } else { none }
}

// Brings the stations that it started from up to date, and returns their supply.
pub fn Sprint.store(self, edit stations: [Station]) -> Supply {
  proved require @is_intact
  claim all_follow(stations, old stations)
  claim every index, station in stations {
    index < @squads.size * lane_count
      and station.drift.worst >= lanes.to_int(@squads[index / lane_count].worst[index % lane_count])
  }

  claim every station in stations { station.ball.enters_within_reach() }

  now = @origin + lanes.to_int(@now)
  var booked = List<Nudge>()
  for index, edit station in stations {
    booked.append(
      @squads[index / lane_count].store(index % lane_count, edit station, @origin, @horizon)
    )
  }

  booked.retain(nudge => nudge.start < nudge.end and now < nudge.end)
  Supply.resume(now, booked)
}

// Stops early at the last horizon. If a window fails, returns how many passed before it.
simd fn Sprint.run_windows(
  edit self,
  count: Int,
  edit director: Director,
  last_horizon: Whole,
) -> Int? {
  proved require @is_intact
  claim if result is none { @is_intact }

  simd512.enable()
  simd.enable_gathers()
  for passed in 0..count {
    if @horizon >= last_horizon { break }
    if not @run_window(edit director, last_horizon) { return passed }
  }

  none
}

// This is a sprint's Rig.step, and keeps the same rules. It leaves its pulses with the director.
// Returns false if it can't move on, or if a check fails.
pub inline fn Sprint.run_window(edit self, edit director: Director, last_horizon: Whole) -> Bool {
  spec before = old self
  spec row_size = before.squads.size * lane_count
  proved require @is_intact
  claim @squads.size == before.squads.size and if result { @is_intact and before.now <= @now }

  // Only one magnet is powered at a time, and only in time that no other window gives out.
  claim every pendulum in 0..row_size {
    every time: F64 {
      if result and director.powers(pendulum, time) {
        before.now <= time < @now
          and every other in 0..row_size { other == pendulum or not director.powers(other, time) }
      }
    }
  }

  // A magnet is powered only while its ball is over its sensor.
  claim every pendulum in 0..row_size {
    every time: F64 {
      if result and director.powers(pendulum, time) {
        before.entry(pendulum) <= time < director.exit(pendulum)
      }
    }
  }

  // Nobody else wanted that time with a greater timing error, or the same one and an earlier place.
  claim every pendulum in 0..row_size {
    every time: F64 {
      if result and director.powers(pendulum, time) { before.comes_first(pendulum, time) }
    }
  }

  // The supply is never idle while a nudge wants it. Whoever comes first gets the time, unless
  // that's still to be given out and is still booked.
  claim every pendulum in 0..row_size {
    every time: F64 {
      if result and before.now <= time < @horizon and before.comes_first(pendulum, time) {
        director.powers(pendulum, time) or (time >= @now and @wants(pendulum, time))
      }
    }
  }

  // Every timing error that's measured goes on record. A ball's next pass replaces its last only
  // once it has left its shadow, and doesn't begin inside the window.
  claim every index, squad in @squads {
    every k in 0..lane_count {
      if result {
        squad.has_moved_on(before.squads[index], k, director.exit(index * lane_count + k), @horizon)
      }
    }
  }

  var horizons = [last_horizon; lane_count]
  for squad in @squads {
    if not squad.is_ready() { return false }
    for k, time in squad.horizons() { horizons[k] = lesser(horizons[k], time) }
  }

  horizon = lanes.least(horizons)
  if horizon <= @horizon { return false }
  window = Window(@now, horizon)
  if not director.settle(@squads, window) { return false }

  @is_intact = proof_only(false)
  now = finish(edit @squads, director, window) else return false
  (@now, @horizon, @is_intact) = (now, horizon, proof_only(true))
  proof winning_is_coming_first(before)
  proof waiting_is_still_booked(before, director, window, self)
  true
}

// Has each squad keep its outcome, and returns the end of the last pulse, unless a check fails.
inline fn finish(edit squads: [Squad], director: Director, window: Window) -> Whole? {
  require director.rehearsals.size == squads.size
  proved require are_ranked(squads)
  claim are_ranked(squads)
  claim if result is some(now) {
    is_last_pulse_end(director, squads.size, window, now) and every index, squad in squads {
      every k in 0..lane_count {
        squad.has_moved_on(
          (old squads)[index],
          k,
          director.rehearsals[index].outcome.exits[k],
          window.horizon,
        )
      }
    }
  }

  var pulse_ends = [window.now; lane_count]
  for index in 0..squads.size {
    invariant every at in 0..index {
      every k in 0..lane_count {
        squads[at].has_moved_on(
          (old squads)[at],
          k,
          director.rehearsals[at].outcome.exits[k],
          window.horizon,
        )
      }
    }

    invariant every k in 0..lane_count {
      window.now <= pulse_ends[k]
        and (pulse_ends[k] == window.now or ends_a_pulse(director, pulse_ends[k]))
        and every at in 0..index {
          every pulses in director.rehearsals[at].outcome.rounds {
            if pulses.sign[k] != 0.0 { not (pulse_ends[k] < pulses.end[k]) }
          }
        }
    }

    if not squads[index].finish(
      director.rehearsals[index].outcome,
      window.horizon,
      edit pulse_ends,
    ) {
      return none
    }
  }

  lanes.greatest(pulse_ends)
}

spec fn are_ranked(squads: [Squad]) -> Bool {
  every index, squad in squads {
    squad.stands_at(index * lane_count, squads.size * lane_count)
  }
}

// When the ball enters its shadow for the pass that its nudges are for.
spec fn Sprint.entry(self, pendulum: Int) -> F64 {
  require 0 <= pendulum < @squads.size * lane_count

  @squads[pendulum / lane_count].bookings.inward.start[pendulum % lane_count]
}

spec fn Sprint.timing_error(self, pendulum: Int) -> F64 {
  require 0 <= pendulum < @squads.size * lane_count

  @squads[pendulum / lane_count].timing_error(pendulum % lane_count)
}

spec fn Sprint.wants(self, pendulum: Int, time: F64) -> Bool {
  0 <= pendulum < @squads.size * lane_count
    and @squads[pendulum / lane_count].bookings.wants(pendulum % lane_count, time)
}

// Whether it wants this time, and all the others that do have to yield to it.
spec fn Sprint.comes_first(self, pendulum: Int, time: F64) -> Bool {
  @wants(pendulum, time) and every rival in 0..@squads.size * lane_count {
    if @wants(rival, time) {
      @timing_error(rival) <= @timing_error(pendulum)
        and if @timing_error(rival) == @timing_error(pendulum) { pendulum <= rival }
    }
  }
}
