// Ways to watch a rig run, and the tests of its steps. Sprints, Newton's replays, gentle nudges and
// recovery are tested in the other rig_*.tests files.
import ./agenda { Edge }
import ./director { Director }
import ./lanes { lane_count }
import ./samples { Mishaps, Sketch, minute, ms, second }
import ./squad { Squad }
import ./supply { Nudge }

// A pulse, and the other pendulums that wanted some of its time.
pub data Contest { pulse: Pulse, losers: List<Size> }

fn contest(pulse: Pulse, booked: [Nudge]) -> Contest {
  rivals = booked.filter(nudge => nudge.start < pulse.end and pulse.start < nudge.end)
  losers = rivals.map(nudge => nudge.pendulum).filter(index => index != pulse.nudge.pendulum)
  Contest { pulse, losers }
}

// Lane k's inward and outward nudges, with the urgency that its controller has.
fn nudges_in_lane(squad: Squad, k: Size, pendulum: Size, origin: Nanos) -> List<Nudge> {
  [squad.bookings.inward, squad.bookings.outward]
    .map(nudges => Nudge {
      pendulum,
      start: origin + lanes.to_int(nudges.start[k]),
      end: origin + lanes.to_int(nudges.end[k]),
      polarity: if nudges.sign[k] > 0.0 { :push } else { :pull },
      urgency: lanes.to_int(squad.controllers.remaining_error(k)).abs(),
    })
    .filter(nudge => nudge.start < nudge.end)
}

// The pulses of the window that the director has just settled for these squads, in order.
fn contests_in_window(squads: [Squad], director: Director, origin: Nanos) -> List<Contest> {
  var booked = List<Nudge>(), pulses = List<Pulse>()
  for pendulum in 0..squads.size * lane_count {
    (index, k) = (pendulum / lane_count, pendulum % lane_count)
    nudges = nudges_in_lane(squads[index], k, pendulum, origin)
    booked.extend(nudges)
    for round in director.rehearsals[index].outcome.rounds {
      if round.sign[k] == 0.0 { continue }
      (start, end) = (origin + lanes.to_int(round.start[k]), origin + lanes.to_int(round.end[k]))
      nudge =
        nudges.first_where(n => n.start <= start and end <= n.end) else panic("it was asked for")
      expect (round.sign[k] > 0.0) == (nudge.polarity is :push)
      pulses.push(Pulse { nudge, start, end })
    }
  }

  pulses.sorted_by(pulse => pulse.start).map(pulse => contest(pulse, booked))
}

// Sprints as far as it can toward `end`, a window at a time, and returns the pulses.
fn Rig.watch_sprint(edit self, end: Nanos) -> List<Contest> {
  origin = @agenda.first().time
  var running = sprint.start(@stations, @supply, origin) else return []
  var director = Director(running.squads), contests = List<Contest>(), windows = 0
  loop {
    var next = copy running
    if not next.run_window(edit director, F64(end - origin)) { break }
    contests.append(contests_in_window(running.squads, director, origin))
    running = next
    windows += 1
  }

  if windows > 0 {
    var stations = copy @stations
    supply = running.store(edit stations)
    @resume(stations, supply, end)  // allow(slow-guard): the check runs once for a whole sprint.
  }

  contests
}

// Other test files can't reach inside a rig, so they step it by these two.
pub fn take_step(edit rig: Rig) -> Pulse? { rig.step() }

pub fn next_edge(rig: Rig) -> Edge { rig.agenda.first() }

pub type Gait = stepping | sprinting

// Runs the rig, and returns its pulses. Sprinting takes steps only where no sprint can go.
pub fn watch(edit rig: Rig, gait: Gait, end: Nanos) -> List<Contest> {
  pace = rig.stations.map(station => station.ball.half_period).min() else panic("there's one")
  var contests = List<Contest>()
  while rig.agenda.first().time <= end {
    // As in `run_until`, a sprint stops short, so as to give no pulse after the last edge by `end`.
    if gait is :sprinting { contests.append(rig.watch_sprint(end - 2 * pace)) }
    for _ in 0..4 * rig.stations.size {
      if rig.agenda.first().time > end { break }
      booked = copy rig.supply.booked
      if rig.step() is some(pulse) { contests.push(contest(pulse, booked)) }
    }
  }

  contests
}

fn Rig.first_pulses(self) -> List<Pulse> {
  var rig = self
  watch(edit rig, :stepping, 3 * second).map(found => found.pulse)
}

test "the classic wave keeps its pattern and its width" {
  var rig = Rig(samples.classic(), samples.settings)
  rig.run_until(10 * minute)
  for station in rig.stations {
    expect station.drift.worst < 10 * ms and station.controller.remaining_error.abs() < ms
    expect (fixed.to_float(station.ball.amplitude) - 1.0).abs() < 0.02
  }
}

test "without magnets, every pendulum strays and then stalls" {
  var rig = Rig(samples.classic(), Settings { ..samples.settings, strength_percent: 0.0 })
  rig.run_until(4 * minute)
  for station in rig.stations {
    expect station.powered == 0 and station.stalled_at is not none
    expect station.drift.strayed_at is not none
  }
}

test "a hopeless pendulum wins every contest, and strays without taking the others along" {
  var pendulums = samples.classic(), wins = 0
  pendulums[7].error_mm = each(-18.0, -9.0, 9.0, 15.0)
  var rig = Rig(pendulums, samples.settings)
  rig.run_until(10 * second)
  for Contest { pulse, losers } in watch(edit rig, each(Gait.all), 3 * minute) {
    expect not losers.has(7)
    if pulse.nudge.pendulum == 7 and not losers.is_empty() { wins += 1 }
  }

  expect wins > 20
  for index, station in rig.stations {
    expect (station.drift.strayed_at is not none) == (index == 7) and station.stalled_at is none
  }
}

test "twins, which always want the supply at the same time, take turns" {
  twin = samples.classic()[0]
  var rig = Rig([twin, twin], samples.settings)
  rig.run_until(10 * minute)
  expect rig.stations.all(station => station.drift.worst < 10 * ms and station.stalled_at is none)
}

test "pausing changes nothing" {
  var paused = Rig(samples.classic(), samples.settings), straight = copy paused
  for time in 0..=10 * second by ms { paused.run_until(time) }
  straight.run_until(10 * second)
  expect paused == straight
}

test "a cut takes the middle out of a nudge, and leaves that time to a rival" {
  twins = List.filled(2, samples.classic()[0])
  first = Rig(twins, samples.settings).first_pulses()[0]
  start = (first.start / ms + 1) * ms
  expect first.nudge.pendulum == 0 and start + ms < first.end

  cut = samples.event(Duration.from_ms(start / ms), 0, :cut(1ms))
  pulses = Rig(twins, samples.disturbed, [cut]).first_pulses()[..3]
  expect pulses.map(pulse => (pulse.nudge.pendulum, pulse.start, pulse.end))
    == [(0, first.start, start), (1, start, start + ms), (0, start + ms, first.end)]
}

test "in any sculpture, being ready for events changes nothing until there is one" (
  sketch: Sketch,
) {
  var calm = Rig(sketch.pendulums(), sketch.settings())
  var ready = Rig(sketch.pendulums(), sketch.settings(:disturbed))
  for _ in 0..2000 { expect ready.step() == calm.step() }
}

test "whatever befalls a row, its record is of what its sensors saw" (mishaps: Mishaps) {
  pendulums = samples.classic()[..4]
  var rig = Rig(pendulums, samples.recovering, mishaps.map(mishap => mishap.event()))
  var forgiven = [0.0; 4], worst = [0.0; 4], back: [Nanos?; 4] = [none; 4], is_out = [false; 4]
  while rig.agenda.first().time < 90 * second {
    index = rig.agenda.first().pendulum
    ball = rig.stations[index].ball
    if rig.step() is not none or ball.stage is not :outside or ball.turns == 0 { continue }

    swing = 60e9 / F64(pendulums[index].swings)
    error =
      F64(ball.last_edge + ball.next_edge) / 2.0 - (F64(ball.turns) / 2.0 + forgiven[index]) * swing
    forgiven[index] += (error / swing).round()
    worst[index] = max(worst[index], error.abs())
    was_out = replace(edit is_out[index], error.abs() > 20e6)
    if was_out or is_out[index] {
      back[index] = if is_out[index] { none } else { ball.next_edge }
    }

    station = rig.stations[index]
    expect (F64(station.controller.measured_error()) - error).abs() < 2.0
    expect (F64(station.drift.worst) - worst[index]).abs() < 2.0
    expect F64(station.controller.beat.forgiven) == forgiven[index]
    expect back[index] == if station.spells?.standing is some(:back(since)) { since } else { none }
    for nudge in rig.supply.booked.filter(nudge => nudge.pendulum == index) {
      expect (F64(nudge.urgency) - (error - (error / swing).round() * swing).abs()).abs() < 2.0
    }
  }
}

test "pausing changes nothing in the gallery" (mishaps: Mishaps) {
  var paused =
    Rig(samples.classic()[..4], samples.recovering, mishaps.map(mishap => mishap.event()))
  var straight = copy paused
  for time in 0..=25 * second by 20 * ms {
    paused.run_until(time)
    for station in paused.stations {
      expect station.ball.position_at(time).abs() < 5 * fixed.one / 4
    }
  }

  straight.run_until(25 * second)
  expect paused == straight
}
