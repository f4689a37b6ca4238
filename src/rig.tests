import ./agenda { Edge }
import ./ball { Ball, position_mm }
import ./brink { Brink }
import ./director { Director }
import ./lanes { lane_count }
import ./newton { PlainBall }
import ./samples { Sketch, minute, ms, second }
import ./squad { Squad }
import ./supply { Nudge }

// A pulse, and the other pendulums that wanted some of its time.
data Contest { pulse: Pulse, losers: List<Size> }

fn contest(pulse: Pulse, booked: [Nudge]) -> Contest {
  rivals = booked.filter(nudge => nudge.start < pulse.end and pulse.start < nudge.end)
  losers = rivals.map(nudge => nudge.pendulum).filter(index => index != pulse.nudge.pendulum)
  Contest { pulse, losers }
}

// Lane k's inward and outward nudges, with the urgency that its controller has.
fn nudges_in_lane(squad: Squad, k: Size, pendulum: Size, origin: Nanos) -> List<Nudge> {
  [squad.bookings.inward, squad.bookings.outward]
    .map(nudges => Nudge {
      pendulum,
      start: origin + lanes.to_int(nudges.start[k]),
      end: origin + lanes.to_int(nudges.end[k]),
      polarity: if nudges.sign[k] > 0.0 { :push } else { :pull },
      urgency: lanes.to_int(squad.controllers.remaining_error(k)).abs(),
    })
    .filter(nudge => nudge.start < nudge.end)
}

// The pulses of the window that the director has just settled for these squads, in order.
fn contests_in_window(squads: [Squad], director: Director, origin: Nanos) -> List<Contest> {
  var booked = List<Nudge>(), pulses = List<Pulse>()
  for pendulum in 0..squads.size * lane_count {
    (index, k) = (pendulum / lane_count, pendulum % lane_count)
    nudges = nudges_in_lane(squads[index], k, pendulum, origin)
    booked.extend(nudges)
    for round in director.rehearsals[index].outcome.rounds {
      if round.sign[k] == 0.0 { continue }
      (start, end) = (origin + lanes.to_int(round.start[k]), origin + lanes.to_int(round.end[k]))
      nudge =
        nudges.first_where(n => n.start <= start and end <= n.end) else panic("it was asked for")
      expect (round.sign[k] > 0.0) == (nudge.polarity is :push)
      pulses.push(Pulse { nudge, start, end })
    }
  }

  pulses.sorted_by(pulse => pulse.start).map(pulse => contest(pulse, booked))
}

// Sprints as far as it can toward `end`, a window at a time, and returns the pulses.
fn Rig.watch_sprint(edit self, end: Nanos) -> List<Contest> {
  origin = @agenda.first().time
  var running = sprint.start(@stations, @supply, origin) else return []
  var director = Director(running.squads), contests = List<Contest>(), windows = 0
  loop {
    var next = copy running
    if not next.run_window(edit director, F64(end - origin)) { break }
    contests.append(contests_in_window(running.squads, director, origin))
    running = next
    windows += 1
  }

  if windows > 0 {
    var stations = copy @stations
    supply = running.store(edit stations)
    @resume(stations, supply, end)  // allow(slow-guard): the check runs once for a whole sprint.
  }

  contests
}

// Other test files can't reach inside a rig, so they step it by these two.
pub fn take_step(edit rig: Rig) -> Pulse? { rig.step() }

pub fn next_edge(rig: Rig) -> Edge { rig.agenda.first() }

type Gait = stepping | sprinting

// Runs the rig, and returns its pulses. Sprinting takes steps only where no sprint can go.
fn Rig.watch(edit self, gait: Gait, end: Nanos) -> List<Contest> {
  pace = @stations.map(station => station.ball.half_period).min() else panic("there's one")
  var contests = List<Contest>()
  while @agenda.first().time <= end {
    // As in `run_until`, a sprint stops short, so as to give no pulse after the last edge by `end`.
    if gait is :sprinting { contests.append(@watch_sprint(end - 2 * pace)) }
    for _ in 0..4 * @stations.size {
      if @agenda.first().time > end { break }
      booked = copy @supply.booked
      if @step() is some(pulse) { contests.push(contest(pulse, booked)) }
    }
  }

  contests
}

// Runs the rig, checks its pulses, and replays them on plain balls, which it returns as they are at
// the end. No sensor corrects the replay, so the plain balls slowly part from the simulated ones.
fn audit(
  edit rig: Rig,
  gait: Gait,
  pendulums: [Pendulum],
  settings: Settings,
  end: Nanos,
) -> List<PlainBall> {
  var plain = pendulums.map(pendulum => PlainBall(pendulum.real_length_mm(), settings))
  var balls = rig.stations.map(station => station.ball), free_from = 0
  for Contest { pulse, .. } in rig.watch(gait, end) {
    expect free_from <= pulse.start < pulse.end
    free_from = pulse.end

    // A lone ball that's given the same pulses shows where the simulated one was at the time.
    index = pulse.nudge.pendulum
    edit ball = balls[index]
    while not ball.shades(pulse.start, pulse.end) {
      expect ball.next_edge <= pulse.start
      ball.advance()
    }

    expect position_mm(ball, pulse.start, settings).abs() <= settings.reach_mm
    ball.feel(pulse)
    expect position_mm(ball, pulse.end, settings).abs() <= settings.reach_mm
    expect plain[index].feel(pulse) <= settings.reach_mm + settings.swing_mm / 1000.0
  }

  for index, edit ball in balls {
    while ball.next_edge <= end { ball.advance() }
    expect ball == rig.stations[index].ball
  }

  for edit ball in plain { ball.coast_to(end) }
  plain
}

test "under the same pulses, Newton's balls are where the simulated ones are" {
  var rig = Rig(samples.classic(), samples.settings)
  for index, plain in audit(
    edit rig,
    each(Gait.all),
    samples.classic(),
    samples.settings,
    13 * second,
  ) {
    expect (
      plain.position_mm - position_mm(rig.stations[index].ball, 13 * second, samples.settings)
    ).abs() < 0.1
  }
}

test "under the same pulses, Newton's balls are back in line after a repeat" {
  var rig = Rig(samples.classic(), samples.settings)
  for plain in audit(edit rig, each(Gait.all), samples.classic(), samples.settings, minute) {
    expect (plain.position_mm - 50.0).abs() < 1.5
  }
}

test "a timing error is how far Newton's ball turns from its beat, even when that's whole swings" {
  var pendulums = samples.classic()
  (pendulums[3].error_mm, pendulums[7].error_mm) = (200.0, -120.0)
  var rig = Rig(pendulums, samples.settings)
  plain = audit(edit rig, each(Gait.all), pendulums, samples.settings, 9 * second)
  for index, station in rig.stations {
    var errors = List<F64>()
    for earlier, time in plain[index].turns {
      errors.push(time - F64(earlier + 1) * 30.0 / F64(pendulums[index].swings))
    }

    // The last turn isn't measured until the ball is back over its sensor.
    measured = errors[..station.controller.beat.turns]
    expect errors.size - measured.size <= 1
    worst = measured.map(error => error.abs()).max() else panic("it has turned")
    expect (fixed.to_seconds(station.drift.worst) - worst).abs() < 0.0003
    expect (
      fixed.to_seconds(station.controller.remaining_error) - measured[measured.size - 1]
    ).abs() < 0.0003
  }

  expect rig.stations[3].controller.remaining_error > second
    and rig.stations[7].controller.remaining_error < -second
}

test "in any sculpture, a nudged ball's timing error is that of Newton's ball" (sketch: Sketch) {
  (pendulum, settings) = (sketch.pendulums()[0], sketch.settings())
  period = settings.period(pendulum.real_length_mm(), 0.0)
  var rig = Rig([pendulum], settings)
  plain = audit(edit rig, :stepping, [pendulum], settings, fixed.from_seconds(4.0 * period))[0]
  controller = rig.stations[0].controller
  measured = fixed.to_seconds(controller.beat.due + controller.remaining_error)

  // A real sensor lags too, by up to this much.
  (most_lag, slack) = (period * settings.friction_percent / 3800.0, 5e-4 * period)
  expect -slack < measured - plain.turns[controller.beat.turns - 1] < most_lag + slack
}

test "the classic wave keeps its pattern and its width" {
  var rig = Rig(samples.classic(), samples.settings)
  rig.run_until(10 * minute)
  for station in rig.stations {
    expect station.drift.worst < 10 * ms and station.controller.remaining_error.abs() < ms
    expect (fixed.to_float(station.ball.amplitude) - 1.0).abs() < 0.02
  }
}

test "without magnets, every pendulum strays and then stalls" {
  var rig = Rig(samples.classic(), Settings { ..samples.settings, strength_percent: 0.0 })
  rig.run_until(4 * minute)
  for station in rig.stations {
    expect station.powered == 0 and station.stalled_at is not none
    expect station.drift.strayed_at is not none
  }
}

test "a hopeless pendulum wins every contest, and strays without taking the others along" {
  var pendulums = samples.classic(), wins = 0
  pendulums[7].error_mm = each(-18.0, -9.0, 9.0, 15.0)
  var rig = Rig(pendulums, samples.settings)
  rig.run_until(10 * second)
  for Contest { pulse, losers } in rig.watch(each(Gait.all), 3 * minute) {
    expect not losers.has(7)
    if pulse.nudge.pendulum == 7 and not losers.is_empty() { wins += 1 }
  }

  expect wins > 20
  for index, station in rig.stations {
    expect (station.drift.strayed_at is not none) == (index == 7) and station.stalled_at is none
  }
}

test "twins, which always want the supply at the same time, take turns" {
  twin = samples.classic()[0]
  var rig = Rig([twin, twin], samples.settings)
  rig.run_until(10 * minute)
  expect rig.stations.all(station => station.drift.worst < 10 * ms and station.stalled_at is none)
}

test "pausing changes nothing" {
  var paused = Rig(samples.classic(), samples.settings), straight = copy paused
  for time in 0..=10 * second by ms { paused.run_until(time) }
  straight.run_until(10 * second)
  expect paused == straight
}

test "in any sculpture, a magnet is on only while its ball is within reach" (sketch: Sketch) {
  (pendulums, settings) = (sketch.pendulums(), sketch.settings())
  shortest = pendulums.map(pendulum => pendulum.real_length_mm()).min() else panic("there's one")
  var rig = Rig(pendulums, settings)
  end = fixed.from_seconds(5.0 * settings.period(shortest, 0.0))
  _ = audit(edit rig, each(Gait.all), pendulums, settings, end)
}

test "a cut takes the middle out of a nudge, and leaves that time to a rival" {
  twins = List.filled(2, samples.classic()[0])
  first = Rig(twins, samples.settings).first_pulses()[0]
  start = (first.start / ms + 1) * ms
  expect first.nudge.pendulum == 0 and start + ms < first.end

  cut = samples.event(Duration.from_ms(start / ms), 0, :cut(1ms))
  pulses = Rig(twins, samples.disturbed, [cut]).first_pulses()[..3]
  expect pulses.map(pulse => (pulse.nudge.pendulum, pulse.start, pulse.end))
    == [(0, first.start, start), (1, start, start + ms), (0, start + ms, first.end)]
}

fn Rig.first_pulses(self) -> List<Pulse> {
  var rig = self
  rig.watch(:stepping, 3 * second).map(found => found.pulse)
}

test "in any sculpture, being ready for events changes nothing until there is one" (
  sketch: Sketch,
) {
  var calm = Rig(sketch.pendulums(), sketch.settings())
  var ready = Rig(sketch.pendulums(), sketch.settings(:disturbed))
  for _ in 0..2000 { expect ready.step() == calm.step() }
}

// An event in the first 20 seconds of a row of four, where it may well overlap another.
data Mishap {
  tenths: Int where 0 <= it <= 200,
  pendulum: Int where 0 <= it <= 4,  // 4 is all of them.
  kind: Int where 0 <= it <= 2,
  amount: Int where 1 <= it <= 60,
}

type Mishaps = List<Mishap> where it.size <= 12

fn Mishap.event(self) -> Event {
  samples.event(100ms * @tenths, if @pendulum == 4 { none } else { @pendulum }, match @kind {
    0 => :stretch(F64(@amount - 30) / 8.0)
    1 => :hold(50ms * @amount)
    else => :cut(77ms * @amount)
  })
}

// Newton's ball, with the stretches and holds that it has coming.
data Replay {
  plain: PlainBall,
  released_mm: F64,
  waiting: List<Event>,
  percent: F64 = 0.0,
  let_go: Nanos = 0,
}

// Takes Newton's ball through the turn that the simulated one is on its way to.
fn Replay.turn(edit self, ball: Ball) {
  turn = ball.pause?.start else ball.next_turn()
  is_due = @waiting.map(event => ball.turns >= 4 and fixed.from_duration(event.at) <= turn)
  var hold = 0s, later = List<Event>()
  for index, event in @waiting {
    match event.what {
      _ if not is_due[index] => later.push(event)
      :stretch(percent) => @percent += percent
      :hold(length) => hold += length
      :cut(_) => {}
    }
  }

  @waiting = later
  @plain.interrupt(hold.float_seconds(), @released_mm * (1.0 + @percent / 100.0))
  @let_go = turn + fixed.from_duration(hold)
  expect @plain.turns.size == ball.turns
  expect (@plain.turns[ball.turns - 1] - fixed.to_seconds(turn)).abs() < 0.003
}

test "whatever befalls a row, Newton's balls keep up, and no magnet is on in a cut or a hold" (
  mishaps: Mishaps,
  recovers: Bool,
) {
  settings = if recovers { samples.recovering } else { samples.disturbed }
  (pendulums, events) = (samples.classic()[..4], mishaps.map(mishap => mishap.event()))
  own = List.filled_by(4, index => events.filter(event => (event.pendulum else index) == index))
  var rig = Rig(pendulums, settings, events)
  var replays = List.filled_by(4, index => {
    released_mm = pendulums[index].real_length_mm()
    Replay { plain: PlainBall(released_mm, settings), released_mm, waiting: own[index] }
  })

  while rig.agenda.first().time < 25 * second {
    next = rig.agenda.first().pendulum
    pulse = rig.step() else {
      if rig.stations[next].ball.stage is :outside { replays[next].turn(rig.stations[next].ball) }
      continue
    }

    edit replay = replays[pulse.nudge.pendulum]
    expect replay.let_go < pulse.start and replay.plain.feel(pulse) <= settings.reach_mm
    for event in own[pulse.nudge.pendulum] {
      :cut(length) = event.what else continue
      expect pulse.end <= fixed.from_duration(event.at)
        or fixed.from_duration(event.at + length) <= pulse.start
    }
  }
}

test "Newton's ball keeps up, within reach, when it's stretched as it all but stalls" {
  (from, to) = each((0, 12), (12, 0))
  brink = Brink { reach: each(9, 12), friction: 12, strength: 12, from, to, spare: each(0, 1) }
  (pendulums, settings) = (brink.sketch().pendulums(), brink.sketch().settings(:disturbed))
  (released_mm, waiting) = (pendulums[0].real_length_mm(), brink.events())
  var rig = Rig(pendulums, settings, waiting), pulses = 0
  var replay = Replay { plain: PlainBall(released_mm, settings), released_mm, waiting }
  while pulses < 6 and rig.stations[0].stalled_at is none {
    if rig.step() is some(pulse) {
      expect replay.plain.feel(pulse) <= settings.reach_mm
      pulses += 1
    } else if rig.stations[0].ball.stage is :outside {
      replay.turn(rig.stations[0].ball)
    }
  }

  expect pulses > 0
}

test "whatever befalls a row, its record is of what its sensors saw" (mishaps: Mishaps) {
  pendulums = samples.classic()[..4]
  var rig = Rig(pendulums, samples.recovering, mishaps.map(mishap => mishap.event()))
  var forgiven = [0.0; 4], worst = [0.0; 4], back: [Nanos?; 4] = [none; 4], is_out = [false; 4]
  while rig.agenda.first().time < 90 * second {
    index = rig.agenda.first().pendulum
    ball = rig.stations[index].ball
    if rig.step() is not none or ball.stage is not :outside or ball.turns == 0 { continue }

    swing = 60e9 / F64(pendulums[index].swings)
    error =
      F64(ball.last_edge + ball.next_edge) / 2.0 - (F64(ball.turns) / 2.0 + forgiven[index]) * swing
    forgiven[index] += (error / swing).round()
    worst[index] = max(worst[index], error.abs())
    was_out = replace(edit is_out[index], error.abs() > 20e6)
    if was_out or is_out[index] {
      back[index] = if is_out[index] { none } else { ball.next_edge }
    }

    station = rig.stations[index]
    expect (F64(station.controller.measured_error()) - error).abs() < 2.0
    expect (F64(station.drift.worst) - worst[index]).abs() < 2.0
    expect F64(station.controller.beat.forgiven) == forgiven[index]
    expect back[index] == if station.spells?.standing is some(:back(since)) { since } else { none }
    for nudge in rig.supply.booked.filter(nudge => nudge.pendulum == index) {
      expect (F64(nudge.urgency) - (error - (error / swing).round() * swing).abs()).abs() < 2.0
    }
  }
}

test "pausing changes nothing in the gallery" (mishaps: Mishaps) {
  var paused =
    Rig(samples.classic()[..4], samples.recovering, mishaps.map(mishap => mishap.event()))
  var straight = copy paused
  for time in 0..=25 * second by 20 * ms {
    paused.run_until(time)
    for station in paused.stations {
      expect station.ball.position_at(time).abs() < 5 * fixed.one / 4
    }
  }

  straight.run_until(25 * second)
  expect paused == straight
}
