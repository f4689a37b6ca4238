// Replays a rig's pulses, holds and stretches on Newton's balls, which have to keep up.
import ./ball { Ball, position_mm }
import ./brink { Brink }
import ./design { Pendulum, Settings }
import ./events { Event }
import ./fixed { Nanos }
import ./newton { PlainBall }
import ./rig { Contest, Gait, Rig, next_edge, take_step, watch }
import ./samples { Mishaps, Sketch, minute, second }

// Runs the rig, checks its pulses, and replays them on plain balls, which it returns as they are at
// the end. No sensor corrects the replay, so the plain balls slowly part from the simulated ones.
fn audit(
  edit rig: Rig,
  gait: Gait,
  pendulums: [Pendulum],
  settings: Settings,
  end: Nanos,
) -> List<PlainBall> {
  var plain = pendulums.map(pendulum => PlainBall(pendulum.real_length_mm(), settings))
  var balls = rig.stations.map(station => station.ball), free_from = 0
  for Contest { pulse, .. } in watch(edit rig, gait, end) {
    expect free_from <= pulse.start < pulse.end
    free_from = pulse.end

    // A lone ball that's given the same pulses shows where the simulated one was at the time.
    index = pulse.nudge.pendulum
    edit ball = balls[index]
    while not ball.shades(pulse.start, pulse.end) {
      expect ball.next_edge <= pulse.start
      ball.advance()
    }

    expect position_mm(ball, pulse.start, settings).abs() <= settings.reach_mm
    ball.feel(pulse)
    expect position_mm(ball, pulse.end, settings).abs() <= settings.reach_mm
    expect plain[index].feel(pulse) <= settings.reach_mm + settings.swing_mm / 1000.0
  }

  for index, edit ball in balls {
    while ball.next_edge <= end { ball.advance() }
    expect ball == rig.stations[index].ball
  }

  for edit ball in plain { ball.coast_to(end) }
  plain
}

// Newton's ball, with the stretches and holds that it has coming.
data Replay {
  plain: PlainBall,
  released_mm: F64,
  waiting: List<Event>,
  percent: F64 = 0.0,
  let_go: Nanos = 0,
}

// Takes Newton's ball through the turn that the simulated one is on its way to.
fn Replay.turn(edit self, ball: Ball) {
  turn = ball.pause?.start else ball.next_turn()
  is_due = @waiting.map(event => ball.turns >= 4 and fixed.from_duration(event.at) <= turn)
  var hold = 0s, later = List<Event>()
  for index, event in @waiting {
    match event.what {
      _ if not is_due[index] => later.push(event)
      :stretch(percent) => @percent += percent
      :hold(length) => hold += length
      :cut(_) => {}
    }
  }

  @waiting = later
  @plain.interrupt(hold.float_seconds(), @released_mm * (1.0 + @percent / 100.0))
  @let_go = turn + fixed.from_duration(hold)
  expect @plain.turns.size == ball.turns
  expect (@plain.turns[ball.turns - 1] - fixed.to_seconds(turn)).abs() < 0.003
}

test "under the same pulses, Newton's balls are where the simulated ones are" {
  var rig = Rig(samples.classic(), samples.settings)
  for index, plain in audit(
    edit rig,
    each(Gait.all),
    samples.classic(),
    samples.settings,
    13 * second,
  ) {
    expect (
      plain.position_mm - position_mm(rig.stations[index].ball, 13 * second, samples.settings)
    ).abs() < 0.1
  }
}

test "under the same pulses, Newton's balls are back in line after a repeat" {
  var rig = Rig(samples.classic(), samples.settings)
  for plain in audit(edit rig, each(Gait.all), samples.classic(), samples.settings, minute) {
    expect (plain.position_mm - 50.0).abs() < 1.5
  }
}

test "a timing error is how far Newton's ball turns from its beat, even when that's whole swings" {
  var pendulums = samples.classic()
  (pendulums[3].error_mm, pendulums[7].error_mm) = (200.0, -120.0)
  var rig = Rig(pendulums, samples.settings)
  plain = audit(edit rig, each(Gait.all), pendulums, samples.settings, 9 * second)
  for index, station in rig.stations {
    var errors = List<F64>()
    for earlier, time in plain[index].turns {
      errors.push(time - F64(earlier + 1) * 30.0 / F64(pendulums[index].swings))
    }

    // The last turn isn't measured until the ball is back over its sensor.
    measured = errors[..station.controller.beat.turns]
    expect errors.size - measured.size <= 1
    worst = measured.map(error => error.abs()).max() else panic("it has turned")
    expect (fixed.to_seconds(station.drift.worst) - worst).abs() < 0.0003
    expect (
      fixed.to_seconds(station.controller.remaining_error) - measured[measured.size - 1]
    ).abs() < 0.0003
  }

  expect rig.stations[3].controller.remaining_error > second
    and rig.stations[7].controller.remaining_error < -second
}

test "in any sculpture, a nudged ball's timing error is that of Newton's ball" (sketch: Sketch) {
  (pendulum, settings) = (sketch.pendulums()[0], sketch.settings())
  period = settings.period(pendulum.real_length_mm(), 0.0)
  var rig = Rig([pendulum], settings)
  plain = audit(edit rig, :stepping, [pendulum], settings, fixed.from_seconds(4.0 * period))[0]
  controller = rig.stations[0].controller
  measured = fixed.to_seconds(controller.beat.due + controller.remaining_error)

  // A real sensor lags too, by up to this much.
  (most_lag, slack) = (period * settings.friction_percent / 3800.0, 5e-4 * period)
  expect -slack < measured - plain.turns[controller.beat.turns - 1] < most_lag + slack
}

test "in any sculpture, a magnet is on only while its ball is within reach" (sketch: Sketch) {
  (pendulums, settings) = (sketch.pendulums(), sketch.settings())
  shortest = pendulums.map(pendulum => pendulum.real_length_mm()).min() else panic("there's one")
  var rig = Rig(pendulums, settings)
  end = fixed.from_seconds(5.0 * settings.period(shortest, 0.0))
  _ = audit(edit rig, each(Gait.all), pendulums, settings, end)
}

test "whatever befalls a row, Newton's balls keep up, and no magnet is on in a cut or a hold" (
  mishaps: Mishaps,
  recovers: Bool,
) {
  settings = if recovers { samples.recovering } else { samples.disturbed }
  (pendulums, events) = (samples.classic()[..4], mishaps.map(mishap => mishap.event()))
  own = List.filled_by(4, index => events.filter(event => (event.pendulum else index) == index))
  var rig = Rig(pendulums, settings, events)
  var replays = List.filled_by(4, index => {
    released_mm = pendulums[index].real_length_mm()
    Replay { plain: PlainBall(released_mm, settings), released_mm, waiting: own[index] }
  })

  while next_edge(rig).time < 25 * second {
    next = next_edge(rig).pendulum
    pulse = take_step(edit rig) else {
      if rig.stations[next].ball.stage is :outside { replays[next].turn(rig.stations[next].ball) }
      continue
    }

    edit replay = replays[pulse.nudge.pendulum]
    expect replay.let_go < pulse.start and replay.plain.feel(pulse) <= settings.reach_mm
    for event in own[pulse.nudge.pendulum] {
      :cut(length) = event.what else continue
      expect pulse.end <= fixed.from_duration(event.at)
        or fixed.from_duration(event.at + length) <= pulse.start
    }
  }
}

test "Newton's ball keeps up, within reach, when it's stretched as it all but stalls" {
  (from, to) = each((0, 12), (12, 0))
  brink = Brink { reach: each(9, 12), friction: 12, strength: 12, from, to, spare: each(0, 1) }
  (pendulums, settings) = (brink.sketch().pendulums(), brink.sketch().settings(:disturbed))
  (released_mm, waiting) = (pendulums[0].real_length_mm(), brink.events())
  var rig = Rig(pendulums, settings, waiting), pulses = 0
  var replay = Replay { plain: PlainBall(released_mm, settings), released_mm, waiting }
  while pulses < 6 and rig.stations[0].stalled_at is none {
    if take_step(edit rig) is some(pulse) {
      expect replay.plain.feel(pulse) <= settings.reach_mm
      pulses += 1
    } else if rig.stations[0].ball.stage is :outside {
      replay.turn(rig.stations[0].ball)
    }
  }

  expect pulses > 0
}
