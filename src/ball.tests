import ./newton { PlainBall }
import ./samples { second }
import ./supply { Nudge, Polarity }

pub fn position_mm(ball: Ball, time: Nanos, settings: Settings) -> F64 {
  fixed.to_float(ball.position_at(time)) * settings.swing_mm
}

test "a free ball follows Newton's law, and its edges are where its shadow's are" {
  length_mm = each(100.0, 300.0, 50_000.0)
  settings = Settings { ..samples.settings, friction_percent: each(0.0, 0.5, 2.0) }
  var ball = Ball(length_mm, settings), plain = PlainBall(length_mm, settings)
  while ball.next_edge < 20 * second {
    plain.coast_to(ball.next_edge)
    expect (plain.position_mm.abs() - settings.shadow_mm()).abs() < 0.2
    expect (plain.position_mm - position_mm(ball, ball.next_edge, settings)).abs() < 0.2
    ball.advance()
  }
}

test "in any sculpture, the sensor changes just as Newton's ball crosses its edge" (
  sketch: samples.Sketch,
) {
  (length_mm, settings) = (sketch.pendulums()[0].real_length_mm(), sketch.settings())
  var ball = Ball(length_mm, settings), plain = PlainBall(length_mm, settings)
  for _ in 0..40 {
    ball.advance()
    if ball.stage is :stalled { break }
    plain.coast_to(ball.last_edge)
    expect (plain.position_mm.abs() - settings.shadow_mm()).abs() < 0.004 * settings.swing_mm
  }
}

// For each of a free ball's turns until it stalls, the seconds by which the middle of the lit time
// is after Newton's turn.
fn turning_errors(length_mm: F64, settings: Settings, most: Int) -> List<F64> {
  var ball = Ball(length_mm, settings), plain = PlainBall(length_mm, settings)
  var errors = List<F64>()
  for turn in 0..most {
    ball.advance()
    ball.advance()
    if ball.stage is :stalled { break }
    plain.coast_to(ball.crossing)
    errors.push(fixed.to_seconds((ball.last_edge + ball.next_edge) / 2) - plain.turns[turn])
  }

  errors
}

// Friction makes a real ball's fall from a turn slower than its rise to it. That puts the middle of
// the lit time after the turn, by most for the narrowest sensor, and never before it.
test "in any sculpture, a ball turns halfway through its lit time, or a little before" (
  sketch: samples.Sketch,
) {
  (length_mm, settings) = (sketch.pendulums()[0].real_length_mm(), sketch.settings())
  period = settings.period(length_mm, 0.0)
  (most_lag, slack) = (period * settings.friction_percent / 3800.0, 2e-4 * period)
  for error in turning_errors(length_mm, settings, 20) { expect -slack < error < most_lag + slack }
}

test "friction hardly moves a measured turn by default, nor for a ball that barely clears its sensor" {
  usual = turning_errors(300.0, samples.settings, 10)
  expect usual.size == 10 and usual.all(error => error.abs() < 0.0001)
  wide =
    turning_errors(300.0, Settings { ..samples.settings, reach_mm: 49.0, friction_percent: 5.0 }, 9)
  expect wide.size == 4 and wide.all(error => error.abs() < 0.0002)
}

test "a pull or a push, on the way in or out, does what Newton's law says" {
  (polarity, is_leaving) = (each(Polarity.all), each(false, true))
  settings = samples.settings
  var ball = Ball(300.0, settings), plain = PlainBall(300.0, settings), free = copy plain
  for _ in 0..6 {
    ball.advance()
    start = if is_leaving { ball.next_edge - second / 100 } else { ball.last_edge }
    end = start + second / 100
    pulse = Pulse { nudge: Nudge { pendulum: 0, start, end, polarity, urgency: 0 }, start, end }
    ball.feel(pulse)
    expect plain.feel(pulse) < settings.reach_mm
    ball.advance()
  }

  // The far end of the swing shows the change in width, and the middle the change in timing.
  for time in [ball.crossing - ball.half_period / 2, ball.crossing] {
    plain.coast_to(time)
    free.coast_to(time)
    expect (plain.position_mm - position_mm(ball, time, settings)).abs() < 0.05
    expect (plain.position_mm - free.position_mm).abs() > 1.0
  }
}

test "a ball that friction slows to its shadow's width stalls, and swings on down to rest" {
  settings = Settings { ..samples.settings, friction_percent: 5.0 }
  var ball = Ball(300.0, settings), plain = PlainBall(300.0, settings)
  while ball.stage is not :stalled { ball.advance() }

  // It takes 15.6 swings, of 1.1 seconds each, to get from 50 mm down to 22.5.
  expect ball.last_edge / second == 17
  while ball.next_edge < 60 * second { ball.advance() }
  plain.coast_to(60 * second)
  expect (plain.position_mm - position_mm(ball, 60 * second, settings)).abs() < 0.05
  while ball.next_edge < 600 * second { ball.advance() }
  expect ball.stage is :stalled and ball.amplitude == 0
}

test "an interrupted ball rises, stays still and falls as Newton's does" {
  length_mm = each(300.0, 315.0, 150.0, 50_000.0)
  settings = Settings { ..samples.settings, friction_percent: each(0.0, 5.0) }
  var ball = Ball(300.0, settings), plain = PlainBall(300.0, settings)
  for _ in 0..each(8, 10) { ball.advance() }
  ball.interrupt(20 * second, length_mm, settings)
  pause = ball.pause else panic("it was interrupted")
  for time in ball.last_edge..pause.start - second / 100 by second / 100 {
    plain.coast_to(time)
    expect (plain.position_mm - position_mm(ball, time, settings)).abs() < 0.2
  }

  plain.interrupt(20.0, length_mm)
  expect (plain.turns[ball.turns - 1] - fixed.to_seconds(pause.start)).abs() < 0.0002
  for time in pause.start..pause.end + 5 * second by second / 100 {
    while ball.next_edge <= time { ball.advance() }
    plain.coast_to(time)
    expect (plain.position_mm - position_mm(ball, time, settings)).abs() < 0.2
  }
}

// Takes a ball through one pass in a lane, with these pulses. Returns none if a check fails.
fn pass_in_a_lane(ball: Ball, pulses: [Pulse]) -> Ball? {
  origin = ball.last_edge
  var balls = Balls {}, slack = zeros
  for k in 0..lane_count { balls.load(k, ball, origin) }
  var courses = balls.courses
  for pulse in pulses {
    var row = Pulses<lane_count> {}
    row.start[5] = F64(pulse.start - origin)
    row.end[5] = F64(pulse.end - origin)
    row.sign[5] = if pulse.nudge.polarity is :push { 1.0 } else { -1.0 }
    courses.feel(row, edit slack)
  }

  // The other lanes had no pulses.
  expect courses.amplitude[4] == F64(ball.amplitude)
  expect courses.crossing[4] == F64(ball.crossing - origin)
  balls.courses = courses
  exits = courses.exits(balls.arcsines, edit slack)
  entries = balls.turn(exits, F64.infinity(), edit slack)
  if slack[5] < 0.0 or entries[5] <= exits[5] { return none }

  // A kick can bring the exit forward, to before its own end. Rehearsal checks that for a sprint.
  if pulses.any(pulse => exits[5] < F64(pulse.end - origin)) { return none }

  var after = ball
  (exit, entry) = (origin + lanes.to_int(exits[5]), origin + lanes.to_int(entries[5]))
  balls.store(5, edit after, origin, Progress { passes: 1, exit, entry, is_shading: false })
  after
}

fn pulse_of(start: Nanos, end: Nanos, polarity: Polarity) -> Pulse {
  Pulse { nudge: Nudge { pendulum: 0, start, end, polarity, urgency: 0 }, start, end }
}

test "in any sculpture, a lane that passes its checks moves exactly as a ball does" (
  sketch: samples.Sketch,
  place: u8,
  polarity: Polarity,
) {
  var ball = Ball(sketch.pendulums()[0].real_length_mm(), sketch.settings())
  for _ in 0..4 {
    if ball.entry() is none { return }
    ball.advance()
    shadow = ball.next_edge - ball.last_edge
    start = ball.last_edge + shadow * Int(place) / 256
    pulse = pulse_of(start, start + shadow / 100_000 + 1, polarity)
    in_lane = pass_in_a_lane(ball, [pulse]) else return
    ball.feel(pulse)
    ball.advance()
    expect in_lane == ball
  }
}

test "a lane takes ordinary pulses, under a narrow sensor or a wide one" {
  var ball = Ball(300.0, Settings { ..samples.settings, reach_mm: each(5.0, 25.0, 45.0) })
  for pass in 0..20 {
    ball.advance()
    (start, step) = (ball.last_edge, (ball.next_edge - ball.last_edge) / 64)
    pulses = [
      pulse_of(start, start + step + pass, :pull),
      pulse_of(start + 59 * step, start + 60 * step, if pass % 3 == 0 { :pull } else { :push }),
    ]
    in_lane = pass_in_a_lane(ball, pulses)
    for pulse in pulses { ball.feel(pulse) }
    ball.advance()
    expect in_lane == ball
  }
}

test "a lane refuses a pulse that outlasts the shadow, and a ball that stalls" {
  var ball = Ball(300.0, Settings { ..samples.settings, friction_percent: 5.0 })
  ball.advance()
  expect pass_in_a_lane(ball, [pulse_of(ball.next_edge - 9, ball.next_edge + 1, :pull)]) is none
  while pass_in_a_lane(ball, []) is not none {
    ball.advance()
    ball.advance()
  }

  ball.advance()
  expect ball.stage is :stalled and ball.entry() is none
}
