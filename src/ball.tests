import ./newton { PlainBall }
import ./samples
import ./supply { Nudge, Polarity }

const second = 1_000_000_000

fn Ball.position_mm(self, time: Nanos, settings: Settings) -> F64 {
  fixed.to_float(@position_at(time)) * settings.swing_mm
}

test "a free ball follows Newton's law, and its edges are where its shadow's are" {
  length_mm = each(100.0, 300.0, 50_000.0)
  settings = Settings { ..samples.settings, friction_percent: each(0.0, 0.5, 2.0) }
  var ball = Ball(length_mm, settings), plain = PlainBall(length_mm, settings)
  while ball.next_edge < 20 * second {
    plain.coast_to(ball.next_edge)
    expect (plain.position_mm.abs() - settings.shadow_mm()).abs() < 0.2
    expect (plain.position_mm - ball.position_mm(ball.next_edge, settings)).abs() < 0.2
    ball.advance()
  }
}

test "a pull or a push, on the way in or out, does what Newton's law says" {
  (polarity, is_leaving) = (each(Polarity.all), each(false, true))
  settings = samples.settings
  var ball = Ball(300.0, settings), plain = PlainBall(300.0, settings), free = copy plain
  for _ in 0..6 {
    ball.advance()
    start = if is_leaving { ball.next_edge - second / 100 } else { ball.last_edge }
    end = start + second / 100
    pulse = Pulse { nudge: Nudge { pendulum: 0, start, end, polarity, urgency: 0 }, start, end }
    ball.feel(pulse)
    expect plain.feel(pulse) < settings.reach_mm
    ball.advance()
  }

  // The far end of the swing shows the change in width, and the middle the change in timing.
  for time in [ball.crossing - ball.half_period / 2, ball.crossing] {
    plain.coast_to(time)
    free.coast_to(time)
    expect (plain.position_mm - ball.position_mm(time, settings)).abs() < 0.05
    expect (plain.position_mm - free.position_mm).abs() > 1.0
  }
}

test "a ball that friction slows to its shadow's width stalls, and swings on down to rest" {
  settings = Settings { ..samples.settings, friction_percent: 5.0 }
  var ball = Ball(300.0, settings), plain = PlainBall(300.0, settings)
  while ball.stage is not :stalled { ball.advance() }

  // It takes 15.6 swings, of 1.1 seconds each, to get from 50 mm down to 22.5.
  expect ball.last_edge / second == 17
  while ball.next_edge < 60 * second { ball.advance() }
  plain.coast_to(60 * second)
  expect (plain.position_mm - ball.position_mm(60 * second, settings)).abs() < 0.05
  while ball.next_edge < 600 * second { ball.advance() }
  expect ball.stage is :stalled and ball.amplitude == 0
}
