// The plain version of a ball: Newton's law in floating point, in small Runge-Kutta steps. It
// shares no formula with the real one.
import math { tau }
import ./design { Settings }
import ./supply { Pulse }

const gravity = 9806.65
const max_step_seconds = 0.002

pub type PlainBall {
  length_mm: F64,
  drag: F64,    // Deceleration per unit of speed.
  magnet: F64,  // Acceleration per millimeter from the middle.
  seconds: F64 = 0.0,
  speed: F64 = 0.0,
  pub readonly position_mm: F64,
  pub readonly turns: List<F64> = [],  // The seconds at which it has turned, since its release.
}

pub fn PlainBall.new(length_mm: F64, settings: Settings) -> PlainBall {
  seconds_per_swing = tau * (length_mm / gravity).sqrt()
  PlainBall {
    length_mm,
    drag: -2.0 * (1.0 - settings.friction_percent / 100.0).ln() / seconds_per_swing,
    magnet: settings.strength_percent / 100.0 * gravity / settings.reach_mm,
    position_mm: settings.swing_mm,
  }
}

fn PlainBall.acceleration(self, x: F64, v: F64, push: F64) -> F64 {
  -gravity * (x / @length_mm).sin() - @drag * v + push * x
}

fn PlainBall.move_to(edit self, nanos: Int, push: F64) {
  end = F64(nanos) / 1e9
  while @seconds < end {
    h = min(max_step_seconds, end - @seconds)
    (x, v1) = (@position_mm, @speed)
    a1 = @acceleration(x, v1, push)
    v2 = v1 + a1 * h / 2.0
    a2 = @acceleration(x + v1 * h / 2.0, v2, push)
    v3 = v1 + a2 * h / 2.0
    a3 = @acceleration(x + v2 * h / 2.0, v3, push)
    v4 = v1 + a3 * h
    a4 = @acceleration(x + v3 * h, v4, push)
    @position_mm += (v1 + 2.0 * v2 + 2.0 * v3 + v4) * h / 6.0
    @speed += (a1 + 2.0 * a2 + 2.0 * a3 + a4) * h / 6.0
    if v1 * @speed < 0.0 { @turns.push(@seconds + h * v1 / (v1 - @speed)) }
    @seconds += h
  }
}

pub fn PlainBall.coast_to(edit self, nanos: Int) { @move_to(nanos, 0.0) }

// Catches the ball as it next turns, holds it for this many seconds, and changes its string.
pub fn PlainBall.interrupt(edit self, hold: F64, length_mm: F64) {
  (turns, step) = (@turns.size, 100_000)
  while @turns.size == turns {
    @coast_to(((@seconds * 1e9).to_int() else panic("it's finite")) + step)
  }

  (@seconds, @speed) = (@turns[turns] + hold, 0.0)

  // Friction goes on taking the same share of each swing.
  @drag *= (@length_mm / length_mm).sqrt()
  @length_mm = length_mm
}

// The seconds that a swing of the released width takes. Friction would narrow it as it was timed,
// so this is the mean of the half swings just after that width and just before it.
pub fn period(length_mm: F64, settings: Settings) -> F64 {
  ball = PlainBall(length_mm, settings)
  ball.first_turn() + PlainBall { ..ball, drag: -ball.drag }.first_turn()
}

fn PlainBall.first_turn(self) -> F64 {
  var ball = self, nanos = 0
  while ball.turns.is_empty() {
    nanos += 500_000
    ball.coast_to(nanos)
  }

  ball.turns[0]
}

// Returns how far from the middle the ball got while the magnet was on.
pub fn PlainBall.feel(edit self, pulse: Pulse) -> F64 {
  @coast_to(pulse.start)
  before = @position_mm
  @move_to(pulse.end, if pulse.nudge.polarity is :push { @magnet } else { -@magnet })
  max(before.abs(), @position_mm.abs())
}
