// The physics of one ball. Its state is a sine wave's height and timing, which change only at a
// pulse and once in each half swing, so it can jump from one edge of its shadow to the next.
part ball_lanes, proofs/ball

import math { pi, tau }
import ./design { Settings }
import ./fixed { Fixed, Nanos, one, ratio, scale }
import ./supply { Pulse }

pub type Stage =
  | outside  // The light sensor is lit.
  | shading  // The ball is over its sensor and magnet.
  | stalled  // The ball no longer swings clear of the sensor, which will never see it move again.

// What never changes. Distances are fractions of the width at which the ball was released.
type Body {
  narrow_half_period: Nanos,  // Half the period of a very narrow swing.
  release_angle: Fixed,
  narrow_quarter_loss: Fixed,  // How much of its width that loses in a quarter of its period.
  shadow: Fixed,
  stiffness: Fixed,
} where shadow >= 0

pub type Ball {
  body: Body,
  pub readonly amplitude: Fixed = one,  // The width of the swing, as of `crossing`.
  crossing: Nanos = 0,                  // When the ball crosses the middle in this half swing.
  pub readonly turns: Size = 0,         // How many half swings came before this one.
  pub readonly half_period: Nanos = 0,
  radian: Nanos = 1,           // The time that one radian of its cycle takes.
  quarter_decay: Fixed = one,  // How much of its width the ball keeps over a quarter of a swing.
  pub readonly stage: Stage = :outside,
  pub readonly last_edge: Nanos = 0,  // When the stage began.
  pub readonly next_edge: Nanos = 0,  // When `advance` is due.
} where radian >= 1, half_period >= 0
  claim every method { @body == old @body }

// Releases a ball from the right, at time 0.
pub fn Ball.new(length_mm: F64, settings: Settings) -> Ball {
  // The magnet reaches a tenth farther than the sensor does.
  claim 1.1 * fixed.to_float(result.body.shadow) * settings.swing_mm <= settings.reach_mm
  claim result.stage is :outside and result.turns == 0 and result.enters_within_reach()

  var ball = Ball {
    body: Body {
      narrow_half_period: fixed.from_seconds(settings.period(length_mm, 0.0) / 2.0),
      release_angle: fixed.from_float(settings.swing_mm / length_mm),
      narrow_quarter_loss: fixed.from_float(1.0 - (-settings.damping() * tau / 4.0).exp()),
      shadow: fixed.from_float(settings.shadow_mm() / settings.swing_mm),
      stiffness: fixed.from_float(settings.stiffness(length_mm)),
    },
  }

  ball.turn()

  // Friction makes the fall to the middle a little slower than the rise from it.
  ball.crossing = ball.half_period / 2 + scale(ball.radian, fixed.from_float(settings.damping()))
  ball.next_edge = ball.crossing - ball.half_shadow()
  ball
}

const inverse_pi: Fixed = fixed.from_float(1.0 / pi)

fn Ball.phase_at(self, time: Nanos) -> Fixed { ratio(time - @crossing, @radian) }

// Whether its present course has it at most a sixteenth past its sensor, which is well within the
// magnet's reach. This leaves out the little width that friction takes during one pass.
spec fn Ball.is_within_reach(self, time: Nanos) -> Bool {
  phase = (time - @crossing).abs() * one / @radian
  @amplitude <= @body.shadow
    or (phase <= fixed.right_angle
      and 16 * @amplitude * fixed.sine(phase) <= 17 * @body.shadow * one)
}

// Whether a ball that's on its way to its shadow will be within reach all the way across.
pub spec fn Ball.enters_within_reach(self) -> Bool {
  if @stage is :outside {
    every time in @next_edge..=2 * @crossing - @next_edge { @is_within_reach(time) }
  }
}

// The time between the shadow's edge and the middle, or a quarter swing if the ball won't get out.
fn Ball.half_shadow(self) -> Nanos {
  claim every time in @crossing - result..=@crossing + result { @is_within_reach(time) } by {
    shadow_is_within_reach(self, time)
  }

  if @amplitude <= @body.shadow { return @half_period / 2 }
  scale(@radian, fixed.arcsine(ratio(@body.shadow, @amplitude)))
}

// Takes the ball from the far end of its swing to the middle. Its width there sets its period.
fn Ball.turn(edit self) {
  angle = scale(@amplitude, @body.release_angle)
  angle_squared = scale(angle, angle)
  widening = angle_squared / 16 + 11 * scale(angle_squared, angle_squared) / 3072
  @half_period = scale(@body.narrow_half_period, one + widening)
  @radian = scale(@half_period, inverse_pi)

  // A wide swing loses more of its width. Friction has longer to act on it (6/6 of the widening),
  // and the last of its width holds less energy (5/6).
  @quarter_decay = one - scale(@body.narrow_quarter_loss, one + 11 * widening / 6)
  @amplitude = scale(@amplitude, @quarter_decay)
}

fn Ball.start_next_half_swing(edit self) {
  @amplitude = scale(@amplitude, @quarter_decay)
  @turn()
  @crossing += @half_period
  @turns += 1
}

// Moves on to `next_edge`, where the ball enters or leaves its shadow. A stalled ball just turns.
pub fn Ball.advance(edit self) {
  proved require @enters_within_reach()
  claim @last_edge == old @next_edge
  claim match old @stage {
    :outside => @stage is :shading and @turns == old @turns
    :shading => @stage is not :shading and @turns == old @turns + 1
    :stalled => @stage is :stalled
  }

  // The sensor is dark only while the ball is within the magnet's reach.
  claim @enters_within_reach()
  claim if @stage is :shading {
    every time in @last_edge..=@next_edge { @is_within_reach(time) }
  }

  @last_edge = @next_edge
  if @stage is :outside {
    @stage = :shading
    @next_edge = 2 * @crossing - @last_edge
    return
  }

  @start_next_half_swing()
  entry = @crossing - @half_shadow()
  if @stage is :shading and @amplitude > @body.shadow and entry > @last_edge {
    @stage = :outside
    @next_edge = entry
  } else {
    @stage = :stalled
    @next_edge = @crossing + @half_period / 2
  }
}

// When a ball that's outside its shadow turns at the far end of its swing. That's halfway between
// leaving the shadow and coming back, apart from a little friction.
pub spec fn Ball.turning_time(self) -> Int { (@last_edge + @next_edge) / 2 }

// Whether the ball is over its sensor for all of this time, going by its course so far.
pub fn Ball.shades(self, start: Nanos, end: Nanos) -> Bool {
  @stage is :shading and @last_edge <= start and end <= @next_edge
}

// Applies a pulse, as one kick at its midpoint.
pub fn Ball.feel(edit self, pulse: Pulse) {
  proved require @shades(pulse.start, pulse.end)
  claim @stage == old @stage and @turns == old @turns
  claim @last_edge == old @last_edge and @next_edge >= pulse.end

  // On its new course, the sensor is lit again before the ball gets out of reach.
  claim every time in max(@crossing, pulse.end + 1)..=@next_edge { @is_within_reach(time) }

  phase = @phase_at((pulse.start + pulse.end) / 2)
  sine = fixed.sine(phase)
  impulse = scale(scale(@body.stiffness, ratio(pulse.end - pulse.start, @radian)), sine)
  kick = match pulse.nudge.polarity {
    :pull => -impulse
    :push => impulse
  }

  // The ball's position and speed are a point that goes around a circle. The part of the kick
  // that's along the radius changes the amplitude, and the part across it changes the timing.
  along = one + scale(kick, fixed.cosine(phase))
  across = scale(kick, sine)
  @amplitude = scale(@amplitude, along + scale(across, across) / 2)
  @crossing += scale(@radian, ratio(across, along))
  @next_edge = max(@crossing + @half_shadow(), pulse.end)
}

// Where the ball is at a time between its last edge and its next, from -1 (left) to 1 (right).
pub fn Ball.position_at(self, time: Nanos) -> Fixed {
  phase = @phase_at(time)
  decay = one - (one - @quarter_decay) * phase / fixed.right_angle
  heading = if @turns % 2 == 0 { -1 } else { 1 }
  heading * scale(scale(@amplitude, decay), fixed.sine(phase))
}
