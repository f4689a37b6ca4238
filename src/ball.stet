// The physics of one ball. Its state is a sine wave's height and timing, which change only at a
// pulse and once in each half swing, so it can jump from one edge of its shadow to the next.
part ball_lanes, proofs/ball

import math { pi, tau }
import ./design { Settings }
import ./fixed { Fixed, Nanos, one, ratio, scale }
import ./supply { Pulse }

pub type Stage =
  | outside  // The light sensor is lit.
  | shading  // The ball is over its sensor and magnet.
  | stalled  // The ball no longer swings clear of the sensor, which will never see it move again.

// What only a stretch can change. Distances are fractions of the width at which the ball was
// released.
type Body {
  narrow_half_period: Nanos = 0,  // Half the period of a very narrow swing.
  release_angle: Fixed = 0,
  narrow_quarter_loss: Fixed,  // How much of its width that loses in a quarter of its period.
  damping: Fixed,              // How much it loses per radian of its cycle.
  shadow: Fixed,
  stiffness: Fixed = 0,
} where shadow >= one / 30_000, 0 <= damping <= one / 120

// A turn at which the ball is interrupted. It's held still from `start` to `end`.
pub data Pause {
  start: Nanos,
  end: Nanos,
  crossing: Nanos,  // These two give its course on the way there.
  radian: Nanos,
} where start <= end, radian >= 1

// The claim of reach relies on this. It allows three times what the most friction really takes.
const least_quarter_decay: Fixed = one - one / 25

pub type Ball {
  body: Body,
  pub readonly amplitude: Fixed = one,  // The width of the swing, as of `crossing`.
  width_behind: Fixed = one,            // Its width at the turn before that.
  crossing: Nanos = 0,                  // When the ball crosses the middle in this half swing.
  pub readonly turns: Size = 0,         // How many half swings came before this one.
  pub readonly half_period: Nanos = 0,
  radian: Nanos = 1,           // The time that one radian of its cycle takes.
  quarter_decay: Fixed = one,  // How much of its width the ball keeps over a quarter of a swing.
  pub readonly stage: Stage = :outside,
  pub readonly last_edge: Nanos = 0,  // When the stage began.
  pub readonly next_edge: Nanos = 0,  // When `advance` is due.
  pub readonly pause: Pause? = none,  // It's kept until the ball is back over its sensor.
} where radian >= 1, half_period >= 0, quarter_decay >= least_quarter_decay
  // A ball is held only between leaving its sensor and coming back to it.
  claim if @pause is some(pause) {
    @stage is :outside and @last_edge <= pause.start and pause.end <= @next_edge
  }
  claim every method { @body.differs_only_by_string(old @body) }

spec fn Body.differs_only_by_string(self, other: Body) -> Bool {
  @shadow == other.shadow
    and @damping == other.damping
    and @narrow_quarter_loss == other.narrow_quarter_loss
}

fn Body.hang_from(edit self, length_mm: F64, settings: Settings) {
  @narrow_half_period = fixed.from_seconds(settings.period(length_mm, 0.0) / 2.0)
  @release_angle = fixed.from_float(settings.swing_mm / length_mm)
  @stiffness = fixed.from_float(settings.stiffness(length_mm))
}

// Releases a ball from the right, at time 0.
pub fn Ball.new(length_mm: F64, settings: Settings) -> Ball {
  // The magnet reaches a tenth farther than the sensor does.
  claim 1.1 * fixed.to_float(result.body.shadow) * settings.swing_mm <= settings.reach_mm
  claim result.stage is :outside and result.turns == 0 and result.enters_within_reach()

  var ball = Ball {
    body: Body {
      narrow_quarter_loss: fixed.from_float(1.0 - (-settings.damping() * tau / 4.0).exp()),
      damping: fixed.from_float(settings.damping()),
      shadow: fixed.from_float(settings.shadow_mm() / settings.swing_mm),
    },
  }

  ball.body.hang_from(length_mm, settings)
  ball.turn()

  // Friction makes the fall to the middle a little slower than the rise from it.
  ball.crossing = ball.half_period / 2 + scale(ball.radian, ball.body.damping)
  ball.next_edge = ball.entry_time()
  ball
}

const inverse_pi: Fixed = fixed.from_float(1.0 / pi)

fn Ball.phase_at(self, time: Nanos) -> Fixed { ratio(time - @crossing, @radian) }

// How wide the swing will be at its next turn, if it keeps to this course.
fn Ball.width_ahead(self) -> Fixed { scale(@amplitude, @quarter_decay) }

// Whether the ball is at most a sixteenth past its sensor, which is well within the magnet's reach.
// This goes by a swing that friction takes nothing from after the last turn or the middle.
spec fn Ball.is_within_reach(self, time: Nanos) -> Bool {
  turned = (time - @crossing).abs() * one / @radian
  width = if time < @crossing { @width_behind } else { @amplitude }
  phase = if time < @crossing { min(turned, fixed.right_angle) } else { turned }
  width <= @body.shadow
    or (phase <= fixed.right_angle and 16 * width * fixed.sine(phase) <= 17 * @body.shadow * one)
}

// Whether a ball that's on its way to its shadow will be within reach from there to the middle.
pub spec fn Ball.enters_within_reach(self) -> Bool {
  if @stage is :outside {
    every time in @next_edge..@crossing { @is_within_reach(time) }
  }
}

// The shadow's edge as a fraction of a swing's width, or 1 if the swing doesn't get past it.
fn Body.edge(self, width: Fixed) -> Fixed {
  if width <= @shadow { one } else { ratio(@shadow, width) }
}

// Friction has a ball turn `damping` radians sooner than a sine wave through the same crossings
// would. This is how much sooner it's at an edge. The exact part of `damping` is
// edge · acos(edge) / √(1 - edge²), and this parabola is within 0.03 of that.
fn Body.lead(self, edge: Fixed) -> Fixed { scale(scale(edge, 3 * one - edge), @damping / 2) }

// When the ball comes over its sensor, on the way from its last turn.
fn Ball.entry_time(self) -> Nanos {
  claim every time in result..@crossing { @is_within_reach(time) } by {
    way_in_is_within_reach(self, time)
  }

  edge = @body.edge(@width_behind)
  @crossing - scale(@radian, fixed.arcsine(edge) + @body.lead(edge))
}

// When it leaves its sensor, or else turns without having got clear.
fn Ball.exit_time(self) -> Nanos {
  claim every time in @crossing..=result { @is_within_reach(time) } by {
    way_out_is_within_reach(self, time)
  }

  edge = @body.edge(@width_ahead())
  @crossing + scale(@radian, fixed.arcsine(edge) - @body.lead(edge))
}

// Takes the ball from the far end of its swing to the middle. Its width there sets its period.
fn Ball.turn(edit self) {
  angle = scale(@width_behind, @body.release_angle)
  angle_squared = scale(angle, angle)
  widening = angle_squared / 16 + 11 * scale(angle_squared, angle_squared) / 3072
  @half_period = scale(@body.narrow_half_period, one + widening)
  @radian = scale(@half_period, inverse_pi)

  // A wide swing loses more of its width. Friction has longer to act on it (6/6 of the widening),
  // and the last of its width holds less energy (5/6).
  @quarter_decay = one - scale(@body.narrow_quarter_loss, one + 11 * widening / 6)
  @amplitude = scale(@width_behind, @quarter_decay)
}

fn Ball.start_next_half_swing(edit self) {
  @width_behind = @width_ahead()
  @turn()
  @crossing += @half_period
  @turns += 1
}

// Moves on to `next_edge`, where the ball enters or leaves its shadow. A stalled ball just turns.
pub inline fn Ball.advance(edit self) {
  proved require @enters_within_reach()
  claim @last_edge == old @next_edge and @body == old @body
  claim match old @stage {
    :outside => @stage is :shading and @turns == old @turns
    :shading => @stage is not :shading and @turns == old @turns + 1
    :stalled => @stage is :stalled
  }

  // The sensor is dark only while the ball is within the magnet's reach.
  claim @enters_within_reach()
  claim if @stage is :shading {
    every time in @last_edge..=@next_edge { @is_within_reach(time) }
  }

  @last_edge = @next_edge
  if @stage is :outside {
    @pause = none
    @stage = :shading
    @next_edge = @exit_time()
    return
  }

  @start_next_half_swing()
  entry = @entry_time()
  if @stage is :shading and @width_behind > @body.shadow and entry > @last_edge {
    @stage = :outside
    @next_edge = entry
  } else {
    @stage = :stalled
    @next_edge = @crossing + @half_period / 2
  }
}

// The time from a turn to the middle.
fn Ball.fall(self) -> Nanos { scale(@radian, fixed.right_angle + @body.damping) }

// When a ball that has left its sensor comes to rest. For one that barely got clear, the model's
// error could put that before it left.
pub fn Ball.next_turn(self) -> Nanos { max(@crossing - @fall(), @last_edge) }

// Catches the ball at its next turn, and lets it go from there after `hold`, on a string this long.
pub fn Ball.interrupt(edit self, hold: Nanos, length_mm: F64, settings: Settings) {
  require @stage is :outside, @pause is none, hold >= 0
  claim @stage is :outside and @turns == old @turns and @last_edge == old @last_edge
  claim @pause is some(pause)
    and pause.start == (old self).next_turn()
    and pause.end == pause.start + hold
  claim @width_behind == old @width_behind and @enters_within_reach()

  start = @next_turn()
  pause = Pause { start, end: start + hold, crossing: @crossing, radian: @radian }
  @body.hang_from(length_mm, settings)
  @turn()
  @crossing = pause.end + @fall()
  @next_edge = @entry_time()
  @pause = pause
}

// Whether a hold has begun by this time, and the ball hasn't reached its sensor since.
pub fn Ball.is_still_held(self, time: Nanos) -> Bool {
  @pause is some(pause) and pause.start < pause.end and pause.start <= time
}

// When a ball that's outside its shadow turns at the far end of its swing. That's halfway between
// leaving the shadow and coming back, apart from a little friction.
pub spec fn Ball.turning_time(self) -> Int { (@last_edge + @next_edge) / 2 }

// Whether the ball is over its sensor for all of this time, going by its course so far.
pub fn Ball.shades(self, start: Nanos, end: Nanos) -> Bool {
  @stage is :shading and @last_edge <= start and end <= @next_edge
}

// Applies a pulse, as one kick at its midpoint.
pub fn Ball.feel(edit self, pulse: Pulse) {
  proved require @shades(pulse.start, pulse.end)
  claim @stage == old @stage and @turns == old @turns and @body == old @body
  claim @last_edge == old @last_edge and @next_edge >= pulse.end

  // On its new course, the sensor is lit again before the ball gets out of reach.
  claim every time in max(@crossing, pulse.end + 1)..=@next_edge { @is_within_reach(time) }

  phase = @phase_at((pulse.start + pulse.end) / 2)
  sine = fixed.sine(phase)
  impulse = scale(scale(@body.stiffness, ratio(pulse.end - pulse.start, @radian)), sine)
  kick = match pulse.nudge.polarity {
    :pull => -impulse
    :push => impulse
  }

  // The ball's position and speed are a point that goes around a circle. The part of the kick
  // that's along the radius changes the amplitude, and the part across it changes the timing.
  along = one + scale(kick, fixed.cosine(phase))
  across = scale(kick, sine)
  @amplitude = scale(@amplitude, along + scale(across, across) / 2)
  @crossing += scale(@radian, ratio(across, along))
  @next_edge = max(@exit_time(), pulse.end)
}

// Where the ball is at a time between its last edge and its next, from -1 (left) to 1 (right).
pub fn Ball.position_at(self, time: Nanos) -> Fixed {
  phase = match @pause {
    some(pause) if time < pause.end => ratio(min(time, pause.start) - pause.crossing, pause.radian)
    else => @phase_at(time)
  }

  decay = one - (one - @quarter_decay) * phase / fixed.right_angle
  heading = if @turns % 2 == 0 { -1 } else { 1 }
  heading * scale(scale(@amplitude, decay), fixed.sine(phase))
}
