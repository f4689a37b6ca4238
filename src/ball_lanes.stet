// Sixteen balls side by side. Each step gives exactly what Ball's step of the same name does,
// unless it makes that lane's slack negative. Times are counted from an origin, to keep them small.
part of ball

import ./lanes { Arcsines, Check, Lane, Row, Whole, greater, lane_count, zeros }

// All that decides how n balls go through their present half swings.
pub data Courses<n> {
  shadow: [Whole; n] = [0.0; n],
  stiffness: [Whole; n] = [0.0; n],
  half_damping: [Whole; n] = [0.0; n],
  radian: [Whole; n] = [0.0; n],
  quarter_decay: [Whole; n] = [0.0; n],
  amplitude: [Whole; n] = [0.0; n],
  crossing: [Whole; n] = [0.0; n],
}

pub type Balls {
  narrow_half_period: Row = zeros,
  release_angle: Row = zeros,
  narrow_quarter_loss: Row = zeros,
  pub courses: Courses<lane_count> = Courses {},
  pub readonly arcsines: Arcsines = Arcsines(0),
  pub readonly half_period: Row = zeros,
  width_behind: Row = zeros,
}

pub fn Balls.new() -> Balls { Balls {} }

// When the ball enters its shadow, or entered it. This is none unless it's swinging freely, with
// edges that follow from its course.
pub fn Ball.entry(self) -> Nanos? {
  match @stage {
    :outside => @next_edge
    :shading if @width_ahead() > @body.shadow and @next_edge == @exit_time() => @last_edge
    :shading | :stalled => none
  }
}

pub fn Balls.load(edit self, k: Lane, ball: Ball, origin: Nanos) {
  @narrow_half_period[k] = F64(ball.body.narrow_half_period)
  @release_angle[k] = F64(ball.body.release_angle)
  @narrow_quarter_loss[k] = F64(ball.body.narrow_quarter_loss)
  @courses.shadow[k] = F64(ball.body.shadow)
  @courses.stiffness[k] = F64(ball.body.stiffness)
  @courses.half_damping[k] = F64(ball.body.damping / 2)
  @courses.amplitude[k] = F64(ball.amplitude)
  @width_behind[k] = F64(ball.width_behind)
  @courses.crossing[k] = F64(ball.crossing - origin)
  @arcsines = Arcsines(ball.body.shadow)
  @half_period[k] = F64(ball.half_period)
  @courses.radian[k] = F64(ball.radian)
  @courses.quarter_decay[k] = F64(ball.quarter_decay)
}

// Where a lane has got to since it was loaded.
pub data Progress {
  passes: Int,       // How many times its ball has left the shadow.
  exit: Nanos,       // The last of those, if there was one.
  entry: Nanos,      // When it comes in for the pass after that.
  is_shading: Bool,  // Whether that has happened.
}

// Brings the ball that was loaded in lane k up to date.
pub fn Balls.store(self, k: Lane, edit ball: Ball, origin: Nanos, progress: Progress) {
  require ball.pause is none
  claim ball.body == old ball.body and ball.enters_within_reach()

  ball.amplitude = lanes.to_int(@courses.amplitude[k])
  ball.width_behind = lanes.to_int(@width_behind[k])
  ball.crossing = origin + lanes.to_int(@courses.crossing[k])
  ball.half_period = lanes.to_int(@half_period[k])
  ball.radian = lanes.to_int(@courses.radian[k])
  ball.quarter_decay = lanes.to_int(@courses.quarter_decay[k])
  ball.turns += progress.passes
  if progress.is_shading {
    ball.stage = :shading
    ball.last_edge = progress.entry
    ball.next_edge = ball.exit_time()
  } else {
    ball.stage = :outside
    if progress.passes > 0 { ball.last_edge = progress.exit }
    ball.next_edge = ball.entry_time()
  }
}

pub inline fn Courses.put<n, m>(edit self, k: Size, other: Courses<m>, j: Size) {
  require k < n, j < m

  lanes.put(edit @shadow, k, other.shadow[j])
  lanes.put(edit @stiffness, k, other.stiffness[j])
  lanes.put(edit @half_damping, k, other.half_damping[j])
  lanes.put(edit @radian, k, other.radian[j])
  lanes.put(edit @quarter_decay, k, other.quarter_decay[j])
  lanes.put(edit @amplitude, k, other.amplitude[j])
  lanes.put(edit @crossing, k, other.crossing[j])
}

// A pulse for each lane. `sign` is 1 for a push and -1 for a pull, or 0 if the lane has none.
pub data Pulses<n> {
  start: [Whole; n] = [0.0; n],
  end: [Whole; n] = [0.0; n],
  sign: [F64; n] = [0.0; n],
}

// Whether lane k's magnet is on at this time.
pub spec fn is_on<n>(rounds: [Pulses<n>], k: Int, time: F64) -> Bool {
  0 <= k < n and any pulses in rounds {
    pulses.sign[k] != 0.0 and pulses.start[k] <= time < pulses.end[k]
  }
}

// Whether each of lane k's pulses takes some time, and is over before the horizon.
pub spec fn end_before<n>(rounds: [Pulses<n>], k: Int, horizon: F64) -> Bool {
  0 <= k < n and every pulses in rounds {
    if pulses.sign[k] != 0.0 { pulses.start[k] < pulses.end[k] < horizon }
  }
}

// Whether lane k has the pulses that lane j of the others has.
pub spec fn has_same_pulses<n, m>(
  rounds: [Pulses<n>],
  k: Int,
  others: [Pulses<m>],
  j: Int,
) -> Bool {
  every time: F64 {
    is_on(rounds, k, time) == is_on(others, j, time)
      and if end_before(others, j, time) { end_before(rounds, k, time) }
  }
}

// Applies the pulses, and checks that each ends before its ball leaves the shadow.
pub inline fn Courses.feel<n>(edit self, pulses: Pulses<n>, edit slack: [F64; n]) {
  // Each pulse has to wait for the last one's crossing, so as little as possible depends on that.
  // A lane with no pulse divides everything to 0, and so gets no kick.
  var offset = [0.0; n], inverse = [0.0; n], phase = [0.0; n], side = [0.0; n], strength = [0.0; n]
  for k in 0..n {
    inverse[k] = if pulses.sign[k] != 0.0 { lanes.inverse(@radian[k]) } else { 0.0 }
    offset[k] = ((pulses.start[k] + pulses.end[k]) * 0.5).floor() - @crossing[k]
    phase[k] = offset[k].abs() * inverse[k]
  }

  (heights, cosines) = lanes.sines_and_cosines(phase, edit slack)
  for k in 0..n {
    var check = Check { slack: slack[k] }
    _ = check.ratio_by(offset[k].abs(), @radian[k], inverse[k])
    width = check.ratio_by(greater(pulses.end[k] - pulses.start[k], 0.0), @radian[k], inverse[k])
    strength[k] = check.scale(width, @stiffness[k])
    side[k] = if offset[k] < 0.0 { -1.0 } else { 1.0 }
    last_phase = (pulses.end[k] - @crossing[k]) * inverse[k]
    check_within_shadow(edit check, last_phase, @amplitude[k], @shadow[k])
    slack[k] = check.slack
  }

  for k in 0..n {
    var check = Check { slack: slack[k] }
    impulse = check.times(heights[k], strength[k] * lanes.unit * side[k])
    kick = impulse * (pulses.sign[k] * lanes.unit)
    along = lanes.one + check.times(cosines[k], kick)
    across = check.times(heights[k] * side[k], kick)
    @crossing[k] += check.scale(check.ratio(across, along), @radian[k])
    growth = along + check.times(across, across * (lanes.unit / 2.0))
    @amplitude[k] = check.scale(growth, @amplitude[k])
    slack[k] = check.slack
  }
}

// This is far cheaper than finding the shadow's edge. Up to 1.5 radians, x - x³/7 is at least
// sin x, and friction only keeps a ball in its shadow for longer. The margin is some 30 times what
// the tables and rounding can move that edge.
inline fn check_within_shadow(edit check: Check, phase: F64, amplitude: Whole, shadow: Whole) {
  margin = 1e-5
  x = greater(phase.mul_add(lanes.unit, margin), 0.0)
  check.at_most(x, 1.5)
  check.at_most(amplitude * x * (x * x).mul_add(-1.0 / 7.0, 1.0), shadow)
}

// The time between the shadow's edge and the middle, where `side` is 1 for the way in and -1 for
// the way out. Checks that each swing of this width is clear of its shadow.
inline fn Courses.half_shadows<n>(
  self,
  arcsines: Arcsines,
  width: [Whole; n],
  radian: [Whole; n],
  side: F64,
  edit slack: [Whole; n],
) -> [Whole; n] {
  var edge = [0.0; n], time = [0.0; n]
  for k in 0..n {
    var check = Check { slack: slack[k] }
    check.at_most(@shadow[k] + 1.0, width[k])
    edge[k] = check.ratio(@shadow[k], width[k])
    slack[k] = check.slack
  }

  angle = arcsines.of(edge, edit slack)
  for k in 0..n {
    var check = Check { slack: slack[k] }
    lead = check.scale(check.scale(edge[k], 3.0 * lanes.one - edge[k]), @half_damping[k])
    time[k] = check.scale(side.mul_add(lead, angle[k]), radian[k])
    slack[k] = check.slack
  }

  time
}

// When each ball leaves its shadow, if it keeps to this course.
pub inline fn Courses.exits<n>(self, arcsines: Arcsines, edit slack: [Whole; n]) -> [Whole; n] {
  var width = [0.0; n]
  for k in 0..n {
    var check = Check { slack: slack[k] }
    width[k] = check.scale(@amplitude[k], @quarter_decay[k])
    slack[k] = check.slack
  }

  var exits = @half_shadows(arcsines, width, @radian, side: -1.0, slack: edit slack)
  for k in 0..n { exits[k] += @crossing[k] }
  exits
}

// Starts the next half swing of each ball whose exit is before `horizon`, and returns when those
// balls next enter their shadows.
pub inline fn Balls.turn(edit self, exits: Row, horizon: Whole, edit slack: Row) -> Row {
  var at_end = zeros, amplitude = zeros, half_period = zeros, radian = zeros, quarter_decay = zeros
  for k in 0..lane_count {
    var check = Check { slack: slack[k] }
    at_end[k] = check.scale(@courses.amplitude[k], @courses.quarter_decay[k])
    angle = check.scale(at_end[k], @release_angle[k])
    squared = check.scale(angle, angle)
    widening = (squared / 16.0).floor() + elevenfold(check.scale(squared, squared), over: 3072.0)
    half_period[k] = check.scale(lanes.one + widening, @narrow_half_period[k])
    radian[k] = check.scale(half_period[k], F64(inverse_pi))
    loss = check.scale(lanes.one + elevenfold(widening, over: 6.0), @narrow_quarter_loss[k])
    quarter_decay[k] = lanes.one - loss
    amplitude[k] = check.scale(quarter_decay[k], at_end[k])
    slack[k] = check.slack
  }

  var entries = @courses.half_shadows(@arcsines, at_end, radian, side: 1.0, slack: edit slack)
  for k in 0..lane_count {
    crossing = @courses.crossing[k] + half_period[k]
    entries[k] = crossing - entries[k]
    has_left = exits[k] < horizon
    @courses.crossing[k] = if has_left { crossing } else { @courses.crossing[k] }
    @courses.amplitude[k] = if has_left { amplitude[k] } else { @courses.amplitude[k] }
    @half_period[k] = if has_left { half_period[k] } else { @half_period[k] }
    @courses.radian[k] = if has_left { radian[k] } else { @courses.radian[k] }
    @courses.quarter_decay[k] = if has_left { quarter_decay[k] } else { @courses.quarter_decay[k] }
    @width_behind[k] = if has_left { at_end[k] } else { @width_behind[k] }
  }

  entries
}

// 11x / over, rounded down, for x up to 2^36. Adding half a step makes up for any rounding.
inline fn elevenfold(x: Whole, over: Whole) -> Whole { x.mul_add(11.0 / over, 0.5 / over).floor() }
