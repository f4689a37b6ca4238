// What the controller works out, once, from timing a ball's free swing.
import math { pi, tau }
import ./design { Settings }
import ./fixed { Nanos }

// No nudge changes a ball's speed by more than this fraction.
const max_kick = 0.05

pub data Tuning {
  length_mm: F64,  // How long the string must really be.
  shadow: Nanos,   // How long a ball shades the sensor when its swing is the right width.
  lit: Nanos,      // How long the sensor is then lit between passes.
  longest_nudge: Nanos,
  timing_effect: Nanos,  // The most that one pass's nudges can hurry or delay the ball.
  width_effect: Nanos,   // The most that they can change the lit time, by changing the width.
  widening: Nanos,       // How much longer half a swing takes than if it were very narrow.
}

pub fn Tuning.half_swing(self) -> Nanos { @shadow + @lit }

// How long after a ball's turn the middle of its lit time comes, since friction makes the fall
// slower than the rise. It's the damping, less the ball's `lead` at the sensor's edge.
pub fn lag(lit: Nanos, period: Nanos, settings: Settings) -> Nanos {
  edge = (pi * F64(lit) / F64(period)).cos()
  radians = settings.damping() * (1.0 - edge * (3.0 - edge) / 2.0)
  fixed.from_seconds(radians * fixed.to_seconds(period) / tau)
}

pub fn Tuning.new(period: Nanos, shadow: Nanos, settings: Settings) -> Tuning {
  // Friction had narrowed the swing a little by the time it was timed. The shadow says how much.
  timed_width_mm = settings.shadow_mm() / (pi * F64(shadow) / F64(period)).sin()
  length_mm = settings.length_for(fixed.to_seconds(period), timed_width_mm)

  radian = settings.period(length_mm, settings.swing_mm) / tau
  edge = (settings.shadow_mm() / settings.swing_mm).asin()
  stiffness = settings.stiffness(length_mm)

  // A nudge is next to an edge of the shadow, where it does the most, and goes at most halfway to
  // the middle. Until they're converted below, times are in radians of the ball's cycle.
  longest = if stiffness > 0.0 { min(edge / 2.0, max_kick / (stiffness * edge.sin())) } else { 0.0 }
  phase = edge - longest / 2.0
  both_kicks = 2.0 * stiffness * longest * phase.sin()

  // A wider swing is lit for longer, as it's quicker through the shadow and has a longer period.
  lit_per_width = 2.0 * edge.tan() + pi * (settings.swing_mm / length_mm).powi(2) / 8.0
  Tuning {
    length_mm,
    shadow: fixed.from_seconds(2.0 * edge * radian),
    lit: fixed.from_seconds((pi - 2.0 * edge) * radian),
    longest_nudge: fixed.from_seconds(longest * radian),
    timing_effect: fixed.from_seconds(both_kicks * phase.sin() * radian),
    width_effect: fixed.from_seconds(both_kicks * phase.cos() * lit_per_width * radian),
    widening: fixed.from_seconds(pi * radian - settings.period(length_mm, 0.0) / 2.0),
  }
}
