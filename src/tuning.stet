// The controller's constants, which come from a pendulum's design and never from its error.
import math { pi, tau }
import ./design { Settings }
import ./fixed { Fixed, Nanos }

// No nudge changes a ball's speed by more than this fraction.
const max_kick = 0.05

pub data Tuning {
  shadow: Nanos,     // How long a ball shades the sensor when its swing is the right width.
  lit_share: Fixed,  // The share of each half swing for which the sensor is then lit.
  longest_nudge: Nanos,
  timing_effect: Nanos,  // The most that one pass's nudges can hurry or delay the ball.
  width_effect: Nanos,   // The most that they can change the lit time, by changing the width.
}

pub fn Tuning.new(length_mm: F64, settings: Settings) -> Tuning {
  radian = settings.period(length_mm, settings.swing_mm) / tau
  edge = (settings.shadow_mm() / settings.swing_mm).asin()
  stiffness = settings.stiffness(length_mm)

  // A nudge is next to an edge of the shadow, where it does the most, and goes at most halfway to
  // the middle. Until they're converted below, times are in radians of the ball's cycle.
  longest = if stiffness > 0.0 { min(edge / 2.0, max_kick / (stiffness * edge.sin())) } else { 0.0 }
  phase = edge - longest / 2.0
  both_kicks = 2.0 * stiffness * longest * phase.sin()

  // A wider swing is lit for longer, as it's quicker through the shadow and has a longer period.
  lit_per_width = 2.0 * edge.tan() + pi * (settings.swing_mm / length_mm).powi(2) / 8.0
  Tuning {
    shadow: fixed.from_seconds(2.0 * edge * radian),
    lit_share: fixed.from_float(1.0 - 2.0 * edge / pi),
    longest_nudge: fixed.from_seconds(longest * radian),
    timing_effect: fixed.from_seconds(both_kicks * phase.sin() * radian),
    width_effect: fixed.from_seconds(both_kicks * phase.cos() * lit_per_width * radian),
  }
}
