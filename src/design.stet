// What the sculptor asks for, and the formulas that relate a string's length to its period.
// Distances are in millimeters, and a swing's width is measured along the ball's arc.
import math { tau }

pub const gravity_mm = 9806.65  // Per second squared.

// The simulation's integers are sized for these ranges.
const min_length_mm = 10.0
const max_length_mm = 50_000.0
pub const longest_span = 8760h
pub type Span = Duration where 0s < it <= longest_span, "must be above 0s, and at most a year"
pub type Distance = F64 where 1.0 <= it <= 25_000.0, "must be from 1 to 25000"
pub type Friction = F64 where 0.0 <= it <= 5.0, "must be from 0 to 5"
pub type Strength = F64 where 0.0 <= it <= 100.0, "must be from 0 to 100"

// What a run has to be ready for.
pub type Mode =
  | calm        // Nothing disturbs the row.
  | disturbed   // Events may.
  | recovering  // They may, and the controllers try to mend the pattern.

// What all the pendulums share.
pub data Settings {
  repeat: Span,
  tolerance: Span,             // How far off its beat a pendulum may be.
  swing_mm: Distance,          // How far to the side each ball is released.
  reach_mm: Distance,          // How far to the side a ball is still within its magnet's reach.
  friction_percent: Friction,  // How much of its width a ball loses in one swing, out and back.
  // A magnet's force at the edge of its reach, against a ball's weight.
  strength_percent: Strength,
  mode: Mode = :calm,
}

pub data Pendulum {
  length_mm: F64,  // As designed.
  error_mm: F64,   // How much longer the string really is.
  swings: Int,     // How often it should swing out and back in one repeat.
} where swings >= 1

pub fn Pendulum.real_length_mm(self) -> F64 { @length_mm + @error_mm }

// Its real length, once it has grown by this much of that.
pub fn Pendulum.stretched_mm(self, percent: F64) -> F64 {
  @real_length_mm() + @real_length_mm() * percent / 100.0
}

// The period formula loses accuracy once a ball swings out by more than half its string's length.
pub fn Settings.shortest_mm(self) -> F64 { max(min_length_mm, 2.0 * @swing_mm) }

pub fn Settings.longest_mm(self) -> F64 { max_length_mm }

// A length, its error and its stretches may add up to just a limit, yet miss it in floating point.
const rounding_mm = 1e-6

pub fn Settings.allows_length(self, length_mm: F64) -> Bool {
  @shortest_mm() - rounding_mm <= length_mm <= @longest_mm() + rounding_mm
}

// Whether some allowed string swings this often in one repeat.
pub fn Settings.allows_swings(self, swings: Int) -> Bool {
  swings >= 1
    and @period(@shortest_mm(), @swing_mm) <= @target_period(swings)
    and @target_period(swings) <= @period(@longest_mm(), @swing_mm)
}

fn textbook_period(length_mm: F64) -> F64 { tau * (length_mm / gravity_mm).sqrt() }

// Sculptors grade their strings by the textbook formula, so that is what reveals the count they
// meant, even where a wide swing would bring the real count nearer to its neighbor.
pub fn Settings.intended_swings(self, length_mm: F64) -> Int {
  require @allows_length(length_mm)

  (@repeat.float_seconds() / textbook_period(length_mm)).round().to_int()
    else panic("the ranges of lengths and repeats bound the count")
}

pub fn Settings.target_period(self, swings: Int) -> F64 { @repeat.float_seconds() / F64(swings) }

pub spec fn Settings.fits_half_a_swing(self, time: Duration, pendulum: Pendulum) -> Bool {
  2 * pendulum.swings * time.micros() <= @repeat.micros()
}

// Half the shortest swing in the row, rounded down to a microsecond.
pub fn Settings.shortest_half_swing(self, pendulums: [Pendulum]) -> Duration {
  require pendulums.size >= 1
  claim every time: Duration {
    (time <= result) == every pendulum in pendulums { @fits_half_a_swing(time, pendulum) }
  }

  most_swings = pendulums.map(pendulum => pendulum.swings).max() else panic("there's a pendulum")
  @repeat / (2 * most_swings)
}

// The fraction by which friction shrinks a swing's width per radian of its cycle.
pub fn Settings.damping(self) -> F64 { -(1.0 - @friction_percent / 100.0).ln() / tau }

// The seconds that a swing out and back takes. A wide swing is slower than the textbook says, and
// friction slows it a little more.
pub fn Settings.period(self, length_mm: F64, swing_mm: F64) -> F64 {
  angle_squared = (swing_mm / length_mm).powi(2)
  widening = 1.0 + angle_squared / 16.0 + 11.0 * angle_squared.powi(2) / 3072.0
  textbook_period(length_mm) * widening * (1.0 + @damping().powi(2)).sqrt()
}

// A ball shades its light sensor while it's this near the middle. That stops short of the magnet's
// reach, since a push at the shadow's very edge carries the ball a little past it.
pub fn Settings.shadow_mm(self) -> F64 { 0.9 * @reach_mm }

// A magnet's sideways force grows with the ball's distance from the middle, as gravity's does. This
// is the first over the second.
pub fn Settings.stiffness(self, length_mm: F64) -> F64 {
  magnet = @strength_percent / 100.0 * gravity_mm / @reach_mm
  magnet / (tau / @period(length_mm, @swing_mm)).powi(2)
}

// Inverts `period`. The swing's width is a small correction, so a few rounds settle it.
pub fn Settings.length_for(self, period: F64, swing_mm: F64) -> F64 {
  var length_mm = gravity_mm * (period / tau).powi(2)
  for _ in 0..12 { length_mm *= (period / @period(length_mm, swing_mm)).powi(2) }
  length_mm
}
