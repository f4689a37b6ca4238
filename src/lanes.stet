// The integer arithmetic of fixed.stet, in a form that vector instructions can do for 16 pendulums
// at once. Vectors can't divide integers, so each integer is held in an F64, which is exact up to
// 2^53. A product or a quotient has more bits than that, and about once in ten million it rounds up
// to the next integer. So each one is checked, and a caller throws away work that fails a check.
import masks
import ./fixed

// A lane is one pendulum's place in a row.
pub const lane_count = 16
pub type Lane = masks.Lane16

// An integer, such as a Nanos or a Fixed.
pub type Whole = F64
pub type Row = [Whole; lane_count]

pub const zeros: Row = [0.0; lane_count]
pub const one: Whole = F64(fixed.one)
pub const unit = 1.0 / one
pub const right_angle: Whole = F64(fixed.right_angle)

pub fn to_int(x: Whole) -> Int { x.to_int() else panic("checked lanes hold only integers") }

// These are one instruction each, where `min` and `max` take three to be careful with NaNs.
pub inline fn lesser(a: F64, b: F64) -> F64 {
  if a < b { a } else { b }
}

pub inline fn greater(a: F64, b: F64) -> F64 {
  if a > b { a } else { b }
}

pub inline fn within(x: F64, limit: F64) -> F64 { lesser(greater(x, -limit), limit) }

pub inline fn least(row: Row) -> F64 { reduce(row, (a, b) => lesser(a, b)) }

pub inline fn greatest(row: Row) -> F64 { reduce(row, (a, b) => greater(a, b)) }

inline fn reduce(row: Row, choose: fn(F64, F64) -> F64) -> F64 {
  var eight = [0.0; 8], four = [0.0; 4]
  for k in 0..8 { eight[k] = choose(row[k], row[k + 8]) }
  for k in 0..4 { four[k] = choose(eight[k], eight[k + 4]) }
  choose(choose(four[0], four[2]), choose(four[1], four[3]))
}

// The record of one lane's checks. Its answers are those of fixed.stet unless `slack` is negative.
pub data Check { slack: F64 = 0.0 }

pub inline fn Check.at_most(edit self, low: F64, high: F64) { @not_negative(high - low) }

inline fn Check.not_negative(edit self, x: F64) { @slack = lesser(x, @slack) }

pub inline fn all_passed(slack: Row) -> Bool { masks.bitmask_x16(k => slack[k] < 0.0) == 0 }

// The answer comes sooner if `factor` is the operand that was known first.
pub inline fn Check.scale(edit self, value: Whole, factor: Whole) -> Whole {
  fraction = factor * unit
  product = (value * fraction).floor()
  @not_negative(value.mul_add(fraction, -product))
  product
}

// `whole` has to be positive.
pub inline fn Check.ratio(edit self, part: Whole, whole: Whole) -> Whole {
  divisor = whole * unit
  quotient = (part / divisor).trunc()
  @not_negative(quotient.abs().mul_add(-divisor, part.abs()))
  quotient
}

// Each entry is one of fixed.stet's, in the upper 32 bits, and the rise to the next in the lower.
const sines = with_rises(fixed.sines)
const arcsines = with_rises(fixed.arcsines)
const steps_per_unit = 1.0 / F64(1 << fixed.step_places)

fn with_rises(entries: [i32]) -> List<Int> {
  List.filled_by(entries.size - 1, at => {
    (Int(entries[at]) << 32) + Int(u32.wrap(entries[at + 1] - entries[at]))
  })
}

// A lane that has failed a check may hold anything, so the index is kept inside the table.
inline fn interpolate(entries: [Int], x: Whole) -> Whole {
  require entries.size >= 1

  steps = x * steps_per_unit
  entry = entries[steps.to_int_clamped(0, entries.size - 1)]
  F64(i32.wrap(entry)).mul_add(steps - steps.floor(), F64(entry >> 32)).floor()
}

// Checks that the angle is at most a right angle either way.
pub inline fn Check.sine_and_cosine(edit self, angle: Whole) -> (Whole, Whole) {
  size = angle.abs()
  @at_most(size, right_angle)
  height = interpolate(sines, size)
  (if angle < 0.0 { -height } else { height }, interpolate(sines, right_angle - size))
}

// Takes a number from 0 to a half, which needs no check.
pub inline fn low_arcsine(x: Whole) -> Whole { interpolate(arcsines, x) }

// Takes a number from 0 to 1.
pub inline fn Check.arcsine(edit self, x: Whole) -> Whole {
  is_low = x <= one / 2.0
  square = (one - x) * (one / 2.0)
  root = square.sqrt().floor()
  @not_negative(root.mul_add(-root, square))
  angle = low_arcsine(if is_low { x } else { root })
  if is_low { angle } else { right_angle - 2.0 * angle }
}
