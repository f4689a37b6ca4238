// The integer arithmetic of fixed.stet, in a form that vector instructions can do for 16 pendulums
// at once. Vectors can't divide integers, so each integer is held in an F64, which is exact up to
// 2^53. A product or a quotient has more bits than that, and about once in ten million it rounds up
// to the next integer. So each one is checked, and a caller throws away work that fails a check.
import masks
import ./fixed

// A lane is one pendulum's place in a row.
pub const lane_count = 16
pub type Lane = masks.Lane16

// An integer, such as a Nanos or a Fixed.
pub type Whole = F64
pub type Row = [Whole; lane_count]

pub const zeros: Row = [0.0; lane_count]
pub const one: Whole = F64(fixed.one)
pub const unit = 1.0 / one
pub const right_angle: Whole = F64(fixed.right_angle)

pub fn to_int(x: Whole) -> Int { x.to_int() else panic("checked lanes hold only integers") }

// These are one instruction each, where `min` and `max` take three to be careful with NaNs.
pub inline fn lesser(a: F64, b: F64) -> F64 {
  if a < b { a } else { b }
}

pub inline fn greater(a: F64, b: F64) -> F64 {
  if a > b { a } else { b }
}

pub inline fn within(x: F64, limit: F64) -> F64 { lesser(greater(x, -limit), limit) }

pub inline fn least(row: Row) -> F64 { reduce(row, (a, b) => lesser(a, b)) }

pub inline fn greatest(row: Row) -> F64 { reduce(row, (a, b) => greater(a, b)) }

inline fn reduce(row: Row, choose: fn(F64, F64) -> F64) -> F64 {
  var eight = [0.0; 8], four = [0.0; 4]
  for k in 0..8 { eight[k] = choose(row[k], row[k + 8]) }
  for k in 0..4 { four[k] = choose(eight[k], eight[k + 4]) }
  choose(choose(four[0], four[2]), choose(four[1], four[3]))
}

// The record of one lane's checks. Its answers are those of fixed.stet unless `slack` is negative.
pub data Check { slack: F64 = 0.0 }

pub inline fn Check.at_most(edit self, low: F64, high: F64) { @not_negative(high - low) }

inline fn Check.not_negative(edit self, x: F64) { @slack = lesser(x, @slack) }

pub inline fn all_passed(slack: Row) -> Bool { masks.bitmask_x16(k => slack[k] < 0.0) == 0 }

// The answer comes sooner if `factor` is the operand that was known first.
pub inline fn Check.scale(edit self, value: Whole, factor: Whole) -> Whole {
  fraction = factor * unit
  product = (value * fraction).floor()
  @not_negative(value.mul_add(fraction, -product))
  product
}

// `whole` has to be positive.
pub inline fn Check.ratio(edit self, part: Whole, whole: Whole) -> Whole {
  divisor = whole * unit
  quotient = (part / divisor).trunc()
  @not_negative(quotient.abs().mul_add(-divisor, part.abs()))
  quotient
}

// Each entry is one of fixed.stet's, in the upper 32 bits, and the rise to the next in the lower.
const sine_table = with_rises(fixed.sines)
const arcsine_table = with_rises(fixed.arcsines)
const steps_per_unit = 1.0 / F64(1 << fixed.step_places)

fn with_rises(entries: [i32]) -> List<Int> {
  List.filled_by(entries.size - 1, at => {
    (Int(entries[at]) << 32) + Int(u32.wrap(entries[at + 1] - entries[at]))
  })
}

inline fn interpolate(entries: [Int], xs: Row) -> Row {
  require entries.size >= 1

  // The lookup needs a loop to itself, to become one instruction. A lane that has failed a check
  // may hold anything, so its index is kept inside the table.
  var found = [0; lane_count], ys = zeros
  for k in 0..lane_count {
    found[k] = entries[(xs[k] * steps_per_unit).to_int_clamped(0, entries.size - 1)]
  }

  for k in 0..lane_count {
    steps = xs[k] * steps_per_unit
    ys[k] = F64(i32.wrap(found[k])).mul_add(steps - steps.floor(), F64(found[k] >> 32)).floor()
  }

  ys
}

// Checks that each angle is at most a right angle either way.
pub inline fn sines_and_cosines(angles: Row, edit slack: Row) -> (Row, Row) {
  var sizes = zeros, complements = zeros
  for k in 0..lane_count {
    sizes[k] = angles[k].abs()
    complements[k] = right_angle - sizes[k]
    slack[k] = lesser(complements[k], slack[k])
  }

  var heights = interpolate(sine_table, sizes)
  for k in 0..lane_count {
    heights[k] = if angles[k] < 0.0 { -heights[k] } else { heights[k] }
  }

  (heights, interpolate(sine_table, complements))
}

// Takes numbers from 0 to 1.
pub inline fn arcsines(xs: Row, edit slack: Row) -> Row {
  if masks.bitmask_x16(k => xs[k] > one / 2.0) == 0 { return interpolate(arcsine_table, xs) }

  var lows = zeros
  for k in 0..lane_count {
    square = (one - xs[k]) * (one / 2.0)
    root = square.sqrt().floor()
    slack[k] = lesser(if xs[k] <= one / 2.0 { 0.0 } else { root.mul_add(-root, square) }, slack[k])
    lows[k] = if xs[k] <= one / 2.0 { xs[k] } else { root }
  }

  var angles = interpolate(arcsine_table, lows)
  for k in 0..lane_count {
    angles[k] = if xs[k] <= one / 2.0 { angles[k] } else { right_angle - 2.0 * angles[k] }
  }

  angles
}
