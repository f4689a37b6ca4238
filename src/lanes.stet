// The integer arithmetic of fixed.stet, in a form that vector instructions can do for 16 pendulums
// at once. Vectors can't divide integers, so each integer is held in an F64, which is exact up to
// 2^53. A product or a quotient has more bits than that, and about once in ten million it rounds up
// to the next integer. So each one is checked, and a caller throws away work that fails a check.
import masks
import math
import ./fixed

// A lane is one pendulum's place in a row.
pub const lane_count = 16
pub type Lane = masks.Lane16

// An integer, such as a Nanos or a Fixed.
pub type Whole = F64
pub type Row = [Whole; lane_count]

pub const zeros: Row = [0.0; lane_count]
pub const one: Whole = F64(fixed.one)
pub const unit = 1.0 / one
pub const right_angle: Whole = F64(fixed.right_angle)

pub fn to_int(x: Whole) -> Int { x.to_int() else panic("checked lanes hold only integers") }

// These are one instruction each, where `min` and `max` take three to be careful with NaNs.
pub inline fn lesser(a: F64, b: F64) -> F64 {
  if a < b { a } else { b }
}

pub inline fn greater(a: F64, b: F64) -> F64 {
  if a > b { a } else { b }
}

pub inline fn within(x: F64, limit: F64) -> F64 { lesser(greater(x, -limit), limit) }

pub inline fn least(row: Row) -> F64 { reduce(row, (a, b) => lesser(a, b)) }

pub inline fn greatest(row: Row) -> F64 {
  claim if every x in row { x == x } {
    (every x in row { x <= result }) and any x in row { x == result }
  }

  reduce(row, (a, b) => greater(a, b))
}

inline fn reduce(row: Row, choose: fn(F64, F64) -> F64) -> F64 {
  var eight = [0.0; 8], four = [0.0; 4]
  for k in 0..8 { eight[k] = choose(row[k], row[k + 8]) }
  for k in 0..4 { four[k] = choose(eight[k], eight[k + 4]) }
  choose(choose(four[0], four[2]), choose(four[1], four[3]))
}

// Whether something is true of any of n lanes, where n is at most 16.
pub inline fn any<n>(is_true: fn(Lane) -> Bool) -> Bool {
  claim result == any k in 0..lane_count { k < n and is_true(k) }

  masks.bitmask_x16(k => k < n and is_true(k)) != 0
}

// Sets one lane by rewriting the whole row. After a plain `row[k] = x`, the next load of the row
// would have to wait until everything before it had finished.
pub inline fn put<n>(edit row: [F64; n], k: Int, x: F64) {
  claim every j in 0..n {
    identical(row[j], if j == k { x } else { (old row)[j] })
  }

  for j in 0..n {
    row[j] = if j == k { x } else { row[j] }
  }
}

// The record of one lane's checks. Its answers are those of fixed.stet unless `slack` is negative.
pub data Check { slack: F64 = 0.0 }

pub inline fn Check.at_most(edit self, low: F64, high: F64) { @not_negative(high - low) }

inline fn Check.not_negative(edit self, x: F64) { @slack = lesser(x, @slack) }

pub inline fn all_passed<n>(slack: [F64; n]) -> Bool { not any<n>(k => not (slack[k] >= 0.0)) }

// The answer comes sooner if `factor` is the operand that was known first.
pub inline fn Check.scale(edit self, value: Whole, factor: Whole) -> Whole {
  @times(value, factor * unit)
}

// The product, rounded down.
pub inline fn Check.times(edit self, value: Whole, fraction: F64) -> Whole {
  product = (value * fraction).floor()
  @not_negative(value.mul_add(fraction, -product))
  product
}

// `whole` has to be positive.
pub inline fn Check.ratio(edit self, part: Whole, whole: Whole) -> Whole {
  quotient = (part * one / whole).trunc()
  @not_negative(quotient.mul_add(-whole, part * one) * part)
  quotient
}

// This is a little too large, so that a quotient made with it can only be wrong by rounding up.
pub inline fn inverse(whole: Whole) -> F64 { one * (1.0 + 4.0 * F64.epsilon()) / whole }

// A quicker `ratio`, for a part that isn't negative and a whole whose inverse is known.
pub inline fn Check.ratio_by(edit self, part: Whole, whole: Whole, per_whole: F64) -> Whole {
  quotient = (part * per_whole).floor()
  @not_negative(quotient.mul_add(-whole * unit, part))
  quotient
}

// Each entry is one of fixed.stet's, in the upper 32 bits, and the rise to the next in the lower.
const sine_table = with_rises(fixed.sines)
const arcsine_table = with_rises(fixed.arcsines)
const steps_per_unit = 1.0 / F64(1 << fixed.step_places)

fn with_rises(entries: [i32]) -> List<Int> {
  List.filled_by(entries.size - 1, at => {
    (Int(entries[at]) << 32) + Int(u32.wrap(entries[at + 1] - entries[at]))
  })
}

inline fn interpolate<n>(entries: [Int], xs: [Whole; n]) -> [Whole; n] {
  require entries.size >= 1

  // The lookup needs a loop to itself, to become one instruction. A lane that has failed a check
  // may hold anything, so its index is kept inside the table.
  var found = [0; n], ys = [0.0; n]
  for k in 0..n {
    found[k] = entries[(xs[k] * steps_per_unit).to_int_clamped(0, entries.size - 1)]
  }

  for k in 0..n {
    steps = xs[k] * steps_per_unit
    ys[k] = F64(i32.wrap(found[k])).mul_add(steps - steps.floor(), F64(found[k] >> 32)).floor()
  }

  ys
}

// Near either end of the sine table, an entry is quicker to work out from a Taylor series than to
// look up. These two give an entry plus `rounder`, which rounds it, as the sum has no room for a
// fraction. The tests compare every one with the table's.
const series_limit = 0.52 * one
const rounder = F64(1 << 52)
const step = F64(1 << fixed.step_places) / one  // In radians.
const steps_to_top = math.pi / 2.0 / step

// What multiplies each power of a count of steps, in the series for sine or cosine.
const terms = coefficients()

fn coefficients() -> [F64; 12] {
  var all = [0.0; 12], size = one
  for n in 0..12 {
    all[n] = if n % 4 < 2 { size } else { -size }
    size *= step / F64(n + 1)
  }

  all
}

inline fn entry_from_start(x: F64) -> Whole {
  (x2, x4) = (x * x, (x * x) * (x * x))
  tail = x4.mul_add(x2.mul_add(terms[11], terms[9]), x2.mul_add(terms[7], terms[5]))
  x.mul_add(x4.mul_add(tail, x2.mul_add(terms[3], terms[1])), rounder)
}

inline fn entry_from_top(x: F64) -> Whole {
  (x2, x4) = (x * x, (x * x) * (x * x))
  tail = x4.mul_add(terms[10], x2.mul_add(terms[8], terms[6]))
  x2.mul_add(x4.mul_add(tail, x2.mul_add(terms[4], terms[2])), terms[0] + rounder)
}

inline fn between(entry: Whole, next: Whole, fraction: F64) -> Whole {
  (next - entry).mul_add(fraction, entry - rounder).floor()
}

// Takes angles from 0 to a right angle, and checks that. They're rounded down first.
pub inline fn sines_and_cosines<n>(
  angles: [F64; n],
  edit slack: [F64; n],
) -> ([Whole; n], [Whole; n]) {
  var sines = [0.0; n], cosines = [0.0; n]
  if any<n>(k => angles[k] > series_limit) {
    for k in 0..n {
      sines[k] = angles[k].floor()
      cosines[k] = right_angle - sines[k]
      slack[k] = lesser(cosines[k], slack[k])
    }

    return (interpolate(sine_table, sines), interpolate(sine_table, cosines))
  }

  for k in 0..n {
    at = (angles[k] * steps_per_unit).floor()
    size = angles[k].floor()
    sines[k] =
      between(entry_from_start(at), entry_from_start(at + 1.0), size.mul_add(steps_per_unit, -at))
  }

  for k in 0..n {
    steps = angles[k].floor().mul_add(-steps_per_unit, right_angle * steps_per_unit)
    at = steps.floor()
    cosines[k] = between(
      entry_from_top(steps_to_top - at),
      entry_from_top(steps_to_top - 1.0 - at),
      steps - at,
    )
  }

  (sines, cosines)
}

// Sixteen steps of the arcsine table. A vector can look in these without going to memory, and they
// cover every swing that's within about 1.5% of the right width.
pub type Arcsines { first: Whole = 0.0, entries: Row = zeros, rises: Row = zeros }

// Picks the steps around `usual`, or the nearest to it that the table has.
pub fn Arcsines.new(usual: fixed.Fixed) -> Arcsines {
  first =
    ((usual >> fixed.step_places) - 7).clamp(0, ((fixed.one / 2) >> fixed.step_places) - lane_count)
  var near = Arcsines { first: F64(first) }
  for i in 0..lane_count {
    near.entries[i] = F64(fixed.arcsines[first + i])
    near.rises[i] = F64(fixed.arcsines[first + i + 1] - fixed.arcsines[first + i])
  }

  near
}

// Takes numbers from 0 to 1.
pub inline fn Arcsines.of<n>(self, xs: [Whole; n], edit slack: [F64; n]) -> [Whole; n] {
  var steps = [0.0; n], at = [0.0; n], index = [0; n], angles = [0.0; n]
  for k in 0..n {
    steps[k] = xs[k].mul_add(steps_per_unit, -@first)
    at[k] = steps[k].floor()
  }

  if any<n>(k => (steps[k] - 7.5).abs() > 7.5) { return arcsines(xs, edit slack) }

  (entries, rises) = (copy @entries, copy @rises)

  // Once `rounder` is added, an integer is in the low bits.
  for k in 0..n { index[k] = Int((at[k] + rounder).bits() & 15) }
  var entry = [0.0; n], rise = [0.0; n]
  for k in 0..n { entry[k] = entries[index[k]] }
  for k in 0..n { rise[k] = rises[index[k]] }
  for k in 0..n {
    angles[k] = rise[k].mul_add(steps[k] - at[k], entry[k]).floor()
  }

  angles
}

inline fn arcsines<n>(xs: [Whole; n], edit slack: [Whole; n]) -> [Whole; n] {
  if not any<n>(k => xs[k] > one / 2.0) { return interpolate(arcsine_table, xs) }

  var lows = [0.0; n]
  for k in 0..n {
    square = (one - xs[k]) * (one / 2.0)
    root = square.sqrt().floor()
    slack[k] = lesser(if xs[k] <= one / 2.0 { 0.0 } else { root.mul_add(-root, square) }, slack[k])
    lows[k] = if xs[k] <= one / 2.0 { xs[k] } else { root }
  }

  var angles = interpolate(arcsine_table, lows)
  for k in 0..n {
    angles[k] = if xs[k] <= one / 2.0 { angles[k] } else { right_angle - 2.0 * angles[k] }
  }

  angles
}
