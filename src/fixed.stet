// The integer arithmetic that the simulation runs on.
part proofs/fixed

import math { pi }

// A time since the balls were released, or a length of time, in nanoseconds.
pub type Nanos = Int

// A number with 30 binary places. Angles are in radians.
pub type Fixed = Int

const places = 30
pub const one: Fixed = 1 << places
pub const right_angle: Fixed = from_float(pi / 2.0)

pub fn from_float(x: F64) -> Fixed { rounded(x * F64(one)) }

pub fn to_float(x: Fixed) -> F64 { F64(x) / F64(one) }

pub fn from_seconds(seconds: F64) -> Nanos { rounded(seconds * 1e9) }

pub fn to_seconds(time: Nanos) -> F64 { F64(time) / 1e9 }

pub fn from_duration(duration: Duration) -> Nanos { duration.micros() * 1000 }

fn rounded(x: F64) -> Int {
  x.round().to_int() else panic("the inputs' ranges keep this in range")
}

// Multiplies a Fixed or a Nanos by a factor, rounding down.
pub fn scale(value: Int, factor: Fixed) -> Int {
  claim if value >= 0 and -one <= factor <= one { -value <= result <= value }

  Int((i128(value) * i128(factor)) >> places)
}

// Divides two numbers of the same kind, rounding toward zero. The first has to be below 2^33.
pub fn ratio(part: Int, whole: Int) -> Fixed { part * one / whole }

// `value` times `part` over `whole`, rounding toward zero. The product may be beyond an Int.
pub fn share(value: Int, part: Int, whole: Int) -> Int {
  Int(i128(value) * i128(part) / i128(whole))
}

// The tables have an entry every 1/1024, and run just past the largest argument.
pub const step_places = places - 10
pub const sines: List<i32> = tabulate(right_angle, x => x.sin())
pub const arcsines: List<i32> = tabulate(one / 2, x => x.asin())

fn tabulate(limit: Fixed, f: fn(F64) -> F64) -> List<i32> {
  List.filled_by((limit >> step_places) + 2, i => i32(from_float(f(to_float(i << step_places)))))
}

fn interpolate(entries: [i32], x: Fixed) -> Fixed {
  at = x >> step_places
  rise = Int(entries[at + 1]) - Int(entries[at])
  Int(entries[at]) + ((rise * (x & ((1 << step_places) - 1))) >> step_places)
}

// Takes an angle of up to half a turn either way.
pub fn sine(angle: Fixed) -> Fixed {
  size = angle.abs()
  angle.sign() * interpolate(sines, min(size, 2 * right_angle - size))
}

// Takes an angle of up to half a turn either way.
pub fn cosine(angle: Fixed) -> Fixed { sine(right_angle - angle.abs()) }

pub fn arcsine(x: Fixed) -> Fixed {
  require 0 <= x <= one

  if x <= one / 2 { return interpolate(arcsines, x) }

  // The curve is too steep for a table near 1, so use the half-angle identity.
  right_angle - 2 * interpolate(arcsines, ((one - x) * (one / 2)).isqrt())
}
