// Why the tables' sine undoes their arcsine, near enough.
part of fixed

const step = 1 << step_places
const gentle_steps = 224

// No angle up to the arcsine of x has a sine that's more than a hundredth above x.
pub proof fn sine_undoes_arcsine(x: Fixed, angle: Fixed) {
  require 0 <= x <= one, 0 <= angle <= arcsine(x)
  claim angle <= right_angle and 0 <= sine(angle) <= x + x / 100

  // At first, the arcsine is hardly more than x. Then the prover goes through the steps of the
  // table that x may be in, and beyond a half, those of the square root that the arcsine is found
  // from.
  if x < gentle_steps * step {
    arcsine_is_gentle(x)
    sine_is_below_its_angle(angle)
  } else if x <= one / 2 {
    at = x >> step_places
    middle_steps_are_sound(at)
    sines_rise(angle >> step_places, step_after(at))
    sines_rise((angle >> step_places) + 1, step_after(at))
  } else {
    root = ((one - x) * (one / 2)).isqrt()
    at = root >> step_places
    prove 0 <= at <= 512
    prove root < (at + 1) * step
    prove (one - x) * (one / 2) < (at + 1) * step * ((at + 1) * step)
    prove every i in 1..arcsines.size { 0 <= arcsines[i - 1] <= arcsines[i] }
    if at >= 16 {
      steep_steps_are_sound(at)
      sines_rise(angle >> step_places, step_above(at))
      sines_rise((angle >> step_places) + 1, step_above(at))
    }
  }
}

// A sine rises no faster than its angle.
pub proof fn sine_is_gentle(low: Fixed, high: Fixed) {
  require 0 <= low <= high <= right_angle
  decreases high - low
  claim sine(high) - sine(low) <= high - low

  prove every at in 1..sines.size { sines[at] - sines[at - 1] <= step }

  if low < high { sine_is_gentle(low, high - 1) }
}

proof fn arcsine_is_gentle(x: Fixed) {
  require 0 <= x < gentle_steps * step
  claim arcsine(x) <= x + x / 100

  prove every at in 0..=gentle_steps { 0 <= arcsines[at] <= at * (step + step / 100) }
}

proof fn sine_is_below_its_angle(angle: Fixed) {
  require 0 <= angle <= right_angle
  claim 0 <= sine(angle) <= angle

  prove every at in 0..sines.size { 0 <= sines[at] <= at * step }
}

proof fn sines_rise(low: Int, high: Int) {
  require 0 <= low <= high < sines.size - 1
  claim sines[low] <= sines[high]

  prove every at in 1..sines.size - 1 { sines[at - 1] <= sines[at] }

  if low < high { sines_rise(low, high - 1) }
}

// No x in this step has an arcsine beyond this entry of the sine table.
spec fn step_after(at: Int) -> Int {
  require 0 <= at <= 512

  (arcsines[at + 1] >> step_places) + 1
}

proof fn middle_steps_are_sound(at: Int) {
  require gentle_steps <= at <= 512
  claim 0 <= arcsines[at] <= arcsines[at + 1] and step_after(at) < sines.size - 1
  claim sines[step_after(at)] <= at * (step + step / 100)
}

// No x whose root is in this step is below this.
spec fn least_with_root(at: Int) -> Fixed { one - 2048 * (at + 1) * (at + 1) }

// No such x has an arcsine beyond this entry of the sine table.
spec fn step_above(at: Int) -> Int {
  require 0 <= at <= 512

  ((right_angle - 2 * arcsines[at]) >> step_places) + 1
}

proof fn steep_steps_are_sound(at: Int) {
  require 16 <= at <= 512
  claim 0 <= step_above(at) < sines.size - 1
  claim sines[step_above(at)] <= least_with_root(at) + least_with_root(at) / 100
}
