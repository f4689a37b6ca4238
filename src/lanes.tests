test "a product that passes its check is the integer one" (value: i32, factor: i32) {
  var check = Check {}
  product = check.scale(F64(value), F64(factor))
  expect (check.slack >= 0.0) == (to_int(product) == fixed.scale(value, factor))
}

test "a quotient that passes its check is the integer one" (part: i32, whole: u32) {
  divisor = Int(whole) + 1024
  var check = Check {}
  quotient = check.ratio(F64(part), F64(divisor))
  expect (check.slack >= 0.0) == (to_int(quotient) == fixed.ratio(part, divisor))
}

test "dividing by an inverse passes its check when it's right" (part: u32, whole: u32) {
  divisor = Int(whole) + (1 << 20)
  for dividend in [Int(part), divisor, divisor / 2] {
    var check = Check {}
    quotient = check.ratio_by(F64(dividend), F64(divisor), inverse(F64(divisor)))
    expect (check.slack >= 0.0) == (to_int(quotient) == fixed.ratio(dividend, divisor))
  }
}

test "an answer that has rounded up to the next integer fails its check" {
  sign = each(1.0, -1.0)
  var scaling = Check {}, dividing = Check {}, exact = Check {}
  _ = scaling.scale(sign * (one + 1.0), sign * (one - 1.0))
  _ = dividing.ratio(sign * one, one - 1.0)
  _ = dividing.ratio(sign * (one - 2.0), one - 1.0)
  expect scaling.slack < 0.0 and dividing.slack < 0.0
  expect exact.scale(sign * 12.0, one / 4.0) == sign * 3.0 and exact.ratio(7.0, 7.0) == one
  expect exact.slack == 0.0
}

// The numbers up to `limit` that are at, just before and partway through each step of a table.
fn across_a_table(limit: Int) -> List<Int> {
  step = 1 << fixed.step_places
  var xs: List<Int> = [limit]
  for x in 0..limit by step {
    xs.extend([x, min(x + step / 3, limit), min(x + step - 1, limit)])
  }

  xs
}

test "sine and cosine are the integer ones, in every step of the table" {
  // A wide angle in any lane makes them all use the table instead of the series.
  var slack = zeros, angles = [each(0.0, right_angle); lane_count]
  for angle in across_a_table(fixed.right_angle - 1) {
    angles[7] = F64(angle) + 0.75
    (sines, cosines) = sines_and_cosines(angles, edit slack)
    expect to_int(sines[7]) == fixed.sine(angle) and to_int(cosines[7]) == fixed.cosine(angle)
  }

  expect all_passed(slack)
  _ = sines_and_cosines([right_angle + 1.0; lane_count], edit slack)
  expect not all_passed(slack)
}

test "the series give the sine table's entries, as far as they're used" {
  for at, entry in fixed.sines {
    if F64(at - 1) <= series_limit * steps_per_unit {
      expect to_int(entry_from_start(F64(at)) - rounder) == Int(entry)
    } else if F64(at + 1) > (right_angle - series_limit) * steps_per_unit {
      expect to_int(entry_from_top(steps_to_top - F64(at)) - rounder) == Int(entry)
    }
  }
}

test "arcsine is the integer one, in every step of the table, unless its root has rounded up" {
  var refused = List<Int>(), xs = [each(0.0, one); lane_count]
  for x in across_a_table(fixed.one) {
    var slack = zeros
    xs[7] = F64(x)
    angle = Arcsines(0).of(xs, edit slack)[7]
    if slack[7] < 0.0 { refused.push(x) } else { expect to_int(angle) == fixed.arcsine(x) }
  }

  // These need the roots of numbers that are 1 and 4 short of a square.
  expect refused == [939_524_095, 1_040_187_391]
}

test "arcsine is the integer one inside the steps at hand, and past both their ends" {
  at_hand = Arcsines(each(0, fixed.from_float(0.45), fixed.from_float(0.9)))
  var slack = zeros
  for x in across_a_table(fixed.from_float(0.55)) {
    expect to_int(at_hand.of([F64(x); lane_count], edit slack)[7]) == fixed.arcsine(x)
  }
}
