fn is_close(actual: Fixed, expected: F64) -> Bool { (to_float(actual) - expected).abs() < 2e-7 }

test "sine and cosine agree with the floating-point ones, out to both ends" {
  for step in -5000..=5000 {
    angle = 2 * right_angle * step / 5000
    expect is_close(sine(angle), to_float(angle).sin())
    expect is_close(cosine(angle), to_float(angle).cos())
  }
}

test "arcsine agrees with the floating-point one, out to both ends" {
  for step in 0..=5000 {
    for x in [one * step / 5000, one - step, one / 2 + step] {
      expect is_close(arcsine(x), to_float(x).asin())
    }
  }
}

test "a year in nanoseconds can be scaled" {
  expect scale(from_duration(8760h), ratio(-3, 4)) == -from_duration(6570h)
}
