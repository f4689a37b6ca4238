import ./samples

const frictionless = Settings { ..samples.settings, friction_percent: 0.0 }

test "a seconds pendulum is 993.6 mm long" {
  expect (frictionless.period(993.621, 0.0) - 2.0).abs() < 1e-6
}

test "a wide swing is as slow as the elliptic integral says" {
  slowing = frictionless.period(100.0, 50.0) / frictionless.period(100.0, 0.0)
  expect (slowing - 1.015853).abs() < 1e-5
}

test "a length can be found from its period" {
  length_mm = each(100.0, 343.8, 50_000.0)
  expect (frictionless.length_for(frictionless.period(length_mm, 50.0), 50.0) - length_mm).abs()
    < 1e-6
}

test "the intended count ignores how wide the swing is" {
  // This string really swings only 647.8 times.
  expect Settings { ..frictionless, repeat: 10m }.intended_swings(211.66) == 650
}

test "a count is allowed only if some string could keep it" {
  expect frictionless.allows_swings(5) and frictionless.allows_swings(93)
  expect not frictionless.allows_swings(each(-1, 0, 4, 94))
}
