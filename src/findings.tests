import ./newton
import ./rig { Rig }
import ./samples { Sketch, second }

// Runs the sculpture, and returns it with each string adjusted as suggested.
fn adjusted(take pendulums: List<Pendulum>, settings: Settings, run: Nanos) -> List<Pendulum> {
  var rig = Rig(pendulums, settings)
  rig.run_until(run)
  for index, station in rig.stations {
    pendulums[index].error_mm += adjustment_mm(pendulums[index], station, settings)
      else panic("the run is long enough to time it")
  }

  pendulums
}

test "after the adjustments, a frictionless wave keeps its pattern with no magnets" {
  var pendulums = samples.classic()
  pendulums[7].error_mm = 15.0
  var rig = Rig(adjusted(pendulums, samples.settings, 5 * second), Settings {
    ..samples.settings,
    friction_percent: 0.0,
    strength_percent: 0.0,
  })

  rig.run_until(600 * second)
  expect rig.stations.all(station => station.drift.worst < second / 1000)
}

test "in any sculpture, an adjustment gives the right period to 1 part in 10,000" (sketch: Sketch) {
  (pendulum, settings) = (sketch.pendulums()[0], sketch.settings())
  var rig = Rig([pendulum], settings)
  rig.run_until(45 * second)
  change = adjustment_mm(pendulum, rig.stations[0], settings) else panic("it has been timed")
  period = settings.period(pendulum.real_length_mm() + change, settings.swing_mm)
  expect (period / settings.target_period(pendulum.swings) - 1.0).abs() < 1e-4

  // That formula made the adjustment, so Newton's law has to agree too.
  repeat = F64(pendulum.swings) * newton.period(pendulum.real_length_mm() + change, settings)
  expect (repeat / settings.repeat.float_seconds() - 1.0).abs() < 1e-4
}
