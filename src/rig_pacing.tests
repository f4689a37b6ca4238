// Sprints, against the steps that they stand in for.
import ./drift { Drift }
import ./samples { Sketch, minute, ms, second }
import ./squad { Squad, never_due }
import ./supply { Nudge }

fn Rig.stepped_until(self, time: Nanos) -> Rig {
  var rig = self
  rig.step_until(time)
  rig
}

// Only the order of the booked nudges may differ, which decides nothing.
fn Rig.matches(self, other: Rig) -> Bool {
  @stations == other.stations
    and @supply.now == other.supply.now
    and @supply.booked.sorted_by(nudge => (nudge.pendulum, nudge.start))
      == other.supply.booked.sorted_by(nudge => (nudge.pendulum, nudge.start))
}

// Runs the rig as the command does, and compares it with a copy that went a step at a time.
fn expect_same_as_stepping(edit rig: Rig, time: Nanos) {
  stepped = rig.stepped_until(time)
  rig.run_until(time)
  for index, station in rig.stations { expect station == stepped.stations[index] }
  expect rig.matches(stepped)
}

fn expect_same_pulses(rig: Rig, end: Nanos) {
  var stepped = copy rig, sprinted = copy rig
  (expected, actual) = (watch(edit stepped, :stepping, end), watch(edit sprinted, :sprinting, end))
  expect actual.size == expected.size
  for at, found in actual {
    expect found.pulse == expected[at].pulse
      and found.losers.sorted() == expected[at].losers.sorted()
  }
}

// How long a sprint from here lasts, if it's asked to last this long.
fn Rig.sprint_length(self, wanted: Nanos) -> Nanos {
  var rig = copy self
  rig.sprint_toward(@agenda.first().time + wanted)
  rig.agenda.first().time - @agenda.first().time
}

test "a graded row sprints through a repeat, to exactly where its steps lead" {
  (count, swings, repeat) = each((15, 51, 60s), (16, 51, 60s), (40, 100, 120s))
  settings = Settings { ..samples.settings, repeat }
  var rig = Rig(samples.graded(count, swings, settings), settings)
  rig.step_until(fixed.from_duration(repeat) - 20 * second)
  expect rig.sprint_length(40 * second) >= 40 * second
  expect_same_as_stepping(edit rig, fixed.from_duration(repeat) + 20 * second)
}

test "sprints change nothing where pendulums tie, stray, get lost or stall" {
  var pendulums = samples.classic(), settings = samples.settings
  match each(0..5) {
    0 => pendulums = List.filled(3, pendulums[0]) + pendulums
    1 => settings.tolerance = 3ms
    2 => pendulums[7].error_mm = -18.0
    3 => settings = Settings { ..settings, friction_percent: 2.0, strength_percent: 0.5 }
    else => settings.reach_mm = 45.0
  }

  var rig = Rig(pendulums, settings)
  for time in [50 * second, 71 * second, 120 * second] { expect_same_as_stepping(edit rig, time) }
}

test "in any sculpture, sprints change nothing" (sketch: Sketch) {
  var rig = Rig(sketch.pendulums(), sketch.settings())
  pace = rig.stations.map(station => station.ball.half_period).min() else panic("there's one")
  expect_same_as_stepping(edit rig, 120 * pace)
}

test "in any graded row, sprints change nothing" (row: samples.GradedRow, pause: u16) {
  var rig = Rig(row.pendulums(), row.settings())
  expect_same_as_stepping(edit rig, Int(pause) * ms)
  expect_same_as_stepping(edit rig, 70 * second)
}

test "a window that passed may fail when it's run again, and the sprint still ends where steps do" {
  lengths = [
    961.7575, 958.2634, 954.7883, 951.3321, 947.8946, 944.4756, 941.0752, 937.6931, 934.3292,
    930.9833, 927.6554, 958.2634, 921.0529, 917.778, 914.5206, 954.7883, 908.0576, 904.8517,
    901.6628, 898.4908, 895.3354, 892.1966, 889.0743, 885.9684, 882.8787, 879.8052, 876.7476,
    873.706, 870.6802, 867.6701, 864.6755, 864.6755, 858.7328, 855.7843, 852.851, 849.9328,
    847.0295, 844.1411, 841.2675, 838.4084, 835.564, 832.7339, 829.9183, 827.1169,
  ]
  errors = [
    0.0, 0.0, -0.5515, -1.3285, -2.83, 0.0, -1.1558, 0.0, 2.7368, -2.3629, 0.0, 0.0, -1.1883,
    2.3928, 0.4415, 0.055, 0.9852, 1.8572, 1.7101, -0.5563, 0.0, 0.0, 0.0, -2.1922, 0.0, -0.7011,
    0.4688, -0.8866, -0.8445, 0.0, -0.9088, -1.8854, -0.9224, 0.0, 0.2299, 0.0, 0.0468, -1.802, 0.0,
    -2.1165, -0.4054, 0.7385, 1.5006, 2.3067,
  ]
  settings = Settings {
    ..samples.settings,
    repeat: 1_080_251ms,
    tolerance: 8760h,
    reach_mm: 27.7697,
    friction_percent: 0.0,
    strength_percent: 2.254,
  }

  pendulums = List.filled_by(lengths.size, i => Pendulum {
    length_mm: lengths[i],
    error_mm: errors[i],
    swings: settings.intended_swings(lengths[i]),
  })

  var rig = Rig(pendulums, settings)
  expect_same_as_stepping(edit rig, 1400 * second)
}

test "a sprint gives the very pulses that steps do, among ties and across squads" {
  pendulums = samples.graded(each(15, 40), 51, samples.settings)
  var rig = Rig(List.filled(each(0, 3), pendulums[14]) + pendulums, samples.settings)
  rig.step_until(50 * second)

  // The balls are all in line at 60 seconds, which is when most of them compete. The longer row
  // swamps the supply at times, which ends a sprint, so this starts one every second.
  var watched = copy rig, contested = 0
  for time in 50 * second..65 * second by second {
    watched.step_until(time)
    contested += watched.watch_sprint(65 * second).count(found => not found.losers.is_empty())
  }

  expect contested > 20
  expect_same_pulses(rig, 65 * second)
}

test "in any graded row, a sprint gives the very pulses that steps do" (row: samples.GradedRow) {
  expect_same_pulses(Rig(row.pendulums(), row.settings()), 20 * second)
}

test "a single pendulum is stepped, and two sprint" {
  count = each(1, 2)
  rig = Rig(samples.classic()[..count], samples.settings)
  expect sprint.pays(rig.stations, rig.stations[count - 1].ball.half_period) == (count == 2)
}

test "a row that swamps the supply is left to stepping" {
  settings = Settings { ..samples.settings, repeat: 1h, reach_mm: 15.0, strength_percent: 5.0 }
  var rig = Rig(samples.graded(100, 2000, settings), settings)
  rig.step_until(5 * minute)
  expect rig.stations.all(station => squad.fits_a_lane(station))
  expect rig.sprint_length(20 * second) < 2 * second
  expect_same_as_stepping(edit rig, 6 * minute)
}

test "a spare lane's nudges don't cover the time that stands for no exit" {
  // The spare lane is a copy of the first pendulum, which is in the middle of a nudge.
  var rig = Rig(samples.classic(), samples.settings)
  rig.step_until(10 * second)
  while not rig.supply.booked.any(nudge => nudge.pendulum == 0) { _ = rig.step() }
  nudge = rig.supply.booked.first_where(nudge => nudge.pendulum == 0) else panic("it has one")
  spare = Squad(rig.stations, 0, rig.supply.booked, origin: (nudge.start + nudge.end) / 2)
  expect spare.bookings.inward.start[15] > never_due
}

test "a sprint is refused if what it hands back doesn't add up" {
  var before = Rig(samples.classic(), samples.settings)
  before.step_until(10 * second)
  var after = before.stepped_until(11 * second)
  while after.supply.booked.is_empty() { _ = after.step() }
  var end = after.agenda.first().time
  expect before.could_sprint_to(after.stations, after.supply, end)

  var stations = copy after.stations, supply = copy after.supply
  nudge = supply.booked[0]
  match each(0..9) {
    0 => supply = Supply.resume(before.supply.now - 1, [])
    1 => stations[3].powered = before.stations[3].powered - 1
    2 => stations[3].powered += 2 * second
    3 => stations[3].drift.record(0, second)
    4 => stations[3].drift = Drift(20 * ms)
    5 => stations[3].stalled_at = second
    6 => stations[3].controller = before.stations[3].controller
    7 => end = 10 * second
    else => supply = Supply.resume(supply.now, [Nudge { ..nudge, urgency: nudge.urgency + 1 }])
  }

  expect not before.could_sprint_to(stations, supply, end)
}
