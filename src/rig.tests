import ./newton { PlainBall }
import ./samples { Sketch }
import ./squad { Squad, never_due }

const ms = 1_000_000
const second = 1000 * ms
const minute = 60 * second

// Runs the rig, checks its pulses, and replays them on plain balls, which it returns as they are at
// the end. No sensor corrects the replay, so the plain balls slowly part from the simulated ones.
fn audit(edit rig: Rig, pendulums: [Pendulum], settings: Settings, end: Nanos) -> List<PlainBall> {
  var plain = pendulums.map(pendulum => PlainBall(pendulum.real_length_mm(), settings))
  var free_from = 0
  while rig.agenda.first().time <= end {
    pulse = rig.step() else continue
    expect free_from <= pulse.start < pulse.end
    free_from = pulse.end

    index = pulse.nudge.pendulum
    expect rig.position_mm(index, pulse.end, settings).abs() <= settings.reach_mm
    expect plain[index].feel(pulse) <= settings.reach_mm + settings.swing_mm / 1000.0
  }

  for edit ball in plain { ball.coast_to(end) }
  plain
}

fn Rig.position_mm(self, index: Size, time: Nanos, settings: Settings) -> F64 {
  settings.swing_mm * fixed.to_float(@stations[index].ball.position_at(time))
}

test "under the same pulses, Newton's balls are where the simulated ones are" {
  var rig = Rig(samples.classic(), samples.settings)
  for index, plain in audit(edit rig, samples.classic(), samples.settings, 13 * second) {
    expect (plain.position_mm - rig.position_mm(index, 13 * second, samples.settings)).abs() < 0.1
  }
}

test "under the same pulses, Newton's balls are back in line after a repeat" {
  var rig = Rig(samples.classic(), samples.settings)
  for plain in audit(edit rig, samples.classic(), samples.settings, minute) {
    expect (plain.position_mm - 50.0).abs() < 1.5
  }
}

test "a timing error is how far Newton's ball turns from its beat, even when that's whole swings" {
  var pendulums = samples.classic()
  (pendulums[3].error_mm, pendulums[7].error_mm) = (200.0, -120.0)
  var rig = Rig(pendulums, samples.settings)
  plain = audit(edit rig, pendulums, samples.settings, 9 * second)
  for index, station in rig.stations {
    var errors = List<F64>()
    for earlier, time in plain[index].turns {
      errors.push(time - F64(earlier + 1) * 30.0 / F64(pendulums[index].swings))
    }

    // The last turn isn't measured until the ball is back over its sensor.
    measured = errors[..station.controller.beat.turns]
    expect errors.size - measured.size <= 1
    worst = measured.map(error => error.abs()).max() else panic("it has turned")
    expect (fixed.to_seconds(station.drift.worst) - worst).abs() < 0.0003
    expect (fixed.to_seconds(station.controller.lateness) - measured[measured.size - 1]).abs()
      < 0.0003
  }

  expect rig.stations[3].controller.lateness > second
    and rig.stations[7].controller.lateness < -second
}

test "the classic wave keeps its pattern and its width" {
  var rig = Rig(samples.classic(), samples.settings)
  rig.run_until(10 * minute)
  for station in rig.stations {
    expect station.drift.worst < 10 * ms and station.controller.lateness.abs() < ms
    expect (fixed.to_float(station.ball.amplitude) - 1.0).abs() < 0.02
  }
}

test "without magnets, every pendulum strays and then stalls" {
  var rig = Rig(samples.classic(), Settings { ..samples.settings, strength_percent: 0.0 })
  rig.run_until(4 * minute)
  for station in rig.stations {
    expect station.powered == 0 and station.stalled_at is not none
    expect station.drift.strayed_at is not none
  }
}

test "a hopeless pendulum wins every contest, and strays without taking the others along" {
  var pendulums = samples.classic(), wins = 0
  pendulums[7].error_mm = each(-18.0, -9.0, 9.0, 15.0)
  var rig = Rig(pendulums, samples.settings)
  rig.run_until(10 * second)
  while rig.agenda.first().time <= 3 * minute {
    booked = copy rig.supply.booked
    pulse = rig.step() else continue
    rivals = booked.filter(nudge => nudge.start < pulse.end and pulse.start < nudge.end)
    if rivals.size > 1 and rivals.any(nudge => nudge.pendulum == 7) {
      expect pulse.nudge.pendulum == 7
      wins += 1
    }
  }

  expect wins > 20
  for index, station in rig.stations {
    expect (station.drift.strayed_at is not none) == (index == 7) and station.stalled_at is none
  }
}

test "twins, which always want the supply at the same time, take turns" {
  twin = samples.classic()[0]
  var rig = Rig([twin, twin], samples.settings)
  rig.run_until(10 * minute)
  expect rig.stations.all(station => station.drift.worst < 10 * ms and station.stalled_at is none)
}

test "pausing changes nothing" {
  var paused = Rig(samples.classic(), samples.settings), straight = copy paused
  for time in 0..=10 * second by ms { paused.run_until(time) }
  straight.run_until(10 * second)
  expect paused == straight
}

test "in any sculpture, a magnet is on only while its ball is within reach" (sketch: Sketch) {
  (pendulums, settings) = (sketch.pendulums(), sketch.settings())
  shortest = pendulums.map(pendulum => pendulum.real_length_mm()).min() else panic("there's one")
  var rig = Rig(pendulums, settings)
  _ = audit(edit rig, pendulums, settings, fixed.from_seconds(5.0 * settings.period(shortest, 0.0)))
}

test "in any sculpture, no swing grows wild" (sketch: Sketch) {
  var rig = Rig(sketch.pendulums(), sketch.settings())
  for _ in 0..3000 {
    _ = rig.step()
    expect rig.stations.all(station => station.ball.amplitude < 3 * fixed.one / 2)
  }
}

fn Rig.stepped_until(self, time: Nanos) -> Rig {
  var rig = self
  rig.step_until(time)
  rig
}

// Only the order of the booked nudges may differ, which decides nothing.
fn Rig.matches(self, other: Rig) -> Bool {
  @stations == other.stations
    and @supply.now == other.supply.now
    and @supply.booked.sorted_by(nudge => (nudge.pendulum, nudge.start))
      == other.supply.booked.sorted_by(nudge => (nudge.pendulum, nudge.start))
}

// Runs the rig as the command does, and compares it with a copy that went a step at a time.
fn expect_same_as_stepping(edit rig: Rig, time: Nanos) {
  stepped = rig.stepped_until(time)
  rig.run_until(time)
  for index, station in rig.stations { expect station == stepped.stations[index] }
  expect rig.matches(stepped)
}

// How long a sprint from here lasts, if it's asked to last this long.
fn Rig.sprint_length(self, wanted: Nanos) -> Nanos {
  var rig = copy self
  rig.sprint_toward(@agenda.first().time + wanted)
  rig.agenda.first().time - @agenda.first().time
}

test "a graded row sprints through a repeat, to exactly where its steps lead" {
  (count, swings, repeat) = each((15, 51, 60s), (16, 51, 60s), (40, 100, 120s))
  settings = Settings { ..samples.settings, repeat }
  var rig = Rig(samples.graded(count, swings, settings), settings)
  rig.step_until(fixed.from_duration(repeat) - 20 * second)
  expect rig.sprint_length(40 * second) >= 40 * second
  expect_same_as_stepping(edit rig, fixed.from_duration(repeat) + 20 * second)
}

test "sprints change nothing where pendulums tie, stray, get lost or stall" {
  var pendulums = samples.classic(), settings = samples.settings
  match each(0..5) {
    0 => pendulums = List.filled(3, pendulums[0]) + pendulums
    1 => settings.tolerance = 3ms
    2 => pendulums[7].error_mm = -18.0
    3 => settings = Settings { ..settings, friction_percent: 2.0, strength_percent: 0.5 }
    else => settings.reach_mm = 45.0
  }

  var rig = Rig(pendulums, settings)
  for time in [50 * second, 71 * second, 120 * second] { expect_same_as_stepping(edit rig, time) }
}

test "in any sculpture, sprints change nothing" (sketch: Sketch) {
  var rig = Rig(sketch.pendulums(), sketch.settings())
  pace = rig.stations.map(station => station.ball.half_period).min() else panic("there's one")
  expect_same_as_stepping(edit rig, 120 * pace)
}

test "in any graded row, sprints change nothing" (row: samples.GradedRow, pause: u16) {
  var rig = Rig(row.pendulums(), row.settings())
  expect_same_as_stepping(edit rig, Int(pause) * ms)
  expect_same_as_stepping(edit rig, 70 * second)
}

test "a single pendulum is stepped, and two sprint" {
  count = each(1, 2)
  rig = Rig(samples.classic()[..count], samples.settings)
  expect sprint.pays(rig.stations, rig.stations[count - 1].ball.half_period) == (count == 2)
}

test "a row that swamps the supply is left to stepping" {
  settings = Settings { ..samples.settings, repeat: 1h, reach_mm: 15.0, strength_percent: 5.0 }
  var rig = Rig(samples.graded(100, 2000, settings), settings)
  rig.step_until(5 * minute)
  expect rig.stations.all(station => squad.fits_a_lane(station))
  expect rig.sprint_length(20 * second) < 2 * second
  expect_same_as_stepping(edit rig, 6 * minute)
}

test "a spare lane's nudges don't cover the time that stands for no exit" {
  // The spare lane is a copy of the first pendulum, which is in the middle of a nudge.
  var rig = Rig(samples.classic(), samples.settings)
  rig.step_until(10 * second)
  while not rig.supply.booked.any(nudge => nudge.pendulum == 0) { _ = rig.step() }
  nudge = rig.supply.booked.first_where(nudge => nudge.pendulum == 0) else panic("it has one")
  spare = Squad(rig.stations, 0, rig.supply.booked, origin: (nudge.start + nudge.end) / 2)
  expect spare.bookings.inward.start[15] > never_due
}

test "a sprint is refused if what it hands back doesn't add up" {
  var before = Rig(samples.classic(), samples.settings)
  before.step_until(10 * second)
  var after = before.stepped_until(11 * second)
  while after.supply.booked.is_empty() { _ = after.step() }
  expect before.could_sprint_to(after.stations, after.supply)

  var stations = copy after.stations, supply = copy after.supply
  nudge = supply.booked[0]
  match each(0..8) {
    0 => supply = Supply.resume(before.supply.now - 1, [])
    1 => stations[3].powered = before.stations[3].powered - 1
    2 => stations[3].powered += 2 * second
    3 => stations[3].drift.record(0, second)
    4 => stations[3].drift = Drift(20 * ms)
    5 => stations[3].stalled_at = second
    6 => stations[3].controller = before.stations[3].controller
    else => supply = Supply.resume(supply.now, [Nudge { ..nudge, urgency: nudge.urgency + 1 }])
  }

  expect not before.could_sprint_to(stations, supply)
}
