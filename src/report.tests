import ./newton
import ./rig { Rig }
import ./samples { second }
import ./spells { Spells }

test advice {
  1.254  => "lengthen 1.25 mm"
  -0.006 => "shorten 0.01 mm"
  -0.004 => "leave as it is"
  none   => "not timed"
}

test milliseconds {
  -1_260_000 => "-1.3 ms"
  -40_000    => "0.0 ms"
  149_999    => "0.1 ms"
  150_000    => "0.2 ms"
  -150_000   => "-0.2 ms"
}

test "a ball that stalls is named, even though it never drifted" {
  settings = Settings { ..samples.settings, tolerance: 1h, strength_percent: 0.0 }
  var rig = Rig(samples.classic()[..1], settings)
  rig.run_until(200 * second)
  expect verdict(rig.stations, [0], settings, 200 * second)
    .starts_with("Pendulum 1 stalled at 0:03:0")
}

test "the advice as it's printed puts Newton's ball on its beat" {
  pendulum = Pendulum { ..samples.classic()[each(0, 14)], error_mm: each(-20.0, 0.0, 3.0) }
  var rig = Rig([pendulum], samples.settings)
  rig.run_until(5 * second)
  words = drift_table([pendulum], rig.stations, [0], samples.settings, 5 * second)
    .words()
    .map(word => "{word}")
  [verb, amount, _] = words.last_items(3) else panic("the advice comes last")
  change = (amount.to_float() else panic("it's a number"))
    * if verb == "lengthen" { 1.0 } else { -1.0 }
  period = newton.period(pendulum.real_length_mm() + change, samples.settings)
  expect (F64(pendulum.swings) * period - 60.0).abs() < 0.001
}

test "in any graded row, the verdict names just those that strayed or stalled" (
  row: samples.GradedRow,
  seconds: u8,
) {
  (settings, run) = (row.settings(), (Int(seconds) + 10) * second)
  var rig = Rig(row.pendulums(), settings)
  rig.run_until(run)
  listed = shortlist(rig.stations, none)
  lines = verdict(rig.stations, listed, settings, run).lines().map(line => "{line}")
  table_rows =
    drift_table(row.pendulums(), rig.stations, listed, settings, run).lines().map(line => "{line}")
  var kept = 0
  for index, station in rig.stations {
    has_strayed = station.drift.worst > 1_000_000 * row.tolerance_ms
    has_stalled = station.ball.stage is :stalled
    named = lines.filter(line => line.starts_with("Pendulum {index + 1} "))
    expect named.size == Int(has_strayed or has_stalled)
    expect named.any(line => line.contains("drifted")) == has_strayed
    expect named.any(line => line.contains("stalled")) == has_stalled
    expect table_rows[index + 1].contains("stalled") == has_stalled
    kept += 1 - named.size
  }

  expect lines[lines.size - 2].starts_with("{kept} of {row.count} ")
}

// An error that's well beyond what the magnet can correct.
data Hopeless { error_mm: Int where 13 <= it <= 60, is_short: Bool }

test "whenever the run ends, a hopeless ball isn't said to be back" (hopeless: Hopeless) {
  error_mm = F64(if hopeless.is_short { -hopeless.error_mm } else { hopeless.error_mm })
  settings = samples.recovering
  var rig = Rig([Pendulum { length_mm: 343.8, error_mm, swings: 51 }], settings)
  for run in second..300 * second by second / 2 {
    rig.run_until(run)
    expect not verdict(rig.stations, [0], settings, run).contains("has been back")
  }
}

test "exactly ten swings are enough to be back, and a nanosecond less isn't" {
  // The second count's ten swings aren't a whole number of nanoseconds.
  (swings, enough) = each((60, 10 * second), (51, 11_764_705_883))
  var station = Rig([Pendulum { ..samples.classic()[0], swings }], samples.disturbed).stations[0]
  var spells = Spells()
  spells.record(second, is_good: false)
  spells.record(2 * second, is_good: true)
  station.spells = spells
  expect Finding(station, 2 * second + enough).time_out.map(out => how_long_out(out))
    == "was out for 0:00:02 in all, and has been back since 0:00:02"
  expect Finding(station, 2 * second + enough - 1).time_out.map(out => how_long_out(out))
    == "was out for 0:00:02 in all, and it's too soon to say if it's back"
}
