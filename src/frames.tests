import math { tau }
import ./samples { ms, second }

test draw_ball {
  -one, false          => "O          .           "
  0, false             => "           O           "
  one / 3, true        => "           .   @       "
  -one / 3, true       => "       @   .           "
  one + one / 8, false => "           .          O"
}

test "frames end with the run, and none comes before the release" {
  schedule = Schedule(9, interval: 30, end: 100)
  expect List.filled_by(schedule.count, frame => schedule.time_of(frame)) == [10, 40, 70, 100]
}

test "frames show the ideal wave, with at most one magnet on, near the middle" {
  var rig = Rig(samples.classic(), samples.settings), frames_with_power = 0
  for time in 60 * second..120 * second by 37 * ms {
    lines = take_frame(edit rig, time)[1..]
    for index, line in lines {
      column = (line.find('O') else line.find('@') else panic("every line has a ball")) - 11
      ideal = 11.0 * (tau * F64(51 + index) * fixed.to_seconds(time) / 60.0).cos()
      expect (F64(column) - ideal).abs() < 1.0
      if line.has('@') { expect column.abs() <= 5 }
    }

    powered = lines.count(line => line.has('@'))
    expect powered <= 1
    frames_with_power += powered
  }

  expect frames_with_power > 100
}
