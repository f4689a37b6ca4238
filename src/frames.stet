// Pictures of the row from above, with a line for each pendulum, laid side by side like a film.
import ./clock { clock }
import ./fixed { Fixed, Nanos, one }
import ./rig { Rig }

// Three frames and their labels fit in 80 columns.
const frames_per_strip = 3
const columns_per_side = 11
const frame_width = 2 * columns_per_side + 1

// When to take frames: `count` of them, `interval` apart, with the last at `end`.
pub type Schedule { count: Size, interval: Nanos, end: Nanos }

// Leaves out any that would come before the release.
pub fn Schedule.new(wanted: Size, interval: Nanos, end: Nanos) -> Schedule {
  require interval >= 1, end >= 0

  Schedule { count: min(wanted, end / interval + 1), interval, end }
}

fn Schedule.time_of(self, frame: Int) -> Nanos { @end - (@count - 1 - frame) * @interval }

// A ball that has swung wider than it was released is drawn at the frame's edge.
fn draw_ball(position: Fixed, is_powered: Bool) -> Text {
  offset = (position * columns_per_side + one / 2).floor_div(one)
  column = offset.clamp(-columns_per_side, columns_per_side)
  var cells = List.filled(frame_width, u8(' '))
  cells[columns_per_side] = '.'
  cells[columns_per_side + column] = if is_powered { '@' } else { 'O' }
  cells.into_text() else panic("the cells are ASCII")
}

// Runs the rig up to the time, and returns a heading and a line for each ball.
fn take_frame(edit rig: Rig, time: Nanos) -> List<Text> {
  rig.run_until(time)
  powered = rig.supply.winner_at(time)?.pendulum
  var lines: List<Text> = [" {clock(time)}".pad_end(frame_width)]
  for index, station in rig.stations {
    lines.push(draw_ball(station.ball.position_at(time), is_powered: powered == index))
  }

  lines
}

// The left margin of a strip: a blank beside the headings, and then each pendulum's number.
fn labels(count: Size) -> List<Text> {
  width = "{count}".size
  List.filled_by(count + 1, row => {
    number = if row == 0 { "" } else { "{row}" }
    "{number.pad_start(width)} |"
  })
}

// Runs the rig through the schedule, and writes each strip of frames as soon as it's complete.
pub fn film<E>(edit rig: Rig, schedule: Schedule, write: fn([u8]) fails E) {
  for first in 0..schedule.count by frames_per_strip {
    var rows = labels(rig.stations.size)
    for frame in first..min(first + frames_per_strip, schedule.count) {
      for row, line in take_frame(edit rig, schedule.time_of(frame)) { rows[row].add("{line}|") }
    }

    write("{rows.join("\n")}\n\n")
  }
}
