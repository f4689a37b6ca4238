// The command: reads the options and the sculptor's file, and prints the report.
import cli
import io
import system
import ./ball
import ./design { Pendulum, Settings }
import ./events { Event }
import ./events_file
import ./findings
import ./fixed
import ./frames { Schedule }
import ./input { Invalid }
import ./report
import ./rig { Rig }
import ./row_file
import ./sprint

// A magnet acts on a ball only in a step or in a sprint's window, whose claims give the rules.
claim never uses ball.Ball.feel except [Rig.step]
claim never uses ball.Courses.feel except [sprint.Sprint.run_window]

// A whole number of pendulums, 1 or more.
data Count { value: Size }

Count is Shown {
  fn text(self) -> Text { "{@value}" }
}

Count is FromText {
  misfit = "must be a whole number, 1 or more"

  // A number may have any count of digits. One that's beyond any list means the whole row.
  fn read(text: Str) -> Count? {
    digits = text.trim_prefix("+").trim_start_chars("0")
    if digits.is_empty() or not digits.bytes.all(byte => byte.is_digit()) { return none }
    Count { value: min(digits.to_int() else Size.max_items(), Size.max_items()) }
  }
}

// Simulates a pendulum wave that small magnets keep in time. FILE is CSV, with a row for each
// pendulum and the columns length_mm, error_mm and optionally swings.
data Options {
  file: cli.FileOrDash,
  repeat: design.Span,  // how often the pattern should repeat, such as 60s
  run: design.Span = 24h,  // how long to simulate
  tolerance: design.Span = 20ms,  // how far off its beat a pendulum may be
  swing: design.Distance = 50.0,  // how far to the side the balls are released
  friction: design.Friction = 0.5,  // how much of its width a ball loses in each swing
  reach: design.Distance = 25.0,  // how far to the side a magnet reaches
  strength: design.Strength = 15.0,  // a magnet's force against a ball's weight, or 0 for none
  frames: Size = 6,  // how many frames to draw, leading up to the end of the run
  every: design.Span?,  // the time between frames (by default, what half a wave takes to form)
  events: cli.File?,  // CSV of what disturbs the row, with the columns at, what, pendulum, amount
  recover: Bool,  // forgive whole swings, and steer back a ball that's far off its beat
  worst: Count?,  // list only this many pendulums, those with the greatest worst drift
} where reach < swing, "--reach must be less than --swing"

Options is cli.Cli {
  file as "FILE",
  swing as "--swing MM",
  friction as "--friction PERCENT",
  reach as "--reach MM",
  strength as "--strength PERCENT",
  events as "--events FILE",
  worst as "--worst N"
}

table Exit     | code: u8 {
  success      | 0
  pattern_lost | 1
  bad_input    | 2
  output_lost  | 3
}

fn Options.settings(self) -> Settings {
  Settings {
    repeat: @repeat,
    tolerance: @tolerance,
    swing_mm: @swing,
    reach_mm: @reach,
    friction_percent: @friction,
    strength_percent: @strength,
    mode: if @recover { :recovering } else if @events is none { :calm } else { :disturbed },
  }
}

fn Options.read_row(self, settings: Settings) -> List<Pendulum> {
  row_file.parse(io.reader_or_stdin(@file.path()).read_all(), settings)
}

// Forgiving leaves at most half a swing, so a looser tolerance could pass a hopeless ball.
fn check_tolerance(pendulums: [Pendulum], settings: Settings) {
  loosest = settings.shortest_half_swing(pendulums)
  if settings.mode is :recovering and settings.tolerance > loosest {
    reason = "--tolerance must be at most {loosest}, which is half the shortest swing"
    fail Invalid { message: "with --recover, {reason}" }
  }
}

fn Options.read_events(self, pendulums: [Pendulum], settings: Settings) -> List<Event> {
  file = @events else return []
  bytes = io.read(file.path())
  events_file.parse(bytes, pendulums, settings) catch e {
    fail Invalid { message: "--events: {e.message}" }
  }
}

// Only the first fault is reported, so the order here is one that a user sees.
fn Options.read_input(self, settings: Settings) -> (List<Pendulum>, List<Event>) {
  pendulums = @read_row(settings)
  check_tolerance(pendulums, settings)
  events = @read_events(pendulums, settings)
  (pendulums, events)
}

// In a graded row, each ball gains one swing on its neighbor per repeat, so the row gains half a
// wave in this default interval.
fn Options.schedule(self, pendulum_count: Size) -> Schedule {
  half_wave = fixed.from_duration(@repeat).ceil_div(2 * pendulum_count)
  interval = @every.map(span => fixed.from_duration(span)) else half_wave
  Schedule(@frames, interval, fixed.from_duration(@run))
}

fn report_error(exit: Exit, message: Str) -> u8 {
  io.report(exit.code, "pendulum-wave: {system.unquoted_line(message)}")
}

fn main() -> u8 {
  options = cli.read<Options>("pendulum-wave") catch e { return cli.report(e) }
  settings = options.settings()
  (pendulums, events) = options.read_input(settings) catch e {
    return match e {
      Invalid(invalid) => report_error(:bad_input, invalid.message)
      io.Error(reason) => report_error(:bad_input, "{reason}")
    }
  }

  run = fixed.from_duration(options.run)
  var rig = Rig(pendulums, settings, events)
  io.with_stdout(write => {
    frames.film(edit rig, options.schedule(pendulums.size), write)
    rig.run_until(run)
    listed = report.shortlist(rig.stations, options.worst?.value)
    write(report.drift_table(pendulums, rig.stations, listed, settings, run))
    write("\n{report.verdict(rig.stations, listed, settings, run)}")
  }) catch e {
    return report_error(:output_lost, "the output is incomplete: {e}")
  }

  if findings.failures(rig.stations, run).is_empty() {
    Exit.success.code
  } else {
    Exit.pattern_lost.code
  }
}
