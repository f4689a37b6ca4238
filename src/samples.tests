// Inputs that several modules' tests share.
import ./design { Pendulum, Settings }
import ./events { Event, What }
import ./fixed { Nanos }

// Times as the simulation counts them.
pub const ms: Nanos = 1_000_000
pub const second: Nanos = 1000 * ms
pub const minute: Nanos = 60 * second

// The command's defaults.
pub const settings = Settings {
  repeat: 60s,
  tolerance: 20ms,
  swing_mm: 50.0,
  reach_mm: 25.0,
  friction_percent: 0.5,
  strength_percent: 15.0,
}

pub const disturbed = Settings { ..settings, mode: :disturbed }
pub const recovering = Settings { ..settings, mode: :recovering }

pub fn event(at: Duration, pendulum: Size?, what: What) -> Event {
  Event { line: 0, at, pendulum, what }
}

// The classic wave: fifteen pendulums that swing 51 to 65 times a minute, each a little off.
pub fn classic() -> List<Pendulum> {
  errors = [0.8, -1.1, 0.3, 1.6, -0.4, -1.9, 0.9, 0.0, -0.7, 1.2, -1.4, 0.5, -0.2, 1.0, -0.9]
  List.filled_by(15, i => Pendulum {
    length_mm: 894_259.0 / F64((51 + i) * (51 + i)),
    error_mm: errors[i],
    swings: 51 + i,
  })
}

// A row whose first pendulum swings this often in a repeat, with errors of up to 1 mm.
pub fn graded(count: Size, swings: Int, shared: Settings) -> List<Pendulum> {
  List.filled_by(count, i => Pendulum {
    length_mm: 248.405 * shared.target_period(swings + i).powi(2),
    error_mm: F64(i * 8 % 21 - 10) / 10.0,
    swings: swings + i,
  })
}

// A place in a range, from its low end to its high end.
pub type Notch = Int where 0 <= it <= 12

fn between(low: F64, high: F64, notch: Notch) -> F64 {
  (low * (high / low).pow(F64(notch) / 12.0)).clamp(low, high)
}

// A sculpture from anywhere in the ranges that the command accepts.
pub data Sketch {
  swing: Notch,
  reach: Notch,
  friction: Notch,
  strength: Notch,
  first: SketchedPendulum,
  others: List<SketchedPendulum>,
} where others.size <= 5

// Each of these is a length. `tuned` is the one that would keep the count of swings.
pub data SketchedPendulum { designed: Notch, real: Notch?, tuned: Notch? }

pub fn Sketch.settings(self, mode: design.Mode = :calm) -> Settings {
  swing_mm = between(1.01, 25_000.0, @swing)
  Settings {
    repeat: 1h,
    tolerance: 20ms,
    swing_mm,
    reach_mm: between(1.0, swing_mm - 0.001, @reach),
    friction_percent: if @friction == 0 { 0.0 } else { between(0.01, 5.0, @friction) },
    strength_percent: if @strength == 0 { 0.0 } else { between(0.01, 100.0, @strength) },
    mode,
  }
}

pub fn Sketch.pendulums(self) -> List<Pendulum> {
  shared = @settings()
  (low, high) = (shared.shortest_mm(), shared.longest_mm())
  var rows = List<Pendulum>()
  for index in 0..=@others.size {
    row = if index == 0 { @first } else { @others[index - 1] }
    length_mm = between(low, high, row.designed)
    rows.push(Pendulum {
      length_mm,
      error_mm: between(low, high, row.real else row.designed) - length_mm,
      swings: shared.intended_swings(between(low, high, row.tuned else row.designed)),
    })
  }

  rows
}

// An event for a sketch. Its time and length go by the first pendulum's period at release.
pub data SketchedEvent { at: Int where 0 <= it <= 40, what: SketchedWhat }

// A stretch takes the first string to this place in the range of lengths that it may have.
pub type SketchedWhat = stretch(Notch) | hold(Notch) | cut(Notch)

// The string gets at most `factor` times longer or shorter than it was released.
pub fn Sketch.events(self, sketched: [SketchedEvent], factor: F64 = 2.0) -> List<Event> {
  (shared, released_mm) = (@settings(), @pendulums()[0].real_length_mm())
  low = max(shared.shortest_mm(), released_mm / factor)
  high = min(shared.longest_mm(), released_mm * factor)
  period = Duration.from_ms(fixed.from_seconds(shared.period(released_mm, 0.0)) / 1_000_000)
  var length_mm = released_mm, found = List<Event>()
  for SketchedEvent { at, what } in sketched.sorted_by(sketch => sketch.at) {
    found.push(event(period * at / 4, 0, match what {
      :hold(notch) => :hold(period * (1 << notch) / 256)
      :cut(notch) => :cut(period * (1 << notch) / 256)
      :stretch(notch) => {
        before = replace(edit length_mm, between(low, high, notch))
        :stretch(100.0 * (length_mm - before) / released_mm)
      }
    }))
  }

  found
}

// A graded row under settings near the defaults, which it may or may not cope with.
pub data GradedRow {
  count: Int where 1 <= it <= 36,
  swings: Int where 20 <= it <= 50,
  reach: Notch,
  friction: Notch,
  strength: Notch,
  tolerance_ms: Int where 1 <= it <= 30,
}

pub fn GradedRow.settings(self) -> Settings {
  Settings {
    ..settings,
    tolerance: Duration.from_ms(@tolerance_ms),
    reach_mm: between(10.0, 48.0, @reach),
    friction_percent: between(0.1, 3.0, @friction),
    strength_percent: between(2.0, 100.0, @strength),
  }
}

pub fn GradedRow.pendulums(self) -> List<Pendulum> { graded(@count, @swings, @settings()) }

// An event in the first 20 seconds of a row of four, where it may well overlap another.
pub data Mishap {
  tenths: Int where 0 <= it <= 200,
  pendulum: Int where 0 <= it <= 4,  // 4 is all of them.
  kind: Int where 0 <= it <= 2,
  amount: Int where 1 <= it <= 60,
}

pub type Mishaps = List<Mishap> where it.size <= 12

pub fn Mishap.event(self) -> Event {
  event(100ms * @tenths, if @pendulum == 4 { none } else { @pendulum }, match @kind {
    0 => :stretch(F64(@amount - 30) / 8.0)
    1 => :hold(50ms * @amount)
    else => :cut(77ms * @amount)
  })
}
