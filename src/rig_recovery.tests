// Balls come back with --recover, as far as their magnets can manage.
import ./design { Pendulum, Settings }
import ./events { Event }
import ./fixed { Nanos }
import ./rig { Rig, next_edge, take_step }
import ./samples { minute, ms }
import ./station { Station }

// The classic wave with --recover, at this time.
fn classic_at(events: [Event], time: Nanos) -> Rig {
  var rig = Rig(samples.classic(), samples.recovering, events)
  rig.run_until(time)
  rig
}

fn Station.is_back_by(self, time: Nanos) -> Bool {
  @spells?.standing is some(:back(since)) and since <= time and @stalled_at is none
}

// Whether the first ball comes to stay within 1 ms of its beat for five minutes, by this time.
fn locks_on_by(edit rig: Rig, time: Nanos) -> Bool {
  var last_off = next_edge(rig).time
  while next_edge(rig).time <= time {
    _ = take_step(edit rig)
    now = next_edge(rig).time
    if rig.stations[0].controller.remaining_error.abs() > ms { last_off = now }
    if now - last_off > 5 * minute { return rig.stations[0].stalled_at is none }
  }

  false
}

// A lone ball under a magnet that can easily make up for its friction.
data Soloist {
  swings: Int where 30 <= it <= 60,
  reach_mm: Int where 20 <= it <= 45,
  friction_tenths: Int where 0 <= it <= 10,
  strength: Int where 10 <= it <= 100,
  is_short: Bool,
}

// Its string is too short or too long by this fraction.
fn Soloist.rig(self, flaw: F64, events: [Event]) -> Rig {
  settings = Settings {
    ..samples.recovering,
    reach_mm: F64(@reach_mm),
    friction_percent: F64(@friction_tenths) / 10.0,
    strength_percent: F64(@strength),
  }

  length_mm = settings.length_for(settings.target_period(@swings), settings.swing_mm)
  error_mm = length_mm * if @is_short { -flaw } else { flaw }
  Rig([Pendulum { length_mm, error_mm, swings: @swings }], settings, events)
}

// The greatest flaw that its magnet corrects within a quarter of an hour, when it's left in peace.
fn Soloist.limit(self) -> F64 {
  var kept = 0.0, lost = 0.1
  for _ in 0..12 {
    flaw = (kept + lost) / 2.0
    var rig = @rig(flaw, [])
    if locks_on_by(edit rig, 15 * minute) { kept = flaw } else { lost = flaw }
  }

  kept
}

// Something that leaves the string and the magnet as they were. It begins in the first minute.
data Passing {
  seconds: Int where 0 <= it <= 60,
  lasts_ms: Int where 1 <= it <= 5000,
  percent: PassingGrowth?,  // Of a stretch, or none for a hold.
}

// Four of these at once keep a string from half to twice.
type PassingGrowth = Int where -12 <= it <= 25
type Passings = List<Passing> where it.size <= 4

fn Passing.events(self) -> List<Event> {
  (at, lasts) = (1s * @seconds, 1ms * @lasts_ms)
  percent = @percent else return [samples.event(at, 0, :hold(lasts))]
  [
    samples.event(at, 0, :stretch(F64(percent))),
    samples.event(at + lasts, 0, :stretch(-F64(percent))),
  ]
}

test "a ball that was held is steered back, and no other strays" {
  for index, station in classic_at([samples.event(10m, 7, :hold(1550ms))], 23 * minute).stations {
    expect if index == 7 {
      station.is_back_by(13 * minute)
    } else {
      station.drift.strayed_at is none
    }
  }
}

test "without --recover, a ball that was held is neither forgiven nor steered back" {
  var rig = Rig(samples.classic(), samples.disturbed, [samples.event(10s, 7, :hold(1550ms))])
  rig.run_until(3 * minute)
  expect rig.stations[7].controller.remaining_error > 1550 * ms
    and rig.stations[7].stalled_at is none
}

test "a ball is only kept swinging while its string is too long, and then is steered back" {
  stretches = [samples.event(10m, 7, :stretch(5.0)), samples.event(20m, 7, :stretch(-5.0))]
  var rig = classic_at(stretches, 11 * minute)
  before = rig.stations[7].powered
  rig.run_until(20 * minute)

  // Steering takes 4% of the supply's time, and making up for friction a thirtieth of that.
  expect rig.stations[7].powered - before < 9 * minute / 500
  rig.run_until(33 * minute)
  for index, station in rig.stations {
    expect if index == 7 {
      station.is_back_by(23 * minute)
    } else {
      station.drift.strayed_at is none
    }
  }
}

test "the whole row comes back from a power cut" {
  rig = classic_at([samples.event(10m, none, :cut(1m))], 30 * minute)
  expect rig.stations.all(station => station.is_back_by(20 * minute))
}

test "a ball that its magnet can only just manage isn't given up on" {
  pendulum = Pendulum { length_mm: 265.0, error_mm: each(-5.2, 5.2), swings: 58 }
  hold = samples.event(1m, 0, :hold(each(1300ms, 1800ms)))
  var rig = Rig([pendulum], samples.recovering, [hold])
  rig.run_until(60 * minute)
  expect rig.stations[0].is_back_by(50 * minute)
}

test "once holds and undone stretches are well past, a magnet corrects as much as before" (
  soloist: Soloist,
  passings: Passings,
) {
  limit = soloist.limit()
  expect limit > 0.005
  var rig = soloist.rig(limit, passings.flat_map(passing => passing.events()))
  rig.run_until(2 * minute)

  // With so little to spare, the way back may take hours.
  expect locks_on_by(edit rig, 24 * 60 * minute)
}
