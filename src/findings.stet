// What a run has shown of each pendulum: whether it failed, whether it's back, and how to adjust
// its string. The report puts these in words.
import ./design { Pendulum, Settings }
import ./fixed { Nanos }
import ./station { Station }

// What can be said of a pendulum that was out, as the run ends.
pub type Comeback =
  | not_back
  | too_soon  // It's within tolerance, but may only be passing its beat.
  | back_since(Nanos)

pub data TimeOut { total: Nanos, comeback: Comeback }

pub data Finding {
  strayed_at: Nanos?,
  stalled_at: Nanos?,
  is_timed: Bool,
  is_still_held: Bool,
  // This is none in a calm run, and for a pendulum that hasn't strayed, stalled or been left held.
  time_out: TimeOut?,
}

const swings_to_be_back = 10

// Whether this time is as long as ten of the pendulum's swings, each the repeat over its count.
spec fn lasts_ten_swings(time: Int, station: Station) -> Bool {
  beat = station.controller.beat
  time * beat.turns_per_repeat >= 10 * 2 * beat.repeat
}

// Judges a pendulum as a run of this length ends.
pub fn Finding.new(station: Station, run: Nanos) -> Finding {
  claim (result.time_out?.comeback is some(:too_soon | :back_since(_)))
    == (station.spells?.standing is some(:back(_))
      and station.stalled_at is none
      and not station.ball.is_still_held(run))
  claim if result.time_out?.comeback is some(:back_since(since)) {
    station.spells?.standing is some(:back(time)) and time == since
  }

  claim if result.time_out?.comeback is some(:back_since(since)) {
    lasts_ten_swings(run - since, station)
  }

  claim if result.time_out?.comeback is some(:too_soon) {
    station.spells?.standing is some(:back(since)) and not lasts_ten_swings(run - since, station)
  }

  (stalled_at, is_still_held) = (station.stalled_at, station.ball.is_still_held(run))
  Finding {
    strayed_at: station.drift.strayed_at,
    stalled_at,
    is_timed: station.is_timed(),
    is_still_held,
    time_out: time_out(station, run, is_swinging: stalled_at is none and not is_still_held),
  }
}

// A ball that isn't swinging is out, whatever its last measurement was.
fn time_out(station: Station, run: Nanos, is_swinging: Bool) -> TimeOut? {
  spells = try station.spells
  match spells.standing {
    :steady if is_swinging => none
    :back(since) if is_swinging => {
      beat = station.controller.beat
      swings_since = fixed.share(run - since, beat.turns_per_repeat, 2 * beat.repeat)
      TimeOut {
        total: spells.finished,
        comeback: if swings_since < swings_to_be_back { :too_soon } else { :back_since(since) },
      }
    }
    else => TimeOut { total: spells.total_if_still_out(run), comeback: :not_back }
  }
}

// One that was never timed may be far off its beat without having reached its sensor to show it.
fn Finding.is_failure(self) -> Bool {
  @strayed_at is not none or @stalled_at is not none or not @is_timed or @is_still_held
}

// The positions in the row of the pendulums that have to be named.
pub fn failures(stations: [Station], run: Nanos) -> List<Size> {
  claim every index, station in stations {
    result.has(index)
      == (station.drift.worst > station.drift.tolerance
        or station.stalled_at is not none
        or not station.is_timed()
        or station.ball.is_still_held(run))
  }

  var indexes = List<Size>()
  for index, station in stations {
    if Finding(station, run).is_failure() { indexes.push(index) }
  }

  indexes
}

// How much longer the string should be, going only by what the controller measured.
pub fn adjustment_mm(pendulum: Pendulum, station: Station, settings: Settings) -> F64? {
  ideal_mm = settings.length_for(settings.target_period(pendulum.swings), settings.swing_mm)
  ideal_mm - try station.controller.learned_length_mm()
}
