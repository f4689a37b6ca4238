// What the sculptor reads after a run: each pendulum's drift and adjustment, and which ones failed.
import unicode
import ./clock { clock }
import ./design { Pendulum, Settings }
import ./fixed { Nanos }
import ./station { Station, time_powered }

// The positions in the row of the pendulums that have to be named. One that was never timed may be
// far off its beat without having reached its sensor to show it.
pub fn failures(stations: [Station], run: Nanos) -> List<Size> {
  claim every index, station in stations {
    result.has(index)
      == (station.drift.worst > station.drift.tolerance
        or station.stalled_at is not none
        or not station.is_timed()
        or station.ball.is_still_held(run))
  }

  var indexes = List<Size>()
  for index, station in stations {
    if station.drift.strayed_at is not none
        or station.stalled_at is not none
        or not station.is_timed()
        or station.ball.is_still_held(run) {
      indexes.push(index)
    }
  }

  indexes
}

// How much longer the string should be, going only by what the controller measured.
fn adjustment_mm(pendulum: Pendulum, station: Station, settings: Settings) -> F64? {
  ideal_mm = settings.length_for(settings.target_period(pendulum.swings), settings.swing_mm)
  ideal_mm - try station.controller.learned_length_mm()
}

fn advice(adjustment_mm: F64?) -> Text {
  change = adjustment_mm else return "not timed"
  amount = change.abs().to_fixed(2)
  if amount == "0.00" { return "leave as it is" }
  "{if change > 0.0 { "lengthen" } else { "shorten" }} {amount} mm"
}

// A drift as it's printed, in tenths of a millisecond.
fn tenths(time: Nanos) -> Int {
  (F64(time) / 1e6 * 10.0).round().to_int() else panic("it's smaller than the time")
}

fn milliseconds(time: Nanos) -> Text { "{(F64(tenths(time)) / 10.0).to_fixed(1)} ms" }

fn percent(part: Nanos, whole: Nanos) -> Text { "{(100.0 * F64(part) / F64(whole)).to_fixed(1)}%" }

// Whether the first has the greater worst drift as it's printed, or ties and is earlier in the row.
spec fn outranks(stations: [Station], first: Int, second: Int) -> Bool {
  (a, b) = (tenths(stations[first].drift.worst), tenths(stations[second].drift.worst))
  a > b or (a == b and first < second)
}

// The positions of the pendulums that the table lists, in its order: the whole row, or just the
// worst few.
pub fn shortlist(stations: [Station], worst: Size?) -> List<Size> {
  claim result.size == min(worst else stations.size, stations.size)
  claim every index in result { index < stations.size }
  claim every place, index in result {
    if worst is none {
      index == place
    } else {
      every later in place + 1..result.size { outranks(stations, index, result[later]) }
    }
  }

  // None that's left out has a greater worst drift than one that's listed.
  claim every left_out in 0..stations.size {
    result.has(left_out) or every index in result { outranks(stations, index, left_out) }
  }

  row: List<Size> = List.filled_by(stations.size, index => index)
  count = worst else return row
  ranked = row.sorted_by(index => (-tenths(stations[index].drift.worst), index))
  copy ranked.first_items(count)
}

pub fn drift_table(
  pendulums: [Pendulum],
  stations: [Station],
  listed: [Size],
  settings: Settings,
  run: Nanos,
) -> Text {
  require pendulums.size == stations.size

  var rows: List<List<Text>> = [
    ["#", "length", "swings", "worst drift", "last drift", "magnet on", "string"],
  ]
  for index in listed {
    (pendulum, station) = (pendulums[index], stations[index])
    rows.push([
      "{index + 1}",
      "{pendulum.length_mm.to_fixed(1)} mm",
      "{pendulum.swings}",
      milliseconds(station.drift.worst),
      if station.stalled_at is none {
        milliseconds(station.controller.measured_error())
      } else {
        "stalled"
      },
      percent(station.powered, run),
      advice(adjustment_mm(pendulum, station, settings)),
    ])
  }

  unicode.format_table(rows, [:right, :right, :right, :right, :right, :right])
}

fn what_went_wrong(station: Station, run: Nanos) -> Text {
  var troubles = List<Text>()
  if station.drift.strayed_at is some(time) {
    troubles.push("drifted beyond tolerance at {clock(time)}")
  }

  if station.stalled_at is some(time) { troubles.push("stalled at {clock(time)}") }
  if not station.is_timed() { troubles.push("swung too few times to be timed") }
  if station.ball.is_still_held(run) { troubles.push("was still held") }
  troubles.join(", and ")
}

const swings_to_be_back = 10

// Whether this time is as long as ten of the pendulum's swings, each the repeat over its count.
spec fn lasts_ten_swings(time: Int, station: Station) -> Bool {
  beat = station.controller.beat
  time * beat.turns_per_repeat >= 10 * 2 * beat.repeat
}

// What can be said of a pendulum that drifted, as the run ends.
type Outcome =
  | not_back
  | too_soon  // It's within tolerance, but may only be passing its beat.
  | back_since(Nanos)

fn outcome(station: Station, run: Nanos) -> Outcome {
  claim (result is not :not_back)
    == (station.spells?.standing is some(:back(_))
      and station.stalled_at is none
      and not station.ball.is_still_held(run))
  claim if result is :back_since(since) {
    station.spells?.standing is some(:back(time)) and time == since
  }

  claim if result is :back_since(since) { lasts_ten_swings(run - since, station) }
  claim if result is :too_soon {
    station.spells?.standing is some(:back(since)) and not lasts_ten_swings(run - since, station)
  }

  if station.stalled_at is not none or station.ball.is_still_held(run) { return :not_back }
  some(:back(since)) = station.spells?.standing else return :not_back
  beat = station.controller.beat
  swings_since = fixed.share(run - since, beat.turns_per_repeat, 2 * beat.repeat)
  if swings_since < swings_to_be_back { :too_soon } else { :back_since(since) }
}

// This is none in a calm run, and for a pendulum whose only trouble is that it wasn't timed.
fn time_out(station: Station, run: Nanos) -> Text? {
  spells = try station.spells
  if spells.standing is :steady
      and station.stalled_at is none
      and not station.ball.is_still_held(run) {
    return none
  }

  ending = outcome(station, run)
  words = match ending {
    :not_back => "isn't back"
    :too_soon => "it's too soon to say if it's back"
    :back_since(since) => "has been back since {clock(since)}"
  }

  "was out for {clock(spells.total(run, is_over: ending is not :not_back))} in all, and {words}"
}

// The line that names a pendulum that failed, and any about its time out.
fn lines_about(index: Size, station: Station, run: Nanos) -> Text {
  claim result.starts_with("Pendulum {index + 1} ")

  first = "Pendulum {index + 1} {what_went_wrong(station, run)}.\n"
  words = time_out(station, run) else return first
  first + "Pendulum {index + 1} {words}.\n"
}

// The listed pendulums' lines come first, and then the others' in the row's order.
pub fn verdict(stations: [Station], listed: [Size], settings: Settings, run: Nanos) -> Text {
  // Whichever are listed, every pendulum that failed is named.
  claim every index in failures(stations, run) { result.contains("Pendulum {index + 1} ") }

  var text = ""
  failed = failures(stations, run)
  (failed_set, listed_set) = (Set.of(failed), Set.of(listed))
  named = listed.filter(index => failed_set.has(index))
    + failed.filter(index => not listed_set.has(index))
  for done, index in named {
    invariant every earlier in named[..done] { text.contains("Pendulum {earlier + 1} ") }

    text.add(lines_about(index, stations[index], run))
  }

  kept = "{(stations.size - failed.size).with_commas()} of {stations.size.with_noun("pendulum")}"
  busy = percent(time_powered(stations), run)
  text.add("{kept} stayed within {settings.tolerance} for {clock(run)}.\n")
  text + "The supply was on for {busy} of that time.\n"
}
