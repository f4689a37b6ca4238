// What the sculptor reads after a run: each pendulum's drift and adjustment, and which ones failed.
import unicode
import ./clock { clock }
import ./design { Pendulum, Settings }
import ./findings { Finding, TimeOut, adjustment_mm, failures }
import ./fixed { Nanos }
import ./station { Station, time_powered }

fn advice(adjustment_mm: F64?) -> Text {
  change = adjustment_mm else return "not timed"
  amount = change.abs().to_fixed(2)
  if amount == "0.00" { return "leave as it is" }
  "{if change > 0.0 { "lengthen" } else { "shorten" }} {amount} mm"
}

// A drift as it's printed, in tenths of a millisecond.
fn tenths(time: Nanos) -> Int {
  (F64(time) / 1e6 * 10.0).round().to_int() else panic("it's smaller than the time")
}

fn milliseconds(time: Nanos) -> Text { "{(F64(tenths(time)) / 10.0).to_fixed(1)} ms" }

fn percent(part: Nanos, whole: Nanos) -> Text { "{(100.0 * F64(part) / F64(whole)).to_fixed(1)}%" }

// Whether the first has the greater worst drift as it's printed, or ties and is earlier in the row.
spec fn outranks(stations: [Station], first: Int, second: Int) -> Bool {
  (a, b) = (tenths(stations[first].drift.worst), tenths(stations[second].drift.worst))
  a > b or (a == b and first < second)
}

// The positions of the pendulums that the table lists, in its order: the whole row, or just the
// worst few.
pub fn shortlist(stations: [Station], worst: Size?) -> List<Size> {
  claim result.size == min(worst else stations.size, stations.size)
  claim every index in result { index < stations.size }
  claim every place, index in result {
    if worst is none {
      index == place
    } else {
      every later in place + 1..result.size { outranks(stations, index, result[later]) }
    }
  }

  // None that's left out has a greater worst drift than one that's listed.
  claim every left_out in 0..stations.size {
    result.has(left_out) or every index in result { outranks(stations, index, left_out) }
  }

  row: List<Size> = List.filled_by(stations.size, index => index)
  count = worst else return row
  ranked = row.sorted_by(index => (-tenths(stations[index].drift.worst), index))
  copy ranked.first_items(count)
}

pub fn drift_table(
  pendulums: [Pendulum],
  stations: [Station],
  listed: [Size],
  settings: Settings,
  run: Nanos,
) -> Text {
  require pendulums.size == stations.size

  var rows: List<List<Text>> = [
    ["#", "length", "swings", "worst drift", "last drift", "magnet on", "string"],
  ]
  for index in listed {
    (pendulum, station) = (pendulums[index], stations[index])
    rows.push([
      "{index + 1}",
      "{pendulum.length_mm.to_fixed(1)} mm",
      "{pendulum.swings}",
      milliseconds(station.drift.worst),
      if station.stalled_at is none {
        milliseconds(station.controller.measured_error())
      } else {
        "stalled"
      },
      percent(station.powered, run),
      advice(adjustment_mm(pendulum, station, settings)),
    ])
  }

  unicode.format_table(rows, [:right, :right, :right, :right, :right, :right])
}

fn what_went_wrong(finding: Finding) -> Text {
  var troubles = List<Text>()
  if finding.strayed_at is some(time) { troubles.push("drifted beyond tolerance at {clock(time)}") }
  if finding.stalled_at is some(time) { troubles.push("stalled at {clock(time)}") }
  if not finding.is_timed { troubles.push("swung too few times to be timed") }
  if finding.is_still_held { troubles.push("was still held") }
  troubles.join(", and ")
}

fn how_long_out(time_out: TimeOut) -> Text {
  ending = match time_out.comeback {
    :not_back => "isn't back"
    :too_soon => "it's too soon to say if it's back"
    :back_since(since) => "has been back since {clock(since)}"
  }

  "was out for {clock(time_out.total)} in all, and {ending}"
}

// The line that names a pendulum that failed, and any about its time out.
fn lines_about(index: Size, finding: Finding) -> Text {
  claim result.starts_with("Pendulum {index + 1} ")

  first = "Pendulum {index + 1} {what_went_wrong(finding)}.\n"
  time_out = finding.time_out else return first
  first + "Pendulum {index + 1} {how_long_out(time_out)}.\n"
}

// The listed pendulums' lines come first, and then the others' in the row's order.
pub fn verdict(stations: [Station], listed: [Size], settings: Settings, run: Nanos) -> Text {
  // Whichever are listed, every pendulum that failed is named.
  claim every index in failures(stations, run) { result.contains("Pendulum {index + 1} ") }

  var text = ""
  failed = failures(stations, run)
  (failed_set, listed_set) = (Set.of(failed), Set.of(listed))
  named = listed.filter(index => failed_set.has(index))
    + failed.filter(index => not listed_set.has(index))
  for done, index in named {
    invariant every earlier in named[..done] { text.contains("Pendulum {earlier + 1} ") }

    text.add(lines_about(index, Finding(stations[index], run)))
  }

  kept = "{(stations.size - failed.size).with_commas()} of {stations.size.with_noun("pendulum")}"
  busy = percent(time_powered(stations), run)
  text.add("{kept} stayed within {settings.tolerance} for {clock(run)}.\n")
  text + "The supply was on for {busy} of that time.\n"
}
