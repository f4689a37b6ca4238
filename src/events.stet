// What happens to the row in the gallery, and the CSV file that says so.
import csv
import time
import ./cuts { Cut, Cuts }
import ./design { Pendulum, Settings, Span }
import ./fixed
import ./input { Invalid, allowed_lengths, refusal }
import ./stretches
import ./upsets { Upset, Upsets }

pub type What =
  | stretch(F64)  // By this percentage of the string's real length at release.
  | hold(Span)
  | cut(Span)

pub data Event {
  line: Int,
  at: Duration,
  pendulum: Size?,  // Its position in the row, or none for all of them.
  what: What,
}

pub fn Event.befalls(self, index: Size) -> Bool { @pendulum is none or @pendulum == index }

// A later one is checked like any other, but its time may not fit in a Nanos.
fn Event.can_happen(self) -> Bool { @at <= design.longest_span }

pub fn Event.growth_percent(self) -> F64 {
  if @what is :stretch(percent) { percent } else { 0.0 }
}

// Whether this event takes that magnet's power at this time, in a run that's long enough.
spec fn Event.cuts_off(self, index: Int, time: Int) -> Bool {
  @what is :cut(length)
    and (@pendulum is none or @pendulum == index)
    and @at <= 8760h
    and 1000 * @at.micros() <= time < 1000 * (@at.micros() + length.micros())
}

pub spec fn is_cut_off(events: [Event], index: Int, time: Int) -> Bool {
  any event in events { event.cuts_off(index, time) }
}

pub fn cuts_of(events: [Event], index: Size) -> Cuts {
  claim every time: Int { result.cover(time) == is_cut_off(events, index, time) }

  var own = List<Cut>()
  for done, event in events {
    invariant every time: Int {
      cuts.is_in_any(own, time) == is_cut_off(events[..done], index, time)
    }

    if event.befalls(index) and event.can_happen() and event.what is :cut(length) {
      start = fixed.from_duration(event.at)
      own.push(Cut { start, end: start + fixed.from_duration(length) })
    }
  }

  Cuts(own)
}

pub fn upsets_of(events: [Event], index: Size, pendulum: Pendulum) -> Upsets {
  changes =
    stretches.changes_of(events, index, pendulum).filter(change => change.event.can_happen())
  Upsets(changes.map(change => Upset {
    at: fixed.from_duration(change.event.at),
    hold: if change.event.what is :hold(length) { fixed.from_duration(length) } else { 0 },
    length_mm: change.length_mm,
  }))
}

fn check_stretches(events: [Event], pendulums: [Pendulum], settings: Settings) {
  overstretch = stretches.first_overstretch(events, pendulums, settings) else return
  rule = "string {overstretch.pendulum + 1} must stay"
  fail refusal(overstretch.culprit.line, match overstretch.limit {
    :allowed_lengths => "at this --swing, {rule} {allowed_lengths(settings)}"
    :half_to_twice => "{rule} from half to twice its real length at release"
  })
}

data Row { at: Text, what: Text, pendulum: Text, amount: Text }

Row is csv.Csv

fn Row.length(self, line: Int) -> Span {
  problem = refusal(line, "a {@what} must last a time above 0s, and at most a year")
  Span.of(time.parse_duration(@amount) else fail problem) else fail problem
}

fn Row.position(self, line: Int, count: Size) -> Size? {
  if @pendulum == "all" { return none }
  if @pendulum.to_int() is some(number) and 1 <= number <= count { return number - 1 }
  fail refusal(line, "the pendulum must be all, or a number from 1 to {count}")
}

fn Row.to_event(self, line: Int, count: Size) -> Event {
  at = time.parse_duration(@at) else fail refusal(line, "at must be a time, such as 90s")
  if at < 0s { fail refusal(line, "at must be 0s or later") }
  what: What = match @what {
    "stretch" => :stretch(@amount.to_float() else fail refusal(line, "a stretch must be a number"))
    "hold" => :hold(@length(line))
    "cut" => :cut(@length(line))
    else => fail refusal(line, "the event must be stretch, hold or cut")
  }

  Event { line, at, pendulum: @position(line, count), what }
}

fn check_columns(names: [Text], line: Int) {
  if names.sorted() != csv.column_names<Row>().sorted() {
    fail refusal(line, "the columns must be at, what, pendulum and amount")
  }
}

// A byte that isn't UTF-8 spoils its cell, so it's refused along with its line.
pub fn parse(bytes: [u8], pendulums: [Pendulum], settings: Settings) -> List<Event> {
  events = input.read_rows<Row, Event>(
    bytes.utf8_lossy(),
    optional_columns: [],
    check_columns: (names, line) => check_columns(names, line),
    convert: (row, line) => row.to_event(line, pendulums.size),
  )

  check_stretches(events, pendulums, settings)
  events
}
