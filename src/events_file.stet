// Reads the CSV file of --events, which has a row for each event.
import csv
import time
import ./design { Pendulum, Settings, Span }
import ./events { Event, What }
import ./input { allowed_lengths, refusal }
import ./stretches

data Row { at: Text, what: Text, pendulum: Text, amount: Text }

Row is csv.Csv

fn check_columns(names: [Text], line: Int) {
  if names.sorted() != csv.column_names<Row>().sorted() {
    fail refusal(line, "the columns must be at, what, pendulum and amount")
  }
}

fn Row.length(self, line: Int) -> Span {
  problem = refusal(line, "a {@what} must last a time above 0s, and at most a year")
  Span.of(time.parse_duration(@amount) else fail problem) else fail problem
}

fn Row.position(self, line: Int, count: Size) -> Size? {
  if @pendulum == "all" { return none }
  if @pendulum.to_int() is some(number) and 1 <= number <= count { return number - 1 }
  fail refusal(line, "the pendulum must be all, or a number from 1 to {count}")
}

fn Row.to_event(self, line: Int, count: Size) -> Event {
  at = time.parse_duration(@at) else fail refusal(line, "at must be a time, such as 90s")
  if at < 0s { fail refusal(line, "at must be 0s or later") }
  what: What = match @what {
    "stretch" => :stretch(@amount.to_float() else fail refusal(line, "a stretch must be a number"))
    "hold" => :hold(@length(line))
    "cut" => :cut(@length(line))
    else => fail refusal(line, "the event must be stretch, hold or cut")
  }

  Event { line, at, pendulum: @position(line, count), what }
}

fn check_stretches(events: [Event], pendulums: [Pendulum], settings: Settings) {
  overstretch = stretches.first_overstretch(events, pendulums, settings) else return
  rule = "string {overstretch.pendulum + 1} must stay"
  fail refusal(overstretch.culprit.line, match overstretch.limit {
    :allowed_lengths => "at this --swing, {rule} {allowed_lengths(settings)}"
    :half_to_twice => "{rule} from half to twice its real length at release"
  })
}

// A byte that isn't UTF-8 spoils its cell, so it's refused along with its line.
pub fn parse(bytes: [u8], pendulums: [Pendulum], settings: Settings) -> List<Event> {
  events = input.read_rows<Row, Event>(
    bytes.utf8_lossy(),
    optional_columns: [],
    check_columns: (names, line) => check_columns(names, line),
    convert: (row, line) => row.to_event(line, pendulums.size),
  )

  check_stretches(events, pendulums, settings)
  events
}
