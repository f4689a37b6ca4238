// What happens to the row in the gallery, and the CSV file that says so.
import csv
import time
import ./cuts { Cut, Cuts }
import ./design { Pendulum, Span }
import ./fixed
import ./input { Invalid }
import ./upsets { Upset, Upsets }

pub type What = hold(Span) | cut(Span)

pub data Event {
  line: Int,
  at: Duration,
  pendulum: Size?,  // Its position in the row, or none for all of them.
  what: What,
}

fn Event.befalls(self, pendulum: Size) -> Bool { @pendulum is none or @pendulum == pendulum }

// A later one is checked like any other, but its time may not fit in a Nanos.
fn Event.can_happen(self) -> Bool { @at <= design.longest_span }

pub fn cuts_of(events: [Event], pendulum: Size) -> Cuts {
  var cuts = List<Cut>()
  for event in events {
    if event.befalls(pendulum) and event.can_happen() and event.what is :cut(length) {
      start = fixed.from_duration(event.at)
      cuts.push(Cut { start, end: start + fixed.from_duration(length) })
    }
  }

  Cuts(cuts)
}

pub fn upsets_of(events: [Event], pendulum: Size) -> Upsets {
  var upsets = List<Upset>()
  for event in events {
    if event.befalls(pendulum) and event.can_happen() and event.what is :hold(length) {
      upsets.push(Upset { at: fixed.from_duration(event.at), hold: fixed.from_duration(length) })
    }
  }

  Upsets(upsets)
}

data Row { at: Text, what: Text, pendulum: Text, amount: Text }

Row is csv.Csv

fn refusal(line: Int, reason: Str) -> Invalid { Invalid { message: "line {line}: {reason}" } }

fn Row.length(self, line: Int) -> Span {
  problem = refusal(line, "a {@what} must last a time above 0s, and at most a year")
  Span.of(time.parse_duration(@amount) else fail problem) else fail problem
}

fn Row.position(self, line: Int, count: Size) -> Size? {
  if @pendulum == "all" { return none }
  if @pendulum.to_int() is some(number) and 1 <= number <= count { return number - 1 }
  fail refusal(line, "the pendulum must be all, or a number from 1 to {count}")
}

fn Row.to_event(self, line: Int, count: Size) -> Event {
  at = time.parse_duration(@at) else fail refusal(line, "at must be a time, such as 90s")
  if at < 0s { fail refusal(line, "at must be 0s or later") }
  what: What = match @what {
    "hold" => :hold(@length(line))
    "cut" => :cut(@length(line))
    else => fail refusal(line, "the event must be hold or cut")
  }

  Event { line, at, pendulum: @position(line, count), what }
}

fn read_rows(text: Str, count: Size) -> List<Event> {
  var reader = csv.named_reader(text, ','), events = List<Event>()
  reader.rename_columns(name => name.trim())
  if reader.names.sorted() != csv.column_names<Row>().sorted() {
    fail refusal(reader.line, "the columns must be at, what, pendulum and amount")
  }

  while reader.next() {
    row = reader.decode<Row>(csv.RecordOptions { trim_cells: true })
    events.push(row.to_event(reader.line, count))
  }

  events
}

// A byte that isn't UTF-8 spoils its cell, so it's refused along with its line.
pub fn parse(bytes: [u8], pendulums: [Pendulum]) -> List<Event> {
  read_rows(bytes.utf8_lossy(), pendulums.size) catch e {
    fail match e {
      Invalid(invalid) => invalid
      csv.ParseError(reason) => Invalid { message: "{reason}" }
      csv.RecordError(reason) => Invalid { message: "{reason}" }
    }
  }
}
