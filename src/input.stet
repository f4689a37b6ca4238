// Reads the sculptor's CSV file, which has a row for each pendulum.
import csv
import ./design { Pendulum, Settings }

pub data Invalid { message: Text }

data Row { length_mm: F64, error_mm: F64, swings: Int? }

Row is csv.Csv

fn check_columns(names: [Text]) {
  for name in names {
    if not csv.column_names<Row>().has(name) {
      fail Invalid { message: "the columns must be length_mm, error_mm and, if you like, swings" }
    }
  }
}

fn to_pendulum(row: Row, line: Int, settings: Settings) -> Pendulum {
  lengths = "from {settings.shortest_mm()} to {settings.longest_mm()} mm"
  if not [row.length_mm, row.length_mm + row.error_mm].all(mm => settings.allows_length(mm)) {
    fail Invalid {
      message: "line {line}: at this --swing, a string must be {lengths}, with or without its error",
    }
  }

  swings = row.swings else settings.intended_swings(row.length_mm)
  if not settings.allows_swings(swings) {
    fail Invalid {
      message: "line {line}: no string {lengths} swings {swings} times in {settings.repeat}",
    }
  }

  Pendulum { length_mm: row.length_mm, error_mm: row.error_mm, swings }
}

fn read_rows(text: Str, settings: Settings) -> List<Pendulum> {
  var reader = csv.named_reader(text, ','), pendulums = List<Pendulum>()
  reader.rename_columns(name => name.trim())
  check_columns(reader.names)
  while reader.next() {
    row = reader.decode<Row>(csv.RecordOptions { allow_missing: ["swings"], trim_cells: true })
    pendulums.push(to_pendulum(row, reader.line, settings))
  }

  pendulums
}

pub fn parse(bytes: [u8], settings: Settings) -> List<Pendulum> {
  claim if succeeds { result.size >= 1 }

  text = bytes.utf8() else fail Invalid { message: "the file isn't UTF-8" }
  pendulums = read_rows(text, settings) catch e {
    fail match e {
      Invalid(invalid) => invalid
      csv.ParseError(reason) => Invalid { message: "{reason}" }
      csv.RecordError(reason) => Invalid { message: "{reason}" }
    }
  }

  if pendulums.is_empty() { fail Invalid { message: "there are no pendulums" } }
  pendulums
}
