// Reads the sculptor's CSV file, which has a row for each pendulum.
import csv
import ./design { Pendulum, Settings }
import ./input { Invalid, allowed_lengths, refusal }

data Row { length_mm: F64, error_mm: F64, swings: Int? }

Row is csv.Csv

// This refuses only a column that's unknown. One that's missing is refused at the first row.
fn check_columns(names: [Text]) {
  for name in names {
    if not csv.column_names<Row>().has(name) {
      fail Invalid { message: "the columns must be length_mm, error_mm and, if you like, swings" }
    }
  }
}

fn Row.to_pendulum(self, line: Int, settings: Settings) -> Pendulum {
  if not [@length_mm, @length_mm + @error_mm].all(mm => settings.allows_length(mm)) {
    rule = "a string must be {allowed_lengths(settings)}, with or without its error"
    fail refusal(line, "at this --swing, {rule}")
  }

  swings = @swings else settings.intended_swings(@length_mm)
  if not settings.allows_swings(swings) {
    lengths = allowed_lengths(settings)
    fail refusal(line, "no string {lengths} swings {swings} times in {settings.repeat}")
  }

  Pendulum { length_mm: @length_mm, error_mm: @error_mm, swings }
}

pub fn parse(bytes: [u8], settings: Settings) -> List<Pendulum> {
  claim if succeeds { result.size >= 1 }

  text = bytes.utf8() else fail Invalid { message: "the file isn't UTF-8" }
  pendulums = input.read_rows<Row, Pendulum>(
    text,
    optional_columns: ["swings"],
    check_columns: (names, _) => check_columns(names),
    convert: (row, line) => row.to_pendulum(line, settings),
  )

  if pendulums.is_empty() { fail Invalid { message: "there are no pendulums" } }
  pendulums
}
