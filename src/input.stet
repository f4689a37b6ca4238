// What the row's file and the events' file share: reading CSV, and the wording of a refusal.
import csv
import ./design { Settings }

pub data Invalid { message: Text }

pub fn refusal(line: Int, reason: Str) -> Invalid { Invalid { message: "line {line}: {reason}" } }

pub fn allowed_lengths(settings: Settings) -> Text {
  "from {settings.shortest_mm()} to {settings.longest_mm()} mm"
}

// Checks the names in the header, and then converts each row. Both functions are told their line.
pub fn read_rows<Row: csv.Csv + Owned, T: Owned>(
  text: Str,
  optional_columns: [Str],
  check_columns: fn([Text], Int) fails Invalid,
  convert: fn(Row, Int) -> T fails Invalid,
) -> List<T> {
  {
    var reader = csv.named_reader(text, ','), items = List<T>()
    reader.rename_columns(name => name.trim())
    check_columns(reader.names, reader.line)
    options = csv.RecordOptions { allow_missing: optional_columns, trim_cells: true }
    while reader.next() {
      items.push(convert(reader.decode<Row>(options), reader.line))
    }

    items
  } catch e {
    fail match e {
      Invalid(invalid) => invalid
      csv.ParseError(reason) => Invalid { message: "{reason}" }
      csv.RecordError(reason) => Invalid { message: "{reason}" }
    }
  }
}
