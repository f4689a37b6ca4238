import ./cuts { Cuts, cuts_of }
import ./input { Invalid }
import ./row_file
import ./samples
import ./upsets { Upsets, upsets_of }

const header = "at,what,pendulum,amount\n"

fn read_text(text: Str) -> List<Event> { parse(text, samples.classic(), samples.disturbed) }

fn why_refused(text: Str) -> Text {
  _ = read_text(text) catch e { return e.message }
  "accepted"
}

test "the columns may come in any order, and a header alone is fine" {
  expect read_text(header) == []
  expect read_text("what, amount, at, pendulum\r\ncut, 1y, 1m30s, 15\r\n\r\ncut,1us,0s,all") == [
    Event { line: 2, at: 90s, pendulum: 14, what: :cut(8760h) },
    Event { line: 4, at: 0s, pendulum: none, what: :cut(1us) },
  ]
}

test "a bad header is refused" {
  text = each("", "at,what,pendulum\n", "at,what,pendulum,amount,why\n", "1s,cut,1,2s\n")
  expect why_refused(text) == "line 1: the columns must be at, what, pendulum and amount"
}

fn why_row_is_refused(row: Str) -> Text {
  why_refused("{header}0s,cut,1,1s\n{row}\n").strip_prefix("line 3: ") else "another line"
}

test why_row_is_refused {
  "soon,cut,1,1s"        => "at must be a time, such as 90s"
  ",cut,1,1s"            => "at must be a time, such as 90s"
  "-1ns,cut,1,1s"        => "at must be 0s or later"
  "1s,kick,1,1s"         => "the event must be stretch, hold or cut"
  "1s,cut,0,1s"          => "the pendulum must be all, or a number from 1 to 15"
  "9y,cut,16,1s"         => "the pendulum must be all, or a number from 1 to 15"
  "1s,cut,,1s"           => "the pendulum must be all, or a number from 1 to 15"
  "1s,stretch,1,5%"      => "a stretch must be a number"
  "1s,stretch,1,NaN"     => "a stretch must be a number"
  "1s,stretch,1,1e308"   => "at this --swing, string 1 must stay from 100 to 50000 mm"
  "999y,stretch,all,-55" => "string 1 must stay from half to twice its real length at release"
  "999y,stretch,14,-55"  => "at this --swing, string 14 must stay from 100 to 50000 mm"
  "1s,stretch,2,101"     => "string 2 must stay from half to twice its real length at release"
  "1s,hold,1,0s"         => "a hold must last a time above 0s, and at most a year"
  "1s,hold,1,366d"       => "a hold must last a time above 0s, and at most a year"
  "1s,cut,1,0s"          => "a cut must last a time above 0s, and at most a year"
  "1s,cut,1,-1s"         => "a cut must last a time above 0s, and at most a year"
  "1s,cut,1,5"           => "a cut must last a time above 0s, and at most a year"
  "1s,cut,1,8760h1us"    => "a cut must last a time above 0s, and at most a year"
}

test "a malformed row is refused with its line" {
  row = each("1s,cut,1", "1s,cut,1,1s,", "\"1s,cut,1,1s")
  expect why_refused("{header}{row}\n").contains("line 2")
  expect parse(
    concat([header, "1s,cut,1,1s", [255]]),
    samples.classic(),
    samples.disturbed,
  ) fails Invalid { .. }
}

test "an event that no run could reach is accepted, and does nothing" {
  events = read_text("{header}1000y,cut,all,1y\n1000y,hold,all,1y\n")
  expect cuts_of(events, 0) == Cuts([]) and upsets_of(events, 0, samples.classic()[0]) == Upsets([])
}

// The line that's refused, for strings that are really this long.
fn refused_line(lengths_mm: [F64], rows: Str) -> Int? {
  pendulums = lengths_mm.map(mm => Pendulum { length_mm: mm - 9.0, error_mm: 9.0, swings: 50 })
  _ = parse(header + rows.replace(" ", "\n"), pendulums, samples.disturbed) catch e {
    return e.message.trim_prefix("line ").cut(':').0.to_int()
  }

  none
}

// These strings reach the allowed lengths, 100 mm and 50 m, before half or twice their own.
fn bad_line(rows: Str) -> Int? { refused_line([125.0, 40_000.0], rows) }

test bad_line {
  "0s,stretch,1,-20 0s,stretch,2,25"                    => none
  "0s,stretch,1,-20.001"                                => 2
  "0s,stretch,all,25.001"                               => 2
  "3m,stretch,1,15 2m,stretch,all,-10 1m,stretch,1,-15" => 3
  "2m,stretch,1,-60 1m,stretch,1,40"                    => none
  "2m,stretch,1,-90 1m,stretch,2,-90"                   => 3
  "1m,stretch,1,-90 1m,hold,1,1s 1m,stretch,1,90"       => none
  "1m,stretch,1,5 1m,stretch,1,-90 1m,hold,1,1s"        => 3
  "1m,stretch,1,1e9 1m,stretch,1,-5"                    => 2

  // Whichever limit is broken first is the one that counts.
  "2m,stretch,1,-21 1m,stretch,2,-51"                   => 3
  "1m,stretch,1,-21 2m,stretch,2,-51"                   => 2
}

// These reach half or twice their own lengths first.
fn unrealistic_line(rows: Str) -> Int? { refused_line([329.6, 500.0], rows) }

test unrealistic_line {
  "0s,stretch,1,-50 0s,stretch,2,100"                   => none
  "0s,stretch,all,-50 1s,stretch,all,150"               => none
  "0s,stretch,1,-50.000000001"                          => 2
  "999y,stretch,all,100.000000001"                      => 2
  "3m,stretch,1,30 2m,stretch,all,-25 1m,stretch,1,-30" => 3
  "2m,stretch,1,-90 1m,stretch,1,40"                    => none
  "2m,stretch,1,101 1m,stretch,2,101"                   => 3
  "1m,stretch,1,175 1m,hold,1,1s 1m,stretch,1,-75"      => none
  "1m,stretch,1,175 60001ms,stretch,1,-75"              => 2
  "1m,stretch,1,5 1m,stretch,1,-56 1m,hold,1,1s"        => 3
  "1m,stretch,1,106 1m,stretch,1,-5"                    => 2
  "1m,stretch,1,-1e308 1m,stretch,1,-1e308"             => 2
}

// Each amount takes the string to the next of these growths, in hundredths of a percent.
type Growth = Int where -5001 <= it <= 10_001

test "amounts that add up to exactly half or twice are fine, and any more is refused" (
  growths: List<Growth>,
) {
  path = growths.map(growth => Int(growth)) + [each(-5001, -5000, 10_000, 10_001)]
  rows = List.filled_by(path.size, step => {
    "{step}s,stretch,1,{path[step] - if step == 0 { 0 } else { path[step - 1] }}e-2"
  })

  expect unrealistic_line(rows.join(" "))
    == path.find_where(growth => growth < -5000 or growth > 10_000).map(step => step + 2)
}

test "five hundred stretches of -0.1 are exactly half" {
  rows = List.filled_by(501, step => "{step}s,stretch,1,-0.1")
  expect unrealistic_line(rows.join(" ")) == 502
}

// Lengths in thousandths of a millimeter, so that the test's own arithmetic is exact.
type Microns = Int where 0 <= it <= 4_000_000
type SwingMicrons = Int where 1000 <= it <= 200_000
type Hundredths = Int where 0 <= it <= 5000  // Of a percent.

// Whether the two files are accepted, for one string with this real length and these stretches.
fn accepts(designed: Int, real: Int, stretches: Str, swing: Int) -> Bool {
  settings = Settings { ..samples.disturbed, swing_mm: F64(swing) / 1000.0 }
  row = "length_mm,error_mm,swings\n{designed}e-3,{real - designed}e-3,10\n"
  _ = parse(header + stretches, row_file.parse(row, settings), settings) catch _ { return false }
  true
}

test "however a string gets to a limit it's allowed, and 0.001 mm beyond it isn't" (
  swing: SwingMicrons,
  inset: Microns,
  detour: Hundredths,
) {
  (limit, inward) = each((max(10_000, 2 * swing), 1), (50_000_000, -1))
  designed = limit + inward * inset
  expect accepts(designed, limit, "", swing) and not accepts(designed, limit - inward, "", swing)

  // These stretches leave half or twice the string, by way of some other length.
  (real, beyond, percent) = if inward > 0 { (2 * limit, -2, -5000) } else { (limit / 2, 1, 10_000) }
  first = -inward * detour
  stretches = "1s,stretch,1,{first}e-2\n2s,stretch,1,{percent - first}e-2\n"
  expect accepts(designed, real, stretches, swing)
  expect not accepts(designed, real + beyond, stretches, swing)
}
