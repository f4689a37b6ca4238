import ./samples

const header = "at,what,pendulum,amount\n"

fn read_text(text: Str) -> List<Event> { parse(text, samples.classic()) }

fn why_refused(text: Str) -> Text {
  _ = read_text(text) catch e { return e.message }
  "accepted"
}

test "the columns may come in any order, and a header alone is fine" {
  expect read_text(header) == []
  expect read_text("what, amount, at, pendulum\r\ncut, 1y, 1m30s, 15\r\n\r\ncut,1us,0s,all") == [
    Event { line: 2, at: 90s, pendulum: 14, what: :cut(8760h) },
    Event { line: 4, at: 0s, pendulum: none, what: :cut(1us) },
  ]
}

test "a bad header is refused" {
  text = each("", "at,what,pendulum\n", "at,what,pendulum,amount,why\n", "1s,cut,1,2s\n")
  expect why_refused(text) == "line 1: the columns must be at, what, pendulum and amount"
}

fn why_row_is_refused(row: Str) -> Text {
  why_refused("{header}0s,cut,1,1s\n{row}\n").strip_prefix("line 3: ") else "another line"
}

test why_row_is_refused {
  "soon,cut,1,1s"     => "at must be a time, such as 90s"
  ",cut,1,1s"         => "at must be a time, such as 90s"
  "-1ns,cut,1,1s"     => "at must be 0s or later"
  "1s,kick,1,1s"      => "the event must be hold or cut"
  "1s,cut,0,1s"       => "the pendulum must be all, or a number from 1 to 15"
  "9y,cut,16,1s"      => "the pendulum must be all, or a number from 1 to 15"
  "1s,cut,,1s"        => "the pendulum must be all, or a number from 1 to 15"
  "1s,hold,1,0s"      => "a hold must last a time above 0s, and at most a year"
  "1s,hold,1,366d"    => "a hold must last a time above 0s, and at most a year"
  "1s,cut,1,0s"       => "a cut must last a time above 0s, and at most a year"
  "1s,cut,1,-1s"      => "a cut must last a time above 0s, and at most a year"
  "1s,cut,1,5"        => "a cut must last a time above 0s, and at most a year"
  "1s,cut,1,8760h1us" => "a cut must last a time above 0s, and at most a year"
}

test "a malformed row is refused with its line" {
  row = each("1s,cut,1", "1s,cut,1,1s,", "\"1s,cut,1,1s")
  expect why_refused("{header}{row}\n").contains("line 2")
  expect parse(concat([header, "1s,cut,1,1s", [255]]), samples.classic()) fails Invalid { .. }
}

test "an event that no run could reach is accepted, and does nothing" {
  events = read_text("{header}1000y,cut,all,1y\n1000y,hold,all,1y\n")
  expect cuts_of(events, 0) == Cuts([]) and upsets_of(events, 0) == Upsets([])
}
