import ./samples

fn why_refused(text: Str) -> Text {
  _ = parse(text, samples.settings) catch e { return e.message }
  "accepted"
}

test "a count of swings comes from the length, unless it's given" {
  expect parse("length_mm,error_mm\n343.8,-0.5\n", samples.settings)
    == [Pendulum { length_mm: 343.8, error_mm: -0.5, swings: 51 }]
  pendulums =
    parse("error_mm, length_mm, swings\r\n+1, 343.8, 52\r\n\r\n0, 211.7,\r\n", samples.settings)
  expect pendulums.map(pendulum => pendulum.swings) == [52, 65]
}

test "a length outside the model's range is refused" {
  row = each("99,5", "101,-2", "50001,-5", "50000,1", "-300,0", "1e308,1e308")
  expect why_refused("length_mm,error_mm\n300,0\n{row}\n")
    == "line 3: at this --swing, a string must be from 100 to 50000 mm, with or without its error"
}

test "a count that no string could keep is refused" {
  swings = each(-1, 0, 94, Int.max_value())
  expect why_refused("length_mm,error_mm,swings\n300,0,{swings}\n")
    == "line 2: no string from 100 to 50000 mm swings {swings} times in 60s"
}

test "a malformed file is refused" {
  expect why_refused(each("", "length_mm,error_mm\n")) == "there are no pendulums"
  expect why_refused("length_mm,error_mm,swing\n300,0,51\n").starts_with("the columns must be")
  expect why_refused("length_mm\n300\n").contains("error_mm")
  row = each("long,0", "NaN,0", "300,inf", "300", "300,", "\"300,0")
  expect why_refused("length_mm,error_mm\n{row}\n").contains("line 2")
}
