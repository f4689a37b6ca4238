// These tests run the real main on a simulated machine. An option with many tests has a file of its
// own, such as main_worst.tests, which uses the helpers here.
import server/scenarios { CommandResult, run_command, start_command, write_file }

pub const pair = "length_mm,error_mm\n343.8,0.8\n330.7,-1.1\n"

// With no friction and no magnets, these keep nearly to their beats.
pub const free_pair = "length_mm,error_mm\n342.9,0\n329.9,0\n"
pub const free_single = "length_mm,error_mm\n342.9,0\n"
pub const freely = "--friction 0 --strength 0"

pub fn with_tool(scene: fn()) {
  scenarios.run(main, autostart: false, files: [("pair.csv", pair)], scene)
}

// Runs a row with these lines, a 60s repeat, no friction and no magnets.
pub fn run_freely(lines: Str, options: Str) -> CommandResult {
  run_command("- --repeat 60s {freely} {options}", input: "length_mm,error_mm\n{lines}")
}

// Runs a row with a 60s repeat, and these rows of events.
pub fn in_gallery(row: Str, options: Str, events: Str) -> CommandResult {
  write_file("row.csv", row)
  write_file("day.csv", "at,what,pendulum,amount\n{events}")
  run_command("row.csv --repeat 60s {options} --events day.csv")
}

test "the pendulums come from a file or from standard input" with scenarios {
  stdout = """
    #    length  swings  worst drift  last drift  magnet on  string
    1  343.8 mm      51       4.4 ms      0.0 ms       0.7%  shorten 1.70 mm
    2  330.7 mm      52       0.4 ms      0.0 ms       0.1%  lengthen 0.17 mm

    2 of 2 pendulums stayed within 20ms for 0:02:00.
    The supply was on for 0.8% of that time.

    """
  with_tool(() => {
    expect run_command("pair.csv --repeat 60s --run 2m --frames 0") == CommandResult { stdout }
    expect run_command("- --repeat 60s --run 2m --frames 0", input: pair)
      == CommandResult { stdout }
  })
}

test "a length that's been adjusted can get another count of swings, unless that's given"
    with scenarios {
  stdout = """
    #    length  swings  worst drift  last drift  magnet on  string
    1  248.4 mm     240      24.0 ms     24.0 ms       0.0%  shorten 1.26 mm
    2  247.1 mm     241      39.5 ms     39.5 ms       0.0%  shorten 2.07 mm
    3  247.1 mm     240       0.1 ms      0.1 ms       0.0%  leave as it is
    4  248.4 mm     240       0.1 ms      0.1 ms       0.0%  leave as it is

    Pendulum 1 drifted beyond tolerance at 0:00:08.196.
    Pendulum 2 drifted beyond tolerance at 0:00:05.175.
    2 of 4 pendulums stayed within 20ms for 0:00:10.
    The supply was on for 0.0% of that time.

    """
  input = "error_mm, swings, length_mm\r\n0, , 248.4\r\n\r\n0, , 247.14\r\n0, 240, 247.14\r\n"
    + "-1.26, , 248.4\r\n"
  with_tool(() => {
    expect run_command("- --repeat 240s --run 10s {freely} --frames 0", input: input)
      == CommandResult { exit_code: 1, stdout }
  })
}

test "a pendulum that drifts is named, and the exit code is 1" with scenarios {
  stdout = """
    #    length  swings  worst drift  last drift  magnet on  string
    1  343.8 mm      51       4.4 ms      0.0 ms       0.7%  shorten 1.70 mm
    2  330.7 mm      52    1868.9 ms  -1868.9 ms       0.6%  lengthen 11.07 mm

    Pendulum 2 drifted beyond tolerance at 0:00:01.9.
    1 of 2 pendulums stayed within 20ms for 0:02:00.
    The supply was on for 1.2% of that time.

    """
  with_tool(() => {
    expect run_command("- --repeat 60s --run 2m --frames 0", input: pair.replace("-1.1", "-12"))
      == CommandResult { exit_code: 1, stdout }
  })
}

test "a pendulum is named even if it got back in time" with scenarios {
  with_tool(() => {
    outcome = run_command("pair.csv --repeat 60s --run 2m --tolerance 4ms")
    expect outcome.exit_code == 1 and outcome.stdout.contains("Pendulum 1 drifted")
    expect not outcome.stdout.contains("Pendulum 2")
  })
}

// Newton's ball, with a real sensor and this controller, is never 7 ms off in the first case, nor
// 1 ms in the second.
test "a ball that's on its beat isn't said to drift when it barely clears its sensor"
    with scenarios {
  (command, input) = ("- --repeat 3162.28s --run 10m --frames 0", "length_mm,error_mm\n2484,0\n")
  with_tool(() => {
    wide_sensor = run_command("{command} --reach 49 --friction 5 --tolerance 8ms", input: input)
    expect wide_sensor.exit_code == 0 and wide_sensor.stdout.contains("1 of 1 pendulum stayed")
    dying_away = run_command("{command} --strength 0 --friction 1 --tolerance 2ms", input: input)
    expect dying_away.exit_code == 1 and dying_away.stdout.contains("Pendulum 1 stalled at 0:04:")
  })
}

test "a run that's too short to time a swing suggests nothing, and isn't a success" with scenarios {
  with_tool(() => {
    outcome = run_command("pair.csv --repeat 60s --run 1s")
    expect outcome.exit_code == 1 and outcome.stdout.count("not timed") == 2
    expect outcome.stdout.contains("Pendulum 2 swung too few times to be timed.\n0 of 2 pendulums")
  })
}

test "frames come in strips of three, before the table" with scenarios {
  strips = """
      | 0:00:58.5             | 0:00:59               | 0:00:59.5             |
    1 |         O .           |           .     O     | O         .           |
    2 |        O  .           |           .      O    | O         .           |

      | 0:01:00               |
    1 |           .          O|
    2 |           .          O|

    #
    """
  with_tool(() => {
    stdout = run_command("pair.csv --repeat 60s --run 60s --frames 4 --every 500ms").stdout
    expect stdout.first_bytes(strips.size) == strips
  })
}

test "no frame comes before the release, and a ball that wasn't timed has no time out"
    with scenarios {
  stdout = """
      | 0:00:00.1             | 0:00:00.4             | 0:00:00.7             |
    1 |           .        O  |     O     .           |  O        .           |
    2 |           .        O  |  O        .           |        O  .           |

      | 0:00:01               |
    1 |           .     O     |
    2 |           .          O|

    #    length  swings  worst drift  last drift  magnet on  string
    1  342.9 mm      51       0.0 ms      0.0 ms       0.0%  not timed
    2  247.2 mm      60       0.1 ms      0.1 ms       0.0%  not timed

    Pendulum 1 swung too few times to be timed.
    Pendulum 2 swung too few times to be timed.
    0 of 2 pendulums stayed within 20ms for 0:00:01.
    The supply was on for 0.0% of that time.

    """
  with_tool(() => {
    expect run_freely("342.9,0\n247.2,0\n", "--run 1s --frames 9 --every 300ms --recover")
      == CommandResult { exit_code: 1, stdout }
  })
}

test "bad input is explained, and exits with 2" with scenarios {
  with_tool(() => {
    expect run_command("x --repeat 60s --run 2m")
      == CommandResult { exit_code: 2, stderr: "pendulum-wave: \"x\": no such file or folder\n" }
    expect run_command("- --repeat 60s --run 2m", input: "")
      == CommandResult { exit_code: 2, stderr: "pendulum-wave: there are no pendulums\n" }
  })
}

test "a string of an allowed length can be refused for its default count of swings" with scenarios {
  command = "- --repeat 60s --run 10s"
  stderr = "pendulum-wave: line 2: no string from 100 to 50000 mm swings 95 times in 60s\n"
  with_tool(() => {
    expect run_command(command, input: "length_mm,error_mm\n100,0\n")
      == CommandResult { exit_code: 2, stderr }
    expect run_command(command, input: "length_mm,error_mm,swings\n100,0,93\n").stderr == ""
  })
}

test "an option outside its range is named, and exits with 2" with scenarios {
  (name, value) = each(
    ("--swing", "0.5"),
    ("--friction", "6"),
    ("--repeat", "0s"),
    ("--reach", "50"),
    ("--strength", "101"),
  )
  with_tool(() => {
    outcome = run_command("pair.csv --repeat 60s --run 2m {name} {value}")
    expect outcome.exit_code == 2 and outcome.stdout == "" and outcome.stderr.contains(name)
  })
}

test "a reader that goes away ends the tool with 141" with scenarios {
  with_tool(() => {
    process = start_command("pair.csv --repeat 60s --run 2m")
    process.close_output()
    expect process.wait_for_exit(1m) == 141
  })
}
