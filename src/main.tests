// These tests run the real main on a simulated machine. An option with many tests has a file of its
// own, such as main_worst.tests, which uses the helpers here.
import server/scenarios { CommandResult, run_command, start_command, write_file }

pub const pair = "length_mm,error_mm\n343.8,0.8\n330.7,-1.1\n"

// With no friction and no magnets, these keep nearly to their beats.
pub const free_pair = "length_mm,error_mm\n342.9,0\n329.9,0\n"
pub const free_single = "length_mm,error_mm\n342.9,0\n"
pub const freely = "--friction 0 --strength 0"

pub fn with_tool(scene: fn()) {
  scenarios.run(main, autostart: false, files: [("pair.csv", pair)], scene)
}

// Runs a row with these lines, a 60s repeat, no friction and no magnets.
pub fn run_freely(lines: Str, options: Str) -> CommandResult {
  run_command("- --repeat 60s {freely} {options}", input: "length_mm,error_mm\n{lines}")
}

// Runs a row with a 60s repeat, and these rows of events.
pub fn in_gallery(row: Str, options: Str, events: Str) -> CommandResult {
  write_file("row.csv", row)
  write_file("day.csv", "at,what,pendulum,amount\n{events}")
  run_command("row.csv --repeat 60s {options} --events day.csv")
}

test "the pendulums come from a file or from standard input" with scenarios {
  stdout = """
    #    length  swings  worst drift  last drift  magnet on  string
    1  343.8 mm      51       4.4 ms      0.0 ms       0.7%  shorten 1.70 mm
    2  330.7 mm      52       0.4 ms      0.0 ms       0.1%  lengthen 0.17 mm

    2 of 2 pendulums stayed within 20ms for 0:02:00.
    The supply was on for 0.8% of that time.

    """
  with_tool(() => {
    expect run_command("pair.csv --repeat 60s --run 2m --frames 0") == CommandResult { stdout }
    expect run_command("- --repeat 60s --run 2m --frames 0", input: pair)
      == CommandResult { stdout }
  })
}

test "a pendulum that drifts is named, and the exit code is 1" with scenarios {
  stdout = """
    #    length  swings  worst drift  last drift  magnet on  string
    1  343.8 mm      51       4.4 ms      0.0 ms       0.7%  shorten 1.70 mm
    2  330.7 mm      52    1868.9 ms  -1868.9 ms       0.6%  lengthen 11.07 mm

    Pendulum 2 drifted beyond tolerance at 0:00:01.9.
    1 of 2 pendulums stayed within 20ms for 0:02:00.
    The supply was on for 1.2% of that time.

    """
  with_tool(() => {
    expect run_command("- --repeat 60s --run 2m --frames 0", input: pair.replace("-1.1", "-12"))
      == CommandResult { exit_code: 1, stdout }
  })
}

test "frames come in strips of three, before the table" with scenarios {
  strips = """
      | 0:00:58.5             | 0:00:59               | 0:00:59.5             |
    1 |         O .           |           .     O     | O         .           |
    2 |        O  .           |           .      O    | O         .           |

      | 0:01:00               |
    1 |           .          O|
    2 |           .          O|

    #
    """
  with_tool(() => {
    stdout = run_command("pair.csv --repeat 60s --run 60s --frames 4 --every 500ms").stdout
    expect stdout.first_bytes(strips.size) == strips
  })
}

test "a pendulum is named even if it got back in time" with scenarios {
  with_tool(() => {
    outcome = run_command("pair.csv --repeat 60s --run 2m --tolerance 4ms")
    expect outcome.exit_code == 1 and outcome.stdout.contains("Pendulum 1 drifted")
    expect not outcome.stdout.contains("Pendulum 2")
  })
}

// Newton's ball, with a real sensor and this controller, is never 7 ms off in the first case, nor
// 1 ms in the second.
test "a ball that's on its beat isn't said to drift when it barely clears its sensor"
    with scenarios {
  (command, input) = ("- --repeat 3162.28s --run 10m --frames 0", "length_mm,error_mm\n2484,0\n")
  with_tool(() => {
    wide_sensor = run_command("{command} --reach 49 --friction 5 --tolerance 8ms", input: input)
    expect wide_sensor.exit_code == 0 and wide_sensor.stdout.contains("1 of 1 pendulum stayed")
    dying_away = run_command("{command} --strength 0 --friction 1 --tolerance 2ms", input: input)
    expect dying_away.exit_code == 1 and dying_away.stdout.contains("Pendulum 1 stalled at 0:04:")
  })
}

test "a run that's too short to time a swing suggests nothing, and isn't a success" with scenarios {
  with_tool(() => {
    outcome = run_command("pair.csv --repeat 60s --run 1s")
    expect outcome.exit_code == 1 and outcome.stdout.count("not timed") == 2
    expect outcome.stdout.contains("Pendulum 2 swung too few times to be timed.\n0 of 2 pendulums")
  })
}

test "bad input is explained, and exits with 2" with scenarios {
  with_tool(() => {
    expect run_command("x --repeat 60s --run 2m")
      == CommandResult { exit_code: 2, stderr: "pendulum-wave: \"x\": no such file or folder\n" }
    expect run_command("- --repeat 60s --run 2m", input: "")
      == CommandResult { exit_code: 2, stderr: "pendulum-wave: there are no pendulums\n" }
  })
}

test "an option outside its range is named, and exits with 2" with scenarios {
  (name, value) = each(
    ("--swing", "0.5"),
    ("--friction", "6"),
    ("--repeat", "0s"),
    ("--reach", "50"),
    ("--strength", "101"),
  )
  with_tool(() => {
    outcome = run_command("pair.csv --repeat 60s --run 2m {name} {value}")
    expect outcome.exit_code == 2 and outcome.stdout == "" and outcome.stderr.contains(name)
  })
}

test "a reader that goes away ends the tool with 141" with scenarios {
  with_tool(() => {
    process = start_command("pair.csv --repeat 60s --run 2m")
    process.close_output()
    expect process.wait_for_exit(1m) == 141
  })
}

test "a header alone changes nothing, and nor do events after the run" with scenarios {
  with_tool(() => {
    expect in_gallery(
      pair,
      "--run 4m {each("", "--recover")}",
      each("", "5m,hold,all,2s\n5m,cut,all,1m\n"),
    ) == run_command("pair.csv --repeat 60s --run 4m")
  })
}

test "a ball whose power is cut drifts and stalls" with scenarios {
  stdout = """
    #    length  swings  worst drift  last drift  magnet on  string
    1  343.8 mm      51       4.4 ms      0.0 ms       0.7%  shorten 1.70 mm
    2  330.7 mm      52     178.4 ms     stalled       0.0%  lengthen 0.17 mm

    Pendulum 2 drifted beyond tolerance at 0:00:41.702, and stalled at 0:03:03.859.
    Pendulum 2 was out for 0:03:18.874 in all, and isn't back.
    1 of 2 pendulums stayed within 20ms for 0:04:00.
    The supply was on for 0.7% of that time.

    """
  with_tool(() => {
    expect in_gallery(pair, "--run 4m --frames 0", "2m,cut,2,1h\n0s,cut,2,3m\n")
      == CommandResult { exit_code: 1, stdout }
  })
}

test "a bad event is refused with its line, even after the run" with scenarios {
  stderr = "pendulum-wave: --events: line 2: the pendulum must be all, or a number from 1 to 2\n"
  with_tool(() => {
    expect in_gallery(pair, "--run 4m", "1h,hold,3,2s\n") == CommandResult { exit_code: 2, stderr }
    expect run_command("pair.csv --repeat 60s --events x")
      == CommandResult { exit_code: 2, stderr: "pendulum-wave: \"x\": no such file or folder\n" }
  })
}

test "a ball that's held is late by as long" with scenarios {
  stdout = """
    #    length  swings  worst drift  last drift  magnet on  string
    1  342.9 mm      51       0.0 ms      0.0 ms       0.0%  leave as it is
    2  329.9 mm      52    2313.4 ms   2313.4 ms       0.0%  shorten 0.13 mm

    Pendulum 2 drifted beyond tolerance at 0:00:08.858.
    Pendulum 2 was out for 0:00:24.026 in all, and isn't back.
    1 of 2 pendulums stayed within 20ms for 0:00:30.
    The supply was on for 0.0% of that time.

    """
  with_tool(() => {
    holds = each("6s,hold,2,2308ms\n", "6.3s,hold,2,308ms\n5.8s,hold,2,2s\n")
    expect in_gallery(free_pair, "--run 30s {freely} --frames 0", holds)
      == CommandResult { exit_code: 1, stdout }
  })
}

test "a ball that's still held is drawn there, and named" with scenarios {
  stdout = """
      | 0:01:00               |
    1 |           .          O|
    2 |O          .           |

    #    length  swings  worst drift  last drift  magnet on  string
    1  342.9 mm      51       0.0 ms      0.0 ms       0.0%  leave as it is
    2  329.9 mm      52       2.3 ms      2.3 ms       0.0%  shorten 0.13 mm

    Pendulum 2 was still held.
    Pendulum 2 was out for 0:00:48.256 in all, and isn't back.
    1 of 2 pendulums stayed within 20ms for 0:01:00.
    The supply was on for 0.0% of that time.

    """
  with_tool(() => {
    holds = each("12s,hold,2,1h\n", "12s,hold,2,1y\n".repeat(400))
    expect in_gallery(free_pair, "--run 1m {freely} --frames 1", holds)
      == CommandResult { exit_code: 1, stdout }
  })
}

// It leaves its sensor at 2.15 s, turns for the fourth time at 2.353 s, and is back 0.2 s after
// it's let go.
test "a ball is still held from its fourth turn, at the soonest, until it reaches its sensor"
    with scenarios {
  (run, is_held) = each(("2.35s", false), ("2.36s", true), ("3.5s", true), ("3.6s", false))
  with_tool(() => {
    outcome = in_gallery(free_pair, "--run {run} {freely} --tolerance 2s", "0s,hold,1,1s\n")
    expect outcome.stdout.contains("Pendulum 1 was still held.") == is_held
    expect outcome.exit_code == u8(is_held)
  })
}

test "being held comes last in a ball's line, and a stalled ball can't be held" with scenarios {
  with_tool(() => {
    stdout = in_gallery(pair, "--run 4m --strength 0", "1m,hold,1,1h\n190s,hold,2,1h\n").stdout
    expect stdout.contains("at 0:00:09.048, and was still held.\n")
    expect stdout.contains("at 0:00:41.702, and stalled at 0:03:03.859.\n")
  })
}

test "stretches add up in order of time, and leave the adjustments alone" with scenarios {
  stdout = """
    #    length  swings  worst drift  last drift  magnet on  string
    1  342.9 mm      51      34.0 ms     -0.2 ms       0.0%  leave as it is
    2  329.9 mm      52      35.2 ms      5.7 ms       0.0%  shorten 0.13 mm

    Pendulum 1 drifted beyond tolerance at 0:00:06.698.
    Pendulum 1 was out for 0:00:07.056 in all, and has been back since 0:00:13.164.
    Pendulum 2 drifted beyond tolerance at 0:00:06.571.
    Pendulum 2 was out for 0:00:06.922 in all, and has been back since 0:00:12.913.
    0 of 2 pendulums stayed within 20ms for 0:00:30.
    The supply was on for 0.0% of that time.

    """
  with_tool(() => {
    stretches = "16s,stretch,all,1\n0s,stretch,all,1\n9s,stretch,all,-2\n"
    expect in_gallery(free_pair, "--run 30s {freely} --frames 0", stretches)
      == CommandResult { exit_code: 1, stdout }
  })
}

test "a string may not be too short even for a while" with scenarios {
  stderr =
    "pendulum-wave: --events: line 3: at this --swing, string 2 must stay from 100 to 50000 mm\n"
  with_tool(() => {
    expect in_gallery(pair, "--run 4m", "1m,stretch,2,-40\n2m,stretch,all,-35\n3m,stretch,2,40\n")
      == CommandResult { exit_code: 2, stderr }
  })
}

test "a string may be exactly the shortest allowed, with its error or after a stretch"
    with scenarios {
  stdout = """
    #    length  swings  worst drift  last drift  magnet on  string
    1  128.2 mm      93       4.7 ms     -4.7 ms       0.0%  lengthen 0.21 mm
    2  256.4 mm      67      26.4 ms     26.4 ms       0.0%  shorten 2.38 mm

    Pendulum 2 drifted beyond tolerance at 0:00:03.761.
    Pendulum 2 was out for 0:00:01.688 in all, and isn't back.
    1 of 2 pendulums stayed within 20ms for 0:00:05.
    The supply was on for 0.0% of that time.

    """
  row = "length_mm,error_mm,swings\n128.2,-28.2,93\n256.4,-56.4,67\n"
  options = "--run 5s {freely} --frames 0"
  with_tool(() => {
    expect in_gallery(row, options, "10m,stretch,2,-50\n") == CommandResult { exit_code: 1, stdout }
    too_short = in_gallery(row.replace("-28.2", "-28.201"), options, "")
    expect too_short.exit_code == 2 and too_short.stdout == ""
    expect too_short.stderr.contains("line 2: at this --swing, a string must be from 100 to")
  })
}

test "a string may be half or twice as long as it was released" with scenarios {
  stdout = """
    #    length  swings  worst drift  last drift  magnet on  string
    1  342.9 mm      51       0.0 ms      0.0 ms       0.0%  leave as it is
    2  329.9 mm      52       5.9 ms      5.9 ms       0.0%  shorten 0.13 mm

    2 of 2 pendulums stayed within 20ms for 0:00:30.
    The supply was on for 0.0% of that time.

    """
  with_tool(() => {
    stretches = "3600s,stretch,1,100\n3600s,stretch,2,-50\n7200s,stretch,1,-150\n"
      + "7200s,stretch,2,175\n7200s,stretch,2,-25\n"
    expect in_gallery(free_pair, "--run 30s {freely} --frames 0", stretches)
      == CommandResult { stdout }
  })
}

test "a string may not be over twice as long even for a while" with scenarios {
  reason = "string 2 must stay from half to twice its real length at release"
  with_tool(() => {
    stretches = "120s,stretch,all,41\n60s,stretch,2,60\n180s,stretch,2,-60\n"
    expect in_gallery(pair, "--run 4m", stretches)
      == CommandResult { exit_code: 2, stderr: "pendulum-wave: --events: line 2: {reason}\n" }
  })
}

test "a ball that came back isn't back once it has stalled or is held" with scenarios {
  // It's out from 6.1 to 13.2 s, and again from its last measurement, at 20.2 s.
  stretches = "0s,stretch,1,1\n9s,stretch,1,-2\n16s,stretch,1,1\n"
  with_tool(() => {
    held = in_gallery(free_pair, "--run 30s {freely}", "{stretches}20.1s,hold,1,1m\n").stdout
    expect held.contains("Pendulum 1 was out for 0:00:16.85 in all, and isn't back.")

    options = "--tolerance 50ms --friction 5 --frames 0 --run"
    trouble = "3s,hold,1,100ms\n1m,cut,1,1h\n"
    before = in_gallery(free_pair, "{options} 1m", trouble).stdout
    expect before.contains("has been back since")
    after = in_gallery(free_pair, "{options} 2m", trouble).stdout
    expect after.contains("stalled at") and after.contains("in all, and isn't back")
  })
}

test "a first spell can run from the release, and not being timed isn't a spell" with scenarios {
  with_tool(() => {
    expect in_gallery(pair, "--run 1s --tolerance 1ms --frames 0", "").stdout.contains("""
      Pendulum 1 drifted beyond tolerance at 0:00:00.796, and swung too few times to be timed.
      Pendulum 1 was out for 0:00:01 in all, and isn't back.
      Pendulum 2 swung too few times to be timed.
      0 of 2
      """)
  })
}

test "a length that's been adjusted can get another count of swings, unless that's given"
    with scenarios {
  stdout = """
    #    length  swings  worst drift  last drift  magnet on  string
    1  248.4 mm     240      24.0 ms     24.0 ms       0.0%  shorten 1.26 mm
    2  247.1 mm     241      39.5 ms     39.5 ms       0.0%  shorten 2.07 mm
    3  247.1 mm     240       0.1 ms      0.1 ms       0.0%  leave as it is
    4  248.4 mm     240       0.1 ms      0.1 ms       0.0%  leave as it is

    Pendulum 1 drifted beyond tolerance at 0:00:08.196.
    Pendulum 2 drifted beyond tolerance at 0:00:05.175.
    2 of 4 pendulums stayed within 20ms for 0:00:10.
    The supply was on for 0.0% of that time.

    """
  input = "error_mm, swings, length_mm\r\n0, , 248.4\r\n\r\n0, , 247.14\r\n0, 240, 247.14\r\n"
    + "-1.26, , 248.4\r\n"
  with_tool(() => {
    expect run_command("- --repeat 240s --run 10s {freely} --frames 0", input: input)
      == CommandResult { exit_code: 1, stdout }
  })
}

test "no frame comes before the release, and a ball that wasn't timed has no time out"
    with scenarios {
  stdout = """
      | 0:00:00.1             | 0:00:00.4             | 0:00:00.7             |
    1 |           .        O  |     O     .           |  O        .           |
    2 |           .        O  |  O        .           |        O  .           |

      | 0:00:01               |
    1 |           .     O     |
    2 |           .          O|

    #    length  swings  worst drift  last drift  magnet on  string
    1  342.9 mm      51       0.0 ms      0.0 ms       0.0%  not timed
    2  247.2 mm      60       0.1 ms      0.1 ms       0.0%  not timed

    Pendulum 1 swung too few times to be timed.
    Pendulum 2 swung too few times to be timed.
    0 of 2 pendulums stayed within 20ms for 0:00:01.
    The supply was on for 0.0% of that time.

    """
  with_tool(() => {
    expect run_freely("342.9,0\n247.2,0\n", "--run 1s --frames 9 --every 300ms --recover")
      == CommandResult { exit_code: 1, stdout }
  })
}

test "a ball that stalls within tolerance is out from its last measurement" with scenarios {
  stdout = """
    #    length  swings  worst drift  last drift  magnet on  string
    1  342.9 mm      51      11.5 ms     stalled       0.0%  shorten 0.02 mm

    Pendulum 1 stalled at 0:00:18.811.
    Pendulum 1 was out for 0:00:11.763 in all, and isn't back.
    0 of 1 pendulum stayed within 500ms for 0:00:30.
    The supply was on for 0.0% of that time.

    """
  options = "--run 30s --friction 5 --strength 0 --tolerance 500ms --frames 0"
  with_tool(() => {
    expect in_gallery(free_single, options, "25s,hold,1,1h\n")
      == CommandResult { exit_code: 1, stdout }
  })
}

test "a run that ends just after a hold has measured only half of it" with scenarios {
  stdout = """
    #    length  swings  worst drift  last drift  magnet on  string
    1  342.9 mm      51      15.0 ms     15.0 ms       0.0%  leave as it is

    1 of 1 pendulum stayed within 20ms for 0:00:03.
    The supply was on for 0.0% of that time.

    """
  with_tool(() => {
    write_file("row.csv", free_single)
    write_file("day.csv", "amount,pendulum,what,at\n30ms,1,hold,0s\n")
    expect run_command("row.csv --repeat 60s --run 3s {freely} --frames 0 --events day.csv")
      == CommandResult { stdout }
  })
}

test "a ball that came back and is then held is out for both spells" with scenarios {
  stdout = """
    #    length  swings  worst drift  last drift  magnet on  string
    1  342.9 mm      51      34.0 ms     -0.2 ms       0.0%  leave as it is

    Pendulum 1 drifted beyond tolerance at 0:00:06.698, and was still held.
    Pendulum 1 was out for 0:00:10.967 in all, and isn't back.
    0 of 1 pendulum stayed within 20ms for 0:00:30.
    The supply was on for 0.0% of that time.

    """
  events = "0s,stretch,1,1\n9s,stretch,1,-2\n16s,stretch,1,1\n26s,hold,1,1m\n"
  with_tool(() => {
    expect in_gallery(free_single, "--run 30s {freely} --frames 0", events)
      == CommandResult { exit_code: 1, stdout }
  })
}

test "a string of an allowed length can be refused for its default count of swings" with scenarios {
  command = "- --repeat 60s --run 10s"
  stderr = "pendulum-wave: line 2: no string from 100 to 50000 mm swings 95 times in 60s\n"
  with_tool(() => {
    expect run_command(command, input: "length_mm,error_mm\n100,0\n")
      == CommandResult { exit_code: 2, stderr }
    expect run_command(command, input: "length_mm,error_mm,swings\n100,0,93\n").stderr == ""
  })
}
