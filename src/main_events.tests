// The command with --events: the file, cuts, holds, stretches, and the time that a ball was out.
import server/scenarios { CommandResult, run_command, write_file }
import ./main { free_pair, free_single, freely, in_gallery, pair, with_tool }

test "neither a header alone nor events after the run change anything" with scenarios {
  with_tool(() => {
    expect in_gallery(
      pair,
      "--run 4m {each("", "--recover")}",
      each("", "5m,hold,all,2s\n5m,cut,all,1m\n"),
    ) == run_command("pair.csv --repeat 60s --run 4m")
  })
}

test "a bad event is refused with its line, even after the run" with scenarios {
  stderr = "pendulum-wave: --events: line 2: the pendulum must be all, or a number from 1 to 2\n"
  with_tool(() => {
    expect in_gallery(pair, "--run 4m", "1h,hold,3,2s\n") == CommandResult { exit_code: 2, stderr }
    expect run_command("pair.csv --repeat 60s --events x")
      == CommandResult { exit_code: 2, stderr: "pendulum-wave: \"x\": no such file or folder\n" }
  })
}

test "a ball whose power is cut drifts and stalls" with scenarios {
  stdout = """
    #    length  swings  worst drift  last drift  magnet on  string
    1  343.8 mm      51       4.4 ms      0.0 ms       0.7%  shorten 1.70 mm
    2  330.7 mm      52     178.4 ms     stalled       0.0%  lengthen 0.17 mm

    Pendulum 2 drifted beyond tolerance at 0:00:41.702, and stalled at 0:03:03.859.
    Pendulum 2 was out for 0:03:18.874 in all, and isn't back.
    1 of 2 pendulums stayed within 20ms for 0:04:00.
    The supply was on for 0.7% of that time.

    """
  with_tool(() => {
    expect in_gallery(pair, "--run 4m --frames 0", "2m,cut,2,1h\n0s,cut,2,3m\n")
      == CommandResult { exit_code: 1, stdout }
  })
}

test "a ball that's held is late by as long" with scenarios {
  stdout = """
    #    length  swings  worst drift  last drift  magnet on  string
    1  342.9 mm      51       0.0 ms      0.0 ms       0.0%  leave as it is
    2  329.9 mm      52    2313.4 ms   2313.4 ms       0.0%  shorten 0.13 mm

    Pendulum 2 drifted beyond tolerance at 0:00:08.858.
    Pendulum 2 was out for 0:00:24.026 in all, and isn't back.
    1 of 2 pendulums stayed within 20ms for 0:00:30.
    The supply was on for 0.0% of that time.

    """
  with_tool(() => {
    holds = each("6s,hold,2,2308ms\n", "6.3s,hold,2,308ms\n5.8s,hold,2,2s\n")
    expect in_gallery(free_pair, "--run 30s {freely} --frames 0", holds)
      == CommandResult { exit_code: 1, stdout }
  })
}

test "a run that ends just after a hold has measured only half of it" with scenarios {
  stdout = """
    #    length  swings  worst drift  last drift  magnet on  string
    1  342.9 mm      51      15.0 ms     15.0 ms       0.0%  leave as it is

    1 of 1 pendulum stayed within 20ms for 0:00:03.
    The supply was on for 0.0% of that time.

    """
  with_tool(() => {
    write_file("row.csv", free_single)
    write_file("day.csv", "amount,pendulum,what,at\n30ms,1,hold,0s\n")
    expect run_command("row.csv --repeat 60s --run 3s {freely} --frames 0 --events day.csv")
      == CommandResult { stdout }
  })
}

test "a ball that's still held is drawn there, and named" with scenarios {
  stdout = """
      | 0:01:00               |
    1 |           .          O|
    2 |O          .           |

    #    length  swings  worst drift  last drift  magnet on  string
    1  342.9 mm      51       0.0 ms      0.0 ms       0.0%  leave as it is
    2  329.9 mm      52       2.3 ms      2.3 ms       0.0%  shorten 0.13 mm

    Pendulum 2 was still held.
    Pendulum 2 was out for 0:00:48.256 in all, and isn't back.
    1 of 2 pendulums stayed within 20ms for 0:01:00.
    The supply was on for 0.0% of that time.

    """
  with_tool(() => {
    holds = each("12s,hold,2,1h\n", "12s,hold,2,1y\n".repeat(400))
    expect in_gallery(free_pair, "--run 1m {freely} --frames 1", holds)
      == CommandResult { exit_code: 1, stdout }
  })
}

// It leaves its sensor at 2.15 s, turns for the fourth time at 2.353 s, and is back 0.2 s after
// it's let go.
test "a ball is still held from its fourth turn, at the soonest, until it reaches its sensor"
    with scenarios {
  (run, is_held) = each(("2.35s", false), ("2.36s", true), ("3.5s", true), ("3.6s", false))
  with_tool(() => {
    outcome = in_gallery(free_pair, "--run {run} {freely} --tolerance 2s", "0s,hold,1,1s\n")
    expect outcome.stdout.contains("Pendulum 1 was still held.") == is_held
    expect outcome.exit_code == u8(is_held)
  })
}

test "being held comes last in a ball's line, and a stalled ball can't be held" with scenarios {
  with_tool(() => {
    stdout = in_gallery(pair, "--run 4m --strength 0", "1m,hold,1,1h\n190s,hold,2,1h\n").stdout
    expect stdout.contains("at 0:00:09.048, and was still held.\n")
    expect stdout.contains("at 0:00:41.702, and stalled at 0:03:03.859.\n")
  })
}

test "stretches add up in order of time, and leave the adjustments alone" with scenarios {
  stdout = """
    #    length  swings  worst drift  last drift  magnet on  string
    1  342.9 mm      51      34.0 ms     -0.2 ms       0.0%  leave as it is
    2  329.9 mm      52      35.2 ms      5.7 ms       0.0%  shorten 0.13 mm

    Pendulum 1 drifted beyond tolerance at 0:00:06.698.
    Pendulum 1 was out for 0:00:07.056 in all, and has been back since 0:00:13.164.
    Pendulum 2 drifted beyond tolerance at 0:00:06.571.
    Pendulum 2 was out for 0:00:06.922 in all, and has been back since 0:00:12.913.
    0 of 2 pendulums stayed within 20ms for 0:00:30.
    The supply was on for 0.0% of that time.

    """
  with_tool(() => {
    stretches = "16s,stretch,all,1\n0s,stretch,all,1\n9s,stretch,all,-2\n"
    expect in_gallery(free_pair, "--run 30s {freely} --frames 0", stretches)
      == CommandResult { exit_code: 1, stdout }
  })
}

test "a string may be exactly the shortest allowed, with its error or after a stretch"
    with scenarios {
  stdout = """
    #    length  swings  worst drift  last drift  magnet on  string
    1  128.2 mm      93       4.7 ms     -4.7 ms       0.0%  lengthen 0.21 mm
    2  256.4 mm      67      26.4 ms     26.4 ms       0.0%  shorten 2.38 mm

    Pendulum 2 drifted beyond tolerance at 0:00:03.761.
    Pendulum 2 was out for 0:00:01.688 in all, and isn't back.
    1 of 2 pendulums stayed within 20ms for 0:00:05.
    The supply was on for 0.0% of that time.

    """
  row = "length_mm,error_mm,swings\n128.2,-28.2,93\n256.4,-56.4,67\n"
  options = "--run 5s {freely} --frames 0"
  with_tool(() => {
    expect in_gallery(row, options, "10m,stretch,2,-50\n") == CommandResult { exit_code: 1, stdout }
    too_short = in_gallery(row.replace("-28.2", "-28.201"), options, "")
    expect too_short.exit_code == 2 and too_short.stdout == ""
    expect too_short.stderr.contains("line 2: at this --swing, a string must be from 100 to")
  })
}

test "a string may not be too short even for a while" with scenarios {
  stderr =
    "pendulum-wave: --events: line 3: at this --swing, string 2 must stay from 100 to 50000 mm\n"
  with_tool(() => {
    expect in_gallery(pair, "--run 4m", "1m,stretch,2,-40\n2m,stretch,all,-35\n3m,stretch,2,40\n")
      == CommandResult { exit_code: 2, stderr }
  })
}

test "a string may be half or twice as long as it was released" with scenarios {
  stdout = """
    #    length  swings  worst drift  last drift  magnet on  string
    1  342.9 mm      51       0.0 ms      0.0 ms       0.0%  leave as it is
    2  329.9 mm      52       5.9 ms      5.9 ms       0.0%  shorten 0.13 mm

    2 of 2 pendulums stayed within 20ms for 0:00:30.
    The supply was on for 0.0% of that time.

    """
  with_tool(() => {
    stretches = "3600s,stretch,1,100\n3600s,stretch,2,-50\n7200s,stretch,1,-150\n"
      + "7200s,stretch,2,175\n7200s,stretch,2,-25\n"
    expect in_gallery(free_pair, "--run 30s {freely} --frames 0", stretches)
      == CommandResult { stdout }
  })
}

test "a string may not be over twice as long even for a while" with scenarios {
  reason = "string 2 must stay from half to twice its real length at release"
  with_tool(() => {
    stretches = "120s,stretch,all,41\n60s,stretch,2,60\n180s,stretch,2,-60\n"
    expect in_gallery(pair, "--run 4m", stretches)
      == CommandResult { exit_code: 2, stderr: "pendulum-wave: --events: line 2: {reason}\n" }
  })
}

test "a first spell can run from the release, and not being timed isn't a spell" with scenarios {
  with_tool(() => {
    expect in_gallery(pair, "--run 1s --tolerance 1ms --frames 0", "").stdout.contains("""
      Pendulum 1 drifted beyond tolerance at 0:00:00.796, and swung too few times to be timed.
      Pendulum 1 was out for 0:00:01 in all, and isn't back.
      Pendulum 2 swung too few times to be timed.
      0 of 2
      """)
  })
}

test "a ball that stalls within tolerance is out from its last measurement" with scenarios {
  stdout = """
    #    length  swings  worst drift  last drift  magnet on  string
    1  342.9 mm      51      11.5 ms     stalled       0.0%  shorten 0.02 mm

    Pendulum 1 stalled at 0:00:18.811.
    Pendulum 1 was out for 0:00:11.763 in all, and isn't back.
    0 of 1 pendulum stayed within 500ms for 0:00:30.
    The supply was on for 0.0% of that time.

    """
  options = "--run 30s --friction 5 --strength 0 --tolerance 500ms --frames 0"
  with_tool(() => {
    expect in_gallery(free_single, options, "25s,hold,1,1h\n")
      == CommandResult { exit_code: 1, stdout }
  })
}

test "a ball that came back isn't back once it has stalled or is held" with scenarios {
  // It's out from 6.1 to 13.2 s, and again from its last measurement, at 20.2 s.
  stretches = "0s,stretch,1,1\n9s,stretch,1,-2\n16s,stretch,1,1\n"
  with_tool(() => {
    held = in_gallery(free_pair, "--run 30s {freely}", "{stretches}20.1s,hold,1,1m\n").stdout
    expect held.contains("Pendulum 1 was out for 0:00:16.85 in all, and isn't back.")

    options = "--tolerance 50ms --friction 5 --frames 0 --run"
    trouble = "3s,hold,1,100ms\n1m,cut,1,1h\n"
    before = in_gallery(free_pair, "{options} 1m", trouble).stdout
    expect before.contains("has been back since")
    after = in_gallery(free_pair, "{options} 2m", trouble).stdout
    expect after.contains("stalled at") and after.contains("in all, and isn't back")
  })
}

test "a ball that came back and is then held is out for both spells" with scenarios {
  stdout = """
    #    length  swings  worst drift  last drift  magnet on  string
    1  342.9 mm      51      34.0 ms     -0.2 ms       0.0%  leave as it is

    Pendulum 1 drifted beyond tolerance at 0:00:06.698, and was still held.
    Pendulum 1 was out for 0:00:10.967 in all, and isn't back.
    0 of 1 pendulum stayed within 20ms for 0:00:30.
    The supply was on for 0.0% of that time.

    """
  events = "0s,stretch,1,1\n9s,stretch,1,-2\n16s,stretch,1,1\n26s,hold,1,1m\n"
  with_tool(() => {
    expect in_gallery(free_single, "--run 30s {freely} --frames 0", events)
      == CommandResult { exit_code: 1, stdout }
  })
}
