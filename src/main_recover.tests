// The command with --recover: forgiving swings, coming back, and the limit on --tolerance.
import server/scenarios { CommandResult, run_command }
import ./main { free_pair, free_single, freely, in_gallery, run_freely, with_tool }

// This string is nearly as short as its magnet can manage.
const nearly_too_short = "length_mm,error_mm\n343.8,-7.8\n"

type Swings = Int where 5 <= it <= 93

fn too_loose(most: Str) -> CommandResult {
  reason = "with --recover, --tolerance must be at most {most}, which is half the shortest swing"
  CommandResult { exit_code: 2, stderr: "pendulum-wave: {reason}\n" }
}

test "--recover needs no events" with scenarios {
  with_tool(() => {
    outcome = run_command("pair.csv --repeat 60s --run 2m --tolerance 4ms --recover")
    expect outcome.exit_code == 1 and outcome.stdout.contains("has been back since 0:00:0")
  })
}

test "--recover forgives whole swings, once they're on record" with scenarios {
  stdout = """
    #    length  swings  worst drift  last drift  magnet on  string
    1  342.9 mm      51     750.0 ms    323.5 ms       0.0%  leave as it is
    2  329.9 mm      52    1151.3 ms     -2.3 ms       0.0%  shorten 0.13 mm

    Pendulum 1 drifted beyond tolerance at 0:00:18.765.
    Pendulum 1 was out for 0:00:13.322 in all, and isn't back.
    Pendulum 2 drifted beyond tolerance at 0:00:08.85.
    Pendulum 2 was out for 0:00:04.031 in all, and has been back since 0:00:10.004.
    0 of 2 pendulums stayed within 20ms for 0:00:30.
    The supply was on for 0.0% of that time.

    """
  with_tool(() => {
    (options, holds) = ("{freely} --frames 0 --recover", "6s,hold,2,2300ms\n17s,hold,1,1500ms\n")
    expect in_gallery(free_pair, "--run 30s {options}", holds)
      == CommandResult { exit_code: 1, stdout }

    // All but 2.5 ms of the last measurement is forgiven here, but it wasn't within tolerance.
    cut_short = in_gallery(free_pair, "--run 9s {options}", holds).stdout
    expect cut_short.contains("1151.3 ms   1151.3 ms") and cut_short.contains("isn't back")
  })
}

test "--recover brings balls back from a hold, a passing stretch and a cut" with scenarios {
  stdout = """
    #    length  swings  worst drift  last drift  magnet on  string
    1  343.8 mm      51      92.9 ms      0.2 ms       3.0%  lengthen 6.90 mm
    2  330.7 mm      52     581.8 ms      0.0 ms       0.2%  lengthen 0.17 mm
    3  318.4 mm      53     104.8 ms      0.0 ms       0.6%  shorten 1.33 mm

    Pendulum 1 drifted beyond tolerance at 0:10:00.304.
    Pendulum 1 was out for 0:00:36.489 in all, and has been back since 0:10:38.419.
    Pendulum 2 drifted beyond tolerance at 0:10:01.957.
    Pendulum 2 was out for 0:02:30.521 in all, and has been back since 0:12:34.258.
    Pendulum 3 drifted beyond tolerance at 0:15:10.404.
    Pendulum 3 was out for 0:01:06.228 in all, and has been back since 0:16:16.065.
    0 of 3 pendulums stayed within 20ms for 0:30:00.
    The supply was on for 3.8% of that time.

    """
  row = "length_mm,error_mm\n343.8,-7.8\n330.7,-1.1\n318.4,0.3\n"
  events = "10m,hold,1,100ms\n10m,stretch,2,5\n12m,stretch,2,-5\n15m,cut,3,1m\n"
  with_tool(() => {
    expect in_gallery(row, "--run 30m --frames 0 --recover", events)
      == CommandResult { exit_code: 1, stdout }
  })
}

test "a ball near its magnet's limit comes back for good from a hold or a passing stretch"
    with scenarios {
  trouble = each("10m,hold,1,100ms\n", "10m,stretch,1,10\n10m1s,stretch,1,-10\n")
  with_tool(() => {
    stdout = in_gallery(nearly_too_short, "--frames 0 --recover", trouble).stdout
    expect stdout.contains("and has been back since 0:10:")
  })
}

test "a ball near its magnet's limit isn't named for a hold that's within tolerance"
    with scenarios {
  options = "--frames 0 --tolerance 150ms {each("", "--recover")}"
  with_tool(() => {
    expect in_gallery(nearly_too_short, options, "10m,hold,1,100ms\n").exit_code == 0
  })
}

test "a hopeless ball isn't said to be back as it passes its beat" with scenarios {
  stdout = """
    #    length  swings  worst drift  last drift  magnet on  string
    1  343.8 mm      51     596.0 ms     15.6 ms       0.0%  shorten 22.90 mm

    Pendulum 1 drifted beyond tolerance at 0:00:01.428.
    Pendulum 1 was out for 0:00:36.447 in all, and it's too soon to say if it's back.
    0 of 1 pendulum stayed within 20ms for 0:00:38.
    The supply was on for 0.0% of that time.

    """
  with_tool(() => {
    expect run_freely("343.8,22\n", "--run 38s --frames 0 --recover")
      == CommandResult { exit_code: 1, stdout }
  })
}

test "whether it's too soon to say goes by a pendulum's own swings" with scenarios {
  stdout = """
    #    length  swings  worst drift  last drift  magnet on  string
    1  329.9 mm      52    1151.3 ms     -4.0 ms       0.0%  shorten 0.13 mm
    2  247.2 mm      60    1001.0 ms      2.4 ms       0.0%  shorten 0.06 mm

    Pendulum 1 drifted beyond tolerance at 0:00:08.85.
    Pendulum 1 was out for 0:00:04.031 in all, and it's too soon to say if it's back.
    Pendulum 2 drifted beyond tolerance at 0:00:09.676.
    Pendulum 2 was out for 0:00:03.5 in all, and has been back since 0:00:10.676.
    0 of 2 pendulums stayed within 20ms for 0:00:21.
    The supply was on for 0.0% of that time.

    """
  (row, holds) = ("length_mm,error_mm\n329.9,0\n247.2,0\n", "6s,hold,1,2300ms\n7300ms,hold,2,2s\n")
  with_tool(() => {
    expect in_gallery(row, "--run 21s {freely} --frames 0 --recover", holds)
      == CommandResult { exit_code: 1, stdout }
  })
}

test "a loose tolerance doesn't pass a hopeless ball" with scenarios {
  (command, input) = ("- --repeat 60s --run 1h --tolerance 600ms", "length_mm,error_mm\n343.8,10\n")
  with_tool(() => {
    expect run_command("{command} --recover", input: input) == too_loose("588.235ms")
    expect run_command(command, input: input).stdout.contains("Pendulum 1 drifted")
  })
}

test "with --recover, the tolerance may be half the shortest swing and no more" with scenarios {
  stdout = """
    #    length  swings  worst drift  last drift  magnet on  string
    1  342.9 mm      51       0.0 ms      0.0 ms       0.0%  leave as it is
    2  247.2 mm      60     650.8 ms    303.6 ms       0.0%  shorten 0.06 mm

    Pendulum 2 drifted beyond tolerance at 0:00:07.476.
    Pendulum 2 was out for 0:00:02.3 in all, and has been back since 0:00:07.976.
    1 of 2 pendulums stayed within 500ms for 0:00:30.
    The supply was on for 0.0% of that time.

    """
  (row, hold) = ("length_mm,error_mm\n342.9,0\n247.2,0\n", "6s,hold,2,1300ms\n")
  options = "--run 30s {freely} --frames 0 --recover --tolerance"
  with_tool(() => {
    expect in_gallery(row, "{options} 500ms", hold) == CommandResult { exit_code: 1, stdout }
    expect in_gallery(row, "{options} {each("501ms", "500001us", "1y")}", hold)
      == too_loose("500ms")
  })
}

test "in any row, the refusal names the most tolerance that's allowed, in a form that's accepted" (
  first: Swings,
  second: Swings,
) with scenarios {
  input = "length_mm,error_mm,swings\n300,0,{first}\n300,0,{second}\n"
  command = "- --repeat 60s --run 1s --recover --tolerance"
  half_us = 30_000_000 / max(first, second)
  most = "{1us * half_us}"
  with_tool(() => {
    expect run_command("{command} {half_us + 1}us", input: input) == too_loose(most)
    for allowed in [most, "{half_us}us"] {
      expect run_command("{command} {allowed}", input: input).stderr == ""
    }
  })
}

test "a tolerance that's too loose is refused before a bad event is" with scenarios {
  with_tool(() => {
    expect in_gallery(free_single, "--run 10s --recover --tolerance 600ms", "1s,kick,1,1s\n")
      == too_loose("588.235ms")
  })
}
