// These tests run the real main on a simulated machine.
import server/scenarios { CommandResult, run_command, start_command }

const pair = "length_mm,error_mm\n343.8,0.8\n330.7,-1.1\n"

fn with_tool(scene: fn()) {
  scenarios.run(main, autostart: false, files: [("pair.csv", pair)], scene)
}

test "the pendulums come from a file or from standard input" with scenarios {
  with_tool(() => {
    expected = CommandResult {
      stdout: "51 swings, at most 4 ms off\n52 swings, at most 0 ms off\n",
    }

    expect run_command("pair.csv --repeat 60s --run 2m") == expected
    expect run_command("- --repeat 60s --run 2m", input: pair) == expected
  })
}

test "bad input is explained, and exits with 2" with scenarios {
  with_tool(() => {
    expect run_command("x --repeat 60s --run 2m")
      == CommandResult { exit_code: 2, stderr: "pendulum-wave: \"x\": no such file or folder\n" }
    expect run_command("- --repeat 60s --run 2m", input: "")
      == CommandResult { exit_code: 2, stderr: "pendulum-wave: there are no pendulums\n" }
  })
}

test "an option outside its range is named, and exits with 2" with scenarios {
  (name, value) = each(
    ("--swing", "0.5"),
    ("--friction", "6"),
    ("--repeat", "0s"),
    ("--reach", "50"),
    ("--strength", "101"),
  )
  with_tool(() => {
    outcome = run_command("pair.csv --repeat 60s --run 2m {name} {value}")
    expect outcome.exit_code == 2 and outcome.stdout == "" and outcome.stderr.contains(name)
  })
}

test "a reader that goes away ends the tool with 141" with scenarios {
  with_tool(() => {
    process = start_command("pair.csv --repeat 60s --run 2m")
    process.close_output()
    expect process.wait_for_exit(1m) == 141
  })
}
