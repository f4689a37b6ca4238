// The command with --worst.
import server/scenarios { CommandResult, run_command, write_file }
import ./main { free_pair, freely, in_gallery, run_freely, with_tool }

// An error in steps of 0.01 mm, which make ties, or of 1 mm, which make pendulums stray.
data Flaw { steps: Int where -9 <= it <= 9, is_small: Bool }

type Flaws = List<Flaw> where 1 <= it.size <= 12
type Wanted = Int where 1 <= it <= 13

// Each way for a pendulum to fail. Only drifting puts it near the top of the table.
table Trouble | options: Str | hold: Str {
  drifting    | "--run 40s"  | "30ms"
  held        | "--run 40s"  | "1h"
  stalling    | "--run 40s --friction 5 --strength 0 --tolerance 500ms" | "30ms"
  untimed     | "--run 1s"   | "30ms"
}

fn words_by_line(text: Str) -> List<List<Text>> {
  text.lines().map(line => line.words().map(word => "{word}"))
}

// What --worst should make of a full report with no frames, going only by its text. Columns may be
// narrower, so this gives each line's words.
fn cut_down(report: Str, count: Size) -> List<List<Text>> {
  lines = words_by_line(report)
  blank = lines.find_where(line => line.is_empty()) else panic("one follows the table")
  var left = copy lines[1..blank], rows = List<List<Text>>()
  while rows.size < count and not left.is_empty() {
    drifts = left.map(row => row[4].replace(".", "").to_int() else panic("it's in tenths"))
    rows.push(
      left.remove(drifts.find(drifts.max() else panic("one is left")) else panic("it's one"))
    )
  }

  own = (rows + left).flat_map(
    row => lines.filter(line => line.first_items(2) == ["Pendulum", row[0]])
  )
  [lines[0]] + rows + [lines[blank]] + own + lines.last_items(2)
}

test "--worst takes only a whole number, 1 or more" with scenarios {
  count = each("0", "00", "-1", "-{"9".repeat(40)}", "1.5", "2.0", "1e3", "all", "+", "")
  stderr = "pendulum-wave: --worst must be a whole number, 1 or more (see --help)\n"
  with_tool(() => {
    expect run_command("pair.csv --repeat 60s --run 4m --worst={count}")
      == CommandResult { exit_code: 2, stderr }
  })
}

test "--worst lists the greatest worst drifts first, whether early or late" with scenarios {
  stdout = """
    #    length  swings  worst drift  last drift  magnet on  string
    4  305.8 mm      54      16.8 ms     16.8 ms       0.0%  shorten 0.35 mm
    3  317.6 mm      53       7.8 ms     -7.8 ms       0.0%  lengthen 0.17 mm

    4 of 4 pendulums stayed within 20ms for 0:00:30.
    The supply was on for 0.0% of that time.

    """
  with_tool(() => {
    expect run_freely(
      "342.9,0.1\n329.9,0\n317.6,-0.4\n305.8,0.2\n",
      "--run 30s --frames 0 --worst 2",
    ) == CommandResult { stdout }
  })
}

test "worst drifts that print the same tie, and the earlier pendulum comes first" with scenarios {
  stdout = """
    #    length  swings  worst drift  last drift  magnet on  string
    4  317.6 mm      53      15.3 ms     15.3 ms       0.0%  shorten 0.33 mm
    2  329.9 mm      52       7.7 ms      7.7 ms       0.0%  shorten 0.17 mm

    4 of 4 pendulums stayed within 20ms for 0:00:30.
    The supply was on for 0.0% of that time.

    """
  with_tool(() => {
    expect run_freely(
      "342.9,0\n329.9,0.041\n329.9,0.042\n317.6,0.1\n",
      "--run 30s --frames 0 --worst 2",
    ) == CommandResult { stdout }
  })
}

test "--worst lists all of a row that has fewer, and leaves the frames alone" with scenarios {
  stdout = """
      | 0:00:20               |
    1 |           .          O|
    2 |      O    .           |
    3 |           O           |

    #    length  swings  worst drift  last drift  magnet on  string
    3  317.6 mm      53      86.0 ms    -86.0 ms       0.0%  lengthen 2.77 mm
    2  329.9 mm      52       3.9 ms      3.9 ms       0.0%  shorten 0.13 mm
    1  342.9 mm      51       0.0 ms      0.0 ms       0.0%  leave as it is

    Pendulum 3 drifted beyond tolerance at 0:00:05.27.
    2 of 3 pendulums stayed within 20ms for 0:00:20.
    The supply was on for 0.0% of that time.

    """
  count = each("3", "9", "+03", "9223372036854775807", "9".repeat(40))
  with_tool(() => {
    expect run_freely("342.9,0\n329.9,0\n317.6,-3\n", "--run 20s --frames 1 --worst {count}")
      == CommandResult { exit_code: 1, stdout }
  })
}

test "the lines about single pendulums come in the table's order" with scenarios {
  stdout = """
    #    length  swings  worst drift  last drift  magnet on  string
    3  317.6 mm      53      58.5 ms    -58.5 ms       0.0%  lengthen 1.27 mm
    1  342.9 mm      51      34.1 ms     34.1 ms       0.0%  shorten 0.80 mm
    4  305.8 mm      54      21.6 ms     21.6 ms       0.0%  shorten 0.45 mm

    Pendulum 3 drifted beyond tolerance at 0:00:10.366.
    Pendulum 1 drifted beyond tolerance at 0:00:17.874.
    Pendulum 4 drifted beyond tolerance at 0:00:27.993.
    1 of 4 pendulums stayed within 20ms for 0:00:30.
    The supply was on for 0.0% of that time.

    """
  with_tool(() => {
    expect run_freely(
      "342.9,0.8\n329.9,0\n317.6,-1.5\n305.8,0.3\n",
      "--run 30s --frames 0 --worst 3",
    ) == CommandResult { exit_code: 1, stdout }
  })
}

test "with --worst, a pendulum's two lines stay together" with scenarios {
  stdout = """
    #    length  swings  worst drift  last drift  magnet on  string
    2  329.9 mm      52    1151.3 ms     -2.3 ms       0.0%  shorten 0.13 mm
    1  342.9 mm      51     750.0 ms    323.5 ms       0.0%  leave as it is

    Pendulum 2 drifted beyond tolerance at 0:00:08.85.
    Pendulum 2 was out for 0:00:04.031 in all, and has been back since 0:00:10.004.
    Pendulum 1 drifted beyond tolerance at 0:00:18.765.
    Pendulum 1 was out for 0:00:13.322 in all, and isn't back.
    1 of 3 pendulums stayed within 20ms for 0:00:30.
    The supply was on for 0.0% of that time.

    """
  with_tool(() => {
    options = "--run 30s {freely} --frames 0 --recover --worst 2"
    expect in_gallery("{free_pair}317.6,-0.2\n", options, "6s,hold,2,2300ms\n17s,hold,1,1500ms\n")
      == CommandResult { exit_code: 1, stdout }
  })
}

test "a pendulum that drifted is named though it's left out of the table" with scenarios {
  stdout = """
    #    length  swings  worst drift  last drift  magnet on  string
    3  317.6 mm      53      58.5 ms    -58.5 ms       0.0%  lengthen 1.27 mm

    Pendulum 3 drifted beyond tolerance at 0:00:10.366.
    Pendulum 1 drifted beyond tolerance at 0:00:17.874.
    Pendulum 4 drifted beyond tolerance at 0:00:15.216.
    1 of 4 pendulums stayed within 20ms for 0:00:30.
    The supply was on for 0.0% of that time.

    """
  with_tool(() => {
    expect run_freely(
      "342.9,0.8\n329.9,0\n317.6,-1.5\n305.8,0.7\n",
      "--run 30s --frames 0 --worst 1",
    ) == CommandResult { exit_code: 1, stdout }
  })
}

test "balls that are still held are named though the table has only a sound one" with scenarios {
  stdout = """
    #    length  swings  worst drift  last drift  magnet on  string
    2  329.9 mm      52       5.9 ms      5.9 ms       0.0%  shorten 0.13 mm

    Pendulum 1 was still held.
    Pendulum 1 was out for 0:00:18.028 in all, and isn't back.
    Pendulum 3 was still held.
    Pendulum 3 was out for 0:00:09.988 in all, and isn't back.
    1 of 3 pendulums stayed within 20ms for 0:00:30.
    The supply was on for 0.0% of that time.

    """
  with_tool(() => {
    options = "--run 30s {freely} --frames 0 --worst 1"
    expect in_gallery("{free_pair}317.6,-0.2\n", options, "12s,hold,1,1h\n20s,hold,3,1h\n")
      == CommandResult { exit_code: 1, stdout }
  })
}

test "a pendulum that's left out widens no column, but is still named and counted" with scenarios {
  lines = [3, 4, 5, 6, 7, 8, 9, 10].map(number => {
    "Pendulum {number} was still held.\n"
      + "Pendulum {number} was out for 0:00:23.297 in all, and isn't back.\n"
  })

  stdout = """
    #    length  swings  worst drift  last drift  magnet on  string
    2  329.9 mm      52       5.9 ms      5.9 ms       0.0%  shorten 0.13 mm

    Pendulum 1 was still held.
    Pendulum 1 was out for 0:00:28.028 in all, and isn't back.
    {lines.join("")}1 of 10 pendulums stayed within 20ms for 0:00:30.
    The supply was on for 0.0% of that time.

    """
  with_tool(() => {
    row = free_pair + "3974.4,0\n".repeat(8)
    holds = List.filled_by(10, i => if i == 1 { "" } else { "0s,hold,{i + 1},1h\n" }).join("")
    expect in_gallery(row, "--run 30s {freely} --frames 0 --worst 1", holds)
      == CommandResult { exit_code: 1, stdout }
  })
}

test "in any row, --worst only cuts down the full report's table and reorders its lines" (
  flaws: Flaws,
  count: Wanted,
  trouble: Trouble,
  recovers: Bool,
  has_events: Bool,
) with scenarios {
  lines = flaws.map(flaw => "342.9,{flaw.steps}{if flaw.is_small { "e-2" } else { "" }}\n")
  var command = "row.csv --repeat 60s {trouble.options} --frames 0"
  if recovers { command.add(" --recover") }
  if has_events { command.add(" --events day.csv") }
  with_tool(() => {
    write_file("row.csv", "length_mm,error_mm\n{lines.join("")}")
    hold = "9s,hold,{flaws.size},{trouble.hold}"
    write_file("day.csv", "at,what,pendulum,amount\n{hold}\n20s,cut,1,5s\n")
    (full, short) = (run_command(command), run_command("{command} --worst {count}"))
    expect short.exit_code == full.exit_code
    expect words_by_line(short.stdout) == cut_down(full.stdout, count)
  })
}
