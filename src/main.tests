// These tests run the real main on a simulated machine.
import server/scenarios { CommandResult, run_command }

const sizes = "--cell-width 3 --cell-height 2 --max-slit 4"

const flag_report = """
  Design: 3 columns by 3 rows, 9 mm wide and 6 mm high.
  Slits longer than 4 mm need closing.
  Positions count from the top left of the design as it's drawn.

  Upright (vertical slits): 1 slit to close, 6 mm in all.
  Between columns  Rows    From left  From top  Length
  1 and 2          1 to 3       3 mm      0 mm    6 mm

  Sideways (horizontal slits): 2 slits to close, 12 mm in all.
  Between rows  Columns  From left  From top  Length
  1 and 2       2 to 3        3 mm      2 mm    6 mm
  2 and 3       2 to 3        3 mm      4 mm    6 mm

  Recommendation: weave upright, which has 6 mm less to close.

  """

const flag = "RGG\nRWW\nRBB\n"

fn with_tool(scene: fn()) {
  scenarios.run(main, autostart: false, files: [("flag.txt", flag)], scene)
}

fn refusal(exit_code: u8, message: Str) -> CommandResult {
  CommandResult { exit_code, stderr: "slits: {message}\n" }
}

test "the design comes from a file or from standard input" with scenarios {
  with_tool(() => {
    expect run_command("{sizes} flag.txt") == CommandResult { stdout: flag_report }
    expect run_command(sizes, input: flag) == CommandResult { stdout: flag_report }
    expect run_command("{sizes} -", input: flag) == CommandResult { stdout: flag_report }
  })
}

test "each format gives the same report" with scenarios {
  with_tool(() => {
    expect run_command(sizes, input: "red green green\nred white white\nred blue blue\n").stdout
      == flag_report
    expect run_command(sizes, input: "1,20,20\r\n1,3,3\r\n1,2,2\r\n").stdout == flag_report
    expect run_command("{sizes} --format letters", input: ",..\n,;;\n,##\n").stdout == flag_report
  })
}

test "the unit labels the lengths, and doesn't convert them" with scenarios {
  with_tool(() => {
    expect run_command("{sizes} --unit inch flag.txt").stdout == flag_report.replace(" mm", " in")
  })
}

test "a bad design is refused, with no report" with scenarios {
  with_tool(() => {
    expect run_command(sizes, input: "") == refusal(1, "the design has no cells")
    expect run_command(sizes, input: "AB\nA\n")
      == refusal(1, "line 2 has 1 cell, but the first row has 2")
    expect run_command(sizes, input: "a,b\n,b\n") == refusal(1, "line 2 has no color in column 1")
    expect run_command("{sizes} missing") == refusal(2, "\"missing\": no such file or folder")
  })
}

test "a bad measurement is refused, with no report" with scenarios {
  with_tool(() => {
    expect run_command("--cell-width 0 --cell-height 1 --max-slit 1 flag.txt")
      == refusal(2, "--cell-width: has to be more than 0 (see --help)")
    expect run_command("--cell-width 1 --cell-height -1 --max-slit 1 flag.txt")
      == refusal(2, "--cell-height: has to be more than 0 (see --help)")
    expect run_command("--cell-width 1 --cell-height 1 --max-slit -1 flag.txt")
      == refusal(2, "--max-slit: can't be negative (see --help)")
    expect run_command("--cell-width 1 --cell-height 1 flag.txt")
      == refusal(2, "--max-slit is needed (see --help)")
    for length in ["wide", "nan", "2mm", "0.0000001"] {
      expect run_command("--cell-width {length} --cell-height 1 --max-slit 1 flag.txt")
        == refusal(2, "--cell-width has to be a number with at most 6 decimal places (see --help)")
    }
  })
}
