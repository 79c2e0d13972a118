// These tests run the real main on a simulated machine. Those here are about its input, output and
// options. The command_*.tests files have the rest, and share these helpers.
import server/scenarios { CommandResult, run_command, start_command }

pub const sizes = "--cell-width 3 --cell-height 2 --max-slit 4"
pub const five_by_four = "--cell-width 5 --cell-height 4"
pub const one_by_one = "--cell-width 1 --cell-height 1"

const flag = "RGG\nRWW\nRBB\n"
pub const tree = "...GG...\n..GGGG..\n.GGGGGG.\n...BB...\n...BB...\n...BB...\nEEEEEEEE\n"

pub const flag_report = """
  Design: 3 columns by 3 rows, 9 mm wide and 6 mm high.
  Slits longer than 4 mm need closing.
  Positions count from the top left of the design as it's drawn.

  Upright (vertical slits): 1 slit to close, 6 mm in all.
  Between columns  Rows    From left  From top  Length
  1 and 2          1 to 3       3 mm      0 mm    6 mm

  Sideways (horizontal slits): 2 slits to close, 12 mm in all.
  Between rows  Columns  From left  From top  Length
  1 and 2       2 to 3        3 mm      2 mm    6 mm
  2 and 3       2 to 3        3 mm      4 mm    6 mm

  Recommendation: weave upright, which has 6 mm less to close.

  """

pub fn with_tool(scene: fn()) {
  scenarios.run(main, autostart: false, files: [("flag.txt", flag)], scene)
}

pub fn expect_printed(command: Str, input: Str, printed: Str) {
  with_tool(() => {
    expect run_command(command, input: input) == CommandResult { stdout: printed }
  })
}

pub fn refusal(exit_code: u8, message: Str) -> CommandResult {
  CommandResult { exit_code, stderr: "slits: {message}\n" }
}

test "the design comes from a file or from standard input" with scenarios {
  expect_printed("{sizes} flag.txt", "", flag_report)
  expect_printed(sizes, flag, flag_report)
  expect_printed("{sizes} -", flag, flag_report)
}

test "a reader that stops early, as head does, ends the command as it would any other"
    with scenarios {
  with_tool(() => {
    process = start_command("{sizes} flag.txt")
    process.close_output()
    expect process.wait_for_exit(1m) == 141
  })
}

test "any option but --fold may be repeated, and its last value is used" with scenarios {
  first = "--cell-width 9 --cell-height 9 --max-slit 9 --unit cm --format words --loom sideways"
  last = "{sizes} --unit mm --format letters --loom upright --from-back --fold 2 flag.txt"
  with_tool(() => {
    expect run_command("{first} --from-back {last}")
      == CommandResult { stdout: run_command(last).stdout }
  })
}

test "a repeated limit and direction give the sheet for their last values" with scenarios {
  expect_printed(
    "--max-slit 9 --loom sideways --cell-width 2 --cell-height 1 "
      + "--max-slit 2 --loom upright --fold 2 -",
    "AB\nAB\nAB\n",
    """
      Design: 2 columns by 3 rows, 4 mm wide and 3 mm high.
      Weave upright, from the front: 2 columns by 3 rows on the loom.
      Start at the design's bottom edge, with its left edge on your left.
      The fold is in row 2.

      1 join in 1 slit.
      Row  Between columns  From left  From bottom  Colors
      1    1 and 2               2 mm         0 mm  A and B

      The longest opening left is 2 mm.
      Woven sideways, it would need 0 joins.

      """,
  )
}

test "the help doesn't offer a second --fold" with scenarios {
  with_tool(() => {
    help = run_command(each("--help", "-h"))
    expect (help.exit_code, help.stderr) == (0, "")
    expect help.stdout.lines().has(
      "  --fold ROW            move this loom row's joins one row lower, where --max-slit allows"
    )
  })
}
