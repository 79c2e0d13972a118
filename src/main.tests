// These tests run the real main on a simulated machine.
import server/scenarios { CommandResult, run_command, start_command, write_file }
import ./loom { Choice }
import ./model { Settings, decimal_text }
import ./sketches { Sketch, spaces }

const sizes = "--cell-width 3 --cell-height 2 --max-slit 4"

const flag_report = """
  Design: 3 columns by 3 rows, 9 mm wide and 6 mm high.
  Slits longer than 4 mm need closing.
  Positions count from the top left of the design as it's drawn.

  Upright (vertical slits): 1 slit to close, 6 mm in all.
  Between columns  Rows    From left  From top  Length
  1 and 2          1 to 3       3 mm      0 mm    6 mm

  Sideways (horizontal slits): 2 slits to close, 12 mm in all.
  Between rows  Columns  From left  From top  Length
  1 and 2       2 to 3        3 mm      2 mm    6 mm
  2 and 3       2 to 3        3 mm      4 mm    6 mm

  Recommendation: weave upright, which has 6 mm less to close.

  """

const flag = "RGG\nRWW\nRBB\n"

fn with_tool(scene: fn()) {
  scenarios.run(main, autostart: false, files: [("flag.txt", flag)], scene)
}

fn refusal(exit_code: u8, message: Str) -> CommandResult {
  CommandResult { exit_code, stderr: "slits: {message}\n" }
}

test "the design comes from a file or from standard input" with scenarios {
  expect_printed("{sizes} flag.txt", "", flag_report)
  expect_printed(sizes, flag, flag_report)
  expect_printed("{sizes} -", flag, flag_report)
}

test "each format gives the same report" with scenarios {
  expect_printed(sizes, "red green green\nred white white\nred blue blue\n", flag_report)
  expect_printed(sizes, "1,20,20\r\n1,3,3\r\n1,2,2\r\n", flag_report)
  expect_printed("{sizes} --format letters", ",..\n,;;\n,##\n", flag_report)
}

const two_stripes_report = """
  Design: 2 columns by 3 rows, 10 mm wide and 12 mm high.
  Slits longer than 10 mm need closing.
  Positions count from the top left of the design as it's drawn.

  Upright (vertical slits): 1 slit to close, 12 mm in all.
  Between columns  Rows    From left  From top  Length
  1 and 2          1 to 3       5 mm      0 mm   12 mm

  Sideways (horizontal slits): nothing to close.

  Recommendation: weave sideways, which has 12 mm less to close.

  """

const five_by_four = "--cell-width 5 --cell-height 4"
const one_by_one = "--cell-width 1 --cell-height 1"

test "margins are ignored after a row, in a spreadsheet and if the format is named" with scenarios {
  expect_printed(
    "{five_by_four} --max-slit 10 --format letters",
    "  RB\n\tRB\n  \n RB\n",
    two_stripes_report,
  )
  expect_printed(
    "{five_by_four} --max-slit 10",
    "RBB \n\nRBB\nRBB  \n",
    two_stripes_report.replace("2 columns by 3 rows, 10", "3 columns by 3 rows, 15"),
  )
  expect_printed(
    "{five_by_four} --max-slit 5",
    "  red, red\n  tan, tan\n",
    """
      Design: 2 columns by 2 rows, 10 mm wide and 8 mm high.
      Slits longer than 5 mm need closing.
      Positions count from the top left of the design as it's drawn.

      Upright (vertical slits): nothing to close.

      Sideways (horizontal slits): 1 slit to close, 10 mm in all.
      Between rows  Columns  From left  From top  Length
      1 and 2       1 to 2        0 mm      4 mm   10 mm

      Recommendation: weave upright, which has 10 mm less to close.

      """,
  )
}

test "a tab after each semicolon doesn't make the separator unclear" with scenarios {
  expect_printed("{five_by_four} --max-slit 10", "red;\tblue\n".repeat(3), two_stripes_report)
}

test "an unseen character before an accent doesn't make a slit" with scenarios {
  expect_printed("{five_by_four} --max-slit 10", "\u{e9}e\u{200b}\u{301}\n".repeat(3), """
    Design: 2 columns by 3 rows, 10 mm wide and 12 mm high.
    Slits longer than 10 mm need closing.
    Positions count from the top left of the design as it's drawn.

    Upright (vertical slits): nothing to close.

    Sideways (horizontal slits): nothing to close.

    Recommendation: it's a tie, with nothing to close either way.

    """)
}

test "the unit labels the lengths, and doesn't convert them" with scenarios {
  expect_printed("{sizes} --unit inch flag.txt", "", flag_report.replace(" mm", " in"))
}

test "a bad design is refused, with no report" with scenarios {
  with_tool(() => {
    expect run_command(sizes, input: "") == refusal(1, "the design has no cells")
    expect run_command(sizes, input: "AB\nA\n")
      == refusal(1, "line 2 has 1 cell, but the first row has 2")
    expect run_command(sizes, input: "a,b\n,b\n") == refusal(1, "line 2 has no color in column 1")
    expect run_command(sizes, input: "a\tb\n\t\na\tb\n")
      == refusal(1, "line 2 has no color in column 1")
    expect run_command(sizes, input: "a,b\n\n\"a,b\n")
      == refusal(1, "line 3 isn't valid CSV: a quote isn't closed")
    expect run_command(sizes, input: "255,0,0\t0,0,255\n".repeat(each(1, 2))) == refusal(
      1,
      "every row has both commas and tabs, so say which divide the cells, with "
        + "--format commas or --format tabs",
    )
    expect run_command(sizes, input: "AB\nA\u{0}\n")
      == refusal(1, "line 2 has a control character, so the design isn't plain UTF-8 text")
    write_file("latin1.txt", [0xe9, 0x0a])
    expect run_command("{sizes} latin1.txt") == refusal(1, "the design isn't UTF-8 text")
    expect run_command("{sizes} missing") == refusal(2, "\"missing\": no such file or folder")
  })
}

fn leading_space_refusal(line_number: Int) -> CommandResult {
  refusal(
    1,
    "line {line_number} begins with a space or a tab, so give the background a symbol such as "
      + "\".\", or pass --format letters or --format words to ignore it",
  )
}

test "a design that's drawn on spaces is refused, with no report" with scenarios {
  (input, line_number) = each(
    ("RR   \n RR  \n  RR \n   RR\n", 2),
    ("  R  \n  R  \n", 1),
    ("RRRR\n    \nRRRR\n", 2),
    ("\u{feff}\u{3000}🟩\n🟩🟩🟩\n", 1),
    ("red red\n\n\tred red\n", 3),
    ("RR\nRRR\n RR\n", 3),
  )

  with_tool(() => {
    expect run_command(sizes, input: input) == leading_space_refusal(line_number)
  })
}

test "a background of any kind of space is refused, if it reaches the design's left edge" (
  drawn: Sketch,
  row_pick: u8,
  space_pick: u8,
) with scenarios {
  sketch = Sketch { ..drawn, notation: each(:letters, :words), prefers_guess: true }
  yarns = sketch.yarns()
  background = yarns[Int(row_pick) % yarns.size][0]
  space = spaces.char_list()[Int(space_pick) % spaces.char_count()]
  var cells = sketch.written_cells()
  for row, edit names in cells {
    for column, edit name in names {
      // A tab further along the line could make the design a spreadsheet.
      shown = if space == '\t' and column > 0 { " " } else { "{space}" }
      if yarns[row][column] == background { name = sketch.cells[row][column].unseen.text + shown }
    }
  }

  first_row = yarns.find_where(row => row[0] == background) else panic("it's from the first column")
  expected = if yarns.all(row => row.all(yarn => yarn == background)) {
    refusal(1, "the design has no cells")
  } else {
    leading_space_refusal(sketch.line_number_of(first_row))
  }

  with_tool(() => {
    expect run_command(sizes, input: sketch.text_of(cells)) == expected
  })
}

test "a bad measurement is refused, with no report" with scenarios {
  with_tool(() => {
    expect run_command("--cell-width 0 --cell-height 1 --max-slit 1 flag.txt")
      == refusal(2, "--cell-width: has to be more than 0 (see --help)")
    expect run_command("--cell-width 1 --cell-height -1 --max-slit 1 flag.txt")
      == refusal(2, "--cell-height: has to be more than 0 (see --help)")
    expect run_command("{one_by_one} --max-slit -1 flag.txt")
      == refusal(2, "--max-slit: can't be negative (see --help)")
    expect run_command("{one_by_one} flag.txt") == refusal(2, "--max-slit is needed (see --help)")
    for length in ["wide", "nan", "2mm", "0.0000001"] {
      expect run_command("--cell-width {length} --cell-height 1 --max-slit 1 flag.txt")
        == refusal(2, "--cell-width has to be a number with at most 6 decimal places (see --help)")
    }
  })
}

test "a reader that stops early, as head does, ends the command as it would any other"
    with scenarios {
  with_tool(() => {
    process = start_command("{sizes} flag.txt")
    process.close_output()
    expect process.wait_for_exit(1m) == 141
  })
}

fn expect_printed(command: Str, input: Str, printed: Str) {
  with_tool(() => {
    expect run_command(command, input: input) == CommandResult { stdout: printed }
  })
}

test "the loom sheet for README.md's example" with scenarios {
  expect_printed("{five_by_four} --max-slit 10 --loom upright", tree, """
    Design: 8 columns by 7 rows, 40 mm wide and 28 mm high.
    Weave upright, from the front: 8 columns by 7 rows on the loom.
    Start at the design's bottom edge, with its left edge on your left.

    2 joins in 2 slits.
    Row  Between columns  From left  From bottom  Colors
    3    3 and 4              15 mm         8 mm  . and B
    3    5 and 6              25 mm         8 mm  B and .

    The longest opening left is 4 mm.
    Woven sideways, it would need 4 joins.

    """)
}

test "from the back, left and right swap" with scenarios {
  expect_printed(
    "--cell-width 0.25 --cell-height 0.1 --max-slit 0.3 --unit inch --loom upright --from-back",
    "RBB\nRBB\nRBB\nRBG\nRBG\nRBG\nRBG\nYBG\nYBG\nYBG\nYBB\nYBB\n",
    """
      Design: 3 columns by 12 rows, 0.75 in wide and 1.2 in high.
      Weave upright, from the back: 3 columns by 12 rows on the loom.
      Start at the design's bottom edge, with its right edge on your left.

      4 joins in 2 slits.
      Row  Between columns  From left  From bottom  Colors
      4    2 and 3             0.5 in       0.3 in  B and Y
      6    1 and 2            0.25 in       0.5 in  G and B
      7    2 and 3             0.5 in       0.6 in  B and R
      10   2 and 3             0.5 in       0.9 in  B and R

      The longest opening left is 0.3 in.
      Woven sideways, it would need 0 joins.

      """,
  )
}

test "a sideways sheet starts at the design's left edge" with scenarios {
  expect_printed(
    "--cell-width 5 --cell-height 2 --max-slit 10 --loom sideways",
    "sky sky sky sky sky sun\nsea sea sea sea sea sea\nsea sand sand sand sea sea\n",
    """
      Design: 6 columns by 3 rows, 30 mm wide and 6 mm high.
      Weave sideways, from the front: 3 columns by 6 rows on the loom.
      Start at the design's left edge, with its top edge on your left.

      3 joins in 2 slits.
      Row  Between columns  From left  From bottom  Colors
      3    1 and 2               2 mm        10 mm  sky and sea
      3    2 and 3               4 mm        10 mm  sea and sand
      5    1 and 2               2 mm        20 mm  sky and sea

      The longest opening left is 10 mm.
      Woven upright, it would need 0 joins.

      """,
  )
}

test "a sideways sheet from the back names a spreadsheet's colors without their quotes"
    with scenarios {
  expect_printed(
    "--cell-width 1.5 --cell-height 0.4 --max-slit 2 --unit cm --loom sideways --from-back",
    "dark red, dark red,\"tan, pale\",\"tan, pale\"\nblue,blue,blue,blue\nblue,blue,gold,gold\n",
    """
      Design: 4 columns by 3 rows, 6 cm wide and 1.2 cm high.
      Weave sideways, from the back: 3 columns by 4 rows on the loom.
      Start at the design's left edge, with its bottom edge on your left.

      3 joins in 2 slits.
      Row  Between columns  From left  From bottom  Colors
      2    2 and 3             0.8 cm       1.5 cm  blue and dark red
      4    1 and 2             0.4 cm       4.5 cm  gold and blue
      4    2 and 3             0.8 cm       4.5 cm  blue and tan, pale

      The longest opening left is 1.5 cm.
      Woven upright, it would need 0 joins.

      """,
  )
}

test "the best direction is the recommended one, even if it needs more joins" with scenarios {
  expect_printed(
    "--cell-width 2 --cell-height 5 --max-slit 5 --loom best",
    "AAAAAAAB\nCCCCCCCB\nCCCCCCCB\n",
    """
      Design: 8 columns by 3 rows, 16 mm wide and 15 mm high.
      Weave sideways, from the front: 3 columns by 8 rows on the loom.
      Start at the design's left edge, with its top edge on your left.

      2 joins in 1 slit.
      Row  Between columns  From left  From bottom  Colors
      3    1 and 2               5 mm         4 mm  A and C
      6    1 and 2               5 mm        10 mm  A and C

      The longest opening left is 4 mm.
      Woven upright, it would need 1 join.

      """,
  )
}

test "on a tie, the best direction is upright" with scenarios {
  expect_printed(
    "--cell-width 3 --cell-height 3 --max-slit 0 --loom best",
    "AB\nBB\n",
    """
      Design: 2 columns by 2 rows, 6 mm wide and 6 mm high.
      Weave upright, from the front: 2 columns by 2 rows on the loom.
      Start at the design's bottom edge, with its left edge on your left.

      1 join in 1 slit.
      Row  Between columns  From left  From bottom  Colors
      2    1 and 2               3 mm         3 mm  A and B

      The longest opening left is 0 mm.
      Woven sideways, it would need 1 join.

      """,
  )
}

test "a sheet with no joins still gives the longest opening" with scenarios {
  expect_printed(
    "{five_by_four} --max-slit 8 --loom upright",
    "AAB\nAAB\nAAA\n",
    """
      Design: 3 columns by 3 rows, 15 mm wide and 12 mm high.
      Weave upright, from the front: 3 columns by 3 rows on the loom.
      Start at the design's bottom edge, with its left edge on your left.

      No joins are needed.

      The longest opening left is 8 mm.
      Woven sideways, it would need 0 joins.

      """,
  )
}

test "skin-tone swatches get the report that letters would" with scenarios {
  expect_printed("{one_by_one} --max-slit 1", "🏻🏻🏿🏿\n".repeat(3), """
    Design: 4 columns by 3 rows, 4 mm wide and 3 mm high.
    Slits longer than 1 mm need closing.
    Positions count from the top left of the design as it's drawn.

    Upright (vertical slits): 1 slit to close, 3 mm in all.
    Between columns  Rows    From left  From top  Length
    2 and 3          1 to 3       2 mm      0 mm    3 mm

    Sideways (horizontal slits): nothing to close.

    Recommendation: weave sideways, which has 3 mm less to close.

    """)
}

test "a sheet has a column for each emoji that's seen apart" with scenarios {
  expect_printed(
    "{one_by_one} --max-slit 1 --format letters --loom upright",
    "🟦🏽🏽👍🏽👍\u{200b}🏽🇫🇷🇦\u{200b}🇧\n".repeat(2),
    """
      Design: 9 columns by 2 rows, 9 mm wide and 2 mm high.
      Weave upright, from the front: 9 columns by 2 rows on the loom.
      Start at the design's bottom edge, with its left edge on your left.

      7 joins in 7 slits.
      Row  Between columns  From left  From bottom  Colors
      2    1 and 2               1 mm         1 mm  🟦 and 🏽
      2    3 and 4               3 mm         1 mm  🏽 and 👍🏽
      2    4 and 5               4 mm         1 mm  👍🏽 and 👍
      2    5 and 6               5 mm         1 mm  👍 and 🏽
      2    6 and 7               6 mm         1 mm  🏽 and 🇫🇷
      2    7 and 8               7 mm         1 mm  🇫🇷 and 🇦
      2    8 and 9               8 mm         1 mm  🇦 and 🇧

      The longest opening left is 1 mm.
      Woven sideways, it would need 0 joins.

      """,
  )
}

test "the kind and number of spaces in a name don't make a slit" with scenarios {
  design = "dark red,dark\u{a0}red,dark  red\n".repeat(2)
  expect_printed("{one_by_one} --max-slit 1", design, """
    Design: 3 columns by 2 rows, 3 mm wide and 2 mm high.
    Slits longer than 1 mm need closing.
    Positions count from the top left of the design as it's drawn.

    Upright (vertical slits): nothing to close.

    Sideways (horizontal slits): nothing to close.

    Recommendation: it's a tie, with nothing to close either way.

    """)
}

test "a sheet prints a name's spaces as one, and a capital or no space still differs"
    with scenarios {
  expect_printed(
    "{one_by_one} --max-slit 1 --loom upright",
    "dark red,\"dark \u{a0}red\",Dark\u{2009}red,darkred\n".repeat(2),
    """
      Design: 4 columns by 2 rows, 4 mm wide and 2 mm high.
      Weave upright, from the front: 4 columns by 2 rows on the loom.
      Start at the design's bottom edge, with its left edge on your left.

      2 joins in 2 slits.
      Row  Between columns  From left  From bottom  Colors
      2    2 and 3               2 mm         1 mm  dark red and Dark red
      2    3 and 4               3 mm         1 mm  Dark red and darkred

      The longest opening left is 1 mm.
      Woven sideways, it would need 0 joins.

      """,
  )
}

test "an unknown direction is a wrong option, and so is --from-back without --loom" with scenarios {
  with_tool(() => {
    expect run_command("{five_by_four} --max-slit 10 --from-back", input: "AB\nAB\nAB\n")
      == refusal(2, "--from-back needs --loom (see --help)")
    expect run_command("{sizes} --loom diagonal flag.txt")
      == refusal(2, "--loom has to be one of upright, sideways, best (see --help)")
  })
}

test "a design that gets no report gets no sheet" with scenarios {
  with_tool(() => {
    expect run_command("{sizes} --loom best", input: "AB\nA\n")
      == refusal(1, "line 2 has 1 cell, but the first row has 2")
    expect run_command("{sizes} --loom upright", input: "AB\n B\n") == leading_space_refusal(2)
  })
}

const tree = "...GG...\n..GGGG..\n.GGGGGG.\n...BB...\n...BB...\n...BB...\nEEEEEEEE\n"

test "a fold moves the joins in its row one row lower" with scenarios {
  expect_printed("{five_by_four} --max-slit 10 --loom upright --fold 3", tree, """
    Design: 8 columns by 7 rows, 40 mm wide and 28 mm high.
    Weave upright, from the front: 8 columns by 7 rows on the loom.
    Start at the design's bottom edge, with its left edge on your left.
    The fold is in row 3.

    2 joins in 2 slits.
    Row  Between columns  From left  From bottom  Colors
    2    3 and 4              15 mm         4 mm  . and B
    2    5 and 6              25 mm         4 mm  B and .

    The longest opening left is 8 mm.
    Woven sideways, it would need 4 joins.

    """)
}

test "a moved join's colors and place in the table go by its new row" with scenarios {
  expect_printed("{five_by_four} --max-slit 10 --loom sideways --fold 4", tree, """
    Design: 8 columns by 7 rows, 40 mm wide and 28 mm high.
    Weave sideways, from the front: 7 columns by 8 rows on the loom.
    Start at the design's left edge, with its top edge on your left.
    The fold is in row 4.

    4 joins in 2 slits.
    Row  Between columns  From left  From bottom  Colors
    3    3 and 4              12 mm        10 mm  G and .
    3    6 and 7              24 mm        10 mm  . and E
    6    3 and 4              12 mm        25 mm  G and .
    6    6 and 7              24 mm        25 mm  . and E

    The longest opening left is 10 mm.
    Woven upright, it would need 2 joins.

    """)
}

test "from the back, the fold moves the same joins" with scenarios {
  expect_printed("{five_by_four} --max-slit 10 --loom sideways --from-back --fold 4", tree, """
    Design: 8 columns by 7 rows, 40 mm wide and 28 mm high.
    Weave sideways, from the back: 7 columns by 8 rows on the loom.
    Start at the design's left edge, with its bottom edge on your left.
    The fold is in row 4.

    4 joins in 2 slits.
    Row  Between columns  From left  From bottom  Colors
    3    1 and 2               4 mm        10 mm  E and .
    3    4 and 5              16 mm        10 mm  . and G
    6    1 and 2               4 mm        25 mm  E and .
    6    4 and 5              16 mm        25 mm  . and G

    The longest opening left is 10 mm.
    Woven upright, it would need 2 joins.

    """)
}

test "a fold in a row with no joins is still named, and may be the last row" with scenarios {
  expect_printed("{five_by_four} --max-slit 10 --loom sideways --fold 8", tree, """
    Design: 8 columns by 7 rows, 40 mm wide and 28 mm high.
    Weave sideways, from the front: 7 columns by 8 rows on the loom.
    Start at the design's left edge, with its top edge on your left.
    The fold is in row 8.

    4 joins in 2 slits.
    Row  Between columns  From left  From bottom  Colors
    3    6 and 7              24 mm        10 mm  . and E
    4    3 and 4              12 mm        15 mm  G and B
    6    3 and 4              12 mm        25 mm  G and .
    6    6 and 7              24 mm        25 mm  . and E

    The longest opening left is 10 mm.
    Woven upright, it would need 2 joins.

    """)
}

test "the longest opening follows a moved join, in the best direction" with scenarios {
  expect_printed(
    "--cell-width 0.25 --cell-height 0.5 --max-slit 1 --unit inch --loom best --fold 8",
    "red red tan tan red red tan tan red red\n".repeat(3)
      + "blue blue blue blue blue gold gold gold gold gold\n",
    """
      Design: 10 columns by 4 rows, 2.5 in wide and 2 in high.
      Weave sideways, from the front: 4 columns by 10 rows on the loom.
      Start at the design's left edge, with its top edge on your left.
      The fold is in row 8.

      2 joins in 1 slit.
      Row  Between columns  From left  From bottom  Colors
      4    3 and 4             1.5 in      0.75 in  tan and blue
      7    3 and 4             1.5 in       1.5 in  tan and gold

      The longest opening left is 0.75 in.
      Woven upright, it would need 4 joins.

      """,
  )
}

test "a join stays in the fold if moving it would leave an opening over the limit" with scenarios {
  expect_printed("{five_by_four} --max-slit 10 --loom sideways --fold 3", tree, """
    Design: 8 columns by 7 rows, 40 mm wide and 28 mm high.
    Weave sideways, from the front: 7 columns by 8 rows on the loom.
    Start at the design's left edge, with its top edge on your left.
    The fold is in row 3.
    1 join stays in the fold, to keep within your limit.

    4 joins in 2 slits.
    Row  Between columns  From left  From bottom  Colors
    3    6 and 7              24 mm        10 mm  . and E
    4    3 and 4              12 mm        15 mm  G and B
    6    3 and 4              12 mm        25 mm  G and .
    6    6 and 7              24 mm        25 mm  . and E

    The longest opening left is 10 mm.
    Woven upright, it would need 2 joins.

    """)
}

test "the sheet counts the joins that stay in the fold, from the back too" with scenarios {
  expect_printed(
    "{one_by_one} --max-slit 3 --loom upright --from-back --fold 4",
    "ABAA\n".repeat(5) + "ABAC\n".repeat(6),
    """
      Design: 4 columns by 11 rows, 4 mm wide and 11 mm high.
      Weave upright, from the back: 4 columns by 11 rows on the loom.
      Start at the design's bottom edge, with its right edge on your left.
      The fold is in row 4.
      2 joins stay in the fold, to keep within your limit.

      5 joins in 3 slits.
      Row  Between columns  From left  From bottom  Colors
      3    1 and 2               1 mm         2 mm  C and A
      4    2 and 3               2 mm         3 mm  A and B
      4    3 and 4               3 mm         3 mm  B and A
      8    2 and 3               2 mm         7 mm  A and B
      8    3 and 4               3 mm         7 mm  B and A

      The longest opening left is 3 mm.
      Woven sideways, it would need 0 joins.

      """,
  )
}

test "a fold has to be a row on the loom, in the direction that's woven" with scenarios {
  (options, message) = each(
    ("upright --fold 8", "--fold: has to be from 1 to 7, the last row on the loom"),
    ("best --fold 8", "--fold: has to be from 1 to 7, the last row on the loom"),
    ("sideways --fold 9", "--fold: has to be from 1 to 8, the last row on the loom"),
    ("upright --fold {Int.max_value()}", "--fold: has to be from 1 to 7, the last row on the loom"),
    ("upright --fold 0", "--fold: has to be from 1 to the last row on the loom"),
    ("upright --fold -1", "--fold: has to be from 1 to the last row on the loom"),
    ("upright --fold 2.5", "--fold has to be an integer"),
    ("upright --fold top", "--fold has to be an integer"),
    ("upright --fold 99999999999999999999", "--fold is out of range"),
    ("upright --fold", "--fold needs a value after it: ROW"),
  )

  with_tool(() => {
    expect run_command("{five_by_four} --max-slit 10 --loom {options}", input: tree)
      == refusal(2, "{message} (see --help)")
  })
}

test "--fold without --loom is a wrong option" with scenarios {
  with_tool(() => {
    expect run_command("{five_by_four} --max-slit 10 --fold 3", input: tree)
      == refusal(2, "--fold needs --loom (see --help)")
  })
}

test "a second --fold is a wrong option, even in the same row" with scenarios {
  options = each(
    "--loom upright --fold 7 --fold 10",
    "--fold=7 --loom upright --fold 7",
    "--loom upright --fold 4 --fold=7 --fold 10",
  )

  with_tool(() => {
    expect run_command("{one_by_one} --max-slit 3 {options}", input: "AB\n".repeat(12))
      == refusal(2, "--fold: can only be given once (see --help)")
  })
}

test "the help doesn't offer a second --fold" with scenarios {
  with_tool(() => {
    help = run_command(each("--help", "-h"))
    expect (help.exit_code, help.stderr) == (0, "")
    expect help.stdout.lines().has(
      "  --fold ROW            move this loom row's joins one row lower, where --max-slit allows"
    )
  })
}

test "any option but --fold may be repeated, and its last value is used" with scenarios {
  first = "--cell-width 9 --cell-height 9 --max-slit 9 --unit cm --format words --loom sideways"
  last = "{sizes} --unit mm --format letters --loom upright --from-back --fold 2 flag.txt"
  with_tool(() => {
    expect run_command("{first} --from-back {last}")
      == CommandResult { stdout: run_command(last).stdout }
  })
}

test "a mistake in the design comes before a fold that's above its last row" with scenarios {
  with_tool(() => {
    expect run_command("{sizes} --loom upright --fold 9", input: "AB\nA\n")
      == refusal(1, "line 2 has 1 cell, but the first row has 2")
    expect run_command("{sizes} --loom upright --fold 9", input: "AB\n\nA\n")
      == refusal(1, "line 3 has 1 cell, but the first row has 2")
  })
}

test "the tree gets the report that README.md shows" with scenarios {
  expect_printed("{five_by_four} --max-slit 10", tree, """
    Design: 8 columns by 7 rows, 40 mm wide and 28 mm high.
    Slits longer than 10 mm need closing.
    Positions count from the top left of the design as it's drawn.

    Upright (vertical slits): 2 slits to close, 24 mm in all.
    Between columns  Rows    From left  From top  Length
    3 and 4          4 to 6      15 mm     12 mm   12 mm
    5 and 6          4 to 6      25 mm     12 mm   12 mm

    Sideways (horizontal slits): 2 slits to close, 70 mm in all.
    Between rows  Columns  From left  From top  Length
    3 and 4       2 to 7        5 mm     12 mm   30 mm
    6 and 7       1 to 8        0 mm     24 mm   40 mm

    Recommendation: weave upright, which has 46 mm less to close.

    """)
}

test "totals that are equal only in exact decimals are a tie" with scenarios {
  expect_printed(
    "--cell-width 0.1 --cell-height 0.15 --max-slit 0 --unit cm",
    "ABB\nBAA\n",
    """
      Design: 3 columns by 2 rows, 0.3 cm wide and 0.3 cm high.
      Slits longer than 0 cm need closing.
      Positions count from the top left of the design as it's drawn.

      Upright (vertical slits): 1 slit to close, 0.3 cm in all.
      Between columns  Rows    From left  From top  Length
      1 and 2          1 to 2     0.1 cm      0 cm  0.3 cm

      Sideways (horizontal slits): 1 slit to close, 0.3 cm in all.
      Between rows  Columns  From left  From top  Length
      1 and 2       1 to 3        0 cm   0.15 cm  0.3 cm

      Recommendation: it's a tie, with 0.3 cm to close either way.

      """,
  )
}

test "with --format tabs, a comma can be a color" with scenarios {
  expect_printed("{one_by_one} --max-slit 1 --format tabs", ".\t,\t.\n".repeat(2), """
    Design: 3 columns by 2 rows, 3 mm wide and 2 mm high.
    Slits longer than 1 mm need closing.
    Positions count from the top left of the design as it's drawn.

    Upright (vertical slits): 2 slits to close, 4 mm in all.
    Between columns  Rows    From left  From top  Length
    1 and 2          1 to 2       1 mm      0 mm    2 mm
    2 and 3          1 to 2       2 mm      0 mm    2 mm

    Sideways (horizontal slits): nothing to close.

    Recommendation: weave sideways, which has 4 mm less to close.

    """)
}

test "a repeated limit and direction give the sheet for their last values" with scenarios {
  expect_printed(
    "--max-slit 9 --loom sideways --cell-width 2 --cell-height 1 "
      + "--max-slit 2 --loom upright --fold 2 -",
    "AB\nAB\nAB\n",
    """
      Design: 2 columns by 3 rows, 4 mm wide and 3 mm high.
      Weave upright, from the front: 2 columns by 3 rows on the loom.
      Start at the design's bottom edge, with its left edge on your left.
      The fold is in row 2.

      1 join in 1 slit.
      Row  Between columns  From left  From bottom  Colors
      1    1 and 2               2 mm         0 mm  A and B

      The longest opening left is 2 mm.
      Woven sideways, it would need 0 joins.

      """,
  )
}

test "emoji are seen apart among a byte-order mark, accents and CR line ends" with scenarios {
  expect_printed(
    "{one_by_one} --max-slit 0 --loom upright",
    "\u{feff}🏽e\u{301}\u{e9}\r🏽👍\u{200b}🏽\r",
    """
      Design: 3 columns by 2 rows, 3 mm wide and 2 mm high.
      Weave upright, from the front: 3 columns by 2 rows on the loom.
      Start at the design's bottom edge, with its left edge on your left.

      3 joins in 2 slits.
      Row  Between columns  From left  From bottom  Colors
      1    1 and 2               1 mm         0 mm  🏽 and 👍
      1    2 and 3               2 mm         0 mm  👍 and 🏽
      2    1 and 2               1 mm         1 mm  🏽 and \u{e9}

      The longest opening left is 0 mm.
      Woven sideways, it would need 2 joins.

      """,
  )
}

test "emoji inside a word stay in one cell, whatever parts them as letters" with scenarios {
  expect_printed("{one_by_one} --max-slit 1 --loom upright", "👍\u{200b}🏽 👍🏽 🟦🏽\n".repeat(2), """
    Design: 3 columns by 2 rows, 3 mm wide and 2 mm high.
    Weave upright, from the front: 3 columns by 2 rows on the loom.
    Start at the design's bottom edge, with its left edge on your left.

    1 join in 1 slit.
    Row  Between columns  From left  From bottom  Colors
    2    2 and 3               2 mm         1 mm  👍🏽 and 🟦🏽

    The longest opening left is 1 mm.
    Woven sideways, it would need 0 joins.

    """)
}

type Few = Int where 1 <= it <= 5
type Fine = Int where 1 <= it <= 20_000_000

// Small whole numbers and tenths often tie. A dozen vast cells overflow 64 bits.
type Length = whole(Few) | tenths(Few) | fine(Fine) | vast(Fine)

fn Length.millionths(self) -> i128 {
  match self {
    :whole(count) => i128(count) * 1_000_000
    :tenths(count) => i128(count) * 100_000
    :fine(count) => count
    :vast(short_by) => i128(Int.max_value()) + 1 - short_by
  }
}

type OpenCells = Int where 0 <= it <= 6
type Nudge = Int where -1 <= it <= 1

// A limit matters most where it's within a millionth of a slit's length.
type MaxSlit = unrelated(Length) | cells_wide(OpenCells, Nudge) | cells_high(OpenCells, Nudge)

fn MaxSlit.millionths(self, width: Length, height: Length) -> i128 {
  wanted = match self {
    :unrelated(length) => length.millionths()
    :cells_wide(count, nudge) => width.millionths() * count + nudge
    :cells_high(count, nudge) => height.millionths() * count + nudge
  }

  min(max(wanted, 0), i128(Int.max_value()))
}

table UnitChoice | option: Str    | symbol: Str {
  left_out       | ""             | "mm"
  mm             | " --unit mm"   | "mm"
  cm             | " --unit cm"   | "cm"
  inch           | " --unit inch" | "in"
}

// Returns the model's settings, and the options that say the same.
fn generated_options(
  sketch: Sketch,
  width: Length,
  height: Length,
  limit: MaxSlit,
  unit: UnitChoice,
) -> (Settings, Text) {
  settings = Settings {
    width: width.millionths(),
    height: height.millionths(),
    limit: limit.millionths(width, height),
    symbol: unit.symbol,
  }

  var command =
    "--cell-width {decimal_text(settings.width)} --cell-height {decimal_text(settings.height)}"
  command.add(" --max-slit {decimal_text(settings.limit)}{unit.option}")
  if sketch.format_name() is some(name) { command.add(" --format {name}") }
  (settings, command)
}

test "the whole report matches a plain model" (
  sketch: Sketch,
  width: Length,
  height: Length,
  limit: MaxSlit,
  unit: UnitChoice,
) with scenarios {
  (settings, command) = generated_options(sketch, width, height, limit, unit)
  with_tool(() => {
    expect run_command(command, input: sketch.text())
      == CommandResult { stdout: model.report(sketch.yarns(), settings) }
  })
}

test "the whole loom sheet matches a plain model, in each direction and from each side" (
  sketch: Sketch,
  width: Length,
  height: Length,
  limit: MaxSlit,
  unit: UnitChoice,
) with scenarios {
  (settings, command) = generated_options(sketch, width, height, limit, unit)
  with_tool(() => {
    for direction in ["upright", "sideways", "best"] {
      for (option, from_back) in [("", false), (" --from-back", true)] {
        expected = model.sheet(sketch, settings, direction, from_back) else panic("it has no fold")
        expect run_command("{command} --loom {direction}{option}", input: sketch.text())
          == CommandResult { stdout: expected }
      }
    }
  })
}

test "a sheet with a fold in any row matches a plain model, and a higher fold is refused" (
  sketch: Sketch,
  width: Length,
  height: Length,
  limit: MaxSlit,
  choice: Choice,
) with scenarios {
  (settings, command) = generated_options(sketch, width, height, limit, :left_out)
  with_tool(() => {
    for fold in 1..=13 {
      for (option, from_back) in [("", false), (" --from-back", true)] {
        outcome =
          run_command("{command} --loom {choice.name}{option} --fold {fold}", input: sketch.text())
        expected = model.sheet(sketch, settings, choice.name, from_back, fold) else {
          expect outcome == refusal(
            2,
            "--fold: has to be from 1 to {fold - 1}, the last row on the loom (see --help)",
          )
          return
        }

        expect outcome == CommandResult { stdout: expected }
      }
    }
  })
}
