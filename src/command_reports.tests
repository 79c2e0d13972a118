// The reports that the whole command prints.
import server/scenarios
import ./main { expect_printed, five_by_four, flag_report, one_by_one, sizes, tree }

const two_stripes_report = """
  Design: 2 columns by 3 rows, 10 mm wide and 12 mm high.
  Slits longer than 10 mm need closing.
  Positions count from the top left of the design as it's drawn.

  Upright (vertical slits): 1 slit to close, 12 mm in all.
  Between columns  Rows    From left  From top  Length
  1 and 2          1 to 3       5 mm      0 mm   12 mm

  Sideways (horizontal slits): nothing to close.

  Recommendation: weave sideways, which has 12 mm less to close.

  """

test "the tree gets the report that README.md shows" with scenarios {
  expect_printed("{five_by_four} --max-slit 10", tree, """
    Design: 8 columns by 7 rows, 40 mm wide and 28 mm high.
    Slits longer than 10 mm need closing.
    Positions count from the top left of the design as it's drawn.

    Upright (vertical slits): 2 slits to close, 24 mm in all.
    Between columns  Rows    From left  From top  Length
    3 and 4          4 to 6      15 mm     12 mm   12 mm
    5 and 6          4 to 6      25 mm     12 mm   12 mm

    Sideways (horizontal slits): 2 slits to close, 70 mm in all.
    Between rows  Columns  From left  From top  Length
    3 and 4       2 to 7        5 mm     12 mm   30 mm
    6 and 7       1 to 8        0 mm     24 mm   40 mm

    Recommendation: weave upright, which has 46 mm less to close.

    """)
}

test "totals that are equal only in exact decimals are a tie" with scenarios {
  expect_printed(
    "--cell-width 0.1 --cell-height 0.15 --max-slit 0 --unit cm",
    "ABB\nBAA\n",
    """
      Design: 3 columns by 2 rows, 0.3 cm wide and 0.3 cm high.
      Slits longer than 0 cm need closing.
      Positions count from the top left of the design as it's drawn.

      Upright (vertical slits): 1 slit to close, 0.3 cm in all.
      Between columns  Rows    From left  From top  Length
      1 and 2          1 to 2     0.1 cm      0 cm  0.3 cm

      Sideways (horizontal slits): 1 slit to close, 0.3 cm in all.
      Between rows  Columns  From left  From top  Length
      1 and 2       1 to 3        0 cm   0.15 cm  0.3 cm

      Recommendation: it's a tie, with 0.3 cm to close either way.

      """,
  )
}

test "the unit labels the lengths, and doesn't convert them" with scenarios {
  expect_printed("{sizes} --unit inch flag.txt", "", flag_report.replace(" mm", " in"))
}

test "each format gives the same report" with scenarios {
  expect_printed(sizes, "red green green\nred white white\nred blue blue\n", flag_report)
  expect_printed(sizes, "1,20,20\r\n1,3,3\r\n1,2,2\r\n", flag_report)
  expect_printed("{sizes} --format letters", ",..\n,;;\n,##\n", flag_report)
}

test "margins are ignored after a row, in a spreadsheet and if the format is named" with scenarios {
  expect_printed(
    "{five_by_four} --max-slit 10 --format letters",
    "  RB\n\tRB\n  \n RB\n",
    two_stripes_report,
  )
  expect_printed(
    "{five_by_four} --max-slit 10",
    "RBB \n\nRBB\nRBB  \n",
    two_stripes_report.replace("2 columns by 3 rows, 10", "3 columns by 3 rows, 15"),
  )
  expect_printed(
    "{five_by_four} --max-slit 5",
    "  red, red\n  tan, tan\n",
    """
      Design: 2 columns by 2 rows, 10 mm wide and 8 mm high.
      Slits longer than 5 mm need closing.
      Positions count from the top left of the design as it's drawn.

      Upright (vertical slits): nothing to close.

      Sideways (horizontal slits): 1 slit to close, 10 mm in all.
      Between rows  Columns  From left  From top  Length
      1 and 2       1 to 2        0 mm      4 mm   10 mm

      Recommendation: weave upright, which has 10 mm less to close.

      """,
  )
}

test "a tab after each semicolon doesn't make the separator unclear" with scenarios {
  expect_printed("{five_by_four} --max-slit 10", "red;\tblue\n".repeat(3), two_stripes_report)
}

test "with --format tabs, a comma can be a color" with scenarios {
  expect_printed("{one_by_one} --max-slit 1 --format tabs", ".\t,\t.\n".repeat(2), """
    Design: 3 columns by 2 rows, 3 mm wide and 2 mm high.
    Slits longer than 1 mm need closing.
    Positions count from the top left of the design as it's drawn.

    Upright (vertical slits): 2 slits to close, 4 mm in all.
    Between columns  Rows    From left  From top  Length
    1 and 2          1 to 2       1 mm      0 mm    2 mm
    2 and 3          1 to 2       2 mm      0 mm    2 mm

    Sideways (horizontal slits): nothing to close.

    Recommendation: weave sideways, which has 4 mm less to close.

    """)
}

test "an unseen character before an accent doesn't make a slit" with scenarios {
  expect_printed("{five_by_four} --max-slit 10", "\u{e9}e\u{200b}\u{301}\n".repeat(3), """
    Design: 2 columns by 3 rows, 10 mm wide and 12 mm high.
    Slits longer than 10 mm need closing.
    Positions count from the top left of the design as it's drawn.

    Upright (vertical slits): nothing to close.

    Sideways (horizontal slits): nothing to close.

    Recommendation: it's a tie, with nothing to close either way.

    """)
}

test "skin-tone swatches get the report that letters would" with scenarios {
  expect_printed("{one_by_one} --max-slit 1", "🏻🏻🏿🏿\n".repeat(3), """
    Design: 4 columns by 3 rows, 4 mm wide and 3 mm high.
    Slits longer than 1 mm need closing.
    Positions count from the top left of the design as it's drawn.

    Upright (vertical slits): 1 slit to close, 3 mm in all.
    Between columns  Rows    From left  From top  Length
    2 and 3          1 to 3       2 mm      0 mm    3 mm

    Sideways (horizontal slits): nothing to close.

    Recommendation: weave sideways, which has 3 mm less to close.

    """)
}

test "the kind and number of spaces in a name don't make a slit" with scenarios {
  design = "dark red,dark\u{a0}red,dark  red\n".repeat(2)
  expect_printed("{one_by_one} --max-slit 1", design, """
    Design: 3 columns by 2 rows, 3 mm wide and 2 mm high.
    Slits longer than 1 mm need closing.
    Positions count from the top left of the design as it's drawn.

    Upright (vertical slits): nothing to close.

    Sideways (horizontal slits): nothing to close.

    Recommendation: it's a tie, with nothing to close either way.

    """)
}
