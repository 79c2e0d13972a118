// The loom sheets that the whole command prints with --fold.
import server/scenarios
import ./main { expect_printed, five_by_four, one_by_one, tree }

test "a fold moves the joins in its row one row lower" with scenarios {
  expect_printed("{five_by_four} --max-slit 10 --loom upright --fold 3", tree, """
    Design: 8 columns by 7 rows, 40 mm wide and 28 mm high.
    Weave upright, from the front: 8 columns by 7 rows on the loom.
    Start at the design's bottom edge, with its left edge on your left.
    The fold is in row 3.

    2 joins in 2 slits.
    Row  Between columns  From left  From bottom  Colors
    2    3 and 4              15 mm         4 mm  . and B
    2    5 and 6              25 mm         4 mm  B and .

    The longest opening left is 8 mm.
    Woven sideways, it would need 4 joins.

    """)
}

test "a moved join's colors and place in the table go by its new row" with scenarios {
  expect_printed("{five_by_four} --max-slit 10 --loom sideways --fold 4", tree, """
    Design: 8 columns by 7 rows, 40 mm wide and 28 mm high.
    Weave sideways, from the front: 7 columns by 8 rows on the loom.
    Start at the design's left edge, with its top edge on your left.
    The fold is in row 4.

    4 joins in 2 slits.
    Row  Between columns  From left  From bottom  Colors
    3    3 and 4              12 mm        10 mm  G and .
    3    6 and 7              24 mm        10 mm  . and E
    6    3 and 4              12 mm        25 mm  G and .
    6    6 and 7              24 mm        25 mm  . and E

    The longest opening left is 10 mm.
    Woven upright, it would need 2 joins.

    """)
}

test "from the back, the fold moves the same joins" with scenarios {
  expect_printed("{five_by_four} --max-slit 10 --loom sideways --from-back --fold 4", tree, """
    Design: 8 columns by 7 rows, 40 mm wide and 28 mm high.
    Weave sideways, from the back: 7 columns by 8 rows on the loom.
    Start at the design's left edge, with its bottom edge on your left.
    The fold is in row 4.

    4 joins in 2 slits.
    Row  Between columns  From left  From bottom  Colors
    3    1 and 2               4 mm        10 mm  E and .
    3    4 and 5              16 mm        10 mm  . and G
    6    1 and 2               4 mm        25 mm  E and .
    6    4 and 5              16 mm        25 mm  . and G

    The longest opening left is 10 mm.
    Woven upright, it would need 2 joins.

    """)
}

test "a fold in a row with no joins is still named, and may be the last row" with scenarios {
  expect_printed("{five_by_four} --max-slit 10 --loom sideways --fold 8", tree, """
    Design: 8 columns by 7 rows, 40 mm wide and 28 mm high.
    Weave sideways, from the front: 7 columns by 8 rows on the loom.
    Start at the design's left edge, with its top edge on your left.
    The fold is in row 8.

    4 joins in 2 slits.
    Row  Between columns  From left  From bottom  Colors
    3    6 and 7              24 mm        10 mm  . and E
    4    3 and 4              12 mm        15 mm  G and B
    6    3 and 4              12 mm        25 mm  G and .
    6    6 and 7              24 mm        25 mm  . and E

    The longest opening left is 10 mm.
    Woven upright, it would need 2 joins.

    """)
}

test "the longest opening follows a moved join, in the best direction" with scenarios {
  expect_printed(
    "--cell-width 0.25 --cell-height 0.5 --max-slit 1 --unit inch --loom best --fold 8",
    "red red tan tan red red tan tan red red\n".repeat(3)
      + "blue blue blue blue blue gold gold gold gold gold\n",
    """
      Design: 10 columns by 4 rows, 2.5 in wide and 2 in high.
      Weave sideways, from the front: 4 columns by 10 rows on the loom.
      Start at the design's left edge, with its top edge on your left.
      The fold is in row 8.

      2 joins in 1 slit.
      Row  Between columns  From left  From bottom  Colors
      4    3 and 4             1.5 in      0.75 in  tan and blue
      7    3 and 4             1.5 in       1.5 in  tan and gold

      The longest opening left is 0.75 in.
      Woven upright, it would need 4 joins.

      """,
  )
}

test "a join stays in the fold if moving it would leave an opening over the limit" with scenarios {
  expect_printed("{five_by_four} --max-slit 10 --loom sideways --fold 3", tree, """
    Design: 8 columns by 7 rows, 40 mm wide and 28 mm high.
    Weave sideways, from the front: 7 columns by 8 rows on the loom.
    Start at the design's left edge, with its top edge on your left.
    The fold is in row 3.
    1 join stays in the fold, to keep within your limit.

    4 joins in 2 slits.
    Row  Between columns  From left  From bottom  Colors
    3    6 and 7              24 mm        10 mm  . and E
    4    3 and 4              12 mm        15 mm  G and B
    6    3 and 4              12 mm        25 mm  G and .
    6    6 and 7              24 mm        25 mm  . and E

    The longest opening left is 10 mm.
    Woven upright, it would need 2 joins.

    """)
}

test "the sheet counts the joins that stay in the fold, from the back too" with scenarios {
  expect_printed(
    "{one_by_one} --max-slit 3 --loom upright --from-back --fold 4",
    "ABAA\n".repeat(5) + "ABAC\n".repeat(6),
    """
      Design: 4 columns by 11 rows, 4 mm wide and 11 mm high.
      Weave upright, from the back: 4 columns by 11 rows on the loom.
      Start at the design's bottom edge, with its right edge on your left.
      The fold is in row 4.
      2 joins stay in the fold, to keep within your limit.

      5 joins in 3 slits.
      Row  Between columns  From left  From bottom  Colors
      3    1 and 2               1 mm         2 mm  C and A
      4    2 and 3               2 mm         3 mm  A and B
      4    3 and 4               3 mm         3 mm  B and A
      8    2 and 3               2 mm         7 mm  A and B
      8    3 and 4               3 mm         7 mm  B and A

      The longest opening left is 3 mm.
      Woven sideways, it would need 0 joins.

      """,
  )
}
