// The loom sheets that the whole command prints, with no fold.
import server/scenarios
import ./main { expect_printed, five_by_four, one_by_one, tree }

test "the loom sheet for README.md's example" with scenarios {
  expect_printed("{five_by_four} --max-slit 10 --loom upright", tree, """
    Design: 8 columns by 7 rows, 40 mm wide and 28 mm high.
    Weave upright, from the front: 8 columns by 7 rows on the loom.
    Start at the design's bottom edge, with its left edge on your left.

    2 joins in 2 slits.
    Row  Between columns  From left  From bottom  Colors
    3    3 and 4              15 mm         8 mm  . and B
    3    5 and 6              25 mm         8 mm  B and .

    The longest opening left is 4 mm.
    Woven sideways, it would need 4 joins.

    """)
}

test "from the back, left and right swap" with scenarios {
  expect_printed(
    "--cell-width 0.25 --cell-height 0.1 --max-slit 0.3 --unit inch --loom upright --from-back",
    "RBB\nRBB\nRBB\nRBG\nRBG\nRBG\nRBG\nYBG\nYBG\nYBG\nYBB\nYBB\n",
    """
      Design: 3 columns by 12 rows, 0.75 in wide and 1.2 in high.
      Weave upright, from the back: 3 columns by 12 rows on the loom.
      Start at the design's bottom edge, with its right edge on your left.

      4 joins in 2 slits.
      Row  Between columns  From left  From bottom  Colors
      4    2 and 3             0.5 in       0.3 in  B and Y
      6    1 and 2            0.25 in       0.5 in  G and B
      7    2 and 3             0.5 in       0.6 in  B and R
      10   2 and 3             0.5 in       0.9 in  B and R

      The longest opening left is 0.3 in.
      Woven sideways, it would need 0 joins.

      """,
  )
}

test "a sideways sheet starts at the design's left edge" with scenarios {
  expect_printed(
    "--cell-width 5 --cell-height 2 --max-slit 10 --loom sideways",
    "sky sky sky sky sky sun\nsea sea sea sea sea sea\nsea sand sand sand sea sea\n",
    """
      Design: 6 columns by 3 rows, 30 mm wide and 6 mm high.
      Weave sideways, from the front: 3 columns by 6 rows on the loom.
      Start at the design's left edge, with its top edge on your left.

      3 joins in 2 slits.
      Row  Between columns  From left  From bottom  Colors
      3    1 and 2               2 mm        10 mm  sky and sea
      3    2 and 3               4 mm        10 mm  sea and sand
      5    1 and 2               2 mm        20 mm  sky and sea

      The longest opening left is 10 mm.
      Woven upright, it would need 0 joins.

      """,
  )
}

test "a sideways sheet from the back names a spreadsheet's colors without their quotes"
    with scenarios {
  expect_printed(
    "--cell-width 1.5 --cell-height 0.4 --max-slit 2 --unit cm --loom sideways --from-back",
    "dark red, dark red,\"tan, pale\",\"tan, pale\"\nblue,blue,blue,blue\nblue,blue,gold,gold\n",
    """
      Design: 4 columns by 3 rows, 6 cm wide and 1.2 cm high.
      Weave sideways, from the back: 3 columns by 4 rows on the loom.
      Start at the design's left edge, with its bottom edge on your left.

      3 joins in 2 slits.
      Row  Between columns  From left  From bottom  Colors
      2    2 and 3             0.8 cm       1.5 cm  blue and dark red
      4    1 and 2             0.4 cm       4.5 cm  gold and blue
      4    2 and 3             0.8 cm       4.5 cm  blue and tan, pale

      The longest opening left is 1.5 cm.
      Woven upright, it would need 0 joins.

      """,
  )
}

test "the best direction is the recommended one, even if it needs more joins" with scenarios {
  expect_printed(
    "--cell-width 2 --cell-height 5 --max-slit 5 --loom best",
    "AAAAAAAB\nCCCCCCCB\nCCCCCCCB\n",
    """
      Design: 8 columns by 3 rows, 16 mm wide and 15 mm high.
      Weave sideways, from the front: 3 columns by 8 rows on the loom.
      Start at the design's left edge, with its top edge on your left.

      2 joins in 1 slit.
      Row  Between columns  From left  From bottom  Colors
      3    1 and 2               5 mm         4 mm  A and C
      6    1 and 2               5 mm        10 mm  A and C

      The longest opening left is 4 mm.
      Woven upright, it would need 1 join.

      """,
  )
}

test "on a tie, the best direction is upright" with scenarios {
  expect_printed(
    "--cell-width 3 --cell-height 3 --max-slit 0 --loom best",
    "AB\nBB\n",
    """
      Design: 2 columns by 2 rows, 6 mm wide and 6 mm high.
      Weave upright, from the front: 2 columns by 2 rows on the loom.
      Start at the design's bottom edge, with its left edge on your left.

      1 join in 1 slit.
      Row  Between columns  From left  From bottom  Colors
      2    1 and 2               3 mm         3 mm  A and B

      The longest opening left is 0 mm.
      Woven sideways, it would need 1 join.

      """,
  )
}

test "a sheet with no joins still gives the longest opening" with scenarios {
  expect_printed(
    "{five_by_four} --max-slit 8 --loom upright",
    "AAB\nAAB\nAAA\n",
    """
      Design: 3 columns by 3 rows, 15 mm wide and 12 mm high.
      Weave upright, from the front: 3 columns by 3 rows on the loom.
      Start at the design's bottom edge, with its left edge on your left.

      No joins are needed.

      The longest opening left is 8 mm.
      Woven sideways, it would need 0 joins.

      """,
  )
}

test "a sheet has a column for each emoji that's seen apart" with scenarios {
  expect_printed(
    "{one_by_one} --max-slit 1 --format letters --loom upright",
    "🟦🏽🏽👍🏽👍\u{200b}🏽🇫🇷🇦\u{200b}🇧\n".repeat(2),
    """
      Design: 9 columns by 2 rows, 9 mm wide and 2 mm high.
      Weave upright, from the front: 9 columns by 2 rows on the loom.
      Start at the design's bottom edge, with its left edge on your left.

      7 joins in 7 slits.
      Row  Between columns  From left  From bottom  Colors
      2    1 and 2               1 mm         1 mm  🟦 and 🏽
      2    3 and 4               3 mm         1 mm  🏽 and 👍🏽
      2    4 and 5               4 mm         1 mm  👍🏽 and 👍
      2    5 and 6               5 mm         1 mm  👍 and 🏽
      2    6 and 7               6 mm         1 mm  🏽 and 🇫🇷
      2    7 and 8               7 mm         1 mm  🇫🇷 and 🇦
      2    8 and 9               8 mm         1 mm  🇦 and 🇧

      The longest opening left is 1 mm.
      Woven sideways, it would need 0 joins.

      """,
  )
}

test "emoji are seen apart among a byte-order mark, accents and CR line ends" with scenarios {
  expect_printed(
    "{one_by_one} --max-slit 0 --loom upright",
    "\u{feff}🏽e\u{301}\u{e9}\r🏽👍\u{200b}🏽\r",
    """
      Design: 3 columns by 2 rows, 3 mm wide and 2 mm high.
      Weave upright, from the front: 3 columns by 2 rows on the loom.
      Start at the design's bottom edge, with its left edge on your left.

      3 joins in 2 slits.
      Row  Between columns  From left  From bottom  Colors
      1    1 and 2               1 mm         0 mm  🏽 and 👍
      1    2 and 3               2 mm         0 mm  👍 and 🏽
      2    1 and 2               1 mm         1 mm  🏽 and \u{e9}

      The longest opening left is 0 mm.
      Woven sideways, it would need 2 joins.

      """,
  )
}

test "emoji inside a word stay in one cell, whatever parts them as letters" with scenarios {
  expect_printed("{one_by_one} --max-slit 1 --loom upright", "👍\u{200b}🏽 👍🏽 🟦🏽\n".repeat(2), """
    Design: 3 columns by 2 rows, 3 mm wide and 2 mm high.
    Weave upright, from the front: 3 columns by 2 rows on the loom.
    Start at the design's bottom edge, with its left edge on your left.

    1 join in 1 slit.
    Row  Between columns  From left  From bottom  Colors
    2    2 and 3               2 mm         1 mm  👍🏽 and 🟦🏽

    The longest opening left is 1 mm.
    Woven sideways, it would need 0 joins.

    """)
}

test "a sheet prints a name's spaces as one, and a capital or no space still differs"
    with scenarios {
  expect_printed(
    "{one_by_one} --max-slit 1 --loom upright",
    "dark red,\"dark \u{a0}red\",Dark\u{2009}red,darkred\n".repeat(2),
    """
      Design: 4 columns by 2 rows, 4 mm wide and 2 mm high.
      Weave upright, from the front: 4 columns by 2 rows on the loom.
      Start at the design's bottom edge, with its left edge on your left.

      2 joins in 2 slits.
      Row  Between columns  From left  From bottom  Colors
      2    2 and 3               2 mm         1 mm  dark red and Dark red
      2    3 and 4               3 mm         1 mm  Dark red and darkred

      The longest opening left is 1 mm.
      Woven sideways, it would need 0 joins.

      """,
  )
}
