import ./grid
import ./sketches { Sketch }

fn upright_sheet(design: Str, cell_height: lengths.CellSize, max_slit: lengths.Limit) -> Text {
  sizes = Measurements { cell_width: 1.5, cell_height, max_slit }
  text(grid.read(design), sizes, :mm, :upright, :front)
}

test "a design of one cell needs no joins, and has no opening" {
  expect upright_sheet("A", cell_height: 2, max_slit: 0) == """
    Design: 1 column by 1 row, 1.5 mm wide and 2 mm high.
    Weave upright, from the front: 1 column by 1 row on the loom.
    Start at the design's bottom edge, with its left edge on your left.

    No joins are needed.

    The longest opening left is 0 mm.
    Woven sideways, it would need 0 joins.

    """
}

test "a name is printed whole, whatever its width and even with a tab inside it" {
  expect upright_sheet("🟥,dark red\nred\ttan,b", cell_height: 2, max_slit: 1.5) == """
    Design: 2 columns by 2 rows, 3 mm wide and 4 mm high.
    Weave upright, from the front: 2 columns by 2 rows on the loom.
    Start at the design's bottom edge, with its left edge on your left.

    2 joins in 1 slit.
    Row  Between columns  From left  From bottom  Colors
    1    1 and 2             1.5 mm         0 mm  red\ttan and b
    2    1 and 2             1.5 mm         2 mm  🟥 and dark red

    The longest opening left is 0 mm.
    Woven sideways, it would need 1 join.

    """
}

test "counts have commas, and a column is as wide as its widest number" {
  expect upright_sheet("AB\n".repeat(1502), cell_height: 1000.125, max_slit: 501_000) == """
    Design: 2 columns by 1,502 rows, 3 mm wide and 1502187.75 mm high.
    Weave upright, from the front: 2 columns by 1,502 rows on the loom.
    Start at the design's bottom edge, with its left edge on your left.

    2 joins in 1 slit.
    Row   Between columns  From left     From bottom  Colors
    501   1 and 2             1.5 mm     500062.5 mm  A and B
    1002  1 and 2             1.5 mm  1001125.125 mm  A and B

    The longest opening left is 500062.5 mm.
    Woven sideways, it would need 0 joins.

    """
}

test "the count of joins that stay in the fold has commas" {
  sizes = Measurements { cell_width: 1, cell_height: 1, max_slit: 0 }
  sheet = text(grid.read("AB".repeat(501)), sizes, :mm, :upright, :front, fold: 1)
  expect sheet.lines()[4] == "1,001 joins stay in the fold, to keep within your limit."
}

type OpenRows = Int where 0 <= it <= 4

// This reads only the printed sheet, so it holds however the joins are placed.
test "no join is listed in the fold's row without being counted below the fold's line" (
  drawn: Sketch,
  open_rows: OpenRows,
  choice: Choice,
  side: Side,
) {
  design = grid.read(Sketch { ..drawn, notation: :letters }.text(), :letters)
  sizes = Measurements { cell_width: 1, cell_height: 1, max_slit: lengths.Measure(open_rows) }
  last_row = slits.cells_along_warp(design, loom.choose_direction(choice, design, sizes))
  for fold in 1..=last_row {
    sheet = text(design, sizes, :mm, choice, side, fold)
    lines = sheet.lines()
    listed = lines.count(line => line.starts_with("{fold} ") and line.contains(" mm "))
    expect lines[3] == "The fold is in row {fold}."
    expect lines[4] == match listed {
      0 => ""
      1 => "1 join stays in the fold, to keep within your limit."
      else => "{listed} joins stay in the fold, to keep within your limit."
    }
  }
}
