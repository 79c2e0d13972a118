import ./grid

fn report_on(
  design: Str,
  cell_width: lengths.CellSize,
  max_slit: lengths.Limit,
  unit: Unit = :mm,
) -> Text {
  text(grid.read(design), Measurements { cell_width, cell_height: 2, max_slit }, unit)
}

test "each slit is listed with its position and length" {
  expect report_on("AABC\nAABB\nDDDB", cell_width: 1.5, max_slit: 1.5) == """
    Design: 4 columns by 3 rows, 6 mm wide and 6 mm high.
    Slits longer than 1.5 mm need closing.
    Positions count from the top left of the design as it's drawn.

    Upright (vertical slits): 3 slits to close, 8 mm in all.
    Between columns  Rows    From left  From top  Length
    2 and 3          1 to 2       3 mm      0 mm    4 mm
    3 and 4          1          4.5 mm      0 mm    2 mm
    3 and 4          3          4.5 mm      4 mm    2 mm

    Sideways (horizontal slits): 1 slit to close, 4.5 mm in all.
    Between rows  Columns  From left  From top  Length
    2 and 3       1 to 3        0 mm      4 mm  4.5 mm

    Recommendation: weave sideways, which has 3.5 mm less to close.

    """
}

test "a design with no long slits is a tie" {
  expect report_on("A", cell_width: 1, max_slit: 0, unit: :inch) == """
    Design: 1 column by 1 row, 1 in wide and 2 in high.
    Slits longer than 0 in need closing.
    Positions count from the top left of the design as it's drawn.

    Upright (vertical slits): nothing to close.

    Sideways (horizontal slits): nothing to close.

    Recommendation: it's a tie, with nothing to close either way.

    """
}

test "the report ends with the advice" {
  expect report_on("AB\nBA", cell_width: 2.25, max_slit: 0, unit: :cm)
    .ends_with("\nRecommendation: weave upright, which has 0.5 cm less to close.\n")
  expect report_on("AB\nBA", cell_width: 2, max_slit: 0)
    .ends_with("\nRecommendation: it's a tie, with 4 mm to close either way.\n")
}
