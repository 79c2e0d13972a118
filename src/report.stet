// Words a plan for the weaver, who counts rows and columns from 1.
import unicode
import ./design { Design }
import ./lengths { Millionths }
import ./plan { Measurements, Plan, Work }
import ./slits { Direction, Slit }

// Only a label: all lengths are in the same unit, so nothing is converted.
pub table Unit | symbol: Str {
  mm           | "mm"
  cm           | "cm"
  inch         | "in"
}

pub fn text(design: Design, sizes: Measurements, unit: Unit) -> Text {
  planned = plan.make(design, sizes)
  [
    summary(design, sizes, unit),
    section(planned.upright, :upright, sizes, unit),
    section(planned.sideways, :sideways, sizes, unit),
    recommendation(planned, unit),
  ].join("\n")
}

fn summary(design: Design, sizes: Measurements, unit: Unit) -> Text {
  """
    {dimensions(design, sizes, unit)}
    Slits longer than {unit.show(sizes.max_slit.units)} need closing.
    Positions count from the top left of the design as it's drawn.

    """
}

// Says how the design was read, so that a misreading is easy to see.
pub fn dimensions(design: Design, sizes: Measurements, unit: Unit) -> Text {
  columns = design.column_count().with_noun("column")
  rows = design.row_count().with_noun("row")
  width = unit.show(lengths.of_cells(design.column_count(), sizes.cell_width))
  height = unit.show(lengths.of_cells(design.row_count(), sizes.cell_height))
  "Design: {columns} by {rows}, {width} wide and {height} high."
}

fn section(work: Work, direction: Direction, sizes: Measurements, unit: Unit) -> Text {
  (title, between, beside) = match direction {
    :upright => ("Upright (vertical slits)", "Between columns", "Rows")
    :sideways => ("Sideways (horizontal slits)", "Between rows", "Columns")
  }

  if work.slits.is_empty() { return "{title}: nothing to close.\n" }

  var rows: List<List<Text>> = [[between, beside, "From left", "From top", "Length"]]
  for slit in work.slits { rows.push(slit_row(slit, direction, sizes, unit)) }

  "{title}: {work.slits.size.with_noun("slit")} to close, {unit.show(work.total)} in all.\n"
    + unicode.format_table(rows, [:left, :left, :right, :right, :right])
}

// The distances lead to the slit's top end, or to its left end.
fn slit_row(slit: Slit, direction: Direction, sizes: Measurements, unit: Unit) -> List<Text> {
  start = sizes.start_of(slit, direction)
  [
    "{slit.boundary} and {slit.boundary + 1}",
    if slit.cell_count() == 1 { "{slit.end}" } else { "{slit.start + 1} to {slit.end}" },
    unit.show(start.from_left),
    unit.show(start.from_top),
    unit.show(sizes.length_of(slit, direction)),
  ]
}

fn recommendation(planned: Plan, unit: Unit) -> Text {
  (upright, sideways) = (planned.upright.total, planned.sideways.total)
  verdict = match planned.advice {
    :weave(:upright) => "weave upright, which has {unit.show(sideways - upright)} less to close"
    :weave(:sideways) => "weave sideways, which has {unit.show(upright - sideways)} less to close"
    :tie if upright == 0 => "it's a tie, with nothing to close either way"
    :tie => "it's a tie, with {unit.show(upright)} to close either way"
  }

  "Recommendation: {verdict}.\n"
}

pub fn Unit.show(self, length: Millionths) -> Text { "{lengths.text(length)} {@symbol}" }
