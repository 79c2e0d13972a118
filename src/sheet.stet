// Words a loom sheet for the weaver, who counts rows and columns from 1.
import unicode
import ./design { Design }
import ./joins { Fold }
import ./lengths
import ./loom { Choice, Setup, Side, Step }
import ./plan { Measurements }
import ./report { Unit }
import ./slits

pub data FoldAboveLoom { last_row: Size }

pub fn text(
  design: Design,
  sizes: Measurements,
  unit: Unit,
  choice: Choice,
  side: Side,
  fold: Fold? = none,
) -> Text {
  claim fails
    == (fold is some(row)
      and row > match loom.choose_direction(choice, design, sizes) {
        :upright => design.rows.size
        :sideways => design.rows[0].size
      })

  setup = Setup { direction: loom.choose_direction(choice, design, sizes), side }
  last_row = slits.cells_along_warp(design, setup.direction)
  if fold is some(row) and row > last_row { fail FoldAboveLoom { last_row } }

  joining = joins.place(design, setup.direction, sizes, fold)
  steps = setup.steps(design, joining.joins)
  other = setup.direction.other()
  other_count = joins.place(design, other, sizes).joins.size
  fold_lines = if fold is some(row) { folding(row, steps) } else { "" }
  """
    {report.dimensions(design, sizes, unit)}
    {setting_up(design, setup)}
    {fold_lines}
    {join_list(design, steps, joining.slit_count, setup, sizes, unit)}
    The longest opening left is {unit.show(joining.longest_opening)}.
    Woven {other.name}, it would need {other_count.with_noun("join")}.

    """
}

fn setting_up(design: Design, setup: Setup) -> Text {
  columns = slits.cells_across_warp(design, setup.direction).with_noun("column")
  rows = slits.cells_along_warp(design, setup.direction).with_noun("row")
  (first_edge, left_edge) = match (setup.direction, setup.side) {
    (:upright, :front) => ("bottom", "left")
    (:upright, :back) => ("bottom", "right")
    (:sideways, :front) => ("left", "top")
    (:sideways, :back) => ("left", "bottom")
  }

  """
    Weave {setup.direction.name}, from the {setup.side.name}: {columns} by {rows} on the loom.
    Start at the design's {first_edge} edge, with its {left_edge} edge on your left.
    """
}

// Names the fold, and warns of any joins that the table lists in its row.
fn folding(fold: Fold, steps: [Step]) -> Text {
  var lines = "The fold is in row {fold}.\n"
  staying = steps.count(step => row_number(step) == fold)
  if staying > 0 {
    joins_stay = staying.with_noun("join stays", "joins stay")
    lines.add("{joins_stay} in the fold, to keep within your limit.\n")
  }

  lines
}

// The row that the table lists the step in, which counts as a Fold does.
fn row_number(step: Step) -> Int { step.row + 1 }

fn join_list(
  design: Design,
  steps: [Step],
  slit_count: Size,
  setup: Setup,
  sizes: Measurements,
  unit: Unit,
) -> Text {
  if steps.is_empty() { return "No joins are needed.\n" }

  var rows: List<List<Text>> = [["Row", "Between columns", "From left", "From bottom"]]
  for step in steps { rows.push(place_row(step, setup, sizes, unit)) }
  places = unicode.format_table(rows, [:left, :left, :right, :right])

  // The colors are added afterward, since format_table would replace a tab inside a name.
  lines = places.lines()
  var list = "{steps.size.with_noun("join")} in {slit_count.with_noun("slit")}.\n"
  list.add("{lines[0]}  Colors\n")
  for index, step in steps {
    (left, right) = (design.palette.name_of(step.left), design.palette.name_of(step.right))
    list.add("{lines[index + 1]}  {left} and {right}\n")
  }

  list
}

// The distance from the bottom leads to the lower edge of the join's row.
fn place_row(step: Step, setup: Setup, sizes: Measurements, unit: Unit) -> List<Text> {
  [
    "{row_number(step)}",
    "{step.boundary} and {step.boundary + 1}",
    unit.show(lengths.of_cells(step.boundary, sizes.across_warp(setup.direction))),
    unit.show(lengths.of_cells(step.row, sizes.along_warp(setup.direction))),
  ]
}
