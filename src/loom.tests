import ./grid
import ./lengths

// Lists a join at every open place, as its row, its boundary and its colors.
fn every_step(text: Str, direction: Direction, side: Side) -> Text {
  design = grid.read(text)
  sizes = Measurements { cell_width: 1, cell_height: 1, max_slit: 0 }
  Setup { direction, side }.steps(design, joins.place(design, direction, sizes).joins)
    .map(step => {
      "{step.row},{step.boundary} "
        + design.palette.name_of(step.left)
        + design.palette.name_of(step.right)
    })
    .join("; ")
}

test "upright, the design's bottom edge is woven first" {
  expect every_step("ABC\nDEE", :upright, :front) == "0,1 DE; 1,1 AB; 1,2 BC"
  expect every_step("ABC\nDEE", :upright, :back) == "0,2 ED; 1,1 CB; 1,2 BA"
}

test "sideways, the design's left edge is woven first" {
  expect every_step("AB\nCD\nED", :sideways, :front) == "0,1 AC; 0,2 CE; 1,1 BD"
  expect every_step("AB\nCD\nED", :sideways, :back) == "0,1 EC; 0,2 CA; 1,2 DB"
}

fn chosen(choice: Choice, cell_width: lengths.CellSize) -> Direction {
  sizes = Measurements { cell_width, cell_height: 2, max_slit: 0 }
  choose_direction(choice, grid.read("AB\nBA"), sizes)
}

test "the best direction has less to close, and is upright on a tie" {
  expect chosen(:best, cell_width: 1) == :sideways
  expect chosen(:best, cell_width: each(2, 3)) == :upright
}

test "a direction that's named is used, even if it's the worse one" {
  expect chosen(:upright, cell_width: 1) == :upright
  expect chosen(:sideways, cell_width: 3) == :sideways
}
