// Decides where in the cloth the slits are joined, which is the same from either side of it.
import ./design { Design }
import ./lengths { Millionths }
import ./plan { Measurements }
import ./slits { Direction, Slit }
import ./spacing

// A join closes a boundary beside one cell. Both count as a Slit's do, in the design as it's drawn.
pub data Join { boundary: Size, at: Size }

// All the joins for one direction, how many slits they're in, and what they leave open.
pub data Joining { joins: List<Join>, slit_count: Size, longest_opening: Millionths }

pub fn place(design: Design, direction: Direction, sizes: Measurements) -> Joining {
  row_height = sizes.along_warp(direction)
  may_stay_open = sizes.max_slit.units / row_height.units
  var joins = List<Join>(), slit_count: Size = 0, longest: Size = 0
  for slit in slits.find(design, direction) {
    along = joins_along(slit, direction, may_stay_open)
    if not along.is_empty() { slit_count += 1 }
    joins.append(along)
    longest = max(longest, spacing.longest_stretch(slit.cell_count(), may_stay_open))
  }

  Joining { joins, slit_count, longest_opening: lengths.of_cells(longest, row_height) }
}

fn joins_along(slit: Slit, direction: Direction, may_stay_open: Int) -> List<Join> {
  require may_stay_open >= 0

  spacing.joined_rows(slit.cell_count(), may_stay_open)
    .map(row => Join { boundary: slit.boundary, at: cell_beside(slit, direction, row) })
}

// A slit's rows count from the end that's woven first: its bottom upright, and its left sideways.
fn cell_beside(slit: Slit, direction: Direction, row: Size) -> Size {
  require row < slit.cell_count()

  match direction {
    :upright => slit.end - 1 - row
    :sideways => slit.start + row
  }
}
