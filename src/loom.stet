// Turns the design to how it lies on the loom. There, rows count from 0 at the bottom, and columns
// from 0 at the weaver's left.
import ./design { Design }
import ./joins { Join }
import ./palette { Color }
import ./plan { Measurements }
import ./slits { Direction }

// The direction that the weaver asks for.
pub type Choice = upright | sideways | best

// The side of the cloth that the weaver faces.
pub type Side = front | back

pub data Setup { direction: Direction, side: Side }

// A join as the weaver meets it, between columns `boundary - 1` and `boundary` on the loom.
pub data Step { row: Size, boundary: Size, left: Color, right: Color }

pub fn choose_direction(choice: Choice, design: Design, sizes: Measurements) -> Direction {
  claim (result == :sideways) == match choice {
    :upright => false
    :sideways => true
    :best => plan.make(design, sizes).advice == :weave(:sideways)
  }

  match choice {
    :upright => :upright
    :sideways => :sideways
    :best => match plan.make(design, sizes).advice {
      :weave(direction) => direction
      :tie => :upright
    }
  }
}

// The row and column in the design of the cell that's at this place on the loom.
pub spec fn Setup.cell_at(self, design: Design, row: Int, column: Int) -> (Int, Int) {
  (bottom, right) = (design.rows.size - 1, design.rows[0].size - 1)
  match (@direction, @side) {
    (:upright, :front) => (bottom - row, column)
    (:upright, :back) => (bottom - row, right - column)
    (:sideways, :front) => (column, row)
    (:sideways, :back) => (bottom - column, row)
  }
}

pub spec fn has_color(design: Design, cell: (Int, Int), color: Color) -> Bool {
  (row, column) = cell
  0 <= row < design.rows.size
    and 0 <= column < design.rows[row].size
    and design.rows[row][column] == color
}

// The step is between the two cells of the design that the join is between, and has their colors.
pub spec fn Setup.leads_to(self, design: Design, step: Step, join: Join) -> Bool {
  left = @cell_at(design, step.row, step.boundary - 1)
  right = @cell_at(design, step.row, step.boundary)
  (one, other) = match @direction {
    :upright => ((Int(join.at), join.boundary - 1), (Int(join.at), Int(join.boundary)))
    :sideways => ((join.boundary - 1, Int(join.at)), (Int(join.boundary), Int(join.at)))
  }

  ((left, right) == (one, other) or (left, right) == (other, one))
    and has_color(design, left, step.left)
    and has_color(design, right, step.right)
}

// Returns the joins in weaving order: by row, and then from the weaver's left.
pub fn Setup.steps(self, design: Design, joins: [Join]) -> List<Step> {
  claim result.size == joins.size
  claim every join in joins {
    any step in result { @leads_to(design, step, join) }
  }

  claim every step in result {
    any join in joins { @leads_to(design, step, join) }
  }

  claim if joins.all_distinct(join => join) {
    every j in 0..result.size {
      every i in 0..j {
        (result[i].row, result[i].boundary) < (result[j].row, result[j].boundary)
      }
    }
  }

  var steps = joins.map(join => @step_for(design, join))
  steps.sort_by(step => (step.row, step.boundary))
  steps
}

fn Setup.step_for(self, design: Design, join: Join) -> Step {
  claim @leads_to(design, result, join)
  claim result.row == joins.loom_row(design, @direction, join.at)

  rows = design.rows
  (row, before, after) = match @direction {
    :upright =>
      (rows.size - 1 - join.at, rows[join.at][join.boundary - 1], rows[join.at][join.boundary])
    :sideways => (join.at, rows[join.boundary - 1][join.at], rows[join.boundary][join.at])
  }

  match @side {
    :front => Step { row, boundary: join.boundary, left: before, right: after }
    :back => Step {
      row,
      boundary: slits.cells_across_warp(design, @direction) - join.boundary,
      left: after,
      right: before,
    }
  }
}
