// Turns the design to how it lies on the loom. There, rows count from 0 at the bottom, and columns
// from 0 at the weaver's left.
import ./design { Design }
import ./joins { Join }
import ./palette { Color }
import ./plan { Measurements }
import ./slits { Direction }

// The direction that the weaver asks for.
pub type Choice = upright | sideways | best

// The side of the cloth that the weaver faces.
pub type Side = front | back

pub data Setup { direction: Direction, side: Side }

// A join as the weaver meets it, between columns `boundary - 1` and `boundary` on the loom.
pub data Step { row: Size, boundary: Size, left: Color, right: Color }

pub fn choose_direction(choice: Choice, design: Design, sizes: Measurements) -> Direction {
  match choice {
    :upright => :upright
    :sideways => :sideways
    :best => match plan.make(design, sizes).advice {
      :weave(direction) => direction
      :tie => :upright
    }
  }
}

// Returns the joins in weaving order: by row, and then from the weaver's left.
pub fn Setup.steps(self, design: Design, joins: [Join]) -> List<Step> {
  var steps = joins.map(join => @step_for(design, join))
  steps.sort_by(step => (step.row, step.boundary))
  steps
}

fn Setup.step_for(self, design: Design, join: Join) -> Step {
  rows = design.rows
  (row, before, after) = match @direction {
    :upright =>
      (rows.size - 1 - join.at, rows[join.at][join.boundary - 1], rows[join.at][join.boundary])
    :sideways => (join.at, rows[join.boundary - 1][join.at], rows[join.boundary][join.at])
  }

  match @side {
    :front => Step { row, boundary: join.boundary, left: before, right: after }
    :back => Step {
      row,
      boundary: slits.cells_across_warp(design, @direction) - join.boundary,
      left: after,
      right: before,
    }
  }
}
