// Decides where in the cloth the slits are joined, which is the same from either side of it.
import ./design { Design }
import ./lengths { Millionths }
import ./plan { Measurements, needs_closing, true_length }
import ./slits { Direction, Slit, is_open_along, is_slit }
import ./spacing

// A join closes a boundary beside one cell. Both count as a Slit's do, in the design as it's drawn.
pub data Join { boundary: Size, at: Size }

// All the joins for one direction, how many slits they're in, and what they leave open.
pub data Joining { joins: List<Join>, slit_count: Size, longest_opening: Millionths }

pub spec fn lies_on(join: Join, stretch: Slit) -> Bool {
  join.boundary == stretch.boundary and stretch.start <= join.at < stretch.end
}

// Every open stretch that's longer than the limit has one of these joins in it.
pub spec fn is_enough(
  joins: [Join],
  design: Design,
  direction: Direction,
  sizes: Measurements,
) -> Bool {
  every gap: Slit {
    if is_open_along(design, direction, gap)
        and true_length(gap, direction, sizes) > sizes.max_slit.units {
      any join in joins { lies_on(join, gap) }
    }
  }
}

pub fn place(design: Design, direction: Direction, sizes: Measurements) -> Joining {
  claim is_enough(result.joins, design, direction, sizes)
  claim result.joins.all_distinct(join => join)
  claim every join in result.joins {
    any slit: Slit {
      needs_closing(design, direction, sizes, slit) and lies_on(join, slit)
    }
  }

  row_height = sizes.along_warp(direction)
  may_stay_open = sizes.max_slit.units / row_height.units
  var joins = List<Join>(), slit_count: Size = 0, longest: Size = 0
  found = slits.find(design, direction)
  for index, slit in found {
    invariant joins.all_distinct(join => join)
    invariant every join in joins {
      any done in found[..index] { done.cell_count() > may_stay_open and lies_on(join, done) }
    }

    invariant every done in found[..index] { breaks_up(joins, done, may_stay_open) }

    along = joins_along(slit, direction, may_stay_open)
    if not along.is_empty() { slit_count += 1 }
    joins.append(along)
    longest = max(longest, spacing.longest_stretch(slit.cell_count(), may_stay_open))
  }

  prove every gap: Slit {
    if is_open_along(design, direction, gap)
        and true_length(gap, direction, sizes) > sizes.max_slit.units {
      any join in joins { lies_on(join, gap) }
    }
  } by {
    prove gap.cell_count() > may_stay_open
    prove found.has(slits.slit_around(design, direction, gap))
    prove breaks_up(joins, slits.slit_around(design, direction, gap), may_stay_open)
  }

  Joining { joins, slit_count, longest_opening: lengths.of_cells(longest, row_height) }
}

// Every part of the slit that has too many rows has one of these joins in it.
spec fn breaks_up(joins: [Join], slit: Slit, may_stay_open: Int) -> Bool {
  every gap: Slit {
    if slits.covers(slit, gap) and gap.cell_count() > may_stay_open {
      any join in joins { lies_on(join, gap) }
    }
  }
}

fn joins_along(slit: Slit, direction: Direction, may_stay_open: Int) -> List<Join> {
  require may_stay_open >= 0
  claim result.size == slit.cell_count() / (may_stay_open + 1)
  claim result.all_distinct(join => join)
  claim every join in result { lies_on(join, slit) }
  claim breaks_up(result, slit, may_stay_open)

  rows = spacing.joined_rows(slit.cell_count(), may_stay_open)
  joins = rows.map(row => Join { boundary: slit.boundary, at: cell_beside(slit, direction, row) })
  prove every gap: Slit {
    if slits.covers(slit, gap) and gap.cell_count() > may_stay_open {
      any join in joins { lies_on(join, gap) }
    }
  } by {
    spec lowest = if direction == :upright { slit.end - gap.end } else { gap.start - slit.start }
    prove any row in rows { lowest <= row <= lowest + may_stay_open }
    prove every index, row in rows {
      if lowest <= row <= lowest + may_stay_open { lies_on(joins[index], gap) }
    }
  }

  joins
}

// A slit's rows count from the end that's woven first: its bottom upright, and its left sideways.
fn cell_beside(slit: Slit, direction: Direction, row: Size) -> Size {
  require row < slit.cell_count()

  match direction {
    :upright => slit.end - 1 - row
    :sideways => slit.start + row
  }
}
