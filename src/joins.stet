// Decides where in the cloth the slits are joined, which is the same from either side of it.
import ./design { Design }
import ./lengths { Millionths }
import ./plan { Measurements, needs_closing, true_length }
import ./slits { Direction, Slit, is_open_along }
import ./spacing

// A join closes a boundary beside one cell. Both count as a Slit's do, in the design as it's drawn.
pub data Join { boundary: Size, at: Size }

// The row on the loom where the cloth will be folded, as the weaver counts: from 1 at the bottom.
pub type Fold = Int where it >= 1, "has to be from 1 to the last row on the loom"

// All the joins for one direction, how many slits they're in, and what they leave open.
pub data Joining { joins: List<Join>, slit_count: Size, longest_opening: Millionths }

// One slit's joins, and the most rows that they leave open in one stretch.
data SlitJoining { joins: List<Join>, longest_stretch: Size }

pub spec fn lies_on(join: Join, slit: Slit) -> Bool {
  join.boundary == slit.boundary and slit.start <= join.at < slit.end
}

// Every gap that's longer than the limit has one of these joins in it.
pub spec fn is_enough(
  joins: [Join],
  design: Design,
  direction: Direction,
  sizes: Measurements,
) -> Bool {
  every gap: Slit {
    if is_open_along(design, direction, gap)
        and true_length(gap, direction, sizes) > sizes.max_slit.units {
      any join in joins { lies_on(join, gap) }
    }
  }
}

// Every part of the slit that has too many rows has one of these joins in it.
pub spec fn breaks_up(joins: [Join], slit: Slit, may_stay_open: Int) -> Bool {
  every gap: Slit {
    if slits.covers(slit, gap) and gap.cell_count() > may_stay_open {
      any join in joins { lies_on(join, gap) }
    }
  }
}

// How many separate parts of the slit have a row too many. Each of them needs a join of its own.
pub spec fn least_for(slit: Slit, may_stay_open: Int) -> Int {
  (slit.end - slit.start) / (max(may_stay_open, 0) + 1)
}

// The row on the loom that's beside this cell, counted from 0 at the bottom.
pub spec fn loom_row(design: Design, direction: Direction, at: Int) -> Int {
  if direction == :upright { design.rows.size - 1 - at } else { at }
}

spec fn lowest_row(design: Design, direction: Direction, slit: Slit) -> Int {
  min(loom_row(design, direction, slit.start), loom_row(design, direction, slit.end - 1))
}

// The slit has a join in each of these rows, which count from its lower end.
spec fn is_joined_in(joins: [Join], slit: Slit, direction: Direction, rows: [Size]) -> Bool {
  every row in rows {
    any join in joins {
      join.boundary == slit.boundary
        and join.at == if direction == :upright { slit.end - 1 - row } else { slit.start + row }
    }
  }
}

pub fn place(
  design: Design,
  direction: Direction,
  sizes: Measurements,
  fold: Fold? = none,
) -> Joining {
  claim is_enough(result.joins, design, direction, sizes)
  claim result.joins.size == slits.find(design, direction)
    .sum(slit => least_for(slit, sizes.max_slit.units / sizes.along_warp(direction).units))
  claim result.joins.all_distinct(join => join)
  claim every join in result.joins {
    any slit: Slit {
      needs_closing(design, direction, sizes, slit) and lies_on(join, slit)
    }
  }

  // Each slit is joined in the rows that are worked out for it, and for where the fold crosses it.
  spec most_open = sizes.max_slit.units / sizes.along_warp(direction).units
  claim every slit in slits.find(design, direction) {
    crossing = fold.map(row => row - 1 - lowest_row(design, direction, slit))
    is_joined_in(
      result.joins,
      slit,
      direction,
      spacing.rows_avoiding(slit.cell_count(), most_open, crossing),
    )
  }

  row_height = sizes.along_warp(direction)
  may_stay_open = sizes.max_slit.units / row_height.units
  var joins = List<Join>(), slit_count: Size = 0, longest: Size = 0
  found = slits.find(design, direction)
  for index, slit in found {
    invariant joins.size == found[..index].sum(done => least_for(done, may_stay_open))
    invariant every join in joins {
      any done in found[..index] { done.cell_count() > may_stay_open and lies_on(join, done) }
    }

    invariant every done in found[..index] { breaks_up(joins, done, may_stay_open) }

    avoided_row = fold.map(row => row_in_slit(row, design, slit, direction))
    along = joins_along(slit, direction, may_stay_open, avoided_row)
    if not along.joins.is_empty() { slit_count += 1 }
    joins.append(along.joins)
    longest = max(longest, along.longest_stretch)
  }

  prove every gap: Slit {
    if is_open_along(design, direction, gap)
        and true_length(gap, direction, sizes) > sizes.max_slit.units {
      any join in joins { lies_on(join, gap) }
    }
  } by {
    prove found.has(slits.slit_around(design, direction, gap))
  }

  Joining { joins, slit_count, longest_opening: lengths.of_cells(longest, row_height) }
}

fn joins_along(
  slit: Slit,
  direction: Direction,
  may_stay_open: Int,
  avoided_row: Int?,
) -> SlitJoining {
  require may_stay_open >= 0
  claim result.joins.size == slit.cell_count() / (may_stay_open + 1)
  claim result.joins.all_distinct(join => join)
  claim every join in result.joins { lies_on(join, slit) }
  claim breaks_up(result.joins, slit, may_stay_open)
  claim is_joined_in(
    result.joins,
    slit,
    direction,
    spacing.rows_avoiding(slit.cell_count(), may_stay_open, avoided_row),
  )

  rows = spacing.rows_avoiding(slit.cell_count(), may_stay_open, avoided_row)
  joins = rows.map(row => Join { boundary: slit.boundary, at: cell_beside(slit, direction, row) })
  prove every gap: Slit {
    if slits.covers(slit, gap) and gap.cell_count() > may_stay_open {
      any join in joins { lies_on(join, gap) }
    }
  } by {
    spec lowest = if direction == :upright { slit.end - gap.end } else { gap.start - slit.start }
    prove any row in rows { lowest <= row <= lowest + may_stay_open }
  }

  SlitJoining { joins, longest_stretch: spacing.longest_stretch(rows, slit.cell_count()) }
}

// A slit's rows count from the end that's woven first: its bottom upright, and its left sideways.
fn cell_beside(slit: Slit, direction: Direction, row: Size) -> Size {
  require row < slit.cell_count()

  match direction {
    :upright => slit.end - 1 - row
    :sideways => slit.start + row
  }
}

// Counts the fold's row as spacing does, from 0 at the slit's lower end. If the fold misses the
// slit, so does this row.
fn row_in_slit(fold: Fold, design: Design, slit: Slit, direction: Direction) -> Int {
  fold - 1 - rows_below(design, slit, direction)
}

// How many rows are woven before the slit begins.
fn rows_below(design: Design, slit: Slit, direction: Direction) -> Int {
  match direction {
    :upright => design.row_count() - slit.end
    :sideways => slit.start
  }
}
