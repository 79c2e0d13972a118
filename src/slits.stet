// Finds the slits that a design leaves. Everything here is counted in cells.
import ./design { Design }

// The warp runs up and down the design when it's woven upright, and across it when sideways.
pub type Direction = upright | sideways

pub fn Direction.other(self) -> Direction {
  if self == :upright { :sideways } else { :upright }
}

// Boundary n lies between columns n - 1 and n when weaving upright, and between those rows when
// weaving sideways. The slit runs beside the cells from `start` up to, but not including, `end`.
// All of these count from 0.
pub data Slit { boundary: Size, start: Size, end: Size } where start < end

pub fn Slit.cell_count(self) -> Size { @end - @start }

// Says whether the yarn turns back at this place. It never does on or beyond an outer edge.
pub spec fn is_open(design: Design, direction: Direction, boundary: Int, at: Int) -> Bool {
  rows = design.rows
  match direction {
    :upright => 0 <= at < rows.size
      and 0 < boundary < rows[at].size
      and rows[at][boundary - 1] != rows[at][boundary]
    :sideways => 0 < boundary < rows.size
      and 0 <= at < rows[0].size
      and rows[boundary - 1][at] != rows[boundary][at]
  }
}

// A gap is any part of a boundary that's open all along. It may be a whole slit, or less.
pub spec fn is_open_along(design: Design, direction: Direction, gap: Slit) -> Bool {
  every at in gap.start..gap.end { is_open(design, direction, gap.boundary, at) }
}

// A slit is open all along its length, and closed just beyond both of its ends.
pub spec fn is_slit(design: Design, direction: Direction, slit: Slit) -> Bool {
  is_open_along(design, direction, slit)
    and not is_open(design, direction, slit.boundary, slit.start - 1)
    and not is_open(design, direction, slit.boundary, slit.end)
}

// Slits go by boundary, and then by position. So none is repeated, and no two overlap.
pub spec fn in_order(slits: [Slit]) -> Bool {
  every j in 0..slits.size {
    every i in 0..j {
      slits[i].boundary < slits[j].boundary
        or (slits[i].boundary == slits[j].boundary and slits[i].end < slits[j].start)
    }
  }
}

pub spec fn covers(slit: Slit, gap: Slit) -> Bool {
  slit.boundary == gap.boundary and slit.start <= gap.start and gap.end <= slit.end
}

// Grows a gap at both ends, which shows that each one is part of a slit.
pub spec fn slit_around(design: Design, direction: Direction, gap: Slit) -> Slit {
  claim covers(result, gap)
  claim if is_open_along(design, direction, gap) { is_slit(design, direction, result) }
  decreases gap.start + max(cells_along_warp(design, direction) - gap.end, 0)

  if is_open(design, direction, gap.boundary, gap.start - 1) {
    slit_around(design, direction, Slit { ..gap, start: gap.start - 1 })
  } else if is_open(design, direction, gap.boundary, gap.end) {
    slit_around(design, direction, Slit { ..gap, end: gap.end + 1 })
  } else {
    gap
  }
}

// Returns every slit, however short.
pub fn find(design: Design, direction: Direction) -> List<Slit> {
  claim every slit in result { is_slit(design, direction, slit) }
  claim every slit: Slit {
    if is_slit(design, direction, slit) { result.has(slit) }
  }

  claim in_order(result)

  var slits = List<Slit>()
  for boundary in 1..cells_across_warp(design, direction) {
    invariant every slit: Slit {
      if slit.boundary < boundary and is_slit(design, direction, slit) { slits.has(slit) }
    }

    slits.append(find_along(design, direction, boundary))
  }

  slits
}

fn find_along(design: Design, direction: Direction, boundary: Size) -> List<Slit> {
  require 0 < boundary < cells_across_warp(design, direction)
  claim every slit in result {
    slit.boundary == boundary and is_slit(design, direction, slit)
  }

  claim every slit: Slit {
    if slit.boundary == boundary and is_slit(design, direction, slit) { result.has(slit) }
  }

  claim in_order(result)

  length = cells_along_warp(design, direction)
  var slits = List<Slit>(), start: Size = 0
  for at in 0..length {
    // The cells from `start` to here are the opening that's being followed.
    invariant start <= at and not is_open(design, direction, boundary, start - 1)
    invariant every place in start..at { is_open(design, direction, boundary, place) }
    invariant every slit: Slit {
      if slit.boundary == boundary and slit.start < start and is_slit(design, direction, slit) {
        slits.has(slit)
      }
    }

    if not sides_differ(design, direction, boundary, at) {
      if start < at { slits.push(Slit { boundary, start, end: at }) }
      start = at + 1
    }
  }

  if start < length { slits.push(Slit { boundary, start, end: length }) }
  slits
}

fn sides_differ(design: Design, direction: Direction, boundary: Size, at: Size) -> Bool {
  require 0 < boundary < cells_across_warp(design, direction)
  require at < cells_along_warp(design, direction)
  claim result == is_open(design, direction, boundary, at)

  match direction {
    :upright => design.rows[at][boundary - 1] != design.rows[at][boundary]
    :sideways => design.rows[boundary - 1][at] != design.rows[boundary][at]
  }
}

pub fn cells_along_warp(design: Design, direction: Direction) -> Size {
  match direction {
    :upright => design.row_count()
    :sideways => design.column_count()
  }
}

pub fn cells_across_warp(design: Design, direction: Direction) -> Size {
  match direction {
    :upright => design.column_count()
    :sideways => design.row_count()
  }
}
