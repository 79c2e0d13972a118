// Works out which slits need closing in each direction, and which direction is less work.
import ./design { Design }
import ./lengths { CellSize, Limit, Millionths }
import ./slits { Direction, Slit, covers, in_order, is_open_along, is_slit }

// A cell's width and height are as the design is drawn, whichever way it's woven.
pub data Measurements { cell_width: CellSize, cell_height: CellSize, max_slit: Limit }

// The slits that need closing in one direction, and their total length.
pub data Work { slits: List<Slit>, total: Millionths }

// A point, measured from the top left of the design as it's drawn.
pub data Position { from_left: Millionths, from_top: Millionths }

pub type Advice = weave(Direction) | tie

pub data Plan { upright: Work, sideways: Work, advice: Advice }

pub spec fn true_length(slit: Slit, direction: Direction, sizes: Measurements) -> Int {
  match direction {
    :upright => (slit.end - slit.start) * sizes.cell_height.units
    :sideways => (slit.end - slit.start) * sizes.cell_width.units
  }
}

pub spec fn needs_closing(
  design: Design,
  direction: Direction,
  sizes: Measurements,
  slit: Slit,
) -> Bool {
  is_slit(design, direction, slit) and true_length(slit, direction, sizes) > sizes.max_slit.units
}

// The work lists just the slits that need closing, each once, and adds up their whole lengths.
pub spec fn is_right(
  work: Work,
  design: Design,
  direction: Direction,
  sizes: Measurements,
) -> Bool {
  (every slit in work.slits { needs_closing(design, direction, sizes, slit) })
    and (every slit: Slit {
      if needs_closing(design, direction, sizes, slit) { work.slits.has(slit) }
    })
    and in_order(work.slits)
    and work.total == work.slits.sum(slit => true_length(slit, direction, sizes))
}

pub fn make(design: Design, sizes: Measurements) -> Plan {
  claim is_right(result.upright, design, :upright, sizes)
  claim is_right(result.sideways, design, :sideways, sizes)
  claim (result.advice == :weave(:upright)) == (result.upright.total < result.sideways.total)
  claim (result.advice == :weave(:sideways)) == (result.sideways.total < result.upright.total)
  claim (result.advice == :tie) == (result.upright.total == result.sideways.total)

  upright = work_for(design, :upright, sizes)
  sideways = work_for(design, :sideways, sizes)
  advice = advise(upright.total, sideways.total)
  Plan { upright, sideways, advice }
}

// The harm to avoid: a weaver closes all that's listed, and still finds a gap that's too long.
pub proof fn no_long_gap_is_left(
  design: Design,
  sizes: Measurements,
  direction: Direction,
  gap: Slit,
) {
  require is_open_along(design, direction, gap)
  require true_length(gap, direction, sizes) > sizes.max_slit.units
  claim match direction {
    :upright => make(design, sizes).upright.slits.any(slit => covers(slit, gap))
    :sideways => make(design, sizes).sideways.slits.any(slit => covers(slit, gap))
  }

  prove needs_closing(design, direction, sizes, slits.slit_around(design, direction, gap))
}

pub fn Measurements.length_of(self, slit: Slit, direction: Direction) -> Millionths {
  claim result == true_length(slit, direction, self)

  lengths.of_cells(slit.cell_count(), @along_warp(direction))
}

// Returns where the slit's top end is, or its left end.
pub fn Measurements.start_of(self, slit: Slit, direction: Direction) -> Position {
  claim match direction {
    :upright => result.from_left == slit.boundary * @cell_width.units
      and result.from_top == slit.start * @cell_height.units
    :sideways => result.from_left == slit.start * @cell_width.units
      and result.from_top == slit.boundary * @cell_height.units
  }

  (columns_before, rows_before) = match direction {
    :upright => (slit.boundary, slit.start)
    :sideways => (slit.start, slit.boundary)
  }

  Position {
    from_left: lengths.of_cells(columns_before, @cell_width),
    from_top: lengths.of_cells(rows_before, @cell_height),
  }
}

// Another harm: a weaver measures out a slit, and is led along an outer edge or off the tapestry.
pub proof fn slit_is_on_the_tapestry(
  design: Design,
  sizes: Measurements,
  direction: Direction,
  slit: Slit,
) {
  require is_slit(design, direction, slit)

  spec start = sizes.start_of(slit, direction)
  spec length = sizes.length_of(slit, direction)
  spec width = design.column_count() * sizes.cell_width.units
  spec height = design.row_count() * sizes.cell_height.units
  claim match direction {
    :upright => 0 < start.from_left < width and start.from_top + length <= height
    :sideways => 0 < start.from_top < height and start.from_left + length <= width
  }
}

pub fn Measurements.along_warp(self, direction: Direction) -> CellSize {
  match direction {
    :upright => @cell_height
    :sideways => @cell_width
  }
}

pub fn Measurements.across_warp(self, direction: Direction) -> CellSize {
  match direction {
    :upright => @cell_width
    :sideways => @cell_height
  }
}

fn work_for(design: Design, direction: Direction, sizes: Measurements) -> Work {
  claim is_right(result, design, direction, sizes)

  too_long = slits.find(design, direction)
    .filter(slit => sizes.length_of(slit, direction) > sizes.max_slit.units)
  total = too_long.sum(slit => sizes.length_of(slit, direction))
  Work { slits: too_long, total }
}

fn advise(upright: Millionths, sideways: Millionths) -> Advice {
  if upright < sideways { return :weave(:upright) }
  if sideways < upright { return :weave(:sideways) }
  :tie
}
