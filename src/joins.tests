import ./grid

// Cells are 3 wide and 2 high.
fn placed(text: Str, direction: Direction, max_slit: lengths.Limit, fold: Fold? = none) -> Joining {
  place(grid.read(text), direction, Measurements { cell_width: 3, cell_height: 2, max_slit }, fold)
}

// Each join is given as (boundary, at).
fn Joining.places(self) -> List<(Int, Int)> {
  @joins.map(join => (Int(join.boundary), Int(join.at)))
}

test "the longer stretches are toward the design's bottom upright, and its left sideways" {
  expect placed("AA\nAB\nAB\nAB\nAB", :upright, max_slit: 6).places() == [(1, 2)]
  expect placed("AAAAA\nABBBB", :sideways, max_slit: 9).places() == [(1, 3)]
}

test "a row on the loom is a cell's height upright, and its width sideways" {
  expect placed("AB\nBA", :upright, max_slit: 2).places() == [(1, 0)]
  expect placed("AB\nBA", :sideways, max_slit: 2).places() == [(1, 0), (1, 1)]
}

test "a slit of exactly the limit gets no join, and one that's a millionth longer does" {
  expect placed("AB\nAB\nAB", :upright, max_slit: 6).places().is_empty()
  expect placed("AB\nAB\nAB", :upright, max_slit: 5.999999).places() == [(1, 1)]
}

test "a slit that's too short to join isn't counted, but may be the longest opening" {
  joining = placed("ABC\nABC\nABB", :upright, max_slit: 4)
  expect joining.places() == [(1, 1)]
  expect joining.slit_count == 1
  expect lengths.text(joining.longest_opening) == "4"
}

test "nothing is left open if there's no slit, or if every row is joined" {
  expect placed("AA\nBB", :upright, max_slit: 5).longest_opening == 0
  expect placed("AB\nAB", :upright, max_slit: 1).longest_opening == 0
}

test "the fold counts from the design's bottom upright, and from its left sideways" {
  expect placed("AB\nAB\nAB\nAA\nAA", :upright, max_slit: 4, fold: 4).places() == [(1, 2)]
  expect placed("AAAAA\nAABBB", :sideways, max_slit: 6, fold: 4).places() == [(1, 2)]
}

test "a join that moves may lengthen the longest opening" {
  expect lengths.text(placed("AB\nAB\nAB", :upright, max_slit: 4).longest_opening) == "2"
  expect lengths.text(placed("AB\nAB\nAB", :upright, max_slit: 4, fold: 2).longest_opening) == "4"
}

test "a join that has to stay in the fold doesn't hold back the others" {
  design = "ABB\nABC\nABC\nABC\nABB"
  expect placed(design, :upright, max_slit: 4).places() == [(1, 2), (2, 2)]
  expect placed(design, :upright, max_slit: 4, fold: 3).places() == [(1, 2), (2, 3)]
}
