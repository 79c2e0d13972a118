import ./grid

// Each slit is given as (boundary, start, end).
fn found(text: Str, direction: Direction) -> List<(Int, Int, Int)> {
  find(grid.read(text), direction).map(slit => (Int(slit.boundary), Int(slit.start), Int(slit.end)))
}

test "vertical boundaries open upright, and horizontal ones sideways" {
  expect found("AAB\nAAB", :upright) == [(2, 0, 2)]
  expect found("AAB\nAAB", :sideways).is_empty()
  expect found("AAA\nBBB", :upright).is_empty()
  expect found("AAA\nBBB", :sideways) == [(1, 0, 3)]
}

test "a slit continues when its colors change or swap" {
  expect found("AB\nAC\nDE\nED", :upright) == [(1, 0, 4)]
  expect found("AADE\nBCED", :sideways) == [(1, 0, 4)]
}

test "a slit ends where its two sides match" {
  expect found("AB\nAB\nBB\nAB\nAA", :upright) == [(1, 0, 2), (1, 3, 4)]
}

test "the steps of a diagonal are separate slits" {
  expect found("ABBB\nAABB\nAAAB", :upright) == [(1, 0, 1), (2, 1, 2), (3, 2, 3)]
}

test "the outer edges never count" {
  expect found(each("A", "AA\nAA"), each(Direction.all)).is_empty()
  expect found("A\nB\nC", :upright).is_empty()
  expect found("ABC", :sideways).is_empty()
}
