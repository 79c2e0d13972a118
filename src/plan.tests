import ./grid

// Returns the upright total, the sideways total and the advice.
fn outcome(text: Str, width: CellSize, height: CellSize, limit: Limit) -> (Text, Text, Advice) {
  plan =
    make(grid.read(text), Measurements { cell_width: width, cell_height: height, max_slit: limit })
  (lengths.text(plan.upright.total), lengths.text(plan.sideways.total), plan.advice)
}

test "upright slits go by the cell's height, and sideways ones by its width" {
  expect outcome("AB\nBA", width: 3, height: 2, limit: 0) == ("4", "6", :weave(:upright))
  expect outcome("AB\nBA", width: 2, height: 3, limit: 0) == ("6", "4", :weave(:sideways))
  expect outcome("AB\nBA", width: 2, height: 2, limit: 0) == ("4", "4", :tie)
}

test "a slit of exactly the limit stays open, and a longer one counts in full" {
  expect outcome("AB\nAB\nAB", width: 1, height: 0.1, limit: 0.3) == ("0", "0", :tie)
  expect outcome("AB\nAB\nAB", width: 1, height: 0.1, limit: 0.299999)
    == ("0.3", "0", :weave(:sideways))
}

test "short slits don't add to a total" {
  expect outcome("ABAB\nAAAB\nABAB", width: 1, height: 1, limit: 1) == ("3", "0", :weave(:sideways))
}

test "the total length decides, and not the number of slits" {
  expect outcome("ABCD\nEFGH", width: 2, height: 1, limit: 0) == ("6", "8", :weave(:upright))
}

test "a tie is exact" {
  expect outcome("ABB\nBAA", width: 0.1, height: 0.15, limit: 0) == ("0.3", "0.3", :tie)
  expect outcome("ABB\nBAA", width: 0.1, height: 0.150001, limit: 0).2 == :weave(:sideways)
}
