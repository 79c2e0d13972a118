test "if 3 rows may stay open, a slit of 12 is joined in its 4th, 7th and 10th" {
  expect joined_rows(12, may_stay_open: 3) == [3, 6, 9]
  expect longest_stretch([3, 6, 9], length: 12) == 3
}

test "a slit that may stay open gets no join" {
  may_stay_open = each(5, 6, Int.max_value())
  expect joined_rows(5, may_stay_open).is_empty()
  expect longest_stretch([], length: 5) == 5
}

test "if one row is too long, every row is joined" {
  expect joined_rows(3, may_stay_open: 0) == [0, 1, 2]
  expect longest_stretch([0, 1, 2], length: 3) == 0
}

test "a stretch may have no rows" { expect joined_rows(4, may_stay_open: 1) == [1, 3] }

test "the longest stretch may be below, between or above the joins" {
  expect longest_stretch(each([3, 5], [1, 5], [1, 3]), length: 7) == 3
}

fn stretches(length: Size, joined: [Size]) -> List<Int> {
  var sizes: List<Int> = [0]
  for row in 0..length {
    if joined.has(row) { sizes.push(0) } else { sizes[sizes.size - 1] += 1 }
  }

  sizes
}

test "of all the ways to join a slit, the one that's chosen has the fewest joins, evenly spread" {
  length = each(1..=10)
  may_stay_open = each(0..=10)
  rows = List.filled_by(length, row => Size(row))
  ways = List
    .filled_by(1 << length, bits => rows.filter(row => ((bits >> row) & 1) == 1))
    .filter(way => stretches(length, way).all(size => size <= may_stay_open))
  fewest = ways.map(way => way.size).min() else panic("joining every row always does")
  best = ways.filter(way => {
    sizes = stretches(length, way)
    way.size == fewest and sizes.reversed().is_sorted() and sizes[0] - sizes[fewest] <= 1
  })

  expect best == [joined_rows(length, may_stay_open)]
  expect longest_stretch(best[0], length) == stretches(length, best[0])[0]
}

test "a join in the avoided row goes one row lower, and the others stay" {
  expect rows_avoiding(12, may_stay_open: 3, avoided_row: 3) == [2, 6, 9]
  expect rows_avoiding(12, may_stay_open: 3, avoided_row: 9) == [3, 6, 8]
  expect rows_avoiding(12, may_stay_open: 3, avoided_row: each(none, -1, 2, 4, 12)) == [3, 6, 9]
}

test "a join stays in the avoided row if the stretch above it is as long as it may be" {
  expect rows_avoiding(10, may_stay_open: 3, avoided_row: 3) == [3, 7]
  expect rows_avoiding(7, may_stay_open: 3, avoided_row: 3) == [3]
  expect rows_avoiding(3, may_stay_open: 0, avoided_row: each(0, 1, 2)) == [0, 1, 2]
}

test "a join leaves the avoided row just when the slit is then still well joined" {
  length = each(1..=12)
  may_stay_open = each(0..=6)
  even = joined_rows(length, may_stay_open)
  for avoided_row in -1..=length {
    wanted = even.map(row => if row == avoided_row { row - 1 } else { Int(row) })
    on_the_slit = List.filled_by(length, row => Size(row)).filter(row => wanted.has(row))
    is_well_joined = on_the_slit.size == even.size
      and stretches(length, on_the_slit).all(size => size <= may_stay_open)
    rows = rows_avoiding(length, may_stay_open, avoided_row)
    expect rows == if is_well_joined { on_the_slit } else { even }
    expect longest_stretch(rows, length) == stretches(length, rows).max()
  }
}
