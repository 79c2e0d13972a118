// Spaces the joins along one slit. Everything here is counted in rows on the loom, from 0 at the
// slit's lower end. A stretch is the rows that stay open below, between or above the joins.

// The length of the stretch that has `below` joins below it.
pub spec fn stretch(joined: [Size], length: Int, below: Int) -> Int {
  if not 0 <= below <= joined.size { return 0 }
  start = if below == 0 { 0 } else { joined[below - 1] + 1 }
  end = if below == joined.size { length } else { joined[below] }
  end - start
}

// Returns the fewest joins that leave no stretch longer than `may_stay_open`.
pub fn join_count(length: Size, may_stay_open: Int) -> Size {
  require may_stay_open >= 0

  if length <= may_stay_open { 0 } else { length / (may_stay_open + 1) }
}

// Returns the rows to join, from the lowest up. The rows that don't divide evenly among the
// stretches go to the lower ones.
pub fn joined_rows(length: Size, may_stay_open: Int) -> List<Size> {
  require may_stay_open >= 0
  claim result.size == length / (may_stay_open + 1)
  claim every row in result { row < length }
  claim every j in 0..result.size {
    every i in 0..j { result[i] < result[j] }
  }

  claim every below in 0..=result.size { 0 <= stretch(result, length, below) <= may_stay_open }
  claim every upper in 0..=result.size {
    every lower in 0..upper {
      0 <= stretch(result, length, lower) - stretch(result, length, upper) <= 1
    }
  }

  // Any run of rows that's too long has a join in it.
  claim every first in 0..length - may_stay_open {
    any row in result { first <= row <= first + may_stay_open }
  }

  count = join_count(length, may_stay_open)
  shortest = (length - count) / (count + 1)
  spare = (length - count) % (count + 1)
  List.filled_by(count, below => below + (below + 1) * shortest + min(below + 1, spare))
}

// Returns the same rows, but a join in the avoided row goes one row lower, unless the stretch above
// it would then be too long. The avoided row may be beyond either end of the slit.
pub fn rows_avoiding(length: Size, may_stay_open: Int, avoided_row: Int?) -> List<Size> {
  require may_stay_open >= 0
  claim result.size == length / (may_stay_open + 1)
  claim every row in result { row < length }
  claim every j in 0..result.size {
    every i in 0..j { result[i] < result[j] }
  }

  claim every first in 0..length - may_stay_open {
    any row in result { first <= row <= first + may_stay_open }
  }

  spec even = joined_rows(length, may_stay_open)
  claim every index, row in even {
    moves = row == avoided_row and stretch(even, length, index + 1) < may_stay_open
    result[index] == if moves { row - 1 } else { row }
  }

  // A join is left in that row only if all the rows that may stay open above it do.
  claim every row in result {
    if row == avoided_row {
      row + may_stay_open < length
        and every other in result { not row < other <= row + may_stay_open }
    }
  }

  var rows = joined_rows(length, may_stay_open)
  if rows.find_where(row => row == avoided_row) is some(index) {
    open_above = (rows.get(index + 1) else length) - rows[index] - 1
    if open_above < may_stay_open { rows[index] -= 1 }
  }

  rows
}

pub fn longest_stretch(joined: [Size], length: Size) -> Size {
  claim every below in 0..=joined.size { stretch(joined, length, below) <= result }
  claim any below in 0..=joined.size { stretch(joined, length, below) == result }

  var longest: Size = 0, start: Size = 0
  for index, row in joined {
    invariant every below in 0..index { stretch(joined, length, below) <= longest }
    invariant longest == 0 or any below in 0..index { stretch(joined, length, below) == longest }

    longest = max(longest, row - start)
    start = row + 1
  }

  max(longest, length - start)
}
