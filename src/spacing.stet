// Spaces the joins along one slit. Everything here is counted in rows on the loom, from 0 at the
// slit's lower end. A stretch is the rows that stay open below, between or above the joins.

// Returns the fewest joins that leave no stretch longer than `may_stay_open`.
pub fn join_count(length: Size, may_stay_open: Int) -> Size {
  require may_stay_open >= 0

  if length <= may_stay_open { 0 } else { length / (may_stay_open + 1) }
}

// Returns the rows to join, from the lowest up. The rows that don't divide evenly among the
// stretches go to the lower ones.
pub fn joined_rows(length: Size, may_stay_open: Int) -> List<Size> {
  require may_stay_open >= 0

  count = join_count(length, may_stay_open)
  shortest = (length - count) / (count + 1)
  spare = (length - count) % (count + 1)
  List.filled_by(count, below => below + (below + 1) * shortest + min(below + 1, spare))
}

pub fn longest_stretch(length: Size, may_stay_open: Int) -> Size {
  require may_stay_open >= 0

  count = join_count(length, may_stay_open)
  (length - count).ceil_div(count + 1)
}
