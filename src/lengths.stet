// Real lengths, in whichever unit the weaver uses. They're exact, since rounding could push a slit
// over the limit or break a tie.

// A length that the weaver gives.
pub type Measure = Decimal(6)

pub type CellSize = Measure where it > 0, "has to be more than 0"
pub type Limit = Measure where it >= 0, "can't be negative"

// A length that's worked out, in millionths of the unit. It's wide enough for any number of cells.
pub type Millionths = i128 where it >= 0

pub fn of_cells(count: Size, cell: CellSize) -> Millionths { i128(count) * cell.units }

pub fn text(length: Millionths) -> Text {
  "{length / 1_000_000}.{Int(length % 1_000_000).zero_pad(6)}".without_trailing_zeros()
}

expect text(0) == "0"
expect text(of_cells(3, 0.1)) == "0.3"
expect text(of_cells(40, 2.5)) == "100"
expect text(of_cells(1, 10.000001)) == "10.000001"
expect text(of_cells(1_000_000_000, 9_000_000_000_000)) == "9000000000000000000000"

test "a length reads back as it's printed" (cell: CellSize) {
  expect Measure.read(text(of_cells(1, cell))) == cell
}
