// A plain model of the report, written from the spec's words and the README's example. It calls
// none of the program's code, and tries every stretch of every boundary.
import ./sketches { Yarn }

// Lengths are in millionths of the unit.
pub data Loom { width: i128, height: i128, limit: i128, symbol: Text }

// Writes a length by putting a point among its digits.
pub fn decimal_text(millionths: i128) -> Text {
  digits = "{millionths}".pad_start(7, '0')
  whole = digits[..digits.size - 6]
  var fraction = Text(digits[digits.size - 6..])
  while fraction.ends_with("0") { fraction.truncate(fraction.size - 1) }
  if fraction.is_empty() { whole } else { "{whole}.{fraction}" }
}

fn Loom.show(self, length: i128) -> Text { "{decimal_text(length)} {@symbol}" }

fn counted(count: Int, noun: Str) -> Text {
  if count == 1 { "1 {noun}" } else { "{count} {noun}s" }
}

pub fn report(rows: [List<Yarn>], loom: Loom) -> Text {
  columns = List.filled_by(rows[0].size, column => rows.map(row => row[column]))
  (upright_lines, upright) = section(columns, true, loom)
  (sideways_lines, sideways) = section(rows, false, loom)
  size = "{counted(columns.size, "column")} by {counted(rows.size, "row")}"
  width = loom.show(loom.width * columns.size)
  height = loom.show(loom.height * rows.size)
  """
    Design: {size}, {width} wide and {height} high.
    Slits longer than {loom.show(loom.limit)} need closing.
    Positions count from the top left of the design as it's drawn.

    {upright_lines.join("\n")}

    {sideways_lines.join("\n")}

    Recommendation: {advice(upright, sideways, loom)}.

    """
}

// Returns each long slit between neighboring strips as (strip before it, first cell, last cell),
// counting from 1.
fn long_slits(strips: [List<Yarn>], cell: i128, limit: i128) -> List<(Int, Int, Int)> {
  var found = List<(Int, Int, Int)>()
  for strip in 1..strips.size {
    // There's an extra place at each end, beyond the design.
    var differs: List<Bool> = [false]
    for at, yarn in strips[strip] { differs.push(yarn != strips[strip - 1][at]) }
    differs.push(false)
    for first in 1..differs.size - 1 {
      for last in first..differs.size - 1 {
        is_whole = not differs[first - 1] and not differs[last + 1]
        if is_whole
            and not differs[first..last + 1].has(false)
            and cell * (last - first + 1) > limit {
          found.push((strip, first, last))
        }
      }
    }
  }

  found
}

// Returns the report's lines for one direction, and the total to close.
fn section(strips: [List<Yarn>], is_upright: Bool, loom: Loom) -> (List<Text>, i128) {
  title = if is_upright { "Upright (vertical slits)" } else { "Sideways (horizontal slits)" }
  cell = if is_upright { loom.height } else { loom.width }
  var rows = List<List<Text>>(), total: i128 = 0
  for (strip, first, last) in long_slits(strips, cell, loom.limit) {
    span = if first == last { "{first}" } else { "{first} to {last}" }
    left = loom.width * if is_upright { strip } else { first - 1 }
    top = loom.height * if is_upright { first - 1 } else { strip }
    length = cell * (last - first + 1)
    rows.push(["{strip} and {strip + 1}", span, loom.show(left), loom.show(top), loom.show(length)])
    total += length
  }

  if rows.is_empty() { return (["{title}: nothing to close."], 0) }
  opening = "{title}: {counted(rows.size, "slit")} to close, {loom.show(total)} in all."
  (between, beside) = if is_upright {
    ("Between columns", "Rows")
  } else {
    ("Between rows", "Columns")
  }

  rows.insert(0, [between, beside, "From left", "From top", "Length"])
  var lines = lined_up(rows)
  lines.insert(0, opening)
  (lines, total)
}

// The first two columns line up on the left, and the lengths on the right.
fn lined_up(rows: [List<Text>]) -> List<Text> {
  var widths = [0; 5]
  for row in rows {
    for at, cell in row { widths[at] = max(widths[at], cell.size) }
  }

  rows.map(
    row => List
      .filled_by(5, at => if at < 2 {
        row[at].pad_end(widths[at])
      } else {
        row[at].pad_start(widths[at])
      })
      .join("  ")
  )
}

fn advice(upright: i128, sideways: i128, loom: Loom) -> Text {
  if upright < sideways {
    return "weave upright, which has {loom.show(sideways - upright)} less to close"
  }

  if upright > sideways {
    return "weave sideways, which has {loom.show(upright - sideways)} less to close"
  }

  if upright == 0 { return "it's a tie, with nothing to close either way" }
  "it's a tie, with {loom.show(upright)} to close either way"
}
