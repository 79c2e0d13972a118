// A plain model of the report and the loom sheet, written from the owner's words and the README's
// examples. It calls none of the program's code, and tries every stretch of every boundary.
import ./sketches { Sketch, Yarn }

// A cell's size and the limit, in millionths of the unit, and that unit's symbol.
pub data Settings { width: i128, height: i128, limit: i128, symbol: Text }

// Writes a length by putting a point among its digits.
pub fn decimal_text(millionths: i128) -> Text {
  digits = "{millionths}".pad_start(7, '0')
  whole = digits[..digits.size - 6]
  var fraction = Text(digits[digits.size - 6..])
  while fraction.ends_with("0") { fraction.truncate(fraction.size - 1) }
  if fraction.is_empty() { whole } else { "{whole}.{fraction}" }
}

fn Settings.show(self, length: i128) -> Text { "{decimal_text(length)} {@symbol}" }

fn counted(count: Int, noun: Str) -> Text {
  if count == 1 { "1 {noun}" } else { "{count} {noun}s" }
}

fn columns_of(rows: [List<Yarn>]) -> List<List<Yarn>> {
  List.filled_by(rows[0].size, column => rows.map(row => row[column]))
}

fn size_of(rows: [List<Yarn>]) -> Text {
  "{counted(rows[0].size, "column")} by {counted(rows.size, "row")}"
}

fn first_line(rows: [List<Yarn>], settings: Settings) -> Text {
  width = settings.show(settings.width * rows[0].size)
  height = settings.show(settings.height * rows.size)
  "Design: {size_of(rows)}, {width} wide and {height} high."
}

pub fn report(rows: [List<Yarn>], settings: Settings) -> Text {
  (upright_lines, upright) = section(columns_of(rows), true, settings)
  (sideways_lines, sideways) = section(rows, false, settings)
  """
    {first_line(rows, settings)}
    Slits longer than {settings.show(settings.limit)} need closing.
    Positions count from the top left of the design as it's drawn.

    {upright_lines.join("\n")}

    {sideways_lines.join("\n")}

    Recommendation: {advice(upright, sideways, settings)}.

    """
}

// Returns each long slit between neighboring strips as (strip before it, first cell, last cell),
// counting from 1.
fn long_slits(strips: [List<Yarn>], cell: i128, limit: i128) -> List<(Int, Int, Int)> {
  var found = List<(Int, Int, Int)>()
  for strip in 1..strips.size {
    // There's an extra place at each end, beyond the design.
    var differs: List<Bool> = [false]
    for at, yarn in strips[strip] { differs.push(yarn != strips[strip - 1][at]) }
    differs.push(false)
    for first in 1..differs.size - 1 {
      for last in first..differs.size - 1 {
        is_whole = not differs[first - 1] and not differs[last + 1]
        if is_whole
            and not differs[first..last + 1].has(false)
            and cell * (last - first + 1) > limit {
          found.push((strip, first, last))
        }
      }
    }
  }

  found
}

// Returns the report's lines for one direction, and the total to close.
fn section(strips: [List<Yarn>], is_upright: Bool, settings: Settings) -> (List<Text>, i128) {
  title = if is_upright { "Upright (vertical slits)" } else { "Sideways (horizontal slits)" }
  cell = if is_upright { settings.height } else { settings.width }
  var rows = List<List<Text>>(), total: i128 = 0
  for (strip, first, last) in long_slits(strips, cell, settings.limit) {
    span = if first == last { "{first}" } else { "{first} to {last}" }
    left = settings.width * if is_upright { strip } else { first - 1 }
    top = settings.height * if is_upright { first - 1 } else { strip }
    length = cell * (last - first + 1)
    rows.push([
      "{strip} and {strip + 1}",
      span,
      settings.show(left),
      settings.show(top),
      settings.show(length),
    ])
    total += length
  }

  if rows.is_empty() { return (["{title}: nothing to close."], 0) }
  opening = "{title}: {counted(rows.size, "slit")} to close, {settings.show(total)} in all."
  (between, beside) = if is_upright {
    ("Between columns", "Rows")
  } else {
    ("Between rows", "Columns")
  }

  rows.insert(0, [between, beside, "From left", "From top", "Length"])
  var lines = lined_up(rows)
  lines.insert(0, opening)
  (lines, total)
}

// The first two columns line up on the left, and the lengths on the right.
fn lined_up(rows: [List<Text>]) -> List<Text> {
  var widths = [0; 5]
  for row in rows {
    for at, cell in row { widths[at] = max(widths[at], cell.size) }
  }

  rows.map(
    row => List
      .filled_by(row.size, at => if at < 2 {
        row[at].pad_end(widths[at])
      } else {
        row[at].pad_start(widths[at])
      })
      .join("  ")
  )
}

fn advice(upright: i128, sideways: i128, settings: Settings) -> Text {
  if upright < sideways {
    return "weave upright, which has {settings.show(sideways - upright)} less to close"
  }

  if upright > sideways {
    return "weave sideways, which has {settings.show(upright - sideways)} less to close"
  }

  if upright == 0 { return "it's a tie, with nothing to close either way" }
  "it's a tie, with {settings.show(upright)} to close either way"
}

// The design as the weaver faces it, with its rows in the order that they're woven.
data Cloth { rows: List<List<Yarn>>, cell_width: i128, cell_height: i128 }

fn on_the_loom(rows: [List<Yarn>], is_upright: Bool, from_back: Bool, settings: Settings) -> Cloth {
  var cloth = if is_upright {
    Cloth { rows: rows.reversed(), cell_width: settings.width, cell_height: settings.height }
  } else {
    Cloth { rows: columns_of(rows), cell_width: settings.height, cell_height: settings.width }
  }

  if from_back {
    for edit row in cloth.rows { row.reverse() }
  }

  cloth
}

// Tries more and more joins, and deals out the other rows to the stretches, from the lowest up.
fn stretches(length: Int, cell: i128, limit: i128) -> List<Int> {
  for join_count in 0..=length {
    var dealt = List.filled(join_count + 1, 0)
    for row in 0..length - join_count { dealt[row % (join_count + 1)] += 1 }
    if dealt.all(rows => cell * rows <= limit) { return dealt }
  }

  panic("joining every row leaves nothing open")
}

// Makes a join that's in the fold one row lower, and keeps that only if the slit is still well
// joined.
fn folded(open: [Int], first_row: Int, fold: Int?, cell: i128, limit: i128) -> List<Int> {
  var moved = copy open
  for below in 1..open.size {
    if first_row + open[..below].sum() + below - 1 == fold {
      moved[below - 1] -= 1
      moved[below] += 1
    }
  }

  if moved.all(rows => 0 <= cell * rows <= limit) { moved } else { copy open }
}

// Each join is (row, column to its left), counting from 1.
data Joined { joins: List<(Int, Int)> = [], slit_count: Int = 0, longest: i128 = 0 }

fn Cloth.joined(self, limit: i128, fold: Int? = none) -> Joined {
  var joined = Joined {}
  for (column, first, last) in long_slits(columns_of(@rows), @cell_height, 0) {
    even = stretches(last - first + 1, @cell_height, limit)
    open = folded(even, first, fold, @cell_height, limit)
    if open.size > 1 { joined.slit_count += 1 }
    var row = first
    for rows in open {
      joined.longest = max(joined.longest, @cell_height * rows)
      row += rows
      if row <= last { joined.joins.push((row, column)) }
      row += 1
    }
  }

  joined.joins.sort()
  joined
}

fn join_lines(cloth: Cloth, joined: Joined, sketch: Sketch, settings: Settings) -> List<Text> {
  if joined.joins.is_empty() { return ["No joins are needed."] }
  var places: List<List<Text>> = [["Row", "Between columns", "From left", "From bottom"]]
  var colors: List<Text> = ["Colors"]
  for (row, column) in joined.joins {
    left = settings.show(cloth.cell_width * column)
    bottom = settings.show(cloth.cell_height * (row - 1))
    places.push(["{row}", "{column} and {column + 1}", left, bottom])
    yarns = cloth.rows[row - 1]
    colors.push("{sketch.name_of(yarns[column - 1])} and {sketch.name_of(yarns[column])}")
  }

  var lines: List<Text> = [
    "{counted(joined.joins.size, "join")} in {counted(joined.slit_count, "slit")}.",
  ]
  for at, line in lined_up(places) { lines.push("{line}  {colors[at]}") }
  lines
}

// The direction is the word that follows --loom. There's no sheet if the fold isn't on the loom.
pub fn sheet(
  sketch: Sketch,
  settings: Settings,
  direction: Str,
  from_back: Bool,
  fold: Int? = none,
) -> Text? {
  rows = sketch.yarns()
  is_upright = direction == "upright"
    or (direction == "best"
      and not report(rows, settings).contains("Recommendation: weave sideways"))
  (this_way, other_way, start, left) = if is_upright {
    ("upright", "sideways", "bottom", if from_back { "right" } else { "left" })
  } else {
    ("sideways", "upright", "left", if from_back { "bottom" } else { "top" })
  }

  side = if from_back { "back" } else { "front" }
  cloth = on_the_loom(rows, is_upright, from_back, settings)
  joined = cloth.joined(settings.limit, fold)
  var setup = "Start at the design's {start} edge, with its {left} edge on your left."
  if fold is some(row) {
    if not 1 <= row <= cloth.rows.size { return none }
    setup.add("\nThe fold is in row {row}.")
    staying = joined.joins.count(join => join.0 == row)
    if staying == 1 {
      setup.add("\n1 join stays in the fold, to keep within your limit.")
    }

    if staying > 1 {
      setup.add("\n{staying} joins stay in the fold, to keep within your limit.")
    }
  }

  other = on_the_loom(rows, not is_upright, from_back, settings).joined(settings.limit)
  """
    {first_line(rows, settings)}
    Weave {this_way}, from the {side}: {size_of(cloth.rows)} on the loom.
    {setup}

    {join_lines(cloth, joined, sketch, settings).join("\n")}

    The longest opening left is {settings.show(joined.longest)}.
    Woven {other_way}, it would need {counted(other.joins.size, "join")}.

    """
}
