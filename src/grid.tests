import ./readings { expect_as_drawn, format_of, names }
import ./sketches { Sketch }

// Generated text seldom has the characters that matter to a reader.
const tricky = ["a", "b", " ", "\t", ",", ";", "\"", "\n", "\r", "\u{feff}", "\u{301}", "\u{a0}"]

test "a color keeps its name, as it's compared" {
  expect names("RB\nGR") == [["R", "B"], ["G", "R"]]
  expect names("red  tan\ntan cafe\u{301}") == [["red", "tan"], ["tan", "caf\u{e9}"]]
  expect names(" dark red ,\"tan, \"\"pale\"\"\",r\u{200b}ed")
    == [["dark red", "tan, \"pale\"", "red"]]
}

test "a design reads back as it was drawn, however it's written" (sketch: Sketch) {
  expect_as_drawn(read(sketch.text(), format_of(sketch)), sketch)
}

test "a design has to be a rectangle of cells" {
  expect read(each("", "\n \n", "\u{feff}", "\u{a0}")) fails :no_cells
  expect read("AB\n\nABA") fails :uneven_row(3, 3, 2)
  expect read("AB\r\nA") fails :uneven_row(2, 1, 2)
  expect read([0xff, 0xfe]) fails :not_text
}

test "a row with a cell too many or too few is refused, by its line" (
  sketch: Sketch,
  pick: u8,
  is_longer: Bool,
) {
  if sketch.row_count == 1 or sketch.column_count == 1 { return }
  row = 1 + Int(pick) % (sketch.row_count - 1)
  var cells = sketch.written_cells()
  if is_longer { cells[row].push("x") } else { cells[row].remove(0) }

  expect read(sketch.text_of(cells), format_of(sketch)) fails :uneven_row(
    line_number, found, expected,
  )
    and (line_number, found, expected)
      == (sketch.line_number_of(row), cells[row].size, sketch.column_count)
}

test "a spreadsheet's cells all need a color" {
  expect read("a,b,c\na, ,c") fails :empty_cell(2, 2)
  expect read("a,b,\na,b,") fails :empty_cell(1, 3)
  expect read("a\tb\n\tb") fails :empty_cell(2, 1)
  expect read("a,b\n\"a,b") fails :bad_csv(2, :unclosed_quote)
}

test "a row of empty cells is refused, whatever divides them" {
  mark = each(",", ";", "\t")
  format = each(none, some(Format.csv))
  expect read("a{mark}b\n{mark}\na{mark}b", format) fails :empty_cell(2, 1)
  expect read("{mark}\na{mark}b", format) fails :empty_cell(1, 1)
  expect read("a{mark}b\n {mark} \n", format) fails :empty_cell(2, 1)
}

test "a spreadsheet's empty cells are refused even if no row has two names" {
  mark = each(",", ";", "\t")
  expect read("a{mark}\n{mark}b", :csv) fails :empty_cell(1, 2)
  expect read("a\n{mark}\na", :csv) fails :empty_cell(2, 1)
}

test "empty cells are refused, by the first one's line and column" (
  drawn: Sketch,
  row_pick: u8,
  column_pick: u8,
  is_whole_row: Bool,
) {
  sketch = Sketch { ..drawn, notation: each(:commas, :semicolons, :tabs), prefers_guess: false }
  if sketch.column_count == 1 { return }
  row = Int(row_pick) % sketch.row_count
  first = if is_whole_row { 0 } else { Int(column_pick) % sketch.column_count }
  last = if is_whole_row { sketch.column_count - 1 } else { first }
  var cells = sketch.written_cells()
  for at in first..=last {
    cells[row][at] = if sketch.cells[row][at].is_padded { " " } else { "" }
  }

  expect read(sketch.text_of(cells), format_of(sketch)) fails :empty_cell(line_number, column)
    and (line_number, column) == (sketch.line_number_of(row), first + 1)
}

test "a sheet is refused whichever of its cells are empty, even if its format is guessed" (
  drawn: Sketch,
) {
  sketch = Sketch { ..drawn, notation: each(:commas, :semicolons, :tabs) }
  if sketch.column_count == 1 { return }

  // Each row keeps one cell in so many, which for the widest spacing is just one.
  spacing = each(2, 3, sketch.column_count)
  var cells = sketch.written_cells(), is_only_indented = sketch.notation == :tabs
  for row, edit names in cells {
    kept = Int(sketch.cells[row][0].pick) % min(spacing, names.size)
    for column, edit name in names {
      if column % spacing != kept { name = "" }
    }

    if kept != names.size - 1 { is_only_indented = false }
  }

  // Names such as 255,0,0 in the last column alone can't be told from an indented spreadsheet.
  last_names = cells.map(names => names[names.size - 1])
  has_marks =
    last_names.all(name => not name.starts_with("\"") and (name.has(',') or name.has(';')))
  if is_only_indented and has_marks { return }
  expect read(sketch.text_of(cells)) fails _
}

test "any text is read or refused, without a panic" (text: Text, format: Format?) {
  _ = read(text, format) catch _ { return }
}

test "any mix of separators, quotes and unseen marks is read or refused, without a panic" (
  picks: List<u8>,
  format: Format?,
) {
  text = picks.map(pick => tricky[Int(pick) % tricky.size]).join("")
  _ = read(text, format) catch _ { return }
}

test "every text of three tricky characters is refused, or has at most three cells" {
  format = if each(true, false) { some(each(Format.all)) } else { none }
  for first in tricky {
    for second in tricky {
      for third in tricky {
        design = read("{first}{second}{third}", format) catch _ { continue }
        expect design.row_count() * design.column_count() <= 3
      }
    }
  }
}
