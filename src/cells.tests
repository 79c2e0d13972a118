import ./grid { read }
import ./readings { format_of, numbered }
import ./sketches { Sketch }

// These are all of the control characters but the tab and the line breaks.
type ControlCode = u8 where it < 0x09 or 0x0e <= it < 0x20 or (0x7f <= it < 0xa0 and it != 0x85)

test "colors can be words" {
  expect numbered("red  red blue\n#fff red red") == "001/200"
  expect numbered("1 12 2\n12 1 1") == "012/100"
}

test "colors can come from a spreadsheet" {
  expect numbered("dark red,dark blue\ndark blue, dark red ") == "01/10"
  expect numbered("1;2\n2;1") == "01/10"
  expect numbered("dark red\tdark blue\ndark blue\tdark red") == "01/10"
  expect numbered("red,\tblue\nblue,\tred") == "01/10"
  expect numbered("\"red, dark\",blue\n\"blue\",red") == "01/12"
}

test "a quoted cell has no spaces outside its quotes" {
  expect read("a, \"b\"") fails :bad_csv(1, :bare_quote)
  expect read("\"a\" ,b") fails :bad_csv(1, :text_after_quote)
}

test "a line of tabs is blank where tabs don't divide the cells" {
  expect numbered(each("a,b\n\t\nb,a", "a;b\n\t\nb;a")) == "01/10"
  expect numbered("a b\n\t\nb a", :words) == "01/10"
  expect numbered("ab\n\t\nba", :letters) == "01/10"
  expect read(each("a b\n\t\nb a", "ab\n\t\nba")) fails :leading_space(2)
  expect numbered("a\tb\n\t\nb\ta", each(:words, :letters)) == "01/10"
  expect numbered("a\tb\n\n \nb\ta") == "01/10"
}

test "UTF-16 with no byte-order mark, and a terminal's color codes, are refused" {
  expect read("\u{0}A\u{0}A\u{0}\n\u{0}A\u{0}A\u{0}\n") fails :control_character(1)
  expect read("\u{1b}[31m##\u{1b}[0m\n\u{1b}[32m##\u{1b}[0m\n") fails :control_character(1)
}

test "a design with a control character in any cell is refused" (
  sketch: Sketch,
  row_pick: u8,
  column_pick: u8,
  code: ControlCode,
) {
  row = Int(row_pick) % sketch.row_count
  var cells = sketch.written_cells()
  cells[row][Int(column_pick) % sketch.column_count] = "{Char(code)}"
  expect read(sketch.text_of(cells), format_of(sketch)) fails :control_character(line_number)
    and line_number == sketch.line_number_of(row)
}
