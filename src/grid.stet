// Reads a design from its text, which has one line for each row of cells.
import csv
import ./cells { ControlCharacter, Layout, is_row, names_in }
import ./design { Design }
import ./formats { Format, begins_with_space, choose_layout }
import ./palette { Color, Palette }
import ./plain_text { Line, lines_of }
import ./problem { Problem }
import ./separators

// The positions of the lines that are rows.
spec fn row_lines(lines: [Line], layout: Layout) -> [Int] {
  claim every at in result { 0 <= at < lines.size }
  claim every at, line in lines { result.has(at) == is_row(line, layout) }

  line = lines.last() else return []
  above = row_lines(lines[..lines.size - 1], layout)
  if is_row(line, layout) { above + [lines.size - 1] } else { above }
}

// A line that can't be divided has no names.
spec fn written_names(line: Line, layout: Layout) -> [Text] {
  if names_in(line, layout) returns names { names } else { [] }
}

// The design has the rows that were written, in order, and a cell for each of their names. Any two
// cells have the same color just when their names are the same, and the palette has those names.
spec fn is_as_written(design: Design, lines: [Line], layout: Layout) -> Bool {
  written = row_lines(lines, layout)
  design.rows.size == written.size
    and (every row, at in written {
      design.palette.gives(written_names(lines[at], layout), design.rows[row])
    })
    and every row, at in written {
      every other_row, other_at in written {
        every column, name in written_names(lines[at], layout) {
          every other_column, other_name in written_names(lines[other_at], layout) {
            (design.rows[row][column] == design.rows[other_row][other_column])
              == (name == other_name)
          }
        }
      }
    }
}

// There's at least one row, all have the same number of cells, and every cell has a name.
spec fn makes_sense(lines: [Line], layout: Layout) -> Bool {
  written = row_lines(lines, layout)
  written.size > 0 and every at in written {
    names = written_names(lines[at], layout)
    names.size > 0
      and not names.has("")
      and every other_at in written { names.size == written_names(lines[other_at], layout).size }
  }
}

// Guesses the format if none is given.
pub fn read(bytes: [u8], format: Format? = none) -> Design {
  claim if bytes.utf8() is some(input) {
    written = lines_of(input)
    if choose_layout(written, format) returns divided_by {
      succeeds == makes_sense(written, divided_by)
        and if succeeds { is_as_written(result, written, divided_by) }
    } else {
      fails
    }
  } else {
    fails :not_text
  }

  // A guess never takes what may be a background for a margin, unless it finds a spreadsheet.
  claim if format is none and succeeds and bytes.utf8() is some(input) {
    written = lines_of(input)
    separators.suggests_spreadsheet(written)
      or every line in written { not begins_with_space(line) }
  }

  // A blank text has no cells, even if its lines begin with spaces.
  claim if format is none and bytes.utf8() is some(input) {
    written = lines_of(input)
    separators.suggests_spreadsheet(written)
      or written.any(line => is_row(line, :letters))
      or fails :no_cells
  }

  text = bytes.utf8() else fail Problem.not_text
  lines = lines_of(text)
  layout = choose_layout(lines, format)
  prove format is not none or separators.suggests_spreadsheet(lines) or layout is :letters | :words
  prove format is not none
    or separators.suggests_spreadsheet(lines)
    or not lines.any(line => is_row(line, layout))
    or every line in lines { not begins_with_space(line) }
  read_lines(lines, layout)
}

fn read_lines(lines: [Line], layout: Layout) -> Design {
  claim succeeds == makes_sense(lines, layout)
  claim if succeeds { is_as_written(result, lines, layout) }
  claim lines.any(line => is_row(line, layout)) or fails :no_cells

  var palette = Palette(), rows = List<List<Color>>()
  for index, line in lines {
    invariant rows.size == row_lines(lines[..index], layout).size
    invariant every row, at in row_lines(lines[..index], layout) {
      palette.gives(written_names(lines[at], layout), rows[row])
        and not written_names(lines[at], layout).has("")
    }

    line_number = index + 1
    if not is_row(line, layout) { continue }
    prove row_lines(lines, layout).has(index)
    prove every at in row_lines(lines[..index], layout) { row_lines(lines, layout).has(at) }
    names = names_in(line, layout) catch e {
      match e {
        csv.ParseError(error) => fail Problem.bad_csv(line_number, error.kind)
        ControlCharacter(_) => fail Problem.control_character(line_number)
      }
    }

    if names.find("") is some(column) { fail Problem.empty_cell(line_number, column + 1) }
    if rows.first() is some(first) and names.size != first.size {
      prove first.size == written_names(lines[row_lines(lines[..index], layout)[0]], layout).size
      fail Problem.uneven_row(line_number, names.size, first.size)
    }

    rows.push(palette.colors_named(names))
  }

  if rows.is_empty() { fail Problem.no_cells }
  Design { rows, palette }
}
