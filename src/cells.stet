// Divides a line into the names of its cells.
import csv
import unicode
import ./letters
import ./plain_text { Line, single_spaced }

// A format, with all that's needed to divide a line by it.
pub type Layout = letters | words | csv(csv.Separator)

pub type ControlCharacter {}

// Where tabs divide the cells, a line of tabs isn't blank: it's a row of empty cells.
pub fn is_row(line: Line, layout: Layout) -> Bool {
  not unicode.trim(line.text).is_empty() or (layout is :csv(separator) and line.text.has(separator))
}

pub fn names_in(line: Line, layout: Layout) -> List<Text> {
  if line.text.chars.any(is_control) { fail ControlCharacter {} }
  match layout {
    :letters => letters.of(line)
    :words => unicode.words(line.text).map(word => Text(word))
    :csv(separator) => csv.rows(single_spaced(line.text), separator)
      .flat_map(row => row.map(cell => Text(unicode.trim(cell))))
  }
}

fn is_control(c: Char) -> Bool { c != '\t' and unicode.category(c) == :control }
