// Divides a line into the names of its cells.
import csv
import unicode
import ./plain_text { single_spaced }

// A format, with all that's needed to divide a line by it.
pub type Layout = letters | words | csv(csv.Separator)

pub type ControlCharacter {}

// Where tabs divide the cells, a line of tabs isn't blank: it's a row of empty cells.
pub fn is_row(line: Str, layout: Layout) -> Bool {
  not unicode.trim(line).is_empty() or (layout is :csv(separator) and line.has(separator))
}

pub fn names_in(line: Str, layout: Layout) -> List<Text> {
  if line.chars.any(c => c != '\t' and unicode.category(c) == :control) { fail ControlCharacter {} }
  match layout {
    :letters => letters(line)
    :words => unicode.words(line).map(word => Text(word))
    :csv(separator) => csv.rows(single_spaced(line), separator)
      .flat_map(row => row.map(cell => Text(unicode.trim(cell))))
  }
}

// A letter is whatever a person sees as one character, such as an emoji. A space is never a color.
fn letters(line: Str) -> List<Text> {
  unicode.words(line).flat_map(word => unicode.graphemes(word).map(letter => Text(letter)))
}
