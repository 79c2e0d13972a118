// Reads a design from its text, which has one line for each row of cells.
import unicode
import ./design { Color, Design }

pub type Problem = not_text | no_cells | uneven_row(line_number: Int, cells: Int, expected: Int)

pub fn Problem.message(self) -> Text {
  match self {
    :not_text => "the design isn't UTF-8 text"
    :no_cells => "the design has no cells"
    :uneven_row(line_number, cells, expected) =>
      "line {line_number} has {cells.with_noun("cell")}, but the first row has {expected}"
  }
}

pub fn read(bytes: [u8]) -> Design {
  raw = bytes.utf8() else fail Problem.not_text

  // An accented letter is one color however it's encoded, and some programs end lines with just CR.
  text = unicode.nfc(raw).replace("\r\n", "\n").replace("\r", "\n")

  var palette = Map<Text, Color>(), rows = List<List<Color>>()
  for index, line in text.lines() {
    if unicode.trim(line).is_empty() { continue }
    names = letters(line)
    if rows.first() is some(first) and names.size != first.size {
      fail Problem.uneven_row(index + 1, names.size, first.size)
    }

    rows.push(names.map(name => color_named(edit palette, name)))
  }

  if rows.is_empty() { fail Problem.no_cells }
  Design { rows }
}

// A letter is whatever a person sees as one character, such as an emoji. A space is never a color.
fn letters(line: Str) -> List<Text> {
  unicode.words(line).flat_map(word => unicode.graphemes(word).map(letter => Text(letter)))
}

fn color_named(edit palette: Map<Text, Color>, name: Str) -> Color {
  unused = Color(palette.size)
  palette.get_or_insert(name, unused)
}
