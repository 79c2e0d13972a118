// Reads a design from its text, which has one line for each row of cells.
import csv
import unicode
import ./design { Color, Design }

// How a line is divided into cells: `RRB`, `red red blue` or `dark red,dark red,blue`.
pub type Format = letters | words | csv

// A format, with all that's needed to divide a line by it.
type Layout = letters | words | csv(csv.Separator)

pub type Problem =
  | not_text
  | no_cells
  | uneven_row(line_number: Int, cells: Int, expected: Int)
  | empty_cell(line_number: Int, column: Int)
  | bad_csv(line_number: Int, csv.ErrorKind)

pub fn Problem.message(self) -> Text {
  match self {
    :not_text => "the design isn't UTF-8 text"
    :no_cells => "the design has no cells"
    :uneven_row(line_number, cells, expected) =>
      "line {line_number} has {cells.with_noun("cell")}, but the first row has {expected}"
    :empty_cell(line_number, column) => "line {line_number} has no color in column {column}"
    :bad_csv(line_number, kind) => "line {line_number} isn't valid CSV: {kind.message()}"
  }
}

// Guesses the format if none is given.
pub fn read(bytes: [u8], format: Format? = none) -> Design {
  raw = bytes.utf8() else fail Problem.not_text
  text = normalized(raw)
  lines = text.lines()
  layout = choose_layout(lines, format)

  var palette = Map<Text, Color>(), rows = List<List<Color>>()
  for index, line in lines {
    line_number = index + 1
    if not is_row(line, layout) { continue }
    names = match layout {
      :letters => letters(line)
      :words => unicode.words(line).map(word => Text(word))
      :csv(separator) => csv_cells(line, separator, line_number)
    }

    if rows.first() is some(first) and names.size != first.size {
      fail Problem.uneven_row(line_number, names.size, first.size)
    }

    rows.push(names.map(name => color_named(edit palette, name)))
  }

  if rows.is_empty() { fail Problem.no_cells }
  Design { rows }
}

// An accented letter is one color however it's encoded, and some programs end lines with just CR.
// A byte-order mark can't be seen, and joining two files leaves one in the middle.
fn normalized(raw: Str) -> Text {
  unicode.nfc(raw.replace("\u{feff}", "")).replace("\r\n", "\n").replace("\r", "\n")
}

// A tab comes last, since it may only be padding around one of the others.
const separators: List<csv.Separator> = [',', ';', '\t']

fn choose_layout(lines: [Str], format: Format?) -> Layout {
  match format else guess_format(lines) {
    :letters => :letters
    :words => :words
    :csv => :csv(separators.first_where(mark => lines.any(line => line.has(mark))) else ',')
  }
}

// Tabs at the ends of a line may be just a margin, so they don't suggest a spreadsheet.
fn guess_format(lines: [Str]) -> Format {
  if separators.any(mark => lines.any(line => unicode.trim(line).has(mark))) { return :csv }
  if lines.any(line => unicode.words(line).size > 1) { :words } else { :letters }
}

// Where tabs divide the cells, a line of tabs isn't blank: it's a row of empty cells.
fn is_row(line: Str, layout: Layout) -> Bool {
  not unicode.trim(line).is_empty() or (layout is :csv(separator) and line.has(separator))
}

// A letter is whatever a person sees as one character, such as an emoji. A space is never a color.
fn letters(line: Str) -> List<Text> {
  unicode.words(line).flat_map(word => unicode.graphemes(word).map(letter => Text(letter)))
}

fn csv_cells(line: Str, separator: csv.Separator, line_number: Int) -> List<Text> {
  rows = csv.rows(line, separator) catch e { fail Problem.bad_csv(line_number, e.kind) }
  names = rows.flat_map(row => row.map(cell => Text(unicode.trim(cell))))
  if names.find("") is some(index) { fail Problem.empty_cell(line_number, index + 1) }
  names
}

fn color_named(edit palette: Map<Text, Color>, name: Str) -> Color {
  unused = Color(palette.size)
  palette.get_or_insert(name, unused)
}
