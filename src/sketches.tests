// Generates designs, and writes them out in each of the ways that a weaver might. This calls none
// of the program's code.

// Many of these names are easy to mistake for each other.
pub table Yarn | letter: Str | word: Str   | phrase: Str {
  red          | "R"         | "red"       | "dark red"
  other_case   | "r"         | "Red"       | "Dark red"
  longer       | "🇳🇴"        | "reddish"   | "dark reddish"
  accented     | "\u{e9}"    | "caf\u{e9}" | "caf\u{e9} au lait"
  unaccented   | "e"         | "cafe"      | "cafe au lait"
  one          | "1"         | "1"         | "1"
  padded_one   | "0"         | "01"        | "01"
  hash         | "#"         | "#fff"      | "#fff"
  joined       | "👩‍🌾"        | "darkred"   | "darkred"
  underscored  | "👩"        | "dark_red"  | "dark_red"
  quoted       | "\""        | "\"red\""   | "\"dark\" red"
  with_comma   | "🇸🇪"        | "red/tan"   | "255,0,0"
  with_semi    | "/"         | "red|tan"   | "red; tan"
  with_tab     | "|"         | "red+tan"   | "red\ttan"
}

pub type Notation = letters | words | commas | semicolons | tabs

// These are all the characters after which Unicode says that a line has to break.
pub table LineEnd | text: Str {
  lf              | "\n"
  cr_lf           | "\r\n"
  cr              | "\r"
  vertical_tab    | "\u{b}"
  form_feed       | "\u{c}"
  next_line       | "\u{85}"
  line_mark       | "\u{2028}"
  paragraph_mark  | "\u{2029}"
}

// Pasted text can have any of these, and none of them shows.
pub table Unseen    | text: Str {
  nothing           | ""
  zero_width_space  | "\u{200b}"
  non_joiner        | "\u{200c}"
  joiner            | "\u{200d}"
  direction_mark    | "\u{200e}"
  direction_isolate | "\u{2066}"
  word_joiner       | "\u{2060}"
  soft_hyphen       | "\u{ad}"
  text_style        | "\u{fe0e}"
  emoji_style       | "\u{fe0f}"
  byte_order_mark   | "\u{feff}"
  tag               | "\u{e0067}"
}

// These are all of Unicode's white space but the line breaks.
pub const spaces = "\t \u{a0}\u{1680}\u{202f}\u{205f}\u{3000}"
  + "\u{2000}\u{2001}\u{2002}\u{2003}\u{2004}\u{2005}\u{2006}\u{2007}\u{2008}\u{2009}\u{200a}"

// All but the pick are ways to write a cell that mustn't change its color.
pub data Cell {
  pick: u8,
  is_padded: Bool,
  is_quoted: Bool,
  is_decomposed: Bool,
  unseen: Unseen,
  gap: Gap,
}

// What's written between a name's words: a run of one kind of space, and perhaps one of another.
pub data Gap { kind: u8, count: GapSize, last_kind: u8? }

pub type GapSize = Int where 1 <= it <= 3

pub fn Gap.text(self) -> Text {
  kinds = spaces.char_list().filter(c => c != '\t')
  var run = "{kinds[Int(@kind) % kinds.size]}".repeat(@count)
  if @last_kind is some(kind) { run.push_char(kinds[Int(kind) % kinds.size]) }
  run
}

pub type CellCount = Int where 1 <= it <= 12

// Few colors make short slits, and many make long ones.
pub type ColorCount = Int where 2 <= it <= 12

pub data Sketch {
  cells: [[Cell; 12]; 12],
  row_count: CellCount,
  column_count: CellCount,
  color_count: ColorCount,
  first_color: u8,
  notation: Notation,
  prefers_guess: Bool,
  line_end: LineEnd,
  has_blank_line_before: [Bool; 12],
  has_last_line_end: Bool,
  has_byte_order_mark: Bool,
}

pub fn Sketch.yarns(self) -> List<List<Yarn>> {
  List.filled_by(@row_count, row => List.filled_by(@column_count, column => @yarn_at(row, column)))
}

fn Sketch.yarn_at(self, row: Int, column: Int) -> Yarn {
  Yarn.all[(Int(@first_color) + Int(@cells[row][column].pick) % @color_count) % Yarn.all.size]
}

pub fn Sketch.name_of(self, yarn: Yarn) -> Text {
  match @notation {
    :letters => Text(yarn.letter)
    :words => Text(yarn.word)
    :commas | :semicolons | :tabs => Text(yarn.phrase)
  }
}

// Returns the value for --format, or none if it's left to be guessed. One column of names can't be.
pub fn Sketch.format_name(self) -> Str? {
  if not @stray_separators().is_empty() { return @notation.name }
  if @prefers_guess and (@notation == :letters or @column_count > 1) { return none }
  match @notation {
    :letters => "letters"
    :words => "words"
    :commas | :semicolons | :tabs => "csv"
  }
}

// Returns the separators that a spreadsheet has in its unquoted names, each with a count of the
// rows that have it.
pub fn Sketch.stray_separators(self) -> List<(Text, Int)> {
  if @notation is :letters | :words { return [] }
  rows = @written_cells()
  [",", ";", "\t"]
    .map(
      mark => (
        Text(mark),
        Int(rows.count(row => row.any(cell => cell.contains(mark) and not cell.starts_with("\"")))),
      )
    )
    .filter(((_, count)) => count > 0)
}

pub fn Sketch.written_cells(self) -> List<List<Text>> {
  List.filled_by(
    @row_count,
    row => List.filled_by(@column_count, column => @written_cell(row, column)),
  )
}

fn Sketch.written_cell(self, row: Int, column: Int) -> Text {
  cell = @cells[row][column]
  var name = @name_of(@yarn_at(row, column)).replace(" ", cell.gap.text())
  if cell.is_decomposed { name = name.replace("\u{e9}", "e\u{301}") }

  // A joiner between two emoji does show, since it makes them one.
  if not (cell.unseen == :joiner and @notation == :letters and name.contains("👩")) {
    name.add(cell.unseen.text)
  }

  // Spaces between letters would make them words, unless the format is given.
  if cell.is_padded and not (@notation == :letters and @prefers_guess) {
    name = "{@margin()}{name}\u{a0}"
  }

  if @notation is :letters | :words { return name }
  if cell.is_quoted or name.has('"') or name.contains(@divider()) {
    return "\"{name.replace("\"", "\"\"")}\""
  }

  name
}

// Letters and words can only have a left margin if the format is given.
fn Sketch.margin(self) -> Str {
  if @prefers_guess and @notation is :letters | :words { "" } else { " " }
}

fn Sketch.divider(self) -> Str {
  match @notation {
    :letters => ""
    :words => " "
    :commas => ","
    :semicolons => ";"
    :tabs => "\t"
  }
}

pub fn Sketch.text(self) -> Text { @text_of(@written_cells()) }

// Lays out cells that a test may have spoiled.
pub fn Sketch.text_of(self, rows: [List<Text>]) -> Text {
  var lines = List<Text>()
  for index, row in rows {
    if @has_blank_line_before[index] {
      lines.push(@margin().repeat(index % 2) + @cells[index][0].unseen.text)
    }

    lines.push(row.join(@divider()))
  }

  if @has_last_line_end { lines.push("") }
  mark = if @has_byte_order_mark { "\u{feff}" } else { "" }
  "{mark}{lines.join(@line_end.text)}"
}

pub fn Sketch.line_number_of(self, row: Size) -> Int {
  row + 1 + @has_blank_line_before[..row + 1].count(has_one => has_one)
}
