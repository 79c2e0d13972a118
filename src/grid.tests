import unicode
import ./sketches { Gap, Sketch, Unseen, spaces }

// Writes a design back as color numbers, with a slash between rows.
fn numbered(text: Str, format: Format? = none) -> Text {
  read(text, format).rows.map(row => row.map(color => "{Int(color)}").join("")).join("/")
}

test "each letter is a cell, and equal letters have the same color" {
  expect numbered("RRB\nBGR\n") == "001/120"
  expect numbered("R") == "0"
  expect numbered("Rr#.") == "0123"
}

test "a letter is what a person sees as one" {
  expect numbered("🟥❤️🟥\n🇳🇴🇸🇪❤️") == "010/231"
  expect numbered("\u{e9}e\u{301}e") == "001"
}

test "line endings, blank lines and margins aren't cells" {
  expect numbered(each("AB\r\nBA\r\n", "AB\rBA", "\u{feff}AB\nBA", "\nAB\t\n\nBA\n\n")) == "01/10"
  expect numbered("\n AB\t\n \nBA\n\n", :letters) == "01/10"
  expect read("\n AB\t\n \nBA\n\n") fails :leading_space(2)
}

test "a word processor's line break ends a row" {
  expect numbered(each("AB\u{2028}BA", "AB\u{b}BA")) == "01/10"
}

test "CR LF is one line break, even with an unseen character inside it" {
  expect read("AB\r{each(Unseen.all).text}\nA") fails :uneven_row(2, 1, 2)
  expect read(each("AB\r\r\nA", "AB\r\n\nA", "AB\n\rA")) fails :uneven_row(3, 1, 2)
}

test "a byte-order mark is ignored on any line, as when two files are joined" {
  expect numbered(each("ab\n\u{feff}ab", "a b\n\u{feff}a b", "a,b\n\u{feff}a,b")) == "01/01"
  expect numbered(each("ab\n\u{feff}\nab", "a,b\n\u{feff}\na,b")) == "01/01"
  expect read(each("\n\u{feff}", "\u{feff}\u{feff}"), each(Format.all)) fails :no_cells
}

test "a character that can't be seen is neither a cell nor a difference in color" {
  expect numbered("\u{2b1c}\u{fe0f}\u{2b1c}") == "00"  // A white square, as two keyboards type it.
  expect numbered(each("AA\nAA", "\u{200e}AA\n\u{200e}AA", "A\u{200b}A\nA\u{200b}A")) == "00/00"
  expect numbered("red,red\u{200b}\n\u{200b}\nred\u{200d},r\u{ad}ed") == "00/00"
}

test "an unseen character doesn't part a letter from its accent" {
  unseen = each(Unseen.all.filter(kind => kind is not :joiner | :tag))
  expect numbered("\u{e9}e{unseen.text}\u{301}e") == "001"
  expect numbered(["caf\u{e9}", "cafe{unseen.text}\u{301}", "cafe"].join(each(" ", ","))) == "001"
}

test "a joiner or a tag parts a letter from its accent, since it's inside the character" {
  unseen = each(Unseen.joiner, Unseen.tag)
  expect numbered("\u{e9}e{unseen.text}\u{301}e") == "012"
  expect numbered(["caf\u{e9}", "cafe{unseen.text}\u{301}", "cafe"].join(each(" ", ","))) == "012"
}

test "an emoji keeps the unseen characters that make it what it is" {
  england = "\u{1f3f4}\u{e0067}\u{e0062}\u{e0065}\u{e006e}\u{e0067}\u{e007f}"
  scotland = "\u{1f3f4}\u{e0067}\u{e0062}\u{e0073}\u{e0063}\u{e0074}\u{e007f}"
  expect numbered("{england}{scotland}\u{1f3f4}{england}\u{200d}") == "0120"
  expect numbered("❤\u{fe0f}\u{200d}🔥❤\u{200d}🔥❤🔥") == "0012"
}

test "a swatch is a cell of its own, unless it follows an emoji that takes a skin tone" {
  format = each(none, some(Format.letters))
  expect numbered("🏻🏻🏿🏿", format) == "0011"
  expect numbered("🟦🏽🏽🟦", format) == "0110"
  expect numbered("👍🏽🏽👍A🏽", format) == "01231"
  expect numbered("☝\u{fe0f}🏽☝🏽☝", format) == "001"
  expect numbered("👩🏽\u{200d}🌾👩🏽🌾🏽", format) == "0123"
  expect numbered("🟦\u{200d}🏽\u{200d}🟦🏽", format) == "0101"
}

test "a zero-width space keeps a swatch from a hand, and two boxed letters from being a flag" {
  expect numbered("👍\u{200b}🏽👍🏽🏽") == "0121"
  expect numbered("🇦\u{200b}🇧") == "01"
  expect numbered("🇦\u{200b}🇫🇷\u{200b}🇫🇷") == "011"
}

test "a zero-width space is ignored inside a word or a spreadsheet's name" {
  name = each("👍\u{200b}🏽", "🇫\u{200b}🇷", "👩\u{200b}🏽\u{200d}🌾", "🟦\u{200b}🏽")
  expect numbered("{name}{each(" ", ",", "\t")}{name.replace("\u{200b}", "")}") == "00"
}

test "a design has to be a rectangle of cells" {
  expect read(each("", "\n \n", "\u{feff}", "\u{a0}")) fails :no_cells
  expect read("AB\n\nABA") fails :uneven_row(3, 3, 2)
  expect read("AB\r\nA") fails :uneven_row(2, 1, 2)
  expect read([0xff, 0xfe]) fails :not_text
}

test "UTF-16 with no byte-order mark, and a terminal's color codes, are refused" {
  expect read("\u{0}A\u{0}A\u{0}\n\u{0}A\u{0}A\u{0}\n") fails :control_character(1)
  expect read("\u{1b}[31m##\u{1b}[0m\n\u{1b}[32m##\u{1b}[0m\n") fails :control_character(1)
}

test "colors can be words" {
  expect numbered("red  red blue\n#fff red red") == "001/200"
  expect numbered("1 12 2\n12 1 1") == "012/100"
}

test "colors can come from a spreadsheet" {
  expect numbered("dark red,dark blue\ndark blue, dark red ") == "01/10"
  expect numbered("1;2\n2;1") == "01/10"
  expect numbered("dark red\tdark blue\ndark blue\tdark red") == "01/10"
  expect numbered("red,\tblue\nblue,\tred") == "01/10"
  expect numbered("\"red, dark\",blue\n\"blue\",red") == "01/12"
}

fn names(text: Str, format: Format? = none) -> List<List<Text>> {
  design = read(text, format)
  design.rows.map(row => row.map(color => Text(design.palette.name_of(color))))
}

test "a color keeps its name, as it's compared" {
  expect names("RB\nGR") == [["R", "B"], ["G", "R"]]
  expect names("red  tan\ntan cafe\u{301}") == [["red", "tan"], ["tan", "caf\u{e9}"]]
  expect names(" dark red ,\"tan, \"\"pale\"\"\",r\u{200b}ed")
    == [["dark red", "tan, \"pale\"", "red"]]
}

test "a run of spaces inside a spreadsheet's name is one plain space, but a tab is kept" {
  expect names("dark\u{a0}red,dark  red,\"dark \u{200b}\u{3000}red\"")
    == [["dark red", "dark red", "dark red"]]
  expect names("a\tb,a\t\tb,a\u{a0} \t  b\na b,ab,A b")
    == [["a\tb", "a\t\tb", "a \t b"], ["a b", "ab", "A b"]]
}

test "a tab on either side of a comma or a semicolon is only padding" {
  divider = "{each("", "\t", "\t ")}{each(",", ";")}{each("", "\t", " \t")}"
  expect numbered("red{divider}blue\nblue{divider}red", each(none, some(Format.csv))) == "01/10"
}

test "a spreadsheet's cells all need a color" {
  expect read("a,b,c\na, ,c") fails :empty_cell(2, 2)
  expect read("a,b,\na,b,") fails :empty_cell(1, 3)
  expect read("a\tb\n\tb") fails :empty_cell(2, 1)
  expect read("a,b\n\"a,b") fails :bad_csv(2, :unclosed_quote)
}

test "a quoted cell has no spaces outside its quotes" {
  expect read("a, \"b\"") fails :bad_csv(1, :bare_quote)
  expect read("\"a\" ,b") fails :bad_csv(1, :text_after_quote)
}

test "a comma in a name doesn't divide a sheet of tabs or semicolons" {
  mark = each("\t", ";")
  expect numbered("\"red, dark\"{mark}tan\ntan{mark}\"red, dark\"") == "01/10"
  expect numbered("red, dark{mark}tan\ntan{mark}tan") == "01/11"
}

test "a sheet that two separators could divide is refused" {
  expect read(
    "255,0,0{each("\t", ";")}255,0,0",
    each(none, some(Format.csv)),
  ) fails :unclear_separator(:commas, _)
  expect read("a;b,c\nc,a;b") fails :unclear_separator(:commas, :semicolons)
  expect read("a\tb;c\nc;a\tb") fails :unclear_separator(:semicolons, :tabs)
  expect numbered("a;b,c\nc,a;b", :commas) == "01/10"
  expect numbered("a\tb;c\nc;a\tb", :semicolons) == "01/10"
}

test "a row of empty cells is refused, whatever divides them" {
  mark = each(",", ";", "\t")
  format = each(none, some(Format.csv))
  expect read("a{mark}b\n{mark}\na{mark}b", format) fails :empty_cell(2, 1)
  expect read("{mark}\na{mark}b", format) fails :empty_cell(1, 1)
  expect read("a{mark}b\n {mark} \n", format) fails :empty_cell(2, 1)
}

test "a spreadsheet's empty cells are refused even if no row has two names" {
  mark = each(",", ";", "\t")
  expect read("a{mark}\n{mark}b", :csv) fails :empty_cell(1, 2)
  expect read("a\n{mark}\na", :csv) fails :empty_cell(2, 1)
}

test "a sheet of tabs with one name on each row isn't taken for letters or words" {
  name = each("red", "dark red")
  expect read("{name}\t\t\n\t{name}\t\n\t\t{name}") fails :empty_cell(1, 2)
  expect read("\t{name}\t\n\t{name}\t") fails :empty_cell(1, 1)
  expect read(
    each("255,0,0\t\t\n\t255,0,0\t\n\t\t255,0,0", "\t255,0,0\t\n\t255,0,0\t")
  ) fails :unclear_separator(:commas, :tabs)
}

test "a sheet of tabs with names in its last column alone is refused, unless it may be indented" {
  expect read("\t\tred\n\t\ttan") fails :leading_space(1)
  expect numbered("\t255,0,0") == "011"
  expect read("\t255,0,0", :tabs) fails :empty_cell(1, 1)
}

test "a design may be indented with tabs if it's a spreadsheet, or its format is named" {
  expect numbered("\ta,b\n\tb,a") == "01/10"
  (text, format) = each(("\tab\n\t\n\tba", Format.letters), ("\ta b\n\tb a", Format.words))
  expect numbered(text, format) == "01/10"
  expect read(text) fails :leading_space(1)
}

test "any space indents a design as a tab does, even behind a character that can't be seen" {
  margin = "{each(Unseen.all).text}{each(spaces.char_list())}"
  expect numbered("a,b\n{margin}b,a") == "01/10"
  expect numbered("a b\n{margin}b a", each(:letters, :words)) == "01/10"
  expect read("ab\n{margin}ba") fails :leading_space(2)
  expect read("ab\nba\n{margin}") fails :leading_space(3)
  expect read("{margin}\n{margin}") fails :no_cells
}

test "letters with a margin are read as a spreadsheet if they can't be told from one" {
  expect numbered("  RR\tRR\n  RR\tRR\n") == "00/00"
}

test "a line of tabs is blank where tabs don't divide the cells" {
  expect numbered(each("a,b\n\t\nb,a", "a;b\n\t\nb;a")) == "01/10"
  expect numbered("a b\n\t\nb a", :words) == "01/10"
  expect numbered("ab\n\t\nba", :letters) == "01/10"
  expect read(each("a b\n\t\nb a", "ab\n\t\nba")) fails :leading_space(2)
  expect numbered("a\tb\n\t\nb\ta", each(:words, :letters)) == "01/10"
  expect numbered("a\tb\n\n \nb\ta") == "01/10"
}

test "a format that's given overrides the guess" {
  expect numbered(".,.\n,.;", :letters) == "010/102"
  expect numbered("AAB BAA", :letters) == "001100"
  expect numbered("red\ntan\nred", each(:words, :csv)) == "0/1/0"
  expect numbered("rgb(1,2,3)\t\trgb(3,2,1)", :words) == "01"
}

test "each design that README.md says is misread is read correctly with its format" {
  (text, format, guessed, drawn) = each(
    ("rgb(1,2,3) rgb(4,5,6)", Format.words, "01234", "01"),
    ("R,R", Format.letters, "00", "010"),
    ("RRB BRR", Format.letters, "01", "001100"),
    ("red red\tblue", Format.words, "01", "001"),
    ("RR\tB", Format.letters, "01", "001"),
    ("red\ntan", Format.csv, "012/345", "0/1"),
    ("dark red\ndark tan", Format.csv, "01/02", "0/1"),
    ("255,0,0\n0,0,255", Format.tabs, "011/110", "0/1"),
  )

  expect numbered(text) == guessed
  expect numbered(text, format) == drawn
}

test "letters or words with a tab after every row are read correctly with their format" {
  (text, format) = each(("ab\t\nba\t", Format.letters), ("a b\t\nb a\t", Format.words))
  expect read(text) fails :empty_cell(1, 2)
  expect numbered(text, format) == "01/10"
}

test "a format can name a spreadsheet's separator" {
  text = "a,a,a;b\tb;a,a,a"
  expect numbered(text, :commas) == "00100"
  expect numbered(text, :semicolons) == "010"
  expect numbered(text, :tabs) == "01"
}

fn format_of(sketch: Sketch) -> Format? { Format.from_name(try sketch.format_name()) }

test "a design reads back as it was drawn, however it's written" (sketch: Sketch) {
  expect_as_drawn(read(sketch.text(), format_of(sketch)), sketch)
}

test "a sheet's separator is found whatever its names hold, or it's refused as unclear" (
  drawn: Sketch,
) {
  sketch = Sketch { ..drawn, notation: each(:commas, :semicolons, :tabs) }
  if sketch.column_count == 1 { return }
  format = each(none, some(Format.csv))
  if sketch.stray_separators().any(((_, rows)) => rows == sketch.row_count) {
    expect read(sketch.text(), format) fails :unclear_separator(_, _)
  } else {
    expect_as_drawn(read(sketch.text(), format), sketch)
  }
}

fn expect_as_drawn(design: Design, sketch: Sketch) {
  rows = design.rows
  expect rows.map(row => row.size) == sketch.yarns().map(row => row.size)

  // Two cells match just when their yarns do, if each cell's first match is the same in both.
  colors = rows.flat_map(row => copy row)
  yarns = sketch.yarns().flat_map(row => copy row)
  expect colors.map(color => colors.find(color)) == yarns.map(yarn => yarns.find(yarn))
}

// A space that can't be seen has to follow an open end, if what comes next would join it.
type OpenEnd = closed | takes_tone | half_flag

table Glyph     | text: Str      | end: OpenEnd {
  letter        | "A"            | :closed
  accented      | "\u{e9}"       | :closed
  square        | "🟦"           | :closed
  light_swatch  | "🏻"           | :closed
  medium_swatch | "🏽"           | :closed
  dark_swatch   | "🏿"           | :closed
  hand          | "👍"           | :takes_tone
  pointer       | "☝"            | :takes_tone
  toned_hand    | "👍🏽"           | :closed
  farmer        | "👩\u{200d}🌾" | :closed
  toned_farmer  | "👩🏿\u{200d}🌾" | :closed
  family        | "👩\u{200d}👦" | :takes_tone
  boxed_a       | "🇦"            | :half_flag
  boxed_z       | "🇿"            | :half_flag
  flag          | "🇫🇷"           | :closed
  england       | "🏴\u{e0067}\u{e0062}\u{e0065}\u{e006e}\u{e0067}\u{e007f}" | :closed
}

fn Glyph.would_join(self, next: Glyph) -> Bool {
  match @end {
    :closed => false
    :takes_tone => next is :light_swatch | :medium_swatch | :dark_swatch
    :half_flag => next is :boxed_a | :boxed_z | :flag
  }
}

// A joiner or a tag may be part of an emoji, and the others never are.
type Stray = Unseen where it is not :joiner | :tag

test "any letters and emoji side by side read back as the cells that are seen" (
  first: Glyph,
  rest: List<(Stray, Stray, Glyph)>,
) {
  var row = Text(first.text), seen: List<Text> = [first.text], last = first
  for (before, after, glyph) in rest {
    parting = if last.would_join(glyph) { "\u{200b}" } else { "" }
    row.add("{before.text}{parting}{after.text}{glyph.text}")
    seen.push(glyph.text)
    last = glyph
  }

  expect names("{row}\n{row}") == [seen, seen]
}

test "a swatch joins just those emoji that Unicode says take a skin tone" {
  bases = code_points("Emoji_Modifier_Base")
  expect bases.size > 100
  for c in code_points("Emoji") {
    expect numbered("{c}🏽").size == if bases.has(c) { 1 } else { 2 }
  }
}

fn code_points(property: Str) -> List<Char> {
  ranges = unicode.property_ranges(property) else panic("Unicode has this property")
  var found = List<Char>()
  for ends in ranges.chunks(2) {
    for code in ends[0]..=ends[1] {
      found.push(Char.of(u32(code)) else panic("it's a character"))
    }
  }

  found
}

test "a row with a cell too many or too few is refused, by its line" (
  sketch: Sketch,
  pick: u8,
  is_longer: Bool,
) {
  if sketch.row_count == 1 or sketch.column_count == 1 { return }
  row = 1 + Int(pick) % (sketch.row_count - 1)
  var cells = sketch.written_cells()
  if is_longer { cells[row].push("x") } else { cells[row].remove(0) }

  expect read(sketch.text_of(cells), format_of(sketch)) fails :uneven_row(
    line_number, found, expected,
  )
    and (line_number, found, expected)
      == (sketch.line_number_of(row), cells[row].size, sketch.column_count)
}

test "empty cells are refused, by the first one's line and column" (
  drawn: Sketch,
  row_pick: u8,
  column_pick: u8,
  is_whole_row: Bool,
) {
  sketch = Sketch { ..drawn, notation: each(:commas, :semicolons, :tabs), prefers_guess: false }
  if sketch.column_count == 1 { return }
  row = Int(row_pick) % sketch.row_count
  first = if is_whole_row { 0 } else { Int(column_pick) % sketch.column_count }
  last = if is_whole_row { sketch.column_count - 1 } else { first }
  var cells = sketch.written_cells()
  for at in first..=last {
    cells[row][at] = if sketch.cells[row][at].is_padded { " " } else { "" }
  }

  expect read(sketch.text_of(cells), format_of(sketch)) fails :empty_cell(line_number, column)
    and (line_number, column) == (sketch.line_number_of(row), first + 1)
}

test "a sheet is refused whichever of its cells are empty, even if its format is guessed" (
  drawn: Sketch,
) {
  sketch = Sketch { ..drawn, notation: each(:commas, :semicolons, :tabs) }
  if sketch.column_count == 1 { return }

  // Each row keeps one cell in so many, which for the widest spacing is just one.
  spacing = each(2, 3, sketch.column_count)
  var cells = sketch.written_cells(), is_only_indented = sketch.notation == :tabs
  for row, edit names in cells {
    kept = Int(sketch.cells[row][0].pick) % min(spacing, names.size)
    for column, edit name in names {
      if column % spacing != kept { name = "" }
    }

    if kept != names.size - 1 { is_only_indented = false }
  }

  // Names such as 255,0,0 in the last column alone can't be told from an indented spreadsheet.
  last_names = cells.map(names => names[names.size - 1])
  has_marks =
    last_names.all(name => not name.starts_with("\"") and (name.has(',') or name.has(';')))
  if is_only_indented and has_marks { return }
  expect read(sketch.text_of(cells)) fails _
}

// These are all of the control characters but the tab and the line breaks.
type ControlCode = u8 where it < 0x09 or 0x0e <= it < 0x20 or (0x7f <= it < 0xa0 and it != 0x85)

test "a design with a control character in any cell is refused" (
  sketch: Sketch,
  row_pick: u8,
  column_pick: u8,
  code: ControlCode,
) {
  row = Int(row_pick) % sketch.row_count
  var cells = sketch.written_cells()
  cells[row][Int(column_pick) % sketch.column_count] = "{Char(code)}"
  expect read(sketch.text_of(cells), format_of(sketch)) fails :control_character(line_number)
    and line_number == sketch.line_number_of(row)
}

test "any text is read or refused, without a panic" (text: Text, format: Format?) {
  _ = read(text, format) catch _ { return }
}

// Generated text seldom has the characters that matter to a reader.
const tricky = ["a", "b", " ", "\t", ",", ";", "\"", "\n", "\r", "\u{feff}", "\u{301}", "\u{a0}"]

test "any mix of separators, quotes and unseen marks is read or refused, without a panic" (
  picks: List<u8>,
  format: Format?,
) {
  text = picks.map(pick => tricky[Int(pick) % tricky.size]).join("")
  _ = read(text, format) catch _ { return }
}

test "every text of three tricky characters is refused, or has at most three cells" {
  format = if each(true, false) { some(each(Format.all)) } else { none }
  for first in tricky {
    for second in tricky {
      for third in tricky {
        design = read("{first}{second}{third}", format) catch _ { continue }
        expect design.row_count() * design.column_count() <= 3
      }
    }
  }
}

// Each word may have a gap before it, which is written as it was drawn, or as one plain space.
fn text_with_gaps(rest: [(Gap?, u8)], as_drawn: Bool) -> Text {
  words = ["dark", "red", "\"", "\"\"", ",", ";", "\t", "\n", "\u{301}", "\u{200d}", "🏽"]
  var text = "dark"
  for (gap, pick) in rest {
    if gap is some(run) {
      text.add(if as_drawn { run.text() } else { " " })
    }

    text.add(words[Int(pick) % words.size])
  }

  text
}

fn names_or_refusal(text: Str, format: Format?) -> Text {
  rows = names(text, format) catch problem { return problem.message() }
  "{rows}"
}

test "in any text, the kind and number of spaces in a run change neither a name nor a refusal" (
  rest: List<(Gap?, u8)>,
  format: Format?,
) {
  expect names_or_refusal(text_with_gaps(rest, as_drawn: true), format)
    == names_or_refusal(text_with_gaps(rest, as_drawn: false), format)
}
