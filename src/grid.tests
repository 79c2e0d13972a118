// Writes a design back as color numbers, with a slash between rows.
fn numbered(text: Str) -> Text {
  read(text).rows.map(row => row.map(color => "{Int(color)}").join("")).join("/")
}

test "each letter is a cell, and equal letters have the same color" {
  expect numbered("RRB\nBGR\n") == "001/120"
  expect numbered("R") == "0"
  expect numbered("Rr#.") == "0123"
}

test "a letter is what a person sees as one" {
  expect numbered("🟥❤️🟥\n🇳🇴🇸🇪❤️") == "010/231"
  expect numbered("\u{e9}e\u{301}e") == "001"
}

test "line endings, blank lines and margins aren't cells" {
  expect numbered(each("AB\r\nBA\r\n", "AB\rBA", "\u{feff}AB\nBA", "\n AB\t\n \nBA\n\n")) == "01/10"
}

test "a design has to be a rectangle of cells" {
  expect read(each("", "\n \n", "\u{feff}", "\u{a0}")) fails :no_cells
  expect read("AB\n\nABA") fails :uneven_row(3, 3, 2)
  expect read("AB\r\nA") fails :uneven_row(2, 1, 2)
  expect read([0xff, 0xfe]) fails :not_text
}

test "any text is read or refused, without a panic" (text: Text) {
  _ = read(text) catch _ { return }
}
