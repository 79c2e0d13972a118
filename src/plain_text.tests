import ./formats { Format }
import ./grid { read }
import ./readings { names, numbered }
import ./sketches { Gap, Unseen }

// Each word may have a gap before it, which is written as it was drawn, or as one plain space.
fn text_with_gaps(rest: [(Gap?, u8)], as_drawn: Bool) -> Text {
  words = ["dark", "red", "\"", "\"\"", ",", ";", "\t", "\n", "\u{301}", "\u{200d}", "🏽"]
  var text = "dark"
  for (gap, pick) in rest {
    if gap is some(run) {
      text.add(if as_drawn { run.text() } else { " " })
    }

    text.add(words[Int(pick) % words.size])
  }

  text
}

fn names_or_refusal(text: Str, format: Format?) -> Text {
  rows = names(text, format) catch problem { return problem.message() }
  "{rows}"
}

test "line endings, blank lines and margins aren't cells" {
  expect numbered(each("AB\r\nBA\r\n", "AB\rBA", "\u{feff}AB\nBA", "\nAB\t\n\nBA\n\n")) == "01/10"
  expect numbered("\n AB\t\n \nBA\n\n", :letters) == "01/10"
  expect read("\n AB\t\n \nBA\n\n") fails :leading_space(2)
}

test "a word processor's line break ends a row" {
  expect numbered(each("AB\u{2028}BA", "AB\u{b}BA")) == "01/10"
}

test "CR LF is one line break, even with an unseen character inside it" {
  expect read("AB\r{each(Unseen.all).text}\nA") fails :uneven_row(2, 1, 2)
  expect read(each("AB\r\r\nA", "AB\r\n\nA", "AB\n\rA")) fails :uneven_row(3, 1, 2)
}

test "a byte-order mark is ignored on any line, as when two files are joined" {
  expect numbered(each("ab\n\u{feff}ab", "a b\n\u{feff}a b", "a,b\n\u{feff}a,b")) == "01/01"
  expect numbered(each("ab\n\u{feff}\nab", "a,b\n\u{feff}\na,b")) == "01/01"
  expect read(each("\n\u{feff}", "\u{feff}\u{feff}"), each(Format.all)) fails :no_cells
}

test "a character that can't be seen is neither a cell nor a difference in color" {
  expect numbered("\u{2b1c}\u{fe0f}\u{2b1c}") == "00"  // A white square, as two keyboards type it.
  expect numbered(each("AA\nAA", "\u{200e}AA\n\u{200e}AA", "A\u{200b}A\nA\u{200b}A")) == "00/00"
  expect numbered("red,red\u{200b}\n\u{200b}\nred\u{200d},r\u{ad}ed") == "00/00"
}

test "an unseen character doesn't part a letter from its accent" {
  unseen = each(Unseen.all.filter(kind => kind is not :joiner | :tag))
  expect numbered("\u{e9}e{unseen.text}\u{301}e") == "001"
  expect numbered(["caf\u{e9}", "cafe{unseen.text}\u{301}", "cafe"].join(each(" ", ","))) == "001"
}

test "a joiner or a tag parts a letter from its accent, since it's inside the character" {
  unseen = each(Unseen.joiner, Unseen.tag)
  expect numbered("\u{e9}e{unseen.text}\u{301}e") == "012"
  expect numbered(["caf\u{e9}", "cafe{unseen.text}\u{301}", "cafe"].join(each(" ", ","))) == "012"
}

test "an emoji keeps the unseen characters that make it what it is" {
  england = "\u{1f3f4}\u{e0067}\u{e0062}\u{e0065}\u{e006e}\u{e0067}\u{e007f}"
  scotland = "\u{1f3f4}\u{e0067}\u{e0062}\u{e0073}\u{e0063}\u{e0074}\u{e007f}"
  expect numbered("{england}{scotland}\u{1f3f4}{england}\u{200d}") == "0120"
  expect numbered("❤\u{fe0f}\u{200d}🔥❤\u{200d}🔥❤🔥") == "0012"
}

test "a zero-width space is ignored inside a word or a spreadsheet's name" {
  name = each("👍\u{200b}🏽", "🇫\u{200b}🇷", "👩\u{200b}🏽\u{200d}🌾", "🟦\u{200b}🏽")
  expect numbered("{name}{each(" ", ",", "\t")}{name.replace("\u{200b}", "")}") == "00"
}

test "a run of spaces inside a spreadsheet's name is one plain space, but a tab is kept" {
  expect names("dark\u{a0}red,dark  red,\"dark \u{200b}\u{3000}red\"")
    == [["dark red", "dark red", "dark red"]]
  expect names("a\tb,a\t\tb,a\u{a0} \t  b\na b,ab,A b")
    == [["a\tb", "a\t\tb", "a \t b"], ["a b", "ab", "A b"]]
}

test "in any text, the kind and number of spaces in a run change neither a name nor a refusal" (
  rest: List<(Gap?, u8)>,
  format: Format?,
) {
  expect names_or_refusal(text_with_gaps(rest, as_drawn: true), format)
    == names_or_refusal(text_with_gaps(rest, as_drawn: false), format)
}
