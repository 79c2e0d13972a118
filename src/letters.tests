import ./formats { Format }
import ./glyphs { Glyph, Stray }
import ./readings { names, numbered }

fn code_points(property: Str) -> List<Char> {
  ranges = unicode.property_ranges(property) else panic("Unicode has this property")
  var found = List<Char>()
  for ends in ranges.chunks(2) {
    for code in ends[0]..=ends[1] {
      found.push(Char.of(u32(code)) else panic("it's a character"))
    }
  }

  found
}

test "each letter is a cell, and equal letters have the same color" {
  expect numbered("RRB\nBGR\n") == "001/120"
  expect numbered("R") == "0"
  expect numbered("Rr#.") == "0123"
}

test "a letter is what a person sees as one" {
  expect numbered("🟥❤️🟥\n🇳🇴🇸🇪❤️") == "010/231"
  expect numbered("\u{e9}e\u{301}e") == "001"
}

test "a swatch is a cell of its own, unless it follows an emoji that takes a skin tone" {
  format = each(none, some(Format.letters))
  expect numbered("🏻🏻🏿🏿", format) == "0011"
  expect numbered("🟦🏽🏽🟦", format) == "0110"
  expect numbered("👍🏽🏽👍A🏽", format) == "01231"
  expect numbered("☝\u{fe0f}🏽☝🏽☝", format) == "001"
  expect numbered("👩🏽\u{200d}🌾👩🏽🌾🏽", format) == "0123"
  expect numbered("🟦\u{200d}🏽\u{200d}🟦🏽", format) == "0101"
}

test "a zero-width space keeps a swatch from a hand, and two boxed letters from being a flag" {
  expect numbered("👍\u{200b}🏽👍🏽🏽") == "0121"
  expect numbered("🇦\u{200b}🇧") == "01"
  expect numbered("🇦\u{200b}🇫🇷\u{200b}🇫🇷") == "011"
}

test "any letters and emoji side by side read back as the cells that are seen" (
  first: Glyph,
  rest: List<(Stray, Stray, Glyph)>,
) {
  var row = Text(first.text), seen: List<Text> = [first.text], last = first
  for (before, after, glyph) in rest {
    parting = if last.would_join(glyph) { "\u{200b}" } else { "" }
    row.add("{before.text}{parting}{after.text}{glyph.text}")
    seen.push(glyph.text)
    last = glyph
  }

  expect names("{row}\n{row}") == [seen, seen]
}

test "a swatch joins just those emoji that Unicode says take a skin tone" {
  bases = code_points("Emoji_Modifier_Base")
  expect bases.size > 100
  for c in code_points("Emoji") {
    expect numbered("{c}🏽").size == if bases.has(c) { 1 } else { 2 }
  }
}
