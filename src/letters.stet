// Divides a line into letters. A letter is whatever a person sees as one character: what Unicode
// calls a grapheme, such as an accented letter, a flag or a joined emoji. The exception is that
// Unicode joins some emoji that are seen apart, and each of those is a letter of its own.
import unicode
import ./plain_text { Line, is_unseen, normalized }

const zero_width_space: Char = '\u{200b}'

// The first and last code point of each range of emoji that take a skin tone.
const modifier_bases: List<Int> =
  unicode.property_ranges("Emoji_Modifier_Base") else panic("Unicode has this property")

// A space is never a letter.
pub fn of(line: Line) -> List<Text> {
  pieces = split_where_seen_apart(line.raw)
  if pieces.size == 1 { return graphemes(line.text) }  // This spares normalizing it again.
  pieces.flat_map(piece => graphemes(normalized(piece)))
}

fn graphemes(text: Str) -> List<Text> {
  var found = List<Text>()
  for word in unicode.words(text) {
    for grapheme in unicode.graphemes(word) { found.push(grapheme) }
  }

  found
}

// This takes the raw line, since normalizing drops its zero-width spaces.
fn split_where_seen_apart(raw: Str) -> List<Str> {
  var pieces = List<Str>(), start: Size = 0, last_seen: Char = '\n', has_gap = false
  for (at, c) in unicode.char_indices(raw) {
    if is_unseen(c) {
      if c == zero_width_space { has_gap = true }
      continue
    }

    if are_seen_apart(last_seen, has_gap, c) {
      pieces.push(raw[start..at])
      start = at
    }

    last_seen = c
    has_gap = false
  }

  pieces.push(raw[start..])
  pieces
}

// A gap is a zero-width space between the two characters.
fn are_seen_apart(before: Char, has_gap: Bool, after: Char) -> Bool {
  if is_swatch(after) { return has_gap or not takes_skin_tone(before) }
  has_gap and is_boxed_letter(before) and is_boxed_letter(after)
}

fn is_swatch(c: Char) -> Bool { c is '\u{1f3fb}'..='\u{1f3ff}' }

// Two of these in a row make a flag.
fn is_boxed_letter(c: Char) -> Bool { c is '\u{1f1e6}'..='\u{1f1ff}' }

fn takes_skin_tone(c: Char) -> Bool {
  modifier_bases.chunks(2).any(ends => ends[0] <= Int(c) <= ends[1])
}
