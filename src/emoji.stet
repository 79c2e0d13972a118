// Finds the emoji that a person sees apart, but that would be read as one letter.
import unicode
import ./plain_text { is_unseen }

const zero_width_space: Char = '\u{200b}'

// The first and last code point of each range of emoji that take a skin tone.
const modifier_bases: List<Int> =
  unicode.property_ranges("Emoji_Modifier_Base") else panic("Unicode has this property")

// Puts a space between them. The text mustn't be normalized yet, as that drops zero-width spaces.
pub fn spaced_apart(raw: Str) -> Text {
  var text = "", copied: Size = 0, last_seen: Char = '\n', has_gap = false
  for (at, c) in unicode.char_indices(raw) {
    if is_unseen(c) {
      if c == zero_width_space { has_gap = true }
      continue
    }

    if needs_space(last_seen, has_gap, c) {
      text.add(raw[copied..at])
      text.add(" ")
      copied = at
    }

    last_seen = c
    has_gap = false
  }

  text + raw[copied..]
}

// A gap is a zero-width space between the two characters.
fn needs_space(before: Char, has_gap: Bool, after: Char) -> Bool {
  if is_swatch(after) { return has_gap or not takes_skin_tone(before) }
  has_gap and is_boxed_letter(before) and is_boxed_letter(after)
}

fn is_swatch(c: Char) -> Bool { c is '\u{1f3fb}'..='\u{1f3ff}' }

// Two of these in a row make a flag.
fn is_boxed_letter(c: Char) -> Bool { c is '\u{1f1e6}'..='\u{1f1ff}' }

fn takes_skin_tone(c: Char) -> Bool {
  modifier_bases.chunks(2).any(ends => ends[0] <= Int(c) <= ends[1])
}
