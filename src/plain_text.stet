// Evens out the differences in a design's text that a weaver can't see.
import unicode

// Besides LF, these are what Unicode counts as the end of a line. CR LF has to come before CR.
const line_ends = ["\r\n", "\r", "\u{b}", "\u{c}", "\u{85}", "\u{2028}", "\u{2029}"]

const joiner: Char = '\u{200d}'
const black_flag = "\u{1f3f4}"

// Lines end with LF, and an accented letter is one color however it's encoded.
pub fn normalized(raw: Str) -> Text {
  var text = unicode.nfc(without_unseen(raw))
  for line_end in line_ends { text = text.replace(line_end, "\n") }
  text
}

// Each run of spaces of any kind becomes one plain space. A tab isn't one of them, and stays.
pub fn single_spaced(line: Str) -> Text {
  if line.is_ascii() and not line.contains("  ") { return line }  // Most are, and this is quicker.

  var text = "", follows_space = false
  for c in line.chars {
    is_space = c.is_space() and c != '\t'
    if not is_space { text.push_char(c) } else if not follows_space { text.push(' ') }
    follows_space = is_space
  }

  text
}

// Joiners and tags stay where they make an emoji: a joiner goes between its parts, and tags after
// a black flag say whose flag it is.
fn without_unseen(raw: Str) -> Text {
  text = unicode.split_where(raw, c => is_unseen(c) and c != joiner and not is_tag(c)).join("")
  var seen = ""
  for letter in unicode.graphemes(text) {
    is_flag = letter.starts_with(black_flag)
    (kept, _) = unicode.split_suffix_where(letter, c => c == joiner or (is_tag(c) and not is_flag))
    seen.add(kept)
  }

  seen
}

// The Hangul fillers are the only letters that Unicode calls ignorable. They take up a cell's room.
pub fn is_unseen(c: Char) -> Bool { unicode.is_default_ignorable(c) and not unicode.is_letter(c) }

fn is_tag(c: Char) -> Bool { c is '\u{e0020}'..='\u{e007f}' }

expect normalized("A\u{3164}\u{200b}A") == "A\u{3164}A"
