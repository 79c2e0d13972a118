// Divides a design's text into lines, and evens out the differences that a weaver can't see.
import unicode

const joiner: Char = '\u{200d}'
const black_flag = "\u{1f3f4}"

pub data Line {
  raw: Str,    // as it was written, without its line break
  text: Text,  // the same, normalized
}

// CR LF is one line break, even with unseen characters between the two. If the text ends with a
// line break, its last line is empty.
pub fn lines_of(input: Str) -> List<Line> {
  var lines = List<Line>(), start: Size = 0, follows_cr = false
  lines.reserve(input.count("\n") + 1)
  for (at, c) in unicode.char_indices(input) {
    if is_line_break(c) {
      if not (follows_cr and c == '\n') { lines.push(Line(input[start..at])) }
      start = at + c.utf8_size()
    }

    follows_cr = c == '\r' or (follows_cr and is_unseen(c))
  }

  lines.push(Line(input[start..]))
  lines
}

fn Line.new(raw: Str) -> Line { Line { raw, text: normalized(raw) } }

// These are all that Unicode counts as the end of a line.
fn is_line_break(c: Char) -> Bool {
  c is '\n' | '\r' | '\u{b}' | '\u{c}' | '\u{85}' | '\u{2028}' | '\u{2029}'
}

// Unseen characters are dropped, and an accented letter is one color however it's encoded.
pub fn normalized(raw: Str) -> Text {
  // This runs on every line, and few need all of the work.
  if raw.is_ascii() { return raw }
  if not raw.chars.any(is_unseen) { return unicode.nfc(raw) }
  unicode.nfc(without_unseen(raw))
}

// Each run of spaces of any kind becomes one plain space. A tab isn't one of them, and stays.
pub fn single_spaced(line: Str) -> Text {
  if line.is_ascii() and not line.contains("  ") { return line }  // Most are, and this is quicker.

  var text = "", follows_space = false
  for c in line.chars {
    is_space = c.is_space() and c != '\t'
    if not is_space { text.push_char(c) } else if not follows_space { text.push(' ') }
    follows_space = is_space
  }

  text
}

fn without_unseen(raw: Str) -> Text {
  if not raw.chars.any(is_always_dropped) { return without_stray_joiners(raw) }

  var text = ""
  text.reserve(raw.size)
  for c in raw.chars {
    if not is_always_dropped(c) { text.push_char(c) }
  }

  if text.chars.any(is_joiner_or_tag) { without_stray_joiners(text) } else { text }
}

// Joiners and tags stay where they make an emoji: a joiner goes between its parts, and tags after
// a black flag say whose flag it is.
fn without_stray_joiners(text: Str) -> Text {
  var seen = ""
  seen.reserve(text.size)
  for letter in unicode.graphemes(text) {
    is_flag = letter.starts_with(black_flag)
    (kept, _) = unicode.split_suffix_where(letter, c => c == joiner or (is_tag(c) and not is_flag))
    seen.add(kept)
  }

  seen
}

// The Hangul fillers are the only letters that Unicode calls ignorable. They take up a cell's room.
pub fn is_unseen(c: Char) -> Bool { unicode.is_default_ignorable(c) and not unicode.is_letter(c) }

fn is_always_dropped(c: Char) -> Bool { not is_joiner_or_tag(c) and is_unseen(c) }

fn is_joiner_or_tag(c: Char) -> Bool { c == joiner or is_tag(c) }

fn is_tag(c: Char) -> Bool { c is '\u{e0020}'..='\u{e007f}' }

expect normalized("A\u{3164}\u{200b}A") == "A\u{3164}A"
