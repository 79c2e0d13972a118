// The letters and emoji that generated rows are made of. This calls none of the program's code.
import ./sketches { Unseen }

// A space that can't be seen has to follow an open end, if what comes next would join it.
pub type OpenEnd = closed | takes_tone | half_flag

pub table Glyph | text: Str      | end: OpenEnd {
  letter        | "A"            | :closed
  accented      | "\u{e9}"       | :closed
  square        | "🟦"           | :closed
  light_swatch  | "🏻"           | :closed
  medium_swatch | "🏽"           | :closed
  dark_swatch   | "🏿"           | :closed
  hand          | "👍"           | :takes_tone
  pointer       | "☝"            | :takes_tone
  toned_hand    | "👍🏽"           | :closed
  farmer        | "👩\u{200d}🌾" | :closed
  toned_farmer  | "👩🏿\u{200d}🌾" | :closed
  family        | "👩\u{200d}👦" | :takes_tone
  boxed_a       | "🇦"            | :half_flag
  boxed_z       | "🇿"            | :half_flag
  flag          | "🇫🇷"           | :closed
  england       | "🏴\u{e0067}\u{e0062}\u{e0065}\u{e006e}\u{e0067}\u{e007f}" | :closed
}

pub fn Glyph.would_join(self, next: Glyph) -> Bool {
  match @end {
    :closed => false
    :takes_tone => next is :light_swatch | :medium_swatch | :dark_swatch
    :half_flag => next is :boxed_a | :boxed_z | :flag
  }
}

// A joiner or a tag may be part of an emoji, and the others never are.
pub type Stray = Unseen where it is not :joiner | :tag
