# Notes

## Open questions about the spec
- **Should a joiner or a tag between a letter and its accent be ignored?** Other unseen characters
  are, but U+200D and U+E0020 to U+E007F are kept anywhere inside what's seen as one character. So
  `e`, U+200D and U+0301 isn't the same color as U+00E9, and they get a slit. We've left that, since
  ignoring them would change reports that are given today, and some scripts spell with a joiner.

## Rules that must always hold
1. Every slit that's longer than my limit is listed, once, so no long opening surprises me.
2. Whatever is listed is a real slit that's longer than my limit. It runs for as long as the cells
   on its two sides differ, whatever their colors, and it's never on an outer edge.
3. Upright slits are measured by the cell's height, and sideways slits by its width, with no
   rounding.
4. I'm told to weave in the direction with less slit length to close, and that it's a tie only when
   the totals are equal.
5. A design or a measurement that makes no sense is refused, and I get no report from it.
6. The report is about the design that I wrote: the same rows and columns, and the same color just
   where the names are the same.
7. If I name no format, a design of letters or words with a line that begins with a space or a tab
   never gets a report.

## Other rules
- A slit that's longer than the limit counts in full, and one of exactly the limit stays open.
- Each step of a diagonal is a slit of its own. Slits on different boundaries are never joined.
- The format is guessed unless it's named, even though the guess misreads what README.md lists.
- Colors match only if they're spelled the same, so `R` and `r` differ. Two Unicode encodings of the
  same accented letter match.
- In `letters`, a cell is what a person sees as one character, such as an emoji.
- The refusal of a line that begins with a space names the first such line, and comes before any
  complaint about uneven rows or control characters. But a text of blank lines has "no cells".
- In `csv`, a tab next to a comma or a semicolon is taken for padding, unless the format is `tabs`.
  Cells may be quoted, with no spaces outside the quotes. Spaces around a name are dropped, and an
  empty cell is refused. So is a whole row of them, even at the end: where tabs divide the cells, a
  line with a tab in it is never blank. But in a sheet of one column, an unquoted empty cell can't
  be told from a blank line, and is skipped.
- A file holds one design, and empty lines are skipped. So are lines of spaces, in a spreadsheet or
  if the format is named.
- A design has no header or comments, so `#` can be a color. Lines may end with LF, CR LF, CR or any
  other Unicode line break.
- Characters that can't be seen are ignored, such as a byte-order mark, a zero-width space or a
  variation selector. So an emoji's text and picture styles are one color. A joiner or a tag inside
  a character is kept, as in a joined emoji or a flag.
- A control character, other than a tab or a line break, is refused.
- A cell's width and height have to be more than 0. The limit may be 0, which lists every slit.
- A length with more than six decimal places is refused, and never rounded.
- If neither direction has anything to close, that's a tie.
