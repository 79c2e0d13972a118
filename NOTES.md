# Notes

## Open questions about the spec
- **Should a joiner or a tag between a letter and its accent be ignored?** Other unseen characters
  are, but U+200D and U+E0020 to U+E007F are kept anywhere inside what's seen as one character. So
  `e`, U+200D and U+0301 isn't the same color as U+00E9, and they get a slit. We've left that, since
  ignoring them would change reports that are given today, and some scripts spell with a joiner.
- **How much of a long slit has to be closed?** We count all of it, since it's sewn or interlocked
  from end to end. Counting only the part above the limit could change the recommendation.
- **Is a slit of exactly the limit too long?** We say no: the limit is "the longest slit they'll
  leave open".
- **Do diagonals matter?** We treat each step as a slit of its own, and never join slits that are on
  different boundaries.
- **Is a spreadsheet's row of empty cells a gap in the design, or just a blank line?** We refuse it,
  even at the end, since dropping it would join the slits on either side. But in a spreadsheet of
  one column, an unquoted empty cell can't be told from a blank line, and is skipped.
- **Should the format be guessed at all?** The guess misreads some designs, and only the size on the
  report's first line shows it: words with commas in them, as in `rgb(1,2,3) rgb(4,5,6)`; letters
  that use `,` or `;` as a color; and a single column of names, which is read as letters or words.
  Each is read correctly with `--format`. We could require that option.
- **Can a file hold two designs?** We say no, and skip blank lines, so two designs of the same width
  are read as one, with slits along the join. We could refuse a blank line between rows.

## Rules that must always hold
1. Every slit that's longer than my limit is listed, once, so no long opening surprises me.
2. Whatever is listed is a real slit that's longer than my limit. It runs for as long as the cells
   on its two sides differ, whatever their colors, and it's never on an outer edge.
3. Upright slits are measured by the cell's height, and sideways slits by its width, with no
   rounding.
4. I'm told to weave in the direction with less slit length to close, and that it's a tie only when
   the totals are equal.
5. A design or a measurement that makes no sense is refused, and I get no report from it.
6. The report is about the design that I wrote: the same rows and columns, and the same color just
   where the names are the same.
7. If I name no format, a design of letters or words with a line that begins with a space or a tab
   never gets a report.

## Other rules
- Colors match only if they're spelled the same, so `R` and `r` differ. Two Unicode encodings of the
  same accented letter match.
- In `letters`, a cell is what a person sees as one character, such as an emoji.
- The refusal of a line that begins with a space names the first such line, and comes before any
  complaint about uneven rows or control characters. But a text of blank lines has "no cells".
- In `csv`, a tab next to a comma or a semicolon is taken for padding, unless the format is `tabs`.
  Cells may be quoted, with no spaces outside the quotes. Spaces around a name are dropped, and an
  empty cell is refused. So is a whole row of them: where tabs divide the cells, a line with a tab
  in it is never blank.
- A design has no header or comments, so `#` can be a color. Blank lines are skipped, and lines may
  end with LF, CR LF, CR or any other Unicode line break.
- Characters that can't be seen are ignored, such as a byte-order mark, a zero-width space or a
  variation selector. So an emoji's text and picture styles are one color. A joiner or a tag inside
  a character is kept, as in a joined emoji or a flag.
- A control character, other than a tab or a line break, is refused.
- A cell's width and height have to be more than 0. The limit may be 0, which lists every slit.
- A length with more than six decimal places is refused, and never rounded.
- If neither direction has anything to close, that's a tie.
