# Notes

## Open questions about the spec
None.

## Rules that must always hold
1. The report lists every slit that's longer than my limit, once, so no long opening surprises me.
2. Whatever it lists is a real slit that's longer than my limit. It runs for as long as the cells on
   its two sides differ, whatever their colors, and it's never on an outer edge.
3. Upright slits are measured by the cell's height, and sideways slits by its width, with no
   rounding.
4. I'm told to weave in the direction with less slit length to close, and that it's a tie only when
   the totals are equal.
5. A design or a measurement that makes no sense is refused, and I get no report from it.
6. The report is about the design that I wrote: the same rows and columns, and the same color just
   where the names are the same.
7. If I name no format, a design of letters or words with a line that begins with a space or a tab
   never gets a report, unless it's taken for a spreadsheet, as README.md's table of guesses says.
   A row such as `<SPACE><SPACE>RR<TAB>RR` can't be told from one.
8. Once I've made a loom sheet's joins, no opening is longer than my limit, and no fewer joins would
   do.
9. Each join is listed once, and lies on a slit that the report lists for that direction.
10. I get a loom sheet only with `--loom`. Rules 5 to 7 hold for a sheet as they do for a report.
11. Without `--fold`, no join is moved, and nothing is said of a fold.
12. With a fold, the joins are in the same places in the cloth whichever side I face.
13. With a fold, the sheet says how many of its table's joins are in the fold's row, whenever there
    are any.
14. No fold that I name is silently dropped.
15. Changing only the kind or number of spaces between a spreadsheet name's words never changes the
    answer.

## Other rules
- A slit that's longer than the limit counts in full, and one of exactly the limit stays open.
- Each step of a diagonal is a slit of its own. Slits on different boundaries are never joined.
- The format is guessed unless it's named, even though the guess misreads what README.md lists.
- Colors match only if they're spelled the same, so `R` and `r` differ. Two Unicode encodings of the
  same accented letter match, and so do any two runs of spaces in a spreadsheet's name.
- In `letters`, a cell is what a person sees as one character, such as an emoji.
- The refusal of a line that begins with a space names the first such line, and comes before any
  complaint about uneven rows or control characters. But a text of blank lines has "no cells".
- In `csv`, a tab next to a comma or a semicolon is taken for padding, unless the format is `tabs`.
  Cells may be quoted, with no spaces outside the quotes. Spaces around a name are dropped, and an
  empty cell is refused. So is a whole row of them, even at the end: where tabs divide the cells, a
  line with a tab in it is never blank. But in a sheet of one column, an unquoted empty cell can't
  be told from a blank line, and is skipped.
- A file holds one design, and empty lines are skipped. So are lines of spaces, in a spreadsheet or
  if the format is named.
- A design has no header or comments, so `#` can be a color. Lines may end with LF, CR LF, CR or any
  other Unicode line break.
- Characters that can't be seen are ignored, such as a byte-order mark, a zero-width space or a
  variation selector. So an emoji's text and picture styles are one color. A joiner or a tag inside
  a character is kept, as in a joined emoji or a flag.
- Of those characters, only a zero-width space keeps a swatch from a hand, or two boxed letters
  apart, and only in `letters`. In a word or a spreadsheet's name it's ignored, and isn't a space.
- A joiner (U+200D) or a tag (U+E0020 to U+E007F) between a letter and its accent is kept too. So
  `e`, U+200D and U+0301 isn't the same color as U+00E9, and they get a slit.
- A control character, other than a tab or a line break, is refused.
- A cell's width and height have to be more than 0. The limit may be 0, which lists every slit.
- A length with more than six decimal places is refused, and never rounded.
- If neither direction has anything to close, that's a tie.
- A slit's joins are spread evenly: the stretches below, between and above them differ by one row at
  most, and the longer ones are lower on the loom. A stretch may have no rows.
- `--fold ROW` then moves each join in that row one row lower, unless that would break rule 8 or 9.
  No other join moves or is added to make room. It changes neither `best`'s choice nor the sheet's
  last line.
- ROW is from 1 to the last row on the loom, in the direction that's woven, and needs `--loom`. A
  mistake in the design is reported before a ROW that's above the last row.
- If an option other than `--fold` is repeated, its last value is used.
- The line that names the fold writes the row as the table does, with no commas. The count of joins
  that stay has them, as in "1,001 joins stay".
- `--from-back` swaps left and right on the sheet, and moves no join in the cloth.
- `--loom best` follows the report's recommendation even if that needs more joins, and is upright on
  a tie.
- A sheet names colors as they're compared: with no quotes, padding or ignored characters. A tab
  inside a name is printed as a tab.
- A sheet's count of slits is of those that get a join. Its longest opening is of all slits, and is
  0 if there's none.
