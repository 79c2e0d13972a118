# Notes

## Rules that must always hold
These are in the weaver's words.

1. The report lists every slit that's longer than my limit, once, so no long opening surprises me.
2. Whatever it lists is a real slit that's longer than my limit. It runs for as long as the cells on
   its two sides differ, whatever their colors, and it's never on an outer edge.
3. Upright slits are measured by the cell's height, and sideways slits by its width, with no
   rounding.
4. I'm told to weave in the direction with less slit length to close, and that it's a tie only when
   the totals are equal.
5. A design or a measurement that makes no sense is refused, and I get no report or sheet from it.
6. A report or a sheet is about the design that I wrote: the same rows and columns, and the same
   color just where the names are the same. Changing only the kind or number of spaces between a
   spreadsheet name's words never changes the answer.
7. If I name no format, a design of letters or words with a line that begins with a space or a tab
   never gets a report or a sheet, unless it's taken for a spreadsheet, as README.md's table of
   guesses says. A row such as `<SPACE><SPACE>RR<TAB>RR` can't be told from one.
8. Once I've made a loom sheet's joins, no opening is longer than my limit, and no fewer joins would
   do.
9. Each join is listed once, and lies on a slit that the report lists for that direction.
10. The joins are in the same places in the cloth whichever side I face, with or without a fold.
11. No fold that I name is silently dropped. Whenever any of the table's joins are in the fold's
    row, the sheet says how many.

## Other rules
### Reading a design
- A design has no header or comments, so `#` can be a color. Lines may end with LF, CR LF, CR or any
  other Unicode line break.
- A line of spaces is skipped as an empty one is, in a spreadsheet or if the format is named.
- In every format, colors match only if they're spelled the same, so `R` and `r` differ. Two Unicode
  encodings of the same accented letter match.
- Characters that can't be seen are ignored, and aren't spaces. They include a byte-order mark, a
  zero-width space and a variation selector, so an emoji's text and picture styles are one color.
  There are just two exceptions:
  - A joiner (U+200D) or a tag (U+E0020 to U+E007F) inside a character is kept: in a joined emoji,
    in a flag, or between a letter and its accent. So `e`, U+200D and U+0301 isn't the same color as
    U+00E9.
  - In `letters`, a zero-width space keeps emoji apart where README.md says. No other unseen
    character does, and none does in a word or a spreadsheet's name.
- A control character, other than a tab or a line break, is refused.
- In `csv`, a tab next to a comma or a semicolon is taken for padding, unless the format is `tabs`.
  Cells may be quoted, with no spaces outside the quotes. Spaces around a name are dropped.
- A whole row of empty cells is refused, even at the end: where tabs divide the cells, a line with a
  tab in it is never blank. But in a sheet of one column, an unquoted empty cell can't be told from
  a blank line, and is skipped.
- The refusal of a line that begins with a space names the first such line, and comes before any
  complaint about uneven rows or control characters. But a text of blank lines has "no cells".

### Options
- The limit may be 0, which lists every slit.
- A length with more than six decimal places is refused, and never rounded.
- If an option other than `--fold` is repeated, its last value is used.
- A mistake in the design is reported before a fold that's above the loom's last row.

### The report and the loom sheet
- A slit that's longer than the limit counts in full, and one of exactly the limit stays open.
- Each step of a diagonal is a slit of its own. Slits on different boundaries never count as one.
- When a slit's joins are spread evenly, the stretches below, between and above them differ by one
  row at most, and a stretch may have no rows.
- The line that names the fold writes the row as the table does, with no commas. The count of joins
  that stay has them, as in "1,001 joins stay".
- A sheet names colors as they're compared: with no quotes, padding or ignored characters.
- A sheet's count of slits is of those that get a join. Its longest opening is 0 if there's none.
