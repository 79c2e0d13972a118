# Reviews

## 2027-01-06, after `--fold`
One bug, which needs unusual colors. None in the slits, the joins or the fold.

### What I tried
- 4,000 random designs of up to 24 by 24 cells, in every format, against a separate model. The
  slits, the recommendation, and the sheet's joins, counts and longest opening all agreed, in each
  direction, from each side, and with and without a fold. Many limits were exactly a slit's length.
- About 100 odd texts: mixed separators, quotes, empty cells, UTF-16, unseen characters and emoji.
  Also odd and extreme lengths and fold rows.
- A link, a folder, a file cut short, a design twice over, the output piped back in, a full disk,
  and a closed input or output.
- 2,000 by 2,000 cells, a million cells in one row or column, a million colors, and long runs of
  accents and joiners. None took more than 3 seconds or 830 MB.

### Bug: in `letters`, some emoji that are seen apart are read as one cell
Give it three rows of skin-tone swatches, two light (U+1F3FB) and then two dark (U+1F3FF):

    printf '🏻🏻🏿🏿\n🏻🏻🏿🏿\n🏻🏻🏿🏿\n' | tmp/main --cell-width 1 --cell-height 1 --max-slit 1

- **The right answer** is that for `LLDD`: 4 columns, a 3 mm slit between columns 2 and 3, and
  "weave sideways". A swatch that follows no person or hand is shown as a square of its own, and
  NOTES.md says that "a cell is what a person sees as one character, such as an emoji". A refusal
  would at least be safe.
- **The program** says "1 column by 3 rows" and "it's a tie, with nothing to close either way", and
  exits with 0. That breaks rules 1 and 6. `--format letters` gives the same, and README.md's table
  of misread designs doesn't list it. With spaces between the swatches, the report is right.

Two more inputs lose cells with no warning. Two rows of `🟦🏽🏽🟦` are read as 2 columns and not 4. Two
rows of U+1F1E6 U+200B U+1F1E7, which are the boxed letters A and B with a zero-width space to keep
them from pairing as a flag, are read as 1 column and not 2.

### Known gaps, for the owner to decide
README.md or NOTES.md names each of these. I tried them, and each exits with 0 and gives no warning.

1. **A join can stay in the fold, and on a long slit most do.** This is NOTES.md's open question.
   With 100 rows of `AB`, 1 mm cells, `--max-slit 3` and `--loom upright`, I folded on each of the
   25 joins in turn, and 22 stayed. With `--max-slit 2`, 32 of 33 stayed. The sheet still says "The
   fold is in row N", so a weaver who trusts the option gets the lump that it's meant to prevent.
   Should the sheet warn of it, or move other joins to make room?
2. **A background of spaces is dropped if no line begins with one.** Two rows of `A   A` are read as
   2 columns with nothing to close, though two slits run their whole height.
3. **A wrong guess of the format gets a report.** `RRB BRR` is read as 2 columns, `R,R` as 2, a
   column of `red` and `tan` as 3, and `rgb(1,2,3) rgb(1,2,3)` as 5.
4. **Whatever is in the file is taken for the design.** A spreadsheet's headings become cells and get
   slits, unless the corner cell is empty. Two designs of one width are read as one.

For 2 to 4, the size in the first line of the output is the only sign.

## 2027-01-06, a second look at the same code
No new bug. The emoji bug above is still there.

### What I tried
- The printed distances, totals and colors, on 1,500 random designs of up to 60 by 60 cells, in each
  unit. Each sideways sheet, from either side and with or without a fold, also had the same joins
  and longest opening as the upright sheet of the design turned or mirrored to match.
- 6,000 spreadsheets from a CSV writer, with commas, semicolons and quotes in their names. All were
  read rightly with the separator named. When it was guessed, 8 got a wrong report (gap 5).
- Nearly every Unicode character in a name, and every letter, digit and symbol as a cell of
  `letters`. Besides the emoji above, only parts of a written syllable were merged. Each accented
  letter matched its other encoding.
- The line and column that 1,000 refusals name, and the 24 given cases.
- Named pipes, a terminal, slow non-blocking input and output, odd file names, a file replaced or
  shortened while it's read, and options that are repeated or empty.
- 12 million cells of noise, one slit of a million rows, and millions of quotes, spaces and blank
  lines. None took more than 3 seconds or 650 MB.

### More gaps, for the owner to decide
These follow the four above. Each exits with 0 and gives no warning. README.md or NOTES.md names all
but the last. Unless others are given, the options are `--cell-width 1 --cell-height 1 --max-slit 1`.

5. **A sheet of tabs can lose a stripe whose color is `,` or `;`.** Two rows of `.<TAB>,<TAB>.` are
   read as 2 columns with nothing to close. `--format tabs` finds 3 columns and 2 slits. NOTES.md
   takes such tabs for padding, but README.md's table of misread designs doesn't list the case.
6. **Rule 7 promises more than the program does.** It says that letters or words with a leading
   space never get a report, but README.md excepts whatever is taken for a spreadsheet. So two rows
   of `<SPACE><SPACE>RR<TAB>RR`, a drawing on spaces whose gap an editor has made a tab, are read as
   2 columns with nothing to close. Should that be refused, or should the rule name the exception?
7. **Names that look alike can differ, and the reverse.** Two rows of `dark red,dark red` get a slit
   and "weave sideways" if one name has a no-break space, two spaces or a capital. Two rows of a
   text heart and a picture heart (U+2764 U+FE0E U+2764 U+FE0F), which are often shown black and
   red, get no slit.
8. **A second `--fold` replaces the first.** A bag with hems has several folds. With 12 rows of `AB`
   and `--max-slit 3 --loom upright --fold 7 --fold 10`, the join in row 10 moves and the one in row
   7 stays, though `--fold 7` alone moves it. The sheet does name just row 10, and the ticket asks
   for only one fold. Should a second be refused, or used?
