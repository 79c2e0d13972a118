#!/bin/sh
# Runs the built program, $PROGRAM, on a small design, on very large ones and on a full disk.
set -eu

expect_line() {
  grep -qxF -- "$1" output || { echo "the output lacks this line: $1"; head -n 20 output; exit 1; }
}

printf 'AAB\nAAB\n' | "$PROGRAM" --cell-width 1 --cell-height 2.5 --max-slit 4 > output
expect_line 'Upright (vertical slits): 1 slit to close, 5 mm in all.'
expect_line 'Recommendation: weave sideways, which has 5 mm less to close.'

# In a checkerboard of a million cells, each inner boundary is one slit from edge to edge.
awk 'BEGIN {
  for (pair = 0; pair < 500; pair++) { even = even "AB"; odd = odd "BA" }
  for (pair = 0; pair < 500; pair++) { print even; print odd }
}' > checkerboard
"$PROGRAM" --cell-width 3 --cell-height 2 --max-slit 10 checkerboard > output
expect_line 'Upright (vertical slits): 999 slits to close, 1998000 mm in all.'
expect_line 'Sideways (horizontal slits): 999 slits to close, 2997000 mm in all.'
expect_line 'Recommendation: weave upright, which has 999000 mm less to close.'

# With a limit of 0, its loom sheet joins every row of every slit.
"$PROGRAM" --cell-width 3 --cell-height 2 --max-slit 0 --loom sideways --from-back \
  checkerboard > output
expect_line '999,000 joins in 999 slits.'
expect_line '1     1 and 2               2 mm         0 mm  B and A'
expect_line '1000  999 and 1000       1998 mm      2997 mm  A and B'
expect_line 'Woven upright, it would need 999,000 joins.'
[ "$(wc -l < output)" -eq 999009 ] || { echo "the sheet hasn't a line for each join"; exit 1; }

# If 3 rows may stay open, each slit's last joins are in rows 992, 995 and 998.
"$PROGRAM" --cell-width 3 --cell-height 2 --max-slit 9 --loom sideways --fold 992 \
  checkerboard > output
expect_line 'The fold is in row 992.'
expect_line '249,750 joins in 999 slits.'
expect_line 'The longest opening left is 9 mm.'
[ "$(grep -c '^991 ' output)" -eq 999 ] || { echo "the fold's joins aren't one row lower"; exit 1; }

# With a limit of 0, no join can leave the fold.
"$PROGRAM" --cell-width 3 --cell-height 2 --max-slit 0 --loom upright --fold 500 \
  checkerboard > output
expect_line '999 joins stay in the fold, to keep within your limit.'

# A spreadsheet of a million cells, in which each column has its own color, and each color a name
# that differs from the others only at its end.
awk 'BEGIN {
  row = "dark red 1"
  for (column = 2; column <= 1000; column++) row = row "\tdark red " column
  for (line = 0; line < 1000; line++) printf "%s\r\n", row
}' > stripes
"$PROGRAM" --cell-width 0.125 --cell-height 0.083333 --max-slit 0 --unit inch < stripes > output
expect_line 'Design: 1,000 columns by 1,000 rows, 125 in wide and 83.333 in high.'
expect_line 'Upright (vertical slits): 999 slits to close, 83249.667 in in all.'
expect_line '999 and 1000     1 to 1000  124.875 in      0 in  83.333 in'
expect_line 'Sideways (horizontal slits): nothing to close.'

# A million skin-tone swatches, in stripes that are two cells wide.
awk 'BEGIN {
  for (stripe = 0; stripe < 250; stripe++) row = row "🏻🏻🏿🏿"
  for (line = 0; line < 1000; line++) print row
}' > swatches
"$PROGRAM" --cell-width 1 --cell-height 1 --max-slit 1 swatches > output
expect_line 'Design: 1,000 columns by 1,000 rows, 1000 mm wide and 1000 mm high.'
expect_line 'Upright (vertical slits): 499 slits to close, 499000 mm in all.'

# A report that couldn't be written mustn't pass for a whole one.
if [ -w /dev/full ]; then
  code=0
  echo AB | "$PROGRAM" --cell-width 1 --cell-height 1 --max-slit 0 > /dev/full 2> errors || code=$?
  [ "$code" -eq 3 ] || { echo "on a full disk, the exit code was $code"; exit 1; }
  grep -q '^slits: the report is incomplete: ' errors
fi
