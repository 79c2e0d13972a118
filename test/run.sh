#!/bin/sh
# Runs the built program, $PROGRAM, on a small design and on a very large one.
set -eu

expect_line() {
  grep -qxF -- "$1" report || { echo "the report lacks this line: $1"; head -n 20 report; exit 1; }
}

printf 'AAB\nAAB\n' | "$PROGRAM" --cell-width 1 --cell-height 2.5 --max-slit 4 > report
expect_line 'Upright (vertical slits): 1 slit to close, 5 mm in all.'
expect_line 'Recommendation: weave sideways, which has 5 mm less to close.'

# In a checkerboard of a million cells, each inner boundary is one slit from edge to edge.
awk 'BEGIN {
  for (pair = 0; pair < 500; pair++) { even = even "AB"; odd = odd "BA" }
  for (pair = 0; pair < 500; pair++) { print even; print odd }
}' > checkerboard
"$PROGRAM" --cell-width 3 --cell-height 2 --max-slit 10 checkerboard > report
expect_line 'Upright (vertical slits): 999 slits to close, 1998000 mm in all.'
expect_line 'Sideways (horizontal slits): 999 slits to close, 2997000 mm in all.'
expect_line 'Recommendation: weave upright, which has 999000 mm less to close.'
