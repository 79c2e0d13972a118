// The designs and the options that the whole command refuses, with their messages and exit codes.
import server/scenarios { CommandResult, run_command, write_file }
import ./main { five_by_four, one_by_one, refusal, sizes, tree, with_tool }
import ./sketches { Sketch, spaces }

fn leading_space_refusal(line_number: Int) -> CommandResult {
  refusal(
    1,
    "line {line_number} begins with a space or a tab, so give the background a symbol such as "
      + "\".\", or pass --format letters or --format words to ignore it",
  )
}

test "a bad design is refused, with no report" with scenarios {
  with_tool(() => {
    expect run_command(sizes, input: "") == refusal(1, "the design has no cells")
    expect run_command(sizes, input: "AB\nA\n")
      == refusal(1, "line 2 has 1 cell, but the first row has 2")
    expect run_command(sizes, input: "a,b\n,b\n") == refusal(1, "line 2 has no color in column 1")
    expect run_command(sizes, input: "a\tb\n\t\na\tb\n")
      == refusal(1, "line 2 has no color in column 1")
    expect run_command(sizes, input: "a,b\n\n\"a,b\n")
      == refusal(1, "line 3 isn't valid CSV: a quote isn't closed")
    expect run_command(sizes, input: "255,0,0\t0,0,255\n".repeat(each(1, 2))) == refusal(
      1,
      "every row has both commas and tabs, so say which divide the cells, with "
        + "--format commas or --format tabs",
    )
    expect run_command(sizes, input: "AB\nA\u{0}\n")
      == refusal(1, "line 2 has a control character, so the design isn't plain UTF-8 text")
    write_file("latin1.txt", [0xe9, 0x0a])
    expect run_command("{sizes} latin1.txt") == refusal(1, "the design isn't UTF-8 text")
    expect run_command("{sizes} missing") == refusal(2, "\"missing\": no such file or folder")
  })
}

test "a design that's drawn on spaces is refused, with no report" with scenarios {
  (input, line_number) = each(
    ("RR   \n RR  \n  RR \n   RR\n", 2),
    ("  R  \n  R  \n", 1),
    ("RRRR\n    \nRRRR\n", 2),
    ("\u{feff}\u{3000}🟩\n🟩🟩🟩\n", 1),
    ("red red\n\n\tred red\n", 3),
    ("RR\nRRR\n RR\n", 3),
  )

  with_tool(() => {
    expect run_command(sizes, input: input) == leading_space_refusal(line_number)
  })
}

test "a background of any kind of space is refused, if it reaches the design's left edge" (
  drawn: Sketch,
  row_pick: u8,
  space_pick: u8,
) with scenarios {
  sketch = Sketch { ..drawn, notation: each(:letters, :words), prefers_guess: true }
  yarns = sketch.yarns()
  background = yarns[Int(row_pick) % yarns.size][0]
  space = spaces.char_list()[Int(space_pick) % spaces.char_count()]
  var cells = sketch.written_cells()
  for row, edit names in cells {
    for column, edit name in names {
      // A tab further along the line could make the design a spreadsheet.
      shown = if space == '\t' and column > 0 { " " } else { "{space}" }
      if yarns[row][column] == background { name = sketch.cells[row][column].unseen.text + shown }
    }
  }

  first_row = yarns.find_where(row => row[0] == background) else panic("it's from the first column")
  expected = if yarns.all(row => row.all(yarn => yarn == background)) {
    refusal(1, "the design has no cells")
  } else {
    leading_space_refusal(sketch.line_number_of(first_row))
  }

  with_tool(() => {
    expect run_command(sizes, input: sketch.text_of(cells)) == expected
  })
}

test "a design that gets no report gets no sheet" with scenarios {
  with_tool(() => {
    expect run_command("{sizes} --loom best", input: "AB\nA\n")
      == refusal(1, "line 2 has 1 cell, but the first row has 2")
    expect run_command("{sizes} --loom upright", input: "AB\n B\n") == leading_space_refusal(2)
  })
}

test "a bad measurement is refused, with no report" with scenarios {
  with_tool(() => {
    expect run_command("--cell-width 0 --cell-height 1 --max-slit 1 flag.txt")
      == refusal(2, "--cell-width: has to be more than 0 (see --help)")
    expect run_command("--cell-width 1 --cell-height -1 --max-slit 1 flag.txt")
      == refusal(2, "--cell-height: has to be more than 0 (see --help)")
    expect run_command("{one_by_one} --max-slit -1 flag.txt")
      == refusal(2, "--max-slit: can't be negative (see --help)")
    expect run_command("{one_by_one} flag.txt") == refusal(2, "--max-slit is needed (see --help)")
    for length in ["wide", "nan", "2mm", "0.0000001"] {
      expect run_command("--cell-width {length} --cell-height 1 --max-slit 1 flag.txt")
        == refusal(2, "--cell-width has to be a number with at most 6 decimal places (see --help)")
    }
  })
}

test "an unknown direction is a wrong option, and so is --from-back without --loom" with scenarios {
  with_tool(() => {
    expect run_command("{five_by_four} --max-slit 10 --from-back", input: "AB\nAB\nAB\n")
      == refusal(2, "--from-back needs --loom (see --help)")
    expect run_command("{sizes} --loom diagonal flag.txt")
      == refusal(2, "--loom has to be one of upright, sideways, best (see --help)")
  })
}

test "--fold without --loom is a wrong option" with scenarios {
  with_tool(() => {
    expect run_command("{five_by_four} --max-slit 10 --fold 3", input: tree)
      == refusal(2, "--fold needs --loom (see --help)")
  })
}

test "a second --fold is a wrong option, even in the same row" with scenarios {
  options = each(
    "--loom upright --fold 7 --fold 10",
    "--fold=7 --loom upright --fold 7",
    "--loom upright --fold 4 --fold=7 --fold 10",
  )

  with_tool(() => {
    expect run_command("{one_by_one} --max-slit 3 {options}", input: "AB\n".repeat(12))
      == refusal(2, "--fold: can only be given once (see --help)")
  })
}

test "a fold has to be a row on the loom, in the direction that's woven" with scenarios {
  (options, message) = each(
    ("upright --fold 8", "--fold: has to be from 1 to 7, the last row on the loom"),
    ("best --fold 8", "--fold: has to be from 1 to 7, the last row on the loom"),
    ("sideways --fold 9", "--fold: has to be from 1 to 8, the last row on the loom"),
    ("upright --fold {Int.max_value()}", "--fold: has to be from 1 to 7, the last row on the loom"),
    ("upright --fold 0", "--fold: has to be from 1 to the last row on the loom"),
    ("upright --fold -1", "--fold: has to be from 1 to the last row on the loom"),
    ("upright --fold 2.5", "--fold has to be an integer"),
    ("upright --fold top", "--fold has to be an integer"),
    ("upright --fold 99999999999999999999", "--fold is out of range"),
    ("upright --fold", "--fold needs a value after it: ROW"),
  )

  with_tool(() => {
    expect run_command("{five_by_four} --max-slit 10 --loom {options}", input: tree)
      == refusal(2, "{message} (see --help)")
  })
}

test "a mistake in the design comes before a fold that's above its last row" with scenarios {
  with_tool(() => {
    expect run_command("{sizes} --loom upright --fold 9", input: "AB\nA\n")
      == refusal(1, "line 2 has 1 cell, but the first row has 2")
    expect run_command("{sizes} --loom upright --fold 9", input: "AB\n\nA\n")
      == refusal(1, "line 3 has 1 cell, but the first row has 2")
  })
}
