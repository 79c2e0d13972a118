// These tests run the real main on a simulated machine.
import server/scenarios { CommandResult, run_command, start_command, write_file }

const sizes = "--cell-width 3 --cell-height 2 --max-slit 4"

const flag_report = """
  Design: 3 columns by 3 rows, 9 mm wide and 6 mm high.
  Slits longer than 4 mm need closing.
  Positions count from the top left of the design as it's drawn.

  Upright (vertical slits): 1 slit to close, 6 mm in all.
  Between columns  Rows    From left  From top  Length
  1 and 2          1 to 3       3 mm      0 mm    6 mm

  Sideways (horizontal slits): 2 slits to close, 12 mm in all.
  Between rows  Columns  From left  From top  Length
  1 and 2       2 to 3        3 mm      2 mm    6 mm
  2 and 3       2 to 3        3 mm      4 mm    6 mm

  Recommendation: weave upright, which has 6 mm less to close.

  """

const flag = "RGG\nRWW\nRBB\n"

fn with_tool(scene: fn()) {
  scenarios.run(main, autostart: false, files: [("flag.txt", flag)], scene)
}

fn refusal(exit_code: u8, message: Str) -> CommandResult {
  CommandResult { exit_code, stderr: "slits: {message}\n" }
}

test "the design comes from a file or from standard input" with scenarios {
  with_tool(() => {
    expect run_command("{sizes} flag.txt") == CommandResult { stdout: flag_report }
    expect run_command(sizes, input: flag) == CommandResult { stdout: flag_report }
    expect run_command("{sizes} -", input: flag) == CommandResult { stdout: flag_report }
  })
}

test "each format gives the same report" with scenarios {
  with_tool(() => {
    expect run_command(sizes, input: "red green green\nred white white\nred blue blue\n").stdout
      == flag_report
    expect run_command(sizes, input: "1,20,20\r\n1,3,3\r\n1,2,2\r\n").stdout == flag_report
    expect run_command("{sizes} --format letters", input: ",..\n,;;\n,##\n").stdout == flag_report
  })
}

test "the unit labels the lengths, and doesn't convert them" with scenarios {
  with_tool(() => {
    expect run_command("{sizes} --unit inch flag.txt").stdout == flag_report.replace(" mm", " in")
  })
}

test "a bad design is refused, with no report" with scenarios {
  with_tool(() => {
    expect run_command(sizes, input: "") == refusal(1, "the design has no cells")
    expect run_command(sizes, input: "AB\nA\n")
      == refusal(1, "line 2 has 1 cell, but the first row has 2")
    expect run_command(sizes, input: "a,b\n,b\n") == refusal(1, "line 2 has no color in column 1")
    expect run_command(sizes, input: "a\tb\n\t\na\tb\n")
      == refusal(1, "line 2 has no color in column 1")
    expect run_command(sizes, input: "a,b\n\n\"a,b\n")
      == refusal(1, "line 3 isn't valid CSV: a quote isn't closed")
    write_file("latin1.txt", [0xe9, 0x0a])
    expect run_command("{sizes} latin1.txt") == refusal(1, "the design isn't UTF-8 text")
    expect run_command("{sizes} missing") == refusal(2, "\"missing\": no such file or folder")
  })
}

test "a bad measurement is refused, with no report" with scenarios {
  with_tool(() => {
    expect run_command("--cell-width 0 --cell-height 1 --max-slit 1 flag.txt")
      == refusal(2, "--cell-width: has to be more than 0 (see --help)")
    expect run_command("--cell-width 1 --cell-height -1 --max-slit 1 flag.txt")
      == refusal(2, "--cell-height: has to be more than 0 (see --help)")
    expect run_command("--cell-width 1 --cell-height 1 --max-slit -1 flag.txt")
      == refusal(2, "--max-slit: can't be negative (see --help)")
    expect run_command("--cell-width 1 --cell-height 1 flag.txt")
      == refusal(2, "--max-slit is needed (see --help)")
    for length in ["wide", "nan", "2mm", "0.0000001"] {
      expect run_command("--cell-width {length} --cell-height 1 --max-slit 1 flag.txt")
        == refusal(2, "--cell-width has to be a number with at most 6 decimal places (see --help)")
    }
  })
}

test "a reader that stops early, as head does, ends the command as it would any other"
    with scenarios {
  with_tool(() => {
    process = start_command("{sizes} flag.txt")
    process.close_output()
    expect process.wait_for_exit(1m) == 141
  })
}

// The model is written from the spec's words, and calls none of the program's code. It tries every
// stretch of every boundary, and its lengths are whole numbers.
type Yarn = r | g | b
type Side = Int where 1 <= it <= 5
type SmallLimit = Int where 0 <= it <= 10

// Returns each long slit between neighboring strips as (strip before it, first cell, last cell),
// counting from 1.
fn model_slits(strips: [List<Yarn>], cell: Int, limit: Int) -> List<(Int, Int, Int)> {
  var found = List<(Int, Int, Int)>()
  for strip in 1..strips.size {
    // There's an extra place at each end, beyond the design.
    var differs: List<Bool> = [false]
    for at, yarn in strips[strip] { differs.push(yarn != strips[strip - 1][at]) }
    differs.push(false)
    for first in 1..differs.size - 1 {
      for last in first..differs.size - 1 {
        is_whole = not differs[first - 1] and not differs[last + 1]
        if is_whole
            and not differs[first..last + 1].has(false)
            and (last - first + 1) * cell > limit {
          found.push((strip, first, last))
        }
      }
    }
  }

  found
}

// Returns the report's lines for one direction, with single spaces, and the total to close.
fn model_section(
  strips: [List<Yarn>],
  is_upright: Bool,
  width: Int,
  height: Int,
  limit: Int,
) -> (List<Text>, Int) {
  title = if is_upright { "Upright (vertical slits)" } else { "Sideways (horizontal slits)" }
  cell = if is_upright { height } else { width }
  var lines = List<Text>(), total = 0
  for (strip, first, last) in model_slits(strips, cell, limit) {
    span = if first == last { "{first}" } else { "{first} to {last}" }
    left = width * if is_upright { strip } else { first - 1 }
    top = height * if is_upright { first - 1 } else { strip }
    length = (last - first + 1) * cell
    lines.push("{strip} and {strip + 1} {span} {left} mm {top} mm {length} mm")
    total += length
  }

  if lines.is_empty() { return (["{title}: nothing to close."], 0) }
  heading = if is_upright { "Between columns Rows" } else { "Between rows Columns" }
  lines.insert(0, "{title}: {lines.size.with_noun("slit")} to close, {total} mm in all.")
  lines.insert(1, "{heading} From left From top Length")
  (lines, total)
}

fn model_advice(upright: Int, sideways: Int) -> Text {
  if upright < sideways {
    return "weave upright, which has {sideways - upright} mm less to close"
  }

  if upright > sideways {
    return "weave sideways, which has {upright - sideways} mm less to close"
  }

  if upright == 0 { return "it's a tie, with nothing to close either way" }
  "it's a tie, with {upright} mm to close either way"
}

test "the report matches a plain model" (
  cells: [[Yarn; 5]; 5],
  row_count: Side,
  column_count: Side,
  width: Side,
  height: Side,
  limit: SmallLimit,
) with scenarios {
  rows =
    List.filled_by(row_count, row => List.filled_by(column_count, column => cells[row][column]))
  columns = List.filled_by(column_count, column => rows.map(row => row[column]))
  (upright_lines, upright) = model_section(columns, true, width, height, limit)
  (sideways_lines, sideways) = model_section(rows, false, width, height, limit)
  input = rows.map(row => row.map(yarn => yarn.name).join("")).join("\n")

  with_tool(() => {
    ran = run_command(
      "--cell-width {width} --cell-height {height} --max-slit {limit}",
      input: input,
    )
    expect ran.exit_code == 0
    [_, upright_part, sideways_part, advice] =
      ran.stdout.split_text("\n\n").list() else panic("a report has four parts")
    expect single_spaced(upright_part) == upright_lines
    expect single_spaced(sideways_part) == sideways_lines
    expect advice == "Recommendation: {model_advice(upright, sideways)}.\n"
  })
}

fn single_spaced(part: Str) -> List<Text> {
  part.lines().map(line => line.words().list().join(" "))
}
