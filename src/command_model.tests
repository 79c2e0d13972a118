// Compares all that the command prints with the plain model, for generated designs and lengths.
import server/scenarios { CommandResult, run_command }
import ./loom { Choice }
import ./main { refusal, with_tool }
import ./model { Settings, decimal_text }
import ./sketches { Sketch }

type Few = Int where 1 <= it <= 5
type Fine = Int where 1 <= it <= 20_000_000

// Small whole numbers and tenths often tie. A dozen vast cells overflow 64 bits.
type Length = whole(Few) | tenths(Few) | fine(Fine) | vast(Fine)

fn Length.millionths(self) -> i128 {
  match self {
    :whole(count) => i128(count) * 1_000_000
    :tenths(count) => i128(count) * 100_000
    :fine(count) => count
    :vast(short_by) => i128(Int.max_value()) + 1 - short_by
  }
}

type OpenCells = Int where 0 <= it <= 6
type Nudge = Int where -1 <= it <= 1

// A limit matters most where it's within a millionth of a slit's length.
type MaxSlit = unrelated(Length) | cells_wide(OpenCells, Nudge) | cells_high(OpenCells, Nudge)

fn MaxSlit.millionths(self, width: Length, height: Length) -> i128 {
  wanted = match self {
    :unrelated(length) => length.millionths()
    :cells_wide(count, nudge) => width.millionths() * count + nudge
    :cells_high(count, nudge) => height.millionths() * count + nudge
  }

  min(max(wanted, 0), i128(Int.max_value()))
}

table UnitChoice | option: Str    | symbol: Str {
  left_out       | ""             | "mm"
  mm             | " --unit mm"   | "mm"
  cm             | " --unit cm"   | "cm"
  inch           | " --unit inch" | "in"
}

// Returns the model's settings, and the options that say the same.
fn generated_options(
  sketch: Sketch,
  width: Length,
  height: Length,
  limit: MaxSlit,
  unit: UnitChoice,
) -> (Settings, Text) {
  settings = Settings {
    width: width.millionths(),
    height: height.millionths(),
    limit: limit.millionths(width, height),
    symbol: unit.symbol,
  }

  var command =
    "--cell-width {decimal_text(settings.width)} --cell-height {decimal_text(settings.height)}"
  command.add(" --max-slit {decimal_text(settings.limit)}{unit.option}")
  if sketch.format_name() is some(name) { command.add(" --format {name}") }
  (settings, command)
}

test "the whole report matches a plain model" (
  sketch: Sketch,
  width: Length,
  height: Length,
  limit: MaxSlit,
  unit: UnitChoice,
) with scenarios {
  (settings, command) = generated_options(sketch, width, height, limit, unit)
  with_tool(() => {
    expect run_command(command, input: sketch.text())
      == CommandResult { stdout: model.report(sketch.yarns(), settings) }
  })
}

test "the whole loom sheet matches a plain model, in each direction and from each side" (
  sketch: Sketch,
  width: Length,
  height: Length,
  limit: MaxSlit,
  unit: UnitChoice,
) with scenarios {
  (settings, command) = generated_options(sketch, width, height, limit, unit)
  with_tool(() => {
    for direction in ["upright", "sideways", "best"] {
      for (option, from_back) in [("", false), (" --from-back", true)] {
        expected = model.sheet(sketch, settings, direction, from_back) else panic("it has no fold")
        expect run_command("{command} --loom {direction}{option}", input: sketch.text())
          == CommandResult { stdout: expected }
      }
    }
  })
}

test "a sheet with a fold in any row matches a plain model, and a higher fold is refused" (
  sketch: Sketch,
  width: Length,
  height: Length,
  limit: MaxSlit,
  choice: Choice,
) with scenarios {
  (settings, command) = generated_options(sketch, width, height, limit, :left_out)
  with_tool(() => {
    for fold in 1..=13 {
      for (option, from_back) in [("", false), (" --from-back", true)] {
        outcome =
          run_command("{command} --loom {choice.name}{option} --fold {fold}", input: sketch.text())
        expected = model.sheet(sketch, settings, choice.name, from_back, fold) else {
          expect outcome == refusal(
            2,
            "--fold: has to be from 1 to {fold - 1}, the last row on the loom (see --help)",
          )
          return
        }

        expect outcome == CommandResult { stdout: expected }
      }
    }
  })
}
