import cli
import io
import system
import ./formats { Format }
import ./grid
import ./joins { Fold }
import ./lengths { CellSize, Limit }
import ./loom
import ./plan { Measurements }
import ./report { Unit }
import ./sheet
import ./slits

// Each use of --fold. A sheet has just one fold, but cli would silently keep the last of several,
// so they're read as a list, and a second one is refused.
type FoldUses = List<Fold>

// Lists a tapestry design's long slits, and compares weaving it upright with weaving it sideways.
// The design has a line for each row and a color for each cell: RRB, red red blue or red,red,blue.
data Options {
  design: cli.FileOrDash?,  // the design's file, or else standard input is read
  cell_width: CellSize,     // the width of a cell, as the design is drawn
  cell_height: CellSize,    // the height of a cell, as the design is drawn
  max_slit: Limit,          // the longest slit that you'll leave open
  unit: Unit = :mm,         // the unit of all three lengths
  format: Format?,          // how a row is divided into cells, which is otherwise guessed
  loom: loom.Choice?,       // print a sheet of where to join, for this direction, and no report
  from_back: Bool,          // write the loom sheet for facing the back of the cloth
  fold_uses: FoldUses,      // move this loom row's joins one row lower, where --max-slit allows
}
  where loom is not none or not from_back, "--from-back needs --loom",
    loom is not none or fold_uses.is_empty(), "--fold needs --loom",
    fold_uses.size <= 1, "can only be given once"

Options is cli.Cli {
  design as "FILE",
  cell_width as "--cell-width LENGTH",
  cell_height as "--cell-height LENGTH",
  max_slit as "--max-slit LENGTH",
  unit as "--unit",
  format as "--format",
  loom as "--loom DIRECTION",
  fold_uses as "--fold ROW"
}

fn Options.fold(self) -> Fold? {
  // Taking the first drops none, since Options has at most one.
  claim every named in @fold_uses { result == named }

  @fold_uses.first()
}

fn main() -> u8 {
  options = cli.read<Options>("slits", prints_help: false) catch e {
    if e.reason is not :help { return cli.report(e) }

    // cli says this of any List, but it isn't true of FoldUses.
    for line in e.help { Console.print("{line}".replace(" (can be repeated)", "")) }
    return 0
  }

  run(options)
}

fn run(options: Options) -> u8 {
  spec given = Measurements {
    cell_width: options.cell_width,
    cell_height: options.cell_height,
    max_slit: options.max_slit,
  }

  spec faced = if options.from_back { loom.Side.back } else { loom.Side.front }

  // Success means that it printed the sheet or the report for this input and these options, and
  // nothing else.
  claim if result == 0 {
    any io.Reader.read_all(_, _) returned input {
      grid.read(input, options.format) returns written
        and if options.loom is some(asked) {
          sheet.text(written, given, options.unit, asked, faced, options.fold()) returns wording
            and io.printed() == wording.bytes
        } else {
          io.printed() == report.text(written, given, options.unit).bytes
        }
    }
  }

  // No fold that's named is dropped: what's printed is the sheet for it.
  claim every named in options.fold_uses {
    if result == 0 {
      any io.Reader.read_all(_, _) returned input {
        options.loom is some(asked)
          and grid.read(input, options.format) returns written
          and sheet.text(written, given, options.unit, asked, faced, named) returns wording
          and io.printed() == wording.bytes
      }
    }
  }

  // A design that's read gets its output, unless that can't be written or the fold is above the
  // loom's last row. Any other gets none.
  claim every io.Reader.read_all(_, _) returned input {
    if grid.read(input, options.format) returns written {
      if options.loom is some(asked)
          and options.fold() is some(row)
          and row > slits.cells_along_warp(written, loom.choose_direction(asked, written, given)) {
        result == 2
      } else {
        result is 0 | 3
      }
    } else {
      result == 1
    }
  }

  claim if result is not 0 | 3 { io.printed() == [] }

  // It gives up on reading or writing only if that was tried, and failed.
  claim io.Reader.read_all returned _
    or (result == 2 and (io.reader_or_stdin failed _ or io.Reader.read_all failed _))
  claim if result == 3 { io.with_stdout failed _ }

  bytes = io.reader_or_stdin(options.design?.path()).read_all() catch e {
    return io.report(2, "slits: {e}")
  }

  design = grid.read(bytes, options.format) catch problem {
    return io.report(1, "slits: {system.unquoted_line(problem.message())}")
  }

  sizes = Measurements {
    cell_width: options.cell_width,
    cell_height: options.cell_height,
    max_slit: options.max_slit,
  }

  output = if options.loom is some(choice) {
    side: loom.Side = if options.from_back { :back } else { :front }
    sheet.text(design, sizes, options.unit, choice, side, options.fold()) catch e {
      return io.report(
        2,
        "slits: --fold: has to be from 1 to {e.last_row}, the last row on the loom (see --help)",
      )
    }
  } else {
    report.text(design, sizes, options.unit)
  }

  io.with_stdout(add => add(output)) catch e {
    return io.report(3, "slits: the report is incomplete: {e}")
  }

  0
}
