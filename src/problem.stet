// Says why a design is refused.
import csv
import ./formats { Format }

pub type Problem =
  | not_text
  | no_cells
  | unclear_separator(Format, Format)
  | leading_space(line_number: Int)
  | uneven_row(line_number: Int, cells: Int, expected: Int)
  | empty_cell(line_number: Int, column: Int)
  | bad_csv(line_number: Int, csv.ErrorKind)
  | control_character(line_number: Int)

pub fn Problem.message(self) -> Text {
  match self {
    :not_text => "the design isn't UTF-8 text"
    :no_cells => "the design has no cells"
    :unclear_separator(first, second) =>
      "every row has both {first.name} and {second.name}, so say which divide the cells, with "
        + "--format {first.name} or --format {second.name}"
    :leading_space(line_number) =>
      "line {line_number} begins with a space or a tab, so give the background a symbol such as "
        + "\".\", or pass --format letters or --format words to ignore it"
    :uneven_row(line_number, cells, expected) =>
      "line {line_number} has {cells.with_noun("cell")}, but the first row has {expected}"
    :empty_cell(line_number, column) => "line {line_number} has no color in column {column}"
    :bad_csv(line_number, kind) => "line {line_number} isn't valid CSV: {kind.message()}"
    :control_character(line_number) =>
      "line {line_number} has a control character, so the design isn't plain UTF-8 text"
  }
}
