// Decides how a design's lines are divided, by the format that's named or else by a guess.
import csv
import unicode
import ./cells { Layout, is_row }
import ./plain_text { Line }
import ./problem { Problem }
import ./separators

// How a line is divided into cells: `RRB`, `red red blue` or `dark red,dark red,blue`. The last
// three are spreadsheets, as `csv` is, and also say what the separator is.
pub type Format = letters | words | csv | commas | semicolons | tabs

pub fn choose_layout(lines: [Line], format: Format?) -> Layout {
  // Whatever the text, the weaver can get past this by naming the format.
  claim if fails { format is none or format == :csv }
  claim if fails {
    fails :unclear_separator(_, _) or (format is none and guess_format(lines) fails _)
  }

  match format else guess_format(lines) {
    :letters => :letters
    :words => :words
    :csv => :csv(separators.choose(lines) catch e {
      fail Problem.unclear_separator(format_for(e.first), format_for(e.second))
    })
    :commas => :csv(',')
    :semicolons => :csv(';')
    :tabs => :csv('\t')
  }
}

table format_for(separator: csv.Separator) -> Format {
  ','  => :commas
  ';'  => :semicolons
  else => :tabs
}

fn guess_format(lines: [Line]) -> Format {
  claim if fails {
    not separators.suggests_spreadsheet(lines)
      and lines.any(line => is_row(line, :letters))
      and fails :leading_space(line_number)
      and begins_with_space(lines[line_number - 1])
      and every line in lines[..line_number - 1] { not begins_with_space(line) }
  }

  if separators.suggests_spreadsheet(lines) { return :csv }

  // The space could be a margin or a background, but in a blank text it's neither.
  has_cells = lines.any(line => is_row(line, :letters))
  if has_cells and lines.find_where(begins_with_space) is some(index) {
    fail Problem.leading_space(index + 1)
  }

  if lines.any(line => unicode.words(line.text).size > 1) { :words } else { :letters }
}

pub fn begins_with_space(line: Line) -> Bool { line.text.chars.first() is some(c) and c.is_space() }
