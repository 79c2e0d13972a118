// Works out what divides a spreadsheet's cells. Any of the three marks may also be part of a name.
import csv
import unicode

// Either of these could be the separator, so the weaver has to say which is.
pub data Unclear { first: csv.Separator, second: csv.Separator }

// A tab comes last, since it may only be padding around one of the others.
pub const marks: List<csv.Separator> = [',', ';', '\t']

pub fn choose(lines: [Str]) -> csv.Separator {
  bare = lines.map(line => without_quoted_text(line))
  match marks.filter(mark => could_divide(bare, mark)) {
    [only] => only
    [first, second, ..] => fail Unclear { first, second }

    // The sheet has just one column, or else a mistake that reading it will find.
    [] => marks.first_where(mark => bare.any(line => line.has(mark))) else ','
  }
}

// A sheet with several columns has its separator on every row.
fn could_divide(lines: [Text], mark: csv.Separator) -> Bool {
  lines.all(line => line.has(mark) or unicode.trim(line).is_empty())
    and lines.any(line => if mark == '\t' { has_dividing_tab(line) } else { line.has(mark) })
}

// A tab in a margin, or next to another mark, is only padding.
fn has_dividing_tab(line: Str) -> Bool {
  unicode.split_where(line, c => c is ',' | ';').any(part => unicode.trim(part).has('\t'))
}

// Leaves a single quote in place of each quoted stretch.
fn without_quoted_text(line: Str) -> Text {
  var outside = List<Str>()
  for index, part in line.split('"').list() {
    if index % 2 == 0 { outside.push(part) }
  }

  outside.join("\"")
}
