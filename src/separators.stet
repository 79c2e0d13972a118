// Works out what divides a spreadsheet's cells. Any of the three marks may also be part of a name.
import csv
import unicode
import ./plain_text { Line }

// Either of these could be the separator, so the weaver has to say which is.
pub data Unclear { first: csv.Separator, second: csv.Separator }

// A tab comes last, since it may only be padding around one of the others.
const marks: List<csv.Separator> = [',', ';', '\t']

// A tab at the end of a line may be just a margin, so it only counts if every row has a tab.
pub fn suggests_spreadsheet(lines: [Line]) -> Bool {
  marks.any(mark => lines.any(line => unicode.trim(line.text).has(mark)))
    or could_divide(lines, '\t')
}

pub fn choose(lines: [Line]) -> csv.Separator {
  bare = lines.map(line => Line { raw: line.raw, text: without_quoted_text(line.text) })
  match marks.filter(mark => could_divide(bare, mark)) {
    [only] => only
    [first, second, ..] => fail Unclear { first, second }

    // The sheet has just one column, or else a mistake that reading it will find.
    [] => marks.first_where(mark => bare.any(line => line.text.has(mark))) else ','
  }
}

// A sheet with several columns has its separator on every row.
fn could_divide(lines: [Line], mark: csv.Separator) -> Bool {
  lines.all(line => line.text.has(mark) or unicode.trim(line.text).is_empty())
    and lines.any(line => if mark == '\t' {
      has_dividing_tab(line.text)
    } else {
      line.text.has(mark)
    })
}

// A tab that indents a row, or is next to another mark, is only padding. One after the last name
// leaves an empty cell.
fn has_dividing_tab(line: Str) -> Bool {
  (names, margin) = unicode.split_suffix_where(line, c => c.is_space())
  (margin.has('\t') and not names.is_empty())
    or unicode.split_where(names, c => c is ',' | ';').any(part => unicode.trim(part).has('\t'))
}

// Leaves a single quote in place of each quoted stretch.
fn without_quoted_text(line: Str) -> Text {
  var outside = List<Str>()
  for index, part in line.split('"').list() {
    if index % 2 == 0 { outside.push(part) }
  }

  outside.join("\"")
}
