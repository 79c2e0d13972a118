import ./formats { Format }
import ./grid { read }
import ./readings { expect_as_drawn, numbered }
import ./sketches { Sketch }

test "a tab on either side of a comma or a semicolon is only padding" {
  divider = "{each("", "\t", "\t ")}{each(",", ";")}{each("", "\t", " \t")}"
  expect numbered("red{divider}blue\nblue{divider}red", each(none, some(Format.csv))) == "01/10"
}

test "a comma in a name doesn't divide a sheet of tabs or semicolons" {
  mark = each("\t", ";")
  expect numbered("\"red, dark\"{mark}tan\ntan{mark}\"red, dark\"") == "01/10"
  expect numbered("red, dark{mark}tan\ntan{mark}tan") == "01/11"
}

test "a sheet that two separators could divide is refused" {
  expect read(
    "255,0,0{each("\t", ";")}255,0,0",
    each(none, some(Format.csv)),
  ) fails :unclear_separator(:commas, _)
  expect read("a;b,c\nc,a;b") fails :unclear_separator(:commas, :semicolons)
  expect read("a\tb;c\nc;a\tb") fails :unclear_separator(:semicolons, :tabs)
  expect numbered("a;b,c\nc,a;b", :commas) == "01/10"
  expect numbered("a\tb;c\nc;a\tb", :semicolons) == "01/10"
}

test "a sheet's separator is found whatever its names hold, or it's refused as unclear" (
  drawn: Sketch,
) {
  sketch = Sketch { ..drawn, notation: each(:commas, :semicolons, :tabs) }
  if sketch.column_count == 1 { return }
  format = each(none, some(Format.csv))
  if sketch.stray_separators().any(((_, rows)) => rows == sketch.row_count) {
    expect read(sketch.text(), format) fails :unclear_separator(_, _)
  } else {
    expect_as_drawn(read(sketch.text(), format), sketch)
  }
}
