// Helpers for the tests that read a design, and look at what was read.
import ./design { Design }
import ./formats { Format }
import ./grid { read }
import ./sketches { Sketch }

// Writes a design back as color numbers, with a slash between rows.
pub fn numbered(text: Str, format: Format? = none) -> Text {
  read(text, format).rows.map(row => row.map(color => "{Int(color)}").join("")).join("/")
}

pub fn names(text: Str, format: Format? = none) -> List<List<Text>> {
  design = read(text, format)
  design.rows.map(row => row.map(color => Text(design.palette.name_of(color))))
}

pub fn format_of(sketch: Sketch) -> Format? { Format.from_name(try sketch.format_name()) }

pub fn expect_as_drawn(design: Design, sketch: Sketch) {
  rows = design.rows
  expect rows.map(row => row.size) == sketch.yarns().map(row => row.size)

  // Two cells match just when their yarns do, if each cell's first match is the same in both.
  colors = rows.flat_map(row => copy row)
  yarns = sketch.yarns().flat_map(row => copy row)
  expect colors.map(color => colors.find(color)) == yarns.map(yarn => yarns.find(yarn))
}
