import ./grid { read }
import ./readings { numbered }
import ./sketches { Unseen, spaces }

test "a format that's given overrides the guess" {
  expect numbered(".,.\n,.;", :letters) == "010/102"
  expect numbered("AAB BAA", :letters) == "001100"
  expect numbered("red\ntan\nred", each(:words, :csv)) == "0/1/0"
  expect numbered("rgb(1,2,3)\t\trgb(3,2,1)", :words) == "01"
}

test "a format can name a spreadsheet's separator" {
  text = "a,a,a;b\tb;a,a,a"
  expect numbered(text, :commas) == "00100"
  expect numbered(text, :semicolons) == "010"
  expect numbered(text, :tabs) == "01"
}

test "each design that README.md says is misread is read correctly with its format" {
  (text, format, guessed, drawn) = each(
    ("rgb(1,2,3) rgb(4,5,6)", Format.words, "01234", "01"),
    ("R,R", Format.letters, "00", "010"),
    ("RRB BRR", Format.letters, "01", "001100"),
    ("red red\tblue", Format.words, "01", "001"),
    ("RR\tB", Format.letters, "01", "001"),
    ("red\ntan", Format.csv, "012/345", "0/1"),
    ("dark red\ndark tan", Format.csv, "01/02", "0/1"),
    ("255,0,0\n0,0,255", Format.tabs, "011/110", "0/1"),
    (".\t,\t.", Format.tabs, "00", "010"),
    (".\t;\t.", Format.tabs, "00", "010"),
  )

  expect numbered(text) == guessed
  expect numbered(text, format) == drawn
}

test "letters or words with a tab after every row are read correctly with their format" {
  (text, format) = each(("ab\t\nba\t", Format.letters), ("a b\t\nb a\t", Format.words))
  expect read(text) fails :empty_cell(1, 2)
  expect numbered(text, format) == "01/10"
}

test "a sheet of tabs with one name on each row isn't taken for letters or words" {
  name = each("red", "dark red")
  expect read("{name}\t\t\n\t{name}\t\n\t\t{name}") fails :empty_cell(1, 2)
  expect read("\t{name}\t\n\t{name}\t") fails :empty_cell(1, 1)
  expect read(
    each("255,0,0\t\t\n\t255,0,0\t\n\t\t255,0,0", "\t255,0,0\t\n\t255,0,0\t")
  ) fails :unclear_separator(:commas, :tabs)
}

test "a sheet of tabs with names in its last column alone is refused, unless it may be indented" {
  expect read("\t\tred\n\t\ttan") fails :leading_space(1)
  expect numbered("\t255,0,0") == "011"
  expect read("\t255,0,0", :tabs) fails :empty_cell(1, 1)
}

test "a design may be indented with tabs if it's a spreadsheet, or its format is named" {
  expect numbered("\ta,b\n\tb,a") == "01/10"
  (text, format) = each(("\tab\n\t\n\tba", Format.letters), ("\ta b\n\tb a", Format.words))
  expect numbered(text, format) == "01/10"
  expect read(text) fails :leading_space(1)
}

test "any space indents a design as a tab does, even behind a character that can't be seen" {
  margin = "{each(Unseen.all).text}{each(spaces.char_list())}"
  expect numbered("a,b\n{margin}b,a") == "01/10"
  expect numbered("a b\n{margin}b a", each(:letters, :words)) == "01/10"
  expect read("ab\n{margin}ba") fails :leading_space(2)
  expect read("ab\nba\n{margin}") fails :leading_space(3)
  expect read("{margin}\n{margin}") fails :no_cells
}

test "letters with a margin are read as a spreadsheet if they can't be told from one" {
  expect numbered("  RR\tRR\n  RR\tRR\n") == "00/00"
}
