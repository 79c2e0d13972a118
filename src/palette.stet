// Gives each color's name a number.

// Colors are numbered, so that two cells are quick to compare.
pub type Color = distinct Int

pub type Palette { colors: Map<Text, Color> }
  // So the next number is always free.
  claim every _, color in @colors { Int(color) < @colors.size }

  // A color's number is its name's position in the map.
  claim every at in 0..@colors.size { Int(@colors.value_at(at)) == at }

  // No two names share a number.
  claim every name, color in @colors {
    every other_name, other_color in @colors { (color == other_color) == (name == other_name) }
  }

pub fn Palette.new() -> Palette { Palette { colors: Map() } }

pub spec fn Palette.gives(self, names: [Text], colors: [Color]) -> Bool {
  colors.size == names.size and every at, name in names { @colors.get(name) == colors[at] }
}

// A name that's new gets a new number, and the others keep theirs.
pub fn Palette.colors_named(edit self, names: [Text]) -> List<Color> {
  claim @gives(names, result)
  claim every name, color in old @colors { @colors.get(name) == color }

  names.map(name => @color_named(name))
}

pub fn Palette.name_of(self, color: Color) -> Str {
  claim every name, named in @colors {
    if named == color { result == name }
  }

  @colors.key_at(Int(color))
}

fn Palette.color_named(edit self, name: Str) -> Color {
  unused = Color(@colors.size)
  @colors.get_or_insert(name, unused)
}
