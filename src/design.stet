// A tapestry design: a rectangle of colored cells, as it's drawn.

// Colors are numbered, since all that matters is whether two cells have the same one.
pub type Color = distinct Int

// Rows run from the top down, and each row from left to right.
pub data Design { rows: List<List<Color>> }
  where rows.size > 0, rows[0].size > 0, every row in rows { row.size == rows[0].size }

pub fn Design.row_count(self) -> Size { @rows.size }
pub fn Design.column_count(self) -> Size { @rows[0].size }
