// A tapestry design: a rectangle of colored cells, as it's drawn.
import ./palette { Color, Palette }

// Rows run from the top down, and each row from left to right.
pub data Design { rows: List<List<Color>>, palette: Palette }
  where rows.size > 0, rows[0].size > 0, every row in rows { row.size == rows[0].size }

pub fn Design.row_count(self) -> Size { @rows.size }
pub fn Design.column_count(self) -> Size { @rows[0].size }
