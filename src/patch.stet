// Replaces a rectangle of the map. Nothing here looks at a tile outside that rectangle.

part of terrain

// New tiles for a rectangle, whose top left corner is at `column` and `row`.
pub type Patch { column: Coordinate, row: Coordinate, columns: Length, rows: Size, tiles: [Tile] }
  claim @rows > 0 and @tiles.size == @rows * @columns

// `tiles` has the rows one after another, from the top.
pub fn Patch.new(column: Coordinate, row: Coordinate, columns: Length, tiles: [Tile]) -> Patch
    fails Problem {
  if tiles.is_empty() or tiles.size % columns != 0 { fail :bad_map_shape }
  Patch { column, row, columns, rows: tiles.size / columns, tiles }
}

pub fn Terrain.contains(self, patch: Patch) -> Bool {
  0 <= patch.column <= @columns - patch.columns and 0 <= patch.row <= @rows - patch.rows
}

// Whether the box would cover a solid part of any of the new tiles.
pub fn Terrain.would_bury(self, patch: Patch, box: Rect) -> Bool {
  proved require @contains(patch) and @is_clear(box.area())

  (first_row, end_row) = @lines(box.top, box.bottom)
  (first_column, end_column) = @lines(box.left, box.right)
  for row in max(first_row, patch.row)..min(end_row, patch.row + patch.rows) {
    for column in max(first_column, patch.column)..min(end_column, patch.column + patch.columns) {
      if Cell { ..@cell(column, row), tile: patch.tile(column, row) }.overlaps(box) { return true }
    }
  }

  false
}

pub fn Terrain.apply(edit self, patch: Patch) {
  proved require @contains(patch)

  for row in patch.row..patch.row + patch.rows {
    for column in patch.column..patch.column + patch.columns {
      @tiles[row * @columns + column] = patch.tile(column, row)
    }
  }
}

// The new tile for a column and a row of the map.
fn Patch.tile(self, column: Int, row: Int) -> Tile {
  @tiles[(row - @row) * @columns + column - @column]
}
