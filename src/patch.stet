// Replaces a rectangle of the map. Nothing here looks at a tile outside that rectangle.

part of terrain

// New tiles for a rectangle, whose top left corner is at `column` and `row`. `tiles` has its rows
// one after another, from the top.
pub data Patch { column: Coordinate, row: Coordinate, columns: Length, tiles: [Tile] }

fn Patch.rows(self) -> Int { @tiles.size / @columns }

// The new tile for a column and a row of the map.
fn Patch.tile(self, column: Int, row: Int) -> Tile {
  proved require @covers(column, row)
  claim never panics

  @tiles[(row - @row) * @columns + column - @column]
}

pub spec fn Patch.is_whole(self) -> Bool { @tiles.size > 0 and @tiles.size % @columns == 0 }

spec fn Patch.covers(self, column: Int, row: Int) -> Bool {
  0 <= column - @column < @columns and 0 <= row - @row < @tiles.size / @columns
}

pub spec fn Terrain.contains(self, patch: Patch) -> Bool {
  0 <= patch.column <= @columns - patch.columns
    and 0 <= patch.row <= @rows - patch.tiles.size / patch.columns
}

// Whether this is `before` with the patch's tiles in their rectangle, and no other change.
pub spec fn Terrain.is_patched(self, before: Terrain, patch: Patch) -> Bool {
  (@columns, @rows, @tile_size) == (before.columns, before.rows, before.tile_size)
    and every row in 0..@rows {
      every column in 0..@columns {
        @tile_in(column, row)
          == if patch.covers(column, row) {
            patch.tiles.get((row - patch.row) * patch.columns + column - patch.column)
          } else {
            before.tile_in(column, row)
          }
      }
    }
}

// Whether the area would cover a solid part of any of the new tiles.
pub spec fn Terrain.buries(self, patch: Patch, area: Area) -> Bool {
  any row in 0..@rows {
    any column in 0..@columns { @buries_in(patch, area, column, row) }
  }
}

spec fn Terrain.buries_in(self, patch: Patch, area: Area, column: Int, row: Int) -> Bool {
  0 <= column < @columns
    and 0 <= row < @rows
    and patch.covers(column, row)
    and Cell { ..@cell(column, row), tile: patch.tile(column, row) }.hits(area)
}

pub fn Terrain.check(self, patch: Patch) fails Problem {
  claim if not patch.is_whole() {
    fails :bad_map_shape
  } else if not @contains(patch) {
    fails :outside_map
  } else {
    succeeds
  }

  if patch.tiles.is_empty() or patch.tiles.size % patch.columns != 0 { fail :bad_map_shape }
  if not (0 <= patch.column <= @columns - patch.columns
      and 0 <= patch.row <= @rows - patch.rows()) {
    fail :outside_map
  }
}

pub fn Terrain.would_bury(self, patch: Patch, box: Rect) -> Bool {
  proved require @contains(patch) and @is_clear(box.area())
  claim result == @buries(patch, box.area())

  (first_row, end_row) = @lines(box.top, box.bottom)
  (first_column, end_column) = @lines(box.left, box.right)
  for row in max(first_row, patch.row)..min(end_row, patch.row + patch.rows()) {
    invariant every r in 0..row {
      every c in 0..@columns { not @buries_in(patch, box.area(), c, r) }
    }

    for column in max(first_column, patch.column)..min(end_column, patch.column + patch.columns) {
      invariant every c in 0..column { not @buries_in(patch, box.area(), c, row) }

      if Cell { ..@cell(column, row), tile: patch.tile(column, row) }.overlaps(box) { return true }
    }
  }

  false
}

pub fn Terrain.apply(edit self, patch: Patch) {
  proved require @contains(patch)
  claim @is_patched(old self, patch)

  for row in patch.row..patch.row + patch.rows() {
    for column in patch.column..patch.column + patch.columns {
      invariant @is_patched_before(old self, patch, column, row)

      @set_tile(column, row, patch.tile(column, row))
    }
  }
}

// Whether the patch has been applied to the rows above `row`, and to the left of `column` in it.
spec fn Terrain.is_patched_before(
  self,
  before: Terrain,
  patch: Patch,
  column: Int,
  row: Int,
) -> Bool {
  (@columns, @rows, @tile_size) == (before.columns, before.rows, before.tile_size)
    and every r in 0..@rows {
      every c in 0..@columns {
        @tile_in(c, r)
          == if patch.covers(c, r) and (r < row or (r == row and c < column)) {
            patch.tiles.get((r - patch.row) * patch.columns + c - patch.column)
          } else {
            before.tile_in(c, r)
          }
      }
    }
}

fn Terrain.set_tile(edit self, column: Int, row: Int, tile: Tile) {
  proved require 0 <= column < @columns and 0 <= row < @rows
  claim (@columns, @rows, @tile_size) == old (@columns, @rows, @tile_size)
  claim every r in 0..@rows {
    every c in 0..@columns {
      @tile_in(c, r) == if c == column and r == row { some(tile) } else { (old self).tile_in(c, r) }
    }
  }

  @tiles[row * @columns + column] = tile
}
