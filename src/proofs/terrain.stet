// Ties the sweeps, which go a cell at a time, to the map's single subpixels.

part of terrain

// The code's cells agree with the lookup of single subpixels.
proof fn cell_has_subpixel(terrain: Terrain, column: Int, row: Int, x: Int, y: Int) {
  require 0 <= column < terrain.columns and 0 <= row < terrain.rows
  require column * terrain.tile_size <= x < (column + 1) * terrain.tile_size
  require row * terrain.tile_size <= y < (row + 1) * terrain.tile_size
  claim terrain.tile_at(x, y) == terrain.cell(column, row).tile
  claim terrain.is_solid_at(x, y) == terrain.cell(column, row).is_solid_at(x, y)
  claim (y.floor_mod(terrain.tile_size) == 0) == (y == row * terrain.tile_size)
}

proof fn clear_misses_cell(terrain: Terrain, area: Area, column: Int, row: Int) {
  require terrain.is_clear(area), 0 <= column < terrain.columns, 0 <= row < terrain.rows
  claim not terrain.cell(column, row).hits(area)
}

proof fn clear_is_not_solid(terrain: Terrain, area: Area, x: Int, y: Int) {
  require terrain.is_clear(area)
  require area.left <= x < area.right and area.top <= y < area.bottom
  claim not terrain.is_solid_at(x, y)

  spec column = x / terrain.tile_size
  spec row = y / terrain.tile_size
  clear_misses_cell(terrain, area, column, row)

  // The subpixel is in that cell, so it's solid just if the cell says so.
  cell_has_subpixel(terrain, column, row, x, y)

  // If it were solid, the area would hit the cell.
  corners_are_enough(terrain.cell(column, row), area, x, y)
}

// A clear area has no solid subpixel.
pub proof fn clear_has_no_solid(terrain: Terrain, area: Area) {
  require terrain.is_clear(area)
  claim terrain.has_no_solid(area)

  prove every x in area.left..area.right {
    every y in area.top..area.bottom { not terrain.is_solid_at(x, y) }
  } by {
    clear_is_not_solid(terrain, area, x, y)
  }
}

// An area that has no solid subpixel is clear.
pub proof fn no_solid_is_clear(terrain: Terrain, area: Area) {
  require area.left < area.right and area.top < area.bottom
  require terrain.has_no_solid(area)
  claim terrain.is_clear(area)

  prove every row in 0..terrain.rows {
    every column in 0..terrain.columns { not terrain.cell(column, row).hits(area) }
  } by {
    spec cell = terrain.cell(column, row)
    if cell.hits(area) {
      spec y = min(area.bottom, cell.top + cell.size) - 1
      cell_has_subpixel(terrain, column, row, max(area.left, cell.left), y)
      cell_has_subpixel(terrain, column, row, min(area.right, cell.left + cell.size) - 1, y)
    }
  }
}

proof fn fall_misses_cell(terrain: Terrain, area: Area, distance: Int, column: Int, row: Int) {
  require not terrain.crosses_one_way(area, distance)
  require 0 <= column < terrain.columns, 0 <= row < terrain.rows
  claim not terrain.cell(column, row).catches(area, distance)
}

proof fn fall_is_not_floor(terrain: Terrain, box: Rect, distance: Int, x: Int, y: Int) {
  require terrain.is_clear(box.path(:down, distance))
  require not terrain.crosses_one_way(box.area(), distance)
  require box.left <= x < box.right and box.bottom <= y < box.bottom + distance
  claim not terrain.is_floor_at(x, y)

  clear_is_not_solid(terrain, box.path(:down, distance), x, y)
  spec column = x / terrain.tile_size
  spec row = y / terrain.tile_size
  fall_misses_cell(terrain, box.area(), distance, column, row)
}

// A fall that no cell stops takes the feet past no floor.
pub proof fn fall_has_no_floor(terrain: Terrain, box: Rect, distance: Int) {
  require terrain.is_clear(box.path(:down, distance))
  require not terrain.crosses_one_way(box.area(), distance)
  claim every x in box.left..box.right {
    every y in box.bottom..box.bottom + distance { not terrain.is_floor_at(x, y) }
  } by {
    fall_is_not_floor(terrain, box, distance, x, y)
  }
}

// A box that a cell keeps from falling has a floor under its feet.
proof fn stopped_fall_has_floor(terrain: Terrain, box: Rect) {
  require terrain.is_clear(box.area())
  require not terrain.is_clear(box.path(:down, 1)) or terrain.crosses_one_way(box.area(), 1)
  claim terrain.supports(box)

  if not terrain.supports(box) {
    clear_has_no_solid(terrain, box.area())
    no_solid_is_clear(terrain, box.path(:down, 1))
    prove every row in 0..terrain.rows {
      every column in 0..terrain.columns { not terrain.cell(column, row).catches(box.area(), 1) }
    } by {
      spec cell = terrain.cell(column, row)
      if cell.catches(box.area(), 1) {
        cell_has_subpixel(terrain, column, row, max(box.left, cell.left), box.bottom)
      }
    }
  }
}

// An area that a patch doesn't bury is still clear afterward.
pub proof fn patch_keeps_clear(before: Terrain, after: Terrain, patch: Patch, area: Area) {
  require after.is_patched(before, patch)
    and before.is_clear(area)
    and not before.buries(patch, area)
  claim after.is_clear(area)
}

pub proof fn part_is_clear(terrain: Terrain, whole: Area, inner: Area) {
  spec is_inside = whole.left <= inner.left < inner.right <= whole.right
    and whole.top <= inner.top < inner.bottom <= whole.bottom

  claim if is_inside and terrain.is_clear(whole) { terrain.is_clear(inner) }

  // No subpixel of the whole is solid, and those of the part are among them.
  if is_inside and terrain.is_clear(whole) {
    clear_has_no_solid(terrain, whole)
    no_solid_is_clear(terrain, inner)
  }
}
