// The tile map, and sweeps of a box across it.

part patch, proofs/terrain

import ./problem { Problem }
import ./rect { Area, Coordinate, Direction, Length, Rect, max_number }
import ./tile { Cell, Tile, corners_are_enough }

pub type Terrain {
  tiles: List<Tile>,
  pub readonly tile_size: Length,
  columns: Length,
  rows: Length,
  pub readonly width: Length,
  pub readonly height: Length,
}
  claim @tiles.size == @rows * @columns
  claim @width == @columns * @tile_size and @height == @rows * @tile_size

// `tiles` has the rows one after another, from the top.
pub fn Terrain.new(tiles: [Tile], columns: Length, tile_size: Length) -> Terrain fails Problem {
  claim if succeeds { result.is_map_of(tiles, columns, tile_size) }
  claim succeeds == is_good_map(tiles.size, columns, tile_size)

  if tiles.is_empty() or tiles.size % columns != 0 { fail :bad_map_shape }
  rows = Length.of(tiles.size / columns) else fail :map_too_large
  width = Length.of(columns * tile_size) else fail :map_too_large
  height = Length.of(rows * tile_size) else fail :map_too_large
  Terrain { tiles, tile_size, columns, rows, width, height }
}

// Whether `count` tiles make whole rows, in a map that isn't too large.
pub spec fn is_good_map(count: Int, columns: Length, tile_size: Length) -> Bool {
  count > 0 and count % columns == 0 and max(columns, count / columns) * tile_size <= max_number
}

pub spec fn Terrain.is_map_of(self, tiles: [Tile], columns: Int, tile_size: Int) -> Bool {
  @tiles == tiles and @columns == columns and @tile_size == tile_size
}

// The tile in a column and a row, or none if that's outside the map.
pub spec fn Terrain.tile_in(self, column: Int, row: Int) -> Tile? {
  if 0 <= column < @columns and 0 <= row < @rows {
    @tiles.get(row * @columns + column)
  } else {
    none
  }
}

pub fn Terrain.tile(self, column: Int, row: Int) -> Tile fails Problem {
  claim if @tile_in(column, row) is some(tile) {
    succeeds and result == tile
  } else {
    fails :outside_map
  }

  if not (0 <= column < @columns and 0 <= row < @rows) { fail :outside_map }
  @cell(column, row).tile
}

// The tile that has the subpixel at (x, y). Claims look it up here, and the code never does.
spec fn Terrain.tile_at(self, x: Int, y: Int) -> Tile {
  if not (0 <= x < @width and 0 <= y < @height) { return :solid }
  @tiles.get(y / @tile_size * @columns + x / @tile_size) else :solid
}

pub spec fn Terrain.is_solid_at(self, x: Int, y: Int) -> Bool {
  @tile_at(x, y).is_solid_at(@tile_size, x.floor_mod(@tile_size), y.floor_mod(@tile_size))
}

// Whether feet can stand on this subpixel, which is solid or is in the top row of a one-way tile.
pub spec fn Terrain.is_floor_at(self, x: Int, y: Int) -> Bool {
  @is_solid_at(x, y) or (@tile_at(x, y) is :one_way and y.floor_mod(@tile_size) == 0)
}

pub spec fn Terrain.supports(self, box: Rect) -> Bool {
  any x in box.left..box.right { @is_floor_at(x, box.bottom) }
}

pub spec fn Terrain.has_no_solid(self, area: Area) -> Bool {
  every x in area.left..area.right {
    every y in area.top..area.bottom { not @is_solid_at(x, y) }
  }
}

spec fn Terrain.has_inside(self, area: Area) -> Bool {
  0 <= area.left and area.right <= @width and 0 <= area.top and area.bottom <= @height
}

// Whether the area is inside the map, and covers no solid part of any tile.
pub spec fn Terrain.is_clear(self, area: Area) -> Bool {
  @has_inside(area) and every row in 0..@rows {
    every column in 0..@columns { not @cell(column, row).hits(area) }
  }
}

fn Terrain.cell(self, column: Int, row: Int) -> Cell {
  proved require 0 <= column < @columns and 0 <= row < @rows
  claim never panics

  Cell {
    tile: @tiles[row * @columns + column],
    left: column * @tile_size,
    top: row * @tile_size,
    size: @tile_size,
  }
}

// Returns the first row or column that has a subpixel in `from..to`, and the one after the last.
fn Terrain.lines(self, from: Int, to: Int) -> (Int, Int) {
  (from / @tile_size, (to - 1) / @tile_size + 1)
}

pub fn Terrain.fits(self, box: Rect) -> Bool {
  claim result == @is_clear(box.area())

  if not Rect.at(0, 0, @width, @height).contains(box) { return false }
  (first_row, end_row) = @lines(box.top, box.bottom)
  (first_column, end_column) = @lines(box.left, box.right)
  for row in first_row..end_row {
    for column in first_column..end_column {
      if @cell(column, row).overlaps(box) { return false }
    }
  }

  true
}

// Returns how much of `distance` the box can move before it touches something solid. It looks at
// every tile on the way, so speed can't carry a box through one.
pub fn Terrain.room(self, box: Rect, direction: Direction, distance: Size) -> Size {
  proved require @is_clear(box.area())
  claim result <= distance
  claim @is_clear(box.path(direction, result))
  claim if result < distance { not @is_clear(box.path(direction, result + 1)) }

  to_edge = match direction {
    :left => box.left
    :right => @width - box.right
    :up => box.top
    :down => @height - box.bottom
  }

  reach: Size = min(distance, to_edge)
  swept = box.swept(direction, reach)
  (first_row, end_row) = @lines(swept.top, swept.bottom)
  (first_column, end_column) = @lines(swept.left, swept.right)
  var room = reach
  for row in first_row..end_row {
    for column in first_column..end_column {
      invariant room <= reach and (room == reach or not @is_clear(box.path(direction, room + 1)))
      invariant every r in 0..row {
        every c in 0..@columns { not @cell(c, r).hits(box.path(direction, room)) }
      }

      invariant every c in 0..column { not @cell(c, row).hits(box.path(direction, room)) }

      room = @cell(column, row).room(box, direction, room)
    }
  }

  room
}

// Whether a fall of `distance` would take the box's feet through the top of a one-way tile.
pub spec fn Terrain.crosses_one_way(self, box: Area, distance: Int) -> Bool {
  any row in 0..@rows {
    any column in 0..@columns { @cell(column, row).catches(box, distance) }
  }
}

// Whether no tile of any kind is in the way, anywhere in the area that a shift spans.
pub spec fn Terrain.lets_through(self, box: Rect, dx: Int, dy: Int) -> Bool {
  @is_clear(box.span(dx, dy)) and not @crosses_one_way(box.span(dx, 0), dy)
}

// Returns how much of `distance` the box can fall before it lands on a tile of any kind.
pub fn Terrain.room_to_fall(self, box: Rect, distance: Size) -> Size {
  proved require @is_clear(box.area())
  claim result <= distance
  claim @is_clear(box.path(:down, result)) and not @crosses_one_way(box.area(), result)
  claim if result < distance {
    not @is_clear(box.path(:down, result + 1)) or @crosses_one_way(box.area(), result + 1)
  }

  reach = @room(box, :down, distance)
  (first_row, end_row) = @lines(box.bottom, box.bottom + reach)
  (first_column, end_column) = @lines(box.left, box.right)
  var room = reach
  for row in first_row..end_row {
    invariant every r in 0..row {
      every c in 0..@columns { not @cell(c, r).catches(box.area(), room) }
    }

    for column in first_column..end_column {
      invariant room <= reach and (room == reach or @crosses_one_way(box.area(), room + 1))
      invariant every r in 0..row {
        every c in 0..@columns { not @cell(c, r).catches(box.area(), room) }
      }

      invariant every c in 0..column { not @cell(c, row).catches(box.area(), room) }

      cell = @cell(column, row)
      if cell.tile is :one_way { room = box.room_before(cell.square(), :down, room) }
    }
  }

  room
}

// Whether the box is standing on a tile of any kind.
pub fn Terrain.is_under(self, box: Rect) -> Bool {
  proved require @is_clear(box.area())
  claim result == @supports(box)

  room = @room_to_fall(box, 1)
  proof if room == 0 { stopped_fall_has_floor(self, box) } else { fall_has_no_floor(self, box, 1) }
  room == 0
}
