// Changes to a level while it's played.

import /platformer { World }
import /src/rect { max_number }
import /src/tile { Tile }

// The map is 10 by 10 tiles of 16. It's empty, except perhaps for a block at (2, 5).
fn new_level(block: Tile = :empty) -> World {
  var tiles = List.filled(10 * 10, Tile.empty)
  tiles[5 * 10 + 2] = block
  World.new(tiles, 10, 16)
}

test "a tile is read by its column and row" {
  block = each(Tile.all)
  world = new_level(block)
  expect world.tile(2, 5) == block
  for (column, row) in [(5, 2), (0, 0), (9, 9)] { expect world.tile(column, row) == :empty }
}

test "a tile outside the map can't be read" {
  (column, row) = each((10, 0), (0, -1), (-1, 1), (0, 10), (max_number, max_number))
  expect new_level().tile(column, row) fails :outside_map
}
