// Reading and replacing tiles while a level is played.

import /platformer { Report }
import /src/character { Events }
import /src/rect { max_number }
import /src/tile { Tile }
import ./levels { Level, hero }

test "a tile is read by its column and row" {
  block = each(Tile.all)
  level = Level(10, 10, [(2, 5, block)])
  expect level.world.tile(2, 5) == block
  for (column, row) in [(5, 2), (0, 0), (9, 9)] { expect level.world.tile(column, row) == :empty }
}

test "a tile outside the map can't be read" {
  (column, row) = each((10, 0), (0, -1), (-1, 1), (0, 10), (max_number, max_number))
  expect Level(10, 10).world.tile(column, row) fails :outside_map
}

test "a rectangle is replaced row after row, and no other tile is" {
  var level = Level(10, 10, [(2, 5, :solid)])
  level.world.replace_tiles(7, 8, 3, [
    :solid,
    :one_way,
    :slope_up,
    :slope_down,
    :empty,
    :gentle_up_low,
  ])
  for at in 0..100 {
    expect level.world.tile(at % 10, at / 10) == match at {
      52 | 87 => Tile.solid
      88 => :one_way
      89 => :slope_up
      97 => :slope_down
      99 => :gentle_up_low
      else => :empty
    }
  }
}

test "a gate may touch a hero, but not close on it" {
  (x, tile) = (each(38, 39), each(Tile.solid, Tile.one_way))
  var level = Level(10, 10)
  level.add_hero(x, 146, height: 14)
  before = copy level
  if x == 39 and tile is :solid {
    expect level.world.replace_tiles(3, 7, 1, [tile; 3]) fails :no_room
    expect level == before
    for row in 7..10 { expect level.world.tile(3, row) == :empty }
  } else {
    level.world.replace_tiles(3, 7, 1, [tile; 3])
    expect level.report() == before.report()
    for row in 7..10 { expect level.world.tile(3, row) == tile }
  }
}

test "a bad shape is refused first, then a rectangle outside the map, and then no room" {
  var level = Level(10, 10)
  if each(false, true) { level.add_hero(146, 0, height: 14) }
  before = copy level
  expect level.world.replace_tiles(9, 0, 2, [:solid; 3]) fails :bad_map_shape
  expect level.world.replace_tiles(9, 0, 2, []) fails :bad_map_shape
  for (column, row) in [(9, 0), (-1, 0), (0, -1), (0, 10), (max_number, -max_number)] {
    expect level.world.replace_tiles(column, row, 2, [:solid; 2]) fails :outside_map
  }

  expect level.world.replace_tiles(9, 0, 1, [:solid; 11]) fails :outside_map
  expect level == before and level.world.tile(9, 0) == :empty
}

test "a platform is never in the way of a tile" {
  var level = Level(10, 10)
  level.add_slab([(32, 80, 1)])
  level.world.replace_tiles(2, 5, 1, [:solid])
  expect level.world.tile(2, 5) == :solid
}

test "only a slope's solid part needs room, and a hero lands on it in the next tick" {
  var level = Level(10, 10)
  level.add_hero(26, 143, height: 14)
  expect level.world.replace_tiles(2, 9, 1, [:slope_up]) fails :no_room
  level.world.place_character(hero, 26, 142)
  level.world.replace_tiles(2, 9, 1, [:slope_up])
  before = level.report()
  expect (before.x, before.y) == (26, 142) and before.footing is :air
  expect level.play_keys(".")
    == [Report { ..before, footing: :tiles, events: Events { landed: true } }]
}
