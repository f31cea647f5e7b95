import ./drawing { tiles_from }

fn drawn(rows: [Str]) -> Terrain { Terrain.new(tiles_from(rows), rows[0].size, 10) }

expect Terrain.new([], 1, 10) fails :bad_map_shape
expect Terrain.new(tiles_from(["..."]), 2, 10) fails :bad_map_shape
expect Terrain.new(tiles_from([".."]), 2, 500_000_001) fails :map_too_large
expect Terrain.new(tiles_from([".."]), 1, 500_000_001) fails :map_too_large

test "the first wall stops a box at any speed" {
  terrain = drawn(["#..#.#"])
  box = Rect.at(12, 2, 4, 4)
  expect terrain.room(box, :right, 13) == 13
  expect terrain.room(box, :right, each(14, 15, 30, 1_000_000_000)) == 14
  expect terrain.room(box, :left, 1_000_000_000) == 2
}

test "the edges of the map are solid" {
  terrain = drawn(["."])
  expect terrain.room(Rect.at(3, 3, 4, 4), each(Direction.all), 99) == 3
  expect terrain.fits(Rect.at(0, 0, 10, 10))
  expect not terrain.fits(Rect.at(each(-1, 1), 0, 10, 10))
}

test "a one-way floor only stops feet that start at or above it" {
  terrain = drawn(["..", ".-", ".."])
  expect terrain.room_to_fall(Rect.at(12, 0, 4, 4), 99) == 6
  expect terrain.room_to_fall(Rect.at(12, 6, 4, 4), 99) == 0
  expect terrain.room_to_fall(Rect.at(12, 7, 4, 4), 99) == 19
  expect terrain.room(Rect.at(12, 26, 4, 4), :up, 99) == 26
  expect terrain.room(Rect.at(0, 8, 4, 4), :right, 99) == 16
}
