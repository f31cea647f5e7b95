// Fast throws at floors and platforms. What a random throw has to meet is worked out from its
// straight line, and not from the library's slices.

import random
import /platformer { World }
import /src/character { Tuning }
import /src/rect { Rect, max_number }
import /src/scene { PlatformKind }
import /src/tile { Tile }
import ./levels { Level, hero, small_tuning, weightless }

const side = 100

// The largest leaves room for a platform just outside the map, within the range of a coordinate.
const tile_sizes = [7, 8, 16, 100, 4096, 9_000_000]

test "no kind of floor lets a hero through at top speed" {
  (floor, feet) = each(("#", 20), ("-", 20), ("U", 26), ("D", 20), ("a", 28), ("d", 25))
  var level = Level.drawn([".", ".", floor, "."])
  level.add_small_hero(0, 0)
  level.world.set_velocity(hero, 0, max_number)
  report = level.tick()
  expect report.y + 4 == feet and report.velocity_y == 0 and report.events.landed
}

test "a hero that's thrown a long way lands on the floor that lies on its line" {
  var tiles = List.filled(60 * 90, Tile.empty)
  tiles[40 * 60 + 24] = each(Tile.solid, Tile.one_way)
  var level = Level { world: World.new(tiles, 60, 16) }
  _ = level.world.add_character(0, 0, 8, 8, Tuning { ..small_tuning, air_acceleration: 0 })
  level.world.set_velocity(hero, 800, 1300)
  report = level.tick()
  expect report.y + 8 == 40 * 16 and report.events.landed
}

test "a small hero lands on a platform on its line, however large the tiles are" {
  var level = Level.drawn(["."], each(200, 1000, max_number))
  level.add_shuttle(each(PlatformKind.all), Rect.at(40, 50, 20, 2), 0, 0)
  level.add_small_hero(0, 0, Tuning { ..small_tuning, air_acceleration: 0 })
  level.world.set_velocity(hero, 100, 100)
  report = level.tick()
  expect report.y + 4 == 50 and report.events.landed
}

test "a speck crosses the largest map at once, past the corners of platforms or inside one" {
  var level = Level.drawn(["."], max_number)
  _ = level.world.add_character(0, 0, 1, 1, Tuning { ..small_tuning, air_acceleration: 0 })
  for at in 1..100 {
    level.add_shuttle(:solid, Rect.at(at * 10_000_000 + 3, 0, 9, at * 10_000_000), 0, 0)
  }

  level.add_shuttle(each(PlatformKind.all), Rect.at(0, 0, max_number, max_number), 0, 0)
  level.world.set_velocity(hero, max_number, max_number)
  report = level.tick()
  expect (report.x, report.y) == (max_number - 1, max_number - 1)
}

data Throw { start: Rect, dx: Int, dy: Int }

// Returns a throw in any direction, which stays inside a map of `side` tiles each way.
fn random_throw(edit rng: random.Rng, tile_size: Int) -> Throw {
  largest = [min(4, tile_size), tile_size][rng.below(2)]
  (width, height) = (1 + rng.below(largest), 1 + rng.below(largest))
  extent = [3, side - 1][rng.below(2)] * tile_size
  start = Rect.at(rng.below(extent), rng.below(extent), width, height)
  Throw { start, dx: rng.below(extent) - start.left, dy: rng.below(extent) - start.top }
}

// Where the straight line has the hero, that many thousandths of the way along.
fn Throw.box_at(self, thousandths: Int) -> Rect {
  @start.shifted(@dx * thousandths / 1000, @dy * thousandths / 1000)
}

// Whether the hero goes the whole way, and nothing happens to it.
fn Throw.flies_free(self, take world: World) -> Bool {
  _ = world.add_character(@start.left, @start.top, @start.width(), @start.height(), weightless)
  world.set_velocity(hero, @dx, @dy)
  world.tick()
  report = world.character(hero)
  (report.x, report.y) == (@start.left + @dx, @start.top + @dy)
}

fn grown(box: Rect, margin: Int) -> Rect {
  Rect {
    left: box.left - margin,
    top: box.top - margin,
    right: box.right + margin,
    bottom: box.bottom + margin,
  }
}

// Whether the straight line takes any of the hero into the area.
fn Throw.line_enters(self, area: Rect) -> Bool {
  end = @start.shifted(@dx, @dy)
  span = Rect {
    left: min(@start.left, end.left),
    top: min(@start.top, end.top),
    right: max(@start.right, end.right),
    bottom: max(@start.bottom, end.bottom),
  }

  // Which side of the hero's line each pair of corners that could touch is on.
  sides = [area.left - @start.right, area.right - @start.left].flat_map(x => {
    [area.top - @start.bottom, area.bottom - @start.top].map(y => (x * @dy - y * @dx).sign())
  })

  span.overlaps(area) and sides.has(1) and sides.has(-1)
}

test "a throw meets a tile on its line, and none that's a quarter of a tile off it" (seed: u32) {
  var rng = random.new(seed)
  for _ in 0..20 {
    tile_size = tile_sizes[rng.below(tile_sizes.size)]
    throw = random_throw(edit rng, tile_size)
    near = throw.box_at(rng.below(1000))
    column = (near.left / tile_size + rng.below(3) - 1).clamp(0, side - 1)
    row = (near.top / tile_size + rng.below(3) - 1).clamp(0, side - 1)
    square = Rect.at(column * tile_size, row * tile_size, tile_size, tile_size)
    if square.overlaps(throw.start) { continue }

    var tiles = List.filled(side * side, Tile.empty)
    tiles[row * side + column] = :solid
    is_free = throw.flies_free(World.new(tiles, side, tile_size))

    // The extra subpixel is for rounding.
    slack = tile_size.ceil_div(4) + 1
    if throw.line_enters(grown(square, -slack)) { expect not is_free }
    if not throw.line_enters(grown(square, slack)) { expect is_free }
  }
}

fn level_with(kind: PlatformKind, deck: Rect, tile_size: Int) -> World {
  var level = Level.drawn(["."], side * tile_size)
  level.add_shuttle(kind, deck, 0, 0)
  level.world
}

test "a throw meets a platform in the way of its middle, and none that's well off it" (seed: u32) {
  var rng = random.new(seed)
  for _ in 0..100 {
    tile_size = tile_sizes[rng.below(tile_sizes.size)]
    throw = random_throw(edit rng, tile_size)
    box = throw.box_at(rng.below(1000))
    (x, y) = ((box.left + box.right) / 2, (box.top + box.bottom) / 2)

    // These two are only a few subpixels wide, which allows for rounding.
    block = grown(Rect.at(x, y, 1, 1), 1)
    if not block.overlaps(throw.start) {
      expect not throw.flies_free(level_with(:solid, block, tile_size))
    }

    if throw.dy > throw.dx.abs() {
      floor = Rect.at(x - 2, box.bottom, 5, 1)
      expect not throw.flies_free(level_with(:one_way, floor, tile_size))
    }

    size = min(box.width(), box.height())
    aside = block.shifted(rng.below(8 * size) - 4 * size, rng.below(8 * size) - 4 * size)
    if not throw.line_enters(grown(aside, size / 2 + 2)) and not aside.overlaps(throw.start) {
      expect throw.flies_free(level_with(:solid, aside, tile_size))
    }
  }
}
