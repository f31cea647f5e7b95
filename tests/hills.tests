// Runs, pushes and carries a hero over random hills through the exports, at any size of tile and
// any speed.

import random
import /platformer { World }
import /src/character { Buttons, Events, Tuning }
import /src/jump { JumpWindows }
import /src/model { thickness }
import /src/rect { Rect }
import /src/scene { PlatformKind }
import /src/tile { Tile }
import ./levels { Level, signed, weightless }

const rows = 16

// A column's highest tile, which has solid ones under it.
data Surface { row: Int, tile: Tile }

// Returns unbroken ground, in which any two kinds of slope or level floor may meet.
fn random_ground(edit rng: random.Rng) -> List<Surface> {
  var row = 9, ground = List.filled(2, Surface { row: 9, tile: :solid })
  for _ in 0..6 {
    (tiles, rise): (List<Tile>, Int) = match rng.below(6) {
      0 => ([:solid], 0)
      1 => ([:gentle_up_low, :gentle_down_low], 0)
      2 => ([:slope_up], 1)
      3 => ([:gentle_up_low, :gentle_up_high], 1)
      4 => ([:slope_down], -1)
      else => ([:gentle_down_high, :gentle_down_low], -1)
    }

    is_above_floor = tiles[0] is :slope_up | :gentle_up_low
    for tile in tiles {
      ground.push(Surface { row: row - Int(is_above_floor), tile })
    }

    row -= rise
  }

  ground
}

fn tiles_of(ground: [Surface]) -> List<Tile> {
  List.filled_by(rows * ground.size, at => {
    (row, surface) = (at / ground.size, ground[at % ground.size])
    if row < surface.row { Tile.empty } else if row == surface.row { surface.tile } else { :solid }
  })
}

// Returns the y of the highest ground in `left..right`.
fn crest(ground: [Surface], tile_size: Int, left: Int, right: Int) -> Int {
  var y = rows * tile_size
  for column in left / tile_size..=(right - 1) / tile_size {
    (surface, edge) = (ground[column], column * tile_size)
    for x in [max(left - edge, 0), min(right - edge, tile_size) - 1] {
      y = min(y, (surface.row + 1) * tile_size - thickness(surface.tile, tile_size, x))
    }
  }

  y
}

test "a runner keeps its speed and stays on the ground over any hills" (seed: u32) {
  var rng = random.new(seed)
  ground = random_ground(edit rng)
  tile_size = [1, 2, 5, 16, 4096, 10_000_001][rng.below(6)]
  (width, height) = (1 + rng.below(2 * tile_size), 1 + rng.below(2 * tile_size))
  speed = tile_size.ceil_div(16) + rng.below([1, tile_size, 20 * tile_size][rng.below(3)])
  tuning = Tuning {
    run_speed: speed,
    ground_acceleration: 2 * speed,
    air_acceleration: 0,
    gravity: [0, 1, tile_size][rng.below(3)],
    fall_speed: tile_size,
    jump_speed: 0,
    released_jump_speed: 0,
    windows: JumpWindows { grace_ticks: 0, buffer_ticks: 0 },
  }

  var world = World.new(tiles_of(ground), ground.size, tile_size), x = 0
  hero = world.add_character(0, 9 * tile_size - height, width, height, tuning)
  last_x = ground.size * tile_size - width
  for goal in [last_x, 0] {
    world.set_buttons(hero, Buttons { left: goal < x, right: goal > x })
    while x != goal {
      x += (goal - x).clamp(-speed, speed)
      world.tick()
      report = world.character(hero)
      expect report.x == x and report.y + height == crest(ground, tile_size, x, x + width)
      expect report.footing is :tiles and report.events == Events {}
    }
  }
}

// Returns a level with this ground, in which some of the level stretches are platforms.
fn with_bridges(edit rng: random.Rng, ground: [Surface], tile_size: Int) -> Level {
  var level = Level { world: World.new(tiles_of(ground), ground.size, tile_size) }
  for column, surface in ground {
    if surface.tile is not :solid or rng.below(3) == 0 { continue }
    level.world.replace_tiles(column, surface.row, 1, [:empty])
    box = Rect.at(column * tile_size, surface.row * tile_size, tile_size, tile_size)
    level.add_shuttle(PlatformKind.all[rng.below(2)], box, 0, 0, 1)
  }

  level
}

test "a hero that's pushed or carried stays on any unbroken ground of tiles and platforms" (
  seed: u32,
) {
  var rng = random.new(seed)
  for _ in 0..10 {
    ground = random_ground(edit rng)
    tile_size = [1, 2, 5, 16, 4096, 1_000_001][rng.below(6)]
    (width, height) = (1 + rng.below(2 * tile_size), 1 + rng.below(2 * tile_size))
    (extent, ticks) = (ground.size * tile_size, 1 + rng.below(12))
    (first_x, last_x) = (rng.below(extent - width + 1), rng.below(extent - width + 1))
    dx = (last_x - first_x) / ticks
    var level = with_bridges(edit rng, ground, tile_size)

    // A belt may run through the hills and over the valleys, at the hero's speed or another.
    belt_y = [rows, 9, 8][rng.below(3)] * tile_size
    belt_dx = [dx, signed(edit rng, extent / ticks)][rng.below(2)]
    level.add_shuttle(:one_way, Rect.at(-extent, belt_y, 3 * extent, 1), belt_dx, 0, ticks)

    // Walls on both sides of the hero set its speed.
    for x in [first_x - 1, first_x + width] {
      level.add_shuttle(:solid, Rect.at(x, 0, 1, rows * tile_size), dx, 0, ticks)
    }

    feet = min(crest(ground, tile_size, first_x, first_x + width), belt_y)
    _ = level.world.add_character(first_x, feet - height, width, height, weightless)
    for tick in 1..=ticks {
      (report, x) = (level.tick(), first_x + tick * dx)
      expect report.x == x
      expect report.y + height == min(crest(ground, tile_size, x, x + width), belt_y)
      expect report.footing is not :air and report.events == Events {}
    }
  }
}
