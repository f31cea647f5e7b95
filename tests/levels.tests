// Builds levels with tiles of 16, and plays them with a hero that's 10 by 24.

import random
import /platformer { Report, World }
import /src/character { Buttons, Tuning }
import /src/jump { JumpWindows }
import /src/platform { Waypoint }
import /src/scene { PlatformKind }
import /src/tile { Tile }

pub const tuning = Tuning {
  run_speed: 2,
  ground_acceleration: 2,
  air_acceleration: 2,
  gravity: 1,
  fall_speed: 6,
  jump_speed: 8,
  released_jump_speed: 3,
  windows: JumpWindows { grace_ticks: 3, buffer_ticks: 3 },
}

// The id of the first character that's added.
pub const hero = 0

pub data Level { world: World }

// The map is empty, except for these tiles at their columns and rows.
pub fn Level.new(columns: Int, rows: Int, tiles: [(Int, Int, Tile)] = []) -> Level {
  var map = List.filled(columns * rows, Tile.empty)
  for (column, row, tile) in tiles { map[row * columns + column] = tile }
  Level { world: World.new(map, columns, 16) }
}

pub fn Level.add_hero(edit self, x: Int, y: Int, handling: Tuning = tuning) {
  _ = @world.add_character(x, y, 10, 24, handling)
}

// Each stop is a waypoint's x, y and ticks.
pub fn Level.add_slab(
  edit self,
  stops: [(Int, Int, Int)],
  kind: PlatformKind = :solid,
  width: Int = 32,
  height: Int = 8,
) {
  path = stops.map(((x, y, ticks)) => Waypoint { x, y, ticks })
  _ = @world.add_platform(kind, width, height, path)
}

// Returns the hero's report after each tick.
pub fn Level.play(edit self, ticks: Int, buttons: Buttons = Buttons {}) -> List<Report> {
  @world.set_buttons(hero, buttons)
  var reports = List<Report>()
  for _ in 0..ticks {
    @world.tick()
    reports.push(@world.character(hero))
  }

  reports
}

// Returns a number from `-limit` to `limit`.
pub fn signed(edit rng: random.Rng, limit: Int) -> Int { rng.below(2 * limit + 1) - limit }
