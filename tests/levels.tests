// What the tests in this folder share: levels, heroes, platforms, and ways to play.

import random
import /platformer { Report, World }
import /src/character { Buttons, Events, Tuning }
import /src/drawing { tiles_from }
import /src/jump { JumpWindows }
import /src/platform { Waypoint }
import /src/rect { Rect }
import /src/scene { PlatformKind }
import /src/tile { Tile }

pub const tuning = Tuning {
  run_speed: 2,
  ground_acceleration: 2,
  air_acceleration: 2,
  gravity: 1,
  fall_speed: 6,
  jump_speed: 8,
  released_jump_speed: 3,
  windows: JumpWindows { grace_ticks: 3, buffer_ticks: 3 },
}

// This suits a small hero among tiles of 10.
pub const small_tuning = Tuning {
  run_speed: 3,
  ground_acceleration: 3,
  air_acceleration: 1,
  gravity: 1,
  fall_speed: 5,
  jump_speed: 5,
  released_jump_speed: 5,
  windows: JumpWindows { grace_ticks: 3, buffer_ticks: 3 },
}

// Such a hero keeps whatever velocity it's given.
pub const weightless = Tuning {
  run_speed: 0,
  ground_acceleration: 0,
  air_acceleration: 0,
  gravity: 0,
  fall_speed: 0,
  jump_speed: 0,
  released_jump_speed: 0,
  windows: JumpWindows { grace_ticks: 0, buffer_ticks: 0 },
}

// The id of the first character that's added.
pub const hero = 0

pub const hold_jump = Buttons { jump: true }
pub const hold_right = Buttons { right: true }

pub data Level { world: World }

// The map has tiles of 16. It's empty, except for these tiles at their columns and rows.
pub fn Level.new(columns: Int, rows: Int, tiles: [(Int, Int, Tile)] = []) -> Level {
  var map = List.filled(columns * rows, Tile.empty)
  for (column, row, tile) in tiles { map[row * columns + column] = tile }
  Level { world: World.new(map, columns, 16) }
}

// The map has a letter for each tile, as in src/drawing.tests.
pub fn Level.drawn(rows: [Str], tile_size: Int = 10) -> Level {
  Level { world: World.new(tiles_from(rows), rows[0].size, tile_size) }
}

// The hero is 10 wide.
pub fn Level.add_hero(edit self, x: Int, y: Int, handling: Tuning = tuning, height: Int = 24) {
  _ = @world.add_character(x, y, 10, height, handling)
}

// The hero is 4 by 4.
pub fn Level.add_small_hero(edit self, x: Int, y: Int, handling: Tuning = small_tuning) {
  _ = @world.add_character(x, y, 4, 4, handling)
}

// Each stop is a waypoint's x, y and ticks.
pub fn path_of(stops: [(Int, Int, Int)]) -> List<Waypoint> {
  stops.map(((x, y, ticks)) => Waypoint { x, y, ticks })
}

pub fn Level.add_slab(
  edit self,
  stops: [(Int, Int, Int)],
  kind: PlatformKind = :solid,
  width: Int = 32,
  height: Int = 8,
) {
  _ = @world.add_platform(kind, width, height, path_of(stops))
}

// Adds a platform that moves by (dx, dy) in each of `ticks` ticks, and then comes back.
pub fn Level.add_shuttle(
  edit self,
  kind: PlatformKind,
  box: Rect,
  dx: Int,
  dy: Int,
  ticks: Int = 10,
) {
  stops = [(box.left, box.top, ticks), (box.left + dx * ticks, box.top + dy * ticks, ticks)]
  @add_slab(stops, kind, box.width(), box.height())
}

pub fn Level.report(self, id: Int = hero) -> Report { @world.character(id) }

// Plays one tick with the buttons as they are, and returns the hero's report.
pub fn Level.tick(edit self) -> Report {
  @world.tick()
  @report()
}

// Returns the hero's report after each tick.
pub fn Level.play(edit self, ticks: Int, buttons: Buttons = Buttons {}) -> List<Report> {
  @world.set_buttons(hero, buttons)
  var reports = List<Report>()
  for _ in 0..ticks { reports.push(@tick()) }
  reports
}

// The same with a tick for each letter, and jump down for a J.
pub fn Level.play_keys(edit self, keys: Str) -> List<Report> {
  var reports = List<Report>()
  for key in keys.bytes { reports += @play(1, Buttons { jump: key == 'J' }) }
  reports
}

// The ticks whose events pass a test, counting from 1.
pub fn ticks_when(reports: [Report], happened: fn(Events) -> Bool) -> List<Int> {
  List.filled_by(reports.size, at => at + 1).filter(tick => happened(reports[tick - 1].events))
}

// Returns a number from `-limit` to `limit`.
pub fn signed(edit rng: random.Rng, limit: Int) -> Int { rng.below(2 * limit + 1) - limit }
