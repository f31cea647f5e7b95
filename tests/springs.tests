// What the jump button does around launches and shoves, with a real game's numbers.

import random
import /platformer { Report, World }
import /src/character { Tuning }
import /src/jump { JumpWindows }
import /src/rect { max_number }
import /src/tile { Tile }
import ./levels { Level, hero }

const tuning = Tuning {
  run_speed: 512,
  ground_acceleration: 48,
  air_acceleration: 32,
  gravity: 64,
  fall_speed: 1536,
  jump_speed: 1280,
  released_jump_speed: 512,
  windows: JumpWindows { grace_ticks: 6, buffer_ticks: 6 },
}

const start_y = 29_184

// A hero that starts on the floor, and its report after each tick so far.
data Game { level: Level, reports: List<Report> = [] }

// The map is empty, except perhaps for one tile a little way over the hero.
fn Game.new(overhead: Tile = :empty) -> Game {
  var tiles = List.filled(8 * 8, Tile.empty)
  tiles[5 * 8 + 1] = overhead
  var world = World.new(tiles, 8, 4096)
  _ = world.add_character(4096, start_y, 2560, 3584, tuning)
  Game { level: Level { world } }
}

// Plays a tick for each letter, with jump down for a J, and returns `velocity_y` after each.
fn Game.play(edit self, keys: Str) -> List<Int> {
  @reports += @level.play_keys(keys)
  @reports.last_items(keys.size).map(report => report.velocity_y)
}

// Plays on with one key until the hero is back on the floor, and returns how high it got.
fn Game.finish(edit self, key: Str = ".") -> Int {
  _ = @play(key.repeat(60))
  expect @level.report().y == start_y
  @reports.map(report => start_y - report.y).max() else panic("ticks were played")
}

// Whether `jumped` was reported in just this tick, counting from 1.
fn Game.jumped_only_in(self, tick: Int) -> Bool {
  @reports[tick - 1].events.jumped and @reports.count(report => report.events.jumped) == 1
}

test "a jump can still be cut short after a shove" {
  var game = Game.new()
  _ = game.play("J")
  game.level.world.set_velocity_x(hero, 300)
  expect game.play(".") == [-512] and game.level.report().velocity_x == 268
  expect game.finish() == 3584 and game.jumped_only_in(1)
}

test "a bounce at just the jump's speed isn't cut short" {
  var game = Game.new()
  expect game.play("J") == [-1280]
  game.level.world.set_velocity(hero, 0, -1280)
  expect game.play("..") == [-1216, -1152]
  expect game.finish() == 13_440 and game.jumped_only_in(1)
}

test "letting go never slows a launch that came after the jump" (seed: u32) {
  var rng = random.new(seed), game = Game.new()
  game.level.world.set_velocity(hero, 0, -rng.below(2) * rng.below(1400))
  _ = game.play(".".repeat(rng.below(4)) + "J".repeat(1 + rng.below(4)))

  present = game.level.report().velocity_y
  launch = [present - 1, present, present + 1, -rng.below(1400)][rng.below(4)]
  game.level.world.set_velocity(hero, rng.below(2) * 300, launch)
  for at, velocity_y in game.play("J".repeat(rng.below(8)) + ".".repeat(22)) {
    alone = launch + (at + 1) * tuning.gravity
    if alone < 0 { expect velocity_y == alone }
  }
}

test "a tap during a launch falls back to the launch's speed, or a released jump's if it's faster" {
  (launch, tick, velocities, rise) = each(
    (-1380, 4, [-1280, -1060, -996], 14_352),
    (-1000, 1, [-1280, -872, -808], 7664),
    (-300, 1, [-1280, -512, -448], 3584),
  )
  var game = Game.new()
  game.level.world.set_velocity(hero, 0, launch)
  for before in 1..tick { expect game.play(".") == [launch + before * 64] }
  expect game.play("J..") == velocities
  expect game.finish() == rise and game.jumped_only_in(tick)
}

test "a jump that's held during a launch keeps its full speed" {
  var game = Game.new()
  game.level.world.set_velocity(hero, 0, -1380)
  expect game.play("...JJJ") == [-1316, -1252, -1188, -1280, -1216, -1152]
  expect game.finish("J") == 17_196 and game.jumped_only_in(4)
}

test "a launch stays a launch after a shove" {
  var game = Game.new()
  game.level.world.set_velocity(hero, 0, -1380)
  _ = game.play("...J")
  game.level.world.set_velocity_x(hero, 300)
  expect game.play(".") == [-1060] and game.level.report().velocity_x == 268
  expect game.finish() == 14_352 and game.jumped_only_in(4)
}

test "a tap during a launch that's faster than a jump falls back to the launch's speed too" {
  (keys, velocities) = each(("J..", [-1380, -1252, -1188]), ("JJJ", [-1380, -1316, -1252]))
  var game = Game.new()
  game.level.world.set_velocity(hero, 0, -1380)
  expect game.play(keys) == velocities
}

test "a launch no longer counts after a ceiling" {
  var game = Game.new(overhead: :solid)
  game.level.world.set_velocity(hero, 0, -9000)
  expect game.play(".") == [0]

  // It's out from under the tile while it still has a grace period.
  game.level.world.set_velocity_x(hero, 5000)
  expect game.play(".J.") == [64, -1280, -512]
}

test "a launch no longer counts once the hero is placed or launched again" {
  var game = Game.new()
  game.level.world.set_velocity(hero, 0, -9000)
  _ = game.play(".")
  if each(true, false) {
    game.level.world.place_character(hero, 4096, start_y)
  } else {
    game.level.world.set_velocity(hero, 0, each(-300, 0, 300))
  }

  expect game.play("J.") == [-1280, -512]
}

test "a tap spoils no launch, at the largest speeds" {
  var world = World.new([Tile.empty], 1, max_number)
  fastest = Tuning { ..tuning, jump_speed: max_number / 2, air_acceleration: 0 }
  _ = world.add_character(0, max_number - 1, 1, 1, fastest)
  var game = Game { level: Level { world } }
  game.level.world.set_velocity(hero, -max_number, -max_number / 3)
  game.level.world.set_velocity_x(hero, max_number)
  expect game.play("J.") == [-max_number / 2, -max_number / 3 + 2 * 64]
  game.level.world.set_velocity(hero, 0, -max_number)
  expect game.play(".") == [0] and game.level.report().x == max_number - 1
}
