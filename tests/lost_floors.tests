// What a hero stands on, and whether it can jump, once the game has taken its floor away.

import /platformer { Report }
import /src/character { Events }
import /src/tile { Tile }
import ./levels { Level, hero, path_of, ticks_when }

fn jump_ticks(reports: [Report]) -> List<Int> { ticks_when(reports, events => events.jumped) }

// The hero was added on the block, which has just been emptied.
fn crumbled() -> Level {
  var level = Level(10, 10, [(2, 5, :solid)])
  level.add_hero(35, 66, height: 14)
  level.world.replace_tiles(2, 5, 1, [:empty])
  level
}

test "a hero whose block crumbles is at once in the air, and falls" {
  var level = crumbled()
  expect level.report() == Report {
    x: 35,
    y: 66,
    velocity_x: 0,
    velocity_y: 0,
    footing: :air,
    events: Events {},
    height: 14,
  }

  expect level.play_keys("....").map(report => report.y) == [67, 69, 72, 76]
}

test "the grace period follows the tick after a floor is lost" {
  var level = crumbled()
  in_time = level.play_keys("..." + "J".repeat(40))
  expect jump_ticks(in_time) == [4] and in_time[3].y == 64

  level = crumbled()
  too_late = level.play_keys("...." + "J".repeat(40))
  expect jump_ticks(too_late).is_empty()
  expect too_late.find_where(report => report.events.landed) == 16 - 1
}

test "an early press fires even if the floor crumbles as the hero lands" {
  var level = Level(10, 10, [(2, 5, :solid)])
  level.add_hero(35, 60, height: 14)
  before = level.play_keys(".J.")
  expect before[2].y == 66 and before[2].events == Events { landed: true }
  level.world.replace_tiles(2, 5, 1, [:empty])
  expect level.report() == Report { ..before[2], footing: :air }
  after = level.play_keys(".".repeat(40))
  expect jump_ticks(before + after) == [4] and after[0].y == 58
}

test "further changes neither take away a lost floor's jump nor add one" {
  var level = crumbled()
  for _ in 0..each(0..3) {
    level.world.replace_tiles(2, 5, 1, [:solid])
    expect level.report().footing is :air
    level.world.replace_tiles(2, 5, 1, [:empty])
  }

  level.world.replace_tiles(2, 5, 1, [each(Tile.empty, Tile.solid)])
  expect jump_ticks(level.play_keys("J.J.J")) == [1]
}

test "a floor that comes and goes under a hero in the air gives no jump" {
  var level = Level(10, 10)
  level.add_hero(35, 66, height: 14)
  level.world.replace_tiles(2, 5, 1, [:solid])
  level.world.replace_tiles(2, 5, 1, [:empty])
  expect jump_ticks(level.play_keys("J.J.J")).is_empty()
}

test "placing a hero cancels a lost floor's jump, unless that's refused" {
  var level = crumbled()
  expect level.world.place_character(hero, -1, 66) fails :no_room
  is_placed = each(false, true)
  if is_placed { level.world.place_character(hero, 35, 66) }
  expect level.play_keys("J")[0].events.jumped == not is_placed
}

test "a hero stays on the tiles while any is under it, and then takes the oldest platform" {
  var level = Level(10, 10, [(2, 5, :solid)])
  level.add_hero(42, 66, height: 14)
  for x in [0, 32, 32] { level.add_slab([(x, 80, 1)]) }
  before = level.report()
  level.world.replace_tiles(2, 5, 2, [:empty, :one_way])
  expect level.report() == before and before.footing is :tiles
  level.world.replace_tiles(3, 5, 1, [:empty])
  expect level.report() == Report { ..before, footing: :platform(1) }
  expect level.play_keys(".") == [Report { ..before, footing: :platform(1) }]
}

test "a launch is the same whether or not the floor crumbles under it" {
  var level = Level(10, 10, [(2, 5, :solid)])
  level.add_hero(35, 66, height: 14)
  level.world.set_velocity(hero, 0, -7)
  var kept = copy level
  level.world.replace_tiles(2, 5, 1, [:empty])
  keys = each(".....", "J....", "...J.", "....J")
  expect level.play_keys(keys) == kept.play_keys(keys)
}

test "a hero whose platform is removed is on the next oldest, and then on the tiles" {
  var level = Level(10, 10, [(2, 5, :solid)])
  for id in 0..2 {
    expect level.world.add_platform(:solid, 32, 8, path_of([(32, 80, 1)])) == id
  }

  level.add_hero(35, 66, height: 14)
  before = level.report()
  expect before.footing == :platform(0) and before.events == Events {}
  level.world.remove_platform(0)
  expect level.report() == Report { ..before, footing: :platform(1) }
  level.world.remove_platform(1)
  expect level.report() == Report { ..before, footing: :tiles }
  expect level.play_keys(".") == [Report { ..before, footing: :tiles }]

  expect level.world.platform(1) fails :unknown_platform
  expect level.world.remove_platform(1) fails :unknown_platform
  expect level.world.pause_platform(1) fails :unknown_platform
  expect level.world.resume_platform(1) fails :unknown_platform
  expect level.world.redirect_platform(1, 1, path_of([(0, 0, 1)])) fails :unknown_platform
  expect level.world.add_platform(:solid, 32, 8, path_of([(32, 80, 1)])) == 2
}

test "a removed platform leaves the same grace period as a crumbled block" {
  var level = Level(10, 10), other = crumbled()
  level.add_slab([(32, 80, 1)])
  level.add_hero(35, 66, height: 14)
  level.world.remove_platform(0)
  expect level.report() == other.report()
  keys = ".".repeat(each(0..6)) + "J.J.J"
  expect level.play_keys(keys) == other.play_keys(keys)
}
