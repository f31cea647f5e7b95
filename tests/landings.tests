// What's a landing and what isn't, and which floor a hero lands on.

import random
import /src/character { Buttons, Events, Footing, Tuning }
import /src/rect { Rect }
import /src/scene { PlatformKind }
import /src/tile { Tile }
import ./levels { Level, hero, hold_jump, hold_right, tuning }

test "on landing, a platform wins over tiles, and an older platform over a newer" {
  var level = Level.drawn([".", each("#", "-")])
  for x in [9, 5, 0] { level.add_shuttle(:one_way, Rect.at(x, 10, 4, 1), 0, 0) }
  level.add_small_hero(2, 5)
  report = level.tick()
  expect report.footing == :platform(1) and report.events.landed
}

test "a hero that's rising past a one-way floor doesn't stand or land on it" {
  is_tile = each(true, false)
  var level = Level.drawn([".", if is_tile { "-" } else { "." }, "."])
  if not is_tile { level.add_shuttle(:one_way, Rect.at(0, 10, 10, 1), 0, 0) }
  level.add_small_hero(3, 9)
  level.world.set_velocity(hero, 0, -4)
  report = level.tick()
  expect report.y + 4 == 10 and report.velocity_y == -3
  expect report.footing is :air and report.events == Events {}
}

test "grazing a ledge, or running straight off a lift that has just come up, is a landing" {
  var level = Level.drawn(["....", "-...", "...."], 40)
  level.add_shuttle(:one_way, Rect.at(100, 20, 4, 1), 0, -10)
  (x, y, velocity_x, velocity_y) = each((29, 26, 21, 20), (100, 10, 9, 0))
  level.add_small_hero(x, y)
  level.world.set_velocity(hero, velocity_x, velocity_y)
  report = level.tick()
  expect report.footing is :air and report.events == Events { landed: true }
  level.world.set_buttons(hero, hold_jump)
  expect level.tick().events.jumped
}

test "a dive from a ledge that takes one tick is a landing" {
  var level = Level(10, 10, [(2, 5, Tile.solid)])
  level.add_hero(47, 56)
  level.world.set_velocity(hero, 2, 100)
  reports = level.play(2, hold_right)
  expect (reports[0].x, reports[0].y) == (49, 136) and reports[0].footing is :tiles
  expect reports.map(report => report.events) == [Events { landed: true }, Events {}]
}

test "a dive down a slope is no landing" {
  slopes = List.filled_by(10, at => (4 + at, 5 + at, Tile.slope_down))
  var level = Level(20, 15, slopes + [(3, 5, Tile.solid)])
  level.add_hero(63, 56)
  level.world.set_velocity(hero, 2, 100)
  reports = level.play(90, hold_right)
  expect (reports[89].x, reports[89].y) == (243, 216)
  expect reports.all(report => report.footing is :tiles and report.events == Events {})
}

test "being set down by a sinking platform is no landing" {
  var level = Level(10, 10)
  level.add_slab([(30, 100, each(1, 7)), (30, 200, 100)])
  level.add_hero(40, 76)
  reports = level.play(7)
  expect reports[6].y == 136 and reports.all(report => report.events == Events {})
}

test "a sinking one-way platform catches a hero that it passes, if it ends under the feet" {
  (y, end, footing) = each((78, 80, Footing.platform(0)), (81, 87, Footing.air))
  var level = Level(30, 30)
  level.add_slab([(50, 100, 10), (50, 140, 10)], :one_way)
  level.add_hero(61, y)
  level.world.set_velocity(hero, 0, 6)
  report = level.tick()
  expect (report.x, report.y) == (61, end) and report.footing == footing
  expect report.events == Events { landed: footing is not :air }
}

type Exit = runs_off | is_pushed_off | is_scraped_off

// Returns a level whose hero is about to leave a ledge at y 80, which is `drop` above a wide floor.
fn random_ledge(edit rng: random.Rng, exit: Exit, drop: Int, gravity: Int) -> Level {
  is_of_tiles = exit is not :is_scraped_off and rng.below(2) == 0
  var level = Level(200, 20, if is_of_tiles { [(2, 5, Tile.one_way)] } else { [] })
  level.add_slab([(0, 80 + drop, 1)], PlatformKind.all[rng.below(2)], width: 3200)

  (x, speed) = (38 + rng.below(10), 1 + rng.below(40))
  if not is_of_tiles {
    end = if exit is :is_scraped_off { 32 - 60 * speed } else { 32 }
    level.add_slab([(32, 80, 60), (end, 80, 60)], PlatformKind.all[rng.below(2)], width: 16)
  }

  if exit is not :runs_off {
    end = if exit is :is_pushed_off { x - 1 + 60 * speed } else { x - 1 }
    level.add_slab([(x - 1, 0, 60), (end, 0, 60)], width: 1, height: 320)
  }

  level.add_hero(x, 56, Tuning { ..tuning, run_speed: speed, gravity, fall_speed: 1000 })
  level
}

test "a fall reports one landing when it ends, however few ticks it takes" (seed: u32) {
  var rng = random.new(seed)
  for _ in 0..30 {
    exit = Exit.all[rng.below(3)]
    (drop, gravity) = (1 + rng.below([3, 200][rng.below(2)]), 1 + rng.below([3, 300][rng.below(2)]))
    var level = random_ledge(edit rng, exit, drop, gravity)
    reports = level.play(50, Buttons { right: exit is :runs_off })
    arrival = reports.find_where(report => report.y == 56 + drop) else panic("it never came down")
    for at, report in reports {
      expect report.events == Events { landed: at == arrival and drop > 1 }
    }
  }
}
