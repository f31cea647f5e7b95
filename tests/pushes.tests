// Platforms that push a hero out of their way.

import /src/character { Buttons, Events, Tuning }
import /src/platform { Waypoint }
import /src/rect { Rect, max_number }
import /src/scene { PlatformKind }
import /src/tile { Tile }
import ./levels { Level, hero, hold_right, small_tuning }

test "a platform that's touching any side of a hero pushes it" {
  var level = Level.drawn(["."], 1000)
  (x, y, dx, dy) = each((496, 500, 2, 0), (504, 500, -2, 0), (500, 496, 0, 2), (500, 504, 0, -2))
  level.add_shuttle(:solid, Rect.at(x, y, 4, 4), dx, dy)
  level.add_small_hero(500, 500, Tuning { ..small_tuning, gravity: 0 })
  report = level.tick()
  expect (report.x, report.y) == (500 + dx, 500 + dy) and not report.events.crushed
}

test "a thin platform can't pass through a hero, however fast it is" {
  var level = Level.drawn(["."], 1000)
  (kind, box, dx, dy, end) = each(
    (PlatformKind.solid, Rect.at(100, 490, 1, 20), 700, 0, (801, 501)),
    (PlatformKind.solid, Rect.at(900, 490, 1, 20), -700, 0, (196, 501)),
    (PlatformKind.solid, Rect.at(490, 100, 20, 1), 0, 700, (500, 802)),
    (PlatformKind.solid, Rect.at(490, 900, 20, 1), 0, -700, (500, 196)),
    (PlatformKind.one_way, Rect.at(490, 900, 20, 1), 0, -700, (500, 196)),
  )
  level.add_shuttle(kind, box, dx, dy)
  level.add_small_hero(500, 500)
  report = level.tick()
  expect (report.x, report.y) == end and report.events == Events { landed: dy < 0 }
}

test "a one-way platform passes through a hero from above and from the side" {
  var level = Level.drawn(["."], 20)
  level.add_shuttle(:one_way, Rect.at(8, 10, 8, 2), 0, 1)
  level.add_shuttle(:one_way, Rect.at(0, 17, 8, 2), 1, 0)
  level.add_small_hero(10, 16)
  before = level.report()
  for _ in 0..10 { expect level.tick() == before }
}

test "the largest platform on the longest path can't push a hero out of the largest map" {
  var level = Level.drawn(["."], max_number)
  (x, y) = (each(-max_number, 0, max_number), each(-max_number, 0, max_number))
  level.add_small_hero(5, 5)
  path = [Waypoint { x, y, ticks: 1 }, Waypoint { x: -x, y: -y, ticks: max_number }]
  _ = level.world.add_platform(each(PlatformKind.all), max_number, max_number, path)
  for _ in 0..3 {
    level.world.set_velocity(hero, x, y)
    report = level.tick()
    expect 0 <= report.x <= max_number - 4 and 0 <= report.y <= max_number - 4
  }
}

test "a stack of platforms pushes a hero over a hill" {
  var level = Level.drawn(["......", "......", "..UD.."])
  level.add_shuttle(:solid, Rect.at(0, 20, 10, 10), 4, 0)
  level.add_shuttle(:solid, Rect.at(0, 10, 10, 10), 4, 0)
  level.add_small_hero(10, 26)
  for _ in 0..10 {
    report = level.tick()
    expect report.x == level.world.platform(0).right
    expect report.footing is :tiles and report.events == Events {}
  }
}

test "a hero is pushed up a platform's step of one subpixel, and crushed against a higher one" {
  var level = Level.drawn(["..."])
  step = each(1, 2)
  level.add_small_hero(10, 6)
  level.add_shuttle(:solid, Rect.at(8, 0, 2, 10), 3, 0)
  level.add_shuttle(:solid, Rect.at(15, 10 - step, 10, step), 0, 0)
  report = level.tick()
  expect (report.x, report.y, report.events.crushed)
    == if step == 1 { (13, 5, false) } else { (11, 6, true) }
}

test "a hero is pushed right over a low platform in one tick, either way" {
  var level = Level.drawn([".", "#"], 100)
  sign = each(1, -1)
  level.add_small_hero(48, 96)
  level.add_shuttle(:solid, Rect.at(48 - 4 * sign, 90, 4, 10), 20 * sign, 0)
  level.add_shuttle(:solid, Rect.at(48 + 8 * sign, 99, 4, 1), 0, 0)
  report = level.tick()
  expect (report.x, report.y) == (48 + 20 * sign, 96) and report.events == Events {}
}

// A pusher is about to take the hero off a bridge and down a hill.
fn hillside(has_roof: Bool) -> Level {
  slopes = List.filled_by(10, at => (4 + at, 5 + at, Tile.slope_down))
  roof = List.filled_by(if has_roof { 10 } else { 0 }, at => (4 + at, 1 + at, Tile.solid))
  var level = Level(20, 15, slopes + roof)
  level.add_slab([(32, 80, 1)])
  level.add_slab([(55, 0, 30), (295, 0, 30)], width: 8, height: 240)
  level.add_hero(63, 56)
  level
}

test "a hero that's pushed off a bridge stays on the hill, even in a tunnel" {
  var level = hillside(has_roof: each(false, true))
  reports = level.play(22)
  expect (reports[0].x, reports[0].y) == (71, 63) and (reports[21].x, reports[21].y) == (239, 216)
  expect reports.all(report => report.footing is :tiles and report.events == Events {})
}

test "a hero that's pushed off a bridge can jump from the hill" {
  var level = hillside(has_roof: false)
  _ = level.play(5, hold_right)
  report = level.play(1, Buttons { right: true, jump: true })[0]
  expect (report.x, report.y) == (113, 95) and report.events == Events { jumped: true }
}
