// Platforms that push a hero where it can't go, or are inside it when a tick begins.

import /src/character { Events, Tuning }
import /src/rect { Rect }
import /src/scene { PlatformKind }
import /src/tile { Tile }
import ./levels { Level, hero, small_tuning }

const crushed = Events { crushed: true }
const nothing = Events {}

test "a press crushes just when the gap is too small, against tiles or a platform" {
  floor = each("#", "-", ".")
  var level = Level.drawn([".", ".", floor, "."])
  level.add_shuttle(:solid, Rect.at(0, 4, 10, 10), 0, 1, ticks: 4)
  if floor == "." {
    level.add_shuttle(each(PlatformKind.all), Rect.at(0, 20, 10, 1), 0, 0)
  }

  level.add_small_hero(3, 16)
  for _ in 0..8 {
    was_inside = level.world.platform(0).bottom > 16
    report = level.tick()
    expect report.y == 16
      and report.events.crushed == (was_inside or level.world.platform(0).bottom > 16)
  }
}

test "a lift crushes its rider against a ceiling" {
  var level = Level.drawn(["#", ".", "."])
  level.add_shuttle(each(PlatformKind.all), Rect.at(0, 16, 10, 2), 0, -2)
  level.add_small_hero(3, 12)
  expect not level.tick().events.crushed
  expect level.tick().events.crushed
}

test "a platform that passes right through a cornered hero in one tick crushes it" {
  var level = Level.drawn(["..#......."])
  level.add_shuttle(:solid, Rect.at(0, 0, 1, 10), 90, 0)
  level.add_small_hero(5, 6)
  report = level.tick()
  expect report.x == 16 and report.events.crushed
}

test "a hero between two platforms is pushed as far as the second one goes" {
  var level = Level.drawn(["."], 100)
  (dx, dy) = each((1, 0), (-1, 0), (0, 1), (0, -1))
  level.add_small_hero(50, 50, Tuning { ..small_tuning, gravity: 0 })
  level.add_shuttle(:solid, Rect.at(50 - 4 * dx, 50 - 4 * dy, 4, 4), 6 * dx, 6 * dy)
  level.add_shuttle(:solid, Rect.at(50 + 5 * dx, 50 + 5 * dy, 4, 4), 3 * dx, 3 * dy)
  report = level.tick()
  expect (report.x, report.y) == (50 + 4 * dx, 50 + 4 * dy) and report.events.crushed
}

test "a platform that follows a rider uphill crushes it against a wall" {
  var level = Level.drawn(["...#...", "...#...", "..U#...", "#######"])
  level.add_shuttle(:solid, Rect.at(10, 30, 4, 1), each(22, 40), 0)
  level.add_shuttle(:solid, Rect.at(8, 18, 2, 1), each(19, 22), -9)
  level.add_small_hero(10, 26)
  report = level.tick()
  expect (report.x, report.y) == (26, 16) and report.events.crushed
}

test "a low platform that pushes a hero uphill and then passes under it doesn't crush it" {
  var level = Level.drawn(["...#", "..U#"])
  level.add_small_hero(10, 16)
  level.add_shuttle(:solid, Rect.at(8, 19, 2, 1), 20, 0)
  report = level.tick()
  expect (report.x, report.y) == (26, 6) and report.events == Events {}
}

test "platforms move first, so one crushes a hero whose own fall would have cleared it" {
  var level = Level(10, 10, List.filled_by(10, row => (5, row, Tile.solid)))
  level.add_slab([(37, 50, 20), (77, 50, 20)])
  level.add_hero(70, 57)
  level.world.set_velocity(hero, 0, 6)
  reports = level.play(2)
  expect reports.map(report => (report.x, report.y, report.events))
    == [(70, 63, crushed), (70, 69, nothing)]
  expect reports.all(report => report.footing is :air)
}

test "a crush is reported up to the tick in which the platform leaves the hero" {
  var level = Level.drawn(["."])
  level.add_shuttle(:solid, Rect.at(0, 5, 10, 1), 0, 2)
  level.add_small_hero(3, 6)
  for is_crushed in [true, true, true, false] { expect level.tick().events.crushed == is_crushed }
}

test "a block that appears on a hero's head crushes it, and leaves in one tick" {
  var level = Level(10, 10, [(2, 5, Tile.solid)])
  level.add_hero(35, 56)
  level.add_slab([(24, 49, 3), (24, 145, 3)])
  reports = level.play(3)
  expect reports.map(report => report.events) == [crushed, nothing, nothing]
  expect reports.all(report => (report.x, report.y) == (35, 56))
}

test "a slow block crushes a hero up to the tick in which it leaves" {
  var level = Level(10, 10, [(2, 5, Tile.solid)])
  level.add_hero(35, 56)
  level.add_slab([(24, 48, 12), (24, 144, 12)])
  expect level.play(5).map(report => report.events) == [crushed, crushed, crushed, crushed, nothing]
}

test "a bullet that appears in a hero crushes it, unless it's one-way" {
  (kind, events) = each((PlatformKind.solid, crushed), (PlatformKind.one_way, nothing))
  var level = Level(20, 10)
  level.add_hero(35, 136)
  level.add_slab([(32, 144, 10), (192, 144, 10)], kind, width: 4, height: 4)
  report = level.play(1)[0]
  expect (report.x, report.y) == (35, 136) and report.events == events
}

test "a wall or a slope doesn't lift a crushed hero onto the platform that it's in" {
  (row, depth, end) = each((".#", 1, (996, 996)), (".a", 300, (1396, 796)))
  var level = Level.drawn([row], 1000)
  level.add_small_hero(996, 996)
  level.add_shuttle(:solid, Rect.at(0, 1000 - depth, 2000, depth), 0, 0)
  level.world.set_velocity(hero, 400 + small_tuning.ground_acceleration, 0)
  report = level.tick()
  expect (report.x, report.y) == end and report.footing is :tiles and report.events.crushed
}
