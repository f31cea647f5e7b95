// A hero that stands on a platform. seams.tests has platforms that are built of pieces.

import /src/character { Events, Footing }
import /src/rect { Rect }
import /src/scene { PlatformKind }
import /src/tile { Tile }
import ./levels { Level, hero, small_tuning }

test "an idle rider keeps its place on a platform, in any direction and at any speed" {
  var level = Level.drawn(["."], 100_000)
  box = Rect.at(50_000, 50_000, 8, 1)
  level.add_shuttle(each(PlatformKind.all), box, each(-999, -1, 0, 7), each(-999, -1, 0, 1, 999))
  level.add_small_hero(50_007, 49_996)
  for _ in 0..25 {
    report = level.tick()
    expect report.x == level.world.platform(0).left + 7
      and report.y == level.world.platform(0).top - 4
    expect report.footing == :platform(0) and report.events == Events {}
  }
}

test "a hero rides a platform that was added under its feet" {
  var level = Level.drawn(["."], 1000)
  level.add_small_hero(500, 496)
  level.add_shuttle(each(PlatformKind.all), Rect.at(500, 500, 4, 1), 7, each(-3, 0, 3))
  for tick in 0..10 {
    report = level.tick()
    expect report.x == level.world.platform(0).left and report.y + 4 == level.world.platform(0).top
    expect report.footing == :platform(0) and report.events == Events { landed: tick == 0 }
  }
}

test "a tight cage of platforms carries a hero unharmed" {
  var level = Level.drawn(["."], 1000)
  (dx, dy) = (each(-9, 0, 9), each(-9, 0, 9))
  for (x, y) in [(500, 496), (496, 500), (504, 500), (500, 504)] {
    level.add_shuttle(:solid, Rect.at(x, y, 4, 4), dx, dy)
  }

  level.add_small_hero(500, 500)
  for tick in 1..=10 {
    report = level.tick()
    expect (report.x, report.y) == (500 + tick * dx, 500 + tick * dy) and report.events == Events {}
  }
}

test "a passing platform takes nobody off a ledge or another platform" {
  var level = Level.drawn(["....", ".#.."])
  level.add_shuttle(:solid, Rect.at(0, 10, 10, 2), 3, 0)
  level.add_shuttle(:solid, Rect.at(25, 10, 10, 2), 0, 0)
  (on_ledge, on_platform) = (0, 1)
  for x in [12, 26] { level.add_small_hero(x, 6) }
  for _ in 0..15 { level.world.tick() }
  expect level.report(on_ledge).x == 12 and level.report(on_platform).x == 26
}

test "a rider that's carried out over a slope stays on its platform, up to a wall" {
  (wall, x, y) = each((Tile.empty, 103, 56), (Tile.solid, 70, 57))
  var level = Level(20, 15, [(4, 5, Tile.slope_down), (5, 6, Tile.slope_down), (5, 3, wall)])
  level.add_slab([(48, 80, 5), (248, 80, 5)], width: 16)
  level.add_hero(63, 56)
  report = level.play(1)[0]
  expect (report.x, report.y) == (x, y) and report.events == Events {}
  expect report.footing == if wall is :empty { Footing.platform(0) } else { Footing.air }
}

test "a wall scrapes a rider off, and a floor catches one" {
  var level = Level.drawn([".#..", "....", "...-", "...."])
  level.add_shuttle(:solid, Rect.at(0, 10, 10, 2), 2, 0)
  level.add_shuttle(:solid, Rect.at(32, 10, 8, 2), 0, 2)
  (scraped, caught) = (hero, 1)
  for x in [4, 34] { level.add_small_hero(x, 6) }
  for _ in 0..10 { expect not level.tick().events.landed }
  expect level.report(scraped).x == 6 and level.report(scraped).footing is :air
  expect level.report(caught).y == 16 and level.report(caught).footing is :tiles
}

test "a rider that's scraped off doesn't follow its lift up or down" {
  var level = Level.drawn([".#.", ".#.", "...", "..."])
  level.add_shuttle(each(PlatformKind.all), Rect.at(4, 12, 6, 1), 20, each(-5, 5))
  level.add_small_hero(6, 8)
  report = level.tick()
  expect (report.x, report.y) == (6, 8 + small_tuning.gravity)
  expect report.footing is :air and report.events == Events {}
}
