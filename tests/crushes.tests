// Solid platforms that are inside a hero when a tick begins.

import /src/character { Events }
import /src/scene { PlatformKind }
import /src/tile { Tile }
import ./levels { Level }

const crushed = Events { crushed: true }
const nothing = Events {}

test "a block that appears on a hero's head crushes it, and leaves in one tick" {
  var level = Level(10, 10, [(2, 5, Tile.solid)])
  level.add_hero(35, 56)
  level.add_slab([(24, 49, 3), (24, 145, 3)])
  reports = level.play(3)
  expect reports.map(report => report.events) == [crushed, nothing, nothing]
  expect reports.all(report => (report.x, report.y) == (35, 56))
}

test "a slow block crushes a hero up to the tick in which it leaves" {
  var level = Level(10, 10, [(2, 5, Tile.solid)])
  level.add_hero(35, 56)
  level.add_slab([(24, 48, 12), (24, 144, 12)])
  expect level.play(5).map(report => report.events) == [crushed, crushed, crushed, crushed, nothing]
}

test "a bullet that appears in a hero crushes it, unless it's one-way" {
  (kind, events) = each((PlatformKind.solid, crushed), (PlatformKind.one_way, nothing))
  var level = Level(20, 10)
  level.add_hero(35, 136)
  level.add_slab([(32, 144, 10), (192, 144, 10)], kind, width: 4, height: 4)
  report = level.play(1)[0]
  expect (report.x, report.y) == (35, 136) and report.events == events
}
