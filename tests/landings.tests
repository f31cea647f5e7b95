// Falls that begin on a floor, and what isn't a fall.

import /src/character { Buttons, Events }
import /src/tile { Tile }
import ./levels { Level, hero }

const hold_right = Buttons { right: true }

test "a dive from a ledge that takes one tick is a landing" {
  var level = Level(10, 10, [(2, 5, Tile.solid)])
  level.add_hero(47, 56)
  level.world.set_velocity(hero, 2, 100)
  reports = level.play(2, hold_right)
  expect (reports[0].x, reports[0].y) == (49, 136) and reports[0].footing is :tiles
  expect reports.map(report => report.events) == [Events { landed: true }, Events {}]
}

test "a dive down a slope is no landing" {
  slopes = List.filled_by(10, at => (4 + at, 5 + at, Tile.slope_down))
  var level = Level(20, 15, slopes + [(3, 5, Tile.solid)])
  level.add_hero(63, 56)
  level.world.set_velocity(hero, 2, 100)
  reports = level.play(90, hold_right)
  expect (reports[89].x, reports[89].y) == (243, 216)
  expect reports.all(report => report.footing is :tiles and report.events == Events {})
}

test "being set down by a sinking platform is no landing" {
  var level = Level(10, 10)
  level.add_slab([(30, 100, each(1, 7)), (30, 200, 100)])
  level.add_hero(40, 76)
  reports = level.play(7)
  expect reports[6].y == 136 and reports.all(report => report.events == Events {})
}
