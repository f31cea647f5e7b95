// A hero that's pushed off a bridge and down a hill.

import /src/character { Buttons, Events, Footing }
import /src/tile { Tile }
import ./levels { Level }

fn hillside(has_roof: Bool) -> Level {
  slopes = List.filled_by(10, at => (4 + at, 5 + at, Tile.slope_down))
  roof = List.filled_by(if has_roof { 10 } else { 0 }, at => (4 + at, 1 + at, Tile.solid))
  var level = Level(20, 15, slopes + roof)
  level.add_slab([(32, 80, 1)])
  level.add_slab([(55, 0, 30), (295, 0, 30)], width: 8, height: 240)
  level.add_hero(63, 56)
  level
}

test "a hero that's pushed off a bridge stays on the hill, even in a tunnel" {
  var level = hillside(has_roof: each(false, true))
  reports = level.play(22)
  expect (reports[0].x, reports[0].y) == (71, 63) and (reports[21].x, reports[21].y) == (239, 216)
  expect reports.all(report => report.footing is :tiles and report.events == Events {})
}

test "a hero that's pushed off a bridge can jump from the hill" {
  var level = hillside(has_roof: false)
  _ = level.play(5, Buttons { right: true })
  report = level.play(1, Buttons { right: true, jump: true })[0]
  expect (report.x, report.y) == (113, 95) and report.events == Events { jumped: true }
}

test "a rider that's carried out over a slope stays on its platform, up to a wall" {
  (wall, x, y) = each((Tile.empty, 103, 56), (Tile.solid, 70, 57))
  var level = Level(20, 15, [(4, 5, Tile.slope_down), (5, 6, Tile.slope_down), (5, 3, wall)])
  level.add_slab([(48, 80, 5), (248, 80, 5)], width: 16)
  level.add_hero(63, 56)
  report = level.play(1)[0]
  expect (report.x, report.y) == (x, y) and report.events == Events {}
  expect report.footing == if wall is :empty { Footing.platform(0) } else { Footing.air }
}
