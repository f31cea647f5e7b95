// A hero that keeps pace with a platform, and so is in line with it all through a tick.

import /platformer { Report }
import /src/character { Buttons, Events, Footing, Tuning }
import /src/scene { PlatformKind }
import ./levels { Level, hero, tuning }

const landed = Events { landed: true }

// Adds the hero at (x, y), and returns its report from one tick after a launch.
fn throw(take level: Level, x: Int, y: Int, velocity_x: Int, velocity_y: Int) -> Report {
  level.add_hero(x, y)
  level.world.set_velocity(hero, velocity_x, velocity_y)
  level.play(1)[0]
}

fn with_ferry(kind: PlatformKind, end_x: Int, ticks: Int) -> Level {
  var level = Level(30, 30)
  level.add_slab([(50, 100, ticks), (end_x, 100, ticks)], kind)
  level
}

test "a hero that falls at a ferry's speed lands on it" {
  report = throw(with_ferry(each(PlatformKind.all), 370, 10), 61, 75, 34, 12)
  expect (report.x, report.y) == (93, 76) and (report.velocity_x, report.velocity_y) == (32, 0)
  expect report.footing == :platform(0) and report.events == landed
}

test "a hero lands on a ferry's back edge, and misses it from just behind" {
  (x, end, events) = each((42, (50, 76), landed), (40, (48, 81), Events {}))
  report = throw(with_ferry(:one_way, 130, 10), x, 75, 10, 6)
  expect (report.x, report.y) == end and report.events == events
}

test "a dive doesn't go through a fast solid ferry" {
  report = throw(with_ferry(:solid, 350, 3), 61, 75, 102, 100)
  expect (report.x, report.y) == (161, 76) and report.events == landed
}

test "a hero that rises under a fast ferry hits it, unless it's one-way" {
  (kind, y, velocity_y) = each((PlatformKind.solid, 108, 0), (PlatformKind.one_way, 10, -99))
  report = throw(with_ferry(kind, 350, 3), 61, 109, 102, -100)
  expect (report.x, report.y) == (161, y)
  expect (report.velocity_x, report.velocity_y) == (100, velocity_y)
  expect report.events == Events { hit_ceiling: kind is :solid }
}

test "a hero that rises beside a lift is stopped by its side" {
  var level = Level(30, 60)
  level.add_slab([(100, 700, 10), (100, 60, 10)], width: 8, height: 32)
  report = throw(level, 89, 704, 42, -65)
  expect (report.x, report.y) == (90, 640) and (report.velocity_x, report.velocity_y) == (0, -64)
  expect report.footing == Footing.air and report.events == Events {}
}

test "a hero that jumps on a ferry and is given its speed lands on it again" {
  var level = Level(300, 20)
  level.add_slab([(16, 100, 50), (3216, 100, 50)], :one_way)
  level.add_hero(27, 76, Tuning { ..tuning, air_acceleration: 0 })
  expect level.play(1, Buttons { jump: true })[0].events.jumped

  level.world.set_velocity_x(hero, 64)
  reports = level.play(17, Buttons { jump: true })
  expect reports[..16].all(report => report.events == Events {})
  expect (reports[16].x, reports[16].y) == (1179, 76) and reports[16].events == landed
}
