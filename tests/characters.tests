// Adding, placing, shoving, reading and removing a character.

import /src/character { Buttons, Tuning }
import /src/rect { Rect }
import ./levels { Level, hero, hold_jump, hold_right, small_tuning }

test "a hero can't be put in a wall, and a refusal changes nothing" {
  var level = Level.drawn([".#"])
  level.add_small_hero(6, 6)
  before = copy level
  expect level.add_small_hero(each(7, -1), 6) fails :no_room
  expect level.world.place_character(hero, 7, 6) fails :no_room
  expect level == before
}

test "a removed character's id never names another" {
  var level = Level.drawn([".."])
  first = level.world.add_character(0, 6, 4, 4, small_tuning)
  second = level.world.add_character(1, 6, 4, 4, small_tuning)
  level.world.remove_character(first)
  third = level.world.add_character(2, 6, 4, 4, small_tuning)
  expect level.report(first) fails :unknown_character
  expect level.world.remove_character(first) fails :unknown_character
  expect level.report(second).x == 1 and level.report(third).x == 2
}

test "buttons stay down when a hero is placed" {
  var level = Level.drawn(["..."])
  level.add_small_hero(0, 6)
  level.world.set_buttons(hero, hold_right)
  level.world.place_character(hero, 10, 6)
  expect level.tick().x == 10 + small_tuning.run_speed
}

test "a sideways shove keeps the short hop, and any launch takes it away" {
  var level = Level.drawn(["."], 100)
  level.add_small_hero(50, 96, Tuning { ..small_tuning, released_jump_speed: 1 })
  level.world.set_buttons(hero, hold_jump)
  expect level.tick().velocity_y == -5

  level.world.set_buttons(hero, Buttons {})
  var shoved = copy level
  shoved.world.set_velocity_x(hero, 9)
  expect shoved.tick().velocity_y == -1

  (launch_y, velocity_y) = each((-5, -4), (-6, -5))
  level.world.set_velocity(hero, 9, launch_y)
  expect level.tick().velocity_y == velocity_y
}

test "a report has the hero's own velocity, and not its platform's" {
  var level = Level.drawn(["."], 100)
  level.add_shuttle(:solid, Rect.at(30, 50, 40, 1), 7, 0)
  level.add_small_hero(50, 46)
  level.world.set_buttons(hero, Buttons { left: true, jump: true })
  report = level.tick()
  expect (report.x, report.y) == (54, 41) and (report.velocity_x, report.velocity_y) == (-3, -5)
}
