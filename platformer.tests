import ./src/drawing { tiles_from }
import ./src/jump { JumpWindows }
import ./src/rect { max_number }

const tuning = Tuning {
  run_speed: 3,
  ground_acceleration: 3,
  air_acceleration: 1,
  gravity: 1,
  fall_speed: 5,
  jump_speed: 5,
  released_jump_speed: 5,
  windows: JumpWindows { grace_ticks: 3, buffer_ticks: 3 },
}

fn drawn(rows: [Str], tile_size: Length = 10) -> World {
  World.new(tiles_from(rows), rows[0].size, tile_size)
}

fn World.add_hero(edit self, x: Coordinate, y: Coordinate) -> Int {
  @add_character(x, y, 4, 4, tuning)
}

fn World.after_tick(edit self, id: Int) -> Report {
  @tick()
  @character(id)
}

test "no kind of floor lets a hero through at top speed" {
  (floor, feet) = each(("#", 20), ("-", 20), ("U", 26), ("D", 20), ("a", 28), ("d", 25))
  var world = drawn([".", ".", floor, "."])
  hero = world.add_hero(0, 0)
  world.set_velocity(hero, 0, max_number)
  report = world.after_tick(hero)
  expect report.y + 4 == feet and report.velocity_y == 0 and report.events.landed
}

test "a hero can't be put in a wall, and a refusal changes nothing" {
  var world = drawn([".#"])
  hero = world.add_hero(6, 6)
  before = copy world
  expect world.add_hero(each(7, -1), 6) fails :no_room
  expect world.place_character(hero, 7, 6) fails :no_room
  expect world == before
}

test "a removed character's id never names another" {
  var world = drawn([".."])
  (first, second) = (world.add_hero(0, 6), world.add_hero(1, 6))
  world.remove_character(first)
  third = world.add_hero(2, 6)
  expect world.character(first) fails :unknown_character
  expect world.remove_character(first) fails :unknown_character
  expect world.character(second).x == 1 and world.character(third).x == 2
}
