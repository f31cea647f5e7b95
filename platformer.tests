import ./src/drawing { tiles_from }
import ./src/jump { JumpWindows }
import ./src/rect { max_number }

const tuning = Tuning {
  run_speed: 3,
  ground_acceleration: 3,
  air_acceleration: 1,
  gravity: 1,
  fall_speed: 5,
  jump_speed: 5,
  released_jump_speed: 5,
  windows: JumpWindows { grace_ticks: 3, buffer_ticks: 3 },
}

fn drawn(rows: [Str], tile_size: Length = 10) -> World {
  World.new(tiles_from(rows), rows[0].size, tile_size)
}

fn World.add_hero(edit self, x: Coordinate, y: Coordinate) -> Int {
  @add_character(x, y, 4, 4, tuning)
}

fn World.after_tick(edit self, id: Int) -> Report {
  @tick()
  @character(id)
}

test "no kind of floor lets a hero through at top speed" {
  (floor, feet) = each(("#", 20), ("-", 20), ("U", 26), ("D", 20), ("a", 28), ("d", 25))
  var world = drawn([".", ".", floor, "."])
  hero = world.add_hero(0, 0)
  world.set_velocity(hero, 0, max_number)
  report = world.after_tick(hero)
  expect report.y + 4 == feet and report.velocity_y == 0 and report.events.landed
}

test "a hero can't be put in a wall, and a refusal changes nothing" {
  var world = drawn([".#"])
  hero = world.add_hero(6, 6)
  before = copy world
  expect world.add_hero(each(7, -1), 6) fails :no_room
  expect world.place_character(hero, 7, 6) fails :no_room
  expect world == before
}

test "a removed character's id never names another" {
  var world = drawn([".."])
  (first, second) = (world.add_hero(0, 6), world.add_hero(1, 6))
  world.remove_character(first)
  third = world.add_hero(2, 6)
  expect world.character(first) fails :unknown_character
  expect world.remove_character(first) fails :unknown_character
  expect world.character(second).x == 1 and world.character(third).x == 2
}

// Adds a platform that moves by (dx, dy) for `ticks` ticks, and then comes back.
fn World.add_shuttle(
  edit self,
  kind: PlatformKind,
  box: Rect,
  dx: Int,
  dy: Int,
  ticks: Length = 10,
) {
  _ = @add_platform(kind, box.right - box.left, box.bottom - box.top, [
    Waypoint { x: box.left, y: box.top, ticks },
    Waypoint { x: box.left + dx * ticks, y: box.top + dy * ticks, ticks },
  ])
}

test "a hero that's rising past a one-way floor doesn't stand or land on it" {
  is_tile = each(true, false)
  var world = drawn([".", if is_tile { "-" } else { "." }, "."])
  if not is_tile { world.add_shuttle(:one_way, Rect.at(0, 10, 10, 1), 0, 0) }
  hero = world.add_hero(3, 9)
  world.set_velocity(hero, 0, -4)
  report = world.after_tick(hero)
  expect report.y + 4 == 10 and report.velocity_y == -3
  expect report.footing is :air and report.events == Events {}
}

test "on landing, a platform wins over tiles, and an older platform over a newer" {
  var world = drawn([".", each("#", "-")])
  for x in [9, 5, 0] { world.add_shuttle(:one_way, Rect.at(x, 10, 4, 1), 0, 0) }
  report = world.after_tick(world.add_hero(2, 5))
  expect report.footing == :platform(1) and report.events.landed
}

test "a sideways shove keeps the short hop, and any launch takes it away" {
  var world = drawn(["."], 100)
  hero = world.add_character(50, 96, 4, 4, Tuning { ..tuning, released_jump_speed: 1 })
  world.set_buttons(hero, Buttons { jump: true })
  expect world.after_tick(hero).velocity_y == -5

  world.set_buttons(hero, Buttons {})
  var shoved = copy world
  shoved.set_velocity_x(hero, 9)
  expect shoved.after_tick(hero).velocity_y == -1

  (launch_y, velocity_y) = each((-5, -4), (-6, -5))
  world.set_velocity(hero, 9, launch_y)
  expect world.after_tick(hero).velocity_y == velocity_y
}

test "a report has the hero's own velocity, and not its platform's" {
  var world = drawn(["."], 100)
  world.add_shuttle(:solid, Rect.at(30, 50, 40, 1), 7, 0)
  hero = world.add_hero(50, 46)
  world.set_buttons(hero, Buttons { left: true, jump: true })
  report = world.after_tick(hero)
  expect (report.x, report.y) == (54, 41) and (report.velocity_x, report.velocity_y) == (-3, -5)
}

test "a hero that's pushed downhill lands on a platform that keeps pace under it" {
  var world = drawn(["....", "....", "#D..", "##D."])
  hero = world.add_hero(10, 16)
  world.add_shuttle(:solid, Rect.at(6, 10, 4, 10), 12, 0)
  world.add_shuttle(each(PlatformKind.all), Rect.at(11, 21, 3, 1), 12, 0)
  report = world.after_tick(hero)
  expect (report.x, report.y + 4) == (22, 21) and report.footing == :platform(1)
  expect report.events == Events {}
}

test "a rider that's carried uphill doesn't pass a roof that keeps pace over it" {
  var world = drawn(["....", "....", "..U#", ".U##", "####"])
  world.add_shuttle(:solid, Rect.at(6, 40, 4, 1), 16, 0)
  world.add_shuttle(:solid, Rect.at(6, 34, 4, 1), 16, 0)
  report = world.after_tick(world.add_hero(6, 36))
  expect (report.x, report.y) == (7, 35) and report.footing is :tiles
  expect report.events == Events {}
}

test "a roof that outruns a hero doesn't keep it from being pushed uphill" {
  var world = drawn(["....", "....", ".U##"])
  hero = world.add_hero(6, 26)
  world.add_shuttle(:solid, Rect.at(2, 10, 4, 20), 8, 0)
  world.add_shuttle(:solid, Rect.at(6, 24, 4, 1), 30, 0)
  report = world.after_tick(hero)
  expect (report.x, report.y) == (14, 18) and report.events == Events {}
}

test "buttons stay down when a hero is placed" {
  var world = drawn(["..."])
  hero = world.add_hero(0, 6)
  world.set_buttons(hero, Buttons { right: true })
  world.place_character(hero, 10, 6)
  expect world.after_tick(hero).x == 10 + tuning.run_speed
}

test "grazing a ledge, or running straight off a lift that has just come up, is a landing" {
  var world = drawn(["....", "-...", "...."], 40)
  world.add_shuttle(:one_way, Rect.at(100, 20, 4, 1), 0, -10)
  (x, y, velocity_x, velocity_y) = each((29, 26, 21, 20), (100, 10, 9, 0))
  hero = world.add_hero(x, y)
  world.set_velocity(hero, velocity_x, velocity_y)
  report = world.after_tick(hero)
  expect report.footing is :air and report.events == Events { landed: true }
  world.set_buttons(hero, Buttons { jump: true })
  expect world.after_tick(hero).events.jumped
}

test "a hero that's thrown a long way lands on the floor that lies on its line" {
  var tiles = List.filled(60 * 90, Tile.empty)
  tiles[40 * 60 + 24] = each(Tile.solid, Tile.one_way)
  var world = World.new(tiles, 60, 16)
  hero = world.add_character(0, 0, 8, 8, Tuning { ..tuning, air_acceleration: 0 })
  world.set_velocity(hero, 800, 1300)
  report = world.after_tick(hero)
  expect report.y + 8 == 40 * 16 and report.events.landed
}

test "a small hero lands on a platform on its line, however large the tiles are" {
  var world = drawn(["."], each(200, 1000, max_number))
  world.add_shuttle(each(PlatformKind.all), Rect.at(40, 50, 20, 2), 0, 0)
  hero = world.add_character(0, 0, 4, 4, Tuning { ..tuning, air_acceleration: 0 })
  world.set_velocity(hero, 100, 100)
  report = world.after_tick(hero)
  expect report.y + 4 == 50 and report.events.landed
}

test "a speck crosses the largest map at once, past the corners of platforms or inside one" {
  var world = drawn(["."], max_number)
  hero = world.add_character(0, 0, 1, 1, Tuning { ..tuning, air_acceleration: 0 })
  for at in 1..100 {
    world.add_shuttle(:solid, Rect.at(at * 10_000_000 + 3, 0, 9, at * 10_000_000), 0, 0)
  }

  world.add_shuttle(each(PlatformKind.all), Rect.at(0, 0, max_number, max_number), 0, 0)
  world.set_velocity(hero, max_number, max_number)
  report = world.after_tick(hero)
  expect (report.x, report.y) == (max_number - 1, max_number - 1)
}
