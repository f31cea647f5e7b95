import ./src/drawing { tiles_from }
import ./src/jump { JumpWindows }
import ./src/rect { max_number }

const tuning = Tuning {
  run_speed: 3,
  ground_acceleration: 3,
  air_acceleration: 1,
  gravity: 1,
  fall_speed: 5,
  jump_speed: 5,
  released_jump_speed: 5,
  windows: JumpWindows { grace_ticks: 3, buffer_ticks: 3 },
}

fn drawn(rows: [Str], tile_size: Length = 10) -> World {
  World.new(tiles_from(rows), rows[0].size, tile_size)
}

fn World.add_hero(edit self, x: Coordinate, y: Coordinate) -> Int {
  @add_character(x, y, 4, 4, tuning)
}

fn World.after_tick(edit self, id: Int) -> Report {
  @tick()
  @character(id)
}

test "no kind of floor lets a hero through at top speed" {
  (floor, feet) = each(("#", 20), ("-", 20), ("U", 26), ("D", 20), ("a", 28), ("d", 25))
  var world = drawn([".", ".", floor, "."])
  hero = world.add_hero(0, 0)
  world.set_velocity(hero, 0, max_number)
  report = world.after_tick(hero)
  expect report.y + 4 == feet and report.velocity_y == 0 and report.events.landed
}

test "a hero can't be put in a wall, and a refusal changes nothing" {
  var world = drawn([".#"])
  hero = world.add_hero(6, 6)
  before = copy world
  expect world.add_hero(each(7, -1), 6) fails :no_room
  expect world.place_character(hero, 7, 6) fails :no_room
  expect world == before
}

test "a removed character's id never names another" {
  var world = drawn([".."])
  (first, second) = (world.add_hero(0, 6), world.add_hero(1, 6))
  world.remove_character(first)
  third = world.add_hero(2, 6)
  expect world.character(first) fails :unknown_character
  expect world.remove_character(first) fails :unknown_character
  expect world.character(second).x == 1 and world.character(third).x == 2
}

// Adds a platform that moves by (dx, dy) for `ticks` ticks, and then comes back.
fn World.add_shuttle(
  edit self,
  kind: PlatformKind,
  box: Rect,
  dx: Int,
  dy: Int,
  ticks: Length = 10,
) {
  _ = @add_platform(kind, box.right - box.left, box.bottom - box.top, [
    Waypoint { x: box.left, y: box.top, ticks },
    Waypoint { x: box.left + dx * ticks, y: box.top + dy * ticks, ticks },
  ])
}

test "an idle rider keeps its place on a platform, in any direction and at any speed" {
  var world = drawn(["."], 100_000)
  box = Rect.at(50_000, 50_000, 8, 1)
  world.add_shuttle(each(PlatformKind.all), box, each(-999, -1, 0, 7), each(-999, -1, 0, 1, 999))
  hero = world.add_hero(50_007, 49_996)
  for _ in 0..25 {
    report = world.after_tick(hero)
    expect report.x == world.platform(0).left + 7 and report.y == world.platform(0).top - 4
    expect report.footing == :platform(0) and report.events == Events {}
  }
}

test "a passing platform takes nobody off a ledge or another platform" {
  var world = drawn(["....", ".#.."])
  world.add_shuttle(:solid, Rect.at(0, 10, 10, 2), 3, 0)
  world.add_shuttle(:solid, Rect.at(25, 10, 10, 2), 0, 0)
  (on_ledge, on_platform) = (world.add_hero(12, 6), world.add_hero(26, 6))
  for _ in 0..15 { world.tick() }
  expect world.character(on_ledge).x == 12 and world.character(on_platform).x == 26
}

test "a wall scrapes a rider off, and a floor catches one" {
  var world = drawn([".#..", "....", "...-", "...."])
  world.add_shuttle(:solid, Rect.at(0, 10, 10, 2), 2, 0)
  world.add_shuttle(:solid, Rect.at(32, 10, 8, 2), 0, 2)
  (scraped, caught) = (world.add_hero(4, 6), world.add_hero(34, 6))
  for _ in 0..10 { expect not world.after_tick(scraped).events.landed }
  expect world.character(scraped).x == 6 and world.character(scraped).footing is :air
  expect world.character(caught).y == 16 and world.character(caught).footing is :tiles
}
