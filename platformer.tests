import ./src/drawing { tiles_from }
import ./src/jump { JumpWindows }
import ./src/rect { max_number }

const tuning = Tuning {
  run_speed: 3,
  ground_acceleration: 3,
  air_acceleration: 1,
  gravity: 1,
  fall_speed: 5,
  jump_speed: 5,
  released_jump_speed: 5,
  windows: JumpWindows { grace_ticks: 3, buffer_ticks: 3 },
}

fn drawn(rows: [Str], tile_size: Length = 10) -> World {
  World.new(tiles_from(rows), rows[0].size, tile_size)
}

fn World.add_hero(edit self, x: Coordinate, y: Coordinate) -> Int {
  @add_character(x, y, 4, 4, tuning)
}

fn World.after_tick(edit self, id: Int) -> Report {
  @tick()
  @character(id)
}

test "no kind of floor lets a hero through at top speed" {
  (floor, feet) = each(("#", 20), ("-", 20), ("U", 26), ("D", 20), ("a", 28), ("d", 25))
  var world = drawn([".", ".", floor, "."])
  hero = world.add_hero(0, 0)
  world.set_velocity(hero, 0, max_number)
  report = world.after_tick(hero)
  expect report.y + 4 == feet and report.velocity_y == 0 and report.events.landed
}

test "a hero can't be put in a wall, and a refusal changes nothing" {
  var world = drawn([".#"])
  hero = world.add_hero(6, 6)
  before = copy world
  expect world.add_hero(each(7, -1), 6) fails :no_room
  expect world.place_character(hero, 7, 6) fails :no_room
  expect world == before
}

test "a removed character's id never names another" {
  var world = drawn([".."])
  (first, second) = (world.add_hero(0, 6), world.add_hero(1, 6))
  world.remove_character(first)
  third = world.add_hero(2, 6)
  expect world.character(first) fails :unknown_character
  expect world.remove_character(first) fails :unknown_character
  expect world.character(second).x == 1 and world.character(third).x == 2
}

// Adds a platform that moves by (dx, dy) for `ticks` ticks, and then comes back.
fn World.add_shuttle(
  edit self,
  kind: PlatformKind,
  box: Rect,
  dx: Int,
  dy: Int,
  ticks: Length = 10,
) {
  _ = @add_platform(kind, box.right - box.left, box.bottom - box.top, [
    Waypoint { x: box.left, y: box.top, ticks },
    Waypoint { x: box.left + dx * ticks, y: box.top + dy * ticks, ticks },
  ])
}

test "an idle rider keeps its place on a platform, in any direction and at any speed" {
  var world = drawn(["."], 100_000)
  box = Rect.at(50_000, 50_000, 8, 1)
  world.add_shuttle(each(PlatformKind.all), box, each(-999, -1, 0, 7), each(-999, -1, 0, 1, 999))
  hero = world.add_hero(50_007, 49_996)
  for _ in 0..25 {
    report = world.after_tick(hero)
    expect report.x == world.platform(0).left + 7 and report.y == world.platform(0).top - 4
    expect report.footing == :platform(0) and report.events == Events {}
  }
}

test "a passing platform takes nobody off a ledge or another platform" {
  var world = drawn(["....", ".#.."])
  world.add_shuttle(:solid, Rect.at(0, 10, 10, 2), 3, 0)
  world.add_shuttle(:solid, Rect.at(25, 10, 10, 2), 0, 0)
  (on_ledge, on_platform) = (world.add_hero(12, 6), world.add_hero(26, 6))
  for _ in 0..15 { world.tick() }
  expect world.character(on_ledge).x == 12 and world.character(on_platform).x == 26
}

test "a wall scrapes a rider off, and a floor catches one" {
  var world = drawn([".#..", "....", "...-", "...."])
  world.add_shuttle(:solid, Rect.at(0, 10, 10, 2), 2, 0)
  world.add_shuttle(:solid, Rect.at(32, 10, 8, 2), 0, 2)
  (scraped, caught) = (world.add_hero(4, 6), world.add_hero(34, 6))
  for _ in 0..10 { expect not world.after_tick(scraped).events.landed }
  expect world.character(scraped).x == 6 and world.character(scraped).footing is :air
  expect world.character(caught).y == 16 and world.character(caught).footing is :tiles
}

test "a thin platform can't pass through a hero, however fast it is" {
  var world = drawn(["."], 1000)
  (kind, box, dx, dy, end) = each(
    (PlatformKind.solid, Rect.at(100, 490, 1, 20), 700, 0, (801, 501)),
    (PlatformKind.solid, Rect.at(900, 490, 1, 20), -700, 0, (196, 501)),
    (PlatformKind.solid, Rect.at(490, 100, 20, 1), 0, 700, (500, 802)),
    (PlatformKind.solid, Rect.at(490, 900, 20, 1), 0, -700, (500, 196)),
    (PlatformKind.one_way, Rect.at(490, 900, 20, 1), 0, -700, (500, 196)),
  )
  world.add_shuttle(kind, box, dx, dy)
  report = world.after_tick(world.add_hero(500, 500))
  expect (report.x, report.y) == end and report.events == Events { landed: dy < 0 }
}

test "a one-way platform passes through a hero from above and from the side" {
  var world = drawn(["."], 20)
  world.add_shuttle(:one_way, Rect.at(8, 10, 8, 2), 0, 1)
  world.add_shuttle(:one_way, Rect.at(0, 17, 8, 2), 1, 0)
  hero = world.add_hero(10, 16)
  before = world.character(hero)
  for _ in 0..10 { expect world.after_tick(hero) == before }
}

test "a press crushes just when the gap is too small, against tiles or a platform" {
  floor = each("#", "-", ".")
  var world = drawn([".", ".", floor, "."])
  world.add_shuttle(:solid, Rect.at(0, 4, 10, 10), 0, 1, ticks: 4)
  if floor == "." {
    world.add_shuttle(each(PlatformKind.all), Rect.at(0, 20, 10, 1), 0, 0)
  }

  hero = world.add_hero(3, 16)
  for _ in 0..8 {
    was_inside = world.platform(0).bottom > 16
    report = world.after_tick(hero)
    expect report.y == 16 and report.events.crushed == (was_inside or world.platform(0).bottom > 16)
  }
}

test "a platform that passes right through a cornered hero in one tick crushes it" {
  var world = drawn(["..#......."])
  world.add_shuttle(:solid, Rect.at(0, 0, 1, 10), 90, 0)
  report = world.after_tick(world.add_hero(5, 6))
  expect report.x == 16 and report.events.crushed
}

test "a lift crushes its rider against a ceiling" {
  var world = drawn(["#", ".", "."])
  world.add_shuttle(each(PlatformKind.all), Rect.at(0, 16, 10, 2), 0, -2)
  hero = world.add_hero(3, 12)
  expect not world.after_tick(hero).events.crushed
  expect world.after_tick(hero).events.crushed
}

test "a stack of platforms pushes a hero over a hill" {
  var world = drawn(["......", "......", "..UD.."])
  world.add_shuttle(:solid, Rect.at(0, 20, 10, 10), 4, 0)
  world.add_shuttle(:solid, Rect.at(0, 10, 10, 10), 4, 0)
  hero = world.add_hero(10, 26)
  for _ in 0..10 {
    report = world.after_tick(hero)
    expect report.x == world.platform(0).right
    expect report.footing is :tiles and report.events == Events {}
  }
}

test "a tight cage of platforms carries a hero unharmed" {
  var world = drawn(["."], 1000)
  (dx, dy) = (each(-9, 0, 9), each(-9, 0, 9))
  for (x, y) in [(500, 496), (496, 500), (504, 500), (500, 504)] {
    world.add_shuttle(:solid, Rect.at(x, y, 4, 4), dx, dy)
  }

  hero = world.add_hero(500, 500)
  for tick in 1..=10 {
    report = world.after_tick(hero)
    expect (report.x, report.y) == (500 + tick * dx, 500 + tick * dy) and report.events == Events {}
  }
}

test "a crush is reported up to the tick in which the platform leaves the hero" {
  var world = drawn(["."])
  world.add_shuttle(:solid, Rect.at(0, 5, 10, 1), 0, 2)
  hero = world.add_hero(3, 6)
  for is_crushed in [true, true, true, false] {
    expect world.after_tick(hero).events.crushed == is_crushed
  }
}

test "the largest platform on the longest path can't push a hero out of the largest map" {
  var world = drawn(["."], max_number)
  (x, y) = (each(-max_number, 0, max_number), each(-max_number, 0, max_number))
  hero = world.add_hero(5, 5)
  path = [Waypoint { x, y, ticks: 1 }, Waypoint { x: -x, y: -y, ticks: max_number }]
  _ = world.add_platform(each(PlatformKind.all), max_number, max_number, path)
  for _ in 0..3 {
    world.set_velocity(hero, x, y)
    report = world.after_tick(hero)
    expect 0 <= report.x <= max_number - 4 and 0 <= report.y <= max_number - 4
  }
}

test "a platform that's touching any side of a hero pushes it" {
  var world = drawn(["."], 1000)
  (x, y, dx, dy) = each((496, 500, 2, 0), (504, 500, -2, 0), (500, 496, 0, 2), (500, 504, 0, -2))
  world.add_shuttle(:solid, Rect.at(x, y, 4, 4), dx, dy)
  hero = world.add_character(500, 500, 4, 4, Tuning { ..tuning, gravity: 0 })
  report = world.after_tick(hero)
  expect (report.x, report.y) == (500 + dx, 500 + dy) and not report.events.crushed
}

test "a rider that's scraped off doesn't follow its lift up or down" {
  var world = drawn([".#.", ".#.", "...", "..."])
  world.add_shuttle(each(PlatformKind.all), Rect.at(4, 12, 6, 1), 20, each(-5, 5))
  report = world.after_tick(world.add_hero(6, 8))
  expect (report.x, report.y) == (6, 8 + tuning.gravity)
  expect report.footing is :air and report.events == Events {}
}

test "a hero that's rising past a one-way floor doesn't stand or land on it" {
  is_tile = each(true, false)
  var world = drawn([".", if is_tile { "-" } else { "." }, "."])
  if not is_tile { world.add_shuttle(:one_way, Rect.at(0, 10, 10, 1), 0, 0) }
  hero = world.add_hero(3, 9)
  world.set_velocity(hero, 0, -4)
  report = world.after_tick(hero)
  expect report.y + 4 == 10 and report.velocity_y == -3
  expect report.footing is :air and report.events == Events {}
}

test "on landing, a platform wins over tiles, and an older platform over a newer" {
  var world = drawn([".", each("#", "-")])
  for x in [9, 5, 0] { world.add_shuttle(:one_way, Rect.at(x, 10, 4, 1), 0, 0) }
  report = world.after_tick(world.add_hero(2, 5))
  expect report.footing == :platform(1) and report.events.landed
}

test "a sideways shove keeps the short hop, and any launch takes it away" {
  var world = drawn(["."], 100)
  hero = world.add_character(50, 96, 4, 4, Tuning { ..tuning, released_jump_speed: 1 })
  world.set_buttons(hero, Buttons { jump: true })
  expect world.after_tick(hero).velocity_y == -5

  world.set_buttons(hero, Buttons {})
  var shoved = copy world
  shoved.set_velocity_x(hero, 9)
  expect shoved.after_tick(hero).velocity_y == -1

  (launch_y, velocity_y) = each((-5, -4), (-6, -5))
  world.set_velocity(hero, 9, launch_y)
  expect world.after_tick(hero).velocity_y == velocity_y
}

test "a report has the hero's own velocity, and not its platform's" {
  var world = drawn(["."], 100)
  world.add_shuttle(:solid, Rect.at(30, 50, 40, 1), 7, 0)
  hero = world.add_hero(50, 46)
  world.set_buttons(hero, Buttons { left: true, jump: true })
  report = world.after_tick(hero)
  expect (report.x, report.y) == (54, 41) and (report.velocity_x, report.velocity_y) == (-3, -5)
}

test "a hero that's pushed downhill lands on a platform that keeps pace under it" {
  var world = drawn(["....", "....", "#D..", "##D."])
  hero = world.add_hero(10, 16)
  world.add_shuttle(:solid, Rect.at(6, 10, 4, 10), 12, 0)
  world.add_shuttle(each(PlatformKind.all), Rect.at(11, 21, 3, 1), 12, 0)
  report = world.after_tick(hero)
  expect (report.x, report.y + 4) == (22, 21) and report.footing == :platform(1)
  expect report.events == Events {}
}

test "a rider that's carried uphill doesn't pass a roof that keeps pace over it" {
  var world = drawn(["....", "....", "..U#", ".U##", "####"])
  world.add_shuttle(:solid, Rect.at(6, 40, 4, 1), 16, 0)
  world.add_shuttle(:solid, Rect.at(6, 34, 4, 1), 16, 0)
  report = world.after_tick(world.add_hero(6, 36))
  expect (report.x, report.y) == (7, 35) and report.footing is :tiles
  expect report.events == Events {}
}

test "a low platform that pushes a hero uphill and then passes under it doesn't crush it" {
  var world = drawn(["...#", "..U#"])
  hero = world.add_hero(10, 16)
  world.add_shuttle(:solid, Rect.at(8, 19, 2, 1), 20, 0)
  report = world.after_tick(hero)
  expect (report.x, report.y) == (26, 6) and report.events == Events {}
}

test "a platform that follows a rider uphill crushes it against a wall" {
  var world = drawn(["...#...", "...#...", "..U#...", "#######"])
  world.add_shuttle(:solid, Rect.at(10, 30, 4, 1), each(22, 40), 0)
  world.add_shuttle(:solid, Rect.at(8, 18, 2, 1), each(19, 22), -9)
  report = world.after_tick(world.add_hero(10, 26))
  expect (report.x, report.y) == (26, 16) and report.events.crushed
}

test "a hero is pushed up a platform's step of one subpixel, and crushed against a higher one" {
  var world = drawn(["..."])
  (hero, step) = (world.add_hero(10, 6), each(1, 2))
  world.add_shuttle(:solid, Rect.at(8, 0, 2, 10), 3, 0)
  world.add_shuttle(:solid, Rect.at(15, 10 - step, 10, step), 0, 0)
  report = world.after_tick(hero)
  expect (report.x, report.y, report.events.crushed)
    == if step == 1 { (13, 5, false) } else { (11, 6, true) }
}

test "a hero is pushed right over a low platform in one tick, either way" {
  var world = drawn([".", "#"], 100)
  sign = each(1, -1)
  hero = world.add_hero(48, 96)
  world.add_shuttle(:solid, Rect.at(48 - 4 * sign, 90, 4, 10), 20 * sign, 0)
  world.add_shuttle(:solid, Rect.at(48 + 8 * sign, 99, 4, 1), 0, 0)
  report = world.after_tick(hero)
  expect (report.x, report.y) == (48 + 20 * sign, 96) and report.events == Events {}
}

test "a hero between two platforms is pushed as far as the second one goes" {
  var world = drawn(["."], 100)
  (dx, dy) = each((1, 0), (-1, 0), (0, 1), (0, -1))
  hero = world.add_character(50, 50, 4, 4, Tuning { ..tuning, gravity: 0 })
  world.add_shuttle(:solid, Rect.at(50 - 4 * dx, 50 - 4 * dy, 4, 4), 6 * dx, 6 * dy)
  world.add_shuttle(:solid, Rect.at(50 + 5 * dx, 50 + 5 * dy, 4, 4), 3 * dx, 3 * dy)
  report = world.after_tick(hero)
  expect (report.x, report.y) == (50 + 4 * dx, 50 + 4 * dy) and report.events.crushed
}

test "a roof that outruns a hero doesn't keep it from being pushed uphill" {
  var world = drawn(["....", "....", ".U##"])
  hero = world.add_hero(6, 26)
  world.add_shuttle(:solid, Rect.at(2, 10, 4, 20), 8, 0)
  world.add_shuttle(:solid, Rect.at(6, 24, 4, 1), 30, 0)
  report = world.after_tick(hero)
  expect (report.x, report.y) == (14, 18) and report.events == Events {}
}

test "buttons stay down when a hero is placed" {
  var world = drawn(["..."])
  hero = world.add_hero(0, 6)
  world.set_buttons(hero, Buttons { right: true })
  world.place_character(hero, 10, 6)
  expect world.after_tick(hero).x == 10 + tuning.run_speed
}

test "grazing a ledge, or running straight off a lift that has just come up, is a landing" {
  var world = drawn(["....", "-...", "...."], 40)
  world.add_shuttle(:one_way, Rect.at(100, 20, 4, 1), 0, -10)
  (x, y, velocity_x, velocity_y) = each((29, 26, 21, 20), (100, 10, 9, 0))
  hero = world.add_hero(x, y)
  world.set_velocity(hero, velocity_x, velocity_y)
  report = world.after_tick(hero)
  expect report.footing is :air and report.events == Events { landed: true }
  world.set_buttons(hero, Buttons { jump: true })
  expect world.after_tick(hero).events.jumped
}

test "a hero that's thrown a long way lands on the floor that lies on its line" {
  var tiles = List.filled(60 * 90, Tile.empty)
  tiles[40 * 60 + 24] = each(Tile.solid, Tile.one_way)
  var world = World.new(tiles, 60, 16)
  hero = world.add_character(0, 0, 8, 8, Tuning { ..tuning, air_acceleration: 0 })
  world.set_velocity(hero, 800, 1300)
  report = world.after_tick(hero)
  expect report.y + 8 == 40 * 16 and report.events.landed
}

test "a small hero lands on a platform on its line, however large the tiles are" {
  var world = drawn(["."], each(200, 1000, max_number))
  world.add_shuttle(each(PlatformKind.all), Rect.at(40, 50, 20, 2), 0, 0)
  hero = world.add_character(0, 0, 4, 4, Tuning { ..tuning, air_acceleration: 0 })
  world.set_velocity(hero, 100, 100)
  report = world.after_tick(hero)
  expect report.y + 4 == 50 and report.events.landed
}

test "a speck crosses the largest map at once, past the corners of platforms or inside one" {
  var world = drawn(["."], max_number)
  hero = world.add_character(0, 0, 1, 1, Tuning { ..tuning, air_acceleration: 0 })
  for at in 1..100 {
    world.add_shuttle(:solid, Rect.at(at * 10_000_000 + 3, 0, 9, at * 10_000_000), 0, 0)
  }

  world.add_shuttle(each(PlatformKind.all), Rect.at(0, 0, max_number, max_number), 0, 0)
  world.set_velocity(hero, max_number, max_number)
  report = world.after_tick(hero)
  expect (report.x, report.y) == (max_number - 1, max_number - 1)
}

test "a hero rides a platform that was added under its feet" {
  var world = drawn(["."], 1000)
  hero = world.add_hero(500, 496)
  world.add_shuttle(each(PlatformKind.all), Rect.at(500, 500, 4, 1), 7, each(-3, 0, 3))
  for tick in 0..10 {
    report = world.after_tick(hero)
    expect report.x == world.platform(0).left and report.y + 4 == world.platform(0).top
    expect report.footing == :platform(0) and report.events == Events { landed: tick == 0 }
  }
}

test "a wall or a slope doesn't lift a crushed hero onto the platform that it's in" {
  (row, depth, end) = each((".#", 1, (996, 996)), (".a", 300, (1396, 796)))
  var world = drawn([row], 1000)
  hero = world.add_hero(996, 996)
  world.add_shuttle(:solid, Rect.at(0, 1000 - depth, 2000, depth), 0, 0)
  world.set_velocity(hero, 400 + tuning.ground_acceleration, 0)
  report = world.after_tick(hero)
  expect (report.x, report.y) == end and report.footing is :tiles and report.events.crushed
}
