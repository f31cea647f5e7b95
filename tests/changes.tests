// Changes to a level while it's played.

import /platformer { Report, World }
import /src/character { Buttons, Events, Tuning }
import /src/jump { JumpWindows }
import /src/platform { Waypoint }
import /src/rect { max_number }
import /src/tile { Tile }

const tuning = Tuning {
  run_speed: 2,
  ground_acceleration: 2,
  air_acceleration: 2,
  gravity: 1,
  fall_speed: 6,
  jump_speed: 8,
  released_jump_speed: 3,
  windows: JumpWindows { grace_ticks: 3, buffer_ticks: 3 },
}

// The id of the first character that's added.
const hero = 0

// The map is 10 by 10 tiles of 16. It's empty, except perhaps for a block at (2, 5).
fn new_level(block: Tile = :empty) -> World {
  var tiles = List.filled(10 * 10, Tile.empty)
  tiles[5 * 10 + 2] = block
  World.new(tiles, 10, 16)
}

fn World.add_hero(edit self, x: Int, y: Int) { _ = @add_character(x, y, 10, 14, tuning) }

fn path_of(stops: [(Int, Int, Int)]) -> List<Waypoint> {
  stops.map(((x, y, ticks)) => Waypoint { x, y, ticks })
}

fn World.add_slab(edit self, stops: [(Int, Int, Int)]) -> Int {
  @add_platform(:solid, 32, 8, path_of(stops))
}

fn World.set_block(edit self, tile: Tile) { @replace_tiles(2, 5, 1, [tile]) }

// Plays a tick for each letter, with jump down for a J, and returns the hero's report after each.
fn World.play(edit self, keys: Str) -> List<Report> {
  var reports = List<Report>()
  for key in keys.bytes {
    @set_buttons(hero, Buttons { jump: key == 'J' })
    @tick()
    reports.push(@character(hero))
  }

  reports
}

// The ticks in which the hero jumped, counting from 1.
fn jump_ticks(reports: [Report]) -> List<Int> {
  List.filled_by(reports.size, at => at + 1).filter(tick => reports[tick - 1].events.jumped)
}

test "a tile is read by its column and row" {
  block = each(Tile.all)
  world = new_level(block)
  expect world.tile(2, 5) == block
  for (column, row) in [(5, 2), (0, 0), (9, 9)] { expect world.tile(column, row) == :empty }
}

test "a tile outside the map can't be read" {
  (column, row) = each((10, 0), (0, -1), (-1, 1), (0, 10), (max_number, max_number))
  expect new_level().tile(column, row) fails :outside_map
}

test "a rectangle is replaced row after row, and no other tile is" {
  var world = new_level(:solid)
  world.replace_tiles(7, 8, 3, [:solid, :one_way, :slope_up, :slope_down, :empty, :gentle_up_low])
  for at in 0..100 {
    expect world.tile(at % 10, at / 10) == match at {
      52 | 87 => Tile.solid
      88 => :one_way
      89 => :slope_up
      97 => :slope_down
      99 => :gentle_up_low
      else => :empty
    }
  }
}

test "a gate may touch a hero, but not close on it" {
  (x, tile) = (each(38, 39), each(Tile.solid, Tile.one_way))
  var world = new_level()
  world.add_hero(x, 146)
  before = copy world
  if x == 39 and tile is :solid {
    expect world.replace_tiles(3, 7, 1, [tile; 3]) fails :no_room
    expect world == before
    for row in 7..10 { expect world.tile(3, row) == :empty }
  } else {
    world.replace_tiles(3, 7, 1, [tile; 3])
    expect world.character(hero) == before.character(hero)
    for row in 7..10 { expect world.tile(3, row) == tile }
  }
}

test "a bad shape is refused first, then a rectangle outside the map, and then no room" {
  var world = new_level()
  if each(false, true) { world.add_hero(146, 0) }
  before = copy world
  expect world.replace_tiles(9, 0, 2, [:solid; 3]) fails :bad_map_shape
  expect world.replace_tiles(9, 0, 2, []) fails :bad_map_shape
  for (column, row) in [(9, 0), (-1, 0), (0, -1), (0, 10), (max_number, -max_number)] {
    expect world.replace_tiles(column, row, 2, [:solid; 2]) fails :outside_map
  }

  expect world.replace_tiles(9, 0, 1, [:solid; 11]) fails :outside_map
  expect world == before and world.tile(9, 0) == :empty
}

test "a platform is never in the way of a tile" {
  var world = new_level()
  _ = world.add_slab([(32, 80, 1)])
  world.set_block(:solid)
  expect world.tile(2, 5) == :solid
}

test "only a slope's solid part needs room, and a hero lands on it in the next tick" {
  var world = new_level()
  world.add_hero(26, 143)
  expect world.replace_tiles(2, 9, 1, [:slope_up]) fails :no_room
  world.place_character(hero, 26, 142)
  world.replace_tiles(2, 9, 1, [:slope_up])
  before = world.character(hero)
  expect (before.x, before.y) == (26, 142) and before.footing is :air
  expect world.play(".") == [Report { ..before, footing: :tiles, events: Events { landed: true } }]
}

// The hero was added on the block, which has just been emptied.
fn crumbled() -> World {
  var world = new_level(:solid)
  world.add_hero(35, 66)
  world.set_block(:empty)
  world
}

test "a hero whose block crumbles is at once in the air, and falls" {
  var world = crumbled()
  expect world.character(hero) == Report {
    x: 35,
    y: 66,
    velocity_x: 0,
    velocity_y: 0,
    footing: :air,
    events: Events {},
    height: 14,
  }

  expect world.play("....").map(report => report.y) == [67, 69, 72, 76]
}

test "the grace period follows the tick after a floor is lost" {
  var world = crumbled()
  in_time = world.play("..." + "J".repeat(40))
  expect jump_ticks(in_time) == [4] and in_time[3].y == 64

  world = crumbled()
  too_late = world.play("...." + "J".repeat(40))
  expect jump_ticks(too_late).is_empty()
  expect too_late.find_where(report => report.events.landed) == 16 - 1
}

test "an early press fires even if the floor crumbles as the hero lands" {
  var world = new_level(:solid)
  world.add_hero(35, 60)
  before = world.play(".J.")
  expect before[2].y == 66 and before[2].events == Events { landed: true }
  world.set_block(:empty)
  expect world.character(hero) == Report { ..before[2], footing: :air }
  after = world.play(".".repeat(40))
  expect jump_ticks(before + after) == [4] and after[0].y == 58
}

test "further changes neither take away a lost floor's jump nor add one" {
  var world = crumbled()
  for _ in 0..each(0..3) {
    world.set_block(:solid)
    expect world.character(hero).footing is :air
    world.set_block(:empty)
  }

  world.set_block(each(Tile.empty, Tile.solid))
  expect jump_ticks(world.play("J.J.J")) == [1]
}

test "a floor that comes and goes under a hero in the air gives no jump" {
  var world = new_level()
  world.add_hero(35, 66)
  world.set_block(:solid)
  world.set_block(:empty)
  expect jump_ticks(world.play("J.J.J")).is_empty()
}

test "placing a hero cancels a lost floor's jump, unless that's refused" {
  var world = crumbled()
  expect world.place_character(hero, -1, 66) fails :no_room
  is_placed = each(false, true)
  if is_placed { world.place_character(hero, 35, 66) }
  expect world.play("J")[0].events.jumped == not is_placed
}

test "a hero stays on the tiles while any is under it, and then takes the oldest platform" {
  var world = new_level(:solid)
  world.add_hero(42, 66)
  for x in [0, 32, 32] { _ = world.add_slab([(x, 80, 1)]) }
  before = world.character(hero)
  world.replace_tiles(2, 5, 2, [:empty, :one_way])
  expect world.character(hero) == before and before.footing is :tiles
  world.replace_tiles(3, 5, 1, [:empty])
  expect world.character(hero) == Report { ..before, footing: :platform(1) }
  expect world.play(".") == [Report { ..before, footing: :platform(1) }]
}

test "a launch is the same whether or not the floor crumbles under it" {
  var world = new_level(:solid)
  world.add_hero(35, 66)
  world.set_velocity(hero, 0, -7)
  var kept = copy world
  world.set_block(:empty)
  keys = each(".....", "J....", "...J.", "....J")
  expect world.play(keys) == kept.play(keys)
}

test "a hero whose platform is removed is on the next oldest, and then on the tiles" {
  var world = new_level(:solid)
  for id in 0..2 { expect world.add_slab([(32, 80, 1)]) == id }
  world.add_hero(35, 66)
  before = world.character(hero)
  expect before.footing == :platform(0) and before.events == Events {}
  world.remove_platform(0)
  expect world.character(hero) == Report { ..before, footing: :platform(1) }
  world.remove_platform(1)
  expect world.character(hero) == Report { ..before, footing: :tiles }
  expect world.play(".") == [Report { ..before, footing: :tiles }]

  expect world.platform(1) fails :unknown_platform
  expect world.remove_platform(1) fails :unknown_platform
  expect world.pause_platform(1) fails :unknown_platform
  expect world.resume_platform(1) fails :unknown_platform
  expect world.redirect_platform(1, 1, path_of([(0, 0, 1)])) fails :unknown_platform
  expect world.add_slab([(32, 80, 1)]) == 2
}

test "a rider keeps its platform and that platform's id when any other is removed" {
  var world = new_level()
  for id in 0..5 {
    _ = world.add_slab([(16, 20 + 30 * id, 10), (26 + 10 * id, 20 + 30 * id, 10)])
  }

  world.add_hero(20, 66)
  var kept = copy world
  removed = each([0, 1], [3, 0], [4, 3])
  for id in removed {
    world.remove_platform(id)
    expect world.character(hero).footing == :platform(2)
    expect world.play("...") == kept.play("...")
  }

  for id in 0..5 {
    if not removed.has(id) { expect world.platform(id) == kept.platform(id) }
  }
}

test "a removed platform leaves the same grace period as a crumbled block" {
  var world = new_level(), other = crumbled()
  slab = world.add_slab([(32, 80, 1)])
  world.add_hero(35, 66)
  world.remove_platform(slab)
  expect world.character(hero) == other.character(hero)
  keys = ".".repeat(each(0..6)) + "J.J.J"
  expect world.play(keys) == other.play(keys)
}

const ferry = 0

// Plays some ticks, in which the hero has to stay on the ferry, and returns where that was.
fn World.ride(edit self, ticks: Int) -> List<(Int, Int)> {
  var places = List<(Int, Int)>()
  for _ in 0..ticks {
    report = @play(".")[0]
    deck = @platform(ferry)
    expect (report.x, report.y) == (deck.left + 4, deck.top - 14)
    expect report.footing == :platform(ferry) and report.events == Events {}
    places.push((deck.left, deck.top))
  }

  places
}

// The hero has been riding the ferry for four ticks.
fn under_way() -> World {
  var world = new_level()
  _ = world.add_slab([(16, 100, 30), (116, 100, 30)])
  world.add_hero(20, 86)
  expect world.ride(4)[3] == (29, 100)
  world
}

test "a paused ferry waits with its rider, and goes on from the same point" {
  var world = under_way()
  for _ in 0..each(1, 2) { world.pause_platform(ferry) }
  expect world.ride(5) == List.filled(5, (29, 100))
  for _ in 0..each(1, 2) { world.resume_platform(ferry) }
  expect world.ride(3) == [(32, 100), (36, 100), (39, 100)]
}

test "a paused platform still blocks" {
  var world = new_level()
  slab = world.add_slab([(50, 150, 10), (100, 150, 10)])
  world.pause_platform(slab)
  world.add_hero(30, 146)
  world.set_buttons(hero, Buttons { right: true })
  for _ in 0..10 { world.tick() }
  expect world.character(hero).x == 40
}

test "a redirected ferry takes its rider to the new path, once any pause is over" {
  var world = under_way()
  is_paused = each(false, true)
  if is_paused { world.pause_platform(ferry) }
  world.redirect_platform(ferry, 4, path_of([(19, 90, 2), (19, 80, 2)]))
  expect (world.platform(ferry).left, world.platform(ferry).top) == (29, 100)
  if is_paused {
    expect world.ride(5) == List.filled(5, (29, 100))
    world.resume_platform(ferry)
  }

  expect world.ride(4) == [(27, 98), (24, 95), (22, 93), (19, 90)]
  expect world.ride(5) == [(19, 85), (19, 80), (19, 85), (19, 90), (19, 85)]
}

test "a platform can be redirected again on its way, and stays at a lone waypoint" {
  var world = under_way()
  world.redirect_platform(ferry, 4, path_of([(19, 90, 2), (19, 80, 2)]))
  expect world.ride(2)[1] == (24, 95)
  world.redirect_platform(ferry, 2, path_of([(30, 99, each(1, 3))]))
  expect world.ride(9) == [(27, 97)] + List.filled(8, (30, 99))
}

test "redirecting refuses an unknown id before an empty path, and then changes nothing" {
  var world = under_way()
  before = copy world
  expect world.redirect_platform(each(-1, 1), 4, []) fails :unknown_platform
  expect world.redirect_platform(ferry, 4, []) fails :empty_path
  expect world == before
}

test "a door crushes a hero, whose report says so until the tick after the door is removed" {
  var world = new_level()
  door = world.add_slab([(32, 100, 1)])
  world.add_hero(35, 146)
  calm = world.character(hero)
  crushed = Report { ..calm, events: Events { crushed: true } }
  world.redirect_platform(door, 2, path_of([(32, 150, 1)]))
  expect world.play("...") == [calm, crushed, crushed]
  world.remove_platform(door)
  expect world.character(hero) == crushed
  expect world.play(".") == [calm] and calm.events == Events {}
}
