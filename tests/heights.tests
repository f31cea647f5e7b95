// Crouching, standing up and growing.

import /platformer { Report, World }
import /src/character { Buttons, Events, Tuning }
import /src/jump { JumpWindows }
import /src/platform { Waypoint }
import /src/rect { max_number }
import /src/scene { PlatformKind }
import /src/tile { Tile }

const tuning = Tuning {
  run_speed: 2,
  ground_acceleration: 2,
  air_acceleration: 2,
  gravity: 1,
  fall_speed: 6,
  jump_speed: 8,
  released_jump_speed: 3,
  windows: JumpWindows { grace_ticks: 3, buffer_ticks: 3 },
}

// The id of the first character that's added.
const hero = 0

const hold_jump = Buttons { jump: true }
const hold_right = Buttons { right: true }

// The map is 10 by 10 tiles of 16. It's empty, except for these tiles at their columns and rows.
fn new_level(tiles: [(Int, Int, Tile)] = []) -> World {
  var map = List.filled(10 * 10, Tile.empty)
  for (column, row, tile) in tiles { map[row * 10 + column] = tile }
  World.new(map, 10, 16)
}

fn World.add_hero(edit self, x: Int, y: Int) { _ = @add_character(x, y, 10, 24, tuning) }

fn World.add_slab(edit self, stops: [(Int, Int, Int)], kind: PlatformKind = :solid) {
  _ = @add_platform(kind, 32, 8, stops.map(((x, y, ticks)) => Waypoint { x, y, ticks }))
}

fn World.resize(edit self, height: Int) -> Report {
  @set_height(hero, height)
  @character(hero)
}

fn World.crouch(edit self) -> Report { @resize(12) }

fn World.stand(edit self) -> Report { @resize(24) }

// Returns the hero's report after each tick.
fn World.play(edit self, ticks: Int, buttons: Buttons = Buttons {}) -> List<Report> {
  @set_buttons(hero, buttons)
  var reports = List<Report>()
  for _ in 0..ticks {
    @tick()
    reports.push(@character(hero))
  }

  reports
}

fn World.expect_no_room(edit self, height: Int) {
  before = copy self
  expect @set_height(hero, height) fails :no_room
  expect self == before
}

// The report of a hero that's at rest on tiles, with no event.
fn at_rest(x: Int, y: Int, height: Int) -> Report {
  Report { x, y, velocity_x: 0, velocity_y: 0, footing: :tiles, events: Events {}, height }
}

fn has_no_event(reports: [Report]) -> Bool { reports.all(report => report.events == Events {}) }

// The ticks whose events pass a test, counting from 1.
fn ticks_when(reports: [Report], happened: fn(Events) -> Bool) -> List<Int> {
  List.filled_by(reports.size, at => at + 1).filter(tick => happened(reports[tick - 1].events))
}

test "a new height moves the hero's top at once, and not its feet" {
  var world = new_level()
  world.add_hero(35, 136)
  expect world.character(hero) == at_rest(35, 136, 24)
  expect world.crouch() == at_rest(35, 148, 12)
  expect world.play(1) == [at_rest(35, 148, 12)]
  expect world.resize(40) == at_rest(35, 120, 40)
  before = copy world
  world.set_height(hero, 40)
  expect world == before
  expect world.resize(1) == at_rest(35, 159, 1)
}

test "an unknown or removed character's height can't be set" {
  var world = new_level()
  world.add_hero(35, 136)
  before = copy world
  expect world.set_height(each(1, -1), each(12, max_number)) fails :unknown_character
  expect world == before
  world.remove_character(hero)
  expect world.set_height(hero, 12) fails :unknown_character
}

test "a hero crawls under a block that stopped it, and stands up without slowing" {
  var world = new_level([(3, 8, :solid)])
  world.add_hero(30, 136)
  var reports = world.play(5, hold_right)
  expect reports[4] == at_rest(38, 136, 24)
  _ = world.crouch()
  reports += world.play(20, hold_right)
  expect reports[24] == Report { ..at_rest(78, 148, 12), velocity_x: 2 }
  expect world.stand() == Report { ..at_rest(78, 136, 24), velocity_x: 2 }
  reports += world.play(1, hold_right)
  expect (reports[25].x, reports[25].y) == (80, 136) and has_no_event(reports)
}

test "a hero that crouches in a jump misses a ceiling" {
  var world = new_level([(2, 6, :solid)])
  world.add_hero(35, 136)
  start = world.play(2, hold_jump)
  expect (start[1].y, start[1].velocity_y) == (121, -7)

  var left_alone = copy world
  tall = start + left_alone.play(18, hold_jump)
  expect ticks_when(tall, events => events.hit_ceiling) == [4]
  expect ticks_when(tall, events => events.landed) == [11]

  expect world.crouch() == Report { ..start[1], y: 133, height: 12 }
  short = start + world.play(18, hold_jump)
  expect short[2..8].map(report => report.y) == [127, 122, 118, 115, 113, 112]
  expect ticks_when(short, events => events.hit_ceiling) == []
  expect ticks_when(short, events => events.landed) == [18] and short[17].y == 148
}

test "a hero ducks under a platform that would have pushed it" {
  var world = new_level()
  world.add_slab([(0, 138, 25), (100, 138, 25)])
  world.add_hero(40, 136)
  var left_alone = copy world
  expect left_alone.play(20)[19].x == 112
  _ = world.crouch()
  expect world.play(20) == List.filled(20, at_rest(40, 148, 12))
}

test "a rider stays on its ferry as it crouches and stands" {
  var world = new_level()
  world.add_slab([(16, 100, 30), (116, 100, 30)])
  world.add_hero(20, 76)
  var reports = world.play(4)
  crouched = world.crouch()
  reports += world.play(2)
  stood = world.stand()
  reports += world.play(1)
  expect [crouched, reports[5], stood, reports[6]].map(report => (report.x, report.y))
    == [(33, 88), (40, 88), (40, 76), (43, 76)]
  reports += [crouched, stood]
  expect reports.all(report => report.footing == :platform(0)) and has_no_event(reports)
}

test "a lost floor's grace period is no shorter or longer for a crouch" {
  var world = new_level([(2, 5, :solid)])
  world.add_hero(35, 56)
  world.replace_tiles(2, 5, 1, [:empty])
  expect world.crouch().y == 68
  var reports = world.play(2)
  expect reports[1].y == 71
  expect world.stand().y == 59

  press = each(4, 5)
  reports += world.play(press - 3)
  reports += world.play(40, hold_jump)
  if press == 4 {
    expect ticks_when(reports, events => events.jumped) == [4] and reports[3].y == 54
  } else {
    expect ticks_when(reports, events => events.jumped) == []
    expect ticks_when(reports, events => events.landed) == [16]
  }
}

test "a hero keeps its height when it's placed" {
  var world = new_level()
  world.add_hero(35, 136)
  _ = world.crouch()
  world.place_character(hero, 100, 148)
  expect world.character(hero) == at_rest(100, 148, 12)
}

test "a crawling hero can't stand until all of it is past the block" {
  var world = new_level([(3, 8, :solid)])
  world.add_hero(38, 136)
  _ = world.crouch()
  while world.play(1, hold_right)[0].x < 64 { world.expect_no_room(24) }
  expect world.stand() == Report { ..at_rest(64, 136, 24), velocity_x: 2 }
}

test "a hero may grow to touch a tile, but not into it or past it" {
  tile = each(Tile.all.filter(kind => kind is not :empty | :one_way))
  var world = new_level([(2, 6, tile)])
  world.add_hero(35, 136)
  world.expect_no_room(each(49, 100))
  expect world.resize(48) == at_rest(35, 112, 48)
}

test "a hero may grow to touch a solid platform, but not into it or past it" {
  var world = new_level()
  world.add_slab([(30, 104, 1), (100, 104, 1)])
  if each(false, true) { world.pause_platform(0) }
  world.add_hero(35, 136)
  world.expect_no_room(each(49, 100))
  expect world.resize(48) == at_rest(35, 112, 48)
}

test "a hero grows through one-way floors and other characters, as far as the top of the map" {
  var world = new_level([(2, 6, :one_way)])
  world.add_slab([(30, 50, 1)], :one_way)
  world.add_hero(35, 136)
  world.add_hero(35, 72)
  world.expect_no_room(each(161, max_number))
  expect world.resize(160) == at_rest(35, 0, 160)
  expect world.play(1) == [at_rest(35, 0, 160)]
  expect world.character(1) == at_rest(35, 72, 24)
}

test "a crushed hero can shrink or grow in that platform, but not grow into another" {
  var world = new_level()
  world.add_hero(35, 136)
  world.add_slab([(30, 134, 1)])
  world.add_slab([(30, 104, 1)])
  expect world.play(1)[0].events.crushed
  world.expect_no_room(49)
  for height in [24, 20, 48, 12] {
    expect world.resize(height)
      == Report { ..at_rest(35, 160 - height, height), events: Events { crushed: true } }
  }

  // Now that it has ducked out, that platform is a roof like any other.
  world.expect_no_room(24)
  expect world.play(1) == [at_rest(35, 148, 12)]
}
