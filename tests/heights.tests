// Crouching, standing up and growing.

import /platformer { Report }
import /src/character { Events }
import /src/rect { max_number }
import /src/tile { Tile }
import ./levels { Level, hero, hold_jump, hold_right, ticks_when }

fn Level.resize(edit self, height: Int) -> Report {
  @world.set_height(hero, height)
  @report()
}

fn Level.crouch(edit self) -> Report { @resize(12) }

fn Level.stand(edit self) -> Report { @resize(24) }

fn Level.expect_no_room(edit self, height: Int) {
  before = copy self
  expect @world.set_height(hero, height) fails :no_room
  expect self == before
}

// The report of a hero that's at rest on tiles, with no event.
fn at_rest(x: Int, y: Int, height: Int) -> Report {
  Report { x, y, velocity_x: 0, velocity_y: 0, footing: :tiles, events: Events {}, height }
}

fn has_no_event(reports: [Report]) -> Bool { reports.all(report => report.events == Events {}) }

test "a new height moves the hero's top at once, and not its feet" {
  var level = Level(10, 10)
  level.add_hero(35, 136)
  expect level.report() == at_rest(35, 136, 24)
  expect level.crouch() == at_rest(35, 148, 12)
  expect level.play(1) == [at_rest(35, 148, 12)]
  expect level.resize(40) == at_rest(35, 120, 40)
  before = copy level
  level.world.set_height(hero, 40)
  expect level == before
  expect level.resize(1) == at_rest(35, 159, 1)
}

test "an unknown or removed character's height can't be set" {
  var level = Level(10, 10)
  level.add_hero(35, 136)
  before = copy level
  expect level.world.set_height(each(1, -1), each(12, max_number)) fails :unknown_character
  expect level == before
  level.world.remove_character(hero)
  expect level.world.set_height(hero, 12) fails :unknown_character
}

test "a hero crawls under a block that stopped it, and stands up without slowing" {
  var level = Level(10, 10, [(3, 8, :solid)])
  level.add_hero(30, 136)
  var reports = level.play(5, hold_right)
  expect reports[4] == at_rest(38, 136, 24)
  _ = level.crouch()
  reports += level.play(20, hold_right)
  expect reports[24] == Report { ..at_rest(78, 148, 12), velocity_x: 2 }
  expect level.stand() == Report { ..at_rest(78, 136, 24), velocity_x: 2 }
  reports += level.play(1, hold_right)
  expect (reports[25].x, reports[25].y) == (80, 136) and has_no_event(reports)
}

test "a hero that crouches in a jump misses a ceiling" {
  var level = Level(10, 10, [(2, 6, :solid)])
  level.add_hero(35, 136)
  start = level.play(2, hold_jump)
  expect (start[1].y, start[1].velocity_y) == (121, -7)

  var left_alone = copy level
  tall = start + left_alone.play(18, hold_jump)
  expect ticks_when(tall, events => events.hit_ceiling) == [4]
  expect ticks_when(tall, events => events.landed) == [11]

  expect level.crouch() == Report { ..start[1], y: 133, height: 12 }
  short = start + level.play(18, hold_jump)
  expect short[2..8].map(report => report.y) == [127, 122, 118, 115, 113, 112]
  expect ticks_when(short, events => events.hit_ceiling) == []
  expect ticks_when(short, events => events.landed) == [18] and short[17].y == 148
}

test "a hero ducks under a platform that would have pushed it" {
  var level = Level(10, 10)
  level.add_slab([(0, 138, 25), (100, 138, 25)])
  level.add_hero(40, 136)
  var left_alone = copy level
  expect left_alone.play(20)[19].x == 112
  _ = level.crouch()
  expect level.play(20) == List.filled(20, at_rest(40, 148, 12))
}

test "a rider stays on its ferry as it crouches and stands" {
  var level = Level(10, 10)
  level.add_slab([(16, 100, 30), (116, 100, 30)])
  level.add_hero(20, 76)
  var reports = level.play(4)
  crouched = level.crouch()
  reports += level.play(2)
  stood = level.stand()
  reports += level.play(1)
  expect [crouched, reports[5], stood, reports[6]].map(report => (report.x, report.y))
    == [(33, 88), (40, 88), (40, 76), (43, 76)]
  reports += [crouched, stood]
  expect reports.all(report => report.footing == :platform(0)) and has_no_event(reports)
}

test "a lost floor's grace period is no shorter or longer for a crouch" {
  var level = Level(10, 10, [(2, 5, :solid)])
  level.add_hero(35, 56)
  level.world.replace_tiles(2, 5, 1, [:empty])
  expect level.crouch().y == 68
  var reports = level.play(2)
  expect reports[1].y == 71
  expect level.stand().y == 59

  press = each(4, 5)
  reports += level.play(press - 3)
  reports += level.play(40, hold_jump)
  if press == 4 {
    expect ticks_when(reports, events => events.jumped) == [4] and reports[3].y == 54
  } else {
    expect ticks_when(reports, events => events.jumped) == []
    expect ticks_when(reports, events => events.landed) == [16]
  }
}

test "a hero keeps its height when it's placed" {
  var level = Level(10, 10)
  level.add_hero(35, 136)
  _ = level.crouch()
  level.world.place_character(hero, 100, 148)
  expect level.report() == at_rest(100, 148, 12)
}

test "a crawling hero can't stand until all of it is past the block" {
  var level = Level(10, 10, [(3, 8, :solid)])
  level.add_hero(38, 136)
  _ = level.crouch()
  while level.play(1, hold_right)[0].x < 64 { level.expect_no_room(24) }
  expect level.stand() == Report { ..at_rest(64, 136, 24), velocity_x: 2 }
}

test "a hero may grow to touch a tile, but not into it or past it" {
  tile = each(Tile.all.filter(kind => kind is not :empty | :one_way))
  var level = Level(10, 10, [(2, 6, tile)])
  level.add_hero(35, 136)
  level.expect_no_room(each(49, 100))
  expect level.resize(48) == at_rest(35, 112, 48)
}

test "a hero may grow to touch a solid platform, but not into it or past it" {
  var level = Level(10, 10)
  level.add_slab([(30, 104, 1), (100, 104, 1)])
  if each(false, true) { level.world.pause_platform(0) }
  level.add_hero(35, 136)
  level.expect_no_room(each(49, 100))
  expect level.resize(48) == at_rest(35, 112, 48)
}

test "a hero grows through one-way floors and other characters, as far as the top of the map" {
  var level = Level(10, 10, [(2, 6, :one_way)])
  level.add_slab([(30, 50, 1)], :one_way)
  level.add_hero(35, 136)
  level.add_hero(35, 72)
  level.expect_no_room(each(161, max_number))
  expect level.resize(160) == at_rest(35, 0, 160)
  expect level.play(1) == [at_rest(35, 0, 160)]
  expect level.report(1) == at_rest(35, 72, 24)
}

test "a crushed hero can shrink or grow in that platform, but not grow into another" {
  var level = Level(10, 10)
  level.add_hero(35, 136)
  level.add_slab([(30, 134, 1)])
  level.add_slab([(30, 104, 1)])
  expect level.play(1)[0].events.crushed
  level.expect_no_room(49)
  for height in [24, 20, 48, 12] {
    expect level.resize(height)
      == Report { ..at_rest(35, 160 - height, height), events: Events { crushed: true } }
  }

  // Now that it has ducked out, that platform is a roof like any other.
  level.expect_no_room(24)
  expect level.play(1) == [at_rest(35, 148, 12)]
}
