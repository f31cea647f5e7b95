// Changes to a level while it's played.

import /platformer { Report }
import /src/character { Events }
import /src/rect { max_number }
import /src/tile { Tile }
import ./levels { Level, hero, hold_right, path_of, ticks_when }

fn jump_ticks(reports: [Report]) -> List<Int> { ticks_when(reports, events => events.jumped) }

test "a tile is read by its column and row" {
  block = each(Tile.all)
  level = Level(10, 10, [(2, 5, block)])
  expect level.world.tile(2, 5) == block
  for (column, row) in [(5, 2), (0, 0), (9, 9)] { expect level.world.tile(column, row) == :empty }
}

test "a tile outside the map can't be read" {
  (column, row) = each((10, 0), (0, -1), (-1, 1), (0, 10), (max_number, max_number))
  expect Level(10, 10).world.tile(column, row) fails :outside_map
}

test "a rectangle is replaced row after row, and no other tile is" {
  var level = Level(10, 10, [(2, 5, :solid)])
  level.world.replace_tiles(7, 8, 3, [
    :solid,
    :one_way,
    :slope_up,
    :slope_down,
    :empty,
    :gentle_up_low,
  ])
  for at in 0..100 {
    expect level.world.tile(at % 10, at / 10) == match at {
      52 | 87 => Tile.solid
      88 => :one_way
      89 => :slope_up
      97 => :slope_down
      99 => :gentle_up_low
      else => :empty
    }
  }
}

test "a gate may touch a hero, but not close on it" {
  (x, tile) = (each(38, 39), each(Tile.solid, Tile.one_way))
  var level = Level(10, 10)
  level.add_hero(x, 146, height: 14)
  before = copy level
  if x == 39 and tile is :solid {
    expect level.world.replace_tiles(3, 7, 1, [tile; 3]) fails :no_room
    expect level == before
    for row in 7..10 { expect level.world.tile(3, row) == :empty }
  } else {
    level.world.replace_tiles(3, 7, 1, [tile; 3])
    expect level.report() == before.report()
    for row in 7..10 { expect level.world.tile(3, row) == tile }
  }
}

test "a bad shape is refused first, then a rectangle outside the map, and then no room" {
  var level = Level(10, 10)
  if each(false, true) { level.add_hero(146, 0, height: 14) }
  before = copy level
  expect level.world.replace_tiles(9, 0, 2, [:solid; 3]) fails :bad_map_shape
  expect level.world.replace_tiles(9, 0, 2, []) fails :bad_map_shape
  for (column, row) in [(9, 0), (-1, 0), (0, -1), (0, 10), (max_number, -max_number)] {
    expect level.world.replace_tiles(column, row, 2, [:solid; 2]) fails :outside_map
  }

  expect level.world.replace_tiles(9, 0, 1, [:solid; 11]) fails :outside_map
  expect level == before and level.world.tile(9, 0) == :empty
}

test "a platform is never in the way of a tile" {
  var level = Level(10, 10)
  level.add_slab([(32, 80, 1)])
  level.world.replace_tiles(2, 5, 1, [:solid])
  expect level.world.tile(2, 5) == :solid
}

test "only a slope's solid part needs room, and a hero lands on it in the next tick" {
  var level = Level(10, 10)
  level.add_hero(26, 143, height: 14)
  expect level.world.replace_tiles(2, 9, 1, [:slope_up]) fails :no_room
  level.world.place_character(hero, 26, 142)
  level.world.replace_tiles(2, 9, 1, [:slope_up])
  before = level.report()
  expect (before.x, before.y) == (26, 142) and before.footing is :air
  expect level.play_keys(".")
    == [Report { ..before, footing: :tiles, events: Events { landed: true } }]
}

// The hero was added on the block, which has just been emptied.
fn crumbled() -> Level {
  var level = Level(10, 10, [(2, 5, :solid)])
  level.add_hero(35, 66, height: 14)
  level.world.replace_tiles(2, 5, 1, [:empty])
  level
}

test "a hero whose block crumbles is at once in the air, and falls" {
  var level = crumbled()
  expect level.report() == Report {
    x: 35,
    y: 66,
    velocity_x: 0,
    velocity_y: 0,
    footing: :air,
    events: Events {},
    height: 14,
  }

  expect level.play_keys("....").map(report => report.y) == [67, 69, 72, 76]
}

test "the grace period follows the tick after a floor is lost" {
  var level = crumbled()
  in_time = level.play_keys("..." + "J".repeat(40))
  expect jump_ticks(in_time) == [4] and in_time[3].y == 64

  level = crumbled()
  too_late = level.play_keys("...." + "J".repeat(40))
  expect jump_ticks(too_late).is_empty()
  expect too_late.find_where(report => report.events.landed) == 16 - 1
}

test "an early press fires even if the floor crumbles as the hero lands" {
  var level = Level(10, 10, [(2, 5, :solid)])
  level.add_hero(35, 60, height: 14)
  before = level.play_keys(".J.")
  expect before[2].y == 66 and before[2].events == Events { landed: true }
  level.world.replace_tiles(2, 5, 1, [:empty])
  expect level.report() == Report { ..before[2], footing: :air }
  after = level.play_keys(".".repeat(40))
  expect jump_ticks(before + after) == [4] and after[0].y == 58
}

test "further changes neither take away a lost floor's jump nor add one" {
  var level = crumbled()
  for _ in 0..each(0..3) {
    level.world.replace_tiles(2, 5, 1, [:solid])
    expect level.report().footing is :air
    level.world.replace_tiles(2, 5, 1, [:empty])
  }

  level.world.replace_tiles(2, 5, 1, [each(Tile.empty, Tile.solid)])
  expect jump_ticks(level.play_keys("J.J.J")) == [1]
}

test "a floor that comes and goes under a hero in the air gives no jump" {
  var level = Level(10, 10)
  level.add_hero(35, 66, height: 14)
  level.world.replace_tiles(2, 5, 1, [:solid])
  level.world.replace_tiles(2, 5, 1, [:empty])
  expect jump_ticks(level.play_keys("J.J.J")).is_empty()
}

test "placing a hero cancels a lost floor's jump, unless that's refused" {
  var level = crumbled()
  expect level.world.place_character(hero, -1, 66) fails :no_room
  is_placed = each(false, true)
  if is_placed { level.world.place_character(hero, 35, 66) }
  expect level.play_keys("J")[0].events.jumped == not is_placed
}

test "a hero stays on the tiles while any is under it, and then takes the oldest platform" {
  var level = Level(10, 10, [(2, 5, :solid)])
  level.add_hero(42, 66, height: 14)
  for x in [0, 32, 32] { level.add_slab([(x, 80, 1)]) }
  before = level.report()
  level.world.replace_tiles(2, 5, 2, [:empty, :one_way])
  expect level.report() == before and before.footing is :tiles
  level.world.replace_tiles(3, 5, 1, [:empty])
  expect level.report() == Report { ..before, footing: :platform(1) }
  expect level.play_keys(".") == [Report { ..before, footing: :platform(1) }]
}

test "a launch is the same whether or not the floor crumbles under it" {
  var level = Level(10, 10, [(2, 5, :solid)])
  level.add_hero(35, 66, height: 14)
  level.world.set_velocity(hero, 0, -7)
  var kept = copy level
  level.world.replace_tiles(2, 5, 1, [:empty])
  keys = each(".....", "J....", "...J.", "....J")
  expect level.play_keys(keys) == kept.play_keys(keys)
}

test "a hero whose platform is removed is on the next oldest, and then on the tiles" {
  var level = Level(10, 10, [(2, 5, :solid)])
  for id in 0..2 {
    expect level.world.add_platform(:solid, 32, 8, path_of([(32, 80, 1)])) == id
  }

  level.add_hero(35, 66, height: 14)
  before = level.report()
  expect before.footing == :platform(0) and before.events == Events {}
  level.world.remove_platform(0)
  expect level.report() == Report { ..before, footing: :platform(1) }
  level.world.remove_platform(1)
  expect level.report() == Report { ..before, footing: :tiles }
  expect level.play_keys(".") == [Report { ..before, footing: :tiles }]

  expect level.world.platform(1) fails :unknown_platform
  expect level.world.remove_platform(1) fails :unknown_platform
  expect level.world.pause_platform(1) fails :unknown_platform
  expect level.world.resume_platform(1) fails :unknown_platform
  expect level.world.redirect_platform(1, 1, path_of([(0, 0, 1)])) fails :unknown_platform
  expect level.world.add_platform(:solid, 32, 8, path_of([(32, 80, 1)])) == 2
}

test "a rider keeps its platform and that platform's id when any other is removed" {
  var level = Level(10, 10)
  for id in 0..5 {
    level.add_slab([(16, 20 + 30 * id, 10), (26 + 10 * id, 20 + 30 * id, 10)])
  }

  level.add_hero(20, 66, height: 14)
  var kept = copy level
  removed = each([0, 1], [3, 0], [4, 3])
  for id in removed {
    level.world.remove_platform(id)
    expect level.report().footing == :platform(2)
    expect level.play_keys("...") == kept.play_keys("...")
  }

  for id in 0..5 {
    if not removed.has(id) { expect level.world.platform(id) == kept.world.platform(id) }
  }
}

test "a removed platform leaves the same grace period as a crumbled block" {
  var level = Level(10, 10), other = crumbled()
  level.add_slab([(32, 80, 1)])
  level.add_hero(35, 66, height: 14)
  level.world.remove_platform(0)
  expect level.report() == other.report()
  keys = ".".repeat(each(0..6)) + "J.J.J"
  expect level.play_keys(keys) == other.play_keys(keys)
}

const ferry = 0

// Plays some ticks, in which the hero has to stay on the ferry, and returns where that was.
fn Level.ride(edit self, ticks: Int) -> List<(Int, Int)> {
  var places = List<(Int, Int)>()
  for _ in 0..ticks {
    report = @tick()
    deck = @world.platform(ferry)
    expect (report.x, report.y) == (deck.left + 4, deck.top - 14)
    expect report.footing == :platform(ferry) and report.events == Events {}
    places.push((deck.left, deck.top))
  }

  places
}

// The hero has been riding the ferry for four ticks.
fn under_way() -> Level {
  var level = Level(10, 10)
  level.add_slab([(16, 100, 30), (116, 100, 30)])
  level.add_hero(20, 86, height: 14)
  expect level.ride(4)[3] == (29, 100)
  level
}

test "a paused ferry waits with its rider, and goes on from the same point" {
  var level = under_way()
  for _ in 0..each(1, 2) { level.world.pause_platform(ferry) }
  expect level.ride(5) == List.filled(5, (29, 100))
  for _ in 0..each(1, 2) { level.world.resume_platform(ferry) }
  expect level.ride(3) == [(32, 100), (36, 100), (39, 100)]
}

test "a paused platform still blocks" {
  var level = Level(10, 10)
  level.add_slab([(50, 150, 10), (100, 150, 10)])
  level.world.pause_platform(0)
  level.add_hero(30, 146, height: 14)
  expect level.play(10, hold_right)[9].x == 40
}

test "a redirected ferry takes its rider to the new path, once any pause is over" {
  var level = under_way()
  is_paused = each(false, true)
  if is_paused { level.world.pause_platform(ferry) }
  level.world.redirect_platform(ferry, 4, path_of([(19, 90, 2), (19, 80, 2)]))
  expect (level.world.platform(ferry).left, level.world.platform(ferry).top) == (29, 100)
  if is_paused {
    expect level.ride(5) == List.filled(5, (29, 100))
    level.world.resume_platform(ferry)
  }

  expect level.ride(4) == [(27, 98), (24, 95), (22, 93), (19, 90)]
  expect level.ride(5) == [(19, 85), (19, 80), (19, 85), (19, 90), (19, 85)]
}

test "a platform can be redirected again on its way, and stays at a lone waypoint" {
  var level = under_way()
  level.world.redirect_platform(ferry, 4, path_of([(19, 90, 2), (19, 80, 2)]))
  expect level.ride(2)[1] == (24, 95)
  level.world.redirect_platform(ferry, 2, path_of([(30, 99, each(1, 3))]))
  expect level.ride(9) == [(27, 97)] + List.filled(8, (30, 99))
}

test "redirecting refuses an unknown id before an empty path, and then changes nothing" {
  var level = under_way()
  before = copy level
  expect level.world.redirect_platform(each(-1, 1), 4, []) fails :unknown_platform
  expect level.world.redirect_platform(ferry, 4, []) fails :empty_path
  expect level == before
}

test "a door crushes a hero, whose report says so until the tick after the door is removed" {
  var level = Level(10, 10)
  level.add_slab([(32, 100, 1)])
  level.add_hero(35, 146, height: 14)
  calm = level.report()
  crushed = Report { ..calm, events: Events { crushed: true } }
  level.world.redirect_platform(0, 2, path_of([(32, 150, 1)]))
  expect level.play_keys("...") == [calm, crushed, crushed]
  level.world.remove_platform(0)
  expect level.report() == crushed
  expect level.play_keys(".") == [calm] and calm.events == Events {}
}
