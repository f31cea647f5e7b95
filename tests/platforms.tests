// Pausing, redirecting and removing platforms while a level is played.

import /platformer { Report }
import /src/character { Events }
import ./levels { Level, hold_right, path_of }

const ferry = 0

// Plays some ticks, in which the hero has to stay on the ferry, and returns where that was.
fn Level.ride(edit self, ticks: Int) -> List<(Int, Int)> {
  var places = List<(Int, Int)>()
  for _ in 0..ticks {
    report = @tick()
    deck = @world.platform(ferry)
    expect (report.x, report.y) == (deck.left + 4, deck.top - 14)
    expect report.footing == :platform(ferry) and report.events == Events {}
    places.push((deck.left, deck.top))
  }

  places
}

// The hero has been riding the ferry for four ticks.
fn under_way() -> Level {
  var level = Level(10, 10)
  level.add_slab([(16, 100, 30), (116, 100, 30)])
  level.add_hero(20, 86, height: 14)
  expect level.ride(4)[3] == (29, 100)
  level
}

test "a paused ferry waits with its rider, and goes on from the same point" {
  var level = under_way()
  for _ in 0..each(1, 2) { level.world.pause_platform(ferry) }
  expect level.ride(5) == List.filled(5, (29, 100))
  for _ in 0..each(1, 2) { level.world.resume_platform(ferry) }
  expect level.ride(3) == [(32, 100), (36, 100), (39, 100)]
}

test "a paused platform still blocks" {
  var level = Level(10, 10)
  level.add_slab([(50, 150, 10), (100, 150, 10)])
  level.world.pause_platform(0)
  level.add_hero(30, 146, height: 14)
  expect level.play(10, hold_right)[9].x == 40
}

test "a redirected ferry takes its rider to the new path, once any pause is over" {
  var level = under_way()
  is_paused = each(false, true)
  if is_paused { level.world.pause_platform(ferry) }
  level.world.redirect_platform(ferry, 4, path_of([(19, 90, 2), (19, 80, 2)]))
  expect (level.world.platform(ferry).left, level.world.platform(ferry).top) == (29, 100)
  if is_paused {
    expect level.ride(5) == List.filled(5, (29, 100))
    level.world.resume_platform(ferry)
  }

  expect level.ride(4) == [(27, 98), (24, 95), (22, 93), (19, 90)]
  expect level.ride(5) == [(19, 85), (19, 80), (19, 85), (19, 90), (19, 85)]
}

test "a platform can be redirected again on its way, and stays at a lone waypoint" {
  var level = under_way()
  level.world.redirect_platform(ferry, 4, path_of([(19, 90, 2), (19, 80, 2)]))
  expect level.ride(2)[1] == (24, 95)
  level.world.redirect_platform(ferry, 2, path_of([(30, 99, each(1, 3))]))
  expect level.ride(9) == [(27, 97)] + List.filled(8, (30, 99))
}

test "redirecting refuses an unknown id before an empty path, and then changes nothing" {
  var level = under_way()
  before = copy level
  expect level.world.redirect_platform(each(-1, 1), 4, []) fails :unknown_platform
  expect level.world.redirect_platform(ferry, 4, []) fails :empty_path
  expect level == before
}

test "a door crushes a hero, whose report says so until the tick after the door is removed" {
  var level = Level(10, 10)
  door = 0
  level.add_slab([(32, 100, 1)])
  level.add_hero(35, 146, height: 14)
  calm = level.report()
  crushed = Report { ..calm, events: Events { crushed: true } }
  level.world.redirect_platform(door, 2, path_of([(32, 150, 1)]))
  expect level.play_keys("...") == [calm, crushed, crushed]
  level.world.remove_platform(door)
  expect level.report() == crushed
  expect level.play_keys(".") == [calm] and calm.events == Events {}
}

test "a rider keeps its platform and that platform's id when any other is removed" {
  var level = Level(10, 10)
  for id in 0..5 {
    level.add_slab([(16, 20 + 30 * id, 10), (26 + 10 * id, 20 + 30 * id, 10)])
  }

  level.add_hero(20, 66, height: 14)
  var kept = copy level
  removed = each([0, 1], [3, 0], [4, 3])
  for id in removed {
    level.world.remove_platform(id)
    expect level.report().footing == :platform(2)
    expect level.play_keys("...") == kept.play_keys("...")
  }

  for id in 0..5 {
    if not removed.has(id) { expect level.world.platform(id) == kept.world.platform(id) }
  }
}
