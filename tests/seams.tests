// Riders that are scraped or pushed along a platform that's built of several pieces.

import random
import /platformer { Report }
import /src/character { Events, Footing }
import /src/rect { Rect }
import /src/scene { PlatformKind }
import /src/tile { Tile }
import ./levels { Level, hero, signed }

test "a rider that a wall scrapes over the seam of a sinking lift stays on it" {
  var level = Level(10, 10, List.filled_by(10, row => (5, row, Tile.solid)))
  level.add_slab([(30, 50, 20), (70, 110, 20)])
  level.add_slab([(62, 50, 20), (102, 110, 20)])
  level.add_hero(70, 26)
  for at, report in level.play(20) {
    expect (report.x, report.y) == (70, 29 + 3 * at) and report.events == Events {}
    expect report.footing == Footing.platform(if at < 8 { 1 } else { 0 })
  }
}

// A crouching hero has sunk for two ticks over the seam of a lift, on the older of its two pieces.
fn astride_seam() -> Level {
  var level = Level(10, 10)
  for x in [30, 62] { level.add_slab([(x, 50, 20), (x, 110, 20)]) }
  level.add_hero(57, 26)
  level.world.set_height(hero, 12)
  level.expect_ride(0, [41, 44])
  level
}

// Plays a tick for each y, which has to leave the hero there on this piece, with no event.
fn Level.expect_ride(edit self, piece: Int, ys: [Int]) {
  for y in ys {
    report = @tick()
    expect (report.x, report.y) == (57, y) and report.events == Events {}
    expect report.footing == :platform(piece)
  }
}

test "a rider over a seam is at once on the other piece if its own is removed" {
  var level = astride_seam()
  level.world.remove_platform(0)
  expect level.report().footing == :platform(1)
  level.expect_ride(1, [47, 50])
}

test "a rider over a seam stays with the piece that's paused, and goes on with it" {
  var level = astride_seam()
  level.world.pause_platform(1)
  level.expect_ride(1, [44, 44])
  level.world.resume_platform(1)
  level.expect_ride(1, [47, 50])
}

const ticks = 6

// Cuts a box into upright strips, which come in any order.
fn random_pieces(edit rng: random.Rng, whole: Rect) -> List<Rect> {
  var pieces = List<Rect>(), left = whole.left
  while left < whole.right {
    right = min(left + 1 + rng.below(40), whole.right)
    pieces.push(Rect { ..whole, left, right })
    left = right
  }

  rng.shuffle(edit pieces)
  pieces
}

// The id of the first platform that's added to a pen.
const lift_id = 3

// Returns a level that has x from 562 to 580 between two walls of tiles, or two tall platforms that
// move together. It also has a one-way shelf, which mustn't take a rider off a rising lift.
fn random_pen(edit rng: random.Rng, speed: Int, shelf_y: Int) -> Level {
  has_walls = rng.below(2) == 0
  columns: List<Int> = if has_walls { [34, 37] } else { [] }
  walls = columns.flat_map(column => List.filled_by(70, row => (column, row, Tile.solid)))
  var level = Level(75, 70, walls)
  (push, y) = (signed(edit rng, speed), if has_walls { -2000 } else { 0 })
  for x in [560, 580] {
    level.add_shuttle(:solid, Rect.at(x, y, 2, 1120), push, 0, ticks)
  }

  level.add_shuttle(:one_way, Rect.at(0, shelf_y, 1200, 1), 0, 0, ticks)
  level
}

test "a lift carries a rider in the same way, however it's cut into pieces" (seed: u32) {
  var rng = random.new(seed)
  for _ in 0..30 {
    speed = [3, 12, 80][rng.below(3)]
    (dx, dy) = (signed(edit rng, speed), signed(edit rng, speed))
    lift = Rect.at(550 - rng.below(150), 540, 200, 8)

    shelf_y = lift.top - max(dy.abs(), 1) * (1 + rng.below(ticks))
    var whole = random_pen(edit rng, speed, shelf_y)
    var cut = copy whole
    whole.add_shuttle(PlatformKind.all[rng.below(2)], lift, dx, dy, ticks)
    for piece in random_pieces(edit rng, lift) {
      cut.add_shuttle(PlatformKind.all[rng.below(2)], piece, dx, dy, ticks)
    }

    whole.add_hero(566, lift.top - 24)
    cut.add_hero(566, lift.top - 24)
    for _ in 0..ticks {
      (wanted, report) = (whole.play(1)[0], cut.play(1)[0])
      expect Report { ..report, footing: wanted.footing } == wanted
      if wanted.footing != :platform(lift_id) { break }
      expect report.footing is :platform(id) and id >= lift_id
    }
  }
}

test "a rider isn't taken over a gap that it would fall into, or by a piece that sinks faster" {
  (gap, dy, y) = each((9, 3, 79), (10, 3, 77), (0, 5, 77))
  var level = Level(20, 10, List.filled_by(10, row => (5, row, Tile.solid)))
  level.add_shuttle(:solid, Rect.at(70, 100, 32, 8), 30, 3)
  level.add_shuttle(:solid, Rect.at(38 - gap, 100, 32, 8), 30, dy)
  level.add_hero(70, 76)
  report = level.play(1)[0]
  expect (report.x, report.y) == (70, y) and (report.footing is :air) == (y == 77)
}

test "a rider that's pushed up or down a step of one subpixel sinks with the next piece" {
  step = each(-1, 1)
  var level = Level(20, 20)
  level.add_shuttle(:solid, Rect.at(68, 100, 32, 8), 0, 3)
  level.add_shuttle(:solid, Rect.at(100, 100 + step, 32, 8), 0, 3)
  level.add_shuttle(:solid, Rect.at(80, 0, 8, 320), 16, 0)
  level.add_hero(88, 76)
  report = level.play(1)[0]
  expect (report.x, report.y) == (104, 79 + step) and report.events == Events {}
  expect report.footing == Footing.platform(1)
}

test "a rider that's pushed onto a belt sinks with it, whatever the belt's speed across" {
  var level = Level(20, 20)
  level.add_shuttle(:solid, Rect.at(68, 100, 32, 8), 0, 3)
  level.add_shuttle(:solid, Rect.at(100, 100, 32, 8), each(-5, 0, 5), 3)
  level.add_shuttle(:solid, Rect.at(80, 0, 8, 320), 16, 0)
  level.add_hero(88, 76)
  report = level.tick()
  expect (report.x, report.y) == (104, 79) and report.events == Events {}
  expect report.footing == Footing.platform(1)
}
