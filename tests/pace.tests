// A hero that keeps pace with a platform, and so is in line with it all through a tick.

import random
import /platformer { Report }
import /src/character { Events, Footing, Tuning }
import /src/rect { Rect }
import /src/scene { PlatformKind }
import /src/tile { Tile }
import ./levels { Level, hero, hold_jump, signed, tuning, weightless }

const landed = Events { landed: true }

// Adds the hero at (x, y), and returns its report from one tick after a launch.
fn throw(take level: Level, x: Int, y: Int, velocity_x: Int, velocity_y: Int) -> Report {
  level.add_hero(x, y)
  level.world.set_velocity(hero, velocity_x, velocity_y)
  level.play(1)[0]
}

fn with_ferry(kind: PlatformKind, end_x: Int, ticks: Int) -> Level {
  var level = Level(30, 30)
  level.add_slab([(50, 100, ticks), (end_x, 100, ticks)], kind)
  level
}

test "a hero that falls at a ferry's speed lands on it" {
  report = throw(with_ferry(each(PlatformKind.all), 370, 10), 61, 75, 34, 12)
  expect (report.x, report.y) == (93, 76) and (report.velocity_x, report.velocity_y) == (32, 0)
  expect report.footing == :platform(0) and report.events == landed
}

test "a hero lands on a ferry's back edge, and misses it from just behind" {
  (x, end, events) = each((42, (50, 76), landed), (40, (48, 81), Events {}))
  report = throw(with_ferry(:one_way, 130, 10), x, 75, 10, 6)
  expect (report.x, report.y) == end and report.events == events
}

test "a dive doesn't go through a fast solid ferry" {
  report = throw(with_ferry(:solid, 350, 3), 61, 75, 102, 100)
  expect (report.x, report.y) == (161, 76) and report.events == landed
}

test "a dive misses a ferry that leaves from under it" {
  report = throw(with_ferry(each(PlatformKind.all), 350, 3), 61, 75, 0, 100)
  expect (report.x, report.y) == (61, 175) and (report.velocity_x, report.velocity_y) == (0, 100)
  expect report.footing is :air and report.events == Events {}
}

test "a ferry is stretched only for the hero that keeps pace with it" {
  var level = with_ferry(:solid, 370, 10)
  for y in [75, 75, 76] { level.add_hero(61, y) }
  (pacer, dropper, rider) = (0, 1, 2)
  level.world.set_velocity(pacer, 34, 12)
  level.world.set_velocity(dropper, 0, 12)
  level.world.tick()

  aboard = Report {
    x: 93,
    y: 76,
    velocity_x: 0,
    velocity_y: 0,
    footing: :platform(0),
    events: Events {},
    height: 24,
  }

  expect level.report(rider) == aboard
  expect level.report(pacer) == Report { ..aboard, velocity_x: 32, events: landed }
  expect level.report(dropper) == Report { ..aboard, x: 61, y: 87, velocity_y: 12, footing: :air }
}

test "a hero that rises under a fast ferry hits it, unless it's one-way" {
  (kind, y, velocity_y) = each((PlatformKind.solid, 108, 0), (PlatformKind.one_way, 10, -99))
  report = throw(with_ferry(kind, 350, 3), 61, 109, 102, -100)
  expect (report.x, report.y) == (161, y)
  expect (report.velocity_x, report.velocity_y) == (100, velocity_y)
  expect report.events == Events { hit_ceiling: kind is :solid }
}

test "a hero that rises beside a lift is stopped by its side" {
  var level = Level(30, 60)
  level.add_slab([(100, 700, 10), (100, 60, 10)], width: 8, height: 32)
  report = throw(level, 89, 704, 42, -65)
  expect (report.x, report.y) == (90, 640) and (report.velocity_x, report.velocity_y) == (0, -64)
  expect report.footing == Footing.air and report.events == Events {}
}

test "a hero that jumps on a ferry and is given its speed lands on it again" {
  var level = Level(300, 20)
  level.add_slab([(16, 100, 50), (3216, 100, 50)], :one_way)
  level.add_hero(27, 76, Tuning { ..tuning, air_acceleration: 0 })
  expect level.play(1, hold_jump)[0].events.jumped

  level.world.set_velocity_x(hero, 64)
  reports = level.play(17, hold_jump)
  expect reports[..16].all(report => report.events == Events {})
  expect (reports[16].x, reports[16].y) == (1179, 76) and reports[16].events == landed
}

test "a hero that a wall keeps from following a ferry falls behind it" {
  var level = Level(30, 30, List.filled_by(30, row => (5, row, Tile.solid)))
  level.add_slab([(50, 100, 10), (370, 100, 10)], each(PlatformKind.all))
  report = throw(level, 69, 60, 34, 24)
  expect (report.x, report.y) == (70, 84) and report.events == Events {}
}

test "a hero that's thrown through a stack of ferries lands on the first" {
  var level = Level(30, 30)
  for y in [140, 100, 120] {
    level.add_slab([(50, y, 3), (350, y, 3)], each(PlatformKind.all))
  }

  report = throw(level, 61, 75, 102, 100)
  expect (report.x, report.y) == (161, 76) and report.footing == :platform(1)
}

test "a dive that outruns a ferry lands on the next piece, if that moves just as the ferry does" {
  (dx, y) = each((100, 76), (99, 175))
  var level = with_ferry(:solid, 350, 3)
  level.add_shuttle(:solid, Rect.at(82, 100, 32, 8), dx, 0)
  report = throw(level, 61, 75, 132, 100)
  expect (report.x, report.y) == (191, y)
}

test "a one-way piece is no part of a ferry's underside" {
  (kind, y) = each((PlatformKind.solid, 108), (PlatformKind.one_way, 10))
  var level = with_ferry(:solid, 350, 3)
  level.add_shuttle(kind, Rect.at(82, 100, 32, 8), 100, 0)
  report = throw(level, 61, 109, 132, -100)
  expect (report.x, report.y) == (191, y)
}

test "a press crushes a hero that keeps pace under it" {
  var level = Level(30, 10)
  level.add_slab([(50, 120, 1), (150, 200, 1)])
  report = throw(level, 61, 136, 102, 0)
  expect (report.x, report.y) == (161, 136) and report.events == Events { crushed: true }
}

test "a hero that dives off the back of a ferry lands on the still platform that's under it" {
  var level = with_ferry(:one_way, 350, 3)
  level.add_slab([(30, 120, 1)], each(PlatformKind.all))
  report = throw(level, 41, 76, -102, 100)
  expect (report.x, report.y) == (41, 96)
  expect report.footing == :platform(1) and report.events == landed
}

test "a hero that's pushed uphill is crushed against a lift that rises with it" {
  var level = Level(20, 10, List.filled_by(6, at => (2 + at, 9 - at, Tile.slope_up)))
  level.add_slab([(14, 0, 1), (78, 0, 1)], width: 8, height: 160)
  level.add_slab([(70, 130, 1), (70, 66, 1)], width: 4, height: 20)
  report = throw(level, 22, 136, 0, 0)
  expect (report.x, report.y) == (60, 98) and report.events.crushed
}

test "a hero that falls beside a sinking lift steps onto it from one subpixel down, and not two" {
  (y, end) = each((77, (91, 79)), (78, (90, 81)))
  var level = Level(30, 30)
  level.add_slab([(100, 100, 10), (100, 130, 10)])
  report = throw(level, 89, y, 4, 2)
  expect (report.x, report.y) == end
}

test "a hero gets right over a sinking lift from one subpixel down, and meets its side from two" {
  (y, end, velocity_x) = each((77, (119, 83), 30), (78, (90, 84), 0))
  var level = Level(30, 30)
  level.add_slab([(100, 100, 10), (100, 120, 10)], width: 8, height: 32)
  report = throw(level, 89, y, 32, 6)
  expect (report.x, report.y) == end and (report.velocity_x, report.velocity_y) == (velocity_x, 6)
  expect report.footing is :air and report.events == Events {}
}

test "a lift that rises with a hero is a wall, even one subpixel below its top" {
  var level = Level(30, 60)
  level.add_slab([(100, 700, 10), (100, 60, 10)], width: 8, height: 32)
  report = throw(level, 89, 677, 42, -65)
  expect (report.x, report.y) == (90, 613) and report.velocity_x == 0
}

test "a hero on a ledge walks onto a lift that has sunk to a step of one subpixel" {
  var level = Level(30, 30, [(5, 7, Tile.solid)])
  level.add_slab([(96, 110, 10), (96, 120, 10)])
  report = throw(level, 86, 88, 4, 0)
  expect (report.x, report.y) == (88, 87) and report.footing == :platform(0)
}

test "a hero that's pushed downhill lands on a platform that keeps pace under it" {
  var level = Level.drawn(["....", "....", "#D..", "##D."])
  level.add_small_hero(10, 16)
  level.add_shuttle(:solid, Rect.at(6, 10, 4, 10), 12, 0)
  level.add_shuttle(each(PlatformKind.all), Rect.at(11, 21, 3, 1), 12, 0)
  report = level.tick()
  expect (report.x, report.y + 4) == (22, 21) and report.footing == :platform(1)
  expect report.events == Events {}
}

test "a rider that's carried uphill doesn't pass a roof that keeps pace over it" {
  var level = Level.drawn(["....", "....", "..U#", ".U##", "####"])
  level.add_shuttle(:solid, Rect.at(6, 40, 4, 1), 16, 0)
  level.add_shuttle(:solid, Rect.at(6, 34, 4, 1), 16, 0)
  level.add_small_hero(6, 36)
  report = level.tick()
  expect (report.x, report.y) == (7, 35) and report.footing is :tiles
  expect report.events == Events {}
}

test "a roof that outruns a hero doesn't keep it from being pushed uphill" {
  var level = Level.drawn(["....", "....", ".U##"])
  level.add_small_hero(6, 26)
  level.add_shuttle(:solid, Rect.at(2, 10, 4, 20), 8, 0)
  level.add_shuttle(:solid, Rect.at(6, 24, 4, 1), 30, 0)
  report = level.tick()
  expect (report.x, report.y) == (14, 18) and report.events == Events {}
}

test "a roof that a hero outruns doesn't keep it from being pushed uphill" {
  var level = Level.drawn(["....", "....", "..U#"])
  level.add_small_hero(4, 26)
  level.add_shuttle(:solid, Rect.at(0, 10, 4, 20), 20, 0)
  level.add_shuttle(:solid, Rect.at(4, 24, 4, 1), 5, 0)
  report = level.tick()
  expect (report.x, report.y) == (24, 18) and report.events == Events {}
}

// A box, and how far it's to move in a tick.
data Mover { box: Rect, dx: Int, dy: Int }

// Swaps x and y, which makes a floor or a ceiling into a wall.
fn Mover.turned(self) -> Mover {
  box = Rect { left: @box.top, top: @box.left, right: @box.bottom, bottom: @box.right }
  Mover { box, dx: @dy, dy: @dx }
}

// Plays one tick of a weightless hero among these platforms, in the middle of an empty map.
fn meet(flier: Mover, platforms: [Mover], kind: PlatformKind) -> Report {
  var level = Level.drawn(["."], 1_000_000_000)
  for Mover { box, dx, dy } in platforms { level.add_shuttle(kind, box, dx, dy, ticks: 1) }

  box = flier.box
  _ = level.world.add_character(box.left, box.top, box.width(), box.height(), weightless)
  level.world.set_velocity(hero, flier.dx, flier.dy)
  level.tick()
}

// A hero that's over or under a platform, and shares at least two columns with it all through a
// tick. `pieces` make up the same platform.
data Race { flier: Mover, platform: Mover, pieces: List<Mover> }

fn random_race(edit rng: random.Rng) -> Race {
  size = [4, 40, 1_000_000][rng.below(3)]
  speed = size * [1, 10, 200][rng.below(3)]
  deck = Rect.at(500_000_000, 500_000_000, 2 + rng.below(3 * size), 1 + rng.below(size))
  platform = Mover {
    box: deck,
    dx: signed(edit rng, speed),
    dy: signed(edit rng, speed) * rng.below(2),
  }

  (width, height) = (2 + rng.below(size), 1 + rng.below(size))
  places = deck.width() + width - 3
  (first_x, last_x) = (rng.below(places), rng.below(places))
  gap = 1 + rng.below(size)
  y = if rng.below(2) == 0 { deck.top - gap - height } else { deck.bottom + gap }
  box = Rect.at(deck.left - width + 2 + first_x, y, width, height)
  flier = Mover { box, dx: platform.dx + last_x - first_x, dy: signed(edit rng, speed) }

  seam = deck.left + 1 + rng.below(deck.width() - 1)
  halves = [Rect { ..deck, right: seam }, Rect { ..deck, left: seam }]
  Race { flier, platform, pieces: halves.map(half => Mover { ..platform, box: half }) }
}

test "a hero meets a top or an underside as it would if neither moved across" (seed: u32) {
  var rng = random.new(seed)
  for _ in 0..100 {
    Race { flier, platform, pieces } = random_race(edit rng)
    kind = PlatformKind.all[rng.below(2)]

    // A one-way platform that sinks past a hero wasn't met from above, so it needn't stop it.
    if kind is :one_way and platform.box.top < flier.box.top and platform.dy > 0 { continue }

    still = meet(Mover { ..flier, dx: 0 }, [Mover { ..platform, dx: 0 }], kind)
    wanted = Report { ..still, x: still.x + flier.dx, velocity_x: flier.dx }
    expect meet(flier, [platform], kind) == wanted

    report = meet(flier, pieces, kind)
    expect (report.footing is :air) == (wanted.footing is :air)
    expect Report { ..report, footing: wanted.footing } == wanted
  }
}

test "a hero meets a side as it would if neither moved up or down" (seed: u32) {
  var rng = random.new(seed)
  for _ in 0..100 {
    race = random_race(edit rng)
    (flier, platform) = (race.flier.turned(), race.platform.turned())
    still = meet(Mover { ..flier, dy: 0 }, [Mover { ..platform, dy: 0 }], :solid)
    wanted = Report { ..still, y: still.y + flier.dy, velocity_y: flier.dy }
    expect meet(flier, [platform], :solid) == wanted
    expect meet(flier, race.pieces.map(piece => piece.turned()), :solid) == wanted
  }
}
