// Plays random games through the exports, and checks the rules from what a game can see.

import random
import /platformer { Report, World }
import /src/character { Buttons, Tuning }
import /src/jump { JumpWindows }
import /src/model { thickness }
import /src/platform { Waypoint }
import /src/rect { Rect, max_number }
import /src/scene { PlatformKind }
import /src/tile { Tile }

const side = 10

// The hero starts above an unbroken floor in this row, and left of an unbroken wall in this column.
const barrier = 8

data Game {
  world: World,
  tiles: List<Tile>,
  tile_size: Int,
  kinds: List<PlatformKind>,
  width: Int,
  height: Int,
}

// Most speeds are less than a tile, and some are far more than the map.
fn random_speed(edit rng: random.Rng, tile_size: Int) -> Int {
  match rng.below(12) {
    0 => max_number
    1 => rng.below(side * tile_size)
    else => rng.below(tile_size + 1)
  }
}

fn random_tuning(edit rng: random.Rng, tile_size: Int) -> Tuning {
  Tuning {
    run_speed: random_speed(edit rng, tile_size),
    ground_acceleration: random_speed(edit rng, tile_size),
    air_acceleration: random_speed(edit rng, tile_size),
    gravity: random_speed(edit rng, tile_size).ceil_div(4),
    fall_speed: random_speed(edit rng, tile_size),
    jump_speed: random_speed(edit rng, tile_size),
    released_jump_speed: random_speed(edit rng, tile_size),
    windows: JumpWindows { grace_ticks: rng.below(5), buffer_ticks: rng.below(5) },
  }
}

// Platform 0, if there is one, is a thin lift that's as wide as the map.
fn random_game(edit rng: random.Rng) -> Game {
  tile_size = [1, 5, 16, 4096, max_number / side][rng.below(5)]
  tiles = List.filled_by(side * side, at => {
    if at % side == barrier { return Tile.solid }
    if at / side == barrier { return [Tile.solid, Tile.one_way][rng.below(2)] }
    if rng.below(4) == 0 { Tile.all[rng.below(Tile.all.size)] } else { Tile.empty }
  })

  var world = World.new(tiles, side, tile_size)
  extent = side * tile_size
  kinds = List.filled_by(rng.below(5), _ => PlatformKind.all[rng.below(2)])
  for id, kind in kinds {
    path = List.filled_by(1 + rng.below(3), _ => Waypoint {
      x: if id == 0 { 0 } else { rng.below(extent) - tile_size },
      y: rng.below(extent),
      ticks: 1 + rng.below(60),
    })

    width = if id == 0 { extent } else { 1 + rng.below(3 * tile_size) }
    _ = world.add_platform(kind, width, if id == 0 { 1 } else { 1 + rng.below(tile_size) }, path)
  }

  (width, height) = (1 + rng.below(tile_size), 1 + rng.below(2 * tile_size))
  Game { world, tiles, tile_size, kinds, width, height }
}

fn Game.add_hero(edit self, edit rng: random.Rng, tuning: Tuning) -> Int {
  loop {
    (x, y) = (rng.below(6 * @tile_size), rng.below(6 * @tile_size))
    return @world.add_character(x, y, @width, @height, tuning) catch :no_room { continue }
  }
}

fn Game.check_position(self, hero: Report) {
  box = Rect.at(hero.x, hero.y, @width, @height)
  expect Rect.at(0, 0, barrier * @tile_size, barrier * @tile_size).contains(box)
  for at, tile in @tiles {
    square = Rect.at(at % side * @tile_size, at / side * @tile_size, @tile_size, @tile_size)
    if not square.overlaps(box) { continue }

    // A tile is thickest at one end of the columns that the hero covers.
    for x in [max(box.left, square.left), min(box.right, square.right) - 1] {
      solid = thickness(tile, @tile_size, x - square.left)
      expect solid == 0 or box.bottom <= square.bottom - solid
    }
  }

  for id, kind in @kinds {
    if kind is :solid and @world.platform(id).overlaps(box) { expect hero.events.crushed }
  }

  if @kinds.is_empty() { expect not hero.events.crushed }
}

type Side = above | below

// Returns none if there's no lift, or if it's solid and inside the hero, which is a crush.
fn Game.side_of_lift(self, hero: Report) -> Side? {
  kind = try @kinds.first()
  lift = @world.platform(0)
  if hero.y + @height <= lift.top { return :above }
  if kind is :one_way or hero.y >= lift.bottom { :below } else { none }
}

test "nobody gets through a floor or a wall, and jumps fire just when they should" (seed: u32) {
  var rng = random.new(seed)
  var game = random_game(edit rng)
  tuning = random_tuning(edit rng, game.tile_size)
  id = game.add_hero(edit rng, tuning)

  // The latest ticks since the last jump that had a press, and that began on the ground.
  var pressed_at: Int? = none, grounded_at: Int? = none, was_held = false
  for tick in 0..150 {
    if rng.below(12) == 0 {
      x = random_speed(edit rng, game.tile_size) * (rng.below(3) - 1)
      y = random_speed(edit rng, game.tile_size) * (rng.below(3) - 1)
      game.world.set_velocity(id, x, y)
    }

    if rng.below(12) == 0 {
      game.world.set_velocity_x(id, random_speed(edit rng, game.tile_size) * (rng.below(3) - 1))
    }

    buttons = Buttons { left: rng.below(3) == 0, right: rng.below(3) == 0, jump: rng.below(5) == 0 }
    before = game.world.character(id)
    side_before = game.side_of_lift(before)
    game.world.set_buttons(id, buttons)
    game.world.tick()
    after = game.world.character(id)

    game.check_position(after)
    match (side_before, game.side_of_lift(after)) {
      (some(:above), some(:below)) => expect after.events.crushed
      (some(:below), some(:above)) => expect after.events.crushed or game.kinds[0] is :one_way
      else => {}
    }

    if buttons.jump and not was_held { pressed_at = tick }
    if before.footing is not :air or before.events.landed { grounded_at = tick }
    was_held = buttons.jump
    is_wanted = pressed_at is some(at) and tick - at <= tuning.windows.buffer_ticks
    is_allowed = grounded_at is some(at) and tick - at <= tuning.windows.grace_ticks
    expect after.events.jumped == (is_wanted and is_allowed)
    if after.events.jumped { (pressed_at, grounded_at) = (none, none) }
  }
}
