// Shows that a sweep passes no wall, and that sweeps can be joined.

part of walls

pub proof fn sweep_meets_walls(scene: Scene, from: Rect, to: Rect) {
  spec dx = to.left - from.left

  require to.is_shift_of(from, dx, 0) and scene.terrain.is_clear(from.span(dx, 0))
  require every deck in scene.decks {
    deck.blocks(from.area()) or not deck.blocks(from.span(dx, 0))
  }

  claim walls_hold(scene, from, to, 0)

  clear_has_no_solid(scene.terrain, from.span(dx, 0))
  prove every wall: Rect {
    not (is_wall(scene.terrain, wall) and gets_through(from, wall, to, wall, 0))
  } by {
    spec x = if dx > 0 { wall.left } else { wall.right - 1 }
    prove scene.terrain.is_solid_at(x, max(from.top, wall.top))
  }
}

// A move straight up or down passes no wall.
pub proof fn upright_meets_no_wall(terrain: Terrain, from: Rect, to: Rect, reach: Int) {
  require to.left == from.left and to.right == from.right

  about tile_walls_hold(terrain, from, to, reach)
  claim tile_walls_hold(terrain, from, to, reach)
}

// What holds for a reach holds for a longer one, and wherever in the same columns the box ends.
pub proof fn tile_walls_still_hold(
  terrain: Terrain,
  from: Rect,
  to: Rect,
  reach: Int,
  other: Rect,
  longer: Int,
) {
  require tile_walls_hold(terrain, from, to, reach) and reach <= longer
  require other.left == to.left and other.right == to.right

  about tile_walls_hold(terrain, from, to, reach), tile_walls_hold(terrain, from, other, longer)
  claim tile_walls_hold(terrain, from, other, longer)
}

// Two moves make one, whose reach is the sum of theirs.
pub proof fn tile_walls_hold_joined(
  terrain: Terrain,
  from: Rect,
  middle: Rect,
  to: Rect,
  first: Int,
  second: Int,
) {
  require tile_walls_hold(terrain, from, middle, first)
    and tile_walls_hold(terrain, middle, to, second)
  require middle.has_size_of(from) and (middle.top - from.top).abs() <= first and second >= 0

  about tile_walls_hold(terrain, from, middle, first), tile_walls_hold(terrain, middle, to, second)
  claim tile_walls_hold(terrain, from, to, first + second)
}
