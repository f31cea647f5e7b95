// Shows that each kind of sweep passes nothing, and that sweeps can be joined.

part of slipping

// A box that stays level passes no floor and no ceiling.
pub proof fn level_holds(terrain: Terrain, from: Rect, to: Rect) {
  require to.top == from.top and to.bottom == from.bottom

  about tiles_hold(terrain, from, to)
  claim tiles_hold(terrain, from, to)
}

pub proof fn fall_holds(scene: Scene, from: Rect, to: Rect) {
  spec distance = to.top - from.top

  require distance >= 0 and to.is_shift_of(from, 0, distance)
  require scene.terrain.is_clear(from.path(:down, distance))
  require not scene.terrain.crosses_one_way(from.area(), distance)
  require every deck in scene.decks { not deck.catches(from, distance) }

  claim scene_holds(scene, from, to)

  fall_has_no_floor(scene.terrain, from, distance)
}

pub proof fn rise_holds(scene: Scene, from: Rect, to: Rect) {
  spec distance = from.top - to.top

  require distance >= 0 and to.is_shift_of(from, 0, -distance)
  require scene.terrain.is_clear(from.path(:up, distance))
  require every deck in scene.decks {
    deck.blocks(from.area()) or not deck.blocks(from.path(:up, distance))
  }

  claim scene_holds(scene, from, to)

  clear_has_no_solid(scene.terrain, from.path(:up, distance))
}

// A box that's lifted, and ends no higher than that and no lower than it began, passes nothing.
pub proof fn climb_holds(scene: Scene, from: Rect, lifted: Rect, to: Rect) {
  require scene_holds(scene, from, lifted)
    and lifted.left == from.left
    and lifted.right == from.right
  require lifted.top <= to.top and to.bottom <= from.bottom
  claim scene_holds(scene, from, to)
}

// A box that doesn't turn back can't leave a floor's columns and then come in under it.
pub proof fn tiles_hold_joined(terrain: Terrain, from: Rect, middle: Rect, to: Rect) {
  require tiles_hold(terrain, from, middle) and tiles_hold(terrain, middle, to)
  require is_between(from, middle, to)

  about tiles_hold(terrain, from, middle), tiles_hold(terrain, middle, to)
  claim tiles_hold(terrain, from, to)
}
