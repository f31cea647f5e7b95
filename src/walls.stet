// Says, for claims, what it is to get through a wall. A box may fairly go over or under one, so
// each claim has a `reach`, which is the most that the box can rise or sink.

part proofs/walls

import ./rect { Rect }
import ./scene { Deck, Scene }
import ./terrain { Terrain, clear_has_no_solid }

// Whether a box has got into or past a wall that it couldn't clear. The wall may have moved too, to
// `wall_after`.
pub spec fn gets_through(from: Rect, wall: Rect, to: Rect, wall_after: Rect, reach: Int) -> Bool {
  is_too_tall = wall.top < from.bottom - reach and from.top + reach < wall.bottom
  goes_right = from.right <= wall.left and to.right > wall_after.left
  goes_left = from.left >= wall.right and to.left < wall_after.right
  is_too_tall and (goes_right or goes_left)
}

// Whether the rectangle is all solid. It may be one subpixel thick, and may go beyond the map.
spec fn is_wall(terrain: Terrain, wall: Rect) -> Bool {
  every x in wall.left..wall.right {
    every y in wall.top..wall.bottom { terrain.is_solid_at(x, y) }
  }
}

pub spec fn tile_walls_hold(terrain: Terrain, from: Rect, to: Rect, reach: Int) -> Bool {
  opaque
  every wall: Rect {
    not (is_wall(terrain, wall) and gets_through(from, wall, to, wall, reach))
  }
}

// The same for a platform that ends at `after`. A one-way platform is no wall.
pub spec fn side_holds(deck: Deck, after: Rect, from: Rect, to: Rect, reach: Int) -> Bool {
  not (deck.kind is :solid and gets_through(from, deck.box, to, after, reach))
}

// Whether the box stays within its reach, and passes no wall of tiles and no still platform.
pub spec fn walls_hold(scene: Scene, from: Rect, to: Rect, reach: Int) -> Bool {
  to.has_size_of(from)
    and (to.top - from.top).abs() <= reach
    and tile_walls_hold(scene.terrain, from, to, reach)
    and every deck in scene.decks { side_holds(deck, deck.box, from, to, reach) }
}
