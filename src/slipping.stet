// Says, for claims, what it is to slip through a floor or a ceiling. Nothing here is built, and it
// shares no helper with the code that it judges.

part proofs/slipping

import ./rect { Rect }
import ./scene { Deck, Scene }
import ./terrain { Terrain, clear_has_no_solid, fall_has_no_floor }

spec fn is_in_line(box: Rect, other: Rect) -> Bool {
  box.left < other.right and other.left < box.right
}

// Whether a box that was over a floor is still in line with it, and has its feet below the top. The
// floor may have moved too, to `floor_after`.
pub spec fn falls_through(from: Rect, floor: Rect, to: Rect, floor_after: Rect) -> Bool {
  is_in_line(from, floor)
    and from.bottom <= floor.top
    and is_in_line(to, floor_after)
    and to.bottom > floor_after.top
}

// The same for a ceiling.
pub spec fn rises_through(from: Rect, ceiling: Rect, to: Rect, ceiling_after: Rect) -> Bool {
  is_in_line(from, ceiling)
    and from.top >= ceiling.bottom
    and is_in_line(to, ceiling_after)
    and to.top < ceiling_after.bottom
}

// Whether the rectangle's top row is all floor. That may be a whole storey, one one-way tile, or a
// single subpixel of a slope.
spec fn is_floor(terrain: Terrain, floor: Rect) -> Bool {
  every x in floor.left..floor.right { terrain.is_floor_at(x, floor.top) }
}

spec fn is_ceiling(terrain: Terrain, ceiling: Rect) -> Bool {
  every x in ceiling.left..ceiling.right { terrain.is_solid_at(x, ceiling.bottom - 1) }
}

// Whether a box's move takes it through no floor and no ceiling of tiles.
pub spec fn tiles_hold(terrain: Terrain, from: Rect, to: Rect) -> Bool {
  opaque
  every strip: Rect {
    not (is_floor(terrain, strip) and falls_through(from, strip, to, strip))
      and not (is_ceiling(terrain, strip) and rises_through(from, strip, to, strip))
  }
}

// The same for a platform that ends at `after`. A one-way platform is no ceiling.
pub spec fn deck_holds(deck: Deck, after: Rect, from: Rect, to: Rect) -> Bool {
  not falls_through(from, deck.box, to, after)
    and not (deck.kind is :solid and rises_through(from, deck.box, to, after))
}

// The same for all the tiles, and for platforms that stand still.
pub spec fn scene_holds(scene: Scene, from: Rect, to: Rect) -> Bool {
  tiles_hold(scene.terrain, from, to)
    and every deck in scene.decks { deck_holds(deck, deck.box, from, to) }
}

// Whether `middle` is on the way from `from` to `to`, as far as x goes.
pub spec fn is_between(from: Rect, middle: Rect, to: Rect) -> Bool {
  middle.has_size_of(from)
    and to.has_size_of(from)
    and min(from.left, to.left) <= middle.left <= max(from.left, to.left)
}
