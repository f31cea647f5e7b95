// All that a box can run into at one instant: the tiles, and the platforms where they stand.

import ./rect { Area, Direction, Rect }
import ./terrain { Terrain }

pub type PlatformKind =
  // Blocks and pushes on all four sides.
  | solid
  // Only its top edge counts, and only for feet that are at or above it.
  | one_way

// A platform at one instant.
pub data Deck { box: Rect, kind: PlatformKind }

pub data Scene { terrain: read Terrain, decks: [Deck] }

pub fn Deck.supports(self, box: Rect) -> Bool {
  claim result == @catches(box, 1)

  @box.top == box.bottom and @box.shares_columns(box)
}

pub spec fn Deck.blocks(self, area: Area) -> Bool { @kind is :solid and area.overlaps(@box.area()) }

// Whether a fall of `distance` would take the box's feet through the top of the deck.
pub spec fn Deck.catches(self, box: Rect, distance: Int) -> Bool {
  box.left < @box.right and @box.left < box.right and box.bottom <= @box.top < box.bottom + distance
}

// Whether the area has nothing solid in it.
pub spec fn Scene.is_open(self, area: Area) -> Bool {
  @terrain.is_clear(area) and every deck in @decks { not deck.blocks(area) }
}

pub fn Scene.fits(self, box: Rect) -> Bool {
  claim result == @is_open(box.area())

  @terrain.fits(box) and not @decks.any(deck => deck.kind is :solid and deck.box.overlaps(box))
}

// Returns how much of `distance` the box can move before it touches something solid. A platform
// that has crushed the box, and so overlaps it, doesn't hold it.
pub fn Scene.room(self, box: Rect, direction: Direction, distance: Size) -> Size {
  proved require @terrain.is_clear(box.area())
  claim result <= distance and @terrain.is_clear(box.path(direction, result))
  claim every deck in @decks {
    deck.blocks(box.area()) or not deck.blocks(box.path(direction, result))
  }

  claim if result < distance { not @is_open(box.path(direction, result + 1)) }

  var room = @terrain.room(box, direction, distance)
  for deck in @decks {
    if deck.kind is :solid { room = box.room_before(deck.box, direction, room) }
  }

  room
}

// Returns how much of `distance` the box can fall before it lands on a floor of any kind.
pub fn Scene.room_to_fall(self, box: Rect, distance: Size) -> Size {
  proved require @terrain.is_clear(box.area())
  claim result <= distance and @terrain.is_clear(box.path(:down, result))
  claim not @terrain.crosses_one_way(box.area(), result)
  claim every deck in @decks { not deck.catches(box, result) }
  claim if result < distance {
    not @terrain.is_clear(box.path(:down, result + 1))
      or @terrain.crosses_one_way(box.area(), result + 1)
      or any deck in @decks { deck.catches(box, result + 1) }
  }

  var room = @terrain.room_to_fall(box, distance)
  for deck in @decks { room = box.room_before(deck.box, :down, room) }
  room
}
