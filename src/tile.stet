// The shapes of tiles, and how a box meets one of them.

import ./rect { Area, Direction, Length, Rect }

// Slopes are floors, named as they're seen from left to right, and are solid below their surface.
pub type Tile =
  | empty
  | solid
  // A floor along the tile's top edge, which only stops what comes down on it.
  | one_way
  // These rise or fall by one tile in one.
  | slope_up
  | slope_down
  // These rise or fall by one tile in two. In this order, the four make a hill.
  | gentle_up_low
  | gentle_up_high
  | gentle_down_high
  | gentle_down_low

// A tile at its place in the map.
pub data Cell { tile: Tile, left: Int, top: Int, size: Length }

pub fn Cell.square(self) -> Rect { Rect.at(@left, @top, @size, @size) }

// Whether the subpixel at (x, y) from the tile's top left corner is a solid part of it. This is
// what claims mean by "solid".
pub spec fn Tile.is_solid_at(self, size: Int, x: Int, y: Int) -> Bool {
  (from_left, from_right, height) = (x, size - 1 - x, size - 1 - y)
  0 <= x < size and 0 <= y < size and match self {
    :empty | :one_way => false
    :solid => true
    :slope_up => height <= from_left
    :slope_down => height <= from_right
    :gentle_up_low => 2 * height <= from_left
    :gentle_up_high => 2 * height <= from_left + size
    :gentle_down_high => 2 * height <= from_right + size
    :gentle_down_low => 2 * height <= from_right
  }
}

pub spec fn Cell.is_solid_at(self, x: Int, y: Int) -> Bool {
  @tile.is_solid_at(@size, x - @left, y - @top)
}

// Whether the box covers a solid part of this cell. Only the two lower corners of what they share
// need a look, as `corners_are_enough` shows.
pub spec fn Cell.hits(self, box: Area) -> Bool {
  first = max(box.left, @left)
  last = min(box.right, @left + @size) - 1
  y = min(box.bottom, @top + @size) - 1
  first <= last and y >= box.top and (@is_solid_at(first, y) or @is_solid_at(last, y))
}

pub proof fn corners_are_enough(cell: Cell, box: Area, x: Int, y: Int) {
  require box.left <= x < box.right, box.top <= y < box.bottom
  claim if cell.is_solid_at(x, y) { cell.hits(box) }
}

// Whether this is a one-way floor that the box's feet would pass in a fall of `distance`.
pub spec fn Cell.catches(self, box: Area, distance: Int) -> Bool {
  @tile is :one_way
    and box.left < @left + @size
    and @left < box.right
    and box.bottom <= @top < box.bottom + distance
}

// Returns the bounds of what's solid in the rows that the box covers. To a box that moves sideways,
// the tile is just that rectangle.
fn Cell.solid_in_rows(self, box: Rect) -> Rect? {
  square = @square()
  if not box.shares_rows(square) { return none }

  // Every shape is widest in its lowest row.
  height = max(square.bottom - box.bottom, 0)
  (left_inset, right_inset) = match @tile {
    :empty | :one_way => return none
    :solid => (0, 0)
    :slope_up => (height, 0)
    :slope_down => (0, height)
    :gentle_up_low => (2 * height, 0)
    :gentle_up_high => (max(2 * height - @size, 0), 0)
    :gentle_down_high => (0, max(2 * height - @size, 0))
    :gentle_down_low => (0, 2 * height)
  }

  if left_inset + right_inset >= @size { return none }
  Rect { ..square, left: square.left + left_inset, right: square.right - right_inset }
}

// Returns the bounds of what's solid in the columns that the box covers. To a box that moves up or
// down, the tile is just that rectangle.
fn Cell.solid_in_columns(self, box: Rect) -> Rect? {
  square = @square()
  if not box.shares_columns(square) { return none }

  // How far the box reaches up a slope whose foot is on the left, or on the right.
  from_left = min(box.right, square.right) - 1 - square.left
  from_right = square.right - 1 - max(box.left, square.left)
  height = match @tile {
    :empty | :one_way => return none
    :solid => @size - 1
    :slope_up => from_left
    :slope_down => from_right
    :gentle_up_low => from_left / 2
    :gentle_up_high => (from_left + @size) / 2
    :gentle_down_high => (from_right + @size) / 2
    :gentle_down_low => from_right / 2
  }

  Rect { ..square, top: square.bottom - 1 - height }
}

pub fn Cell.overlaps(self, box: Rect) -> Bool {
  claim result == @hits(box.area())

  @solid_in_columns(box) is some(solid) and solid.overlaps(box)
}

// Returns how much of `distance` a box that's outside the solid part can move before it touches it.
pub fn Cell.room(self, box: Rect, direction: Direction, distance: Size) -> Size {
  claim result <= distance
  claim if not @hits(box.area()) { not @hits(box.path(direction, result)) }
  claim if result < distance { @hits(box.path(direction, result + 1)) }

  solid = match direction {
    :left | :right => @solid_in_rows(box)
    :up | :down => @solid_in_columns(box)
  }

  if solid is some(obstacle) { box.room_before(obstacle, direction, distance) } else { distance }
}
