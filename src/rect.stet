// Boxes in whole subpixels. x grows to the right, and y grows downward.

// The largest coordinate, length, speed or count of ticks. It fits in 32 bits, and the product of
// two such numbers fits in 64.
export const max_number = 1_000_000_000

// A position, or a velocity in subpixels per tick.
pub type Coordinate = Int where -max_number <= it <= max_number
pub type Length = Int where 1 <= it <= max_number

pub type Direction = left | right | up | down

// Covers the subpixels in `left..right` and `top..bottom`, so boxes that touch don't overlap.
pub data Rect { left: Int, top: Int, right: Int, bottom: Int } where left < right and top < bottom

pub fn Rect.at(x: Int, y: Int, width: Length, height: Length) -> Rect {
  Rect { left: x, top: y, right: x + width, bottom: y + height }
}

pub fn Rect.width(self) -> Int { @right - @left }

pub fn Rect.height(self) -> Int { @bottom - @top }

pub fn Rect.shares_columns(self, other: Rect) -> Bool {
  @left < other.right and other.left < @right
}

pub fn Rect.shares_rows(self, other: Rect) -> Bool { @top < other.bottom and other.top < @bottom }

pub fn Rect.overlaps(self, other: Rect) -> Bool { @shares_columns(other) and @shares_rows(other) }

pub fn Rect.contains(self, other: Rect) -> Bool {
  @left <= other.left and other.right <= @right and @top <= other.top and other.bottom <= @bottom
}

pub fn Rect.shifted(self, dx: Int, dy: Int) -> Rect {
  Rect { left: @left + dx, top: @top + dy, right: @right + dx, bottom: @bottom + dy }
}

pub fn Rect.moved(self, direction: Direction, distance: Size) -> Rect {
  match direction {
    :left => @shifted(-distance, 0)
    :right => @shifted(distance, 0)
    :up => @shifted(0, -distance)
    :down => @shifted(0, distance)
  }
}

// Returns the smallest box that contains both.
pub fn Rect.joined(self, other: Rect) -> Rect {
  Rect {
    left: min(@left, other.left),
    top: min(@top, other.top),
    right: max(@right, other.right),
    bottom: max(@bottom, other.bottom),
  }
}

// Returns all that the box covers on a move, from its start to its end.
pub fn Rect.swept(self, direction: Direction, distance: Size) -> Rect {
  match direction {
    :left => Rect { ..self, left: @left - distance }
    :right => Rect { ..self, right: @right + distance }
    :up => Rect { ..self, top: @top - distance }
    :down => Rect { ..self, bottom: @bottom + distance }
  }
}

// Returns how far ahead of the box the obstacle's near face is, which is negative once it's past.
pub fn Rect.gap_to(self, obstacle: Rect, direction: Direction) -> Int {
  match direction {
    :left => @left - obstacle.right
    :right => obstacle.left - @right
    :up => @top - obstacle.bottom
    :down => obstacle.top - @bottom
  }
}

// Returns how much of `distance` the box can move before it touches the obstacle. An obstacle that
// it already overlaps doesn't stop it.
pub fn Rect.room_before(self, obstacle: Rect, direction: Direction, distance: Size) -> Size {
  claim result <= distance

  // This is the innermost step of every sweep, and calling `gap_to` here slows ticks by a tenth.
  (is_in_line, gap) = match direction {
    :left => (@shares_rows(obstacle), @left - obstacle.right)
    :right => (@shares_rows(obstacle), obstacle.left - @right)
    :up => (@shares_columns(obstacle), @top - obstacle.bottom)
    :down => (@shares_columns(obstacle), obstacle.top - @bottom)
  }

  if is_in_line and 0 <= gap < distance { gap } else { distance }
}

// A rectangle for claims, whose numbers can't overflow.
pub spec data Area { left: Int, top: Int, right: Int, bottom: Int }

pub spec fn Area.overlaps(self, other: Area) -> Bool {
  @left < other.right and other.left < @right and @top < other.bottom and other.top < @bottom
}

// The area that spans the box as it is now, and as it would be after a shift.
pub spec fn Rect.span(self, dx: Int, dy: Int) -> Area {
  Area {
    left: @left + min(dx, 0),
    top: @top + min(dy, 0),
    right: @right + max(dx, 0),
    bottom: @bottom + max(dy, 0),
  }
}

pub spec fn Rect.area(self) -> Area {
  Area { left: @left, top: @top, right: @right, bottom: @bottom }
}

// The area that the box passes through on a move.
pub spec fn Rect.path(self, direction: Direction, distance: Int) -> Area {
  match direction {
    :left => @span(-distance, 0)
    :right => @span(distance, 0)
    :up => @span(0, -distance)
    :down => @span(0, distance)
  }
}

pub spec fn Rect.is_shift_of(self, start: Rect, dx: Int, dy: Int) -> Bool {
  @left == start.left + dx
    and @right == start.right + dx
    and @top == start.top + dy
    and @bottom == start.bottom + dy
}

pub spec fn Rect.has_size_of(self, other: Rect) -> Bool {
  @right - @left == other.right - other.left and @bottom - @top == other.bottom - other.top
}
