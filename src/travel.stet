// Moves a box through a scene, up and down its slopes. Every move is made of the scene's sweeps.

import ./rect { Coordinate, Direction, Length, Rect }
import ./scene { Scene }
import ./slipping { climb_holds, fall_holds, rise_holds, scene_holds }
import ./walls { sweep_meets_walls, walls_hold }

// The second leg of a tick, in which a box makes its own move: where it ended, and what cut it
// short.
pub data OwnLeg {
  box: Rect,
  hit_wall: Bool = false,
  hit_floor: Bool = false,
  hit_ceiling: Bool = false,
  // How far it fell, which leaves out slopes and steps.
  fall: Int = 0,
  // How far it had fallen when it was last stopped by a floor or went sideways on one. This is none
  // if it did neither, as when it's rising.
  fall_to_floor: Int? = none,
}

// Whether `fall` is how far the box went down, give or take the `slopes` that it may have followed,
// and `fall_to_floor` is part of that, or all of it if a floor stopped the box.
pub spec fn OwnLeg.fell_from(self, start: Rect, slopes: Int, dy: Int) -> Bool {
  drop = @box.top - start.top
  0 <= (@fall_to_floor else 0) <= @fall
    and (not @hit_floor or @fall_to_floor == @fall)
    and drop <= @fall + slopes
    and if dy < 0 { @fall == 0 } else { drop >= @fall - slopes }
}

// Moves the box by up to (dx, dy), and lets it slide along whatever it hits. It goes across and
// then up or down, in slices that keep it close to the straight line.
pub fn travel(scene: Scene, start: Rect, dx: Coordinate, dy: Coordinate) -> OwnLeg {
  proved require scene.terrain.is_clear(start.area())
  claim scene.terrain.is_clear(result.box.area()) and result.box.has_size_of(start)
  claim if dx == 0 and dy >= 0 and any deck in scene.decks { deck.supports(start) } {
    result.box == start
  }

  claim if dy < 0 {
    not result.hit_floor and result.fall_to_floor is none
  } else {
    not result.hit_ceiling
  }

  claim scene_holds(scene, start, result.box)
  claim walls_hold(scene, start, result.box, dx.abs() + dy.abs())
  claim result.fell_from(start, dx.abs(), dy)

  var leg = OwnLeg { box: start }, remaining_x: Int = dx, remaining_y: Int = dy
  while remaining_x != 0 or remaining_y != 0 {
    spec spent = dx.abs() + dy.abs() - remaining_x.abs() - remaining_y.abs()

    invariant walls_hold(scene, start, leg.box, spent)

    // The slices so far have passed no floor or ceiling.
    invariant scene_holds(scene, start, leg.box)
    invariant leg.fell_from(start, dx.abs() - remaining_x.abs(), dy)
    invariant if dx < 0 {
      remaining_x <= 0 and leg.box.left <= start.left
    } else {
      remaining_x >= 0 and leg.box.left >= start.left
    }

    invariant if dx == 0 and dy >= 0 and any deck in scene.decks { deck.supports(start) } {
      leg.box == start and remaining_x == 0 and remaining_y >= 0
    }

    invariant if dy < 0 {
      remaining_y <= 0 and not leg.hit_floor and leg.fall_to_floor is none
    } else {
      remaining_y >= 0 and not leg.hit_ceiling and (remaining_y == 0 or not leg.hit_floor)
    }

    course = Course { dx, dy, remaining_x, remaining_y }
    (step_x, step_y) = course.slice(slice_length(scene, leg.box, course))
    Walk { box: across, was_on_floor } = walk(scene, leg.box, step_x, hugs_ground: dy >= 0)
    if was_on_floor { leg.fall_to_floor = leg.fall }

    next = rise_or_fall(scene, across, step_y)
    leg.fall += max(next.top - across.top, 0)
    if across.left != leg.box.left + step_x { leg.hit_wall = true }
    if next.top < across.top + step_y { (leg.hit_floor, leg.fall_to_floor) = (true, leg.fall) }
    if next.top > across.top + step_y { leg.hit_ceiling = true }

    leg.box = next
    remaining_x = if leg.hit_wall { 0 } else { remaining_x - step_x }
    remaining_y = if leg.hit_floor or leg.hit_ceiling { 0 } else { remaining_y - step_y }
  }

  leg
}

// A move by (dx, dy), and how much of it is left.
data Course { dx: Coordinate, dy: Coordinate, remaining_x: Int, remaining_y: Int }

// Returns how far the box may stray from its line in the next slice. That's a quarter of a tile. A
// platform can be any size, so next to one it's no more than half of the box, or it could go round.
fn slice_length(scene: Scene, box: Rect, course: Course) -> Length {
  proved require course.is_on_line()

  half_box = max(min(box.width(), box.height()) / 2, 1)
  var length: Length = scene.terrain.tile_size.ceil_div(4)
  while length > half_box {
    (dx, dy) = course.slice(length)
    spanned = box.joined(box.shifted(dx, dy))
    if not scene.decks.any(deck => deck.box.overlaps(spanned) and not deck.box.overlaps(box)) {
      break
    }

    length = length.ceil_div(2)
  }

  length
}

// Returns the next part of the move, which has up to `length` of its shorter side. Its end is
// worked out from the whole move, so rounding never adds up to a drift.
fn Course.slice(self, length: Length) -> (Int, Int) {
  proved require @is_on_line()
  claim is_part_of(result.0, @remaining_x) and is_part_of(result.1, @remaining_y)
  claim Course {
    ..self,
    remaining_x: @remaining_x - result.0,
    remaining_y: @remaining_y - result.1,
  }.is_on_line()

  rest = min(@remaining_x.abs(), @remaining_y.abs()) - length
  if rest <= 0 { return (@remaining_x, @remaining_y) }
  whole = min(@dx.abs(), @dy.abs())
  (@remaining_x - @dx * rest / whole, @remaining_y - @dy * rest / whole)
}

// Whether what's left has the slope of the whole move, to within a subpixel. That's over once it
// has been stopped one way.
spec fn Course.is_on_line(self) -> Bool {
  (rest, whole) = (min(@remaining_x.abs(), @remaining_y.abs()), min(@dx.abs(), @dy.abs()))
  rest == 0
    or (rest <= whole and @remaining_x == @dx * rest / whole and @remaining_y == @dy * rest / whole)
}

spec fn is_part_of(part: Int, whole: Int) -> Bool { min(whole, 0) <= part <= max(whole, 0) }

// Moves the box up or down by up to `dy`.
pub fn rise_or_fall(scene: Scene, start: Rect, dy: Int) -> Rect {
  proved require scene.terrain.is_clear(start.area())
  claim scene.terrain.is_clear(result.area()) and result.has_size_of(start)
  claim result.left == start.left and min(dy, 0) <= result.top - start.top <= max(dy, 0)
  claim scene_holds(scene, start, result) by {
    if dy < 0 { rise_holds(scene, start, result) } else { fall_holds(scene, start, result) }
  }

  claim if scene.decks.is_empty() and scene.terrain.lets_through(start, 0, dy) {
    result.is_shift_of(start, 0, dy)
  }

  if dy < 0 { return start.moved(:up, scene.room(start, :up, -dy)) }
  start.moved(:down, scene.room_to_fall(start, dy))
}

// Where a walk ended, and whether the box hugged a floor for any of the way.
pub data Walk { box: Rect, was_on_floor: Bool }

// Moves the box sideways by up to `dx`, climbing slopes on the way. With `hugs_ground`, a box
// that's standing also follows them downhill.
pub fn walk(scene: Scene, start: Rect, dx: Int, hugs_ground: Bool) -> Walk {
  proved require scene.terrain.is_clear(start.area())
  claim scene.terrain.is_clear(result.box.area()) and result.box.has_size_of(start)
  claim min(dx, 0) <= result.box.left - start.left <= max(dx, 0)
    and scene_holds(scene, start, result.box)
  claim walls_hold(scene, start, result.box, dx.abs())
  claim hugs_ground or not result.was_on_floor
  claim if dx == 0 or (not hugs_ground and scene.is_open(start.span(dx, 0))) {
    result.box.is_shift_of(start, dx, 0)
  }

  // A climb lifts the box and lowers it again, which mustn't leave it on a platform that it's in.
  decks = scene.decks.filter(deck => deck.kind is :one_way or not deck.box.overlaps(start))
  met = Scene { terrain: scene.terrain, decks }

  direction: Direction = if dx < 0 { :left } else { :right }
  var box = start, remaining = dx.abs(), was_on_floor = false
  while remaining > 0 {
    // The strides so far have passed nothing, and have risen or sunk no more than they advanced.
    invariant scene_holds(met, start, box) and walls_hold(met, start, box, dx.abs() - remaining)
    invariant box.left - start.left == if dx < 0 { dx + remaining } else { dx - remaining }
    invariant scene.terrain.is_clear(box.area()) and 0 <= remaining <= dx.abs()
    invariant if dx == 0 or (not hugs_ground and met.is_open(start.span(dx, 0))) {
      box.is_shift_of(start, if dx < 0 { dx + remaining } else { dx - remaining }, 0)
    }

    length = stride_length(met, box, direction, remaining)
    hugs = hugs_ground and met.room_to_fall(box, 1) == 0
    if hugs { was_on_floor = true }
    next = stride(met, box, direction, length, hugs)
    if (next.left - box.left).abs() < length { return Walk { box: next, was_on_floor } }
    box = next
    remaining -= length
  }

  Walk { box, was_on_floor }
}

// Returns how far the box can go before one of its sides crosses the edge of a tile or a nearby
// deck, or 1 if it's about to. Over such a stretch the ceiling is level, and the floor has no step
// and no crest, so one stride ends just where many strides of one subpixel would.
fn stride_length(scene: Scene, box: Rect, direction: Direction, limit: Size) -> Size {
  require limit >= 1
  claim 1 <= result <= limit

  // With x measured in the direction of travel, one calculation serves for left and right.
  sign = if direction is :left { -1 } else { 1 }
  (back, front) = if direction is :left { (-box.right, -box.left) } else { (box.left, box.right) }
  sides = [back + 1, front]
  var length = limit
  for side in sides {
    length = min(length, (-side).floor_mod(scene.terrain.tile_size))
  }

  for deck in scene.decks {
    // A stride rises or sinks by no more than its length, so it can't touch a deck beyond that.
    if deck.box.bottom < box.top - length or deck.box.top > box.bottom + length { continue }
    for side in sides {
      for edge in [sign * deck.box.left, sign * deck.box.right] {
        if edge >= side { length = min(length, edge - side) }
      }
    }
  }

  max(length, 1)
}

// Moves the box sideways by up to `length`. No slope is steeper than 45 degrees, so it never has to
// rise or sink by more than it advances.
fn stride(
  scene: Scene,
  start: Rect,
  direction: Direction,
  length: Size,
  hugs_ground: Bool,
) -> Rect {
  proved require scene.terrain.is_clear(start.area()) and direction is :left | :right
  claim scene.terrain.is_clear(result.area()) and result.has_size_of(start)
  claim has_advanced(start, result, direction, length) and scene_holds(scene, start, result)
  claim walls_hold(scene, start, result, length)
  claim if not hugs_ground and scene.is_open(start.path(direction, length)) {
    result == start.moved(direction, length)
  }

  level = scene.room(start, direction, length)
  var box = start.moved(direction, level)
  proof sweep_meets_walls(scene, start, box)
  if level < length { box = climb(scene, box, direction, length - level) }

  if hugs_ground {
    drop = scene.room_to_fall(box, length + 1)
    if drop <= length {
      spec aloft = box
      box = box.moved(:down, drop)
      proof fall_holds(scene, aloft, box)
    }
  }

  box
}

// Lifts the box, moves it sideways, and lowers it again as far as it can go back.
fn climb(scene: Scene, start: Rect, direction: Direction, length: Size) -> Rect {
  proved require scene.terrain.is_clear(start.area()) and direction is :left | :right
  claim scene.terrain.is_clear(result.area()) and result.has_size_of(start)
  claim has_advanced(start, result, direction, length) and scene_holds(scene, start, result)
  claim walls_hold(scene, start, result, length) and result.top <= start.top

  rise = scene.room(start, :up, length)
  lifted = start.moved(:up, rise)
  proof rise_holds(scene, start, lifted)
  across = lifted.moved(direction, scene.room(lifted, direction, length))

  // This isn't a fall, or the box would land on one-way floors that it was only lifted past.
  end = across.moved(:down, scene.room(across, :down, rise))
  proof {
    climb_holds(scene, start, lifted, end)
    sweep_meets_walls(scene, lifted, across)
  }

  end
}

spec fn has_advanced(from: Rect, to: Rect, direction: Direction, limit: Int) -> Bool {
  0 <= (if direction is :left { from.left - to.left } else { to.left - from.left }) <= limit
}
