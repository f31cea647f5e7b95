// A slow model of a level, which looks at each subpixel and moves by one at a time. It has its own
// lookup and its own shapes, so that a slip in the library's isn't repeated here.

import random
import ./rect { Rect }
import ./scene { Deck, PlatformKind }
import ./terrain { Terrain }
import ./tile { Tile }

// A map of `columns` tiles across, which are each `size` subpixels square.
pub data Model { tiles: List<Tile>, columns: Int, size: Int, decks: List<Deck> = [] }

pub fn Model.width(self) -> Int { @columns * @size }

pub fn Model.height(self) -> Int { @tiles.size / @columns * @size }

// The library's own version of the map, to compare with.
pub fn Model.terrain(self) -> Terrain { Terrain.new(@tiles, @columns, @size) }

// How many subpixels are solid in a tile's column `x`.
pub fn thickness(tile: Tile, size: Int, x: Int) -> Int {
  match tile {
    :empty | :one_way => 0
    :solid => size
    :slope_up => x + 1
    :slope_down => size - x
    :gentle_up_low => (x + 1).ceil_div(2)
    :gentle_up_high => (size + x + 1).ceil_div(2)
    :gentle_down_high => (2 * size - x).ceil_div(2)
    :gentle_down_low => (size - x).ceil_div(2)
  }
}

fn Model.tile_at(self, x: Int, y: Int) -> Tile {
  if not (0 <= x < @width() and 0 <= y < @height()) { return :solid }
  @tiles[y / @size * @columns + x / @size]
}

fn Model.is_solid_tile(self, x: Int, y: Int) -> Bool {
  @size - y.floor_mod(@size) <= thickness(@tile_at(x, y), @size, x.floor_mod(@size))
}

fn Model.is_solid(self, x: Int, y: Int) -> Bool {
  @is_solid_tile(x, y) or @decks.any(deck => {
    deck.kind is :solid
      and deck.box.left <= x < deck.box.right
      and deck.box.top <= y < deck.box.bottom
  })
}

pub fn Model.is_free(self, box: Rect) -> Bool {
  for x in box.left..box.right {
    for y in box.top..box.bottom {
      if @is_solid(x, y) { return false }
    }
  }

  true
}

// The level as it's met by a move that starts here, without any solid platform that the box is in.
pub fn Model.met_by(self, box: Rect) -> Model {
  Model {
    ..self,
    decks: @decks.filter(deck => deck.kind is :one_way or not deck.box.overlaps(box)),
  }
}

pub fn Model.is_standing(self, box: Rect) -> Bool {
  y = box.bottom
  for x in box.left..box.right {
    if @is_solid_tile(x, y) or (@tile_at(x, y) is :one_way and y % @size == 0) { return true }
    if @decks.any(deck => deck.box.top == y and deck.box.left <= x < deck.box.right) { return true }
  }

  false
}

pub fn Model.walk(self, start: Rect, dx: Int, hugs_ground: Bool) -> Rect {
  level = @met_by(start)
  var box = start
  for _ in 0..dx.abs() {
    var next = box.shifted(dx.sign(), 0)
    if not level.is_free(next) {
      next = next.shifted(0, -1)
      if not (level.is_free(next) and level.is_free(box.shifted(0, -1))) { break }
    } else if hugs_ground and level.is_standing(box) and not level.is_standing(next) {
      if level.is_standing(next.shifted(0, 1)) { next = next.shifted(0, 1) }
    }

    box = next
  }

  box
}

pub fn Model.rise_or_fall(self, start: Rect, dy: Int) -> Rect {
  var box = start
  for _ in 0..dy.abs() {
    is_stopped = if dy > 0 {
      @is_standing(box)
    } else {
      not @met_by(box).is_free(box.shifted(0, -1))
    }

    if is_stopped { break }
    box = box.shifted(0, dy.sign())
  }

  box
}

// `fall_to_floor` is how far it had fallen when it last touched a floor, if it did.
pub data Outcome { box: Rect, is_stopped_x: Bool, is_stopped_y: Bool, fall_to_floor: Int? }

// Returns the step that brings a move by (dx, dy) `length` nearer to its end, on its shorter side.
fn slice(dx: Int, dy: Int, to_go_x: Int, to_go_y: Int, length: Int) -> (Int, Int) {
  if to_go_x.abs() <= length or to_go_y.abs() <= length { return (to_go_x, to_go_y) }
  (rest, whole) = if dx.abs() < dy.abs() {
    (to_go_x.abs(), dx.abs())
  } else {
    (to_go_y.abs(), dy.abs())
  }

  (to_go_x - dx * (rest - length) / whole, to_go_y - dy * (rest - length) / whole)
}

// Whether a deck that the box isn't in would come into it, on any way of making this step.
fn Model.nears_deck(self, box: Rect, step: (Int, Int)) -> Bool {
  for x in min(step.0, 0)..=max(step.0, 0) {
    for y in min(step.1, 0)..=max(step.1, 0) {
      moved = box.shifted(x, y)
      if @decks.any(deck => deck.box.overlaps(moved) and not deck.box.overlaps(box)) { return true }
    }
  }

  false
}

// Follows a diagonal in slices of a quarter of a tile, or of half the box next to a deck.
pub fn Model.travel(self, start: Rect, dx: Int, dy: Int) -> Outcome {
  var box = start, to_go_x = dx, to_go_y = dy, is_stopped_x = false, is_stopped_y = false
  var fall = 0, fall_to_floor: Int? = if dy >= 0 and @is_standing(start) { 0 } else { none }
  while to_go_x != 0 or to_go_y != 0 {
    var length = @size.ceil_div(4)
    while length > 1
        and 2 * length > min(box.width(), box.height())
        and @nears_deck(box, slice(dx, dy, to_go_x, to_go_y, length)) {
      length = length.ceil_div(2)
    }

    (step_x, step_y) = slice(dx, dy, to_go_x, to_go_y, length)
    (to_go_x, to_go_y) = (to_go_x - step_x, to_go_y - step_y)

    level = @met_by(box)
    var across = box
    for _ in 0..step_x.abs() {
      across = level.walk(across, step_x.sign(), dy >= 0)
      if dy >= 0 and level.is_standing(across) { fall_to_floor = fall }
    }

    if across.left - box.left != step_x { (to_go_x, is_stopped_x) = (0, true) }
    box = @rise_or_fall(across, step_y)
    if dy >= 0 { fall += box.top - across.top }
    if dy >= 0 and @is_standing(box) { fall_to_floor = fall }
    if box.top - across.top != step_y { (to_go_y, is_stopped_y) = (0, true) }
  }

  Outcome { box, is_stopped_x, is_stopped_y, fall_to_floor }
}

// Whether a deck and a box that were in line, one over the other, have met or changed places.
pub fn has_crossed(deck: Deck, box: Rect, deck_after: Rect, box_after: Rect) -> Bool {
  was_over = box.bottom <= deck.box.top
  was_under = deck.kind is :solid and deck.box.bottom <= box.top
  box.shares_columns(deck.box)
    and box_after.shares_columns(deck_after)
    and ((was_over and box_after.bottom > deck_after.top)
      or (was_under and deck_after.bottom > box_after.top))
}

// Whether an unbroken floor of tiles that was under the box at `start` is over its feet at `end`.
pub fn Model.has_floor_between(self, start: Rect, end: Rect) -> Bool {
  tiles = Model { ..self, decks: [] }
  (first, last) = (max(start.left, end.left), min(start.right, end.right) - 1)
  for y in start.bottom..end.bottom {
    is_floor = List.filled_by((last - first).abs() + 1, at => {
      tiles.is_standing(Rect.at(min(first, last) + at, y - 1, 1, 1))
    })

    if first <= last and is_floor.has(true) { return true }
    if not is_floor.has(false) { return true }
  }

  false
}

// About one tile in `one_in` is of a random kind, and the rest are empty.
pub fn random_tiles(edit rng: random.Rng, count: Int, one_in: Int) -> List<Tile> {
  List.filled_by(count, _ => {
    if rng.below(one_in) == 0 { Tile.all[rng.below(Tile.all.size)] } else { Tile.empty }
  })
}

pub fn Model.random_box(self, edit rng: random.Rng) -> Rect {
  (x, y) = (rng.below(@width()), rng.below(@height()))
  Rect.at(x, y, 1 + rng.below(@size + 2), 1 + rng.below(@size + 2))
}

pub fn Model.random_deck(self, edit rng: random.Rng) -> Deck {
  Deck { box: @random_box(edit rng), kind: PlatformKind.all[rng.below(2)] }
}
