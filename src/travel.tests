import random
import ./drawing { tiles_from }
import ./scene { Deck, PlatformKind }
import ./terrain { Terrain }
import ./tile { Tile }

fn drawn(rows: [Str]) -> Terrain { Terrain.new(tiles_from(rows), rows[0].size, 10) }

test "a walker crosses hills at any pace, without slowing or leaving the ground" {
  terrain = drawn([
    "...............",
    "..UD...........",
    ".U##DU#D.abcd..",
    "###############",
  ])
  scene = Scene { terrain, decks: [] }
  pace = each(1, 2, 7, 20, 140)
  sign = each(1, -1)
  var box = Rect.at(if sign > 0 { 0 } else { 140 }, 22, each(1, 6, 10), 8)
  for _ in 0..140 / pace {
    next = walk(scene, box, sign * pace, true)
    expect next.left == box.left + sign * pace
    expect scene.room_to_fall(next, 1) == 0
    box = next
  }

  expect box.bottom == 30
}

test "a wall on a slope stops a walker, and so does a low ceiling" {
  (rows, end) =
    each((["...", ".a#"], Rect.at(16, 11, 4, 4)), (["###", ".U#"], Rect.at(12, 10, 4, 4)))
  terrain = drawn(rows)
  expect walk(Scene { terrain, decks: [] }, Rect.at(0, 16, 4, 4), 1000, true) == end
}

test "a walker isn't pulled down over a ledge" {
  terrain = drawn(["...", "#.."])
  expect walk(Scene { terrain, decks: [] }, Rect.at(0, 6, 4, 4), 25, true) == Rect.at(25, 6, 4, 4)
}

test "a fast diagonal fall hits the ledge that lies on its line" {
  terrain = drawn([".....", ".....", "..-..", ".....", "....."])
  trip = travel(Scene { terrain, decks: [] }, Rect.at(5, 0, 4, 4), 40, 40)
  expect trip == Trip { box: Rect.at(45, 16, 4, 4), hit_floor: true }
}

test "a box slides into the corner that it's thrown at" {
  terrain = drawn(["...", "..."])
  scene = Scene { terrain, decks: [] }
  trip = travel(scene, Rect.at(20, 5, 4, 4), -1_000_000_000, -1_000_000_000)
  expect trip == Trip { box: Rect.at(0, 0, 4, 4), hit_wall: true, hit_ceiling: true }
}

// A slow model, which looks at each subpixel and moves by one at a time.
data Model { tiles: List<Tile>, size: Int, decks: List<Deck> }

const model_side = 5

// How many subpixels are solid in a tile's column `x`.
fn thickness(tile: Tile, size: Int, x: Int) -> Int {
  match tile {
    :empty | :one_way => 0
    :solid => size
    :slope_up => x + 1
    :slope_down => size - x
    :gentle_up_low => (x + 1).ceil_div(2)
    :gentle_up_high => (size + x + 1).ceil_div(2)
    :gentle_down_high => (2 * size - x).ceil_div(2)
    :gentle_down_low => (size - x).ceil_div(2)
  }
}

fn Model.tile_at(self, x: Int, y: Int) -> Tile {
  if not (0 <= x < model_side * @size and 0 <= y < model_side * @size) { return :solid }
  @tiles[y / @size * model_side + x / @size]
}

fn Model.is_solid(self, x: Int, y: Int) -> Bool {
  @size - y.floor_mod(@size) <= thickness(@tile_at(x, y), @size, x.floor_mod(@size))
    or @decks.any(deck => {
      deck.kind is :solid
        and deck.box.left <= x < deck.box.right
        and deck.box.top <= y < deck.box.bottom
    })
}

fn Model.is_free(self, box: Rect) -> Bool {
  for x in box.left..box.right {
    for y in box.top..box.bottom {
      if @is_solid(x, y) { return false }
    }
  }

  true
}

fn Model.is_standing(self, box: Rect) -> Bool {
  y = box.bottom
  for x in box.left..box.right {
    if @is_solid(x, y) or (@tile_at(x, y) is :one_way and y % @size == 0) { return true }
    if @decks.any(deck => deck.box.top == y and deck.box.left <= x < deck.box.right) { return true }
  }

  false
}

fn Model.walk(self, start: Rect, dx: Int, hugs_ground: Bool) -> Rect {
  var box = start
  for _ in 0..dx.abs() {
    var next = box.shifted(dx.sign(), 0)
    if not @is_free(next) {
      next = next.shifted(0, -1)
      if not (@is_free(next) and @is_free(box.shifted(0, -1))) { break }
    } else if hugs_ground and @is_standing(box) and not @is_standing(next) {
      if @is_standing(next.shifted(0, 1)) { next = next.shifted(0, 1) }
    }

    box = next
  }

  box
}

fn random_box(edit rng: random.Rng, size: Int) -> Rect {
  extent = model_side * size
  Rect.at(rng.below(extent), rng.below(extent), 1 + rng.below(size + 2), 1 + rng.below(size + 2))
}

test "strides end just where steps of one subpixel do" (seed: u32) {
  var rng = random.new(seed)
  size = 1 + rng.below(12)
  tiles = List.filled_by(model_side * model_side, _ => {
    if rng.below(2) == 0 { Tile.empty } else { Tile.all[rng.below(Tile.all.size)] }
  })

  decks = List.filled_by(rng.below(5), _ => {
    Deck { box: random_box(edit rng, size), kind: PlatformKind.all[rng.below(2)] }
  })

  model = Model { tiles, size, decks }
  terrain = Terrain.new(tiles, model_side, size)
  scene = Scene { terrain, decks }
  for _ in 0..100 {
    var box = random_box(edit rng, size)
    expect scene.fits(box) == model.is_free(box)
    if not scene.fits(box) { continue }

    if rng.below(4) > 0 {
      while not model.is_standing(box) { box = box.shifted(0, 1) }
    }

    dx = rng.below(6 * size + 1) - 3 * size
    for hugs_ground in [false, true] {
      expect walk(scene, box, dx, hugs_ground) == model.walk(box, dx, hugs_ground)
    }
  }
}
