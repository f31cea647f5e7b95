import random
import ./drawing { tiles_from }
import ./model { Model, random_tiles }
import ./scene { Deck }
import ./terrain { Terrain }

fn drawn(rows: [Str]) -> Terrain { Terrain.new(tiles_from(rows), rows[0].size, 10) }

test "a walker crosses hills at any pace, without slowing or leaving the ground" {
  terrain = drawn([
    "...............",
    "..UD...........",
    ".U##DU#D.abcd..",
    "###############",
  ])
  scene = Scene { terrain, decks: [] }
  pace = each(1, 2, 7, 20, 140)
  sign = each(1, -1)
  var box = Rect.at(if sign > 0 { 0 } else { 140 }, 22, each(1, 6, 10), 8)
  for _ in 0..140 / pace {
    next = walk(scene, box, sign * pace, true).box
    expect next.left == box.left + sign * pace
    expect scene.room_to_fall(next, 1) == 0
    box = next
  }

  expect box.bottom == 30
}

test "a wall on a slope stops a walker, and so does a low ceiling" {
  (rows, end) =
    each((["...", ".a#"], Rect.at(16, 11, 4, 4)), (["###", ".U#"], Rect.at(12, 10, 4, 4)))
  terrain = drawn(rows)
  expect walk(Scene { terrain, decks: [] }, Rect.at(0, 16, 4, 4), 1000, true).box == end
}

test "a walker isn't pulled down over a ledge" {
  terrain = drawn(["...", "#.."])
  expect walk(Scene { terrain, decks: [] }, Rect.at(0, 6, 4, 4), 25, true).box
    == Rect.at(25, 6, 4, 4)
}

test "a fast diagonal fall hits the ledge that lies on its line" {
  terrain = drawn([".....", ".....", "..-..", ".....", "....."])
  leg = travel(Scene { terrain, decks: [] }, Rect.at(5, 0, 4, 4), 40, 40)
  box = Rect.at(45, 16, 4, 4)
  expect leg == OwnLeg { box, hit_floor: true, fall: 16, fall_to_floor: 16 }
}

test "a box slides into the corner that it's thrown at" {
  terrain = drawn(["...", "..."])
  scene = Scene { terrain, decks: [] }
  leg = travel(scene, Rect.at(20, 5, 4, 4), -1_000_000_000, -1_000_000_000)
  expect leg == OwnLeg { box: Rect.at(0, 0, 4, 4), hit_wall: true, hit_ceiling: true }
}

test "strides end just where steps of one subpixel do" (seed: u32) {
  var rng = random.new(seed)
  size = 1 + rng.below(12)
  var model = Model { tiles: random_tiles(edit rng, 25, one_in: 2), columns: 5, size }
  model.decks = List.filled_by(rng.below(5), _ => model.random_deck(edit rng))
  terrain = model.terrain()
  scene = Scene { terrain, decks: model.decks }
  for _ in 0..100 {
    var box = model.random_box(edit rng)
    expect scene.fits(box) == model.is_free(box)
    if not terrain.fits(box) { continue }

    if rng.below(4) > 0 {
      while not model.is_standing(box) { box = box.shifted(0, 1) }
    }

    dx = rng.below(6 * size + 1) - 3 * size
    for hugs_ground in [false, true] {
      expect walk(scene, box, dx, hugs_ground).box == model.walk(box, dx, hugs_ground)
    }
  }
}

test "a walker with its head in a platform isn't stopped by it after dipping into a valley" {
  decks = [Deck { box: Rect.at(0, 0, 20, 13), kind: :solid }]
  scene = Scene { terrain: drawn(["..", "DU"]), decks }
  expect walk(scene, Rect.at(5, 11, 4, 4), 6, true).box == Rect.at(11, 11, 4, 4)
}

// Each stride looks at every deck, so if every deck could cost a stride, time would be quadratic.
test "a stride is no shorter for decks that are over a tile above or below the box" (seed: u32) {
  var rng = random.new(seed)
  size = 1 + rng.below(100)
  model = Model { tiles: random_tiles(edit rng, 100, one_in: 2), columns: 10, size }
  (terrain, box) = (model.terrain(), model.random_box(edit rng))
  decks = List.filled_by(rng.below(50), _ => model.random_deck(edit rng))
  near =
    decks.filter(deck => deck.box.bottom >= box.top - size and deck.box.top <= box.bottom + size)
  (direction, limit) = (each(Direction.left, Direction.right), 1 + rng.below(10 * size))
  expect stride_length(Scene { terrain, decks }, box, direction, limit)
    == stride_length(Scene { terrain, decks: near }, box, direction, limit)
}
