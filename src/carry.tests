import random
import ./drawing { tiles_from }
import ./model { Model, random_tiles }
import ./scene { PlatformKind }

// A box, and platforms that are about to move around it.
data Jam { level: Model, moves: List<Move>, box: Rect, ride: Move? }

// Platforms start near the box, and often travel together, so that they meet it on slopes.
fn random_jam(edit rng: random.Rng) -> Jam? {
  tiles = if rng.below(2) == 0 {
    random_tiles(edit rng, 30, one_in: 3)
  } else {
    tiles_from(["......", "......", "D..U#.", "#DU##D", "######"])
  }

  level = Model { tiles, columns: 6, size: 1 + rng.below(8) }
  var box = level.random_box(edit rng)
  if not level.is_free(box) { return none }
  if rng.below(4) > 0 { box = level.rise_or_fall(box, level.height()) }

  reach = 1 + rng.below(2 * level.size)
  common_dx = rng.below(2 * reach + 1) - reach
  moves = List.filled_by(1 + rng.below(4), _ => {
    (width, height) = (1 + rng.below(5), 1 + rng.below(3))
    x = box.left - width - 2 + rng.below(box.right - box.left + width + 5)
    y = box.top - height - 2 + rng.below(box.bottom - box.top + height + 5)
    Move {
      deck: Deck { box: Rect.at(x, y, width, height), kind: PlatformKind.all[rng.below(2)] },
      dx: if rng.below(2) == 0 { common_dx } else { rng.below(2 * reach + 1) - reach },
      dy: rng.below(2 * reach + 1) - reach,
    }
  })

  ride: Move? = moves.first_where(move => move.deck.supports(box))
  Jam { level, moves, box, ride }
}

// Whether a deck and a box that were in line, one over the other, have met or changed places.
fn has_crossed(deck: Deck, box: Rect, deck_after: Rect, box_after: Rect) -> Bool {
  was_over = box.bottom <= deck.box.top
  was_under = deck.kind is :solid and deck.box.bottom <= box.top
  box.shares_columns(deck.box)
    and box_after.shares_columns(deck_after)
    and ((was_over and box_after.bottom > deck_after.top)
      or (was_under and deck_after.bottom > box_after.top))
}

test "a box that's carried over slopes doesn't pass a platform unless it's crushed" (seed: u32) {
  var rng = random.new(seed)
  for _ in 0..300 {
    jam = random_jam(edit rng) else continue
    carried = carry(jam.level.terrain(), jam.moves, jam.box, jam.ride)
    for move in jam.moves {
      expect carried.is_crushed or not has_crossed(move.deck, jam.box, move.end().box, carried.box)
    }
  }
}
