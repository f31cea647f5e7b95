import random
import ./drawing { tiles_from }
import ./model { Model, has_crossed, random_tiles }
import ./scene { PlatformKind }

// A box, and platforms that are about to move around it.
data Jam { level: Model, moves: List<Move>, box: Rect, ride: Move? }

// Platforms start near the box, and often travel together, so that they meet it on slopes.
fn random_jam(edit rng: random.Rng) -> Jam? {
  tiles = if rng.below(2) == 0 {
    random_tiles(edit rng, 30, one_in: 3)
  } else {
    tiles_from(["......", "......", "D..U#.", "#DU##D", "######"])
  }

  level = Model { tiles, columns: 6, size: 1 + rng.below(8) }
  var box = level.random_box(edit rng)
  if not level.is_free(box) { return none }
  if rng.below(4) > 0 { box = level.rise_or_fall(box, level.height()) }

  reach = 1 + rng.below(2 * level.size)
  common_dx = rng.below(2 * reach + 1) - reach
  moves = List.filled_by(1 + rng.below(4), _ => {
    (width, height) = (1 + rng.below(5), 1 + rng.below(3))
    x = box.left - width - 2 + rng.below(box.right - box.left + width + 5)
    y = box.top - height - 2 + rng.below(box.bottom - box.top + height + 5)
    Move {
      deck: Deck { box: Rect.at(x, y, width, height), kind: PlatformKind.all[rng.below(2)] },
      dx: if rng.below(2) == 0 { common_dx } else { rng.below(2 * reach + 1) - reach },
      dy: rng.below(2 * reach + 1) - reach,
    }
  })

  ride: Move? = moves.first_where(move => move.deck.supports(box))
  Jam { level, moves, box, ride }
}

test "a box that's carried over slopes doesn't pass a platform unless it's crushed" (seed: u32) {
  var rng = random.new(seed)
  for _ in 0..300 {
    jam = random_jam(edit rng) else continue
    carried = carry(jam.level.terrain(), jam.moves, jam.box, jam.ride)
    for move in jam.moves {
      expect carried.is_crushed or not has_crossed(move.deck, jam.box, move.end().box, carried.box)
    }
  }
}

// Whether a solid platform's move across takes it through any of the box.
fn Move.sweeps(self, box: Rect) -> Bool {
  (start, end) = (@deck.box, @corner().box)
  @deck.kind is :solid
    and start.shares_rows(box)
    and min(start.left, end.left) < box.right
    and box.left < max(start.right, end.right)
}

// Whether a tile or a platform keeps the box from going one subpixel further, level or uphill.
fn Jam.is_blocked(self, box: Rect, sign: Int, pusher: Move? = none) -> Bool {
  @level.walk(box, sign, false) == box or @moves.any(move => {
    move != pusher
      and [(sign, 0), (0, -1), (sign, -1)].any(((dx, dy)) => move.sweeps(box.shifted(dx, dy)))
  })
}

// Whether a solid platform that was on one side of `start` has reached or passed `end`.
fn Move.overtakes(self, start: Rect, end: Rect) -> Bool {
  @deck.kind is :solid
    and ((@deck.box.right <= start.left and @deck.box.right + @dx > end.left)
      or (@deck.box.left >= start.right and @deck.box.left + @dx < end.right))
}

// Whether the steepest slope could take a box over or under a platform before it gets there.
fn could_go_round(box: Rect, move: Move) -> Bool {
  deck = move.corner().box
  gap = if move.deck.box.left >= box.right { deck.left - box.right } else { box.left - deck.right }
  box.bottom - deck.top <= gap + 1 or deck.bottom - box.top <= gap
}

test "a box is crushed from the side just when it's caught against something" (seed: u32) {
  var rng = random.new(seed)
  for _ in 0..300 {
    jam = random_jam(edit rng) else continue
    CarriedLeg { box, is_crushed, .. } =
      carry_across(jam.level.terrain(), jam.moves, jam.box, jam.ride)
    if is_crushed {
      pushers = jam.moves.filter(move => move.sweeps(box))
      expect pushers.any(move => jam.is_blocked(box, move.dx.sign(), move))
      continue
    }

    for move in jam.moves {
      is_in_line = move.deck.box.shares_rows(jam.box) and move.deck.box.shares_rows(box)
      is_met = move.corner().box.overlaps(box) or (is_in_line and not could_go_round(jam.box, move))
      if is_met { expect not move.overtakes(jam.box, box) }
    }
  }
}

test "a box goes across only as far as it's carried or has to be pushed" (seed: u32) {
  var rng = random.new(seed)
  for _ in 0..300 {
    jam = random_jam(edit rng) else continue
    in_line = jam.moves.filter(move => move.deck.box.shares_rows(jam.box))
    escapes = List.filled_by(41, at => at - 20).filter(dx => {
      not in_line.any(move => move.overtakes(jam.box, jam.box.shifted(dx, 0)))
    })

    best = escapes.min_by(dx => (dx - (jam.ride?.dx else 0)).abs()) else continue
    box = carry_across(jam.level.terrain(), jam.moves, jam.box, jam.ride).box
    shift = box.left - jam.box.left
    expect min(best, 0) <= shift <= max(best, 0)
    expect shift == best or jam.is_blocked(box, best.sign())
  }
}

test "a box is crushed from above or below just when no shift would save it" (seed: u32) {
  var rng = random.new(seed)
  for _ in 0..300 {
    jam = random_jam(edit rng) else continue
    escapes = List.filled_by(41, at => jam.level.rise_or_fall(jam.box, at - 20)).filter(box => {
      not jam.moves.any(move => has_crossed(move.corner(), jam.box, move.end().box, box))
    })

    // The box hasn't been carried across here, so it may have been scraped off.
    ride: Move? = if jam.ride is some(own) and own.corner().supports(jam.box) { own } else { none }
    wanted = ride?.dy else 0
    carried = carry_up_or_down(jam.level.terrain(), jam.moves, jam.box, ride)
    expect carried.is_crushed == escapes.is_empty()
    if escapes.min_by(box => (box.top - jam.box.top - wanted).abs()) is some(best) {
      expect carried.box == best
    }
  }
}
