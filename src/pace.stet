// Joins a tick's two legs, in which the platforms move and then a box makes its own move. Between
// the legs, a box that's really keeping pace with a platform is out of line with it, and could come
// back on its far side. Such a tick is played again with a stand-in for that platform, which covers
// the line all the way.

part proofs/pace

import ./carry { Carried, all_avoid, carry, fastest, is_unobstructed, platforms_hold }
import ./platform { Move, ends_of }
import ./rect { Coordinate, Direction, Rect, is_bridged }
import ./scene { Deck, Scene }
import ./slipping { deck_holds, scene_holds, tiles_hold }
import ./travel { Trip, travel }
import ./walls { tile_walls_hold, walls_hold }

// A box's tick. The platforms make `moves`, and `scene` has them where they end. The box starts on
// `ride`, and its own move is by (dx, dy).
pub data Plan {
  scene: Scene,
  moves: [Move],
  start: Rect,
  ride: Move?,
  dx: Coordinate,
  dy: Coordinate,
}

// How the two legs went, among the platforms and these stand-ins.
pub data Passage { carried: Carried, trip: Trip, stand_ins: List<Move> = [] }

pub fn Plan.play(self) -> Passage {
  proved require @is_sound()
  claim @is_kept_by(result) and @keeps_sides(result) and @leaves_alone(result)
  claim if @is_idle_ride() { @rides_along(result) }

  var passage = @play_legs()
  loop {
    // Every replay keeps the rules for the two legs, so only the whole tick is left to get right.
    invariant @is_draft(passage)

    passage = @mend(passage) else return passage
  }
}

fn Plan.play_legs(self) -> Passage {
  proved require @is_sound()
  claim @is_draft(result)

  carried = carry(@scene.terrain, @moves, @start, @ride)
  Passage { carried, trip: travel(@scene, carried.box, @dx, @dy) }
}

fn Plan.play_with(self, stand_ins: [Move]) -> Passage {
  proved require @is_sound() and @allows(stand_ins) and not @is_idle_ride()
  claim @is_draft(result)

  moves = @moves + stand_ins
  decks = ends_of(moves)
  plan = Plan { ..self, moves, scene: Scene { terrain: @scene.terrain, decks } }
  prove fastest(moves) == fastest(@moves)
  Passage { ..plan.play_legs(), stand_ins }
}

// Plays the tick again with one more stand-in, or returns none if the box got past no platform that
// it keeps pace with. The nearest comes first, since it keeps the box from those beyond.
fn Plan.mend(self, passage: Passage) -> Passage? {
  proved require @is_sound() and @is_draft(passage)
  claim if result is some(replay) { @is_draft(replay) } else { @keeps_sides(passage) }

  var crossings = @moves.filter_map(move => @crossing(move, passage))
  crossings.sort_by(crossing => @start.gap_to(crossing.move.deck.box, crossing.toward))

  for at, crossing in crossings {
    invariant every earlier in crossings[..at] { @keeps_side(earlier.move, passage) }

    stand_in = crossing.stand_in()
    if passage.stand_ins.has(stand_in) { continue }

    // The box may have been stopped short only because it was on the wrong side.
    unstopped = passage.carried.box.shifted(@dx, @dy)
    if not @keeps_pace(crossing, @closest(crossing, passage.trip.box, unstopped)) { continue }

    replay = @play_with(copy passage.stand_ins + [stand_in])
    if @keeps_pace(crossing, passage.trip.box) or @keeps_pace(crossing, replay.trip.box) {
      return replay
    }
  }

  none
}

// A platform that a box began in line with, and whose near face it has got past.
data Crossing {
  move: Move,
  // The way from the box to that face, when the tick began.
  toward: Direction,
  // How far the first leg took the box along the line, apart from slopes.
  carried_by: Int,
}

fn Plan.crossing(self, move: Move, passage: Passage) -> Crossing? {
  toward = try way_to(move.deck, @start)
  end = move.end().box
  midway = passage.carried.box
  if midway.gap_to(end, toward) >= 0 and passage.trip.box.gap_to(end, toward) >= 0 { return none }
  if toward is :up | :down {
    return Crossing { move, toward, carried_by: midway.left - @start.left }
  }

  // A step of one subpixel is no wall, so the box may go over one that sinks.
  lift = passage.carried.lift
  if move.deck.box.top + 1 == @start.bottom and move.dy > lift { return none }
  Crossing { move, toward, carried_by: lift }
}

// Returns the way that the box would go to be stopped by the deck, or none if it isn't in line.
fn way_to(deck: Deck, box: Rect) -> Direction? {
  if box.shares_columns(deck.box) and box.bottom <= deck.box.top { return :down }
  if deck.kind is :one_way or box.overlaps(deck.box) { return none }
  if box.shares_columns(deck.box) { return :up }
  if not box.shares_rows(deck.box) { return none }
  if box.right <= deck.box.left { :right } else { :left }
}

// Returns a box with x measured along the line.
fn Crossing.along(self, box: Rect) -> Rect {
  if @toward is :up | :down { return box }
  Rect { left: box.top, top: box.left, right: box.bottom, bottom: box.right }
}

// The platform, stretched over all that it and the carried box go along the line, and moving only
// toward the box or away from it.
fn Crossing.stand_in(self) -> Move {
  Move { deck, dx, dy } = @move
  box = deck.box
  if @toward is :up | :down {
    stretched = box.joined(box.shifted(dx, 0)).joined(box.shifted(@carried_by, 0))
    return Move { deck: Deck { ..deck, box: stretched }, dx: 0, dy }
  }

  stretched = box.joined(box.shifted(0, dy)).joined(box.shifted(0, @carried_by))
  Move { deck: Deck { ..deck, box: stretched }, dx, dy: 0 }
}

// Returns the place from `first` to `last` that's closest to going just as far as the platform.
fn Plan.closest(self, crossing: Crossing, first: Rect, last: Rect) -> Rect {
  (wanted, way) = (@start.shifted(crossing.move.dx, crossing.move.dy), first.joined(last))
  wanted.shifted(
    0.clamp(way.left - wanted.left, way.right - wanted.right),
    0.clamp(way.top - wanted.top, way.bottom - wanted.bottom),
  )
}

// Whether a box that ends at `end` has gone after the platform, and is in line with it again.
fn Plan.keeps_pace(self, crossing: Crossing, end: Rect) -> Bool {
  Crossing { move, toward, carried_by } = crossing
  (from, to) = (crossing.along(@start.shifted(move.dx, move.dy)), crossing.along(end))
  carried_to = crossing.along(@start).left + carried_by
  if not (carried_to < min(from.left, to.left) or carried_to > max(from.left, to.left)) {
    return false
  }

  // Pieces that are flush with it and move with it are the same platform.
  pieces = @moves.filter(piece => {
    piece.travels_with(move)
      and (piece.deck.kind is :solid or toward is :down)
      and @start.gap_to(piece.deck.box, toward) == @start.gap_to(move.deck.box, toward)
  })

  is_bridged(pieces.map(piece => crossing.along(piece.end().box)), from, to)
}
