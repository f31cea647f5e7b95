// Joins a tick's two legs, in which the platforms move and then a box makes its own move. Between
// the legs, a box that's really keeping pace with a platform is out of line with it, and could come
// back on its far side. Such a tick is played again with a stand-in for that platform, which covers
// the line all the way.

part proofs/pace

import ./carry { CarriedLeg, all_avoid, carry, fastest, is_unobstructed, platforms_hold }
import ./pieces { is_bridged, is_same_face }
import ./platform { Move, ends_of }
import ./rect { Coordinate, Direction, Rect }
import ./scene { Deck, Scene }
import ./slipping { deck_holds, scene_holds, tiles_hold }
import ./travel { OwnLeg, travel }
import ./walls { tile_walls_hold, walls_hold }

// A box's tick before it's played. The platforms make `moves`, and `scene` has them where they end.
// The box starts on `ride`, and its own move is by (dx, dy).
pub data PlannedTick {
  scene: Scene,
  moves: [Move],
  start: Rect,
  ride: Move?,
  dx: Coordinate,
  dy: Coordinate,
}

// The same tick once it has been played: how its two legs went, among the platforms and these
// stand-ins.
pub data PlayedTick { carried_leg: CarriedLeg, own_leg: OwnLeg, stand_ins: List<Move> = [] }

pub fn PlannedTick.play(self) -> PlayedTick {
  proved require @is_sound()
  claim @is_kept_by(result) and @keeps_sides(result) and @leaves_alone(result)
  claim if @is_idle_ride() { @rides_along(result) }

  var played = @play_legs()
  loop {
    // Every replay keeps the rules for the two legs, so only the whole tick is left to get right.
    invariant @has_sound_legs(played)

    played = @mend(played) else return played
  }
}

fn PlannedTick.play_legs(self) -> PlayedTick {
  proved require @is_sound()
  claim @has_sound_legs(result)

  carried_leg = carry(@scene.terrain, @moves, @start, @ride)
  PlayedTick { carried_leg, own_leg: travel(@scene, carried_leg.box, @dx, @dy) }
}

fn PlannedTick.play_with(self, stand_ins: [Move]) -> PlayedTick {
  proved require @is_sound() and @allows(stand_ins) and not @is_idle_ride()
  claim @has_sound_legs(result)

  moves = @moves + stand_ins
  decks = ends_of(moves)
  planned = PlannedTick { ..self, moves, scene: Scene { terrain: @scene.terrain, decks } }
  prove fastest(moves) == fastest(@moves)
  PlayedTick { ..planned.play_legs(), stand_ins }
}

// Plays the tick again with one more stand-in, or returns none if the box got past no platform that
// it keeps pace with. The nearest comes first, since it keeps the box from those beyond.
fn PlannedTick.mend(self, played: PlayedTick) -> PlayedTick? {
  proved require @is_sound() and @has_sound_legs(played)
  claim if result is some(replay) { @has_sound_legs(replay) } else { @keeps_sides(played) }

  var crossings = @moves.filter_map(move => @crossing(move, played))
  crossings.sort_by(crossing => @start.gap_to(crossing.move.deck.box, crossing.toward))

  for at, crossing in crossings {
    invariant every earlier in crossings[..at] { @keeps_side(earlier.move, played) }

    stand_in = crossing.stand_in()
    if played.stand_ins.has(stand_in) { continue }

    // The box may have been stopped short only because it was on the wrong side.
    unstopped = played.carried_leg.box.shifted(@dx, @dy)
    if not @keeps_pace(crossing, @closest(crossing, played.own_leg.box, unstopped)) { continue }

    replay = @play_with(copy played.stand_ins + [stand_in])
    if @keeps_pace(crossing, played.own_leg.box) or @keeps_pace(crossing, replay.own_leg.box) {
      return replay
    }
  }

  none
}

// A platform that a box began in line with, and whose near face it has got past.
data Crossing {
  move: Move,
  // The way from the box to that face, when the tick began.
  toward: Direction,
  // How far the first leg took the box along the line, apart from slopes.
  carried_by: Int,
}

fn PlannedTick.crossing(self, move: Move, played: PlayedTick) -> Crossing? {
  toward = try way_to(move.deck, @start)
  end = move.end().box
  midway = played.carried_leg.box
  if midway.gap_to(end, toward) >= 0 and played.own_leg.box.gap_to(end, toward) >= 0 { return none }
  if toward is :up | :down {
    return Crossing { move, toward, carried_by: midway.left - @start.left }
  }

  // A step of one subpixel is no wall, so the box may go over one that sinks.
  lift = played.carried_leg.lift
  if move.deck.box.top + 1 == @start.bottom and move.dy > lift { return none }
  Crossing { move, toward, carried_by: lift }
}

// Returns the way that the box would go to be stopped by the deck, or none if it isn't in line.
fn way_to(deck: Deck, box: Rect) -> Direction? {
  if box.shares_columns(deck.box) and box.bottom <= deck.box.top { return :down }
  if deck.kind is :one_way or box.overlaps(deck.box) { return none }
  if box.shares_columns(deck.box) { return :up }
  if not box.shares_rows(deck.box) { return none }
  if box.right <= deck.box.left { :right } else { :left }
}

// Returns a box with x measured along the line.
fn Crossing.along(self, box: Rect) -> Rect {
  if @toward is :up | :down { return box }
  Rect { left: box.top, top: box.left, right: box.bottom, bottom: box.right }
}

// The stand-in covers the carried leg too, which may take the box out of line with the platform.
fn Crossing.stand_in(self) -> Move {
  match @toward {
    :up | :down => @move.stretched_across(@carried_by)
    :left | :right => @move.stretched_up_and_down(@carried_by)
  }
}

// Returns the place from `first` to `last` that's closest to going just as far as the platform.
fn PlannedTick.closest(self, crossing: Crossing, first: Rect, last: Rect) -> Rect {
  (wanted, way) = (@start.shifted(crossing.move.dx, crossing.move.dy), first.joined(last))
  wanted.shifted(
    0.clamp(way.left - wanted.left, way.right - wanted.right),
    0.clamp(way.top - wanted.top, way.bottom - wanted.bottom),
  )
}

// Whether a box that ends at `end` has gone after the platform, and is in line with it again.
fn PlannedTick.keeps_pace(self, crossing: Crossing, end: Rect) -> Bool {
  Crossing { move, toward, carried_by } = crossing
  (from, to) = (crossing.along(@start.shifted(move.dx, move.dy)), crossing.along(end))
  carried_to = crossing.along(@start).left + carried_by
  if not (carried_to < min(from.left, to.left) or carried_to > max(from.left, to.left)) {
    return false
  }

  pieces = @moves.filter(piece => is_same_face(piece, move, toward))
  is_bridged(pieces.map(piece => crossing.along(piece.end().box)), from, to)
}
