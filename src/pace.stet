// Joins a tick's two legs, in which the platforms carry a box and then it makes its own move.
//
// Playing them one after the other goes wrong for a box that keeps pace with a platform. Take a
// hero that falls onto a fast ferry, at the ferry's speed across. The ferry leaves in the first
// leg, and the hero catches up in the second, by when it's underneath. So such a tick is played
// again with a stand-in: the ferry, stretched over its whole way, for the hero to land on.

part proofs/pace

import ./carry { CarriedLeg, all_avoid, carry, fastest, is_unobstructed, platforms_hold }
import ./pieces { is_bridged, is_same_face }
import ./platform { Move, ends_of }
import ./rect { Coordinate, Direction, Rect }
import ./scene { Deck, Scene }
import ./slipping { deck_holds, scene_holds, tiles_hold }
import ./travel { OwnLeg, travel }
import ./walls { tile_walls_hold, walls_hold }

// A box's tick before it's played. The platforms make `moves`, and `scene` has them where they end.
// The box starts on `ride`, and its own move is by (dx, dy).
pub data PlannedTick {
  scene: Scene,
  moves: [Move],
  start: Rect,
  ride: Move?,
  dx: Coordinate,
  dy: Coordinate,
}

// The same tick once it has been played: how its two legs went, among the platforms and these
// stand-ins.
pub data PlayedTick { carried_leg: CarriedLeg, own_leg: OwnLeg, stand_ins: List<Move> = [] }

pub fn PlannedTick.play(self) -> PlayedTick {
  proved require @is_sound()
  claim @is_kept_by(result) and @keeps_sides(result) and @leaves_alone(result)
  claim if @is_idle_ride() { @rides_along(result) }

  // The loop ends because each replay keeps the stand-ins that it had and adds a new one, and there
  // are only so many. Each is one platform, stretched by a carry that's no longer than the map.
  var played = @play_legs()
  loop {
    // Every replay keeps the rules for the two legs, so only the whole tick is left to get right.
    invariant @has_sound_legs(played)

    played = @replay(played) else return played
  }
}

fn PlannedTick.play_legs(self) -> PlayedTick {
  proved require @is_sound()
  claim @has_sound_legs(result)

  carried_leg = carry(@scene.terrain, @moves, @start, @ride)
  PlayedTick { carried_leg, own_leg: travel(@scene, carried_leg.box, @dx, @dy) }
}

fn PlannedTick.play_with(self, stand_ins: [Move]) -> PlayedTick {
  proved require @is_sound() and @allows(stand_ins) and not @is_idle_ride()
  claim @has_sound_legs(result)

  moves = @moves + stand_ins
  decks = ends_of(moves)
  planned = PlannedTick { ..self, moves, scene: Scene { terrain: @scene.terrain, decks } }
  prove fastest(moves) == fastest(@moves)
  PlayedTick { ..planned.play_legs(), stand_ins }
}

// Plays the tick again with one more stand-in, or returns none if the box got past no platform that
// it keeps pace with.
fn PlannedTick.replay(self, played: PlayedTick) -> PlayedTick? {
  proved require @is_sound() and @has_sound_legs(played)
  claim if result is some(again) { @has_sound_legs(again) } else { @keeps_sides(played) }

  // The nearest comes first, since it may keep the box from those beyond.
  var crossings = @moves.filter_map(move => @crossing(move, played))
  if crossings.is_empty() { return none }
  crossings.sort_by(crossing => @start.gap_to(crossing.move.deck.box, crossing.toward))

  for at, crossing in crossings {
    invariant every earlier in crossings[..at] { @keeps_side(earlier.move, played) }

    // A box can get past a stand-in too, by a crush or a slope, and a second one wouldn't help.
    stand_in = crossing.stand_in()
    if played.stand_ins.has(stand_in) { continue }

    pace = @pace(crossing, played)
    if pace is :lost { continue }

    // No replay disturbs an idle rider, or a box that the platforms leave alone.
    prove not @is_idle_ride()
    prove @allows([stand_in])

    // A doubt is settled by where the box ends once the stand-in has kept it on the right side.
    again = @play_with(copy played.stand_ins + [stand_in])
    if pace is :kept or @keeps_pace(crossing, again.own_leg.box) { return again }
  }

  none
}

// A platform that a box began in line with, and whose near face it has got past.
data Crossing {
  move: Move,
  // The way from the box to that face, when the tick began.
  toward: Direction,
  // How far the carried leg took the box along the line, apart from slopes.
  carried_by: Int,
}

fn PlannedTick.crossing(self, move: Move, played: PlayedTick) -> Crossing? {
  lift = played.carried_leg.lift
  toward = try way_to(move, @start, lift)
  (midway, end) = (played.carried_leg.box, move.end().box)
  if midway.gap_to(end, toward) >= 0 and played.own_leg.box.gap_to(end, toward) >= 0 { return none }

  carried_by = if toward is :up | :down { midway.left - @start.left } else { lift }
  Crossing { move, toward, carried_by }
}

// Returns the way that the box would go to be stopped by the platform, or none if that has no top,
// underside or wall in line with it. `lift` is how far down the carried leg takes the box.
fn way_to(move: Move, box: Rect, lift: Int) -> Direction? {
  deck = move.deck
  if box.shares_columns(deck.box) {
    if box.bottom <= deck.box.top { return :down }
    return if deck.kind is :solid and deck.box.bottom <= box.top { :up } else { none }
  }

  is_wall =
    deck.kind is :solid and box.shares_rows(deck.box) and not is_sinking_step(move, box, lift)
  if not is_wall { return none }
  if box.right <= deck.box.left { :right } else { :left }
}

// Whether a platform beside the box is only a step of one subpixel, and sinks away from its feet.
// That's no wall, so the box may go right over it. A stand-in wouldn't sink, and would hold the box
// up where the step no longer is.
fn is_sinking_step(move: Move, box: Rect, lift: Int) -> Bool {
  move.deck.box.top + 1 == box.bottom and move.dy > lift
}

// Returns a box with x measured along the line.
fn Crossing.along(self, box: Rect) -> Rect {
  if @toward is :up | :down { return box }
  Rect { left: box.top, top: box.left, right: box.bottom, bottom: box.right }
}

// The stand-in covers the carried leg too, which may take the box out of line with the platform.
fn Crossing.stand_in(self) -> Move {
  match @toward {
    :up | :down => @move.stretched_across(@carried_by)
    :left | :right => @move.stretched_up_and_down(@carried_by)
  }
}

// Whether a box that got past a platform was keeping pace with it, and so should have been stopped.
type Pace =
  // It was, going by where it ended.
  | kept
  // It wasn't, and wouldn't have been if it had gone any more of its way. It fairly went round.
  | lost
  // It would have been, but something turned it aside or stopped it short. That may be a thing that
  // it only met by being on the wrong side, and it takes a replay to tell.
  | in_doubt

fn PlannedTick.pace(self, crossing: Crossing, played: PlayedTick) -> Pace {
  // Most crossings end at this first question, which spares each of them a replay.
  if not @keeps_pace(crossing, @best_end(crossing, played)) { return :lost }
  if @keeps_pace(crossing, played.own_leg.box) { :kept } else { :in_doubt }
}

// Of the places from where the box ended to where it would have with nothing in its way, returns
// the one that's nearest to keeping its place by the platform. If any keeps pace, that one does.
fn PlannedTick.best_end(self, crossing: Crossing, played: PlayedTick) -> Rect {
  ends = played.own_leg.box.joined(played.carried_leg.box.shifted(@dx, @dy))
  in_step = @start.shifted(crossing.move.dx, crossing.move.dy)
  in_step.shifted(
    0.clamp(ends.left - in_step.left, ends.right - in_step.right),
    0.clamp(ends.top - in_step.top, ends.bottom - in_step.bottom),
  )
}

// Whether a box that ends at `end` has gone after the platform, and is in line with it all the way.
fn PlannedTick.keeps_pace(self, crossing: Crossing, end: Rect) -> Bool {
  // As seen from the platform, the box slides along the line from `from` to `to`, and the two legs
  // take it there by way of `carried_to`. If that's no detour, they've met the platform rightly.
  Crossing { move, toward, carried_by } = crossing
  (from, to) = (crossing.along(@start.shifted(move.dx, move.dy)), crossing.along(end))
  carried_to = crossing.along(@start).left + carried_by
  if min(from.left, to.left) <= carried_to <= max(from.left, to.left) { return false }

  pieces = @moves.filter(piece => is_same_face(piece, move, toward))
  is_bridged(pieces.map(piece => crossing.along(piece.end().box)), from, to)
}
