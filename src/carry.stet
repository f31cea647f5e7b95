// What the platforms' moves do to a character. All of them move across, and then all of them move
// up or down, so platforms that travel together never squeeze what's between them.

part proofs/carry

import ./pieces { is_bridged, is_same_ground }
import ./platform { Move }
import ./rect { Rect }
import ./scene { Deck, Scene }
import ./slipping { deck_holds, level_holds, scene_holds, tiles_hold }
import ./terrain { Terrain }
import ./travel { rise_or_fall, walk }
import ./walls { side_holds, sweep_meets_walls, tile_walls_hold, walls_hold }

// The first leg of a tick, in which the platforms carry and push a box: where they left it.
pub data CarriedLeg {
  box: Rect,
  is_crushed: Bool,
  // What the platforms' moves up or down added to its y, which leaves out slopes.
  lift: Int = 0,
}

// Carries the box on `ride`, which is the move of the platform that it's standing on, and pushes it
// out of the way of all `moves`. It's crushed if it can't get out of the way, or if it starts
// inside a solid platform.
pub fn carry(terrain: Terrain, moves: [Move], start: Rect, ride: Move?) -> CarriedLeg {
  proved require terrain.is_clear(start.area())
  proved require if ride is some(own) { moves.has(own) }
  claim terrain.is_clear(result.box.area()) and result.box.has_size_of(start)
  claim if ride is some(move)
      and move.deck.supports(start)
      and is_unobstructed(terrain, moves, start, move) {
    result.box.is_shift_of(start, move.dx, move.dy) and not result.is_crushed
  }

  // A box that isn't riding, and that no platform comes into, is neither moved nor crushed.
  claim if ride is none and all_avoid(moves, start) {
    result == CarriedLeg { box: start, is_crushed: false }
  }

  claim tiles_hold(terrain, start, result.box)
  claim tile_walls_hold(terrain, start, result.box, fastest(moves))
  claim result.is_crushed or platforms_hold(moves, start, result.box)
  claim result.is_crushed or every move in moves { not move.deck.blocks(start.area()) }

  across = carry_across(terrain, moves, start, ride)
  end = carry_up_or_down(terrain, moves, across.box, ride_at(moves, ride, start, across.box))
  is_inside = moves.any(move => {
    move.deck.kind is :solid and (move.deck.box.overlaps(start) or move.end().box.overlaps(end.box))
  })

  prove if is_inside and end.box == start { not all_avoid(moves, start) }
  CarriedLeg { ..end, is_crushed: across.is_crushed or end.is_crushed or is_inside }
}

// Returns the platform that a rider is on once all have moved across, and it has gone from `start`
// to `box`. That may be another piece of the same floor, or none if it was scraped or pushed off.
fn ride_at(moves: [Move], ride: Move?, start: Rect, box: Rect) -> Move? {
  claim if result is some(move) { move.corner().box.shares_columns(box) }

  own = try ride
  if own.corner().box.shares_columns(box) { return own }

  pieces = moves.filter(move => is_same_ground(move, own, start, box))
  if not is_bridged(pieces.map(move => move.corner().box), start.shifted(own.dx, 0), box) {
    return none
  }

  pieces.first_where(move => {
    move.corner().box.shares_columns(box) and move.deck.box.top >= box.bottom
  })
}

// The shifts along one axis that keep a box out of the platforms' way.
data Leeway { least: Int = Int.min_value(), most: Int = Int.max_value() }

fn Leeway.allows(self, shift: Int) -> Bool { @least <= shift <= @most }

// If platforms close in from both sides, the box is only pushed until it meets the second.
fn Leeway.nearest(self, wanted: Int) -> Int {
  if @least <= @most { wanted.clamp(@least, @most) } else { min(max(0, @most), @least) }
}

// The same for a walk, which tries the whole push if only one side pushes. The second platform
// stops it if it's in the way, but a slope or a step may take the box past.
fn Leeway.to_walk(self, wanted: Int) -> Int {
  if @least > @most and @most >= 0 { return @least }
  if @least > @most and @least <= 0 { return @most }
  @nearest(wanted)
}

// The first half of the leg, in which the platforms move across.
fn carry_across(terrain: Terrain, moves: [Move], start: Rect, ride: Move?) -> CarriedLeg {
  proved require terrain.is_clear(start.area())
  proved require if ride is some(own) { moves.has(own) }
  claim terrain.is_clear(result.box.area()) and result.box.has_size_of(start)
  claim if ride is some(move)
      and move.deck.supports(start)
      and is_unobstructed(terrain, moves, start, move) {
    result.box.is_shift_of(start, move.dx, 0) and not result.is_crushed
  }

  claim if ride is none and all_avoid(moves, start) {
    result == CarriedLeg { box: start, is_crushed: false }
  }

  claim tiles_hold(terrain, start, result.box)
  claim every move in moves { deck_holds(move.deck, move.corner().box, start, result.box) }
  claim tile_walls_hold(terrain, start, result.box, fastest(moves))
  claim result.is_crushed or every move in moves {
    side_holds(move.deck, move.corner().box, start, result.box, fastest(moves))
  }

  leeway = leeway_across(moves, start)
  dx = leeway.to_walk(ride?.dx else 0)
  if dx == 0 {
    return CarriedLeg { box: start, is_crushed: not leeway.allows(0) }
  }

  decks = decks_met(moves, start, dx)
  spec scene = Scene { terrain, decks }
  is_aboard = ride_at(moves, ride, start, start.shifted(dx, 0)) is not none
  box = shift_across(terrain, decks, start, dx, is_aboard)
  proof met_platforms_hold(moves, scene, start, dx, box)
  CarriedLeg { box, is_crushed: moves.any(move => runs_into(move, start, dx, box)) }
}

// Returns the shifts across that keep a box clear of the solid platforms beside it.
fn leeway_across(moves: [Move], box: Rect) -> Leeway {
  claim result.least <= fastest(moves) and result.most >= -fastest(moves)
  claim if all_avoid(moves, box) { result.allows(0) }
  claim every own in moves {
    if own.deck.supports(box) and others_avoid(moves, own, box.span(own.dx, own.dy)) {
      result.allows(own.dx)
    }
  }

  claim if result.allows(0) {
    every move in moves { side_holds(move.deck, move.corner().box, box, box, 0) }
  }

  var leeway = Leeway {}
  for at, move in moves {
    invariant leeway.least <= fastest(moves) and leeway.most >= -fastest(moves)
    invariant if all_avoid(moves, box) { leeway.allows(0) }
    invariant every own in moves {
      if own.deck.supports(box) and others_avoid(moves, own, box.span(own.dx, own.dy)) {
        leeway.allows(own.dx)
      }
    }

    invariant if leeway.allows(0) {
      every earlier in moves[..at] { side_holds(earlier.deck, earlier.corner().box, box, box, 0) }
    }

    deck = move.deck.box
    if move.deck.kind is :one_way or not deck.shares_rows(box) { continue }
    if deck.right <= box.left {
      leeway.least = max(leeway.least, deck.right + move.dx - box.left)
    }

    if deck.left >= box.right {
      leeway.most = min(leeway.most, deck.left + move.dx - box.right)
    }
  }

  leeway
}

// Returns the platforms that could be in the way of a box that shifts by `dx`, as it meets them.
fn decks_met(moves: [Move], box: Rect, dx: Int) -> List<Deck> {
  moves.filter(move => not stays_behind(move, box, dx)).map(move => as_met(move, box, dx))
}

// Returns where a shift by up to `dx` takes a box. It walks, so it's pushed up a slope and not
// crushed against it, and follows one down. But a rider that's to end aboard its platform has that
// underfoot all the way, even out over a slope.
fn shift_across(
  terrain: Terrain,
  take decks: List<Deck>,
  start: Rect,
  dx: Int,
  is_aboard: Bool,
) -> Rect {
  spec met = Scene { terrain, decks: old decks }

  proved require terrain.is_clear(start.area())
  claim terrain.is_clear(result.area()) and min(dx, 0) <= result.left - start.left <= max(dx, 0)
  claim scene_holds(met, start, result) and walls_hold(met, start, result, dx.abs())
  claim if is_aboard and met.is_open(start.span(dx, 0)) { result.is_shift_of(start, dx, 0) }

  if is_aboard {
    goal = start.shifted(dx, 0)
    way = start.joined(goal)
    if Scene { terrain, decks }.fits(way) {
      proof {
        // A level way passes no floor or ceiling, and a clear one passes no wall.
        level_holds(terrain, start, goal)
        sweep_meets_walls(met, start, goal)
      }

      return goal
    }

    decks.push(floor_under(way))
  }

  walk(Scene { terrain, decks }, start, dx, hugs_ground: true).box
}

// Stands in for a rider's platform along its way, so that a walk doesn't take it down a slope. It's
// one-way, so that it holds up the feet and blocks nothing.
fn floor_under(way: Rect) -> Deck { Deck { box: way.shifted(0, way.height()), kind: :one_way } }

// Whether a platform runs into a box that had to shift by `dx`, and got as far as `end`. A slope
// may have taken the box out of the way of its pusher, or into the way of one that was following.
fn runs_into(move: Move, start: Rect, dx: Int, end: Rect) -> Bool {
  deck = move.deck.box
  if move.deck.kind is :one_way or not deck.shares_rows(end) { return false }
  if not (deck.shares_rows(start) or stays_behind(move, start, dx)) { return false }
  if deck.right <= start.left { return deck.right + move.dx > max(start.left, end.left) }
  deck.left >= start.right and deck.left + move.dx < min(start.right, end.right)
}

// Whether a platform follows a box that shifts by `dx`, without catching up. It's then never in the
// box's way, even if it ends where the box has been.
fn stays_behind(move: Move, box: Rect, dx: Int) -> Bool {
  if dx > 0 {
    return move.deck.box.right + max(move.dx - dx, 0) <= box.left
  }

  move.deck.box.left + min(move.dx - dx, 0) >= box.right
}

// Returns a platform as it's met by a box that shifts by `dx`, which is mostly where it ends its
// move across. But one that starts over or under the box, and that the box catches up with, has
// been there all the way. It's stretched back, or a slope could take the box past its level.
fn as_met(move: Move, box: Rect, dx: Int) -> Deck {
  (start, end) = (move.deck.box, move.corner().box)
  is_caught_up = box.right <= end.left < box.right + dx or box.left + dx < end.right <= box.left
  if not (is_caught_up and start.shares_columns(box)) { return move.corner() }

  // Unlike a replay's stand-in, it isn't stretched over the box's shift, which may outrun it.
  move.stretched_across(carried_by: 0).deck
}

// The second half of the leg, in which the platforms move up or down. `ride` is the one that the
// box is on by now, as `ride_at` found it.
fn carry_up_or_down(terrain: Terrain, moves: [Move], start: Rect, ride: Move?) -> CarriedLeg {
  proved require terrain.is_clear(start.area())
  proved require if ride is some(own) { own.corner().box.shares_columns(start) }
  claim terrain.is_clear(result.box.area()) and result.box.has_size_of(start)
  spec is_free = ride is some(own)
    and own.corner().supports(start)
    and terrain.lets_through(start, 0, own.dy)
    and others_avoid(moves, own, start.span(0, own.dy))
  spec dy = ride?.dy else 0
  claim if is_free {
    result.box.is_shift_of(start, 0, dy) and not result.is_crushed
  }

  claim if ride is none and all_avoid(moves, start) {
    result == CarriedLeg { box: start, is_crushed: false }
  }

  claim result.box.left == start.left and tiles_hold(terrain, start, result.box)
  claim result.is_crushed
    or every move in moves { deck_holds(move.corner(), move.end().box, start, result.box) }

  var leeway = Leeway {}
  for at, move in moves {
    invariant if all_avoid(moves, start) { leeway.allows(0) }
    invariant every earlier in moves[..at] { leeway.heeds(earlier, start) }
    invariant if is_free { leeway.allows(dy) }

    deck = move.corner().box
    if not deck.shares_columns(start) { continue }
    if deck.top >= start.bottom {
      leeway.most = min(leeway.most, deck.top + move.dy - start.bottom)
    }

    if move.deck.kind is :solid and deck.bottom <= start.top {
      leeway.least = max(leeway.least, deck.bottom + move.dy - start.top)
    }
  }

  wanted = if ride is some(move) { move.end().box.top - start.bottom } else { 0 }
  box = rise_or_fall(Scene { terrain, decks: [] }, start, leeway.nearest(wanted))
  lift = box.top - start.top
  CarriedLeg { box, is_crushed: not leeway.allows(lift), lift }
}
