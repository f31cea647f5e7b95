// The terms for the claims about the carried leg, and a lemma about the platforms that it meets.

part of carry

import ../rect { Area }

// Whether no tile and no other platform comes into the area that the rider's move spans.
pub spec fn is_unobstructed(terrain: Terrain, moves: [Move], rider: Rect, ride: Move) -> Bool {
  terrain.lets_through(rider, ride.dx, ride.dy)
    and others_avoid(moves, ride, rider.span(ride.dx, ride.dy))
}

spec fn others_avoid(moves: [Move], ride: Move, area: Area) -> Bool {
  every move in moves {
    move == ride or not move.deck.box.span(move.dx, move.dy).overlaps(area)
  }
}

pub spec fn all_avoid(moves: [Move], box: Rect) -> Bool {
  every move in moves {
    not move.deck.box.span(move.dx, move.dy).overlaps(box.area())
  }
}

// Whether no platform has got into a box that it should have stopped or pushed, or past it.
pub spec fn platforms_hold(moves: [Move], from: Rect, to: Rect) -> Bool {
  every move in moves {
    deck_holds(move.deck, move.end().box, from, to)
      and side_holds(move.deck, move.end().box, from, to, fastest(moves))
  }
}

// The most that any platform moves across, and so the most that slopes can lift a carried box.
pub spec fn fastest(moves: [Move]) -> Int {
  claim result >= 0 and every move in moves { move.dx.abs() <= result }
  claim result == 0 or any move in moves { move.dx.abs() == result }

  last = moves.last() else return 0
  max(fastest(moves[..moves.size - 1]), last.dx.abs())
}

// Whether the shifts up or down that it allows keep the box clear of this platform.
spec fn Leeway.heeds(self, move: Move, box: Rect) -> Bool {
  deck = move.deck.box
  is_in_line = deck.left + move.dx < box.right and box.left < deck.right + move.dx
  is_floor = is_in_line and deck.top >= box.bottom
  is_ceiling = is_in_line and move.deck.kind is :solid and deck.bottom <= box.top
  (not is_floor or box.bottom + @most <= deck.top + move.dy)
    and (not is_ceiling or box.top + @least >= deck.bottom + move.dy)
}

// A box that gets past none of the platforms as it meets them gets past none as they really move,
// unless one runs into it.
proof fn met_platforms_hold(moves: [Move], scene: Scene, start: Rect, dx: Int, end: Rect) {
  require dx != 0 and dx.abs() <= fastest(moves)
  require min(dx, 0) <= end.left - start.left <= max(dx, 0)
  require scene_holds(scene, start, end) and walls_hold(scene, start, end, dx.abs())
  require decks_met(moves, start, dx) returns _ and scene.decks == decks_met(moves, start, dx)

  claim every move in moves { deck_holds(move.deck, move.corner().box, start, end) } by {
    if not stays_behind(move, start, dx) {
      spec met = as_met(move, start, dx)
      prove scene.decks.has(met)
      prove deck_holds(met, met.box, start, end)
    }
  }

  claim every move in moves {
    runs_into(move, start, dx, end)
      or side_holds(move.deck, move.corner().box, start, end, fastest(moves))
  } by {
    if not stays_behind(move, start, dx) {
      spec met = as_met(move, start, dx)
      prove scene.decks.has(met)
      prove side_holds(met, met.box, start, end, dx.abs())
    }
  }
}
