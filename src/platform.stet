// Platforms that follow paths. Nothing stops one: they pass through tiles and each other.

import ./problem { Problem }
import ./rect { Coordinate, Length, Rect }
import ./scene { Deck, PlatformKind }

// A place on a platform's path, for its top left corner.
pub data Waypoint {
  x: Coordinate,
  y: Coordinate,
  // How long it takes from here to the next waypoint, or from the last back to the first.
  ticks: Length,
}

pub type Platform {
  kind: PlatformKind,
  width: Length,
  height: Length,
  path: List<Waypoint>,
  // Where each lap starts. A waypoint before that is where it was when it was redirected.
  lap_start: Size = 0,
  leg: Size = 0,
  ticks_on_leg: Size = 0,
  pub is_paused: Bool = false,
} where lap_start < path.size and leg < path.size and ticks_on_leg < path[leg].ticks

// What a platform does in one tick. `deck` is where it starts.
pub data Move { deck: Deck, dx: Int, dy: Int }

// Where the platform is once it has moved across, and before it moves up or down.
pub fn Move.corner(self) -> Deck { Deck { ..@deck, box: @deck.box.shifted(@dx, 0) } }

pub fn Move.end(self) -> Deck { Deck { ..@deck, box: @deck.box.shifted(@dx, @dy) } }

// Returns a stand-in for the platform, as it's met by a box that stays over or under it. That's
// stretched over all that the platform goes across, and over a shift by `carried_by`, so it's in
// line with the box all the way and only has to move up or down.
pub fn Move.stretched_across(self, carried_by: Int) -> Move {
  box = @deck.box.joined(@corner().box).joined(@deck.box.shifted(carried_by, 0))
  Move { deck: Deck { ..@deck, box }, dx: 0, dy: @dy }
}

// The same for a box that stays beside the platform.
pub fn Move.stretched_up_and_down(self, carried_by: Int) -> Move {
  box = @deck.box.joined(@deck.box.shifted(0, @dy)).joined(@deck.box.shifted(0, carried_by))
  Move { deck: Deck { ..@deck, box }, dx: @dx, dy: 0 }
}

pub fn ends_of(moves: [Move]) -> List<Deck> {
  claim result.size == moves.size and every at, move in moves { result[at] == move.end() }

  moves.map(move => move.end())
}

// Claims compare a rider's shift with `dx` and `dy`, so those have to be how far the platform goes.
pub proof fn move_ends_shifted(move: Move) {
  claim move.end().kind == move.deck.kind
  claim move.end().box.is_shift_of(move.deck.box, move.dx, move.dy)
}

pub fn Platform.new(kind: PlatformKind, width: Length, height: Length, path: [Waypoint]) -> Platform
    fails Problem {
  if path.is_empty() { fail :empty_path }
  Platform { kind, width, height, path }
}

// Whether this is `before`, at the same point of the same path, and paused or not as given.
pub spec fn Platform.is_switched(self, before: Platform, is_paused: Bool) -> Bool {
  self == Platform { ..before, is_paused }
}

pub fn Platform.deck(self) -> Deck { Deck { box: @box_after(@ticks_on_leg), kind: @kind } }

pub fn Platform.next_move(self) -> Move {
  claim result.deck == @deck()
  claim if @is_paused { result.dx == 0 and result.dy == 0 }

  deck = @deck()
  if @is_paused { return Move { deck, dx: 0, dy: 0 } }
  end = @box_after(@ticks_on_leg + 1)
  Move { deck, dx: end.left - deck.box.left, dy: end.top - deck.box.top }
}

pub fn Platform.advance(edit self) {
  claim @deck() == (old self).next_move().end()
  claim @is_paused == old @is_paused and if @is_paused { self == old self }

  if @is_paused { return }
  if @ticks_on_leg + 1 < @path[@leg].ticks {
    @ticks_on_leg += 1
  } else {
    @ticks_on_leg = 0
    @leg = @next_leg()
  }
}

// Heads from where it is to the start of a new path, which it reaches in `ticks`.
pub fn Platform.redirect(edit self, ticks: Length, path: [Waypoint]) fails Problem {
  claim @deck() == (old self).deck() and @is_paused == old @is_paused
  claim if path.is_empty() { fails :empty_path and self == old self } else { succeeds }

  if path.is_empty() { fail :empty_path }
  box = @deck().box
  here = Waypoint { x: box.left, y: box.top, ticks }
  self = Platform { ..self, path: [here] + path, lap_start: 1, leg: 0, ticks_on_leg: 0 }
}

fn Platform.next_leg(self) -> Size {
  if @leg + 1 < @path.size { @leg + 1 } else { @lap_start }
}

// Returns where the platform is after `ticks` on its present leg. That's worked out afresh from the
// waypoints, so rounding never adds up to a drift.
fn Platform.box_after(self, ticks: Size) -> Rect {
  start = @path[@leg]
  end = @path[@next_leg()]
  x = start.x + (end.x - start.x) * ticks / start.ticks
  y = start.y + (end.y - start.y) * ticks / start.ticks
  Rect.at(x, y, @width, @height)
}
