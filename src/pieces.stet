// Says which platforms count as one, since a game may build a lift or a wall of several pieces.
// There are two tests, and answers change if either is used in place of the other.

import ./platform { Move }
import ./rect { Direction, Rect }

// Whether a box that goes `toward` a platform meets this piece as more of the same face, all
// through a tick. The piece has to stop such a box, be flush with that face, and move just as the
// platform does. One that slides along it is another platform, even if the two touch.
pub fn is_same_face(piece: Move, platform: Move, toward: Direction) -> Bool {
  if piece.dx != platform.dx or piece.dy != platform.dy { return false }
  if piece.deck.kind is :one_way and toward is not :down { return false }

  (box, other) = (piece.deck.box, platform.deck.box)
  match toward {
    :left => box.right == other.right
    :right => box.left == other.left
    :up => box.bottom == other.bottom
    :down => box.top == other.top
  }
}

// Whether a piece can take over a rider that has gone across from `start` to `end`, for the rest of
// its ride up or down. This is looser, so that a rider stays on any unbroken ground. The moves
// across are over by then, so those may differ, and the piece may be at any level that steps of one
// subpixel have taken the rider through.
pub fn is_same_ground(piece: Move, ride: Move, start: Rect, end: Rect) -> Bool {
  piece.dy == ride.dy
    and min(start.bottom, end.bottom) <= piece.deck.box.top <= max(start.bottom, end.bottom)
}

// Whether a box that slides across from `from` to `to` shares columns with a piece all the way.
pub fn is_bridged(pieces: [Rect], from: Rect, to: Rect) -> Bool {
  claim if from.has_size_of(to)
      and any piece in pieces { piece.shares_columns(from) and piece.shares_columns(to) } {
    result
  }

  var box = if from.left < to.left { from } else { to }
  loop {
    invariant min(from.left, to.left) <= box.left <= max(from.left, to.left)
    invariant box.has_size_of(from) or box.has_size_of(to)

    piece = pieces.first_where(each => each.shares_columns(box)) else return false
    if max(from.left, to.left) < piece.right { return true }
    box = box.shifted(piece.right - box.left, 0)
  }
}
