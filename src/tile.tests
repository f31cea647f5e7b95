// Drops a box that's one subpixel wide on each column of a tile, and gives the heights it rests at.
fn outline(tile: Tile) -> List<Int> {
  cell = Cell { tile, left: 0, top: 0, size: 4 }
  List.filled_by(4, x => 4 - cell.room(Rect.at(x, -1, 1, 1), :down, 4))
}

expect outline(:empty) == [0, 0, 0, 0]
expect outline(:solid) == [4, 4, 4, 4]
expect outline(:slope_up) + outline(:slope_down) == [1, 2, 3, 4, 4, 3, 2, 1]
expect outline(:gentle_up_low) + outline(:gentle_up_high) == [1, 1, 2, 2, 3, 3, 4, 4]
expect outline(:gentle_down_high) + outline(:gentle_down_low) == [4, 4, 3, 3, 2, 2, 1, 1]

test "a slope stops a box at its surface, its back and its underside" {
  cell = Cell { tile: :slope_up, left: 0, top: 0, size: 8 }
  expect cell.room(Rect.at(-2, 3, 2, 2), :right, 99) == 3
  expect cell.room(Rect.at(10, 3, 2, 2), :left, 99) == 2
  expect cell.room(Rect.at(0, 12, 2, 2), :up, 99) == 4
  expect not cell.overlaps(Rect.at(1, 3, 2, 2))
  expect cell.overlaps(Rect.at(2, 3, 2, 2))
}
