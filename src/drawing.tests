// Lets tests draw a map as text.

import ./tile { Tile }

table tile_for(letter: u8) -> Tile {
  '#'  => :solid
  '-'  => :one_way
  'U'  => :slope_up
  'D'  => :slope_down
  'a'  => :gentle_up_low
  'b'  => :gentle_up_high
  'c'  => :gentle_down_high
  'd'  => :gentle_down_low
  else => :empty
}

pub fn tiles_from(rows: [Str]) -> List<Tile> {
  rows.flat_map(row => row.bytes.map(letter => tile_for(letter)))
}
