// Moves a platform game's characters over tiles and moving platforms, in whole subpixels.

import ./src/tile

pub type Tile = tile.Tile
