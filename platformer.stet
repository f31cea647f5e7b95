// Moves a platform game's characters over tiles and moving platforms, in whole subpixels.

import ./src/terrain
import ./src/tile

pub type Terrain = terrain.Terrain
pub type Tile = tile.Tile
