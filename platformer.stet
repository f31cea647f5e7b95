// Moves a platform game's characters over tiles and moving platforms, in whole subpixels.

import ./src/scene
import ./src/tile
import ./src/character

pub type Scene = scene.Scene
pub type Tile = tile.Tile
