// What the platforms' moves do to a character. All of them move across, and then up or down.

import ./platform { Move }
import ./rect { Rect }
import ./scene { Scene }
import ./terrain { Terrain }
import ./travel { rise_or_fall, walk }

// `ride` is the move of the platform that the box is standing on.
pub fn carry(terrain: Terrain, start: Rect, ride: Move) -> Rect {
  proved require terrain.is_clear(start.area())
  claim terrain.is_clear(result.area())

  scene = Scene { terrain, decks: [] }
  rise_or_fall(scene, walk(scene, start, ride.dx, hugs_ground: false), ride.dy)
}
