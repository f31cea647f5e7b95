// Riders that are scraped or pushed along a platform that's built of several pieces.

import /src/character { Events, Footing }
import /src/tile { Tile }
import ./levels { Level }

test "a rider that a wall scrapes over the seam of a sinking lift stays on it" {
  var level = Level(10, 10, List.filled_by(10, row => (5, row, Tile.solid)))
  level.add_slab([(30, 50, 20), (70, 110, 20)])
  level.add_slab([(62, 50, 20), (102, 110, 20)])
  level.add_hero(70, 26)
  for at, report in level.play(20) {
    expect (report.x, report.y) == (70, 29 + 3 * at) and report.events == Events {}
    expect report.footing == Footing.platform(if at < 8 { 1 } else { 0 })
  }
}
