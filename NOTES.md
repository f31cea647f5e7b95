# Notes

## Open questions
- **What lies outside the map?** The spec doesn't say. It's solid on all four sides, so nobody can
  leave. For a bottomless pit, add rows below the screen and watch the character's `y`.
- **What becomes of a crushed character?** That's left to the game. The tiles win: the character
  stays out of them, the platform moves through it, and `crushed` is reported.
- **Can a one-way platform crush?** Here it does, when it lifts a rider into a ceiling. Otherwise
  the rider would slip through a floor and the game wouldn't be told.

## Rules that must always hold
1. A character never ends a tick inside a solid tile or a slope, at any speed.
2. Nobody slips through a floor or a wall, however thin it is. A platform only passes through a
   character if the game is told of a crush, or if it's one-way and isn't met from above.
3. A jump pressed within the grace period after leaving a ledge fires exactly once.
4. A jump pressed just before landing fires on landing, and no press ever fires twice.
5. An idle, unobstructed rider moves exactly as far as its platform.
6. A runner stays on the ground up and down slopes, and never snags on a seam between tiles.
