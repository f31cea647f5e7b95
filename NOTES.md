# Notes

## Open questions
- **Should a character that's in line with a fast platform for only part of a tick meet it?** Rule 2
  promises that for one that's in line all through the tick. Any other meets the platform just where
  it ends, so a dive that's much faster or slower across than a ferry can pass through the ferry.

## Rules that must always hold
1. A character is never inside a solid tile or a slope, at any speed, judged by the map as the game
   has changed it.
2. Nobody slips through a floor or a wall of that map, however thin it is. A platform only passes
   through a character if the game is told of a crush, or if it's one-way and isn't met from above.
   Nobody gets through one by keeping pace with it, at any speed: a character that's in line with it
   all through a tick meets its top, underside or side as it would if neither moved along that line.
3. A jump pressed within the grace period after leaving a ledge fires exactly once, whatever
   launches, shoves, new heights and changes to the level come between the ticks.
4. A jump pressed just before landing fires on landing, and no press ever fires twice.
5. A platform moves only in ticks, and its idle, unobstructed rider moves exactly as far, through
   every pause and redirection.
6. A runner stays on the ground up and down slopes, and never snags on a seam between tiles. A
   character that's pushed or scraped along unbroken ground stays on it too, whether that's tiles,
   platforms or both. An unobstructed rider that's carried out over a slope stays on its platform.
7. A sideways shove changes only that character's speed across.
8. Letting go of jump never leaves a character rising more slowly than its launch alone would have.
9. Tiles change only as the game asked, and all or nothing.
10. Losing a floor never costs the player a jump, or gives two.
11. No change to the level moves a character, or alters its velocity, events, presses or launch.
12. No id is given twice, and removing a platform leaves the others their ids and order of age.
13. Setting a height never moves a character's feet, or alters its footing, velocity, events,
    presses, grace period or launch.
14. Setting a height changes no other character, no platform and no tile.
15. Growing with no headroom is refused with `no_room`, and never happens partly or later by itself.
    One-way floors aren't in the way, and nor is a platform that the character is already inside.
16. Platforms that are side by side, level and moving together carry a rider as one wide platform
    would. Its footing names the new piece once it has left the old one.
17. Every fall that ends on a floor reports one landing, however few ticks it takes. Following a
    slope or a step of one subpixel is no landing, and nor is being set down by a sinking platform.

## Other rules
- Outside the map is solid on all four sides, so nobody can leave. For a bottomless pit, add rows
  below the screen and watch the character's `y`.
- Numbers stop at a billion, so "any speed" is up to a billion subpixels per tick. A number beyond
  that aborts the game, outside `platformer_TRY`.
- In a tick, all platforms move across and then up or down, carrying and pushing as they go. Then
  each character makes its own move. So a diagonal platform can miss or clip a character by up to
  one tick's travel, and a very fast one can go round a character that's on its line.
- A character is in line with a platform all through a tick if it is at the start and at the end.
  Pieces that are flush and move together count as one platform for that.
- A platform that a character keeps pace with lifts it, presses it down and crushes it as usual, and
  does so before the character's own move.
- A slope or a step can still take a character over or under a platform whose side it's in line
  with. But a lift that rises with the character is a wall, even one subpixel below its top.
- A character's diagonal move goes across and then up or down in slices, so it can round a corner
  that its line would clip. It stays within a quarter of a tile of that line, and next to a platform
  within half its own size, give or take a subpixel.
- Platforms pass through tiles and each other, and characters pass through each other.
- A box rests on a slope by its corner. Slopes don't change running speed, and nobody slides down.
- A step of one subpixel counts as a slope, and anything higher is a wall. But a platform's step of
  one subpixel scrapes off a rider that's carried into it, and a moving one pushes and can crush.
- A character that stands on two things stays with the one that it was on first. If it lands on
  both at once, a platform wins over tiles, and an older platform over a newer.
- A character in the air that has a platform added right under its feet rides it from the next
  tick, which reports `landed`. So does one whose rise is stopped there by `set_velocity`. A tile
  that's put there is the same: the footing stays `air` until the next tick.
- The tiles are one floor. A character that's on them stays on them through a change that leaves any
  tile right under its feet, even a different one, and even if a platform is there too.
- The tick after a floor is lost only counts as on the ground for jumps. The character steers as in
  the air, and if a floor was put back under it, that tick reports `landed`.
- A character that was launched since the last tick is still standing, and so can lose its floor.
- A character doesn't keep a platform's speed when it jumps or walks off. The game can add that
  with `set_velocity_x`, or with `set_velocity`, after which the jump can't be cut short.
- A wall scrapes a rider off its platform, and a floor catches the rider of a sinking one. Neither
  is a crush.
- A rider that's scraped or pushed onto another platform sinks with it if both sink at the same
  speed, and no gap between them is as wide as the rider. Otherwise it falls by itself.
- A crush is only reported, and the rest is left to the game. The character stays out of the tiles,
  and the platform moves through it.
- A one-way platform can crush, when it lifts a rider into a ceiling.
- `crushed` is reported in every tick that begins with a solid platform inside the character, even
  one that was just added there. That platform doesn't hold the character, which can walk, fall or
  crouch out of it, or grow in it.
- Room to grow is judged by where the platforms are now. One that arrives in the next tick pushes or
  crushes as usual.
- A slope or a step can take a pushed character out of a platform's way, which is no crush, or into
  the way of one that's following it, which is a crush if the character is then stopped.
- A platform that keeps pace over or under a carried character is its roof or its floor all the way.
- An early press fires in the tick after the one that reports `landed`, even if the button has been
  let go. Several early presses give one jump, and holding the button never repeats one.
- Touching a floor and sliding off it within one tick is a landing, and gives a grace period.
- Running over a gap and dropping onto a floor that's one subpixel lower is a fall, and not a step.
- `set_velocity` doesn't end the grace period, but a jump never slows a faster launch. It spares
  that launch one tick of gravity, which letting go takes back.
- `place_character` forgets speed, presses and a lost floor, and keeps the buttons that are down.
- Holding left and right together is the same as holding neither.
