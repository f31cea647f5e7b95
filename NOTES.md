# Notes

## Rules that must always hold
1. **Solid things.** A character is never inside a solid tile or a slope, and never slips through a
   floor or a wall, however thin it is. That holds at any speed, in the map as the game has changed
   it.
2. **Passing platforms.** A platform only passes through a character if the game is told of a crush,
   or if it's one-way and isn't met from above. Nobody gets through one by keeping pace with it, at
   any speed: a character that's in line with it all through a tick meets its top, underside or side
   as it would if neither moved along that line. README.md has the limits on meeting a fast one.
3. **Jumps.** A jump pressed within the grace period after leaving a ledge or losing a floor fires
   exactly once, whatever launches, shoves, new heights and changes to the level come between the
   ticks. One pressed just before landing fires on landing. No press fires twice, and losing a floor
   never costs a jump or gives two.
4. **Launches and shoves.** Letting go of jump never leaves a character rising more slowly than its
   launch alone would have. A sideways shove changes only that character's speed across.
5. **Riding.** A platform moves only in ticks, and its idle, unobstructed rider moves exactly as
   far, through every pause and redirection and out over any slope. Platforms that are side by side,
   level and moving together carry a rider as one wide platform would, and its footing names the new
   piece once it has left the old one.
6. **Staying on the ground.** A character that runs, or is pushed or scraped, along unbroken ground
   stays on it, up and down slopes, whether that's tiles, platforms or both. It never snags on a
   seam between tiles.
7. **Landings.** Every fall that ends on a floor reports one landing, however few ticks it takes.
   Following a slope or a step of one subpixel is no landing, and nor is being set down by a sinking
   platform.
8. **Changes to the level.** Tiles change only as the game asked, and all or nothing. No change to
   the level moves a character, or alters its velocity, events, presses or launch.
9. **Heights.** Setting a height changes only the top of that character's box. Growing with no
   headroom is refused with `no_room`, and never happens partly or later by itself. One-way floors
   aren't in the way, and nor is a platform that the character is already inside.
10. **Ids.** No id is given twice, and removing a platform leaves the others their ids and their
    order of age.

## Other rules

### Moving
- Outside the map is solid on all four sides, so nobody can leave. For a bottomless pit, add rows
  below the screen and watch the character's `y`.
- Platforms pass through tiles and each other, and characters pass through each other.
- Holding left and right together is the same as holding neither.
- A character's diagonal move goes across and then up or down in slices, so it can round a corner
  that its line would clip. It stays within a quarter of a tile of that line, and next to a platform
  within half its own size, give or take a subpixel.
- A box rests on a slope by its corner. Slopes don't change running speed, and nobody slides down.
- A step of one subpixel counts as a slope, and anything higher is a wall.

### Standing and landing
- A character that stands on two things stays with the one that it was on first, and all the tiles
  count as one thing, even if the game replaces them. If it lands on both at once, a platform wins
  over tiles, and an older platform over a newer.
- A character in the air that has a floor put right under its feet, or whose rise is stopped there
  by `set_velocity`, reports `landed` in the next tick, and rides a platform in that tick.
- Touching a floor and sliding off it within one tick is a landing, and gives a grace period.
- Running over a gap and dropping onto a floor that's one subpixel lower is a fall, and not a step.

### Jumping
- An early press fires in the tick after the one that reports `landed`, even if the button has been
  let go. Several early presses give one jump, and holding the button never repeats one.
- The tick after a floor is lost only counts as on the ground for jumps, so the character steers as
  in the air. One that was launched since the last tick is still standing, and can lose its floor.
- A jump never slows a faster launch. It spares that launch one tick of gravity, which letting go
  takes back.
- A character doesn't keep a platform's speed when it jumps or walks off. The game can add that
  with `set_velocity_x`, or with `set_velocity`, after which the jump can't be cut short.
- `place_character` forgets speed, presses and a lost floor, and keeps the buttons that are down.

### Riding and keeping pace
- A wall scrapes a rider off its platform, and a floor catches the rider of a sinking one. Neither
  is a crush. A rider that's scraped or pushed onto another platform sinks with it if both sink at
  the same speed, and no gap between them is as wide as the rider. Otherwise it falls by itself.
- A character is in line with a platform all through a tick if it is at the start and at the end.
  Pieces that are flush and move together count as one platform for that.
- A platform that keeps pace over or under a character is its roof or its floor all the way, whether
  the character is carried or moves itself. It lifts, presses or crushes before that own move.
- A slope or a step can take a character over or under a platform whose side it's in line with, so
  the character gets over one whose top starts one subpixel above its feet and sinks. But a lift
  that rises with the character is a wall, even one subpixel below its top.

### Crushes
- A crush is only reported, and the rest is left to the game. The character stays out of the tiles,
  and the platform moves through it. A platform that's inside a character doesn't hold it, so it can
  walk, fall or crouch out on any side.
- A one-way platform can crush, when it lifts a rider into a ceiling.
- A slope or a step can take a pushed character out of a platform's way, which is no crush, or into
  the way of one that's following it, which is a crush if the character is then stopped.
- Room to grow is judged by where the platforms are now, even if one arrives in the next tick.
