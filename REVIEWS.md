# Reviews
Each review describes the library at the commit that it names. Bugs 1 to 4 have since been fixed,
and so has the rider that dropped off a seam. Refusing to grow under a low roof is now a rule.

## 2027-01-07, at 9ad38ae
Two bugs were found. Everything was run through the C library.

What was tried, and found nothing else:
- 21 million ticks of random games with slopes, moving platforms and crouches, each compared with
  its mirror image, and with its platforms doubled, cut in two, or joined by a far one. Nobody was
  in a tile, or in a platform without a crush. Only cutting a platform in two changed a game.
- 6 million ticks among random calls of every kind that changes a level or a character, with numbers
  up to a billion and unknown ids. Nothing aborted or leaked, and every platform kept to its route.
- By hand: each case below, and the demo.

Unless a case says otherwise, tiles are 16 and empty, and the hero is 10 by 24. It has run speed 2,
both accelerations 2, gravity 1, fall speed 6, jump speed 8, released jump speed 3 and both windows
3. Platforms are 32 by 8, a waypoint is (x, y, ticks), and a tile is (column, row).

### Bug 1: a hero that keeps pace with a level platform goes right through it
**Input.** In a map of 30 by 30, add a one-way platform with the path (50, 100, 10), (370, 100, 10).
Add the hero at (61, 75), over the platform's middle and one subpixel above it. Call
`set_velocity(34, 12)`, which steering turns into the platform's own 32 across, and tick.

**Right answer.** It lands on the platform at y 76, as it does if neither moves across. It's over
the platform's middle all through the tick. Rule 2 in NOTES.md lets a one-way platform pass only if
it isn't met from above, and a solid one only with a crush. The limit in README.md is for diagonal
platforms, and this one is level.

**What it did.** The hero is at (93, 87) in the air, with no event. The platform is at x 82, so the
hero is still at its middle, with its feet 11 below the top, and it goes on falling.

- A solid platform does it too. With the path (50, 100, 3), (350, 100, 3) and
  `set_velocity(102, 100)`, the hero ends at (161, 175), right under the platform's middle, with no
  event. From (61, 109) with `set_velocity(102, -100)`, it rises through to (161, 10).
- With the first input and a solid platform, the hero drops behind it, to (72, 87), and loses its
  speed across.
- A plain jump does it, if the game adds the platform's speed as NOTES.md suggests. Give the hero no
  air acceleration, and add it at (27, 76) on a one-way ferry (16, 100, 50), (3216, 100, 50), in a
  map 300 wide and 20 high. Hold jump, and call `set_velocity_x(64)` after tick 1. It comes down
  through the ferry's middle in tick 17. With a ferry and a shove of 40, it lands.
- At lower speeds it happens near the back edge: at 8 across and 6 down, with 2 subpixels in line.

### Bug 2: a fall from a ledge that takes one tick reports no landing
**Input.** In a map of 10 by 10 with a solid tile at (2, 5), add the hero on that tile at (47, 56).
Hold right, call `set_velocity(2, 100)`, as for a dive, and tick.

**Right answer.** `landed`, since it left the ledge, fell five tiles and came down on a floor.
README.md said that `landed` is reported whenever a character comes to stand. A hero that's added
one subpixel further on, at (48, 56), makes the same fall and gets it.

**What it did.** The hero is at (49, 136) on tiles, and neither that tick nor the next has an event,
so the game plays no landing and deals no damage for the fall.

### For the owner to decide
README.md or NOTES.md names each of these, or the gap that allows it. Each could hurt a player.
- **A fast pusher crushes a hero that a slope had taken out of its way.** In a map of 10 by 10, put
  `slope_up` at (3, 9), `slope_down` at (4, 9) and a wall at (6, 7) to (6, 9). The hero is at
  (30, 136), and a solid platform of 16 by 8 goes from (10, 152) to (110, 152). In 50 ticks it
  passes under the hero, who's left on the hill at (46, 128). In 1 tick it takes the hero over the
  hill to (86, 136), and crushes it.
- **A very fast diagonal platform misses a hero on its line.** One that goes from (0, 20) to
  (100, 120) in a tick leaves a weightless hero at (60, 62) untouched, with no crush.
- **A platform that sticks one subpixel out of the floor crushes.** One with the path (60, 159, 30),
  (0, 159, 30) crushes a hero at (0, 136) in tick 26, though a runner would step onto it.
- **A one-way lift that meets a ceiling crushes its rider,** who then falls through the lift.
- **A rider that's scraped over the seam between two sinking platforms drops off them.** With a wall
  in column 5 and the hero at (70, 26), take the paths (30, 50, 20), (70, 110, 20) and (62, 50, 20),
  (102, 110, 20). It's in the air in ticks 9 to 12. On one platform 64 wide it stays on.
- **A number out of range aborts the game,** outside `platformer_TRY`. So `set_height` with 0 does,
  which a shrinking animation could reach.
- **Standing up under a low roof is refused** with `no_room`, and the hero stays crouched until the
  game asks again. That's the open question in NOTES.md.
- **A tick's time grows with the square of the platforms that one move crosses,** which README.md
  doesn't say. A run over 1,000 in one tick took 0.15 s, over 4,000 took 2.5 s, and over 16,000 took
  41 s. It takes a speed that few games would use.

## 2027-01-07, a second review, at be7adbd
Two more bugs were found, numbered on from those above. Everything was run through the C library,
and the cases have the same hero and defaults as above.

What was tried:
- 14 million ticks of random games on hills, each played with blocks of tiles and again with still
  platforms in their place. With nothing moving they always agreed. With moving platforms, 726 of
  100,000 games differed, each in a tick that began on a platform: bug 3, or a rider that's carried
  up a slope or a step, and stopped early by a platform at the top.
- 75 million ticks at ordinary speeds, each judged whole by plain geometry. That found bug 1 again
  at a platform's very edge, and the crush that's listed first for the owner below.
- The C interface, which was sound: bad kinds, tunings and ids, null slices, `platformer_TRY` under
  valgrind, four levels on four threads, and the demo on a release build.
- The time of the calls that change a level or a character, on a map of 64 million tiles and after
  3 million additions, removals or redirections. None slowed down or kept memory.

### Bug 3: a hero that's pushed from a platform onto a downhill slope leaves the ground
**Input.** In a map 20 wide and 15 high, put `slope_down` at (4, 5), (5, 6) and so on to (13, 14).
Add a still solid platform at (32, 80), which is a bridge that's level with the top of that hill.
Add a solid pusher of 8 by 240 with the path (55, 0, 30), (295, 0, 30), so it moves 8 a tick. Add
the hero on the bridge at (63, 56), and tick.

**Right answer.** It's at (71, 63) on tiles, and stays on the ground to the foot of the hill. That's
what it does if the bridge is solid tiles at (2, 5) and (3, 5). Rule 6 in NOTES.md keeps a runner on
the ground down slopes, and holding right makes no difference to the bug.

**What it did.** The hero is at (71, 57) in the air, and flies over the whole hill.
- **It loses its jump.** With right held, and jump from tick 6, it hasn't jumped by tick 22. From
  the bridge of tiles it jumps in tick 6.
- **In a tunnel it's crushed.** Add a roof of solid tiles at (4, 1), (5, 2) and so on to (13, 10).
  It's crushed against that in tick 3, at (86, 62). From the bridge of tiles it comes to no harm.
- A pusher of 6 a tick does both too. At 4, the hero is in the air for six ticks and then reports
  `landed`. At 2 with right held, it's three ticks.

### Bug 4: a solid platform that's added overlapping a hero can go through it with no crush
**Input.** In a map of 10 by 10 with a solid tile at (2, 5), add the hero on that tile at (35, 56).
Then add a solid platform with the path (24, 49, 3), (24, 145, 3), as for a falling block that
appears one subpixel into the hero's head, and tick.

**Right answer.** `crushed`, as when the block starts one subpixel higher. Rule 2 in NOTES.md only
lets a solid platform pass through a character if the game is told of a crush.

**What it did.** The platform is accepted, and is at y 81 after the tick, below the hero's feet. It
has gone through the hero from head to foot, and neither that tick nor the next has an event.

- It happens sideways too. In a map 20 wide and 10 high, with the hero at (35, 136), add a solid
  platform of 4 by 4 with the path (32, 144, 10), (192, 144, 10). It comes out at x 48, past the
  hero, with no push and no crush. From x 31 it pushes the hero along.

### Bug 1 also applies to walls
A hero that keeps pace with a lift goes through its side. In a map 30 wide and 60 high, add a solid
platform of 8 by 32 with the path (100, 700, 10), (100, 60, 10). Add the hero at (89, 704), call
`set_velocity(42, -65)` and tick. It's level with the lift all through the tick, and should stop at
x 90. It ends at (129, 640), on the far side, with no event.

### For the owner to decide
README.md or NOTES.md names each of these, or the gap that allows it. Each could hurt a player.
- **A hero is crushed although its own move would have cleared the platform,** since platforms move
  first. In a map of 10 by 10 with a wall in column 5, take a solid platform with the path
  (37, 50, 20), (77, 50, 20), and a hero at (70, 57) with `set_velocity(0, 6)`. Moving together
  they'd never touch, but the tick reports `crushed`, with the hero 5 below the platform.
- **A hero that survives a crush can walk through a gate.** In a map of 10 by 10, put a solid tile
  at (1, 9) and the hero at (32, 136). A solid gate of 32 by 160 goes from (76, 0) to stop at
  (41, 0), one subpixel into the hero. With right held, the hero comes out on the far side. It's
  reported crushed on the way, so this matters if a crush only costs health.
- **`platformer_TRY` with a heap saves the game, but loses the level.** After `set_height` with 0,
  the next calls on that heap gave `platformer_HEAP_LOST`. With NULL for the heap the level played
  on, though platformer_rt.h doesn't promise that. README.md offers `platformer_TRY` with no word
  of this.
