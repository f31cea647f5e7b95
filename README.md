# Platformer
Movement for a platform game, as a library that C calls. It moves running and jumping boxes over
slopes, ledges, one-way floors and moving platforms, in whole subpixels, and forgives jump presses
that come slightly early or late. The game keeps its drawing and sound.

## Build it and run the demo

    stet build --lib c platformer.stet -o dist/c
    cc -O2 -iquote dist/c hosts/c/demo.c dist/c/libplatformer.a -pthread -o dist/demo
    dist/demo

[hosts/c/demo.c](hosts/c/demo.c) is a whole caller to start from. It plays a short level, and prints
[each event and the hero's route](hosts/c/demo.expected).

## Calling it
dist/c/platformer.h documents every type and function. These all begin with `platformer_World_`.

| When | Call | To |
|-|-|-|
| Loading a level | `new` | give the tile map, and the size of a tile in subpixels |
| | `add_platform` | add a solid or one-way platform, and the waypoints that it loops through |
| | `add_character` | add a box, with its speeds, its grace period and its memory for presses |
| Each tick | `set_buttons` | say whether a character's left, right and jump are down |
| | `tick` | move everything |
| | `character` | read a position, a velocity, what it stands on, and the events `jumped`, `landed`, `hit_ceiling` and `crushed` |
| | `platform` | read where a platform is |
| Now and then | `set_velocity`, `place_character`, `remove_character` | make springs, doors and deaths |

Free the level with `platformer_drop_World`, and use it from one thread at a time.

x grows to the right and y downward, a position is a box's top left corner, and speeds are in
subpixels per tick. Slopes rise by one tile in one, or one in two. The same calls always give the
same results.

A call that's refused, as for an unknown id or a character placed in a wall, returns a `Problem` and
changes nothing. **A number outside the range that the header gives, or an unknown kind of tile,
aborts the program,** unless the call is inside `platformer_TRY`. No number may be beyond a billion
either way, and sizes and a waypoint's ticks start at 1.

With 100 characters and 100 platforms on a map of a million tiles, a tick took about 0.25 ms, or
1 ms at a billion subpixels per tick ([hosts/c/load.c](hosts/c/load.c)). The time grows with
characters times platforms, and with the number of tiles that a move spans.

## What's proved
- **No character is ever inside a solid tile or a slope,** or outside the map, after any call, at
  any speed, even when it's crushed. Looking up which tile lies where is only tested.
- **An idle, unobstructed rider moves exactly as far as its platform** in a tick, stays on it and
  isn't crushed. Idle means no button down, no remembered press, and no speed sideways or upward.
  Unobstructed means that no tile or other platform comes into the rectangle that its move spans.
  Riders in closer quarters, as in a cage of platforms, are only tested.
- **The jump timer fires a press within the grace period exactly once,** and none after it. It fires
  an early press on landing just if that's still remembered, and never fires a press twice
  ([proved.stet](proved.stet)). That a tick gives the timer the right facts, and acts on its answer,
  is only tested.
- **A straight sweep stops exactly at the first tile in its way,** and passes through no solid
  platform that it starts outside. A fall passes no one-way floor either. That a whole tick of such
  sweeps takes nobody through a floor, a wall or a moving platform is only tested.

## What's only tested
Walking on slopes is compared with a model that moves one subpixel at a time. Random games check
floors, walls, lifts and the timing of jumps. Speeds, platform paths, pushing, events and the calls
from C have example tests. Overflow and indexes that the compiler can't rule out are checked at run
time.

[NOTES.md](NOTES.md) has the choices that the spec left open.
