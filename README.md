# Platformer
This library moves the characters of a platform game that's written in C. The game gives it a tile
map, the paths of any moving platforms, and each tick's buttons. The library runs and jumps each
character's box over slopes, ledges, one-way floors and platforms, in whole subpixels, and forgives
jump presses that come slightly early or late. It reports where each character is, and whether it
jumped, landed, hit a ceiling or was crushed. The game keeps its drawing and sound.

## A first game
This program loads a level, holds right so that its hero runs off a ledge, and prints a report after
each tick. x grows to the right and y downward, and a position is a box's top left corner.

```c
#include <stdio.h>

#include "platformer.h"

int main(void) {
  // The map is 3 by 3 tiles of 16 subpixels, with a ledge on the left.
  const platformer_Tile o = platformer_Tile_empty, X = platformer_Tile_solid;
  const platformer_Tile tiles[] = {o, o, o,
                                   o, o, o,
                                   X, o, o};
  platformer_WorldOrProblem made = platformer_World_new((platformer_TileSlice){tiles, 9}, 3, 16);
  if (made.kind != platformer_WorldOrProblem_ok) return 1;
  platformer_World world = made.ok;

  // The hero is 10 by 24, and starts on the ledge at (8, 8).
  platformer_Tuning tuning = {
      .run_speed = 4, .ground_acceleration = 4, .air_acceleration = 2,
      .gravity = 3, .fall_speed = 9, .jump_speed = 12, .released_jump_speed = 4,
      .windows = {.grace_ticks = 3, .buffer_ticks = 3}};
  platformer_IntOrProblem hero = platformer_World_add_character(&world, 8, 8, 10, 24, &tuning);
  if (hero.kind != platformer_IntOrProblem_ok) return 1;

  for (int tick = 1; tick <= 5; tick++) {
    platformer_Buttons held = {.right = true};
    platformer_NothingOrProblem set = platformer_World_set_buttons(&world, hero.ok, &held);
    if (set.kind != platformer_NothingOrProblem_ok) return 1;

    platformer_World_tick(&world);

    platformer_ReportOrProblem report = platformer_World_character(&world, hero.ok);
    if (report.kind != platformer_ReportOrProblem_ok) return 1;
    printf("tick %d: (%d, %d)%s\n", tick, (int)report.ok.x, (int)report.ok.y,
           report.ok.events.landed ? " landed" : "");
  }

  platformer_drop_World(&world);
}
```

Save it as game.c. Then build the library and the game, and run it:

```sh
stet build --lib c platformer.stet -o dist/c
cc -O2 -iquote dist/c game.c dist/c/libplatformer.a -pthread -o dist/game
dist/game
```

It prints:

```text
tick 1: (12, 8)
tick 2: (16, 11)
tick 3: (20, 17)
tick 4: (24, 24) landed
tick 5: (28, 24)
```

To ship the library, write `release` in place of `build`, which also proves its claims and runs its
tests. Two longer callers are built in the same way. [hosts/c/demo.c](hosts/c/demo.c) plays a level
with slopes and platforms, and prints [each event and the hero's route](hosts/c/demo.expected).
[hosts/c/changes.c](hosts/c/changes.c) changes a level while it's played, and has its hero crouch.

## Calling it
dist/c/platformer.h documents every type and function. These all begin with `platformer_World_`.

| When | Call | To |
|-|-|-|
| Loading a level | `new` | give the tile map, and the size of a tile in subpixels |
| | `add_platform` | add a solid or one-way platform, and the waypoints that it loops through |
| | `add_character` | add a box, with its speeds, its grace period and its memory for presses |
| Each tick | `set_buttons` | say whether a character's left, right and jump are down |
| | `tick` | move everything |
| | `character` | read a position, a velocity, what it stands on, the events `jumped`, `landed`, `hit_ceiling` and `crushed`, and a height |
| | `platform` | read where a platform is |
| Now and then | `set_velocity`, `place_character`, `remove_character` | make springs, doors and deaths |
| | `set_velocity_x` | shove a character sideways, and leave its jump or launch as it is |
| | `set_height` | make a character crouch, stand up or grow |
| Changing the level | `replace_tiles` | give a column, a row, a width in tiles, and a rectangle's new tiles, row after row |
| | `tile` | read the tile in a column and a row |
| | `remove_platform` | take a platform out for good |
| | `pause_platform`, `resume_platform` | stop one where it is, and let it go on from there |
| | `redirect_platform` | give a number of ticks to reach a new path in, and that path |

Free the level with `platformer_drop_World`, and use it from one thread at a time. Speeds are in
subpixels per tick, and slopes rise by one tile in one, or one in two. The same calls always give
the same results. A call that's refused, as for an unknown id or a character placed in a wall,
returns a `Problem` and changes nothing.

A tick has two legs. In the first, all the platforms move across and then up or down, and carry and
push characters as they go. In the second, each character makes its own move, among the platforms
where they ended. A platform that a character keeps pace with is in line with it in both.

### Launching
Every `set_velocity` is a launch, whatever its numbers. It takes over from any jump, and letting go
of the button doesn't cut it short. A jump can still fire during an upward launch, within the grace
period. Letting go then slows the rise to `released_jump_speed`, or to the speed that the launch
alone would have by then, whichever is faster, and never speeds it up. A launch no longer counts
once the character has stopped rising, as at a ceiling, or is placed or launched again.

### Crouching and growing
Call `set_height` between ticks, with a character's id and its new height, whether it's standing or
in the air. The top of the box moves, so the report's `y` and `height` change at once. Its feet, x,
width, footing, velocity, events, presses, grace period and launch stay as they were. It keeps that
height until it's set again, even when it's placed, and its speeds and jumps are the same.

The call refuses `unknown_character`. **It also refuses `no_room` if the head would leave the map,
or go into or through a solid tile, a slope or a solid platform.** So to stand up after a crawl, ask
before each tick until it works. Touching is allowed, one-way floors are never in the way, and nor
is a platform that the character is already inside. There's always room to shrink.

### Changing the level
Make changes between ticks. None moves a character, or alters its velocity, events, presses or
launch.

- **Tiles.** Columns and rows count from 0. `replace_tiles` is all or nothing, and refuses, in this
  order: `bad_map_shape`, for no tiles or an incomplete last row; `outside_map`, if any of the
  rectangle is; and `no_room`, if a character would be in a solid part of a tile. Touching is
  allowed, and platforms are never in the way. `tile` refuses `outside_map`.
- **Platforms.** A removed platform's id is never given again, and the others keep theirs. A paused
  one supports and blocks as usual. A redirected one goes straight to its first waypoint, carrying,
  pushing and crushing on the way, and then follows the new path forever. With one waypoint it stays
  there, as a door does. If it's paused, it stays paused. Each call refuses `unknown_platform`, and
  then `redirect_platform` refuses `empty_path`.
- **Losing a floor.** The character's `footing` at once names whatever else is right under its feet,
  with no landing: the oldest platform, or else the tiles, or else `air`. In the air, the next tick
  still counts as on the ground for a jump, and the grace period follows it, unless the character
  is placed first. A floor that's put under a character in the air is its footing from the next
  tick.

## What to watch out for
- **A number outside the range that the header gives, or an unknown kind of tile, aborts the
  program,** unless the call is inside `platformer_TRY`. No number may be beyond a billion either
  way, so that's also the top speed. Sizes and a waypoint's or a redirection's ticks start at 1.
- **A call that stops inside `platformer_TRY` saves the game, but can lose the level.** With a heap,
  all that was made with that heap is freed, and later calls give `platformer_HEAP_LOST`. With NULL
  for the heap, a level that the call was changing mustn't be used again, and its memory leaks. So
  check your numbers first, and load the level again after a stop.
- **Platforms move first, so a character can be crushed although its own move would have cleared the
  platform.** One that's falling beside a wall is crushed by a platform that closes on its head,
  even if it ends that tick below the platform.
- **A sinking one-way platform can catch a character that it passes in that tick.** Platforms move
  first here too, so once its top has sunk past the character's feet, the character can land on it.
- **A character that's in line with a fast platform for only part of a tick can miss it,** since it
  then only meets the platform where that ends the tick.
- **A diagonal platform can miss or clip a character by up to one tick's travel,** since it sweeps
  across and then up or down. A very fast one can go round a character that's on its line.
- **Platforms that are meant to meet should be level.** A platform's step of one subpixel scrapes
  off a rider that's carried into it, and a moving one pushes a character and can crush it.
- **A tick's time grows with the square of the platforms that one move crosses.** A run over 4,000
  in one tick took about a second, and a dive behind 2,000 fast ferries took about 10 ms.

Otherwise a tick's time grows with characters times platforms, and with the tiles that a move spans.
With 100 characters and 100 platforms on a map of a million tiles, a tick took about 0.3 ms, or 1 ms
at top speed ([hosts/c/load.c](hosts/c/load.c)).

Replacing tiles takes time for each new tile and each character, whatever the map's size. Removing a
platform takes time for each character and each newer platform, and it costs later ticks nothing.
Either also looks through the platforms for each character that loses its floor. Setting a height
takes time for each platform, and growing also for each tile that the new box spans.

## What's proved
The library makes three promises, which are proved for any level and any speed.

1. **A character is never inside a solid tile,** a slope or the outside of the map, after any call,
   even when it's crushed. That's judged by the tiles as the game gave and changed them.
2. **A jump pressed within the grace period after leaving a ledge fires exactly once,** and a later
   one doesn't. A jump fires in just those ticks that are soon enough after both an unused press and
   an unused tick on the ground, and rises at full speed unless it hits a ceiling. This covers any
   run of ticks with buttons, launches, shoves, new heights and changes to the level between them.
   The ground is what the last tick reported, so losing a floor never costs a jump or gives two.
   What `place_character` does to a press or a lost floor's jump is only tested.
3. **An idle, unobstructed rider moves exactly as far as its platform,** stays on it and isn't
   crushed, even if the platform was just added, paused or redirected. Idle means that it has no
   button down, no remembered press, and no speed sideways or upward. Unobstructed means that the
   rectangle that its move spans has no tile in it, and doesn't overlap one that another platform's
   move spans. Riders in closer quarters, as in a cage of platforms, are only tested.

Every proof here is about calls that return. None shows that a call ends or can't abort, and the
overflows and indexes that the compiler can't rule out are checked at run time. `stet prove` lists a
few helpers as assumed to return, and ticks call those too. Nor does any proof show that a character
goes as far as its speed says and stops just at what's in its way, or that a platform has the kind,
size and route that the game gave. Those are only tested.

These smaller rules are proved too, each within the limits that it gives.

- **Nobody goes through a floor or a ceiling in either leg of a tick.** A character that starts the
  leg over a floor or under a ceiling, and ends it in line with that, is still on the same side. A
  floor is a platform's top or any level run of tiles, however short. Only platforms may pass
  through it, in the first leg of a tick that reports `crushed`. A leg that starts or ends beside a
  floor isn't covered, so meeting the floors on its way is only tested.
- **Nobody goes through a tall wall in either leg,** with the same exception. The wall has to be in
  the way even if the character rose or sank by a margin. That's the fastest platform's speed across
  in the first leg, and the character's greatest speeds across and vertically, added up, in the
  second. So at top speed it has to be as tall as the map. Lower walls are only tested.
- **No whole tick takes anybody through a platform's top or solid underside** without `crushed`, if
  they're in line at its start and its end. That the character lands with its speed across is only
  tested, and so is keeping pace with a side or with several pieces.
- **A tick that begins with a solid platform inside a character reports `crushed`.** A character
  that isn't riding is only pushed or crushed if it's in the rectangle that a platform's move spans.
  That a crush left it no way out is only tested.
- **`footing` is true** after a tick, and after adding or placing a character. It's `air` just if
  the character is rising or has nothing under its feet. Which of two floors it names is only
  tested.
- **`landed` is reported whenever a character comes to stand,** if it began the tick in the air,
  jumped, or went down by itself more than its greatest speed across plus one subpixel. It's never
  reported for one that began on the ground and made no move of its own. Shorter falls are only
  tested. So are that a slope or a step is no landing for a runner, and that a character that lands
  and slides off in one tick really touched a floor.
- **No button or shove slows a launch.** Without a new jump the character has exactly the launch's
  speed, and letting go slows such a jump to no more than that or `released_jump_speed`, whichever
  is faster. That holds until the launch is spent or replaced, or hits a ceiling. That it stops
  counting at a ceiling or on being placed is only tested, and so is such a jump's exact speed.
- **Tiles change only as the game asked.** `replace_tiles` puts just those tiles in just that
  rectangle, or gives the first refusal that applies and changes nothing. `tile` reads what's there.
- **No change to the level alters a character,** except that one that loses its floor gets the new
  footing that's described above.
- **A platform moves only in ticks,** and not while it's paused. Pausing and resuming keep its place
  on its path, redirecting neither pauses nor resumes it, and removing it leaves the others alone.
- **Setting a height changes only the top of that box,** and takes no head through a ceiling. It's
  refused just as described above, and ticks and `place_character` keep the height.
- **No call about one character changes another,** or a platform. A sideways shove changes only the
  speed across, and is refused just for an unknown id.
- **A report gives the character's real state, and no id is given twice.**

## What's only tested
The tests in [tests/](tests) are filed by subject, and `stet test --scripts` runs them all, along
with the C callers and the program above. Besides the gaps that are named above, they cover these.

- Every report of small random games matches a model that moves one subpixel at a time, which checks
  speeds, short hops, `hit_ceiling`, platforms' paths and just where a move ends. The model slices a
  diagonal as the library does, and asks the library for the first leg and for the platforms that a
  character keeps pace with. Other random games try the largest maps and speeds.
- A character that runs or is pushed stays on the ground over random hills, bridges and belts, and
  every fall from a random ledge reports one landing.
- Keeping pace with a platform gives the same answer as if neither moved along that line, and a lift
  that's cut into pieces carries a rider as the whole one does.
- A diagonal move meets what's on its line, as judged by plain geometry.
- Platforms push no further than they have to, and a crush is real, as judged by a search of every
  shift in [src/carry.tests](src/carry.tests).
- The other refusals and the calls from C have examples, and what a change to the level costs is
  timed.

[NOTES.md](NOTES.md) has the rules that must always hold, and the choices that the spec left open.
