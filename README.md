# Platformer
Movement for a platform game, as a library that C calls. It moves running and jumping boxes over
slopes, ledges, one-way floors and moving platforms, in whole subpixels, and forgives jump presses
that come slightly early or late. The game keeps its drawing and sound.

## Build it and run the demo

    stet build --lib c platformer.stet -o dist/c
    cc -O2 -iquote dist/c hosts/c/demo.c dist/c/libplatformer.a -pthread -o dist/demo
    dist/demo

To ship it, write `release` in place of `build`, which also proves the claims and runs the tests.

[hosts/c/demo.c](hosts/c/demo.c) is a whole caller to start from. It plays a short level, and prints
[each event and the hero's route](hosts/c/demo.expected). [hosts/c/changes.c](hosts/c/changes.c)
makes a change of each kind to a level that's being played, and has its hero crouch.

## Calling it
dist/c/platformer.h documents every type and function. These all begin with `platformer_World_`.

| When | Call | To |
|-|-|-|
| Loading a level | `new` | give the tile map, and the size of a tile in subpixels |
| | `add_platform` | add a solid or one-way platform, and the waypoints that it loops through |
| | `add_character` | add a box, with its speeds, its grace period and its memory for presses |
| Each tick | `set_buttons` | say whether a character's left, right and jump are down |
| | `tick` | move everything |
| | `character` | read a position, a velocity, what it stands on, the events `jumped`, `landed`, `hit_ceiling` and `crushed`, and a height |
| | `platform` | read where a platform is |
| Now and then | `set_velocity`, `place_character`, `remove_character` | make springs, doors and deaths |
| | `set_velocity_x` | shove a character sideways, and leave its jump or launch as it is |
| | `set_height` | make a character crouch, stand up or grow |
| Changing the level | `replace_tiles` | give a column, a row, a width in tiles, and a rectangle's new tiles, row after row |
| | `tile` | read the tile in a column and a row |
| | `remove_platform` | take a platform out for good |
| | `pause_platform`, `resume_platform` | stop one where it is, and let it go on from there |
| | `redirect_platform` | give a number of ticks to reach a new path in, and that path |

Free the level with `platformer_drop_World`, and use it from one thread at a time.

x grows to the right and y downward, a position is a box's top left corner, and speeds are in
subpixels per tick. Slopes rise by one tile in one, or one in two. The same calls always give the
same results.

Every `set_velocity` is a launch, whatever its numbers. It takes over from any jump, and letting go
of the button doesn't cut it short. A jump can still fire during an upward launch, within the grace
period. Letting go then slows the rise to `released_jump_speed`, or to the speed that the launch
alone would have by then, whichever is faster, and never speeds it up. A launch no longer counts
once the character has stopped rising, as at a ceiling, or is placed or launched again.

A call that's refused, as for an unknown id or a character placed in a wall, returns a `Problem` and
changes nothing. **A number outside the range that the header gives, or an unknown kind of tile,
aborts the program,** unless the call is inside `platformer_TRY`. No number may be beyond a billion
either way, and sizes and a waypoint's or a redirection's ticks start at 1.

With 100 characters and 100 platforms on a map of a million tiles, a tick took about 0.3 ms, or
1 ms at a billion subpixels per tick ([hosts/c/load.c](hosts/c/load.c)). The time grows with
characters times platforms, and with the number of tiles that a move spans. Each platform that a
move passes adds a look through the others, so one dive behind 2,000 fast ferries took 20 ms.

Replacing tiles takes time for each new tile and each character, whatever the map's size. Removing a
platform takes time for each character and each newer platform, and it costs later ticks nothing.
Either also looks through the platforms for each character that loses its floor. Setting a height
takes time for each platform, and growing also for each tile that the new box spans.

## Crouching and growing
Call `set_height` between ticks, with a character's id and its new height, whether it's standing or
in the air. The top of the box moves, so the report's `y` and `height` change at once. Its feet, x,
width, footing, velocity, events, presses, grace period and launch stay as they were. It keeps that
height until it's set again, even when it's placed, and its speeds and jumps are the same.

The call refuses `unknown_character`. **It also refuses `no_room` if the head would leave the map,
or go into or through a solid tile, a slope or a solid platform.** So to stand up after a crawl, ask
before each tick until it works. Touching is allowed, one-way floors are never in the way, and nor
is a platform that the character is already inside. There's always room to shrink.

## Changing the level
Make changes between ticks. None moves a character, or alters its velocity, events, presses or
launch.

- **Tiles.** Columns and rows count from 0. `replace_tiles` is all or nothing, and refuses, in this
  order: `bad_map_shape`, for no tiles or an incomplete last row; `outside_map`, if any of the
  rectangle is; and `no_room`, if a character would be in a solid part of a tile. Touching is
  allowed, and platforms are never in the way. `tile` refuses `outside_map`.
- **Platforms.** A removed platform's id is never given again, and the others keep theirs. A paused
  one supports and blocks as usual. A redirected one goes straight to its first waypoint, carrying,
  pushing and crushing on the way, and then follows the new path forever. With one waypoint it stays
  there, as a door does. If it's paused, it stays paused. Each call refuses `unknown_platform`, and
  then `redirect_platform` refuses `empty_path`.
- **Losing a floor.** The character's `footing` at once names whatever else is right under its feet,
  with no landing: the oldest platform, or else the tiles, or else `air`. In the air, the next tick
  still counts as on the ground for a jump, and the grace period follows it, unless the character
  is placed first. A floor that's put under a character in the air is its footing from the next
  tick.

## Limits for level designers
- **A very fast diagonal platform can miss a character on its line,** since in each tick a platform
  sweeps across and then up or down.
- **Platforms that are meant to meet should be level.** A platform's step of one subpixel scrapes
  off a rider that's carried into it, and a moving one pushes a character and can crush it.
- **A character that's in line with a fast platform for only part of a tick can miss it,** since it
  then only meets the platform where that ends the tick.

## What's proved
The rules below hold for the calls that C makes, in any level and at any speed. None of them covers
these two things, which are only tested:

- That a character runs, rises and falls as far as its speed says, and stops just at what's in its
  way.
- That a platform has the kind, size and route that the game gave, on adding or redirecting it.

Some rules speak of a tick's two legs. In the first, the platforms move, and carry and push a
character. In the second, the character makes its own move, among the platforms where they ended.
A platform that the character keeps pace with is in line with it in both.

- **No subpixel of a character is ever inside a solid tile or a slope,** or outside the map, after
  any call, even when it's crushed. That's judged by the array of tiles that the game gave, as it
  has since changed them, with a lookup that the movement code doesn't use. So are the floors and
  walls below.
- **Tiles change only as the game asked.** `replace_tiles` puts just those tiles in just that
  rectangle, or else gives the first refusal that applies and changes nothing. No other call changes
  a tile, and `tile` reads what's there.
- **No whole tick takes anybody through a platform's top or underside,** unless it reports
  `crushed`. A character that's over a platform when the tick starts, and in line with it when the
  tick ends, is still over it, however fast either goes. The same goes for one under a solid
  platform. That it lands there with its speed across, and doesn't drop behind, is only tested. So
  is keeping pace with a platform's side, or with several pieces.
- **Neither leg of a tick takes anybody through a floor or a ceiling.** A character that's over a
  floor when a leg starts, and in line with it when the leg ends, is still over it. The same goes
  for one under a ceiling. A floor is any level run of tiles, down to a lone one-way tile or one
  subpixel of a slope, or the top of any platform. The one exception is that platforms may pass
  through a character in the first leg of a tick that reports `crushed`.
  - A leg that starts or ends beside a floor isn't covered, since it may fairly go round the edge.
    That it meets the floors on its way, as on a long slope, is only tested.
- **Neither leg takes anybody through a wall that's too tall to clear,** whether it's of tiles or is
  a solid platform, with the same exception. Too tall means that it would still be in the way if the
  character rose or sank by a margin. In the first leg, that's the speed across of the level's
  fastest platform. In the second, it's the character's greatest speeds across and vertically put
  together. So at top speed this only covers walls of the map's full height. Lower walls are only
  tested.
- **Every tick that begins with a solid platform inside a character reports `crushed`,** however the
  platform got there.
- **A jump pressed within the grace period after leaving a ledge fires exactly once,** and a later
  one doesn't. A jump fires in just those ticks that are soon enough after both a press and a tick
  on the ground, neither of which an earlier jump has used. It leaves the character rising at full
  speed, unless `hit_ceiling` is reported. These laws ([proved.stet](proved.stet)) cover any run of
  ticks, each after a `set_buttons` and any number of launches, shoves, new heights and changes to
  the level. What `place_character` does to a press or to a lost floor's jump is only tested.
- **Losing a floor never costs the player a jump, or gives two.** In those laws, a tick is on the
  ground if the report before it said so, whatever the game has changed since.
- **No change to the level moves a character,** or alters its velocity, events, presses or launch.
  Its footing only changes if what it stood on is taken away. That then names the oldest platform
  right under its feet, or else the tiles if they are, or else `air`.
- **No button or shove leaves a character rising more slowly than its launch alone would have,**
  whatever came before the launch. Without a new jump it has exactly that speed. In any later tick
  with the button up, such a jump is no faster than the greater of that speed and
  `released_jump_speed`. This covers the ticks until the launch is spent or replaced, or
  `hit_ceiling` is reported. That a launch stops counting at a ceiling or when the character is
  placed is only tested, and so is the exact speed of a jump during a launch.
- **`footing` is true** after a tick, and after a character is added or placed. What it names is
  right under the feet, and it's `air` just if nothing is or the character is rising. Which of two
  floors it names then is only tested.
- **`landed` is reported whenever a character comes to stand,** if it began that tick in the air or
  jumped in it, or if its own move took it further down than a slope could. That's its greatest
  speed across, plus one subpixel. Shorter falls within one tick are only tested.
  - It's never reported for a character that began on the ground, and didn't jump, run, slide or
    drop by itself, so not for one that a platform sets down. That a slope or a step is no landing
    for a runner is only tested.
  - A character that lands and slides off in one tick counts as on the ground for a jump. That it
    really touched a floor is only tested.
- **A platform moves only in ticks,** and not while it's paused. Pausing and resuming keep its place
  on its path, and redirecting neither pauses nor resumes it. Removing one leaves the others as they
  were, with their ids and their order.
- **An idle, unobstructed rider moves exactly as far as its platform** in a tick, stays on it and
  isn't crushed. That includes a platform that's paused or redirected, or that was just added under
  a character in the air.
  Idle means no button down, no remembered press, and no speed sideways or upward.
  Unobstructed means that the rectangle that its move spans has no tile in it, and doesn't overlap
  the one that another platform's move spans.
  Riders in closer quarters, as in a cage of platforms, are only tested.
- **A character that isn't riding is neither pushed nor crushed** unless it's in the rectangle that
  some platform's move spans. That a crush left it no way out is only tested.
- **A sideways shove changes only that character's speed across,** and is refused just for an
  unknown id.
- **Setting a height changes only the top of that character's box,** to give just that height, and
  takes no head through a ceiling of tiles or a solid platform. It's refused just for an unknown id,
  or if the new box would be outside the map, in a solid part of a tile, or in a solid platform that
  the character isn't already inside. A refusal changes nothing, and there's always room for the
  same height or less. Ticks and `place_character` keep the height.
- **A call about one character changes no other,** and no platform. Adding a platform changes no
  character.
- **A report gives the character's real state.**
- **No id is given twice** to characters, or twice to platforms.

The proofs are about calls that return. They don't show that a call ends or can't abort: overflow
and indexes that the compiler can't rule out are checked at run time. `stet prove` lists a few
helpers as assumed to return. Ticks call them too, so that only leaves out a tick that doesn't.

## What's only tested
- **Staying on the ground over slopes and seams.** A runner is sent over random hills, with tiles of
  one to ten million subpixels, and a hero is pushed over hills that have bridges and moving belts
  ([tests/hills.tests](tests/hills.tests)).
- **That keeping pace with a platform changes nothing.** Random ticks are played again with neither
  moving along the line, for tops, undersides and sides, whole or in pieces
  ([tests/pace.tests](tests/pace.tests)).
- **That pieces carry a rider as one wide platform does.** Random lifts are played whole and cut up,
  with a rider that's scraped or pushed along them ([tests/seams.tests](tests/seams.tests)).
- **That every fall reports one landing.** A hero runs, is pushed or is scraped off random ledges
  ([tests/landings.tests](tests/landings.tests)).
- **Speeds, short hops, `hit_ceiling`, and just where a move ends.** Every report of small random
  games is compared with a model that moves one subpixel at a time
  ([tests/small_games.tests](tests/small_games.tests)). The model divides a diagonal into slices as
  the library does, and asks the library for the first leg and for the platforms that a character
  keeps pace with. Most of those games change tiles and platforms between ticks, and some of those
  set heights. Other random games try the largest maps and speeds.
- **That a diagonal move meets what's on its line.** Random throws at a tile or a platform are
  judged by plain geometry ([tests/throws.tests](tests/throws.tests)).
- **How far platforms push, and that a crush is real.** Random jams on slopes are checked against a
  search of every shift ([src/carry.tests](src/carry.tests)).
- **Platform paths and redirections** have examples and random laps, and the model works them out
  too. **The other refusals and the calls from C** have examples.
- **What a change costs.** [hosts/c/load.c](hosts/c/load.c) times a change of tiles on a small and a
  large map, and ticks after 200,000 platforms were removed.

[NOTES.md](NOTES.md) has the choices that the spec left open.
