// Moves a platform game's characters over tiles and moving platforms, in whole subpixels. x grows
// to the right and y grows downward, and a box's position is its top left corner.

import ./src/character { Buttons, Character, Events, Footing, Support, Tuning }
import ./src/jump { JumpTimer }
import ./src/platform { Move, Platform, Waypoint, ends_of }
import ./src/problem { Problem }
import ./src/rect { Coordinate, Length, Rect }
import ./src/roster { Roster }
import ./src/scene { Deck, PlatformKind, Scene }
import ./src/slipping { deck_holds, tiles_hold }
import ./src/terrain { Patch, Terrain, clear_has_no_solid, is_good_map, patch_keeps_clear }
import ./src/tile { Tile }

// A level and all that moves in it.
pub type World {
  terrain: Terrain,
  // The oldest comes first, and `roster` has their ids in the same order.
  platforms: List<Platform> = [],
  roster: Roster = Roster.new(),
  characters: Map<Int, Character> = Map(),
  next_id: Int = 0,
}
  claim @roster.ids.size == @platforms.size
  // No character is ever inside a solid tile or a slope, or outside the map.
  claim every _, character in @characters { @terrain.is_clear(character.box.area()) }
  // A character that's said to be on a platform, or on tiles, is standing there.
  claim every _, character in @characters {
    if character.footing is :platform(at) {
      at < @platforms.size and @platforms[at].deck().supports(character.box)
    }
  }
  claim every _, character in @characters {
    if character.footing is :tiles { @terrain.supports(character.box) }
  }
  // The map stays as the game gave it, until the game changes it.
  claim every method except [replace_tiles] { @terrain == old @terrain }
  // A platform moves only in ticks. Adding or removing one has its own claim about the others.
  claim every method except [tick, add_platform, remove_platform] {
    @roster == old @roster
      and every at, before in old @platforms { @platforms[at].deck() == before.deck() }
  }
  // No id is given twice.
  claim every id, _ in @characters { id < @next_id }
  claim every method {
    @next_id >= old @next_id and @roster.next_id >= old @roster.next_id
  }

// No subpixel of a character is ever in a solid part of the map.
pub proof fn nobody_is_in_a_tile(world: World, id: Int) {
  claim if world.characters.get(id) is some(character) {
    world.terrain.has_no_solid(character.box.area())
  }

  if world.characters.get(id) is some(character) {
    clear_has_no_solid(world.terrain, character.box.area())
  }
}

// Lets the laws in proved.stet speak of what C can't see.
pub spec fn World.state_of(self, id: Int) -> Character? { @characters.get(id) }

// Whether a call about one character has left all the others, and the platforms, as they were.
spec fn World.changed_only(self, id: Int, before: World) -> Bool {
  @platforms == before.platforms
    and @roster.ids == before.roster.ids
    and every other: Int { other == id or @state_of(other) == before.state_of(other) }
}

// Whether a call about the platform at a position has left the others, and the characters, alone.
spec fn World.changed_only_platform(self, at: Int, before: World) -> Bool {
  identical(@characters, before.characters) and every other, platform in before.platforms {
    other == at or @platforms.get(other) == platform
  }
}

// A character as it is now, with the events of the latest tick.
pub data Report {
  x: Int,
  y: Int,
  // Its own velocity, which leaves out what slopes and platforms add.
  velocity_x: Int,
  velocity_y: Int,
  footing: Footing,
  events: Events,
  height: Int,
}

// Copies a map whose rows come one after another, from the top. A tile is a square of `tile_size`
// subpixels, and all that's outside the map is solid.
export fn World.new(tiles: [Tile], columns: Length, tile_size: Length) -> World fails Problem {
  claim succeeds == is_good_map(tiles.size, columns, tile_size)
  claim if succeeds { result.terrain.is_map_of(tiles, columns, tile_size) }

  World { terrain: Terrain.new(tiles, columns, tile_size) }
}

// Returns the tile in a column and a row, which count from 0.
export fn World.tile(self, column: Coordinate, row: Coordinate) -> Tile fails Problem {
  claim if @terrain.tile_in(column, row) is some(tile) {
    succeeds and result == tile
  } else {
    fails :outside_map
  }

  @terrain.tile(column, row)
}

// Replaces a rectangle of tiles that's `columns` wide, and has its top left corner at `column` and
// `row`. The new rows come one after another, from the top. They may touch a character, but if any
// would be inside one, nothing changes.
export fn World.replace_tiles(
  edit self,
  column: Coordinate,
  row: Coordinate,
  columns: Length,
  tiles: [Tile],
) fails Problem {
  spec asked = Patch { column, row, columns, tiles }

  claim if not asked.is_whole() {
    fails :bad_map_shape
  } else if not (old @terrain).contains(asked) {
    fails :outside_map
  } else if any _, character in old @characters {
    (old @terrain).buries(asked, character.box.area())
  } {
    fails :no_room
  } else {
    succeeds and @terrain.is_patched(old @terrain, asked)
  }

  claim if fails { identical(self, old self) }
  claim @platforms == old @platforms and @roster == old @roster
  claim every id, before in old @characters {
    @characters.get(id) is some(after)
      and after.met_new_tiles(before, @terrain, decks_of(@platforms))
  }

  patch = Patch { column, row, columns, tiles }
  @terrain.check(patch)
  if @characters.any((_, character) => @terrain.would_bury(patch, character.box)) { fail :no_room }

  @terrain.apply(patch)
  prove every _, character in @characters { @terrain.is_clear(character.box.area()) } by {
    patch_keeps_clear(old @terrain, @terrain, patch, character.box.area())
  }

  for _, edit character in @characters {
    invariant every id, before in old @characters {
      @characters.get(id) is some(after)
        and if _rest.has(id) {
          after == before
        } else {
          after.met_new_tiles(before, @terrain, decks_of(@platforms))
        }
    }

    if character.footing is :tiles and not @terrain.is_under(character.box) {
      decks = decks_of(@platforms)
      character.lose_floor(Scene { terrain: @terrain, decks })
    }
  }
}

// Adds a platform at the start of a path that it follows forever. With one waypoint it stands
// still, and with two it goes back and forth. Returns its id, which counts from 0 and is never
// used for another.
export fn World.add_platform(
  edit self,
  kind: PlatformKind,
  width: Length,
  height: Length,
  path: [Waypoint],
) -> Int fails Problem {
  claim if succeeds {
    result == old @roster.next_id and @roster.ids == old @roster.ids + [result]
  }

  claim if fails { self == old self }
  claim @characters == old @characters and @platforms[..old @platforms.size] == old @platforms

  @platforms.push(Platform.new(kind, width, height, path))
  @roster.add()
}

// Removes a platform. Whoever stood on it is on whatever else is under their feet, or in the air.
export fn World.remove_platform(edit self, id: Int) fails Problem {
  claim if (old @roster).position(id) is some(at) {
    succeeds
      and @platforms == (old @platforms).without(at)
      and @roster.ids == (old @roster.ids).without(at)
      and every other, before in old @characters {
        @characters.get(other) is some(after)
          and after.met_removal(before, at, @terrain, decks_of(@platforms))
      }
  } else {
    fails :unknown_platform and identical(self, old self)
  }

  at = @roster.position(id) else fail :unknown_platform
  @platforms.remove(at)
  @roster.remove_at(at)
  for _, edit character in @characters {
    invariant every other, before in old @characters {
      @characters.get(other) is some(after)
        and if _rest.has(other) {
          after == before
        } else {
          after.met_removal(before, at, @terrain, decks_of(@platforms))
        }
    }

    :platform(own) = character.footing else continue
    if own > at { character.footing = :platform(own - 1) }
    if own == at {
      decks = decks_of(@platforms)
      character.lose_floor(Scene { terrain: @terrain, decks })
    }
  }
}

// Stops a platform where it is, until it's resumed. It still supports and blocks.
export fn World.pause_platform(edit self, id: Int) fails Problem {
  claim if (old @roster).position(id) is some(at) {
    succeeds
      and @changed_only_platform(at, old self)
      and @platforms[at].is_switched((old @platforms)[at], true)
  } else {
    fails :unknown_platform and identical(self, old self)
  }

  at = @roster.position(id) else fail :unknown_platform
  @platforms[at].is_paused = true
}

// Lets a paused platform go on from the same point of its path.
export fn World.resume_platform(edit self, id: Int) fails Problem {
  claim if (old @roster).position(id) is some(at) {
    succeeds
      and @changed_only_platform(at, old self)
      and @platforms[at].is_switched((old @platforms)[at], false)
  } else {
    fails :unknown_platform and identical(self, old self)
  }

  at = @roster.position(id) else fail :unknown_platform
  @platforms[at].is_paused = false
}

// Sends a platform straight from where it is to the first waypoint of a new path, in `ticks` ticks.
// It then follows that path forever. A paused one stays paused.
export fn World.redirect_platform(edit self, id: Int, ticks: Length, path: [Waypoint])
    fails Problem {
  claim if (old @roster).position(id) is some(at) {
    (if path.is_empty() { fails :empty_path } else { succeeds })
      and @changed_only_platform(at, old self)
      and @platforms[at].is_paused == (old @platforms)[at].is_paused
  } else {
    fails :unknown_platform
  }

  claim if fails { self == old self }

  at = @roster.position(id) else fail :unknown_platform
  @platforms[at].redirect(ticks, path)
}

// Returns where a platform is now.
export fn World.platform(self, id: Int) -> Rect fails Problem {
  claim succeeds == any other in @roster.ids { other == id }
  claim every at, other in @roster.ids {
    if other == id { succeeds and result == @platforms[at].deck().box }
  }

  at = @roster.position(id) else fail :unknown_platform
  @platforms[at].deck().box
}

fn decks_of(platforms: [Platform]) -> List<Deck> {
  claim result.size == platforms.size
  claim every at, platform in platforms { result[at] == platform.deck() }

  platforms.map(platform => platform.deck())
}

fn World.next_moves(self) -> List<Move> {
  claim result.size == @platforms.size
  claim every at, platform in @platforms { result[at] == platform.next_move() }

  @platforms.map(platform => platform.next_move())
}

// Adds a character at rest, and returns an id that's never used for another.
export fn World.add_character(
  edit self,
  x: Coordinate,
  y: Coordinate,
  width: Length,
  height: Length,
  tuning: Tuning,
) -> Int fails Problem {
  claim @changed_only(old @next_id, old self)
  claim if succeeds { result == old @next_id and result < @next_id }
  claim if succeeds {
    @characters.get(result) is some(added)
      and added.tuning == tuning
      and added.timer == JumpTimer {}
      and added.box == Rect.at(x, y, width, height)
      and added.has_true_footing(@terrain, decks_of(@platforms))
  }

  decks = decks_of(@platforms)
  scene = Scene { terrain: @terrain, decks }
  character = Character.new(scene, Rect.at(x, y, width, height), tuning)
  id = @next_id
  @characters[id] = character
  @next_id += 1
  id
}

export fn World.remove_character(edit self, id: Int) fails Problem {
  claim @changed_only(id, old self) and not @characters.has(id)

  _ = @characters.swap_remove(id) else fail :unknown_character
}

// Puts a character at rest in a new place, as for a door or a new life.
export fn World.place_character(edit self, id: Int, x: Coordinate, y: Coordinate) fails Problem {
  claim @changed_only(id, old self)
  claim if succeeds {
    @characters.get(id) is some(placed)
      and placed.box.left == x
      and placed.box.top == y
      and (old self).state_of(id) is some(before)
      and placed.box.has_size_of(before.box)
      and not placed.has_lost_floor
      and placed.has_true_footing(@terrain, decks_of(@platforms))
  }

  decks = decks_of(@platforms)
  edit character = @characters.get(id) else fail :unknown_character
  character.place(Scene { terrain: @terrain, decks }, x, y)
}

// Launches a character by replacing its velocity, as for a spring or a blow. Whatever the numbers,
// that takes over from any jump, and letting go of the button doesn't cut it short.
export fn World.set_velocity(edit self, id: Int, x: Coordinate, y: Coordinate) fails Problem {
  claim @changed_only(id, old self)

  edit character = @characters.get(id) else fail :unknown_character
  character.launch(x, y)
}

// Replaces a character's speed across, as for a sideways shove, and changes nothing else. A jump
// can still be cut short, and a launch stays a launch.
export fn World.set_velocity_x(edit self, id: Int, x: Coordinate) fails Problem {
  claim @changed_only(id, old self) and @next_id == old @next_id
  claim if (old self).state_of(id) is some(before) {
    succeeds and @state_of(id) == Character { ..before, velocity_x: x }
  } else {
    fails :unknown_character and self == old self
  }

  edit character = @characters.get(id) else fail :unknown_character
  character.velocity_x = x
}

// Sets a character's height by moving the top of its box, as for a crouch or a power-up. If its
// head would go into anything solid, nothing changes. There's always room to shrink.
export fn World.set_height(edit self, id: Int, height: Length) fails Problem {
  claim @changed_only(id, old self) and @next_id == old @next_id
  claim if (old self).state_of(id) is some(before) {
    if before.has_room_for(height, @terrain, decks_of(@platforms)) {
      succeeds and @state_of(id) is some(after) and after.is_resized(before, height)
    } else {
      fails :no_room and height > before.box.bottom - before.box.top
    }
  } else {
    fails :unknown_character
  }

  claim if fails { self == old self }

  // Nobody's head goes through a ceiling, however thin it is.
  claim if (old self).state_of(id) is some(before) {
    @state_of(id) is some(after)
      and tiles_hold(@terrain, before.box, after.box)
      and every deck in decks_of(@platforms) { deck_holds(deck, deck.box, before.box, after.box) }
  }

  decks = decks_of(@platforms)
  edit character = @characters.get(id) else fail :unknown_character
  character.set_height(Scene { terrain: @terrain, decks }, height)
}

// Says which of a character's buttons are down, from the next tick until they're set again.
export fn World.set_buttons(edit self, id: Int, buttons: Buttons) fails Problem {
  claim @changed_only(id, old self)

  edit character = @characters.get(id) else fail :unknown_character
  character.buttons = buttons
}

// Moves the platforms, and then the characters. Characters don't collide with each other.
export fn World.tick(edit self) {
  // A paused platform stands still, and keeps its place on its path.
  claim @roster == old @roster
  claim every at, before in old @platforms {
    if before.is_paused { @platforms[at] == before }
  }

  // An idle, unobstructed rider moves exactly as far as its platform.
  claim every at, before in old @platforms { @platforms[at].deck() == before.next_move().end() }
  claim every id, before in old @characters {
    @characters.get(id) is some(after)
      and after.rode_along(before, @terrain, (old self).next_moves())
  }

  // Nobody goes through a floor, a ceiling or a wall, and every landing is reported.
  claim every id, before in old @characters {
    planned = (old self).next_moves()
    ended = Scene { terrain: @terrain, decks: ends_of(planned) }
    @characters.get(id) is some(after)
      and after.passed_nothing(before, ended, planned)
      and after.reports_landing(before, before.carried_leg(ended, planned).box)
  }

  // Nobody gets through a platform's top or underside by keeping pace with it.
  claim every id, before in old @characters {
    @characters.get(id) is some(after) and after.kept_sides(before, (old self).next_moves())
  }

  // A solid platform that's inside a character crushes it.
  claim every id, before in old @characters {
    @characters.get(id) is some(after) and after.reports_overlap(before, (old self).next_moves())
  }

  // Jumps fire when the timer says.
  claim every id, before in old @characters {
    @characters.get(id) is some(after) and after.obeyed_timer(before)
  }

  // No button spoils a launch.
  claim every id, before in old @characters {
    @characters.get(id) is some(after) and after.kept_launch(before)
  }

  // Each character is said to be in the air just if it's rising, or has nothing under its feet.
  claim every _, character in @characters {
    character.has_true_footing(@terrain, decks_of(@platforms))
  }

  moves = @next_moves()
  for edit platform in @platforms { platform.advance() }
  decks = ends_of(moves)
  scene = Scene { terrain: @terrain, decks }
  for _, edit character in @characters {
    invariant every other, before in old @characters {
      _rest.has(other)
        or (@characters.get(other) is some(after) and after.passed_nothing(before, scene, moves))
    }

    character.tick(scene, moves)
  }
}

export fn World.character(self, id: Int) -> Report fails Problem {
  claim succeeds == @characters.has(id)
  claim if @characters.get(id) is some(actual) {
    succeeds
      and result.x == actual.box.left
      and result.y == actual.box.top
      and result.velocity_x == actual.velocity_x
      and result.velocity_y == actual.velocity_y
      and @names(result.footing, actual.footing)
      and result.events == actual.events
      and result.y + result.height == actual.box.bottom
  }

  character = @characters.get(id) else fail :unknown_character
  Report {
    x: character.box.left,
    y: character.box.top,
    velocity_x: character.velocity_x,
    velocity_y: character.velocity_y,
    footing: @footing_for(character.footing),
    events: character.events,
    height: character.box.height(),
  }
}

// Whether a footing names just what a character stands on, by the id that the game knows.
spec fn World.names(self, footing: Footing, support: Support) -> Bool {
  match footing {
    :air => support is :air
    :tiles => support is :tiles
    :platform(id) => support is :platform(at) and @roster.ids.get(at) == id
  }
}

fn World.footing_for(self, support: Support) -> Footing {
  match support {
    :air => :air
    :tiles => :tiles
    :platform(at) => :platform(@roster.ids[at])
  }
}
