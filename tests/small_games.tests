// Plays random games that are small enough to follow a subpixel at a time, among narrow platforms,
// lone one-way tiles and slopes. Every report has to match what a plain model works out, and the
// model never asks the library what a hero stands on or runs into. It does ask where the platforms
// carry the hero and which it keeps pace with, and checks those answers for a slip or a false
// crush. Some games change the level between ticks, and some of those the hero's height too.

import random
import /platformer { Report, World }
import /src/character { Buttons, Events, Footing, Tuning }
import /src/jump { JumpWindows }
import /src/model { Model, Outcome, has_crossed, random_tiles }
import /src/pace { PlayedTick, PlannedTick }
import /src/platform { Move, Waypoint }
import /src/rect { Rect }
import /src/scene { Deck, Scene }

// The model's hero.
data Hero {
  box: Rect,
  tuning: Tuning,
  footing: Footing,
  velocity_x: Int = 0,
  velocity_y: Int = 0,
  events: Events = Events {},
  can_cut_jump: Bool = false,
  // The `y` of the launch that still counts, and the first tick after it.
  launch: (Int, Int)? = none,
  was_held: Bool = false,
  // Whether the player last saw it on the ground, whatever has changed since.
  was_seen_standing: Bool,
  // The latest ticks since the last jump that had a press, and that began on the ground.
  pressed_at: Int? = none,
  grounded_at: Int? = none,
}

fn Hero.report(self) -> Report {
  Report {
    x: @box.left,
    y: @box.top,
    velocity_x: @velocity_x,
    velocity_y: @velocity_y,
    footing: @footing,
    events: @events,
    height: @box.bottom - @box.top,
  }
}

// It stays on what it was on, or on a piece that has moved with that. Otherwise the oldest platform
// wins, and the tiles come last.
fn footing_of(level: Model, box: Rect, previous: Footing, moves: [Move] = []) -> Footing {
  var under = List<Footing>()
  for id, deck in level.decks {
    if deck.box.top == box.bottom
        and max(deck.box.left, box.left) < min(deck.box.right, box.right) {
      under.push(:platform(id))
    }
  }

  if Model { ..level, decks: [] }.is_standing(box) { under.push(:tiles) }
  if under.has(previous) { return previous }
  if previous is :platform(own)
      and moves.get(own) is some(ride)
      and ride.end().box.top == box.bottom {
    for id, move in moves {
      if under.has(:platform(id)) and (move.dx, move.dy) == (ride.dx, ride.dy) {
        return :platform(id)
      }
    }
  }

  under.first() else :air
}

fn Hero.jumps(edit self, tick: Int, is_held: Bool) -> Bool {
  if is_held and not @was_held { @pressed_at = tick }
  if @was_seen_standing { @grounded_at = tick }
  @was_held = is_held
  is_wanted = @pressed_at is some(at) and tick - at <= @tuning.windows.buffer_ticks
  is_allowed = @grounded_at is some(at) and tick - at <= @tuning.windows.grace_ticks
  if is_wanted and is_allowed { (@pressed_at, @grounded_at) = (none, none) }
  is_wanted and is_allowed
}

fn Hero.change_speed(edit self, tick: Int, buttons: Buttons, jumped: Bool) {
  target = if buttons.left == buttons.right { 0 } else if buttons.left { -1 } else { 1 }
  for _ in 0..if @footing is :air {
    @tuning.air_acceleration
  } else {
    @tuning.ground_acceleration
  } {
    @velocity_x += (target * @tuning.run_speed - @velocity_x).sign()
  }

  if jumped {
    @can_cut_jump = true
    @velocity_y = min(@velocity_y, -@tuning.jump_speed)
    return
  }

  for _ in 0..@tuning.gravity {
    if @velocity_y < @tuning.fall_speed { @velocity_y += 1 }
  }

  if @can_cut_jump and not buttons.jump {
    var limit: Int = -@tuning.released_jump_speed
    if @launch is some((y, first)) { limit = min(limit, y + (tick + 1 - first) * @tuning.gravity) }
    @velocity_y = max(@velocity_y, limit)
  }
}

// Whether a platform comes into a hero that was moved from `start` to `end`.
fn reaches(move: Move, start: Rect, end: Rect) -> Bool {
  (from, to) = (move.deck.box, move.end().box)
  if move.deck.kind is :one_way {
    return to.shares_columns(end) and to.top < end.bottom <= from.top
  }

  // On its way across, slopes can't raise or lower the hero by more than it advances.
  slack = (end.left - start.left).abs()
  midway = Rect { ..end, top: start.top - slack, bottom: start.bottom + slack }
  across = Rect { ..from, left: min(from.left, to.left), right: max(from.right, to.right) }
  up_or_down = Rect { ..to, top: min(from.top, to.top), bottom: max(from.bottom, to.bottom) }
  across.overlaps(midway) or up_or_down.overlaps(end)
}

// The game may have stopped its rise just as its feet cleared a platform.
fn Hero.ride(self, before: Model, moves: [Move]) -> Move? {
  is_at_rest = @footing is :air and @velocity_y >= 0
  footing = if is_at_rest { footing_of(before, @box, :air) } else { @footing }
  if footing is :platform(id) { moves[id] } else { none }
}

// Whether this is a platform that's in line with the box, made longer and still along that line.
fn stands_in_for(stand_in: Move, move: Move, box: Rect) -> Bool {
  (long, real) = (stand_in.deck.box, move.deck.box)
  is_floor_or_roof = real.shares_columns(box)
    and (long.top, long.bottom, stand_in.dx, stand_in.dy) == (real.top, real.bottom, 0, move.dy)
  is_wall = real.shares_rows(box)
    and (long.left, long.right, stand_in.dx, stand_in.dy) == (real.left, real.right, move.dx, 0)
  stand_in.deck.kind == move.deck.kind and long.contains(real) and (is_floor_or_roof or is_wall)
}

// Returns whether it's crushed, and the stand-ins for the platforms that it keeps pace with.
fn Hero.be_carried(edit self, before: Model, moves: [Move], ride: Move?) -> (Bool, List<Move>) {
  (terrain, decks) = (before.terrain(), moves.map(move => move.end()))
  scene = Scene { terrain, decks }
  PlayedTick { carried_leg, stand_ins, .. } =
    PlannedTick { scene, moves, start: @box, ride, dx: @velocity_x, dy: @velocity_y }.play()
  expect stand_ins.all(stand_in => moves.any(move => stands_in_for(stand_in, move, @box)))
  expect not before.has_floor_between(@box, carried_leg.box)
  if before.met_by(@box) != before {
    expect carried_leg.is_crushed
  } else if carried_leg.is_crushed {
    expect (moves + stand_ins).any(move => reaches(move, @box, carried_leg.box))
  } else {
    expect not moves.any(move => has_crossed(move.deck, @box, move.end().box, carried_leg.box))
  }

  @box = carried_leg.box
  (carried_leg.is_crushed, stand_ins)
}

fn Hero.act(edit self, level: Model, moves: [Move], stand_ins: [Move], jumped: Bool) {
  was_in_air = @footing is :air or jumped
  met = Model { ..level, decks: level.decks + stand_ins.map(stand_in => stand_in.end()) }
  Outcome { box, is_stopped_x, is_stopped_y, fall_to_floor } =
    met.travel(@box, @velocity_x, @velocity_y)
  hit_ceiling = is_stopped_y and @velocity_y < 0
  step = Int(not level.is_standing(@box) and level.is_standing(@box.shifted(0, 1)))
  has_fallen = fall_to_floor is some(fall) and fall > step
  @box = box
  if is_stopped_x { @velocity_x = 0 }
  if is_stopped_y { @velocity_y = 0 }

  @footing = if @velocity_y < 0 { :air } else { footing_of(level, box, @footing, moves) }
  landed = has_fallen or (was_in_air and (@footing is not :air or fall_to_floor is not none))
  if landed or @footing is not :air { @velocity_y = 0 }
  if @velocity_y >= 0 { @launch = none }
  @events = Events { jumped, landed, hit_ceiling }
  @was_seen_standing = landed or @footing is not :air
}

// Where a platform will be after each of the next ticks, and then in each lap after those.
data Route {
  ahead: List<(Int, Int)> = [],
  lap: List<(Int, Int)>,
  is_paused: Bool = false,
  // The model keeps a removed platform, far outside the map, so that ids stay positions.
  is_removed: Bool = false,
}

fn leg_between(from: Waypoint, to: Waypoint) -> List<(Int, Int)> {
  List.filled_by(
    from.ticks,
    at => (
      from.x + (to.x - from.x) * (at + 1) / from.ticks,
      from.y + (to.y - from.y) * (at + 1) / from.ticks,
    ),
  )
}

fn lap_of(path: [Waypoint]) -> List<(Int, Int)> {
  List.filled_by(path.size, at => leg_between(path[at], path[(at + 1) % path.size])).flatten()
}

// `sizes` has the width and height of each character.
data Game { world: World, level: Model, routes: List<Route> = [], sizes: List<(Int, Int)> = [] }

// Most speeds are less than a tile, and some cross the map.
fn random_speed(edit rng: random.Rng, level: Model) -> Int {
  rng.below(if rng.below(6) == 0 { 2 * level.width() } else { level.size + 1 })
}

fn random_tuning(edit rng: random.Rng, level: Model) -> Tuning {
  Tuning {
    run_speed: random_speed(edit rng, level),
    ground_acceleration: random_speed(edit rng, level),
    air_acceleration: random_speed(edit rng, level),
    gravity: random_speed(edit rng, level).ceil_div(3),
    fall_speed: random_speed(edit rng, level),
    jump_speed: random_speed(edit rng, level),
    released_jump_speed: random_speed(edit rng, level),
    windows: JumpWindows { grace_ticks: rng.below(5), buffer_ticks: rng.below(5) },
  }
}

fn random_game(edit rng: random.Rng) -> Game {
  (columns, rows, size) = (4 + rng.below(5), 4 + rng.below(5), 1 + rng.below(9))
  level = Model { tiles: random_tiles(edit rng, columns * rows, one_in: 3), columns, size }
  var game = Game { world: World.new(level.tiles, columns, size), level }
  for _ in 0..rng.below(6) { game.add_platform(edit rng, level.random_deck(edit rng)) }
  game
}

fn random_path(edit rng: random.Rng, level: Model, start: Rect) -> List<Waypoint> {
  stops = [start] + List.filled_by(rng.below(3), _ => level.random_box(edit rng))
  stops.map(stop => Waypoint { x: stop.left, y: stop.top, ticks: 1 + rng.below(20) })
}

fn Game.add_platform(edit self, edit rng: random.Rng, deck: Deck) {
  path = random_path(edit rng, @level, deck.box)
  expect @world.add_platform(deck.kind, deck.box.width(), deck.box.height(), path) == @routes.size
  @level.decks.push(deck)
  @routes.push(Route { lap: lap_of(path) })
}

fn Game.box_of(self, id: Int) -> Rect {
  report = @world.character(id)
  Rect.at(report.x, report.y, @sizes[id].0, @sizes[id].1)
}

// Replaces some tiles at or near the feet of `box`.
fn Game.change_tiles(edit self, edit rng: random.Rng, box: Rect) {
  (column, row) = (box.left / @level.size - rng.below(2), box.bottom / @level.size - rng.below(2))
  (columns, rows) = (1 + rng.below(3), 1 + rng.below(2))
  tiles = random_tiles(edit rng, columns * rows, one_in: 1 + rng.below(4))
  size = @level.size
  if not Rect.at(0, 0, @level.width(), @level.height())
      .contains(Rect.at(column * size, row * size, columns * size, rows * size)) {
    expect @world.replace_tiles(column, row, columns, tiles) fails :outside_map
    return
  }

  var changed = Model { ..@level, decks: [] }
  for at, tile in tiles {
    changed.tiles[(row + at / columns) * @level.columns + column + at % columns] = tile
  }

  if List.filled_by(@sizes.size, id => @box_of(id)).all(other => changed.is_free(other)) {
    @world.replace_tiles(column, row, columns, tiles)
    @level.tiles = changed.tiles
  } else {
    expect @world.replace_tiles(column, row, columns, tiles) fails :no_room
  }
}

fn Game.change_platform(edit self, edit rng: random.Rng, id: Int) {
  if id == @routes.size or @routes[id].is_removed {
    expect @world.remove_platform(id) fails :unknown_platform
    return
  }

  match rng.below(4) {
    0 => {
      @world.remove_platform(id)
      @routes[id].is_removed = true
      @level.decks[id].box = Rect.at(-1000, -1000, 1, 1)
    }
    1 => {
      @world.pause_platform(id)
      @routes[id].is_paused = true
    }
    2 => {
      @world.resume_platform(id)
      @routes[id].is_paused = false
    }
    else => {
      box = @level.decks[id].box
      here = Waypoint { x: box.left, y: box.top, ticks: 1 + rng.below(10) }
      path = random_path(edit rng, @level, @level.random_box(edit rng))
      @world.redirect_platform(id, here.ticks, path)
      @routes[id] = Route { ..@routes[id], ahead: leg_between(here, path[0]), lap: lap_of(path) }
    }
  }
}

// Makes one change, mostly under the hero, and checks all that the game can then read.
fn Game.change(edit self, edit rng: random.Rng, edit hero: Hero) {
  reports = List.filled_by(@sizes.size, id => @world.character(id))
  match rng.below(6) {
    0 | 1 => @change_tiles(edit rng, hero.box)
    2 => {
      deck = @level.random_deck(edit rng)
      box = deck.box.shifted(hero.box.left - deck.box.left, hero.box.bottom - deck.box.top)
      @add_platform(edit rng, Deck { ..deck, box })
    }
    3 => @change_platform(edit rng, rng.below(@routes.size + 1))
    else => if hero.footing is :platform(id) { @change_platform(edit rng, id) }
  }

  if hero.footing is not :air { hero.footing = footing_of(@level, hero.box, hero.footing) }
  for id, before in reports {
    footing: Footing = if before.footing is :air {
      :air
    } else {
      footing_of(@level, @box_of(id), before.footing)
    }

    expect @world.character(id) == Report { ..before, footing }
  }

  for at, tile in @level.tiles {
    expect @world.tile(at % @level.columns, at / @level.columns) == tile
  }

  for id, route in @routes {
    if route.is_removed {
      expect @world.platform(id) fails :unknown_platform
    } else {
      expect @world.platform(id) == @level.decks[id].box
    }
  }
}

// Asks for a height, which is mostly near a tile's and sometimes near the map's.
fn Game.resize(edit self, edit rng: random.Rng, id: Int, edit hero: Hero) {
  height = 1 + rng.below(if rng.below(4) == 0 { @level.height() } else { 2 * @level.size })
  box = Rect.at(hero.box.left, hero.box.bottom - height, hero.box.width(), height)
  if @level.met_by(hero.box).is_free(box) {
    @world.set_height(id, height)
    hero.box = box
    @sizes[id].1 = height
  } else {
    expect @world.set_height(id, height) fails :no_room
  }

  expect @world.character(id) == hero.report()
}

// Plays a tick, and returns how the platforms moved.
fn Game.tick(edit self) -> List<Move> {
  @world.tick()
  var moves = List<Move>()
  for id, edit deck in @level.decks {
    edit route = @routes[id]
    var end = deck.box
    if not (route.is_paused or route.is_removed) {
      if route.ahead.is_empty() { route.ahead = route.lap }
      (x, y) = route.ahead.remove(0)
      end = Rect.at(x, y, end.width(), end.height())
    }

    expect route.is_removed or @world.platform(id) == end
    moves.push(Move { deck, dx: end.left - deck.box.left, dy: end.top - deck.box.top })
    deck = Deck { ..deck, box: end }
  }

  moves
}

fn Game.play(
  edit self,
  edit rng: random.Rng,
  id: Int,
  edit hero: Hero,
  is_changing: Bool,
  is_resizing: Bool,
) {
  for tick in 0..25 {
    if rng.below(8) == 0 {
      x = random_speed(edit rng, @level) * (rng.below(3) - 1)
      y = [
        hero.velocity_y,
        random_speed(edit rng, @level),
        -random_speed(edit rng, @level),
      ][rng.below(3)]
      @world.set_velocity(id, x, y)
      hero.can_cut_jump = false
      hero.launch = (y, tick)
      (hero.velocity_x, hero.velocity_y) = (x, y)
    }

    if rng.below(8) == 0 {
      hero.velocity_x = random_speed(edit rng, @level) * (rng.below(3) - 1)
      @world.set_velocity_x(id, hero.velocity_x)
    }

    if is_changing and rng.below(3) == 0 {
      for _ in 0..=rng.below(3) { @change(edit rng, edit hero) }
    }

    if is_resizing and rng.below(3) == 0 { @resize(edit rng, id, edit hero) }

    buttons = Buttons { left: rng.below(3) == 0, right: rng.below(3) == 0, jump: rng.below(3) == 0 }
    @world.set_buttons(id, buttons)
    (before, start) = (copy @level, hero.box)
    moves = @tick()
    ride = hero.ride(before, moves)
    jumped = hero.jumps(tick, buttons.jump)
    hero.change_speed(tick, buttons, jumped)
    (is_crushed, stand_ins) = hero.be_carried(before, moves, ride)
    expect is_crushed or @level.is_free(hero.box)

    report = @world.character(id)
    box = Rect.at(report.x, report.y, hero.box.width(), hero.box.height())
    expect Model { ..@level, decks: [] }.is_free(box) and report.events.crushed == is_crushed
    expect not @level.has_floor_between(hero.box, box)
    expect not @level.decks.any(deck => has_crossed(deck, hero.box, deck.box, box))
    expect is_crushed or not moves.any(move => has_crossed(move.deck, start, move.end().box, box))

    hero.act(@level, moves, stand_ins, jumped)
    hero.events.crushed = is_crushed
    expect report == hero.report()
  }
}

fn play_game(seed: u32, is_changing: Bool, is_resizing: Bool = false) {
  var rng = random.new(seed)
  var game = random_game(edit rng)
  for _ in 0..12 {
    (box, tuning) = (game.level.random_box(edit rng), random_tuning(edit rng, game.level))
    id = game.world.add_character(
      box.left,
      box.top,
      box.width(),
      box.height(),
      tuning,
    ) catch :no_room {
      expect not game.level.is_free(box)
      continue
    }

    game.sizes.push((box.width(), box.height()))
    footing = footing_of(game.level, box, :air)
    var hero = Hero { box, tuning, footing, was_seen_standing: footing is not :air }
    expect game.level.is_free(box) and game.world.character(id) == hero.report()
    game.play(edit rng, id, edit hero, is_changing: is_changing, is_resizing: is_resizing)
  }
}

test "every report of a small game matches a model that moves by single subpixels" (seed: u32) {
  play_game(seed, is_changing: false)
}

test "a game whose tiles and platforms change between ticks matches the model too" (seed: u32) {
  play_game(seed, is_changing: true)
}

test "a game that also sets heights matches the model" (seed: u32) {
  play_game(seed, is_changing: true, is_resizing: true)
}
