// Plays random games that are small enough to follow a subpixel at a time, among narrow platforms,
// lone one-way tiles and slopes. Every report has to match what a plain model works out, and the
// model never asks the library what a hero stands on or runs into. It does ask where the platforms
// carry the hero, and checks that answer for a slip or a false crush.

import random
import /platformer { Report, World }
import /src/carry { carry }
import /src/character { Buttons, Events, Footing, Tuning }
import /src/jump { JumpWindows }
import /src/model { Model, Outcome, has_crossed, random_tiles }
import /src/platform { Move, Waypoint }
import /src/rect { Rect }
import /src/scene { Deck }

// The model's hero.
data Hero {
  box: Rect,
  tuning: Tuning,
  footing: Footing,
  velocity_x: Int = 0,
  velocity_y: Int = 0,
  events: Events = Events {},
  can_cut_jump: Bool = false,
  // The `y` of the launch that still counts, and the first tick after it.
  launch: (Int, Int)? = none,
  was_held: Bool = false,
  // The latest ticks since the last jump that had a press, and that began on the ground.
  pressed_at: Int? = none,
  grounded_at: Int? = none,
}

fn Hero.report(self) -> Report {
  Report {
    x: @box.left,
    y: @box.top,
    velocity_x: @velocity_x,
    velocity_y: @velocity_y,
    footing: @footing,
    events: @events,
  }
}

// It stays on what it was on. Otherwise the oldest platform wins, and the tiles come last.
fn footing_of(level: Model, box: Rect, previous: Footing) -> Footing {
  var under = List<Footing>()
  for id, deck in level.decks {
    if deck.box.top == box.bottom
        and max(deck.box.left, box.left) < min(deck.box.right, box.right) {
      under.push(:platform(id))
    }
  }

  if Model { ..level, decks: [] }.is_standing(box) { under.push(:tiles) }
  if under.has(previous) { previous } else { under.first() else :air }
}

fn Hero.jumps(edit self, tick: Int, is_held: Bool) -> Bool {
  if is_held and not @was_held { @pressed_at = tick }
  if @footing is not :air or @events.landed { @grounded_at = tick }
  @was_held = is_held
  is_wanted = @pressed_at is some(at) and tick - at <= @tuning.windows.buffer_ticks
  is_allowed = @grounded_at is some(at) and tick - at <= @tuning.windows.grace_ticks
  if is_wanted and is_allowed { (@pressed_at, @grounded_at) = (none, none) }
  is_wanted and is_allowed
}

fn Hero.change_speed(edit self, tick: Int, buttons: Buttons, jumped: Bool) {
  target = if buttons.left == buttons.right { 0 } else if buttons.left { -1 } else { 1 }
  for _ in 0..if @footing is :air {
    @tuning.air_acceleration
  } else {
    @tuning.ground_acceleration
  } {
    @velocity_x += (target * @tuning.run_speed - @velocity_x).sign()
  }

  if jumped {
    @can_cut_jump = true
    @velocity_y = min(@velocity_y, -@tuning.jump_speed)
    return
  }

  for _ in 0..@tuning.gravity {
    if @velocity_y < @tuning.fall_speed { @velocity_y += 1 }
  }

  if @can_cut_jump and not buttons.jump {
    var limit: Int = -@tuning.released_jump_speed
    if @launch is some((y, first)) { limit = min(limit, y + (tick + 1 - first) * @tuning.gravity) }
    @velocity_y = max(@velocity_y, limit)
  }
}

// Whether a platform comes into a hero that was moved from `start` to `end`.
fn reaches(move: Move, start: Rect, end: Rect) -> Bool {
  (from, to) = (move.deck.box, move.end().box)
  if move.deck.kind is :one_way {
    return to.shares_columns(end) and to.top < end.bottom <= from.top
  }

  // On its way across, slopes can't raise or lower the hero by more than it advances.
  slack = (end.left - start.left).abs()
  midway = Rect { ..end, top: start.top - slack, bottom: start.bottom + slack }
  across = Rect { ..from, left: min(from.left, to.left), right: max(from.right, to.right) }
  up_or_down = Rect { ..to, top: min(from.top, to.top), bottom: max(from.bottom, to.bottom) }
  across.overlaps(midway) or up_or_down.overlaps(end)
}

// Returns whether it's crushed.
fn Hero.be_carried(edit self, level: Model, moves: [Move]) -> Bool {
  // The game may have stopped its rise just as its feet cleared a platform.
  before = Model { ..level, decks: moves.map(move => move.deck) }
  footing = if @footing is :air and @velocity_y >= 0 {
    footing_of(before, @box, :air)
  } else {
    @footing
  }

  ride: Move? = if footing is :platform(id) { moves[id] } else { none }
  carried = carry(level.terrain(), moves, @box, ride)
  expect not level.has_floor_between(@box, carried.box)
  if carried.is_crushed {
    expect moves.any(move => reaches(move, @box, carried.box))
  } else {
    expect not moves.any(move => has_crossed(move.deck, @box, move.end().box, carried.box))
  }

  @box = carried.box
  carried.is_crushed
}

fn Hero.act(edit self, level: Model, tick: Int, buttons: Buttons) {
  jumped = @jumps(tick, buttons.jump)
  was_in_air = @footing is :air or jumped
  @change_speed(tick, buttons, jumped)

  Outcome { box, is_stopped_x, is_stopped_y, touched_floor } =
    level.travel(@box, @velocity_x, @velocity_y)
  hit_ceiling = is_stopped_y and @velocity_y < 0
  @box = box
  if is_stopped_x { @velocity_x = 0 }
  if is_stopped_y { @velocity_y = 0 }

  @footing = if @velocity_y < 0 { :air } else { footing_of(level, box, @footing) }
  landed = was_in_air and (@footing is not :air or touched_floor)
  if landed or @footing is not :air { @velocity_y = 0 }
  if @velocity_y >= 0 { @launch = none }
  @events = Events { jumped, landed, hit_ceiling }
}

data Game { world: World, level: Model }

// Most speeds are less than a tile, and some cross the map.
fn random_speed(edit rng: random.Rng, level: Model) -> Int {
  rng.below(if rng.below(6) == 0 { 2 * level.width() } else { level.size + 1 })
}

fn random_tuning(edit rng: random.Rng, level: Model) -> Tuning {
  Tuning {
    run_speed: random_speed(edit rng, level),
    ground_acceleration: random_speed(edit rng, level),
    air_acceleration: random_speed(edit rng, level),
    gravity: random_speed(edit rng, level).ceil_div(3),
    fall_speed: random_speed(edit rng, level),
    jump_speed: random_speed(edit rng, level),
    released_jump_speed: random_speed(edit rng, level),
    windows: JumpWindows { grace_ticks: rng.below(5), buffer_ticks: rng.below(5) },
  }
}

fn random_game(edit rng: random.Rng) -> Game {
  (columns, rows, size) = (4 + rng.below(5), 4 + rng.below(5), 1 + rng.below(9))
  var level = Model { tiles: random_tiles(edit rng, columns * rows, one_in: 3), columns, size }
  var world = World.new(level.tiles, columns, size)
  for _ in 0..rng.below(6) {
    deck = level.random_deck(edit rng)
    stops = [deck.box] + List.filled_by(rng.below(3), _ => level.random_box(edit rng))
    path = stops.map(stop => Waypoint { x: stop.left, y: stop.top, ticks: 1 + rng.below(20) })
    _ = world.add_platform(deck.kind, deck.box.width(), deck.box.height(), path)
    level.decks.push(deck)
  }

  Game { world, level }
}

// Plays a tick, and returns how the platforms were seen to move.
fn Game.tick(edit self) -> List<Move> {
  @world.tick()
  var moves = List<Move>()
  for id, edit deck in @level.decks {
    end = @world.platform(id)
    moves.push(Move { deck, dx: end.left - deck.box.left, dy: end.top - deck.box.top })
    deck = Deck { ..deck, box: end }
  }

  moves
}

fn Game.play(edit self, edit rng: random.Rng, id: Int, edit hero: Hero) {
  for tick in 0..25 {
    if rng.below(8) == 0 {
      x = random_speed(edit rng, @level) * (rng.below(3) - 1)
      y = [
        hero.velocity_y,
        random_speed(edit rng, @level),
        -random_speed(edit rng, @level),
      ][rng.below(3)]
      @world.set_velocity(id, x, y)
      hero.can_cut_jump = false
      hero.launch = (y, tick)
      (hero.velocity_x, hero.velocity_y) = (x, y)
    }

    if rng.below(8) == 0 {
      hero.velocity_x = random_speed(edit rng, @level) * (rng.below(3) - 1)
      @world.set_velocity_x(id, hero.velocity_x)
    }

    buttons = Buttons { left: rng.below(3) == 0, right: rng.below(3) == 0, jump: rng.below(3) == 0 }
    @world.set_buttons(id, buttons)
    moves = @tick()
    is_crushed = hero.be_carried(@level, moves)
    expect is_crushed or @level.is_free(hero.box)

    report = @world.character(id)
    box = Rect.at(report.x, report.y, hero.box.width(), hero.box.height())
    expect Model { ..@level, decks: [] }.is_free(box) and report.events.crushed == is_crushed
    expect not @level.has_floor_between(hero.box, box)
    expect not @level.decks.any(deck => has_crossed(deck, hero.box, deck.box, box))

    hero.act(@level, tick, buttons)
    hero.events.crushed = is_crushed
    expect report == hero.report()
  }
}

test "every report of a small game matches a model that moves by single subpixels" (seed: u32) {
  var rng = random.new(seed)
  var game = random_game(edit rng)
  for _ in 0..12 {
    (box, tuning) = (game.level.random_box(edit rng), random_tuning(edit rng, game.level))
    id = game.world.add_character(
      box.left,
      box.top,
      box.width(),
      box.height(),
      tuning,
    ) catch :no_room {
      expect not game.level.is_free(box)
      continue
    }

    var hero = Hero { box, tuning, footing: footing_of(game.level, box, :air) }
    expect game.level.is_free(box) and game.world.character(id) == hero.report()
    game.play(edit rng, id, edit hero)
  }
}
