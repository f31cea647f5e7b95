// One character's state, and what a tick does to it.

import ./carry { Carried, fastest, is_unobstructed, platforms_hold }
import ./jump { JumpTimer, JumpWindows }
import ./pace { Passage, Plan }
import ./platform { Move }
import ./problem { Problem }
import ./rect { Area, Coordinate, Length, Rect, max_number }
import ./scene { Deck, Scene }
import ./slipping { deck_holds, scene_holds, tiles_hold }
import ./terrain { Terrain, clear_has_no_solid, part_is_clear }
import ./travel { travel }
import ./walls { side_holds, tile_walls_hold, walls_hold }

// Subpixels per tick. As an acceleration, it's the change in speed in one tick.
pub type Speed = Int where 0 <= it <= max_number

// How a character handles.
pub data Tuning {
  run_speed: Speed,
  // These two are for speeding up, turning and stopping alike.
  ground_acceleration: Speed,
  air_acceleration: Speed,
  gravity: Speed,
  // Gravity doesn't speed up a fall beyond this.
  fall_speed: Speed,
  jump_speed: Speed,
  // Letting go of the button slows a jump to this, or to what's left of a launch if that's faster.
  // Make it `jump_speed` for jumps of one height.
  released_jump_speed: Speed,
  windows: JumpWindows,
}

// Which buttons are down. A press is a tick in which `jump` is down after one in which it wasn't.
pub data Buttons { left: Bool = false, right: Bool = false, jump: Bool = false }

// What a character is standing on. A platform is named by its id.
pub type Footing = air | tiles | platform(Size)

// The same, with a platform named by its position among those in the level, oldest first.
pub type Support = air | tiles | platform(Size)

// What happened to a character in the latest tick.
pub data Events {
  jumped: Bool = false,
  // It was in the air, if only within this tick, and came down on a floor.
  landed: Bool = false,
  // It was rising, and its head was stopped.
  hit_ceiling: Bool = false,
  // A platform pushed it where it couldn't go, or the tick began with a solid one inside it.
  crushed: Bool = false,
}

pub data Character {
  box: Rect,
  tuning: Tuning,
  footing: Support,
  velocity_x: Coordinate = 0,
  velocity_y: Coordinate = 0,
  buttons: Buttons = Buttons {},
  timer: JumpTimer = JumpTimer {},
  // How fast it would be rising from the game's latest launch alone, or 0 once that's over.
  launch_speed: Speed = 0,
  events: Events = Events {},
  // The game has taken its floor away since the latest tick, and left it in the air.
  has_lost_floor: Bool = false,
}

pub fn Character.new(scene: Scene, box: Rect, tuning: Tuning) -> Character fails Problem {
  claim succeeds == scene.is_open(box.area())
  claim if succeeds {
    result.box == box and result.has_true_footing(scene.terrain, scene.decks)
  }

  if not scene.fits(box) { fail :no_room }
  Character { box, tuning, footing: find_footing(scene, box, :air) }
}

// Whether it has no button down, no remembered press, and no speed sideways or upward.
pub spec fn Character.is_idle(self) -> Bool {
  @buttons == Buttons {} and @timer.buffer_left == 0 and @velocity_x == 0 and @velocity_y >= 0
}

// Whether what it's said to stand on is really under its feet. It's said to be in the air just if
// nothing is, or if it's on its way up.
pub spec fn Character.has_true_footing(self, terrain: Terrain, decks: [Deck]) -> Bool {
  is_true_footing(@footing, @box, terrain, decks, @velocity_y < 0)
}

spec fn is_true_footing(
  footing: Support,
  box: Rect,
  terrain: Terrain,
  decks: [Deck],
  is_rising: Bool,
) -> Bool {
  match footing {
    :platform(at) => not is_rising and at < decks.size and decks[at].supports(box)
    :tiles => not is_rising and terrain.supports(box)
    :air => is_rising or not (terrain.supports(box) or any deck in decks { deck.supports(box) })
  }
}

// Whether it's standing on this platform. Its footing needn't say so yet, since the game may have
// just added the platform, or stopped a rise. Then the oldest one under its feet counts.
spec fn Character.stands_on(self, at: Int, moves: [Move]) -> Bool {
  if @footing is not :air { return @footing is :platform(own) and own == at }
  moves[at].deck.supports(@box) and every older in 0..at { not moves[older].deck.supports(@box) }
}

// Whether a tick that turned `before` into this kept the rule for riders: if it was idle and
// unobstructed, it moved just as far as its platform, and is still on it.
pub spec fn Character.rode_along(self, before: Character, terrain: Terrain, moves: [Move]) -> Bool {
  every at, ride in moves {
    if before.stands_on(at, moves)
        and before.is_idle()
        and is_unobstructed(terrain, moves, before.box, ride) {
      @box.is_shift_of(before.box, ride.dx, ride.dy)
        and (if before.footing is :air {
          @footing is :platform(_)
        } else {
          @footing == before.footing and not @events.landed
        })
        and @is_idle()
        and not @events.crushed
    }
  }
}

// Whether a tick that turned `before` into this gave the timer the true facts, and obeyed it. A
// jump leaves the character rising at full speed, unless a ceiling stops it.
pub spec fn Character.obeyed_timer(self, before: Character) -> Bool {
  var timer = before.timer
  fires = timer.tick(before.tuning.windows, before.is_grounded(), before.buttons.jump)
  @timer == timer
    and not @has_lost_floor
    and @tuning == before.tuning
    and @buttons == before.buttons
    and @events.jumped == fires
    and (not fires or @velocity_y <= -@tuning.jump_speed or @events.hit_ceiling)
}

// Whether a tick that turned `before` into this kept up a launch that had more than a tick left to
// run, unless a ceiling stopped it. Only a jump adds to that speed, and letting go cuts it short.
pub spec fn Character.kept_launch(self, before: Character) -> Bool {
  gravity = before.tuning.gravity
  if gravity < before.launch_speed <= -before.velocity_y and not @events.hit_ceiling {
    @launch_speed == before.launch_speed - gravity
      and @velocity_y <= -@launch_speed
      and (@events.jumped or @velocity_y >= before.velocity_y + gravity)
      and (@events.jumped
        or @buttons.jump
        or -@velocity_y <= max(@launch_speed, @tuning.released_jump_speed))
  }
}

// Whether it's said to land whenever it has come to stand, after being in the air or after its own
// move from `midway` took it further down than a slope could. One that stood still on a floor never
// lands.
pub spec fn Character.reports_landing(self, before: Character, midway: Rect) -> Bool {
  was_off = before.footing is :air or @events.jumped
  runs = before.buttons.left != before.buttons.right
  slopes = max(before.velocity_x.abs(), if runs { before.tuning.run_speed } else { 0 })
  drop = @box.top - midway.top
  if @events.landed {
    @velocity_y == 0 and (was_off or drop > -slopes)
  } else {
    @footing is :air or not (was_off or drop > slopes + 1)
  }
}

// How the first leg of its next tick goes.
pub spec fn Character.first_leg(self, scene: Scene, moves: [Move]) -> Carried {
  var next = self
  _ = next.change_speed()
  (dx, dy) = (next.velocity_x, next.velocity_y)
  Plan { scene, moves, start: @box, ride: @ride(moves), dx, dy }.play().carried
}

// Whether it's said to be crushed if the tick began with a solid platform inside it. No side of
// such a platform holds it, so this is all that keeps one from passing through unnoticed.
pub spec fn Character.reports_overlap(self, before: Character, moves: [Move]) -> Bool {
  @events.crushed or every move in moves { not move.deck.blocks(before.box.area()) }
}

// Whether a whole tick left it on the same side of each platform that it was over or under, and is
// in line with again, unless it's said to be crushed.
pub spec fn Character.kept_sides(self, before: Character, moves: [Move]) -> Bool {
  @events.crushed or every move in moves { deck_holds(move.deck, move.end().box, before.box, @box) }
}

// Whether a tick that turned `before` into this took it through no floor, ceiling or wall, unless
// that was a platform and it's said to be crushed. A tick has two legs, in which it's carried and
// then moves itself. They're judged apart, since it may be pushed off tiles and run back under.
pub spec fn Character.passed_nothing(self, before: Character, scene: Scene, moves: [Move]) -> Bool {
  opaque
  carried = before.first_leg(scene, moves)
  (terrain, midway) = (scene.terrain, carried.box)
  @box.has_size_of(before.box)
    and @events.crushed == carried.is_crushed
    and tiles_hold(terrain, before.box, midway)
    and tile_walls_hold(terrain, before.box, midway, fastest(moves))
    and (@events.crushed or platforms_hold(moves, before.box, midway))
    and tiles_hold(terrain, midway, @box)
    and tile_walls_hold(terrain, midway, @box, before.reach())
    and every move in moves {
      deck_holds(move.end(), move.end().box, midway, @box)
        and side_holds(move.end(), move.end().box, midway, @box, before.reach())
    }
}

// Whether the next tick counts, for a jump, as one that begins on the ground.
pub spec fn Character.is_grounded(self) -> Bool {
  @footing is not :air or @events.landed or @has_lost_floor
}

// Whether a change to the level that turned `before` into this altered nothing but what it stands
// on. That neither costs it a jump nor gives it one.
pub spec fn Character.is_undisturbed(self, before: Character) -> Bool {
  self == Character { ..before, footing: @footing, has_lost_floor: @has_lost_floor }
    and @is_grounded() == before.is_grounded()
}

// Whether a change of tiles left its footing alone, unless it took all the tiles that it stood on.
pub spec fn Character.met_new_tiles(
  self,
  before: Character,
  terrain: Terrain,
  decks: [Deck],
) -> Bool {
  @is_undisturbed(before)
    and if before.footing is :tiles and not terrain.supports(before.box) {
      is_first_footing(@footing, @box, terrain, decks)
    } else {
      self == before
    }
}

// The same for the removal of the platform at a position, which moves the newer ones up by one.
pub spec fn Character.met_removal(
  self,
  before: Character,
  removed: Int,
  terrain: Terrain,
  decks: [Deck],
) -> Bool {
  @is_undisturbed(before) and match before.footing {
    :platform(at) if at == removed => is_first_footing(@footing, @box, terrain, decks)
    :platform(at) if at > removed => @footing is :platform(now) and now == at - 1
    else => self == before
  }
}

// Whether a footing names the oldest platform that's right under the box, or else the tiles if
// they are, or else the air.
spec fn is_first_footing(footing: Support, box: Rect, terrain: Terrain, decks: [Deck]) -> Bool {
  if footing is :platform(at) {
    return at < decks.size
      and decks[at].supports(box)
      and every older in 0..at { not decks[older].supports(box) }
  }

  (footing is :tiles) == terrain.supports(box) and every deck in decks { not deck.supports(box) }
}

// The most that its own move can take it up or down in the next tick, slopes included.
spec fn Character.reach(self) -> Int {
  falling = min(@velocity_y + @tuning.gravity, @tuning.fall_speed)
  max(@velocity_x.abs(), @tuning.run_speed)
    + max(@velocity_y.abs(), max(@tuning.jump_speed, falling))
}

// The move of the platform that it's standing on, or that it has come to rest on since the last
// tick.
fn Character.ride(self, moves: [Move]) -> Move? {
  claim if result is some(move) {
    @footing is :platform(_) or (@footing is :air and move.deck.supports(@box))
  }

  match @footing {
    :platform(at) => moves[at]
    :air if @velocity_y >= 0 => moves.first_where(move => move.deck.supports(@box))
    else => none
  }
}

// The platforms have just made `moves`, and `scene` has them where they ended.
pub fn Character.tick(edit self, scene: Scene, moves: [Move]) {
  proved require scene.terrain.is_clear(@box.area())
  proved require scene.decks.size == moves.size
  proved require every at, move in moves { scene.decks[at] == move.end() }
  proved require if @footing is :platform(at) { at < moves.size and moves[at].deck.supports(@box) }

  claim @box.has_size_of(old @box)
  claim scene.terrain.is_clear(@box.area()) and @has_true_footing(scene.terrain, scene.decks)
  claim @rode_along(old self, scene.terrain, moves)
  claim @obeyed_timer(old self) and @kept_launch(old self)
  claim @reports_landing(old self, (old self).first_leg(scene, moves).box)
  claim @passed_nothing(old self, scene, moves)
  claim @reports_overlap(old self, moves)
  claim @kept_sides(old self, moves)

  ride = @ride(moves)
  jumped = @change_speed()
  plan = Plan { scene, moves, start: @box, ride, dx: @velocity_x, dy: @velocity_y }
  @arrive(scene, moves, plan.play(), jumped)
}

// Runs, jumps and falls. Returns whether it jumped.
fn Character.change_speed(edit self) -> Bool {
  // One that touched down and slid off again within a tick still gets its grace period, and so does
  // one that the player last saw standing.
  is_grounded = @footing is not :air or @events.landed or @has_lost_floor
  @has_lost_floor = false
  jumped = @timer.tick(@tuning.windows, is_grounded, @buttons.jump)
  @steer()

  // Gravity would have slowed the launch even in the tick of a jump.
  @launch_speed = max(@launch_speed - @tuning.gravity, 0)
  if jumped { @take_off() } else { @apply_gravity() }
  jumped
}

// Goes to where a passage ended, and works out its speed, footing and events there.
fn Character.arrive(edit self, scene: Scene, moves: [Move], passage: Passage, jumped: Bool) {
  proved require scene.terrain.is_clear(passage.carried.box.area())
  proved require scene.terrain.is_clear(passage.trip.box.area())

  Passage { carried, trip, .. } = passage
  @box = trip.box
  if trip.hit_wall { @velocity_x = 0 }
  if trip.hit_ceiling { (@velocity_y, @launch_speed) = (0, 0) }

  was_airborne = @footing is :air or jumped
  previous = across_seam(scene, moves, @box, @footing)
  @footing = if @velocity_y < 0 { :air } else { find_footing(scene, @box, previous) }
  is_stopped = trip.hit_floor or @footing is not :air
  landed = if was_airborne {
    is_stopped or trip.slid_on_floor
  } else {
    is_fall(scene, carried.box, if is_stopped { trip.fall } else { trip.fall_before_slide })
  }

  if is_stopped or landed { @velocity_y = 0 }
  @events = Events { jumped, landed, hit_ceiling: trip.hit_ceiling, crushed: carried.is_crushed }
}

// Whether it's a fall for a box that was standing to drop this far. It isn't if the platforms only
// left the box at `start`, over a step of one subpixel.
fn is_fall(scene: Scene, start: Rect, drop: Int) -> Bool {
  proved require scene.terrain.is_clear(start.area())

  drop > 1 or (drop == 1 and scene.room_to_fall(start, 2) != 1)
}

fn Character.steer(edit self) {
  target = (Int(@buttons.right) - Int(@buttons.left)) * @tuning.run_speed
  limit = if @footing is :air { @tuning.air_acceleration } else { @tuning.ground_acceleration }
  @velocity_x += (target - @velocity_x).clamp(-limit, limit)
}

// A jump never slows down a character that the game has launched faster.
fn Character.take_off(edit self) { @velocity_y = min(@velocity_y, -@tuning.jump_speed) }

fn Character.apply_gravity(edit self) {
  if @velocity_y < @tuning.fall_speed {
    @velocity_y = min(@velocity_y + @tuning.gravity, @tuning.fall_speed)
  }

  // Letting go only takes away speed that a jump has added.
  if not @buttons.jump {
    @velocity_y = max(@velocity_y, -max(@tuning.released_jump_speed, @launch_speed))
  }
}

pub fn Character.launch(edit self, velocity_x: Coordinate, velocity_y: Coordinate) {
  (@velocity_x, @velocity_y) = (velocity_x, velocity_y)
  @launch_speed = max(-velocity_y, 0)
}

// Whether a box of this height on the same feet is clear of the tiles, and of each solid platform
// that the character isn't already inside.
pub spec fn Character.has_room_for(self, height: Int, terrain: Terrain, decks: [Deck]) -> Bool {
  wanted = Area { ..@box.area(), top: @box.bottom - height }
  terrain.is_clear(wanted)
    and every deck in decks { deck.blocks(@box.area()) or not deck.blocks(wanted) }
}

// Whether this is `before` with nothing changed but the top of its box, which gives it this height.
pub spec fn Character.is_resized(self, before: Character, height: Int) -> Bool {
  self == Character { ..before, box: @box }
    and @box.area() == Area { ..before.box.area(), top: before.box.bottom - height }
}

// A growing head is stopped by just what would stop a jump, so not by a platform that it's inside.
pub fn Character.set_height(edit self, scene: Scene, height: Length) fails Problem {
  proved require scene.terrain.is_clear(@box.area())
  claim if (old self).has_room_for(height, scene.terrain, scene.decks) {
    succeeds and @is_resized(old self, height)
  } else {
    fails :no_room and self == old self and height > @box.bottom - @box.top
  }

  claim scene_holds(scene, old @box, @box) by { clear_has_no_solid(scene.terrain, @box.area()) }

  growth = height - @box.height()
  spec wanted = Area { ..@box.area(), top: @box.bottom - height }
  if growth > 0 {
    room = scene.room(@box, :up, growth)
    proof part_is_clear(scene.terrain, wanted, @box.path(:up, room + 1))
    if room < growth { fail :no_room }
  }

  // A shorter box is part of the old one, so shrinking needs no look at the tiles.
  proof part_is_clear(scene.terrain, @box.area(), wanted)
  @box.top = @box.bottom - height
}

// The game has taken away what it stood on, so it's on whatever else is under its feet.
pub fn Character.lose_floor(edit self, scene: Scene) {
  proved require scene.terrain.is_clear(@box.area()) and @footing is not :air
  claim @is_undisturbed(old self) and is_first_footing(@footing, @box, scene.terrain, scene.decks)

  @footing = find_footing(scene, @box, :air)
  if @footing is :air { @has_lost_floor = true }
}

// Starts again at rest in another place. A button that's still down doesn't count as a new press.
pub fn Character.place(edit self, scene: Scene, x: Coordinate, y: Coordinate) fails Problem {
  claim @box.has_size_of(old @box)
  claim if succeeds {
    @box.left == x
      and @box.top == y
      and scene.is_open(@box.area())
      and @has_true_footing(scene.terrain, scene.decks)
  } else {
    self == old self
  }

  fresh = Character.new(scene, @box.shifted(x - @box.left, y - @box.top), @tuning)
  self = Character { ..fresh, buttons: @buttons, timer: JumpTimer { was_held: @timer.was_held } }
}

// Pieces that are level and move together are one platform. So if the box has left the one that it
// was on, this returns the oldest such piece under its feet, and otherwise `footing` as it is.
fn across_seam(scene: Scene, moves: [Move], box: Rect, footing: Support) -> Support {
  :platform(own) = footing else return footing
  if scene.decks[own].supports(box) { return footing }

  ride = moves[own]
  next = moves.find_where(move => {
    move.travels_with(ride) and move.deck.box.top == ride.deck.box.top and move.end().supports(box)
  })

  if next is some(at) { :platform(at) } else { footing }
}

// A character keeps its footing for as long as that holds it up, so a platform that passes by can't
// take it off a ledge or another platform.
fn find_footing(scene: Scene, box: Rect, previous: Support) -> Support {
  proved require scene.terrain.is_clear(box.area())
  claim is_true_footing(result, box, scene.terrain, scene.decks, false)
  claim if previous is :air { is_first_footing(result, box, scene.terrain, scene.decks) }

  if previous is :platform(at) and scene.decks[at].supports(box) { return previous }
  is_on_tiles = scene.terrain.is_under(box)
  if previous is :tiles and is_on_tiles { return previous }

  if scene.decks.find_where(deck => deck.supports(box)) is some(at) { return :platform(at) }
  if is_on_tiles { :tiles } else { :air }
}
