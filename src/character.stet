// One character's state, and what a tick does to it. The terms that its claims use are in
// proofs/character.stet.

part proofs/character

import ./jump { JumpTimer, JumpWindows }
import ./pace { PlayedTick, PlannedTick }
import ./pieces { is_same_face }
import ./platform { Move }
import ./problem { Problem }
import ./rect { Area, Coordinate, Length, Rect, max_number }
import ./scene { Scene }
import ./slipping { scene_holds }
import ./terrain { clear_has_no_solid, part_is_clear }

// Subpixels per tick. As an acceleration, it's the change in speed in one tick.
pub type Speed = Int where 0 <= it <= max_number

// How a character handles.
pub data Tuning {
  run_speed: Speed,
  // These two are for speeding up, turning and stopping alike.
  ground_acceleration: Speed,
  air_acceleration: Speed,
  gravity: Speed,
  // Gravity doesn't speed up a fall beyond this.
  fall_speed: Speed,
  jump_speed: Speed,
  // Letting go of the button slows a jump to this, or to what's left of a launch if that's faster.
  // Make it `jump_speed` for jumps of one height.
  released_jump_speed: Speed,
  windows: JumpWindows,
}

// Which buttons are down. A press is a tick in which `jump` is down after one in which it wasn't.
pub data Buttons { left: Bool = false, right: Bool = false, jump: Bool = false }

// What a character is standing on. A platform is named by its id.
pub type Footing = air | tiles | platform(Size)

// The same, with a platform named by its position among those in the level, oldest first.
pub type Support = air | tiles | platform(Size)

// What happened to a character in the latest tick.
pub data Events {
  jumped: Bool = false,
  // It was in the air, if only within this tick, and came down on a floor.
  landed: Bool = false,
  // It was rising, and its head was stopped.
  hit_ceiling: Bool = false,
  // A platform pushed it where it couldn't go, or the tick began with a solid one inside it.
  crushed: Bool = false,
}

pub data Character {
  box: Rect,
  tuning: Tuning,
  footing: Support,
  velocity_x: Coordinate = 0,
  velocity_y: Coordinate = 0,
  buttons: Buttons = Buttons {},
  timer: JumpTimer = JumpTimer {},
  // How fast it would be rising from the game's latest launch alone, or 0 once that's over.
  launch_speed: Speed = 0,
  events: Events = Events {},
  // The game has taken its floor away since the latest tick, and left it in the air.
  has_lost_floor: Bool = false,
}

pub fn Character.new(scene: Scene, box: Rect, tuning: Tuning) -> Character fails Problem {
  claim succeeds == scene.is_open(box.area())
  claim if succeeds {
    result.box == box and result.has_true_footing(scene.terrain, scene.decks)
  }

  if not scene.fits(box) { fail :no_room }
  Character { box, tuning, footing: find_footing(scene, box, :air) }
}

// The platforms have just made `moves`, and `scene` has them where they ended.
pub fn Character.tick(edit self, scene: Scene, moves: [Move]) {
  proved require scene.terrain.is_clear(@box.area())
  proved require scene.decks.size == moves.size
  proved require every at, move in moves { scene.decks[at] == move.end() }
  proved require if @footing is :platform(at) { at < moves.size and moves[at].deck.supports(@box) }

  claim @box.has_size_of(old @box)
  claim scene.terrain.is_clear(@box.area()) and @has_true_footing(scene.terrain, scene.decks)
  claim @rode_along(old self, scene.terrain, moves)
  claim @obeyed_timer(old self) and @kept_launch(old self)
  claim @reports_landing(old self, (old self).carried_leg(scene, moves).box)
  claim @passed_nothing(old self, scene, moves)
  claim @reports_overlap(old self, moves)
  claim @kept_sides(old self, moves)

  ride = @ride(moves)
  jumped = @change_speed()
  planned = PlannedTick { scene, moves, start: @box, ride, dx: @velocity_x, dy: @velocity_y }
  @arrive(scene, moves, planned.play(), jumped)
}

// The move of the platform that it's standing on, or that it has come to rest on since the last
// tick.
fn Character.ride(self, moves: [Move]) -> Move? {
  claim if result is some(move) {
    @footing is :platform(_) or (@footing is :air and move.deck.supports(@box))
  }

  match @footing {
    :platform(at) => moves[at]
    :air if @velocity_y >= 0 => moves.first_where(move => move.deck.supports(@box))
    else => none
  }
}

// Runs, jumps and falls. Returns whether it jumped.
fn Character.change_speed(edit self) -> Bool {
  // One that touched down and slid off again within a tick still gets its grace period, and so does
  // one that the player last saw standing.
  is_grounded = @footing is not :air or @events.landed or @has_lost_floor
  @has_lost_floor = false
  jumped = @timer.tick(@tuning.windows, is_grounded, @buttons.jump)
  @steer()

  // Gravity would have slowed the launch even in the tick of a jump.
  @launch_speed = max(@launch_speed - @tuning.gravity, 0)
  if jumped { @take_off() } else { @apply_gravity() }
  jumped
}

fn Character.steer(edit self) {
  target = (Int(@buttons.right) - Int(@buttons.left)) * @tuning.run_speed
  limit = if @footing is :air { @tuning.air_acceleration } else { @tuning.ground_acceleration }
  @velocity_x += (target - @velocity_x).clamp(-limit, limit)
}

// A jump never slows down a character that the game has launched faster.
fn Character.take_off(edit self) { @velocity_y = min(@velocity_y, -@tuning.jump_speed) }

fn Character.apply_gravity(edit self) {
  if @velocity_y < @tuning.fall_speed {
    @velocity_y = min(@velocity_y + @tuning.gravity, @tuning.fall_speed)
  }

  // Letting go only takes away speed that a jump has added.
  if not @buttons.jump {
    @velocity_y = max(@velocity_y, -max(@tuning.released_jump_speed, @launch_speed))
  }
}

// Goes to where the tick ended, and works out its speed, footing and events there.
fn Character.arrive(edit self, scene: Scene, moves: [Move], played: PlayedTick, jumped: Bool) {
  proved require scene.terrain.is_clear(played.carried_leg.box.area())
  proved require scene.terrain.is_clear(played.own_leg.box.area())

  PlayedTick { carried_leg, own_leg, .. } = played
  @box = own_leg.box
  if own_leg.hit_wall { @velocity_x = 0 }
  if own_leg.hit_ceiling { (@velocity_y, @launch_speed) = (0, 0) }

  was_airborne = @footing is :air or jumped
  previous = across_seam(scene, moves, @box, @footing)
  @footing = if @velocity_y < 0 { :air } else { find_footing(scene, @box, previous) }
  is_standing = @footing is not :air
  landed = has_landed(scene, played, was_airborne, is_standing)
  if is_standing or landed or own_leg.hit_floor { @velocity_y = 0 }
  @events = Events {
    jumped,
    landed,
    hit_ceiling: own_leg.hit_ceiling,
    crushed: carried_leg.is_crushed,
  }
}

// Whether a box came down on a floor in a tick, from the air or from a floor that it fell off.
fn has_landed(scene: Scene, played: PlayedTick, was_airborne: Bool, is_standing: Bool) -> Bool {
  proved require scene.terrain.is_clear(played.carried_leg.box.area())

  // It may end on a floor that didn't have to stop it, or touch one and slide off again.
  leg = played.own_leg
  fall_to_floor: Int? = if is_standing { leg.fall } else { leg.fall_to_floor }
  fall = fall_to_floor else return false
  if was_airborne or fall > 1 { return true }

  // One subpixel is no fall if the platforms left the box just over a step of that height.
  fall == 1 and scene.room_to_fall(played.carried_leg.box, 2) != 1
}

// If the box has left the piece of a platform that it was on, this returns the oldest other piece
// under its feet, and otherwise `footing` as it is.
fn across_seam(scene: Scene, moves: [Move], box: Rect, footing: Support) -> Support {
  :platform(own) = footing else return footing
  if scene.decks[own].supports(box) { return footing }

  next =
    moves.find_where(move => is_same_face(move, moves[own], :down) and move.end().supports(box))
  if next is some(at) { :platform(at) } else { footing }
}

// A character keeps its footing for as long as that holds it up, so a platform that passes by can't
// take it off a ledge or another platform.
fn find_footing(scene: Scene, box: Rect, previous: Support) -> Support {
  proved require scene.terrain.is_clear(box.area())
  claim is_true_footing(result, box, scene.terrain, scene.decks, false)
  claim if previous is :air { is_first_footing(result, box, scene.terrain, scene.decks) }

  if previous is :platform(at) and scene.decks[at].supports(box) { return previous }
  is_on_tiles = scene.terrain.is_under(box)
  if previous is :tiles and is_on_tiles { return previous }

  if scene.decks.find_where(deck => deck.supports(box)) is some(at) { return :platform(at) }
  if is_on_tiles { :tiles } else { :air }
}

pub fn Character.launch(edit self, velocity_x: Coordinate, velocity_y: Coordinate) {
  (@velocity_x, @velocity_y) = (velocity_x, velocity_y)
  @launch_speed = max(-velocity_y, 0)
}

// A growing head is stopped by just what would stop a jump, so not by a platform that it's inside.
pub fn Character.set_height(edit self, scene: Scene, height: Length) fails Problem {
  proved require scene.terrain.is_clear(@box.area())
  claim if (old self).has_room_for(height, scene.terrain, scene.decks) {
    succeeds and @is_resized(old self, height)
  } else {
    fails :no_room and self == old self and height > @box.bottom - @box.top
  }

  claim scene_holds(scene, old @box, @box) by { clear_has_no_solid(scene.terrain, @box.area()) }

  growth = height - @box.height()
  spec wanted = Area { ..@box.area(), top: @box.bottom - height }
  if growth > 0 {
    room = scene.room(@box, :up, growth)
    proof part_is_clear(scene.terrain, wanted, @box.path(:up, room + 1))
    if room < growth { fail :no_room }
  }

  // A shorter box is part of the old one, so shrinking needs no look at the tiles.
  proof part_is_clear(scene.terrain, @box.area(), wanted)
  @box.top = @box.bottom - height
}

// The game has taken away what it stood on, so it's on whatever else is under its feet.
pub fn Character.lose_floor(edit self, scene: Scene) {
  proved require scene.terrain.is_clear(@box.area()) and @footing is not :air
  claim @is_undisturbed(old self) and is_first_footing(@footing, @box, scene.terrain, scene.decks)

  @footing = find_footing(scene, @box, :air)
  if @footing is :air { @has_lost_floor = true }
}

// Starts again at rest in another place. A button that's still down doesn't count as a new press.
pub fn Character.place(edit self, scene: Scene, x: Coordinate, y: Coordinate) fails Problem {
  claim @box.has_size_of(old @box)
  claim if succeeds {
    @box.left == x
      and @box.top == y
      and scene.is_open(@box.area())
      and @has_true_footing(scene.terrain, scene.decks)
  } else {
    self == old self
  }

  fresh = Character.new(scene, @box.shifted(x - @box.left, y - @box.top), @tuning)
  self = Character { ..fresh, buttons: @buttons, timer: JumpTimer { was_held: @timer.was_held } }
}
