// Laws that span several ticks. Each function plays out a story with the real code, and its claim
// is proved for all of its arguments. None of this is built into the library.
//
// All but the last make the calls that C makes, in any level, and go by the reports that C gets.

import ./platformer { Report, World }
import ./src/character { Buttons, Character, Tuning }
import ./src/jump { JumpTimer, JumpWindows, Ticks }
import ./src/platform { Waypoint }
import ./src/rect { Coordinate, Length }
import ./src/scene { PlatformKind }
import ./src/tile { Tile }

pub type Change =
  | replace_tiles(Coordinate, Coordinate, Length, List<Tile>)
  | add_platform(PlatformKind, Length, Length, List<Waypoint>)
  | remove_platform(Int)
  | pause_platform(Int)
  | resume_platform(Int)
  | redirect_platform(Int, Length, List<Waypoint>)

// Whether or not a change to the level is refused, it alters nothing about any character but its
// footing, and whoever could have jumped from the ground still can.
fn change_level(edit world: World, change: Change) {
  claim every id: Int {
    if (old world).state_of(id) is some(before) {
      world.state_of(id) is some(after) and after.is_undisturbed(before)
    }
  }

  {
    match change {
      :replace_tiles(column, row, columns, tiles) =>
        world.replace_tiles(column, row, columns, tiles)
      :add_platform(kind, width, height, path) => _ = world.add_platform(kind, width, height, path)
      :remove_platform(id) => world.remove_platform(id)
      :pause_platform(id) => world.pause_platform(id)
      :resume_platform(id) => world.resume_platform(id)
      :redirect_platform(id, ticks, path) => world.redirect_platform(id, ticks, path)
    }
  } catch _ {}
}

pub type Call = launch(Coordinate, Coordinate) | shove(Coordinate) | resize(Length) | change(Change)

// What a game does to a character and its level before a tick.
pub data Input { buttons: Buttons, calls: List<Call> = [] }

fn has_launch(calls: [Call]) -> Bool { calls.any(call => call is :launch(_, _)) }

fn play(edit world: World, id: Int, input: Input) -> Report {
  claim if (old world).state_of(id) is some(before) {
    succeeds
      and world.state_of(id) is some(after)
      and after.obeyed_timer(Character { ..before, buttons: input.buttons })
      and (has_launch(input.calls) or after.kept_launch(before))
      and result.velocity_y == after.velocity_y
      and (result.footing is :air) == (after.footing is :air)
      and result.events == after.events
  }

  for at, call in input.calls {
    invariant if (old world).state_of(id) is some(before) {
      world.state_of(id) is some(now)
        and now.tuning == before.tuning
        and now.timer == before.timer
        and now.is_grounded() == before.is_grounded()
        and (has_launch(input.calls[..at])
          or (now.velocity_y == before.velocity_y and now.launch_speed == before.launch_speed))
    }

    match call {
      :launch(x, y) => world.set_velocity(id, x, y)
      :shove(x) => world.set_velocity_x(id, x)
      :resize(height) => world.set_height(id, height) catch :no_room {}
      :change(change) => change_level(edit world, change)
    }
  }

  world.set_buttons(id, input.buttons)
  world.tick()
  world.character(id)
}

fn is_on_ground(report: Report) -> Bool { report.footing is not :air or report.events.landed }

// A character steps off the ground or loses its floor, falls with the button up, and then presses
// it. That fires just if it's within the grace period, and nothing that the player does fires
// another before it's back on the ground. `grace_ticks` stands for the character's own. This holds
// whatever its past, while the next law only follows a character until it's placed.
pub fn late_press_fires_once_in_play(
  start: World,
  id: Int,
  grace_ticks: Ticks,
  step_off: Input,
  fall: [Input],
  press: Input,
  later: [Input],
) -> Bool {
  proved require start.state_of(id) is some(hero)
    and hero.is_grounded()
    and hero.tuning.windows.grace_ticks == grace_ticks
  require not step_off.buttons.jump and fall.all(input => not input.buttons.jump)
  require press.buttons.jump
  claim succeeds and result

  var world = start
  var report = play(edit world, id, step_off)
  if report.events.jumped { return true }

  for waited, input in fall {
    invariant has_grace(world, id, report, max(grace_ticks - waited, 0))
    invariant world.state_of(id) is some(hero)
      and not hero.timer.was_held
      and hero.timer.buffer_left == 0

    if is_on_ground(report) { return true }
    report = play(edit world, id, input)
    if report.events.jumped { return false }
  }

  if is_on_ground(report) { return true }
  report = play(edit world, id, press)
  if report.events.jumped != (fall.size < grace_ticks) { return false }

  for input in later {
    invariant has_grace(world, id, report, 0)

    if is_on_ground(report) { break }
    report = play(edit world, id, input)
    if report.events.jumped { return false }
  }

  true
}

// Whether this is the character's latest report, and it has `ticks` of grace left.
spec fn has_grace(world: World, id: Int, report: Report, ticks: Int) -> Bool {
  world.state_of(id) is some(hero)
    and (hero.footing is :air) == (report.footing is :air)
    and hero.events == report.events
    and not hero.has_lost_floor
    and hero.timer.grace_left == ticks
}

// In a new character's whole life, a jump fires in just those ticks that are soon enough after both
// a press and a tick on the ground, neither of which an earlier jump has used. The ground is what
// the player last saw, before any changes, so losing a floor never costs a jump or gives two. And
// since a jump uses up its press, no press fires twice.
pub fn jumps_fire_just_when_due(
  start: World,
  x: Coordinate,
  y: Coordinate,
  width: Length,
  height: Length,
  tuning: Tuning,
  inputs: [Input],
) -> Bool {
  claim succeeds and result

  var world = start
  id = world.add_character(x, y, width, height, tuning) catch :no_room { return true }
  var report = world.character(id), was_held = false

  // The last ticks in which the latest press is remembered, and in which a jump is allowed.
  var wanted_until = -1, allowed_until = -1
  for tick, input in inputs {
    invariant has_grace(world, id, report, max(allowed_until + 1 - tick, 0))
    invariant world.state_of(id) is some(hero)
      and hero.tuning == tuning
      and hero.timer.was_held == was_held
      and hero.timer.buffer_left == max(wanted_until + 1 - tick, 0)

    if input.buttons.jump and not was_held { wanted_until = tick + tuning.windows.buffer_ticks }
    if is_on_ground(report) { allowed_until = tick + tuning.windows.grace_ticks }
    was_held = input.buttons.jump

    report = play(edit world, id, input)
    if report.events.jumped != (tick <= wanted_until and tick <= allowed_until) { return false }
    if report.events.jumped { (wanted_until, allowed_until) = (-1, -1) }
  }

  true
}

// A character with any past is launched. Until that's spent, or it meets a ceiling or is launched
// again, no button or shove leaves it rising more slowly than the launch alone would have.
pub fn no_button_spoils_a_launch(
  start: World,
  id: Int,
  tuning: Tuning,
  x: Coordinate,
  y: Coordinate,
  inputs: [Input],
) -> Bool {
  proved require start.state_of(id) is some(hero) and hero.tuning == tuning
  claim succeeds and result

  var world = start
  world.set_velocity(id, x, y)

  var alone: Int = y, has_jumped = false
  for input in inputs {
    invariant world.state_of(id) is some(hero)
      and hero.tuning == tuning
      and hero.launch_speed == max(-alone, 0)
      and hero.velocity_y <= alone
      and (has_jumped or hero.velocity_y == alone)

    alone += tuning.gravity
    if alone >= 0 or has_launch(input.calls) { break }
    report = play(edit world, id, input)
    if report.events.hit_ceiling { break }
    if report.velocity_y > alone { return false }

    // Only a new jump can make it faster, and letting go cuts that jump short.
    if report.events.jumped {
      has_jumped = true
    } else if not has_jumped {
      if report.velocity_y != alone { return false }
    } else if not input.buttons.jump {
      if report.velocity_y < min(alone, -tuning.released_jump_speed) { return false }
    }
  }

  true
}

// A character in midair presses jump, falls for `delay` more ticks, and is then on the ground. That
// fires just if the press is still remembered, whether or not the button was kept down.
//
// This speaks of the bare timer, which `World.tick` claims to obey. What it adds to
// `jumps_fire_just_when_due` is that the timer may have any past, so it also covers a character
// that has been placed.
pub fn early_press_fires_on_landing(
  start: JumpTimer,
  windows: JumpWindows,
  delay: Ticks,
  is_held: Bool,
) -> Bool {
  require start.grace_left == 0 and not start.was_held
  claim result

  var timer = start
  if timer.tick(windows, is_grounded: false, is_held: true) { return false }
  for waited in 0..delay {
    invariant timer.grace_left == 0 and (timer.was_held or not is_held)
    invariant timer.buffer_left == max(windows.buffer_ticks - waited, 0)

    if timer.tick(windows, is_grounded: false, is_held: is_held) { return false }
  }

  timer.tick(windows, is_grounded: true, is_held: is_held) == (delay < windows.buffer_ticks)
}
