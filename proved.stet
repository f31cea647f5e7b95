// Laws that span several ticks. Each function plays out a story with the real code, and its claim
// is proved for all of its arguments. None of this is built into the library.

import ./src/jump { JumpTimer, JumpWindows, Ticks }

// A character with any past leaves a ledge without jumping, falls for `delay` ticks, and presses
// jump. That fires just if it's within the grace period, and nothing that the player does with the
// button for the rest of the fall fires another.
pub fn late_press_fires_once(
  start: JumpTimer,
  windows: JumpWindows,
  delay: Ticks,
  later: [Bool],
) -> Bool {
  claim result

  var timer = start
  jumped_off = timer.tick(windows, is_grounded: true, is_held: false)
  if jumped_off { return true }

  for waited in 0..delay {
    invariant timer == JumpTimer { grace_left: max(windows.grace_ticks - waited, 0) }

    if timer.tick(windows, is_grounded: false, is_held: false) { return false }
  }

  fired = timer.tick(windows, is_grounded: false, is_held: true)
  for is_held in later {
    // The grace period has either run out, or been used up by the jump.
    invariant timer.grace_left == 0

    if timer.tick(windows, is_grounded: false, is_held: is_held) { return false }
  }

  fired == (delay < windows.grace_ticks)
}

// A character in midair presses jump, falls for `delay` more ticks, and is then on the ground. That
// fires just if the press is still remembered, whether or not the button was kept down.
pub fn early_press_fires_on_landing(
  start: JumpTimer,
  windows: JumpWindows,
  delay: Ticks,
  is_held: Bool,
) -> Bool {
  require start.grace_left == 0 and not start.was_held
  claim result

  var timer = start
  if timer.tick(windows, is_grounded: false, is_held: true) { return false }
  for waited in 0..delay {
    invariant timer.grace_left == 0 and (timer.was_held or not is_held)
    invariant timer.buffer_left == max(windows.buffer_ticks - waited, 0)

    if timer.tick(windows, is_grounded: false, is_held: is_held) { return false }
  }

  timer.tick(windows, is_grounded: true, is_held: is_held) == (delay < windows.buffer_ticks)
}

pub data Frame { is_grounded: Bool, is_held: Bool }

// In any game, every jump has a press of its own, made since the jump before it.
pub fn no_press_fires_twice(windows: JumpWindows, frames: [Frame]) -> Bool {
  claim result

  var timer = JumpTimer {}, was_held = false, has_unused_press = false
  for frame in frames {
    invariant timer.was_held == was_held and (has_unused_press or timer.buffer_left == 0)

    if frame.is_held and not was_held { has_unused_press = true }
    was_held = frame.is_held
    if timer.tick(windows, frame.is_grounded, frame.is_held) {
      if not has_unused_press { return false }
      has_unused_press = false
    }
  }

  true
}
