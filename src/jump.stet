// Decides when a jump fires, and forgives presses that come slightly early or late.

import ./rect { max_number }

pub type Ticks = Int where 0 <= it <= max_number

pub data JumpWindows {
  // A press still fires in this many ticks after the one in which the character left the ground.
  grace_ticks: Ticks,
  // A press that can't fire at once is remembered for this many more ticks.
  buffer_ticks: Ticks,
}

pub data JumpTimer { was_held: Bool = false, grace_left: Ticks = 0, buffer_left: Ticks = 0 }

// Call this at the start of each tick. It returns whether a jump fires in that tick.
pub fn JumpTimer.tick(edit self, windows: JumpWindows, is_grounded: Bool, is_held: Bool) -> Bool {
  is_pressed = is_held and not @was_held
  @was_held = is_held
  if (is_pressed or @buffer_left > 0) and (is_grounded or @grace_left > 0) {
    // A jump uses up both the press and the ground, so neither can give a second one.
    (@grace_left, @buffer_left) = (0, 0)
    return true
  }

  @grace_left = if is_grounded { windows.grace_ticks } else { max(@grace_left - 1, 0) }
  @buffer_left = if is_pressed { windows.buffer_ticks } else { max(@buffer_left - 1, 0) }
  false
}
