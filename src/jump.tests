// Each letter is a tick. `_` is ground under the feet, `J` is the button held, and `^` is a jump.
fn jumps(ground: Str, button: Str, grace_ticks: Ticks = 2, buffer_ticks: Ticks = 2) -> Text {
  var timer = JumpTimer {}, fired = ""
  for at in 0..ground.size {
    fires =
      timer.tick(JumpWindows { grace_ticks, buffer_ticks }, ground[at] == '_', button[at] == 'J')
    fired.add(if fires { "^" } else { "." })
  }

  fired
}

test "a late press fires until the grace period ends" {
  expect jumps("_....", "..J..") == "..^.."
  expect jumps("_....", "...J.") == "....."
  expect jumps("_....", ".J...", grace_ticks: 0) == "....."
}

test "an early press fires on landing, until it's forgotten" {
  expect jumps("...__", ".J...") == "...^."
  expect jumps("...__", "J....") == "....."
  expect jumps("...__", "..J..", buffer_ticks: 0) == "....."
}

test "a jump leaves no grace period, and holding the button doesn't repeat it" {
  expect jumps("_....", "J.J..") == "^...."
  expect jumps("_._._", "JJJJJ") == "^...."
}
