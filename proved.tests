import ./src/drawing { tiles_from }

const slow_faller = Tuning {
  run_speed: 1,
  ground_acceleration: 1,
  air_acceleration: 1,
  gravity: 1,
  fall_speed: 2,
  jump_speed: 3,
  released_jump_speed: 3,
  windows: JumpWindows { grace_ticks: 3, buffer_ticks: 3 },
}

// The late press's story returns early if the hero isn't in the air, so this shows that one gets to
// its end, on both sides of the limit.
test "a hero can walk off a ledge and stay in the air past its grace period" {
  var world = World.new(tiles_from(["...", "#..", "...", "...", "...", "..."]), 3, 10)
  hero = world.add_character(9, 6, 4, 4, slow_faller)
  run = Input { buttons: Buttons { right: true } }
  press = Input { buttons: Buttons { right: true, jump: true } }
  (fall, later) = (List.filled(each(0..6), run), [run, press, run, press])
  expect late_press_fires_once_in_play(world, hero, 3, run, fall, press, later)
  for input in [run] + fall + [press] + later {
    expect not is_on_ground(play(edit world, hero, input))
  }
}

// The same for a hero that stands still while its floor is taken away.
test "a hero can lose its floor and stay in the air past its grace period" {
  var world = World.new(tiles_from([".", "#", ".", ".", ".", "."]), 1, 10)
  hero = world.add_character(3, 6, 4, 4, slow_faller)
  crumble = Input { buttons: Buttons {}, calls: [:change(:replace_tiles(0, 1, 1, [:empty]))] }
  (wait, press) = (Input { buttons: Buttons {} }, Input { buttons: Buttons { jump: true } })
  (fall, later) = (List.filled(each(0..6), wait), [wait, press, wait, press])
  expect late_press_fires_once_in_play(world, hero, 3, crumble, fall, press, later)
  for input in [crumble] + fall + [press] + later {
    expect not is_on_ground(play(edit world, hero, input))
  }
}

// The launch's story ends early at a ceiling, so this plays it in the open, with a jump that fires.
test "a launched hero can jump and let go while it's still rising" {
  tuning = Tuning {
    run_speed: 1,
    ground_acceleration: 1,
    air_acceleration: 1,
    gravity: 1,
    fall_speed: 2,
    jump_speed: 9,
    released_jump_speed: 3,
    windows: JumpWindows { grace_ticks: 3, buffer_ticks: 3 },
  }

  var world = World.new(tiles_from(["."]), 1, 100)
  hero = world.add_character(0, 96, 4, 4, tuning)
  (wait, press) = (Input { buttons: Buttons {} }, Input { buttons: Buttons { jump: true } })
  inputs = List.filled(each(0..4), wait) + [press, Input { ..wait, calls: [:shove(5)] }, wait]
  expect no_button_spoils_a_launch(world, hero, tuning, 0, -each(7..14), inputs)
}
