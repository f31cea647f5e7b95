import ./src/drawing { tiles_from }

// The late press's story returns early if the hero isn't in the air, so this shows that one gets to
// its end, on both sides of the limit.
test "a hero can walk off a ledge and stay in the air past its grace period" {
  var world = World.new(tiles_from(["...", "#..", "...", "...", "...", "..."]), 3, 10)
  hero = world.add_character(9, 6, 4, 4, Tuning {
    run_speed: 1,
    ground_acceleration: 1,
    air_acceleration: 1,
    gravity: 1,
    fall_speed: 2,
    jump_speed: 3,
    released_jump_speed: 3,
    windows: JumpWindows { grace_ticks: 3, buffer_ticks: 3 },
  })

  run = Input { buttons: Buttons { right: true } }
  press = Input { buttons: Buttons { right: true, jump: true } }
  (fall, later) = (List.filled(each(0..6), run), [run, press, run, press])
  expect late_press_fires_once_in_play(world, hero, 3, run, fall, press, later)
  for input in [run] + fall + [press] + later {
    expect not is_on_ground(play(edit world, hero, input))
  }
}
