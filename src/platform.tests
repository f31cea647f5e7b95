expect Platform.new(:solid, 1, 1, []) fails :empty_path

test "a platform spreads an uneven distance over a leg, waits, and goes back" {
  var platform = Platform.new(:solid, 1, 1, [
    Waypoint { x: 0, y: 0, ticks: 3 },
    Waypoint { x: 10, y: -4, ticks: 1 },
    Waypoint { x: 10, y: -4, ticks: 2 },
  ])
  for step in [(3, -1), (3, -1), (4, -2), (0, 0), (-5, 2), (-5, 2), (3, -1)] {
    move = platform.next_move()
    expect (move.dx, move.dy) == step
    platform.advance()
  }
}

test "a platform reaches each waypoint on time, lap after lap" (
  stops: List<(Coordinate, Coordinate, u8)>,
) {
  path = stops.map(((x, y, extra)) => Waypoint { x, y, ticks: 1 + Int(extra) })
  if path.is_empty() { return }
  var platform = Platform.new(:solid, 1, 1, path)
  for waypoint in path + path {
    expect platform.deck().box == Rect.at(waypoint.x, waypoint.y, 1, 1)
    for _ in 0..waypoint.ticks { platform.advance() }
  }
}

test "a redirected platform reaches each new waypoint on time, from anywhere on its old path" (
  start: (Coordinate, Coordinate, Length),
  end: (Coordinate, Coordinate),
  delays: (u8, u8),
  stops: List<(Coordinate, Coordinate, u8)>,
) {
  path = stops.map(((x, y, extra)) => Waypoint { x, y, ticks: 1 + Int(extra) })
  if path.is_empty() { return }
  var platform = Platform.new(:solid, 1, 1, [
    Waypoint { x: start.0, y: start.1, ticks: start.2 },
    Waypoint { x: end.0, y: end.1, ticks: 7 },
  ])
  for _ in 0..delays.0 { platform.advance() }

  (before, ticks) = (platform.deck(), 1 + Int(delays.1))
  platform.redirect(ticks, path)
  expect platform.deck() == before
  for _ in 0..ticks { platform.advance() }
  for waypoint in path + path {
    expect platform.deck().box == Rect.at(waypoint.x, waypoint.y, 1, 1)
    for _ in 0..waypoint.ticks { platform.advance() }
  }
}
