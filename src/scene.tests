import ./drawing { tiles_from }

test "a solid deck blocks every side, and a one-way deck only catches a fall" {
  terrain = Terrain.new(tiles_from(["."]), 1, 100)
  kind = each(PlatformKind.all)
  decks = [Deck { box: Rect.at(40, 40, 20, 1), kind }]
  scene = Scene { terrain, decks }
  expected = if kind is :solid { 10 } else { 30 }
  expect scene.room(Rect.at(26, 38, 4, 4), :right, 30) == expected
  expect scene.room(Rect.at(70, 38, 4, 4), :left, 30) == expected
  expect scene.room(Rect.at(50, 51, 4, 4), :up, 30) == expected
  expect scene.fits(Rect.at(50, 38, 4, 4)) == (kind is :one_way)
  expect scene.room_to_fall(Rect.at(59, 26, 4, 4), 1_000_000_000) == 10
  expect scene.room_to_fall(Rect.at(60, 26, 4, 4), 1_000_000_000) == 70
}
