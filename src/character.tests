import ./drawing { tiles_from }
import ./terrain { Terrain }

const tuning = Tuning {
  run_speed: 6,
  ground_acceleration: 4,
  air_acceleration: 1,
  gravity: 2,
  fall_speed: 5,
  jump_speed: 8,
  released_jump_speed: 2,
  windows: JumpWindows { grace_ticks: 2, buffer_ticks: 2 },
}

// A character 4 subpixels square, among tiles of 10.
data Game { terrain: Terrain, hero: Character }

fn Game.new(rows: [Str], x: Int, y: Int) -> Game {
  terrain = Terrain.new(tiles_from(rows), rows[0].size, 10)
  hero = Character.new(Scene { terrain, decks: [] }, Rect.at(x, y, 4, 4), tuning)
  Game { terrain, hero }
}

// Plays a tick for each letter, and returns the hero as it was after each.
fn Game.play(edit self, keys: Str) -> List<Character> {
  var states = List<Character>()
  for key in keys.bytes {
    @hero.buttons = Buttons { left: key is '<' | 'X', right: key is '>' | 'X', jump: key == 'J' }
    @hero.tick(Scene { terrain: @terrain, decks: [] }, [])
    states.push(@hero)
  }

  states
}

fn open_room() -> Game { Game.new(["....", "....", "....", "...."], 0, 36) }

test "a runner speeds up, stops when both ways are held, and is stopped by a wall" {
  var game = open_room()
  expect game.play(">>>XX<<<<").map(hero => hero.box.left) == [4, 10, 16, 18, 18, 14, 8, 2, 0]
  expect game.hero.velocity_x == 0
}

test "a jump rises, falls no faster than the limit, and lands once" {
  var game = open_room()
  states = game.play("JJJJJJJJJJJ")
  expect states.map(hero => 40 - hero.box.bottom) == [8, 14, 18, 20, 20, 18, 14, 9, 4, 0, 0]
  expect states.count(hero => hero.events != Events {}) == 2
  expect states[0].events == Events { jumped: true } and states[9].events == Events { landed: true }
}

test "letting go cuts a jump short, but not a launch" {
  var game = open_room()
  expect game.play("J......").map(hero => 40 - hero.box.bottom) == [8, 10, 10, 8, 4, 0, 0]
  game.hero.launch(0, -12)
  (keys, velocities) = each(("...", [-10, -8, -6]), ("J..", [-12, -8, -6]))
  expect game.play(keys).map(hero => hero.velocity_y) == velocities
}

test "a ceiling ends a jump, and is reported once" {
  var game = Game.new(["#", ".", "."], 0, 26)
  states = game.play("JJJJ")
  expect states.map(hero => hero.box.top) == [18, 12, 10, 12]
  expect states.map(hero => hero.events.hit_ceiling) == [false, false, true, false]
}

test "a jump passes up through a one-way floor, and lands on it" {
  var game = Game.new([".", ".", "-"], 0, 26)
  expect not game.play("JJJJJJJJJJ").any(hero => hero.events.hit_ceiling)
  expect game.hero.box.bottom == 20 and game.hero.footing is :tiles
}

test "the grace period starts in the tick after the ledge" {
  var game = Game.new(["...", "...", "...", "#..", "#..", "#..", "#.."], 8, 26)
  expect game.play(">")[0].footing is :air
  (keys, count) = each(("J.J.J", 1), (".J.J.", 1), ("..J.J", 0))
  expect game.play(keys).count(hero => hero.events.jumped) == count
}

test "skimming a ledge within one tick is a landing, with a grace period" {
  var game = Game.new([".....", ".....", "..-..", ".....", "....."], 5, 0)
  game.hero.launch(41, 40)
  states = game.play(".J")
  expect states[0].events.landed and states[0].footing is :air and states[1].events.jumped
}

test "being placed forgets speed and presses" {
  var game = open_room()
  _ = game.play(">J.J")
  game.hero.place(Scene { terrain: game.terrain, decks: [] }, 20, 36)
  expect game.play("JJ").all(hero => hero.box == Rect.at(20, 36, 4, 4) and hero.events == Events {})
}
