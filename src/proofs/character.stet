// The terms for the claims about a character: first about a tick, and then about other calls.

part of character

import ../carry { CarriedLeg, fastest, is_unobstructed, platforms_hold }
import ../scene { Deck }
import ../slipping { deck_holds, tiles_hold }
import ../terrain { Terrain }
import ../walls { side_holds, tile_walls_hold }

// Whether it has no button down, no remembered press, and no speed sideways or upward.
pub spec fn Character.is_idle(self) -> Bool {
  @buttons == Buttons {} and @timer.buffer_left == 0 and @velocity_x == 0 and @velocity_y >= 0
}

// Whether what it's said to stand on is really under its feet. It's said to be in the air just if
// nothing is, or if it's on its way up.
pub spec fn Character.has_true_footing(self, terrain: Terrain, decks: [Deck]) -> Bool {
  is_true_footing(@footing, @box, terrain, decks, @velocity_y < 0)
}

spec fn is_true_footing(
  footing: Support,
  box: Rect,
  terrain: Terrain,
  decks: [Deck],
  is_rising: Bool,
) -> Bool {
  match footing {
    :platform(at) => not is_rising and at < decks.size and decks[at].supports(box)
    :tiles => not is_rising and terrain.supports(box)
    :air => is_rising or not (terrain.supports(box) or any deck in decks { deck.supports(box) })
  }
}

// Whether it's standing on this platform. Its footing needn't say so yet, since the game may have
// just added the platform, or stopped a rise. Then the oldest one under its feet counts.
spec fn Character.stands_on(self, at: Int, moves: [Move]) -> Bool {
  if @footing is not :air { return @footing is :platform(own) and own == at }
  moves[at].deck.supports(@box) and every older in 0..at { not moves[older].deck.supports(@box) }
}

// Whether a tick that turned `before` into this kept the rule for riders: if it was idle and
// unobstructed, it moved just as far as its platform, and is still on it.
pub spec fn Character.rode_along(self, before: Character, terrain: Terrain, moves: [Move]) -> Bool {
  every at, ride in moves {
    if before.stands_on(at, moves)
        and before.is_idle()
        and is_unobstructed(terrain, moves, before.box, ride) {
      @box.is_shift_of(before.box, ride.dx, ride.dy)
        and (if before.footing is :air {
          @footing is :platform(_)
        } else {
          @footing == before.footing and not @events.landed
        })
        and @is_idle()
        and not @events.crushed
    }
  }
}

// Whether a tick that turned `before` into this gave the timer the true facts, and obeyed it. A
// jump leaves the character rising at full speed, unless a ceiling stops it.
pub spec fn Character.obeyed_timer(self, before: Character) -> Bool {
  var timer = before.timer
  fires = timer.tick(before.tuning.windows, before.is_grounded(), before.buttons.jump)
  @timer == timer
    and not @has_lost_floor
    and @tuning == before.tuning
    and @buttons == before.buttons
    and @events.jumped == fires
    and (not fires or @velocity_y <= -@tuning.jump_speed or @events.hit_ceiling)
}

// Whether a tick that turned `before` into this kept up a launch that had more than a tick left to
// run, unless a ceiling stopped it. Only a jump adds to that speed, and letting go cuts it short.
pub spec fn Character.kept_launch(self, before: Character) -> Bool {
  gravity = before.tuning.gravity
  if gravity < before.launch_speed <= -before.velocity_y and not @events.hit_ceiling {
    @launch_speed == before.launch_speed - gravity
      and @velocity_y <= -@launch_speed
      and (@events.jumped or @velocity_y >= before.velocity_y + gravity)
      and (@events.jumped
        or @buttons.jump
        or -@velocity_y <= max(@launch_speed, @tuning.released_jump_speed))
  }
}

// Whether it's said to land whenever it has come to stand, after being in the air or after its own
// move from `midway` took it further down than a slope could. One that stood still on a floor never
// lands.
pub spec fn Character.reports_landing(self, before: Character, midway: Rect) -> Bool {
  was_off = before.footing is :air or @events.jumped
  runs = before.buttons.left != before.buttons.right
  slopes = max(before.velocity_x.abs(), if runs { before.tuning.run_speed } else { 0 })
  drop = @box.top - midway.top
  if @events.landed {
    @velocity_y == 0 and (was_off or drop > -slopes)
  } else {
    @footing is :air or not (was_off or drop > slopes + 1)
  }
}

// How the carried leg of its next tick goes.
pub spec fn Character.carried_leg(self, scene: Scene, moves: [Move]) -> CarriedLeg {
  var next = self
  _ = next.change_speed()
  (dx, dy) = (next.velocity_x, next.velocity_y)
  PlannedTick { scene, moves, start: @box, ride: @ride(moves), dx, dy }.play().carried_leg
}

// Whether it's said to be crushed if the tick began with a solid platform inside it. No side of
// such a platform holds it, so this is all that keeps one from passing through unnoticed.
pub spec fn Character.reports_overlap(self, before: Character, moves: [Move]) -> Bool {
  @events.crushed or every move in moves { not move.deck.blocks(before.box.area()) }
}

// Whether a whole tick left it on the same side of each platform that it was over or under, and is
// in line with again, unless it's said to be crushed.
pub spec fn Character.kept_sides(self, before: Character, moves: [Move]) -> Bool {
  @events.crushed or every move in moves { deck_holds(move.deck, move.end().box, before.box, @box) }
}

// Whether a tick that turned `before` into this took it through no floor, ceiling or wall, unless
// that was a platform and it's said to be crushed. A tick has two legs, in which it's carried and
// then moves itself. They're judged apart, since it may be pushed off tiles and run back under.
pub spec fn Character.passed_nothing(self, before: Character, scene: Scene, moves: [Move]) -> Bool {
  opaque
  carried = before.carried_leg(scene, moves)
  (terrain, midway) = (scene.terrain, carried.box)
  @box.has_size_of(before.box)
    and @events.crushed == carried.is_crushed
    and tiles_hold(terrain, before.box, midway)
    and tile_walls_hold(terrain, before.box, midway, fastest(moves))
    and (@events.crushed or platforms_hold(moves, before.box, midway))
    and tiles_hold(terrain, midway, @box)
    and tile_walls_hold(terrain, midway, @box, before.reach())
    and every move in moves {
      deck_holds(move.end(), move.end().box, midway, @box)
        and side_holds(move.end(), move.end().box, midway, @box, before.reach())
    }
}

// The most that its own move can take it up or down in the next tick, slopes included.
spec fn Character.reach(self) -> Int {
  falling = min(@velocity_y + @tuning.gravity, @tuning.fall_speed)
  max(@velocity_x.abs(), @tuning.run_speed)
    + max(@velocity_y.abs(), max(@tuning.jump_speed, falling))
}

// Whether the next tick counts, for a jump, as one that begins on the ground.
pub spec fn Character.is_grounded(self) -> Bool {
  @footing is not :air or @events.landed or @has_lost_floor
}

// Whether a change to the level that turned `before` into this altered nothing but what it stands
// on. That neither costs it a jump nor gives it one.
pub spec fn Character.is_undisturbed(self, before: Character) -> Bool {
  self == Character { ..before, footing: @footing, has_lost_floor: @has_lost_floor }
    and @is_grounded() == before.is_grounded()
}

// Whether a change of tiles left its footing alone, unless it took all the tiles that it stood on.
pub spec fn Character.met_new_tiles(
  self,
  before: Character,
  terrain: Terrain,
  decks: [Deck],
) -> Bool {
  @is_undisturbed(before)
    and if before.footing is :tiles and not terrain.supports(before.box) {
      is_first_footing(@footing, @box, terrain, decks)
    } else {
      self == before
    }
}

// The same for the removal of the platform at a position, which moves the newer ones up by one.
pub spec fn Character.met_removal(
  self,
  before: Character,
  removed: Int,
  terrain: Terrain,
  decks: [Deck],
) -> Bool {
  @is_undisturbed(before) and match before.footing {
    :platform(at) if at == removed => is_first_footing(@footing, @box, terrain, decks)
    :platform(at) if at > removed => @footing is :platform(now) and now == at - 1
    else => self == before
  }
}

// Whether a footing names the oldest platform that's right under the box, or else the tiles if
// they are, or else the air.
spec fn is_first_footing(footing: Support, box: Rect, terrain: Terrain, decks: [Deck]) -> Bool {
  if footing is :platform(at) {
    return at < decks.size
      and decks[at].supports(box)
      and every older in 0..at { not decks[older].supports(box) }
  }

  (footing is :tiles) == terrain.supports(box) and every deck in decks { not deck.supports(box) }
}

// Whether a box of this height on the same feet is clear of the tiles, and of each solid platform
// that the character isn't already inside.
pub spec fn Character.has_room_for(self, height: Int, terrain: Terrain, decks: [Deck]) -> Bool {
  wanted = Area { ..@box.area(), top: @box.bottom - height }
  terrain.is_clear(wanted)
    and every deck in decks { deck.blocks(@box.area()) or not deck.blocks(wanted) }
}

// Whether this is `before` with nothing changed but the top of its box, which gives it this height.
pub spec fn Character.is_resized(self, before: Character, height: Int) -> Bool {
  self == Character { ..before, box: @box }
    and @box.area() == Area { ..before.box.area(), top: before.box.bottom - height }
}
