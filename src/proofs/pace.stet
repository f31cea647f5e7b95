// The terms for the claims about playing a tick with stand-ins.

part of pace

pub spec fn PlannedTick.is_sound(self) -> Bool {
  @scene.terrain.is_clear(@start.area())
    and @scene.decks.size == @moves.size
    and (every at, move in @moves { @scene.decks[at] == move.end() })
    and if @ride is some(own) { @moves.has(own) }
}

// Whether both legs kept all that `carry` and `travel` promise about any box.
pub spec fn PlannedTick.is_kept_by(self, played: PlayedTick) -> Bool {
  PlayedTick { carried_leg, own_leg, .. } = played
  (terrain, midway) = (@scene.terrain, carried_leg.box)
  terrain.is_clear(midway.area())
    and terrain.is_clear(own_leg.box.area())
    and midway.has_size_of(@start)
    and tiles_hold(terrain, @start, midway)
    and tile_walls_hold(terrain, @start, midway, fastest(@moves))
    and (carried_leg.is_crushed or platforms_hold(@moves, @start, midway))
    and (carried_leg.is_crushed or every move in @moves { not move.deck.blocks(@start.area()) })
    and scene_holds(@scene, midway, own_leg.box)
    and walls_hold(@scene, midway, own_leg.box, @dx.abs() + @dy.abs())
    and own_leg.fell_from(midway, @dx.abs(), @dy)
    and if @dy < 0 {
      not own_leg.hit_floor and own_leg.fall_to_floor is none
    } else {
      not own_leg.hit_ceiling
    }
}

// Whether the box rides a platform, with nothing in its way and no move of its own.
pub spec fn PlannedTick.is_idle_ride(self) -> Bool {
  @dx == 0
    and @dy >= 0
    and @ride is some(own)
    and own.deck.supports(@start)
    and is_unobstructed(@scene.terrain, @moves, @start, own)
}

pub spec fn PlannedTick.rides_along(self, played: PlayedTick) -> Bool {
  @ride is some(own)
    and played.carried_leg.box.is_shift_of(@start, own.dx, own.dy)
    and played.own_leg.box == played.carried_leg.box
    and not played.carried_leg.is_crushed
}

// Whether a box that isn't riding, and that no platform comes into, was neither moved nor crushed.
spec fn PlannedTick.leaves_alone(self, played: PlayedTick) -> Bool {
  if @ride is none and all_avoid(@moves, @start) {
    played.carried_leg.box == @start
      and not played.carried_leg.is_crushed
      and played.carried_leg.lift == 0
  }
}

// Whether neither leg took the box through the top or the underside of a platform.
spec fn legs_hold(move: Move, start: Rect, played: PlayedTick) -> Bool {
  (midway, end) = (played.carried_leg.box, move.end())
  played.carried_leg.is_crushed
    or (deck_holds(move.deck, end.box, start, midway)
      and deck_holds(end, end.box, midway, played.own_leg.box))
}

// Whether the whole tick didn't.
spec fn PlannedTick.keeps_side(self, move: Move, played: PlayedTick) -> Bool {
  played.carried_leg.is_crushed or deck_holds(move.deck, move.end().box, @start, played.own_leg.box)
}

pub spec fn PlannedTick.keeps_sides(self, played: PlayedTick) -> Bool {
  every move in @moves { @keeps_side(move, played) }
}

// Whether stand-ins go across no faster than the platforms do, and nowhere near a box that those
// leave alone.
spec fn PlannedTick.allows(self, stand_ins: [Move]) -> Bool {
  (every stand_in in stand_ins { stand_in.dx.abs() <= fastest(@moves) })
    and if @ride is none and all_avoid(@moves, @start) { all_avoid(stand_ins, @start) }
}

// Whether each leg keeps its own rules, which it does whatever stand-ins the tick has so far. That
// leaves only `keeps_sides`, the rule for the whole tick, for a replay to put right.
spec fn PlannedTick.has_sound_legs(self, played: PlayedTick) -> Bool {
  @is_kept_by(played)
    and @leaves_alone(played)
    and (not @is_idle_ride() or @rides_along(played))
    and @allows(played.stand_ins)
    and every stand_in in played.stand_ins { legs_hold(stand_in, @start, played) }
}
