// The terms for the claims about playing a tick with stand-ins.

part of pace

pub spec fn Plan.is_sound(self) -> Bool {
  @scene.terrain.is_clear(@start.area())
    and @scene.decks.size == @moves.size
    and (every at, move in @moves { @scene.decks[at] == move.end() })
    and if @ride is some(own) { @moves.has(own) }
}

// Whether both legs kept all that `carry` and `travel` promise about any box.
pub spec fn Plan.is_kept_by(self, passage: Passage) -> Bool {
  Passage { carried, trip, .. } = passage
  (terrain, midway) = (@scene.terrain, carried.box)
  terrain.is_clear(midway.area())
    and terrain.is_clear(trip.box.area())
    and midway.has_size_of(@start)
    and tiles_hold(terrain, @start, midway)
    and tile_walls_hold(terrain, @start, midway, fastest(@moves))
    and (carried.is_crushed or platforms_hold(@moves, @start, midway))
    and (carried.is_crushed or every move in @moves { not move.deck.blocks(@start.area()) })
    and scene_holds(@scene, midway, trip.box)
    and walls_hold(@scene, midway, trip.box, @dx.abs() + @dy.abs())
    and trip.fell_from(midway, @dx.abs(), @dy)
    and if @dy < 0 { not (trip.hit_floor or trip.slid_on_floor) } else { not trip.hit_ceiling }
}

// Whether the box rides a platform, with nothing in its way and no move of its own.
pub spec fn Plan.is_idle_ride(self) -> Bool {
  @dx == 0
    and @dy >= 0
    and @ride is some(own)
    and own.deck.supports(@start)
    and is_unobstructed(@scene.terrain, @moves, @start, own)
}

pub spec fn Plan.rides_along(self, passage: Passage) -> Bool {
  @ride is some(own)
    and passage.carried.box.is_shift_of(@start, own.dx, own.dy)
    and passage.trip.box == passage.carried.box
    and not passage.carried.is_crushed
}

// Whether a box that isn't riding, and that no platform comes into, was neither moved nor crushed.
spec fn Plan.leaves_alone(self, passage: Passage) -> Bool {
  if @ride is none and all_avoid(@moves, @start) {
    passage.carried.box == @start and not passage.carried.is_crushed and passage.carried.lift == 0
  }
}

// Whether neither leg took the box through the top or the underside of a platform.
spec fn legs_hold(move: Move, start: Rect, passage: Passage) -> Bool {
  (midway, end) = (passage.carried.box, move.end())
  passage.carried.is_crushed
    or (deck_holds(move.deck, end.box, start, midway)
      and deck_holds(end, end.box, midway, passage.trip.box))
}

// Whether the whole tick didn't.
spec fn Plan.keeps_side(self, move: Move, passage: Passage) -> Bool {
  passage.carried.is_crushed or deck_holds(move.deck, move.end().box, @start, passage.trip.box)
}

pub spec fn Plan.keeps_sides(self, passage: Passage) -> Bool {
  every move in @moves { @keeps_side(move, passage) }
}

// Whether stand-ins go across no faster than the platforms do, and nowhere near a box that those
// leave alone.
spec fn Plan.allows(self, stand_ins: [Move]) -> Bool {
  (every stand_in in stand_ins { stand_in.dx.abs() <= fastest(@moves) })
    and if @ride is none and all_avoid(@moves, @start) { all_avoid(stand_ins, @start) }
}

// What holds each time that the tick is played, whichever stand-ins it has so far.
spec fn Plan.is_draft(self, passage: Passage) -> Bool {
  @is_kept_by(passage)
    and @leaves_alone(passage)
    and (not @is_idle_ride() or @rides_along(passage))
    and @allows(passage.stand_ins)
    and every stand_in in passage.stand_ins { legs_hold(stand_in, @start, passage) }
}
