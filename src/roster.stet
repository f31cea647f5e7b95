// The ids of the platforms that are in a level. Ticks only need a platform's position among the
// others, oldest first, so one that's removed leaves no gap behind for them to step over.

pub type Roster { pub readonly ids: List<Size> = [], pub readonly next_id: Size = 0 }
  // No id is given twice, and they stay in order of age.
  claim every id in @ids { id < @next_id }
  claim every newer, id in @ids {
    every older in 0..newer { @ids[older] < id }
  }

pub fn Roster.new() -> Roster { Roster {} }

// Puts a new id at the end, and returns it.
pub fn Roster.add(edit self) -> Size {
  claim result == old @next_id and @next_id == result + 1 and @ids == old @ids + [result]

  id = @next_id
  @ids.push(id)
  @next_id += 1
  id
}

pub fn Roster.remove_at(edit self, at: Size) {
  proved require at < @ids.size
  claim @ids == (old @ids).without(at) and @next_id == old @next_id

  @ids.remove(at)
}

pub fn Roster.position(self, id: Int) -> Size? {
  claim if result is some(at) {
    at < @ids.size and @ids[at] == id
  } else {
    every other in @ids { other != id }
  }

  // Until an older platform is removed, there's no need to search.
  if 0 <= id < @ids.size and @ids[id] == id { return id }
  at = @ids.partition_point(other => other < id)
  if at < @ids.size and @ids[at] == id { at } else { none }
}
