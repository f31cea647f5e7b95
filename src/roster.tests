test "every id is found at its position until it's removed" (steps: List<u8?>) {
  var roster = Roster.new(), kept = List<Int>(), count = 0
  for step in steps {
    if step is some(choice) and not kept.is_empty() {
      at = Int(choice) % kept.size
      roster.remove_at(at)
      kept.remove(at)
    } else {
      for _ in 0..3 {
        expect roster.add() == count
        kept.push(count)
        count += 1
      }
    }
  }

  for id in -1..=count {
    expect (roster.position(id) else -1) == (kept.find(id) else -1)
  }
}
