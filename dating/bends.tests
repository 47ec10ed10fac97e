type Action = add(u8) | remove_lowest | remove_highest

test "bends leave from both ends in the order of a sorted list" (actions: List<Action>) {
  var bends = Bends(), times = List<i128>()
  for action in actions {
    match action {
      :add(time) => {
        bends.add(Bend { pace: Pace { time, weight: 1 }, sign: 1 })
        times = (times + [i128(time)]).sorted()
      }
      :remove_lowest => if bends.lowest() is some(entry) {
        bends.remove(entry.id)
        times.remove(0)
      }
      :remove_highest => if bends.highest() is some(entry) {
        bends.remove(entry.id)
        _ = times.pop()
      }
    }

    expect bends.lowest()?.bend.pace.time == times.first()
    expect bends.highest()?.bend.pace.time == times.last()
  }
}
