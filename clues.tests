const two_items = [Range.unknown(), Range.unknown()]

test "sensible clues are accepted, even if they conflict with each other" {
  validate([], [])
  validate([Range.exactly(-5)], [])
  validate([Range.not_before(9), Range.not_after(1)], [Gap { least: 3, most: 3 }])
}

test "there has to be one gap for each pair of neighbors" {
  expect validate([], [Gap {}]) fails :wrong_gap_count
  expect validate(two_items, []) fails :wrong_gap_count
  expect validate(two_items, [Gap {}, Gap {}]) fails :wrong_gap_count
}

test "a clue that makes no sense is named" {
  expect validate([Range.unknown(), Range.between(2, 1)], [Gap {}]) fails :backward_range(1)
  expect validate(two_items, [Gap { least: -1 }]) fails :negative_gap(0)
  expect validate(two_items, [Gap { least: 2, most: 1 }]) fails :backward_gap(0)
}
