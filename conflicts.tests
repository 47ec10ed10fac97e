fn refusal(items: [Range], gap: Gap) -> Text {
  check_for_conflicts(items, List.filled(items.size - 1, gap)) catch problem { return "{problem}" }
  "accepted"
}

const unknown = Range.unknown()

test "two items that are out of order conflict" {
  expect refusal([Range.exactly(7), Range.exactly(6)], Gap {})
    == "item 0 is 7 or later and item 1 is 6 or earlier, but gap 0 is at least 0"
}

test "a conflict passes over items that aren't to blame" {
  items = [
    Range.exactly(5),
    Range.exactly(10),
    Range.between(0, 99),
    Range.between(12, 15),
    unknown,
  ]
  expect refusal(items, Gap { least: 3 })
    == "item 1 is 10 or later and item 3 is 15 or earlier, but gaps 1 to 2 total at least 6"
}

test "items can be too far apart" {
  expect refusal([unknown, Range.not_after(10), unknown, Range.not_before(21)], Gap { most: 5 })
    == "item 1 is 10 or earlier and item 3 is 21 or later, but gaps 1 to 2 total at most 10"
}

test "of two items that are equally to blame, the nearer is named" {
  gaps = [Gap { least: 1, most: 1 }; 2]
  expect check_for_conflicts(
    [0, 1, each(1, 3)].map(date => Range.exactly(date)),
    gaps,
  ) fails Conflict { first: 1, last: 2, .. }
}

test "a conflict's total may be more than an Int holds" {
  items = [Range.exactly(Int.min_value()), unknown, Range.exactly(0)]
  expect refusal(items, Gap { least: Int.max_value() }).ends_with("at least 18446744073709551614")
}
