import ./tests/helpers { on_each, refusal, unknown }

test "two items that are out of order conflict" {
  expect refusal(() => check_for_conflicts(on_each([7, 6]), [Gap {}]))
    == "item 0 is 7 or later and item 1 is 6 or earlier, but gap 0 is at least 0"
}

test "a conflict passes over items that aren't to blame" {
  items = [
    Range.exactly(5),
    Range.exactly(10),
    Range.between(0, 99),
    Range.between(12, 15),
    unknown,
  ]
  expect refusal(() => check_for_conflicts(items, [Gap { least: 3 }; 4]))
    == "item 1 is 10 or later and item 3 is 15 or earlier, but gaps 1 to 2 total at least 6"
}

test "items can be too far apart" {
  items = [unknown, Range.not_after(10), unknown, Range.not_before(21)]
  expect refusal(() => check_for_conflicts(items, [Gap { most: 5 }; 3]))
    == "item 1 is 10 or earlier and item 3 is 21 or later, but gaps 1 to 2 total at most 10"
}

test "of two items that are equally to blame, the nearer is named" {
  gaps = [Gap { least: 1, most: 1 }; 2]
  items = on_each([0, 1, each(1, 3)])
  expect check_for_conflicts(items, gaps) fails Conflict { first: 1, last: 2, .. }
}

test "a conflict's total may be more than an Int holds" {
  items = [Range.exactly(Int.min_value()), unknown, Range.exactly(0)]
  gaps = [Gap { least: Int.max_value() }; 2]
  expect refusal(() => check_for_conflicts(items, gaps)).ends_with("at least 18446744073709551614")
}
