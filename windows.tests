fn sides(items: [Range], gaps: [Gap]) -> List<(Int, Int)> {
  tighten(items, gaps).map(window => (window.low, window.high))
}

fn refusal(items: [Range], gap: Gap) -> Text {
  _ = tighten(items, List.filled(items.size - 1, gap)) catch problem { return "{problem}" }
  "accepted"
}

const unknown = Range.unknown()

test "an empty list has no windows" { expect sides([], []).is_empty() }

test "dates narrow their neighbors in both directions" {
  gap = Gap { least: 2, most: 5 }
  expect sides([unknown, Range.exactly(10), unknown, Range.between(19, 30)], [gap, gap, gap])
    == [(5, 8), (10, 10), (14, 15), (19, 20)]
}

test "two items that are out of order conflict" {
  expect refusal([Range.exactly(7), Range.exactly(6)], Gap {})
    == "item 0 is 7 or later and item 1 is 6 or earlier, but gap 0 is at least 0"
}

test "a conflict passes over items that aren't to blame" {
  items = [
    Range.exactly(5),
    Range.exactly(10),
    Range.between(0, 99),
    Range.between(12, 15),
    unknown,
  ]
  expect refusal(items, Gap { least: 3 })
    == "item 1 is 10 or later and item 3 is 15 or earlier, but gaps 1 to 2 total at least 6"
}

test "items can be too far apart" {
  expect refusal([unknown, Range.not_after(10), unknown, Range.not_before(21)], Gap { most: 5 })
    == "item 1 is 10 or earlier and item 3 is 21 or later, but gaps 1 to 2 total at most 10"
}

test "of two items that are equally to blame, the nearer is named" {
  gaps = [Gap { least: 1, most: 1 }; 2]
  expect tighten([0, 1, each(1, 3)].map(date => Range.exactly(date)), gaps) fails Conflict {
    first: 1,
    last: 2,
    ..,
  }
}

test "dates may reach the ends of Int, but not pass them" {
  (bottom, top) = (Int.min_value(), Int.max_value())
  huge = Gap { least: top, most: top }
  expect sides([unknown; 3], [huge; 2]) == [(bottom, bottom + 1), (-1, 0), (top - 1, top)]
  expect refusal([unknown; 4], huge) == "items 0 to 3 need dates that don't fit in an Int"
  expect tighten([Range.exactly(top), unknown], [Gap { least: 1 }]) fails OutOfRange {
    first: 0,
    last: 1,
  }

  expect tighten([unknown, Range.exactly(bottom)], [Gap { least: 1 }]) fails OutOfRange {
    first: 0,
    last: 1,
  }
}

test "a conflict's total may be more than an Int holds" {
  items = [Range.exactly(Int.min_value()), unknown, Range.exactly(0)]
  expect refusal(items, Gap { least: Int.max_value() }).ends_with("at least 18446744073709551614")
}
