import ../tests/helpers { refusal, unknown }

fn sides(items: [Range], gaps: [Gap]) -> List<(Int, Int)> {
  tighten(items, gaps).map(window => (window.low, window.high))
}

test "an empty list has no windows" { expect sides([], []).is_empty() }

test "dates narrow their neighbors in both directions" {
  gap = Gap { least: 2, most: 5 }
  expect sides([unknown, Range.exactly(10), unknown, Range.between(19, 30)], [gap, gap, gap])
    == [(5, 8), (10, 10), (14, 15), (19, 20)]
}

test "dates may reach the ends of Int, but not pass them" {
  (bottom, top) = (Int.min_value(), Int.max_value())
  huge = Gap { least: top, most: top }
  expect sides([unknown; 3], [huge; 2]) == [(bottom, bottom + 1), (-1, 0), (top - 1, top)]
  expect refusal(() => tighten([unknown; 4], [huge; 3]))
    == "items 0 to 3 need dates that don't fit in an Int"
  expect tighten([Range.exactly(top), unknown], [Gap { least: 1 }]) fails OutOfRange {
    first: 0,
    last: 1,
  }

  expect tighten([unknown, Range.exactly(bottom)], [Gap { least: 1 }]) fails OutOfRange {
    first: 0,
    last: 1,
  }
}
