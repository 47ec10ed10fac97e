import undated { Conflict, Gap, Range }
import ./helpers { bounds_in, unknown }

test "order alone carries a date to every item on each side" {
  items = [unknown, Range.exactly(10), unknown, Range.between(5, 20), unknown]
  expect bounds_in(undated.date(items)) == [
    Range.not_after(10),
    Range.exactly(10),
    Range.between(10, 20),
    Range.between(10, 20),
    Range.not_before(10),
  ]
}

test "with no dates, every item is unbounded" {
  expect bounds_in(undated.date([unknown; 3], Gap { least: 1, most: 2 })) == [unknown; 3]
}

test "a most carries a bound outward, until a gap has none" {
  (open, closed) = (Gap { least: 1 }, Gap { least: 1, most: 3 })
  items = [unknown, unknown, Range.exactly(10), unknown, unknown]
  expect bounds_in(undated.date_with_gaps(items, [open, closed, closed, open])) == [
    Range.not_after(8),
    Range.between(7, 9),
    Range.exactly(10),
    Range.between(11, 13),
    Range.not_before(12),
  ]
}

test "a clue at an end of Int is still a bound" {
  everything = Range.between(Int.min_value(), Int.max_value())
  expect bounds_in(undated.date([everything])) == [everything]
}

test "an empty list has an empty answer" { expect undated.date([]).is_empty() }

test "refusals reach the caller" {
  expect undated.date([Range.between(2, 1)]) fails :backward_range(0)
  expect undated.date([Range.exactly(0), unknown, Range.exactly(9)], Gap {
    most: 4,
  }) fails Conflict {
    reason: :too_far,
    first: 0,
    last: 2,
    first_date: 0,
    last_date: 9,
    gap_total: 8,
  }
}
