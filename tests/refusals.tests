// Which clues a refusal names, when there are several that it could.

import undated { BadClue, Conflict, Gap, OutOfRange, Range }
import ./helpers { unknown }
import ./pairs { all_conflicts }
import ./samples { Sample, clues_of }

test "a bad clue is named by its position, though a later one is bad too" {
  at = each(0..3)
  var items = [unknown; 5]
  items[at] = Range.between(2, 1)
  items[4] = Range.between(2, 1)
  expect undated.date(items) fails :backward_range(item) and item == at

  var gaps = [Gap {}, Gap {}, Gap {}, Gap { least: -1 }]
  gaps[at] = Gap { least: 2, most: 1 }
  expect undated.date_with_gaps([unknown; 5], gaps) fails :backward_gap(backward) and backward == at
  gaps[at] = Gap { least: -1, most: -2 }
  expect undated.date_with_gaps([unknown; 5], gaps) fails :negative_gap(negative) and negative == at
}

test "the number of gaps is checked first, then the ranges, then the gaps, and then conflicts" {
  (late, early, backward) = (Range.exactly(9), Range.exactly(0), Range.between(2, 1))
  gaps = [Gap {}, Gap { least: -1 }]
  expect undated.date_with_gaps([late, early, backward], gaps[1..]) fails :wrong_gap_count
  expect undated.date_with_gaps([late, early, backward], gaps) fails :backward_range(2)
  expect undated.date_with_gaps([late, early, unknown], gaps) fails :negative_gap(1)
}

fn wording(problem: BadClue) -> Text { "{problem}" }

test wording {
  :wrong_gap_count   => "there has to be one gap for each pair of neighbors"
  :backward_range(3) => "item 3's earliest date is after its latest"
  :negative_gap(4)   => "gap 4's least size is negative, but the items are in order"
  :backward_gap(5)   => "gap 5's least size is more than its most"
}

// Whether the least gaps carry some item's own clue beyond an end of Int.
fn runs_out_of_int(items: [Range], gaps: [Gap]) -> Bool {
  for at, item in items {
    highest = i128(item.earliest else 0) + gaps[at..].sum(gap => gap.least)
    lowest = i128(item.latest else 0) - gaps[..at].sum(gap => gap.least)
    if highest > Int.max_value() or lowest < Int.min_value() { return true }
  }

  false
}

test "the conflict that's named ends first, misses by the most, and is nearest" (
  samples: [Sample<6, 2, 2>; 6],
) {
  // The ranges lie between -2 and 8, so the last two origins put them right at the ends of Int.
  origin = each(0, Int.min_value() + 2, Int.max_value() - 8)
  (items, gaps) = clues_of(samples, origin)

  ranked = all_conflicts(items, gaps).sorted_by(conflict => {
    miss = (conflict.last_date - conflict.first_date - Int(conflict.gap_total)).abs()
    (conflict.last, -miss, -conflict.first)
  })

  if ranked.first() is some(expected) {
    expect undated.date_with_gaps(items, gaps) fails Conflict(named) and named == expected
  } else if runs_out_of_int(items, gaps) {
    expect undated.date_with_gaps(items, gaps) fails OutOfRange { .. }
  } else {
    expect undated.date_with_gaps(items, gaps) succeeds
  }
}

test "a conflict is named, whether the gaps run past an end of Int before it or after" {
  (top, zero) = (Range.exactly(Int.max_value()), Range.exactly(0))
  gap = Gap { least: 1 }
  expect undated.date([top, unknown, zero], gap) fails Conflict { first: 0, last: 2, .. }
  expect undated.date([zero, zero, top, unknown], gap) fails Conflict { first: 0, last: 1, .. }
}

test "300 yearly gaps don't fit between 2020 and 2021, even if they're counted in nanoseconds" {
  year = 365 * 24 * 60 * 60 * 1_000_000_000
  var items = List.filled(301, unknown)
  items[0] = Range.exactly(50 * year)
  items[300] = Range.exactly(51 * year)
  expect undated.date(items, Gap { least: year }) fails Conflict(named)
    and named == Conflict {
      reason: :too_close,
      first: 0,
      last: 300,
      first_date: 50 * year,
      last_date: 51 * year,
      gap_total: i128(year) * 300,
    }
}

test "a shared gap is only checked if there's a pair of neighbors for it to lie between" {
  expect undated.date([unknown; 2], Gap { least: -1 }) fails :negative_gap(0)
  expect undated.date([unknown], Gap { least: -1 }) succeeds
}
