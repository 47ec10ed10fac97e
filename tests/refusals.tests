// Which clues a refusal names, when there are several that it could.

import undated { BadClue, Gap, Range }

const unknown = Range.unknown()

test "a bad clue is named by its position, though a later one is bad too" {
  at = each(0..3)
  var items = [unknown; 5]
  items[at] = Range.between(2, 1)
  items[4] = Range.between(2, 1)
  expect undated.date(items) fails :backward_range(item) and item == at

  var gaps = [Gap {}, Gap {}, Gap {}, Gap { least: -1 }]
  gaps[at] = Gap { least: 2, most: 1 }
  expect undated.date_with_gaps([unknown; 5], gaps) fails :backward_gap(backward) and backward == at
  gaps[at] = Gap { least: -1, most: -2 }
  expect undated.date_with_gaps([unknown; 5], gaps) fails :negative_gap(negative) and negative == at
}

test "the number of gaps is checked first, then the ranges, then the gaps, and then conflicts" {
  (late, early, backward) = (Range.exactly(9), Range.exactly(0), Range.between(2, 1))
  gaps = [Gap {}, Gap { least: -1 }]
  expect undated.date_with_gaps([late, early, backward], gaps[1..]) fails :wrong_gap_count
  expect undated.date_with_gaps([late, early, backward], gaps) fails :backward_range(2)
  expect undated.date_with_gaps([late, early, unknown], gaps) fails :negative_gap(1)
}

fn wording(problem: BadClue) -> Text { "{problem}" }

test wording {
  :wrong_gap_count   => "there has to be one gap for each pair of neighbors"
  :backward_range(3) => "item 3's earliest date is after its latest"
  :negative_gap(4)   => "gap 4's least size is negative, but the items are in order"
  :backward_gap(5)   => "gap 5's least size is more than its most"
}
