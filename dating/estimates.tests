// An item's true date, and how much room the clues leave around it and the gap before it.
type Sample {
  date: Int,
  earlier: u64?,
  later: u64?,
  shorter: u64,
  longer: u64?,
  weight: Int where it >= 1,
}

fn range_around(sample: Sample) -> Range {
  Range {
    earliest: if sample.earlier is some(room) { Int.of(i128(sample.date) - room) } else { none },
    latest: if sample.later is some(room) { Int.of(i128(sample.date) + room) } else { none },
  }
}

fn gap_around(size: i128, sample: Sample) -> Gap {
  Gap {
    least: Int((size - sample.shorter).clamp(0, Int.max_value())),
    most: if sample.longer is some(room) { Int.of(size + room) } else { none },
    weight: sample.weight,
  }
}

test "the estimates keep to every window and gap, with numbers of any size" (
  unsorted: List<Sample>,
) {
  if unsorted.is_empty() { return }
  samples = unsorted.sorted_by(sample => sample.date)
  items = samples.map(range_around)
  gaps = List.filled_by(
    items.size - 1,
    at => gap_around(i128(samples[at + 1].date) - samples[at].date, samples[at + 1]),
  )

  Placement { windows, estimates, .. } = place(items, gaps)
  expect estimates.size == items.size
  for at, date in estimates { expect windows[at].low <= date <= windows[at].high }
  for at, gap in gaps {
    size = i128(estimates[at + 1]) - estimates[at]
    expect gap.least <= size and if gap.most is some(most) { size <= most } else { true }
  }
}
