import ../tests/pairs { all_conflicts }
import ./totals { running_totals }

fn rivals_of(chosen: [Bool], items: [Range], gaps: [Gap]) -> List<Size?> {
  nearest_rivals(chosen, items, gaps, running_totals(gaps))
}

type Few = Int where 0 <= it <= 3

// An item's range, whether it's chosen, and the gap after it.
type Sample {
  date: Int where 0 <= it <= 30,
  earlier: Few?,
  later: Few?,
  is_chosen: Bool,
  least: Few,
  longer: Few?,
}

test "each rival is the nearest in a list of every conflict" (samples: [Sample; 20]) {
  items = samples[..].map(sample => Range {
    earliest: sample.earlier.map(room => sample.date - room),
    latest: sample.later.map(room => sample.date + room),
  })

  gaps = samples[1..].map(sample => Gap {
    least: sample.least,
    most: sample.longer.map(room => sample.least + room),
  })

  chosen = samples[..].map(sample => sample.is_chosen)
  conflicts = all_conflicts(items, gaps)
  for at, rival in rivals_of(chosen, items, gaps) {
    own = conflicts.filter(conflict => conflict.first == at or conflict.last == at)
    others = own.map(conflict => conflict.first + conflict.last - at).filter(other => chosen[other])
    expect rival == others.sorted_by(other => ((other - at).abs(), other)).first()
  }
}

test "a gap with no most reaches from one end of Int to the other" {
  items = [Range.exactly(Int.min_value()), Range.exactly(Int.max_value())]
  expect rivals_of([true, true], items, [Gap {}]) == [none, none]
  expect rivals_of([true, true], items, [Gap { most: Int.max_value() }]) == [1, 0]
}
