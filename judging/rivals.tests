import ../tests/pairs { all_conflicts }
import ../tests/samples { Sample, clues_of }
import ./totals { running_totals }

fn rivals_of(chosen: [Bool], items: [Range], gaps: [Gap]) -> List<Size?> {
  nearest_rivals(chosen, items, gaps, running_totals(gaps))
}

test "each rival is the nearest in a list of every conflict" (
  samples: [Sample<30, 3, 3>; 20],
  chosen: [Bool; 20],
) {
  (items, gaps) = clues_of(samples)
  conflicts = all_conflicts(items, gaps)
  for at, rival in rivals_of(chosen, items, gaps) {
    own = conflicts.filter(conflict => conflict.first == at or conflict.last == at)
    others = own.map(conflict => conflict.first + conflict.last - at).filter(other => chosen[other])
    expect rival == others.sorted_by(other => ((other - at).abs(), other)).first()
  }
}

test "a gap with no most reaches from one end of Int to the other" {
  items = [Range.exactly(Int.min_value()), Range.exactly(Int.max_value())]
  expect rivals_of([true, true], items, [Gap {}]) == [none, none]
  expect rivals_of([true, true], items, [Gap { most: Int.max_value() }]) == [1, 0]
}
