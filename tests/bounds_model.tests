// Compares the bounds and conflicts with a model that lists every valid dating of a small problem.

import undated { Conflict, Gap, Range }
import ./helpers { estimates_in }
import ./samples { Sample, UpTo, clues_of }

// No finite bound of four samples is further from 0 than this: a date of 6, and three gaps of 4.
const furthest_bound = 18

// The model looks far enough for each unbounded item to get past furthest_bound.
const horizon = 22

fn is_in_range(date: Int, item: Range) -> Bool {
  (item.earliest else date) <= date <= (item.latest else date)
}

fn is_in_gap(size: Int, gap: Gap) -> Bool { gap.least <= size <= (gap.most else size) }

fn all_datings(items: [Range], gaps: [Gap]) -> List<[Int; 4]> {
  var datings: List<[Int; 4]> = [[0; 4]]
  for at, item in items {
    var longer = List<[Int; 4]>()
    for dating in datings {
      for date in -horizon..=horizon {
        if is_in_range(date, item) and (at == 0 or is_in_gap(date - dating[at - 1], gaps[at - 1])) {
          var next = dating
          next[at] = date
          longer.push(next)
        }
      }
    }

    datings = longer
  }

  datings
}

// The clues that are named can't be met even when all the others are dropped.
fn expect_to_blame(conflict: Conflict, items: [Range], gaps: [Gap]) {
  between = gaps[conflict.first..conflict.last]
  var named = List.filled(between.size + 1, Range.unknown())
  named[0] = items[conflict.first]
  named[between.size] = items[conflict.last]
  expect all_datings(named, between).is_empty()
}

test "the answer agrees with a list of every valid dating" (
  samples: [Sample<6, 3, 1>; 4],
  extra_weights: [UpTo<3>; 3],
  gap_count: UpTo<3>,
) {
  (items, unweighted) = clues_of(samples[..gap_count + 1], origin: -3)
  gaps = List.filled_by(gap_count, at => Gap { ..unweighted[at], weight: 1 + extra_weights[at] })

  datings = all_datings(items, gaps)
  dated = undated.date_with_gaps(items, gaps) catch Conflict(conflict) {
    expect datings.is_empty()
    expect_to_blame(conflict, items, gaps)
    return
  }

  estimates = estimates_in(dated)
  expect datings.any(dating => dating[..items.size] == estimates)
  for at, item in dated {
    dates = datings.map(dating => dating[at])
    expect item.earliest
      == if dates.any(date => date < -furthest_bound) { none } else { dates.min() }
    expect item.latest == if dates.any(date => date > furthest_bound) { none } else { dates.max() }
  }
}
