// A slow way to find conflicts, which the models share.

import undated { Conflict, Gap, Range }

// Lists every conflict between two items.
pub fn all_conflicts(items: [Range], gaps: [Gap]) -> List<Conflict> {
  var found = List<Conflict>()
  for first, from in items {
    for last in first + 1..items.size {
      between = gaps[first..last]
      if from.earliest is some(first_date) and items[last].latest is some(last_date) {
        gap_total = between.sum(gap => i128(gap.least))
        if i128(last_date) - first_date < gap_total {
          found.push(Conflict { reason: :too_close, first, last, first_date, last_date, gap_total })
        }
      }

      if from.latest is some(first_date) and items[last].earliest is some(last_date) {
        mosts = between.filter_map(gap => gap.most)
        gap_total = mosts.sum(most => i128(most))
        if mosts.size == between.size and i128(last_date) - first_date > gap_total {
          found.push(Conflict { reason: :too_far, first, last, first_date, last_date, gap_total })
        }
      }
    }
  }

  found
}
