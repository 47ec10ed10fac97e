// Running totals of the gaps, from which those between any two items are added up in one step.

must not panic

import ../clues { Gap, least_total, most_total }
import ../magnitudes { max_items, max_total }

// What the gaps before an item add up to, and how many of them have no most.
pub data Total { least: i128 = 0, most: i128 = 0, open_gaps: Int = 0 }

pub fn running_totals(gaps: [Gap]) -> List<Total> {
  proved require every gap in gaps { gap.makes_sense() }
  claim are_totals(result, gaps)

  var totals: List<Total> = [Total {}]
  for at, gap in gaps {
    invariant totals.size == at + 1 and every i, total in totals { total.is_of(gaps[..i]) }

    total = totals[at]
    totals.push(Total {
      least: total.least + gap.least,
      most: total.most + (gap.most else 0),
      open_gaps: total.open_gaps + if gap.most is none { 1 } else { 0 },
    })
  }

  totals
}

pub spec fn are_totals(totals: [Total], gaps: [Gap]) -> Bool {
  totals.size == gaps.size + 1 and every i, total in totals { total.is_of(gaps[..i]) }
}

pub spec fn Total.is_of(self, gaps: [Gap]) -> Bool {
  @least == least_total(gaps)
    and @most == most_total(gaps)
    and @open_gaps == gaps.count(gap => gap.most is none)
    and 0 <= @least <= gaps.size * Int.max_value()
    and 0 <= @most <= gaps.size * Int.max_value()
}

pub spec fn Total.is_in_range(self) -> Bool {
  0 <= @least <= max_total and 0 <= @most <= max_total and 0 <= @open_gaps <= max_items
}

pub proof fn totals_subtract(before: Total, after: Total, gaps: [Gap], first: Int, last: Int) {
  require 0 <= first <= last <= gaps.size, before.is_of(gaps[..first]), after.is_of(gaps[..last])
  require every gap in gaps { gap.makes_sense() }

  claim after.least - before.least == least_total(gaps[first..last])
  claim after.most - before.most == most_total(gaps[first..last])
  claim (after.open_gaps == before.open_gaps) == every i in first..last { gaps[i].most is not none }
  claim before.open_gaps <= after.open_gaps and before.most <= after.most

  prove gaps[..last] == gaps[..first] + gaps[first..last]
}
