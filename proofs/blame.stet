// The terms in which the search for the nearest conflict is shown to be right.

part of blame

spec fn is_nearest_of(
  others: [Size],
  found: Conflict?,
  at: Int,
  items: [Range],
  gaps: [Gap],
) -> Bool {
  conflict = found else return every other in others { not are_in_conflict(at, other, items, gaps) }
  named = other_item(conflict, at)
  is_conflict_of(at, conflict, items, gaps)
    and (any other in others { other == named })
    and every other in others {
      if are_in_conflict(at, other, items, gaps) { is_as_near(named, other, at) }
    }
}

spec fn are_totals(totals: [Total], gaps: [Gap]) -> Bool {
  totals.size == gaps.size + 1 and every i, total in totals { total.is_of(gaps[..i]) }
}

spec fn Total.is_of(self, gaps: [Gap]) -> Bool {
  @least == least_total(gaps)
    and @most == most_total(gaps)
    and @open_gaps == gaps.count(gap => gap.most is none)
    and 0 <= @least <= gaps.size * Int.max_value()
    and 0 <= @most <= gaps.size * Int.max_value()
}

proof fn totals_subtract(before: Total, after: Total, gaps: [Gap], first: Int, last: Int) {
  require 0 <= first <= last <= gaps.size, before.is_of(gaps[..first]), after.is_of(gaps[..last])

  claim after.least - before.least == least_total(gaps[first..last])
  claim after.most - before.most == most_total(gaps[first..last])
  claim (after.open_gaps == before.open_gaps) == every i in first..last { gaps[i].most is not none }

  prove gaps[..last] == gaps[..first] + gaps[first..last]
}
