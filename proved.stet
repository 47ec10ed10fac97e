// Laws that check the definitions in which the package's claims are written. They say what an
// unbounded side and a conflict mean for a caller, in terms of the ranges and gaps alone.

import ./clues { Gap, Range, satisfies }
import ./conflicts { Conflict, least_total, most_total }
import ./undated { Dated, date_with_gaps }

// Each way to write a range allows the dates that its name says.
pub proof fn ranges_mean_what_they_say(a: Int, b: Int, date: Int) {
  require Int.min_value() <= a <= Int.max_value(), Int.min_value() <= b <= Int.max_value()

  claim Range.unknown().allows(date)
  claim Range.exactly(a).allows(date) == (date == a)
  claim Range.between(a, b).allows(date) == (a <= date <= b)
  claim Range.not_before(a).allows(date) == (date >= a)
  claim Range.not_after(b).allows(date) == (date <= b)
}

// The items that are reported as unbounded on a side can be moved any distance that way.
pub proof fn unbounded_items_move_freely(items: [Range], gaps: [Gap], distance: Int) {
  require distance >= 0

  claim if date_with_gaps(items, gaps) returns dated {
    satisfies(
      dated.map(item => item.estimate - if item.earliest is none { distance } else { 0 }),
      items,
      gaps,
    )
  }

  claim if date_with_gaps(items, gaps) returns dated {
    satisfies(
      dated.map(item => item.estimate + if item.latest is none { distance } else { 0 }),
      items,
      gaps,
    )
  }
}

// No dates satisfy the two ranges and the gaps that a conflict names, whatever other clues they
// break.
pub proof fn named_clues_cannot_all_hold(
  conflict: Conflict,
  items: [Range],
  gaps: [Gap],
  dates: [Int],
) {
  spec first = conflict.first
  spec last = conflict.last

  require conflict.is_true_of(items, gaps), dates.size == items.size
  require every i in first..last { gaps[i].allows(dates[i + 1] - dates[i]) }

  claim not (items[first].allows(dates[first]) and items[last].allows(dates[last]))

  prove every i in first..last + 1 { dates[i] - dates[first] >= least_total(gaps[first..i]) }
  if conflict.reason is :too_far {
    prove every i in first..last + 1 { dates[i] - dates[first] <= most_total(gaps[first..i]) }
  }
}
