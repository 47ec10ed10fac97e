// Laws that check the definitions in which the package's claims are written. They say what an
// unbounded side and a conflict mean for a caller, in terms of the ranges and gaps alone. The last
// law compares two calls, which a claim on the function can't do.

import ./clues { Gap, Range, are_outermost_closed, satisfies }
import ./conflicts { Conflict, least_total, most_total }
import ./undated { Dated, date_with_gaps }
import ./windows { tighten }

// Each way to write a range allows the dates that its name says.
pub proof fn ranges_mean_what_they_say(a: Int, b: Int, date: Int) {
  require Int.min_value() <= a <= Int.max_value(), Int.min_value() <= b <= Int.max_value()

  claim Range.unknown().allows(date)
  claim Range.exactly(a).allows(date) == (date == a)
  claim Range.between(a, b).allows(date) == (a <= date <= b)
  claim Range.not_before(a).allows(date) == (date >= a)
  claim Range.not_after(b).allows(date) == (date <= b)
}

// The items that are reported as unbounded on a side can be moved any distance that way.
pub proof fn unbounded_items_move_freely(items: [Range], gaps: [Gap], distance: Int) {
  require distance >= 0

  claim if date_with_gaps(items, gaps) returns dated {
    satisfies(
      dated.map(item => item.estimate - if item.earliest is none { distance } else { 0 }),
      items,
      gaps,
    )
  }

  claim if date_with_gaps(items, gaps) returns dated {
    satisfies(
      dated.map(item => item.estimate + if item.latest is none { distance } else { 0 }),
      items,
      gaps,
    )
  }
}

// No dates satisfy the two ranges and the gaps that a conflict names, whatever other clues they
// break.
pub proof fn named_clues_cannot_all_hold(
  conflict: Conflict,
  items: [Range],
  gaps: [Gap],
  dates: [Int],
) {
  spec first = conflict.first
  spec last = conflict.last

  require conflict.is_true_of(items, gaps), dates.size == items.size
  require every i in first..last { gaps[i].allows(dates[i + 1] - dates[i]) }

  claim not (items[first].allows(dates[first]) and items[last].allows(dates[last]))

  prove every i in first..last + 1 { dates[i] - dates[first] >= least_total(gaps[first..i]) }
  if conflict.reason is :too_far {
    prove every i in first..last + 1 { dates[i] - dates[first] <= most_total(gaps[first..i]) }
  }
}

// The items from the first closed range to the last keep their estimates, whatever one-sided clues
// are added, changed or removed, so long as those items' bounds stay the same.
pub proof fn enclosed_estimates_go_by_bounds(
  items: [Range],
  others: [Range],
  gaps: [Gap],
  first: Int,
  last: Int,
) {
  require are_outermost_closed(first, last, items), are_outermost_closed(first, last, others)

  claim if date_with_gaps(items, gaps) returns a
      and date_with_gaps(others, gaps) returns b
      and have_same_bounds(a, b, first, last) {
    every i in first..last + 1 { a[i].estimate == b[i].estimate }
  }

  // An enclosed item is limited on both sides, so its bounds are its window.
  if date_with_gaps(items, gaps) returns a
      and date_with_gaps(others, gaps) returns b
      and have_same_bounds(a, b, first, last) {
    (ours, theirs) = (tighten(items, gaps), tighten(others, gaps))
    prove every i in first..last + 1 {
      a[i].earliest == ours[i].low and a[i].latest == ours[i].high
    }

    prove every i in first..last + 1 {
      b[i].earliest == theirs[i].low and b[i].latest == theirs[i].high
    }

    prove ours[first..last + 1] == theirs[first..last + 1]
  }
}

spec fn have_same_bounds(a: [Dated], b: [Dated], first: Int, last: Int) -> Bool {
  every i, item in a {
    if first <= i <= last and i < b.size {
      item.earliest == b[i].earliest and item.latest == b[i].latest
    }
  }
}
