// Reports of clues that can't all be right.

import ./clues { Gap, Range }

// Whether two items' ranges are too close together for the least sizes of the gaps between them,
// which includes being out of order, or too far apart for their greatest sizes.
pub type Reason = too_close | too_far

// The ranges of items first and last, and gaps[first..last], can't all be right.
pub data Conflict {
  reason: Reason,
  first: Size,
  last: Size,
  first_date: Int,  // The first item's earliest date if they're too close, or else its latest.
  last_date: Int,   // The last item's latest date if they're too close, or else its earliest.
  gap_total: i128,  // The least that the gaps add up to if they're too close, or else the most.
}

// The least sizes of gaps[first..last] push one of those two items beyond what an Int can hold.
pub data OutOfRange { first: Size, last: Size }

pub Conflict is Shown {
  fn text(self) -> Text {
    (first_side, last_side, limit) = match @reason {
      :too_close => ("later", "earlier", "least")
      :too_far => ("earlier", "later", "most")
    }

    first = "item {@first} is {@first_date} or {first_side}"
    last = "item {@last} is {@last_date} or {last_side}"
    gaps = if @last == @first + 1 {
      "gap {@first} is"
    } else {
      "gaps {@first} to {@last - 1} total"
    }

    "{first} and {last}, but {gaps} at {limit} {@gap_total}"
  }
}

pub OutOfRange is Shown {
  fn text(self) -> Text {
    "items {@first} to {@last} need dates that don't fit in an Int"
  }
}

// The report quotes the caller's own clues, and those clues contradict each other.
pub spec fn Conflict.is_true_of(self, items: [Range], gaps: [Gap]) -> Bool {
  @first < @last < items.size and @last <= gaps.size and match @reason {
    :too_close => items[@first].earliest == @first_date
      and items[@last].latest == @last_date
      and @gap_total == least_total(gaps[@first..@last])
      and @last_date - @first_date < @gap_total
    :too_far => items[@first].latest == @first_date
      and items[@last].earliest == @last_date
      and (every i in @first..@last { gaps[i].most is not none })
      and @gap_total == most_total(gaps[@first..@last])
      and @last_date - @first_date > @gap_total
  }
}

pub spec fn OutOfRange.is_true_of(self, items: [Range], gaps: [Gap]) -> Bool {
  if not (@first < @last < items.size and @last <= gaps.size) { return false }
  earliest = items[@first].earliest
  latest = items[@last].latest
  room = (latest else Int.max_value()) - (earliest else Int.min_value())
  (earliest is none or latest is none) and room < least_total(gaps[@first..@last])
}

// No item before last clashes with an earlier one. Of those that last clashes with, it misses first
// by the most, and any nearer one by less.
pub spec fn is_first_clash(first: Int, last: Int, items: [Range], gaps: [Gap]) -> Bool {
  0 <= first < last < items.size
    and last <= gaps.size
    and has_no_clash_before(last, items, gaps)
    and (every other in 0..first {
      miss(other, last, items, gaps) <= miss(first, last, items, gaps)
    })
    and every other in first + 1..last {
      miss(other, last, items, gaps) < miss(first, last, items, gaps)
    }
}

pub spec fn has_no_clash_before(end: Int, items: [Range], gaps: [Gap]) -> Bool {
  every last in 0..end {
    every first in 0..last { miss(first, last, items, gaps) <= 0 }
  }
}

// How far outside the last item's range the gaps carry the first item's. The two clash if this is
// positive. An open side counts as an end of Int, so this covers OutOfRange too.
pub spec fn miss(first: Int, last: Int, items: [Range], gaps: [Gap]) -> Int {
  too_late = soonest(first, last, items, gaps) - (items[last].latest else Int.max_value())
  if not has_furthest(first, last, items, gaps) { return too_late }
  max(too_late, (items[last].earliest else Int.min_value()) - furthest(first, last, items, gaps))
}

// The earliest date that the first item's range and the gaps between them leave for the last.
pub spec fn soonest(first: Int, last: Int, items: [Range], gaps: [Gap]) -> Int {
  (items[first].earliest else Int.min_value()) + least_total(gaps[first..last])
}

// The latest such date, which is only meaningful if has_furthest.
pub spec fn furthest(first: Int, last: Int, items: [Range], gaps: [Gap]) -> Int {
  (items[first].latest else 0) + most_total(gaps[first..last])
}

pub spec fn has_furthest(first: Int, last: Int, items: [Range], gaps: [Gap]) -> Bool {
  items[first].latest is not none and every i in first..last { gaps[i].most is not none }
}

pub spec fn least_total(gaps: [Gap]) -> Int { gaps.sum(gap => gap.least) }

// This is only meaningful if every gap has a most.
pub spec fn most_total(gaps: [Gap]) -> Int { gaps.sum(gap => gap.most else 0) }
