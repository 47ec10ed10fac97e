// Reports of clues that can't all be right.

import ./clues { Gap, Range }

// Whether two items' ranges are too close together for the least sizes of the gaps between them,
// which includes being out of order, or too far apart for their greatest sizes.
pub type Reason = too_close | too_far

// The ranges of items first and last, and gaps[first..last], can't all be right.
pub data Conflict {
  reason: Reason,
  first: Size,
  last: Size,
  first_date: Int,  // The first item's earliest date if they're too close, or else its latest.
  last_date: Int,   // The last item's latest date if they're too close, or else its earliest.
  gap_total: i128,  // The least that the gaps add up to if they're too close, or else the most.
}

// The least sizes of gaps[first..last] push one of those two items beyond what an Int can hold.
pub data OutOfRange { first: Size, last: Size }

pub Conflict is Shown {
  fn text(self) -> Text {
    (first_side, last_side, limit) = match @reason {
      :too_close => ("later", "earlier", "least")
      :too_far => ("earlier", "later", "most")
    }

    first = "item {@first} is {@first_date} or {first_side}"
    last = "item {@last} is {@last_date} or {last_side}"
    gaps = if @last == @first + 1 {
      "gap {@first} is"
    } else {
      "gaps {@first} to {@last - 1} total"
    }

    "{first} and {last}, but {gaps} at {limit} {@gap_total}"
  }
}

pub OutOfRange is Shown {
  fn text(self) -> Text {
    "items {@first} to {@last} need dates that don't fit in an Int"
  }
}

// The report quotes the caller's own clues, and those clues contradict each other.
pub spec fn Conflict.is_true_of(self, items: [Range], gaps: [Gap]) -> Bool {
  @first < @last < items.size and @last <= gaps.size and match @reason {
    :too_close => items[@first].earliest == @first_date
      and items[@last].latest == @last_date
      and @gap_total == least_total(gaps[@first..@last])
      and @last_date - @first_date < @gap_total
    :too_far => items[@first].latest == @first_date
      and items[@last].earliest == @last_date
      and (every i in @first..@last { gaps[i].most is not none })
      and @gap_total == most_total(gaps[@first..@last])
      and @last_date - @first_date > @gap_total
  }
}

pub spec fn OutOfRange.is_true_of(self, items: [Range], gaps: [Gap]) -> Bool {
  if not (@first < @last < items.size and @last <= gaps.size) { return false }
  earliest = items[@first].earliest
  latest = items[@last].latest
  room = (latest else Int.max_value()) - (earliest else Int.min_value())
  (earliest is none or latest is none) and room < least_total(gaps[@first..@last])
}

pub spec fn least_total(gaps: [Gap]) -> Int { gaps.sum(gap => gap.least) }

// This is only meaningful if every gap has a most.
pub spec fn most_total(gaps: [Gap]) -> Int { gaps.sum(gap => gap.most else 0) }
