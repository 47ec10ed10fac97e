// Finds and reports clues that can't all be right.

must not panic

import json { Json }
import ./clues { Gap, Range, is_well_formed, least_total, most_total, satisfies }
import ./magnitudes { beyond_any_total }

// Whether two items' ranges are too close together for the least sizes of the gaps between them,
// which includes being out of order, or too far apart for their greatest sizes.
pub type Reason = too_close | too_far

// The ranges of items first and last, and gaps[first..last], can't all be right.
pub data Conflict is Json {
  reason: Reason,
  first: Size,
  last: Size,
  first_date: Int,  // The first item's earliest date if they're too close, or else its latest.
  last_date: Int,   // The last item's latest date if they're too close, or else its earliest.
  gap_total: i128,  // The least that the gaps add up to if they're too close, or else the most.
}

// No clues conflict, but the least sizes of gaps[first..last] push one of those two items beyond
// what an Int can hold.
pub data OutOfRange is Json { first: Size, last: Size }

pub Conflict is Shown {
  fn text(self) -> Text {
    (first_side, last_side, limit) = match @reason {
      :too_close => ("later", "earlier", "least")
      :too_far => ("earlier", "later", "most")
    }

    first = "item {@first} is {@first_date} or {first_side}"
    last = "item {@last} is {@last_date} or {last_side}"
    gaps = if @last == @first + 1 {
      "gap {@first} is"
    } else {
      "gaps {@first} to {@last - 1} total"
    }

    "{first} and {last}, but {gaps} at {limit} {@gap_total}"
  }
}

pub OutOfRange is Shown {
  fn text(self) -> Text {
    "items {@first} to {@last} need dates that don't fit in an Int"
  }
}

// One side of the source item's range, and the total of the gaps that it's been carried across.
type Limit { source: Size, date: Int, gap_total: i128 = 0 }

fn Limit.reach(self) -> i128 {
  proved require 0 <= @gap_total <= beyond_any_total

  @date + @gap_total
}

fn Limit.conflict(self, reason: Reason, last: Size, last_date: Int) -> Conflict {
  Conflict { reason, first: @source, last, first_date: @date, last_date, gap_total: @gap_total }
}

// This takes no notice of the ends of Int, so that running past one can't hide a conflict.
pub fn check_for_conflicts(items: [Range], gaps: [Gap]) fails Conflict {
  proved require is_well_formed(items, gaps)

  claim if succeeds { has_no_clash_before(:conflict, items.size, items, gaps) }
  claim every dates: List<Int> {
    if satisfies(dates, items, gaps) { succeeds }
  }

  claim if fails conflict {
    conflict.is_true_of(items, gaps)
      and is_first_clash(:conflict, conflict.first, conflict.last, items, gaps)
  }

  if items.is_empty() { return }

  // The tightest limits that the items so far put on the newest one.
  var low = items[0].earliest.map(date => Limit { source: 0, date })
  var high = items[0].latest.map(date => Limit { source: 0, date })
  for at, gap in gaps {
    invariant is_tightest_low(low, at, items, gaps) and is_tightest_high(high, at, items, gaps)
    invariant has_no_clash_before(:conflict, at + 1, items, gaps)
    invariant if low is some(limit) { 0 <= limit.gap_total <= at * Int.max_value() }
    invariant if high is some(limit) { 0 <= limit.gap_total <= at * Int.max_value() }
    invariant every dates: List<Int> {
      if satisfies(dates, items, gaps) {
        (if low is some(limit) { dates[at] >= limit.date + limit.gap_total })
          and (if high is some(limit) { dates[at] <= limit.date + limit.gap_total })
      }
    }

    next = at + 1
    own = items[next]
    low = carry(low, gap.least)
    high = carry(high, gap.most)
    if low is some(limit) and own.latest is some(latest) and limit.reach() > latest {
      fail limit.conflict(:too_close, next, latest)
    }

    if high is some(limit) and own.earliest is some(earliest) and limit.reach() < earliest {
      fail limit.conflict(:too_far, next, earliest)
    }

    // On a tie the nearer item becomes the source, so that a conflict names fewer gaps.
    if own.earliest is some(date) and not (low is some(limit) and limit.reach() > date) {
      low = Limit { source: next, date }
    }

    if own.latest is some(date) and not (high is some(limit) and limit.reach() < date) {
      high = Limit { source: next, date }
    }
  }
}

// Nothing is carried across a gap that has no such size.
fn carry(limit: Limit?, size: Int?) -> Limit? {
  proved require if limit is some(known) { 0 <= known.gap_total <= beyond_any_total }

  known = try limit
  Limit { ..known, gap_total: known.gap_total + try size }
}

// No item up to at sets a later earliest date for it, and no nearer one sets the same.
spec fn is_tightest_low(low: Limit?, at: Int, items: [Range], gaps: [Gap]) -> Bool {
  limit = low else return every i in 0..at + 1 { items[i].earliest is none }
  limit.source <= at
    and items[limit.source].earliest == limit.date
    and limit.gap_total == least_total(gaps[limit.source..at])
    and every i in 0..at + 1 {
      if items[i].earliest is not none {
        soonest(i, at, items, gaps) + (if i > limit.source { 1 } else { 0 })
          <= limit.date + limit.gap_total
      }
    }
}

spec fn is_tightest_high(high: Limit?, at: Int, items: [Range], gaps: [Gap]) -> Bool {
  limit = high else return every i in 0..at + 1 { not has_furthest(i, at, items, gaps) }
  limit.source <= at
    and items[limit.source].latest == limit.date
    and has_furthest(limit.source, at, items, gaps)
    and limit.gap_total == most_total(gaps[limit.source..at])
    and every i in 0..at + 1 {
      if has_furthest(i, at, items, gaps) {
        furthest(i, at, items, gaps) - (if i > limit.source { 1 } else { 0 })
          >= limit.date + limit.gap_total
      }
    }
}

// The report quotes the caller's own clues, and those clues contradict each other.
pub spec fn Conflict.is_true_of(self, items: [Range], gaps: [Gap]) -> Bool {
  @first < @last < items.size and @last <= gaps.size and match @reason {
    :too_close => items[@first].earliest == @first_date
      and items[@last].latest == @last_date
      and @gap_total == least_total(gaps[@first..@last])
      and @last_date - @first_date < @gap_total
    :too_far => items[@first].latest == @first_date
      and items[@last].earliest == @last_date
      and (every i in @first..@last { gaps[i].most is not none })
      and @gap_total == most_total(gaps[@first..@last])
      and @last_date - @first_date > @gap_total
  }
}

pub spec fn OutOfRange.is_true_of(self, items: [Range], gaps: [Gap]) -> Bool {
  if not (@first < @last < items.size and @last <= gaps.size) { return false }
  earliest = items[@first].earliest
  latest = items[@last].latest
  room = (latest else Int.max_value()) - (earliest else Int.min_value())
  (earliest is none or latest is none) and room < least_total(gaps[@first..@last])
}

// The two ways in which a pair of items can clash.
pub spec type Clash = conflict | out_of_range

// No item before last clashes with an earlier one. Of those that last clashes with, it misses first
// by the most, and any nearer one by less.
pub spec fn is_first_clash(
  clash: Clash,
  first: Int,
  last: Int,
  items: [Range],
  gaps: [Gap],
) -> Bool {
  0 <= first < last < items.size
    and last <= gaps.size
    and has_no_clash_before(clash, last, items, gaps)
    and (every other in 0..first {
      miss(clash, other, last, items, gaps) <= miss(clash, first, last, items, gaps)
    })
    and every other in first + 1..last {
      miss(clash, other, last, items, gaps) < miss(clash, first, last, items, gaps)
    }
}

pub spec fn has_no_clash_before(clash: Clash, end: Int, items: [Range], gaps: [Gap]) -> Bool {
  every last in 0..end {
    every first in 0..last { miss(clash, first, last, items, gaps) <= 0 }
  }
}

// How far outside the last item's range the gaps carry the first item's. The two clash if this is
// positive. An open side can't be part of a conflict, and otherwise counts as an end of Int.
pub spec fn miss(clash: Clash, first: Int, last: Int, items: [Range], gaps: [Gap]) -> Int {
  overshoot = soonest(first, last, items, gaps) - (items[last].latest else Int.max_value())
  if clash is :out_of_range { return overshoot }

  too_late = if items[first].earliest is none or items[last].latest is none { 0 } else { overshoot }
  earliest = items[last].earliest else return too_late
  if not has_furthest(first, last, items, gaps) { return too_late }
  max(too_late, earliest - furthest(first, last, items, gaps))
}

// The earliest date that the first item's range and the gaps between them leave for the last.
pub spec fn soonest(first: Int, last: Int, items: [Range], gaps: [Gap]) -> Int {
  (items[first].earliest else Int.min_value()) + least_total(gaps[first..last])
}

// The latest such date, which is only meaningful if has_furthest.
pub spec fn furthest(first: Int, last: Int, items: [Range], gaps: [Gap]) -> Int {
  (items[first].latest else 0) + most_total(gaps[first..last])
}

pub spec fn has_furthest(first: Int, last: Int, items: [Range], gaps: [Gap]) -> Bool {
  items[first].latest is not none and every i in first..last { gaps[i].most is not none }
}
