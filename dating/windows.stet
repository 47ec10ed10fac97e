// Narrows each item's range to the dates that it has in some valid dating.
//
// The items form a chain, so one pass in each direction is enough.

must not panic

import ../clues { Gap, Range, is_possible, is_valid, is_well_formed }
import ../conflicts {
  OutOfRange, furthest, has_furthest, has_no_clash_before, is_first_clash, soonest,
}
import ../magnitudes { max_items }

// A range whose open sides have been closed at the ends of Int.
pub data Window { low: Int, high: Int }

pub spec fn Window.has(self, date: Int) -> Bool { @low <= date <= @high }

pub fn Window.nearest(self, date: i128) -> Int {
  if date < @low { @low } else if date > @high { @high } else { Int(date) }
}

// The part of this window that the gap can reach from the date before it.
pub fn Window.after(self, date: Int, gap: Gap) -> Window {
  high = if gap.most is some(most) { @nearest(i128(date) + most) } else { @high }
  Window { low: @nearest(i128(date) + gap.least), high }
}

// The part of this window from which the gap can reach the date after it.
pub fn Window.before(self, date: Int, gap: Gap) -> Window {
  low = if gap.most is some(most) { @nearest(i128(date) - most) } else { @low }
  Window { low, high: @nearest(i128(date) - gap.least) }
}

fn window_of(item: Range) -> Window {
  Window { low: item.earliest else Int.min_value(), high: item.latest else Int.max_value() }
}

pub fn tighten(items: [Range], gaps: [Gap]) -> List<Window> fails OutOfRange {
  proved require is_well_formed(items, gaps)
  proved require has_no_clash_before(:conflict, items.size, items, gaps)

  claim if succeeds { are_tight(result, items, gaps) }
  claim every dates: List<Int> {
    if is_valid(dates, items, gaps) { succeeds and lies_within(dates, result) }
  }

  claim if fails report {
    report.is_true_of(items, gaps)
      and is_first_clash(:out_of_range, report.first, report.last, items, gaps)
  }

  var windows = tighten_forward(items, gaps)
  for at in reverse 0..gaps.size {
    invariant are_reachable(windows, items, gaps)
    invariant every i in at..gaps.size { leads_into(windows[i], gaps[i], windows[i + 1]) }

    // Narrowing only removes dates that no valid dating uses.
    invariant every dates: List<Int> {
      if is_valid(dates, items, gaps) { lies_within(dates, windows) }
    }

    windows[at] = windows[at].leading_into(gaps[at], windows[at + 1])
  }

  windows
}

// The part of this window from which the gap can reach some date in the next one.
fn Window.leading_into(self, gap: Gap, next: Window) -> Window {
  proved require gap.least >= 0 and gap.allows(gap.least)
  proved require next.low <= next.high and follows_from(self, gap, next)

  var low = @low
  if gap.most is some(most) and i128(next.low) - most > low { low = next.low - most }
  Window { low, high: min(@high, next.high - gap.least) }
}

// Narrows each range by the clues before it. Any date that doesn't fit shows up in this pass.
fn tighten_forward(items: [Range], gaps: [Gap]) -> List<Window> fails OutOfRange {
  proved require is_well_formed(items, gaps)
  proved require has_no_clash_before(:conflict, items.size, items, gaps)

  claim if succeeds { are_reachable(result, items, gaps) }
  claim every dates: List<Int> {
    if is_valid(dates, items, gaps) { succeeds and lies_within(dates, result) }
  }

  claim if fails report {
    report.is_true_of(items, gaps)
      and is_first_clash(:out_of_range, report.first, report.last, items, gaps)
  }

  if items.is_empty() { return [] }
  var windows: List<Window> = [window_of(items[0])]

  // The items whose own ranges set the two sides of the newest window.
  var low_source: Size = 0
  spec var high_source = 0
  for at, gap in gaps {
    invariant windows[at].low == soonest(low_source, at, items, gaps)
    invariant every dates: List<Int> {
      if is_valid(dates, items, gaps) { lies_within(dates, windows) }
    }

    // If the high side fell short of the next item's range, this source would conflict with it.
    invariant 0 <= high_source <= at
    invariant windows[at].high == Int.max_value()
      or (has_furthest(high_source, at, items, gaps)
        and windows[at].high == furthest(high_source, at, items, gaps))

    // No item raises the low side more than its source does, and no nearer one does as much.
    invariant every i in 0..at + 1 {
      soonest(i, at, items, gaps) + (if i > low_source { 1 } else { 0 }) <= windows[at].low
    }

    invariant has_no_clash_before(:out_of_range, at + 1, items, gaps)

    next = at + 1
    own = window_of(items[next])
    low = i128(windows[at].low) + gap.least
    high = if gap.most is some(most) { i128(windows[at].high) + most } else { Int.max_value() }
    if low > own.high { fail OutOfRange { first: low_source, last: next } }
    if own.low >= low { low_source = next }
    spec high_source = if own.high <= high { next } else { high_source }
    windows.push(Window { low: Int(max(low, own.low)), high: Int(min(high, own.high)) })
  }

  windows
}

pub spec fn lies_within(dates: [Int], windows: [Window]) -> Bool {
  windows.size <= dates.size and every i in 0..windows.size { windows[i].has(dates[i]) }
}

// The window isn't empty, and the item's range allows all of it.
pub spec fn narrows(window: Window, item: Range) -> Bool {
  window.low <= window.high and item.allows(window.low) and item.allows(window.high)
}

// Each date in next can be reached across the gap from some date in window.
pub spec fn follows_from(window: Window, gap: Gap, next: Window) -> Bool {
  window.low + gap.least <= next.low
    and (if gap.most is some(most) { next.high <= window.high + most } else { true })
}

// From each date in window, the gap can reach some date in next.
pub spec fn leads_into(window: Window, gap: Gap, next: Window) -> Bool {
  window.high + gap.least <= next.high
    and (if gap.most is some(most) { next.low <= window.low + most } else { true })
}

// The dates satisfy every window and gap.
pub spec fn is_dating(dates: [Int], windows: [Window], gaps: [Gap]) -> Bool {
  dates.size == windows.size == gaps.size + 1
    and (every i, window in windows { window.has(dates[i]) })
    and every i, gap in gaps { gap.allows(dates[i + 1] - dates[i]) }
}

// Any date in either window can be continued across the gap into the other.
pub spec fn are_linked(window: Window, gap: Gap, next: Window) -> Bool {
  window.low <= window.high
    and next.low <= next.high
    and gap.makes_sense()
    and follows_from(window, gap, next)
    and leads_into(window, gap, next)
}

pub spec fn are_reachable(windows: [Window], items: [Range], gaps: [Gap]) -> Bool {
  windows.size == items.size
    and is_well_formed(items, gaps)
    and (every i in 0..items.size { narrows(windows[i], items[i]) })
    and every i in 0..gaps.size { follows_from(windows[i], gaps[i], windows[i + 1]) }
}

// Any date in any window can be continued in both directions.
pub spec fn are_tight(windows: [Window], items: [Range], gaps: [Gap]) -> Bool {
  are_reachable(windows, items, gaps)
    and every i in 0..gaps.size { leads_into(windows[i], gaps[i], windows[i + 1]) }
}

// The lows together are a valid dating, and so are the highs.
pub proof fn sides_are_possible(windows: [Window], items: [Range], gaps: [Gap]) {
  require are_tight(windows, items, gaps)
  claim every i, window in windows {
    is_possible(i, window.low, items, gaps) and is_possible(i, window.high, items, gaps)
  }

  dates_are_possible(windows.map(window => window.low), items, gaps)
  dates_are_possible(windows.map(window => window.high), items, gaps)
}

proof fn dates_are_possible(dates: [Int], items: [Range], gaps: [Gap]) {
  require is_valid(dates, items, gaps), dates.size <= max_items
  claim every i, date in dates { is_possible(i, date, items, gaps) }
}
