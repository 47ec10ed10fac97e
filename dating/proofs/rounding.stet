// What follows for a whole dating from how each item is rounded, by induction from start.

part of rounding

// A round date is its own multiple, so holding it still never keeps another from a valid one.
pub proof fn only_clues_stop_rounding(
  dates: [Int],
  step: Step,
  start: Size,
  items: [Range],
  gaps: [Gap],
) {
  require is_well_formed(items, gaps), is_valid(dates, items, gaps), start < dates.size <= max_items

  spec rounded = round_dating(dates, step, start, items, gaps)
  spec multiples = dates.map(date => multiple_for(date, step))

  claim if is_valid(multiples, items, gaps) { rounded == multiples }
  claim every i, multiple in multiples {
    rounded[i] == multiple or not is_valid(rounded.with_item_at(i, multiple), items, gaps)
  }

  windows = pinned_windows(dates, step, items, gaps)
  if is_valid(multiples, items, gaps) {
    prove every i, multiple in multiples { rounded[i] == multiple } by {
      multiple_is_taken(i, rounded, dates, step, start, windows, gaps)
    }
  }
}

// If the multiples together are a dating, each item gets its own.
proof fn multiple_is_taken(
  at: Int,
  rounded: [Int],
  dates: [Int],
  step: Step,
  start: Int,
  windows: [Window],
  gaps: [Gap],
) {
  require is_rounding(rounded, dates, step, start, windows, gaps), 0 <= at < dates.size
  require is_dating(dates.map(date => multiple_for(date, step)), windows, gaps)
  decreases (at - start).abs()

  claim rounded[at] == multiple_for(dates[at], step)

  if at > start {
    multiple_is_taken(at - 1, rounded, dates, step, start, windows, gaps)
  }

  if at < start {
    multiple_is_taken(at + 1, rounded, dates, step, start, windows, gaps)
  }
}

// Tighter ranges change nothing if the dates keep to them, both before and after they're rounded.
pub proof fn limits_change_no_rounding(
  dates: [Int],
  step: Step,
  start: Size,
  items: [Range],
  limited: [Range],
  gaps: [Gap],
) {
  require is_well_formed(items, gaps), is_valid(dates, items, gaps), start < dates.size <= max_items
  require is_well_formed(limited, gaps), is_valid(dates, limited, gaps)
  require every i, item in items { limited[i].is_within(item) }
  require is_valid(round_dating(dates, step, start, items, gaps), limited, gaps)

  claim round_dating(dates, step, start, items, gaps)
    == round_dating(dates, step, start, limited, gaps)

  ours = round_dating(dates, step, start, items, gaps)
  theirs = round_dating(dates, step, start, limited, gaps)
  wide = pinned_windows(dates, step, items, gaps)
  narrow = pinned_windows(dates, step, limited, gaps)
  prove lies_within(ours, narrow)
  lows = narrow.map(window => window.low)
  highs = narrow.map(window => window.high)
  prove is_valid(lows, items, gaps) and keeps_multiples(lows, dates, step)
  prove is_valid(highs, items, gaps) and keeps_multiples(highs, dates, step)
  prove every i in 0..dates.size { ours[i] == theirs[i] } by {
    roundings_agree(i, ours, wide, theirs, narrow, dates, step, start, gaps)
  }
}

proof fn roundings_agree(
  at: Int,
  ours: [Int],
  wide: [Window],
  theirs: [Int],
  narrow: [Window],
  dates: [Int],
  step: Step,
  start: Int,
  gaps: [Gap],
) {
  require is_rounding(ours, dates, step, start, wide, gaps)
  require is_rounding(theirs, dates, step, start, narrow, gaps)
  require 0 <= at < dates.size, dates.size == wide.size == narrow.size, lies_within(ours, narrow)
  require every i, window in narrow { wide[i].has(window.low) and wide[i].has(window.high) }
  decreases (at - start).abs()

  claim ours[at] == theirs[at]

  if at > start {
    roundings_agree(at - 1, ours, wide, theirs, narrow, dates, step, start, gaps)
  }

  if at < start {
    roundings_agree(at + 1, ours, wide, theirs, narrow, dates, step, start, gaps)
  }
}

proof fn dating_leaves_no_conflict(dates: [Int], items: [Range], gaps: [Gap]) {
  require is_well_formed(items, gaps), is_valid(dates, items, gaps)
  claim has_no_clash_before(:conflict, items.size, items, gaps)

  prove every last in 0..items.size {
    every first in 0..last { miss(:conflict, first, last, items, gaps) <= 0 }
  } by {
    gaps_add_up(gaps, dates, first, last)
  }
}
