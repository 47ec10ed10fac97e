// What follows for a whole dating from how each item is rounded. Both go by induction from start.

part of rounding

// If the multiples together are a dating, each item gets its own.
pub proof fn multiple_is_taken(
  at: Int,
  rounded: [Int],
  dates: [Int],
  step: Step,
  start: Int,
  windows: [Window],
  gaps: [Gap],
) {
  require is_rounding(rounded, dates, step, start, windows, gaps), 0 <= at < dates.size
  require is_dating(dates.map(date => multiple_for(date, step)), windows, gaps)
  decreases (at - start).abs()

  claim rounded[at] == multiple_for(dates[at], step)

  if at > start {
    multiple_is_taken(at - 1, rounded, dates, step, start, windows, gaps)
  }

  if at < start {
    multiple_is_taken(at + 1, rounded, dates, step, start, windows, gaps)
  }
}

// Only the dates and windows from start up to an item decide how it's rounded.
pub proof fn roundings_agree(
  at: Int,
  ours: [Int],
  our_dates: [Int],
  our_windows: [Window],
  theirs: [Int],
  their_dates: [Int],
  their_windows: [Window],
  step: Step,
  start: Int,
  gaps: [Gap],
) {
  require is_rounding(ours, our_dates, step, start, our_windows, gaps)
  require is_rounding(theirs, their_dates, step, start, their_windows, gaps)
  require 0 <= start <= at <= gaps.size, ours.size == theirs.size == gaps.size + 1
  require our_windows.size == their_windows.size == gaps.size + 1
  require every i in start..at + 1 {
    our_dates[i] == their_dates[i] and our_windows[i] == their_windows[i]
  }

  claim ours[at] == theirs[at]

  if at > start {
    roundings_agree(
      at - 1,
      ours,
      our_dates,
      our_windows,
      theirs,
      their_dates,
      their_windows,
      step,
      start,
      gaps,
    )
  }
}
