// The terms in which the core and the tails are shown to fit together.

part of estimates

spec fn only(date: Int) -> Window { Window { low: date, high: date } }

// Wherever a walk has got to, it can cross the next gap into the next window.
spec fn can_walk(from: Int, direction: Direction, windows: [Window], gaps: [Gap]) -> Bool {
  windows.size == gaps.size and every i, gap in gaps {
    here = windows.get(i - 1) else only(from)
    gap.makes_sense() and windows[i].low <= windows[i].high and match direction {
      :forward => leads_into(here, gap, windows[i])
      :backward => follows_from(windows[i], gap, here)
    }
  }
}

spec fn is_walk(
  dates: [Int],
  from: Int,
  direction: Direction,
  windows: [Window],
  gaps: [Gap],
) -> Bool {
  dates.size <= windows.size and dates.size <= gaps.size and every i, date in dates {
    windows[i].has(date)
      and gaps[i].allows(direction.sign() * (date - (dates.get(i - 1) else from)))
  }
}

proof fn spacing_exists(dates: [Int], start: Int, end: Int, windows: [Window], gaps: [Gap]) {
  require is_spacing(dates, start, end, windows, gaps), dates.size <= max_items
  claim any some_dates: List<Int> { is_spacing(some_dates, start, end, windows, gaps) }
}
