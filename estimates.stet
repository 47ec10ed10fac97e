// Chooses one valid dating.
//
// The core of the list runs from the first item that has an earliest date to the last that has a
// latest, so clues enclose it. It's spaced first, and the tails on each side continue at its pace.

import ./clues { Gap, Range, is_valid }
import ./pace { Direction, Length, Pace, half }
import ./spacing { spread }
import ./windows { Window, are_tight }

pub fn estimate(items: [Range], gaps: [Gap], windows: [Window], bounds: [Range]) -> List<Int> {
  proved require are_tight(windows, items, gaps)
  claim is_valid(result, items, gaps)

  if items.is_empty() { return [] }

  // The proposal should be valid already, and tests check that this loop moves nothing. It's here
  // so that a valid answer doesn't depend on the spacing's arithmetic, which isn't proved.
  proposal = propose(items, gaps, windows, bounds)
  var dates: List<Int> = [windows[0].nearest(proposal[0])]
  for at, gap in gaps {
    invariant dates.size == at + 1
    invariant every i in 0..at + 1 { windows[i].has(dates[i]) }
    invariant every i in 0..at { gaps[i].allows(dates[i + 1] - dates[i]) }

    dates.push(windows[at + 1].after(dates[at], gap).nearest(proposal[at + 1]))
  }

  dates
}

fn propose(items: [Range], gaps: [Gap], windows: [Window], bounds: [Range]) -> List<Int> {
  (first, last) = core_of(items)
  core: List<Int> = if first == last {
    [windows[first].nearest(middle_of(bounds[first]))]
  } else {
    spread_core(windows[first..last + 1], gaps[first..last])
  }

  pace = average_pace(core, gaps[first..last])
  leading = spread_leading(core[0], pace, windows[..first], gaps[..first])
  trailing = spread_trailing(core[core.size - 1], pace, windows[last + 1..], gaps[last..])
  leading + core + trailing
}

// Returns the core's first and last items. If clues enclose nothing, one item stands in for it.
fn core_of(items: [Range]) -> (Size, Size) {
  last = items.find_last_where(item => item.latest is not none) else 0
  first = items.find_where(item => item.earliest is not none) else last
  (first, max(first, last))
}

// With no bound at all, dates only mean something relative to each other, and are counted from 0.
fn middle_of(range: Range) -> Int {
  if range.earliest is some(earliest) and range.latest is some(latest) {
    return midpoint(earliest, latest)
  }

  range.earliest else range.latest else 0
}

fn midpoint(low: Int, high: Int) -> Int { Int((i128(low) + high).floor_div(2)) }

// A margin at each end keeps the outer items off the edges, so that three letters from one year
// divide it into quarters.
fn spread_core(windows: [Window], gaps: [Gap]) -> List<Int> {
  before = Gap { weight: gaps[0].weight }
  after = Gap { weight: gaps[gaps.size - 1].weight }
  spread(windows[0].low, windows[windows.size - 1].high, windows, [before] + gaps + [after])
}

fn average_pace(dates: [Int], gaps: [Gap]) -> Pace? {
  if gaps.is_empty() { return none }
  Pace { time: i128(dates[gaps.size]) - dates[0], weight: gaps.sum(gap => i128(gap.weight)) }
}

fn spread_leading(end: Int, pace: Pace?, windows: [Window], gaps: [Gap]) -> List<Int> {
  if windows.is_empty() { return [] }
  start = extrapolate(end, :backward, pace, windows.reversed(), gaps.reversed())
  [start] + spread(start, end, windows[1..], gaps)
}

fn spread_trailing(start: Int, pace: Pace?, windows: [Window], gaps: [Gap]) -> List<Int> {
  if windows.is_empty() { return [] }
  end = extrapolate(start, :forward, pace, windows, gaps)
  spread(start, end, windows[..windows.size - 1], gaps) + [end]
}

// Walks outward from the core across each gap and into each window, and returns the last date.
// A core of one item has no pace, so then each gap takes the middle of its limits, or its least.
fn extrapolate(
  from: Int,
  direction: Direction,
  core_pace: Pace?,
  windows: [Window],
  gaps: [Gap],
) -> Int {
  pace = core_pace else half
  var date = from, anchor = from, from_anchor = Length {}
  for at, gap in gaps {
    if core_pace is none { from_anchor.add_middle(gap) } else { from_anchor.add(gap, pace) }

    wanted = from_anchor.date_from(anchor, direction, pace)
    date = windows[at].nearest(wanted)
    if date != wanted {
      anchor = date
      from_anchor = Length {}
    }
  }

  date
}
