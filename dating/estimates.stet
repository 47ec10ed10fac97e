// Chooses one valid dating.
//
// The core of the list is the items that clues enclose. It's spaced first, and the tails on each
// side continue at its pace. A clue in a tail is only a limit, which holds back what would pass it.

must not panic

part proofs/estimates

import ../clues { Gap, Range, are_outermost_closed, is_valid, is_well_formed }
import ../conflicts { OutOfRange, has_no_clash_before }
import ../magnitudes { max_items }
import ./bounds { bounds_of }
import ./pace { Direction, Length, Pace, half, whole_dates_keep_gap }
import ./spacing { is_spacing, spread }
import ./windows { Window, are_linked, are_tight, follows_from, is_dating, leads_into, tighten }

// The core's first and last items. If clues enclose nothing, one item stands in for it.
pub data Core { first: Size, last: Size }

// All that's worked out for a list before a step rounds its estimates.
pub data Placement { windows: List<Window>, bounds: List<Range>, core: Core, estimates: List<Int> }

pub fn place(items: [Range], gaps: [Gap]) -> Placement fails OutOfRange {
  proved require is_well_formed(items, gaps)
  proved require has_no_clash_before(:conflict, items.size, items, gaps)

  windows = tighten(items, gaps)
  bounds = bounds_of(windows, items, gaps)
  core = core_of(items)
  estimates = estimate(core, items, gaps, windows, bounds)
  Placement { windows, bounds, core, estimates }
}

fn estimate(
  core: Core,
  items: [Range],
  gaps: [Gap],
  windows: [Window],
  bounds: [Range],
) -> List<Int> {
  proved require are_tight(windows, items, gaps) and bounds.size == items.size
  proved require items.is_empty() or core.first <= core.last < items.size

  claim is_valid(result, items, gaps)
  claim items.is_empty() or is_dating(result, windows, gaps)

  // The items of the core are spaced from their own windows and gaps alone.
  claim if core.first < core.last < items.size {
    result[core.first..core.last + 1]
      == spread_core(windows[core.first..core.last + 1], gaps[core.first..core.last])
  }

  if items.is_empty() { return [] }
  Core { first, last } = core
  enclosed: List<Int> = if first == last {
    [windows[first].nearest(middle_of(bounds[first]))]
  } else {
    spread_core(windows[first..last + 1], gaps[first..last])
  }

  pace = average_pace(enclosed, gaps[first..last])
  leading = spread_leading(enclosed[0], pace, windows[..first], gaps[..first])
  trailing = spread_trailing(enclosed[enclosed.size - 1], pace, windows[last + 1..], gaps[last..])
  leading + enclosed + trailing
}

fn core_of(items: [Range]) -> Core {
  claim if items.size > 0 { result.first <= result.last < items.size }
  claim every first: Int, last: Int {
    if are_outermost_closed(first, last, items) { result.first == first and result.last == last }
  }

  if items.find_where(is_closed) is some(first_closed)
      and items.find_last_where(is_closed) is some(last_closed)
      and first_closed < last_closed {
    return Core { first: first_closed, last: last_closed }
  }

  // With fewer than two closed ranges there's no other pace to go by, so one-sided clues count.
  last = items.find_last_where(item => item.latest is not none) else 0
  first = items.find_where(item => item.earliest is not none) else last
  Core { first, last: max(first, last) }
}

fn is_closed(item: Range) -> Bool { item.earliest is not none and item.latest is not none }

// With no bound at all, dates only mean something relative to each other, and are counted from 0.
fn middle_of(range: Range) -> Int {
  if range.earliest is some(earliest) and range.latest is some(latest) {
    return midpoint(earliest, latest)
  }

  range.earliest else range.latest else 0
}

fn midpoint(low: Int, high: Int) -> Int { Int((i128(low) + high).floor_div(2)) }

// The margin at each end is spaced as one more gap, so three letters from one year divide it into
// quarters. If the outer windows are far apart, the gaps between them take it all, which leaves
// those items on their inner edges.
fn spread_core(windows: [Window], gaps: [Gap]) -> List<Int> {
  proved require gaps.size > 0 and windows.size == gaps.size + 1
  proved require every i, gap in gaps { are_linked(windows[i], gap, windows[i + 1]) }

  claim is_dating(result, windows, gaps)

  before = Gap { weight: gaps[0].weight }
  after = Gap { weight: gaps[gaps.size - 1].weight }
  proof spacing_exists(
    windows.map(window => window.low),
    windows[0].low,
    windows[windows.size - 1].high,
    windows,
    [before] + gaps + [after],
  )
  spread(windows[0].low, windows[windows.size - 1].high, windows, [before] + gaps + [after])
}

fn average_pace(dates: [Int], gaps: [Gap]) -> Pace? {
  proved require dates.size == gaps.size + 1

  if gaps.is_empty() { return none }
  Pace { time: i128(dates[gaps.size]) - dates[0], weight: gaps.sum(gap => i128(gap.weight)) }
}

fn spread_leading(end: Int, pace: Pace?, windows: [Window], gaps: [Gap]) -> List<Int> {
  proved require can_walk(end, :backward, windows.reversed(), gaps.reversed())
  claim is_dating(result + [end], windows + [only(end)], gaps)

  if windows.is_empty() { return [] }
  (start, walk) = extrapolate(end, :backward, pace, windows.reversed(), gaps.reversed())
  proof spacing_exists(walk.reversed()[1..], start, end, windows[1..], gaps)
  [start] + spread(start, end, windows[1..], gaps)
}

fn spread_trailing(start: Int, pace: Pace?, windows: [Window], gaps: [Gap]) -> List<Int> {
  proved require can_walk(start, :forward, windows, gaps)
  claim is_dating([start] + result, [only(start)] + windows, gaps)

  if windows.is_empty() { return [] }
  (end, walk) = extrapolate(start, :forward, pace, windows, gaps)
  proof spacing_exists(walk[..windows.size - 1], start, end, windows[..windows.size - 1], gaps)
  spread(start, end, windows[..windows.size - 1], gaps) + [end]
}

// Walks outward from the core across each gap and into each window, and returns the last date.
// A core of one item has no pace, so then each gap takes the middle of its limits, or its least.
// For proofs, it also returns every date on the way.
fn extrapolate(
  from: Int,
  direction: Direction,
  core_pace: Pace?,
  windows: [Window],
  gaps: [Gap],
) -> (Int, ProofOnly<List<Int>>) {
  proved require can_walk(from, direction, windows, gaps)
  claim result.1.size == gaps.size and is_walk(result.1, from, direction, windows, gaps)
  claim result.0 == (result.1.last() else from)

  pace = core_pace else half
  var date = from, anchor = from, from_anchor = Length {}
  var walk: ProofOnly<List<Int>> = proof_only([])
  for at, gap in gaps {
    invariant walk.size == at and date == (walk.last() else from)
    invariant from_anchor.is_within(at, pace)

    // Each date is rounded from the anchor, and not from the date before it.
    invariant pace.rounds_to(
      anchor * pace.weight + direction.sign() * from_anchor.scaled(pace),
      date,
    )

    spec length = from_anchor.scaled(pace)
    if core_pace is none { from_anchor.add_middle(gap) } else { from_anchor.add(gap, pace) }

    wanted = from_anchor.date_from(anchor, direction, pace)
    proof if direction is :forward {
      whole_dates_keep_gap(
        pace,
        anchor * pace.weight + length,
        date,
        anchor * pace.weight + from_anchor.scaled(pace),
        wanted,
        gap,
      )
    } else {
      whole_dates_keep_gap(
        pace,
        anchor * pace.weight - from_anchor.scaled(pace),
        wanted,
        anchor * pace.weight - length,
        date,
        gap,
      )
    }

    date = windows[at].nearest(wanted)
    walk = proof_only(walk + [date])
    if date != wanted {
      anchor = date
      from_anchor = Length {}
    }
  }

  (date, walk)
}
