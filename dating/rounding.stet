// Rounds a valid dating to multiples of a step, wherever that leaves it valid.

must not panic

part proofs/rounding

import ../clues { Gap, Range, gaps_add_up, is_valid, is_well_formed }
import ../conflicts { has_no_clash_before, miss }
import ../magnitudes { max_items }
import ./windows { Window, are_tight, is_dating, lies_within, tighten }

// Estimates are rounded to multiples of this, which is in the same unit as the dates.
pub type Step = Int where it >= 1

// Works outward from the item at start, and never moves a date that's already a multiple. The
// windows are tight, so whatever date one item gets, there's always one left for the next.
pub fn round_dating(
  dates: [Int],
  step: Step,
  start: Size,
  items: [Range],
  gaps: [Gap],
) -> List<Int> {
  proved require is_well_formed(items, gaps) and is_valid(dates, items, gaps)
  proved require dates.is_empty() or start < dates.size

  claim is_rounding(result, dates, step, start, pinned_windows(dates, step, items, gaps), gaps)
  claim is_valid(result, items, gaps)
  claim every i, date in dates { 2 * (result[i] - date).abs() <= step }
  claim keeps_multiples(result, dates, step)

  var rounded = copy dates
  if step == 1 or dates.is_empty() { return rounded }

  windows = pinned_windows(dates, step, items, gaps)
  rounded[start] = round_within(windows[start], dates[start], step)
  for at in start..gaps.size {
    invariant every i in start..at + 1 {
      is_rounded_at(i, rounded, dates, step, start, windows, gaps)
        and 2 * (rounded[i] - dates[i]).abs() <= step
    }

    allowed = windows[at + 1].after(rounded[at], gaps[at])
    rounded[at + 1] = round_within(allowed, dates[at + 1], step)
  }

  for at in reverse 0..start {
    invariant every i in at..dates.size {
      is_rounded_at(i, rounded, dates, step, start, windows, gaps)
        and 2 * (rounded[i] - dates[i]).abs() <= step
    }

    allowed = windows[at].before(rounded[at + 1], gaps[at])
    rounded[at] = round_within(allowed, dates[at], step)
  }

  rounded
}

// The dates that each item can have, if those that are already multiples count as exact.
fn pinned_windows(dates: [Int], step: Step, items: [Range], gaps: [Gap]) -> List<Window> {
  proved require is_well_formed(items, gaps) and is_valid(dates, items, gaps)

  claim are_tight(result, items, gaps) and lies_within(dates, result)
  claim every i, date in dates {
    if date.floor_mod(step) == 0 { result[i].low == date and result[i].high == date }
  }

  claim every others: List<Int> {
    if is_valid(others, items, gaps) and keeps_multiples(others, dates, step) {
      lies_within(others, result)
    }
  }

  pinned = List.filled_by(items.size, at => {
    if dates[at].floor_mod(step) == 0 { Range.exactly(dates[at]) } else { items[at] }
  })

  proof dating_leaves_no_conflict(dates, pinned, gaps)
  tighten(pinned, gaps) catch _ { panic("the dates are still a valid dating") }
}

// If the nearest multiple isn't allowed, the date moves only as far as it has to.
fn round_within(allowed: Window, date: Int, step: Step) -> Int {
  multiple = nearest_multiple(date, step)
  if allowed.low <= multiple <= allowed.high { Int(multiple) } else { allowed.nearest(date) }
}

// A tie goes to the earlier one. It may be beyond the ends of Int.
fn nearest_multiple(date: Int, step: Step) -> i128 {
  claim result == multiple_for(date, step)

  excess = date.floor_mod(step)
  below = i128(date) - excess
  if excess <= step - excess { below } else { below + step }
}

// The multiple of the step that's nearest to the date, or the earlier one on a tie.
pub spec fn multiple_for(date: Int, step: Step) -> Int {
  claim result.floor_mod(step) == 0 and -step < 2 * (date - result) <= step
  claim if date.floor_mod(step) == 0 { result == date }

  (date + (step - 1) / 2).floor_div(step) * step
}

// Each of the dates that's a multiple of the step is the same in the others.
spec fn keeps_multiples(others: [Int], dates: [Int], step: Step) -> Bool {
  others.size == dates.size and every i, date in dates {
    if date.floor_mod(step) == 0 { others[i] == date }
  }
}

spec fn is_rounding(
  rounded: [Int],
  dates: [Int],
  step: Step,
  start: Int,
  windows: [Window],
  gaps: [Gap],
) -> Bool {
  rounded.size == dates.size
    and every i in 0..dates.size { is_rounded_at(i, rounded, dates, step, start, windows, gaps) }
}

// Whether the item's window allows this date, and so does its gap to the neighbor nearer to start.
spec fn is_open(
  at: Int,
  date: Int,
  rounded: [Int],
  start: Int,
  windows: [Window],
  gaps: [Gap],
) -> Bool {
  rounded.size == windows.size == gaps.size + 1
    and 0 <= at < rounded.size
    and 0 <= start < rounded.size
    and windows[at].has(date)
    and (if at > start { gaps[at - 1].allows(date - rounded[at - 1]) })
    and if at < start { gaps[at].allows(rounded[at + 1] - date) }
}

// The item has its multiple if that's open to it, and otherwise the nearest date that is.
spec fn is_rounded_at(
  at: Int,
  rounded: [Int],
  dates: [Int],
  step: Step,
  start: Int,
  windows: [Window],
  gaps: [Gap],
) -> Bool {
  if not (0 <= at < rounded.size == dates.size) { return false }
  (date, multiple) = (rounded[at], multiple_for(dates[at], step))
  is_open(at, date, rounded, start, windows, gaps)
    and if is_open(at, multiple, rounded, start, windows, gaps) {
      date == multiple
    } else {
      date == dates[at]
        or not is_open(at, date + (dates[at] - date).sign(), rounded, start, windows, gaps)
    }
}
