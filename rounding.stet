// Rounds a valid dating to multiples of a step, wherever that leaves it valid.

must not panic

import ./clues { Gap }
import ./windows { Window }

// Estimates are rounded to multiples of this, which is in the same unit as the dates.
pub type Step = Int where it >= 1

// Works outward from the item at start, so that no item is moved by one that's further out. The
// windows are tight, so whatever date one item gets, there's always one left for the next.
pub fn round_dating(
  take dates: List<Int>,
  step: Step,
  start: Size,
  windows: [Window],
  gaps: [Gap],
) -> List<Int> {
  if step == 1 or dates.is_empty() { return dates }

  var rounded = dates
  rounded[start] = round_within(windows[start], rounded[start], step)
  for at in start..gaps.size {
    allowed = windows[at + 1].after(rounded[at], gaps[at])
    rounded[at + 1] = round_within(allowed, rounded[at + 1], step)
  }

  for at in reverse 0..start {
    allowed = windows[at].before(gaps[at], Window { low: rounded[at + 1], high: rounded[at + 1] })
    rounded[at] = round_within(allowed, rounded[at], step)
  }

  rounded
}

// If the nearest multiple isn't allowed, the date moves only as far as it has to.
fn round_within(allowed: Window, date: Int, step: Step) -> Int {
  multiple = nearest_multiple(date, step)
  if allowed.low <= multiple <= allowed.high { Int(multiple) } else { allowed.nearest(date) }
}

// A tie goes to the earlier one. It may be beyond the ends of Int.
fn nearest_multiple(date: Int, step: Step) -> i128 {
  excess = date.floor_mod(step)
  below = i128(date) - excess
  if excess <= step - excess { below } else { below + step }
}
