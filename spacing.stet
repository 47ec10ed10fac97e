// Spaces items between two fixed dates, in proportion to the weights as nearly as the clues allow.
//
// The answer minimizes the sum of size² / weight over the gaps. That's how a row of springs comes
// to rest: all the gaps share one pace, which only changes at an item that's pressed against a side
// of its window. A forward pass finds the paces at which each item would be pressed, and a backward
// pass then follows the pace from the end. It takes O(n log n) time.

import ./clues { Gap }
import ./curve { Curve }
import ./pace { Length, Pace, standstill }
import ./windows { Window }

// Returns a date for each window. The gaps run from start, through the windows, to end, and there
// has to be some way to satisfy them all. Dates are rounded to the nearest, with ties going
// earlier.
pub fn spread(start: Int, end: Int, windows: [Window], gaps: [Gap]) -> List<Int> {
  require gaps.size == windows.size + 1
  claim result.size == windows.size

  var curve = Curve(start)
  var limits = List<PaceLimits>()
  for at, window in windows { limits.push(advance(edit curve, gaps[at], window)) }
  var pace = advance(edit curve, gaps[windows.size], Window { low: end, high: end }).lowest

  var dates = List.filled(windows.size, 0)
  var anchor = end, to_anchor = Length {}
  for at in reverse 0..windows.size {
    to_anchor.add(gaps[at + 1], pace)
    dates[at] = Int(to_anchor.date_from(anchor, :backward, pace))
    if limits[at].passed_by(pace) is some(limit) {
      pace = limit
      anchor = dates[at]
      to_anchor = Length {}
    }
  }

  dates
}

// The paces at which the gaps before an item would put it at the two sides of its window.
type PaceLimits { lowest: Pace, highest: Pace? }

fn PaceLimits.passed_by(self, pace: Pace) -> Pace? {
  if pace.is_below(@lowest) { return @lowest }
  highest = try @highest
  if highest.is_below(pace) { highest } else { none }
}

// Moves the curve on to the next item.
fn advance(edit curve: Curve, gap: Gap, window: Window) -> PaceLimits {
  curve.add_gap(gap)
  PaceLimits {
    lowest: if curve.bottom < window.low { curve.raise_bottom(window.low) } else { standstill },
    highest: if curve.top > window.high { curve.lower_top(window.high) } else { none },
  }
}
