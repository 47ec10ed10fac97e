// Spaces items between two fixed dates, in proportion to the weights as nearly as the clues allow.
//
// The answer minimizes the sum of size² / weight over the gaps. That's how a row of springs comes
// to rest: all the gaps share one pace, which only changes at an item that's pressed against a side
// of its window. A forward pass finds the paces at which each item would be pressed, and a backward
// pass then follows the pace from the end. It takes O(n log n) time.

import ./bends { Bend, Bends, Entry }
import ./clues { Gap }
import ./pace { Length, Pace, at_least_size, at_most_size, most_size, standstill }
import ./windows { Window }

// Returns a date for each window. The gaps run from start, through the windows, to end, and there
// has to be some way to satisfy them all. Dates are rounded to the nearest, with ties going
// earlier.
pub fn spread(start: Int, end: Int, windows: [Window], gaps: [Gap]) -> List<Int> {
  require gaps.size == windows.size + 1
  claim result.size == windows.size

  var curve = Curve { bottom: start, top: start }
  var limits = List<PaceLimits>()
  for at, window in windows { limits.push(curve.advance(gaps[at], window)) }
  var pace = curve.advance(gaps[windows.size], Window { low: end, high: end }).lowest

  var dates = List.filled(windows.size, 0)
  var anchor = end, to_anchor = Length {}
  for at in reverse 0..windows.size {
    to_anchor.add(gaps[at + 1], pace)
    dates[at] = Int(to_anchor.date_from(anchor, :backward, pace))
    if limits[at].passed_by(pace) is some(limit) {
      pace = limit
      anchor = dates[at]
      to_anchor = Length {}
    }
  }

  dates
}

// The paces at which the gaps before an item would put it at the two sides of its window.
type PaceLimits { lowest: Pace, highest: Pace? }

fn PaceLimits.passed_by(self, pace: Pace) -> Pace? {
  if pace.is_below(@lowest) { return @lowest }
  highest = try @highest
  if highest.is_below(pace) { highest } else { none }
}

// Where the newest item comes to rest, as a function of the pace after it. It rises from bottom to
// top in straight lines, which meet at bends.
type Curve { bottom: i128, top: i128, bends: Bends = Bends() }

// The pace at which one of the curve's lines would reach some date. Unlike a Pace, it has no weight
// while the line is flat.
type Crossing { time: i128, weight: i128 = 0 }

fn Crossing.pace(self) -> Pace { Pace { time: @time, weight: @weight } }

// Moves on to the next item.
fn Curve.advance(edit self, gap: Gap, window: Window) -> PaceLimits {
  @bottom += gap.least
  @top += most_size(gap)
  @bends.add(Bend { pace: at_least_size(gap), sign: 1 })
  @bends.add(Bend { pace: at_most_size(gap), sign: -1 })
  PaceLimits {
    lowest: if @bottom < window.low { @raise_bottom(window.low) } else { standstill },
    highest: if @top > window.high { @lower_top(window.high) } else { none },
  }
}

// Flattens the part of the curve that's below date, and returns the pace at which that part ends.
fn Curve.raise_bottom(edit self, date: Int) -> Pace {
  require @bottom < date <= @top

  var crossing = Crossing { time: date - @bottom }
  while @bends.lowest() is some(Entry { id, bend })
      and (crossing.weight <= 0 or bend.pace.is_below(crossing.pace())) {
    decreases @bends.slots.count(slot => slot is not none)

    @bends.remove(id)
    crossing.time += bend.sign * bend.pace.time
    crossing.weight += bend.sign * bend.pace.weight
  }

  @bottom = date
  @bends.add(Bend { pace: crossing.pace(), sign: 1 })
  crossing.pace()
}

// Flattens the part of the curve that's above date, and returns the pace at which that part starts.
fn Curve.lower_top(edit self, date: Int) -> Pace {
  require @bottom <= date < @top

  var crossing = Crossing { time: date - @top }
  while @bends.highest() is some(Entry { id, bend })
      and (crossing.weight <= 0 or crossing.pace().is_below(bend.pace)) {
    decreases @bends.slots.count(slot => slot is not none)

    @bends.remove(id)
    crossing.time -= bend.sign * bend.pace.time
    crossing.weight -= bend.sign * bend.pace.weight
  }

  @top = date
  @bends.add(Bend { pace: crossing.pace(), sign: -1 })
  crossing.pace()
}
