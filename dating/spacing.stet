// Spaces items between two fixed dates, in proportion to the weights as nearly as the clues allow.
//
// The answer minimizes the sum of size² / weight over the gaps. That's how a row of springs comes
// to rest: all the gaps share one pace, which only changes at an item that's pressed against a side
// of its window. A forward pass finds the paces at which each item would be pressed, and a backward
// pass then follows the pace from the end. It takes O(n log n) time.

must not panic

part proofs/spacing

import ../clues { Gap }
import ./curve { Curve }
import ./pace { Length, Pace, most_size, whole_dates_keep_gap, standstill }
import ./windows { Window }

// Returns a date for each window. The gaps run from start, through the windows, to end. Dates are
// rounded to the nearest, with ties going earlier.
pub fn spread(start: Int, end: Int, windows: [Window], gaps: [Gap]) -> List<Int> {
  require gaps.size == windows.size + 1
  proved require every gap in gaps { gap.makes_sense() }
  proved require any dates: List<Int> { is_spacing(dates, start, end, windows, gaps) }

  claim result.size == windows.size
  claim is_spacing(result, start, end, windows, gaps)

  // They're rounded from a spacing that's in proportion to the weights wherever that's allowed.
  claim any chain: Chain {
    chain.is_at_rest(start, end, windows, gaps) and chain.rounds_to(result)
  }

  var curve = Curve(start)
  var limits = List<PaceLimits>()

  // The curve before each gap, and after the newest.
  spec var curves = [curve][..]
  for at, window in windows {
    invariant limits.size == at and curves.size == at + 1 and identical(curves[at], curve)
    invariant every pace: Pace { curves[0].at(pace) == start * pace.weight }
    invariant every i in 0..at {
      limits[i].are_right(curves[i], gaps[i], windows[i], curves[i + 1])
    }

    invariant every dates: List<Int> {
      if is_spacing(dates, start, end, windows, gaps) {
        curve.bottom <= date_before(at, start, dates) <= curve.top
      }
    }

    limits.push(advance(edit curve, gaps[at], window))
    spec curves = curves + [curve]
  }

  var pace = advance(edit curve, gaps[windows.size], Window { low: end, high: end }).lowest

  var dates = List.filled(windows.size, 0)
  var anchor = end, to_anchor = Length {}

  // The exact spacing of the gaps from at onward, which the dates are rounded from.
  spec var springs = [Spring { pace, to: end * pace.weight }][..]
  for at in reverse 0..windows.size {
    invariant dates.size == windows.size and springs.size == windows.size - at + 1
    invariant pace.time >= 0 and to_anchor.is_within(windows.size - at, pace)
    invariant springs[0].pace == pace
      and springs[0].to == anchor * pace.weight - to_anchor.scaled(pace)
    invariant springs[0].from(gaps[at]) == curves[at].at(pace)
    invariant springs[springs.size - 1].ends_at(end)
    invariant every i in at..windows.size {
      springs[i - at].meets(windows[i], springs[i - at + 1], gaps[i + 1])
        and springs[i - at].pace.rounds_to(springs[i - at].to, dates[i])
        and windows[i].has(dates[i])
        and gaps[i + 1].allows(date_after(i + 1, end, dates) - dates[i])
    }

    spec next = springs[0]
    spec exact = curves[at + 1].at(pace)
    prove limits[at].are_right_at(pace, curves[at], gaps[at], windows[at], curves[at + 1])
    to_anchor.add(gaps[at + 1], pace)
    date = to_anchor.date_from(anchor, :backward, pace)
    proof whole_date_keeps_window(pace, exact, date, windows[at])
    proof whole_dates_keep_gap(
      pace,
      exact,
      date,
      next.to,
      date_after(at + 1, end, dates),
      gaps[at + 1],
    )
    dates[at] = Int(date)
    if limits[at].passed_by(pace) is some(limit) {
      proof whole_date_keeps_window(pace, exact, date, Window {
        low: windows[at].low,
        high: windows[at].low,
      })

      proof whole_date_keeps_window(pace, exact, date, Window {
        low: windows[at].high,
        high: windows[at].high,
      })

      pace = limit
      anchor = dates[at]
      to_anchor = Length {}
    }

    spec spring = Spring { pace, to: anchor * pace.weight - to_anchor.scaled(pace) }
    prove spring.meets(windows[at], next, gaps[at + 1])
    spec springs = [spring] + springs
  }

  proof whole_dates_keep_gap(
    pace,
    start * pace.weight,
    start,
    springs[0].to,
    date_after(0, end, dates),
    gaps[0],
  )
  spec chain = Chain { springs }
  prove chain.is_at_rest(start, end, windows, gaps) and chain.rounds_to(dates)
  dates
}

// The paces at which the gaps before an item would put it at the two sides of its window.
type PaceLimits { lowest: Pace, highest: Pace? }

fn PaceLimits.passed_by(self, pace: Pace) -> Pace? {
  if pace.is_below(@lowest) { return @lowest }
  highest = try @highest
  if highest.is_below(pace) { highest } else { none }
}

// Moves the curve on to the next item.
fn advance(edit curve: Curve, gap: Gap, window: Window) -> PaceLimits {
  proved require curve.is_sound() and curve.top <= Int.max_value() and gap.makes_sense()
  proved require max(curve.bottom + gap.least, window.low)
    <= min(curve.top + most_size(gap), window.high)

  claim curve.is_sound()
  claim curve.bottom == max(old curve.bottom + gap.least, window.low)
  claim curve.top == min(old curve.top + most_size(gap), window.high)
  claim result.are_right(old curve, gap, window, curve)
  claim result.lowest.time >= 0
  claim if old curve.bottom + gap.least <= window.low {
    is_carried_to(window.low, old curve, gap, result.lowest)
  }

  spec before = curve
  curve.add_gap(gap)
  spec free = curve
  lowest = if curve.bottom < window.low { curve.raise_bottom(window.low) } else { standstill }
  spec raised = curve
  highest: Pace? = if curve.top > window.high { curve.lower_top(window.high) } else { none }
  prove free.at(standstill) == free.bottom and raised.at(standstill) == raised.bottom
  prove lowest.time >= 0
  prove free.at(lowest) == raised.bottom * lowest.weight
    and raised.at(lowest) == raised.bottom * lowest.weight
  prove if highest is some(limit) { limit.time >= 0 and limit.lead(lowest) >= 0 }

  prove if highest is some(limit) { free.at(limit) == window.high * limit.weight }

  limits = PaceLimits { lowest, highest }
  prove every pace: Pace {
    if pace.time >= 0 { limits.are_right_at(pace, before, gap, window, curve) }
  } by {
    mul_monotonic(window.low, raised.bottom, pace.weight)
  }

  limits
}

// The dates satisfy every window and gap, on the way from start to end.
pub spec fn is_spacing(dates: [Int], start: Int, end: Int, windows: [Window], gaps: [Gap]) -> Bool {
  dates.size == windows.size
    and gaps.size == windows.size + 1
    and (every i, window in windows { window.has(dates[i]) })
    and every i, gap in gaps {
      gap.allows(date_after(i, end, dates) - date_before(i, start, dates))
    }
}

spec fn date_before(gap: Int, start: Int, dates: [Int]) -> Int { dates.get(gap - 1) else start }
spec fn date_after(gap: Int, end: Int, dates: [Int]) -> Int { dates.get(gap) else end }

// A gap before any rounding: its pace, and the scaled date at which it ends.
spec data Spring { pace: Pace, to: Int }
spec data Chain { springs: [Spring] }

spec fn Spring.from(self, gap: Gap) -> Int { @to - @pace.size_of(gap) }
spec fn Spring.ends_at(self, date: Int) -> Bool { @to == date * @pace.weight }

// The next spring starts where this one ends, inside the window. It has the same pace, unless the
// item between them is held back by the side of its window that it's pressed against.
spec fn Spring.meets(self, window: Window, next: Spring, next_gap: Gap) -> Bool {
  @to * next.pace.weight == next.from(next_gap) * @pace.weight
    and window.low * @pace.weight <= @to <= window.high * @pace.weight
    and (if next.pace.lead(@pace) < 0 { @ends_at(window.low) })
    and (if next.pace.lead(@pace) > 0 { @ends_at(window.high) })
}

// The springs run from start to end, and nothing but a window keeps them from sharing one pace.
spec fn Chain.is_at_rest(self, start: Int, end: Int, windows: [Window], gaps: [Gap]) -> Bool {
  @springs.size == gaps.size == windows.size + 1
    and @springs[0].from(gaps[0]) == start * @springs[0].pace.weight
    and @springs[windows.size].ends_at(end)
    and every i, window in windows { @springs[i].meets(window, @springs[i + 1], gaps[i + 1]) }
}

spec fn Chain.rounds_to(self, dates: [Int]) -> Bool {
  @springs.size == dates.size + 1
    and every i, date in dates { @springs[i].pace.rounds_to(@springs[i].to, date) }
}
