// What the forward pass tells the backward pass about each item.

part of spacing

spec fn PaceLimits.are_right(self, before: Curve, gap: Gap, window: Window, after: Curve) -> Bool {
  every pace: Pace {
    if pace.time >= 0 { @are_right_at(pace, before, gap, window, after) }
  }
}

// Past a limit, the item rests on a side of its window, and the limit is the pace that carries it
// there. Between the limits, it rests wherever the gap carries it.
spec fn PaceLimits.are_right_at(
  self,
  pace: Pace,
  before: Curve,
  gap: Gap,
  window: Window,
  after: Curve,
) -> Bool {
  window.low * pace.weight <= after.at(pace) <= window.high * pace.weight
    and if pace.lead(@lowest) < 0 {
      after.at(pace) == window.low * pace.weight and is_carried_to(window.low, before, gap, @lowest)
    } else if @highest is some(highest) and pace.lead(highest) > 0 {
      after.at(pace) == window.high * pace.weight
        and is_carried_to(window.high, before, gap, highest)
    } else {
      after.at(pace) == before.at(pace) + pace.size_of(gap)
    }
}

spec fn is_carried_to(date: Int, before: Curve, gap: Gap, pace: Pace) -> Bool {
  pace.time >= 0 and before.at(pace) + pace.size_of(gap) == date * pace.weight
}

proof fn whole_date_keeps_window(pace: Pace, exact: Int, date: Int, window: Window) {
  require pace.rounds_to(exact, date)
  claim if window.low * pace.weight <= exact <= window.high * pace.weight { window.has(date) }
}
