// Why a curve's bends give the right dates, and why their sums fit in an i128.

part of curve

// How far the bends have lifted the curve by this pace, scaled.
spec fn rise(slots: [Bend?], pace: Pace) -> Int { slots.sum(slot => lift(slot, pace)) }

spec fn lift(slot: Bend?, pace: Pace) -> Int {
  bend = slot else return 0
  lead = max(pace.lead(bend.pace), 0)
  if bend.sign == 1 { lead } else { -lead }
}

// Past all of its bends, a curve has risen by slope * pace - offset.
spec fn slope(slots: [Bend?]) -> Int { slots.sum(slot => signed_weight(slot)) }
spec fn offset(slots: [Bend?]) -> Int { slots.sum(slot => signed_time(slot)) }

spec fn signed_weight(slot: Bend?) -> Int {
  bend = slot else return 0
  if bend.sign == 1 { bend.pace.weight } else { -bend.pace.weight }
}

spec fn signed_time(slot: Bend?) -> Int {
  bend = slot else return 0
  if bend.sign == 1 { bend.pace.time } else { -bend.pace.time }
}

// A total of all the bends' numbers, which limits any sum of some of them. A new bend adds at most
// max_bulk to it, beyond the bulk of those that it replaces.
spec fn bulk(slots: [Bend?]) -> Int { slots.sum(slot => bulk_of(slot)) }

const max_bulk: i128 = 4 * beyond_any_gap

spec fn bulk_of(slot: Bend?) -> Int {
  bend = slot else return 0
  max(bend.pace.time, -bend.pace.time) + bend.pace.weight
}

spec fn Crossing.bulk(self) -> Int { max(@time, -@time) + max(@weight, -@weight) }

// How far the line is above the date that it's to reach, scaled.
spec fn Crossing.excess(self, pace: Pace) -> Int { @weight * pace.time - @time * pace.weight }

// The curve ends flat at its top, and its numbers are far from overflowing.
spec fn Curve.adds_up(self) -> Bool {
  slope(@bends.slots) == 0
    and offset(@bends.slots) == @bottom - @top
    and bulk(@bends.slots) <= @bends.slots.size * max_bulk
    and Int.min_value() <= @bottom <= @top <= Int.max_value() + beyond_any_gap
}

spec fn Curve.is_bounded(self) -> Bool {
  every pace: Pace {
    @bottom * pace.weight <= @at(pace) <= @top * pace.weight
      and if pace.time <= 0 { @at(pace) == @bottom * pace.weight }
  }
}

spec fn Curve.rises(self) -> Bool {
  opaque
  every low: Pace, high: Pace {
    if low.lead(high) <= 0 { @at(low) * high.weight <= @at(high) * low.weight }
  }
}

// The bends up to last have been removed, and the line stands in for them from there on. It hadn't
// reached date at last.
spec fn is_raised_to(
  last: Pace?,
  line: Crossing,
  slots: [Bend?],
  before: Curve,
  date: Int,
) -> Bool {
  (if last is some(edge) {
    are_at_least(slots, edge) and line.excess(edge) < 0
  } else {
    line.weight == 0 and line.time > 0
  })
    and every pace: Pace {
      if pace.lead(last else pace) >= 0 {
        before.at(pace) == date * pace.weight + line.excess(pace) + rise(slots, pace)
      }
    }
}

// The bends down to last have been removed, which changes nothing below it. The line was still past
// its date at last.
spec fn is_lowered_to(last: Pace?, line: Crossing, slots: [Bend?], before: Curve) -> Bool {
  (if last is some(edge) {
    are_at_most(slots, edge) and line.excess(edge) > 0
  } else {
    line.weight == 0 and line.time < 0
  })
    and every pace: Pace {
      if pace.lead(last else pace) <= 0 { rise(before.bends.slots, pace) == rise(slots, pace) }
    }
}

// Removing the lowest bend bends the line at that pace, where it still hasn't reached date.
proof fn raising_goes_on(
  last: Pace?,
  line: Crossing,
  next: Crossing,
  slots: [Bend?],
  id: Int,
  bend: Bend,
  before: Curve,
  date: Int,
) {
  require is_raised_to(last, line, slots, before, date)
  require 0 <= id < slots.size and slots[id] == bend and are_at_least(slots, bend.pace)
  require line.weight <= 0 or line.excess(bend.pace) < 0
  require next.time == line.time + signed_time(bend),
    next.weight == line.weight + signed_weight(bend)
  claim is_raised_to(bend.pace, next, slots.with_item_at(id, none), before, date)

  if last is some(edge) { excess_changes(line, edge, bend.pace) }
  prove every pace: Pace {
    if pace.lead(bend.pace) >= 0 {
      before.at(pace)
        == date * pace.weight + next.excess(pace) + rise(slots.with_item_at(id, none), pace)
    }
  } by {
    if last is some(edge) { order_is_transitive(edge, bend.pace, pace) }
  }
}

// Once no bend is left below the crossing, the curve reaches date there, and is lower before it.
proof fn raising_ends(
  last: Pace?,
  line: Crossing,
  end: Pace,
  slots: [Bend?],
  before: Curve,
  date: Int,
) {
  require is_raised_to(last, line, slots, before, date), before.rises()
  require end.time == line.time, end.weight == line.weight, are_at_least(slots, end)
  claim before.at(end) == date * end.weight
  claim every pace: Pace {
    (pace.lead(end) < 0) == (before.at(pace) < date * pace.weight)
      and date * pace.weight + rise(slots, pace) + max(pace.lead(end), 0)
        == max(before.at(pace), date * pace.weight)
  }

  edge = last else return
  prove before.at(edge) < date * edge.weight
  prove before.at(end) == date * end.weight
  prove every pace: Pace {
    (pace.lead(end) < 0) == (before.at(pace) < date * pace.weight)
      and date * pace.weight + rise(slots, pace) + max(pace.lead(end), 0)
        == max(before.at(pace), date * pace.weight)
  } by {
    if pace.lead(end) < 0 { nothing_rises_early(slots, end, pace) }
    stays_on_its_side(before, pace, edge, date)
  }
}

// The same two steps, from the top.
proof fn lowering_goes_on(
  last: Pace?,
  line: Crossing,
  next: Crossing,
  slots: [Bend?],
  id: Int,
  bend: Bend,
  before: Curve,
) {
  require is_lowered_to(last, line, slots, before)
  require 0 <= id < slots.size and slots[id] == bend and are_at_most(slots, bend.pace)
  require line.weight <= 0 or line.excess(bend.pace) > 0
  require next.time == line.time - signed_time(bend),
    next.weight == line.weight - signed_weight(bend)
  claim is_lowered_to(bend.pace, next, slots.with_item_at(id, none), before)

  if last is some(edge) { excess_changes(line, bend.pace, edge) }
  prove every pace: Pace {
    if pace.lead(bend.pace) <= 0 {
      rise(before.bends.slots, pace) == rise(slots.with_item_at(id, none), pace)
    }
  } by {
    if last is some(edge) { order_is_transitive(pace, bend.pace, edge) }
  }
}

proof fn lowering_ends(
  last: Pace?,
  line: Crossing,
  start: Pace,
  slots: [Bend?],
  before: Curve,
  date: Int,
) {
  require is_lowered_to(last, line, slots, before), before.rises()
  require start.time == line.time, start.weight == line.weight, are_at_most(slots, start)
  require line.weight == slope(slots), line.time == date - before.bottom + offset(slots)
  claim before.at(start) == date * start.weight
  claim every pace: Pace {
    (pace.lead(start) > 0) == (before.at(pace) > date * pace.weight)
      and before.bottom * pace.weight + rise(slots, pace) - max(pace.lead(start), 0)
        == min(before.at(pace), date * pace.weight)
  }

  edge = last else return
  prove edge.lead(start) > 0
  prove every pace: Pace {
    if pace.lead(start) >= 0 {
      before.bottom * pace.weight + rise(slots, pace) == date * pace.weight + pace.lead(start)
    }
  } by {
    all_rise_in_a_line(slots, start, pace)
  }

  prove before.at(start) == date * start.weight
  prove every pace: Pace {
    (pace.lead(start) > 0) == (before.at(pace) > date * pace.weight)
      and before.bottom * pace.weight + rise(slots, pace) - max(pace.lead(start), 0)
        == min(before.at(pace), date * pace.weight)
  } by {
    stays_on_its_side(before, edge, pace, date)
  }
}

// A line that doesn't rise is no higher at a higher pace.
proof fn excess_changes(line: Crossing, low: Pace, high: Pace) {
  require low.lead(high) <= 0
  claim if line.weight <= 0 and line.excess(low) < 0 { line.excess(high) < 0 }
  claim if line.weight <= 0 and line.excess(high) > 0 { line.excess(low) > 0 }

  prove line.excess(high) * low.weight
    == line.excess(low) * high.weight + line.weight * high.lead(low)
}

// A curve that has reached a date, or passed it, doesn't go back at a higher pace.
proof fn stays_on_its_side(curve: Curve, low: Pace, high: Pace, date: Int) {
  require curve.rises()
  claim if low.lead(high) <= 0 {
    sides_agree(curve.at(low) - date * low.weight, curve.at(high) - date * high.weight)
  }

  if low.lead(high) <= 0 {
    prove curve.at(low) * high.weight <= curve.at(high) * low.weight
  }
}

spec fn sides_agree(low: Int, high: Int) -> Bool {
  (if low >= 0 { high >= 0 }) and (if low > 0 { high > 0 })
}

proof fn nothing_rises_early(slots: [Bend?], first: Pace, pace: Pace) {
  require are_at_least(slots, first), pace.lead(first) <= 0
  claim rise(slots, pace) == 0

  prove every slot in slots { lift(slot, pace) == 0 } by {
    if slot is some(bend) { order_is_transitive(pace, first, bend.pace) }
  }
}

proof fn all_rise_in_a_line(slots: [Bend?], last: Pace, pace: Pace) {
  require are_at_most(slots, last), pace.lead(last) >= 0
  claim rise(slots, pace) == slope(slots) * pace.time - offset(slots) * pace.weight

  slot = slots.last() else return
  all_rise_in_a_line(slots[..slots.size - 1], last, pace)
  if slot is some(bend) { order_is_transitive(bend.pace, last, pace) }
}

proof fn nothing_sums_to_zero(slots: [Bend?]) {
  require every slot in slots { slot is none }
  claim slope(slots) == 0, offset(slots) == 0
}

proof fn bulk_covers(slots: [Bend?], id: Int) {
  require 0 <= id < slots.size
  claim bulk_of(slots[id]) <= bulk(slots)
}

proof fn all_orders_are_transitive() {
  claim every a: Pace, b: Pace, c: Pace {
    if a.lead(b) <= 0 and b.lead(c) <= 0 { a.lead(c) <= 0 }
  } by {
    order_is_transitive(a, b, c)
  }
}

proof fn bends_give_size(gap: Gap, pace: Pace) {
  require gap.makes_sense()
  claim pace.size_of(gap)
    == gap.least * pace.weight
      + max(pace.lead(at_least_size(gap)), 0)
      - max(pace.lead(at_most_size(gap)), 0)
}

proof fn adding_keeps_shape(before: Curve, after: Curve, gap: Gap) {
  require before.is_bounded(), before.rises(), gap.makes_sense()
  require after.bottom == before.bottom + gap.least, after.top == before.top + most_size(gap)
  require every pace: Pace { after.at(pace) == before.at(pace) + pace.size_of(gap) }
  claim after.is_bounded(), after.rises()

  prove every low: Pace, high: Pace {
    if low.lead(high) <= 0 { after.at(low) * high.weight <= after.at(high) * low.weight }
  } by {
    clamping_keeps_order(low.time * gap.weight, low, high.time * gap.weight, high, gap.least)
  }
}

proof fn raising_keeps_shape(before: Curve, after: Curve, date: Int) {
  require before.is_bounded(), before.rises()
  require before.bottom < date <= before.top, after.bottom == date, after.top == before.top
  require every pace: Pace { after.at(pace) == max(before.at(pace), date * pace.weight) }
  claim after.is_bounded(), after.rises()

  prove every low: Pace, high: Pace {
    if low.lead(high) <= 0 { after.at(low) * high.weight <= after.at(high) * low.weight }
  }
}

proof fn lowering_keeps_shape(before: Curve, after: Curve, date: Int) {
  require before.is_bounded(), before.rises()
  require before.bottom <= date < before.top, after.bottom == before.bottom, after.top == date
  require every pace: Pace { after.at(pace) == min(before.at(pace), date * pace.weight) }
  claim after.is_bounded(), after.rises()

  prove every low: Pace, high: Pace {
    if low.lead(high) <= 0 { after.at(low) * high.weight <= after.at(high) * low.weight }
  }
}

proof fn clamping_keeps_order(x: Int, low: Pace, y: Int, high: Pace, limit: Int) {
  require x * high.weight <= y * low.weight
  claim max(x, limit * low.weight) * high.weight <= max(y, limit * high.weight) * low.weight
  claim min(x, limit * low.weight) * high.weight <= min(y, limit * high.weight) * low.weight
}
