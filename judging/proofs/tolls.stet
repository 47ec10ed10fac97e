// Why the least that a dating pays in tolls is what the cheapest way out costs. The sweeps and the
// weighing both rest on this.
//
// A dating here keeps to every gap, and pays a toll for each range that it misses. Its dates may be
// beyond the ends of Int.

import ../../clues { gaps_add_up, least_total }
import ../../conflicts { furthest, has_furthest }
import ../../magnitudes { dawn, dusk, priceless }
import ../ways { Evidence, are_in_conflict, cost_is_limited, cost_of_one_more }

pub spec fn toll(evidence: Evidence, at: Int, date: Int) -> Int {
  if evidence.items[at].allows(date) { 0 } else { evidence.trusts[at].price() }
}

// Whether the item can have this date, at no more than this cost for the items before it.
pub spec fn can_reach(evidence: Evidence, at: Int, date: Int, cost: Int) -> Bool {
  if not (evidence.makes_sense() and 0 <= at < evidence.items.size) { return false }
  dawn <= date <= dusk
    and cost >= 0
    and (at == 0 or any previous: i128 {
      evidence.gaps[at - 1].allows(date - previous)
        and can_reach(evidence, at - 1, previous, cost - toll(evidence, at - 1, previous))
    })
}

// The same, for the items after it.
pub spec fn can_leave(evidence: Evidence, at: Int, date: Int, cost: Int) -> Bool {
  decreases evidence.items.size - at

  if not (evidence.makes_sense() and 0 <= at < evidence.items.size) { return false }
  dawn <= date <= dusk
    and cost >= 0
    and (at == evidence.gaps.size or any next: i128 {
      evidence.gaps[at].allows(next - date)
        and can_leave(evidence, at + 1, next, cost - toll(evidence, at + 1, next))
    })
}

// Whether some way out within this cost has the item's range in it, or whether one hasn't.
pub spec fn has_way_out(evidence: Evidence, at: Int, is_in: Bool, cost: Int) -> Bool {
  any set: List<Bool> {
    evidence.is_way_out(set)
      and evidence.cost(set) <= cost
      and 0 <= at < set.size
      and set[at] == is_in
  }
}

// Whether some dating within this cost pays for the item's range, or whether one keeps to it.
pub spec fn has_dating(evidence: Evidence, at: Int, is_paid: Bool, cost: Int) -> Bool {
  any date: i128, before: i128 {
    can_reach(evidence, at, date, before)
      and if is_paid {
        evidence.items[at].is_known()
          and can_leave(evidence, at, date, cost - before - evidence.trusts[at].price())
      } else {
        evidence.items[at].allows(date) and can_leave(evidence, at, date, cost - before)
      }
  }
}

pub proof fn datings_give_ways_out(evidence: Evidence, at: Int, is_paid: Bool, cost: Int) {
  require has_dating(evidence, at, is_paid, cost), cost < priceless
  claim has_way_out(evidence, at, is_paid, cost)

  count = evidence.items.size
  empty = range_list(0, count).map(_ => false)
  price = if is_paid { evidence.trusts[at].price() } else { 0 }
  prove every date: i128, before: i128 {
    if can_reach(evidence, at, date, before)
        and can_leave(evidence, at, date, cost - before - price)
        and (is_paid or evidence.items[at].allows(date)) {
      has_way_out(evidence, at, is_paid, cost)
    }
  } by {
    dates = range_list(0, count).map(_ => date)
    finish(
      evidence,
      dates,
      empty.with_item_at(at, is_paid),
      at,
      at,
      before,
      cost - before - price,
      at,
      cost,
    )
  }
}

// The items from first to last have dates, and the set has any of their ranges that are missed.
spec fn is_begun(evidence: Evidence, dates: [Int], set: [Bool], first: Int, last: Int) -> Bool {
  evidence.makes_sense()
    and evidence.items.size == dates.size == set.size
    and 0 <= first <= last < set.size
    and (every i in first..last { evidence.gaps[i].allows(dates[i + 1] - dates[i]) })
    and (every i in first..last + 1 { set[i] or evidence.items[i].allows(dates[i]) })
    and every i in 0..set.size {
      if set[i] { first <= i <= last and evidence.may_set_aside(i) }
    }
}

// Dates the other items one at a time.
proof fn finish(
  evidence: Evidence,
  dates: [Int],
  set: [Bool],
  first: Int,
  last: Int,
  before: Int,
  after: Int,
  at: Int,
  cost: Int,
) {
  require is_begun(evidence, dates, set, first, last), first <= at <= last
  require can_reach(evidence, first, dates[first], before),
    can_leave(evidence, last, dates[last], after)
  require 0 <= evidence.cost(set), before + evidence.cost(set) + after <= cost < priceless
  decreases first + dates.size - last

  claim has_way_out(evidence, at, set[at], cost)

  if first > 0 {
    prove every date: i128 {
      if evidence.gaps[first - 1].allows(dates[first] - date)
          and can_reach(evidence, first - 1, date, before - toll(evidence, first - 1, date)) {
        has_way_out(evidence, at, set[at], cost)
      }
    } by {
      is_missed = not evidence.items[first - 1].allows(date)

      // The set's cost grows by just the toll.
      cost_of_one_more(evidence, set, first - 1, is_missed, set.size)
      finish(
        evidence,
        dates.with_item_at(first - 1, date),
        set.with_item_at(first - 1, is_missed),
        first - 1,
        last,
        before - toll(evidence, first - 1, date),
        after,
        at,
        cost,
      )
    }
  } else if last < evidence.gaps.size {
    prove every date: i128 {
      if evidence.gaps[last].allows(date - dates[last])
          and can_leave(evidence, last + 1, date, after - toll(evidence, last + 1, date)) {
        has_way_out(evidence, at, set[at], cost)
      }
    } by {
      is_missed = not evidence.items[last + 1].allows(date)

      // The set's cost grows by just the toll, as it does above.
      cost_of_one_more(evidence, set, last + 1, is_missed, set.size)
      finish(
        evidence,
        dates.with_item_at(last + 1, date),
        set.with_item_at(last + 1, is_missed),
        first,
        last + 1,
        before,
        after - toll(evidence, last + 1, date),
        at,
        cost,
      )
    }
  } else {
    prove every b in 0..set.size {
      every a in 0..b {
        set[a] or set[b] or not are_in_conflict(a, b, evidence.items, evidence.gaps)
      }
    } by {
      gaps_add_up(evidence.gaps, dates, a, b)
    }
  }
}

pub proof fn ways_out_give_datings(evidence: Evidence, set: [Bool], at: Int) {
  require evidence.makes_sense(), evidence.is_way_out(set), 0 <= at < set.size
  claim has_dating(evidence, at, set[at], evidence.cost(set))

  lowest_is_reached(evidence, set, at)
  lowest_is_left(evidence, set, at)
  lowest_is_a_dating(evidence, set, at)
  cost_is_limited(evidence, set, at)
}

// The earliest date that the ranges outside the set leave for an item, going by those up to it.
spec fn floor_at(evidence: Evidence, set: [Bool], at: Int) -> Int {
  if not (0 <= at < evidence.items.size == set.size and at <= evidence.gaps.size) { return dawn }
  carried = if at == 0 {
    dawn
  } else {
    floor_at(evidence, set, at - 1) + evidence.gaps[at - 1].least
  }

  if not set[at] and evidence.items[at].earliest is some(earliest) {
    max(carried, earliest)
  } else {
    carried
  }
}

// The same, going by all of them.
spec fn lowest(evidence: Evidence, set: [Bool], at: Int) -> Int {
  decreases evidence.gaps.size - at

  if 0 <= at < evidence.gaps.size and evidence.gaps[at].most is some(most) {
    return max(floor_at(evidence, set, at), lowest(evidence, set, at + 1) - most)
  }

  floor_at(evidence, set, at)
}

proof fn lowest_is_reached(evidence: Evidence, set: [Bool], at: Int) {
  require evidence.makes_sense(), evidence.is_way_out(set), 0 <= at < set.size
  claim can_reach(evidence, at, lowest(evidence, set, at), evidence.cost_before(at, set))

  if at > 0 {
    lowest_is_reached(evidence, set, at - 1)
    lowest_is_a_dating(evidence, set, at - 1)
    previous = lowest(evidence, set, at - 1)
    more_reaches_too(
      evidence,
      at - 1,
      previous,
      evidence.cost_before(at - 1, set),
      evidence.cost_before(at, set) - toll(evidence, at - 1, previous),
    )
  }
}

proof fn lowest_is_left(evidence: Evidence, set: [Bool], at: Int) {
  require evidence.makes_sense(), evidence.is_way_out(set), 0 <= at < set.size
  decreases set.size - at

  claim can_leave(
    evidence,
    at,
    lowest(evidence, set, at),
    evidence.cost(set) - evidence.cost_before(at + 1, set),
  )

  if at + 1 < set.size {
    lowest_is_left(evidence, set, at + 1)
    lowest_is_a_dating(evidence, set, at + 1)
    next = lowest(evidence, set, at + 1)
    more_leaves_too(
      evidence,
      at + 1,
      next,
      evidence.cost(set) - evidence.cost_before(at + 2, set),
      evidence.cost(set) - evidence.cost_before(at + 1, set) - toll(evidence, at + 1, next),
    )
  }
}

pub proof fn more_reaches_too(evidence: Evidence, at: Int, date: Int, cost: Int, more: Int) {
  require can_reach(evidence, at, date, cost), cost <= more
  claim can_reach(evidence, at, date, more)

  if at > 0 {
    prove every previous: i128 {
      if can_reach(evidence, at - 1, previous, cost - toll(evidence, at - 1, previous)) {
        can_reach(evidence, at - 1, previous, more - toll(evidence, at - 1, previous))
      }
    } by {
      paid = toll(evidence, at - 1, previous)
      more_reaches_too(evidence, at - 1, previous, cost - paid, more - paid)
    }
  }
}

pub proof fn more_leaves_too(evidence: Evidence, at: Int, date: Int, cost: Int, more: Int) {
  require can_leave(evidence, at, date, cost), cost <= more
  decreases evidence.items.size - at

  claim can_leave(evidence, at, date, more)

  if at < evidence.gaps.size {
    prove every next: i128 {
      if can_leave(evidence, at + 1, next, cost - toll(evidence, at + 1, next)) {
        can_leave(evidence, at + 1, next, more - toll(evidence, at + 1, next))
      }
    } by {
      paid = toll(evidence, at + 1, next)
      more_leaves_too(evidence, at + 1, next, cost - paid, more - paid)
    }
  }
}

proof fn lowest_is_a_dating(evidence: Evidence, set: [Bool], at: Int) {
  spec date = lowest(evidence, set, at)

  require evidence.makes_sense(), evidence.is_way_out(set), 0 <= at < set.size

  claim dawn <= date <= dusk
  claim set[at] or evidence.items[at].allows(date)
  claim if at + 1 < set.size {
    evidence.gaps[at].allows(lowest(evidence, set, at + 1) - date)
  }

  lowest_is_limited(evidence, set, at)
  if not set[at] and evidence.items[at].latest is not none {
    floor_is_early_enough(evidence, set, at, at)
    lowest_is_near_enough(evidence, set, at, at)
  }
}

proof fn lowest_is_limited(evidence: Evidence, set: [Bool], at: Int) {
  require evidence.makes_sense(), evidence.is_way_out(set), 0 <= at < set.size
  decreases set.size - at

  claim dawn <= lowest(evidence, set, at) <= dusk

  prove every i in 0..set.size {
    dawn <= floor_at(evidence, set, i) <= (i + 1) * Int.max_value()
  }

  if at + 1 < set.size { lowest_is_limited(evidence, set, at + 1) }
}

// No range outside the set is too close to a later one.
proof fn floor_is_early_enough(evidence: Evidence, set: [Bool], at: Int, last: Int) {
  require evidence.makes_sense(),
    evidence.is_way_out(set),
    0 <= at <= last < set.size,
    not set[last]
  claim if evidence.items[last].latest is some(latest) {
    floor_at(evidence, set, at) + least_total(evidence.gaps[at..last]) <= latest
  }

  if at > 0 {
    floor_is_early_enough(evidence, set, at - 1, last)
  } else {
    prove every i in 0..last + 1 { least_total(evidence.gaps[..i]) <= i * Int.max_value() }
  }
}

// No range outside the set is too far from an earlier one.
proof fn lowest_is_near_enough(evidence: Evidence, set: [Bool], first: Int, at: Int) {
  spec limit = furthest(first, at, evidence.items, evidence.gaps)

  require evidence.makes_sense(),
    evidence.is_way_out(set),
    0 <= first <= at < set.size,
    not set[first]
  require has_furthest(first, at, evidence.items, evidence.gaps),
    floor_at(evidence, set, at) <= limit
  decreases set.size - at

  claim lowest(evidence, set, at) <= limit

  if at + 1 < set.size and evidence.gaps[at].most is not none {
    lowest_is_near_enough(evidence, set, first, at + 1)
  }
}
