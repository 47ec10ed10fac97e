// What a way out is, and what each verdict means. The claims about judging are written in these
// terms.

part proofs/ways

import ../clues { Gap, Range, is_well_formed }
import ../conflicts { has_no_clash_before, miss }
import ../magnitudes { max_items }
import ./trust { Trust, are_sensible }

pub data Evidence { items: [Range], gaps: [Gap], trusts: [Trust] }

// Whether an item's range is in no cheapest way out, in every one, or in some but not all.
pub type Verdict = kept | rejected | disputed

pub spec fn Evidence.makes_sense(self) -> Bool {
  is_well_formed(@items, @gaps) and are_sensible(@items, @trusts) and @items.size <= max_items
}

// Whether two items' own ranges conflict. They may be given in either order.
pub spec fn are_in_conflict(a: Int, b: Int, items: [Range], gaps: [Gap]) -> Bool {
  0 <= min(a, b) < max(a, b) < items.size
    and max(a, b) <= gaps.size
    and miss(:conflict, min(a, b), max(a, b), items, gaps) > 0
}

pub spec fn Evidence.has_certain_conflict(self) -> Bool {
  any last in 0..@trusts.size {
    any first in 0..last {
      @trusts[first] is :certain
        and @trusts[last] is :certain
        and are_in_conflict(first, last, @items, @gaps)
    }
  }
}

pub spec fn Evidence.may_set_aside(self, at: Int) -> Bool {
  @items[at].is_known() and @trusts[at] is not :certain
}

// A set of ranges has a flag for each item. It's a way out if none of them is certain, and no
// conflict is left without them.
pub spec fn Evidence.is_way_out(self, set: [Bool]) -> Bool {
  set.size == @items.size == @trusts.size
    and (every i in 0..set.size { not set[i] or @may_set_aside(i) })
    and every last in 0..set.size {
      every first in 0..last {
        set[first] or set[last] or not are_in_conflict(first, last, @items, @gaps)
      }
    }
}

pub spec fn Evidence.cost(self, set: [Bool]) -> Int { @cost_before(set.size, set) }

pub spec fn Evidence.cost_before(self, end: Int, set: [Bool]) -> Int {
  if end <= 0 or end > set.size or end > @trusts.size { return 0 }
  @cost_before(end - 1, set) + if set[end - 1] { @trusts[end - 1].price() } else { 0 }
}

pub spec fn Evidence.is_cheapest(self, set: [Bool]) -> Bool {
  @is_way_out(set) and @costs_at_least(@cost(set))
}

pub spec fn Evidence.costs_at_least(self, cost: Int) -> Bool {
  every set: List<Bool> {
    if @is_way_out(set) { @cost(set) >= cost }
  }
}

pub spec fn Evidence.is_least_cost(self, cost: Int) -> Bool {
  @costs_at_least(cost) and any set: List<Bool> { @is_way_out(set) and @cost(set) == cost }
}

// There's a cheapest way out, and each item has the verdict that's defined below.
pub spec fn Evidence.has_verdicts(self, verdicts: [Verdict]) -> Bool {
  (any set: List<Bool> { @is_cheapest(set) })
    and verdicts.size == @items.size
    and every i, verdict in verdicts { verdict == @verdict(i) }
}

pub spec fn Evidence.verdict(self, at: Int) -> Verdict {
  if not @has_cheapest(at, true) { return :kept }
  if @has_cheapest(at, false) { :disputed } else { :rejected }
}

// Whether some cheapest way out has the item's range in it, or whether one hasn't.
pub spec fn Evidence.has_cheapest(self, at: Int, is_in: Bool) -> Bool {
  any set: List<Bool> {
    @is_cheapest(set) and 0 <= at < set.size and set[at] == is_in
  }
}
