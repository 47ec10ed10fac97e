// Why the two sweeps that meet at an item give its verdict.

part of weighing

spec fn are_mirrored(evidence: Evidence, mirrored: Evidence) -> Bool {
  count = evidence.items.size
  evidence.makes_sense()
    and mirrored.items.size == mirrored.trusts.size == count
    and mirrored.gaps.size == evidence.gaps.size
    and (every i, item in mirrored.items { item == mirror(evidence.items[count - 1 - i]) })
    and (every i, trust in mirrored.trusts { trust == evidence.trusts[count - 1 - i] })
    and every i, gap in mirrored.gaps { gap == evidence.gaps[count - 2 - i] }
}

// The pieces are what the items after this one cost, for each of its mirrored dates.
spec fn leave(pieces: [Piece], at: Int, evidence: Evidence, budget: Int) -> Bool {
  every date: i128, cost: i128 {
    offers(pieces, -1 - date, cost) == can_leave(evidence, at, date, min(cost, budget))
  }
}

proof fn mirrored_sweep_leaves(sweep: Sweep, evidence: Evidence, mirrored: Evidence, budget: Int) {
  spec at = evidence.gaps.size - sweep.at

  require are_mirrored(evidence, mirrored), sweep.is_right(mirrored, budget)

  claim leave(sweep.pieces, at, evidence, budget)

  prove every date: i128, cost: i128 {
    offers(sweep.pieces, -1 - date, cost) == can_leave(evidence, at, date, min(cost, budget))
  } by {
    leaving_mirrors_reaching(evidence, mirrored, sweep.at, date, min(cost, budget))
  }
}

proof fn leaving_mirrors_reaching(
  evidence: Evidence,
  mirrored: Evidence,
  steps: Int,
  date: Int,
  cost: Int,
) {
  spec at = evidence.gaps.size - steps

  require are_mirrored(evidence, mirrored), mirrored.makes_sense(), 0 <= steps < evidence.items.size

  claim can_reach(mirrored, steps, -1 - date, cost) == can_leave(evidence, at, date, cost)

  if steps > 0 {
    prove every next: i128 {
      can_reach(mirrored, steps - 1, -1 - next, cost - toll(mirrored, steps - 1, -1 - next))
        == can_leave(evidence, at + 1, next, cost - toll(evidence, at + 1, next))
    } by {
      leaving_mirrors_reaching(
        evidence,
        mirrored,
        steps - 1,
        next,
        cost - toll(evidence, at + 1, next),
      )
    }

    prove every previous: i128 {
      can_reach(mirrored, steps - 1, previous, cost - toll(mirrored, steps - 1, previous))
        == can_leave(evidence, at + 1, -1 - previous, cost - toll(evidence, at + 1, -1 - previous))
    } by {
      leaving_mirrors_reaching(
        evidence,
        mirrored,
        steps - 1,
        -1 - previous,
        cost - toll(mirrored, steps - 1, previous),
      )
    }
  }
}

proof fn pieces_give_datings(
  before: [Piece],
  after: [Piece],
  at: Size,
  evidence: Evidence,
  budget: Int,
) {
  require evidence.makes_sense(), at < evidence.items.size, evidence.items[at].is_known()
  require 0 <= budget < priceless, leave(after, at, evidence, budget)
  require every date: i128, cost: i128 {
    offers(before, date, cost) == can_reach(evidence, at, date, min(cost, budget))
  }

  spec item = evidence.items[at]
  spec rest = budget - evidence.trusts[at].price()

  claim is_affordable(before, after, dawn, dusk, rest) == has_dating(evidence, at, true, budget)
  claim is_affordable(before, after, low_of(item), high_of(item), budget)
    == has_dating(evidence, at, false, budget)
}

proof fn datings_give_cheapest(evidence: Evidence, at: Int, is_in: Bool, cheapest: Int) {
  require evidence.makes_sense(), 0 <= at < evidence.items.size
  require evidence.is_least_cost(cheapest), cheapest < priceless

  claim has_dating(evidence, at, is_in, cheapest) == evidence.has_cheapest(at, is_in)

  if has_dating(evidence, at, is_in, cheapest) {
    datings_give_ways_out(evidence, at, is_in, cheapest)
  }

  prove every set: List<Bool> {
    if evidence.is_cheapest(set) and set[at] == is_in { has_dating(evidence, at, is_in, cheapest) }
  } by {
    ways_out_give_datings(evidence, set, at)
  }
}
