// Why a sweep's pieces are the costs of the cheapest datings.

part of sweeps

// Carried across gaps of these totals, the pieces are what the items before this one cost.
spec fn arrive(
  pieces: [Piece],
  least: Int,
  most: Int,
  at: Int,
  evidence: Evidence,
  budget: Int,
) -> Bool {
  every date: i128, cost: i128 {
    leads_to(pieces, least, most, date, cost) == can_reach(evidence, at, date, min(cost, budget))
  }
}

// The same, with this item's own range paid for too.
spec fn depart(
  pieces: [Piece],
  least: Int,
  most: Int,
  at: Int,
  evidence: Evidence,
  budget: Int,
) -> Bool {
  0 <= at < evidence.items.size == evidence.trusts.size and every date: i128, cost: i128 {
    leads_to(pieces, least, most, date, cost)
      == can_reach(evidence, at, date, min(cost, budget) - toll(evidence, at, date))
  }
}

proof fn gap_is_crossed(
  pieces: [Piece],
  least: Int,
  most: Int,
  at: Int,
  evidence: Evidence,
  budget: Int,
) {
  require evidence.makes_sense(), 0 <= at < evidence.gaps.size, 0 <= least <= most <= eternity
  require are_in_order(pieces), depart(pieces, least, most, at, evidence, budget)

  spec gap = evidence.gaps[at]
  spec new_least = least + gap.least
  spec new_most = min(most + (gap.most else eternity), eternity)

  claim arrive(pieces, new_least, new_most, at + 1, evidence, budget)

  prove every date: i128, cost: i128 {
    every piece in pieces {
      if date <= dusk
          and piece.low + new_least <= date <= piece.high + new_most
          and piece.cost <= cost {
        can_reach(evidence, at + 1, date, min(cost, budget))
      }
    }
  } by {
    previous = min(piece.high + most, date - gap.least)
    prove leads_to(pieces, least, most, previous, cost) and gap.allows(date - previous)
  }
}

proof fn last_pieces_are_ways_out(pieces: [Piece], evidence: Evidence, budget: Int) {
  spec last = evidence.gaps.size

  require evidence.makes_sense(), 0 <= budget < priceless
  require are_in_order(pieces), depart(pieces, 0, 0, last, evidence, budget)

  claim every set: List<Bool> {
    if evidence.is_way_out(set) {
      0 <= evidence.cost(set) <= 1 << 111
        and (evidence.cost(set) > budget
          or any piece in pieces { piece.cost <= evidence.cost(set) })
    }
  } by {
    cost = evidence.cost(set)
    cost_is_limited(evidence, set, set.size)
    ways_out_give_datings(evidence, set, last)
    prove every date: i128, before: i128 {
      if cost <= budget
          and can_reach(evidence, last, date, before)
          and before <= cost - toll(evidence, last, date) {
        leads_to(pieces, 0, 0, date, cost)
      }
    } by {
      more_reaches_too(evidence, last, date, before, cost - toll(evidence, last, date))
    }
  }

  claim every piece in pieces {
    any set: List<Bool> {
      evidence.is_way_out(set) and evidence.cost(set) <= min(piece.cost, budget)
    }
  } by {
    (date, cost) = (piece.low, min(piece.cost, budget))
    is_paid = not evidence.items[last].allows(date)
    prove leads_to(pieces, 0, 0, date, piece.cost)
    datings_give_ways_out(evidence, last, is_paid, cost)
  }
}
