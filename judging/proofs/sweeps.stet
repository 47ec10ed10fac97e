// Why a sweep's pieces are the costs of the cheapest datings.

part of sweeps

// Each piece leads to some date at the end of the passage, unless that would be past dusk.
spec fn all_arrive(pieces: [Piece], passage: Passage) -> Bool {
  every piece in pieces {
    max(piece.low + passage.least, passage.low) <= piece.high + passage.most
      and (passage.high == dusk or max(piece.low + passage.least, passage.low) <= passage.high)
  }
}

// The passage has been gathered from no more than this many items, and cuts off no piece.
spec fn is_pending(passage: Passage, pieces: [Piece], count: Int) -> Bool {
  passage.makes_sense()
    and passage.least <= count * Int.max_value()
    and passage.low <= (count + 1) * Int.max_value()
    and all_arrive(pieces, passage)
}

// At the end of the passage, the pieces are what the items before this one cost.
spec fn arrive(
  pieces: [Piece],
  passage: Passage,
  at: Int,
  evidence: Evidence,
  budget: Int,
) -> Bool {
  every date: i128, cost: i128 {
    leads_to(pieces, passage, date, cost) == can_reach(evidence, at, date, min(cost, budget))
  }
}

// The same, with this item's own range paid for too.
spec fn depart(
  pieces: [Piece],
  passage: Passage,
  at: Int,
  evidence: Evidence,
  budget: Int,
) -> Bool {
  0 <= at < evidence.items.size == evidence.trusts.size and every date: i128, cost: i128 {
    leads_to(pieces, passage, date, cost)
      == can_reach(evidence, at, date, min(cost, budget) - toll(evidence, at, date))
  }
}

proof fn gap_is_crossed(
  pieces: [Piece],
  passage: Passage,
  at: Int,
  evidence: Evidence,
  budget: Int,
) {
  require evidence.makes_sense(), 0 <= at < evidence.gaps.size, is_pending(passage, pieces, at + 1)
  require are_in_order(pieces), depart(pieces, passage, at, evidence, budget)

  spec gap = evidence.gaps[at]
  spec longer = across(gap, passage)

  claim arrive(pieces, longer, at + 1, evidence, budget)

  prove every date: i128, cost: i128 {
    every piece in pieces {
      if longer.low <= date <= longer.high
          and piece.low + longer.least <= date <= piece.high + longer.most
          and piece.cost <= cost {
        can_reach(evidence, at + 1, date, min(cost, budget))
      }
    }
  } by {
    previous = min(min(piece.high + passage.most, passage.high), date - gap.least)
    prove leads_to(pieces, passage, previous, cost) and gap.allows(date - previous)
  }
}

proof fn last_pieces_are_ways_out(pieces: [Piece], evidence: Evidence, budget: Int) {
  spec last = evidence.gaps.size

  require evidence.makes_sense(), 0 <= budget < priceless
  require are_in_order(pieces), depart(pieces, Passage {}, last, evidence, budget)

  claim every set: List<Bool> {
    if evidence.is_way_out(set) {
      0 <= evidence.cost(set) <= max_total
        and (evidence.cost(set) > budget
          or any piece in pieces { piece.cost <= evidence.cost(set) })
    }
  } by {
    cost = evidence.cost(set)
    cost_is_limited(evidence, set, set.size)
    ways_out_give_datings(evidence, set, last)
    prove every date: i128, before: i128 {
      if cost <= budget
          and can_reach(evidence, last, date, before)
          and before <= cost - toll(evidence, last, date) {
        leads_to(pieces, Passage {}, date, cost)
      }
    } by {
      more_reaches_too(evidence, last, date, before, cost - toll(evidence, last, date))
    }
  }

  claim every piece in pieces {
    any set: List<Bool> {
      evidence.is_way_out(set) and evidence.cost(set) <= min(piece.cost, budget)
    }
  } by {
    (date, cost) = (piece.low, min(piece.cost, budget))
    is_paid = not evidence.items[last].allows(date)
    prove leads_to(pieces, Passage {}, date, piece.cost)
    datings_give_ways_out(evidence, last, is_paid, cost)
  }
}
