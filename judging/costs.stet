// The least that it costs to give one item each date, as a list of pieces in order of date. A date
// that's in no piece can't be afforded.

must not panic

part proofs/costs

import ../magnitudes { dawn, dusk, eternity, priceless }

// The dates from low to high, which all cost the same.
pub data Piece { low: i128, high: i128, cost: i128 }

// The way to a later item, which comes from least to most later, at a date from low to high.
pub data Passage { least: i128 = 0, most: i128 = 0, low: i128 = dawn, high: i128 = dusk }

// The costs of the item at the end of the passage. Each date takes the cheapest that leads to it.
pub fn costs_after(pieces: [Piece], passage: Passage) -> List<Piece> {
  proved require are_in_order(pieces) and passage.makes_sense()

  claim are_in_order(result)
  claim every date: i128, cost: i128 {
    offers(result, date, cost) == leads_to(pieces, passage, date, cost)
  }

  var after = List<Piece>()
  after.reserve(pieces.size)
  for at, piece in pieces {
    invariant if at == 0 {
      after.is_empty()
    } else {
      rise_from(after, max(pieces[at - 1].low + passage.least, passage.low))
        and end_by(after, min(pieces[at - 1].high + passage.most, passage.high))
    }

    if piece.through(passage) is some(wider) { overlay(edit after, wider) }
  }

  after
}

// The dates that the piece leads to, if there are any.
pub fn Piece.through(self, passage: Passage) -> Piece? {
  proved require @makes_sense() and passage.makes_sense()

  low = max(@low + passage.least, passage.low)
  high = min(@high + passage.most, passage.high)
  if low <= high { Piece { low, high, cost: @cost } } else { none }
}

// Adds a piece that ends no sooner than the others, and leaves the cheaper wherever it overlaps
// them. From its start on, their costs only rise, so those that it undercuts are the last ones.
fn overlay(edit pieces: List<Piece>, piece: Piece) {
  proved require are_in_order(pieces) and piece.makes_sense()
  proved require rise_from(pieces, piece.low) and end_by(pieces, piece.high)

  claim are_in_order(pieces) and rise_from(pieces, piece.low) and end_by(pieces, piece.high)
  claim every date: i128, cost: i128 {
    offers(pieces, date, cost) == (offers(old pieces, date, cost) or piece.offers(date, cost))
  }

  while pieces.last() is some(last) and last.low >= piece.low and last.cost >= piece.cost {
    // The new piece covers all that's removed.
    invariant every date: i128, cost: i128 {
      piece.offers(date, cost) or offers(pieces, date, cost) == offers(old pieces, date, cost)
    }

    _ = pieces.pop()
  }

  proof last_cost_is_enough(pieces, piece.low)
  end = pieces.size - 1
  if pieces.is_empty() or pieces[end].high < piece.low {
    pieces.push(piece)
  } else if pieces[end].cost > piece.cost {
    pieces[end].high = piece.low - 1
    pieces.push(piece)
  } else if pieces[end].cost == piece.cost {
    pieces[end].high = piece.high
  } else if pieces[end].high < piece.high {
    pieces.push(Piece { ..piece, low: pieces[end].high + 1 })
  }
}

// Adds the price to each date outside low..=high, and drops those that it takes over the budget.
pub fn charge(pieces: [Piece], low: i128, high: i128, price: i128, budget: i128) -> List<Piece> {
  proved require are_in_order(pieces) and dawn <= low <= high <= dusk
  proved require 0 <= price <= priceless and budget <= priceless

  claim are_in_order(result)
  claim every date: i128, cost: i128 {
    paid = if low <= date <= high { cost } else { min(cost, budget) - price }
    offers(result, date, cost) == offers(pieces, date, paid)
  }

  var charged = List<Piece>()
  charged.reserve(pieces.size)
  for at, piece in pieces {
    invariant if at == 0 { charged.is_empty() } else { end_by(charged, pieces[at - 1].high) }

    cost = piece.cost + price
    if piece.low < low and cost <= budget {
      charged.push(Piece { low: piece.low, high: min(piece.high, low - 1), cost })
    }

    if piece.low <= high and low <= piece.high {
      charged.push(Piece { ..piece, low: max(piece.low, low), high: min(piece.high, high) })
    }

    if piece.high > high and cost <= budget {
      charged.push(Piece { low: max(piece.low, high + 1), high: piece.high, cost })
    }
  }

  charged
}

// Whether some date in low..=high is within the budget when its two costs are added. The second
// list is of mirrored dates, so it's read from its end.
pub fn can_afford(pieces: [Piece], mirrored: [Piece], low: i128, high: i128, budget: i128) -> Bool {
  proved require are_in_order(pieces) and are_in_order(mirrored)

  claim result == is_affordable(pieces, mirrored, low, high, budget)

  var at = 0, left = mirrored.size
  while at < pieces.size and left > 0 {
    invariant every i in 0..pieces.size {
      every j in 0..mirrored.size {
        if i < at or j >= left { not pieces[i].meets(mirrored[j], low, high, budget) }
      }
    }

    decreases pieces.size - at + left

    (ours, theirs) = (pieces[at], mirrored[left - 1])
    (their_low, their_high) = (-1 - theirs.high, -1 - theirs.low)
    if max(low, max(ours.low, their_low)) <= min(high, min(ours.high, their_high))
        and ours.cost + theirs.cost <= budget {
      spec shared = max(low, max(ours.low, their_low))
      prove offers(pieces, shared, ours.cost) and offers(mirrored, -1 - shared, budget - ours.cost)
      return true
    }

    if ours.high < their_high { at += 1 } else { left -= 1 }
  }

  false
}

// Whether the date can be had for this cost or less.
pub spec fn offers(pieces: [Piece], date: Int, cost: Int) -> Bool {
  any piece in pieces { piece.offers(date, cost) }
}

pub spec fn Piece.offers(self, date: Int, cost: Int) -> Bool {
  @low <= date <= @high and @cost <= cost
}

// Whether some date from which the passage leads to this one can.
pub spec fn leads_to(pieces: [Piece], passage: Passage, date: Int, cost: Int) -> Bool {
  passage.low <= date <= passage.high and any piece in pieces {
    piece.low + passage.least <= date <= piece.high + passage.most and piece.cost <= cost
  }
}

pub spec fn Passage.makes_sense(self) -> Bool {
  0 <= @least <= @most <= eternity and dawn <= @low <= dusk and dawn <= @high <= dusk
}

pub spec fn is_affordable(
  pieces: [Piece],
  mirrored: [Piece],
  low: Int,
  high: Int,
  budget: Int,
) -> Bool {
  any date: i128, cost: i128 {
    low <= date <= high
      and offers(pieces, date, cost)
      and offers(mirrored, -1 - date, budget - cost)
  }
}

pub spec fn are_in_order(pieces: [Piece]) -> Bool {
  (every piece in pieces { piece.makes_sense() }) and every j in 0..pieces.size {
    every i in 0..j { pieces[i].high < pieces[j].low }
  }
}

spec fn Piece.makes_sense(self) -> Bool {
  dawn <= @low <= @high <= dusk and 0 <= @cost <= priceless
}
