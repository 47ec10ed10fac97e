// Finds what the cheapest way out costs.
//
// Any dating that keeps to the gaps gives a way out, which is the ranges that it misses, and every
// way out leaves such a dating. So a sweep goes along the items, and works out what the cheapest
// dating so far costs for each date of the next item.

must not panic

import ./clues { Range }
import ./costs { Piece, carry, charge, dawn, dusk, eternity }
import ./ways { Evidence }

// What the ranges before an item cost, for each of that item's dates.
pub data Sweep { at: Size = 0, pieces: List<Piece> = [Piece { low: dawn, high: dusk, cost: 0 }] }

// Goes on to a later item, and leaves out the dates that cost more than the budget.
pub fn Sweep.moved_to(take self, end: Size, evidence: Evidence, budget: i128) -> Sweep {
  // The gaps are added up as far as the next range, so an undated item takes no pass over the
  // pieces.
  var pieces = @pieces, least: i128 = 0, most: i128 = 0
  for at in @at..end {
    if evidence.items[at].is_known() {
      pieces = pay_for(at, carry(pieces, least, most), evidence, budget)
      least = 0
      most = 0
    }

    gap = evidence.gaps[at]
    least += gap.least
    most = if gap.most is some(size) { min(most + size, eternity) } else { eternity }
  }

  Sweep { at: end, pieces: carry(pieces, least, most) }
}

fn pay_for(at: Size, pieces: [Piece], evidence: Evidence, budget: i128) -> List<Piece> {
  item = evidence.items[at]
  charge(pieces, low_of(item), high_of(item), evidence.trusts[at].price(), budget)
}

pub fn low_of(item: Range) -> i128 {
  if item.earliest is some(date) { date } else { dawn }
}

pub fn high_of(item: Range) -> i128 {
  if item.latest is some(date) { date } else { dusk }
}

// There has to be an item, and the certain ranges mustn't conflict.
pub fn cheapest_cost(evidence: Evidence) -> i128 {
  last = evidence.items.size - 1

  // A small budget leaves few pieces, so a long list with few wrong dates is swept quickly.
  var budget: i128 = 1
  loop {
    var pieces = Sweep {}.moved_to(last, evidence, budget).pieces
    if evidence.items[last].is_known() { pieces = pay_for(last, pieces, evidence, budget) }
    if pieces.min_by(piece => piece.cost) is some(cheapest) { return cheapest.cost }
    budget *= 16
  }
}
