// Finds what the cheapest way out costs.
//
// Any dating that keeps to the gaps gives a way out, which is the ranges that it misses, and every
// way out leaves such a dating. So a sweep goes along the items, and works out what the cheapest
// dating so far costs for each date of the next item.

must not panic

part proofs/sweeps

import ../clues { Gap, Range }
import ../magnitudes { dawn, dusk, eternity, max_total, priceless }
import ./costs { Passage, Piece, are_in_order, costs_after, charge, leads_to, offers }
import ./proofs/tolls {
  can_reach, datings_give_ways_out, more_reaches_too, toll, ways_out_give_datings,
}
import ./ways { Evidence, cost_is_limited }

// What the ranges before an item cost, for each of that item's dates.
pub data Sweep { at: Size = 0, pieces: List<Piece> = [Piece { low: dawn, high: dusk, cost: 0 }] }

pub spec fn Sweep.is_right(self, evidence: Evidence, budget: Int) -> Bool {
  evidence.makes_sense()
    and @at < evidence.items.size
    and 0 <= budget < priceless
    and are_in_order(@pieces)
    and every date: i128, cost: i128 {
      offers(@pieces, date, cost) == can_reach(evidence, @at, date, min(cost, budget))
    }
}

// Goes on to a later item, and leaves out the dates that cost more than the budget.
pub fn Sweep.moved_to(take self, end: Size, evidence: Evidence, budget: i128) -> Sweep {
  proved require @is_right(evidence, budget) and @at <= end < evidence.items.size
  claim result.at == end and result.is_right(evidence, budget)

  // The gaps and the certain ranges are gathered up as far as the next range that has a price, so
  // the items on the way take no pass over the pieces.
  var pieces = @pieces, passage = Passage {}
  for at in @at..end {
    invariant are_in_order(pieces) and is_pending(passage, pieces, at)
    invariant arrive(pieces, passage, at, evidence, budget)

    item = evidence.items[at]
    if item.is_known() and evidence.trusts[at] is :certain {
      passage.low = max(passage.low, low_of(item))
      passage.high = min(passage.high, high_of(item))

      // A piece that's cut off has to go now, or the next gap could widen it back into the passage.
      if cuts_off_a_piece(passage, pieces) {
        pieces = costs_after(pieces, passage)
        passage = Passage {}
      }
    } else if item.is_known() {
      pieces = pay_for(at, costs_after(pieces, passage), evidence, budget)
      passage = Passage {}
    }

    proof gap_is_crossed(pieces, passage, at, evidence, budget)
    passage = across(evidence.gaps[at], passage)
  }

  Sweep { at: end, pieces: costs_after(pieces, passage) }
}

// The pieces are in order, so the outermost are the first to go.
fn cuts_off_a_piece(passage: Passage, pieces: [Piece]) -> Bool {
  proved require are_in_order(pieces) and passage.makes_sense()
  claim result or all_arrive(pieces, passage)

  if pieces.is_empty() { return false }
  pieces[0].through(passage) is none or pieces[pieces.size - 1].through(passage) is none
}

fn across(gap: Gap, passage: Passage) -> Passage {
  proved require gap.makes_sense() and passage.makes_sense()

  most = if gap.most is some(size) { i128(size) } else { eternity }
  Passage {
    least: passage.least + gap.least,
    most: min(passage.most + most, eternity),
    low: passage.low + gap.least,
    high: min(passage.high + most, dusk),
  }
}

fn pay_for(at: Size, pieces: [Piece], evidence: Evidence, budget: i128) -> List<Piece> {
  proved require Sweep { at, pieces }.is_right(evidence, budget) and evidence.items[at].is_known()
  claim are_in_order(result) and depart(result, Passage {}, at, evidence, budget)

  item = evidence.items[at]
  charge(pieces, low_of(item), high_of(item), evidence.trusts[at].price(), budget)
}

pub fn low_of(item: Range) -> i128 {
  if item.earliest is some(date) { date } else { dawn }
}

pub fn high_of(item: Range) -> i128 {
  if item.latest is some(date) { date } else { dusk }
}

const budget_growth = 16

pub fn cheapest_cost(evidence: Evidence) -> i128 {
  proved require evidence.makes_sense() and evidence.items.size > 0
  proved require any set: List<Bool> { evidence.is_way_out(set) }

  claim 0 <= result < priceless and evidence.is_least_cost(result)

  last = evidence.items.size - 1

  // A small budget leaves few pieces, so a long list with few wrong dates is swept quickly.
  var budget: i128 = 1
  loop {
    // No way out costs more than max_total, so the search ends once the budget has passed that.
    invariant 1 <= budget <= budget_growth * max_total
    decreases budget_growth * max_total - budget

    var pieces = Sweep {}.moved_to(last, evidence, budget).pieces
    if evidence.items[last].is_known() { pieces = pay_for(last, pieces, evidence, budget) }
    proof last_pieces_are_ways_out(pieces, evidence, budget)
    if pieces.min_by(piece => piece.cost) is some(cheapest) { return cheapest.cost }
    budget *= budget_growth
  }
}
