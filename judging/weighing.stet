// Weighs each range against the others, to find whether the cheapest ways out have it in them.

must not panic

part proofs/weighing

import ../clues { Range }
import ../magnitudes { dawn, dusk, priceless }
import ./costs { Piece, are_in_order, can_afford, is_affordable, offers }
import ./proofs/tolls {
  can_leave, can_reach, datings_give_ways_out, has_dating, toll, ways_out_give_datings,
}
import ./sweeps { Sweep, cheapest_cost, high_of, low_of }
import ./ways { Evidence, Verdict }

// Each range is judged by a sweep of the items before it and a sweep of those after it, which is
// the same job on the mirrored list.
pub fn weigh(evidence: Evidence) -> List<Verdict> {
  proved require evidence.makes_sense() and evidence.items.size > 0
  proved require any set: List<Bool> { evidence.is_way_out(set) }

  claim evidence.has_verdicts(result)

  cheapest = cheapest_cost(evidence)
  count = evidence.items.size
  items = evidence.items.reversed().map(mirror)
  gaps = evidence.gaps.reversed()
  trusts = evidence.trusts.reversed()
  mirrored = Evidence { items, gaps, trusts }
  prove are_mirrored(evidence, mirrored) and mirrored.makes_sense()

  var verdicts = List.filled(count, Verdict.kept), saved = List<Sweep>(), after = Sweep {}
  for at in reverse 0..count {
    invariant every sweep in saved { sweep.is_right(evidence, cheapest) }
    invariant after.is_right(mirrored, cheapest) and after.at <= count - at
    invariant verdicts.size == count and every i, verdict in verdicts {
      verdict == if i >= at { evidence.verdict(i) } else { :kept }
    }

    if not evidence.items[at].is_known() or evidence.trusts[at] is :certain { continue }
    before = rewind(edit saved, at, evidence, cheapest)
    after = after.moved_to(count - 1 - at, mirrored, cheapest)
    proof mirrored_sweep_leaves(after, evidence, mirrored, cheapest)
    verdicts[at] = verdict_at(at, before.pieces, after.pieces, evidence, cheapest)
  }

  verdicts
}

// Turns time around. Negating a date could overflow, so its mirror is -1 - date.
fn mirror(item: Range) -> Range {
  Range {
    earliest: item.latest.map(date => -1 - date),
    latest: item.earliest.map(date => -1 - date),
  }
}

// Returns the sweep up to an item, for a caller that goes back through the list. Saving every sweep
// would take quadratic memory, so this saves one each time that it halves the distance left.
fn rewind(edit saved: List<Sweep>, at: Size, evidence: Evidence, budget: i128) -> Sweep {
  proved require evidence.makes_sense() and at < evidence.items.size and 0 <= budget < priceless
  proved require every sweep in saved { sweep.is_right(evidence, budget) }

  claim result.at == at and result.is_right(evidence, budget)
  claim every sweep in saved { sweep.is_right(evidence, budget) }

  var sweep = saved.pop() else Sweep {}
  while sweep.at > at {
    decreases saved.size + min(sweep.at, 1)

    sweep = saved.pop() else Sweep {}
  }

  while sweep.at < at {
    decreases at - sweep.at

    next = sweep.moved_to(at - (at - sweep.at) / 2, evidence, budget)
    saved.push(replace(edit sweep, next))
  }

  sweep
}

fn verdict_at(
  at: Size,
  before: [Piece],
  after: [Piece],
  evidence: Evidence,
  cheapest: i128,
) -> Verdict {
  proved require Sweep { at, pieces: before }.is_right(evidence, cheapest)
    and evidence.items[at].is_known()
  proved require are_in_order(after) and leave(after, at, evidence, cheapest)
  proved require evidence.is_least_cost(cheapest)

  claim result == evidence.verdict(at)

  // A date that both sweeps can afford is part of a dating of the whole list.
  proof pieces_give_datings(before, after, at, evidence, cheapest)

  // The verdict asks whether a cheapest way out has this range in it, and whether one hasn't.
  proof datings_give_cheapest(evidence, at, true, cheapest)
  proof datings_give_cheapest(evidence, at, false, cheapest)
  item = evidence.items[at]
  can_go = can_afford(before, after, dawn, dusk, cheapest - evidence.trusts[at].price())
  if not can_go { return :kept }
  if can_afford(before, after, low_of(item), high_of(item), cheapest) {
    :disputed
  } else {
    :rejected
  }
}
