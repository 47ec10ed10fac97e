// Decides which ranges are in the cheapest ways out.

must not panic

import ./clues { Gap, Range }
import ./conflicts { Conflict, check_for_conflicts }
import ./costs { Piece, can_afford, dawn, dusk }
import ./sweeps { Sweep, cheapest_cost, high_of, low_of }
import ./trust { Trust }
import ./ways { Evidence, Verdict }

pub fn verdicts_of(items: [Range], gaps: [Gap], trusts: [Trust]) -> List<Verdict> fails Conflict {
  if not has_conflict(items, gaps) { return List.filled(items.size, Verdict.kept) }

  certain =
    List.filled_by(items.size, at => if trusts[at] is :certain { items[at] } else { Range {} })
  check_for_conflicts(certain, gaps)
  weigh(Evidence { items, gaps, trusts })
}

fn has_conflict(items: [Range], gaps: [Gap]) -> Bool {
  check_for_conflicts(items, gaps) catch _ { return true }
  false
}

// Each range is judged by a sweep of the items before it and a sweep of those after it, which is
// the same job on the mirrored list.
fn weigh(evidence: Evidence) -> List<Verdict> {
  cheapest = cheapest_cost(evidence)
  count = evidence.items.size
  items = evidence.items.reversed().map(mirror)
  gaps = evidence.gaps.reversed()
  trusts = evidence.trusts.reversed()
  mirrored = Evidence { items, gaps, trusts }

  var verdicts = List.filled(count, Verdict.kept), saved = List<Sweep>(), after = Sweep {}
  for at in reverse 0..count {
    if not evidence.items[at].is_known() { continue }
    before = rewind(edit saved, at, evidence, cheapest)
    after = after.moved_to(count - 1 - at, mirrored, cheapest)
    verdicts[at] = verdict_at(at, before.pieces, after.pieces, evidence, cheapest)
  }

  verdicts
}

// Turns time around. Negating a date could overflow, so its mirror is -1 - date.
fn mirror(item: Range) -> Range {
  Range {
    earliest: item.latest.map(date => -1 - date),
    latest: item.earliest.map(date => -1 - date),
  }
}

// Returns the sweep up to an item, for a caller that goes back through the list. Saving every sweep
// would take quadratic memory, so this saves one each time that it halves the distance left.
fn rewind(edit saved: List<Sweep>, at: Size, evidence: Evidence, budget: i128) -> Sweep {
  var sweep = saved.pop() else Sweep {}
  while sweep.at > at { sweep = saved.pop() else Sweep {} }
  while sweep.at < at {
    next = sweep.moved_to(at - (at - sweep.at) / 2, evidence, budget)
    saved.push(replace(edit sweep, next))
  }

  sweep
}

fn verdict_at(
  at: Size,
  before: [Piece],
  after: [Piece],
  evidence: Evidence,
  cheapest: i128,
) -> Verdict {
  item = evidence.items[at]
  can_go = can_afford(before, after, dawn, dusk, cheapest - evidence.trusts[at].price())
  if not can_go { return :kept }
  if can_afford(before, after, low_of(item), high_of(item), cheapest) {
    :disputed
  } else {
    :rejected
  }
}

// The ranges, with those that are set aside made unknown.
pub fn kept_ranges(items: [Range], verdicts: [Verdict]) -> List<Range> {
  List.filled_by(items.size, at => if verdicts[at] is :kept { items[at] } else { Range {} })
}
