// Decides which ranges are in the cheapest ways out.

must not panic

part proofs/verdicts

import ./blame { have_rivals }
import ./clues { Gap, Range, is_well_formed, satisfies }
import ./conflicts { Conflict, check_for_conflicts, has_no_clash_before, is_first_clash }
import ./costs { Piece, are_in_order, can_afford, dawn, dusk, is_affordable, offers }
import ./datings {
  can_leave, can_reach, cost_is_limited, cost_of_one_more, datings_give_ways_out, empty_set_is_free,
  has_dating, toll, ways_out_give_datings,
}
import ./sweeps { Sweep, cheapest_cost, high_of, low_of }
import ./triage {
  overruled_ranges, overruled_ranges_are_rejected, trusting_changes_no_verdict, trusts_for_weighing,
}
import ./trust { priceless }
import ./ways { Evidence, Verdict, are_in_conflict }

pub fn verdicts_of(evidence: Evidence) -> List<Verdict> fails Conflict {
  proved require evidence.makes_sense()

  claim if succeeds { evidence.has_verdicts(result) }
  claim fails == evidence.has_certain_conflict()
  claim if fails {
    every set: List<Bool> { not evidence.is_way_out(set) }
  }

  claim every dates: List<Int> {
    if satisfies(dates, evidence.items, evidence.gaps) {
      succeeds and every verdict in result { verdict is :kept }
    }
  }

  claim if fails conflict {
    conflict.is_true_of(certain_ranges(evidence), evidence.gaps)
      and is_first_clash(
        :conflict,
        conflict.first,
        conflict.last,
        certain_ranges(evidence),
        evidence.gaps,
      )
  }

  if not has_conflict(evidence.items, evidence.gaps) {
    proof nothing_is_set_aside(evidence)
    return List.filled(evidence.items.size, Verdict.kept)
  }

  check_for_conflicts(certain_ranges(evidence), evidence.gaps)

  // The overruled ranges go first, so that a range that only conflicts with them isn't weighed.
  count = evidence.items.size
  overruled = overruled_ranges(evidence)
  items = List.filled_by(count, at => if overruled[at] { Range {} } else { evidence.items[at] })
  rest = Evidence { ..evidence, items }
  proof overruled_ranges_are_rejected(overruled, rest, evidence)
  firmer = Evidence { ..rest, trusts: trusts_for_weighing(rest) }
  proof trusting_changes_no_verdict(firmer, rest)
  proof all_the_rest_is_a_way_out(firmer)
  weighed = weigh(firmer)
  List.filled_by(count, at => if overruled[at] { :rejected } else { weighed[at] })
}

// The ranges, with those that aren't certain made unknown.
pub fn certain_ranges(evidence: Evidence) -> List<Range> {
  proved require evidence.trusts.size == evidence.items.size

  claim result.size == evidence.items.size
  claim every i, range in result {
    if evidence.trusts[i] is :certain { range == evidence.items[i] } else { not range.is_known() }
  }

  List.filled_by(evidence.items.size, at => {
    if evidence.trusts[at] is :certain { evidence.items[at] } else { Range {} }
  })
}

fn has_conflict(items: [Range], gaps: [Gap]) -> Bool {
  proved require is_well_formed(items, gaps)
  claim result == not has_no_clash_before(:conflict, items.size, items, gaps)
  claim every dates: List<Int> {
    if satisfies(dates, items, gaps) { not result }
  }

  check_for_conflicts(items, gaps) catch _ { return true }
  false
}

// Each range is judged by a sweep of the items before it and a sweep of those after it, which is
// the same job on the mirrored list.
fn weigh(evidence: Evidence) -> List<Verdict> {
  proved require evidence.makes_sense() and evidence.items.size > 0
  proved require any set: List<Bool> { evidence.is_way_out(set) }

  claim evidence.has_verdicts(result)

  cheapest = cheapest_cost(evidence)
  count = evidence.items.size
  items = evidence.items.reversed().map(mirror)
  gaps = evidence.gaps.reversed()
  trusts = evidence.trusts.reversed()
  mirrored = Evidence { items, gaps, trusts }
  prove are_mirrored(evidence, mirrored) and mirrored.makes_sense()

  var verdicts = List.filled(count, Verdict.kept), saved = List<Sweep>(), after = Sweep {}
  for at in reverse 0..count {
    invariant every sweep in saved { sweep.is_right(evidence, cheapest) }
    invariant after.is_right(mirrored, cheapest) and after.at <= count - at
    invariant verdicts.size == count and every i, verdict in verdicts {
      verdict == if i >= at { evidence.verdict(i) } else { :kept }
    }

    if not evidence.items[at].is_known() or evidence.trusts[at] is :certain { continue }
    before = rewind(edit saved, at, evidence, cheapest)
    after = after.moved_to(count - 1 - at, mirrored, cheapest)
    proof mirrored_sweep_leaves(after, evidence, mirrored, cheapest)
    verdicts[at] = verdict_at(at, before.pieces, after.pieces, evidence, cheapest)
  }

  verdicts
}

// Turns time around. Negating a date could overflow, so its mirror is -1 - date.
fn mirror(item: Range) -> Range {
  Range {
    earliest: item.latest.map(date => -1 - date),
    latest: item.earliest.map(date => -1 - date),
  }
}

// Returns the sweep up to an item, for a caller that goes back through the list. Saving every sweep
// would take quadratic memory, so this saves one each time that it halves the distance left.
fn rewind(edit saved: List<Sweep>, at: Size, evidence: Evidence, budget: i128) -> Sweep {
  proved require evidence.makes_sense() and at < evidence.items.size and 0 <= budget < priceless
  proved require every sweep in saved { sweep.is_right(evidence, budget) }

  claim result.at == at and result.is_right(evidence, budget)
  claim every sweep in saved { sweep.is_right(evidence, budget) }

  var sweep = saved.pop() else Sweep {}
  while sweep.at > at {
    invariant sweep.is_right(evidence, budget)
      and every other in saved { other.is_right(evidence, budget) }
    decreases saved.size + min(sweep.at, 1)

    sweep = saved.pop() else Sweep {}
  }

  while sweep.at < at {
    decreases at - sweep.at

    next = sweep.moved_to(at - (at - sweep.at) / 2, evidence, budget)
    saved.push(replace(edit sweep, next))
  }

  sweep
}

fn verdict_at(
  at: Size,
  before: [Piece],
  after: [Piece],
  evidence: Evidence,
  cheapest: i128,
) -> Verdict {
  proved require Sweep { at, pieces: before }.is_right(evidence, cheapest)
    and evidence.items[at].is_known()
  proved require are_in_order(after) and leave(after, at, evidence, cheapest)
  proved require evidence.is_least_cost(cheapest)

  claim result == evidence.verdict(at)

  proof pieces_give_datings(before, after, at, evidence, cheapest)

  // The verdict asks whether a cheapest way out has this range in it, and whether one hasn't.
  proof datings_give_cheapest(evidence, at, true, cheapest)
  proof datings_give_cheapest(evidence, at, false, cheapest)
  item = evidence.items[at]
  can_go = can_afford(before, after, dawn, dusk, cheapest - evidence.trusts[at].price())
  if not can_go { return :kept }
  if can_afford(before, after, low_of(item), high_of(item), cheapest) {
    :disputed
  } else {
    :rejected
  }
}

// The ranges, with those that are set aside made unknown.
pub fn kept_ranges(items: [Range], verdicts: [Verdict]) -> List<Range> {
  proved require verdicts.size == items.size

  claim result.size == items.size
  claim every i, range in result {
    if verdicts[i] is :kept { range == items[i] } else { not range.is_known() }
  }

  List.filled_by(items.size, at => if verdicts[at] is :kept { items[at] } else { Range {} })
}

pub proof fn kept_ranges_agree(evidence: Evidence, verdicts: [Verdict]) {
  require evidence.makes_sense(), evidence.has_verdicts(verdicts)
  claim every last in 0..verdicts.size {
    every first in 0..last {
      if verdicts[first] is :kept and verdicts[last] is :kept {
        not are_in_conflict(first, last, evidence.items, evidence.gaps)
      }
    }
  }
}

// If it had no rival, a way out would be cheaper without it.
pub proof fn each_doubt_has_a_rival(evidence: Evidence, verdicts: [Verdict]) {
  require evidence.makes_sense(), evidence.has_verdicts(verdicts)
  claim have_rivals(verdicts, evidence.items, evidence.gaps)

  prove every at in 0..verdicts.size {
    every set: List<Bool> {
      if evidence.is_cheapest(set) and set[at] {
        any other in 0..set.size {
          not set[other] and are_in_conflict(at, other, evidence.items, evidence.gaps)
        }
      }
    }
  } by {
    smaller = set.with_item_at(at, false)

    // Putting the range back in costs its trust, which is at least 1.
    cost_of_one_more(evidence, smaller, at, true, set.size)
    prove smaller.with_item_at(at, true) == set
    prove not evidence.is_way_out(smaller)
  }
}
