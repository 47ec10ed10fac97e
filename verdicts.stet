// Decides which ranges are in the cheapest ways out.

must not panic

part proofs/verdicts

import ./blame { have_rivals }
import ./clues { Gap, Range, is_well_formed, only_ranges, satisfies }
import ./conflicts { Conflict, check_for_conflicts, has_no_clash_before, is_first_clash }
import ./datings { cost_is_limited, cost_of_one_more, empty_set_is_free }
import ./triage { triage_and_weigh }
import ./ways { Evidence, Verdict, are_in_conflict }

pub fn verdicts_of(evidence: Evidence) -> List<Verdict> fails Conflict {
  proved require evidence.makes_sense()

  claim if succeeds { evidence.has_verdicts(result) }
  claim fails == evidence.has_certain_conflict()
  claim if fails {
    every set: List<Bool> { not evidence.is_way_out(set) }
  }

  claim every dates: List<Int> {
    if satisfies(dates, evidence.items, evidence.gaps) {
      succeeds and every verdict in result { verdict is :kept }
    }
  }

  claim if fails conflict {
    conflict.is_true_of(certain_ranges(evidence), evidence.gaps)
      and is_first_clash(
        :conflict,
        conflict.first,
        conflict.last,
        certain_ranges(evidence),
        evidence.gaps,
      )
  }

  if not has_conflict(evidence.items, evidence.gaps) {
    proof nothing_is_set_aside(evidence)
    return List.filled(evidence.items.size, Verdict.kept)
  }

  check_for_conflicts(certain_ranges(evidence), evidence.gaps)
  triage_and_weigh(evidence)
}

// The ranges, with those that aren't certain made unknown.
pub fn certain_ranges(evidence: Evidence) -> List<Range> {
  proved require evidence.trusts.size == evidence.items.size

  claim result.size == evidence.items.size
  claim every i, range in result {
    if evidence.trusts[i] is :certain { range == evidence.items[i] } else { not range.is_known() }
  }

  only_ranges(evidence.items, at => evidence.trusts[at] is :certain)
}

fn has_conflict(items: [Range], gaps: [Gap]) -> Bool {
  proved require is_well_formed(items, gaps)
  claim result == not has_no_clash_before(:conflict, items.size, items, gaps)
  claim every dates: List<Int> {
    if satisfies(dates, items, gaps) { not result }
  }

  check_for_conflicts(items, gaps) catch _ { return true }
  false
}

// The ranges, with those that are set aside made unknown.
pub fn kept_ranges(items: [Range], verdicts: [Verdict]) -> List<Range> {
  proved require verdicts.size == items.size

  claim result.size == items.size
  claim every i, range in result {
    if verdicts[i] is :kept { range == items[i] } else { not range.is_known() }
  }

  only_ranges(items, at => verdicts[at] is :kept)
}

pub proof fn kept_ranges_agree(evidence: Evidence, verdicts: [Verdict]) {
  require evidence.makes_sense(), evidence.has_verdicts(verdicts)
  claim every last in 0..verdicts.size {
    every first in 0..last {
      if verdicts[first] is :kept and verdicts[last] is :kept {
        not are_in_conflict(first, last, evidence.items, evidence.gaps)
      }
    }
  }
}

// If it had no rival, a way out would be cheaper without it.
pub proof fn each_doubt_has_a_rival(evidence: Evidence, verdicts: [Verdict]) {
  require evidence.makes_sense(), evidence.has_verdicts(verdicts)
  claim have_rivals(verdicts, evidence.items, evidence.gaps)

  prove every at in 0..verdicts.size {
    every set: List<Bool> {
      if evidence.is_cheapest(set) and set[at] {
        any other in 0..set.size {
          not set[other] and are_in_conflict(at, other, evidence.items, evidence.gaps)
        }
      }
    }
  } by {
    smaller = set.with_item_at(at, false)

    // Putting the range back in costs its trust, which is at least 1.
    cost_of_one_more(evidence, smaller, at, true, set.size)
    prove smaller.with_item_at(at, true) == set
    prove not evidence.is_way_out(smaller)
  }
}
