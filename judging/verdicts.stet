// Decides which ranges are in the cheapest ways out.

must not panic

import ../clues { Gap, Range, is_well_formed, only_ranges, satisfies }
import ../conflicts { Conflict, check_for_conflicts, has_no_clash_before, is_first_clash }
import ./triage { triage_and_weigh }
import ./ways { Evidence, Verdict, nothing_is_set_aside }

pub fn verdicts_of(evidence: Evidence) -> List<Verdict> fails Conflict {
  proved require evidence.makes_sense()

  claim if succeeds { evidence.has_verdicts(result) }
  claim fails == evidence.has_certain_conflict()
  claim if fails {
    every set: List<Bool> { not evidence.is_way_out(set) }
  }

  claim every dates: List<Int> {
    if satisfies(dates, evidence.items, evidence.gaps) {
      succeeds and every verdict in result { verdict is :kept }
    }
  }

  claim if fails conflict {
    conflict.is_true_of(certain_ranges(evidence), evidence.gaps)
      and is_first_clash(
        :conflict,
        conflict.first,
        conflict.last,
        certain_ranges(evidence),
        evidence.gaps,
      )
  }

  if not has_conflict(evidence.items, evidence.gaps) {
    proof nothing_is_set_aside(evidence)
    return List.filled(evidence.items.size, Verdict.kept)
  }

  check_for_conflicts(certain_ranges(evidence), evidence.gaps)
  triage_and_weigh(evidence)
}

// The ranges, with those that aren't certain made unknown.
pub fn certain_ranges(evidence: Evidence) -> List<Range> {
  proved require evidence.trusts.size == evidence.items.size

  claim result.size == evidence.items.size
  claim every i, range in result {
    if evidence.trusts[i] is :certain { range == evidence.items[i] } else { not range.is_known() }
  }

  only_ranges(evidence.items, evidence.trusts.map(trust => trust is :certain))
}

fn has_conflict(items: [Range], gaps: [Gap]) -> Bool {
  proved require is_well_formed(items, gaps)
  claim result == not has_no_clash_before(:conflict, items.size, items, gaps)
  claim every dates: List<Int> {
    if satisfies(dates, items, gaps) { not result }
  }

  check_for_conflicts(items, gaps) catch _ { return true }
  false
}

// The ranges, with those that are set aside made unknown.
pub fn kept_ranges(items: [Range], verdicts: [Verdict]) -> List<Range> {
  proved require verdicts.size == items.size

  claim result.size == items.size
  claim every i, range in result {
    if verdicts[i] is :kept { range == items[i] } else { not range.is_known() }
  }

  only_ranges(items, verdicts.map(verdict => verdict is :kept))
}
