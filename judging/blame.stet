// Names a conflict for each range that's set aside.

must not panic

part proofs/blame

import ../clues { Gap, Range, is_well_formed }
import ../conflicts { Conflict }
import ./rivals { is_as_near, nearest_rivals }
import ./totals { Total, are_totals, running_totals, totals_subtract }
import ./ways { Evidence, Verdict, are_in_conflict, cost_of_one_more }

// Returns a conflict for each item, or none where it's kept.
pub fn blame(items: [Range], gaps: [Gap], verdicts: [Verdict]) -> List<Conflict?> {
  proved require is_well_formed(items, gaps) and verdicts.size == items.size
  proved require have_rivals(verdicts, items, gaps)

  claim result.size == items.size
  claim every i, conflict in result { is_reason(conflict, i, verdicts, items, gaps) }

  if verdicts.all(verdict => verdict is :kept) { return List.filled(items.size, none) }
  totals = running_totals(gaps)
  kept = nearest_rivals(verdicts.map(verdict => verdict is :kept), items, gaps, totals)
  disputed = nearest_rivals(verdicts.map(verdict => verdict is :disputed), items, gaps, totals)
  List.filled_by(items.size, at => {
    if verdicts[at] is :kept { return none }
    rival = try (kept[at] else disputed[at])
    conflict_between(min(at, rival), max(at, rival), items, gaps, totals)
  })
}

fn conflict_between(
  first: Size,
  last: Size,
  items: [Range],
  gaps: [Gap],
  totals: [Total],
) -> Conflict? {
  proved require is_well_formed(items, gaps)
    and are_totals(totals, gaps)
    and first <= last < items.size

  claim (result is not none) == are_in_conflict(first, last, items, gaps)
  claim if result is some(conflict) {
    conflict.first == first and conflict.last == last and conflict.is_true_of(items, gaps)
  }

  proof totals_subtract(totals[first], totals[last], gaps, first, last)
  least = totals[last].least - totals[first].least
  if items[first].earliest is some(first_date)
      and items[last].latest is some(last_date)
      and first_date + least > last_date {
    return Conflict { reason: :too_close, first, last, first_date, last_date, gap_total: least }
  }

  if totals[last].open_gaps != totals[first].open_gaps { return none }
  most = totals[last].most - totals[first].most
  if items[first].latest is some(first_date)
      and items[last].earliest is some(last_date)
      and first_date + most < last_date {
    return Conflict { reason: :too_far, first, last, first_date, last_date, gap_total: most }
  }

  none
}

// Each range that's set aside conflicts with one that isn't rejected.
pub spec fn have_rivals(verdicts: [Verdict], items: [Range], gaps: [Gap]) -> Bool {
  every at, verdict in verdicts {
    verdict is :kept or any other in 0..verdicts.size {
      verdicts[other] is not :rejected and are_in_conflict(at, other, items, gaps)
    }
  }
}

// A kept range has no conflict. Any other has a true one with the nearest kept range that it
// conflicts with, or else with the nearest disputed one.
pub spec fn is_reason(
  reason: Conflict?,
  at: Size,
  verdicts: [Verdict],
  items: [Range],
  gaps: [Gap],
) -> Bool {
  if not (at < verdicts.size == items.size) { return false }
  conflict = reason else return verdicts[at] is :kept
  if not is_conflict_of(at, conflict, items, gaps) { return false }
  named = other_item(conflict, at)
  verdicts[at] is not :kept
    and verdicts[named] is not :rejected
    and every other, verdict in verdicts {
      if are_in_conflict(at, other, items, gaps) {
        if verdict == verdicts[named] { is_as_near(named, other, at) } else { verdict is not :kept }
      }
    }
}

spec fn is_conflict_of(at: Int, conflict: Conflict, items: [Range], gaps: [Gap]) -> Bool {
  conflict.is_true_of(items, gaps) and (conflict.first == at or conflict.last == at)
}

spec fn other_item(conflict: Conflict, at: Int) -> Int {
  if conflict.first == at { conflict.last } else { conflict.first }
}
