// Names a conflict for each range that's set aside.

must not panic

part proofs/blame

import ./clues { Gap, Range, is_well_formed }
import ./conflicts { Conflict, least_total, most_total }
import ./ways { Verdict, are_in_conflict }

// Returns a conflict for each item, or none where it's kept.
pub fn blame(items: [Range], gaps: [Gap], verdicts: [Verdict]) -> List<Conflict?> {
  proved require is_well_formed(items, gaps) and verdicts.size == items.size
  proved require have_rivals(verdicts, items, gaps)

  claim result.size == items.size
  claim every i, conflict in result { is_reason(conflict, i, verdicts, items, gaps) }

  totals = running_totals(gaps)
  kept = ranges_judged(:kept, items, verdicts)
  disputed = ranges_judged(:disputed, items, verdicts)
  List.filled_by(items.size, at => {
    if verdicts[at] is :kept { return none }
    nearest_conflict(at, kept, items, gaps, totals)
      else nearest_conflict(at, disputed, items, gaps, totals)
  })
}

// What the gaps before an item add up to, and how many of them have no most.
type Total { least: i128 = 0, most: i128 = 0, open_gaps: Int = 0 }

fn running_totals(gaps: [Gap]) -> List<Total> {
  proved require every gap in gaps { gap.makes_sense() }
  claim are_totals(result, gaps)

  var totals: List<Total> = [Total {}]
  for at, gap in gaps {
    invariant totals.size == at + 1 and every i, total in totals { total.is_of(gaps[..i]) }

    total = totals[at]
    totals.push(Total {
      least: total.least + gap.least,
      most: total.most + (gap.most else 0),
      open_gaps: total.open_gaps + if gap.most is none { 1 } else { 0 },
    })
  }

  totals
}

// The positions of the known ranges that have this verdict, in order.
fn ranges_judged(verdict: Verdict, items: [Range], verdicts: [Verdict]) -> List<Size> {
  proved require verdicts.size == items.size

  claim every j in 0..result.size {
    every i in 0..j { result[i] < result[j] }
  }

  claim every at in result { at < items.size and verdicts[at] == verdict }
  claim every at, item in items {
    if item.is_known() and verdicts[at] == verdict { result.has(at) }
  }

  var found = List<Size>()
  for at, item in items {
    if item.is_known() and verdicts[at] == verdict { found.push(at) }
  }

  found
}

// The others are in order, so a tie goes to the earlier.
fn nearest_conflict(
  at: Size,
  others: [Size],
  items: [Range],
  gaps: [Gap],
  totals: [Total],
) -> Conflict? {
  proved require is_well_formed(items, gaps) and are_totals(totals, gaps)
  proved require at < items.size and every other in others { other < items.size }
  proved require every j in 0..others.size {
    every i in 0..j { others[i] < others[j] }
  }

  claim is_nearest_of(others, result, at, items, gaps)

  var nearest: Conflict? = none
  for other in others {
    (first, last) = (min(at, other), max(at, other))
    if nearest is some(found) and found.last - found.first <= last - first { break }
    if conflict_between(first, last, items, gaps, totals) is some(conflict) { nearest = conflict }
  }

  nearest
}

fn conflict_between(
  first: Size,
  last: Size,
  items: [Range],
  gaps: [Gap],
  totals: [Total],
) -> Conflict? {
  proved require is_well_formed(items, gaps)
    and are_totals(totals, gaps)
    and first <= last < items.size

  claim (result is not none) == are_in_conflict(first, last, items, gaps)
  claim if result is some(conflict) {
    conflict.first == first and conflict.last == last and conflict.is_true_of(items, gaps)
  }

  proof totals_subtract(totals[first], totals[last], gaps, first, last)
  least = totals[last].least - totals[first].least
  if items[first].earliest is some(first_date)
      and items[last].latest is some(last_date)
      and first_date + least > last_date {
    return Conflict { reason: :too_close, first, last, first_date, last_date, gap_total: least }
  }

  if totals[last].open_gaps != totals[first].open_gaps { return none }
  most = totals[last].most - totals[first].most
  if items[first].latest is some(first_date)
      and items[last].earliest is some(last_date)
      and first_date + most < last_date {
    return Conflict { reason: :too_far, first, last, first_date, last_date, gap_total: most }
  }

  none
}

// Each range that's set aside conflicts with one that isn't rejected.
pub spec fn have_rivals(verdicts: [Verdict], items: [Range], gaps: [Gap]) -> Bool {
  every at, verdict in verdicts {
    verdict is :kept or any other in 0..verdicts.size {
      verdicts[other] is not :rejected and are_in_conflict(at, other, items, gaps)
    }
  }
}

// A kept range has no conflict. Any other has a true one with the nearest kept range that it
// conflicts with, or else with the nearest disputed one.
pub spec fn is_reason(
  reason: Conflict?,
  at: Size,
  verdicts: [Verdict],
  items: [Range],
  gaps: [Gap],
) -> Bool {
  if not (at < verdicts.size == items.size) { return false }
  conflict = reason else return verdicts[at] is :kept
  if not is_conflict_of(at, conflict, items, gaps) { return false }
  named = other_item(conflict, at)
  verdicts[at] is not :kept
    and verdicts[named] is not :rejected
    and every other, verdict in verdicts {
      if are_in_conflict(at, other, items, gaps) {
        if verdict == verdicts[named] { is_as_near(named, other, at) } else { verdict is not :kept }
      }
    }
}

spec fn is_conflict_of(at: Int, conflict: Conflict, items: [Range], gaps: [Gap]) -> Bool {
  conflict.is_true_of(items, gaps) and (conflict.first == at or conflict.last == at)
}

spec fn other_item(conflict: Conflict, at: Int) -> Int {
  if conflict.first == at { conflict.last } else { conflict.first }
}

// A tie goes to the earlier item.
spec fn is_as_near(named: Int, other: Int, at: Int) -> Bool {
  (ours, theirs) = (max(named - at, at - named), max(other - at, at - other))
  ours < theirs or (ours == theirs and named <= other)
}
