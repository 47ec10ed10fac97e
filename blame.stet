// Names a conflict for each range that's set aside.

must not panic

import ./clues { Gap, Range }
import ./conflicts { Conflict }
import ./ways { Verdict }

// Returns a conflict for each item, or none where it's kept.
pub fn blame(items: [Range], gaps: [Gap], verdicts: [Verdict]) -> List<Conflict?> {
  totals = running_totals(gaps)
  kept = ranges_judged(:kept, items, verdicts)
  disputed = ranges_judged(:disputed, items, verdicts)
  List.filled_by(items.size, at => {
    if verdicts[at] is :kept { return none }
    nearest_conflict(at, kept, items, totals) else nearest_conflict(at, disputed, items, totals)
  })
}

// What the gaps before an item add up to, and how many of them have no most.
type Total { least: i128 = 0, most: i128 = 0, open_gaps: Int = 0 }

fn running_totals(gaps: [Gap]) -> List<Total> {
  var totals: List<Total> = [Total {}]
  for at, gap in gaps {
    total = totals[at]
    totals.push(Total {
      least: total.least + gap.least,
      most: total.most + (gap.most else 0),
      open_gaps: total.open_gaps + if gap.most is none { 1 } else { 0 },
    })
  }

  totals
}

// The positions of the known ranges that have this verdict, in order.
fn ranges_judged(verdict: Verdict, items: [Range], verdicts: [Verdict]) -> List<Size> {
  var found = List<Size>()
  for at, item in items {
    if item.is_known() and verdicts[at] == verdict { found.push(at) }
  }

  found
}

// The others are in order, so a tie goes to the earlier.
fn nearest_conflict(at: Size, others: [Size], items: [Range], totals: [Total]) -> Conflict? {
  var nearest: Conflict? = none
  for other in others {
    (first, last) = (min(at, other), max(at, other))
    if nearest is some(found) and found.last - found.first <= last - first { break }
    if conflict_between(first, last, items, totals) is some(conflict) { nearest = conflict }
  }

  nearest
}

fn conflict_between(first: Size, last: Size, items: [Range], totals: [Total]) -> Conflict? {
  least = totals[last].least - totals[first].least
  if items[first].earliest is some(first_date)
      and items[last].latest is some(last_date)
      and first_date + least > last_date {
    return Conflict { reason: :too_close, first, last, first_date, last_date, gap_total: least }
  }

  if totals[last].open_gaps != totals[first].open_gaps { return none }
  most = totals[last].most - totals[first].most
  if items[first].latest is some(first_date)
      and items[last].earliest is some(last_date)
      and first_date + most < last_date {
    return Conflict { reason: :too_far, first, last, first_date, last_date, gap_total: most }
  }

  none
}
