// Finds the nearest of some chosen ranges that each range conflicts with, in O(n log n) time.

must not panic

part proofs/rivals

import ../clues { Gap, Range, is_well_formed }
import ../conflicts { Reason }
import ../magnitudes { beyond_any_gap, dawn, dusk }
import ./totals { Total, are_totals, totals_subtract }
import ./ways { are_in_conflict }

// Returns the position of each item's nearest rival, or none if it conflicts with no chosen range.
pub fn nearest_rivals(chosen: [Bool], items: [Range], gaps: [Gap], totals: [Total]) -> List<Size?> {
  proved require is_well_formed(items, gaps) and chosen.size == items.size
  proved require are_totals(totals, gaps)

  claim result.size == items.size
  claim every at, rival in result { is_nearest_rival(rival, at, chosen, items, gaps) }

  if not chosen.has(true) { return List.filled(items.size, none) }
  close = List.filled_by(items.size, at => height_of(:too_close, items[at], totals[at]))
  far = List.filled_by(items.size, at => height_of(:too_far, items[at], totals[at]))
  proof drops_are_conflicts(close, far, totals, items, gaps)
  too_close = nearest_drops(close, chosen)
  too_far = nearest_drops(far, chosen)
  List.filled_by(items.size, at => nearer(too_close[at], too_far[at], at))
}

// A range's sides, measured against the gaps before it so that any two can be compared. There's a
// drop between two items if the first one's as_first is above the last one's as_last.
type Height { as_first: i128, as_last: i128 }

// Two items conflict for this reason exactly if there's a drop between these heights.
fn height_of(reason: Reason, item: Range, total: Total) -> Height {
  proved require total.is_in_range()

  most = total.most + total.open_gaps * beyond_any_gap
  match reason {
    :too_close => Height {
      as_first: if item.earliest is some(date) { date - total.least } else { dawn },
      as_last: if item.latest is some(date) { date - total.least } else { dusk },
    }
    :too_far => Height {
      as_first: if item.latest is some(date) { most - date } else { dawn },
      as_last: if item.earliest is some(date) { most - date } else { dusk },
    }
  }
}

// Looking ahead is the same job as looking back, on a list that's turned around and upside down.
fn nearest_drops(heights: [Height], chosen: [Bool]) -> List<Size?> {
  proved require chosen.size == heights.size

  claim result.size == heights.size
  claim every at, found in result { is_nearest_drop(found, at, heights, chosen) }

  last = heights.size - 1
  turned = List.filled_by(heights.size, at => Height {
    as_first: -1 - heights[last - at].as_last,
    as_last: -1 - heights[last - at].as_first,
  })

  behind = drops_behind(heights, chosen)
  ahead = drops_behind(turned, chosen.reversed())
  List.filled_by(heights.size, at => {
    nearer(behind[at], if ahead[last - at] is some(from_end) { last - from_end } else { none }, at)
  })
}

// For each item, the last chosen one before it from which there's a drop.
fn drops_behind(heights: [Height], chosen: [Bool]) -> List<Size?> {
  proved require chosen.size == heights.size

  claim result.size == heights.size
  claim every at, found in result { is_drop_behind(found, at, heights, chosen) }

  // The peaks are the chosen items that are above every chosen one since, so they get lower.
  var peaks = List<Size>(), drops = List<Size?>()
  drops.reserve(heights.size)
  for at, height in heights {
    invariant are_peaks(peaks, at, heights, chosen)

    // The last item that's above some level is always a peak, so the others needn't be searched.
    invariant drops.size == at
      and every i, found in drops { is_drop_behind(found, i, heights, chosen) }

    above = count_above(height.as_last, peaks, heights)
    drops.push(if above > 0 { peaks[above - 1] } else { none })
    if chosen[at] {
      peaks.truncate(count_above(height.as_first, peaks, heights))
      peaks.push(at)
    }
  }

  drops
}

fn count_above(level: i128, peaks: [Size], heights: [Height]) -> Size {
  proved require get_lower(peaks, heights)

  claim result <= peaks.size
  claim every i, peak in peaks { (heights[peak].as_first > level) == (i < result) }

  peaks.partition_point(peak => heights[peak].as_first > level)
}

fn nearer(one: Size?, other: Size?, at: Size) -> Size? {
  a = one else return other
  b = other else return one
  if ((a - at).abs(), a) <= ((b - at).abs(), b) { a } else { b }
}

// The item conflicts with the rival, which is chosen, and with no chosen range that's nearer.
pub spec fn is_nearest_rival(
  rival: Size?,
  at: Int,
  chosen: [Bool],
  items: [Range],
  gaps: [Gap],
) -> Bool {
  (if rival is some(named) {
    named < chosen.size and chosen[named] and are_in_conflict(at, named, items, gaps)
  })
    and every other in 0..chosen.size {
      if chosen[other] and are_in_conflict(at, other, items, gaps) {
        rival is some(named) and is_as_near(named, other, at)
      }
    }
}

// A tie goes to the earlier item.
pub spec fn is_as_near(named: Int, other: Int, at: Int) -> Bool {
  (ours, theirs) = (max(named - at, at - named), max(other - at, at - other))
  ours < theirs or (ours == theirs and named <= other)
}
