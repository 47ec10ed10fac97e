// The terms in which the search for the nearest rival is shown to be right.

part of rivals

// The two items may be given in either order.
spec fn has_drop(a: Int, b: Int, heights: [Height]) -> Bool {
  0 <= min(a, b) < max(a, b) < heights.size
    and heights[min(a, b)].as_first > heights[max(a, b)].as_last
}

proof fn drops_are_conflicts(
  close: [Height],
  far: [Height],
  totals: [Total],
  items: [Range],
  gaps: [Gap],
) {
  require is_well_formed(items, gaps),
    are_totals(totals, gaps),
    close.size == far.size == items.size
  require every total in totals { total.is_in_range() }
  require every i, item in items {
    close[i] == height_of(:too_close, item, totals[i])
      and far[i] == height_of(:too_far, item, totals[i])
  }

  claim every a in 0..items.size {
    every b in 0..items.size {
      are_in_conflict(a, b, items, gaps) == (has_drop(a, b, close) or has_drop(a, b, far))
    }
  } by {
    totals_subtract(totals[min(a, b)], totals[max(a, b)], gaps, min(a, b), max(a, b))
  }
}

spec fn is_nearest_drop(found: Size?, at: Int, heights: [Height], chosen: [Bool]) -> Bool {
  (if found is some(named) {
    named < chosen.size and chosen[named] and has_drop(at, named, heights)
  })
    and every other in 0..chosen.size {
      if chosen[other] and has_drop(at, other, heights) {
        found is some(named) and is_as_near(named, other, at)
      }
    }
}

spec fn is_drop_behind(found: Size?, at: Int, heights: [Height], chosen: [Bool]) -> Bool {
  0 <= at < heights.size == chosen.size
    and (if found is some(named) {
      named < at and chosen[named] and heights[named].as_first > heights[at].as_last
    })
    and every other in 0..at {
      if chosen[other] and heights[other].as_first > heights[at].as_last {
        found is some(named) and other <= named
      }
    }
}

spec fn get_lower(peaks: [Size], heights: [Height]) -> Bool {
  (every peak in peaks { peak < heights.size }) and every j in 0..peaks.size {
    every i in 0..j {
      peaks[i] < peaks[j] and heights[peaks[i]].as_first > heights[peaks[j]].as_first
    }
  }
}

// Each chosen item before the end is a peak, or is no higher than a later one.
spec fn are_peaks(peaks: [Size], end: Int, heights: [Height], chosen: [Bool]) -> Bool {
  0 <= end <= heights.size == chosen.size
    and get_lower(peaks, heights)
    and (every peak in peaks { peak < end and chosen[peak] })
    and every i in 0..end {
      if chosen[i] {
        any peak in peaks { i <= peak and heights[i].as_first <= heights[peak].as_first }
      }
    }
}
