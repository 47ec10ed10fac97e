// Tells the sides of a window that a clue limits from those that only the ends of Int do.

must not panic

import ../clues { Gap, Range, is_well_formed }
import ./windows { Window }

pub fn bounds_of(windows: [Window], items: [Range], gaps: [Gap]) -> List<Range> {
  proved require is_well_formed(items, gaps) and windows.size == items.size

  claim result.size == items.size
  claim every i, range in result {
    range.earliest == if is_limited_below(i, items, gaps) { windows[i].low } else { none }
  }

  claim every i, range in result {
    range.latest == if is_limited_above(i, items, gaps) { windows[i].high } else { none }
  }

  start = start_of_limited_below(items, gaps)
  end = end_of_limited_above(items, gaps)
  List.filled_by(items.size, at => Range {
    earliest: if at >= start { windows[at].low } else { none },
    latest: if at < end { windows[at].high } else { none },
  })
}

fn start_of_limited_below(items: [Range], gaps: [Gap]) -> Size {
  proved require is_well_formed(items, gaps)
  claim every i in 0..items.size { is_limited_below(i, items, gaps) == (i >= result) }

  first = items.find_where(item => item.earliest is not none) else return items.size
  open_gap = gaps[..first].find_last_where(gap => gap.most is none) else return 0
  open_gap + 1
}

fn end_of_limited_above(items: [Range], gaps: [Gap]) -> Size {
  proved require is_well_formed(items, gaps)
  claim every i in 0..items.size { is_limited_above(i, items, gaps) == (i < result) }

  last = items.find_last_where(item => item.latest is not none) else return 0
  closed_gaps = gaps[last..].find_where(gap => gap.most is none) else return items.size
  last + closed_gaps + 1
}

// An earliest date limits every later item, and earlier ones as far back as each gap has a most.
pub spec fn is_limited_below(at: Int, items: [Range], gaps: [Gap]) -> Bool {
  any source in 0..items.size {
    items[source].earliest is not none and each_has_most(gaps, at, source)
  }
}

// A latest date limits every earlier item, and later ones as far on as each gap has a most.
pub spec fn is_limited_above(at: Int, items: [Range], gaps: [Gap]) -> Bool {
  any source in 0..items.size {
    items[source].latest is not none and each_has_most(gaps, source, at)
  }
}

spec fn each_has_most(gaps: [Gap], start: Int, end: Int) -> Bool {
  every i in 0..gaps.size {
    if start <= i < end { gaps[i].most is not none }
  }
}
