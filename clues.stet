// What the caller knows about the items, and what it means for a dating to agree with that.

import json { Json }

// The dates that an item may have, with both ends included. A side that's none is unbounded.
pub data Range { earliest: Int? = none, latest: Int? = none }

pub fn Range.unknown() -> Range { Range {} }
pub fn Range.exactly(date: Int) -> Range { Range { earliest: date, latest: date } }
pub fn Range.between(earliest: Int, latest: Int) -> Range { Range { earliest, latest } }
pub fn Range.not_before(earliest: Int) -> Range { Range { earliest } }
pub fn Range.not_after(latest: Int) -> Range { Range { latest } }

pub fn Range.is_known(self) -> Bool { @earliest is not none or @latest is not none }

// The ranges, with each one that isn't wanted made unknown.
pub fn only_ranges(items: [Range], is_wanted: [Bool]) -> List<Range> {
  proved require is_wanted.size == items.size

  List.filled_by(items.size, at => if is_wanted[at] { items[at] } else { Range.unknown() })
}

pub type Weight = Int where it >= 1

// How much later an item is than the one before it. By default it's only known not to be earlier.
// The weight is the gap's likely size compared with the other gaps, and only affects estimates.
pub data Gap { least: Int = 0, most: Int? = none, weight: Weight = 1 }

// A clue that makes no sense even by itself. Items and gaps are counted from 0.
pub type BadClue = wrong_gap_count | backward_range(Size) | negative_gap(Size) | backward_gap(Size)

pub BadClue is Json

pub BadClue is Shown {
  fn text(self) -> Text {
    match self {
      :wrong_gap_count => "there has to be one gap for each pair of neighbors"
      :backward_range(item) => "item {item}'s earliest date is after its latest"
      :negative_gap(gap) => "gap {gap}'s least size is negative, but the items are in order"
      :backward_gap(gap) => "gap {gap}'s least size is more than its most"
    }
  }
}

pub fn validate(items: [Range], gaps: [Gap]) fails BadClue {
  claim succeeds == is_well_formed(items, gaps)
  claim if fails problem { problem.is_first_in(items, gaps) }

  if gaps.size != max(items.size - 1, 0) { fail :wrong_gap_count }
  for at, item in items {
    if item.earliest is some(earliest) and item.latest is some(latest) and earliest > latest {
      fail :backward_range(at)
    }
  }

  for at, gap in gaps {
    if gap.least < 0 { fail :negative_gap(at) }
    if gap.most is some(most) and gap.least > most { fail :backward_gap(at) }
  }
}

pub spec fn Range.allows(self, date: Int) -> Bool {
  (if @earliest is some(earliest) { earliest <= date } else { true })
    and (if @latest is some(latest) { date <= latest } else { true })
}

// The outer range allows every date that this one does.
pub spec fn Range.is_within(self, outer: Range) -> Bool {
  (if outer.earliest is some(earliest) { @earliest is some(date) and date >= earliest })
    and if outer.latest is some(latest) { @latest is some(date) and date <= latest }
}

pub spec fn Gap.allows(self, size: Int) -> Bool {
  @least <= size and (if @most is some(most) { size <= most } else { true })
}

spec fn Range.makes_sense(self) -> Bool {
  if @earliest is some(earliest) { @allows(earliest) } else { true }
}

pub spec fn Gap.makes_sense(self) -> Bool { @least >= 0 and @allows(@least) }

// There's a gap for each pair of neighbors, and each clue could be met if it were the only one.
pub spec fn is_well_formed(items: [Range], gaps: [Gap]) -> Bool {
  gaps.size == max(items.size - 1, 0)
    and (every item in items { item.makes_sense() })
    and every gap in gaps { gap.makes_sense() }
}

// The named clue has that fault, and none before it has any. The number of gaps comes first, then
// the ranges, and then the gaps.
pub spec fn BadClue.is_first_in(self, items: [Range], gaps: [Gap]) -> Bool {
  if gaps.size != max(items.size - 1, 0) { return self is :wrong_gap_count }
  match self {
    :wrong_gap_count => false
    :backward_range(at) => items.find_where(item => not item.makes_sense()) == at
    :negative_gap(at) => is_first_bad_gap(at, items, gaps) and gaps[at].least < 0
    :backward_gap(at) => is_first_bad_gap(at, items, gaps) and gaps[at].least >= 0
  }
}

spec fn is_first_bad_gap(at: Int, items: [Range], gaps: [Gap]) -> Bool {
  items.all(item => item.makes_sense()) and gaps.find_where(gap => not gap.makes_sense()) == at
}

// Two or more items have ranges with both ends, and these are the first and the last of them.
pub spec fn are_outermost_closed(first: Int, last: Int, items: [Range]) -> Bool {
  0 <= first < last < items.size and every i, item in items {
    is_closed = item.earliest is not none and item.latest is not none
    if i == first or i == last { is_closed } else { first < i < last or not is_closed }
  }
}

// Whether the dates satisfy every range and gap.
pub spec fn satisfies(dates: [Int], items: [Range], gaps: [Gap]) -> Bool {
  dates.size == items.size
    and gaps.size == max(items.size - 1, 0)
    and (every i in 0..items.size { items[i].allows(dates[i]) })
    and every i in 0..gaps.size { gaps[i].allows(dates[i + 1] - dates[i]) }
}

// Whether dates is a valid dating. A proof's numbers have no limit, so this says that they fit.
pub spec fn is_valid(dates: [Int], items: [Range], gaps: [Gap]) -> Bool {
  satisfies(dates, items, gaps)
    and every i in 0..dates.size { Int.min_value() <= dates[i] <= Int.max_value() }
}

// Whether some valid dating gives this date to the item at this position.
pub spec fn is_possible(at: Int, date: Int, items: [Range], gaps: [Gap]) -> Bool {
  any dates: List<Int> {
    is_valid(dates, items, gaps) and 0 <= at < dates.size and dates[at] == date
  }
}

// The least that the gaps add up to.
pub spec fn least_total(gaps: [Gap]) -> Int { gaps.sum(gap => gap.least) }

// The most, which is only meaningful if every gap has one.
pub spec fn most_total(gaps: [Gap]) -> Int { gaps.sum(gap => gap.most else 0) }

pub proof fn gaps_add_up(gaps: [Gap], dates: [Int], first: Int, last: Int) {
  require 0 <= first <= last <= gaps.size < dates.size
  require every i, gap in gaps { gap.allows(dates[i + 1] - dates[i]) }

  claim dates[last] - dates[first] >= least_total(gaps[first..last])
  claim if every i in first..last { gaps[i].most is not none } {
    dates[last] - dates[first] <= most_total(gaps[first..last])
  }

  if first < last { gaps_add_up(gaps, dates, first, last - 1) }
}
