// Exact arithmetic for sharing out a span of time by weight.

import ./clues { Gap }

// No two dates are this far apart, so it can stand for the most of a gap that has none.
const beyond_any_gap: i128 = 1 << 64

// An amount of time for each unit of weight, as a fraction whose weight is positive. At a given
// pace, a gap's size is the pace times its weight, or else the nearest size that it allows.
pub data Pace { time: i128, weight: i128 }

pub const standstill = Pace { time: 0, weight: 1 }
pub const half = Pace { time: 1, weight: 2 }

pub fn Pace.is_below(self, other: Pace) -> Bool {
  // If this is too far from 0 for an i128, then its sign settles the matter.
  scaled = @time.mul_div(other.weight, @weight, :floor) else return @time < 0
  scaled < other.time
}

// The pace at which a gap starts to grow.
pub fn at_least_size(gap: Gap) -> Pace { Pace { time: gap.least, weight: gap.weight } }

// The pace at which a gap stops growing.
pub fn at_most_size(gap: Gap) -> Pace { Pace { time: most_size(gap), weight: gap.weight } }

pub fn most_size(gap: Gap) -> i128 {
  if gap.most is some(most) { most } else { beyond_any_gap }
}

// A fixed time, plus a weight's share at some pace. Keeping them apart lets a run of gaps be
// rounded once, so that errors don't build up along it.
pub data Length { fixed: i128 = 0, weight: i128 = 0 }

pub fn Length.add(edit self, gap: Gap, pace: Pace) {
  if pace.is_below(at_least_size(gap)) {
    @fixed += gap.least
  } else if at_most_size(gap).is_below(pace) {
    @fixed += most_size(gap)
  } else {
    @weight += gap.weight
  }
}

// Adds a gap at the middle of its limits, or at its least if it has no most. It's counted in
// halves, so the length has to be rounded at the pace `half`.
pub fn Length.add_middle(edit self, gap: Gap) {
  @weight += i128(gap.least) + (gap.most else gap.least)
}

// Which way a length is measured from a known date.
pub type Direction = backward | forward

// The whole date that's nearest to this far from the anchor, or the earlier one on a tie. The pace
// is the one at which the length's gaps were added.
pub fn Length.date_from(self, anchor: Int, direction: Direction, pace: Pace) -> i128 {
  match direction {
    :backward => anchor - @rounded(pace, :half_up)
    :forward => anchor + @rounded(pace, :half_down)
  }
}

fn Length.rounded(self, pace: Pace, rounding: Round) -> i128 {
  share = pace.time.mul_div(@weight, pace.weight, rounding) else panic("no gap exceeds 2^64")
  @fixed + share
}
