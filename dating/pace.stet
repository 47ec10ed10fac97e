// Exact arithmetic for sharing out a span of time by weight.
//
// Claims have no fractions, so they multiply each date or length at a pace by that pace's weight.
// Such a number is called *scaled*.

must not panic

import ../clues { Gap }
import ../magnitudes { beyond_any_gap, beyond_any_total, max_count }

// An amount of time for each unit of weight, as a fraction. At a given pace, a gap's size is the
// pace times its weight, or else the nearest size that it allows.
pub data Pace { time: i128, weight: i128 } where weight >= 1

pub const standstill = Pace { time: 0, weight: 1 }
pub const half = Pace { time: 1, weight: 2 }

// How far this pace is above the other, times both of their weights.
pub spec fn Pace.lead(self, other: Pace) -> Int { @time * other.weight - other.time * @weight }

pub proof fn order_is_transitive(a: Pace, b: Pace, c: Pace) {
  claim if a.lead(b) <= 0 and b.lead(c) <= 0 { a.lead(c) <= 0 }
  claim if a.lead(b) < 0 and b.lead(c) <= 0 { a.lead(c) < 0 }
  claim if a.lead(b) <= 0 and b.lead(c) < 0 { a.lead(c) < 0 }

  prove a.lead(c) * b.weight == a.lead(b) * c.weight + b.lead(c) * a.weight
}

pub fn Pace.is_below(self, other: Pace) -> Bool {
  claim result == (@lead(other) < 0)

  if @is_small() and other.is_small() { return @time * other.weight < other.time * @weight }
  if @time.mul_div(other.weight, @weight, :floor) is some(scaled) { return scaled < other.time }

  // Even that quotient doesn't fit, so the whole parts are compared first, and then what's left.
  (whole, rest) = @split()
  (other_whole, other_rest) = other.split()
  proof parts_compare(self, whole, rest, other, other_whole, other_rest)
  if whole != other_whole { return whole < other_whole }

  // This quotient always fits. But with an `else never` here, an importer's prover wouldn't know
  // that the comparison returns, and so couldn't prove that the heaps of bends stay in order.
  other.weight.mul_div(rest, @weight, :floor) is some(scaled_rest) and scaled_rest < other_rest
}

// Two small paces can be cross-multiplied, since 66 bits and 60 fit in an i128.
fn Pace.is_small(self) -> Bool { -(1 << 66) <= @time <= 1 << 66 and @weight <= 1 << 60 }

fn Pace.split(self) -> (i128, i128) {
  claim @splits_into(result.0, result.1)

  (@time.floor_div(@weight), @time.floor_mod(@weight))
}

spec fn Pace.splits_into(self, whole: Int, rest: Int) -> Bool {
  @time == whole * @weight + rest and 0 <= rest < @weight
}

proof fn parts_compare(a: Pace, a_whole: Int, a_rest: Int, b: Pace, b_whole: Int, b_rest: Int) {
  require a.splits_into(a_whole, a_rest), b.splits_into(b_whole, b_rest)
  claim (a.lead(b) < 0)
    == if a_whole == b_whole { a_rest * b.weight < b_rest * a.weight } else { a_whole < b_whole }
}

// The pace at which a gap starts to grow.
pub fn at_least_size(gap: Gap) -> Pace { Pace { time: gap.least, weight: gap.weight } }

// The pace at which a gap stops growing.
pub fn at_most_size(gap: Gap) -> Pace { Pace { time: most_size(gap), weight: gap.weight } }

pub fn most_size(gap: Gap) -> i128 {
  if gap.most is some(most) { most } else { beyond_any_gap }
}

// Whether the gap allows this scaled size.
pub spec fn Pace.fits(self, size: Int, gap: Gap) -> Bool {
  gap.least * @weight <= size <= most_size(gap) * @weight
}

// A gap's scaled size at this pace.
pub spec fn Pace.size_of(self, gap: Gap) -> Int {
  claim if gap.makes_sense() { @fits(result, gap) }

  min(max(@time * gap.weight, gap.least * @weight), most_size(gap) * @weight)
}

// Whether date is the whole date nearest to a scaled one, or the earlier one on a tie.
pub spec fn Pace.rounds_to(self, scaled: Int, date: Int) -> Bool {
  -@weight < 2 * (scaled - date * @weight) <= @weight
}

// If two scaled dates are a size apart that the gap allows, so are the dates that they round to.
pub proof fn whole_dates_keep_gap(
  pace: Pace,
  from: Int,
  from_date: Int,
  to: Int,
  to_date: Int,
  gap: Gap,
) {
  require pace.rounds_to(from, from_date), pace.rounds_to(to, to_date), pace.fits(to - from, gap)
  claim gap.least <= to_date - from_date <= most_size(gap)
}

// A fixed time, plus a weight's share at some pace. Keeping them apart lets a run of gaps be
// rounded once, so that errors don't build up along it.
pub data Length { fixed: i128 = 0, weight: i128 = 0 }

pub spec fn Length.scaled(self, pace: Pace) -> Int { @fixed * pace.weight + @weight * pace.time }

// No part of it is more than this many gaps could add up to, so it's far from overflowing.
pub spec fn Length.is_within(self, count: Int, pace: Pace) -> Bool {
  0 <= @fixed <= count * beyond_any_gap
    and 0 <= @weight <= count * beyond_any_gap
    and 0 <= @weight * pace.time <= count * beyond_any_gap * pace.weight
}

pub fn Length.add(edit self, gap: Gap, pace: Pace) {
  proved require gap.makes_sense() and @is_within(max_count, pace)
  claim @scaled(pace) == (old self).scaled(pace) + pace.size_of(gap)
  claim every count: Size {
    if (old self).is_within(count, pace) { @is_within(count + 1, pace) }
  }

  if pace.is_below(at_least_size(gap)) {
    @fixed += gap.least
  } else if at_most_size(gap).is_below(pace) {
    @fixed += most_size(gap)
  } else {
    @weight += gap.weight
  }
}

// Adds a gap at the middle of its limits, or at its least if it has no most. It's counted in
// halves, so the length has to be rounded at the pace `half`.
pub fn Length.add_middle(edit self, gap: Gap) {
  proved require gap.makes_sense() and @is_within(max_count, half)

  claim half.fits(@scaled(half) - (old self).scaled(half), gap)
  claim every count: Size {
    if (old self).is_within(count, half) { @is_within(count + 1, half) }
  }

  @weight += i128(gap.least) + (gap.most else gap.least)
}

// Which way a length is measured from a known date.
pub type Direction = backward | forward

pub spec fn Direction.sign(self) -> Int {
  if self is :forward { 1 } else { -1 }
}

// The whole date that's nearest to this far from the anchor, or the earlier one on a tie. The pace
// is the one at which the length's gaps were added.
pub fn Length.date_from(self, anchor: Int, direction: Direction, pace: Pace) -> i128 {
  proved require @is_within(max_count, pace)
  claim pace.rounds_to(anchor * pace.weight + direction.sign() * @scaled(pace), result)

  (whole, rest) = pace.split()
  prove 0 <= @weight * whole <= beyond_any_total by { share_is_small(pace, whole, rest, @weight) }
  base = @fixed + @weight * whole
  match direction {
    :backward => anchor - base - (@weight.mul_div(rest, pace.weight, :half_up) else never)
    :forward => anchor + base + (@weight.mul_div(rest, pace.weight, :half_down) else never)
  }
}

proof fn share_is_small(pace: Pace, whole: Int, rest: Int, weight: Int) {
  require pace.splits_into(whole, rest),
    weight >= 0,
    0 <= weight * pace.time <= beyond_any_total * pace.weight
  claim 0 <= weight * whole <= beyond_any_total
}
