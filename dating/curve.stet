// Where the newest item in a row of springs comes to rest, as a function of the pace after it.

must not panic

part proofs/curve

import ../clues { Gap }
import ../magnitudes { beyond_any_gap }
import ./bends { Bend, Bends, Entry, are_at_least, are_at_most }
import ./pace { Pace, at_least_size, at_most_size, most_size, order_is_transitive, standstill }

// It rises from bottom to top in straight lines, which meet at bends.
pub type Curve { pub readonly bottom: i128, pub readonly top: i128, bends: Bends = Bends() }

// The item's scaled date at this pace.
pub spec fn Curve.at(self, pace: Pace) -> Int { @bottom * pace.weight + rise(@bends.slots, pace) }

pub spec fn Curve.is_sound(self) -> Bool { @adds_up() and @is_bounded() and @rises() }

// The curve of an item that's fixed at this date.
pub fn Curve.new(date: Int) -> Curve {
  claim result.is_sound() and result.bottom == date and result.top == date
  claim every pace: Pace { result.at(pace) == date * pace.weight }

  Curve { bottom: date, top: date }
}

// Moves on to the next item, as if it had no window.
pub fn Curve.add_gap(edit self, gap: Gap) {
  proved require @is_sound() and gap.makes_sense()
  proved require @top <= Int.max_value()

  claim @is_sound() and @bottom == old @bottom + gap.least and @top == old @top + most_size(gap)
  claim every pace: Pace { @at(pace) == (old self).at(pace) + pace.size_of(gap) }

  spec before = self
  @bottom += gap.least
  @top += most_size(gap)
  @bends.add(Bend { pace: at_least_size(gap), sign: 1 })
  @bends.add(Bend { pace: at_most_size(gap), sign: -1 })
  prove every pace: Pace { @at(pace) == before.at(pace) + pace.size_of(gap) } by {
    bends_give_size(gap, pace)
  }

  proof adding_keeps_shape(before, self, gap)
}

// Flattens the part of the curve that's below date, and returns the pace at which that part ends.
pub fn Curve.raise_bottom(edit self, date: Int) -> Pace {
  proved require @is_sound() and @bottom < date <= @top

  claim @is_sound() and @bottom == date and @top == old @top
  claim every pace: Pace { @at(pace) == max((old self).at(pace), date * pace.weight) }
  claim (old self).at(result) == date * result.weight
  claim every pace: Pace {
    (pace.lead(result) < 0) == ((old self).at(pace) < date * pace.weight)
  }

  spec before = self
  spec var last_removed: Pace? = none
  var crossing = Crossing { time: date - @bottom }
  while @bends.lowest() is some(Entry { id, bend })
      and (crossing.weight <= 0 or bend.pace.is_below(crossing.pace())) {
    invariant @bends.slots.size == before.bends.slots.size
    invariant crossing.weight == -slope(@bends.slots)
      and crossing.time == date - @top - offset(@bends.slots)
    invariant crossing.bulk() + bulk(@bends.slots) <= bulk(before.bends.slots) + max_bulk
    invariant is_raised_to(last_removed, crossing, @bends.slots, before, date)
    decreases @bends.slots.count(slot => slot is not none)

    proof bulk_covers(@bends.slots, id)
    spec (slots, line) = (@bends.slots, crossing)
    @bends.remove(id)
    crossing.time += bend.sign * bend.pace.time
    crossing.weight += bend.sign * bend.pace.weight
    proof raising_goes_on(last_removed, line, crossing, slots, id, bend, before, date)
    spec last_removed = bend.pace
  }

  // With no bends left, the line would be flat at the top and yet below date, so one stopped the
  // loop.
  proof if @bends.slots.all(slot => slot is none) { nothing_sums_to_zero(@bends.slots) }
  prove crossing.weight >= 1
  end = crossing.pace()
  prove are_at_least(@bends.slots, end) by { all_orders_are_transitive() }
  proof raising_ends(last_removed, crossing, end, @bends.slots, before, date)
  @bottom = date
  @bends.add(Bend { pace: end, sign: 1 })
  prove every pace: Pace { @at(pace) == max(before.at(pace), date * pace.weight) }
  proof raising_keeps_shape(before, self, date)
  end
}

// Flattens the part of the curve that's above date, and returns the pace at which that part starts.
pub fn Curve.lower_top(edit self, date: Int) -> Pace {
  proved require @is_sound() and @bottom <= date < @top

  claim @is_sound() and @bottom == old @bottom and @top == date
  claim every pace: Pace { @at(pace) == min((old self).at(pace), date * pace.weight) }
  claim (old self).at(result) == date * result.weight
  claim every pace: Pace {
    (pace.lead(result) > 0) == ((old self).at(pace) > date * pace.weight)
  }

  spec before = self
  spec var last_removed: Pace? = none
  var crossing = Crossing { time: date - @top }
  while @bends.highest() is some(Entry { id, bend })
      and (crossing.weight <= 0 or crossing.pace().is_below(bend.pace)) {
    invariant @bends.slots.size == before.bends.slots.size
    invariant crossing.weight == slope(@bends.slots)
      and crossing.time == date - @bottom + offset(@bends.slots)
    invariant crossing.bulk() + bulk(@bends.slots) <= bulk(before.bends.slots) + max_bulk
    invariant is_lowered_to(last_removed, crossing, @bends.slots, before)
    decreases @bends.slots.count(slot => slot is not none)

    proof bulk_covers(@bends.slots, id)
    spec (slots, line) = (@bends.slots, crossing)
    @bends.remove(id)
    crossing.time -= bend.sign * bend.pace.time
    crossing.weight -= bend.sign * bend.pace.weight
    proof lowering_goes_on(last_removed, line, crossing, slots, id, bend, before)
    spec last_removed = bend.pace
  }

  proof if @bends.slots.all(slot => slot is none) { nothing_sums_to_zero(@bends.slots) }
  prove crossing.weight >= 1
  start = crossing.pace()
  prove are_at_most(@bends.slots, start) by { all_orders_are_transitive() }
  proof lowering_ends(last_removed, crossing, start, @bends.slots, before, date)
  @top = date
  @bends.add(Bend { pace: start, sign: -1 })
  prove every pace: Pace { @at(pace) == min(before.at(pace), date * pace.weight) }
  proof lowering_keeps_shape(before, self, date)
  start
}

// The pace at which one of the curve's lines would reach some date. Unlike a Pace, it has no weight
// while the line is flat.
type Crossing { time: i128, weight: i128 = 0 }

fn Crossing.pace(self) -> Pace {
  proved require @weight >= 1

  Pace { time: @time, weight: @weight }
}
