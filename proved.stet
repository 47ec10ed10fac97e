// Laws that check the definitions in which the package's claims are written. They say what an
// unbounded side and a conflict mean for a caller, in terms of the ranges and gaps alone. The later
// laws compare two calls, which a claim on the function can't do.

import ./clues { Gap, Range, are_outermost_closed, is_valid, least_total, most_total, satisfies }
import ./conflicts { Conflict }
import ./dating/bounds { is_limited_above, is_limited_below }
import ./dating/estimates { place }
import ./dating/rounding {
  Step, limits_change_no_rounding, multiple_for, only_clues_stop_rounding, round_dating,
}
import ./judging/blame { blame }
import ./judging/trust { Trust, trusts_or_default }
import ./judging/verdicts { kept_ranges, verdicts_of }
import ./judging/ways { Evidence }
import ./undated { Dated, date_with_gaps, judge_with_gaps }

// Each way to write a range allows the dates that its name says.
pub proof fn ranges_mean_what_they_say(a: Int, b: Int, date: Int) {
  require Int.min_value() <= a <= Int.max_value(), Int.min_value() <= b <= Int.max_value()

  claim Range.unknown().allows(date)
  claim Range.exactly(a).allows(date) == (date == a)
  claim Range.between(a, b).allows(date) == (a <= date <= b)
  claim Range.not_before(a).allows(date) == (date >= a)
  claim Range.not_after(b).allows(date) == (date <= b)
}

// The items that are reported as unbounded on a side can be moved any distance that way.
pub proof fn unbounded_items_move_freely(items: [Range], gaps: [Gap], step: Step, distance: Int) {
  require distance >= 0

  claim if date_with_gaps(items, gaps, step) returns dated {
    satisfies(
      dated.map(item => item.estimate - if item.earliest is none { distance } else { 0 }),
      items,
      gaps,
    )
  }

  claim if date_with_gaps(items, gaps, step) returns dated {
    satisfies(
      dated.map(item => item.estimate + if item.latest is none { distance } else { 0 }),
      items,
      gaps,
    )
  }
}

// No dates satisfy the two ranges and the gaps that a conflict names, whatever other clues they
// break.
pub proof fn named_clues_cannot_all_hold(
  conflict: Conflict,
  items: [Range],
  gaps: [Gap],
  dates: [Int],
) {
  spec first = conflict.first
  spec last = conflict.last

  require conflict.is_true_of(items, gaps), dates.size == items.size
  require every i in first..last { gaps[i].allows(dates[i + 1] - dates[i]) }

  claim not (items[first].allows(dates[first]) and items[last].allows(dates[last]))

  prove every i in first..last + 1 { dates[i] - dates[first] >= least_total(gaps[first..i]) }
  if conflict.reason is :too_far {
    prove every i in first..last + 1 { dates[i] - dates[first] <= most_total(gaps[first..i]) }
  }
}

// Before they're rounded, the items from the first closed range to the last keep their estimates,
// whatever one-sided clues are added, changed or removed, so long as those items' bounds stay the
// same.
pub proof fn enclosed_estimates_go_by_bounds(
  items: [Range],
  others: [Range],
  gaps: [Gap],
  first: Int,
  last: Int,
) {
  require are_outermost_closed(first, last, items), are_outermost_closed(first, last, others)

  claim if date_with_gaps(items, gaps) returns a
      and date_with_gaps(others, gaps) returns b
      and have_same_bounds(a, b, first, last) {
    every i in first..last + 1 { a[i].estimate == b[i].estimate }
  }

  // An enclosed item is limited on both sides, so its bounds are its window.
  if date_with_gaps(items, gaps) returns a
      and date_with_gaps(others, gaps) returns b
      and have_same_bounds(a, b, first, last) {
    (ours, theirs) = (place(items, gaps), place(others, gaps))
    enclosed_items_are_limited(first, last, items, gaps)
    enclosed_items_are_limited(first, last, others, gaps)
    prove every i in first..last + 1 {
      a[i].earliest == ours.windows[i].low and a[i].latest == ours.windows[i].high
    }

    prove every i in first..last + 1 {
      b[i].earliest == theirs.windows[i].low and b[i].latest == theirs.windows[i].high
    }

    prove ours.windows[first..last + 1] == theirs.windows[first..last + 1]
    prove ours.estimates[first..last + 1] == theirs.estimates[first..last + 1]
    estimates_are_placed(items, gaps, 1)
    estimates_are_placed(others, gaps, 1)
  }
}

proof fn enclosed_items_are_limited(first: Int, last: Int, items: [Range], gaps: [Gap]) {
  require are_outermost_closed(first, last, items)
  claim every i in first..last + 1 {
    is_limited_below(i, items, gaps) and is_limited_above(i, items, gaps)
  }
}

// Where two ranges are closed, tighter one-sided clues that change no estimate before it's rounded
// change none after, so long as the rounded estimates already keep to them.
pub proof fn kept_limits_change_no_rounding(
  items: [Range],
  limited: [Range],
  gaps: [Gap],
  step: Step,
  first: Int,
  last: Int,
) {
  require are_outermost_closed(first, last, items), are_outermost_closed(first, last, limited)
  require limited.size == items.size, every i, item in items { limited[i].is_within(item) }

  claim if date_with_gaps(items, gaps) returns plain
      and date_with_gaps(limited, gaps) returns limited_plain
      and estimates_in(plain) == estimates_in(limited_plain)
      and date_with_gaps(items, gaps, step) returns a
      and date_with_gaps(limited, gaps, step) returns b
      and satisfies(estimates_in(a), limited, gaps) {
    every i, item in a { item.estimate == b[i].estimate }
  }

  if date_with_gaps(items, gaps) returns plain
      and date_with_gaps(limited, gaps) returns limited_plain
      and estimates_in(plain) == estimates_in(limited_plain)
      and date_with_gaps(items, gaps, step) returns a
      and date_with_gaps(limited, gaps, step) returns _
      and satisfies(estimates_in(a), limited, gaps) {
    (ours, theirs) = (place(items, gaps), place(limited, gaps))
    estimates_are_placed(items, gaps, step)
    estimates_are_placed(limited, gaps, step)
    prove theirs.estimates == ours.estimates
    prove ours.core.first == first and theirs.core.first == first
    limits_change_no_rounding(ours.estimates, step, first, items, limited, gaps)
  }
}

// Without a step a call's estimates are the placed ones, and with a step they're those, rounded.
proof fn estimates_are_placed(items: [Range], gaps: [Gap], step: Step) {
  claim if date_with_gaps(items, gaps) returns plain {
    estimates_in(plain) == place(items, gaps).estimates
  }

  claim if date_with_gaps(items, gaps, step) returns dated {
    placed = place(items, gaps)
    estimates_in(dated) == round_dating(placed.estimates, step, placed.core.first, items, gaps)
  }
}

spec fn estimates_in(dated: [Dated]) -> [Int] { dated.map(item => item.estimate) }

spec fn have_same_bounds(a: [Dated], b: [Dated], first: Int, last: Int) -> Bool {
  every i, item in a {
    if first <= i <= last and i < b.size {
      item.earliest == b[i].earliest and item.latest == b[i].latest
    }
  }
}

// A step changes no bound or failure.
pub proof fn step_only_changes_estimates(items: [Range], gaps: [Gap], step: Step) {
  claim if date_with_gaps(items, gaps) returns plain {
    date_with_gaps(items, gaps, step) returns dated
      and dated.size == plain.size
      and have_same_bounds(plain, dated, 0, items.size)
  }

  claim if date_with_gaps(items, gaps) fails expected {
    date_with_gaps(items, gaps, step) fails problem and problem == expected
  }
}

// Nor does it change a verdict or a conflict.
pub proof fn step_changes_no_verdict(items: [Range], gaps: [Gap], trusts: [Trust]?, step: Step) {
  claim if judge_with_gaps(items, gaps, trusts) returns plain
      and judge_with_gaps(items, gaps, trusts, step) returns judged {
    judged.size == plain.size and every i, item in judged {
      item.verdict == plain[i].verdict
        and item.conflict == plain[i].conflict
        and item.dated.earliest == plain[i].dated.earliest
        and item.dated.latest == plain[i].dated.latest
    }
  }

  // If either call fails, the other fails in the same way.
  claim if judge_with_gaps(items, gaps, trusts) fails expected {
    judge_with_gaps(items, gaps, trusts, step) fails problem and problem == expected
  }

  claim if judge_with_gaps(items, gaps, trusts, step) fails expected {
    judge_with_gaps(items, gaps, trusts) fails problem and problem == expected
  }

  // The verdicts come before the dating, which is all that the step is given to.
  if judge_with_gaps(items, gaps, trusts) returns plain
      and judge_with_gaps(items, gaps, trusts, step) returns judged {
    verdicts = verdicts_of(Evidence { items, gaps, trusts: trusts_or_default(items, trusts) })
    prove plain.map(item => item.verdict) == verdicts
    prove judged.map(item => item.verdict) == verdicts
    prove plain.map(item => item.conflict) == blame(items, gaps, verdicts)
    prove judged.map(item => item.conflict) == blame(items, gaps, verdicts)
    step_only_changes_estimates(kept_ranges(items, verdicts), gaps, step)
  }
}

// How the estimates with a step compare with those without one.
pub proof fn step_rounds_estimates(items: [Range], gaps: [Gap], step: Step) {
  // One that's already a multiple stays where it is.
  claim if date_with_gaps(items, gaps) returns plain
      and date_with_gaps(items, gaps, step) returns dated {
    every i, item in dated {
      if plain[i].estimate.floor_mod(step) == 0 { item.estimate == plain[i].estimate }
    }
  }

  // They're all at their nearest multiples, whenever the clues allow that.
  claim if date_with_gaps(items, gaps) returns plain
      and date_with_gaps(items, gaps, step) returns dated
      and is_valid(plain.map(item => multiple_for(item.estimate, step)), items, gaps) {
    every i, item in dated { item.estimate == multiple_for(plain[i].estimate, step) }
  }

  // One only misses its multiple if moving it there would break a clue.
  claim if date_with_gaps(items, gaps) returns plain
      and date_with_gaps(items, gaps, step) returns dated {
    every i, item in dated {
      multiple = multiple_for(plain[i].estimate, step)
      item.estimate == multiple
        or not is_valid(estimates_in(dated).with_item_at(i, multiple), items, gaps)
    }
  }

  // None moves by more than half a step, however many neighbors push it.
  claim if date_with_gaps(items, gaps) returns plain
      and date_with_gaps(items, gaps, step) returns dated {
    every i, item in dated { 2 * (item.estimate - plain[i].estimate).abs() <= step }
  }

  if date_with_gaps(items, gaps) returns plain and date_with_gaps(items, gaps, step) returns _ {
    placed = place(items, gaps)
    (dates, start) = (placed.estimates, placed.core.first)
    estimates_are_placed(items, gaps, step)
    prove plain.map(item => multiple_for(item.estimate, step))
      == dates.map(date => multiple_for(date, step))
    if items.size > 0 { only_clues_stop_rounding(dates, step, start, items, gaps) }
  }
}
