// Compares judge_with_gaps with a model that tries every set of ranges as a way out.

import undated { Conflict, Gap, OutOfRange, Range, Step, Trust, Verdict }
import ./pairs { all_conflicts }
import ./samples { Sample, UpTo, clues_of }

type SampleTrust = one | two | three | largest | certain

table trust_of(trust: SampleTrust) -> Trust {
  :one     => :level(1)
  :two     => :level(2)
  :three   => :level(3)
  :largest => :level(Int.max_value())
  :certain => :certain
}

// A set of items has one bit for each.
fn has(set: Int, item: Int) -> Bool { (set >> item) & 1 == 1 }

// This is none if the set isn't a way out.
fn cost_of(set: Int, items: [Range], trusts: [Trust], conflicts: [Conflict]) -> i128? {
  if not conflicts.all(conflict => has(set, conflict.first) or has(set, conflict.last)) {
    return none
  }

  var cost: i128 = 0
  for at, item in items {
    if not has(set, at) { continue }
    :level(level) = trusts[at] else return none
    if item == Range.unknown() { return none }
    cost += level
  }

  cost
}

// This is none if there's no way out.
fn model_verdicts(items: [Range], trusts: [Trust], conflicts: [Conflict]) -> List<Verdict>? {
  ways = List.filled_by(1 << items.size, set => set).filter_map(set => {
    cost_of(set, items, trusts, conflicts).map(cost => (set, cost))
  })

  least = try ways.map(way => way.1).min()
  cheapest = ways.filter(way => way.1 == least)
  List.filled_by(items.size, at => {
    count = cheapest.count(way => has(way.0, at))
    if count == 0 { Verdict.kept } else if count == cheapest.size { :rejected } else { :disputed }
  })
}

fn model_conflict(at: Int, verdicts: [Verdict], conflicts: [Conflict]) -> Conflict? {
  if verdicts[at] is :kept { return none }
  own = conflicts.filter(conflict => conflict.first == at or conflict.last == at)
  for verdict in [Verdict.kept, :disputed] {
    against = own.filter(conflict => verdicts[conflict.first + conflict.last - at] == verdict)
    ranked = against.sorted_by(conflict => (conflict.last - conflict.first, conflict.first))
    if ranked.first() is some(nearest) { return nearest }
  }

  panic("a range that's set aside conflicts with a kept or a disputed one")
}

fn only(items: [Range], is_wanted: fn(Int) -> Bool) -> List<Range> {
  List.filled_by(items.size, at => if is_wanted(at) { items[at] } else { Range.unknown() })
}

fn expect_as_modeled(items: [Range], gaps: [Gap], trusts: [Trust], step: Step = 1) {
  conflicts = all_conflicts(items, gaps)
  verdicts = model_verdicts(items, trusts, conflicts) else {
    _ = undated.date_with_gaps(
      only(items, at => trusts[at] is :certain),
      gaps,
    ) catch Conflict(expected) {
      expect undated.judge_with_gaps(items, gaps, trusts, step) fails Conflict(named)
        and named == expected
      return
    }

    panic("there's a way out unless certain ranges conflict")
  }

  dated = undated.date_with_gaps(
    only(items, at => verdicts[at] is :kept),
    gaps,
    step,
  ) catch OutOfRange(expected) {
    expect undated.judge_with_gaps(items, gaps, trusts, step) fails OutOfRange(named)
      and named == expected
    return
  }

  judged = undated.judge_with_gaps(items, gaps, trusts, step)
  expect judged.map(item => item.verdict) == verdicts
  expect judged.map(item => item.dated) == dated
  for at, item in judged {
    expect item.conflict == model_conflict(at, verdicts, conflicts)
  }
}

test "the answer agrees with a list of every way out" (
  samples: [Sample<12, 2, 2>; 8],
  sample_trusts: [SampleTrust; 8],
  dropped: UpTo<2>,
) {
  // The ranges lie between -2 and 14, so the last two origins put them right at the ends of Int.
  origin = each(0, Int.min_value() + 2, Int.max_value() - 14)
  (items, gaps) = clues_of(samples[dropped * 3..], origin)
  trusts = sample_trusts[dropped * 3..].map(trust_of)

  expect_as_modeled(items, gaps, trusts)
  expect_as_modeled(items, gaps, List.filled(items.size, Trust.level(1)))
  expect_as_modeled(items, gaps, trusts, step: 4)
}

table End | date: Int {
  lowest  | Int.min_value()
  low     | -1
  zero    | 0
  highest | Int.max_value()
}

type Extreme { earliest: End?, latest: End?, trust: SampleTrust, is_long: Bool, is_open: Bool }

test "it agrees when the dates and gaps are as large as they can be" (samples: [Extreme; 6]) {
  items = samples[..].map(sample => {
    earliest = sample.earliest.map(end => end.date)
    Range { earliest, latest: sample.latest.map(end => max(end.date, earliest else end.date)) }
  })

  gaps = samples[1..].map(sample => Gap {
    least: if sample.is_long { Int.max_value() } else { 0 },
    most: if sample.is_open { none } else { Int.max_value() },
  })

  expect_as_modeled(items, gaps, samples[..].map(sample => trust_of(sample.trust)))
}
