// Facts about ways out and verdicts that follow from their definitions alone.

part of ways

proof fn empty_set_is_free(evidence: Evidence, set: [Bool], end: Int) {
  require every is_in in set { not is_in }
  claim evidence.cost_before(end, set) == 0
}

pub proof fn cost_of_one_more(evidence: Evidence, set: [Bool], at: Int, is_in: Bool, end: Int) {
  require 0 <= at < set.size == evidence.trusts.size, not set[at], end <= set.size
  claim evidence.cost_before(end, set.with_item_at(at, is_in))
    == evidence.cost_before(end, set)
      + if is_in and at < end { evidence.trusts[at].price() } else { 0 }
}

pub proof fn cost_is_limited(evidence: Evidence, set: [Bool], end: Int) {
  require evidence.makes_sense(), evidence.is_way_out(set), 0 <= end <= set.size
  claim 0 <= evidence.cost_before(end, set) <= end * Int.max_value()
  claim evidence.cost_before(end, set) > 0 or every i in 0..end { not set[i] }

  if end > 0 { cost_is_limited(evidence, set, end - 1) }
}

pub proof fn all_the_rest_is_a_way_out(evidence: Evidence) {
  require evidence.makes_sense(), not evidence.has_certain_conflict()
  claim any set: List<Bool> { evidence.is_way_out(set) }

  prove evidence.is_way_out(
    range_list(0, evidence.items.size).map(at => evidence.may_set_aside(at))
  )
}

pub proof fn kept_ranges_agree(evidence: Evidence, verdicts: [Verdict]) {
  require evidence.makes_sense(), evidence.has_verdicts(verdicts)
  claim every last in 0..verdicts.size {
    every first in 0..last {
      if verdicts[first] is :kept and verdicts[last] is :kept {
        not are_in_conflict(first, last, evidence.items, evidence.gaps)
      }
    }
  }
}

pub proof fn nothing_is_set_aside(evidence: Evidence) {
  require evidence.makes_sense()
  require has_no_clash_before(:conflict, evidence.items.size, evidence.items, evidence.gaps)

  claim any set: List<Bool> { evidence.is_cheapest(set) }
  claim every i in 0..evidence.items.size { evidence.verdict(i) is :kept }

  empty = range_list(0, evidence.items.size).map(_ => false)
  empty_set_is_free(evidence, empty, empty.size)
  prove evidence.is_way_out(empty)
  prove every set: List<Bool> {
    if evidence.is_way_out(set) {
      evidence.cost(set) > 0 or (evidence.cost(set) == 0 and every is_in in set { not is_in })
    }
  } by {
    cost_is_limited(evidence, set, set.size)
  }

  prove evidence.is_cheapest(empty)
}
