// Why the ranges that are left have the same verdicts once the plain ones are settled.

part of triage

spec fn is_unopposed(at: Int, evidence: Evidence) -> Bool {
  every other in 0..evidence.items.size {
    not are_in_conflict(at, other, evidence.items, evidence.gaps)
  }
}

// The two are the same, except that some ranges which conflict with none have been made certain.
pub spec fn trusts_the_unopposed(firmer: Evidence, evidence: Evidence) -> Bool {
  evidence.makes_sense()
    and firmer.makes_sense()
    and firmer.items == evidence.items
    and firmer.gaps == evidence.gaps
    and every i, trust in firmer.trusts {
      trust == evidence.trusts[i] or (trust is :certain and is_unopposed(i, evidence))
    }
}

pub proof fn trusting_changes_no_verdict(firmer: Evidence, evidence: Evidence) {
  require trusts_the_unopposed(firmer, evidence)

  claim evidence.has_certain_conflict() == firmer.has_certain_conflict()
  claim every set: List<Bool> { firmer.is_cheapest(set) == evidence.is_cheapest(set) }

  prove every set: List<Bool> {
    if evidence.is_way_out(set) {
      firmer.is_way_out(without_certain(set, firmer))
        and firmer.cost(without_certain(set, firmer)) <= evidence.cost(set)
        and (firmer.cost(without_certain(set, firmer)) == evidence.cost(set))
          == firmer.is_way_out(set)
    }
  } by {
    trusting_saves(firmer, evidence, set, without_certain(set, firmer), set.size)
  }

  prove every set: List<Bool> {
    if firmer.is_way_out(set) {
      evidence.is_way_out(set) and evidence.cost(set) == firmer.cost(set)
    }
  } by {
    trusting_saves(firmer, evidence, set, set, set.size)
  }
}

spec fn without_certain(set: [Bool], evidence: Evidence) -> [Bool] {
  range_list(0, min(set.size, evidence.trusts.size))
    .map(at => set[at] and evidence.trusts[at] is not :certain)
}

// Putting back the ranges that have been made certain saves at least 1, if the set has any.
proof fn trusting_saves(
  firmer: Evidence,
  evidence: Evidence,
  set: [Bool],
  smaller: [Bool],
  end: Int,
) {
  require trusts_the_unopposed(firmer, evidence), 0 <= end <= set.size
  require set.size == smaller.size == evidence.items.size
  require every i, is_in in set {
    (not is_in or evidence.may_set_aside(i))
      and smaller[i] == (is_in and firmer.trusts[i] is not :certain)
  }

  claim firmer.cost_before(end, smaller) <= evidence.cost_before(end, set)
  claim (firmer.cost_before(end, smaller) == evidence.cost_before(end, set))
    == every i in 0..end { smaller[i] == set[i] }

  if end > 0 { trusting_saves(firmer, evidence, set, smaller, end - 1) }
}
