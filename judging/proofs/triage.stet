// Why the ranges that are left have the same verdicts once the plain ones are settled.

part of triage

spec fn is_overruled(at: Int, evidence: Evidence) -> Bool {
  any other in 0..evidence.trusts.size {
    evidence.trusts[other] is :certain and are_in_conflict(at, other, evidence.items, evidence.gaps)
  }
}

// The rest is the evidence with the overruled ranges made unknown.
spec fn is_rest(overruled: [Bool], rest: Evidence, evidence: Evidence) -> Bool {
  evidence.makes_sense()
    and rest.gaps == evidence.gaps
    and rest.trusts == evidence.trusts
    and overruled.size == rest.items.size == evidence.items.size
    and every i, item in rest.items {
      overruled[i] == is_overruled(i, evidence)
        and if overruled[i] { not item.is_known() } else { item == evidence.items[i] }
    }
}

// The ways out are those of the rest with the overruled ranges added, which costs each the same.
proof fn overruled_ranges_are_rejected(overruled: [Bool], rest: Evidence, evidence: Evidence) {
  require is_rest(overruled, rest, evidence), not evidence.has_certain_conflict()

  claim rest.makes_sense() and not rest.has_certain_conflict()
  claim if any set: List<Bool> { rest.is_cheapest(set) } {
    (any set: List<Bool> { evidence.is_cheapest(set) }) and every at in 0..overruled.size {
      evidence.verdict(at) == if overruled[at] { :rejected } else { rest.verdict(at) }
    }
  }

  prove every set: List<Bool> {
    if evidence.is_way_out(set) {
      rest.is_way_out(without(set, overruled))
        and evidence.cost(set) == rest.cost(without(set, overruled)) + evidence.cost(overruled)
        and every i in 0..set.size { set[i] or not overruled[i] }
    }
  } by {
    costs_add_up(rest, evidence, without(set, overruled), overruled, set, set.size)
  }

  prove every set: List<Bool> {
    if rest.is_way_out(set) {
      evidence.is_way_out(joined(set, overruled))
        and evidence.cost(joined(set, overruled)) == rest.cost(set) + evidence.cost(overruled)
    }
  } by {
    costs_add_up(rest, evidence, set, overruled, joined(set, overruled), set.size)
  }

  prove every set: List<Bool> {
    if evidence.is_cheapest(set) { rest.is_cheapest(without(set, overruled)) }
  }

  prove every set: List<Bool> {
    if rest.is_cheapest(set) { evidence.is_cheapest(joined(set, overruled)) }
  }
}

spec fn without(set: [Bool], others: [Bool]) -> [Bool] {
  range_list(0, min(set.size, others.size)).map(at => set[at] and not others[at])
}

spec fn joined(set: [Bool], others: [Bool]) -> [Bool] {
  range_list(0, min(set.size, others.size)).map(at => set[at] or others[at])
}

proof fn costs_add_up(
  rest: Evidence,
  evidence: Evidence,
  one: [Bool],
  other: [Bool],
  both: [Bool],
  end: Int,
) {
  require rest.trusts == evidence.trusts, one.size == other.size == both.size
  require every i, is_in in both { is_in == (one[i] or other[i]) and not (one[i] and other[i]) }

  claim evidence.cost_before(end, both)
    == rest.cost_before(end, one) + evidence.cost_before(end, other)

  if end > 0 { costs_add_up(rest, evidence, one, other, both, end - 1) }
}

spec fn is_unopposed(at: Int, evidence: Evidence) -> Bool {
  every other in 0..evidence.items.size {
    not are_in_conflict(at, other, evidence.items, evidence.gaps)
  }
}

// The two are the same, except that some ranges which conflict with none have been made certain.
spec fn trusts_the_unopposed(firmer: Evidence, evidence: Evidence) -> Bool {
  evidence.makes_sense()
    and firmer.makes_sense()
    and firmer.items == evidence.items
    and firmer.gaps == evidence.gaps
    and every i, trust in firmer.trusts {
      trust == evidence.trusts[i] or (trust is :certain and is_unopposed(i, evidence))
    }
}

proof fn trusting_changes_no_verdict(firmer: Evidence, evidence: Evidence) {
  require trusts_the_unopposed(firmer, evidence)

  claim evidence.has_certain_conflict() == firmer.has_certain_conflict()
  claim every set: List<Bool> { firmer.is_cheapest(set) == evidence.is_cheapest(set) }

  prove every set: List<Bool> {
    if evidence.is_way_out(set) {
      firmer.is_way_out(without_certain(set, firmer))
        and firmer.cost(without_certain(set, firmer)) <= evidence.cost(set)
        and (firmer.cost(without_certain(set, firmer)) == evidence.cost(set))
          == firmer.is_way_out(set)
    }
  } by {
    trusting_saves(firmer, evidence, set, without_certain(set, firmer), set.size)
  }

  prove every set: List<Bool> {
    if firmer.is_way_out(set) {
      evidence.is_way_out(set) and evidence.cost(set) == firmer.cost(set)
    }
  } by {
    trusting_saves(firmer, evidence, set, set, set.size)
  }
}

spec fn without_certain(set: [Bool], evidence: Evidence) -> [Bool] {
  range_list(0, min(set.size, evidence.trusts.size))
    .map(at => set[at] and evidence.trusts[at] is not :certain)
}

// Putting back the ranges that have been made certain saves at least 1, if the set has any.
proof fn trusting_saves(
  firmer: Evidence,
  evidence: Evidence,
  set: [Bool],
  smaller: [Bool],
  end: Int,
) {
  require trusts_the_unopposed(firmer, evidence), 0 <= end <= set.size
  require set.size == smaller.size == evidence.items.size
  require every i, is_in in set {
    (not is_in or evidence.may_set_aside(i))
      and smaller[i] == (is_in and firmer.trusts[i] is not :certain)
  }

  claim firmer.cost_before(end, smaller) <= evidence.cost_before(end, set)
  claim (firmer.cost_before(end, smaller) == evidence.cost_before(end, set))
    == every i in 0..end { smaller[i] == set[i] }

  if end > 0 { trusting_saves(firmer, evidence, set, smaller, end - 1) }
}
