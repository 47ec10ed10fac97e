// Why there's a conflict to name for each range that's set aside.

part of blame

// If it had no rival, a way out would be cheaper without it.
pub proof fn each_doubt_has_a_rival(evidence: Evidence, verdicts: [Verdict]) {
  require evidence.makes_sense(), evidence.has_verdicts(verdicts)
  claim have_rivals(verdicts, evidence.items, evidence.gaps)

  prove every at in 0..verdicts.size {
    every set: List<Bool> {
      if evidence.is_cheapest(set) and set[at] {
        any other in 0..set.size {
          not set[other] and are_in_conflict(at, other, evidence.items, evidence.gaps)
        }
      }
    }
  } by {
    smaller = set.with_item_at(at, false)

    // Putting the range back in costs its trust, which is at least 1.
    cost_of_one_more(evidence, smaller, at, true, set.size)
    prove smaller.with_item_at(at, true) == set
    prove not evidence.is_way_out(smaller)
  }
}
