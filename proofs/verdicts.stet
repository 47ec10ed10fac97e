// Why clues with no conflict need no weighing.

part of verdicts

proof fn nothing_is_set_aside(evidence: Evidence) {
  require evidence.makes_sense()
  require has_no_clash_before(:conflict, evidence.items.size, evidence.items, evidence.gaps)

  claim any set: List<Bool> { evidence.is_cheapest(set) }
  claim every i in 0..evidence.items.size { evidence.verdict(i) is :kept }

  empty = range_list(0, evidence.items.size).map(_ => false)
  empty_set_is_free(evidence, empty, empty.size)
  prove evidence.is_way_out(empty)
  prove every set: List<Bool> {
    if evidence.is_way_out(set) {
      evidence.cost(set) > 0 or (evidence.cost(set) == 0 and every is_in in set { not is_in })
    }
  } by {
    cost_is_limited(evidence, set, set.size)
  }

  prove evidence.is_cheapest(empty)
}
