// Settles the ranges whose verdicts are plain, since weighing a range can take a pass over all the
// others.

must not panic

part proofs/triage

import ./rivals { nearest_rivals }
import ./trust { Trust }
import ./ways { Evidence, are_in_conflict }

// Whether each range conflicts with a certain one, which puts it in every way out.
pub fn overruled_ranges(evidence: Evidence) -> List<Bool> {
  proved require evidence.makes_sense()

  claim result.size == evidence.items.size
  claim every at, flag in result { flag == is_overruled(at, evidence) }

  certain = evidence.trusts.map(trust => trust is :certain)
  nearest_rivals(certain, evidence.items, evidence.gaps).map(rival => rival is not none)
}

// A range that conflicts with no other is in no cheapest way out, so it may as well be certain.
// Leaving it out would give the same verdicts, but it rules out dates, which keeps a sweep short.
pub fn trusts_for_weighing(evidence: Evidence) -> List<Trust> {
  proved require evidence.makes_sense()

  claim trusts_the_unopposed(Evidence { ..evidence, trusts: result }, evidence)

  count = evidence.items.size
  rivals = nearest_rivals(List.filled(count, true), evidence.items, evidence.gaps)
  List.filled_by(count, at => if rivals[at] is none { :certain } else { evidence.trusts[at] })
}
