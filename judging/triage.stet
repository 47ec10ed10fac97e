// Settles the ranges whose verdicts are plain, since weighing a range can take a pass over all the
// others.

must not panic

part proofs/triage

import ../clues { only_ranges }
import ./rivals { nearest_rivals }
import ./totals { Total, are_totals, running_totals }
import ./trust { Trust }
import ./ways { Evidence, Verdict, all_the_rest_is_a_way_out, are_in_conflict }
import ./weighing { weigh }

// The overruled ranges go first, so that a range that only conflicts with them isn't weighed.
pub fn triage_and_weigh(evidence: Evidence) -> List<Verdict> {
  proved require evidence.makes_sense() and evidence.items.size > 0
  proved require not evidence.has_certain_conflict()

  claim evidence.has_verdicts(result)

  totals = running_totals(evidence.gaps)
  overruled = overruled_ranges(evidence, totals)
  items = only_ranges(evidence.items, overruled.map(goes => not goes))
  rest = Evidence { ..evidence, items }
  proof overruled_ranges_are_rejected(overruled, rest, evidence)
  weighed = weigh_opposed(rest, totals)
  List.filled_by(overruled.size, at => if overruled[at] { :rejected } else { weighed[at] })
}

// Weighs just the ranges that conflict with some other, and keeps the rest.
fn weigh_opposed(evidence: Evidence, totals: [Total]) -> List<Verdict> {
  proved require evidence.makes_sense() and evidence.items.size > 0
  proved require not evidence.has_certain_conflict() and are_totals(totals, evidence.gaps)

  claim evidence.has_verdicts(result)

  firmer = Evidence { ..evidence, trusts: trusts_for_weighing(evidence, totals) }
  proof trusting_changes_no_verdict(firmer, evidence)
  proof all_the_rest_is_a_way_out(firmer)
  weigh(firmer)
}

// Whether each range conflicts with a certain one, which puts it in every way out.
fn overruled_ranges(evidence: Evidence, totals: [Total]) -> List<Bool> {
  proved require evidence.makes_sense() and are_totals(totals, evidence.gaps)

  claim result.size == evidence.items.size
  claim every at, flag in result { flag == is_overruled(at, evidence) }

  certain = evidence.trusts.map(trust => trust is :certain)
  nearest_rivals(certain, evidence.items, evidence.gaps, totals).map(rival => rival is not none)
}

// A range that conflicts with no other is in no cheapest way out, so it may as well be certain.
// Leaving it out would give the same verdicts, but it rules out dates, which keeps a sweep short.
fn trusts_for_weighing(evidence: Evidence, totals: [Total]) -> List<Trust> {
  proved require evidence.makes_sense() and are_totals(totals, evidence.gaps)

  claim trusts_the_unopposed(Evidence { ..evidence, trusts: result }, evidence)

  count = evidence.items.size
  rivals = nearest_rivals(List.filled(count, true), evidence.items, evidence.gaps, totals)
  List.filled_by(count, at => if rivals[at] is none { :certain } else { evidence.trusts[at] })
}
