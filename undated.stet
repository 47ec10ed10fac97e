// Gives every item in an ordered list its earliest and latest possible date, from a few dated
// neighbors, spacing limits and partial clues, and then estimates a date within those bounds.
//
// A date is an Int in any unit, such as years, days or seconds. Items are counted from 0, and gap i
// lies between items i and i + 1.

pub module

must not panic

import json { Json }
import ./clues { is_possible, is_valid, is_well_formed, validate }
import ./conflicts { check_for_conflicts, is_first_clash }
import ./dating/bounds { is_limited_above, is_limited_below }
import ./dating/estimates { place }
import ./dating/rounding { round_dating }
import ./dating/windows { sides_are_possible }
import ./judging/blame { blame, each_doubt_has_a_rival, is_reason }
import ./judging/trust { are_sensible, trusts_or_default, validate_trusts }
import ./judging/verdicts { certain_ranges, kept_ranges, verdicts_of }
import ./judging/ways { Evidence, kept_ranges_agree }

pub type Range = clues.Range
pub type Gap = clues.Gap
pub type Weight = clues.Weight
pub type Step = rounding.Step
pub type BadClue = clues.BadClue
pub type Conflict = conflicts.Conflict
pub type Reason = conflicts.Reason
pub type OutOfRange = conflicts.OutOfRange
pub type Trust = trust.Trust
pub type BadTrust = trust.BadTrust
pub type Verdict = ways.Verdict

// What's known of one item. A bound is none if the item is unbounded on that side.
pub data Dated is Json { earliest: Int?, latest: Int?, estimate: Int }

// What became of one item's range, and what's known of the item from the ranges that are kept.
pub data Judged is Json {
  verdict: Verdict,
  conflict: Conflict?,  // Why the range is set aside. It's none if the range is kept.
  dated: Dated,
}

// Dates items whose gaps all have the same limits. By default they're only known to be in order.
// Each estimate is rounded to the nearest multiple of the step, unless that would break a clue or
// move an estimate that's already a multiple.
pub fn date(items: [Range], gap: Gap = Gap {}, step: Step = 1) -> List<Dated>
    fails BadClue | Conflict | OutOfRange {
  spec gaps = range_list(1, items.size).map(_ => gap)

  // It answers and refuses just as date_with_gaps does, so all that's claimed there holds here.
  claim if date_with_gaps(items, gaps, step) returns dated { succeeds and result == dated }
  claim if date_with_gaps(items, gaps, step) fails expected {
    fails problem and problem == expected
  }

  // Every pair of neighbors keeps to the gap, and the caller is never blamed for the number of
  // gaps.
  claim if succeeds { is_valid(result.map(item => item.estimate), items, gaps) }
  claim never fails :wrong_gap_count

  claim never panics
  claim terminates

  date_with_gaps(items, List.filled(max(items.size - 1, 0), gap), step)
}

// Dates items, given one gap for each pair of neighbors.
pub fn date_with_gaps(items: [Range], gaps: [Gap], step: Step = 1) -> List<Dated>
    fails BadClue | Conflict | OutOfRange {
  // The estimates are a valid dating, and an exact date is never altered.
  claim if succeeds { is_valid(result.map(item => item.estimate), items, gaps) }
  claim if succeeds {
    every i, item in items {
      if item.earliest is some(exact) and item.latest == exact {
        result[i] == Dated { earliest: exact, latest: exact, estimate: exact }
      }
    }
  }

  // Clues that can all be right are never refused, unless a gap would let items be out of order.
  // No valid dating is outside the bounds.
  claim every dates: List<Int> {
    if is_valid(dates, items, gaps) and gaps.all(gap => gap.least >= 0) {
      succeeds and every i, item in result {
        (item.earliest else dates[i]) <= dates[i] <= (item.latest else dates[i])
      }
    }
  }

  // Each finite bound is reached.
  claim if succeeds {
    every i, item in result {
      (if item.earliest is some(earliest) { is_possible(i, earliest, items, gaps) })
        and (if item.latest is some(latest) { is_possible(i, latest, items, gaps) })
    }
  }

  // A side has a bound exactly when some clue limits it.
  claim if succeeds {
    every i, item in result {
      (item.earliest is not none) == is_limited_below(i, items, gaps)
        and (item.latest is not none) == is_limited_above(i, items, gaps)
    }
  }

  // Each refusal tells the truth.
  claim (fails BadClue) == not is_well_formed(items, gaps)
  claim if fails BadClue(problem) { problem.is_first_in(items, gaps) }
  claim if fails Conflict(conflict) { conflict.is_true_of(items, gaps) }
  claim if fails OutOfRange(report) { report.is_true_of(items, gaps) }

  // If there's any conflict that could be named, one is.
  claim every conflict: Conflict {
    if is_well_formed(items, gaps) and conflict.is_true_of(items, gaps) { fails Conflict }
  }

  // Of several clashes of one kind, the first is named.
  claim if fails Conflict(conflict) {
    is_first_clash(:conflict, conflict.first, conflict.last, items, gaps)
  }

  claim if fails OutOfRange(report) {
    is_first_clash(:out_of_range, report.first, report.last, items, gaps)
  }

  claim never panics
  claim terminates

  validate(items, gaps)
  check_for_conflicts(items, gaps)
  placed = place(items, gaps)
  proof sides_are_possible(placed.windows, items, gaps)
  estimates = round_dating(placed.estimates, step, placed.core.first, items, gaps)
  List.filled_by(items.size, at => Dated {
    earliest: placed.bounds[at].earliest,
    latest: placed.bounds[at].latest,
    estimate: estimates[at],
  })
}

// Sets aside the ranges that are in doubt, and dates the items from the rest, as date does.
pub fn judge(
  items: [Range],
  gap: Gap = Gap {},
  trusts: [Trust]? = none,
  step: Step = 1,
) -> List<Judged> fails BadClue | BadTrust | Conflict | OutOfRange {
  spec gaps = range_list(1, items.size).map(_ => gap)

  // It answers and refuses just as judge_with_gaps does, so all that's claimed there holds here.
  claim if judge_with_gaps(items, gaps, trusts, step) returns judged {
    succeeds and result == judged
  }

  claim if judge_with_gaps(items, gaps, trusts, step) fails expected {
    fails problem and problem == expected
  }

  claim never fails :wrong_gap_count

  claim never panics
  claim terminates

  judge_with_gaps(items, List.filled(max(items.size - 1, 0), gap), trusts, step)
}

// The same, given one gap for each pair of neighbors. Without trusts, each range has a level of 1.
pub fn judge_with_gaps(
  items: [Range],
  gaps: [Gap],
  trusts: [Trust]? = none,
  step: Step = 1,
) -> List<Judged> fails BadClue | BadTrust | Conflict | OutOfRange {
  spec evidence = Evidence { items, gaps, trusts: trusts_or_default(items, trusts) }

  // The verdicts are as defined, and each range that's set aside has its nearest conflict.
  claim if succeeds { evidence.has_verdicts(result.map(item => item.verdict)) }
  claim if succeeds {
    every i, item in result {
      is_reason(item.conflict, i, result.map(each => each.verdict), items, gaps)
    }
  }

  // Given those verdicts, it answers and refuses just as date_with_gaps does for the kept ranges.
  claim every judged: List<Verdict> {
    if evidence.makes_sense() and evidence.has_verdicts(judged) {
      (if date_with_gaps(kept_ranges(items, judged), gaps, step) returns dated {
        succeeds and result.map(item => item.dated) == dated
      })
        and if date_with_gaps(kept_ranges(items, judged), gaps, step) fails OutOfRange(expected) {
          fails OutOfRange(report) and report == expected
        }
    }
  }

  // A certain or unknown range is never set aside, and a kept exact date is never altered.
  claim if succeeds {
    every i, item in result {
      if evidence.trusts[i] is :certain or items[i] == Range.unknown() { item.verdict is :kept }
    }
  }

  claim if succeeds {
    every i, item in result {
      if item.verdict is :kept and items[i].earliest is some(exact) and items[i].latest == exact {
        item.dated == Dated { earliest: exact, latest: exact, estimate: exact }
      }
    }
  }

  // Nothing is set aside from clues that can all be right.
  claim every dates: List<Int> {
    if is_valid(dates, items, gaps) and evidence.makes_sense() {
      succeeds and every item in result { item.verdict is :kept }
    }
  }

  // Each refusal tells the truth, and only certain ranges can make a conflict one.
  claim (fails BadClue) == not is_well_formed(items, gaps)
  claim if fails BadClue(problem) { problem.is_first_in(items, gaps) }
  claim (fails BadTrust)
    == (is_well_formed(items, gaps) and not are_sensible(items, evidence.trusts))
  claim if fails BadTrust(problem) { problem.is_first_in(items, evidence.trusts) }
  claim (fails Conflict) == (evidence.makes_sense() and evidence.has_certain_conflict())
  claim if fails Conflict(conflict) {
    conflict.is_true_of(items, gaps)
      and conflict.is_true_of(certain_ranges(evidence), gaps)
      and is_first_clash(:conflict, conflict.first, conflict.last, certain_ranges(evidence), gaps)
  }

  claim never panics
  claim terminates

  all_trusts = trusts_or_default(items, trusts)
  validate(items, gaps)
  validate_trusts(items, all_trusts)
  all_verdicts = verdicts_of(Evidence { items, gaps, trusts: all_trusts })

  // The definition allows only these verdicts.
  prove every judged: List<Verdict> {
    if evidence.has_verdicts(judged) { judged == all_verdicts }
  }

  proof kept_ranges_agree(evidence, all_verdicts)
  proof each_doubt_has_a_rival(evidence, all_verdicts)
  dated = date_with_gaps(kept_ranges(items, all_verdicts), gaps, step)
  reasons = blame(items, gaps, all_verdicts)
  List.filled_by(items.size, at => Judged {
    verdict: all_verdicts[at],
    conflict: reasons[at],
    dated: dated[at],
  })
}
