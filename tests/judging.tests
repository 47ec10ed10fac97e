// Boxes that have wrong dates in them.

import undated { Conflict, Dated, Gap, Judged, OutOfRange, Range, Trust }
import ./helpers { bounds, judged_estimates, on_each, unknown }

const one = Trust.level(1)

// Lists the items that aren't kept, each with the other item in its conflict.
fn doubts(judged: [Judged]) -> Text {
  var found = List<Text>()
  for at, item in judged {
    expect (item.conflict is none) == (item.verdict is :kept)
    if item.conflict is some(conflict) {
      found.push("{at} {item.verdict.name} by {conflict.first + conflict.last - at}")
    }
  }

  found.join(", ")
}

fn too_close(
  first: Size,
  last: Size,
  first_date: Int,
  last_date: Int,
  gap_total: i128,
) -> Conflict {
  Conflict { reason: :too_close, first, last, first_date, last_date, gap_total }
}

fn too_far(first: Size, last: Size, first_date: Int, last_date: Int, gap_total: i128) -> Conflict {
  Conflict { reason: :too_far, first, last, first_date, last_date, gap_total }
}

test "a misread year is rejected" {
  judged = undated.judge(on_each([1850, 1891]) + [unknown] + on_each([1853, 1854]))
  expect doubts(judged) == "1 rejected by 3"
  expect judged[1].conflict == too_close(1, 3, 1891, 1853, 0)
  expect judged_estimates(judged) == [1850, 1851, 1852, 1853, 1854]
  expect bounds(judged[each(1, 2)].dated) == Range.between(1850, 1853)
}

test "if either of two dates could be wrong, both are disputed" {
  judged = undated.judge(on_each([1850, 1856, 1853, 1859]))
  expect doubts(judged) == "1 disputed by 2, 2 disputed by 1"
  expect judged_estimates(judged) == [1850, 1853, 1856, 1859]
  item = judged[each(1, 2)]
  expect item.conflict == too_close(1, 2, 1856, 1853, 0)
  expect bounds(item.dated) == Range.between(1850, 1859)
}

test "more trust settles a dispute" {
  judged = undated.judge(on_each([1850, 1856, 1853, 1859]), trusts: [one, :level(2), one, one])
  expect doubts(judged) == "2 rejected by 1"
  expect judged_estimates(judged) == [1850, 1856, 1857, 1859]
}

test "a postmark outweighs a penciled guess" {
  letters = on_each([1856, 1853])
  expect doubts(undated.judge(letters)) == "0 disputed by 1, 1 disputed by 0"
  expect doubts(undated.judge(letters, trusts: [:level(5), one])) == "1 rejected by 0"
}

test "a trusted date is weighed against all that it conflicts with" {
  items = on_each([1860, 1851, 1852, 1853])
  outweighed = undated.judge(items, trusts: [:level(2), one, one, one])
  expect doubts(outweighed) == "0 rejected by 1"
  expect outweighed[0].dated == Dated { earliest: none, latest: 1851, estimate: 1850 }

  tied = undated.judge(items, trusts: [:level(3), one, one, one])
  expect doubts(tied) == "0 disputed by 1, 1 disputed by 0, 2 disputed by 0, 3 disputed by 0"
  expect tied.all(item => item.dated == Dated { earliest: none, latest: none, estimate: 0 })

  certain = undated.judge(items, trusts: [:certain, one, one, one])
  expect doubts(certain) == "1 rejected by 0, 2 rejected by 0, 3 rejected by 0"
  expect judged_estimates(certain) == [1860; 4]
}

test "of two neighbors that a range conflicts with, the earlier is named" {
  judged = undated.judge(on_each([0, 10, 50, 30, 40]), Gap { least: 5, most: 15 })
  expect doubts(judged) == "2 rejected by 1"
  expect judged[2].conflict == too_far(1, 2, 10, 50, 15)
  expect judged[2].dated == Dated { earliest: 15, latest: 25, estimate: 20 }
}

test "ranges that agree with each other can both be too far from the rest" {
  items = on_each([0, 10, 20]) + [unknown, Range.between(70, 79), Range.not_before(80)]
  judged = undated.judge(items, Gap { least: 5, most: 15 })
  expect doubts(judged) == "4 rejected by 2, 5 rejected by 2"
  expect judged[4].conflict == too_far(2, 4, 20, 70, 30)
  expect judged[5].conflict == too_far(2, 5, 20, 80, 45)
  expect judged_estimates(judged) == [0, 10, 20, 30, 40, 50]
}

test "a kept range is named before a nearer one that's set aside" {
  judged = undated.judge(on_each([10, 90, 30, 20]) + [Range.not_after(5)] + on_each([40, 50]))
  expect doubts(judged) == "1 rejected by 5, 2 disputed by 3, 3 disputed by 2, 4 rejected by 0"
  expect judged_estimates(judged) == [10, 16, 22, 28, 34, 40, 50]
}

test "a range can be rejected although it agrees with its neighbor" {
  judged = undated.judge([
    Range.between(50, 60),
    Range.between(0, 100),
    Range.between(20, 30),
    Range.between(20, 40),
  ])
  expect doubts(judged) == "0 rejected by 2"
  expect bounds(judged[0].dated) == Range.not_after(30)
  expect judged_estimates(judged) == [0, 10, 20, 30]
}

test "certain ranges that conflict are a failure" {
  items = on_each([1860, 1840]) + [unknown, Range.exactly(1855)]
  expect undated.judge(items, trusts: [:certain, one, one, :certain]) fails Conflict(named)
    and named == too_close(0, 3, 1860, 1855, 0)
  expect undated.date(items) fails Conflict { first: 0, last: 1, .. }
}

test "a bad clue comes first, then a bad trust, and then a conflict" {
  items = on_each([2, 1, 3])
  expect undated.judge(items + [Range.between(5, 4)]) fails :backward_range(3)
  expect undated.judge(items, Gap { least: -1 }, [one]) fails :negative_gap(0)
  expect undated.judge_with_gaps(items, [], [one]) fails :wrong_gap_count
  expect undated.judge(
    items,
    trusts: List.filled(each(0, 2, 4), Trust.certain),
  ) fails :wrong_trust_count
  expect undated.judge(items, trusts: [:certain, :certain, :level(0)]) fails :below_one(2)
}

test "trust in an unknown range means nothing" {
  trust = each(Trust.certain, :level(9), :level(-9))
  judged = undated.judge([Range.exactly(2), unknown, Range.exactly(1)], trusts: [one, trust, one])
  expect doubts(judged) == "0 disputed by 2, 2 disputed by 0"
}

test "the largest trusts are added up exactly, and never outweigh a certain range" {
  (items, most) = (on_each([3, 3, 1, 1]), Trust.level(Int.max_value()))
  expect doubts(undated.judge(items, trusts: [most, most, most, :level(Int.max_value() - 1)]))
    == "2 rejected by 1, 3 rejected by 1"
  expect doubts(undated.judge(items, trusts: [most, most, :certain, one]))
    == "0 rejected by 2, 1 rejected by 2"
}

test "the ends of Int only matter to the ranges that are kept" {
  (top, gap) = (Int.max_value(), Gap { least: 1 })
  expect judged_estimates(undated.judge(on_each([0, top, 2, 3]), gap)) == [0, 1, 2, 3]
  expect undated.judge(on_each([top, 0]), gap, [:level(2), one]) fails OutOfRange {
    first: 0,
    last: 1,
  }
}

test "a list of one item or none has nothing to doubt" {
  expect undated.judge([]).is_empty()
  expect judged_estimates(undated.judge(on_each([7]))) == [7]
}

test "a misfiled letter looks like a misdated one" {
  judged = undated.judge(on_each([1850, 1859, 1851, 1852]))
  expect doubts(judged) == "1 rejected by 2"
  expect judged[1].dated.estimate == 1850
}

test "a gap limit that's wrong gets good dates blamed" {
  expect doubts(undated.judge(on_each([1850, 1851, 1852, 1860, 1861]), Gap { most: 2 }))
    == "3 rejected by 2, 4 rejected by 2"
}

test "a lifetime can be outvoted, unless it's certain" {
  items = [Range.not_before(1800)] + on_each([1750, 1751, 1852, 1853])
  outvoted = undated.judge(items)
  expect doubts(outvoted) == "0 rejected by 1"
  expect outvoted[0].dated.estimate == 1716

  judged = undated.judge(items, trusts: [:certain, one, one, one, one])
  expect doubts(judged) == "1 rejected by 0, 2 rejected by 0"
  expect judged_estimates(judged) == [1849, 1850, 1851, 1852, 1853]
}

test "a certain lifetime still pulls the estimates if only one closed range is kept" {
  items = [Range.not_before(1800)] + on_each([1850, 1856, 1853]) + [Range.not_after(1900)]
  judged = undated.judge(items, trusts: [:certain, one, one, one, :certain])
  expect doubts(judged) == "2 disputed by 3, 3 disputed by 2"
  expect judged_estimates(judged) == [1825, 1850, 1862, 1875, 1887]
}

test "a step rounds the estimates, and changes no verdict or conflict" {
  items = on_each([1800, 1990]) + [unknown] + on_each([1900, 1910])
  judged = undated.judge(items, step: 10)
  expect doubts(judged) == "1 rejected by 3"
  expect judged[1].conflict == too_close(1, 3, 1990, 1900, 0)
  expect judged_estimates(judged) == [1800, 1830, 1870, 1900, 1910]
  expect undated.judge_with_gaps(items, [Gap {}; 4], step: 10) == judged
}

test "a kept exact date isn't rounded, but one that's set aside has no such hold" {
  judged = undated.judge(on_each([1803, 1994, 1865, 1897]), step: 10)
  expect doubts(judged) == "1 rejected by 2"
  expect judged_estimates(judged) == [1803, 1830, 1865, 1897]
}

test "disputed items can be put far from both of their dates" {
  judged = undated.judge(on_each([1850, 1851, 1900, 1899]))
  expect doubts(judged) == "2 disputed by 3, 3 disputed by 2"
  expect bounds(judged[each(2, 3)].dated) == Range.not_before(1851)
  expect judged_estimates(judged) == [1850, 1851, 1852, 1853]
}

test "a range that a certain one overrules is still blamed on the nearest kept one" {
  items = on_each([1850, 1852, 1840, 1856])
  overruled = undated.judge(items, trusts: [:certain, one, :level(100), one])
  expect doubts(overruled) == "2 rejected by 1"
  expect judged_estimates(overruled) == [1850, 1852, 1854, 1856]

  trusted = undated.judge(items, trusts: [one, one, :level(100), one])
  expect doubts(trusted) == "0 rejected by 2, 1 rejected by 2"
  expect judged_estimates(trusted) == [1808, 1824, 1840, 1856]
}

test "the items around a rejected range keep to their own gaps and weights" {
  items = on_each([1800, 1990]) + [unknown] + on_each([1900, 1910])
  gaps = [Gap {}, Gap { weight: 4 }, Gap { least: 32, weight: 2 }, Gap {}]
  judged = undated.judge_with_gaps(items, gaps)
  expect doubts(judged) == "1 rejected by 3"
  expect judged[1].conflict == too_close(1, 3, 1990, 1900, 32)
  expect bounds(judged[each(1, 2)].dated) == Range.between(1800, 1868)
  expect judged_estimates(judged) == [1800, 1814, 1868, 1900, 1910]
  expect judged_estimates(undated.judge_with_gaps(items, gaps, step: 10))
    == [1800, 1810, 1868, 1900, 1910]
}

test "an empty list of trusts only suits an empty box" {
  no_trusts = List<Trust>()
  expect undated.judge([], trusts: no_trusts).is_empty()
  expect undated.judge([unknown], trusts: no_trusts) fails :wrong_trust_count
}

test "a lone item is judged without looking at the shared gap" {
  judged = undated.judge(on_each([1850]), Gap { least: -1 })
  expect doubts(judged) == ""
  expect judged_estimates(judged) == [1850]
}
