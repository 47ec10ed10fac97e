import undated { Dated, Gap, Range, Weight }
import ./helpers { estimates, estimates_in, on, unknown }

fn weighted(items: [Range], weights: [Weight]) -> List<Int> {
  estimates_in(undated.date_with_gaps(items, weights.map(weight => Gap { weight })))
}

test "items are spaced evenly between each pair of exact dates" {
  expect estimates([on(0), unknown, on(10), unknown, unknown, on(100)]) == [0, 5, 10, 40, 70, 100]
}

test "weights set the proportions, beyond the dated items too" {
  expect weighted([unknown, on(0), unknown, on(40), unknown], [2, 1, 3, 5]) == [-20, 0, 10, 40, 90]
}

test "items that share a range divide it, and keep off its edges" {
  year = Range.between(0, 364)
  expect estimates([year]) == [182]
  expect estimates([year; 3]) == [91, 182, 273]
  expect estimates([Range.not_after(999), year, year, year]) == [0, 91, 182, 273]
}

test "each margin weighs as much as the gap beside it" {
  expect weighted([Range.between(0, 100); 3], [3, 2]) == [30, 60, 80]
}

test "a margin starts at the item's bound, and not at the edge of its own range" {
  expect estimates([Range.between(0, 100), on(100)], Gap { most: 60 }) == [70, 100]
}

test "a loose limit outside the closed ranges changes a bound, and no estimate" {
  expect estimates([unknown, on(1850), on(1851), unknown]) == [1849, 1850, 1851, 1852]

  items = [Range.not_before(0), on(1850), on(1851), unknown]
  expect estimates(items) == [1849, 1850, 1851, 1852]
  expect undated.date(items)[0] == Dated { earliest: 0, latest: 1850, estimate: 1849 }

  expect estimates([on(0), on(10), unknown, Range.not_after(1_000_000)]) == [0, 10, 20, 30]
}

test "a lifetime moves no estimate if it's given as a limit at each end" {
  expect estimates([Range.not_before(1800), on(1850), on(1851), Range.not_after(1900)])
    == [1849, 1850, 1851, 1852]
}

test "the margins are inside the closed ranges, and a limit outside them gets none" {
  decade = Range.between(1850, 1859)
  expect estimates([Range.not_before(0), decade, decade, Range.not_after(2027)])
    == [1850, 1853, 1856, 1859]
}

test "a limit holds back the items that would pass it" {
  expect estimates([on(0), on(10), unknown, unknown, Range.not_after(16)]) == [0, 10, 12, 14, 16]

  items = [Range.not_before(1800), unknown, Range.not_after(1810), unknown, on(1850), on(1852)]
  expect estimates(items) == [1806, 1808, 1810, 1830, 1850, 1852]
}

test "items on the way to a limit keep to their weights and gaps" {
  items = [on(100), on(110), unknown, Range.not_after(5000)]
  gaps = [Gap {}, Gap { weight: 3 }, Gap { least: 15 }]
  expect estimates_in(undated.date_with_gaps(items, gaps)) == [100, 110, 140, 155]
}

test "a limit that tightens an enclosed item's bound moves the start of its margin" {
  expect estimates([Range.not_before(40), Range.between(0, 100), on(100), unknown])
    == [40, 70, 100, 130]
}

test "with fewer than two closed ranges, a one-sided clue encloses items and pulls them" {
  expect estimates([on(1850), unknown, unknown, Range.not_after(1862)]) == [1850, 1853, 1856, 1859]
  expect estimates([Range.not_before(0), unknown, Range.not_after(100)]) == [25, 50, 75]
  expect estimates([Range.not_before(0), on(1850), unknown, Range.not_after(2027)])
    == [925, 1850, 1909, 1968]
}

test "a closed range counts however wide it is" {
  expect estimates([Range.between(1800, 1900), on(1850), on(1851), unknown])
    == [1825, 1850, 1851, 1864]
}

test "a range moves the estimates only as far as it has to" {
  expect estimates([on(0), unknown, Range.between(55, 90), on(90)]) == [0, 30, 60, 90]
  expect estimates([on(0), unknown, Range.between(80, 90), on(90)]) == [0, 40, 80, 90]
}

test "the ends continue at the average pace, within their gaps" {
  items = [unknown, on(0), on(2), on(20), unknown, unknown]
  expect estimates(items) == [-10, 0, 2, 20, 30, 40]
  gaps = [Gap { most: 3 }, Gap {}, Gap {}, Gap { least: 15 }, Gap {}]
  expect estimates_in(undated.date_with_gaps(items, gaps)) == [-3, 0, 2, 20, 35, 45]
}

test "a gap of known size counts toward the pace" {
  items = [on(0), on(1000), on(1010), unknown]
  gaps = [Gap { least: 1000, most: 1000 }, Gap {}, Gap {}]
  expect undated.date_with_gaps(items, gaps)[3].estimate == 1515
}

test "a pace of less than one unit isn't rounded away" {
  expect weighted([on(0), on(1), unknown, unknown, unknown], [3, 1, 1, 1]) == [0, 1, 1, 2, 2]
}

test "halfway between two dates is the earlier one, beyond the clues too" {
  expect estimates([unknown, on(1850), unknown, on(1855), unknown])
    == [1847, 1850, 1852, 1855, 1857]
  expect estimates([unknown, on(-10), unknown, on(-5), unknown]) == [-13, -10, -8, -5, -3]
  expect estimates([Range.between(-3, 0)]) == [-2]
  expect estimates([unknown, on(100), unknown], Gap { least: 2, most: 5 }) == [96, 100, 103]
}

test "the middles of the gaps' limits are added up before they're rounded" {
  expect estimates([on(0), unknown, unknown, unknown, unknown], Gap { most: 1 }) == [0, 0, 1, 1, 2]
}

test "items are spaced evenly up to a one-sided clue" {
  expect estimates([unknown, Range.not_after(50), unknown, on(100), on(101)])
    == [49, 50, 75, 100, 101]
  expect estimates([Range.not_after(50), unknown, Range.not_before(100)]) == [50, 75, 100]
  expect estimates([Range.not_before(50), unknown, Range.not_before(100)]) == [50, 75, 100]
  expect estimates([Range.not_after(50), unknown, Range.not_after(100)]) == [50, 75, 100]
}

test "with one date, gaps take the middle of their limits, or else their least" {
  items = [unknown, on(100), unknown]
  expect estimates(items, Gap { least: 2, most: 10 }) == [94, 100, 106]
  expect estimates(items, Gap { least: 2 }) == [98, 100, 102]
}

test "with one date, weights don't make the list any longer" {
  gaps = [Gap { least: 1 }, Gap { least: 1, weight: 10 }]
  expect undated.date_with_gaps([on(0), unknown, unknown], gaps)[2].estimate == 2
}

test "with no dates, estimates count from 0" {
  expect estimates([unknown; 3], Gap { least: 7 }) == [0, 7, 14]
}

test "estimates stay within Int wherever that's possible" {
  top = Int.max_value()
  expect estimates([unknown; 3], Gap { least: top }) == [-top, 0, top]
  expect estimates([on(0), on(top - 2), unknown, unknown]) == [0, top - 2, top - 1, top]
}

test "a long list is spaced in good time, even if every item is held back by its range" {
  count = 20_000
  var items = List.filled_by(count, at => Range.between(0, at * at))
  items.push(on(count * count))
  expect estimates(items) == List.filled_by(count + 1, at => at * at)
}

test "a margin can leave an estimate on the edge of its range" {
  expect estimates([Range.between(1800, 1809)]) == [1804]
  expect estimates([Range.between(1800, 1809), Range.between(1900, 1909)], step: each(1, 10))
    == [1809, 1900]
}

test "a weight is a whole number from 1 up" {
  expect Weight.of(0) is none
  expect Weight.of(1) is not none
}
