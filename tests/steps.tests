// Estimates in round numbers.

import undated { Conflict, Dated, Gap, Range, Step }
import ./helpers { estimates, estimates_in, judged_estimates, on, unknown }

test "estimates are rounded to the nearest multiple of the step" {
  items = [on(1800), unknown, unknown, on(1900)]
  expect estimates(items, step: 10) == [1800, 1830, 1870, 1900]
  expect estimates(items, step: 25) == [1800, 1825, 1875, 1900]
  expect estimates(items, step: 1) == [1800, 1833, 1867, 1900]
  expect undated.date(items) == undated.date(items, step: 1)
}

test "a tie goes to the earlier multiple, below 0 too" {
  expect estimates([on(1850), unknown, on(1860)], step: 10) == [1850, 1850, 1860]
  expect estimates([on(-500), unknown, unknown, unknown, on(-400)], step: 50)
    == [-500, -500, -450, -450, -400]
}

test "bounds aren't rounded" {
  expect undated.date([Range.between(1803, 1897); 3], step: 10)
    == [1830, 1850, 1870].map(estimate => Dated { earliest: 1803, latest: 1897, estimate })
}

test "the whole-number estimate is rounded, and not the fraction behind it" {
  items = [on(0), unknown, unknown, on(16)]
  expect estimates(items, step: 1) == [0, 5, 11, 16]
  expect estimates(items, step: 2) == [0, 4, 10, 16]
}

test "a step can be given with one gap for each pair" {
  items = [on(0), unknown, on(40), unknown]
  dated = undated.date_with_gaps(items, [Gap {}, Gap { weight: 3 }, Gap { least: 2 }], step: 8)
  expect estimates_in(dated) == [0, 8, 40, 48]
  expect dated[3] == Dated { earliest: 42, latest: none, estimate: 48 }
}

test "a step doesn't change a conflict" {
  items = [on(1850), unknown, Range.not_after(1853)]
  expect undated.date(items, Gap { least: 2 }, step: 10) fails Conflict(named)
    and named == Conflict {
      reason: :too_close,
      first: 0,
      last: 2,
      first_date: 1850,
      last_date: 1853,
      gap_total: 4,
    }
}

test "a step is a whole number from 1 up" {
  expect Step.of(each(0, -10, Int.min_value())) is none
  expect Step.of(each(1, Int.max_value())) is not none
}

test "an empty list needs no rounding" { expect estimates([], step: 10).is_empty() }

test "an exact date isn't rounded, and the items around it still are" {
  expect estimates([on(1803), unknown, unknown, on(1897)], step: 1) == [1803, 1834, 1866, 1897]
  expect estimates([unknown, on(1803), unknown, unknown, on(1897), unknown], step: 10)
    == [1770, 1803, 1830, 1870, 1897, 1930]
}

test "an estimate stays as it is if its multiple is outside its bounds" {
  expect estimates([Range.between(1851, 1857)], step: 10) == [1854]
  expect estimates([on(1851), unknown, unknown, on(1860)], step: 10) == [1851, 1854, 1860, 1860]
  expect estimates([Range.not_before(1842), on(1850), on(1857)], step: 10) == [1843, 1850, 1857]
}

test "two estimates aren't both rounded if that would break the gap between them" {
  items = [Range.between(1840, 1858); 2]
  expect estimates(items, step: 1) == [1846, 1852]
  expect estimates(items, step: 10) == [1850, 1850]
  expect estimates(items, Gap { least: 1 }, step: 10) == [1850, 1852]
}

test "an estimate that can't be rounded moves only as far as a rounded neighbor makes it" {
  expect estimates([Range.between(1840, 1858); 2], Gap { least: 4 }, step: 1) == [1846, 1852]
  expect estimates([Range.between(1840, 1858); 2], Gap { least: 4 }, step: 10) == [1850, 1854]

  items = [unknown, Range.between(1800, 1868), unknown]
  expect estimates(items, Gap { least: 3, most: 3 }, step: 1) == [1831, 1834, 1837]
  expect estimates(items, Gap { least: 3, most: 3 }, step: 10) == [1827, 1830, 1833]
}

test "an estimate that's already round isn't pushed off by a neighbor's rounding" {
  gap = Gap { least: 1 }
  expect estimates([on(1844), unknown, unknown, unknown, on(1856)], gap, step: 10)
    == [1844, 1847, 1850, 1853, 1856]

  items = [on(1838), unknown, unknown, unknown, on(1854)]
  expect estimates(items, gap, step: 1) == [1838, 1842, 1846, 1850, 1854]
  expect estimates(items, gap, step: 10) == [1838, 1840, 1846, 1850, 1854]
}

test "the first item to be rounded gives way to one that's already round" {
  expect estimates([Range.between(1842, 1854); 2], Gap { least: 4 }, step: each(1, 10))
    == [1846, 1850]

  items = [unknown, Range.between(1840, 1854), unknown]
  gap = Gap { least: 3, most: 3 }
  expect estimates(items, gap, step: 10) == [1844, 1847, 1850]
  expect judged_estimates(undated.judge(items, gap, step: 10)) == [1844, 1847, 1850]
}

test "an estimate that's already round isn't pulled off by a gap's most" {
  expect estimates([on(1840), unknown, unknown, unknown, on(1860)], Gap { most: 8 }, step: 10)
    == [1840, 1845, 1850, 1855, 1860]
}

test "neighbors are rounded together if the gap between them only allows that" {
  items = [unknown, Range.between(1800, 1868), unknown]
  expect estimates(items, Gap { least: 20, most: 20 }, step: 10) == [1810, 1830, 1850]
}

test "a limit that holds back an estimate counts, even if its multiple would have kept to it" {
  rest = [unknown, unknown, on(1870), on(1878)]
  expect estimates([unknown] + rest, step: 1) == [1846, 1854, 1862, 1870, 1878]
  expect estimates([unknown] + rest, step: 10) == [1850, 1850, 1860, 1870, 1878]
  expect estimates([Range.not_before(1850)] + rest, step: 10) == [1850, 1860, 1860, 1870, 1878]
}

test "a limit that moves an outer estimate off a multiple can let an enclosed one be rounded" {
  (enclosed, gap) = ([on(1846), Range.between(1846, 1850)], Gap { least: 1 })
  expect estimates(enclosed + [unknown], gap, step: each(1, 10)) == [1846, 1848, 1850]
  expect estimates(enclosed + [Range.not_before(1855)], gap, step: 1) == [1846, 1848, 1855]
  expect estimates(enclosed + [Range.not_before(1855)], gap, step: 10) == [1846, 1850, 1855]
}

test "an estimate stays as it is if its multiple doesn't fit in an Int" {
  (bottom, top) = (Int.min_value(), Int.max_value())
  expect estimates([Range.not_before(top - 1)], step: 10) == [top - 1]
  expect estimates([Range.not_after(bottom + 1)], step: 10) == [bottom + 1]
  expect estimates([on(bottom), unknown, unknown, unknown, on(top)], step: top)
    == [bottom, -top, 0, 0, top]
}

test "items that share a decade can't be rounded up out of it" {
  items = [Range.between(1850, 1859); 3]
  expect estimates(items, step: 1) == [1852, 1854, 1857]
  expect estimates(items, step: 10) == [1850, 1850, 1857]
}
