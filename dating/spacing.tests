const anywhere = Window { low: Int.min_value(), high: Int.max_value() }

test "gaps are in proportion to their weights" {
  expect spread(0, 80, [anywhere; 2], [Gap {}, Gap { weight: 5 }, Gap { weight: 2 }]) == [10, 60]
}

test "what one gap can't take or give is shared among the others" {
  expect spread(0, 90, [anywhere; 2], [Gap {}, Gap { most: 10 }, Gap {}]) == [40, 50]
  expect spread(0, 90, [anywhere; 2], [Gap { least: 70 }, Gap {}, Gap {}]) == [70, 80]
}

test "items are spaced evenly on each side of one that its window holds back" {
  windows = [anywhere, Window { low: 0, high: 20 }, anywhere]
  expect spread(0, 100, windows, [Gap {}; 4]) == [10, 20, 60]
}

test "the widest span can be shared by the largest weights" {
  gaps = [Gap { weight: Int.max_value() }; 4]
  expect spread(Int.min_value(), Int.max_value(), [anywhere; 3], gaps)
    == [-(1 << 62), -1, (1 << 62) - 1]
}

type Few = Int where 0 <= it <= 12
type SmallWeight = Int where 1 <= it <= 3

// A gap's true size, and how much room the clues leave around that and the next item's true date.
type Sample {
  size: Few,
  shorter: Few,
  longer: Few?,
  earlier: Few?,
  later: Few?,
  weight: SmallWeight,
}

type Row { end: Int, windows: List<Window>, gaps: List<Gap> }

fn row_of(samples: [Sample], scale: Int) -> Row {
  var row = Row { end: 0, windows: [], gaps: [] }
  for sample in samples {
    row.end += sample.size * scale
    row.gaps.push(Gap {
      least: max(sample.size - sample.shorter, 0) * scale,
      most: sample.longer.map(longer => (sample.size + longer) * scale),
      weight: sample.weight,
    })

    row.windows.push(Window {
      low: sample.earlier.map(earlier => row.end - earlier * scale) else anywhere.low,
      high: sample.later.map(later => row.end + later * scale) else anywhere.high,
    })
  }

  _ = row.windows.pop()
  row
}

fn fits(size: Int, gap: Gap) -> Bool { gap.least <= size <= (gap.most else size) }

// The sum of size² / weight is convex in such a way that a dating has the least one if it can't be
// lowered by moving a run of neighbors by 1.
fn expect_best(row: Row, inner: [Int]) {
  dates = [0] + inner + [row.end]
  sizes = List.filled_by(row.gaps.size, at => dates[at + 1] - dates[at])
  for at, gap in row.gaps { expect fits(sizes[at], gap) }
  for at, window in row.windows { expect window.low <= inner[at] <= window.high }

  for shift in [-1, 1] {
    for first in 0..inner.size {
      for last in first..inner.size {
        if not (row.windows[last].low <= inner[last] + shift <= row.windows[last].high) { break }
        (before, after) = (row.gaps[first], row.gaps[last + 1])
        if fits(sizes[first] + shift, before) and fits(sizes[last + 1] - shift, after) {
          expect (1 + 2 * shift * sizes[first]) * after.weight
              + (1 - 2 * shift * sizes[last + 1]) * before.weight
            >= 0
        }
      }
    }
  }
}

// Every total of up to 12 small weights divides this, so at this scale nothing is rounded.
const exact_scale = 144_403_552_893_600

test "the dates are those with the least sum of size² / weight, rounded" (samples: [Sample; 12]) {
  for count in 1..=12 {
    fine = row_of(samples[..count], exact_scale)
    exact = spread(0, fine.end, fine.windows, fine.gaps)
    expect_best(fine, exact)

    coarse = row_of(samples[..count], 1)
    expect spread(0, coarse.end, coarse.windows, coarse.gaps)
      == exact.map(date => (date + exact_scale / 2 - 1) / exact_scale)
  }
}
