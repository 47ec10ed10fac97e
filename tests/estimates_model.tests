// Compares the estimates with a slow model of the rules for placing and rounding them, in README.md
// and NOTES.md. The model takes each item's bounds from the package, since those are proved, and
// shares no code with it.

import undated { Gap, Range, Step }
import ./helpers { bounds_in, estimates_in }

const most_items = 7

type Few = Int where 0 <= it <= 9
type SmallWeight = Int where 1 <= it <= 3

// Which sides of an item's range are known.
type Clue = nothing | exact | both(Few, Few) | earliest(Few) | latest(Few)

// A gap's true size, and how much room the clues leave around that and the next item's true date.
type Sample { size: Few, shorter: Few, longer: Few?, weight: SmallWeight, clue: Clue }

fn range_around(date: Int, clue: Clue) -> Range {
  match clue {
    :nothing => Range.unknown()
    :exact => Range.exactly(date)
    :both(earlier, later) => Range.between(date - earlier, date + later)
    :earliest(earlier) => Range.not_before(date - earlier)
    :latest(later) => Range.not_after(date + later)
  }
}

fn clues_of(samples: [Sample], start: Int) -> (List<Range>, List<Gap>) {
  var items = List<Range>(), gaps = List<Gap>(), date = start
  for sample in samples {
    date += sample.size
    if not items.is_empty() {
      gaps.push(Gap {
        least: max(sample.size - sample.shorter, 0),
        most: sample.longer.map(room => sample.size + room),
        weight: sample.weight,
      })
    }

    items.push(range_around(date, sample.clue))
  }

  (items, gaps)
}

fn closed_positions(items: [Range]) -> List<Int> {
  var positions = List<Int>()
  for at, item in items {
    if item.earliest is not none and item.latest is not none { positions.push(at) }
  }

  positions
}

test "the estimates are where the model puts them" (samples: [Sample; most_items], start: i8) {
  (items, gaps) = clues_of(samples, start)
  for count in 1..=most_items { expect_as_modeled(items[..count], gaps[..count - 1]) }

  // Long tails are rare by chance, so they're made by forgetting the outer items' clues, or just
  // the side that faces the other items.
  var forgotten = copy items, one_sided = copy items
  for at in [0, 6, 1, 5, 2] {
    forgotten[at] = Range.unknown()
    expect_as_modeled(forgotten, gaps)
    if at < most_items / 2 { one_sided[at].latest = none } else { one_sided[at].earliest = none }
    expect_as_modeled(one_sided, gaps)
  }
}

// This compares two calls, so it doesn't depend on the model's idea of where estimates go.
test "an outermost limit that the estimates keep to changes none of them" (
  samples: [Sample; most_items],
  start: i8,
  room: u32,
  extra_step: Few,
) {
  (drawn, gaps) = clues_of(samples, start)
  items = [Range.unknown()] + drawn[1..most_items - 1] + [Range.unknown()]
  [first, .., last] = closed_positions(items) else return
  step = each(1, 2 + extra_step)
  before = undated.date_with_gaps(items, gaps, step)
  both = [before, undated.date_with_gaps(items, gaps)]

  distance = each(0, 1, Int(room), 1 << 62)
  var limited = copy items
  if each(true, false) {
    limited[0] = Range.not_before(min(both[0][0].estimate, both[1][0].estimate) - distance)
  } else {
    end = most_items - 1
    limited[end] = Range.not_after(max(both[0][end].estimate, both[1][end].estimate) + distance)
  }

  after = undated.date_with_gaps(limited, gaps, step)
  if bounds_in(after[first..=last]) == bounds_in(before[first..=last]) {
    expect estimates_in(after) == estimates_in(before)
  }
}

fn expect_as_modeled(items: [Range], gaps: [Gap]) {
  dated = undated.date_with_gaps(items, gaps)
  placed = model(items, gaps, bounds_in(dated))
  expect estimates_in(dated) == placed
  for step in [2, 3, 10, 25] {
    stepped = undated.date_with_gaps(items, gaps, step)
    expect bounds_in(stepped) == bounds_in(dated)
    expect estimates_in(stepped) == rounded(placed, step, items, gaps)
  }
}

// The estimates that are already round count as exact dates. Each item then tries its nearest
// multiple, and then every date by its distance from where it was.
fn rounded(placed: [Int], step: Step, items: [Range], gaps: [Gap]) -> List<Int> {
  var pinned = copy items
  for at, date in placed {
    if date % step == 0 { pinned[at] = Range.exactly(date) }
  }

  bounds = bounds_in(undated.date_with_gaps(pinned, gaps))
  start = if closed_positions(items) is [first, .., _] {
    first
  } else {
    items.find_where(item => item.earliest is not none)
      else items.find_last_where(item => item.latest is not none)
      else 0
  }

  var dates = copy placed
  for at in List.filled_by(items.size, at => at).sorted_by(at => (at - start).abs()) {
    nearby = List.filled_by(step / 2 * 2 + 1, i => placed[at] - step / 2 + i)
    choices = [round(placed[at], step) * step] + nearby.sorted_by(date => (date - placed[at]).abs())
    choice = choices.find_where(date => {
      is_within(date, bounds[at].earliest, bounds[at].latest)
        and (at <= start or is_within(date - dates[at - 1], gaps[at - 1].least, gaps[at - 1].most))
        and (at >= start or is_within(dates[at + 1] - date, gaps[at].least, gaps[at].most))
    })

    dates[at] = choices[choice else panic("some date within half a step is allowed")]
  }

  dates
}

fn is_within(number: Int, low: Int?, high: Int?) -> Bool {
  (low else number) <= number <= (high else number)
}

fn model(items: [Range], gaps: [Gap], bounds: [Range]) -> List<Int> {
  if closed_positions(items) is [first, .., last] {
    core = enclosed(bounds[first..last + 1], gaps[first..last])
    return with_tails(core, first, gaps, bounds)
  }

  opening = items.find_where(item => item.earliest is not none)
  closing = items.find_last_where(item => item.latest is not none)
  if opening is some(first) and closing is some(last) and first < last {
    core = enclosed(bounds[first..last + 1], gaps[first..last])
    return with_tails(core, first, gaps, bounds)
  }

  anchor = opening else closing else 0
  earliest = bounds[anchor].earliest else bounds[anchor].latest else 0
  latest = bounds[anchor].latest else earliest
  with_tails([round(earliest + latest, 2)], anchor, gaps, bounds)
}

// Each margin is one more gap, which weighs as much as its neighbor and has no limits.
fn enclosed(bounds: [Range], gaps: [Gap]) -> List<Int> {
  earliest = bounds.map(range => range.earliest else panic("an earlier item has an earliest date"))
  end = bounds[gaps.size].latest else panic("the last item has a latest date")
  (before, after) = (Gap { weight: gaps[0].weight }, Gap { weight: gaps[gaps.size - 1].weight })
  settle([earliest[0]] + earliest + [end], bounds, [before] + gaps + [after])[1..gaps.size + 2]
}

fn with_tails(core: [Int], first: Int, gaps: [Gap], bounds: [Range]) -> List<Int> {
  last = first + core.size - 1
  time = core[core.size - 1] - core[0]
  weight = gaps[first..last].sum(gap => gap.weight)

  // Each gap's size, in fractions of a unit.
  parts = if first == last { 2 } else { weight }
  sizes = gaps.map(gap => if first == last {
    gap.least + (gap.most else gap.least)
  } else {
    size = max(time * gap.weight, gap.least * parts)
    if gap.most is some(most) { min(size, most * parts) } else { size }
  })

  back = sizes[..first].reversed().map(size => -size)
  leading = walk(core[0], back, parts, bounds[..first].reversed()).reversed()
  trailing = walk(core[core.size - 1], sizes[last..], parts, bounds[last + 1..])
  settle(leading, bounds[min(1, first)..first], gaps[..first])[..first]
    + core
    + settle(trailing, bounds[last + 1..], gaps[last..])[1..]
}

// Returns the start, and the whole date after each step.
fn walk(start: Int, steps: [Int], parts: Int, bounds: [Range]) -> List<Int> {
  var dates: List<Int> = [start], exact = start * parts
  for at, step in steps {
    exact += step
    wanted = round(exact, parts)
    date = min(max(wanted, bounds[at].earliest else wanted), bounds[at].latest else Int.max_value())
    if date != wanted { exact = date * parts }
    dates.push(date)
  }

  dates
}

// The nearest whole number, or the lower one on a tie.
fn round(numerator: Int, denominator: Int) -> Int {
  below = numerator.floor_div(denominator)
  if 2 * (numerator - below * denominator) > denominator { below + 1 } else { below }
}

// Every total of up to 8 small weights divides this, so at this scale the best dates are whole.
const scale = 5_354_228_880

// Moves the inner dates of a valid dating until the sum of size² / weight is least, and rounds
// them. That sum is convex in such a way that it's least once no run of neighbors can lower it by
// moving 1. The bounds start with those of the first inner date.
fn settle(valid: [Int], bounds: [Range], gaps: [Gap]) -> List<Int> {
  var dates = valid.map(date => date * scale), step = 1 << 38
  while step > 0 {
    if not improve(edit dates, step, bounds, gaps)
        and not improve(edit dates, -step, bounds, gaps) {
      step /= 2
    }
  }

  dates.map(date => round(date, scale))
}

// Shifts one run of inner dates, if there's one for which that's allowed and lowers the sum.
fn improve(edit dates: List<Int>, shift: Int, bounds: [Range], gaps: [Gap]) -> Bool {
  for first in 1..gaps.size {
    before = dates[first] - dates[first - 1]
    if not fits(before + shift, gaps[first - 1].least, gaps[first - 1].most) { continue }
    for last in first..gaps.size {
      range = bounds[last - 1]
      if not fits(dates[last] + shift, range.earliest, range.latest) { break }
      after = dates[last + 1] - dates[last]
      if not fits(after - shift, gaps[last].least, gaps[last].most) { continue }

      // This is the change in the sum, divided by the shift and multiplied by the two weights.
      change =
        (shift + 2 * before) * gaps[last].weight + (shift - 2 * after) * gaps[first - 1].weight
      if change * shift.sign() < 0 {
        for at in first..=last { dates[at] += shift }
        return true
      }
    }
  }

  false
}

fn fits(scaled: Int, low: Int?, high: Int?) -> Bool {
  (low.map(it => it * scale) else scaled) <= scaled <= (high.map(it => it * scale) else scaled)
}
