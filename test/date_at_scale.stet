// Dates a million items, the size that README.md gives. A step that took quadratic time wouldn't
// finish. In the first two lists, every item is held back by its range, which gives the spacing the
// most to do.

import undated { Range, Step }

const count = 1_000_000

fn main() -> u8 {
  if spaces_enclosed_items() and spaces_long_tails() and rounds_both_ways() { 0 } else { 1 }
}

fn spaces_enclosed_items() -> Bool {
  var items = List.filled_by(count, at => Range.between(0, at * at))
  items.push(Range.exactly(count * count))
  is_estimated_at(items, List.filled_by(count + 1, at => at * at))
}

// The two exact dates in the middle set a pace that would carry every other item past its limit.
fn spaces_long_tails() -> Bool {
  later = List.filled_by(count / 2, at => count * count + at * at)
  earlier = later.reversed().map(date => -date)
  var items = earlier.map(date => Range.not_before(date)) + later.map(date => Range.not_after(date))
  items[earlier.size - 1] = Range.exactly(-later[0])
  items[earlier.size] = Range.exactly(later[0])
  is_estimated_at(items, earlier + later)
}

// The items are placed 7 apart, and are rounded outward from the two exact dates in the middle.
fn rounds_both_ways() -> Bool {
  middle = count / 2
  var items = List.filled(count, Range.unknown())
  var dates = List.filled_by(count, at => (at * 7 + 4) / 10 * 10)
  for at in [middle, middle + 1] {
    items[at] = Range.exactly(at * 7)
    dates[at] = at * 7
  }

  is_estimated_at(items, dates, step: 10)
}

fn is_estimated_at(items: [Range], dates: [Int], step: Step = 1) -> Bool {
  for at, item in undated.date(items, step: step) {
    if item.estimate != dates[at] {
      Log.line("item {at} is estimated at {item.estimate}, and not at {dates[at]}")
      return false
    }
  }

  true
}
