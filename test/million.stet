// Dates a million items, the size that README.md gives. A step that took quadratic time wouldn't
// finish. Every item is held back by its range, which gives the spacing the most to do.

import undated { Range }

const count = 1_000_000

fn main() -> u8 {
  var items = List.filled_by(count, at => Range.between(0, at * at))
  items.push(Range.exactly(count * count))
  for at, item in undated.date(items) {
    if item.estimate != at * at {
      Log.line("item {at} is estimated at {item.estimate}, and not at {at * at}")
      return 1
    }
  }

  0
}
