// Gives every item in an ordered list its earliest and latest possible date, from a few dated
// neighbors, spacing limits and partial clues, and then estimates a date within those bounds.
//
// A date is an Int in any unit, such as years, days or seconds. Items are counted from 0, and gap i
// lies between items i and i + 1.

pub module

import ./bounds { bounds_of }
import ./clues { validate }
import ./conflicts
import ./estimates { estimate }
import ./windows { tighten }

pub type Range = clues.Range
pub type Gap = clues.Gap
pub type Weight = clues.Weight
pub type BadClue = clues.BadClue
pub type Conflict = conflicts.Conflict
pub type Reason = conflicts.Reason
pub type OutOfRange = conflicts.OutOfRange

// What's known of one item. A bound is none if the item is unbounded on that side.
pub data Dated { earliest: Int?, latest: Int?, estimate: Int }

// Dates items whose gaps all have the same limits. By default they're only known to be in order.
pub fn date(items: [Range], gap: Gap = Gap {}) -> List<Dated>
    fails BadClue | Conflict | OutOfRange {
  date_with_gaps(items, List.filled(max(items.size - 1, 0), gap))
}

// Dates items, given one gap for each pair of neighbors.
pub fn date_with_gaps(items: [Range], gaps: [Gap]) -> List<Dated>
    fails BadClue | Conflict | OutOfRange {
  validate(items, gaps)
  windows = tighten(items, gaps)
  bounds = bounds_of(windows, items, gaps)
  estimates = estimate(items, gaps, windows, bounds)
  List.filled_by(items.size, at => Dated {
    earliest: bounds[at].earliest,
    latest: bounds[at].latest,
    estimate: estimates[at],
  })
}
