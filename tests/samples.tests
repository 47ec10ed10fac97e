// Drawn clues that may or may not conflict, for the tests that compare with a model.

import undated { Gap, Range }

pub type UpTo<most> = Int where 0 <= it <= most

// An item's range, and the gap before it. Each test says how large the numbers get, since small
// ones make ties common and keep a model quick.
pub data Sample<max_date, max_room, max_least> {
  date: UpTo<max_date>,
  earlier: UpTo<max_room>?,
  later: UpTo<max_room>?,
  least: UpTo<max_least>,
  longer: UpTo<max_room>?,
}

// The samples' dates are counted from the origin. There has to be at least one sample.
pub fn clues_of<max_date, max_room, max_least>(
  samples: [Sample<max_date, max_room, max_least>],
  origin: Int = 0,
) -> (List<Range>, List<Gap>) {
  items = samples.map(sample => Range {
    earliest: sample.earlier.map(room => origin + sample.date - room),
    latest: sample.later.map(room => origin + sample.date + room),
  })

  gaps = samples[1..].map(sample => Gap {
    least: sample.least,
    most: sample.longer.map(room => sample.least + room),
  })

  (items, gaps)
}
