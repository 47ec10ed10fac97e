// Short ways to write clues and to read answers, for all of the tests.

import undated { Dated, Gap, Judged, Range, Step }

pub const unknown = Range.unknown()

pub fn on(date: Int) -> Range { Range.exactly(date) }
pub fn on_each(dates: [Int]) -> List<Range> { dates.map(on) }

pub fn estimates(items: [Range], gap: Gap = Gap {}, step: Step = 1) -> List<Int> {
  estimates_in(undated.date(items, gap, step))
}

pub fn estimates_in(dated: [Dated]) -> List<Int> { dated.map(item => item.estimate) }

pub fn judged_estimates(judged: [Judged]) -> List<Int> {
  estimates_in(judged.map(item => item.dated))
}

pub fn bounds(item: Dated) -> Range { Range { earliest: item.earliest, latest: item.latest } }
pub fn bounds_in(dated: [Dated]) -> List<Range> { dated.map(bounds) }

// How the call's failure is worded, or "accepted" if it doesn't fail.
pub fn refusal<T, E: Shown>(call: fn() -> T fails E) -> Text {
  _ = call() catch problem { return "{problem}" }
  "accepted"
}
