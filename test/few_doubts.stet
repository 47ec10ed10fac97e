// Judges long boxes in which few ranges are really in doubt. Each has to take about as long as it
// does once its conflicts are gone.

import tasks
import undated { Gap, Judged, Range, Trust, Verdict }

const count = 100_000

// Weighing every range takes hundreds of times as long, so this leaves room for a noisy machine.
const slowdown_allowed = 20

// An item that's set aside, the other item in its conflict, and its estimate.
data Doubt { at: Int, verdict: Verdict, rival: Int, estimate: Int }

// The agreed ranges are the items before any were misread.
data Letters { agreed: List<Range>, items: List<Range>, gaps: List<Gap>, trusts: List<Trust> }

data TooSlow { name: Text }
data WrongAnswer { name: Text }

fn main() {
  judge_trusted_pair(Gap {})
  judge_trusted_pair(Gap { most: 30 })
}

fn exact_dates(apart: Int, gap: Gap) -> Letters {
  items = List.filled_by(count, at => Range.exactly(apart * at))
  trusts = List.filled(count, Trust.level(1))
  Letters { agreed: items, items, gaps: List.filled(count - 1, gap), trusts }
}

fn Letters.swap_trusted(edit self, at: Int) {
  @items.swap(at, at + 1)
  @trusts[at] = :level(1_000_000)
  @trusts[at + 1] = :level(1_000_000)
}

fn judge_trusted_pair(gap: Gap) {
  var box = exact_dates(10, gap)
  box.swap_trusted(49_999)
  expect_doubts("a trusted pair", box, [
    Doubt { at: 49_999, verdict: :disputed, rival: 50_000, estimate: 499_990 },
    Doubt { at: 50_000, verdict: :disputed, rival: 49_999, estimate: 500_000 },
  ])

  box.trusts[50_000] = :level(999_999)
  expect_doubts("an uneven pair", box, [
    Doubt { at: 50_000, verdict: :rejected, rival: 49_999, estimate: 500_005 },
  ])
}

// The limit goes by the same box with no conflict, so that it suits any machine.
fn judge_in_time(name: Str, box: Letters) -> List<Judged> {
  start = Clock.monotonic()
  _ = undated.judge_with_gaps(box.agreed, box.gaps, box.trusts)
  limit = (Clock.monotonic() - start) * slowdown_allowed
  tasks.isolated(limits: tasks.Limits { cpu: :total(limit) }, () => {
    undated.judge_with_gaps(box.items, box.gaps, box.trusts)
  }) catch tasks.StopReport(_) {
    fail TooSlow { name }
  }
}

fn expect_doubts(name: Str, box: Letters, expected: [Doubt]) {
  var doubts = List<Doubt>()
  for at, item in judge_in_time(name, box) {
    conflict = item.conflict else continue
    rival = conflict.first + conflict.last - at
    doubts.push(Doubt { at, verdict: item.verdict, rival, estimate: item.dated.estimate })
  }

  if doubts != expected { fail WrongAnswer { name } }
}
