// Times the judging of long boxes in which the triage leaves few ranges to weigh. Each has to take
// about as long as it does once its conflicts are gone. judge_at_scale.stet has the boxes in which
// many are weighed.

import random { Rng }
import tasks
import undated { Gap, Judged, Range, Trust, Verdict }

const count = 100_000

// Weighing every range takes hundreds of times as long, so this leaves room for a noisy machine.
const slowdown_allowed = 20

// An item that's set aside, the other item in its conflict, and its estimate.
data Doubt { at: Int, verdict: Verdict, rival: Int, estimate: Int }

// The agreed ranges are the items before any were misread.
data Letters { agreed: List<Range>, items: List<Range>, gaps: List<Gap>, trusts: List<Trust> }

type GapKind = open | limited | exact | mixed
type TrustKind = alike | doubtful_are_high | mixed

data TooSlow { name: Text }
data WrongAnswer { name: Text }

fn main() {
  judge_trusted_pair(Gap {})
  judge_trusted_pair(Gap { most: 30 })
  judge_wrong_certain_date(60_000)
  judge_wrong_certain_date(99_999)
  judge_pairs_between_certain_dates()

  var rng = random.new(1)
  for gaps in GapKind.all {
    for trusts in TrustKind.all { judge_drawn(edit rng, gaps, trusts) }
  }
}

fn exact_dates(apart: Int, gap: Gap) -> Letters {
  items = List.filled_by(count, at => Range.exactly(apart * at))
  trusts = List.filled(count, Trust.level(1))
  Letters { agreed: items, items, gaps: List.filled(count - 1, gap), trusts }
}

fn Letters.swap_trusted(edit self, at: Int) {
  @items.swap(at, at + 1)
  @trusts[at] = :level(1_000_000)
  @trusts[at + 1] = :level(1_000_000)
}

fn judge_trusted_pair(gap: Gap) {
  var box = exact_dates(10, gap)
  box.swap_trusted(49_999)
  expect_doubts("a trusted pair", box, [
    Doubt { at: 49_999, verdict: :disputed, rival: 50_000, estimate: 499_990 },
    Doubt { at: 50_000, verdict: :disputed, rival: 49_999, estimate: 500_000 },
  ])

  box.trusts[50_000] = :level(999_999)
  expect_doubts("an uneven pair", box, [
    Doubt { at: 50_000, verdict: :rejected, rival: 49_999, estimate: 500_005 },
  ])
}

fn judge_wrong_certain_date(misread: Int) {
  var box = exact_dates(1, Gap {})
  box.items[50_000] = Range.exactly(misread)
  box.trusts[50_000] = :certain
  rejected = List.filled_by(misread - 50_001, i => Doubt {
    at: 50_001 + i,
    verdict: :rejected,
    rival: 50_000,
    estimate: misread,
  })

  expect_doubts("a wrong certain date", box, rejected)

  box.swap_trusted(10)
  disputed = [
    Doubt { at: 10, verdict: :disputed, rival: 11, estimate: 10 },
    Doubt { at: 11, verdict: :disputed, rival: 10, estimate: 11 },
  ]
  expect_doubts("a wrong certain date and a trusted pair", box, disputed + rejected)
}

// Two thirds of the ranges are in doubt, but each certain date cuts off all the doubts before it.
fn judge_pairs_between_certain_dates() {
  var box = exact_dates(10, Gap {})
  var expected = List<Doubt>()
  for at in 1..count by 3 {
    box.trusts[at - 1] = :certain
    box.swap_trusted(at)
    expected.push(Doubt { at, verdict: :disputed, rival: at + 1, estimate: 10 * at })
    expected.push(Doubt { at: at + 1, verdict: :disputed, rival: at, estimate: 10 * (at + 1) })
  }

  expect_doubts("pairs between certain dates", box, expected)
}

// A few hundred items have exact dates that are off by up to this much, so they conflict with each
// other. Every other range leaves that much room around its true date, so it conflicts with none.
const room = 1_000_000

fn judge_drawn(edit rng: Rng, gap_kind: GapKind, trust_kind: TrustKind) {
  var box = Letters { agreed: [], items: [], gaps: [], trusts: [] }
  var expected = List<Verdict?>(), date = 0
  for at in 0..count {
    if at > 0 {
      size = rng.below(20)
      box.gaps.push(draw_gap(edit rng, size, gap_kind))
      date += size
    }

    is_doubtful = rng.below(300) == 0
    agreed = if is_doubtful { Range.exactly(date) } else { draw_roomy_range(edit rng, date) }
    box.agreed.push(agreed)
    box.items.push(
      if is_doubtful { Range.exactly(date + rng.between(-room, room)) } else { agreed }
    )
    box.trusts.push(draw_trust(edit rng, is_doubtful, trust_kind))
    expected.push(if is_doubtful { none } else { Verdict.kept })
  }

  name = "{gap_kind.name} gaps and {trust_kind.name} trusts"
  expect_verdicts(name, box, expected)

  // A third of the ranges are then put on the wrong side of a certain one, so they have to go.
  middle = count / 2
  box.items[middle] = Range.between(-room, date + room)
  box.trusts[middle] = :certain
  for at in 0..count {
    if box.trusts[at] is :certain or rng.below(3) > 0 { continue }
    beyond = room + 1 + rng.below(room)
    box.items[at] = Range.exactly(if at < middle { date + beyond } else { -beyond })
    expected[at] = :rejected
  }

  expect_verdicts("{name}, against a certain range", box, expected)
}

fn expect_verdicts(name: Str, box: Letters, expected: [Verdict?]) {
  for at, item in judge_in_time(name, box) {
    if expected[at] is some(verdict) and item.verdict != verdict { fail WrongAnswer { name } }
  }
}

fn draw_gap(edit rng: Rng, size: Int, kind: GapKind) -> Gap {
  limited = Gap { least: rng.between(0, size), most: size + rng.below(20) }
  exact = Gap { least: size, most: size }
  match kind {
    :open => Gap {}
    :limited => limited
    :exact => exact
    :mixed => [Gap {}, limited, exact][rng.below(3)]
  }
}

fn draw_roomy_range(edit rng: Rng, date: Int) -> Range {
  Range {
    earliest: if rng.chance(0.9) { date - room - rng.below(100) } else { none },
    latest: if rng.chance(0.9) { date + room + rng.below(100) } else { none },
  }
}

fn draw_trust(edit rng: Rng, is_doubtful: Bool, kind: TrustKind) -> Trust {
  match kind {
    :alike => :level(1)
    :doubtful_are_high => :level(if is_doubtful { Int.max_value() - rng.below(9) } else { 1 })
    :mixed => if is_doubtful or rng.chance(0.99) { :level(1 << rng.below(63)) } else { :certain }
  }
}

// The limit goes by the same box with no conflict, so that it suits any machine.
fn judge_in_time(name: Str, box: Letters) -> List<Judged> {
  start = Clock.monotonic()
  _ = undated.judge_with_gaps(box.agreed, box.gaps, box.trusts)
  limit = (Clock.monotonic() - start) * slowdown_allowed
  tasks.isolated(limits: tasks.Limits { cpu: :total(limit) }, () => {
    undated.judge_with_gaps(box.items, box.gaps, box.trusts)
  }) catch tasks.StopReport(_) {
    fail TooSlow { name }
  }
}

fn expect_doubts(name: Str, box: Letters, expected: [Doubt]) {
  var doubts = List<Doubt>()
  for at, item in judge_in_time(name, box) {
    conflict = item.conflict else continue
    rival = conflict.first + conflict.last - at
    doubts.push(Doubt { at, verdict: item.verdict, rival, estimate: item.dated.estimate })
  }

  if doubts != expected { fail WrongAnswer { name } }
}
