// Checks the verdicts of large boxes, most of which have thousands of ranges to weigh. Nothing is
// timed, but a cubic method wouldn't finish the short ones, nor a quadratic one the long ones.

import undated { Gap, Range, Trust, Verdict }

const million = 1_000_000

fn main() -> u8 {
  results = [
    judges("all tied", spaced_out(at => -at), Gap {}, 1, _ => :disputed),
    judges("tied in pairs", spaced_out(at => at ^ 1), Gap {}, Int.max_value(), _ => :disputed),
    // Gaps of a fixed size never join two pieces, so this gives the sweeps the most to do.
    judges("all too far apart", spaced_out(at => at * 2), Gap { most: 0 }, 7, _ => :disputed),
    judges(
      "a third wrong",
      spaced_out(at => if at % 3 == 2 { -at } else { at }),
      Gap {},
      1,
      at => if at / 5 % 3 == 2 { :rejected } else { :kept },
    ),
    judges("none wrong", List.filled_by(million, at => Range.exactly(at)), Gap {}, 1, _ => :kept),
    judges(
      "ten wrong",
      List.filled_by(million, at => Range.exactly(if is_misread(at) { at + 40 } else { at })),
      Gap { most: 100 },
      1,
      at => if is_misread(at) { :rejected } else { :kept },
    ),
  ]
  if results[..].all(is_right => is_right) { 0 } else { 1 }
}

fn is_misread(at: Int) -> Bool { at % 100_000 == 50_000 }

// 10,000 items, of which every fifth has an exact date.
fn spaced_out(date: fn(Int) -> Int) -> List<Range> {
  List.filled_by(10_000, at => if at % 5 == 0 {
    Range.exactly(date(at / 5))
  } else {
    Range.unknown()
  })
}

fn judges(name: Str, items: [Range], gap: Gap, level: Int, expected: fn(Int) -> Verdict) -> Bool {
  judged = undated.judge(items, gap, List.filled(items.size, Trust.level(level)))
  for at, item in judged {
    if item.verdict != if items[at] == Range.unknown() { :kept } else { expected(at) } {
      Log.line("{name}: item {at} is {item.verdict.name}")
      return false
    }
  }

  true
}
