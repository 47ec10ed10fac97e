# undated
This Stet package dates the items of a list that's known to be in order, such as a box of letters, a
roll of photographs or the layers of a dig. You tell it the few dates that you know, exactly or
roughly. It gives every item its earliest and latest possible date, and an estimate between them. If
some of your dates are wrong, it can say which to doubt, and date the items from the rest.

## Date a box of letters
Make a program with `stet new letters tool empty`. In its folder, add this package with
`stet add PATH/TO/THIS/FOLDER local/undated`, and put this in src/main.stet.

```stet
import local/undated { Gap, Range }

fn year(bound: Int?) -> Text {
  if bound is some(known) { "{known}" } else { "any time" }
}

fn main() {
  letters = [
    Range.exactly(1850),
    Range.unknown(),
    Range.between(1850, 1859),
    Range.exactly(1859),
    Range.unknown(),
  ]

  // No letter was written more than 4 years after the one before it.
  for at, letter in undated.date(letters, Gap { most: 4 }) {
    bounds = "from {year(letter.earliest)} to {year(letter.latest)}"
    Console.print("Letter {at} is {bounds}, and is estimated at {letter.estimate}.")
  }
}
```

`stet run` then prints:

```text
Letter 0 is from 1850 to 1850, and is estimated at 1850.
Letter 1 is from 1851 to 1854, and is estimated at 1853.
Letter 2 is from 1855 to 1858, and is estimated at 1856.
Letter 3 is from 1859 to 1859, and is estimated at 1859.
Letter 4 is from 1859 to 1863, and is estimated at 1862.
```

A date is an Int in any unit, such as years, days or seconds. Items are counted from 0, and every
limit includes its ends. A bound is `none` if no clue limits the item on that side. Leave out the
`Gap` if you only know the order.

## Judge a box that has a wrong date
If the clues conflict, `date` fails, and names two items that can't both be right. `judge` takes the
same clues, sets aside the dates that are in doubt, and dates the box from the rest. Here 1851 has
been misread as 1891.

```stet
import local/undated { Range }

fn main() {
  letters = [1850, 1891, 1853, 1854].map(year => Range.exactly(year))
  for at, letter in undated.judge(letters) {
    estimate = letter.dated.estimate
    Console.print("Letter {at} is {letter.verdict.name}, and is estimated at {estimate}.")
    if letter.conflict is some(conflict) { Console.print("  That's because {conflict}.") }
  }
}
```

```text
Letter 0 is kept, and is estimated at 1850.
Letter 1 is rejected, and is estimated at 1851.
  That's because item 1 is 1891 or later and item 2 is 1853 or earlier, but gap 1 is at least 0.
Letter 2 is kept, and is estimated at 1853.
Letter 3 is kept, and is estimated at 1854.
```

If the clues can't say which of two dates is wrong, both are *disputed*, and both are set aside. You
can settle that by trusting one more, as you would a postmark over a penciled guess. Judging 1856,
1853 disputes both, but with `trusts: [:level(5), :level(1)]` the first is kept.

demo/main.stet is a longer program, which uses calendar dates and explains conflicts in its own
words.

## What's proved
The compiler proves all that follows, for every input. A *valid dating* gives each item an Int that
satisfies every range and gap. A few of the terms are explained under "Finer points".

**Every call returns or fails.** None panics or runs forever, though one could run out of memory.
`date` and `judge` answer exactly as their `_with_gaps` forms do with that gap between each pair.

**When you date a list,** with any step:
- An exact date is never altered, and the estimates together are a valid dating. Each way to write a
  `Range` allows the dates that its name says.
- No valid dating puts an item outside its bounds, and each finite bound is reached by one.
- A side is unbounded exactly when no clue limits it, and the item can then be moved any distance
  that way.
- Clues that have a valid dating are never refused, unless a gap's least is negative.
- Clues that make no sense fail with a `BadClue`, which names the first of them. Otherwise, if two
  ranges conflict, the call fails with a `Conflict`. It quotes your own clues, and no dates can
  satisfy the ones that it names. An `OutOfRange` names two items whose dates really can't both fit.
- Of several conflicts, the one whose later item comes first is named. Its other item is the one
  that it misses by the most, and on a tie the nearest. An `OutOfRange` is chosen in the same way.
- Where two or more ranges are closed, one-sided clues that move no enclosed item's bound change no
  enclosed item's estimate before it's rounded. If tighter ones change no estimate at all before
  it's rounded, they change none after, so long as the rounded ones already keep to them.

**When you give a step,** compared with the same call without one:
- The bounds, verdicts, conflicts and failures are the same.
- An estimate that's already a multiple doesn't move, and none moves by more than half a step.
- Every estimate goes to its nearest multiple, whenever those multiples are a valid dating. One only
  misses its multiple if moving it there alone would break a clue, or go beyond what an Int can
  hold.

**When you judge a list:**
- The verdicts are exactly as "Which dates are doubted" defines them, given what each range costs to
  set aside. So a certain or unknown range is always kept, and so are clues that have a valid
  dating.
- The bounds and estimates, or the `OutOfRange`, are those of dating the list from just the kept
  ranges.
- A range has a conflict exactly when it's set aside. That conflict is true of your own clues, and
  is with the nearest kept range that it conflicts with, or else the nearest disputed one. A tie
  goes to the earlier item.
- A `BadClue` comes first, and then a `BadTrust`, which names the first fault. Otherwise the call
  fails with a `Conflict` exactly when two certain ranges conflict, and names the one that dating
  just the certain ranges would.

**Spacing by weight is only partly proved.** The routine that spaces one stretch of items between
two fixed dates is proved to share out the time by weight, as nearly as the gaps' limits allow. Its
pace only changes where a bound holds an item back, and it rounds each date to the nearest whole
one. That a call gives this routine the right stretches, and returns its dates, is only tested.

Your own claims can rely on the calls' claims. But Stet refuses a call from a file that says
`must not panic`, so write `claim never panics` on your function instead. `stet add` mentions four
loops that may not terminate, and those are proved to end.

## What's only tested
- Where each estimate falls within its bounds is compared with a slow model, on lists of up to 7
  items with small numbers. That covers which stretches are spaced, the margins, the pace outside
  them, lists with one date or none, and which of two neighbors is rounded if only one can be.
- Drawn lists show that the spacing has the least sum of size² / weight, and that a loose limit on
  the first or last item doesn't move the items outside the closed ranges.
- Drawn answers and failures are read back from JSON.
- Examples check that `:level(n)` costs n, the defaults of a gap and a step, and how failures are
  worded.
- Scripts check that long lists are dated and judged in good time, and that the two programs above
  print what's shown. The times and memory below were measured by hand.

## Finer points
### The calls and their types
| Name | What it is |
|-|-|
| `date(items, gap, step)` | Dates a list whose gaps all have the same limits. Only `items` is required. |
| `judge(items, gap, trusts, step)` | Judges such a list, given one `Trust` for each item. Only `items` is required. |
| `date_with_gaps`, `judge_with_gaps` | The same calls, with a list of gaps. Gap `i` lies between items `i` and `i + 1`. |
| `Range` | An item's own clue: `unknown()`, `exactly(d)`, `between(a, b)`, `not_before(d)` or `not_after(d)`. |
| `Gap { least, most, weight }` | How much later an item is than the one before. By default it's at least 0, and has no most. The `Weight` is its likely size compared with the other gaps, and is 1 by default. |
| `Step` | What estimates are rounded to multiples of, such as 10 for decades. The default is 1. |
| `Trust` | `:level(n)`, for any Int from 1 up, or `:certain`. The default is `:level(1)`. It's ignored for an unknown range. |
| `Dated { earliest, latest, estimate }` | One item's answer from dating. |
| `Judged { verdict, conflict, dated }` | One item's answer from judging. |

**A weight or a step below 1 panics** in your own code, where the `Gap` is built or the step is
passed. Test one that comes from outside with `Weight.of` or `Step.of`. Any other fault is one of
these failures, each of which prints as a sentence.

| Failure | What it means |
|-|-|
| `Conflict` | The ranges of items `first` and `last`, and `gaps[first..last]`, can't all be right. Its `reason` is `:too_close` or `:too_far`, and `first_date`, `last_date` and `gap_total` are the numbers that clash. |
| `BadClue` | A range or a gap is backward, a gap's least is negative, or there's a wrong number of gaps. |
| `BadTrust` | There isn't one trust for each item, or a known range's trust is below 1. |
| `OutOfRange` | No kept clues conflict, but the gaps would push some date beyond what an Int can hold. |

Answers and failures can be written as JSON, alone or inside your own types, and read back equal.
Each is written as its parts, and a part that's `none` is left out. A conflict's `gap_total` is in
quotes, since it can be more than an Int holds.

### Where estimates are placed
Gaps are in proportion to their weights, as nearly as the clues allow. If a clue holds an item back,
the rest are spread evenly around it.

A range is *closed* if it has both an earliest and a latest date, as an exact date does. The
*enclosed* items run from the first closed range to the last. They get a margin at each end, so
three letters that only share a year divide it into quarters. The other items continue at the
enclosed ones' average pace. Out there a *one-sided clue*, which is a "not before" or a "not after",
is only a limit. It has no margin, so an estimate may sit right on it. NOTES.md has the rules for a
list with fewer than two closed ranges.

Some estimates may surprise you. In these examples, a number alone is an exact date.
- **A margin can leave an estimate on the edge of its range.** Between 1800 and 1809 is estimated at
  1804 when it's alone. Followed by between 1900 and 1909, the two are 1809 and 1900.
- **A closed range counts however wide it is.** Between 1800 and 1900, 1850, 1851, unknown gives
  1825, 1850, 1851 and 1864. So give a lifetime as "not before" on the first item and "not after" on
  the last, and not as a range on each item.
- **With fewer than two closed ranges, even a loose limit pulls the estimates.** Not before 0, 1850,
  unknown, not after 2027 gives 925, 1850, 1909 and 1968. When you judge, only kept ranges count as
  closed, and a certain limit pulls like any other.
- **With no dates at all, estimates count from 0,** and only mean something relative to each other.

### Round numbers
With a step, each estimate is placed as above, and then rounded to the nearest multiple of the step.
Multiples are counted from 0, and a tie goes to the earlier one. Neighbors may get the same
estimate.

**The clues come first, so an estimate isn't always a multiple.** If its multiple would break a
range or a gap, it stays where it was, or as near as a rounded neighbor allows. With a step of 10:

| Clues | Without a step | With it |
|-|-|-|
| 1803, unknown, unknown, 1897 | 1803, 1834, 1866, 1897 | 1803, 1830, 1870, 1897 |
| Three between 1850 and 1859 | 1852, 1854, 1857 | 1850, 1850, 1857 |
| Two between 1840 and 1858, at least 4 apart | 1846, 1852 | 1850, 1854 |

### Which dates are doubted
A *way out* is a set of ranges, none of them certain, without which no conflict is left. It costs
the sum of their trusts. A range goes whole or not at all, and the order and the gaps are never
doubted. A range's `Verdict` is `:kept` if it's in no cheapest way out, `:rejected` if it's in every
one, and otherwise `:disputed`.

- **Disputed items can be put far from both of their dates,** since they're dated as if they were
  unknown. Judging 1850, 1851, 1900, 1899 disputes the last two, and puts them at 1852 and 1853.
- **A misfiled letter looks like a misdated one.** In 1850, 1859, 1851, 1852, the 1859 is rejected
  and that letter is put in 1850, even if its date is right and it's only in the wrong place.
- **A gap limit that's wrong gets good dates blamed.** If 1850, 1851, 1852, 1860, 1861 are said to
  be at most 2 years apart, the last two are rejected.
- **Wrong dates can outvote a lifetime, unless you mark it `:certain`.** Judging not before 1800,
  1750, 1751, 1852, 1853 rejects the birth date, and puts the first item at 1716. If that date is
  certain, 1750 and 1751 are rejected instead.

### How long it takes
Dating takes O(n log n) time. A million items took 1 to 7 seconds and up to 500 MB, with a step or
without one.

**Judging can take minutes if many ranges have to be weighed.** A range isn't weighed if it
conflicts with a certain one, if it only conflicts with ranges that do, or if it conflicts with
none. All the rest are, so one date that's far out can bring in the whole box. For n items of which
m are weighed, judging takes O((n + m²) log n) time at worst, and O(n + m log n) memory. It's much
quicker if few of them are wrong and their trusts are alike.

These times are examples, and not ceilings. Dates are exact, and trusts and gaps are the default,
unless a row says otherwise. None took over 600 MB.

| Items | Their dates | Weighed | Time |
|-:|-|-:|-:|
| 1,000,000 | None is wrong | 0 | 1.5 s |
| 1,000,000 | 100 are 40 places too late | 4,000 | 2 s |
| 1,000,000 | 100 are later than all the rest | 995,000 | 14 s |
| 100,000 | Every tenth is 3,650 places too late | 100,000 | 150 s |
| 100,000 | Every fifth is dated 0, 2, 4 and so on, and every gap is exactly 0 | 20,000 | 75 s |
| 100,000 | The same, and the last two dates have the largest trust | 20,000 | 150 s |

## Where things are
- undated.stet has the public calls and their claims, and proved.stet has the laws that compare two
  calls. NOTES.md has the rules that a change must keep.
- dating/ finds the bounds and estimates, starting at estimates.stet. judging/ finds the verdicts,
  starting at verdicts.stet. Each keeps its longer proofs in its own proofs/. Both use clues.stet,
  conflicts.stet and magnitudes.stet. The top proofs/ is written by `stet prove`.
- A module's own tests are beside it. tests/ has the tests of the public calls, with their three
  slow models and the helpers that all tests share.
- test/ has the scripts, which Stet looks for under that name. They run built programs, mostly on
  large boxes. slow/importer.sh proves a program that imports the package, and has to be run by
  hand.
- A change has to pass `stet prove --thorough`, and then `stet test --thorough --scripts`.
