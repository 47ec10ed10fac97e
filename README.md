# undated
Gives every item in an ordered list its earliest and latest possible date, from a few dated
neighbors, spacing limits and partial clues, and then estimates a date within those bounds. It suits
a box of letters, a roll of photographs or the layers of a dig. If some dates are wrong, it can say
which to doubt, and date the items from the rest.

Add it to a Stet project with `stet add PATH/TO/THIS/FOLDER local/undated`.

```stet
import local/undated { Dated, Gap, Range }

test "four letters, written at most 4 years apart" {
  letters = [Range.exactly(1850), Range.unknown(), Range.between(1850, 1859), Range.exactly(1859)]
  dated = undated.date(letters, Gap { most: 4 })
  expect dated[1] == Dated { earliest: 1851, latest: 1854, estimate: 1853 }
  expect dated[2] == Dated { earliest: 1855, latest: 1858, estimate: 1856 }
}

test "the second gap is probably three times as long as the first" {
  items = [Range.exactly(0), Range.unknown(), Range.exactly(40), Range.unknown()]
  dated = undated.date_with_gaps(items, [Gap {}, Gap { weight: 3 }, Gap { least: 2 }])
  expect dated[1].estimate == 10
  expect dated[3] == Dated { earliest: 42, latest: none, estimate: 50 }
}

test "with a step of 10, the estimates are decades" {
  layers = [Range.exactly(1800), Range.unknown(), Range.unknown(), Range.exactly(1900)]
  expect undated.date(layers).map(item => item.estimate) == [1800, 1833, 1867, 1900]
  expect undated.date(layers, step: 10).map(item => item.estimate) == [1800, 1830, 1870, 1900]
}

test "a conflict says which clues can't all be right" {
  items = [Range.exactly(1850), Range.unknown(), Range.not_after(1853)]
  expect undated.date(items, Gap { least: 2 })
    fails undated.Conflict { reason: :too_close, first: 0, last: 2, gap_total: 4, .. }
}

test "a misread year is set aside" {
  letters = [1850, 1891, 1853, 1854].map(year => Range.exactly(year))
  judged = undated.judge(letters)
  expect judged[1].verdict is :rejected
  expect judged[1].conflict is some(conflict) and conflict.last == 2
  expect judged[1].dated == Dated { earliest: 1850, latest: 1853, estimate: 1851 }
}

test "a postmark outweighs a penciled guess" {
  letters = [Range.exactly(1856), Range.exactly(1853)]
  expect undated.judge(letters)[0].verdict is :disputed
  expect undated.judge(letters, trusts: [:level(5), :level(1)])[0].verdict is :kept
}
```

demo/main.stet is a whole program, which works with calendar dates, explains a conflict, and dates a
box with a wrong year in it.

## The calls
A date is an Int in any unit, such as years, days or seconds. Items are counted from 0, gap `i` lies
between items `i` and `i + 1`, and every limit includes its ends.

| Name | What it is |
|-|-|
| `date(items, gap, step)` | Dates a list whose gaps all have the same limits. Leave out `gap` if only the order is known, and `step` for no rounding. |
| `date_with_gaps(items, gaps, step)` | The same, with one gap for each pair of neighbors. |
| `judge(items, gap, trusts, step)` | Sets aside the ranges that are in doubt, and dates the list from the rest. `gap`, `trusts` and `step` can be left out. |
| `judge_with_gaps(items, gaps, trusts, step)` | The same, with one gap for each pair of neighbors. |
| `Range` | An item's own clue: `unknown()`, `exactly(d)`, `between(a, b)`, `not_before(d)` or `not_after(d)`. |
| `Gap { least, most, weight }` | By default a gap is at least 0, has no most, and has a weight of 1. A weight has to be positive, which is checked at run time. |
| `Step` | What estimates are rounded to multiples of, such as 10 for decades. The default is 1. It has to be positive, which is checked at run time. |
| `Dated { earliest, latest, estimate }` | The answer for one item. A bound is `none` if the item is unbounded on that side. |
| `Trust` | How far one item's range is trusted: `:level(n)`, for any Int from 1 up, or `:certain`. The default is `:level(1)`. It means nothing for an unknown range. |
| `Judged { verdict, conflict, dated }` | The answer for one item from `judge`. Its `Verdict` is `:kept`, `:rejected` or `:disputed`, and `conflict` is `none` if it's kept. |

Each failure prints as a sentence. `date` and `date_with_gaps` never set anything aside, so any
conflict makes them fail. The other two only fail with a conflict between certain ranges.

| Failure | What it means |
|-|-|
| `Conflict` | The ranges of items `first` and `last`, and `gaps[first..last]`, can't all be right. `reason` is `:too_close` or `:too_far`, and `first_date`, `last_date` and `gap_total` are the numbers that clash. |
| `BadClue` | A range or a gap is backward, a gap's least is negative, or there's a wrong number of gaps. |
| `BadTrust` | Only when judging: there isn't one trust for each item, or a known range's trust is below 1. |
| `OutOfRange` | No clues conflict, or none that are kept, but the gaps would push some date beyond what an Int can hold. |

Answers and failures can be written as JSON, alone or inside your own types, and read back equal. A
conflict is written as its parts, under their own names. Its `gap_total` is in quotes, since it can be
more than an Int holds, and a bound or a conflict that's `none` is left out.

`date` takes O(n log n) time. A million items took 1 to 7 seconds and 200 to 500 MB. They
take about as long with a step as without one.

## Which dates are doubted
A *way out* is a set of ranges, none of them certain, without which no conflict is left. It costs the
sum of their trusts. A range goes whole or not at all, and gaps never go.

| Verdict | The item's range is |
|-|-|
| `:kept` | in no cheapest way out, or unknown |
| `:rejected` | in every cheapest way out |
| `:disputed` | in some, but not all, so the clues can't say which date is wrong |

Rejected and disputed ranges are both set aside. Every item is then dated as if they were unknown, so
they have no part in bounds, margins or pace. Each comes with a conflict between it and the nearest
kept range that it conflicts with, or else the nearest disputed one. A tie goes to the earlier item.

The order and the gaps are never doubted, which sets two limits:
- **A misfiled letter looks like a misdated one.** In 1850, 1859, 1851, 1852, the 1859 is rejected and
  that letter is put in 1850, even if its date is right and it's only in the wrong place.
- **A gap limit that's wrong gets good dates blamed.** If 1850, 1851, 1852, 1860, 1861 are said to be
  at most 2 years apart, the last two are rejected.

### How long judging takes
The time goes by how many ranges have to be *weighed*. These don't, and take about as long as they
would in a box with no conflict, whatever the trusts and gaps:
- a range that conflicts with no other
- a range that conflicts with a certain one
- a range that only conflicts with ranges of that second kind

All the rest are weighed, even those that end up kept, so one date that's far out can bring in the
whole box. For n items of which m are weighed, `judge` takes O((n + m²) log n) time at worst, and
O(n + m log n) memory. So ten times as many can take a hundred times as long. It's much quicker if few
of them are wrong and their trusts are alike, since m² is then nearer to m times the number that are
wrong.

These times are examples, and not ceilings. Dates are exact, every trust is 1 and the gaps are the
default, unless a row says otherwise. None took over 600 MB.

| Items | Their dates | Weighed | Time |
|-:|-|-:|-:|
| 1,000,000 | None is wrong | 0 | 1.5 s |
| 1,000,000 | Two are swapped, and have the largest trust | 2 | 2 s |
| 1,000,000 | One is certain, and 100,000 places too late | 0 | 2 s |
| 1,000,000 | 100 are 40 places too late | 4,000 | 2 s |
| 1,000,000 | 100 are later than all the rest | 995,000 | 14 s |
| 100,000 | Every tenth is 3,650 places too late | 100,000 | 150 s |
| 10,000 | Every fifth is dated 0, 2, 4 and so on, and every gap is exactly 0 | 2,000 | 0.5 s |
| 100,000 | The same | 20,000 | 75 s |
| 100,000 | The same, and the last two dates have the largest trust | 20,000 | 150 s |

## How estimates are placed
- Gaps are in proportion to their weights, as nearly as the clues allow. If a range or a gap's limit
  holds an item back, the rest are spread evenly around it. Between two exact dates, the sum of
  size² / weight over the gaps is as small as it can be, before the dates are rounded.
- A range is *closed* if it has both an earliest and a latest date, as an exact date does. The
  *enclosed* items run from the first closed range to the last. A margin is left inside those two, so
  three letters that only share a year divide it into quarters.
- The other items continue at the average pace of the enclosed ones. A "not before" or "not after"
  out there is only a limit. It holds back the items that would pass it, so an estimate may sit right
  on it.
- With fewer than two closed ranges, the enclosed items run from the first that has an earliest date
  to the last that has a latest. If that leaves no pace to go by, items reach as far as they would
  with each gap in the middle of its limits, however large its `most`, or at its least if it has none.
- With no dates at all, estimates count from 0, and only mean something relative to each other.

The clues can't say how loose is too loose, so a loose one still moves the estimates in two cases:
- **A closed range counts however wide it is.** Between 1800 and 1900, 1850, 1851, unknown gives 1825,
  1850, 1851 and 1864.
- **With fewer than two closed ranges, a one-sided clue still pulls.** 1850, unknown, unknown, not
  after 1862 gives 1850, 1853, 1856 and 1859.

So give a lifetime as "not before" on the first item and "not after" on the last, and not as a range
on each item. Not before 1800, 1850, 1851, not after 1900 gives 1849, 1850, 1851 and 1852. Even so:
- **Mark it `:certain` when judging,** or wrong dates can outvote it. Judging not before 1800, 1750,
  1751, 1852, 1853 rejects the birth date, and puts the first item at 1716. If that's certain, 1750 and
  1751 are rejected instead, and the estimates are 1849, 1850, 1851, 1852 and 1853.
- **It still pulls the estimates unless two closed ranges are kept,** whether it's certain or not. A
  range that's set aside doesn't count. Not before 0, 1850, unknown, not after 2027 gives 925, 1850,
  1909 and 1968.

## Round numbers
With a step, the estimates are placed as above, and then each is rounded to the nearest multiple of
the step. Multiples are counted from 0, and a tie goes to the earlier one. Neighbors may end up with
the same estimate. Bounds aren't rounded.

An estimate that's already a multiple stays where it is, and the others are rounded as if it were an
exact date.

**The clues come first, so an estimate isn't always a multiple.** If its multiple would break a range
or a gap, it stays where it was, or as near as a rounded neighbor allows. With a step of 10:

| Clues | Without a step | With it |
|-|-|-|
| 1803, unknown, unknown, 1897 | 1803, 1834, 1866, 1897 | 1803, 1830, 1870, 1897 |
| Between 1851 and 1857 | 1854 | 1854 |
| Two between 1840 and 1858, at least 4 apart | 1846, 1852 | 1850, 1854 |
| Two between 1842 and 1854, at least 4 apart | 1846, 1850 | 1846, 1850 |

## What's proved
Every call returns or fails. None panics or runs forever, whatever its clues, though one could run out
of memory. A weight or a step below 1 panics before the call, as the last section says.

A *valid dating* gives each item an Int that satisfies every range and gap. For every call of
`date_with_gaps`, with any step:
- An exact date is never altered.
- The estimates together are a valid dating.
- No valid dating puts an item outside its bounds, and each finite bound is reached by one.
- A side is reported as unbounded exactly when no clue limits it, and then the item can be moved any
  distance that way.
- If two ranges and the gaps between them conflict, the call fails with a `Conflict`, unless there's
  a `BadClue`.
- A conflict quotes the caller's own clues, and no dates can satisfy the two ranges and the gaps that
  it names.
- Of several conflicts, the one whose later item comes first is named. Its other item is the one that
  it misses by the most, and on a tie the nearest.
- An `OutOfRange` names two items whose dates really can't both fit, and is chosen in the same way.
- A `BadClue` names the first clue that makes no sense, and what's wrong with it.
- Clues that have a valid dating are never refused, unless a gap's least is negative.
- Where two or more items have closed ranges, adding, changing or removing one-sided clues changes no
  enclosed item's estimate before it's rounded, so long as the call succeeds and no enclosed item's
  bound moves.
- There too, adding or tightening one-sided clues changes no rounded estimate, so long as it changes
  none before they're rounded, and the rounded ones already keep to the new clues.

Compared with the same call without a step:
- The bounds, or the failure, are the same.
- An estimate that's already a multiple doesn't move.
- Every estimate is rounded to its nearest multiple, whenever those multiples are a valid dating.
- An estimate is only left off its nearest multiple if moving it there, while the others stay put,
  would break a range or a gap, or go beyond what an Int can hold.
- No estimate moves by more than half a step.

`date` answers and refuses exactly as `date_with_gaps` does with that gap between each pair, and
each way to write a `Range` allows the dates that its name says.

For every call of `judge_with_gaps`, with any step:
- The verdicts are exactly as "Which dates are doubted" defines them, given what each range costs to
  set aside. That a trust of `:level(n)` costs n is only tested.
- A certain or unknown range is never set aside, and nothing is set aside from clues that have a valid
  dating.
- The bounds and estimates, or the `OutOfRange`, are those that `date_with_gaps` gives for the kept
  ranges and that step. A kept exact date is never altered.
- Each range that's set aside has a conflict that's true of the caller's own clues. It's with the
  nearest kept range that it conflicts with, or else the nearest disputed one. A kept range has none.
- A `BadClue` comes first, as in `date_with_gaps`, and then a `BadTrust`, which names the first fault.
  Otherwise the call fails with a `Conflict` exactly when two certain ranges conflict, and names the
  first among the certain ranges alone, by the same rule as `date_with_gaps`.
- The step changes no bound, verdict, conflict or failure.

`judge` answers and refuses exactly as `judge_with_gaps` does with that gap between each pair.

**That the estimates are spaced by their weights is only partly proved.** The proof covers the routine
that spaces one stretch of items between two fixed dates. It shares out the time by weight, as nearly
as the gaps' limits allow, and the pace only changes where a bound holds an item back. Each date is
then rounded to the nearest whole one, or the earlier on a tie. That a call gives this routine the
right stretches, and returns the dates that it finds, is only tested.

Your own claims can rely on the calls' claims, including that they never panic and always end.
But Stet refuses a call from a file that says `must not panic`, so write `claim never panics` on your
function instead. `stet add` mentions four loops that may not terminate, which are proved to end.
slow/importer.sh tries such a program, and has to be run by hand.

## What's only tested
- Where in its bounds each estimate falls: the stretches that are spaced, the margins, the items that
  count as enclosed, the pace outside them, and where a list with one date or none is put. The estimates
  are compared with a slow model of all that, on lists of up to 7 items with small numbers.
- Which item is rounded first, and so which of two neighbors gets its multiple if only one can. The
  same model covers that.
- That a loose limit on the first or last item doesn't move the items outside the closed ranges
  either. Drawn lists of 7 items are dated with and without one.
- That spacing at a shared pace gives the least sum of size² / weight.
- That answers and failures read back from JSON, on drawn values.
- The defaults of a `Gap`, the default step of `date` and `judge`, and the wording of failures.
- That a long list is dated or judged in good time. Scripts date and judge a million items, and judge
  2,000 ranges that conflict. Another times boxes of 100,000 items, of which few are weighed, against
  the same boxes with no conflict. The times above and memory were measured by hand.

## What's checked at run time
A weight below 1 panics in the caller's own code, where the `Gap` is built, and so does a step below
1, where it's passed. Test one that comes from outside with `Weight.of` or `Step.of`.
