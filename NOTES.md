# Notes
README.md defines the terms that are used here.

## Rules that must always hold
They hold with any step. When judging, rules 1 to 6 are about the ranges that are kept.

1. An exact date is never altered, and the estimates, taken together, are a valid dating.
2. No valid dating puts an item outside its bounds, and each finite bound is reached by one. An item
   is reported as unbounded on a side exactly when no clue limits it there.
3. Dating reports clues that conflict as a conflict, which names two items and the gaps between them
   that really can't all be right. Clues that can all be right are never refused.
4. Before a step rounds them, estimates are spaced in proportion to the weights, as nearly as the
   clues allow. The margins and the pace decide where the outermost items go.
5. Where two items have closed ranges, giving an undated first item a "not before", or an undated
   last item a "not after", changes no estimate, so long as the estimates already keep to it, both
   before and after a step rounds them, and it moves no enclosed item's bound.
6. A step rounds each estimate to its nearest multiple, whenever those multiples are a valid dating.
   An estimate that can't have that multiple doesn't go to a further one. None moves by more than half
   a step, and one that's already a multiple never moves.
7. A step changes no bound, verdict, conflict or failure.
8. A range is kept if it's in no cheapest way out, rejected if it's in every one, and otherwise
   disputed. So a certain range is never set aside, and nothing is set aside from clues that can all
   be right.
9. Judging gives the bounds and estimates that dating gives when the rejected and disputed ranges are
   made unknown.
10. No clues or trusts stop the caller's program. A call returns or fails, and every conflict or
    failure that it reports is true of the caller's own clues.

## Other rules
### Clues and trusts
- A gap whose least is negative is refused even if the clues could all be met, since it says that the
  items may be out of order. But a shared gap is ignored if there are fewer than two items, even if it
  makes no sense.
- Of several bad clues, a wrong number of gaps comes first, then the ranges in order, and then the
  gaps. A gap that's both negative and backward is called negative.
- A wrong number of trusts comes before a trust below 1. An empty list of trusts is a wrong number,
  unless there are no items.
- A way out's cost is exact, even if it's far more than an Int holds.

### Placing
- Whether a range is closed goes by the item's own range, and not by its bounds.
- Between two exact dates, the sum of size² / weight over the gaps is as small as it can be, before
  the dates are made whole. So a partial clue between two others moves an estimate only as far as it
  has to, and a lone "1851" may be estimated at 1 January.
- Each margin counts as one more gap, with the weight of the gap beside it. It starts at the item's
  bound, which other clues may have moved inside its own range.
- The average pace is the time between the first and last enclosed items' estimates, over the weights
  between them. A gap of known size counts toward it. With 0, 1000, 1010, unknown, and a first gap of
  exactly 1000, the last is 1515.
- Outside the enclosed items, the outermost item is placed first, by adding up the gaps and rounding
  once. If an item on the way would be rounded to a date outside its bounds, the count starts again
  from that bound. The items on the way are then spaced between the two whole dates, as if both were
  exact.
- With fewer than two closed ranges, the enclosed items run from the first that has an earliest date
  to the last that has a latest.
- If that encloses fewer than two items, the rest are counted from the first with an earliest date, or
  else the last with a latest. It's placed in the middle of its bounds, or at its only bound. The rest
  reach as far as they would with each gap in the middle of its limits, however large its most, or at
  its least if it has none. Weights only share out that length, so two gaps of at least 1, with
  weights of 1 and 10, are both 1.
- A date halfway between two whole ones goes to the earlier, before and beyond the enclosed items too.
  So exactly 1850, unknown, exactly 1855, unknown gives 1852 and 1857.

### Rounding to a step
- An estimate that's already a multiple counts as an exact date while the others are rounded. So a
  one-sided clue can change an enclosed item's estimate, by moving an outer one onto a multiple or off
  one.
- Where two other estimates can't both be rounded, the one that's rounded first gets its multiple.
  Rounding starts at the first enclosed item, or the one that the rest are counted from, and works
  outward.
