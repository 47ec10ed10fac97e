# Notes

## Open questions
None.

## Rules that must always hold
A *valid dating* gives each item an Int that satisfies every range and gap. A range is *closed* if
it has both an earliest and a latest date, as an exact date does. That goes by the item's own range,
and not by its bounds.

Rules 1 to 9 are about `date` and `date_with_gaps`, which never set anything aside. Rules 10 to 12
are about `judge` and `judge_with_gaps`, and rules 13 to 15 are about all four. They hold with any
step.

1. An exact date is never altered.
2. The estimates, taken together, are a valid dating.
3. No valid dating puts an item outside its bounds.
4. Each finite bound is reached by some valid dating.
5. An item is reported as unbounded on a side exactly when no clue limits it there.
6. Clues that conflict are reported as a conflict, which names two items and the gaps between them
   that really can't all be right. Clues that can all be right are never refused.
7. Before a step rounds them, estimates are spaced in proportion to the weights, as nearly as the
   clues allow. Where the outermost items go is decided by the margins and the pace, and not by this
   rule.
8. No clues stop the caller's program. A call returns, or fails with something that's true of them.
9. Where two items have closed ranges, giving an undated first item a "not before", or an undated
   last item a "not after", changes no estimate, so long as the estimates already keep to it, both
   before and after a step rounds them, and it moves no enclosed item's bound.
10. A *way out* is a set of ranges, none of them certain, without which no conflict is left, and it
    costs the sum of their trusts. A range is kept if it's in no cheapest way out, rejected if it's
    in every one, and otherwise disputed. So a certain range is never set aside, and nothing is set
    aside from clues that can all be right.
11. The bounds and estimates are those that `date_with_gaps` gives when the rejected and disputed
    ranges are made unknown. So rules 1 to 9 hold for the kept ranges.
12. Every conflict that's reported is true of the caller's own clues, and no clues or trusts stop the
    caller's program.
13. Each estimate is the one that's given without a step, rounded to the nearest multiple of the step,
    whenever those multiples are a valid dating. Otherwise the clues come first, as rules 1 and 2 say.
    An estimate that can't have its nearest multiple doesn't go to a further one, and none moves by
    more than half a step.
14. A step changes no bound, verdict, conflict or failure.
15. A step never moves an estimate that's already a multiple of it. So a step of 1, which is the
    default, changes nothing.

## Other rules
- A date is a whole number in the caller's unit. Fractions need a finer unit.
- A weight belongs to a gap, and is that gap's likely size compared with the others.
- A gap whose least size is negative is refused, even if the clues could all be met, since it says
  that the items may be out of order.
- `date` ignores its gap if there are fewer than two items, even if that gap makes no sense.
- Of several bad clues, the first is named: a wrong number of gaps, then the ranges in order, and then
  the gaps. A gap that's both negative and backward is called negative. Any bad clue hides a conflict.
- Of several conflicts, the one whose later item comes first is named. Its other item is the one
  that it misses by the most, and on a tie the nearest.
- If two or more items have closed ranges, the *enclosed* items run from the first of those to the
  last. A "not before" or "not after" outside them is only a limit, and gets no margin. It still
  tightens bounds, and holds back the items that would pass it, so an estimate may sit right on it.
- With fewer than two closed ranges, the enclosed items run from the first that has an earliest date
  to the last that has a latest.
- The margin at each end of the enclosed items counts as one more gap, with the weight of the gap
  beside it. It starts at the item's bound, which other clues may have moved inside its own range.
- A partial clue between two others moves an estimate only as far as it has to, so a lone "1851" may
  be estimated at 1 January.
- The average pace is the time between the first and last enclosed items' estimates, over the weights
  between them.
- A gap of known size counts toward the pace. With 0, 1000, 1010, unknown, and a first gap of exactly
  1000, the last is 1515. A caller who knows that the gap is unusual can give it a weight.
- If fewer than two items are enclosed, the rest are counted from the first with an earliest date, or
  else the last with a latest. It's placed in the middle of its bounds, or at its only bound.
- With one date or none, weights don't lengthen the list. They only share out the length that the
  gaps' limits give it, so two gaps of at least 1, with weights of 1 and 10, are both 1.
- A tie goes to the earlier date everywhere. That holds before and beyond the enclosed items too, so
  exactly 1850, unknown, exactly 1855, unknown gives 1852 and 1857.
- Outside the enclosed items, the outermost item is placed first, by adding up the gaps and rounding
  once. If an item on the way would be rounded to a date outside its bounds, the count starts again
  from that bound. The items on the way are then spaced between the two whole dates, as if both were
  exact.
- A trust is an Int, like a date, and may be the largest one. A way out's cost may be far beyond that.
- A trust below 1 is a failure, and not a panic. On an unknown range it's ignored, like any trust.
- `judge` looks for a bad clue first, then a wrong number of trusts, then the first trust below 1, and
  then a conflict between certain ranges. An empty list of trusts is a wrong number, unless there are
  no items.
- A range that's set aside is never blamed on a rejected one, however near that is.
- Where two estimates can't both be rounded, and neither starts round, the one that's rounded first
  gets its multiple. Rounding starts at the first enclosed item, or the one that the rest are counted
  from, and works outward. That goes by the caller's ranges, and not by which estimates start round.
- With a step, a one-sided clue can change an enclosed item's estimate, by moving an outer estimate
  onto a multiple or off one.
- A multiple that doesn't fit in an Int is ruled out like one that breaks a clue. It isn't a failure.
