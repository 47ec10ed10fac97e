# Notes

## Open questions
- **What is a value?** The spec doesn't say. It's an Int in a unit of the caller's choice, such as
  days or seconds, so that "satisfies every gap" is exact. Fractions need a finer unit.
- **Does a weight belong to an item or to a gap?** Here it belongs to a gap, and is that gap's
  likely size compared with the others.
- **Should a partial clue between two others pull an estimate toward its middle?** Here it doesn't. A
  range that agrees with even spacing changes nothing, and one that doesn't moves the estimate just
  far enough, so a lone "1851" may be estimated at 1 January.
- **Should a loose outermost clue move the estimates?** Here it does, however loose it is, and it
  changes the pace at the other end too. Unknown, 1850, 1851, unknown gives 1849 and 1852, but if the
  first is "not before 0" they're 925 and 2314. The other choice is to keep the pace of the dated
  items, and only use such a clue as a limit.
- **Should a gap of known size count toward the pace?** Here it does. With 0, 1000, 1010, unknown, and
  a first gap of exactly 1000, the last is 1515. Leaving that gap out would give 1020.
- **Should weights stretch a list that has one date or none?** Here they only share out the length
  that the gaps' limits give it. Two gaps of at least 1, with weights of 1 and 10, are both 1. The
  other choice is the slowest pace that keeps the proportions, which gives 1 and 10.
- **Which way should a tie go beyond the last clue?** The spec doesn't say. Here it goes to the earlier
  date, as everywhere else. The other choice is to round away from the clues.

## Rules that must always hold
A *valid dating* gives each item an Int that satisfies every range and gap.

1. An exact date is never altered.
2. The estimates, taken together, are a valid dating.
3. No valid dating puts an item outside its bounds.
4. Each finite bound is reached by some valid dating.
5. An item is reported as unbounded on a side exactly when no clue limits it there.
6. Clues that conflict are reported as a conflict, which names two items and the gaps between them
   that really can't all be right. Clues that can all be right are never refused.
7. Estimates are spaced in proportion to the weights, as nearly as the clues allow. Where the
   outermost items go is decided by the margins and the pace, and not by this rule.
8. No clues stop the caller's program. A call returns, or fails with something that's true of them.

## Other rules
- A gap whose least size is negative is refused, even if the clues could all be met, since it says
  that the items may be out of order.
- `date` ignores its gap if there are fewer than two items, even if that gap makes no sense.
- Of several bad clues, the first is named: a wrong number of gaps, then the ranges in order, and then
  the gaps. A gap that's both negative and backward is called negative. Any bad clue hides a conflict.
- Of several conflicts, the one whose later item comes first is named. Its other item is the one
  that it misses by the most, and on a tie the nearest.
- The margin inside an outermost range counts as one more gap, with the weight of the gap beside it.
  It starts at the item's bound, which other clues may have moved inside its own range.
- Clues *enclose* the items from the first that has an earliest date to the last that has a latest.
  The average pace is the time between those two items' estimates, over the weights between them.
- If fewer than two items are enclosed, the rest are counted from the first with an earliest date, or
  else the last with a latest. It's placed in the middle of its bounds, or at its only bound.
- An estimate that's spaced halfway between two whole dates takes the earlier one. That holds before
  the first clue and beyond the last too, so exactly 1850, unknown, exactly 1855, unknown gives 1852
  and 1857.
- Beyond the clues, the outermost item is placed first, by adding up the gaps and rounding once. If
  an item on the way would be rounded to a date outside its bounds, the count starts again from that
  bound. The items on the way are then spaced between the two whole dates, as if both were exact.
