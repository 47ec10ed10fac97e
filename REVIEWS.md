# Reviews

## 2027-01-09, at a83273e
**No bug found.**

### What was tried
All of it went through a separate program that imports the package.
- 60,000 lists of up to 40 items, built around known dates, against a new model of README.md and
  NOTES.md in exact fractions. Dates, weights and steps went up to the ends of Int. Every estimate agreed.
- 15,000 lists of up to 9 items with wrong dates and mixed trusts, against a search of every way out.
  Every verdict and estimate agreed.
- 16,688 pairs of calls with and without a loose outer limit (rule 9). No estimate moved.
- README.md's examples, the demo, empty lists, a step or weight of 0, and the failures' wording.
- A million items, with ties, with overlapping ranges, and with and without a step: 1 to 3 s, or up
  to 11 s with weights near the largest Int. Judging took up to 1.6 times as long as README.md's
  table says, and 34 s for 100 wrong dates in a million if the gaps have a most.

### For the owner to decide
README.md or NOTES.md allows each of these, but they could hurt a user. A number alone is an exact date.
1. **Two highly trusted dates that conflict can make `judge` take minutes.** Take 100,000 exact dates,
   10 apart, and swap the middle two. With every trust 1, it takes 0.3 s. With a trust of 1,000 on just
   those two it takes 18 s, and with 1,000,000 it takes 349 s. README.md says that it's quicker if
   "the trusts are alike", but its table doesn't say that it assumes so. Is that slow case acceptable?
2. **A step can move an estimate off a multiple.** Two items between 1842 and 1854, at least 4 apart,
   are 1846 and 1850. With a step of 10 they're 1850 and 1854, so the second was only round without it.
3. **With a step, some estimates still look like known years, and nothing marks them.** Three items
   between 1850 and 1859, with a step of 10, are 1850, 1850 and 1857. With gaps of at least 1, 1840, six
   unknowns, 1861 gives 1843, 1850, 1851, 1852, 1855 and 1860. This is NOTES.md's first open question.
4. **With a step, a limit that the estimates already keep to can move one.** Three unknowns, 1870, 1878,
   with a step of 10, start 1850, 1850, 1860. Add "not before 1850" to the first, and the second becomes
   1860. An earlier ticket's "must hold" ruled that out. This is NOTES.md's second open question.
5. **Disputed items can be put far from both of their dates.** Judging 1850, 1851, 1900, 1899 puts the
   last two at 1852 and 1853, though either cheapest way out keeps a date near 1900. Judging 1856, 1853
   puts both at 0. The ticket on judging asked for this.
6. **With one exact date, a loose limit throws the estimates far off.** Not before 0, 1850, unknown, not
   after 2027 gives 925, 1850, 1909 and 1968. So README.md's advice on lifetimes needs two closed ranges.
   And 1850, unknown, with a gap of at most 1,000, gives 2350.

### What's called proved
In a scratch copy, every trust was capped at 1,000 and `date`'s default step was made 10. All 244 claims
were still proved, and tests failed for both. Also, no claim says that a call's estimates are the ones
that were proved to be well spaced. README.md is corrected for these in the next commit.
