# Reviews

## 2027-01-09, at a83273e
**No bug found.**

### What was tried
All of it went through a separate program that imports the package.
- 60,000 lists of up to 40 items, built around known dates, against a new model of README.md and
  NOTES.md in exact fractions. Dates, weights and steps went up to the ends of Int. Every estimate agreed.
- 15,000 lists of up to 9 items with wrong dates and mixed trusts, against a search of every way out.
  Every verdict and estimate agreed.
- 16,688 pairs of calls with and without a loose outer limit (rule 9). No estimate moved.
- README.md's examples, the demo, empty lists, a step or weight of 0, and the failures' wording.
- A million items, with ties, with overlapping ranges, and with and without a step: 1 to 3 s, or up
  to 11 s with weights near the largest Int. Judging took up to 1.6 times as long as README.md's
  table says, and 34 s for 100 wrong dates in a million if the gaps have a most.

### For the owner to decide
README.md or NOTES.md allows each of these, but they could hurt a user. A number alone is an exact date.
1. **Two highly trusted dates that conflict can make `judge` take minutes.** Take 100,000 exact dates,
   10 apart, and swap the middle two. With every trust 1, it takes 0.3 s. With a trust of 1,000 on just
   those two it takes 18 s, and with 1,000,000 it takes 349 s. README.md says that it's quicker if
   "the trusts are alike", but its table doesn't say that it assumes so. Is that slow case acceptable?
2. **A step can move an estimate off a multiple.** Two items between 1842 and 1854, at least 4 apart,
   are 1846 and 1850. With a step of 10 they're 1850 and 1854, so the second was only round without it.
3. **With a step, some estimates still look like known years, and nothing marks them.** Three items
   between 1850 and 1859, with a step of 10, are 1850, 1850 and 1857. With gaps of at least 1, 1840, six
   unknowns, 1861 gives 1843, 1850, 1851, 1852, 1855 and 1860. This is NOTES.md's first open question.
4. **With a step, a limit that the estimates already keep to can move one.** Three unknowns, 1870, 1878,
   with a step of 10, start 1850, 1850, 1860. Add "not before 1850" to the first, and the second becomes
   1860. An earlier ticket's "must hold" ruled that out. This is NOTES.md's second open question.
5. **Disputed items can be put far from both of their dates.** Judging 1850, 1851, 1900, 1899 puts the
   last two at 1852 and 1853, though either cheapest way out keeps a date near 1900. Judging 1856, 1853
   puts both at 0. The ticket on judging asked for this.
6. **With one exact date, a loose limit throws the estimates far off.** Not before 0, 1850, unknown, not
   after 2027 gives 925, 1850, 1909 and 1968. So README.md's advice on lifetimes needs two closed ranges.
   And 1850, unknown, with a gap of at most 1,000, gives 2350.

### What's called proved
In a scratch copy, every trust was capped at 1,000 and `date`'s default step was made 10. All 244 claims
were still proved, and tests failed for both. Also, no claim says that a call's estimates are the ones
that were proved to be well spaced. README.md is corrected for these in the next commit.

## 2027-01-09, at 41a7138
**No bug found.** This review looked where the one above didn't.

### What was tried
- 12,000 lists of up to 3,000 items, dated again with the weights scaled, and with the estimates fed
  back as exact dates. Where it applies, they were also shifted, mirrored, put in a finer unit, cut in
  two at an exact date, and checked for the least sum of size² / weight. Everything agreed.
- 1,500 lists of up to 600 items with wrong dates, judged again when mirrored, with the trusts scaled,
  and with the kept ranges made certain, and then dated from the kept ranges. Everything agreed.
- The package's tests as JavaScript and as Wasm, and slow/importer.sh. They all pass.
- A released importer, with 64 tasks that judge at once, and a weight or step of 0 that comes from an
  argument, an edited `Gap` or JSON. Each 0 was refused.
- Callers from before steps that pass or store the dating calls as functions. They build unchanged.
- Time and memory on about 35 large lists. None took over 600 MB, and 2,000 ranges that conflict took
  about 1 s at most. Long runs of one kind varied by up to 1.8 times.

### For the owner to decide
README.md or NOTES.md allows each of these. The numbers go on from the list above.

7. **A large box with a tenth of its dates wrong takes minutes to judge, with every default.** Give item
   i the exact date i, and add 3,650 to each one whose i ends in 5. Judging 10,000 items takes 1 s, and
   100,000 take 151 s. With 200,000 it was stopped after 330 s. README.md's formula allows that, and the
   ticket only asked for 2,000 ranges. But a method for just exact dates, default gaps and equal trusts
   judged the 200,000 in 0.3 s, in Python. Do boxes this large matter?
8. **One wrong date that's marked certain does the same.** Of 100,000 exact dates from 0 up, misread
   50,000 as 60,000. Judging takes 0.2 s. If that date is certain, it takes 98 s and rejects 9,999 others.
9. **The table's "up to 50 s" for 20,000 ranges isn't a ceiling.** Take 100,000 items, with every gap 0,
   and date every fifth 0, 2, 4 and so on. That took 81 s, or 125 s if the last two dates have the
   largest trust.
10. **README.md's advice on lifetimes is less safe with `judge`.** A lifetime can be outvoted unless
    it's `:certain`, which the advice doesn't mention. In not before 1800, 1750, 1751, 1852, 1853, it's
    rejected, and the first item is put at 1716. And setting dates aside can leave one closed range, as
    in 6 above. Not before 1800, 1850, 1856, 1853, not after 1900 gives 1825, 1850, 1862, 1875 and 1887.
11. **The margins don't keep an estimate off the edge of its range.** Between 1800 and 1809 is 1804 when
    it's alone. Followed by between 1900 and 1909, the two are 1809 and 1900, even with a step of 10.
    That follows from NOTES.md, but README.md's "a margin is left inside those two" doesn't suggest it.

Also, an importer can put a `Dated` in JSON, but the compiler refuses a `Judged`, for its `Conflict`.
