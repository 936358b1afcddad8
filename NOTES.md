# Notes

## Open questions about the spec
None.

## Rules that must always hold
1. For a given seed, I get the count of extreme trials that a plain, one-at-a-time version gets, on
   any processor and any number of cores.
2. A relabeling never changes the size of either group, in clusters or in values.
3. A relabeling never splits a cluster, and only swaps a pair's two sides with each other.
4. If the budget runs out before the verdict settles, I'm told "undecided". The budget is never
   overspent.
5. A relabeling that ties with what I measured counts as extreme, so ties can't fake a difference.
6. None of my values is dropped, misread or rounded without my being told, whatever the file's size.
7. I'm never told "within chance" when there are too few ways to relabel for p to be below alpha.
8. If the groups have different counts of values, or different numbers of clusters of any size,
   "different" and "within chance" never contradict the interval for the difference.
9. Every percentile, whether measured, relabeled or reweighted, is the smallest of that group's
   values with at least P% of them at or below it.
10. Rules 1 to 7 hold with `--percentile` too, but for rule 7 if a cluster has several values that
    aren't averaged. That goes by the least p for means.
11. With `--percentile`, I'm never told "different" or "within chance" against the interval for the
    difference, whatever the groups' sizes, or from too few values.
12. With `--drop-above N`, no value above N is part of any estimate, interval or relabeling.
13. If no value is above N, the report is exactly what it is without `--drop-above`.
14. With `--pairs --drop-above` and no `--average`, a file and a copy in which some values timed out
    never show a difference other than 0.
15. With ids, a line with both a semicolon and a comma is refused unless it's a comment, anywhere in
    a file of any size. So, with or without ids, is a comment that has more than white space after a
    carriage return.

## Other rules
- Values are exact while their magnitudes add up to at most 10^18 units of the last decimal place
  that any of them uses. Otherwise all are rounded, half to even, to the finest place where they do,
  and the report says so. So it does when `--average` has to round a mean.
- Rounding is too coarse if the difference, and both ends of its interval if it has one, are under
  1,000 units of the place rounded to, even if they're all 0 and the files are alike. The report
  then has a note, and says "none" in place of "within chance".
- Once values are rounded, a relabeling counts as extreme if its means, or percentiles, are at most
  four units of the last place closer than the measured ones. So the count can be above that of
  exact fractions, but not below.
- A value is a decimal number in the range of a 64-bit float. `nan`, `inf`, units and a header line
  are refused. Ids are compared byte for byte, and hold no space, tab or comma.
- White space is spaces, tabs, form feeds and carriage returns. A comment starts at its `#`, so a
  carriage return before that is allowed.
- A mean is over values, so a larger cluster weighs more, unless `--average` is given. Then every
  cluster's size is one, for rule 8 too.
- The order of the lines is part of the input: another order gives other trials for the same seed.
- The verdict is looked at after 2,000 relabelings, after each doubling, and when the budget ends.
  The printed p is (extreme + 1) / (trials + 1).
- There are 500 / alpha reweightings, but no more than the budget or a million. One that keeps
  nothing of a group is counted, but left out of the intervals.
- There are no intervals if a group has one value, pair or cluster, or if fewer than five trials
  would fall beyond each end. The ratio has none if the mean or percentile before reaches 0 in more
  trials than would fall beyond one end. Too few values for a percentile comes before those reasons.
- The report has a note if there are too few relabelings for p to be below alpha, if some clusters
  had none to trade with, or if a group is too small for the intervals' level (under six, at 95%).
  If it has intervals, it also notes when all of a group's values are equal after any rounding (with
  ids, all of its ids' means), or with `--percentile`, when either group's interval has no width.
  Only the note on disagreement comes after that one.
- `--percentile` takes digits on both sides of any point, so `.5` and `50.` are refused. It takes
  needless zeros, as in `050` or `99.900`, but not a fourth decimal place, even if that's 0.
- A percentile needs 500 / min(P, 100 - P) values, or averages, in each group, however few pairs or
  clusters they're in. With fewer, "undecided" is still "undecided", and has the note too.
- With `--drop-above`, the report is the one for the files without the lines that were left out, so
  an id's place in the order is that of its first line that remains. Mistakes are looked for in the
  whole files first, and are given ahead of a group that's left with nothing.
- Without `--pairs`, the two groups together hold fewer than 2^32 values, or clusters of one size.
