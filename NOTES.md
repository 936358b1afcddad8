# Notes

## Open questions about the spec
None.

## Rules that must always hold
These are for means and percentiles alike. The limits in README.md give their known exceptions.

1. For a given seed, I get the count of extreme trials that a plain, one-at-a-time version gets, on
   any processor and any number of cores.
2. A relabeling never changes the size of either group, in clusters or in values. It never splits a
   cluster, and only swaps a pair's two sides with each other.
3. If the budget runs out before the verdict settles, I'm told "undecided". The budget is never
   overspent.
4. A relabeling that ties with what I measured counts as extreme, even if rounding hides the tie, so
   ties can't fake a difference.
5. None of my values is dropped, misread or rounded without my being told, anywhere in a file of any
   size. So a comment that has more than white space after a carriage return is refused, and with
   ids, so is any line but a comment that has both a semicolon and a comma.
6. I'm never told "within chance" when there are too few ways to relabel for p to be below alpha.
   For a percentile of clusters with several values that aren't averaged, that goes by the least p
   for means.
7. "Different" and "within chance" never contradict the interval for the difference, unless I'm
   comparing the means of groups that have the same number of clusters of each size.
8. Every percentile, whether measured, relabeled or reweighted, is the smallest of that group's
   values with at least P% of them at or below it. I'm never told "different" or "within chance"
   from too few values for it.
9. With `--drop-above N`, no value above N is part of any estimate, interval or relabeling. If
   there's no such value, the option has no effect on the report.
10. With `--pairs --drop-above` and no `--average`, a file and a copy in which some values timed out
    never show a difference other than 0.

## Other rules
- A value is a decimal number in the range of a 64-bit float. `nan`, `inf`, units and a header line
  are refused. Ids are compared byte for byte, and hold no space, tab or comma.
- White space is spaces, tabs, form feeds and carriage returns. A comment starts at its `#`, so a
  carriage return before that is allowed.
- Rounding is half to even, and to the finest place at which the values fit. The note on rounding is
  also given when `--average` has to round a mean.
- Rounding that's too coarse gets a note of its own, whatever the verdict.
- A mean is over values, so a larger cluster weighs more, unless `--average` is given.
- The order of the lines is part of the input: another order gives other trials for the same seed.
  With `--drop-above`, an id's place in that order is that of its first line that remains.
- The verdict is looked at after 2,000 relabelings, after each doubling, and when the budget ends.
  The printed p is (extreme + 1) / (trials + 1).
- There are 500 / alpha reweightings, but no more than the budget or a million. One that keeps
  nothing of a group is counted, but left out of the intervals.
- There are no intervals if a group has one value, pair or cluster, or if fewer than five trials
  would fall beyond each end. The ratio has none if the mean or percentile before reaches 0 in more
  trials than would fall beyond one end. Too few values for a percentile comes before those reasons.
- The report has a note if there are too few relabelings for p to be below alpha, or if some
  clusters had none to trade with. If it has intervals, it notes a group that's too small for their
  level (under six, at 95%).
- The note on no spread needs intervals too. It goes by a group's values after any rounding, or with
  ids, by its ids' means. Only the note on disagreement comes after it, or after the note on no
  width that a percentile gets in its place.
- `--percentile` takes digits on both sides of any point, so `.5` and `50.` are refused. It takes
  needless zeros, as in `050` or `99.900`, but not a fourth decimal place, even if that's 0.
- The values that a percentile needs are counted however few pairs or clusters they're in. With
  fewer, "undecided" has the note too.
- With `--drop-above`, a mistake in the data is given ahead of a group that's left with nothing.
