# Notes

## Open questions about the spec
- **What is a group's size when clusters differ in size?** It could be its count of clusters or of
  values. The program keeps both, so a cluster only trades places with one of the same size.
- **What settles a verdict?** The spec gives no level and no risk. The verdict is whether the
  two-sided p-value is below `--alpha` (0.05). It's settled once the chance that endless trials would
  give the other verdict is at most 1 in 1,000.

## Rules that must always hold
1. For a given seed, I get the count of extreme trials that a plain, one-at-a-time version gets, on
   any processor and any number of cores.
2. A relabeling never changes the size of either group.
3. A relabeling never splits a cluster, and only swaps a pair's two sides with each other.
4. If the budget runs out before the verdict settles, I'm told "undecided". The budget is never
   overspent.
5. A relabeling that ties with what I measured counts as extreme, so ties can't fake a difference.
6. None of my values is dropped, misread or rounded without my being told.
