# resample

You have measurements from before and after a change, such as request timings, and want to know
whether the difference is real. This command compares their means, or their medians or another
percentile, and says how firm the difference is.

It runs thousands of random trials of two kinds. A *relabeling* deals the values out to the two
groups again, to see how often chance alone gives a difference as large as yours. A *reweighting*
keeps about half of the values, to see how far each estimate could move.

## A first run
Put each group in a file, with one value on each line. Run these from the top of the project:

    stet build -o tmp/resample
    printf '%s\n' 102.1 99.8 103.5 101.2 100.4 104.0 101.9 100.7 102.8 101.1 > tmp/before.txt
    printf '%s\n' 99.0 100.2 97.6 101.3 98.4 99.9 98.1 100.8 97.9 99.5 > tmp/after.txt
    tmp/resample tmp/before.txt tmp/after.txt

That prints:

    Before: 10 values
    After:  10 values

                    estimate  95% interval
    mean before        101.8  100.8 to 102.7
    mean after          99.3  98.3 to 100.2
    after - before     -2.48  -3.82 to -1.13
    after / before     0.976  0.963 to 0.989
    The intervals come from 10,000 reweightings.

    Chance looked as extreme in 0 of 2,000 relabelings (p = 0.000500, seed 1).
    Verdict: different. The p-value has settled below 0.05.

The mean fell by about 2.48, and probably by between 1.13 and 3.82. No relabeling put the means
that far apart, so the verdict is "different". Read "Limits" below before you rely on a report.

## Input
Each file has one value per line. Blank lines, and lines that start with `#`, are skipped. Lines end
with LF or CR LF. A comment that has more text after a lone CR is refused, since that could be
values. Write fractions with a decimal point.

With `--pairs` or `--clusters`, a line has an id and then a value, as in `host3 12.5` or
`host3,12.5`. Two kinds of line are then refused, because they could be misread:

- An id can't start with `#`, so a line such as `#2 5.1` is refused. Rename the id, or put a space
  after the `#` to make it a comment. `# 2 5.1`, `# 5.1` and `#id,value` are comments.
- A line that has both a semicolon and a comma, such as a spreadsheet's `h3;109,4`, is refused
  unless it's a comment. So an id with a semicolon needs a space after it, as in `web;1 12.5`.

## Options

| Option | Meaning |
|-|-|
| `--pairs` | Each id was measured both before and after, the same number of times. A relabeling swaps an id's two sides, or leaves them. |
| `--clusters` | Values with the same id aren't independent, like timings from one process, so they move together. An id is in one file only. |
| `--average` | With either of those, count each id's values in a file as one value, their mean. |
| `--percentile P` | Compare the groups' P-th percentiles in place of their means. P is in plain digits, like `50` or `99.9`, above 0 and below 100, with at most three decimal places. |
| `--drop-above N` | Leave out every value above N, such as a timeout. N has any form that a value in a file may. |
| `--alpha N` | The p-value below which the groups are called different (0.05). Intervals are at the level 1 - N. |
| `--budget N` | The most relabelings to run, and the most reweightings (100,000). |
| `--seed N` | The same files, options and seed give the same report (1). |

The exit code is 0 for any report, whatever its verdict, 1 for a mistake in the data or a group that
`--drop-above` leaves with nothing, 2 for a wrong option or a file that can't be read, and 3 if the
report couldn't be written.

## Reading the report
The table gives each estimate and its interval. The intervals are percentiles of the
double-or-nothing bootstrap, which gives each value, pair or cluster a weight of 0 or 2.

A relabeling is extreme if its means are at least as far apart as yours, in either direction. The
p-value is the share that are. Trials double until the verdict is one of these:

- **Different** means that p has settled below alpha.
- **Within chance** means that p has settled above alpha.
- **Undecided** means that the budget ran out first. A larger one helps, unless p is alpha itself.
- **None** means that p has settled, but the verdict could mislead.

With "none", the report gives the first of these reasons that applies:

1. **There are too few values for this percentile.** This replaces either verdict. See
   "Percentiles".
2. **There are too few ways to relabel.** This replaces "within chance" if no values could have put
   p below alpha, as with three against three, or clusters whose sizes don't match. Measure more, or
   for such clusters, use `--average`.
3. **Rounding left too few digits.** This replaces "within chance" if the values had to be rounded
   so coarsely that p may be far too high: the difference and its interval are under 1,000 units of
   the place rounded to, or are all 0. That happens to values with ten or more leading digits in
   common, like timestamps. Subtract an offset from all of them, or with `--pairs`, each pair's
   first value from both sides.
4. **The p-value and the interval disagree.** "Different" is withheld if the ends of the interval
   for after - before have opposite signs, and "within chance" if they have the same sign. Go by the
   interval. An end of exactly 0, or no interval, withholds nothing. Nor is a verdict on means
   withheld in this way if the groups have the same number of clusters of each size. A lone value,
   or an average, is a cluster of one, and pairs always match.

## Percentiles
A few spikes can hide a shift from the means. Each of these files has one, and their means are
"within chance":

    printf '%s\n' 102.1 99.8 103.5 101.2 100.4 104.0 101.9 100.7 102.8 101.1 640.2 100.9 > tmp/before.txt
    printf '%s\n' 106.9 105.2 107.6 104.8 106.3 108.4 105.9 107.1 415.0 106.5 105.5 107.9 > tmp/after.txt
    tmp/resample tmp/before.txt tmp/after.txt --percentile 50

Their medians aren't:

    Before: 12 values
    After:  12 values

                    estimate  95% interval
    p50 before         101.2  100.7 to 102.8
    p50 after          106.5  105.5 to 107.6
    after - before      5.30  3.10 to 6.70
    after / before     1.052  1.030 to 1.066
    The intervals come from 10,000 reweightings.

    Chance looked as extreme in 4 of 2,000 relabelings (p = 0.00250, seed 1).
    Verdict: different. The p-value has settled below 0.05.

- The percentile of n values is the k-th smallest, where k is n × P / 100, worked out exactly and
  rounded up. Nothing is interpolated, so the median of 12 values is the sixth.
- A relabeling is extreme if its groups' percentiles are at least as far apart as yours, in either
  direction. A reweighting takes the percentile of the values that it kept. A seed doesn't give the
  trials that it gives for means.
- With `--pairs` or `--clusters`, the percentile is over all of a group's values, and trials move,
  keep and drop whole pairs and clusters. With `--average`, it's over the ids' means.
- Each group needs at least 500 / min(P, 100 - P) values, or averages, rounded up: 10 for the
  median, 500 for p99 and 5,000 for p99.9. With fewer, you get the estimates, the count and a note,
  but no intervals, and "none" in place of "different" or "within chance".
- If the interval for either group's percentile has no width, a note says so, in place of the one on
  no spread. All else is as for means, including rounding.

## Leaving out timeouts
A request that times out may be logged as 30000, or as a huge marker, and a few of those can hide a
real shift. `--drop-above N` leaves out every value above N, and works with all the other options:

    printf '%s\n' 102.1 30000 99.8 103.5 101.2 100.4 104.0 30000 101.9 100.7 102.8 101.1 > tmp/before.txt
    printf '%s\n' 106.9 105.2 107.6 104.8 106.3 108.4 105.9 107.1 106.5 105.5 > tmp/after.txt
    tmp/resample tmp/before.txt tmp/after.txt --drop-above 5000

The report is the one for the values that remain, with a note ahead of any others:

    Before: 10 values
    After:  10 values

                    estimate  95% interval
    mean before        101.8  100.8 to 102.7
    mean after         106.4  105.6 to 107.3
    after - before      4.67  3.40 to 5.92
    after / before     1.046  1.033 to 1.059
    The intervals come from 10,000 reweightings.

    Chance looked as extreme in 0 of 2,000 relabelings (p = 0.000500, seed 1).
    Verdict: different. The p-value has settled below 0.05.

    Note: Values above 5000 were left out: 2 before, 0 after.

- Each value is compared with N exactly as it's written, before any rounding or averaging. One that
  equals N stays. If none is above N, the report is the same as without the option.
- A mistake in the data is still refused, even on a line that would be left out. So is a group
  that's left with nothing.
- With `--pairs`, an id's first line in one file goes with its first in the other, its second with
  its second, and so on. When a value is above N, the one that it goes with is left out too, and the
  rest of the pair stays. With `--average`, each side keeps all of its values that aren't above N,
  unless the other has none. Either way, it's refused if no pair is left. A second note counts the
  values that went without being above N themselves:

      Note: So were others, to keep each pair's sides matched: 0 before, 2 after.

## Limits
### Input that can be misread
- With ids, a line whose id is just `#` is skipped as a comment, with no warning.
- Decimal commas aren't always caught. With ids, `h3:109,4` and `109,4` are each read as an id and
  the value 4.

### Verdicts
- "Within chance" doesn't show that the groups are alike. The interval says how large a difference
  could still be there.
- The trials are random, so up to 1 run in 1,000 settles on a verdict that endless trials wouldn't
  give.
- Relabeling supposes that the change did nothing at all, so it misleads about means when the groups
  differ in both size and spread. It can mislead about a percentile even in groups of equal size,
  such as when values repeat, spreads differ or pairs lie far apart. Go by the interval.
- **A report with no interval can mislead about a percentile,** since there's nothing to check the
  verdict against. Eleven 100s against eleven 200s are "within chance" with
  `--percentile 50 --budget 150`.
- A cluster only trades places with one of the same size, so that each group keeps its number of
  values. If few of your clusters share a size, use `--average`. Fewer than 2^32 values or clusters
  can trade places with each other.
- Without `--pairs`, many relabelings leave both percentiles where they were, so p may not get as
  low as it can for means. For the medians of ten against ten, it can't go below 0.00136. "Too few
  ways to relabel" goes by the least p that any values could give. But if a cluster has several
  values, and they aren't averaged, it goes by the figure for means, which may be too low. Then
  **"within chance" may be given though no values could have been "different".**

### Intervals
- Like a t interval, they run narrow for a small and skewed group. With ten log-normal values, a
  mean's 95% interval held the true mean 90% of the time.
- **With pairs or clusters, a group's interval for a tail percentile can be far too narrow, with no
  note.** For p99 of 10 hosts with 200 requests each, the 95% interval held the true value in about
  a third of studies. For 500 independent values, it did in about 89%, and in 87% of another set of
  such studies.
- A group whose values are all equal gets an interval with no width, and a note that rare values may
  have been missed.
- If a percentile's interval has no width, a change smaller than the step between its values may not
  show.
- Pairs that all have the same difference get an interval with no width for it, and no note.

### Rounding
- Values are exact while their magnitudes add up to at most 10^18 units of the last decimal place
  that any of them uses. Otherwise they're rounded until they do, and the report says so.
- Once values are rounded, a relabeling also counts as extreme if it misses by up to four units of
  the place rounded to. So the count can be above the one for the values as you wrote them.
- **A huge outlier can round the other values away.** Beside one that's some 10^16 times the
  difference, such as 2^64 - 1 among milliseconds, they're too coarse to show it. That may still
  give "within chance", with the note on rounding. The same goes for a percentile, though the
  outlier hardly moves it: beside 1e20, timings of 1 and of 12 both become 0. Leave such an outlier
  out with `--drop-above`, or for a percentile, replace it with a smaller value that's still the
  largest.
- Even harmless rounding withholds "within chance" from groups that are alike, such as two files of
  nothing but 0.30000000000000004.
- An estimate with no interval, or one with no width, is cut to six digits or a whole number, so
  1000000.1 shows as 1000000.

### Timeouts
- **`--drop-above` can hide timeouts becoming more common.** The estimates and the verdict are only
  about the values that remain. A change that makes more requests time out can look harmless, or
  even faster, if it was the slow ones that timed out. So compare the note's two counts, each as a
  share of its file.
- With `--clusters`, a cluster that loses values is smaller, so it may have fewer to trade with.
  `--average` avoids that.
- With `--pairs`, **`--average` doesn't match an id's runs by their order.** So if runs drift, as in
  a warm-up, timeouts can shift a side's mean.

## Speed
The trials run side by side in SIMD lanes, on every core. These figures are for request timings with
three decimals, on four cores with AVX-512.

| In each file | Time | Memory |
|-|-|-|
| 2 million values, 1% apart | 0.7 s | 18 MB |
| 2 million pairs, in different orders | 0.25 s | 54 MB |
| 20,000 clusters of 50 to 150 values | 0.03 s | 9 MB |
| 200,000 values, with p so near alpha that all 100,000 relabelings are run | 2.7 s | 8 MB |
| With `--percentile`: 2 million values, 1% apart | 2.7 s | 360 MB |
| With `--percentile`: 2 million pairs, in different orders | 2.1 s | 330 MB |
| With `--percentile`: 20,000 clusters of 100 values | 1.8 s | 260 MB |
| With `--percentile`: 1.3 million clusters of one or two values, shuffled | 4.5 s | 480 MB |
| With `--drop-above`: 2 million values, of which 2% time out | 1.0 s | 220 MB |
| With `--drop-above`: 2 million pairs of 17-digit values, with 36-byte ids in different orders | 5.3 s | 760 MB |
| With `--drop-above` and `--percentile`: 1.3 million clusters of 17-digit values, shuffled | 5.4 s | 530 MB |

With only AVX2, means take about two to five times as long, and percentiles up to twice as long. A
pipe, an id of over 128 bytes, a line of over 1 KB or values that have to be rounded can make the
program read both files a line at a time, on one core. So does `--drop-above`, and so does
`--percentile` without `--average`, if an id has several values in a file. That gives the same
report, but takes longer and several times the memory.

## What's proved
The proofs compare the program with plain versions that take one value at a time and have exact
sums: src/model.stet for means, and src/model_ranks.stet for percentiles. They hold for every input,
in runs that finish, and don't rule out a panic. They start from the values once those are read, and
stop short of the printed report, so each also depends on jobs in the next section.

- **The count of extreme trials is the plain version's,** for any seed, however the work is shared
  among lanes and cores. That holds for means and percentiles, and for values, pairs and clusters. A
  tie counts as extreme. If values were rounded, so does a miss by up to four units of the place
  rounded to.
- **A relabeling keeps each group's number of clusters and of values.** No cluster is split, and
  each group gets one whole side of every pair.
- **A reweighting keeps all of a cluster or none,** by the plain version's coins. For means, its
  sums of the values that it's given are exact.
- **Every measured, relabeled and reweighted percentile is the right one.** It's the smallest of
  that group's values, after any rounding, with at least P% of them at or below it.
- **Relabeling stops at the first look where the verdict has settled,** and never goes over the
  budget. The verdict is "undecided" exactly when the whole budget didn't settle it. Any other
  verdict is on the same side of alpha as the share of extreme trials.
- **"Undecided" is never withheld, and the other two verdicts are withheld by these rules.**
  - With too few values for a percentile, neither is given, and that's the reason you're told.
  - "Within chance" isn't given unless the least p that was worked out is below alpha.
  - With a percentile, unequal counts of values, or unequal numbers of clusters of any size, neither
    contradicts the interval for the difference, if there is one.
  - None of those three reasons is given unless it's true, and rounding is only the reason if values
    were rounded.
- **A group is found to have no spread** exactly when all its values, or its ids' means, are equal
  after any rounding.
- **The step for `--drop-above` keeps no value that was found to be above N,** and if there's none,
  it changes nothing. It counts the values above N, and any others that it leaves out. Without
  `--pairs`, it keeps all the others, in order.
- **Pairs stay matched after that,** given which pair each line is in. A pair's n-th lines in the
  two files are both left out if either is above N, and otherwise both stay. With `--average`, a
  value that isn't above N goes only if none is counted as remaining on its pair's other side.
- **No trial's sum can overflow,** since values are turned into whole numbers of one unit that are
  small enough. Each step that converts or averages them loses none, and changes none without
  marking the result as rounded. Storing them changes none, and adding them up by id keeps their
  total.

## What's only tested
- **Reading your input** is only tested: the options, each line's number, and which group, cluster
  or pair it's in. Reading files on all cores is compared with reading them a line at a time, on
  generated files and damaged ones.
- **Making the report** is only tested: working out the means and all the intervals, choosing the
  notes, and printing it all. The intervals match a plain version's, and on normal data they hold
  the true value about 95% of the time. So do a median's, on log-normal data.
- **For rounding,** tests check that every value goes through the proved steps, and that it's only
  rounded when that's needed, and to the nearest unit. They also check that the four units catch
  every tie among the values as you wrote them.
- **For the trials,** tests check that each way to choose the after group is equally likely. They
  check that reweighting is given the right values to add up, that a pair's two sides share one
  coin, and that the reweightings stay within the budget.
- **For the risk of 1 in 1,000,** the stopping test is compared with binomial chances that are
  worked out another way. For six values of alpha, its risk over the default budget is under that.
- **For withholding a verdict,** tests check the least p. They check that coarse rounding does
  withhold "within chance", and that it comes ahead of a disagreement.
- **For `--drop-above`,** comparing a value with N is tested against exact arithmetic. Tests check
  that each value stays with its id, that just the right input is refused, and that what's left is
  what's analyzed. They check that matching is given the right pairs and counts, and that without
  `--average`, a file of pairs and a copy with timeouts differ by exactly 0.
- **That the compiled vector code does what its source says** is tested by test/plain_counts.py. It
  runs three builds: one with this machine's widest vectors, one without AVX-512 and one with no
  vectors. Their reports have to be the same, on one core and on several, and their counts have to
  be those of a plain version in Python, for means and for percentiles. On large files, it checks
  the exact sum of one trial of means. Nothing is run on another kind of processor, such as ARM.
  src/plain.tests has a third plain version, for the tests in src/.

A few rules are checked on every run: that every cluster has a value, that a pair's two sides have
the same size, that reading on all cores matches each pair once, that fewer than 2^32 values or
clusters trade places with each other, and that as many values are listed for a percentile as were
read. So are indexes, and arithmetic that isn't written to wrap.

To check all this yourself, run `stet prove --thorough` and then `stet test --thorough --scripts`.
