# resample

Compares measurements from before and after a change, and says how firm the difference is. It runs
thousands of random relabelings and reweightings, side by side in SIMD lanes, on every core. It
compares means, or with `--percentile`, medians and other percentiles.

    stet build -o tmp/resample
    printf '%s\n' 102.1 99.8 103.5 101.2 100.4 104.0 101.9 100.7 102.8 101.1 > tmp/before.txt
    printf '%s\n' 99.0 100.2 97.6 101.3 98.4 99.9 98.1 100.8 97.9 99.5 > tmp/after.txt
    tmp/resample tmp/before.txt tmp/after.txt

That prints:

    Before: 10 values
    After:  10 values

                    estimate  95% interval
    mean before        101.8  100.8 to 102.7
    mean after          99.3  98.3 to 100.2
    after - before     -2.48  -3.82 to -1.13
    after / before     0.976  0.963 to 0.989
    The intervals come from 10,000 reweightings.

    Chance looked as extreme in 0 of 2,000 relabelings (p = 0.000500, seed 1).
    Verdict: different. The p-value has settled below 0.05.

## Speed
These are for request timings with three decimals, on four cores with AVX-512.

| In each file | Time | Memory |
|-|-|-|
| 2 million values, 1% apart | 0.7 s | 18 MB |
| 2 million pairs, in different orders | 0.25 s | 54 MB |
| 20,000 clusters of 50 to 150 values | 0.03 s | 9 MB |
| 200,000 values, with p so near alpha that all 100,000 relabelings are run | 2.7 s | 8 MB |
| With `--percentile`: 2 million values, 1% apart | 2.7 s | 360 MB |
| With `--percentile`: 2 million pairs, in different orders | 2.1 s | 330 MB |
| With `--percentile`: 20,000 clusters of 100 values | 1.8 s | 260 MB |
| With `--percentile`: 1.3 million clusters of one or two values, shuffled | 4.5 s | 480 MB |
| With `--drop-above`: 2 million values, of which 2% time out | 1.0 s | 220 MB |
| With `--drop-above`: 2 million pairs of 17-digit values, with 36-byte ids in different orders | 5.3 s | 760 MB |
| With `--drop-above` and `--percentile`: 1.3 million clusters of 17-digit values, shuffled | 5.4 s | 530 MB |

With only AVX2, means take about two to five times as long, and percentiles up to twice as long. A
pipe, an id of over 128 bytes, a line of over 1 KB or values that have to be rounded can make the
program read both files a line at a time, on one core. So does `--drop-above`, and so does
`--percentile` without `--average`, if an id has several values in a file. That gives the same
report, but takes longer and several times the memory.

## Input and options
Each file has one value per line. Blank lines, and lines that start with `#`, are skipped. With
`--pairs` or `--clusters`, a line has an id and then a value, as in `host3 12.5` or `host3,12.5`.
Lines end with LF or CR LF. A comment that has more text after a lone CR is refused, since that
could be values.

An id can't start with `#`. Under those options, a line such as `#2 5.1`, which reads as an id and a
value, is refused: rename the id, or put a space after the `#` to make it a comment. `# 2 5.1`,
`# 5.1` and `#id,value` are comments. So a line whose id is just `#` is skipped, with no warning.

Write fractions with a decimal point. With ids, a line that has both a semicolon and a comma, such
as a spreadsheet's `h3;109,4`, is refused unless it's a comment. So an id with a semicolon needs a
space after it, as in `web;1 12.5`. Other decimal commas aren't always caught: with ids, `h3:109,4`
and `109,4` are each read as an id and the value 4.

| Option | Meaning |
|-|-|
| `--pairs` | Each id was measured both before and after, the same number of times. A relabeling swaps an id's two sides, or leaves them. |
| `--clusters` | Values with the same id aren't independent, like timings from one process, so they move together. An id is in one file only. |
| `--average` | With either of those, count each id's values in a file as one value, their mean. |
| `--percentile P` | Compare the groups' P-th percentiles in place of their means. P is in plain digits, like `50` or `99.9`, above 0 and below 100, with at most three decimal places. |
| `--drop-above N` | Leave out every value above N, such as a timeout. N has any form that a value in a file may. |
| `--alpha N` | The p-value below which the groups are called different (0.05). Intervals are at the level 1 - N. |
| `--budget N` | The most relabelings to run, and the most reweightings (100,000). |
| `--seed N` | The same files, options and seed give the same report (1). |

A cluster only trades places with one of the same size, so that each group keeps its number of
values. If few of your clusters share a size, use `--average`.

The exit code is 0 for any report, whatever its verdict, 1 for a mistake in the data or a group that
`--drop-above` leaves with nothing, 2 for a wrong option or a file that can't be read, and 3 if the
report couldn't be written.

## Reading the report
A relabeling is extreme if its means are at least as far apart as yours, in either direction. The
p-value is the share that are. Trials double until the verdict is one of these:

- **different:** p has settled below alpha.
- **within chance:** p has settled above alpha. That doesn't show that the groups are alike, and the
  interval says how large a difference could still be there.
- **undecided:** the budget ran out first. A larger one helps, unless p is alpha itself.
- **none:** p has settled, but the verdict could mislead. The line gives the first of these reasons
  that applies:
  - **Too few values for this percentile,** in place of either verdict. See "Percentiles".
  - **Too few ways to relabel,** in place of "within chance". No values could have put p below
    alpha, as with three against three, or clusters whose sizes don't match. Measure more, or for
    such clusters, use `--average`.
  - **Rounding,** in place of "within chance". The values had to be rounded so coarsely that p may
    be far too high: the difference and its interval are under 1,000 units of the place rounded to,
    or are all 0. That happens to values with ten or more leading digits in common, like timestamps.
    Subtract an offset from all of them, or with `--pairs`, each pair's first value from both sides.
  - **The p-value and the interval disagree,** in place of either verdict, unless the groups have
    the same number of clusters of each size. A lone value, or an average, is a cluster of one, and
    pairs always match. With `--percentile`, there's no such exception. "Different" is withheld if
    the ends of the interval for after - before have opposite signs, and "within chance" if they
    have the same sign. An end of exactly 0, or no interval, withholds nothing. Relabeling compares
    plain means and supposes that the change did nothing at all, so it misleads when groups differ
    in both size and spread. Go by the interval.

At most 1 run in 1,000 settles on a verdict that endless trials wouldn't give.

Beside an outlier some 10^16 times the difference, such as 2^64 - 1 among milliseconds, the other
values are rounded too coarsely to show it. That may still give "within chance", with the note on
rounding.

The intervals are percentiles of the double-or-nothing bootstrap, which gives each value, pair or
cluster a weight of 0 or 2. Like a t interval, they run narrow for a small and skewed group: with
ten log-normal values, a mean's 95% interval held the true mean 90% of the time. A group whose
values are all equal gets an interval with no width, and a note that rare values may have been
missed.

## Percentiles
A few spikes can hide a shift from the means. Each of these files has one, and their means are
"within chance":

    printf '%s\n' 102.1 99.8 103.5 101.2 100.4 104.0 101.9 100.7 102.8 101.1 640.2 100.9 > tmp/before.txt
    printf '%s\n' 106.9 105.2 107.6 104.8 106.3 108.4 105.9 107.1 415.0 106.5 105.5 107.9 > tmp/after.txt
    tmp/resample tmp/before.txt tmp/after.txt --percentile 50

Their medians aren't:

    Before: 12 values
    After:  12 values

                    estimate  95% interval
    p50 before         101.2  100.7 to 102.8
    p50 after          106.5  105.5 to 107.6
    after - before      5.30  3.10 to 6.70
    after / before     1.052  1.030 to 1.066
    The intervals come from 10,000 reweightings.

    Chance looked as extreme in 4 of 2,000 relabelings (p = 0.00250, seed 1).
    Verdict: different. The p-value has settled below 0.05.

- The percentile of n values is the k-th smallest, where k is n × P / 100, worked out exactly and
  rounded up. Nothing is interpolated, so the median of 12 values is the sixth.
- A relabeling is extreme if its groups' percentiles are at least as far apart as yours, in either
  direction. A reweighting takes the percentile of the values that it kept. A seed doesn't give the
  trials that it gives for means.
- With `--pairs` or `--clusters`, the percentile is over all of a group's values, and trials move,
  keep and drop whole pairs and clusters. With `--average`, it's over the ids' means.
- Each group needs at least 500 / min(P, 100 - P) values, or averages, rounded up: 10 for the
  median, 500 for p99 and 5,000 for p99.9. With fewer, you get the estimates, the count and a note,
  but no intervals, and "none" in place of "different" or "within chance".
- Without `--pairs`, many relabelings leave both percentiles where they were, so p may not get as
  low as it can for means: for the medians of ten against ten, not below 0.00136. "Too few ways to
  relabel" goes by the least p that any values could give. But if a cluster has several values, and
  they aren't averaged, it goes by the figure for means, which may be too low. Then **"within
  chance" may be given though no values could have been "different".**
- Relabeling can mislead about a percentile even in groups of equal size, such as when values
  repeat, spreads differ or pairs lie far apart. So a verdict that disagrees with the interval is
  withheld, whatever the groups' sizes. Go by the interval.
- If the interval for either group's percentile has no width, a note says so, in place of the one on
  no spread. A change smaller than the step between its values may not show.
- All else is as for means, including rounding. Values are rounded until their magnitudes add up to
  at most 10^18 units, so **a huge outlier can still round the rest away,** though it hardly moves a
  percentile. Beside 1e20, timings of 1 and of 12 both become 0. The report says when it has
  rounded. Replace such an outlier with a smaller value that's still the largest, or leave it out
  with `--drop-above`.

## Leaving out timeouts
A request that times out may be logged as 30000, or as a huge marker, and a few of those can hide a
real shift. `--drop-above N` leaves out every value above N, and works with all the other options:

    printf '%s\n' 102.1 30000 99.8 103.5 101.2 100.4 104.0 30000 101.9 100.7 102.8 101.1 > tmp/before.txt
    printf '%s\n' 106.9 105.2 107.6 104.8 106.3 108.4 105.9 107.1 106.5 105.5 > tmp/after.txt
    tmp/resample tmp/before.txt tmp/after.txt --drop-above 5000

The report is the one for the values that remain, with a note ahead of any others:

    Before: 10 values
    After:  10 values

                    estimate  95% interval
    mean before        101.8  100.8 to 102.7
    mean after         106.4  105.6 to 107.3
    after - before      4.67  3.40 to 5.92
    after / before     1.046  1.033 to 1.059
    The intervals come from 10,000 reweightings.

    Chance looked as extreme in 0 of 2,000 relabelings (p = 0.000500, seed 1).
    Verdict: different. The p-value has settled below 0.05.

    Note: Values above 5000 were left out: 2 before, 0 after.

**This can hide timeouts becoming more common.** The estimates and the verdict are only about the
values that remain. A change that makes more requests time out can look harmless, or even faster, if
it was the slow ones that timed out. So compare the note's two counts, each as a share of its file.

- Each value is compared with N exactly as it's written, before any rounding or averaging. One that
  equals N stays. If none is above N, the report is the same as without the option.
- A mistake in the data is still refused, even on a line that would be left out. So is a group
  that's left with nothing.
- With `--clusters`, a cluster that loses values is smaller, so it may have fewer to trade with.
  `--average` avoids that.
- With `--pairs`, an id's first line in one file goes with its first in the other, its second with
  its second, and so on. When a value is above N, the one that it goes with is left out too, and the
  rest of the pair stays. **`--average` doesn't match runs in this way.** Each side keeps all of its
  values that aren't above N, unless the other has none, so if runs drift, as in a warm-up, timeouts
  can shift a side's mean. Either way, it's refused if no pair is left. A second note counts the
  values that went without being above N themselves:

      Note: So were others, to keep each pair's sides matched: 0 before, 2 after.

## What's proved, and what's tested
The proofs compare the program with plain versions that take one value at a time and have exact
sums: src/model.stet for means, and src/model_ranks.stet for percentiles. They're about runs that
finish, and don't rule out a panic.

Two jobs are only tested, and every rule below depends on them:
- **Reading your input:** the options, each line's number, and which group, cluster or pair it's in.
- **Making the report:** working out the means and all the intervals, and printing the estimates,
  the count, the verdict and the notes.

Proved, for every input:
- **The count.** For any seed, the count of extreme trials is the plain version's, however the work
  is shared among lanes and cores. That holds for means and percentiles, and for values, pairs and
  clusters. A tie counts as extreme. If values were rounded, so does a miss by up to four units of
  the place rounded to. That this catches every tie among the values as you wrote them is only
  tested.
- **Relabeling.** Each group keeps its number of clusters and of values. No cluster is split, and
  each group gets one whole side of every pair.
- **Reweighting.** A trial keeps all of a cluster or none, by the plain version's coins. For means,
  the sums of what it keeps are exact. That it's given the right values to add up, and that a pair's
  two sides share one coin, are only tested.
- **Percentiles.** Every measured, relabeled and reweighted percentile is the smallest of that
  group's values, after any rounding, with at least P% of them at or below it.
- **The verdict.** Relabeling stops at the first look where the verdict has settled, and never goes
  over the budget. The verdict is "undecided" exactly when the whole budget didn't settle it. Any
  other verdict is on the same side of alpha as the share of extreme trials. The risk of 1 in 1,000
  is only tested, and so is keeping the reweightings within the budget.
- **Withholding a verdict.** "Undecided" is never withheld. For the other two:
  - With too few values for a percentile, neither is given, and that's the reason you're told.
  - "Within chance" isn't given unless the least p that the groups allow is below alpha. Working out
    that p is only tested, and for a percentile of clusters with several values, it may be too low.
  - With a percentile, unequal counts of values, or unequal numbers of clusters of any size, neither
    contradicts the interval for the difference. That's no safeguard if the report has no interval.
  - None of those three reasons is given unless it's true, and rounding is only the reason if values
    were rounded. That coarse rounding does withhold "within chance" is only tested, and so is its
    coming ahead of a disagreement.
- **No spread.** A group is found to have none exactly when all its values, or its ids' means, are
  equal after any rounding. Finding that a percentile's interval has no width is only tested.
- **Leaving values out.** The step for `--drop-above` keeps no value that was found to be above N,
  and if there's none, it changes nothing. It counts the values above N, and any others that it
  leaves out. Without `--pairs`, it keeps all the others, in order. Comparing a value with N is only
  tested, against exact arithmetic. So are keeping each value with its id, refusing just what should
  be refused, and analyzing what the step leaves.
- **Matching pairs after that.** Given which pair each line is in, a pair's n-th lines in the two
  files are both left out if either is above N, and otherwise both stay. With `--average`, a value
  that isn't above N goes only if none remains on its pair's other side. Giving those steps the
  right pairs and counts is only tested. So is the result, that without `--average`, a file and a
  copy with timeouts differ by exactly 0.
- **Exact sums.** Values are turned into whole numbers of one unit, small enough that no trial's sum
  can overflow. Each step that converts or averages them loses none, and changes none without
  marking the result as rounded. Storing them changes none, and adding them up by id keeps their
  total. That every value goes through those steps is only tested. So is rounding only when it's
  needed, and to the nearest unit.

Also only tested:
- That the compiled vector code does what its source says. test/plain_counts.py runs three builds:
  one with this machine's widest vectors, one without AVX-512 and one with no vectors. Their reports
  have to be the same, on one core and on several, and their counts have to be those of a plain
  version in Python, for means and for percentiles. On large files, it checks the exact sum of one
  trial of means. Nothing is run on another kind of processor, such as ARM. src/plain.tests has a
  third plain version, for the tests in src/.
- The stopping test agrees with binomial chances that are worked out another way, and for six values
  of alpha, its risk over the default budget is under 1 in 1,000.
- Each way to choose the after group is equally likely.
- The intervals match a plain version's, and on normal data they hold the true value about 95% of
  the time. So do a median's, on log-normal data.
- Reading files on all cores gives what reading them a line at a time does, on generated files and
  damaged ones.

Checked at run time: that every cluster has a value, that a pair's two sides have the same size,
that reading on all cores matches each pair once, that fewer than 2^32 values or clusters trade
places with each other, and that as many values are listed for a percentile as were read. So are
indexes, and arithmetic that isn't written to wrap.
