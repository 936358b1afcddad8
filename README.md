# resample

Compares measurements from before and after a change, and says how firm the difference is. It runs
thousands of random relabelings and reweightings, side by side in SIMD lanes, on every core.

    stet build -o tmp/resample
    printf '%s\n' 102.1 99.8 103.5 101.2 100.4 104.0 101.9 100.7 102.8 101.1 > tmp/before.txt
    printf '%s\n' 99.0 100.2 97.6 101.3 98.4 99.9 98.1 100.8 97.9 99.5 > tmp/after.txt
    tmp/resample tmp/before.txt tmp/after.txt

That prints:

    Before: 10 values
    After:  10 values

                    estimate  95% interval
    mean before        101.8  100.8 to 102.7
    mean after          99.3  98.3 to 100.2
    after - before     -2.48  -3.82 to -1.13
    after / before     0.976  0.963 to 0.989
    The intervals come from 10,000 reweightings.

    Chance looked as extreme in 0 of 2,000 relabelings (p = 0.000500, seed 1).
    Verdict: different. The p-value has settled below 0.05.

## Speed
These are for request timings with three decimals, on four cores with AVX-512.

| In each file | Time | Memory |
|-|-|-|
| 2 million values, 1% apart | 0.7 s | 18 MB |
| 2 million pairs, in different orders | 0.25 s | 54 MB |
| 20,000 clusters of 50 to 150 values | 0.03 s | 9 MB |
| 200,000 values, with p so near alpha that all 100,000 relabelings are run | 2.7 s | 8 MB |

With only AVX2, they take about two to five times as long. A pipe, an id of over 128 bytes, a line of over
1 KB or values that have to be rounded can make the program read both files a line at a time, on one
core. That gives the same report, but takes longer and several times the memory.

## Input and options
Each file has one value per line. Blank lines, and lines that start with `#`, are skipped. With
`--pairs` or `--clusters`, a line has an id and then a value, as in `host3 12.5` or `host3,12.5`.

| Option | Meaning |
|-|-|
| `--pairs` | Each id was measured both before and after, the same number of times. A relabeling swaps an id's two sides, or leaves them. |
| `--clusters` | Values with the same id aren't independent, like timings from one process, so they move together. An id is in one file only. |
| `--average` | With either of those, count each id's values in a file as one value, their mean. |
| `--alpha N` | The p-value below which the groups are called different (0.05). Intervals are at the level 1 - N. |
| `--budget N` | The most relabelings to run, and the most reweightings (100,000). |
| `--seed N` | The same files, options and seed give the same report (1). |

A cluster only trades places with one of the same size, so that each group keeps its number of
values. If few of your clusters share a size, use `--average`.

The exit code is 0 for any report, whatever its verdict, 1 for a mistake in the data, 2 for a wrong
option or a file that can't be read, and 3 if the report couldn't be written.

## Reading the report
A relabeling is extreme if its means are at least as far apart as yours, in either direction. The
p-value is the share that are. Trials double until the verdict is one of these:

- **different:** p has settled below alpha.
- **within chance:** p has settled above alpha. That doesn't show that the groups are alike, and the
  interval says how large a difference could still be there.
- **undecided:** the budget ran out first. A larger one helps, unless p is alpha itself.

At most 1 run in 1,000 settles on a verdict that endless trials wouldn't give.

The intervals are percentiles of the double-or-nothing bootstrap, which gives each value, pair or
cluster a weight of 0 or 2. Like a t interval, they run narrow for a small and skewed group: with ten
log-normal values, a mean's 95% interval held the true mean 90% of the time. Relabeling supposes that
the change did nothing at all. So if the groups differ a lot in both size and spread, go by the
interval for the difference, and not by the verdict.

## What's proved, and what's tested
Proved, for every input:
- In one draw of the rule that deals out values or clusters, each lane takes or leaves that one
  whole. If it could still end with exactly its quota before the draw, it can after, whatever its
  random number. That a whole relabeling ends with its quota is only tested, and so is the shortcut
  that large groups take in place of most draws (src/bands.stet).
- The verdict is undecided exactly when the stopping test isn't met, and then the whole budget was
  spent. The count of relabelings is never above the budget. Any other verdict is on the side of
  alpha that the count is. The stopping test's formula is only tested.
- Given its sum, a relabeling counts as extreme exactly when its means are at least as far apart as
  the measured ones, including ties.
- Where files are read a line at a time, scaling the values to whole numbers drops none, and leaves
  a total that fits in 64 bits. For the quick reader, which takes most files, that's only tested.

Only tested:
- For a given seed, the count of extreme trials equals a plain version's, for values, pairs and
  clusters. One plain version is in src/plain.tests. Another, in test/plain_counts.py, checks the
  built program on one core and on several, with the vector instructions of the machine it runs on.
  On large files, it checks the exact sum of one trial.
- The shortcut for large groups makes the same picks as the rule.
- Real relabelings keep both groups' sizes, split no cluster, and swap only within pairs.
- Subsets are equally likely. The intervals match a plain version's, and on normal data they hold
  the true value about 95% of the time.
- Reading, rounding and averaging the values, and the report's wording. The quick reader is compared
  with the line-at-a-time one, on generated files and damaged ones.

Checked at run time: indexes, and arithmetic other than that of the vector loops, the hashes and the
bit-packing.
