# Reviews

## 2027-01-07, at 2d0f21e

### Bug: `--pairs --drop-above` can make up a difference

    for p in $(seq 10); do printf "p$p %s\n" $((120+p)) $((110+p)) $((100+p)); done > tmp/before.txt
    for p in $(seq 10); do printf "p$p %s\n" $((120+p)) 30000 $((100+p)); done > tmp/after.txt
    tmp/main tmp/before.txt tmp/after.txt --pairs --drop-above 5000

**The right answer** isn't "different". The files are the same but for the timeouts, and the values
at or below 5000 have a mean of 115.5 in both, and the same mean on both sides of every pair. The
ticket asks for the report on those values. With `--average`, the program does give a difference
of 0, and "within chance".

**The program** gives a mean before of 120.5, a difference of -5.00000 (-5.00000 to -5.00000), and
"different", with p = 0.00150. With the before file's lines reversed, it gives +5.00000, and
"different" again.

It happens with ordinary timings that warm up. I drew both files from one distribution: 200 pairs of
10 values a side, falling from 120 to 100 within each pair, with a standard deviation of 2. Then a
random 2% of the after file timed out. **144 of 200 such studies were "different".** That fell to 12
with `--average`, 12 with no timeouts, 10 with no warm-up, and 5 with timeouts in both files.

The program does follow README.md's rule for keeping sides matched, which is NOTES.md's open
question, and a note counts the values that went. But neither they nor the report says that this can
shift the estimates or the verdict.

### For the owner to decide
README.md or NOTES.md allows each of these, but each could hurt a user. The worst is first.

1. **Clusters that can't trade can give "within chance" for a plain difference, if the files have
   equally many values.** Before has ten clusters of two 100s, after has five clusters of four 200s,
   and each has five clusters of a single 150. `--clusters` gives a difference of 80.0 (42.9 to
   91.7), p = 1.00 and "within chance", with the note on clusters that never moved. One more 150
   makes it "none". With 2,000 values a file, split at random among 30 clusters, and a true slowdown
   of 10%, 80 of 300 studies were "within chance" beside an interval wholly above 0. Should
   disagreement also withhold the verdict when some clusters never moved?
2. **With no interval, nothing stops a percentile's misleading verdict.** Eleven 100s against eleven
   200s, with `--percentile 50`, get "none". Add `--budget 150` or `--alpha 0.00005`, and they're
   "within chance", with no note. Should a percentile with no interval get a verdict?
3. **A tail percentile's interval runs narrow, with no note.** For exponential values, p99's 95%
   interval held the true value in 865 of 1,000 studies at the least size allowed, 500 values. It
   was 935 at 1,000 values, and 918 at 5,000. README.md only gives a figure for the median.
4. **A huge marker rounds the other values away.** Take 1 to 20 against 11 to 30, with
   18446744073709551615 in each file. The means are "within chance", with just the note on rounding.
   Both medians are printed as 0, with "none". The owner has accepted this once, before there was
   `--drop-above`. Should the notes now suggest that option?
5. **Rounding that's harmless can withhold the verdict, with advice that doesn't fit.** Twenty lines
   of 0.30000000000000004 in each file get "none", and "Subtract an offset from every value". So do
   tied medians among such floats, and a file against itself with `--pairs --average`, if a mean is
   a third.
6. **Two kinds of line lose a value without a word.** One is the line whose id is just `#`, as
   README.md says. The other is a comment that ends with a lone CR: `1\n2\n# note\r3\r4\r` is read
   as two values.

### What else was tried, with no bug found
- About 11,000 random small studies, against a version in Python's exact fractions. Every count,
  estimate and interval matched, from a file and from a pipe. They mixed all layouts, `--average`,
  `--percentile` and `--drop-above`, with ties, rounding, exponents from -320 to 307, odd and long
  ids, CRLF, byte order marks, comments and a missing last line end.
- Two million values a file, in eleven shapes: all equal, sorted, one against many, repeated and
  shuffled ids, ids that grow longer, and clusters of 2,000 sizes, among others. Every run that
  settled at the first look took under ten seconds. The slowest took 8.7 s, for shuffled pairs with
  36-byte ids, `--drop-above` and `--percentile 99`.
- Odd forms of N, the extremes of alpha, budget and seed, a folder, a link, an empty file, one cut
  short, one pipe given twice, UTF-16, bytes that aren't UTF-8, a 100 MB line, and full or closed
  output.

Not tried: a file that's replaced while it's being read, and builds for other processors.

## 2027-01-07, second review, at 081c07f

The code hasn't changed since the review above, so its bug and its six gaps still stand.

### Bug: a median can be "within chance" when no values could have been "different"

    seq 101 110 > tmp/before.txt
    (echo 100; seq 202 210) > tmp/after.txt
    tmp/main tmp/before.txt tmp/after.txt --percentile 50 --alpha 0.001

**The right answer** is "none. There are too few ways to relabel these groups", with its note.
README.md gives that in place of "within chance" when "no values could have put p below alpha", and
NOTES.md's rules 7 and 10 promise it for percentiles too. With ten values a group, any relabeling is
extreme if it keeps the lower group's five least values on one side, and the higher group's six
greatest on the other. That's 2 × C(9, 4) = 252 of the 184,756 relabelings, so whatever the values,
p is at least 0.00136. Counting every relabeling for 20,000 random sets of values also gave a least
of 252.

**The program** gives medians of 105 and 205, p = 0.0120, and "within chance. The p-value has
settled above 0.001". Its only note is that the intervals are too narrow. For means, six against six
at that alpha do get "none".

Eleven against eleven do the same at `--alpha 0.0005`, where the least p is 0.000714. It takes a
small group and a strict alpha: I found no such case at 0.05 or 0.01.

### For the owner to decide
README.md or NOTES.md allows each of these, but each could hurt a user. The worst is first.

1. **With clusters or pairs, a tail percentile's 95% interval can miss most of the time, with no
   note.** The least size counts values, "however few pairs or clusters they're in". I drew 10 hosts
   a group, with normal means of 100 ± 5, and 200 requests each, at ± 2 from their host's mean. With
   `--clusters --percentile 99`, the interval for p99 before held the true p99 in **160 of 500**
   studies. It was 254 with 30 hosts, 291 for p95, and 164 for p99 of 20 pairs of 50 values (± 10
   between pairs). The median's held in 482, and the difference's in at least 481 for each. This is
   far worse than gap 3 above. Should a tail percentile need enough clusters, or get a note?
2. **Semicolons with decimal commas are read as other ids and values.** Under `--clusters`,
   `h1;101,7` is the id `h1;101` and the value 7. Spreadsheets write CSV that way in much of Europe.
   Twenty such lines near 110, against twenty near 210, gave two means of 4.50 and "within chance",
   with no note. Should an id that ends with a semicolon and digits be refused before a comma?
3. **Pairs that all have the same difference get an interval with no width, and no note.** Thirty
   varied values against the same thirty, with `--pairs`, give "0 to 0". A change in one pair in 50
   would look like that about half the time. The note on no spread only looks at each group alone.
4. **An estimate whose interval has no width is cut to six digits, or to a whole number.** Twelve
   lines of 1000000.1 against twelve of 1000000.4 show both means as "1000000", from "1000000 to
   1000000", which holds neither. The difference is right. An estimate with no interval is cut too.

### What else was tried, with no bug found
- About 3,300 random studies with 3,000 to 60,000 values or ids before, so that the files span many
  of the quick reader's pieces. They mixed all layouts, `--average` and `--percentile`, with ids
  that change shape or hold control bytes, values whose places change partway, and long runs of
  comments. Each gave one report from a file, from a pipe, with an N above every value, without
  AVX-512 on three cores, and with no vectors. In about 3,000, the estimates and intervals for each
  group and the difference were checked against exact fractions, and matched. The rest were rounded,
  or had too few values.
- A file that's renamed over, removed, emptied, rewritten or added to during a run, at five moments,
  with each reader. Every run gave an error, or a report with the full count of values.
- 500 simulated studies for each of 18 designs, such as clusters that lose timeouts, clusters of
  very uneven sizes, rare spikes and unequal spreads. With no true difference, none was "different"
  in more than 27.
- Two million values a file, with alpha down to 0.005, ids of over 100 bytes, 19-digit values, the
  largest float as a marker, and without AVX-512. The slowest of 24 runs took 6.9 s.

Not tried: builds for other processors. The toolchain here couldn't build for ARM.
