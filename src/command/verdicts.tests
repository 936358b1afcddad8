// The count and the verdict for means, and when a verdict is withheld.
import server/scenarios { CommandResult }
import ../main { high, low, one_per_line, resample, with_ids }
import ../plain

test "each verdict is reported" with scenarios {
  (after, options, verdict) = each(
    (high, "", "different. The p-value has settled below 0.05."),
    (low, "--alpha 0.1", "within chance. The p-value has settled above 0.1."),
    (high, "--budget 100", "undecided. The budget ran out before the p-value settled"),
  )
  expect resample(low, after, options).stdout.contains("\nVerdict: {verdict}")
}

test "the printed count is the plain version's, with decimal ties counted" with scenarios {
  seed: u64 = each(0, 7, u64.max_value())
  extreme = plain.count_extreme(plain.Groups.of_values([1, 2, 0], [3, 0, 4]), seed, 0, 999)
  expect resample("0.1\n0.2\n0\n", "0.3\n0\n0.4\n", "--budget 999 --seed {seed}").stdout
    .contains("as extreme in {extreme} of 999 relabelings")
}

test "the report says when no values could have shown a difference" with scenarios {
  expect resample("1\n2\n3\n", "101\n102\n103\n").stdout.contains(
    "Note: There are so few ways to relabel these groups that p can't settle below 0.100."
  )
}

test "the note on few ways appears when the least p equals alpha, and not below it" with scenarios {
  (alpha, is_noted) = each((0.0625, true), (0.0626, false))
  (before, after) = ("1 0\n2 0\n3 0\n4 0\n5 0\n", "1 1\n2 2\n3 3\n4 4\n5 5\n")
  stdout = resample(before, after, "--pairs --alpha {alpha} --budget 2000").stdout
  expect stdout.contains("so few ways to relabel") == is_noted
}

test "three values against three get no verdict" with scenarios {
  expect resample("100\n101\n102\n", "200\n201\n202\n").stdout
    .contains("\nVerdict: none. There are too few ways to relabel these groups.\n")
}

test "clusters that can't trade places get no verdict" with scenarios {
  // They have 1 to 6 values before, and 7 to 12 after.
  before = List.filled_by(6, id => List.filled_by(1 + id, at => 100 + id + at % 2))
  after = List.filled_by(6, id => List.filled_by(7 + id, at => 200 + id + at % 2))
  stdout = """
    Before: 21 values in 6 clusters
    After:  57 values in 6 clusters

                    estimate  95% interval
    mean before        103.8  101.0 to 105.0
    mean after         203.3  201.0 to 205.0
    after - before      99.5  97.1 to 102.7
    after / before     1.959  1.928 to 2.015
    The intervals come from 10,000 reweightings.

    Chance looked as extreme in 2,000 of 2,000 relabelings (p = 1.00, seed 1).
    Verdict: none. There are too few ways to relabel these groups.

    Note: There are so few ways to relabel these groups that p can't settle below 1.00.
    Note: 12 clusters never moved, having none of the same size to trade with. Try --average.

    """
  expect resample(with_ids("b", before), with_ids("a", after), "--clusters")
    == CommandResult { stdout }
}

test "many calm values against a few noisy ones aren't called different" with scenarios {
  stdout = """
    Before: 40 values
    After:  6 values

                    estimate  95% interval
    mean before       100.00  99.76 to 100.23
    mean after           106  87.5 to 123
    after - before      6.00  -12.5 to 22.5
    after / before      1.06  0.875 to 1.23
    The intervals come from 10,000 reweightings.

    Chance looked as extreme in 54 of 2,000 relabelings (p = 0.0275, seed 1).
    Verdict: none. The p-value and the interval for the difference disagree.

    Note: Relabeling can mislead when groups differ in both size and spread. Go by the interval.

    """
  expect resample("99\n100\n101\n100\n".repeat(10), "80\n95\n104\n112\n118\n127\n")
    == CommandResult { stdout }
}

test "many noisy values don't hide a real difference from a few calm ones" with scenarios {
  stdout = """
    Before: 40 values
    After:  6 values

                    estimate  95% interval
    mean before          100  93.0 to 107
    mean after         110.0  109.0 to 111.0
    after - before      10.0  3.00 to 16.9
    after / before      1.10  1.03 to 1.18
    The intervals come from 10,000 reweightings.

    Chance looked as extreme in 585 of 2,000 relabelings (p = 0.293, seed 1).
    Verdict: none. The p-value and the interval for the difference disagree.

    Note: Relabeling can mislead when groups differ in both size and spread. Go by the interval.

    """
  expect resample("70\n85\n100\n115\n130\n".repeat(8), "109\n110\n111\n110\n109\n111\n")
    == CommandResult { stdout }
}

test "groups with as many clusters of each size get a verdict, even against the interval"
    with scenarios {
  before = one_per_line("""
    b0,101 b1,99 b1,99 b2,103 b2,103 b3,104 b3,104 b4,105 b5,98 b6,100 b6,99 b7,98
    """)
  after = one_per_line("""
    a0,108 a0,110 a1,101 a2,100 a3,109 a3,108 a4,105 a4,107 a5,109 a6,101 a7,102 a7,102
    """)
  stdout = """
    Before: 12 values in 8 clusters
    After:  12 values in 8 clusters

                    estimate  95% interval
    mean before        101.1  98.8 to 103.5
    mean after         105.2  101.2 to 108.5
    after - before      4.08  -0.250 to 7.75
    after / before     1.040  0.998 to 1.078
    The intervals come from 10,000 reweightings.

    Chance looked as extreme in 130 of 4,000 relabelings (p = 0.0327, seed 1).
    Verdict: different. The p-value has settled below 0.05.

    """
  expect resample(before, after, "--clusters") == CommandResult { stdout }
}

test "clusters that can't trade don't hide a difference between equal counts of values"
    with scenarios {
  before = with_ids("b", List.filled(10, [100, 100])) + with_ids("c", List.filled(5, [150]))
  after = with_ids("a", List.filled(5, [200, 200, 200, 200])) + with_ids("d", List.filled(5, [150]))
  stdout = """
    Before: 25 values in 15 clusters
    After:  25 values in 10 clusters

                    estimate  95% interval
    mean before          110  100 to 121
    mean after           190  150 to 200
    after - before      80.0  44.4 to 92.1
    after / before      1.73  1.41 to 1.90
    The intervals come from 10,000 reweightings.

    Chance looked as extreme in 2,000 of 2,000 relabelings (p = 1.00, seed 1).
    Verdict: none. The p-value and the interval for the difference disagree.

    Note: 15 clusters never moved, having none of the same size to trade with. Try --average.
    Note: Relabeling can mislead when groups differ in both size and spread. Go by the interval.

    """
  expect resample(before, after, "--clusters") == CommandResult { stdout }
}

test "clusters that can all trade, but seldom do, don't hide a difference" with scenarios {
  (two, four): (plain.Cluster, plain.Cluster) = ([100, 100], [200, 200, 200, 200])
  before = with_ids("b", List.filled(21, two) + [four, [150], [150]])
  after = with_ids("a", List.filled(11, four) + [two, [150], [150]])
  stdout = """
    Before: 48 values in 24 clusters
    After:  48 values in 14 clusters

                    estimate  95% interval
    mean before          110  100 to 125
    mean after           194  181 to 200
    after - before      83.3  64.1 to 98.3
    after / before      1.75  1.52 to 1.98
    The intervals come from 10,000 reweightings.

    Chance looked as extreme in 2,000 of 2,000 relabelings (p = 1.00, seed 1).
    Verdict: none. The p-value and the interval for the difference disagree.

    Note: Relabeling can mislead when groups differ in both size and spread. Go by the interval.

    """
  expect resample(before, after, "--clusters") == CommandResult { stdout }
}
