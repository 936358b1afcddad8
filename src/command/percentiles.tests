// Comparing percentiles, with --percentile.
import server/scenarios { CommandResult }
import ../main { high_triples, low_triples, one_per_line, resample, with_ids }
import ../plain

test "medians show a shift that spikes would hide" with scenarios {
  set_time_limit(120s)
  before = one_per_line("""
    98 100 99 640 99 102 100 101 98 98 102 100 101 102 98 102 100 99 100 102 101 99 101 102 102 102
    101 100 100 101 98 102 102 102 98 98 100 102 100 98 99 101 98 99 100 98 102 100 98 101 101 102
    100 99 101 905 100 102 101 99 100 100 98 101 99 101
    """)
  after = one_per_line("""
    105 104 106 103 107 105 106 103 105 104 105 103 107 105 105 105 107 103 104 106 106 107 107 106
    107 105 410 105 107 103 106 106 104 103 107 106 105 103 106 104 107 106 107 104 107 105 103 105
    105 103 104 107 107 107 106 105 107 105 105 104 104 103 104
    """)
  stdout = """
    Before: 66 values
    After:  63 values

                    estimate  95% interval
    p50 before         100.0  100.0 to 101.0
    p50 after          105.0  105.0 to 106.0
    after - before      5.00  4.00 to 6.00
    after / before     1.050  1.040 to 1.060
    The intervals come from 10,000 reweightings.

    Chance looked as extreme in 0 of 2,000 relabelings (p = 0.000500, seed 1).
    Verdict: different. The p-value has settled below 0.05.

    """
  expect resample(before, after, "--percentile 50") == CommandResult { stdout }
}

test "a percentile's rank is exact, and its title has no needless zeros" with scenarios {
  set_time_limit(120s)
  before = one_per_line("""
    24 9 12 8 49 14 2 92 95 55 17 64 53 42 81 3 48 88 79 67 20 7 25 11 60 31 23 30 84 38 94 82 44
    100 87 29 35 89 45 15 85 71 5 21 16 22 32 77 58 68 74 51 70 26 99 47 97 1 73 36 59 93 4 96 57 91
    27 41 56 90 76 72 61 43 10 83 40 19 78 69 33 80 13 86 37 18 65 28 75 46 62 39 52 63 66 34 6 54
    98 50
    """)
  after = one_per_line("""
    1080 1057 1071 1019 1021 1033 1027 1099 1086 1098 1074 1038 1047 1077 1072 1081 1050 1009 1030
    1096 1014 1018 1001 1065 1034 1084 1066 1060 1016 1061 1023 1100 1079 1078 1083 1040 1024 1006
    1026 1056 1052 1049 1013 1059 1008 1002 1095 1044 1039 1069 1041 1037 1062 1092 1089 1045 1055
    1010 1093 1007 1004 1053 1085 1073 1022 1048 1029 1082 1035 1003 1032 1025 1043 1063 1015 1042
    1094 1046 1064 1058 1091 1075 1054 1076 1028 1031 1067 1036 1068 1051 1088 1070 1090 1011 1005
    1020 1017 1097 1087 1012
    """)
  stdout = """
    Before: 100 values
    After:  100 values

                    estimate  95% interval
    p7 before        7.00000  none: too few trials for this level
    p7 after         1007.00  none: too few trials for this level
    after - before   1000.00  none: too few trials for this level
    after / before   143.857  none: too few trials for this level

    Chance looked as extreme in 0 of 150 relabelings (p = 0.00662, seed 1).
    Verdict: undecided. The budget ran out before the p-value settled on one side of 0.05.

    """
  expect resample(before, after, "--percentile 7.0 --budget 150") == CommandResult { stdout }
}

test "with clusters, a percentile is over all of a group's values" with scenarios {
  set_time_limit(120s)

  // Each group has two kinds of cluster, in the order of these digits.
  old_kinds: List<plain.Cluster> = [[19, 22, 23, 32], [20, 21, 22, 30]]
  new_kinds: List<plain.Cluster> = [[10, 13, 14, 58], [11, 12, 13, 56]]
  before = "1010010011110100110010101110001011".bytes.map(digit => old_kinds[digit - '0'])
  after = "0101100101000111101110000000100111".bytes.map(digit => new_kinds[digit - '0'])
  stdout = """
    Before: 136 values in 34 clusters
    After:  136 values in 34 clusters

                    estimate  95% interval
    p87.5 before        30.0  30.0 to 32.0
    p87.5 after         58.0  56.0 to 58.0
    after - before      28.0  24.0 to 28.0
    after / before      1.93  1.75 to 1.93
    The intervals come from 10,000 reweightings.

    Chance looked as extreme in 0 of 2,000 relabelings (p = 0.000500, seed 1).
    Verdict: different. The p-value has settled below 0.05.

    """
  expect resample(with_ids("old", before), with_ids("new", after), "--clusters --percentile 87.5")
    == CommandResult { stdout }
}

test "with --average, a percentile is over the ids' means" with scenarios {
  before = one_per_line("""
    old0,25 old0,25 old0,31 old1,20 old1,20 old1,26 old2,21 old2,23 old3,25 old3,25 old3,31 old4,20
    old5,23 old5,25 old6,21 old7,19 old7,21 old8,20 old8,22 old9,20
    """)
  after = one_per_line("""
    new0,19 new0,19 new0,25 new1,23 new1,25 new2,21 new2,23 new3,20 new3,22 new4,23 new4,25 new5,20
    new5,22 new6,19 new6,21 new7,20 new7,22 new8,26 new8,28 new9,25 new9,25 new9,31
    """)
  stdout = """
    Before: 10 averages in 10 clusters
    After:  10 averages in 10 clusters

                    estimate  95% interval
    p50 before          21.0  20.0 to 24.0
    p50 after           21.0  21.0 to 24.0
    after - before         0  -3.00 to 4.00
    after / before      1.00  0.875 to 1.20
    The intervals come from 10,000 reweightings.

    Chance looked as extreme in 2,000 of 2,000 relabelings (p = 1.00, seed 1).
    Verdict: within chance. The p-value has settled above 0.05.

    """
  expect resample(before, after, "--clusters --average --percentile 50") == CommandResult { stdout }
}

test "a percentile's printed count is the plain version's, whichever reader it takes"
    with scenarios {
  (before, after): (List<plain.Cluster>, List<plain.Cluster>) = each(
    ([[1], [5], [2]], [[4], [9], [3]]),
    ([[1], [5], [2]], [[4], [9, 0], [3]]),
    ([[1, 7], [5], [2]], [[4], [9], [3]]),
    ([[1, 7], [5], [2, 2]], [[4, 6], [9], [3, 8]]),
  )
  is_paired = before.map(ours => ours.size) == after.map(ours => ours.size) and each(false, true)
  groups = plain.Groups { before, after, is_paired }
  extreme = plain.count_extreme_percentiles(groups, 60_000, 7, 0, 199)
  (prefix, layout) = if is_paired { ("b", "--pairs") } else { ("a", "--clusters") }
  options = "{layout} --percentile 60 --budget 199 --seed 7"
  expect resample(with_ids("b", before), with_ids(prefix, after), options).stdout
    .contains("as extreme in {extreme} of 199 relabelings")
}

test "a ratio's missing interval names the percentile" with scenarios {
  expect resample("-1\n1\n".repeat(6), "5\n".repeat(12), "--percentile 50.0 --budget 300").stdout
    .contains("  none: p50 before could be 0\n")
}

test "one value too few for a percentile gives estimates, but no intervals and no verdict"
    with scenarios {
  set_time_limit(120s)
  before = one_per_line("""
    11 11 14 10 10 11 10 10 10 11 10 10 10 11 11 11 10 10 10 11 10 10 11 11 11 10 10 10 11 11 10 10
    10 10 10 12 11 10 10 11 10 11 10 10 10 10 10 10 11 10 10 10 10 10 10 10 10 11 10 11 11 10 11 10
    10 10 11 10 11 10 10 10 10 11 10 10 10 11 11 11 14 11 10 11 10 10 11 10 10 10 10 11 10 11 11 10
    11 11 11 10 10 10 10 10 10 14 10 10 10 11 11 11 10 10 11 11 10 11 11 10 10 10 10 11 11 10 10 10
    11 10 10 10 13 11 11 11 10 10 11 10 11 11 10 10 10 10 10 11 10 10 11 10 10 11 10 11 10 11 10 11
    11 11 10 10 11 10
    """)
  after = one_per_line("""
    21 21 20 20 20 21 20 20 20 24 21 20 21 21 20 20 20 20 21 20 20 21 21 20 21 20 21 20 20 21 20 20
    21 20 21 20 24 20 21 20 21 20 20 20 20 21 21 21 21 21 21 21 21 20 20 21 21 21 21 21 20 20 21 24
    20 21 20 20 20 20 21 20 20 20 20 21 20 21 21 20 21 20 20 20 21 20 21 20 21 20 20 20 21 20 20 20
    20 20 21 20 21 20 20 21 20 20 20 20 20 20 21 21 20 20 24 21 20 21 20 20 20 20 20 20 20 20 21 20
    21 20 21 21 20 20 21 20 20 21 20 20 20 20 20 20 21 20 22 20 21 23 20 21 21 20 20 21 20 20 20 20
    20 20 20 21 21 21 20
    """)
  stdout = """
    Before: 166 values
    After:  167 values

                    estimate  95% interval
    p97 before       12.0000  none: too few values for this percentile
    p97 after        22.0000  none: too few values for this percentile
    after - before   10.0000  none: too few values for this percentile
    after / before   1.83333  none: too few values for this percentile

    Chance looked as extreme in 0 of 2,000 relabelings (p = 0.000500, seed 1).
    Verdict: none. There are too few values for this percentile.

    Note: p97 needs at least 167 values in each group.

    """
  expect resample(before, after, "--percentile 97") == CommandResult { stdout }
}

test "with --average, a percentile needs enough averages, and not just enough values"
    with scenarios {
  options = "--clusters --percentile 50 --budget 300"
  expect resample(low_triples, high_triples, "{options} --average").stdout
    .contains("Note: p50 needs at least 10 averages in each group.\n")
  expect not resample(low_triples, high_triples, options).stdout.contains("needs at least")
}

test "a median isn't within chance if no values could have made it different" with scenarios {
  set_time_limit(120s)
  before = one_per_line("101 102 103 104 105 106 107 108 109 110")
  after = one_per_line("100 202 203 204 205 206 207 208 209 210")
  stdout = """
    Before: 10 values
    After:  10 values

                    estimate  99.9% interval
    p50 before         105.0  101.0 to 110.0
    p50 after            205  100 to 210
    after - before       100  -8.00 to 107
    after / before      1.95  0.926 to 2.06
    The intervals come from 100,000 reweightings.

    Chance looked as extreme in 23 of 2,000 relabelings (p = 0.0120, seed 1).
    Verdict: none. There are too few ways to relabel these groups.

    Note: There are so few ways to relabel these groups that p can't settle below 0.00136.
    Note: A group is too small for this level, so the intervals are too narrow.

    """
  expect resample(before, after, "--percentile 50 --alpha 0.001") == CommandResult { stdout }
}

test "unequal groups can have too few ways for a median, even with no intervals" with scenarios {
  before = one_per_line("101 102 103 104 105 106 107 108 109 110")
  after = one_per_line("100 202 203 204 205 206 207 208 209 210 211 212 213")
  stdout = """
    Before: 10 values
    After:  13 values

                    estimate  99.99% interval
    p50 before       105.000  none: too few trials for this level
    p50 after        207.000  none: too few trials for this level
    after - before   102.000  none: too few trials for this level
    after / before   1.97143  none: too few trials for this level

    Chance looked as extreme in 12 of 4,000 relabelings (p = 0.00325, seed 1).
    Verdict: none. There are too few ways to relabel these groups.

    Note: There are so few ways to relabel these groups that p can't settle below 0.000184.

    """
  expect resample(before, after, "--percentile 50 --alpha 0.0001 --budget 4000")
    == CommandResult { stdout }
}

test "the note on few ways goes by a median's least p for averages, even if alpha equals it"
    with scenarios {
  (alpha, is_noted) = each((0.2, true), (0.201, false))
  options = "--clusters --average --percentile 50 --alpha {alpha} --budget 100"
  before = with_ids("b", [[1, 1, 1], [4, 1, 1], [7, 1, 1]])
  after = with_ids("a", [[10, 1, 1], [13, 1, 1], [16, 1, 1]])
  expect resample(before, after, options).stdout.contains("p can't settle below 0.200.") == is_noted
}

test "repeated values don't hide a shift in the median" with scenarios {
  before = one_per_line("10 9 10 10 10 10 10 10 10 10 10 10 10 9 10 10 10 10 10 10 10")
  after = one_per_line("11 11 11 11 11 11 11 11 11 11 11 12 11 11 11 12 11 11 11 11 11")
  stdout = """
    Before: 21 values
    After:  21 values

                    estimate  95% interval
    p50 before       10.0000  10.0000 to 10.0000
    p50 after        11.0000  11.0000 to 11.0000
    after - before   1.00000  1.00000 to 1.00000
    after / before   1.10000  1.10000 to 1.10000
    The intervals come from 10,000 reweightings.

    Chance looked as extreme in 2,000 of 2,000 relabelings (p = 1.00, seed 1).
    Verdict: none. The p-value and the interval for the difference disagree.

    Note: A group's interval has no width. A change smaller than the step between its values may not show.
    Note: Relabeling can mislead about a percentile. Go by the interval.

    """
  expect resample(before, after, "--percentile 50") == CommandResult { stdout }
}

test "pairs that lie far apart don't hide a shift in the median" with scenarios {
  before = one_per_line("""
    job0,10 job1,20 job2,40 job3,80 job4,160 job5,320 job6,640 job7,1280 job8,2560 job9,5120
    job10,10240 job11,20480 job12,40960
    """)
  after = one_per_line("""
    job1,23 job10,10243 job9,5123 job5,323 job11,20483 job2,43 job3,83 job7,1283 job8,2563 job4,163
    job0,13 job6,643 job12,40963
    """)
  stdout = """
    Before: 13 values in 13 pairs
    After:  13 values in 13 pairs

                    estimate  95% interval
    p50 before           640  40.0 to 5120
    p50 after            643  43.0 to 5123
    after - before   3.00000  3.00000 to 3.00000
    after / before     1.005  1.001 to 1.075
    The intervals come from 10,000 reweightings.

    Chance looked as extreme in 2,000 of 2,000 relabelings (p = 1.00, seed 1).
    Verdict: none. The p-value and the interval for the difference disagree.

    Note: Relabeling can mislead about a percentile. Go by the interval.

    """
  expect resample(before, after, "--pairs --percentile 50") == CommandResult { stdout }
}
