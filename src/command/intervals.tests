// When an interval is missing or can't be trusted, and what the report says of it.
import server/scenarios { CommandResult }
import ../main { high, low, one_per_line, resample }

test "the report says why an interval is missing" with scenarios {
  (before, options, reason) = each(
    ("4", "", "a group has only one value, pair or cluster"),
    (low, "--budget 50", "too few trials for this level"),
    ("-1\n1\n", "", "the mean before could be 0"),
  )
  expect resample(before, high, options).stdout.contains("  none: {reason}\n")
}

test "a group of one value gets no intervals, but can get a verdict" with scenarios {
  before = "250\n"
  after = one_per_line("""
    201 198 205 199 203 197 202 204 200 196 206 195 207 194 208 193 209 192 210 191 211 190 212
    189 213 188 214 187 215
    """)
  stdout = """
    Before: 1 value
    After:  29 values

                    estimate  95% interval
    mean before      250.000  none: a group has only one value, pair or cluster
    mean after       201.000  none: a group has only one value, pair or cluster
    after - before  -49.0000  none: a group has only one value, pair or cluster
    after / before  0.804000  none: a group has only one value, pair or cluster

    Chance looked as extreme in 124 of 4,000 relabelings (p = 0.0312, seed 1).
    Verdict: different. The p-value has settled below 0.05.

    """
  expect resample(before, after) == CommandResult { stdout }
}

test "five values are too few for a 95% interval, and six are enough" with scenarios {
  (before, is_warned) = each(("1\n2\n3\n4\n5\n", true), ("1\n2\n3\n4\n5\n6\n", false))
  expect resample(before, high).stdout.contains("the intervals are too narrow") == is_warned
}

test "an interval of 0 to 0 for a group of zeros comes with a warning" with scenarios {
  stdout = """
    Before: 5 values in 5 pairs
    After:  5 values in 5 pairs

                    estimate  93.75% interval
    mean before            0  0 to 0
    mean after          3.00  1.00 to 5.00
    after - before      3.00  1.00 to 5.00
    after / before      none  none: the mean before could be 0
    The intervals come from 2,000 reweightings.

    Chance looked as extreme in 129 of 2,000 relabelings (p = 0.0650, seed 1).
    Verdict: undecided. The budget ran out before the p-value settled on one side of 0.0625.

    Note: There are so few ways to relabel these groups that p can't settle below 0.0625.
    Note: A group shows no spread, so its interval has no width. Rare values may have been missed.

    """
  (before, after) = ("#id,value\n# 6 0\n1 0\n2 0\n3 0\n4 0\n5 0\n", "1 1\n2 2\n3 3\n4 4\n5 5\n")
  expect resample(before, after, "--pairs --alpha 0.0625 --budget 2000") == CommandResult { stdout }
}

test "a difference too large for an F64 is still reported" with scenarios {
  expect resample("-1.5e308\n-1.5e308\n", "1.5e308\n1.5e308\n").stdout
    .contains("3.00000e308 to 3.00000e308")
}
