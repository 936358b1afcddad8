// When an interval is missing or can't be trusted, and what the report says of it.
import server/scenarios { CommandResult }
import ../main { high, low, resample }

test "the report says why an interval is missing" with scenarios {
  (before, options, reason) = each(
    ("4", "", "a group has only one value, pair or cluster"),
    (low, "--budget 50", "too few trials for this level"),
    ("-1\n1\n", "", "the mean before could be 0"),
  )
  expect resample(before, high, options).stdout.contains("  none: {reason}\n")
}

test "five values are too few for a 95% interval, and six are enough" with scenarios {
  (before, is_warned) = each(("1\n2\n3\n4\n5\n", true), ("1\n2\n3\n4\n5\n6\n", false))
  expect resample(before, high).stdout.contains("the intervals are too narrow") == is_warned
}

test "an interval of 0 to 0 for a group of zeros comes with a warning" with scenarios {
  stdout = """
    Before: 5 values in 5 pairs
    After:  5 values in 5 pairs

                    estimate  93.75% interval
    mean before            0  0 to 0
    mean after          3.00  1.00 to 5.00
    after - before      3.00  1.00 to 5.00
    after / before      none  none: the mean before could be 0
    The intervals come from 2,000 reweightings.

    Chance looked as extreme in 129 of 2,000 relabelings (p = 0.0650, seed 1).
    Verdict: undecided. The budget ran out before the p-value settled on one side of 0.0625.

    Note: There are so few ways to relabel these groups that p can't settle below 0.0625.
    Note: A group shows no spread, so its interval has no width. Rare values may have been missed.

    """
  (before, after) = ("#id,value\n# 6 0\n1 0\n2 0\n3 0\n4 0\n5 0\n", "1 1\n2 2\n3 3\n4 4\n5 5\n")
  expect resample(before, after, "--pairs --alpha 0.0625 --budget 2000") == CommandResult { stdout }
}

test "a difference too large for an F64 is still reported" with scenarios {
  expect resample("-1.5e308\n-1.5e308\n", "1.5e308\n1.5e308\n").stdout
    .contains("3.00000e308 to 3.00000e308")
}
