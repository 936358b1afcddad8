// Values that have too many digits to be kept exactly.
import server/scenarios { CommandResult }
import ../main { resample }

test "the report says when values were rounded" with scenarios {
  expect resample("1.5\n", "0.0010488033294677734\n").stdout
    .contains("Note: Values were rounded to the nearest 1e-17.\n")
}

test "an average that has to be rounded is reported" with scenarios {
  expect resample("a 1\na 1\na 0\n", "b 1\n", "--clusters --average").stdout
    .contains("Note: Values were rounded to the nearest 1e-17.\n")
}

// A hundred events, a second apart, as stamped in nanoseconds by a clock that's this far ahead.
fn timestamps(ahead: Int) -> Text {
  List
    .filled_by(100, at => "e{at} {1_799_290_000_000_000_000 + at * 1_000_000_007 + ahead}\n")
    .join("")
}

test "a shift in the last place that's kept isn't called within chance" with scenarios {
  stdout = resample(timestamps(0), timestamps(3000), "--pairs").stdout
  expect stdout.contains("3000.00 to 3000.00") and not stdout.contains("within chance")
  expect stdout.ends_with("""
    Verdict: none. Rounding left too few digits of the difference.

    Note: Values were rounded to the nearest 1e3.
    Note: So p may be far too high. Subtract an offset from every value, and try again.

    """)
}

test "rounded values get a verdict if they differ by many units, and none if alike" with scenarios {
  (ahead, verdict) = each((0, "none"), (1_000_000, "different"))
  stdout = resample(timestamps(0), timestamps(ahead), "--pairs").stdout
  expect stdout.contains("Verdict: {verdict}.") and stdout.contains("too high") == (ahead == 0)
}

fn stamps_at(offsets: [Int]) -> Text {
  offsets.map(offset => "{1_800_000_000_000_000_000 + offset}\n").join("")
}

// Compares two groups of nanosecond timestamps, which are rounded to the nearest 100.
fn resample_overlapping_stamps(step: Int) -> CommandResult {
  resample(
    stamps_at([0, 3, 5, 8, 9, 12, 14, 17, 19, 21].map(steps => 1 + steps * step)),
    stamps_at([1, 2, 6, 7, 10, 11, 15, 16, 20, 22].map(steps => 1 + steps * step)),
  )
}

test "rounding is too coarse for an interval of hundreds of units" with scenarios {
  stdout = """
    Before: 10 values
    After:  10 values

                               estimate  95% interval
    mean before     1.80000000000011e18  1.80000000000006e18 to 1.80000000000016e18
    mean after      1.80000000000011e18  1.80000000000006e18 to 1.80000000000016e18
    after - before                 2000  -71000 to 74000
    after / before     1.00000000000000  0.999999999999961 to 1.00000000000004
    The intervals come from 10,000 reweightings.

    Chance looked as extreme in 1,941 of 2,000 relabelings (p = 0.971, seed 1).
    Verdict: none. Rounding left too few digits of the difference.

    Note: Values were rounded to the nearest 1e2.
    Note: So p may be far too high. Subtract an offset from every value, and try again.

    """
  expect resample_overlapping_stamps(10_000) == CommandResult { stdout }
}

test "rounding isn't too coarse for an interval of thousands of units, around a small difference"
    with scenarios {
  stdout = """
    Before: 10 values
    After:  10 values

                              estimate  95% interval
    mean before     1.8000000000011e18  1.8000000000006e18 to 1.8000000000016e18
    mean after      1.8000000000011e18  1.8000000000006e18 to 1.8000000000016e18
    after - before               20000  -710000 to 740000
    after / before    1.00000000000001  0.99999999999961 to 1.00000000000041
    The intervals come from 10,000 reweightings.

    Chance looked as extreme in 1,941 of 2,000 relabelings (p = 0.971, seed 1).
    Verdict: within chance. The p-value has settled above 0.05.

    Note: Values were rounded to the nearest 1e2.

    """
  expect resample_overlapping_stamps(100_000) == CommandResult { stdout }
}

test "rounding is too coarse for a difference that's rounded away altogether" with scenarios {
  stdout = """
    Before: 10 values
    After:  10 values

                      estimate  95% interval
    mean before     1.80000e18  1.80000e18 to 1.80000e18
    mean after      1.80000e18  1.80000e18 to 1.80000e18
    after - before           0  0 to 0
    after / before     1.00000  1.00000 to 1.00000
    The intervals come from 10,000 reweightings.

    Chance looked as extreme in 2,000 of 2,000 relabelings (p = 1.00, seed 1).
    Verdict: none. Rounding left too few digits of the difference.

    Note: Values were rounded to the nearest 1e2.
    Note: So p may be far too high. Subtract an offset from every value, and try again.
    Note: A group shows no spread, so its interval has no width. Rare values may have been missed.

    """
  (before, after) = (List.filled_by(10, at => at), List.filled_by(10, at => at + 20))
  expect resample(stamps_at(before), stamps_at(after)) == CommandResult { stdout }
}

test "a huge outlier rounds a median's difference away, and gets no verdict" with scenarios {
  (before, after) = ("1\n2\n".repeat(10) + "1e20\n", "11\n12\n".repeat(10) + "12\n")
  expect resample(before, after, "--percentile 50 --budget 300").stdout
    .contains("\nVerdict: none. Rounding left too few digits of the difference.\n")
}
