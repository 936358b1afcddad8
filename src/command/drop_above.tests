// Leaving out timeouts, with --drop-above.
import server/scenarios { CommandResult }
import ../main { one_per_line, refusal, resample }

const fast = one_per_line("102.1 99.8 103.5 101.2 100.4 104.0 101.9 100.7 102.8 101.1")
const slow = one_per_line("106.9 105.2 107.6 104.8 106.3 108.4 105.9 107.1 106.5 105.5")

const fast_against_slow = """
  Before: 10 values
  After:  10 values

                  estimate  95% interval
  mean before        101.8  100.8 to 102.7
  mean after         106.4  105.6 to 107.3
  after - before      4.67  3.40 to 5.92
  after / before     1.046  1.033 to 1.059
  The intervals come from 10,000 reweightings.

  Chance looked as extreme in 0 of 2,000 relabelings (p = 0.000500, seed 1).
  Verdict: different. The p-value has settled below 0.05.

  """

test "timeouts are left out, and counted" with scenarios {
  before = fast.replace("99.8", "30000\n99.8").replace("101.9", "30000\n101.9")
  stdout = "{fast_against_slow}\nNote: Values above 5000 were left out: 2 before, 0 after.\n"
  expect resample(before, slow, "--drop-above 5000") == CommandResult { stdout }
}

test "there's no note if no value is above the limit" with scenarios {
  expect resample(fast, slow, "--drop-above 108.4") == CommandResult { stdout: fast_against_slow }
}

test "a value is compared with the limit as it's written, and may equal it" with scenarios {
  before = one_per_line("940 1000.0 955 1000.00000000000001 910 985 970 925")
  after = one_per_line("960 1e3 1000 930 1001 990 975 945 2e3")
  stdout = """
    Before: 7 values
    After:  7 values

                    estimate  95% interval
    mean before          955  925 to 985
    mean after           971  945 to 997
    after - before      16.4  -22.5 to 55.0
    after / before     1.017  0.977 to 1.060
    The intervals come from 10,000 reweightings.

    Chance looked as extreme in 714 of 2,000 relabelings (p = 0.357, seed 1).
    Verdict: within chance. The p-value has settled above 0.05.

    Note: Values above 1e3 were left out: 1 before, 2 after.

    """
  expect resample(before, after, "--drop-above 1e3") == CommandResult { stdout }
}

test "a limit may have a sign, and the note has it as it was typed" with scenarios {
  limit = each("-2", "-.2E1", "-2.", "+00.50")
  expect resample("-3\n-2\n" + "1\n".repeat(1200), "-4\n", "--drop-above {limit}").stdout
    .contains("\n\nNote: Values above {limit} were left out: 1,200 before, 0 after.\n")
}

test "a huge marker causes no rounding, and its note comes first" with scenarios {
  after = slow.replace("107.6", "18446744073709551615")
  stdout = """
    Before: 10 values
    After:  9 values

                    estimate  95% interval
    p50 before       101.200  none: too few values for this percentile
    p50 after        106.300  none: too few values for this percentile
    after - before   5.10000  none: too few values for this percentile
    after / before   1.05040  none: too few values for this percentile

    Chance looked as extreme in 5 of 2,000 relabelings (p = 0.00300, seed 1).
    Verdict: none. There are too few values for this percentile.

    Note: Values above 5000 were left out: 0 before, 1 after.
    Note: p50 needs at least 10 values in each group.

    """
  expect resample(fast, after, "--percentile 50 --drop-above 5000") == CommandResult { stdout }
}

test "values are left out before they're averaged" with scenarios {
  before = one_per_line(
    "b1,100 b2,103 b1,102 b3,30000 b4,99 b2,30000 b5,104 b6,98 b6,101 b7,102 b8,100 b3,30000"
  )
  after = one_per_line("a1,105 a2,30000 a2,103 a2,108 a3,107 a4,101 a5,106 a6,104 a6,109 a7,103")
  stdout = """
    Before: 7 averages in 7 clusters
    After:  7 averages in 7 clusters

                    estimate  95% interval
    mean before        101.2  99.5 to 103.0
    mean after         104.9  103.0 to 106.5
    after - before      3.64  0.833 to 6.00
    after / before     1.036  1.008 to 1.060
    The intervals come from 10,000 reweightings.

    Chance looked as extreme in 18 of 2,000 relabelings (p = 0.00950, seed 1).
    Verdict: different. The p-value has settled below 0.05.

    Note: Values above 5000 were left out: 3 before, 1 after.

    """
  expect resample(before, after, "--clusters --average --drop-above 5000")
    == CommandResult { stdout }
}

test "a group that's left with nothing is refused, and the option is named" with scenarios {
  (before, after, side) = each((fast, slow, "after"), (slow, fast, "before"))
  expect resample(before, after, "--drop-above 104")
    == refusal("--drop-above leaves no values in the {side} file")
}

test "a mistake is refused just as it is with no limit, even on a line that would be left out"
    with scenarios {
  (before, after, options) = each(
    ("h1 100\nh2 103\nh3 99\nhost7 101\n", "h4 105\nhost7 30000\nh5 107\n", "--clusters"),
    ("x 1\ny 30000", "y 30000", "--clusters"),
    ("x 1\n#2 30000", "y 1", "--clusters"),
    ("x 1\n30000", "y 1", "--clusters"),
    ("1\n30000ms", "1", ""),
    ("1\n1e309", "1", ""),
    ("30000", "# none", ""),
    ("x 1\ny 30000", "x 1", "--pairs"),
    ("x 30000", "x 1\ny 30000", "--pairs --average"),
    ("x 1\nx 30000", "x 1", "--pairs"),
  )
  refused = resample(before, after, options)
  expect refused.exit_code == 1
  expect resample(before, after, "{options} --drop-above 5000") == refused
}

// The report, with these notes ahead of any that it has.
fn with_notes(result: CommandResult, notes: [Str]) -> CommandResult {
  (top, others) = result.stdout.cut_text("\nNote: ")
  added = notes.map(note => "Note: {note}\n").join("")
  CommandResult { stdout: "{top}\n{added}{others.map(rest => "Note: {rest}") else ""}" }
}

test "the report is the one for the values that remain, with any other options" with scenarios {
  layout = each("--pairs", "--clusters")
  options = "{layout} {each("", "--average")} {each("", "--percentile 50")} --budget 300 --seed 7"
  (x, y, z) = if layout == "--pairs" { ("a", "b", "c") } else { ("x", "y", "z") }
  (before, after) = ("b 7\nc 1\na 2\nc 5\n", "{z} 4\n{x} 3\n{z} 9\n{y} 8\n")
  by_hand = resample(before, after, options)
  expect resample("a 1e30\n{before}", "{x} 9.01\n{after}", "{options} --drop-above 9")
    == with_notes(by_hand, ["Values above 9 were left out: 1 before, 1 after."])
  expect resample(before, after, "{options} --drop-above 9") == by_hand
}

test "a pair that loses one side loses the other, and that's noted" with scenarios {
  options = "--pairs {each("", "--average")} {each("", "--percentile 50")} --budget 300"
  (before, after) = ("a 1\nb 99\nc 3\nd 99\ne 5\nf 6", "f 9\ne 99\nd 99\nc 4\nb 7\na 3")
  notes = [
    "Values above 50 were left out: 2 before, 2 after.",
    "So were others, to keep each pair's sides matched: 1 before, 1 after.",
  ]
  expect resample(before, after, "{options} --drop-above 50")
    == with_notes(resample("a 1\nc 3\nf 6", "f 9\nc 4\na 3", options), notes)
}

test "a value that's left out takes the one that it goes with, unless they're averaged"
    with scenarios {
  (before, after) = ("a 99\na 1\na 2\nb 3\nb 4", "a 9\na 5\na 6\nb 7\nb 8")
  above = "Values above 50 were left out: 1 before, 0 after."
  unmatched = "So were others, to keep each pair's sides matched: 0 before, 1 after."
  rest = "a 1\na 2\nb 3\nb 4"
  expect resample(before, after, "--pairs --drop-above 50")
    == with_notes(resample(rest, "a 5\na 6\nb 7\nb 8", "--pairs"), [above, unmatched])
  expect resample(before, after, "--pairs --average --drop-above 50")
    == with_notes(resample(rest, after, "--pairs --average"), [above])
}

test "an averaged pair only goes if one of its sides has nothing left" with scenarios {
  before = one_per_line("""
    a,120 a,30000 a,100 b,131 b,111 c,30000 d,140 d,118 e,98 f,105 f,107 g,150 g,30000 h,88 h,92
    i,101
    """)
  after = one_per_line("""
    i,104 i,106 h,95 g,153 g,157 f,30000 f,110 e,103 d,131 d,133 d,135 c,77 c,79 b,124 a,113 a,115
    """)
  stdout = """
    Before: 8 averages in 8 pairs
    After:  8 averages in 8 pairs

                    estimate  95% interval
    mean before          113  98.0 to 129
    mean after           117  103 to 133
    after - before      4.25  3.67 to 5.00
    after / before     1.038  1.031 to 1.047
    The intervals come from 10,000 reweightings.

    Chance looked as extreme in 13 of 2,000 relabelings (p = 0.00700, seed 1).
    Verdict: different. The p-value has settled below 0.05.

    Note: Values above 5000 were left out: 3 before, 1 after.
    Note: So were others, to keep each pair's sides matched: 0 before, 2 after.

    """
  expect resample(before, after, "--pairs --average --drop-above 5000") == CommandResult { stdout }
}

test "a limit that leaves no pair is refused" with scenarios {
  expect resample("a 1\nb 99", "a 99\nb 2", "--pairs {each("", "--average")} --drop-above 50")
    == refusal("--drop-above leaves no pair with a value in both files")
}

test "a limit is refused if each side of a pair has a value left, but from different runs"
    with scenarios {
  expect resample("a 1\na 30000\n", "a 30000\na 2\n", "--pairs --drop-above 5000")
    == refusal("--drop-above leaves no pair with a value in both files")
}

test "a timeout among runs that speed up doesn't make up a difference" with scenarios {
  var before = "", after = ""
  for id in 1..=10 {
    before.add("p{id} {120 + id}\np{id} {110 + id}\np{id} {100 + id}\n")
    after.add("p{id} {120 + id}\np{id} 30000\np{id} {100 + id}\n")
  }

  stdout = """
    Before: 20 values in 10 pairs
    After:  20 values in 10 pairs

                    estimate  95% interval
    mean before        115.5  113.3 to 117.7
    mean after         115.5  113.3 to 117.7
    after - before         0  0 to 0
    after / before   1.00000  1.00000 to 1.00000
    The intervals come from 10,000 reweightings.

    Chance looked as extreme in 2,000 of 2,000 relabelings (p = 1.00, seed 1).
    Verdict: within chance. The p-value has settled above 0.05.

    Note: Values above 5000 were left out: 0 before, 10 after.
    Note: So were others, to keep each pair's sides matched: 10 before, 0 after.

    """
  expect resample(before, after, "--pairs --drop-above 5000") == CommandResult { stdout }
}

test "runs are matched within their id, wherever its lines are in each file" with scenarios {
  before = one_per_line("""
    q1,30000 q1,104 q1,101 q2,151 q2,30000 q2,98 q3,148 q3,103 q3,100 q4,30000 q4,30000 q4,102
    q5,155 q5,107 q5,103 q6,146 q6,99 q6,97 q7,153 q7,105 q7,30000 q8,150 q8,102 q8,99
    q9,149 q9,101 q9,100
    """)
  after = one_per_line("""
    q9,151 q8,157 q7,156 q6,30000 q5,161 q4,157 q3,30000 q2,154 q1,158
    q9,108 q8,105 q7,30000 q6,104 q5,110 q4,108 q3,105 q2,30000 q1,109
    q9,104 q8,101 q7,107 q6,99 q5,109 q4,30000 q3,106 q2,103 q1,104
    """)
  stdout = """
    Before: 18 values in 8 pairs
    After:  18 values in 8 pairs

                    estimate  95% interval
    mean before          115  103 to 126
    mean after           119  107 to 129
    after - before      4.11  3.67 to 4.50
    after / before    1.0357  1.0307 to 1.0392
    The intervals come from 10,000 reweightings.

    Chance looked as extreme in 13 of 2,000 relabelings (p = 0.00700, seed 1).
    Verdict: different. The p-value has settled below 0.05.

    Note: Values above 5000 were left out: 5 before, 5 after.
    Note: So were others, to keep each pair's sides matched: 4 before, 4 after.

    """
  expect resample(before, after, "--pairs --drop-above 5000") == CommandResult { stdout }
}

test "both notes on what was left out come before one on a withheld verdict" with scenarios {
  before = one_per_line("""
    a,10 a,12 b,14 b,11 c,30000 c,13 d,9 d,15 e,12 e,12 f,16 f,10 g,11 g,13 h,14 h,9
    """)
  after = one_per_line("""
    h,17 g,15 f,19 e,14 d,12 c,16 b,18 a,13 h,13 g,16 f,30000 e,17 d,19 c,15 b,14 a,16
    """)
  stdout = """
    Before: 14 values in 8 pairs
    After:  14 values in 8 pairs

                    estimate  95% interval
    p50 before          12.0  10.0 to 14.0
    p50 after           15.0  13.0 to 17.0
    after - before      3.00  2.00 to 5.00
    after / before      1.25  1.15 to 1.42
    The intervals come from 10,000 reweightings.

    Chance looked as extreme in 223 of 2,000 relabelings (p = 0.112, seed 1).
    Verdict: none. The p-value and the interval for the difference disagree.

    Note: Values above 5000 were left out: 1 before, 1 after.
    Note: So were others, to keep each pair's sides matched: 1 before, 1 after.
    Note: Relabeling can mislead about a percentile. Go by the interval.

    """
  expect resample(before, after, "--pairs --percentile 50 --drop-above 5000")
    == CommandResult { stdout }
}
