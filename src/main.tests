// These tests run the real main on a simulated machine. Those here are about the command line, and
// those in command/ have a file for each other subject. They share this file's helpers and data.
import server/scenarios { CommandResult, run_command, start_command }
import ./plain

// Runs the command on two files, named a and b, with these contents.
pub fn resample(before: Str, after: Str, options: Str = "") -> CommandResult {
  var result = CommandResult {}
  scenarios.run(main, autostart: false, files: [("a", before), ("b", after)], () => {
    result = run_command("a b {options}")
  })

  result
}

pub fn refusal(message: Str) -> CommandResult {
  CommandResult { exit_code: 1, stderr: "resample: {message}\n" }
}

pub fn one_per_line(words: Str) -> Text { words.words().map(word => "{word}\n").join("") }

// A file with each cluster's lines together. An id is the prefix and the cluster's number.
pub fn with_ids(prefix: Str, clusters: [plain.Cluster]) -> Text {
  List
    .filled_by(clusters.size, id => clusters[id].map(value => "{prefix}{id} {value}\n").join(""))
    .join("")
}

pub const low = "1\n2\n3\n4\n5\n6\n7\n8\n"
pub const high = "11\n12\n13\n14\n15\n16\n17\n18\n"

// Relabeling these often gives a tie, and their means aren't whole numbers.
pub const low_triples = with_ids("b", [[4, 1, 1], [1, 1, 1], [1, 1, 1], [2, 1, 1], [1, 1, 1]])
pub const high_triples = with_ids("a", [[3, 1, 1], [3, 1, 1], [3, 1, 1], [3, 1, 1], [5, 1, 1]])

pub const fast = one_per_line("102.1 99.8 103.5 101.2 100.4 104.0 101.9 100.7 102.8 101.1")
pub const slow = one_per_line("106.9 105.2 107.6 104.8 106.3 108.4 105.9 107.1 106.5 105.5")

pub const fast_against_slow = """
  Before: 10 values
  After:  10 values

                  estimate  95% interval
  mean before        101.8  100.8 to 102.7
  mean after         106.4  105.6 to 107.3
  after - before      4.67  3.40 to 5.92
  after / before     1.046  1.033 to 1.059
  The intervals come from 10,000 reweightings.

  Chance looked as extreme in 0 of 2,000 relabelings (p = 0.000500, seed 1).
  Verdict: different. The p-value has settled below 0.05.

  """

test "a missing file, help, and a reader that goes away" with scenarios {
  scenarios.run(main, autostart: false, files: [("a", "1\n")], () => {
    expect run_command("a x")
      == CommandResult { exit_code: 2, stderr: "resample: \"x\": no such file or folder\n" }
    expect run_command("a").exit_code == 2
    expect run_command("--help").stdout.contains("usage")

    process = start_command("a a")
    process.close_output()
    expect process.wait_for_exit(1m) == 141
  })
}

test "an option that's out of range is refused" with scenarios {
  result =
    resample(low, high, each("--alpha 0", "--alpha 1", "--alpha nan", "--budget 0", "--seed -1"))
  expect result.exit_code == 2 and result.stdout == ""
}

test "the whole report" with scenarios {
  stdout = """
    Before: 8 values
    After:  8 values

                    estimate  95% interval
    mean before         4.50  2.33 to 6.50
    mean after          14.5  12.5 to 16.5
    after - before      10.0  7.00 to 13.0
    after / before      3.22  2.13 to 6.20
    The intervals come from 10,000 reweightings.

    Chance looked as extreme in 0 of 2,000 relabelings (p = 0.000500, seed 1).
    Verdict: different. The p-value has settled below 0.05.

    """
  expect resample(low, high) == CommandResult { stdout }
}

test "the report says why an interval is missing" with scenarios {
  (before, options, reason) = each(
    ("4", "", "a group has only one value, pair or cluster"),
    (low, "--budget 50", "too few trials for this level"),
    ("-1\n1\n", "", "the mean before could be 0"),
  )
  expect resample(before, high, options).stdout.contains("  none: {reason}\n")
}

test "five values are too few for a 95% interval, and six are enough" with scenarios {
  (before, is_warned) = each(("1\n2\n3\n4\n5\n", true), ("1\n2\n3\n4\n5\n6\n", false))
  expect resample(before, high).stdout.contains("the intervals are too narrow") == is_warned
}

test "a difference too large for an F64 is still reported" with scenarios {
  expect resample("-1.5e308\n-1.5e308\n", "1.5e308\n1.5e308\n").stdout
    .contains("3.00000e308 to 3.00000e308")
}

test "a cluster can't be in both groups" with scenarios {
  expect resample("x 1\ny 2\n", "z 3\ny 4\n", "--clusters")
    == refusal("cluster y is in both files: rename one, or use --pairs")
}

test "pairs are matched by id, and show a shift that's lost among the values" with scenarios {
  before = List.filled_by(10, id => "{id} {100 * id}").join("\n")
  after = List.filled_by(10, id => "{id} {100 * id + 1}").reversed().join("\n")
  stdout = resample(before, after, "--pairs").stdout
  expect stdout.starts_with("Before: 10 values in 10 pairs\n")
  expect stdout.contains("1.00000 to 1.00000") and stdout.contains("Verdict: different.")
}

test "a pair needs both of its sides, with as many values on each" with scenarios {
  (after, message) = each(
    ("x 1", "pair y isn't in the after file"),
    ("x 1\ny 2\nz 3", "pair z isn't in the before file"),
    ("y 1\nx 2\ny 3", "pair y has more values in one file: try --average"),
  )
  expect resample("x 1\ny 2", after, "--pairs") == refusal(message)
}

test "--pairs and --clusters don't go together" with scenarios {
  result = resample("x 1", "x 2", "--pairs --clusters")
  expect result.exit_code == 2 and result.stderr.contains("give either --pairs or --clusters")
}

test "--average gives the report that the means themselves would" with scenarios {
  layout = each("--pairs", "--clusters")
  (x, y, z) = if layout == "--pairs" { ("a", "b", "c") } else { ("x", "y", "z") }
  averaged = resample(
    "a 1\na 2\nb 7\nc 1\nc 1\nc 1\nc 2\n",
    "{z} 4\n{x} 3\n{y} 9\n{y} 8\n",
    "{layout} --average",
  )
  by_hand = resample("a 1.5\nb 7\nc 1.25\n", "{z} 4\n{x} 3\n{y} 8.5\n", layout)
  expect averaged.stdout.starts_with("Before: 3 averages in 3 ")
  expect averaged.stdout.replace("averages", "values") == by_hand.stdout
}

test "averaging clusters of one size changes neither the count nor the verdict" with scenarios {
  options = "--clusters --budget 2000 {each("", "--average")}"
  stdout = resample(low_triples, high_triples, options).stdout
  expect stdout.contains("extreme in 188 of 2,000") and stdout.contains("Verdict: within chance.")
}

test "--average needs ids" with scenarios {
  result = resample("1", "2", "--average")
  expect result.exit_code == 2 and result.stderr.contains("--average needs --pairs or --clusters")
}

test "the report counts the clusters that had none to trade with" with scenarios {
  (before, after) = ("a 1\nb 2\nb 3\n", "x 4\ny 5\ny 6\ny 7\n")
  expect resample(before, after, "--clusters").stdout.contains("Note: 2 clusters never moved")
  expect not resample(before, after, "--clusters --average").stdout.contains("never moved")
}

test "an interval of 0 to 0 for a group of zeros comes with a warning" with scenarios {
  stdout = """
    Before: 5 values in 5 pairs
    After:  5 values in 5 pairs

                    estimate  93.75% interval
    mean before            0  0 to 0
    mean after          3.00  1.00 to 5.00
    after - before      3.00  1.00 to 5.00
    after / before      none  none: the mean before could be 0
    The intervals come from 2,000 reweightings.

    Chance looked as extreme in 129 of 2,000 relabelings (p = 0.0650, seed 1).
    Verdict: undecided. The budget ran out before the p-value settled on one side of 0.0625.

    Note: There are so few ways to relabel these groups that p can't settle below 0.0625.
    Note: A group shows no spread, so its interval has no width. Rare values may have been missed.

    """
  (before, after) = ("#id,value\n# 6 0\n1 0\n2 0\n3 0\n4 0\n5 0\n", "1 1\n2 2\n3 3\n4 4\n5 5\n")
  expect resample(before, after, "--pairs --alpha 0.0625 --budget 2000") == CommandResult { stdout }
}

test "a wrong percentile is refused, and the option is named" with scenarios {
  result =
    resample("1\n2\n", "3\n4\n", "--percentile {each("100", "0", "-5", "5e1", "99.9999", "")}")
  expect result.exit_code == 2 and result.stdout == "" and result.stderr.contains("--percentile")
}

test "a wrong limit is refused, and the option is named" with scenarios {
  result = resample(low, high, "--drop-above {each("5s", "5,000", "nan", "inf", "1e309", "")}")
  expect result.exit_code == 2 and result.stdout == "" and result.stderr.contains("--drop-above")
}
