// These tests run the real main on a simulated machine. Those here are about the command line, and
// those in command/ have a file for each other subject. They share this file's helpers and data.
import server/scenarios { CommandResult, run_command, start_command }
import ./plain

// Runs the command on two files, named a and b, with these contents.
pub fn resample(before: Str, after: Str, options: Str = "") -> CommandResult {
  var result = CommandResult {}
  scenarios.run(main, autostart: false, files: [("a", before), ("b", after)], () => {
    result = run_command("a b {options}")
  })

  result
}

pub fn refusal(message: Str) -> CommandResult {
  CommandResult { exit_code: 1, stderr: "resample: {message}\n" }
}

pub fn one_per_line(words: Str) -> Text { words.words().map(word => "{word}\n").join("") }

// A file with each cluster's lines together. An id is the prefix and the cluster's number.
pub fn with_ids(prefix: Str, clusters: [plain.Cluster]) -> Text {
  List
    .filled_by(clusters.size, id => clusters[id].map(value => "{prefix}{id} {value}\n").join(""))
    .join("")
}

pub const low = "1\n2\n3\n4\n5\n6\n7\n8\n"
pub const high = "11\n12\n13\n14\n15\n16\n17\n18\n"

// Relabeling these often gives a tie, and their means aren't whole numbers.
pub const low_triples = with_ids("b", [[4, 1, 1], [1, 1, 1], [1, 1, 1], [2, 1, 1], [1, 1, 1]])
pub const high_triples = with_ids("a", [[3, 1, 1], [3, 1, 1], [3, 1, 1], [3, 1, 1], [5, 1, 1]])

test "the report has the groups, the estimates, the count and the verdict" with scenarios {
  stdout = """
    Before: 8 values
    After:  8 values

                    estimate  95% interval
    mean before         4.50  2.33 to 6.50
    mean after          14.5  12.5 to 16.5
    after - before      10.0  7.00 to 13.0
    after / before      3.22  2.13 to 6.20
    The intervals come from 10,000 reweightings.

    Chance looked as extreme in 0 of 2,000 relabelings (p = 0.000500, seed 1).
    Verdict: different. The p-value has settled below 0.05.

    """
  expect resample(low, high) == CommandResult { stdout }
}

test "a missing file, help, and a reader that goes away each get their own answer" with scenarios {
  scenarios.run(main, autostart: false, files: [("a", "1\n")], () => {
    expect run_command("a x")
      == CommandResult { exit_code: 2, stderr: "resample: \"x\": no such file or folder\n" }
    expect run_command("a").exit_code == 2
    expect run_command("--help").stdout.contains("usage")

    process = start_command("a a")
    process.close_output()
    expect process.wait_for_exit(1m) == 141
  })
}

test "an option that's out of range is refused" with scenarios {
  result =
    resample(low, high, each("--alpha 0", "--alpha 1", "--alpha nan", "--budget 0", "--seed -1"))
  expect result.exit_code == 2 and result.stdout == ""
}

test "--pairs and --clusters don't go together" with scenarios {
  result = resample("x 1", "x 2", "--pairs --clusters")
  expect result.exit_code == 2 and result.stderr.contains("give either --pairs or --clusters")
}

test "--average needs ids" with scenarios {
  result = resample("1", "2", "--average")
  expect result.exit_code == 2 and result.stderr.contains("--average needs --pairs or --clusters")
}

test "a wrong percentile is refused, and the option is named" with scenarios {
  result =
    resample("1\n2\n", "3\n4\n", "--percentile {each("100", "0", "-5", "5e1", "99.9999", "")}")
  expect result.exit_code == 2 and result.stdout == "" and result.stderr.contains("--percentile")
}

test "a wrong limit is refused, and the option is named" with scenarios {
  result = resample(low, high, "--drop-above {each("5s", "5,000", "nan", "inf", "1e309", "")}")
  expect result.exit_code == 2 and result.stdout == "" and result.stderr.contains("--drop-above")
}
