// What --pairs, --clusters and --average do with the ids.
import server/scenarios
import ../main { high_triples, low_triples, refusal, resample }

test "pairs are matched by id, and show a shift that's lost among the values" with scenarios {
  before = List.filled_by(10, id => "{id} {100 * id}").join("\n")
  after = List.filled_by(10, id => "{id} {100 * id + 1}").reversed().join("\n")
  stdout = resample(before, after, "--pairs").stdout
  expect stdout.starts_with("Before: 10 values in 10 pairs\n")
  expect stdout.contains("1.00000 to 1.00000") and stdout.contains("Verdict: different.")
}

test "a pair needs both of its sides, with as many values on each" with scenarios {
  (after, message) = each(
    ("x 1", "pair y isn't in the after file"),
    ("x 1\ny 2\nz 3", "pair z isn't in the before file"),
    ("y 1\nx 2\ny 3", "pair y has more values in one file: try --average"),
  )
  expect resample("x 1\ny 2", after, "--pairs") == refusal(message)
}

test "a pair that's missing is named, when the others are in another order" with scenarios {
  expect resample("login 12.5\nsearch 40\ncart 22\n", "search 41\nlogin 13\n", "--pairs")
    == refusal("pair cart isn't in the after file")
}

test "a cluster can't be in both groups" with scenarios {
  expect resample("x 1\ny 2\n", "z 3\ny 4\n", "--clusters")
    == refusal("cluster y is in both files: rename one, or use --pairs")
}

test "the report counts the clusters that had none to trade with" with scenarios {
  (before, after) = ("a 1\nb 2\nb 3\n", "x 4\ny 5\ny 6\ny 7\n")
  expect resample(before, after, "--clusters").stdout.contains("Note: 2 clusters never moved")
  expect not resample(before, after, "--clusters --average").stdout.contains("never moved")
}

test "--average gives the report that the means themselves would" with scenarios {
  layout = each("--pairs", "--clusters")
  (x, y, z) = if layout == "--pairs" { ("a", "b", "c") } else { ("x", "y", "z") }
  averaged = resample(
    "a 1\na 2\nb 7\nc 1\nc 1\nc 1\nc 2\n",
    "{z} 4\n{x} 3\n{y} 9\n{y} 8\n",
    "{layout} --average",
  )
  by_hand = resample("a 1.5\nb 7\nc 1.25\n", "{z} 4\n{x} 3\n{y} 8.5\n", layout)
  expect averaged.stdout.starts_with("Before: 3 averages in 3 ")
  expect averaged.stdout.replace("averages", "values") == by_hand.stdout
}

test "averaging clusters of one size changes neither the count nor the verdict" with scenarios {
  options = "--clusters --budget 2000 {each("", "--average")}"
  stdout = resample(low_triples, high_triples, options).stdout
  expect stdout.contains("extreme in 188 of 2,000") and stdout.contains("Verdict: within chance.")
}
