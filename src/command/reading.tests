// How the command reads a line: its value, its id, and comments.
import server/scenarios { CommandResult }
import ../main { one_per_line, refusal, resample }
import ../sample { BadLine }

test "comments, blank lines, spaces and CR LF aren't values" with scenarios {
  expect resample("# ms\r\n 1.5 \r\n\r\n-2e0", "3\n").stdout
    .starts_with("Before: 2 values\nAfter:  1 value\n")
}

test "a file may have a byte order mark, and its values signs, exponents and bare points"
    with scenarios {
  set_time_limit(120s)
  before = one_per_line("\u{feff}-1.5 +2 -.25 3e-1 -2.75 0.5 -1 -0.8")
  after = one_per_line("1.25 -5E-1 2.5 +0.75 3. 0 -1.1 1.9")
  stdout = """
    Before: 8 values
    After:  8 values

                    estimate  92% interval
    mean before       -0.438  -1.50 to 0.567
    mean after         0.975  -0.117 to 2.08
    after - before      1.41  -0.117 to 2.90
    after / before  -2.22857  none: the mean before could be 0
    The intervals come from 6,250 reweightings.

    Chance looked as extreme in 4,678 of 64,000 relabelings (p = 0.0731, seed 7).
    Verdict: different. The p-value has settled below 0.08.

    """
  expect resample(before, after, "--seed 7 --alpha 0.08") == CommandResult { stdout }
}

test "a line that isn't one number is refused, and named" with scenarios {
  line = each("12ms", "1,5", "1 2", "nan")
  expect resample("1\n", "1\n\n{line}\n") == refusal("b:3: {BadLine.not_a_number.message}")
}

test "a file with no values is refused" with scenarios {
  (before, after, side) = each(("", "1", "before"), ("1", "# none\n", "after"))
  expect resample(before, after) == refusal("the {side} file has no values")
}

test "a comment that runs on past a carriage return is refused, and swallows no values"
    with scenarios {
  message =
    "b:3: this comment has more text after a carriage return: end each line with a line feed"
  expect resample("1\n2\n3\n4\n", "1\n2\n# note\r3\r4\r") == refusal(message)
}

test "a comment that runs on is refused in a file with ids too, whatever its text is"
    with scenarios {
  comment = each("# note\rx 3", "#\r# more", " # note\r\r \tx\r")
  options = each("--pairs", "--clusters --drop-above 9")
  expect resample("x 1\r\n{comment}\n", "y 2\n", options)
    == refusal("a:2: {BadLine.run_on_comment.message}")
}

test "a comment may have carriage returns before it, or with only white space after them"
    with scenarios {
  comment = each("# end\r", "# end\r\r\n", "# end\r \t\r\n", "\r# end\n")
  expect resample("1\n2\n{comment}", "3\n") == resample("1\n2\n", "3\n")
}

test "an id and its value may have spaces or a comma between them" with scenarios {
  expect resample("x 1\ny,2\nx\t3\n", "z , 4\n", "--clusters").stdout
    .starts_with("Before: 3 values in 2 clusters\nAfter:  1 value in 1 cluster\n")
}

test "a line with no id, or with more than an id and a value, is refused" with scenarios {
  (line, bad) = each(
    ("5", BadLine.no_id),
    (",5", BadLine.no_id),
    ("x 1,5", BadLine.not_a_number),
    ("x,,5", BadLine.not_a_number),
  )
  expect resample(line, "y 1", "--clusters") == refusal("a:1: {bad.message}")
}

test "a line whose id starts with # is refused, and not taken for a comment" with scenarios {
  message = "a:2: this could be a comment or a value: rename the id, or put a space after the #"
  expect resample("1 5\n#2 5.1\n3 6\n", "1 7\n#2 8.1\n3 9\n", "--pairs") == refusal(message)
}

test "any line that reads as a value and an id that starts with # is refused, in either file"
    with scenarios {
  line = each("#2,5.1", " \t#host\t-1e3 \r", "## 5", "#2 , .5")
  expect resample("x 1\n", "y 2\n\n{line}", "--clusters {each("", "--average")}")
    == refusal("b:3: {BadLine.hash_id.message}")
}

test "other comments aren't taken for ids, and no comment is if lines have no ids" with scenarios {
  line =
    each("#", "#2", "# 2 5.1", "# 5.1", "#,5.1", "#id,value", "#2 5.1 ms", "#2 nan", "#2 1e999")
  expect resample("{line}\nx 1\n", "x 2\n", "--pairs") == resample("x 1\n", "x 2\n", "--pairs")
  expect resample("{line}\n#2 5.1\n1\n", "2\n") == resample("1\n", "2\n")
}

test "a line with a semicolon and a decimal comma is refused, and not misread" with scenarios {
  message =
    "a:3: this has both a semicolon and a comma: use a decimal point, and a space after the id"
  (before, after) = ("h1 101.7\nh2,103.2\nh3;109,4\nh4 99.8\n", "g1 201.7\ng2 203.2\ng3 209.4\n")
  expect resample(before, after, "--clusters") == refusal(message)
}

test "any line with a semicolon and a comma is refused, in either file and with any options"
    with scenarios {
  line = each("web;1,12.5", "h3,109;4", "h3;109,4;ms", ",;")
  options = each("--pairs", "--clusters --average", "--pairs --percentile 50 --drop-above 1")
  expect resample("x 1\n", "x 2\n\n{line}", options)
    == refusal("b:3: {BadLine.decimal_comma.message}")
}

test "a comment may have a semicolon and a comma, and an id may have a semicolon" with scenarios {
  expect resample("# host; ms, warm\nweb;1 12.5\ndb,3\n", "db,4\nweb;1\t7\n", "--pairs")
    == resample("web 12.5\ndb 3\n", "db 4\nweb 7\n", "--pairs")
}

test "semicolons in comments and ids are read in a file with CR LF too" with scenarios {
  before = "# host; ms, warm\r\nweb;1 102.1\r\nweb;2 99.8\r\nweb;3 103.5\r\nweb;4 101.2\r\n"
    + "web;5 100.4\r\nweb;6 104.0\r\nweb;7 101.9\r\n# end\r \r\n"
  after = "# host,ms\r\ndb1,106.9\r\ndb2,105.2\r\ndb3,107.6\r\ndb4,104.8\r\n"
    + "db5,106.3\r\ndb6,108.4\r\ndb7,105.9\r\n# end\r"
  stdout = """
    Before: 7 values in 7 clusters
    After:  7 values in 7 clusters

                    estimate  95% interval
    mean before        101.8  100.5 to 103.2
    mean after         106.4  105.2 to 107.7
    after - before      4.60  2.78 to 6.43
    after / before     1.045  1.027 to 1.064
    The intervals come from 10,000 reweightings.

    Chance looked as extreme in 2 of 2,000 relabelings (p = 0.00150, seed 1).
    Verdict: different. The p-value has settled below 0.05.

    """
  expect resample(before, after, "--clusters") == CommandResult { stdout }
}
