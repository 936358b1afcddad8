// These tests run the real main on a simulated machine.
import server/scenarios { CommandResult, run_command, start_command }

// Runs the command on two files, named a and b, with these contents.
fn resample(before: Str, after: Str, options: Str = "") -> CommandResult {
  var result = CommandResult {}
  scenarios.run(main, autostart: false, files: [("a", before), ("b", after)], () => {
    result = run_command("a b {options}")
  })

  result
}

fn refusal(message: Str) -> CommandResult {
  CommandResult { exit_code: 1, stderr: "resample: {message}\n" }
}

test "comments, blank lines, spaces and CR LF aren't values" with scenarios {
  expect resample("# ms\r\n 1.5 \r\n\r\n-2e0", "3\n").stdout
    .starts_with("Before: 2 values\nAfter:  1 value\n")
}

test "a line that isn't one number is refused, and named" with scenarios {
  line = each("12ms", "1,5", "1 2", "nan")
  expect resample("1\n", "1\n\n{line}\n") == refusal("b:3: {BadLine.not_a_number.message}")
}

test "a file with no values is refused" with scenarios {
  (before, after, side) = each(("", "1", "before"), ("1", "# none\n", "after"))
  expect resample(before, after) == refusal("the {side} file has no values")
}

test "the report says when values were rounded" with scenarios {
  expect resample("1.5\n", "0.0010488033294677734\n").stdout
    .contains("Note: Values were rounded to the nearest 1e-17.\n")
}

test "a missing file, help, and a reader that goes away" with scenarios {
  scenarios.run(main, autostart: false, files: [("a", "1\n")], () => {
    expect run_command("a x")
      == CommandResult { exit_code: 2, stderr: "resample: \"x\": no such file or folder\n" }
    expect run_command("a").exit_code == 2
    expect run_command("--help").stdout.contains("usage")

    process = start_command("a a")
    process.close_output()
    expect process.wait_for_exit(1m) == 141
  })
}
