test "numbers are aligned to the last place that any of them uses" {
  var digits = [150, -2, 0]
  expect align(edit digits, [-2, 0, 7]) == Scale { exponent: -1, magnitude: 35 }
  expect digits == [15, -20, 0]
}

test "a total beyond the limit is refused, even from the least Int" {
  var digits = [each(max_total, Int.max_value(), Int.min_value()), 1]
  expect align(edit digits, [0, 0]) is none
}
