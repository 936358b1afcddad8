fn scaled(texts: [Str]) -> Scaled {
  scale(texts.map(text => parse(text) else panic("the test's numbers are valid")))
}

test parse {
  "12"         => Number { digits: 12, exponent: 0 }
  "-.50"       => Number { digits: -5, exponent: -1 }
  "+001200"    => Number { digits: 12, exponent: 2 }
  "1.5E-3"     => Number { digits: 15, exponent: -4 }
  "1e+308"     => Number { digits: 1, exponent: 308 }
  "-0.0e99999" => Number { digits: 0, exponent: 0 }
}

test "what isn't a number in range is refused" {
  text = each("", "-", ".", "1e", "1.2.3", "1,5", "12ms", "0x10", "nan", "inf", "1e309", "1e-400")
  expect parse(text) is none
}

test "a number reads back as it was written" (digits: Int, exponent: i8) {
  number = parse("{digits}e{exponent}") else panic("that's a number")
  expect number.in_units_of(exponent) == i128(digits)
}

test "values share the last place that any of them uses" {
  expect scaled(["0.1", "-2", "0", "3e-2"])
    == Scaled { values: [10, -200, 0, 3], exponent: -2, is_rounded: false }
  expect scaled(["0", "0"]) == Scaled { values: [0, 0], exponent: 0, is_rounded: false }
  expect scaled(["1e300", "25e299"])
    == Scaled { values: [10, 25], exponent: 299, is_rounded: false }
}

test "whole numbers that an F64 can't tell apart stay apart" {
  expect scaled(["9007199254740993", "9007199254740992"]).values
    == [9007199254740993, 9007199254740992]
}

test "values are rounded only if their total doesn't fit, and that's reported" {
  expect not scaled(["999999999999999999", "-1"]).is_rounded
  expect scaled(["999999999999999999", "-6"])
    == Scaled { values: [100_000_000_000_000_000, -1], exponent: 1, is_rounded: true }
  expect scaled(["1e300", "1e-300"])
    == Scaled { values: [max_total, 0], exponent: 282, is_rounded: true }
}

test "digits far to the right still break a tie in rounding" {
  expect scaled(["0.1000000000000000005"]).values == [100_000_000_000_000_000]
  expect scaled(["0.10000000000000000050000000000001"]).values == [100_000_000_000_000_001]
  expect scaled(["1.0000000000000000000000000000001"]).is_rounded
}

test "the total always fits, and each value is within half a unit" (wholes: List<Int>) {
  result = scale(wholes.map(whole => parse("{whole}") else panic("that's a number")))
  unit = powers_of_ten[result.exponent]
  expect result.values.size == wholes.size
  expect result.values.sum(value => value.abs()) <= max_total

  var is_changed = false
  for at, whole in wholes {
    error = unit * result.values[at] - whole
    expect 2 * error.abs() <= unit
    if error != 0 { is_changed = true }
  }

  expect result.is_rounded == is_changed
}
