import big { Integer }
import sim

fn is_above(value: Str, limit: Str) -> Bool {
  expect decimal.parse(value) is not none
  (Limit.read(limit) else panic("the test's limits are valid")).is_exceeded_by(value)
}

test "a limit has any form that a value may, and is shown as it was typed" {
  text = each("5000", "+05.0", "-.5", "5.", "1E+3", "-0", "0e99999999999999999999", "5e-324")
  expect Limit.read(text).map(limit => "{limit}") == text
}

test "a limit that isn't a number in range is refused" {
  text = each("", "-", ".", "5s", "5,000", " 5", "1e", "0x10", "nan", "inf", "1e309", "1e-400")
  expect Limit.read(text) is none
}

// The numbers in a row are equal, and each row is above the one before it.
const ascending: List<Text> = [
  "-1e308",
  "-1000.00000000000000000000000002",
  "-1000.00000000000000000000000001",
  "-1000 -1e3 -001000.000",
  "-999.99999999999999999999999999",
  "-.5 -0.50 -5e-1",
  "-5e-324",
  "0 -0 +0.0 .0 0e99999999999999999999 -0e-7",
  "4e-324",
  "5e-324",
  "0.05 .5e-1 500E-4",
  "0.1",
  "0.10000000000000000000000000001",
  "9",
  "10 10. 1e1",
  "10.01",
  "999.99999999999999999999999999",
  "1000 1000.0 +1e3 1E+03 0.001e6 10000e-1 1000.00000000000000000000000000",
  "1000.00000000000000000000000001 100000000000000000000000000001e-26",
  "1000.00000000000000000000000002",
  "1000.00000000000001",
  "18446744073709551614",
  "18446744073709551615",
  "1e308",
]

test "a value is above a limit only if it's greater, in however late a digit" {
  for value_row, values in ascending {
    for limit_row, limits in ascending {
      for value in values.words() {
        for limit in limits.words() { expect is_above(value, limit) == (value_row > limit_row) }
      }
    }
  }
}

// Returns one of many ways to write a number near digits × 10^exponent, and its value in units of
// 10^-60.
fn any_near(digits: Str, exponent: Int) -> (Text, Integer) {
  tail = List.filled_by(Sim.below(4), _ => Text(sim.one_of(["0", "0", "1", "9"]))).join("")
  all = "{"0".repeat(1 + Sim.below(2))}{digits}{tail}"
  last_place = exponent - tail.size + sim.one_of([0, 0, 0, 0, 1, -1])
  sign = sim.one_of(["", "+", "-", "-"])
  point = Sim.below(all.size + 1)
  units = Integer.parse_decimal(all + "0".repeat(60 + last_place)) else panic("those are digits")
  (
    "{sign}{all[..point]}.{all[point..]}e{last_place + all.size - point}",
    if sign == "-" { units.neg() } else { units },
  )
}

test "comparing a value with a limit agrees with exact whole numbers" (size: u8) {
  digits = List.filled_by(size % 32, _ => Text(sim.one_of(["0", "0", "1", "5", "9"]))).join("")
  exponent = Sim.below(80) - 40
  (value, value_units) = any_near(digits, exponent)
  (limit, limit_units) = any_near(digits, exponent)
  expect is_above(value, limit) == (value_units.compare(limit_units) > 0)
}
