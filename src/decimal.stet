// Reads decimal numbers, and turns them into whole multiples of one power of ten. Sums of those are
// exact in any order, so 0.1 + 0.2 ties with 0.3, and no processor can disagree with another.
import ./magnitudes { magnitude }

pub const total_digits = 18

// The magnitudes of all the scaled values add up to at most this, so any sum of them fits an Int.
pub const max_total = 1_000_000_000_000_000_000

// Stands for digits × 10^exponent.
pub data Number { digits: i128, exponent: Int }

// A number with more significant digits than this is sure to be rounded when it's scaled.
const max_digits = total_digits + 1

// Accepts forms such as 12, -.5 and 1.5e-3, within the range of an F64.
pub fn parse(text: [u8]) -> Number? {
  nearest_float = try text.to_float()
  exponent_at = text.find_where(byte => byte is 'e' | 'E') else text.size
  mantissa = parse_mantissa(text[..exponent_at])
  if mantissa.digits == 0 { return Number { digits: 0, exponent: 0 } }
  if nearest_float == 0.0 { return none }

  shift = if exponent_at == text.size { 0 } else { try text[exponent_at + 1..].to_int() }
  Number { digits: mantissa.digits, exponent: mantissa.exponent + shift }
}

// Any digits past max_digits are replaced by a single 1, which rounds as they would have.
fn parse_mantissa(text: [u8]) -> Number {
  var digits: u64 = 0, kept = 0, exponent = 0, is_fraction = false, has_more = false
  for byte in text {
    if byte == '.' { is_fraction = true }
    if not byte.is_digit() { continue }
    if is_fraction { exponent -= 1 }
    if kept < max_digits {
      digits = digits * 10 + u64(byte - '0')
      if digits != 0 { kept += 1 }
    } else {
      exponent += 1
      if byte != '0' { has_more = true }
    }
  }

  sign: i128 = if text.starts_with("-") { -1 } else { 1 }
  if has_more {
    return Number { digits: sign * (i128(digits) * 10 + 1), exponent: exponent - 1 }
  }

  while digits != 0 and digits % 10 == 0 {
    digits /= 10
    exponent += 1
  }

  Number { digits: sign * i128(digits), exponent }
}

// Each value stands for value × 10^exponent.
pub data Scaled { values: List<Int>, exponent: Int, is_rounded: Bool }

// Whether the value is just that number, in units of 10^exponent.
spec fn Number.is_exactly(self, value: Int, exponent: Int) -> Bool {
  if @digits == 0 { return value == 0 }
  @exponent >= exponent and value == @digits * 10.power(@exponent - exponent)
}

// Uses the numbers' own last place if their total then fits, or else the finest place that does.
// A caller that will divide the values can ask for as many spare places as fit.
pub fn scale(numbers: [Number], with_spare_places: Bool = false) -> Scaled {
  claim result.values.size == numbers.size
  claim magnitude(result.values) <= max_total

  // No value changes unless the result says so.
  claim result.is_rounded
    or every at, number in numbers { number.is_exactly(result.values[at], result.exponent) }

  last_places =
    numbers.filter_map(number => if number.digits == 0 { none } else { number.exponent })
  finest_possible = (last_places.max() else 0) - total_digits
  own_place = last_places.min() else 0
  var exponent = if with_spare_places { finest_possible } else { max(finest_possible, own_place) }
  loop {
    if scale_to(numbers, exponent) is some(scaled) { return scaled }
    exponent += 1
  }
}

// Returns none if the total would be too large.
fn scale_to(numbers: [Number], exponent: Int) -> Scaled? {
  claim if result is some(scaled) {
    scaled.values.size == numbers.size
      and magnitude(scaled.values) <= max_total
      and (scaled.is_rounded
        or every at, number in numbers { number.is_exactly(scaled.values[at], scaled.exponent) })
  }

  var values = List<Int>(), total = 0, is_rounded = false
  for at, number in numbers {
    invariant values.size == at and total == magnitude(values) <= max_total

    value = try number.in_units_of(exponent)
    if value.abs() > max_total - total { return none }
    total += Int(value.abs())
    values.push(Int(value))

    // A Number's last digit is never 0, so losing any place changes it.
    if number.digits != 0 and number.exponent < exponent { is_rounded = true }
  }

  Scaled { values, exponent, is_rounded }
}

const powers_of_ten: List<i128> = list_powers_of_ten()

fn list_powers_of_ten() -> List<i128> {
  var powers: List<i128> = [1]
  for place in 0..=max_digits { powers.push(powers[place] * 10) }
  powers
}

// Rounds to the nearest whole number of units. Returns none if that's far above max_total.
fn Number.in_units_of(self, exponent: Int) -> i128? {
  claim if result is some(value) and (@digits == 0 or @exponent >= exponent) {
    @is_exactly(value, exponent)
  }

  if @digits == 0 { return 0 }
  shift = @exponent - exponent
  if shift > total_digits { return none }
  if shift >= 0 { return @digits * powers_of_ten[shift] }

  divisor = powers_of_ten.get(-shift) else return 0  // It's less than a tenth of a unit.
  @digits.div_round(divisor, :half_even) else panic("a power of ten isn't 0")
}
