// The unit that some numbers share, while none of them has to be rounded. decimal.scale finds the
// same unit from all the numbers at once.
import cpu/simd512
import ./decimal { max_total }

// `exponent` is the last place that any of the numbers uses, and means nothing if all are 0.
// `magnitude` is the total of their magnitudes, in units of that place.
pub data Scale { exponent: Int = 0, magnitude: Int where 0 <= it <= max_total = 0 }

// Returns none if the numbers together would have to be rounded.
pub fn Scale.joined(self, other: Scale) -> Scale? {
  if @magnitude == 0 { return other }
  if other.magnitude == 0 { return self }

  exponent = min(@exponent, other.exponent)
  magnitude = try times_power(@magnitude, @exponent - exponent)
  other_magnitude = try times_power(other.magnitude, other.exponent - exponent)
  if magnitude + other_magnitude > max_total { return none }
  Scale { exponent, magnitude: magnitude + other_magnitude }
}

// What to multiply the numbers by, to put them in the units of a scale that they've joined.
pub fn Scale.factor_to(self, finer: Scale) -> Int {
  if @magnitude == 0 { 1 } else { 10.pow(@exponent - finer.exponent) }
}

// The finest scale at which the numbers still fit.
pub fn Scale.with_spare_places(self) -> Scale {
  if @magnitude == 0 { return Scale { exponent: -decimal.total_digits } }

  var scale = self
  while scale.magnitude <= max_total / 10 {
    scale = Scale { exponent: scale.exponent - 1, magnitude: scale.magnitude * 10 }
  }

  scale
}

// Each number is digits × 10^exponent. This changes `digits` to whole multiples of one unit, or
// returns none if that would take rounding.
pub simd fn align(edit digits: [Int], exponents: [i16]) -> Scale? {
  require digits.size == exponents.size

  simd512.enable()
  var finest = i16.max_value(), coarsest = i16.min_value()
  for exponent in exponents {
    (finest, coarsest) = (min(finest, exponent), max(coarsest, exponent))
  }

  if finest < coarsest {
    for at, edit value in digits { value = try times_power(value, Int(exponents[at]) - finest) }
  }

  // The halves are added up apart, so that neither sum can overflow.
  var high = 0, low = 0
  for value in digits {
    high +%= max(value, 0 -% value) >> 32
    low +%= max(value, 0 -% value) & 0xffff_ffff
  }

  magnitude = (i128(high) << 32) + low
  if magnitude > max_total { return none }
  if magnitude == 0 { return Scale {} }

  var scale = Scale { exponent: finest, magnitude: Int(magnitude) }
  while digits.all(value => value % 10 == 0) {
    for edit value in digits { value /= 10 }
    scale = Scale { exponent: scale.exponent + 1, magnitude: scale.magnitude / 10 }
  }

  scale
}

const powers_of_ten = List.filled_by(decimal.total_digits + 1, place => 10.pow(place))

// Returns none if that's beyond max_total.
fn times_power(value: Int, places: Int) -> Int? {
  if value == 0 { return 0 }
  product = try value.checked_mul(try powers_of_ten.get(places))
  if -max_total <= product <= max_total { product } else { none }
}
