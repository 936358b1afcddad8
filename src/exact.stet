// The unit that some numbers share, while none of them has to be rounded. decimal.scale finds the
// same unit from all the numbers at once.
import cpu/simd512
import ./decimal { max_total }
import ./magnitudes { magnitude, magnitude_of }

// Whether a × 10^a_exponent is b × 10^b_exponent.
pub spec fn is_same_number(a: Int, a_exponent: Int, b: Int, b_exponent: Int) -> Bool {
  if a_exponent >= b_exponent {
    a * 10.power(a_exponent - b_exponent) == b
  } else {
    a == b * 10.power(b_exponent - a_exponent)
  }
}

// `exponent` is the last place that any of the numbers uses, and means nothing if all are 0.
// `magnitude` is the total of their magnitudes, in units of that place.
pub data Scale { exponent: Int = 0, magnitude: Int where 0 <= it <= max_total = 0 }

// Returns none if the numbers together would have to be rounded.
pub fn Scale.joined(self, other: Scale) -> Scale? {
  claim if result is some(both) {
    @can_become(both)
      and other.can_become(both)
      and both.magnitude == @magnitude_in(both) + other.magnitude_in(both)
  }

  if @magnitude == 0 { return other }
  if other.magnitude == 0 { return self }

  exponent = min(@exponent, other.exponent)
  own_magnitude = try times_power(@magnitude, @exponent - exponent)
  other_magnitude = try times_power(other.magnitude, other.exponent - exponent)
  if own_magnitude + other_magnitude > max_total { return none }
  Scale { exponent, magnitude: own_magnitude + other_magnitude }
}

// Whether the numbers are whole in the units of another scale.
pub spec fn Scale.can_become(self, finer: Scale) -> Bool {
  @magnitude == 0 or finer.exponent <= @exponent
}

pub spec fn Scale.convert(self, amount: Int, finer: Scale) -> Int {
  amount * 10.power(max(@exponent - finer.exponent, 0))
}

pub spec fn Scale.magnitude_in(self, finer: Scale) -> Int { @convert(@magnitude, finer) }

pub proof fn converts_in_steps(scale: Scale, middle: Scale, finer: Scale) {
  require scale.can_become(middle), middle.can_become(finer)
  require scale.magnitude_in(middle) <= middle.magnitude
  claim scale.can_become(finer)
  claim scale.magnitude_in(finer) == middle.convert(scale.magnitude_in(middle), finer)

  if scale.magnitude > 0 {
    power_of_sum(10, scale.exponent - middle.exponent, max(middle.exponent - finer.exponent, 0))
  }
}

// What to multiply the numbers by, to put them in the units of a scale that they've joined.
pub fn Scale.factor_to(self, finer: Scale) -> Int {
  claim result == if @magnitude == 0 { 1 } else { 10.power(@exponent - finer.exponent) }
  claim result >= 1 and @magnitude * result == @magnitude_in(finer)

  if @magnitude == 0 { 1 } else { 10.pow(@exponent - finer.exponent) }
}

// The finest scale at which the numbers still fit.
pub fn Scale.with_spare_places(self) -> Scale {
  claim @can_become(result) and result.magnitude == @magnitude_in(result)

  if @magnitude == 0 { return Scale { exponent: -decimal.total_digits } }

  var scale = self
  while scale.magnitude <= max_total / 10 {
    scale = Scale { exponent: scale.exponent - 1, magnitude: scale.magnitude * 10 }
  }

  scale
}

// Whole numbers in the units of a scale, which covers their total.
pub type Numbers { pub readonly scale: Scale, pub readonly values: List<Int> }
  claim magnitude(@values) <= @scale.magnitude

// Whether two lists have the same numbers in the same order, in units of these powers of ten.
pub spec fn are_same_numbers(a: [Int], a_exponent: Int, b: [Int], b_exponent: Int) -> Bool {
  a.size == b.size and every at, value in a { is_same_number(value, a_exponent, b[at], b_exponent) }
}

// Each number is digits × 10^exponent. Returns none if they'd have to be rounded.
pub fn Numbers.of(take digits: List<Int>, exponents: [i16]) -> Numbers? {
  claim if result is some(numbers) {
    numbers.values.size == digits.size == exponents.size and every at, value in numbers.values {
      is_same_number(value, numbers.scale.exponent, digits[at], exponents[at])
    }
  }

  scale = try align(edit digits, exponents)
  Numbers { scale, values: digits }
}

// The values are in units of 10^exponent. Returns none if their total is too large.
pub simd fn Numbers.in_units(take values: List<Int>, exponent: Int) -> Numbers? {
  claim if result is some(numbers) {
    numbers.values == values and numbers.scale.exponent == exponent
  }

  simd512.enable()
  Numbers { scale: Scale { exponent, magnitude: try total_magnitude(values) }, values }
}

// Adds up the numbers between each bound and the next.
pub simd fn Numbers.sum_streaks(self, bounds: [u32]) -> Numbers {
  require bounds.size > 0, bounds[0] == 0, bounds[bounds.size - 1] == @values.size
  claim result.scale == @scale and result.values.size == bounds.size - 1
  claim every streak, sum in result.values {
    bounds[streak] <= bounds[streak + 1] <= @values.size
      and sum == @values[bounds[streak]..bounds[streak + 1]].sum()
  }

  claim result.values.sum() == @values.sum()

  simd512.enable()
  var sums = List.filled(bounds.size - 1, 0)
  for streak in 0..sums.size {
    invariant magnitude(sums[..streak]) <= magnitude(@values[..bounds[streak]])
    invariant sums[..streak].sum() == @values[..bounds[streak]].sum()

    numbers = @values[bounds[streak]..bounds[streak + 1]]
    proof magnitudes.of_parts(@values, bounds[streak], bounds[streak + 1])
    sums[streak] = magnitudes.add_up(numbers)
  }

  Numbers { scale: @scale, values: sums }
}

pub fn Numbers.into_units(take self, finer: Scale) -> List<Int> {
  proved require @scale.can_become(finer)
  claim are_same_numbers(result, finer.exponent, @values, @scale.exponent)
  claim magnitude(result) <= @scale.magnitude_in(finer)
  claim result.sum() == @scale.convert(@values.sum(), finer)

  factor = @scale.factor_to(finer)
  spec before = @values
  scale = @scale
  var values = take @values
  if factor > 1 {
    for edit value in values { value *= factor }
  }

  proof rescaled(before, scale, values, finer, factor)
  values
}

pub proof fn rescaled(values: [Int], scale: Scale, multiples: [Int], finer: Scale, factor: Int) {
  require magnitude(values) <= scale.magnitude, scale.can_become(finer)
  require factor == if scale.magnitude == 0 { 1 } else { 10.power(scale.exponent - finer.exponent) }
  require multiples.size == values.size,
    every at, value in values { multiples[at] == value * factor }
  claim are_same_numbers(multiples, finer.exponent, values, scale.exponent)
  claim magnitude(multiples) <= scale.magnitude_in(finer)
  claim multiples.sum() == scale.convert(values.sum(), finer)

  magnitudes.of_multiples(values, multiples, factor)
}

// Each number is digits × 10^exponent. This changes `digits` to whole multiples of one unit, or
// returns none if that would take rounding.
simd fn align(edit digits: [Int], exponents: [i16]) -> Scale? {
  require digits.size == exponents.size < 1 << 31
  claim if result is some(scale) { scale.magnitude == magnitude(digits) }

  // No number is dropped, moved or changed.
  claim if result is some(scale) {
    every at, value in digits {
      is_same_number(value, scale.exponent, (old digits)[at], exponents[at])
    }
  }

  simd512.enable()
  var finest = i16.max_value(), coarsest = i16.min_value()
  for at, exponent in exponents {
    invariant every done in 0..at { finest <= exponents[done] <= coarsest }

    (finest, coarsest) = (min(finest, exponent), max(coarsest, exponent))
  }

  if finest < coarsest {
    for at, edit value in digits { value = try times_power(value, Int(exponents[at]) - finest) }
  }

  spec aligned = digits
  prove every at, value in aligned { value == (old digits)[at] * 10.power(exponents[at] - finest) }
  total = try total_magnitude(digits)
  if total == 0 { return Scale {} }

  var scale = Scale { exponent: finest, magnitude: total }
  while digits.all(value => value % 10 == 0) {
    invariant scale.exponent >= finest and scale.magnitude == magnitude(digits)
    invariant every at, value in digits { value * 10.power(scale.exponent - finest) == aligned[at] }

    spec before = digits
    for at, edit value in digits {
      invariant digits[at..] == before[at..]

      value /= 10
    }

    proof magnitudes.of_multiples(digits, before, 10)
    scale = Scale { exponent: scale.exponent + 1, magnitude: scale.magnitude / 10 }
  }

  prove every at, value in digits {
    is_same_number(value, scale.exponent, (old digits)[at], exponents[at])
  } by {
    same_in_finer_units(value, scale.exponent, (old digits)[at], exponents[at], finest)
  }

  scale
}

proof fn same_in_finer_units(a: Int, a_exponent: Int, b: Int, b_exponent: Int, finer: Int) {
  require finer <= a_exponent, finer <= b_exponent
  require a * 10.power(a_exponent - finer) == b * 10.power(b_exponent - finer)
  claim is_same_number(a, a_exponent, b, b_exponent)

  if a_exponent >= b_exponent {
    power_of_sum(10, a_exponent - b_exponent, b_exponent - finer)
  } else {
    power_of_sum(10, b_exponent - a_exponent, a_exponent - finer)
  }
}

// Returns none if that's beyond max_total.
inline fn total_magnitude(values: [Int]) -> Int? {
  require values.size < 1 << 31
  claim (result is none) == (magnitude(values) > max_total)
  claim if result is some(total) { total == magnitude(values) }

  // The halves are added up apart, so that neither sum can overflow.
  var high: u64 = 0, low: u64 = 0
  for at, value in values {
    invariant high <= at * (1 << 32) and low <= at * (1 << 32)
    invariant high * (1 << 32) + low == magnitude(values[..at])

    size = u64.wrap(max(value, 0 -% value))
    high +%= size >> 32
    low +%= size & 0xffff_ffff
  }

  total = (i128(high) << 32) + low
  if total > max_total { none } else { Int(total) }
}

const powers_of_ten = List.filled_by(decimal.total_digits + 1, place => 10.pow(place))

// Returns none if that's beyond max_total.
fn times_power(value: Int, places: Int) -> Int? {
  claim if result is some(product) { product == value * 10.power(max(places, 0)) }

  if value == 0 { return 0 }
  product = try value.checked_mul(try powers_of_ten.get(places))
  if -max_total <= product <= max_total { product } else { none }
}
