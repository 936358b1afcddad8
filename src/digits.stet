// Prints numbers with as many digits as are worth reading.

// An F64 is good for this many.
const max_digits = 15

// The power of ten of a number's first digit.
pub fn first_place(x: F64) -> Int {
  (digits, exponent) = x.decimal_digits() else panic("results are finite")
  exponent + "{digits.abs()}".size - 1
}

// Prints x × 10^exponent, which needn't fit in an F64, with this many significant digits.
pub fn show(x: F64, significant: Int, exponent: Int = 0) -> Text {
  if x == 0.0 { return "0" }
  first = first_place(x) + exponent
  is_plain = -7 < first < max_digits

  // Digits before the point are kept, since zeros in their place would be wrong.
  wanted = if is_plain { max(significant, first + 1) } else { significant }
  last = first + 1 - min(wanted, max_digits)
  (digits, place) = x.decimal_digits() else panic("results are finite")
  rounded = F64.from_decimal(digits.abs(), place + exponent - last).round().to_int()
    else panic("it has at most {max_digits + 1} digits")

  sign = if x < 0.0 { "-" } else { "" }
  if is_plain { return "{sign}{with_point(rounded, -last)}" }

  places = "{rounded}".size - 1
  "{sign}{with_point(rounded, places)}e{last + places}"
}

fn with_point(digits: Int, places: Int) -> Text {
  if places == 0 { return "{digits}" }
  text = digits.zero_pad(places + 1)
  "{text[..text.size - places]}.{text[text.size - places..]}"
}

test show {
  0.0, 3, 0        => "0"
  1.0, 3, 0        => "1.00"
  -12345.0, 3, -3  => "-12.3"
  123456.7, 3, 0   => "123457"
  0.00049975, 2, 0 => "0.00050"
  9.996, 3, 0      => "10.00"
  9.996, 3, -20    => "1.000e-19"
  -36.0, 3, 307    => "-3.60e308"
  5e-324, 3, 0     => "5.00e-324"
  1.0 / 3.0, 40, 0 => "0.333333333333333"
}

test "a number of any size reads back as what was shown" {
  for place in -323..=307 {
    for digits in [1, -25, 999] {
      x = F64.from_decimal(digits, place - "{digits.abs()}".size + 1)
      expect show(x, 3).to_float() == x
    }
  }
}
