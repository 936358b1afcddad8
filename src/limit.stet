// The N of --drop-above N. Values are compared with it digit by digit, since a decimal.Number only
// keeps the digits that rounding needs.
import ./decimal

pub type Limit { typed: Text, written: Written }

// It's shown as it was typed.
pub Limit is Shown {
  fn text(self) -> Text { @typed }
}

pub Limit is FromText {
  misfit = "has to be a number, such as 12.5 or 1e-3, in the range of a 64-bit float"

  fn read(text: Str) -> Limit? {
    if decimal.parse(text) is none { return none }
    Limit { typed: text, written: Written.of(text) }
  }
}

// `value` has to be a text that decimal.parse accepts.
pub fn Limit.is_exceeded_by(self, value: [u8]) -> Bool {
  (ours, theirs) = (@written, Written.of(value))
  if theirs.sign != ours.sign { return theirs.sign > ours.sign }
  if ours.sign < 0 { theirs.is_nearer_zero(ours) } else { ours.is_nearer_zero(theirs) }
}

// Stands for sign × 0.DIGITS × 10^place. The digits neither start nor end with 0.
data Written { sign: Int = 0, place: Int = 0, digits: List<u8> = [] }

fn Written.of(text: [u8]) -> Written {
  exponent_at = text.find_where(byte => byte is 'e' | 'E') else text.size
  mantissa = text[..exponent_at]
  significant = mantissa.trim_chars(insignificant)
  first = mantissa.find_where(byte => byte is '1'..='9') else return Written {}
  point = mantissa.find_or_end('.')
  shift = if exponent_at == text.size {
    0
  } else {
    text[exponent_at + 1..].to_int() else panic("decimal.parse has read it")
  }

  Written {
    sign: if text.starts_with("-") { -1 } else { 1 },
    place: shift + if first < point { point - first } else { point + 1 - first },
    digits: significant.filter(byte => byte != '.'),
  }
}

const insignificant = ascii_set("+-.0")

fn Written.is_nearer_zero(self, other: Written) -> Bool {
  if @place == other.place { @digits < other.digits } else { @place < other.place }
}
