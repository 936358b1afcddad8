// The P of --percentile P. It's kept as a whole number, so that ranks are exact.

// That many thousandths of a percent are all of the values.
const whole = 100_000
const max_places = 3

pub data Percentile { thousandths: Int where 0 < it < whole }

// It has no needless zeros.
pub Percentile is Shown {
  fn text(self) -> Text {
    "{@thousandths / 1000}.{(@thousandths % 1000).zero_pad(max_places)}".without_trailing_zeros()
  }
}

pub Percentile is FromText {
  misfit = "has to be plain digits above 0 and below 100, with at most three decimals"

  fn read(text: Str) -> Percentile? {
    (percent, fraction) = text.cut('.')
    places = fraction else "0"
    if percent.is_empty() or not (1 <= places.size <= max_places) { return none }

    thousandths = try "{percent}{places.pad_end(max_places, '0')}".parse_digits(10)
    if 0 < thousandths < whole { Percentile { thousandths } } else { none }
  }
}

// The percentile of this many values is the k-th smallest, counting from 1. Returns k.
pub fn Percentile.rank(self, count: Size) -> Size {
  // That many are at least P% of them, and one fewer aren't.
  claim 100_000 * (result - 1) < @thousandths * count <= 100_000 * result

  Size((i128(count) * @thousandths + (whole - 1)) / whole)
}

// The fewest values that a group needs, which puts five of them in the nearer tail.
pub fn Percentile.min_values(self) -> Size {
  (5 * whole).ceil_div(min(@thousandths, whole - @thousandths))
}
