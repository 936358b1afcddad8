// The two groups, in the form that trials walk through.
import ./decimal
import ./sample { Sample }

pub data Group { sums: List<Int> } where sums.size > 0

// The number of measurements.
pub fn Group.size(self) -> Size { @sums.size }

pub fn Group.total(self) -> Int { @sums.sum() }

// Values are in units of 10^exponent. Their magnitudes add up to at most decimal.max_total.
pub type Study {
  pub readonly before: Group,
  pub readonly after: Group,
  pub readonly exponent: Int,
  pub readonly is_rounded: Bool,
}

pub type Side = before | after
pub type BadStudy = empty(Side)

BadStudy is Shown {
  fn text(self) -> Text {
    match self {
      :empty(side) => "the {side.name} file has no values"
    }
  }
}

pub fn Study.new(before: Sample, after: Sample) -> Study {
  if before.numbers.is_empty() { fail BadStudy.empty(:before) }
  if after.numbers.is_empty() { fail BadStudy.empty(:after) }

  scaled = decimal.scale(before.numbers + after.numbers)
  Study {
    before: Group { sums: scaled.values[..before.numbers.size] },
    after: Group { sums: scaled.values[before.numbers.size..] },
    exponent: scaled.exponent,
    is_rounded: scaled.is_rounded,
  }
}
