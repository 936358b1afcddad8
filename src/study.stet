// The two groups, in the form that trials walk through.
import ./decimal
import ./sample { Layout, Sample }

// A trial only sees each cluster's sum and its number of values, so it can't split one. An
// independent value is a cluster of one.
pub data Group { sums: List<Int>, sizes: List<Size> } where sums.size == sizes.size > 0

// The number of measurements.
pub fn Group.size(self) -> Size { @sizes.sum() }

pub fn Group.total(self) -> Int { @sums.sum() }

// Values are in units of 10^exponent. Their magnitudes add up to at most decimal.max_total.
pub type Study {
  pub readonly layout: Layout,
  pub readonly before: Group,
  pub readonly after: Group,
  pub readonly exponent: Int,
  pub readonly is_rounded: Bool,
}

pub type Side = before | after
pub type BadStudy = empty(Side) | cluster_in_both(id: Text)

BadStudy is Shown {
  fn text(self) -> Text {
    match self {
      :empty(side) => "the {side.name} file has no values"
      :cluster_in_both(id) => "cluster {id} is in both files, but a cluster has to be in one group"
    }
  }
}

pub fn Study.new(before: Sample, after: Sample) -> Study {
  require before.layout == after.layout

  if before.numbers.is_empty() { fail BadStudy.empty(:before) }
  if after.numbers.is_empty() { fail BadStudy.empty(:after) }
  for id, _ in after.ids {
    if before.ids.has(id) { fail BadStudy.cluster_in_both(id.utf8_lossy()) }
  }

  scaled = decimal.scale(before.numbers + after.numbers)
  Study {
    layout: before.layout,
    before: group_of(before, scaled.values[..before.numbers.size]),
    after: group_of(after, scaled.values[before.numbers.size..]),
    exponent: scaled.exponent,
    is_rounded: scaled.is_rounded,
  }
}

fn group_of(sample: Sample, values: [Int]) -> Group {
  if sample.layout is :independent {
    return Group { sums: values, sizes: List.filled(values.size, 1) }
  }

  var sums = List.filled(sample.ids.size, 0), sizes: List<Size> = List.filled(sample.ids.size, 0)
  for at, owner in sample.owners {
    sums[owner] += values[at]
    sizes[owner] += 1
  }

  Group { sums, sizes }
}
