// The two groups, in the form that trials walk through.
import ./decimal
import ./sample { Layout, Sample }

// A trial only sees each cluster's sum and its number of values, so it can't split one. An
// independent value is a cluster of one.
pub data Group { sums: List<Int>, sizes: List<Size> } where sums.size == sizes.size > 0

// The number of measurements.
pub fn Group.size(self) -> Size { @sizes.sum() }

pub fn Group.total(self) -> Int { @sums.sum() }

// Values are in units of 10^exponent. Their magnitudes add up to at most decimal.max_total.
// In a study of pairs, a pair's two sides are at the same index of the two groups.
pub type Study {
  pub readonly layout: Layout,
  pub readonly before: Group,
  pub readonly after: Group,
  pub readonly exponent: Int,
  pub readonly is_rounded: Bool,
} where layout is not :pairs or before.sizes == after.sizes

pub type Side = before | after

pub type BadStudy =
  | empty(Side)
  | cluster_in_both(id: Text)
  | unpaired(id: Text, missing_from: Side)
  | uneven_pair(id: Text)

BadStudy is Shown {
  fn text(self) -> Text {
    match self {
      :empty(side) => "the {side.name} file has no values"
      :cluster_in_both(id) => "cluster {id} is in both files: rename one, or use --pairs"
      :unpaired(id, side) => "pair {id} isn't in the {side.name} file"
      :uneven_pair(id) => "pair {id} has more values in one file than in the other"
    }
  }
}

pub fn Study.new(before: Sample, after: Sample) -> Study {
  require before.layout == after.layout

  if before.numbers.is_empty() { fail BadStudy.empty(:before) }
  if after.numbers.is_empty() { fail BadStudy.empty(:after) }
  if before.layout is :clusters { check_apart(before, after) }

  scaled = decimal.scale(before.numbers + after.numbers)
  before_group = group_of(before, scaled.values[..before.numbers.size])
  var after_group = group_of(after, scaled.values[before.numbers.size..])
  if before.layout is :pairs {
    after_group = after_group.reordered(find_partners(before, after))
    for id, at in before.ids {
      if before_group.sizes[at] != after_group.sizes[at] {
        fail BadStudy.uneven_pair(id.utf8_lossy())
      }
    }
  }

  Study {
    layout: before.layout,
    before: before_group,
    after: after_group,
    exponent: scaled.exponent,
    is_rounded: scaled.is_rounded,
  }
}

// A cluster with values in both groups couldn't be given one label.
fn check_apart(before: Sample, after: Sample) {
  for id, _ in after.ids {
    if before.ids.has(id) { fail BadStudy.cluster_in_both(id.utf8_lossy()) }
  }
}

// Returns the number that each of before's ids has in `after`.
fn find_partners(before: Sample, after: Sample) -> List<Size> {
  for id, _ in after.ids {
    if not before.ids.has(id) { fail BadStudy.unpaired(id.utf8_lossy(), :before) }
  }

  before.ids.map((id, _) => after.ids.get(id) else fail BadStudy.unpaired(id.utf8_lossy(), :after))
}

fn Group.reordered(self, order: [Size]) -> Group {
  Group { sums: order.map(at => @sums[at]), sizes: order.map(at => @sizes[at]) }
}

fn group_of(sample: Sample, values: [Int]) -> Group {
  if sample.layout is :independent {
    return Group { sums: values, sizes: List.filled(values.size, 1) }
  }

  var sums = List.filled(sample.ids.size, 0), sizes: List<Size> = List.filled(sample.ids.size, 0)
  for at, owner in sample.owners {
    sums[owner] += values[at]
    sizes[owner] += 1
  }

  Group { sums, sizes }
}
