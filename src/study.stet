// The two groups, in the form that trials walk through.
import ./decimal
import ./sample { Layout, Sample }

// A trial only sees each cluster's sum and its number of values, so it can't split one. An
// independent value is a cluster of one.
pub data Group { sums: List<Int>, sizes: List<Size> } where sums.size == sizes.size > 0

// The number of measurements.
pub fn Group.size(self) -> Size { @sizes.sum() }

pub fn Group.total(self) -> Int { @sums.sum() }

// The size that all of its clusters have, if there is one.
pub fn Group.common_size(self) -> Size? {
  if @sizes.all(size => size == @sizes[0]) { @sizes[0] } else { none }
}

// Values are in units of 10^exponent. Their magnitudes add up to at most decimal.max_total.
// In a study of pairs, a pair's two sides are at the same index of the two groups.
pub type Study {
  pub readonly layout: Layout,
  pub readonly before: Group,
  pub readonly after: Group,
  pub readonly exponent: Int,
  pub readonly is_rounded: Bool,
  pub readonly is_averaged: Bool,
} where layout is not :pairs or before.sizes == after.sizes

pub type Side = before | after

pub type BadStudy =
  | empty(Side)
  | cluster_in_both(id: Text)
  | unpaired(id: Text, missing_from: Side)
  | uneven_pair(id: Text)

BadStudy is Shown {
  fn text(self) -> Text {
    match self {
      :empty(side) => "the {side.name} file has no values"
      :cluster_in_both(id) => "cluster {id} is in both files: rename one, or use --pairs"
      :unpaired(id, side) => "pair {id} isn't in the {side.name} file"
      :uneven_pair(id) => "pair {id} has more values in one file: try --average"
    }
  }
}

// With `is_averaged`, the values that share an id in a file are replaced by one, their mean.
pub fn Study.new(before: Sample, after: Sample, is_averaged: Bool = false) -> Study {
  require before.layout == after.layout

  if before.numbers.is_empty() { fail BadStudy.empty(:before) }
  if after.numbers.is_empty() { fail BadStudy.empty(:after) }
  if before.layout is :clusters { check_apart(before, after) }

  scaled = decimal.scale(before.numbers + after.numbers, with_spare_places: is_averaged)
  var before_group = group_of(before, scaled.values[..before.numbers.size])
  var after_group = group_of(after, scaled.values[before.numbers.size..])
  var is_rounded = scaled.is_rounded
  if is_averaged {
    is_rounded =
      is_rounded or not (before_group.has_whole_means() and after_group.has_whole_means())
    (before_group, after_group) = (before_group.averaged(), after_group.averaged())
  }

  if before.layout is :pairs {
    after_group = after_group.reordered(find_partners(before, after))
    for id, at in before.ids {
      if before_group.sizes[at] != after_group.sizes[at] {
        fail BadStudy.uneven_pair(id.utf8_lossy())
      }
    }
  }

  Study {
    layout: before.layout,
    before: before_group,
    after: after_group,
    exponent: scaled.exponent,
    is_rounded,
    is_averaged,
  }
}

// A cluster with values in both groups couldn't be given one label.
fn check_apart(before: Sample, after: Sample) {
  for id, _ in after.ids {
    if before.ids.has(id) { fail BadStudy.cluster_in_both(id.utf8_lossy()) }
  }
}

// Returns the number that each of before's ids has in `after`.
fn find_partners(before: Sample, after: Sample) -> List<Size> {
  for id, _ in after.ids {
    if not before.ids.has(id) { fail BadStudy.unpaired(id.utf8_lossy(), :before) }
  }

  before.ids.map((id, _) => after.ids.get(id) else fail BadStudy.unpaired(id.utf8_lossy(), :after))
}

fn Group.has_whole_means(self) -> Bool {
  every at in 0..@sums.size { @sums[at] % @sizes[at] == 0 }
}

fn Group.averaged(self) -> Group {
  means = List.filled_by(@sums.size, at => {
    Int(i128(@sums[at]).div_round(@sizes[at], :half_even) else panic("a cluster isn't empty"))
  })

  Group { sums: means, sizes: List.filled(means.size, 1) }
}

fn Group.reordered(self, order: [Size]) -> Group {
  Group { sums: order.map(at => @sums[at]), sizes: order.map(at => @sizes[at]) }
}

fn group_of(sample: Sample, values: [Int]) -> Group {
  if sample.layout is :independent {
    return Group { sums: values, sizes: List.filled(values.size, 1) }
  }

  var sums = List.filled(sample.ids.size, 0), sizes: List<Size> = List.filled(sample.ids.size, 0)
  for at, owner in sample.owners {
    sums[owner] += values[at]
    sizes[owner] += 1
  }

  Group { sums, sizes }
}
