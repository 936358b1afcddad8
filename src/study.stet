// The two groups, in the form that trials walk through.
import ./column { Column }
import ./decimal
import ./sample { Layout, Sample }

// A trial only sees each cluster's sum and its number of values, so it can't split one. An
// independent value is a cluster of one.
pub data Group { sums: Column, sizes: Column } where sums.size() == sizes.size() > 0

// The number of measurements.
pub fn Group.size(self) -> Size { @sizes.total }

// The number of values, pairs or clusters.
pub fn Group.units(self) -> Size { @sums.size() }

pub fn Group.total(self) -> Int { @sums.total }

// Values are in units of 10^exponent. Their magnitudes add up to at most decimal.max_total.
// In a study of pairs, a pair's two sides are at the same index of the two groups.
pub type Study {
  pub readonly layout: Layout,
  pub readonly before: Group,
  pub readonly after: Group,
  pub readonly exponent: Int,
  pub readonly is_rounded: Bool,
  pub readonly is_averaged: Bool,
} where layout is not :pairs or before.sizes.matches(after.sizes)

pub type Side = before | after

pub type BadStudy =
  | empty(Side)
  | cluster_in_both(id: Text)
  | unpaired(id: Text, missing_from: Side)
  | uneven_pair(id: Text)

BadStudy is Shown {
  fn text(self) -> Text {
    match self {
      :empty(side) => "the {side.name} file has no values"
      :cluster_in_both(id) => "cluster {id} is in both files: rename one, or use --pairs"
      :unpaired(id, side) => "pair {id} isn't in the {side.name} file"
      :uneven_pair(id) => "pair {id} has more values in one file: try --average"
    }
  }
}

// With `is_averaged`, the values that share an id in a file are replaced by one, their mean.
pub fn Study.new(before: Sample, after: Sample, is_averaged: Bool = false) -> Study {
  require before.layout == after.layout

  if before.numbers.is_empty() { fail BadStudy.empty(:before) }
  if after.numbers.is_empty() { fail BadStudy.empty(:after) }
  if before.layout is :clusters { check_apart(before, after) }

  scaled = decimal.scale(before.numbers + after.numbers, with_spare_places: is_averaged)
  before_group = group_of(before, scaled.values[..before.numbers.size])
  var after_group = group_of(after, scaled.values[before.numbers.size..])
  if before.layout is :pairs {
    after_group = after_group.reordered(find_partners(before, after))
    for id, at in before.ids {
      if not is_averaged and before_group.sizes[at] != after_group.sizes[at] {
        fail BadStudy.uneven_pair(id.utf8_lossy())
      }
    }
  }

  Study.of_groups(
    before.layout,
    before_group.packed(),
    after_group.packed(),
    scaled.exponent,
    scaled.is_rounded,
    is_averaged,
  )
}

// The groups have their ids' sums, even if those are to be averaged.
pub fn Study.of_groups(
  layout: Layout,
  take before: Group,
  take after: Group,
  exponent: Int,
  is_rounded: Bool,
  is_averaged: Bool,
) -> Study {
  if not is_averaged {
    return Study { layout, before, after, exponent, is_rounded, is_averaged }
  }

  (before_means, is_before_whole) = before.averaged()
  (after_means, is_after_whole) = after.averaged()
  Study {
    layout,
    before: before_means,
    after: after_means,
    exponent,
    is_rounded: is_rounded or not (is_before_whole and is_after_whole),
    is_averaged,
  }
}

// Calls `f` with the sum and the size of each cluster.
pub fn Group.each_unit(self, f: fn(Int, Int)) {
  var sizes = List<Int>()
  @sums.each_run((start, sums) => {
    sizes.grow_to(sums.size, 0)
    @sizes.unpack(start, edit sizes[..sums.size])
    for at, sum in sums { f(sum, sizes[at]) }
  })
}

// Also returns whether every mean is a whole number.
fn Group.averaged(self) -> (Group, Bool) {
  var means = Column(), is_whole = true
  @each_unit((sum, size) => {
    if sum % size != 0 { is_whole = false }
    means.push(Int(i128(sum).div_round(size, :half_even) else panic("a cluster isn't empty")))
  })

  (Group { sums: means, sizes: Column.filled(@units(), 1) }, is_whole)
}

// A cluster with values in both groups couldn't be given one label.
fn check_apart(before: Sample, after: Sample) {
  for id, _ in after.ids {
    if before.ids.has(id) { fail BadStudy.cluster_in_both(id.utf8_lossy()) }
  }
}

// Returns the number that each of before's ids has in `after`.
fn find_partners(before: Sample, after: Sample) -> List<Size> {
  for id, _ in after.ids {
    if not before.ids.has(id) { fail BadStudy.unpaired(id.utf8_lossy(), :before) }
  }

  before.ids.map((id, _) => after.ids.get(id) else fail BadStudy.unpaired(id.utf8_lossy(), :after))
}

data LooseGroup { sums: List<Int>, sizes: List<Int> }

fn LooseGroup.packed(self) -> Group { Group { sums: Column.of(@sums), sizes: Column.of(@sizes) } }

fn LooseGroup.reordered(self, order: [Size]) -> LooseGroup {
  LooseGroup { sums: order.map(at => @sums[at]), sizes: order.map(at => @sizes[at]) }
}

fn group_of(sample: Sample, values: [Int]) -> LooseGroup {
  if sample.layout is :independent {
    return LooseGroup { sums: values, sizes: List.filled(values.size, 1) }
  }

  var sums = List.filled(sample.ids.size, 0), sizes = List.filled(sample.ids.size, 0)
  for at, owner in sample.owners {
    sums[owner] += values[at]
    sizes[owner] += 1
  }

  LooseGroup { sums, sizes }
}
