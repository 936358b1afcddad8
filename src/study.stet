// The two groups that are compared, and how their values were scaled.
import ./averages { are_means_of }
import ./column { Column }
import ./decimal { max_total }
import ./group { Group, Member }
import ./magnitudes { magnitude }
import ./model
import ./model_ranks
import ./sample { Layout, Sample }

// Values are in units of 10^exponent.
// In a study of pairs, a pair's two sides are at the same index of the two groups.
pub type Study {
  pub readonly layout: Layout,
  pub readonly before: Group,
  pub readonly after: Group,
  pub readonly exponent: Int,
  pub readonly is_rounded: Bool,
  pub readonly is_averaged: Bool,
} where layout is not :pairs or before.sizes.matches(after.sizes)
  // However the files were read, no sum of their values can overflow.
  claim magnitude(@before.sums.values) + magnitude(@after.sums.values) <= max_total

// The most units by which rounding can make a tie fall short of the measured gap. Scaling moves a
// value by up to half a unit, and averaging by as much again. So each of the four means, or
// percentiles, in the two gaps is within one unit of its true value.
pub fn Study.tie_allowance(self) -> Size {
  if @is_rounded { 4 } else { 0 }
}

// Whether the groups have the same number of clusters of each size.
pub fn Study.is_balanced(self) -> Bool {
  claim result == is_permutation(@before.sizes.values, @after.sizes.values)
  claim if result { @before.size() == @after.size() }

  if @before.size() != @after.size() { return false }
  @before.sizes.matches(@after.sizes) or @before.count_by_size() == @after.count_by_size()
}

pub spec fn Study.plain(self) -> model.Groups {
  model.Groups {
    before: @before.plain(),
    after: @after.plain(),
    is_paired: @layout is :pairs,
    is_rounded: @is_rounded,
  }
}

pub spec fn Study.plain_ranks(self, thousandths: Int) -> model_ranks.Groups {
  model_ranks.Groups {
    before: @before.plain_ranks(),
    after: @after.plain_ranks(),
    is_paired: @layout is :pairs,
    is_rounded: @is_rounded,
    thousandths,
  }
}

pub type Side = before | after

pub type BadStudy =
  | empty(Side)
  | cluster_in_both(id: Text)
  | unpaired(id: Text, missing_from: Side)
  | uneven_pair(id: Text)

BadStudy is Shown {
  fn text(self) -> Text {
    match self {
      :empty(side) => "the {side.name} file has no values"
      :cluster_in_both(id) => "cluster {id} is in both files: rename one, or use --pairs"
      :unpaired(id, side) => "pair {id} isn't in the {side.name} file"
      :uneven_pair(id) => "pair {id} has more values in one file: try --average"
    }
  }
}

// With `is_averaged`, the values that share an id in a file are replaced by one, their mean.
// Only a percentile needs `with_members`, which takes more memory.
pub fn Study.new(
  before: Sample,
  after: Sample,
  is_averaged: Bool = false,
  with_members: Bool = false,
) -> Study {
  require before.layout == after.layout

  // Every value that was read is counted, in its own group.
  claim if succeeds and not is_averaged {
    result.before.size() == before.numbers.size and result.after.size() == after.numbers.size
  }

  check_groups(before, after)
  scaled = decimal.scale(before.numbers + after.numbers, with_spare_places: is_averaged)
  before_group = group_of(before, scaled.values[..before.numbers.size], with_members)
  after_values = scaled.values[before.numbers.size..]
  after_group = if before.layout is :pairs {
    partners = find_partners(before, after)
    owners = after.owners.map(owner => partners[owner])
    add_up_by_owner(after_values, owners, partners.size, with_members)
  } else {
    group_of(after, after_values, with_members)
  }

  if before.layout is :pairs and not is_averaged {
    check_even(before, before_group.sizes, after_group.sizes)
  }

  Study.of_groups(
    before.layout,
    before_group.packed(),
    after_group.packed(),
    scaled.exponent,
    scaled.is_rounded,
    is_averaged,
  )
}

// The groups have their ids' sums, even if those are to be averaged.
pub fn Study.of_groups(
  layout: Layout,
  take before: Group,
  take after: Group,
  exponent: Int,
  is_rounded: Bool,
  is_averaged: Bool,
) -> Study {
  proved require magnitude(before.sums.values) + magnitude(after.sums.values) <= max_total
  claim result.before.units() == before.units() and result.after.units() == after.units()
  claim if is_rounded { result.is_rounded }
  claim result.exponent == exponent and result.layout == layout
  claim if is_averaged and not result.is_rounded {
    are_means_of(result.before, before) and are_means_of(result.after, after)
  }

  claim is_averaged or (identical(result.before, before) and identical(result.after, after))

  if not is_averaged {
    return Study { layout, before, after, exponent, is_rounded, is_averaged }
  }

  (before_means, is_before_whole) = averages.average(before)
  (after_means, is_after_whole) = averages.average(after)
  Study {
    layout,
    before: before_means,
    after: after_means,
    exponent,
    is_rounded: is_rounded or not (is_before_whole and is_after_whole),
    is_averaged,
  }
}

pub fn check_groups(before: Sample, after: Sample) {
  if before.numbers.is_empty() { fail BadStudy.empty(:before) }
  if after.numbers.is_empty() { fail BadStudy.empty(:after) }
  if before.layout is :clusters { check_apart(before, after) }
}

// A cluster with values in both groups couldn't be given one label.
fn check_apart(before: Sample, after: Sample) {
  for id, _ in after.ids {
    if before.ids.has(id) { fail BadStudy.cluster_in_both(id.utf8_lossy()) }
  }
}

// Returns the number that each of after's ids has in `before`.
pub fn find_partners(before: Sample, after: Sample) -> List<Size> {
  partners = after.ids.map(
    (id, _) => before.ids.get(id) else fail BadStudy.unpaired(id.utf8_lossy(), :before)
  )
  for id, _ in before.ids {
    if not after.ids.has(id) { fail BadStudy.unpaired(id.utf8_lossy(), :after) }
  }

  partners
}

// Both lists of sizes go by the numbers that the ids have in `before`.
pub fn check_even(before: Sample, before_sizes: [Int], after_sizes: [Int]) {
  require before_sizes.size == after_sizes.size
  claim if succeeds { before_sizes == after_sizes }

  for at, size in before_sizes {
    if size != after_sizes[at] {
      fail BadStudy.uneven_pair(before.ids.key_at(at).utf8_lossy())
    }
  }
}

data LooseGroup { sums: List<Int>, sizes: List<Int>, listed: List<Member> = [] }

fn LooseGroup.packed(self) -> Group {
  Group { sums: Column.of(@sums), sizes: Column.of(@sizes), listed: @listed }
}

spec fn LooseGroup.accounts_for(self, values: [Int]) -> Bool {
  @sums.sum() == values.sum()
    and @sizes.sum() == values.size
    and magnitude(@sums) <= magnitude(values)
}

fn group_of(sample: Sample, values: [Int], with_members: Bool) -> LooseGroup {
  require values.size == sample.numbers.size
  claim result.accounts_for(values)

  if sample.layout is :independent {
    return LooseGroup { sums: values, sizes: List.filled(values.size, 1) }
  }

  add_up_by_owner(values, sample.owners, sample.ids.size, with_members)
}

fn add_up_by_owner(values: [Int], owners: [Size], count: Size, with_members: Bool) -> LooseGroup {
  require values.size == owners.size
  claim result.accounts_for(values)

  var group = LooseGroup { sums: List.filled(count, 0), sizes: List.filled(count, 0) }
  for at, owner in owners {
    group.sums[owner] += values[at]
    group.sizes[owner] += 1
  }

  if with_members {
    group.listed = List.filled_by(values.size, at => Member { value: values[at], unit: owners[at] })
  }

  group
}
