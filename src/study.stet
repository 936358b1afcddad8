// The two groups, in the form that trials walk through.
import ./column { Column }
import ./decimal { max_total }
import ./magnitudes { magnitude, magnitude_of }
import ./model
import ./model_ranks
import ./sample { Layout, Sample }

// One value, and the number of its cluster or pair.
pub data Member { value: Int, unit: Size }

// A trial of means only sees each cluster's sum and its number of values, so it can't split one. An
// independent value is a cluster of one. `listed` is empty unless the members were asked for.
pub data Group { sums: Column, sizes: Column, listed: List<Member> = [] }
  where sums.size() == sizes.size() > 0,
    sizes.is_positive(),
    sizes.total <= max_total,
    every member in listed { member.unit < sums.size() }

// The number of measurements.
pub fn Group.size(self) -> Size { @sizes.total }

// The number of values, pairs or clusters.
pub fn Group.units(self) -> Size { @sums.size() }

pub fn Group.total(self) -> Int { @sums.total }

// The sum of a cluster of one is its value, so that needn't be listed.
pub fn Group.has_members(self) -> Bool { @size() == @units() or @size() == @listed.size }

pub fn Group.members(self) -> List<Member> {
  require @has_members()
  claim result == @plain_ranks().members
  claim every member in result { member.unit < @units() }

  if @size() > @units() { return @listed }

  var members = List<Member>()
  @each_unit((unit, value, _) => members.push(Member { value, unit }))
  members
}

// Whether any cluster's mean isn't exactly the first one's. It seldom has to look far.
pub fn Group.has_spread(self) -> Bool {
  claim result == not every at in 0..@units() { @has_first_mean(at) }

  var first_sum = [0], first_size = [0], sums = [0; run_size], sizes = [0; run_size]
  @sums.unpack(0, edit first_sum)
  @sizes.unpack(0, edit first_size)
  for start in 0..@units() by run_size {
    count = min(@units() - start, run_size)
    @sums.unpack(start, edit sums[..count])
    @sizes.unpack(start, edit sizes[..count])
    for k in 0..count {
      invariant every at in 0..start + k { @has_first_mean(at) }

      if i128(sums[k]) * first_size[0] != i128(first_sum[0]) * sizes[k] { return true }
    }
  }

  false
}

spec fn Group.has_first_mean(self, at: Int) -> Bool {
  require 0 <= at < @units()

  @sums.values[at] * @sizes.values[0] == @sums.values[0] * @sizes.values[at]
}

// Values are in units of 10^exponent.
// In a study of pairs, a pair's two sides are at the same index of the two groups.
pub type Study {
  pub readonly layout: Layout,
  pub readonly before: Group,
  pub readonly after: Group,
  pub readonly exponent: Int,
  pub readonly is_rounded: Bool,
  pub readonly is_averaged: Bool,
} where layout is not :pairs or before.sizes.matches(after.sizes)
  // However the files were read, no sum of their values can overflow.
  claim magnitude(@before.sums.values) + magnitude(@after.sums.values) <= max_total

// The most units by which rounding can make a tie fall short of the measured gap. Scaling moves a
// value by up to half a unit, and averaging by as much again. So each of the four means, or
// percentiles, in the two gaps is within one unit of its true value.
pub fn Study.tie_allowance(self) -> Size {
  if @is_rounded { 4 } else { 0 }
}

// Whether the groups have the same number of clusters of each size.
pub fn Study.is_balanced(self) -> Bool {
  claim result == is_permutation(@before.sizes.values, @after.sizes.values)
  claim if result { @before.size() == @after.size() }

  if @before.size() != @after.size() { return false }
  @before.sizes.matches(@after.sizes) or @before.count_by_size() == @after.count_by_size()
}

// How many clusters it has of each size.
fn Group.count_by_size(self) -> Map<Int, Int> {
  claim is_tally_of(result, @sizes.values)

  var counts = Map<Int, Int>()
  @each_unit((_at, _, size) => {
    invariant is_tally_of(counts, @sizes.values[.._at])

    counts.get_or_insert(size, 0) += 1
  })

  counts
}

spec fn is_tally_of(counts: Map<Int, Int>, sizes: [Int]) -> Bool {
  every size: Int {
    counts.has(size) == (sizes.count_of(size) > 0)
      and (counts.get(size) else 0) == sizes.count_of(size)
  }
}

pub spec fn Group.plain(self) -> model.Group {
  model.Group { sums: @sums.values, sizes: @sizes.values }
}

pub spec fn Study.plain(self) -> model.Groups {
  model.Groups {
    before: @before.plain(),
    after: @after.plain(),
    is_paired: @layout is :pairs,
    is_rounded: @is_rounded,
  }
}

// The first clusters, each taken for a single value.
spec fn Group.first_singles(self, count: Int) -> [Member] {
  require 0 <= count <= @units()
  claim result.size == count
  claim every at, member in result { member.value == @sums.values[at] and member.unit == at }

  if count == 0 { return [] }
  @first_singles(count - 1) + [Member { value: @sums.values[count - 1], unit: count - 1 }]
}

pub spec fn Group.plain_ranks(self) -> model_ranks.Group {
  model_ranks.Group {
    members: if @sizes.total > @sums.values.size { @listed } else { @first_singles(@units()) },
    sizes: @sizes.values,
  }
}

pub spec fn Study.plain_ranks(self, thousandths: Int) -> model_ranks.Groups {
  model_ranks.Groups {
    before: @before.plain_ranks(),
    after: @after.plain_ranks(),
    is_paired: @layout is :pairs,
    is_rounded: @is_rounded,
    thousandths,
  }
}

pub type Side = before | after

pub type BadStudy =
  | empty(Side)
  | cluster_in_both(id: Text)
  | unpaired(id: Text, missing_from: Side)
  | uneven_pair(id: Text)

BadStudy is Shown {
  fn text(self) -> Text {
    match self {
      :empty(side) => "the {side.name} file has no values"
      :cluster_in_both(id) => "cluster {id} is in both files: rename one, or use --pairs"
      :unpaired(id, side) => "pair {id} isn't in the {side.name} file"
      :uneven_pair(id) => "pair {id} has more values in one file: try --average"
    }
  }
}

// With `is_averaged`, the values that share an id in a file are replaced by one, their mean.
// Only a percentile needs `with_members`, which takes more memory.
pub fn Study.new(
  before: Sample,
  after: Sample,
  is_averaged: Bool = false,
  with_members: Bool = false,
) -> Study {
  require before.layout == after.layout

  // Every value that was read is counted, in its own group.
  claim if succeeds and not is_averaged {
    result.before.size() == before.numbers.size and result.after.size() == after.numbers.size
  }

  check_groups(before, after)
  scaled = decimal.scale(before.numbers + after.numbers, with_spare_places: is_averaged)
  before_group = group_of(before, scaled.values[..before.numbers.size], with_members)
  after_values = scaled.values[before.numbers.size..]
  after_group = if before.layout is :pairs {
    partners = find_partners(before, after)
    owners = after.owners.map(owner => partners[owner])
    add_up_by_owner(after_values, owners, partners.size, with_members)
  } else {
    group_of(after, after_values, with_members)
  }

  if before.layout is :pairs and not is_averaged {
    check_even(before, before_group.sizes, after_group.sizes)
  }

  Study.of_groups(
    before.layout,
    before_group.packed(),
    after_group.packed(),
    scaled.exponent,
    scaled.is_rounded,
    is_averaged,
  )
}

// The groups have their ids' sums, even if those are to be averaged.
pub fn Study.of_groups(
  layout: Layout,
  take before: Group,
  take after: Group,
  exponent: Int,
  is_rounded: Bool,
  is_averaged: Bool,
) -> Study {
  proved require magnitude(before.sums.values) + magnitude(after.sums.values) <= max_total
  claim result.before.units() == before.units() and result.after.units() == after.units()
  claim if is_rounded { result.is_rounded }
  claim result.exponent == exponent and result.layout == layout
  claim if is_averaged and not result.is_rounded {
    before.has_means(result.before) and after.has_means(result.after)
  }

  claim is_averaged or (identical(result.before, before) and identical(result.after, after))

  if not is_averaged {
    return Study { layout, before, after, exponent, is_rounded, is_averaged }
  }

  (before_means, is_before_whole) = before.averaged()
  (after_means, is_after_whole) = after.averaged()
  Study {
    layout,
    before: before_means,
    after: after_means,
    exponent,
    is_rounded: is_rounded or not (is_before_whole and is_after_whole),
    is_averaged,
  }
}

// Calls `f` with the place, the sum and the size of each cluster.
pub inline fn Group.each_unit(self, f: fn(Int, Int, Int)) {
  var sums = [0; run_size], sizes = [0; run_size]
  for at in 0..@units() {
    invariant every k in at..min(at.round_up(run_size), @units()) {
      sums[k % run_size] == @sums.values[k] and sizes[k % run_size] == @sizes.values[k]
    }

    if at % run_size == 0 {
      count = min(@units() - at, run_size)
      @sums.unpack(at, edit sums[..count])
      @sizes.unpack(at, edit sizes[..count])
    }

    f(at, sums[at % run_size], sizes[at % run_size])
  }
}

// How many clusters to unpack at a time.
const run_size = 1024

// Whether each value of `means` is exactly the mean of the cluster at its place.
spec fn Group.has_means(self, means: Group) -> Bool {
  means.sums.values.size == @sums.values.size
    and every at, mean in means.sums.values { mean * @sizes.values[at] == @sums.values[at] }
}

// Also returns whether every mean is a whole number.
fn Group.averaged(self) -> (Group, Bool) {
  claim result.0.units() == @units()
  claim if result.1 { @has_means(result.0) }
  claim magnitude(result.0.sums.values) <= magnitude(@sums.values)

  var means = Column(), is_whole = true
  @each_unit((_at, sum, size) => {
    invariant means.values.size == _at
    invariant not is_whole
      or every at, mean in means.values { mean * @sizes.values[at] == @sums.values[at] }
    invariant magnitude(means.values) <= magnitude(@sums.values[.._at])

    if sum % size != 0 { is_whole = false }
    means.push(mean_of(sum, size))
  })

  (Group { sums: means, sizes: Column.filled(@units(), 1) }, is_whole)
}

fn mean_of(sum: Int, size: Int) -> Int {
  require size > 0
  claim magnitude_of(result) <= magnitude_of(sum)
  claim if sum % size == 0 { result * size == sum }

  Int(i128(sum).div_round(size, :half_even) else never)
}

pub fn check_groups(before: Sample, after: Sample) {
  if before.numbers.is_empty() { fail BadStudy.empty(:before) }
  if after.numbers.is_empty() { fail BadStudy.empty(:after) }
  if before.layout is :clusters { check_apart(before, after) }
}

// A cluster with values in both groups couldn't be given one label.
fn check_apart(before: Sample, after: Sample) {
  for id, _ in after.ids {
    if before.ids.has(id) { fail BadStudy.cluster_in_both(id.utf8_lossy()) }
  }
}

// Returns the number that each of after's ids has in `before`.
pub fn find_partners(before: Sample, after: Sample) -> List<Size> {
  partners = after.ids.map(
    (id, _) => before.ids.get(id) else fail BadStudy.unpaired(id.utf8_lossy(), :before)
  )
  for id, _ in before.ids {
    if not after.ids.has(id) { fail BadStudy.unpaired(id.utf8_lossy(), :after) }
  }

  partners
}

// Both lists of sizes go by the numbers that the ids have in `before`.
pub fn check_even(before: Sample, before_sizes: [Int], after_sizes: [Int]) {
  require before_sizes.size == after_sizes.size
  claim if succeeds { before_sizes == after_sizes }

  for at, size in before_sizes {
    if size != after_sizes[at] {
      fail BadStudy.uneven_pair(before.ids.key_at(at).utf8_lossy())
    }
  }
}

data LooseGroup { sums: List<Int>, sizes: List<Int>, listed: List<Member> = [] }

fn LooseGroup.packed(self) -> Group {
  Group { sums: Column.of(@sums), sizes: Column.of(@sizes), listed: @listed }
}

spec fn LooseGroup.accounts_for(self, values: [Int]) -> Bool {
  @sums.sum() == values.sum()
    and @sizes.sum() == values.size
    and magnitude(@sums) <= magnitude(values)
}

fn group_of(sample: Sample, values: [Int], with_members: Bool) -> LooseGroup {
  require values.size == sample.numbers.size
  claim result.accounts_for(values)

  if sample.layout is :independent {
    return LooseGroup { sums: values, sizes: List.filled(values.size, 1) }
  }

  add_up_by_owner(values, sample.owners, sample.ids.size, with_members)
}

fn add_up_by_owner(values: [Int], owners: [Size], count: Size, with_members: Bool) -> LooseGroup {
  require values.size == owners.size
  claim result.accounts_for(values)

  var group = LooseGroup { sums: List.filled(count, 0), sizes: List.filled(count, 0) }
  for at, owner in owners {
    group.sums[owner] += values[at]
    group.sizes[owner] += 1
  }

  if with_members {
    group.listed = List.filled_by(values.size, at => Member { value: values[at], unit: owners[at] })
  }

  group
}
