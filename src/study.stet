// The two groups that are compared, and how their values were scaled.
import ./averages { are_means_of }
import ./decimal { max_total }
import ./group { Group }
import ./grouping { add_up_by_owner, group_of }
import ./magnitudes { magnitude }
import ./matching { Pairing }
import ./model
import ./model_ranks
import ./sample { Layout, Sample }

// Values are in units of 10^exponent.
// In a study of pairs, a pair's two sides are at the same index of the two groups.
pub type Study {
  pub readonly layout: Layout,
  pub readonly before: Group,
  pub readonly after: Group,
  pub readonly exponent: Int,
  pub readonly is_rounded: Bool,
  pub readonly is_averaged: Bool,
} where layout is not :pairs or before.sizes.matches(after.sizes)
  // However the files were read, no sum of their values can overflow.
  claim magnitude(@before.sums.values) + magnitude(@after.sums.values) <= max_total

// The most units by which rounding can make a tie fall short of the measured gap. Scaling moves a
// value by up to half a unit, and averaging by as much again. So each of the four means, or
// percentiles, in the two gaps is within one unit of its true value.
pub fn Study.tie_allowance(self) -> Size {
  if @is_rounded { 4 } else { 0 }
}

// Whether the groups have the same number of clusters of each size.
pub fn Study.is_balanced(self) -> Bool {
  claim result == is_permutation(@before.sizes.values, @after.sizes.values)
  claim if result { @before.size() == @after.size() }

  if @before.size() != @after.size() { return false }
  @before.sizes.matches(@after.sizes) or @before.count_by_size() == @after.count_by_size()
}

pub spec fn Study.plain(self) -> model.Groups {
  model.Groups {
    before: @before.plain(),
    after: @after.plain(),
    is_paired: @layout is :pairs,
    is_rounded: @is_rounded,
  }
}

pub spec fn Study.plain_ranks(self, thousandths: Int) -> model_ranks.Groups {
  model_ranks.Groups {
    before: @before.plain_ranks(),
    after: @after.plain_ranks(),
    is_paired: @layout is :pairs,
    is_rounded: @is_rounded,
    thousandths,
  }
}

// With `is_averaged`, the values that share an id in a file are replaced by one, their mean.
// Only a percentile needs `with_members`, which takes more memory.
pub fn Study.new(
  before: Sample,
  after: Sample,
  is_averaged: Bool = false,
  with_members: Bool = false,
) -> Study {
  require before.layout == after.layout

  // Every value that was read is counted, in its own group.
  claim if succeeds and not is_averaged {
    result.before.size() == before.numbers.size and result.after.size() == after.numbers.size
  }

  matching.check_groups(before, after)
  scaled = decimal.scale(before.numbers + after.numbers, with_spare_places: is_averaged)
  before_values = scaled.values[..before.numbers.size]
  after_values = scaled.values[before.numbers.size..]
  (before_group, after_group) = if before.layout is :pairs {
    pairing = Pairing(before, after, is_averaged)
    (
      add_up_by_owner(before_values, before.owners, pairing.before_sizes, with_members),
      add_up_by_owner(after_values, pairing.after_owners, pairing.after_sizes, with_members),
    )
  } else {
    (group_of(before, before_values, with_members), group_of(after, after_values, with_members))
  }

  Study.of_groups(
    before.layout, before_group, after_group, scaled.exponent, scaled.is_rounded, is_averaged,
  )
}

// The groups have their ids' sums, even if those are to be averaged.
pub fn Study.of_groups(
  layout: Layout,
  take before: Group,
  take after: Group,
  exponent: Int,
  is_rounded: Bool,
  is_averaged: Bool,
) -> Study {
  proved require magnitude(before.sums.values) + magnitude(after.sums.values) <= max_total
  claim result.before.units() == before.units() and result.after.units() == after.units()
  claim if is_rounded { result.is_rounded }
  claim result.exponent == exponent and result.layout == layout
  claim if is_averaged and not result.is_rounded {
    are_means_of(result.before, before) and are_means_of(result.after, after)
  }

  claim is_averaged or (identical(result.before, before) and identical(result.after, after))

  if not is_averaged {
    return Study { layout, before, after, exponent, is_rounded, is_averaged }
  }

  (before_means, is_before_whole) = averages.average(before)
  (after_means, is_after_whole) = averages.average(after)
  Study {
    layout,
    before: before_means,
    after: after_means,
    exponent,
    is_rounded: is_rounded or not (is_before_whole and is_after_whole),
    is_averaged,
  }
}
