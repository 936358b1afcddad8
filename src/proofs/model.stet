// Lemmas about taking a trial a part at a time, and about sorting clusters into pools.
part of model

pub proof fn words_add_up(generator: Generator, first: Int, more: Int) {
  require first >= 0, more >= 0
  claim generator.after(first).after(more) == generator.after(first + more)
}

// It never takes too many, or leaves too few to choose from.
pub proof fn can_always_finish(deal: Deal, at: Int) {
  require 0 <= deal.quota <= deal.size, 0 <= at <= deal.size
  claim 0 <= deal.wanted(at) <= deal.size - at

  if at > 0 { can_always_finish(deal, at - 1) }
}

// What's left of a deal, after an even number of values.
pub spec fn Deal.rest(self, start: Int) -> Deal {
  Deal { generator: @generator.after(start / 2), size: @size - start, quota: @wanted(start) }
}

pub proof fn rest_goes_on(deal: Deal, values: [Int], start: Int, end: Int) {
  require 0 <= start <= end <= values.size, start % 2 == 0
  decreases end
  claim deal.rest(start).wanted(end - start) == deal.wanted(end)
  claim deal.sum(values[..end])
    == deal.sum(values[..start]) + deal.rest(start).sum(values[start..end])

  if end > start {
    rest_goes_on(deal, values, start, end - 1)
    words_add_up(deal.generator, start / 2, (end - 1 - start) / 2)
  }
}

pub proof fn coins_go_on(generator: Generator, values: [Int], start: Int, end: Int) {
  require 0 <= start <= end <= values.size, start % 64 == 0
  decreases end

  spec rest = generator.after(start / 64)
  claim generator.count_heads(end) == generator.count_heads(start) + rest.count_heads(end - start)
  claim generator.sum_heads(values[..end])
    == generator.sum_heads(values[..start]) + rest.sum_heads(values[start..end])

  if end > start {
    coins_go_on(generator, values, start, end - 1)
    words_add_up(generator, start / 64, (end - 1 - start) / 64)
  }
}

// A swap adds the difference between the pair's sides.
pub proof fn swaps_add_differences(generator: Generator, before: [Int], after: [Int]) {
  require before.size == after.size
  claim generator.sum_swaps(before, after)
    == after.sum() + generator.sum_heads(differences(before, after))
  claim magnitude(differences(before, after)) <= magnitude(before) + magnitude(after)

  last = after.size - 1
  if last >= 0 {
    swaps_add_differences(generator, before[..last], after[..last])
    prove differences(before, after)[..last] == differences(before[..last], after[..last])
  }
}

proof fn each_once(sizes: [Int]) {
  claim every size: Int { distinct(sizes).count_of(size) == Int(sizes.has(size)) }
  claim every size in sizes { distinct(sizes).count_of(size) == 1 }

  if sizes.size > 0 { each_once(sizes[..sizes.size - 1]) }
}

spec fn Group.count_in(self, sizes: [Int], count: Int) -> Int {
  require count <= @sums.size

  sizes.sum(size => @of_size(size, count).size)
}

spec fn Group.values_in(self, sizes: [Int], count: Int) -> Int {
  require count <= @sums.size

  sizes.sum(size => size * @of_size(size, count).size)
}

spec fn Group.magnitude_in(self, sizes: [Int], count: Int) -> Int {
  require count <= @sums.size

  sizes.sum(size => magnitude(@of_size(size, count)))
}

proof fn one_more_cluster(group: Group, sizes: [Int], at: Int) {
  require 0 <= at < group.sums.size

  spec pools = sizes.count_of(group.sizes[at])
  claim group.count_in(sizes, at + 1) == group.count_in(sizes, at) + pools
  claim group.values_in(sizes, at + 1) == group.values_in(sizes, at) + pools * group.sizes[at]
  claim group.magnitude_in(sizes, at + 1)
    == group.magnitude_in(sizes, at) + pools * magnitude_of(group.sums[at])

  if sizes.size > 0 { one_more_cluster(group, sizes[..sizes.size - 1], at) }
}

proof fn shares_add_up(group: Group, sizes: [Int], count: Int) {
  require 0 <= count <= group.sums.size, every size in group.sizes { sizes.count_of(size) == 1 }
  claim group.count_in(sizes, count) == count
  claim group.values_in(sizes, count) == group.sizes[..count].sum()
  claim group.magnitude_in(sizes, count) == magnitude(group.sums[..count])

  if count > 0 {
    shares_add_up(group, sizes, count - 1)
    one_more_cluster(group, sizes, count - 1)
  }
}

proof fn pools_add_up(groups: Groups, sizes: [Int]) {
  spec pools = sizes.map(size => groups.pool(size))
  spec before = groups.before
  spec after = groups.after
  claim pools.sum(pool => pool.values.size)
    == before.count_in(sizes, before.sums.size) + after.count_in(sizes, after.sums.size)
  claim pooled_magnitude(pools)
    == before.magnitude_in(sizes, before.sums.size) + after.magnitude_in(sizes, after.sums.size)

  if sizes.size > 0 { pools_add_up(groups, sizes[..sizes.size - 1]) }
}

proof fn quotas_add_up(generator: Generator, groups: Groups, count: Int) {
  spec sizes = groups.sizes()
  spec after = groups.after

  require 0 <= count <= sizes.size

  claim range_list(0, count).sum(pool => generator.count_taken(groups, pool))
    == after.count_in(sizes[..count], after.sums.size)
  claim range_list(0, count).sum(pool => sizes[pool] * generator.count_taken(groups, pool))
    == after.values_in(sizes[..count], after.sums.size)

  if count > 0 {
    quotas_add_up(generator, groups, count - 1)
    takes_its_quota(generator.deal(groups.pools(), count - 1))
    prove generator.count_taken(groups, count - 1) == after.share(sizes[count - 1]).size
  }
}

pub proof fn has_one_size(group: Group, size: Int, count: Int) {
  require 0 <= count <= group.sums.size, every each in group.sizes { each == size }
  claim group.of_size(size, count) == group.sums[..count]

  if count > 0 { has_one_size(group, size, count - 1) }
}

pub proof fn is_only_size(sizes: [Int], size: Int) {
  require sizes.size > 0, every each in sizes { each == size }
  claim distinct(sizes) == [size]

  if sizes.size > 1 { is_only_size(sizes[..sizes.size - 1], size) }
}

pub proof fn lacks_size(group: Group, size: Int, count: Int) {
  require 0 <= count <= group.sums.size
  claim if not group.sizes[..count].has(size) { group.of_size(size, count) == [] }

  if count > 0 { lacks_size(group, size, count - 1) }
}

pub proof fn distinct_has(sizes: [Int], size: Int) {
  claim distinct(sizes).has(size) == sizes.has(size)

  if sizes.size > 0 { distinct_has(sizes[..sizes.size - 1], size) }
}
