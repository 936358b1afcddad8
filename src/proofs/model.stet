// Lemmas about sorting clusters into pools.
part of model

proof fn each_once(sizes: [Int]) {
  claim every size: Int { distinct(sizes).count_of(size) == Int(sizes.has(size)) }
  claim every size in sizes { distinct(sizes).count_of(size) == 1 }

  if sizes.size > 0 { each_once(sizes[..sizes.size - 1]) }
}

spec fn Group.count_in(self, sizes: [Int], count: Int) -> Int {
  require count <= @sums.size

  sizes.sum(size => @of_size(size, count).size)
}

spec fn Group.values_in(self, sizes: [Int], count: Int) -> Int {
  require count <= @sums.size

  sizes.sum(size => size * @of_size(size, count).size)
}

spec fn Group.magnitude_in(self, sizes: [Int], count: Int) -> Int {
  require count <= @sums.size

  sizes.sum(size => magnitude(@of_size(size, count)))
}

proof fn one_more_cluster(group: Group, sizes: [Int], at: Int) {
  require 0 <= at < group.sums.size

  spec pools = sizes.count_of(group.sizes[at])
  claim group.count_in(sizes, at + 1) == group.count_in(sizes, at) + pools
  claim group.values_in(sizes, at + 1) == group.values_in(sizes, at) + pools * group.sizes[at]
  claim group.magnitude_in(sizes, at + 1)
    == group.magnitude_in(sizes, at) + pools * magnitude_of(group.sums[at])

  if sizes.size > 0 { one_more_cluster(group, sizes[..sizes.size - 1], at) }
}

proof fn shares_add_up(group: Group, sizes: [Int], count: Int) {
  require 0 <= count <= group.sums.size, every size in group.sizes { sizes.count_of(size) == 1 }
  claim group.count_in(sizes, count) == count
  claim group.values_in(sizes, count) == group.sizes[..count].sum()
  claim group.magnitude_in(sizes, count) == magnitude(group.sums[..count])

  if count > 0 {
    shares_add_up(group, sizes, count - 1)
    one_more_cluster(group, sizes, count - 1)
  }
}

proof fn pools_add_up(groups: Groups, sizes: [Int]) {
  spec pools = sizes.map(size => groups.pool(size))
  spec before = groups.before
  spec after = groups.after
  claim pools.sum(pool => pool.values.size)
    == before.count_in(sizes, before.sums.size) + after.count_in(sizes, after.sums.size)
  claim pooled_magnitude(pools)
    == before.magnitude_in(sizes, before.sums.size) + after.magnitude_in(sizes, after.sums.size)

  if sizes.size > 0 { pools_add_up(groups, sizes[..sizes.size - 1]) }
}

proof fn quotas_add_up(generator: Generator, groups: Groups, count: Int) {
  spec sizes = groups.sizes()
  spec after = groups.after

  require 0 <= count <= sizes.size

  claim range_list(0, count).sum(pool => generator.count_taken(groups, pool))
    == after.count_in(sizes[..count], after.sums.size)
  claim range_list(0, count).sum(pool => sizes[pool] * generator.count_taken(groups, pool))
    == after.values_in(sizes[..count], after.sums.size)

  if count > 0 {
    quotas_add_up(generator, groups, count - 1)
    takes_its_quota(generator.deal(groups.pools(), count - 1))
    prove generator.count_taken(groups, count - 1) == after.share(sizes[count - 1]).size
  }
}

pub proof fn has_one_size(group: Group, size: Int, count: Int) {
  require 0 <= count <= group.sums.size, every each in group.sizes { each == size }
  claim group.of_size(size, count) == group.sums[..count]

  if count > 0 { has_one_size(group, size, count - 1) }
}

pub proof fn is_only_size(sizes: [Int], size: Int) {
  require sizes.size > 0, every each in sizes { each == size }
  claim distinct(sizes) == [size]

  if sizes.size > 1 { is_only_size(sizes[..sizes.size - 1], size) }
}

pub proof fn lacks_size(group: Group, size: Int, count: Int) {
  require 0 <= count <= group.sums.size
  claim if not group.sizes[..count].has(size) { group.of_size(size, count) == [] }

  if count > 0 { lacks_size(group, size, count - 1) }
}

pub proof fn distinct_has(sizes: [Int], size: Int) {
  claim distinct(sizes).has(size) == sizes.has(size)

  if sizes.size > 0 { distinct_has(sizes[..sizes.size - 1], size) }
}
