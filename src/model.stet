// The plain version of a trial, which takes one value at a time. It's never built: the claims on
// the vector code say that it gives these answers. Its sums are exact, and it calls none of the
// program's code. The spec's rules on relabeling are proved of it, at the end of this file.
part proofs/model

import ./magnitudes { magnitude, magnitude_of }

// SFC64.
pub spec data Generator { a: u64, b: u64, c: u64, counter: u64 }

const golden_ratio: u64 = 0x9e37_79b9_7f4a_7c15

// The word at this position of the SplitMix64 sequence that starts from `key`.
pub spec fn split_mix(key: u64, position: u64) -> u64 {
  state = key +% position *% golden_ratio
  first = (state ^ (state >> 30)) *% 0xbf58_476d_1ce4_e5b9
  second = (first ^ (first >> 27)) *% 0x94d0_49bb_1331_11eb
  second ^ (second >> 31)
}

pub spec fn Generator.for_trial(seed: u64, salt: u64, trial: Int) -> Generator {
  opaque

  claim result.counter == 1

  key = split_mix(seed, salt)
  Generator {
    a: split_mix(key, u64.wrap(3 * trial + 1)),
    b: split_mix(key, u64.wrap(3 * trial + 2)),
    c: split_mix(key, u64.wrap(3 * trial + 3)),
    counter: 1,
  }
}

pub spec fn Generator.word(self) -> u64 {
  opaque

  @a +% @b +% @counter
}

pub spec fn Generator.next(self) -> Generator {
  opaque

  claim result.counter == @counter +% 1

  Generator {
    a: @b ^ (@b >> 11),
    b: @c *% 9,
    c: @c.rotate_left(24) +% @word(),
    counter: @counter +% 1,
  }
}

pub spec fn Generator.after(self, words: Int) -> Generator {
  claim result.counter == u64.wrap(@counter + max(words, 0))

  if words <= 0 { self } else { @after(words - 1).next() }
}

// Picks `quota` of a pool's `size` values, by selection sampling.
pub spec data Deal { generator: Generator, size: Int, quota: Int }

// A random word serves two values, with its low half and then its high half.
pub spec fn Deal.draw(self, at: Int) -> Int {
  claim 0 <= result < 1 << 32

  word = @generator.after(at / 2).word()
  if at % 2 == 0 { word % (1 << 32) } else { word / (1 << 32) }
}

// A draw chooses one of the places that are left, and the first of them are the wanted ones.
pub spec fn is_wanted(draw: Int, left: Int, wanted: Int) -> Bool {
  draw * left < wanted * (1 << 32)
}

// How many values are still wanted when the one at `at` comes up.
pub spec fn Deal.wanted(self, at: Int) -> Int {
  claim @quota - max(at, 0) <= result <= @quota

  if at <= 0 { return @quota }
  before = @wanted(at - 1)
  if is_wanted(@draw(at - 1), @size - (at - 1), before) { before - 1 } else { before }
}

pub spec fn Deal.takes(self, at: Int) -> Bool { is_wanted(@draw(at), @size - at, @wanted(at)) }

// The sum of those that it takes, of the pool's first values.
pub spec fn Deal.sum(self, values: [Int]) -> Int {
  claim -magnitude(values) <= result <= magnitude(values)

  last = values.size - 1
  if last < 0 { return 0 }
  @sum(values[..last]) + if @takes(last) { values[last] } else { 0 }
}

// Some values that may trade places, and how many of them are labeled "after".
pub spec data Pool { values: List<Int>, quota: Int }

// Each pool starts on a new random word.
pub spec fn count_words(pools: [Pool]) -> Int {
  claim result >= 0

  pools.sum(pool => pool.values.size.ceil_div(2))
}

// How a trial deals out one of the pools.
pub spec fn Generator.deal(self, pools: [Pool], at: Int) -> Deal {
  require 0 <= at < pools.size

  Deal {
    generator: @after(count_words(pools[..at])),
    size: pools[at].values.size,
    quota: pools[at].quota,
  }
}

// The sum of the values that a trial takes from the first `count` pools.
pub spec fn Generator.sum_deals(self, pools: [Pool], count: Int) -> Int {
  require count <= pools.size
  claim count < 0 or -pooled_magnitude(pools[..count]) <= result <= pooled_magnitude(pools[..count])

  if count <= 0 { return 0 }
  @sum_deals(pools, count - 1) + @deal(pools, count - 1).sum(pools[count - 1].values)
}

pub spec fn pooled_magnitude(pools: [Pool]) -> Int {
  claim result >= 0

  pools.sum(pool => magnitude(pool.values))
}

// The sum and the size of each of a group's clusters. An independent value is a cluster of one.
pub spec data Group { sums: List<Int>, sizes: List<Int> } where sums.size == sizes.size

// The sums of the clusters that have this size, among the first `count`.
pub spec fn Group.of_size(self, size: Int, count: Int) -> [Int] {
  require count <= @sums.size

  if count <= 0 { return [] }
  earlier = @of_size(size, count - 1)
  if @sizes[count - 1] == size { earlier + [@sums[count - 1]] } else { earlier }
}

pub spec fn Group.share(self, size: Int) -> [Int] { @of_size(size, @sums.size) }

// Each size once, in the order that they first appear.
pub spec fn distinct(sizes: [Int]) -> [Int] {
  last = sizes.last() else return []
  earlier = distinct(sizes[..sizes.size - 1])
  if earlier.has(last) { earlier } else { earlier + [last] }
}

pub spec data Groups { before: Group, after: Group, is_paired: Bool, is_rounded: Bool }
  where not is_paired or before.sizes == after.sizes

pub spec fn Groups.sizes(self) -> [Int] { distinct(@before.sizes + @after.sizes) }

pub spec fn Groups.pool(self, size: Int) -> Pool {
  Pool { values: @before.share(size) + @after.share(size), quota: @after.share(size).size }
}

// A cluster only trades places with one of the same size.
pub spec fn Groups.pools(self) -> [Pool] { @sizes().map(size => @pool(size)) }

// A random word has the coins for 64 values, with the first in its top bit.
pub spec fn Generator.is_heads(self, at: Int) -> Bool {
  has_bit(@after(at / 64).word(), 63 - at % 64)
}

pub spec fn Generator.count_heads(self, coins: Int) -> Int {
  claim 0 <= result <= max(coins, 0)

  if coins <= 0 { 0 } else { @count_heads(coins - 1) + Int(@is_heads(coins - 1)) }
}

// The sum of the values whose coins are heads.
pub spec fn Generator.sum_heads(self, values: [Int]) -> Int {
  claim -magnitude(values) <= result <= magnitude(values)

  last = values.size - 1
  if last < 0 { return 0 }
  @sum_heads(values[..last]) + if @is_heads(last) { values[last] } else { 0 }
}

pub spec fn differences(values: [Int], less: [Int]) -> [Int] {
  claim result.size == min(values.size, less.size)
  claim every at, difference in result { difference == values[at] - less[at] }

  range_list(0, min(values.size, less.size)).map(at => values[at] - less[at])
}

// The sum of the after group, once each pair whose coin is heads has swapped its two sides.
pub spec fn Generator.sum_swaps(self, before: [Int], after: [Int]) -> Int {
  require before.size == after.size

  last = after.size - 1
  if last < 0 { return 0 }
  @sum_swaps(before[..last], after[..last])
    + if @is_heads(last) { before[last] } else { after[last] }
}

// The sum of the values that a trial labels "after".
pub spec fn Groups.relabel(self, generator: Generator) -> Int {
  opaque

  if @is_paired {
    generator.sum_swaps(@before.sums, @after.sums)
  } else {
    generator.sum_deals(@pools(), @pools().size)
  }
}

// The distance between the two means, times both sizes, if the after group has this sum. No
// relabeling changes the sizes.
pub spec fn Groups.distance(self, after_sum: Int) -> Int {
  before_sum = @before.sums.sum() + @after.sums.sum() - after_sum
  magnitude_of(after_sum * @before.sizes.sum() - before_sum * @after.sizes.sum())
}

// A tie with what was measured is extreme. If values were rounded, so is a trial whose means are
// up to four units closer together.
pub spec fn Groups.is_extreme(self, seed: u64, trial: Int) -> Bool {
  slack = if @is_rounded { 4 * @before.sizes.sum() * @after.sizes.sum() } else { 0 }
  @distance(@relabel(Generator.for_trial(seed, 1, trial))) + slack >= @distance(@after.sums.sum())
}

// Of the trials before `end`.
pub spec fn Groups.count_extreme(self, seed: u64, end: Int) -> Int {
  claim 0 <= result <= max(end, 0)

  if end <= 0 {
    0
  } else {
    @count_extreme(seed, end - 1) + Int(@is_extreme(seed, end - 1))
  }
}

// Whatever its random numbers are, a deal takes exactly its quota.
pub proof fn takes_its_quota(deal: Deal) {
  require 0 <= deal.quota <= deal.size
  claim range_list(0, deal.size).count(at => deal.takes(at)) == deal.quota

  prove every end in 0..deal.size + 1 {
    range_list(0, end).count(at => deal.takes(at)) == deal.quota - deal.wanted(end)
  }

  can_always_finish(deal, deal.size)
}

// Every cluster is in exactly one pool, and that's the one for its size.
pub proof fn each_cluster_has_one_pool(groups: Groups) {
  claim every size in groups.before.sizes + groups.after.sizes {
    groups.sizes().count_of(size) == 1
  }

  claim groups.pools().sum(pool => pool.values.size)
    == groups.before.sums.size + groups.after.sums.size
  claim pooled_magnitude(groups.pools())
    == magnitude(groups.before.sums) + magnitude(groups.after.sums)

  sizes = groups.sizes()
  each_once(groups.before.sizes + groups.after.sizes)
  shares_add_up(groups.before, sizes, groups.before.sums.size)
  shares_add_up(groups.after, sizes, groups.after.sums.size)
  pools_add_up(groups, sizes)
}

// How many clusters of each size a trial labels "after".
pub spec fn Generator.count_taken(self, groups: Groups, pool: Int) -> Int {
  require 0 <= pool < groups.pools().size

  deal = @deal(groups.pools(), pool)
  range_list(0, deal.size).count(at => deal.takes(at))
}

// Whatever its random numbers are, a trial labels as many clusters "after" as were measured after,
// and as many values. All the others are labeled "before".
pub proof fn dealing_keeps_both_sizes(generator: Generator, groups: Groups) {
  spec pools = range_list(0, groups.sizes().size)
  claim pools.sum(pool => generator.count_taken(groups, pool)) == groups.after.sizes.size
  claim pools.sum(pool => groups.sizes()[pool] * generator.count_taken(groups, pool))
    == groups.after.sizes.sum()

  sizes = groups.sizes()
  each_once(groups.before.sizes + groups.after.sizes)
  shares_add_up(groups.after, sizes, groups.after.sums.size)
  quotas_add_up(generator, groups, sizes.size)
}
