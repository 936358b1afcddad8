// One group's values, in the form that trials walk through.
import ./column { Column }
import ./decimal { max_total }
import ./model
import ./model_ranks

// One value, and the number of its cluster or pair.
pub data Member { value: Int, unit: Size }

// A trial of means only sees each cluster's sum and its number of values, so it can't split one. An
// independent value is a cluster of one. `listed` is empty unless the members were asked for.
pub data Group { sums: Column, sizes: Column, listed: List<Member> = [] }
  where sums.size() == sizes.size() > 0,
    sizes.is_positive(),
    sizes.total <= max_total,
    every member in listed { member.unit < sums.size() }

// The number of measurements.
pub fn Group.size(self) -> Size { @sizes.total }

// The number of values, pairs or clusters.
pub fn Group.units(self) -> Size { @sums.size() }

pub fn Group.total(self) -> Int { @sums.total }

// The sum of a cluster of one is its value, so that needn't be listed.
pub fn Group.has_members(self) -> Bool { @size() == @units() or @size() == @listed.size }

pub fn Group.members(self) -> List<Member> {
  require @has_members()
  claim result == @plain_ranks().members
  claim every member in result { member.unit < @units() }

  if @size() > @units() { return @listed }

  var members = List<Member>()
  @each_unit((unit, value, _) => members.push(Member { value, unit }))
  members
}

// How many clusters to unpack at a time.
const chunk_size = 1024

// Calls `f` with the place, the sum and the size of each cluster.
pub inline fn Group.each_unit(self, f: fn(Int, Int, Int)) {
  var sums = [0; chunk_size], sizes = [0; chunk_size]
  for at in 0..@units() {
    invariant every k in at..min(at.round_up(chunk_size), @units()) {
      sums[k % chunk_size] == @sums.values[k] and sizes[k % chunk_size] == @sizes.values[k]
    }

    if at % chunk_size == 0 {
      count = min(@units() - at, chunk_size)
      @sums.unpack(at, edit sums[..count])
      @sizes.unpack(at, edit sizes[..count])
    }

    f(at, sums[at % chunk_size], sizes[at % chunk_size])
  }
}

// Whether any cluster's mean isn't exactly the first one's. It seldom has to look far.
pub fn Group.has_spread(self) -> Bool {
  claim result == not every at in 0..@units() { @has_first_mean(at) }

  var first_sum = [0], first_size = [0], sums = [0; chunk_size], sizes = [0; chunk_size]
  @sums.unpack(0, edit first_sum)
  @sizes.unpack(0, edit first_size)
  for start in 0..@units() by chunk_size {
    count = min(@units() - start, chunk_size)
    @sums.unpack(start, edit sums[..count])
    @sizes.unpack(start, edit sizes[..count])
    for k in 0..count {
      invariant every at in 0..start + k { @has_first_mean(at) }

      if i128(sums[k]) * first_size[0] != i128(first_sum[0]) * sizes[k] { return true }
    }
  }

  false
}

spec fn Group.has_first_mean(self, at: Int) -> Bool {
  require 0 <= at < @units()

  @sums.values[at] * @sizes.values[0] == @sums.values[0] * @sizes.values[at]
}

// How many clusters it has of each size.
pub fn Group.count_by_size(self) -> Map<Int, Int> {
  claim is_tally_of(result, @sizes.values)

  var counts = Map<Int, Int>()
  @each_unit((_at, _, size) => {
    invariant is_tally_of(counts, @sizes.values[.._at])

    counts.get_or_insert(size, 0) += 1
  })

  counts
}

spec fn is_tally_of(counts: Map<Int, Int>, sizes: [Int]) -> Bool {
  every size: Int {
    counts.has(size) == (sizes.count_of(size) > 0)
      and (counts.get(size) else 0) == sizes.count_of(size)
  }
}

pub spec fn Group.plain(self) -> model.Group {
  model.Group { sums: @sums.values, sizes: @sizes.values }
}

// The first clusters, each taken for a single value.
spec fn Group.first_singles(self, count: Int) -> [Member] {
  require 0 <= count <= @units()
  claim result.size == count
  claim every at, member in result { member.value == @sums.values[at] and member.unit == at }

  if count == 0 { return [] }
  @first_singles(count - 1) + [Member { value: @sums.values[count - 1], unit: count - 1 }]
}

pub spec fn Group.plain_ranks(self) -> model_ranks.Group {
  model_ranks.Group {
    members: if @sizes.total > @sums.values.size { @listed } else { @first_singles(@units()) },
    sizes: @sizes.values,
  }
}
