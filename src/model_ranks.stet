// The plain version of a percentile and of its trials. Like model.stet, it's never built, and it
// calls none of the program's code.
import ./group { Member }
import ./magnitudes { magnitude_of }
import ./model { Generator, is_wanted, split_mix }

// Whether at least P% of the values are at or below this one. P is in thousandths.
pub spec fn reaches(values: [Int], thousandths: Int, value: Int) -> Bool {
  100_000 * values.count(other => other <= value) >= thousandths * values.size
}

// The smallest of the values with at least P% of them at or below it.
pub spec fn percentile_of(values: [Int], thousandths: Int) -> Int? {
  opaque

  smallest(values.filter(value => reaches(values, thousandths, value)))
}

spec fn smallest(values: [Int]) -> Int? {
  claim (result is none) == (values.size == 0)
  claim if result is some(least) {
    values.has(least) and every value in values { least <= value }
  }

  last = try values.last()
  min(smallest(values[..values.size - 1]) else last, last)
}

// A cluster's values are all taken, or all left.
pub spec fn values_where(members: [Member], is_taken: fn(Int) -> Bool) -> [Int] {
  members.filter(member => is_taken(member.unit)).map(member => member.value)
}

// Each 64 trials share a random word for each cluster, and each has a bit of it.
pub spec fn is_heads(seed: u64, salt: u64, trial: Int, unit: Int) -> Bool {
  key = split_mix(split_mix(seed, salt), u64.wrap(trial / 64 + 1))
  has_bit(split_mix(key, u64.wrap(unit + 1)), trial % 64)
}

// Deals out clusters of these sizes in order, by selection sampling among those of each size. The
// ones from `first_after` on were measured after.
pub spec data Deal { generator: Generator, sizes: List<Int>, first_after: Int }
  where 0 <= first_after <= sizes.size

// A cluster's draw is the low half of a random word.
pub spec fn Deal.draw(self, at: Int) -> Int { @generator.after(at).word() % (1 << 32) }

// How many clusters of a size are still wanted for the after group when the one at `at` comes up.
pub spec fn Deal.wanted(self, size: Int, at: Int) -> Int {
  require at <= @sizes.size

  if at <= 0 { return @sizes[@first_after..].count_of(size) }
  before = @wanted(size, at - 1)
  left = @sizes[at - 1..].count_of(size)
  if @sizes[at - 1] == size and is_wanted(@draw(at - 1), left, before) {
    before - 1
  } else {
    before
  }
}

pub spec fn Deal.takes(self, at: Int) -> Bool {
  @sizes.get(at) is some(size)
    and is_wanted(@draw(at), @sizes[at..].count_of(size), @wanted(size, at))
}

// How many clusters of a size it labels "after", of those before `end`.
pub spec fn Deal.count_taken(self, size: Int, end: Int) -> Int {
  range_list(0, end).count(at => @takes(at) and @sizes.get(at) == size)
}

// A group's values, and the size of each of its clusters. An independent value is a cluster of one.
pub spec data Group { members: List<Member>, sizes: List<Int> }

pub spec fn Group.values(self) -> [Int] { @members.map(member => member.value) }

// A reweighting keeps the clusters whose coins are heads.
pub spec fn Group.reweight(self, seed: u64, salt: u64, trial: Int) -> [Int] {
  values_where(@members, unit => is_heads(seed, salt, trial, unit))
}

pub spec data Groups {
  before: Group,
  after: Group,
  is_paired: Bool,
  is_rounded: Bool,
  thousandths: Int,
}

// Whether a trial labels a cluster, or a side of a pair, "after". The after group's are numbered on
// from the before group's. A pair's two sides swap on heads, so they never get the same label.
pub spec fn Groups.is_after(self, seed: u64, trial: Int, unit: Int) -> Bool {
  first_after = @before.sizes.size
  if @is_paired {
    if unit < first_after {
      is_heads(seed, 1, trial, unit)
    } else {
      not is_heads(seed, 1, trial, unit - first_after)
    }
  } else {
    generator = Generator.for_trial(seed, 1, trial)
    Deal { generator, sizes: @before.sizes + @after.sizes, first_after }.takes(unit)
  }
}

// The values that a trial labels "after", or those that it doesn't.
pub spec fn Groups.relabel(self, seed: u64, trial: Int, label: Bool) -> [Int] {
  values_where(@before.members, unit => @is_after(seed, trial, unit) == label) + values_where(
    @after.members,
    unit => @is_after(seed, trial, @before.sizes.size + unit) == label,
  )
}

// The distance between two groups' percentiles, unless one is empty.
pub spec fn gap(before: [Int], after: [Int], thousandths: Int) -> Int? {
  magnitude_of((try percentile_of(after, thousandths)) - (try percentile_of(before, thousandths)))
}

pub spec fn Groups.relabeled_gap(self, seed: u64, trial: Int) -> Int? {
  gap(@relabel(seed, trial, false), @relabel(seed, trial, true), @thousandths)
}

pub spec fn Groups.measured_gap(self) -> Int? {
  gap(@before.values(), @after.values(), @thousandths)
}

// A tie with what was measured is extreme. If values were rounded, so is a trial whose percentiles
// are up to four units closer together.
pub spec fn Groups.is_extreme(self, seed: u64, trial: Int) -> Bool {
  @relabeled_gap(seed, trial) is some(by_chance)
    and @measured_gap() is some(measured)
    and by_chance + (if @is_rounded { 4 } else { 0 }) >= measured
}

// Of the trials before `end`.
pub spec fn Groups.count_extreme(self, seed: u64, end: Int) -> Int {
  claim 0 <= result <= max(end, 0)

  if end <= 0 {
    0
  } else {
    @count_extreme(seed, end - 1) + Int(@is_extreme(seed, end - 1))
  }
}

// Whatever its random numbers are, a deal labels as many clusters of each size "after" as were
// measured after. All the others are labeled "before".
pub proof fn dealing_keeps_every_size(deal: Deal, size: Int) {
  claim deal.count_taken(size, deal.sizes.size) == deal.sizes[deal.first_after..].count_of(size)

  can_always_finish(deal, size, deal.sizes.size)
}

// Whatever its coins are, a trial puts one side of each pair in each group.
pub proof fn swapping_keeps_pairs_apart(groups: Groups, seed: u64, trial: Int, pair: Int) {
  require groups.is_paired, 0 <= pair < groups.before.sizes.size
  claim groups.is_after(seed, trial, pair)
    != groups.is_after(seed, trial, groups.before.sizes.size + pair)
}

// It never takes too many, or leaves too few to choose from.
pub proof fn can_always_finish(deal: Deal, size: Int, at: Int) {
  require 0 <= at <= deal.sizes.size
  claim 0 <= deal.wanted(size, at) <= deal.sizes[at..].count_of(size)
  claim deal.count_taken(size, at) + deal.wanted(size, at) == deal.wanted(size, 0)

  if at > 0 { can_always_finish(deal, size, at - 1) }
}

pub proof fn takes_the_same(members: [Member], is_taken: fn(Int) -> Bool, other: fn(Int) -> Bool) {
  require every member in members { is_taken(member.unit) == other(member.unit) }
  claim values_where(members, is_taken) == values_where(members, other)
}

pub proof fn takes_all(members: [Member], is_taken: fn(Int) -> Bool) {
  require every member in members { is_taken(member.unit) }
  claim values_where(members, is_taken) == members.map(member => member.value)
}

pub proof fn takes_none(members: [Member], is_taken: fn(Int) -> Bool) {
  require every member in members { not is_taken(member.unit) }
  claim values_where(members, is_taken) == []
}
