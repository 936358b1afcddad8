// The plain version of a percentile and of its trials. Like model.stet, it's never built, and it
// calls none of the program's code.
import ./model { Generator, is_wanted, split_mix }
import ./study { Member }

// Whether at least P% of the values are at or below this one. P is in thousandths.
pub spec fn reaches(values: [Int], thousandths: Int, value: Int) -> Bool {
  100_000 * values.count(other => other <= value) >= thousandths * values.size
}

// The smallest of the values with at least P% of them at or below it.
pub spec fn percentile_of(values: [Int], thousandths: Int) -> Int? {
  opaque

  values.filter(value => reaches(values, thousandths, value)).min()
}

// A cluster's values are all taken, or all left.
pub spec fn values_where(members: [Member], is_taken: fn(Int) -> Bool) -> [Int] {
  members.filter(member => is_taken(member.unit)).map(member => member.value)
}

// Each 64 trials share a random word for each cluster, and each has a bit of it.
pub spec fn is_heads(seed: u64, salt: u64, trial: Int, unit: Int) -> Bool {
  key = split_mix(split_mix(seed, salt), u64.wrap(trial / 64 + 1))
  has_bit(split_mix(key, u64.wrap(unit + 1)), trial % 64)
}

// Deals out clusters of these sizes in order, by selection sampling among those of each size. The
// ones from `first_after` on were measured after.
pub spec data Deal { generator: Generator, sizes: List<Int>, first_after: Int }
  where 0 <= first_after <= sizes.size

// A cluster's draw is the low half of a random word.
pub spec fn Deal.draw(self, at: Int) -> Int { @generator.after(at).word() % (1 << 32) }

// How many clusters of a size are still wanted for the after group when the one at `at` comes up.
pub spec fn Deal.wanted(self, size: Int, at: Int) -> Int {
  require at <= @sizes.size

  if at <= 0 { return @sizes[@first_after..].count_of(size) }
  before = @wanted(size, at - 1)
  left = @sizes[at - 1..].count_of(size)
  if @sizes[at - 1] == size and is_wanted(@draw(at - 1), left, before) {
    before - 1
  } else {
    before
  }
}

pub spec fn Deal.takes(self, at: Int) -> Bool {
  @sizes.get(at) is some(size)
    and is_wanted(@draw(at), @sizes[at..].count_of(size), @wanted(size, at))
}

// How many clusters of a size it labels "after", of those before `end`.
pub spec fn Deal.count_taken(self, size: Int, end: Int) -> Int {
  range_list(0, end).count(at => @takes(at) and @sizes.get(at) == size)
}

// Whatever its random numbers are, a deal labels as many clusters of each size "after" as were
// measured after. All the others are labeled "before".
pub proof fn dealing_keeps_every_size(deal: Deal, size: Int) {
  claim deal.count_taken(size, deal.sizes.size) == deal.sizes[deal.first_after..].count_of(size)

  can_always_finish(deal, size, deal.sizes.size)
}

// It never takes too many, or leaves too few to choose from.
pub proof fn can_always_finish(deal: Deal, size: Int, at: Int) {
  require 0 <= at <= deal.sizes.size
  claim 0 <= deal.wanted(size, at) <= deal.sizes[at..].count_of(size)
  claim deal.count_taken(size, at) + deal.wanted(size, at) == deal.wanted(size, 0)

  if at > 0 { can_always_finish(deal, size, at - 1) }
}
