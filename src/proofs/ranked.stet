// Why counting kept values in sorted order finds the percentile.
part of ranked

spec fn is_rising(members: [Member]) -> Bool { members.sorted((a, b) => a.value < b.value) }

// How many of the members a trial keeps.
spec fn plain_count(members: [Member], kept: Labels, lane: Int) -> Int {
  members.count(member => kept.has(member.unit, lane))
}

spec fn first_blocks(members: [Member], blocks: Int) -> [Member] {
  require blocks >= 0

  members[..min(blocks * block_size, members.size)]
}

spec fn one_block(members: [Member], block: Int) -> [Member] {
  require block >= 0

  members[min(block * block_size, members.size)..min((block + 1) * block_size, members.size)]
}

spec fn are_counted(members: [Member], kept: Labels, lane: Int, blocks: [Counts]) -> Bool {
  0 <= lane < batch_size
    and blocks.size == members.size.ceil_div(block_size)
    and every block, counts in blocks {
      counts[lane] == plain_count(one_block(members, block), kept, lane)
    }
}

proof fn one_more_block(members: [Member], kept: Labels, lane: Int, block: Int) {
  require block >= 0
  claim plain_count(first_blocks(members, block + 1), kept, lane)
    == plain_count(first_blocks(members, block), kept, lane)
      + plain_count(one_block(members, block), kept, lane)
}

proof fn blocks_add_up(members: [Member], kept: Labels, lane: Int, blocks: [Counts], end: Int) {
  require are_counted(members, kept, lane, blocks), 0 <= end <= blocks.size
  claim blocks[..end].sum(counts => Int(counts[lane]))
    == plain_count(first_blocks(members, end), kept, lane)

  if end > 0 { blocks_add_up(members, kept, lane, blocks, end - 1) }
}

// How many of the members that a trial keeps are at or below a limit.
spec fn count_up_to(members: [Member], kept: Labels, lane: Int, limit: Int) -> Int {
  members.count(member => kept.has(member.unit, lane) and member.value <= limit)
}

proof fn counts_values(members: [Member], kept: Labels, lane: Int, limit: Int) {
  spec values = values_where(members, unit => kept.has(unit, lane))
  claim values.size == plain_count(members, kept, lane)
  claim values.count(other => other <= limit) == count_up_to(members, kept, lane, limit)

  if members.size > 0 {
    counts_values(members[..members.size - 1], kept, lane, limit)
  }
}

proof fn has_no_percentile(
  members: [Member],
  given: [Member],
  kept: Labels,
  lane: Int,
  thousandths: Int,
) {
  require is_permutation(members, given), plain_count(members, kept, lane) == 0
  claim percentile_of(values_where(given, unit => kept.has(unit, lane)), thousandths) is none

  counts_values(given, kept, lane, 0)
}

proof fn sorted_counts(members: [Member], kept: Labels, lane: Int, at: Int, limit: Int) {
  require is_rising(members), 0 <= at < members.size
  claim if limit >= members[at].value {
    count_up_to(members, kept, lane, limit) >= plain_count(members[..at + 1], kept, lane)
  } else {
    count_up_to(members, kept, lane, limit) <= plain_count(members[..at], kept, lane)
  }

  if at < members.size - 1 {
    sorted_counts(members[..members.size - 1], kept, lane, at, limit)
  }
}

proof fn is_least_to_reach(values: [Int], thousandths: Int, found: Int) {
  require values.has(found), reaches(values, thousandths, found)
  require every value in values { value >= found or not reaches(values, thousandths, value) }
  claim percentile_of(values, thousandths) == found

  unfold percentile_of(values, thousandths)
}

// Of the members that a trial keeps, those before this one are under P%, and with it they aren't.
proof fn is_percentile(
  members: [Member],
  given: [Member],
  kept: Labels,
  lane: Int,
  thousandths: Int,
  at: Int,
) {
  spec values = values_where(given, unit => kept.has(unit, lane))

  require is_permutation(members, given), is_rising(members)
  require 0 <= at < members.size, kept.has(members[at].unit, lane)
  require 100_000 * plain_count(members[..at], kept, lane)
    < thousandths * plain_count(members, kept, lane)
    <= 100_000 * (plain_count(members[..at], kept, lane) + 1)

  claim percentile_of(values, thousandths) == members[at].value

  prove given.has(members[at])
  prove every value in values {
    reaches(values, thousandths, value) == (value >= members[at].value)
  } by {
    counts_values(given, kept, lane, value)
    sorted_counts(members, kept, lane, at, value)
  }

  is_least_to_reach(values, thousandths, members[at].value)
}
