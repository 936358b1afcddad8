// Finds a percentile of the values that each of a batch of trials keeps.
//
// The values are sorted once. A batch counts how many of each block its trials keep, side by side
// in SIMD lanes, and then each trial only has to walk through the one block that has its rank. So
// the time doesn't depend on how the values or the clusters lie.
part proofs/ranked

import parallel
import cpu/simd512
import ./group { Member }
import ./labels { Labels, batch_size }
import ./model_ranks { percentile_of, reaches, values_where }
import ./percentile { Percentile }

const block_size = 1024
type Counts = [u16; batch_size]

// `members` has the given ones, from the least value up.
pub type Ranked { members: List<Member>, pub readonly given: ProofOnly<List<Member>> }
  claim is_permutation(@members, @given) and is_rising(@members)

pub fn Ranked.new(take members: List<Member>) -> Ranked {
  claim result.given == members

  spec given = members
  parallel.sort_by_int(edit members, member => member.value)
  Ranked { members, given: proof_only(given) }
}

// A trial keeps a whole cluster if its bit of that cluster's word is set. One that keeps nothing
// has no percentile.
pub fn Ranked.percentiles(self, percentile: Percentile, kept: Labels) -> List<Int?> {
  claim result.size == batch_size
  claim every lane, found in result {
    found
      == percentile_of(values_where(@given, unit => kept.has(unit, lane)), percentile.thousandths)
  }

  blocks = List.filled_by(@members.size.ceil_div(block_size), block => {
    count_kept(@members[block * block_size..min((block + 1) * block_size, @members.size)], kept)
  })

  List.filled_by(batch_size, lane => @find_percentile(percentile, kept, lane, blocks))
}

fn Ranked.find_percentile(
  self,
  percentile: Percentile,
  kept: Labels,
  lane: Int,
  blocks: [Counts],
) -> Int? {
  require 0 <= lane < batch_size
  proved require are_counted(@members, kept, lane, blocks)
  claim result
    == percentile_of(values_where(@given, unit => kept.has(unit, lane)), percentile.thousandths)

  rank = percentile.rank(blocks.sum(counts => Int(counts[lane])))
  proof blocks_add_up(@members, kept, lane, blocks, blocks.size)
  if rank == 0 {
    proof has_no_percentile(@members, @given, kept, lane, percentile.thousandths)
    return none
  }

  at = @find_rank(rank, kept, lane, blocks)
  proof is_percentile(@members, @given, kept, lane, percentile.thousandths, at)
  @members[at].value
}

// Returns the place of the member that a trial keeps as its `rank`-th, counting from 1.
fn Ranked.find_rank(self, rank: Size, kept: Labels, lane: Int, blocks: [Counts]) -> Size {
  require 0 <= lane < batch_size, rank >= 1
  proved require are_counted(@members, kept, lane, blocks)
  claim result < @members.size and kept.has(@members[result].unit, lane)
  claim plain_count(@members[..result], kept, lane) == rank - 1

  var block: Size = 0, seen = 0
  while seen + blocks[block][lane] < rank {
    invariant seen < rank and seen == plain_count(first_blocks(@members, block), kept, lane)

    proof one_more_block(@members, kept, lane, block)
    seen += blocks[block][lane]
    block += 1
  }

  var at: Size = block * block_size
  loop {
    invariant at <= @members.size
      and seen < rank
      and seen == plain_count(@members[..at], kept, lane)

    seen += Int(is_set(kept.word(@members[at].unit), lane))
    if seen == rank { return at }
    at += 1
  }
}

// How many members ahead to ask for memory.
const ahead = 32

simd fn count_kept(members: [Member], kept: Labels) -> Counts {
  require members.size <= block_size
  claim every lane in 0..batch_size { result[lane] == plain_count(members, kept, lane) }

  simd512.enable()
  var counts: Counts = [0; batch_size]
  for at, member in members {
    invariant every lane in 0..batch_size { counts[lane] == plain_count(members[..at], kept, lane) }

    if members.get(at + ahead) is some(later) { kept.prefetch(later.unit) }
    word = kept.word(member.unit)
    for lane in 0..batch_size {
      counts[lane] +%= if is_set(word, lane) { 1 } else { 0 }
    }
  }

  counts
}

inline fn is_set(word: u64, lane: Int) -> Bool {
  require 0 <= lane < batch_size
  claim result == has_bit(word, lane)

  ((word >> lane) & 1) == 1
}
