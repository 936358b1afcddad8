// Finds a percentile of the values that each of a batch of trials keeps.
//
// The values are sorted once. A batch counts how many of each block its trials keep, side by side
// in SIMD lanes, and then each trial only has to walk through the one block that has its rank. So
// the time doesn't depend on how the values or the clusters lie.
import parallel
import cpu/simd512
import ./labels { Labels, batch_size }
import ./percentile { Percentile }
import ./study { Member }

const block_size = 1024
type Counts = [u16; batch_size]

// From the least value up.
pub type Ranked { members: List<Member> }

pub fn Ranked.new(take members: List<Member>) -> Ranked {
  parallel.sort_by_int(edit members, member => member.value)
  Ranked { members }
}

// A trial keeps a whole cluster if its bit of that cluster's word is set. One that keeps nothing
// has no percentile.
pub fn Ranked.percentiles(self, percentile: Percentile, kept: Labels) -> List<Int?> {
  blocks = List.filled_by(@members.size.ceil_div(block_size), block => {
    count_kept(@members[block * block_size..min((block + 1) * block_size, @members.size)], kept)
  })

  List.filled_by(batch_size, lane => {
    rank = percentile.rank(blocks.sum(counts => Int(counts[lane])))
    if rank == 0 { none } else { @members[@find_rank(rank, kept, lane, blocks)].value }
  })
}

// Returns the place of the member that a trial keeps as its `rank`-th, counting from 1.
fn Ranked.find_rank(self, rank: Size, kept: Labels, lane: Int, blocks: [Counts]) -> Size {
  require 0 <= lane < batch_size

  var block: Size = 0, seen = 0
  while seen + blocks[block][lane] < rank {
    seen += blocks[block][lane]
    block += 1
  }

  var at: Size = block * block_size
  loop {
    seen += Int(is_set(kept.word(@members[at].unit), lane))
    if seen == rank { return at }
    at += 1
  }
}

// How many members ahead to ask for memory.
const ahead = 32

simd fn count_kept(members: [Member], kept: Labels) -> Counts {
  require members.size <= block_size

  simd512.enable()
  var counts: Counts = [0; batch_size]
  for at, member in members {
    if members.get(at + ahead) is some(later) { kept.prefetch(later.unit) }
    word = kept.word(member.unit)
    for lane in 0..batch_size {
      counts[lane] +%= if is_set(word, lane) { 1 } else { 0 }
    }
  }

  counts
}

inline fn is_set(word: u64, lane: Int) -> Bool {
  require 0 <= lane < batch_size

  ((word >> lane) & 1) == 1
}
