// Random labels for a batch of trials of a percentile, which has to know where each cluster went.
import cpu/simd512
import ./draws { one, takes }
import ./model { Generator }
import ./model_ranks { Deal }
import ./streams { Purpose, Streams, Trials, lanes, split_mix }

pub const batch_size = 64

// A batch has a word for each cluster, and a trial in each of its bits. Working out a word of coins
// from the cluster's number is several times quicker than fetching one from a long list.
pub type Labels = tossed(key: u64) | listed(List<u64>)

pub spec fn Labels.has(self, unit: Int, lane: Int) -> Bool {
  match self {
    :tossed(key) => has_bit(model.split_mix(key, u64.wrap(unit + 1)), lane)
    :listed(words) => words.get(unit) is some(word) and has_bit(word, lane)
  }
}

pub inline fn Labels.word(self, unit: Size) -> u64 {
  claim every lane in 0..batch_size { has_bit(result, lane) == @has(unit, lane) }

  match self {
    :tossed(key) => split_mix(key, u64(unit + 1))
    :listed(words) => words[unit]
  }
}

pub inline fn Labels.prefetch(self, unit: Size) {
  if self is :listed(words) { words.prefetch(unit) }
}

// Tosses a coin for each cluster, in each trial. Heads is a set bit.
pub fn toss(seed: u64, purpose: Purpose, batch: Size) -> Labels {
  claim every unit: Int {
    every lane in 0..batch_size {
      result.has(unit, lane)
        == model_ranks.is_heads(seed, purpose.salt, batch * batch_size + lane, unit)
    }
  }

  :tossed(split_mix(split_mix(seed, purpose.salt), u64(batch + 1)))
}

// Deals out clusters by selection sampling, as picks.stet does, but in their own order. Those of
// one size make a pool, and `pools` has the number of each cluster's.
pub type Dealer {
  pools: List<Size>,
  shares: List<Share>,
  pub readonly sizes: ProofOnly<List<Int>>,
  pub readonly first_after: ProofOnly<Int>,
}
  claim 0 <= @first_after <= @sizes.size and are_pools(@pools, @sizes)
  claim every at, pool in @pools {
    pool < @shares.size
      and @shares[pool].count == @sizes.count_of(@sizes[at])
      and @shares[pool].quota == @sizes[@first_after..].count_of(@sizes[at])
  }

// How many clusters a pool has, and how many of them were measured after.
data Share { count: u32 = 0, quota: u32 = 0 }

// Two clusters are in the same pool just if they have the same size.
spec fn are_pools(pools: [Size], sizes: [Int]) -> Bool {
  pools.size == sizes.size and every a, pool in pools {
    every b, other in pools { (pool == other) == (sizes[a] == sizes[b]) }
  }
}

pub spec fn Dealer.plain(self, seed: u64, trial: Int) -> Deal {
  Deal { generator: Generator.for_trial(seed, 1, trial), sizes: @sizes, first_after: @first_after }
}

// `sizes` has the before group's clusters, and from `first_after` on, the after group's.
pub fn Dealer.new(sizes: [Int], first_after: Size) -> Dealer {
  require first_after <= sizes.size
  claim result.sizes == sizes and result.first_after == first_after

  // In this order, finding a cluster's pool takes no more steps than it has values.
  pool_sizes = Set.of(sizes).keys().sorted()
  pools: List<Size> = sizes.map(size => pool_sizes.find(size) else panic("every size has a pool"))
  prove are_pools(pools, sizes)

  var shares = List.filled(pool_sizes.size, Share {})
  for at, pool in pools {
    invariant every unit, its_pool in pools {
      shares[its_pool].count == sizes[..at].count_of(sizes[unit])
        and shares[its_pool].quota == sizes[min(first_after, at)..at].count_of(sizes[unit])
    }

    shares[pool].count += 1
    if at >= first_after { shares[pool].quota += 1 }
  }

  Dealer { pools, shares, sizes: proof_only(sizes), first_after: proof_only(first_after) }
}

// A batch is this many vectors of trials.
const rows = batch_size / lanes

// How many of a pool's clusters are still to come, and how many each trial wants, times `one`.
data Progress { left: u64, wanted: [[u64; lanes]; rows] }

// Whether every trial wants what the plain version does of this size, when cluster `at` comes up.
spec fn Progress.is_at(self, dealer: Dealer, seed: u64, first: Int, size: Int, at: Int) -> Bool {
  require 0 <= at <= dealer.sizes.size

  @left < one and @left == dealer.sizes[at..].count_of(size) and every lane in 0..batch_size {
    @wanted[lane / lanes][lane % lanes] == dealer.plain(seed, first + lane).wanted(size, at) * one
  }
}

// A trial's bit is set for the clusters that it labels "after".
pub simd fn Dealer.deal(self, seed: u64, batch: Size) -> List<u64> {
  claim result.size == @sizes.size
  claim every unit, word in result {
    every lane in 0..batch_size {
      has_bit(word, lane) == @plain(seed, batch * batch_size + lane).takes(unit)
    }
  }

  simd512.enable()
  trials = Trials { seed, purpose: :relabel, first: batch * batch_size, count: batch_size }
  var streams = List.filled_by(rows, row => Streams(trials, row * lanes))
  var progress = @shares.map(share => Progress {
    left: share.count,
    wanted: [[u64(share.quota) * one; lanes]; rows],
  })

  var labels = List.filled(@pools.size, u64(0))
  for at, pool in @pools {
    invariant streams.size == rows and progress.size == @shares.size and labels.size == @sizes.size
    invariant every lane in 0..batch_size {
      streams[lane / lanes].lane(lane % lanes, u64.wrap(at + 1))
        == @plain(seed, trials.first + lane).generator.after(at)
    }

    invariant every unit, its_pool in @pools {
      progress[its_pool].is_at(self, seed, trials.first, @sizes[unit], at)
    }

    invariant every unit in 0..at {
      every lane in 0..batch_size {
        has_bit(labels[unit], lane) == @plain(seed, trials.first + lane).takes(unit)
      }
    }

    labels[at] = progress[pool].offer(edit streams, u64(at + 1))
  }

  labels
}

// Offers a pool's next cluster to every trial, and returns a bit for each that takes it.
inline fn Progress.offer(edit self, edit streams: [Streams], counter: u64) -> u64 {
  require streams.size == rows
  claim streams.size == rows and @left == old @left - 1
  claim every lane in 0..batch_size {
    generator = (old streams)[lane / lanes].lane(lane % lanes, counter)
    wanted = (old @wanted)[lane / lanes][lane % lanes]
    streams[lane / lanes].lane(lane % lanes, counter +% 1) == generator.next()
      and has_bit(result, lane) == ((generator.word() % one) * (old @left % one) < wanted)
      and @wanted[lane / lanes][lane % lanes]
        == if has_bit(result, lane) { wanted -% one } else { wanted }
  }

  lefts = [@left; lanes]
  var taken: u64 = 0
  for row in 0..rows {
    words = streams[row].next(counter)
    var bits: u8 = 0
    for lane in 0..lanes {
      is_taken = takes(words[lane], lefts[lane], @wanted[row][lane])
      @wanted[row][lane] -%= if is_taken { one } else { 0 }
      bits |= if is_taken { u8(1) << lane } else { 0 }
    }

    taken |= u64(bits) << (row * lanes)
  }

  @left -= 1
  taken
}
