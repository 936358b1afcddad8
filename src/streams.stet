// Random numbers for a batch of trials, one in each SIMD lane.
//
// Every trial has its own SFC64 generator, which starts from three words of a SplitMix64 sequence.
// So its numbers depend on the seed and the trial's index, and not on the lane or core that runs
// it.

// One AVX-512 vector or two of AVX2's. With more lanes, the state no longer fits in registers.
pub const lanes = 8

// Each use of random numbers gets unrelated ones from the same seed.
pub table Purpose | salt: u64 {
  relabel         | 1
  weigh_before    | 2
  weigh_after     | 3
}

// Names the trials from first_trial to first_trial + lanes - 1.
pub data Batch { seed: u64, purpose: Purpose, first_trial: Int } where first_trial >= 0

pub type Streams { a: [u64; lanes], b: [u64; lanes], c: [u64; lanes], counter: u64 }

pub fn Streams.new(batch: Batch) -> Streams {
  key = split_mix(batch.seed, batch.purpose.salt)
  var streams = Streams { a: [0; lanes], b: [0; lanes], c: [0; lanes], counter: 1 }
  for lane in 0..lanes {
    position = (u64(batch.first_trial) + u64(lane)) *% 3
    streams.a[lane] = split_mix(key, position +% 1)
    streams.b[lane] = split_mix(key, position +% 2)
    streams.c[lane] = split_mix(key, position +% 3)
  }

  streams
}

// Returns 64 random bits for each lane.
pub inline fn Streams.next(edit self) -> [u64; lanes] {
  var words = [u64(0); lanes]
  for lane in 0..lanes {
    words[lane] = @a[lane] +% @b[lane] +% @counter
    @a[lane] = @b[lane] ^ (@b[lane] >> 11)
    @b[lane] = @c[lane] +% (@c[lane] <<% 3)
    @c[lane] = @c[lane].rotate_left(24) +% words[lane]
  }

  @counter +%= 1
  words
}

// The word at this position, counting from 1, of the SplitMix64 sequence that starts from `key`.
fn split_mix(key: u64, position: u64) -> u64 {
  var word = key +% position *% 0x9e37_79b9_7f4a_7c15
  word = (word ^ (word >> 30)) *% 0xbf58_476d_1ce4_e5b9
  word = (word ^ (word >> 27)) *% 0x94d0_49bb_1331_11eb
  word ^ (word >> 31)
}
