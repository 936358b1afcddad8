// Numbers ids in the order that they first appear. Each takes about five bytes more than its rest.
import masks
import cpu/simd512
import ./names { Names, Shape }
import ./words

// A slot has 32 bits, for an id's number and some of its hash.
const max_ids = 1 << 30

// A bucket is one cache line of slots, which fill up in order. A full one spills into the next.
const bucket_size = 16
const ids_per_bucket = 12
type Bucket = [u32; bucket_size]

// A slot is 0, or has 1 + an id's number in its low `number_bits`, and some of its hash above that.
type NumberBits = Int where 0 <= it < 32

pub type Ids {
  pub readonly count: Size = 0,
  shape: Shape = Shape {},
  rests: List<u8> = [],
  buckets: List<Bucket> = [],
  number_bits: NumberBits = 0,
}

pub fn Ids.new() -> Ids { Ids {} }

fn Ids.capacity(self) -> Size { @buckets.size * ids_per_bucket }

// Returns the number of each id, and gives the next number to each new one. Returns none if there
// are too many. If the table has to grow, it grows to hold at least `expected`.
pub simd fn Ids.add_all(edit self, batch: Names, expected: Size) -> List<u32>? {
  simd512.enable()
  if batch.hashes.is_empty() { return List<u32>() }
  if @count + batch.hashes.size > max_ids { return none }
  @make_room(batch, expected)

  // All the rests go after the known ones, and move down over any that turn out to be known.
  (first, stride, bits) = (@count, @shape.stride(), @number_bits)
  edit rests = @rests[..]
  edit buckets = @buckets[..]
  names.repack(batch.rests, batch.hashes.size, batch.shape, @shape, edit rests[first * stride..])

  var numbers = List.filled(batch.hashes.size, u32(0)), count = first
  hashes = batch.hashes[..]
  for at, hash in hashes {
    prefetch_ahead(buckets, hashes, at)
    (bucket, known) =
      probe(buckets, bits, hash, likely => is_same(rests, likely, rests, first + at, stride))
    if known is some(number) {
      numbers[at] = u32(number)
      continue
    }

    if count < first + at {
      rests.copy_items((first + at) * stride, count * stride, stride)
    }

    place(edit buckets[bucket], bits, hash, count)
    numbers[at] = u32(count)
    count += 1
  }

  @count = count
  numbers
}

// Returns the number of each id, or none if any has none.
pub simd fn Ids.find_all(self, batch: Names) -> List<u32>? {
  simd512.enable()
  if batch.hashes.is_empty() { return List<u32>() }
  if @count == 0 or @shape.joined(batch.shape) != @shape { return none }

  (rests, buckets, hashes) = (@rests[..], @buckets[..], batch.hashes[..])
  (stride, bits) = (@shape.stride(), @number_bits)
  var wanted = List.filled(hashes.size * stride + 8, u8(0))
  var numbers = List.filled(hashes.size, u32(0))
  names.repack(batch.rests, hashes.size, batch.shape, @shape, edit wanted)

  // Each pass asks for memory well before it reads it. The first one goes by the hashes alone.
  for at, hash in hashes {
    prefetch_ahead(buckets, hashes, at)
    numbers[at] = u32(try probe(buckets, bits, hash, _ => true).1)
  }

  for at, hash in hashes {
    if numbers.get(at + ahead) is some(later) {
      rests.prefetch(Int(later) *% stride)
      rests.prefetch(Int(later) *% stride +% max(stride - 1, 7))
    }

    if not is_same(rests, numbers[at], wanted, at, stride) {
      numbers[at] =
        u32(try probe(buckets, bits, hash, likely => is_same(rests, likely, wanted, at, stride)).1)
    }
  }

  numbers
}

fn Ids.make_room(edit self, batch: Names, expected: Size) {
  needed = @count + batch.hashes.size
  if needed > @capacity() {
    @rehash(min(max(max(needed, 2 * @capacity()), expected), max_ids))
  }

  shape = if @count == 0 { batch.shape } else { @shape.joined(batch.shape) }
  size = @capacity() * shape.stride() + 8
  if shape == @shape and @rests.size == size { return }

  var rests = List.filled(size, u8(0))
  if @count > 0 { names.repack(@rests, @count, @shape, shape, edit rests) }
  (@shape, @rests) = (shape, rests)
}

simd fn Ids.rehash(edit self, capacity: Size) {
  simd512.enable()
  @buckets = List.filled(capacity.ceil_div(ids_per_bucket), [0; bucket_size])
  @number_bits = @capacity().bit_width()
  for first in 0..@count by 4096 {
    hashes = names.hash_rests(@rests[first * @shape.stride()..], min(@count - first, 4096), @shape)
    for at, hash in hashes {
      prefetch_ahead(@buckets, hashes, at)
      bucket = probe(@buckets, @number_bits, hash, _ => false).0
      place(edit @buckets[bucket], @number_bits, hash, first + at)
    }
  }
}

inline fn home_of(buckets: [Bucket], hash: u32) -> Size {
  Size((u64(hash) *% u64(buckets.size)) >> 32)
}

// How many ids ahead to ask for memory.
const ahead = 24

inline fn prefetch_ahead(buckets: [Bucket], hashes: [u32], at: Size) {
  if hashes.get(at + ahead) is some(hash) { buckets.prefetch(home_of(buckets, hash)) }
}

// Looks for a number that might be for an id with this hash, and that `is_it` accepts. Also returns
// the bucket where it stopped, which has room if there's no such number.
inline fn probe(
  buckets: [Bucket],
  bits: NumberBits,
  hash: u32,
  is_it: fn(u32) -> Bool,
) -> (Size, u32?) {
  (tag, limit) = (hash <<% bits, (u32(1) << bits) - 1)
  var bucket = home_of(buckets, hash)
  loop {
    slots = buckets[bucket]
    var matches: u64 = masks.bitmask_x16(k => (slots[k] ^ tag) -% 1 < limit)
    while matches != 0 {
      number = (slots[masks.first_set_bit(matches)] ^ tag) - 1
      if is_it(number) { return (bucket, number) }
      matches = masks.clear_first_set_bit(matches)
    }

    if slots[bucket_size - 1] == 0 { return (bucket, none) }
    bucket = if bucket + 1 == buckets.size { 0 } else { bucket + 1 }
  }
}

inline fn place(edit slots: Bucket, bits: NumberBits, hash: u32, number: Size) {
  free = masks.first_set_bit(masks.bitmask_x16(k => slots[k] == 0))
  slots[free] = (hash <<% bits) | u32(number + 1)
}

inline fn is_same(rests: [u8], number: Int, others: [u8], other: Int, stride: Size) -> Bool {
  if stride > 8 {
    return rests.chunk(number, stride) == others.chunk(other, stride)
  }

  ((rests.load_le64(number * stride) ^ others.load_le64(other * stride))
      & words.first_bytes(stride))
    == 0
}
