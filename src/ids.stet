// Numbers ids in the order that they first appear.
import masks
import parallel
import cpu/simd512
import ./names { Names }
import ./words

// A slot has 32 bits, for an id's number and some of its hash.
const max_ids = 1 << 29

// A bucket is one cache line of slots, which fill up in order. A full one spills into the next.
const bucket_size = 16
const ids_per_bucket = 12
type Bucket = [u32; bucket_size]

// A slot is 0, or has 1 + an id's number in its low `number_bits`, and some of its hash above that.
type NumberBits = Int where 0 <= it < 32

// Buckets are filled a part at a time, which fits in a core's cache.
const part_size = 24 * 1024

pub type Ids { known: Names = Names {}, buckets: List<Bucket> = [], number_bits: NumberBits = 0 }

pub fn Ids.new() -> Ids { Ids {} }

// A table that's only for find_all, in which an id's number is its place among these. Of an id that
// comes up several times, only one place is ever found. Returns none if there are too many.
pub fn Ids.of(take known: Names) -> Ids? {
  if known.hashes.size > max_ids { return none }

  var ids = Ids { known }
  if ids.count() > 0 { ids.rebuild(ids.count()) }
  ids.known.hashes = []
  ids
}

pub fn Ids.count(self) -> Size { @known.hashes.size }

// Returns the number of each id, and gives the next number to each new one. Returns none if there
// are too many.
pub simd fn Ids.add_all(edit self, batch: Names) -> List<u32>? {
  simd512.enable()
  (first, hashes) = (@count(), batch.hashes[..])
  if first + hashes.size > max_ids { return none }
  if first + hashes.size > @buckets.size * ids_per_bucket { @rebuild(2 * (first + hashes.size)) }

  // All the ids go after the known ones, and move down over any that turn out to be known.
  @known.append(batch)
  (stride, bits) = (@known.shape.stride(), @number_bits)
  edit rests = @known.rests[..]
  edit buckets = @buckets[..]
  var numbers = List.filled(hashes.size, u32(0)), count = first
  for at, hash in hashes {
    prefetch_ahead(buckets, hashes, at)
    (bucket, found) =
      probe(buckets, bits, hash, likely => is_same(rests, likely, rests, first + at, stride))
    if found is some(number) {
      numbers[at] = number
      continue
    }

    if count < first + at {
      rests.copy_items((first + at) * stride, count * stride, stride)
      @known.hashes[count] = hash
    }

    place(edit buckets[bucket], bits, hash, count)
    numbers[at] = u32(count)
    count += 1
  }

  @known.truncate(count)
  numbers
}

// Returns the number of each id, or none if any has none.
pub simd fn Ids.find_all(self, batch: Names) -> List<u32>? {
  simd512.enable()
  if batch.hashes.is_empty() { return List<u32>() }
  if @buckets.is_empty() or @known.shape.joined(batch.shape) != @known.shape { return none }

  (rests, buckets, hashes) = (@known.rests[..], @buckets[..], batch.hashes[..])
  (stride, bits) = (@known.shape.stride(), @number_bits)
  var wanted = List.filled(hashes.size * stride + 8, u8(0))
  var numbers = List.filled(hashes.size, u32(0))
  names.repack(batch.rests, hashes.size, batch.shape, @known.shape, edit wanted)

  // Each pass asks for memory well before it reads it. The first one goes by the hashes alone.
  for at, hash in hashes {
    prefetch_ahead(buckets, hashes, at)
    numbers[at] = u32(try probe(buckets, bits, hash, _ => true).1)
  }

  for at, hash in hashes {
    if numbers.get(at + ahead) is some(later) {
      rests.prefetch(Int(later) *% stride)
      rests.prefetch(Int(later) *% stride +% max(stride - 1, 7))
    }

    if not is_same(rests, numbers[at], wanted, at, stride) {
      numbers[at] =
        u32(try probe(buckets, bits, hash, likely => is_same(rests, likely, wanted, at, stride)).1)
    }
  }

  numbers
}

fn Ids.rebuild(edit self, capacity: Size) {
  total = capacity.ceil_div(ids_per_bucket)
  @number_bits = (total * ids_per_bucket).bit_width()
  @buckets = List.filled(total, [0; bucket_size])

  parts = total.ceil_div(part_size).round_up(if total > part_size { 4 } else { 1 })
  bounds = List.filled_by(parts + 1, part => total * part / parts)
  (hashes, bits) = (@known.hashes[..], @number_bits)
  spilled = parallel.map_parts(edit @buckets, bounds, (part, edit buckets) => {
    fill_part(edit buckets, bounds[part], total, bits, hashes)
  })

  for number in spilled.flatten() {
    bucket = probe(@buckets, bits, hashes[number], _ => false).0
    place(edit @buckets[bucket], bits, hashes[number], number)
  }
}

// Places the ids whose homes are in these buckets. Returns those that spilled past the last of
// them.
simd fn fill_part(
  edit buckets: [Bucket],
  first: Size,
  total: Size,
  bits: NumberBits,
  hashes: [u32],
) -> List<Size> {
  require buckets.size > 0

  simd512.enable()
  least = u32((first << 32).ceil_div(total))
  spread = u32(((first + buckets.size) << 32).ceil_div(total) - 1) - least
  var spilled = List<Size>()
  for start in 0..hashes.size by 64 {
    var ours = if start + 64 <= hashes.size {
      masks.bitmask_x64(k => hashes[start + k] -% least <= spread)
    } else {
      masks.bitmask_x64(k => start + k < hashes.size and hashes[start + k] -% least <= spread)
    }

    while ours != 0 {
      number = start + masks.first_set_bit(ours)
      ours = masks.clear_first_set_bit(ours)
      var bucket = home_of(total, hashes[number]) - first
      while bucket < buckets.size and buckets[bucket][bucket_size - 1] != 0 { bucket += 1 }
      if bucket < buckets.size {
        place(edit buckets[bucket], bits, hashes[number], number)
      } else {
        spilled.push(number)
      }
    }
  }

  spilled
}

inline fn home_of(buckets: Size, hash: u32) -> Size { Size((u64(hash) *% u64(buckets)) >> 32) }

// How many ids ahead to ask for memory.
const ahead = 40

inline fn prefetch_ahead(buckets: [Bucket], hashes: [u32], at: Size) {
  if hashes.get(at + ahead) is some(hash) { buckets.prefetch(home_of(buckets.size, hash)) }
}

// Looks for a number that might be for an id with this hash, and that `is_it` accepts. Also returns
// the bucket where it stopped, which has room if there's no such number.
inline fn probe(
  buckets: [Bucket],
  bits: NumberBits,
  hash: u32,
  is_it: fn(u32) -> Bool,
) -> (Size, u32?) {
  (tag, limit) = (hash <<% bits, (u32(1) << bits) - 1)
  var bucket = home_of(buckets.size, hash)
  loop {
    slots = buckets[bucket]
    var matches: u64 = masks.bitmask_x16(k => (slots[k] ^ tag) -% 1 < limit)
    while matches != 0 {
      number = (slots[masks.first_set_bit(matches)] ^ tag) - 1
      if is_it(number) { return (bucket, number) }
      matches = masks.clear_first_set_bit(matches)
    }

    if slots[bucket_size - 1] == 0 { return (bucket, none) }
    bucket = if bucket + 1 == buckets.size { 0 } else { bucket + 1 }
  }
}

inline fn place(edit slots: Bucket, bits: NumberBits, hash: u32, number: Size) {
  free = masks.first_set_bit(masks.bitmask_x16(k => slots[k] == 0))
  slots[free] = (hash <<% bits) | u32(number + 1)
}

inline fn is_same(rests: [u8], number: Int, others: [u8], other: Int, stride: Size) -> Bool {
  if stride > 8 {
    return rests.chunk(number, stride) == others.chunk(other, stride)
  }

  ((rests.load_le64(number * stride) ^ others.load_le64(other * stride))
      & words.first_bytes(stride))
    == 0
}
