// Numbers ids in the order that they first appear.
import masks
import parallel
import cpu/simd512
import ./names { Names, Rests }
import ./words

// A slot has 32 bits, for an id's number and some of its hash.
const max_ids = 1 << 29

// A bucket is one cache line of slots, which fill up in order. A full one spills into the next.
const bucket_size = 16
const ids_per_bucket = 12
type Bucket = [u32; bucket_size]

// A slot is 0, or has 1 + an id's number in its low `number_bits`, and some of its hash above that.
type NumberBits = Int where 0 <= it < 32

// Buckets are filled a part at a time, which fits in a core's cache.
const part_size = 24 * 1024

// Each part looks through all the hashes, so a huge table has larger parts and not more of them.
const max_parts = 16

// While a part is filled, an id looks for room in this many buckets, and is then set aside as a
// spill. Different ids hardly ever go that far, but many copies of one id do.
const max_walk = 64

// Different ids leave only a few spills, at the end of each part.
const max_spills = 256 * max_parts

// `hashes` is only kept for the table to grow by.
pub type Ids {
  rests: Rests = Rests {},
  hashes: List<u32> = [],
  buckets: List<Bucket> = [],
  number_bits: NumberBits = 0,
}

pub fn Ids.new() -> Ids { Ids {} }

// A table that's only for find_all, in which an id's number is its place among these. Of an id that
// comes up several times, only one place is ever found. Returns none if there are too many, or if
// they repeat so often that placing them would be slow, since each copy walks past the earlier
// ones.
pub fn Ids.of(take rests: Rests, hashes: [List<u32>]) -> Ids? {
  if rests.count > max_ids { return none }
  if rests.count == 0 { return Ids() }

  (buckets, number_bits, spills) = fill_buckets(rests.count, hashes.map(batch => batch[..]))
  if spills.size > max_spills { return none }

  var ids = Ids { rests, buckets, number_bits }
  ids.place_spills(spills)
  ids
}

pub fn Ids.count(self) -> Size { @rests.count }

// Returns the number of each id, and gives the next number to each new one. Returns none if there
// are too many.
pub simd fn Ids.add_all(edit self, batch: Names) -> List<u32>? {
  simd512.enable()
  (first, hashes) = (@count(), batch.hashes[..])
  if first + hashes.size > max_ids { return none }
  if first + hashes.size > @buckets.size * ids_per_bucket { @grow_to(2 * (first + hashes.size)) }

  // All the ids go after the known ones, and move down over any that turn out to be known.
  @rests.append(batch.rests)
  (stride, bits) = (@rests.shape.stride(), @number_bits)
  edit rests = @rests.bytes[..]
  edit buckets = @buckets[..]
  var numbers = List.filled(hashes.size, u32(0)), count = first
  for at, hash in hashes {
    prefetch_ahead(buckets, hashes, at)
    (bucket, found) =
      probe(buckets, bits, hash, likely => is_same(rests, likely, rests, first + at, stride))
    if found is some(number) {
      numbers[at] = number
      continue
    }

    if count < first + at {
      rests.copy_items((first + at) * stride, count * stride, stride)
    }

    @hashes.push(hash)
    place(edit buckets[bucket], bits, hash, count)
    numbers[at] = u32(count)
    count += 1
  }

  @rests.truncate(count)
  numbers
}

// Returns the number of each id, or none if any has none.
pub simd fn Ids.find_all(self, batch: Names) -> List<u32>? {
  simd512.enable()
  if batch.hashes.is_empty() { return List<u32>() }
  if @buckets.is_empty() or @rests.shape.joined(batch.rests.shape) != @rests.shape { return none }

  (rests, buckets, hashes) = (@rests.bytes[..], @buckets[..], batch.hashes[..])
  (stride, bits) = (@rests.shape.stride(), @number_bits)
  var reshaped = Rests { shape: @rests.shape }, numbers = List.filled(hashes.size, u32(0))
  reshaped.extend(batch.rests)
  wanted = reshaped.bytes[..]

  // Each pass asks for memory well before it reads it. The first one goes by the hashes alone.
  for at, hash in hashes {
    prefetch_ahead(buckets, hashes, at)
    numbers[at] = u32(try probe(buckets, bits, hash, _ => true).1)
  }

  for at, hash in hashes {
    if numbers.get(at + ahead) is some(later) {
      rests.prefetch(Int(later) *% stride)
      rests.prefetch(Int(later) *% stride +% max(stride - 1, 7))
    }

    if not is_same(rests, numbers[at], wanted, at, stride) {
      numbers[at] =
        u32(try probe(buckets, bits, hash, likely => is_same(rests, likely, wanted, at, stride)).1)
    }
  }

  numbers
}

fn Ids.grow_to(edit self, capacity: Size) {
  (buckets, number_bits, spills) = fill_buckets(capacity, [@hashes[..]])
  (@buckets, @number_bits) = (buckets, number_bits)
  @place_spills(spills)
}

fn Ids.place_spills(edit self, spills: [Spill]) {
  for Spill { hash, number } in spills {
    bucket = probe(@buckets, @number_bits, hash, _ => false).0
    place(edit @buckets[bucket], @number_bits, hash, number)
  }
}

// The ids are numbered in the order of their hashes, through all the batches.
fn fill_buckets(capacity: Size, batches: [[u32]]) -> (List<Bucket>, NumberBits, List<Spill>) {
  total = capacity.ceil_div(ids_per_bucket)
  bits: NumberBits = (total * ids_per_bucket).bit_width()
  var buckets = List.filled(total, [u32(0); bucket_size])

  parts = if total > part_size { min(total.ceil_div(part_size).round_up(4), max_parts) } else { 1 }
  bounds = List.filled_by(parts + 1, part => total * part / parts)
  spills = parallel.map_parts(edit buckets, bounds, (part, edit ours) => {
    var spilled = List<Spill>(), first_number = 0
    for hashes in batches {
      fill_part(
        Part { first: bounds[part], total, bits },
        edit ours,
        hashes,
        first_number,
        edit spilled,
      )
      first_number += hashes.size
    }

    spilled
  })

  (buckets, bits, spills.flatten())
}

// Where some buckets start, among all of a table's.
data Part { first: Size, total: Size, bits: NumberBits }

// An id that found no room near its home, or before the end of its part.
data Spill { hash: u32, number: Size }

// Places the ids whose homes are in these buckets.
simd fn fill_part(
  part: Part,
  edit buckets: [Bucket],
  hashes: [u32],
  first_number: Size,
  edit spilled: List<Spill>,
) {
  require buckets.size > 0

  simd512.enable()
  Part { first, total, bits } = part
  least = u32((first << 32).ceil_div(total))
  spread = u32(((first + buckets.size) << 32).ceil_div(total) - 1) - least
  for start in 0..hashes.size by 64 {
    var ours = if start + 64 <= hashes.size {
      masks.bitmask_x64(k => hashes[start + k] -% least <= spread)
    } else {
      masks.bitmask_x64(k => start + k < hashes.size and hashes[start + k] -% least <= spread)
    }

    while ours != 0 {
      at = start + masks.first_set_bit(ours)
      ours = masks.clear_first_set_bit(ours)
      var bucket = home_of(total, hashes[at]) - first
      end = min(bucket + max_walk, buckets.size)
      while bucket < end and buckets[bucket][bucket_size - 1] != 0 { bucket += 1 }
      if bucket < end {
        place(edit buckets[bucket], bits, hashes[at], first_number + at)
      } else {
        spilled.push(Spill { hash: hashes[at], number: first_number + at })
      }
    }
  }
}

inline fn home_of(buckets: Size, hash: u32) -> Size { Size((u64(hash) *% u64(buckets)) >> 32) }

// How many ids ahead to ask for memory.
const ahead = 40

inline fn prefetch_ahead(buckets: [Bucket], hashes: [u32], at: Size) {
  if hashes.get(at + ahead) is some(hash) { buckets.prefetch(home_of(buckets.size, hash)) }
}

// Looks for a number that might be for an id with this hash, and that `is_it` accepts. Also returns
// the bucket where it stopped, which has room if there's no such number.
inline fn probe(
  buckets: [Bucket],
  bits: NumberBits,
  hash: u32,
  is_it: fn(u32) -> Bool,
) -> (Size, u32?) {
  (tag, limit) = (hash <<% bits, (u32(1) << bits) - 1)
  var bucket = home_of(buckets.size, hash)
  loop {
    slots = buckets[bucket]
    var matches: u64 = masks.bitmask_x16(k => (slots[k] ^ tag) -% 1 < limit)
    while matches != 0 {
      number = (slots[masks.first_set_bit(matches)] ^ tag) - 1
      if is_it(number) { return (bucket, number) }
      matches = masks.clear_first_set_bit(matches)
    }

    if slots[bucket_size - 1] == 0 { return (bucket, none) }
    bucket = if bucket + 1 == buckets.size { 0 } else { bucket + 1 }
  }
}

inline fn place(edit slots: Bucket, bits: NumberBits, hash: u32, number: Size) {
  free = masks.first_set_bit(masks.bitmask_x16(k => slots[k] == 0))
  slots[free] = (hash <<% bits) | u32(number + 1)
}

inline fn is_same(rests: [u8], number: Int, others: [u8], other: Int, stride: Size) -> Bool {
  if stride > 8 {
    return rests.chunk(number, stride) == others.chunk(other, stride)
  }

  ((rests.load_le64(number * stride) ^ others.load_le64(other * stride))
      & words.first_bytes(stride))
    == 0
}
