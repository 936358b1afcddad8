// Numbers ids in the order that they first appear, in about five bytes more than what sets each
// apart.
import masks
import cpu/simd512

// Every id takes as much room as the longest, so one that's longer is left to the plain reader.
pub const max_id_size = 128

// A slot has 32 bits, for an id's number and some of its hash.
const max_ids = 1 << 31

// An id is text[start..start + size], and eight more bytes can be read after it.
pub data Id { start: u32, size: u32, hash: u64 }

pub inline fn Id.new(text: [u8], start: Size, size: Size) -> Id {
  var hash: u64 = 0
  for at in 0..size by 8 {
    mixed = hash ^ padded_word(text, start + at, size - at)
    hash = (mixed *% 0x9e37_79b9_7f4a_7c15) ^ mixed.mul_high(0x9e37_79b9_7f4a_7c15)
  }

  Id { start: u32(start), size: u32(size), hash: hash *% 0xbf58_476d_1ce4_e5b9 }
}

const spaces: u64 = 0x2020_2020_2020_2020

// The word of text at `start`, with spaces in place of all but `size` bytes. No id holds a space.
pub inline fn padded_word(text: [u8], start: Int, size: Int) -> u64 {
  ((text.load_le64(start) ^ spaces) & first_bytes[size.clamp(0, 8)]) ^ spaces
}

pub const first_bytes: [u64; 9] = [
  0, 0xff, 0xffff, 0xff_ffff, 0xffff_ffff, 0xff_ffff_ffff, 0xffff_ffff_ffff, 0xff_ffff_ffff_ffff,
  0xffff_ffff_ffff_ffff,
]

// What some ids all start with, and the size of the longest.
pub data Shape { prefix: List<u8>, longest: Size }

pub fn Shape.of(text: [u8], ids: [Id]) -> Shape {
  first = ids.first() else panic("there are ids")
  var shared = Int(first.size), longest: Size = 0
  for id in ids {
    longest = max(longest, id.size)
    for at in 0..shared by 8 {
      differences = padded_word(text, first.start + at, first.size - at)
        ^ padded_word(text, id.start + at, id.size - at)
      if differences != 0 {
        shared = min(shared, at + differences.trailing_zeros() / 8)
        break
      }
    }
  }

  Shape { prefix: text[first.start..first.start + shared], longest }
}

fn Shape.joined(self, other: Shape) -> Shape {
  Shape { prefix: @prefix.common_prefix(other.prefix), longest: max(@longest, other.longest) }
}

fn Shape.stride(self) -> Size { @longest - @prefix.size }

// A bucket is one cache line of slots, which fill up in order. A full one spills into the next.
const bucket_size = 16
const ids_per_bucket = 14
type Bucket = [u32; bucket_size]

// `rests` has what follows the prefix of each id, padded to the shape's stride. A slot is 0, or has
// 1 + an id's number in the bits of `number_mask`, and the id's hash in the others.
pub type Ids {
  pub readonly count: Size = 0,
  shape: Shape = Shape { prefix: [], longest: 0 },
  rests: List<u8> = [],
  buckets: List<Bucket> = [],
  number_mask: u32 = 0,
}

pub fn Ids.new() -> Ids { Ids {} }

fn Ids.capacity(self) -> Size { @buckets.size * ids_per_bucket }

// Makes room for `more` ids of this shape, or returns false if it can't. If the table has to grow,
// it grows to at least `expected`.
pub fn Ids.make_room(edit self, shape: Shape, more: Size, expected: Size) -> Bool {
  needed = @count + more
  if needed > max_ids or shape.longest > max_id_size { return false }

  if needed > @capacity() {
    @rehash(max(max(needed, 2 * @capacity()), expected).clamp(0, max_ids))
  }

  joined = if @count == 0 { shape } else { @shape.joined(shape) }
  if joined != @shape or @rests.size < @capacity() * joined.stride() + 8 { @reshape(joined) }
  true
}

fn Ids.rehash(edit self, capacity: Size) {
  @buckets = List.filled(capacity.ceil_div(ids_per_bucket), [0; bucket_size])
  @number_mask = u32((1 << @capacity().bit_width()) - 1)

  var text = [u8(0); max_id_size + 8]
  (shared, stride) = (@shape.prefix.size, @shape.stride())
  text[..shared].copy_from(@shape.prefix)
  for number in 0..@count {
    text[shared..shared + stride].copy_from(@rests.chunk(number, stride))
    @place(Id(text, 0, text[..shared + stride].find_or_end(' ')).hash, number)
  }
}

fn Ids.reshape(edit self, shape: Shape) {
  var rests = List.filled(@capacity() * shape.stride() + 8, u8(0))
  if @count > 0 {
    unshared = @shape.prefix[shape.prefix.size..] + List.filled(8, u8(0))
    (lead, stride, old_stride) = (unshared.size - 8, shape.stride(), @shape.stride())
    for number in 0..@count {
      write_padded(edit rests, number * stride, lead, unshared, 0, lead)
      write_padded(
        edit rests,
        number * stride + lead,
        stride - lead,
        @rests,
        number * old_stride,
        old_stride,
      )
    }
  }

  (@shape, @rests) = (shape, rests)
}

// Fills `room` bytes of `out` with `size` bytes of text and then spaces. It may spoil the next
// seven.
inline fn write_padded(edit out: [u8], to: Int, room: Int, text: [u8], from: Int, size: Int) {
  for at in 0..room by 8 {
    out.store_le64(to + at, padded_word(text, from + min(at, size), size - at))
  }
}

// How many ids ahead to ask for memory.
const ahead = 16

// Returns the number of each id, and gives the next number to each new one. Call make_room first.
pub simd fn Ids.add_all(edit self, text: [u8], ids: [Id]) -> List<u32> {
  simd512.enable()
  var numbers = List.filled(ids.size, u32(0))
  (shared, stride) = (@shape.prefix.size, @shape.stride())
  for at, id in ids {
    if at + ahead < ids.size { @buckets.prefetch(@bucket_of(ids[at + ahead].hash)) }
    if @find(text, id) is some(number) {
      numbers[at] = u32(number)
      continue
    }

    write_padded(edit @rests, @count * stride, stride, text, id.start + shared, id.size - shared)
    @place(id.hash, @count)
    numbers[at] = u32(@count)
    @count += 1
  }

  numbers
}

// Returns the number of each id, or none if any has none. `shape` is theirs.
pub simd fn Ids.find_all(self, text: [u8], ids: [Id], shape: Shape) -> List<u32>? {
  simd512.enable()
  if @count == 0 or @shape.joined(shape) != @shape { return none }

  // Each pass asks for the memory that the next one reads.
  var numbers = List.filled(ids.size, u32(0))
  stride = @shape.stride()
  for start in 0..ids.size by 4 * ahead {
    batch = ids[start..].first_items(4 * ahead)
    for id in batch { @buckets.prefetch(@bucket_of(id.hash)) }
    for id in batch {
      bucket = @bucket_of(id.hash)
      likely = @buckets[bucket][masks.first_set_bit(@matches_in(bucket, id.hash)) % bucket_size]
      @rests.prefetch((Int(likely & @number_mask) - 1) * stride)
    }

    for at, id in batch { numbers[start + at] = u32(try @find(text, id)) }
  }

  numbers
}

inline fn Ids.bucket_of(self, hash: u64) -> Size { Size(hash.mul_high(u64(@buckets.size))) }

inline fn Ids.tag_of(self, hash: u64) -> u32 { u32.wrap(hash >> 8) & ~@number_mask }

// A bit for each slot that might be for the id with this hash.
inline fn Ids.matches_in(self, bucket: Size, hash: u64) -> u64 {
  (slots, tag, mask) = (@buckets[bucket], @tag_of(hash), @number_mask)
  masks.bitmask_x16(k => (slots[k] ^ tag) -% 1 < mask)
}

inline fn Ids.next_bucket(self, bucket: Size) -> Size {
  if bucket + 1 == @buckets.size { 0 } else { bucket + 1 }
}

inline fn Ids.find(self, text: [u8], id: Id) -> Size? {
  var bucket = @bucket_of(id.hash)
  loop {
    var matches = @matches_in(bucket, id.hash)
    while matches != 0 {
      number = Int(@buckets[bucket][masks.first_set_bit(matches)] & @number_mask) - 1
      if @is_at(number, text, id) { return number }
      matches = masks.clear_first_set_bit(matches)
    }

    if @buckets[bucket][bucket_size - 1] == 0 { return none }
    bucket = @next_bucket(bucket)
  }
}

// The id has to fit the table's shape.
inline fn Ids.is_at(self, number: Int, text: [u8], id: Id) -> Bool {
  (shared, stride) = (@shape.prefix.size, @shape.stride())
  size = id.size - shared
  for at in 0..stride by 8 {
    stored = padded_word(@rests, number * stride + at, stride - at)
    if stored != padded_word(text, id.start + shared + min(at, size), size - at) { return false }
  }

  true
}

inline fn Ids.place(edit self, hash: u64, number: Size) {
  var bucket = @bucket_of(hash)
  while @buckets[bucket][bucket_size - 1] != 0 { bucket = @next_bucket(bucket) }
  slot = @tag_of(hash) | u32(number + 1)
  edit slots = @buckets[bucket]
  slots[masks.first_set_bit(masks.bitmask_x16(k => slots[k] == 0))] = slot
}
