// A batch of ids, copied out of their lines and packed side by side.
import cpu/simd
import cpu/simd512
import ./words { Row, each_byte, row }

// Every id takes as much room as the longest, so one that's longer is left to the plain reader.
pub const max_id_size = 128

// Where some ids are in a text, which has at least eight more bytes after each. The lists repeat
// the first id to fill their last row.
pub type Spans { count: Size, starts: List<u32>, sizes: List<u32>, longest: Size }

pub simd fn Spans.new(take starts: List<u32>, take sizes: List<u32>) -> Spans {
  require starts.size == sizes.size

  var longest: u32 = 0
  for size in sizes { longest = max(longest, size) }
  count = starts.size
  if count > 0 {
    starts.grow_to(count.round_up(row), starts[0])
    sizes.grow_to(starts.size, sizes[0])
  }

  Spans { count, starts, sizes, longest }
}

// Returns the word at `offset` in each id of a row, and how many of the id's bytes are left there.
inline fn Spans.words_at(self, text: [u8], number: Size, offset: Int) -> (Row, [Int; row]) {
  require text.size >= 8

  (starts, sizes) = (@starts.chunk(number, row), @sizes.chunk(number, row))
  var places = [0; row], lefts = [0; row]
  for k in 0..row {
    (places[k], lefts[k]) = (Int(starts[k]) +% offset, Int(sizes[k]) -% offset)
  }

  (words.gather(text, places), lefts)
}

// Whether each is an id as it stands: it doesn't start a comment, holds nothing that could be a
// space or a comma, and has a separator after it.
pub simd fn Spans.are_plain(self, text: [u8]) -> Bool {
  require text.size >= 8

  simd512.enable()
  simd.enable_gathers()
  var faults = [u64(0); row]
  for offset in 0..=@longest by 8 {
    comment: u64 = if offset == 0 { '#' } else { ',' }
    for number in 0..@starts.size / row {
      (gathered, lefts) = @words_at(text, number, offset)
      for k in 0..row {
        word = gathered[k]
        inside = bytes_below(word, ' ' + 1) | bytes_below(word ^ (each_byte * ','), 1)
        starts_comment = if (word & 0xff) == comment { u64(0x80) } else { 0 }
        faults[k] |= (inside | starts_comment) & words.first_bytes(lefts[k])

        next = (word >> ((lefts[k] & 7) << 3)) & 0xff
        is_cut = (next == ' ') | (next == ',') | (next == '\t')
        faults[k] |= if (u64.wrap(lefts[k]) < 8) & (not is_cut) { 1 } else { 0 }
      }
    }
  }

  faults.all(fault => fault == 0)
}

// Sets the top bit of the first byte that's below `limit`, and maybe of later ones.
inline fn bytes_below(word: u64, limit: u64) -> u64 {
  (word -% each_byte *% limit) & ~word & (each_byte * 0x80)
}

// What some ids all start with, and the size of the longest.
pub data Shape { prefix: List<u8> = [], longest: Size = 0 }

pub fn Shape.joined(self, other: Shape) -> Shape {
  Shape { prefix: @prefix.common_prefix(other.prefix), longest: max(@longest, other.longest) }
}

// An id is stored as a rest of this size: what follows the prefix, and then spaces, which no id
// has.
pub fn Shape.stride(self) -> Size { @longest - @prefix.size }

// Some ids' rests, and then eight spare bytes, so that a word can be read or written at any of
// them.
pub data Rests { shape: Shape = Shape {}, count: Size = 0, bytes: List<u8> = [] }

pub data Names { rests: Rests = Rests {}, hashes: List<u32> = [] }

pub simd fn Names.of(text: [u8], spans: Spans) -> Names {
  require text.size >= 8

  simd512.enable()
  simd.enable_gathers()
  if spans.count == 0 { return Names {} }

  first = text[spans.starts[0]..Int(spans.starts[0]) + spans.sizes[0]]
  var hashes = List.filled(spans.starts.size, u32(0)), shared = first.size
  for offset in 0..spans.longest by 8 {
    first_word = padded_word(text, spans.starts[0] + min(offset, first.size), first.size - offset)
    var differences = [u64(0); row]
    for number in 0..hashes.size / row {
      (gathered, lefts) = spans.words_at(text, number, offset)
      edit row_hashes = hashes.chunk(number, row)
      var mixed = [u64(0); row]
      for k in 0..row {
        word = padded(gathered[k], lefts[k])
        differences[k] |= word ^ first_word
        mixed[k] = if lefts[k] > 0 { mix(u64(row_hashes[k]), word) } else { u64(row_hashes[k]) }
      }

      for k in 0..row { row_hashes[k] = u32.wrap(mixed[k]) }
    }

    for bits in differences {
      if bits != 0 { shared = min(shared, offset + bits.trailing_zeros() / 8) }
    }
  }

  hashes.truncate(spans.count)
  shape = Shape { prefix: first[..shared], longest: spans.longest }
  stride = shape.stride()
  var rests = List.filled(spans.count * stride + 8, u8(0))

  // A rest's last word runs into the next rest, so those words are written first.
  for word in reverse 0..stride.ceil_div(8) {
    for number in 0..spans.starts.size / row {
      (gathered, lefts) = spans.words_at(text, number, shared + 8 * word)
      var padded_words = [u64(0); row]
      for k in 0..row { padded_words[k] = padded(gathered[k], lefts[k]) }
      for k in 0..min(row, spans.count - number * row) {
        rests.store_le64((number * row + k) * stride + 8 * word, padded_words[k])
      }
    }
  }

  Names { rests: Rests { shape, count: spans.count, bytes: rests }, hashes }
}

// Returns 32 bits.
inline fn mix(hash: u64, word: u64) -> u64 {
  product = (word +% (hash <<% 32) +% hash) *% 0x9e37_79b9_7f4a_7c15
  ((product ^ (product >> 32)) *% 0xbf58_476d_1ce4_e5b9) >> 32
}

// `expected` is about how many there will be in the end. Saying so saves the memory of regrowing.
pub fn Rests.append(edit self, more: Rests, expected: Size = 0) {
  if more.count == 0 { return }

  shape = if @count == 0 { more.shape } else { @shape.joined(more.shape) }
  if shape != @shape {
    var wider = Rests { shape }
    wider.bytes.reserve_exact(expected * shape.stride())
    wider.extend(self)
    self = wider
  }

  @extend(more)
}

// Their shape has to have joined this one.
pub fn Rests.extend(edit self, more: Rests) {
  if more.count == 0 { return }

  (stride, first) = (@shape.stride(), @count)
  @count += more.count
  if more.shape == @shape {
    @bytes.truncate(first * stride)
    return @bytes.extend(more.bytes)
  }

  @bytes.grow_to(@count * stride + 8, 0)
  unshared = more.shape.prefix[@shape.prefix.size..] + List.filled(8, u8(0))
  (lead, their_stride) = (unshared.size - 8, more.shape.stride())
  for at in 0..more.count {
    start = (first + at) * stride
    write_padded(edit @bytes, start, lead, unshared, 0, lead)
    write_padded(
      edit @bytes,
      start + lead,
      stride - lead,
      more.bytes,
      at * their_stride,
      their_stride,
    )
  }
}

pub fn Rests.truncate(edit self, count: Size) {
  require count <= @count

  @count = count
  @bytes.truncate(count * @shape.stride() + 8)
}

// Fills `room` bytes of `out` with `size` bytes of text and then spaces. It may spoil the next
// eight.
inline fn write_padded(edit out: [u8], to: Int, room: Int, text: [u8], from: Int, size: Int) {
  out.store_le64(to, padded_word(text, from, size))
  if room <= 8 { return }
  for at in 8..room by 8 {
    out.store_le64(to + at, padded_word(text, from + min(at, size), size - at))
  }
}

// Puts spaces in place of all but `size` bytes.
inline fn padded(word: u64, size: Int) -> u64 {
  ((word ^ (each_byte * ' ')) & words.first_bytes(size)) ^ (each_byte * ' ')
}

inline fn padded_word(text: [u8], start: Int, size: Int) -> u64 {
  padded(text.load_le64(start), size)
}
