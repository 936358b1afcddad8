// A long list of whole numbers, in few bits each. Timings with three decimals take about 17.
part proofs/column

import cpu/simd
import cpu/simd512
import cursor/low_bits
import ./words { row }

const block_size = 4096

// Each value is stored as its offset from `base`, in `width` bits. Eight bytes can be read from
// where any of them starts. Offsets wrap, so a width of 64 holds any value.
type Block { base: Int, width: Int where 0 <= it <= 64, bytes: List<u8> }
  claim @width <= max_packed_width or @width == 64
  claim @bytes.size == block_size / 8 * @width + 8

spec fn Block.value(self, at: Int) -> Int {
  @base +% Int.wrap(field_at(@bytes, at * @width, @width))
}

spec fn Block.holds(self, values: [Int]) -> Bool {
  values.size == block_size and every at in 0..block_size { @value(at) == values[at] }
}

// A wider offset might not be within eight bytes, unless it fills them.
const max_packed_width = 56

// The last values wait in `tail` until they fill a block.
pub type Column {
  blocks: List<Block> = [],
  tail: List<Int> = [],
  pub readonly total: Int = 0,
  pub readonly values: ProofOnly<List<Int>> = proof_only([]),
}
  claim @tail.size < block_size and is_packed(@values, @blocks, @tail)
  claim @total == @values.sum()

spec fn is_packed(values: [Int], blocks: [Block], tail: [Int]) -> Bool {
  values.size == blocks.size * block_size + tail.size and every at, value in values {
    value
      == if at < blocks.size * block_size {
        blocks[at / block_size].value(at % block_size)
      } else {
        tail[at - blocks.size * block_size]
      }
  }
}

pub fn Column.new() -> Column {
  claim result.values == []

  Column {}
}

pub fn Column.of(values: [Int]) -> Column {
  claim result.values == values

  var column = Column()
  column.extend(values)
  column
}

pub fn Column.filled(size: Size, value: Int) -> Column {
  claim result.values.size == size and every each in result.values { each == value }

  spec values = range_list(0, size).map(_ => value)
  Column {
    blocks: List.filled(size / block_size, Block.blank(value, 0)),
    tail: List.filled(size % block_size, value),
    total: size * value,
    values: proof_only(values),
  }
}

// Zeros, with room to add values like those of `like` without repacking.
pub fn Column.zeros(like: Column) -> Column {
  claim result.values.size == like.values.size and every value in result.values { value == 0 }

  spec values = like.values.map(_ => 0)
  Column {
    blocks: like.blocks.map(
      block => Block.blank(0, (u64(max(block.base, 0)) +% block.mask()).bit_width())
    ),
    tail: List.filled(like.tail.size, 0),
    values: proof_only(values),
  }
}

pub fn Column.size(self) -> Size {
  claim result == @values.size

  @blocks.size * block_size + @tail.size
}

pub simd fn Column.extend(edit self, values: [Int]) {
  claim @values == old @values + values

  simd512.enable()
  @total += values.sum()
  @values = proof_only(@values + values)
  var rest = values
  while @tail.size + rest.size >= block_size {
    // What isn't in a block yet is the tail, and then the rest.
    invariant @tail.size < block_size and is_packed(@values, @blocks, @tail + rest)

    room = block_size - @tail.size
    @tail.extend(rest[..room])
    @blocks.push(Block.of(@tail))
    @tail.clear()
    rest = rest[room..]
  }

  @tail.extend(rest)
}

pub inline fn Column.push(edit self, value: Int) {
  claim @values == old @values + [value]

  if @tail.size + 1 == block_size { return @extend([value]) }

  @total += value
  @tail.push(value)
  @values = proof_only(@values + [value])
}

pub spec fn with_amounts(values: [Int], places: [u32], amounts: [Int]) -> [Int] {
  require places.size == amounts.size

  last = places.size - 1
  if last < 0 { return values }
  before = with_amounts(values, places[..last], amounts[..last])
  if places[last] >= before.size { return before + [amounts[last]] }
  before.with_item_at(places[last], before[places[last]] + amounts[last])
}

// Adds each amount to the value at its place, or starts a new one if that's the column's size.
pub simd fn Column.add_all(edit self, places: [u32], amounts: [Int]) {
  require places.size == amounts.size
  claim @values == with_amounts(old @values, places, amounts)
  claim @total == old @total + amounts.sum()

  for at, place in places {
    invariant @values == with_amounts(old @values, places[..at], amounts[..at])

    if at + ahead < places.size { @prefetch(places[at + ahead]) }
    @add(place, amounts[at])
  }
}

inline fn Column.add(edit self, place: u32, amount: Int) {
  claim place <= old @values.size
  claim @values
    == if place == old @values.size {
      old @values + [amount]
    } else {
      (old @values).with_item_at(place, (old @values)[place] + amount)
    }

  (number, within) = (Int(place) / block_size, Int(place) % block_size)
  if number < @blocks.size {
    @blocks[number].add(within, amount)
  } else if place == @size() {
    return @push(amount)
  } else {
    @tail[place - @blocks.size * block_size] += amount
  }

  @total += amount
  @values = proof_only(@values.with_item_at(place, @values[place] + amount))
}

// How many places ahead to ask for memory.
const ahead = 24

inline fn Column.prefetch(self, at: u32) {
  block = @blocks.get(Int(at) / block_size) else return
  block.bytes.prefetch(Int(at) % block_size * block.width / 8)
}

// Returns the values at these places.
pub simd fn Column.gather(self, places: [u32]) -> List<Int> {
  claim result.size == places.size
  claim every at, place in places { @values.get(place) == result[at] }

  var values = List.filled(places.size, 0)
  for at, place in places {
    if at + ahead < places.size { @prefetch(places[at + ahead]) }
    (number, within) = (Int(place) / block_size, Int(place) % block_size)
    values[at] = if @blocks.get(number) is some(block) {
      block.get(within)
    } else {
      @tail[place - @blocks.size * block_size]
    }
  }

  values
}

// Copies out the values from `start` on.
pub fn Column.unpack(self, start: Size, edit values: [Int]) {
  require start + values.size <= @size()
  claim values == @values[start..start + values.size]

  var done = 0
  while done < values.size {
    (number, at) = ((start + done) / block_size, (start + done) % block_size)
    count = min(values.size - done, block_size - at)
    if number < @blocks.size {
      @blocks[number].unpack(at, edit values[done..done + count])
    } else {
      values[done..].copy_from(@tail[at..at + count])
    }

    done += count
  }
}

// Calls `f` with the start and the values of each chunk of the column, in order.
pub fn Column.each_chunk<E>(self, f: fn(Size, [Int]) fails E) {
  var values = [0; block_size]
  for start in 0..@size() by block_size {
    count = min(@size() - start, block_size)
    @unpack(start, edit values[..count])
    f(start, values[..count])
  }
}

pub fn Column.multiply(edit self, factor: Int) {
  claim @values == (old @values).map(value => value * factor)

  if factor == 1 { return }

  @total *= factor
  for number, edit block in @blocks {
    invariant every at in 0..number * block_size {
      @blocks[at / block_size].value(at % block_size) == @values[at] * factor
    }

    block = Block.of(block.values().map(value => value * factor))
  }

  for edit value in @tail { value *= factor }
  proof sum_scaled(@values, factor, value => value, value => value * factor)
  @values = proof_only(@values.map(value => value * factor))
}

// The same values may be packed in different ways.
pub fn Column.matches(self, other: Column) -> Bool {
  claim if result { @values == other.values }

  if @blocks.size != other.blocks.size or @tail != other.tail { return false }

  every at in 0..@blocks.size {
    @blocks[at] == other.blocks[at] or @blocks[at].values() == other.blocks[at].values()
  }
}

// The value at every place, if that's known to be the same.
pub fn Column.common_value(self) -> Int? {
  claim if result is some(common) {
    every value in @values { value == common }
  }

  first = if @blocks.is_empty() { try @tail.first() } else { @blocks[0].base }
  is_common = @blocks.all(block => block.width == 0 and block.base == first)
    and @tail.all(value => value == first)
  if is_common { first } else { none }
}

pub fn Column.is_positive(self) -> Bool {
  claim if result {
    every value in @values { value > 0 }
  }

  @tail.all(value => value > 0) and @blocks.all(block => block.is_positive())
}

simd fn Block.is_positive(self) -> Bool {
  claim if result {
    every at in 0..block_size { @value(at) > 0 }
  }

  if @width == 0 { @base > 0 } else { @values().all(value => value > 0) }
}

inline fn Block.blank(base: Int, bits: Int) -> Block {
  claim result.base == base and result.width >= min(bits, 64)
  claim every at in 0..block_size { result.value(at) == base }

  width = if bits > max_packed_width { 64 } else { bits }
  Block { base, width, bytes: List.filled(block_size / 8 * width + 8, 0) }
}

inline fn Block.of(values: [Int]) -> Block {
  claim result.holds(values)

  var least = Int.max_value(), greatest = Int.min_value()
  for at, value in values {
    invariant every done in 0..at { least <= values[done] <= greatest }

    (least, greatest) = (min(least, value), max(greatest, value))
  }

  var block = Block.blank(least, u64.wrap(greatest -% least).bit_width())

  block.pack(values)
  block
}

inline fn Block.pack(edit self, values: [Int]) {
  require values.size == block_size
  proved require every value in values { fits(u64.wrap(value -% @base), @width) }
  claim @holds(values)

  (base, width) = (@base, @width)
  if width == 0 { return }
  if width == 64 {
    for at, value in values {
      invariant every done in 0..at {
        field_at(@bytes, done * 64, 64) == u64.wrap(values[done] -% base)
      }

      spec before = @bytes
      @bytes.store_le64(8 * at, u64.wrap(value -% base))
      proof stored_word(before, @bytes, 8 * at, u64.wrap(value -% base))
      prove every done in 0..at {
        field_at(@bytes, done * 64, 64) == field_at(before, done * 64, 64)
      } by {
        same_field(before, @bytes, done * 64, 64)
      }
    }

    return
  }

  // Narrow offsets are joined in twos first, which vectors can do.
  var fields = [u64(0); block_size]
  if 2 * width > max_packed_width {
    for at in 0..block_size { fields[at] = u64.wrap(values[at] -% base) }
    write_fields(fields, width, edit @bytes)
  } else {
    for at in 0..block_size / 2 {
      fields[at] =
        u64.wrap(values[2 * at] -% base) | (u64.wrap(values[2 * at + 1] -% base) <<% width)
    }

    prove every at in 0..block_size / 2 { fits(fields[at], 2 * width) } by {
      joined_offsets(u64.wrap(values[2 * at] -% base), u64.wrap(values[2 * at + 1] -% base), width)
    }

    write_fields(fields[..block_size / 2], 2 * width, edit @bytes)
    prove every at in 0..block_size {
      field_at(@bytes, at * width, width) == u64.wrap(values[at] -% base)
    } by {
      pair = at / 2
      (first, second) = (u64.wrap(values[2 * pair] -% base), u64.wrap(values[2 * pair + 1] -% base))
      split_field(@bytes, pair * (2 * width), width, first, second)
      cases at % 2 == 0
    }
  }
}

inline fn write_fields(fields: [u64], width: Int, edit bytes: [u8]) {
  require 0 < width <= max_packed_width, fields.size <= block_size
  proved require every field in fields { fits(field, width) }
  claim every at in 0..fields.size { field_at(bytes, at * width, width) == fields[at] }

  var pending: u64 = 0
  for at, field in fields {
    // Each store rewrites the byte that the last field ended in, so `pending` keeps its bits.
    invariant is_pending(pending, bytes, at * width)

    bit = at * width
    spec before = bytes
    spec carried = pending
    pending |= field <<% (bit % 8)
    bytes.store_le64(bit / 8, pending)
    proof stored_word(before, bytes, bit / 8, pending)
    proof appended_field(before, bytes, bit, width, carried, field)
    pending >>= (bit % 8 + width) & 56
    prove every done in 0..at {
      field_at(bytes, done * width, width) == field_at(before, done * width, width)
    } by {
      same_field(before, bytes, done * width, width)
    }
  }
}

inline fn Block.mask(self) -> u64 {
  claim result == low_bits.low_mask(@width)

  if @width == 64 { u64.max_value() } else { (u64(1) << @width) - 1 }
}

inline fn Block.get(self, at: Size) -> Int {
  require at < block_size
  claim result == @value(at)

  bit = at * @width
  proof loaded_field(@bytes, bit, @width)
  @base +% Int.wrap((@bytes.load_le64(bit / 8) >> (bit % 8)) & @mask())
}

inline fn Block.add(edit self, at: Size, amount: Int) {
  require at < block_size
  claim @value(at) == (old self).value(at) + amount
  claim every other in 0..block_size { other == at or @value(other) == (old self).value(other) }

  bit = at * @width
  word = @bytes.load_le64(bit / 8)
  offset = u64.wrap((@get(at) + amount) -% @base)
  if offset > @mask() { return @add_and_widen(at, amount) }

  spec before = @bytes
  changed = word +% (u64.wrap(amount) <<% (bit % 8))
  @bytes.store_le64(bit / 8, changed)
  proof stored_word(before, @bytes, bit / 8, changed)
  proof added_to_field(before, @bytes, bit, @width, u64.wrap(amount))
  prove every other in 0..block_size {
    other == at
      or field_at(@bytes, other * @width, @width) == field_at(before, other * @width, @width)
  } by {
    same_field(before, @bytes, other * @width, @width)
  }
}

// The block's range at least doubles, in the direction that the value went, so this is rare.
fn Block.add_and_widen(edit self, at: Size, amount: Int) {
  claim @value(at) == (old self).value(at) + amount
  claim every other in 0..block_size { other == at or @value(other) == (old self).value(other) }

  var values = @values(), base = @base, width = @width
  values[at] += amount
  while width < 64 and u64.wrap(values[at] -% base) >> width != 0 {
    // The other values still fit, since the new range includes the old one.
    invariant every other in 0..block_size {
      other == at or fits(u64.wrap(values[other] -% base), width)
    }

    if amount < 0 { base -%= 1 << width }
    width = if width < max_packed_width { width + 1 } else { 64 }
  }

  self = Block.blank(base, width)
  @pack(values)
}

simd fn Block.unpack(self, start: Size, edit values: [Int]) {
  require start + values.size <= block_size, @bytes.size >= 8
  claim every at in 0..values.size { values[at] == @value(start + at) }

  simd512.enable()
  simd.enable_gathers()
  (base, width, mask, bytes) = (@base, @width, @mask(), @bytes[..])
  if width == 0 { return values.fill(base) }

  // A row of values takes `width` whole bytes, so each lane's shift stays the same.
  var places = [0; row], shifts = [0; row]
  for k in 0..row {
    (places[k], shifts[k]) = ((start + k) * width / 8, (start + k) * width % 8)
  }

  for at in 0..values.size by row {
    invariant every done in 0..min(at, values.size) { values[done] == @value(start + done) }
    invariant every k in 0..row { 8 * places[k] + shifts[k] == (start + at + k) * width }

    gathered = words.gather(bytes, places)
    prove every k in 0..row {
      if at + k < values.size {
        (gathered[k] >> (shifts[k] & 7)) & mask == field_at(bytes, (start + at + k) * width, width)
      }
    } by {
      scaling_keeps_order(start + at + k, block_size, width)
      loaded_field(bytes, (start + at + k) * width, width)
    }

    var found = [0; row]
    for k in 0..row {
      found[k] = base +% Int.wrap((gathered[k] >> (shifts[k] & 7)) & mask)
      places[k] +%= width
    }

    if at + row <= values.size {
      for k in 0..row { values[at + k] = found[k] }
    } else {
      values[at..].copy_from(found[..values.size - at])
    }
  }
}

fn Block.values(self) -> List<Int> {
  claim @holds(result)

  var values = List.filled(block_size, 0)
  @unpack(0, edit values)
  values
}
