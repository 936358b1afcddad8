// Why the tables give the sum of a trial's heads. Groups are numbered through the whole tile.
part of tables

spec data Offsets { values: List<Int>, center: Int }

// Past the last value, a coin decides nothing.
spec fn Offsets.get(self, at: Int) -> Int {
  if 0 <= at < @values.size { @values[at] - @center } else { 0 }
}

spec fn Offsets.fit(self) -> Bool {
  every at in 0..@values.size { -2 * max_total <= @get(at) <= 2 * max_total }
}

// The sum of the negative ones before `end`.
spec fn Offsets.least(self, end: Int) -> Int {
  if end <= 0 { 0 } else { @least(end - 1) + min(@get(end - 1), 0) }
}

proof fn offsets_fit(offsets: Offsets) {
  require magnitude(offsets.values) <= max_total, offsets.values.size > 0
  require offsets.center == offsets.values.sum() / offsets.values.size
  claim offsets.fit() and max(offsets.center, 0) * offsets.values.size <= max_total
}

proof fn least_fits(offsets: Offsets, end: Int) {
  spec center = max(offsets.center, 0)

  require 0 <= end <= offsets.values.size

  claim -magnitude(offsets.values[..end]) - center * end <= offsets.least(end) <= 0
  claim -magnitude(offsets.values) - center * offsets.values.size <= offsets.least(end)

  if end > 0 { least_fits(offsets, end - 1) }
}

// A quad's coins are for the value at `last` and the three before it. These are for its first
// coins.

spec fn Offsets.lowest(self, last: Int, coins: Int) -> Int {
  if coins <= 0 { 0 } else { @lowest(last, coins - 1) + min(@get(last - (coins - 1)), 0) }
}

spec fn Offsets.highest(self, last: Int, coins: Int) -> Int {
  if coins <= 0 { 0 } else { @highest(last, coins - 1) + max(@get(last - (coins - 1)), 0) }
}

spec fn Offsets.kept(self, last: Int, way: Int, coins: Int) -> Int {
  require 0 <= way < 16, coins <= 4
  claim @lowest(last, coins) <= result <= @highest(last, coins)

  if coins <= 0 { return 0 }
  @kept(last, way, coins - 1)
    + if (way >> (coins - 1)) & 1 != 0 { @get(last - (coins - 1)) } else { 0 }
}

proof fn quad_fits(offsets: Offsets, last: Int, coins: Int) {
  require offsets.fit(), coins >= 0
  claim offsets.lowest(last, coins) <= 0 <= offsets.highest(last, coins)
  claim offsets.highest(last, coins) - offsets.lowest(last, coins) <= 2 * max_total * coins

  if coins > 0 { quad_fits(offsets, last, coins - 1) }
}

spec fn first_bit_of(group: Int, quad: Int) -> Int { 32 * (group / 2) + 4 * (group % 2) + 8 * quad }

// A table's entry, with all its bytes.
spec fn Offsets.entry(self, number: Int, at: Int) -> Int {
  require 0 <= at < 64
  claim result >= 0

  last = 64 * (number / groups_per_word) + 63 - first_bit_of(number % groups_per_word, at / 16)
  @kept(last, at % 16, 4) - @lowest(last, 4)
}

spec fn Offsets.has_entries(
  self,
  number: Int,
  sums: [[Int; 16]; 4],
  used: Int,
  quads: Int,
) -> Bool {
  require quads <= 4

  used >= 0 and every at in 0..16 * quads { @entry(number, at) == sums[at / 16][at % 16] <= used }
}

spec fn byte_at(number: Int, byte: Int) -> Int {
  require 0 <= byte < 8

  u8.wrap(Int.wrap(number) >> (8 * byte))
}

spec fn Offsets.is_table(self, entries: Table, number: Int, byte: Int) -> Bool {
  require 0 <= byte < 8

  every at in 0..64 { entries[at] == byte_at(@entry(number, at), byte) }
}

spec fn Offsets.is_blank(self, number: Int, byte: Int) -> Bool {
  require 0 <= byte < 8

  every at in 0..64 { byte_at(@entry(number, at), byte) == 0 }
}

// Whether each of the first groups has its patch in turn, or has nothing in this byte.
spec fn Offsets.are_patches(self, patches: [Patch], byte: Int, groups: Int) -> Bool {
  require 0 <= byte < 8
  decreases groups

  if groups <= 0 { return patches.is_empty() }
  if @is_blank(groups - 1, byte) and @are_patches(patches, byte, groups - 1) { return true }

  patch = patches.last() else return false
  groups_per_word * patch.word + patch.group == groups - 1
    and @is_table(patch.entries, groups - 1, byte)
    and @are_patches(patches[..patches.size - 1], byte, groups - 1)
}

spec fn Lookups.patches(self, high: Int) -> [Patch] {
  if 0 <= high < @high.size { @high[high] } else { [] }
}

spec fn Lookups.has_groups(self, offsets: Offsets, groups: Int) -> Bool {
  groups <= groups_per_word * tile_words
    and @high.size <= 6
    and (every number in 0..groups {
      tables = @low[number / groups_per_word][number % groups_per_word]
      offsets.is_table(tables[0], number, 0) and offsets.is_table(tables[1], number, 1)
    })
    and every high in 0..6 { offsets.are_patches(@patches(high), high + 2, groups) }
}

pub spec fn Lookups.are_for(self, values: [Int]) -> Bool {
  opaque

  offsets = Offsets { values, center: @center }
  offsets.fit()
    and @least == offsets.least(values.size)
    and @has_groups(offsets, groups_per_word * values.size.ceil_div(64))
}

// Where a trial looks for one of a group's quads.
spec fn place_of(coins: Generator, number: Int, quad: Int) -> Int {
  opaque

  require number >= 0, 0 <= quad < 4
  claim 16 * quad <= result < 16 * quad + 16

  16 * quad
    + ((coins.after(number / groups_per_word).word()
        >> first_bit_of(number % groups_per_word, quad))
      & 15)
}

// The sum of a trial's entries in its first groups.
spec fn Offsets.whole_sum(self, coins: Generator, groups: Int) -> Int {
  if groups <= 0 { return 0 }
  number = groups - 1
  @whole_sum(coins, number)
    + @entry(number, place_of(coins, number, 0))
    + @entry(number, place_of(coins, number, 1))
    + @entry(number, place_of(coins, number, 2))
    + @entry(number, place_of(coins, number, 3))
}

spec fn Offsets.group_byte(self, coins: Generator, number: Int, byte: Int) -> Int {
  require number >= 0, 0 <= byte < 8

  byte_at(@entry(number, place_of(coins, number, 0)), byte)
    + byte_at(@entry(number, place_of(coins, number, 1)), byte)
    + byte_at(@entry(number, place_of(coins, number, 2)), byte)
    + byte_at(@entry(number, place_of(coins, number, 3)), byte)
}

// The sum of one byte of each of those entries.
spec fn Offsets.byte_sum(self, coins: Generator, byte: Int, groups: Int) -> Int {
  require 0 <= byte < 8

  if groups <= 0 {
    0
  } else {
    @byte_sum(coins, byte, groups - 1) + @group_byte(coins, groups - 1, byte)
  }
}

proof fn table_gives_byte(
  offsets: Offsets,
  entries: Table,
  coins: Generator,
  number: Int,
  byte: Int,
) {
  require number >= 0, 0 <= byte < 8, offsets.is_table(entries, number, byte)

  spec word = coins.after(number / groups_per_word).word()
  spec fall = fall_of(word, number % groups_per_word)
  claim look_up(entries, fall) == offsets.group_byte(coins, number, byte)

  prove every quad in 0..4 { (fall >> (8 * quad)) & 63 == place_of(coins, number, quad) }
}

proof fn low_tables_add_up(
  lookups: Lookups,
  offsets: Offsets,
  coins: Generator,
  byte: Int,
  groups: Int,
) {
  require 0 <= byte < 2, groups <= groups_per_word * tile_words
  require every number in 0..groups {
    offsets.is_table(
      lookups.low[number / groups_per_word][number % groups_per_word][byte],
      number,
      byte,
    )
  }

  claim lookups.low_sum(coins, byte, groups) == offsets.byte_sum(coins, byte, groups)

  if groups > 0 {
    number = groups - 1
    low_tables_add_up(lookups, offsets, coins, byte, number)
    table_gives_byte(
      offsets,
      lookups.low[number / groups_per_word][number % groups_per_word][byte],
      coins,
      number,
      byte,
    )
  }
}

proof fn patches_add_up(
  offsets: Offsets,
  patches: [Patch],
  coins: Generator,
  byte: Int,
  groups: Int,
) {
  require 0 <= byte < 8, groups >= 0, offsets.are_patches(patches, byte, groups)
  decreases groups
  claim patch_sum(patches, coins) == offsets.byte_sum(coins, byte, groups)
  claim patches.size <= groups and every patch in patches { groups_per_word * patch.word < groups }

  if groups == 0 { return }
  if offsets.is_blank(groups - 1, byte) and offsets.are_patches(patches, byte, groups - 1) {
    patches_add_up(offsets, patches, coins, byte, groups - 1)
  } else {
    patches_add_up(offsets, patches[..patches.size - 1], coins, byte, groups - 1)
    table_gives_byte(offsets, patches[patches.size - 1].entries, coins, groups - 1, byte)
  }
}

// There are few enough patches to add up in 32 bits, and none is past the last word.
pub proof fn patches_fit(lookups: Lookups, values: [Int], coins: Generator, high: Int) {
  require lookups.are_for(values), 0 <= high < lookups.high.size
  claim high < 6 and lookups.high[high].size <= groups_per_word * tile_words
  claim every patch in lookups.high[high] { patch.word < values.size.ceil_div(64) }

  offsets = Offsets { values, center: lookups.center }
  patches_add_up(
    offsets,
    lookups.patches(high),
    coins,
    high + 2,
    groups_per_word * values.size.ceil_div(64),
  )
}

spec fn Offsets.high_bytes(self, coins: Generator, groups: Int) -> Int {
  @byte_sum(coins, 2, groups) * (1 << 16)
    + @byte_sum(coins, 3, groups) * (1 << 24)
    + @byte_sum(coins, 4, groups) * (1 << 32)
    + @byte_sum(coins, 5, groups) * (1 << 40)
    + @byte_sum(coins, 6, groups) * (1 << 48)
    + @byte_sum(coins, 7, groups) * (1 << 56)
}

proof fn high_tables_add_up(lookups: Lookups, offsets: Offsets, coins: Generator, groups: Int) {
  require groups >= 0, lookups.has_groups(offsets, groups)
  claim lookups.high_sum(coins, lookups.high.size) == offsets.high_bytes(coins, groups)

  prove every high in 0..6 {
    patch_sum(lookups.patches(high), coins) == offsets.byte_sum(coins, high + 2, groups)
  } by {
    patches_add_up(offsets, lookups.patches(high), coins, high + 2, groups)
  }
}

proof fn entry_is_its_bytes(offsets: Offsets, number: Int, at: Int) {
  require offsets.fit(), 0 <= at < 64

  spec entry = offsets.entry(number, at)
  claim entry
    == byte_at(entry, 0)
      + byte_at(entry, 1) * (1 << 8)
      + byte_at(entry, 2) * (1 << 16)
      + byte_at(entry, 3) * (1 << 24)
      + byte_at(entry, 4) * (1 << 32)
      + byte_at(entry, 5) * (1 << 40)
      + byte_at(entry, 6) * (1 << 48)
      + byte_at(entry, 7) * (1 << 56)
}

proof fn bytes_add_up(offsets: Offsets, coins: Generator, groups: Int) {
  require offsets.fit()
  claim offsets.whole_sum(coins, groups)
    == offsets.byte_sum(coins, 0, groups)
      + offsets.byte_sum(coins, 1, groups) * 256
      + offsets.high_bytes(coins, groups)

  if groups > 0 {
    number = groups - 1
    bytes_add_up(offsets, coins, number)
    entry_is_its_bytes(offsets, number, place_of(coins, number, 0))
    entry_is_its_bytes(offsets, number, place_of(coins, number, 1))
    entry_is_its_bytes(offsets, number, place_of(coins, number, 2))
    entry_is_its_bytes(offsets, number, place_of(coins, number, 3))
  }
}

// What the coins before `end` keep, above the least that they could.
spec fn Offsets.gain(self, coins: Generator, end: Int) -> Int {
  if end <= 0 { return 0 }
  offset = @get(end - 1)
  @gain(coins, end - 1) + (if coins.is_heads(end - 1) { offset } else { 0 }) - min(offset, 0)
}

proof fn quad_adds_up(offsets: Offsets, coins: Generator, word: Int, group: Int, quad: Int) {
  require word >= 0, 0 <= group < groups_per_word, 0 <= quad < 4

  spec number = groups_per_word * word + group
  spec end = 64 * word + 64 - first_bit_of(group, quad)
  claim offsets.entry(number, place_of(coins, number, quad))
    == offsets.gain(coins, end) - offsets.gain(coins, end - 4)

  (bits, first_bit) = (coins.after(word).word(), first_bit_of(group, quad))
  way = Int((bits >> first_bit) & 15)
  prove every coin in 0..4 { ((way >> coin) & 1 != 0) == coins.is_heads(end - 1 - coin) }

  prove every count in 0..5 {
    offsets.kept(end - 1, way, count) - offsets.lowest(end - 1, count)
      == offsets.gain(coins, end) - offsets.gain(coins, end - count)
  }
}

proof fn group_adds_up(offsets: Offsets, coins: Generator, word: Int, group: Int) {
  require word >= 0, 0 <= group < groups_per_word

  spec number = groups_per_word * word + group
  spec end = 64 * word + 64 - first_bit_of(group, 0)
  claim offsets.whole_sum(coins, number + 1) - offsets.whole_sum(coins, number)
    == offsets.gain(coins, end)
      - offsets.gain(coins, end - 4)
      + offsets.gain(coins, end - 8)
      - offsets.gain(coins, end - 12)
      + offsets.gain(coins, end - 16)
      - offsets.gain(coins, end - 20)
      + offsets.gain(coins, end - 24)
      - offsets.gain(coins, end - 28)

  quad_adds_up(offsets, coins, word, group, 0)
  quad_adds_up(offsets, coins, word, group, 1)
  quad_adds_up(offsets, coins, word, group, 2)
  quad_adds_up(offsets, coins, word, group, 3)
}

proof fn words_add_up(offsets: Offsets, coins: Generator, words: Int) {
  require words >= 0
  claim offsets.whole_sum(coins, groups_per_word * words) == offsets.gain(coins, 64 * words)

  if words > 0 {
    words_add_up(offsets, coins, words - 1)
    group_adds_up(offsets, coins, words - 1, 0)
    group_adds_up(offsets, coins, words - 1, 1)
    group_adds_up(offsets, coins, words - 1, 2)
    group_adds_up(offsets, coins, words - 1, 3)
  }
}

proof fn coins_add_up(offsets: Offsets, coins: Generator, end: Int) {
  require end >= 0

  spec used = min(end, offsets.values.size)
  claim coins.sum_heads(offsets.values[..used])
    == offsets.gain(coins, end) + offsets.least(used) + offsets.center * coins.count_heads(used)

  if end > 0 { coins_add_up(offsets, coins, end - 1) }
}
