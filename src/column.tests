fn spread(size: Size, base: Int, bits: Int) -> List<Int> {
  var values = List.filled_by(size, at => base + at * at * 7919 % (1 << min(bits, 30)))
  if size > 9 { values[9] = base + (1 << bits) - 1 }
  values
}

fn Column.unpacked(self) -> List<Int> {
  var values = List<Int>()
  @each_chunk((start, chunk) => {
    expect start == values.size
    values.extend(chunk)
  })

  values
}

test "values of any width come back as they went in" {
  values = spread(block_size + 3, -77, each(0, 1, 7, 8, 17, 31, 33, 55, 56, 57, 62))
  column = Column.of(values)
  expect column.size() == values.size and column.total == values.sum()
  expect column.unpacked() == values
  expect column.gather([9, 4098, 0, 4095]) == [values[9], values[4098], values[0], values[4095]]
}

test "a column can be written and read in chunks of any size" (cut: u16, start: u16, count: u16) {
  values = spread(2 * block_size + 100, 1_000_000_000_000, 17)
  var column = Column.of(values[..Int(cut) % values.size])
  column.extend(values[Int(cut) % values.size..])

  wanted = values[Int(start) % values.size..].first_items(count)
  var found = List.filled(wanted.size, 0)
  column.unpack(Int(start) % values.size, edit found)
  expect found == wanted
}

test "a column has a common value only if all its values are that" {
  var values = List.filled(2 * block_size + 1, 5)
  expect Column.of(values).matches(Column.filled(values.size, 5))
    and Column.of(values).common_value() == 5

  values[each(0, block_size + 1, 2 * block_size)] = 6
  expect not Column.of(values).matches(Column.filled(values.size, 5))
  expect Column.of(values).common_value() is none and Column().common_value() is none
}

test "adding widens a block, up or down" (steps: List<(u16, i32, u8)>, bits: u8) {
  var values = spread(block_size + 2, 0, bits % 20)
  var column = Column.of(values)
  var from_zeros = Column.zeros(column)
  var added = List.filled(values.size, 0)
  for (place, digits, shift) in steps.first_items(8) {
    (at, amount) = (Int(place) % values.size, Int(digits) << (shift % 28))
    column.add_all([u32(at)], [amount])
    from_zeros.add_all([u32(at)], [amount])
    values[at] += amount
    added[at] += amount
  }

  expect column.unpacked() == values and column.total == values.sum()
  expect from_zeros.unpacked() == added and from_zeros.matches(Column.of(added))
}

test "multiplying changes every value and the total" {
  values = spread(block_size + 3, -77, each(0, 17, 40))
  var column = Column.of(values)
  column.multiply(1000)
  expect column.unpacked() == values.map(value => 1000 * value)
  expect column.total == 1000 * values.sum()
}

test "pushing and adding start new values across the end of a block" {
  values = spread(block_size + 3, -77, 17)
  var pushed = Column(), added = Column()
  for value in values { pushed.push(value) }
  added.add_all(List.filled_by(values.size, at => u32(at)), values)
  expect pushed.unpacked() == values and added.unpacked() == values
}

test "a column is positive only if all its values are" {
  var values = spread(2 * block_size + 1, 1, each(0, 9))
  expect Column.of(values).is_positive()

  values[each(0, block_size + 1, 2 * block_size)] = 0
  expect not Column.of(values).is_positive()
}
