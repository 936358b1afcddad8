// The hash is the caller's to give, so these ids can all have one that's in the last bucket.
test "ids with the same hash are told apart, and spill past the table's end" {
  names = List.filled_by(60, number => "name-{"x".repeat(number % 12)}{number / 12}")
  var text = List<u8>(), ids = List<Id>(), table = Ids()
  for name in names {
    ids.push(Id { start: u32(text.size), size: u32(name.size), hash: u64.max_value() })
    text.extend(name)
  }

  text.grow_by(8, '0')
  shape = Shape.of(text, ids)
  expect shape == Shape { prefix: "name-".bytes, longest: 17 }
  expect table.make_room(shape, 2 * ids.size, 0)

  numbers = List.filled_by(50, number => u32(number))
  expect table.add_all(text, ids[..50] + ids[..50]) == numbers + numbers
  expect table.find_all(text, ids[..50], shape) == numbers
  expect table.find_all(text, ids[49..51], shape) is none
}
