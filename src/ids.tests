import ./names { Shape, Spans }

test "ids with the same hash are told apart, and spill past the table's end" {
  all = List.filled_by(60, number => "name-{"x".repeat(number % 12)}{number / 12}")
  var text = List<u8>(), starts = List<u32>(), table = Ids()
  for name in all {
    starts.push(u32(text.size))
    text.extend(name)
  }

  text.grow_by(8, '0')
  sizes = all.map(name => u32(name.size))
  var known = Names.of(text, Spans(starts[..50] + starts[..50], sizes[..50] + sizes[..50]))
  var with_unknown = Names.of(text, Spans(starts[49..51], sizes[49..51]))
  known.hashes.fill(u32.max_value())
  with_unknown.hashes.fill(u32.max_value())
  expect known.rests.shape == Shape { prefix: "name-".bytes, longest: 17 }

  numbers = List.filled_by(100, at => u32(at % 50))
  expect table.add_all(known) == numbers and table.find_all(known) == numbers
  expect table.find_all(with_unknown) is none
}

test "ids keep their numbers when the table grows, even if they spill from one part to the next" {
  var text = List<u8>(), table = Ids()
  for number in 0..40 { text.extend(number.zero_pad(2)) }
  text.grow_by(8, ' ')
  var known = Names.of(text, Spans(List.filled_by(40, at => u32(2 * at)), List.filled(40, u32(2))))
  known.hashes.fill(each(0, (1 << 30) - 1, 1 << 30, u32.max_value()))
  numbers = table.add_all(known)

  table.grow_to(each(40, 2 * part_size * ids_per_bucket))
  expect numbers == List.filled_by(40, at => u32(at)) and table.find_all(known) == numbers
}
