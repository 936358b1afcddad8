// Reads a piece of a file into whole numbers. It returns none for whatever is unusual, such as a
// mistake or a value that has to be rounded, and leaves that to sample.stet.
import masks
import cpu/simd
import cpu/simd512
import ./exact { Numbers }
import ./lines { Lines }
import ./names { Names, Spans, max_id_size }
import ./sample
import ./words { row }

// Reads text[from..to], which has a value on each line.
pub simd fn read_values(text: [u8], from: Size, to: Size) -> Numbers? {
  var found = Lines.of(text, from, to), kept = found.count
  if found.leads[..kept].any(lead => lead != 0) {
    kept = 0
    for at in 0..found.count {
      if found.leads[at] == 0 {
        found.move_number(at, kept)
      } else {
        line = sample.content_of(found.line(text, at)) catch _ { return none }
        content = line else continue
        if not found.set_number(kept, content) { return none }
      }

      kept += 1
    }
  }

  found.digits.truncate(kept)
  Numbers.of(take found.digits, found.exponents[..kept])
}

// Lines in a row that have the same id make a streak, or now and then several. Each streak has an
// id, a sum and a size.
pub data Streaks { ids: Names, sums: Numbers, sizes: List<Int> }

// `bounds` says where each streak's numbers start, and where the last one's end.
data Cuts { spans: Spans, bounds: List<u32> }

// Reads text[from..to], which has an id and a value on each line.
pub simd fn read_streaks(text: [u8], from: Size, to: Size) -> Streaks? {
  claim if result is some(streaks) { streaks.sums.values.size == streaks.sizes.size }

  simd512.enable()
  var found = Lines.of(text, from, to)
  cuts = cut_short_lines(text, found) else try cut_any_lines(text, edit found)
  Cuts { spans, bounds } = take cuts
  ids = Names.of(text, spans)
  (count, kept) = (bounds.size - 1, Int(bounds[bounds.size - 1]))
  found.digits.truncate(kept)
  numbers = try Numbers.of(take found.digits, found.exponents[..kept])
  if count == kept {
    return Streaks { ids, sums: numbers, sizes: List.filled(count, 1) }
  }

  sizes = List.filled_by(count, streak => Int(bounds[streak + 1]) - bounds[streak])
  Streaks { ids, sums: numbers.sum_streaks(bounds), sizes }
}

// Returns none unless every line is just an id, one separator and a short number.
simd fn cut_short_lines(text: [u8], found: Lines) -> Cuts? {
  simd512.enable()
  var shortest = i32.max_value(), longest = i32(0)
  for lead in found.leads[..found.count] {
    (shortest, longest) = (min(shortest, lead), max(longest, lead))
  }

  if shortest < 2 or longest > max_id_size { return none }

  // A line that starts as the one before it does needs no more checks.
  var bounds = find_changes(text, found, longest)
  spans = if bounds.size == found.count {
    Spans(found.starts[..found.count], found.leads[..found.count].map(lead => u32.wrap(lead -% 1)))
  } else {
    Spans(bounds.map(line => found.starts[line]), bounds.map(line => u32(found.leads[line] - 1)))
  }

  if not spans.are_plain(text) { return none }
  if sample.may_have_decimal_comma(text[found.starts[0]..found.starts[found.count]]) { return none }

  bounds.push(u32(found.count))
  Cuts { spans, bounds }
}

// Lists the lines whose leads aren't the same bytes as the line before has.
simd fn find_changes(text: [u8], found: Lines, longest: Int) -> List<u32> {
  require text.size >= 8

  simd512.enable()
  simd.enable_gathers()
  var changed = List.filled(found.count.ceil_div(row), u8(0))
  (all_starts, all_leads) = (found.starts[..], found.leads[..])
  for offset in 0..longest by 8 {
    var earlier = [u64(0); row], earlier_leads = [0; row]
    for number, edit bits in changed {
      (starts, short_leads) = (all_starts.chunk(number, row), all_leads.chunk(number, row))
      var places = [0; row], leads = [0; row], now = [u64(0); row], mask: u8 = 0
      for k in 0..row {
        (places[k], leads[k]) = (Int(starts[k]) +% offset, Int(short_leads[k]))
      }

      gathered = words.gather(text, places)
      for k in 0..row { now[k] = gathered[k] & words.first_bytes(leads[k] -% offset) }
      for k in 0..row {
        word_above = if k == 0 { earlier[row - 1] } else { now[k - 1] }
        lead_above = if k == 0 { earlier_leads[row - 1] } else { leads[k - 1] }
        mask |= if ((now[k] ^ word_above) | u64.wrap(leads[k] ^ lead_above)) != 0 {
          u8(1) << k
        } else {
          0
        }
      }

      bits |= mask
      (earlier, earlier_leads) = (now, leads)
    }
  }

  var changes = List<u32>()
  for number, bits in changed {
    if bits == 0xff {
      var all = [u32(0); row]
      for k in 0..row { all[k] = u32.wrap(number * row + k) }
      changes.extend(all)
      continue
    }

    var rest = u64(bits)
    while rest != 0 {
      changes.push(u32(number * row + masks.first_set_bit(rest)))
      rest = masks.clear_first_set_bit(rest)
    }
  }

  changes.truncate(changes.partition_point(line => line < found.count))
  changes
}

// Reads each line's number again, and moves it over those of lines that had none.
fn cut_any_lines(text: [u8], edit found: Lines) -> Cuts? {
  var starts = List<u32>()
  var sizes = List<u32>()
  var bounds = List<u32>()
  var kept: Size = 0
  var last = text[..0]
  for at in 0..found.count {
    line = found.line(text, at)
    parts = sample.id_and_value(line) catch _ { return none }
    (id, value) = parts else continue
    if id.size > max_id_size or not found.set_number(kept, value) { return none }
    if id != last {
      starts.push(u32(found.starts[at] + line.size - line.trim_start().size))
      sizes.push(u32(id.size))
      bounds.push(u32(kept))
    }

    (last, kept) = (id, kept + 1)
  }

  bounds.push(u32(kept))
  Cuts { spans: Spans(starts, sizes), bounds }
}
