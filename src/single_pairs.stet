// Matches pairs that have just one line in each file, which is usual, and lets all cores share the
// work. The after file is read first, so that looking up each line of the before file in turn gives
// both groups in that file's order.
import cores
import ./exact { Numbers }
import ./ids { Ids }
import ./input { Input }
import ./names { Rests }
import ./partial { GaveUp, PartialGroup, Sums }

data Matched { before: Sums = Sums(), after: Sums = Sums(), seen: List<u64> }

// Returns none unless each id has exactly one line in each file.
pub fn read(before: Input, after: Input) -> (PartialGroup, PartialGroup)? {
  (unordered, ids) = try read_unordered(after)
  count = unordered.column.size()
  var matched = cores.fold(
    before.starts(),
    :in_order,
    Matched { seen: List.filled(count.ceil_div(64), 0) },
    start => {
      streaks = before.read_streaks(start)
      if streaks.sizes.sum() > streaks.sizes.size { fail NotSingle {} }
      numbers = ids.find_all(streaks.ids) else fail GaveUp {}

      // Their total fit when the after file was read, so if it doesn't now, one was matched twice.
      partners = Numbers.in_units(unordered.column.gather(numbers), unordered.scale.exponent)
        else fail NotSingle {}
      (take streaks.sums, partners, numbers)
    },
    (edit matched, take found) => {
      matched.before.append(take found.0)
      for number in found.2 {
        (word, bit) = (number / 64, u64(1) << (number % 64))
        if (matched.seen[word] & bit) != 0 { fail NotSingle {} }
        matched.seen[word] |= bit
      }

      matched.after.append(take found.1)
    },
  ) catch NotSingle(_) {
    return none
  }

  // No line of the after file was matched twice, so now none is left over, such as a repeated id's.
  if matched.after.column.size() != count { return none }

  (PartialGroup.of_singles(take matched.before), PartialGroup.of_singles(take matched.after))
}

type NotSingle {}

// Each piece's hashes stay in a list of their own, whose memory the columns can use later.
data Unordered { sums: Sums = Sums(), rests: Rests = Rests {}, hashes: List<List<u32>> = [] }

fn read_unordered(input: Input) -> (Sums, Ids)? {
  starts = input.starts()
  file = cores.fold(
    starts,
    :in_order,
    Unordered {},
    start => {
      streaks = input.read_streaks(start)
      if streaks.sizes.sum() > streaks.sizes.size { fail NotSingle {} }
      (take streaks.sums, take streaks.ids)
    },
    (edit all, take found) => {
      all.sums.append(take found.0)
      all.rests.append(found.1.rests, expected: found.1.rests.count * starts.size * 9 / 8)
      all.hashes.push(take found.1.hashes)
    },
  ) catch NotSingle(_) {
    return none
  }

  (take file.sums, try Ids.of(take file.rests, file.hashes))
}
