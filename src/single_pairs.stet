// Matches pairs that have just one line in each file, which is usual, and lets all cores share the
// work. The after file is read first, so that looking up each line of the before file in turn gives
// both groups in that file's order.
import cores
import ./column { Column }
import ./exact { Numbers }
import ./ids { Ids }
import ./input { Input }
import ./names { Rests }
import ./tally { GaveUp, Tally }

data Matched { before: Tally = Tally(), after: Tally = Tally(), seen: List<u64> }

// Returns none unless each id has exactly one line in each file.
pub fn read(before: Input, after: Input) -> (Tally, Tally)? {
  (unordered, ids) = try read_unordered(after)
  count = unordered.sums.size()
  var matched = cores.fold(
    before.starts(),
    :in_order,
    Matched { seen: List.filled(count.ceil_div(64), 0) },
    start => {
      runs = before.read_runs(start)
      if runs.sizes.sum() > runs.sizes.size { fail NotSingle {} }
      numbers = ids.find_all(runs.ids) else fail GaveUp {}

      // Their total fit when the after file was read, so if it doesn't now, one was matched twice.
      partners = Numbers.in_units(unordered.sums.gather(numbers), unordered.scale.exponent)
        else fail NotSingle {}
      (take runs.sums, partners, numbers)
    },
    (edit matched, take found) => {
      matched.before.append(take found.0, [])
      for number in found.2 {
        (word, bit) = (number / 64, u64(1) << (number % 64))
        if (matched.seen[word] & bit) != 0 { fail NotSingle {} }
        matched.seen[word] |= bit
      }

      matched.after.append(take found.1, [])
    },
  ) catch NotSingle(_) {
    return none
  }

  // No line of the after file was matched twice, so now none is left over, such as a repeated id's.
  if matched.after.sums.size() != count { return none }

  matched.before.sizes = Column.filled(count, 1)
  matched.after.sizes = Column.filled(count, 1)
  (take matched.before, take matched.after)
}

type NotSingle {}

// Each piece's hashes stay in a list of their own, whose memory the columns can use later.
data Unordered { tally: Tally = Tally(), rests: Rests = Rests {}, hashes: List<List<u32>> = [] }

fn read_unordered(input: Input) -> (Tally, Ids)? {
  starts = input.starts()
  file = cores.fold(
    starts,
    :in_order,
    Unordered {},
    start => {
      runs = input.read_runs(start)
      if runs.sizes.sum() > runs.sizes.size { fail NotSingle {} }
      (take runs.sums, take runs.ids)
    },
    (edit all, take found) => {
      all.tally.append(take found.0, [])
      all.rests.append(found.1.rests, expected: found.1.rests.count * starts.size * 9 / 8)
      all.hashes.push(take found.1.hashes)
    },
  ) catch NotSingle(_) {
    return none
  }

  (take file.tally, try Ids.of(take file.rests, file.hashes))
}
