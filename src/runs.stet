// A run is one of a pair's measurements in a file. Sorting both files by pair, and then by run,
// puts the lines that go together at the same place.
part proofs/runs

import ./grouping { has_sizes }

// How many of its pair's lines come before this one in its file.
pub spec fn run_at(pairs: [Size], at: Int) -> Int {
  require 0 <= at < pairs.size

  pairs[..at].count(pair => pair == pairs[at])
}

// Returns the place that each line would have if the file were sorted by pair, and then by run.
pub fn sorted_places(pairs: [Size], sizes: [Int]) -> List<Int> {
  proved require has_sizes(pairs, sizes)
  claim result.size == pairs.size and are_distinct(result)
  claim every at, pair in pairs {
    pair < sizes.size and result[at] == sizes[..pair].sum() + run_at(pairs, at)
  }

  // The place of each pair's next line, which starts after all the earlier pairs' lines.
  var next = List<Int>(), total = 0
  for _pair, size in sizes {
    invariant total == sizes[.._pair].sum() and next.size == _pair

    next.push(total)
    total += size
  }

  var places = List<Int>()
  for _at, pair in pairs {
    invariant places.size == _at and next.size == sizes.size
    invariant every each, place in next {
      place == sizes[..each].sum() + pairs[.._at].count(other => other == each)
    }

    invariant every line, place in places {
      pairs[line] < sizes.size and place == sizes[..pairs[line]].sum() + run_at(pairs, line)
    }

    places.push(next[pair])
    next[pair] += 1
  }

  prove every at in 0..pairs.size {
    every earlier in 0..at { places[earlier] != places[at] }
  } by {
    places_differ(pairs, sizes, earlier, at)
  }

  places
}

pub fn put_in_places(marks: [Bool], places: [Int]) -> List<Bool> {
  require places.size == marks.size
  proved require are_distinct(places)
  claim every at, place in places { result.get(place) == marks[at] }

  var sorted = List.filled(marks.size, false)
  for at, place in places { sorted[place] = marks[at] }
  sorted
}
