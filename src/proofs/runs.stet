// Why sorting gives each line a place of its own.
part of runs

pub spec fn are_distinct(places: [Int]) -> Bool {
  every at, place in places {
    every earlier in 0..at { places[earlier] != place }
  }
}

// A pair's places end before the next pair's begin, so no two lines share one.
proof fn places_differ(pairs: [Size], sizes: [Int], earlier: Int, at: Int) {
  require has_sizes(pairs, sizes), 0 <= earlier < at < pairs.size
  require pairs[earlier] < sizes.size, pairs[at] < sizes.size
  claim sizes[..pairs[earlier]].sum() + run_at(pairs, earlier)
    != sizes[..pairs[at]].sum() + run_at(pairs, at)
}
