// Counts the random relabelings whose percentiles are at least as far apart as the measured ones.
import parallel
import ./labels { Dealer, batch_size }
import ./percentile { Percentile }
import ./ranked { Ranked }
import ./relabel { trials_at_once }
import ./study { Member, Study }

// A trial either deals out the clusters again, or tosses a coin for each pair, and swaps its sides
// on heads.
type Moves = deal(Dealer) | swap(pairs: Size)

// `both` has both groups' values. The after group's clusters, or sides of pairs, are numbered on
// from the before group's.
pub type RankRelabeler { percentile: Percentile, both: Ranked, moves: Moves, least_extreme: Int }

pub fn RankRelabeler.new(study: Study, percentile: Percentile) -> RankRelabeler {
  (before, after) = (study.before, study.after)
  first_after = before.units()
  both = Ranked(
    before.members()
      + after.members().map(member => Member { ..member, unit: first_after + member.unit })
  )

  moves: Moves = match study.layout {
    :independent | :clusters => :deal(Dealer(list_sizes(study), first_after))
    :pairs => :swap(first_after)
  }

  // As with means, rounding moves each of the four percentiles in two gaps by up to one unit.
  measured = List.filled(first_after, u64(0)) + List.filled(after.units(), u64.max_value())
  least_extreme = find_gaps(both, percentile, measured)[0] - if study.is_rounded { 4 } else { 0 }
  RankRelabeler { percentile, both, moves, least_extreme }
}

fn list_sizes(study: Study) -> List<Int> {
  seam = study.before.units()
  var sizes = List.filled(seam + study.after.units(), 0)
  study.before.sizes.unpack(0, edit sizes[..seam])
  study.after.sizes.unpack(0, edit sizes[seam..])
  sizes
}

// Runs the trials from `first` up to, but not including, `end`.
pub fn RankRelabeler.count_extreme(self, seed: u64, first: Int, end: Int) -> Int {
  require 0 <= first <= end

  var count = 0
  for start in first..end by trials_at_once {
    for gap in @gaps(seed, start, min(trials_at_once, end - start)) {
      if gap >= @least_extreme { count += 1 }
    }
  }

  count
}

// Returns the distance between the groups' percentiles in each of `count` trials.
fn RankRelabeler.gaps(self, seed: u64, first: Int, count: Size) -> List<Int> {
  require first >= 0

  (first_batch, skipped) = (first / batch_size, first % batch_size)
  batches = parallel.filled_by((skipped + count).ceil_div(batch_size), at => {
    find_gaps(@both, @percentile, @moves.relabel(seed, first_batch + at))
  })

  List.filled_by(count, at => batches[(skipped + at) / batch_size][(skipped + at) % batch_size])
}

// A trial's bit is set for each cluster, or side of a pair, that it labels "after".
fn Moves.relabel(self, seed: u64, batch: Size) -> List<u64> {
  match self {
    :deal(dealer) => dealer.deal(seed, batch)
    :swap(pairs) => {
      heads = labels.toss(seed, :relabel, batch)
      List.filled_by(2 * pairs, at => if at < pairs {
        heads.word(at)
      } else {
        ~heads.word(at - pairs)
      })
    }
  }
}

// Each trial puts the clusters whose bit is set in one group, and all the others in the other.
fn find_gaps(both: Ranked, percentile: Percentile, take words: List<u64>) -> List<Int> {
  befores = both.percentiles(percentile, :listed(words.map(word => ~word)))
  afters = both.percentiles(percentile, :listed(words))
  List.filled_by(batch_size, lane => {
    (some(before), some(after)) =
      (befores[lane], afters[lane]) else panic("a relabeling empties neither group")
    (after - before).abs()
  })
}
