// Counts the random relabelings whose percentiles are at least as far apart as the measured ones.
part proofs/relabel_ranks

import parallel
import ./group { Member }
import ./labels { Dealer, Labels, batch_size }
import ./model_ranks { Groups, values_where }
import ./percentile { Percentile }
import ./ranked { Ranked }
import ./relabel { trials_at_once }
import ./study { Study }

// A trial either deals out the clusters again, or tosses a coin for each pair, and swaps its sides
// on heads.
type Moves = deal(Dealer) | swap(pairs: Size)

// `both` has both groups' values. The after group's clusters, or sides of pairs, are numbered on
// from the before group's.
pub type RankRelabeler {
  percentile: Percentile,
  both: Ranked,
  moves: Moves,
  least_extreme: Int,
  pub readonly plain: ProofOnly<Groups>,
}
  claim @plain.thousandths == @percentile.thousandths
  claim has_both(@both.given, @plain) and @moves.suit(@plain)
  claim @plain.measured_gap() == @least_extreme + if @plain.is_rounded { 4 } else { 0 }

pub fn RankRelabeler.new(study: Study, percentile: Percentile) -> RankRelabeler {
  spec plain = study.plain_ranks(percentile.thousandths)
  claim result.plain == plain

  (before, after) = (study.before, study.after)
  first_after = before.units()
  both = Ranked(
    before.members()
      + after.members().map(member => Member { ..member, unit: first_after + member.unit })
  )

  moves: Moves = match study.layout {
    :independent | :clusters => :deal(Dealer(list_sizes(study), first_after))
    :pairs => :swap(first_after)
  }

  measured = List.filled(first_after, u64(0)) + List.filled(after.units(), u64.max_value())
  proof is_as_measured(both.given, plain, measured)

  least_extreme = find_gaps(both, percentile, measured)[0] - study.tie_allowance()
  RankRelabeler { percentile, both, moves, least_extreme, plain: proof_only(plain) }
}

fn list_sizes(study: Study) -> List<Int> {
  claim result == study.before.sizes.values + study.after.sizes.values

  seam = study.before.units()
  var sizes = List.filled(seam + study.after.units(), 0)
  study.before.sizes.unpack(0, edit sizes[..seam])
  study.after.sizes.unpack(0, edit sizes[seam..])
  sizes
}

// Runs the trials from `first` up to, but not including, `end`.
pub fn RankRelabeler.count_extreme(self, seed: u64, first: Int, end: Int) -> Int {
  require 0 <= first <= end
  claim result == @plain.count_extreme(seed, end) - @plain.count_extreme(seed, first)

  var count = 0
  for start in first..end by trials_at_once {
    invariant count
      == @plain.count_extreme(seed, min(start, end)) - @plain.count_extreme(seed, first)

    for _at, gap in @gaps(seed, start, min(trials_at_once, end - start)) {
      invariant count == @plain.count_extreme(seed, start + _at) - @plain.count_extreme(seed, first)

      if gap >= @least_extreme { count += 1 }
    }
  }

  count
}

// Returns the distance between the groups' percentiles in each of `count` trials.
fn RankRelabeler.gaps(self, seed: u64, first: Int, count: Size) -> List<Int> {
  require first >= 0
  claim result.size == count
  claim every at, gap in result { gap == @plain.relabeled_gap(seed, first + at) }

  (first_batch, skipped) = (first / batch_size, first % batch_size)
  batches = parallel.filled_by(
    (skipped + count).ceil_div(batch_size),
    at => @batch_gaps(seed, first_batch + at),
  )
  List.filled_by(count, at => batches[(skipped + at) / batch_size][(skipped + at) % batch_size])
}

fn RankRelabeler.batch_gaps(self, seed: u64, batch: Size) -> List<Int> {
  claim result.size == batch_size
  claim every lane, gap in result { gap == @plain.relabeled_gap(seed, batch * batch_size + lane) }

  words = @relabel(seed, batch)
  prove every lane in 0..batch_size {
    gap_in(@both.given, words, lane, @plain.thousandths)
      == @plain.relabeled_gap(seed, batch * batch_size + lane)
  } by {
    is_as_relabeled(@both.given, @plain, words, lane, seed, batch * batch_size + lane)
  }

  find_gaps(@both, @percentile, words)
}

// A trial's bit is set for each cluster, or side of a pair, that it labels "after".
fn RankRelabeler.relabel(self, seed: u64, batch: Size) -> List<u64> {
  claim result.size == @plain.before.sizes.size + @plain.after.sizes.size
  claim every unit, word in result {
    every lane in 0..batch_size {
      has_bit(word, lane) == @plain.is_after(seed, batch * batch_size + lane, unit)
    }
  }

  match @moves {
    :deal(dealer) => dealer.deal(seed, batch)
    :swap(pairs) => {
      heads = labels.toss(seed, :relabel, batch)
      List.filled_by(2 * pairs, at => if at < pairs {
        heads.word(at)
      } else {
        ~heads.word(at - pairs)
      })
    }
  }
}

// Each trial puts the clusters whose bit is set in one group, and all the others in the other.
fn find_gaps(both: Ranked, percentile: Percentile, take words: List<u64>) -> List<Int> {
  proved require every member in both.given { member.unit < words.size }
  claim result.size == batch_size
  claim every lane, gap in result {
    gap == gap_in(both.given, words, lane, percentile.thousandths)
  }

  spec given = words
  is_before: Labels = :listed(words.map(word => ~word))
  is_after: Labels = :listed(words)
  befores = both.percentiles(percentile, is_before)
  afters = both.percentiles(percentile, is_after)
  prove every lane in 0..batch_size {
    values_where(both.given, unit => is_before.has(unit, lane))
        == side_in(both.given, given, lane, false)
      and values_where(both.given, unit => is_after.has(unit, lane))
        == side_in(both.given, given, lane, true)
  } by {
    prove every member in both.given {
      is_before.has(member.unit, lane) == not label_in(given, lane, member.unit)
    }
  }

  List.filled_by(batch_size, lane => {
    (some(before), some(after)) =
      (befores[lane], afters[lane]) else panic("a relabeling empties neither group")
    (after - before).abs()
  })
}
