import ./plain

fn lane_of(words: [u64], lane: Int) -> List<Bool> { words.map(word => (word >> lane) % 2 == 1) }

fn Labels.first_words(self, count: Size) -> List<u64> { List.filled_by(count, unit => @word(unit)) }

type ClusterSize = Int where 1 <= it <= 4
type Sizes = List<ClusterSize> where 1 <= it.size <= 9

test "each trial's coins are the plain version's" (seed: u64, batch: u32, purpose: Purpose) {
  words = toss(seed, purpose, batch).first_words(11)
  for lane in 0..batch_size {
    expect lane_of(words, lane)
      == plain.shared_coins(11, seed, purpose.salt, Int(batch) * batch_size + lane)
  }
}

test "each trial's deal is the plain version's, and keeps each group's clusters of each size" (
  before: Sizes,
  after: Sizes,
  seed: u64,
  batch: u32,
) {
  sizes = (before + after).map(size => Int(size))
  words = Dealer(sizes, before.size).deal(seed, batch)
  for lane in 0..batch_size {
    labels = lane_of(words, lane)
    var generator = plain.Generator(seed, 1, Int(batch) * batch_size + lane)
    expect labels == generator.labels_by_size(sizes, after.size)

    dealt = List.filled_by(sizes.size, at => if labels[at] { sizes[at] } else { 0 })
    expect dealt.filter(size => size > 0).sorted() == sizes[before.size..].sorted()
  }
}

// Expects this many outcomes in 6,400 trials, each within four standard errors of its fair share.
fn expect_equally_likely(ways: Int, label: fn(Size) -> List<u64>) {
  var counts = Map<List<Bool>, Int>()
  for batch in 0..100 {
    words = label(batch)
    for lane in 0..batch_size { counts.increment(lane_of(words, lane)) }
  }

  expect counts.size == ways
  for _, count in counts { expect (count - 6400 / ways).pow(2) < 16 * 6400 / ways }
}

test "all ways for the coins to fall are equally likely, and so are all deals" {
  expect_equally_likely(16, batch => toss(1, :relabel, batch).first_words(4))

  // There are six ways to deal the ones, and three to deal the twos.
  dealer = Dealer([1, 2, 2, 1, 1, 2, 1], 4)
  expect_equally_likely(18, batch => dealer.deal(1, batch))
}
