import random
import ./plain

fn expect_plain_percentiles(members: [Member], percentile: Percentile, kept: [u64], lanes: [Int]) {
  found = Ranked(members).percentiles(percentile, :listed(kept))
  expect found.size == batch_size
  for lane in lanes {
    values = members.filter(member => (kept[member.unit] >> lane) % 2 == 1).map(one => one.value)
    expect found[lane] == plain.percentile(values, percentile.thousandths)
  }
}

// With so few values, ties are common.
type Value = Int where -3 <= it <= 6
type Unit = Int where 0 <= it < 5

test "each trial gets the percentile of the clusters that it keeps" (
  members: List<(Value, Unit)>,
  percentile: Percentile,
  kept: [u64; 5],
) {
  expect_plain_percentiles(
    members.map(((value, unit)) => Member { value, unit }),
    percentile,
    kept,
    List.filled_by(batch_size, lane => lane),
  )
}

test "each trial gets its percentile over several blocks, whether clusters are mixed or lie apart" {
  set_time_limit(120s)
  var rng = random.new(1)
  (size, are_apart) = (each(2 * block_size, 3 * block_size + 1), each(false, true))
  members = List.filled_by(size, at => Member {
    value: rng.below(5000) + if are_apart { 5000 * (at % 3) } else { 0 },
    unit: at % 3,
  })

  // The last eight lanes keep every subset of the three clusters.
  kept: [u64; 3] = [0xaa << 56, 0xcc << 56, 0xf0 << 56]
  percentile = Percentile { thousandths: each(1, 50_000, 99_999) }
  expect_plain_percentiles(members, percentile, kept, List.filled_by(8, at => 56 + at))
}

test "a rank can be on either side of a block's edge" {
  ranked = Ranked(List.filled_by(2000, at => Member { value: 2000 - at, unit: 0 }))
  for rank in block_size - 1..=block_size + 1 {
    expect ranked.percentiles(Percentile { thousandths: 50 * rank }, :listed([1]))[..2]
      == [rank, none]
  }
}
