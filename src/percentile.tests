fn reprint(text: Str) -> Text? { Percentile.read(text).map(found => "{found}") }

test reprint {
  "50"      => "50"
  "7.0"     => "7"
  "099.900" => "99.9"
  "10.010"  => "10.01"
  "0.001"   => "0.001"
  "99.999"  => "99.999"
}

test "anything but plain digits between 0 and 100, with up to three places, is refused" {
  out_of_range = ["0", "0.000", "100", "100.0", "250", "9".repeat(30)]
  malformed = ["", ".", ".5", "50.", "99.9999", "50.0000", "1.2.3", "5.-1", "5.+1", "5. 1", "5,1"]
  not_plain = ["+50", "-5", "5e1", "50%", "p50", " 50", "50 ", "5_0", "0x10", "nan", "５０"]
  for text in out_of_range { expect Percentile.read(text) is none }
  for text in malformed { expect Percentile.read(text) is none }
  for text in not_plain { expect Percentile.read(text) is none }
}

test "a percentile reads back as it's shown" (percentile: Percentile) {
  expect Percentile.read("{percentile}") == percentile
}

fn rank_of(thousandths: Int, count: Size) -> Int { Percentile { thousandths }.rank(count) }

test rank_of {
  50_000, 10   => 5
  50_000, 11   => 6
  7000, 100    => 7  // In floats, 0.07 × 100 is a hair above 7.
  99_900, 1000 => 999
  99_900, 1001 => 1000
  1, 1         => 1
  99_999, 1    => 1
}

expect rank_of(50_000, 1 << 56) == 1 << 55

fn min_values_of(thousandths: Int) -> Int { Percentile { thousandths }.min_values() }

test min_values_of {
  50_000 => 10
  49_999 => 11
  97_000 => 167
  3000   => 167
  99_000 => 500
  99_900 => 5000
  1      => 500_000
}
