import random

// `count_extreme(first, end)` runs the trials in first..end.
fn decide(alpha: Alpha, budget: Budget, count_extreme: fn(Int, Int) -> Int) -> Outcome {
  var rounds = Rounds(alpha, budget)
  while not rounds.are_over() {
    rounds.add(count_extreme(rounds.tally.trials, rounds.next_end()))
  }

  rounds.outcome()
}

// Every `period`th trial is extreme.
fn one_in(period: Int, first: Int, end: Int) -> Int { end / period - first / period }

test "the edges of the unsettled range are those that exact fractions give" {
  (extreme, expected) = each(
    (0, Verdict.different),
    (56, Verdict.different),
    (57, Verdict.undecided),
    (149, Verdict.undecided),
    (150, Verdict.within_chance),
    (2000, Verdict.within_chance),
  )
  expect decide(0.05, 2000, (_, _) => extreme)
    == Outcome { verdict: expected, tally: Tally { trials: 2000, extreme } }
}

test "a clear case stops after one round, and a closer one takes more" {
  expect decide(0.05, Int.max_value(), (first, end) => one_in(2, first, end)).tally.trials == 2000
  expect decide(0.05, 100_000, (first, end) => one_in(25, first, end))
    == Outcome { verdict: :different, tally: Tally { trials: 16_000, extreme: 640 } }
}

test "a p-value of alpha runs each trial of the budget once, and is undecided" (extra: u16) {
  budget = 1 + Int(extra)
  var next_trial = 0
  outcome = decide(0.05, budget, (first, end) => {
    expect first == next_trial and first < end
    next_trial = end
    one_in(20, first, end)
  })

  expect next_trial == budget
  expect outcome
    == Outcome { verdict: :undecided, tally: Tally { trials: budget, extreme: budget / 20 } }
}

test "looking after every round doesn't make a coin at alpha settle" {
  var rng = random.new(1), settled = 0
  for _ in 0..200 {
    outcome = decide(0.05, 16_000, (first, end) => {
      List.filled_by(end - first, _ => Int(rng.chance(0.05))).sum()
    })

    if outcome.verdict is not :undecided { settled += 1 }
  }

  expect settled == 0
}

// The chance of each count of extreme trials, if p is alpha. It's worked out from the ratios of
// neighboring chances, so it shares no formula with the stopping test.
fn binomial(trials: Size, alpha: F64) -> List<F64> {
  (likeliest, odds) = ((alpha * F64(trials)).to_int_clamped(0, trials), alpha / (1.0 - alpha))
  var weights = List.filled(trials + 1, 0.0)
  weights[likeliest] = 1.0
  for count in likeliest..trials {
    weights[count + 1] = weights[count] * odds * F64(trials - count) / F64(count + 1)
  }

  for count in reverse 0..likeliest {
    weights[count] = weights[count + 1] / odds * F64(count + 1) / F64(trials - count)
  }

  total = weights.sum()
  weights.map(weight => weight / total)
}

const alphas = [1e-9, 0.001, 0.01, 0.05, 0.5, 0.93]

test "a count settles exactly when it's that unlikely for a p-value of alpha" {
  (alpha, trials) = (alphas[each(0..alphas.size)], each(1, 2, 13, 14, 15, 203, 2000, 16_000))
  for extreme, chance in binomial(trials, alpha) {
    expect Tally { trials, extreme }.is_settled(alpha) == (F64(trials + 1) * chance <= 0.001)
  }
}

// A p-value on the other side of alpha makes a wrong verdict rarer still.
test "all the looks together settle a p-value of alpha at most once in 1,000" {
  set_time_limit(120s)
  alpha = alphas[each(0..alphas.size)]
  var chance_of_settling = 0.0
  for trials in [2000, 4000, 8000, 16_000, 32_000, 64_000, 100_000] {
    for extreme, chance in binomial(trials, alpha) {
      if chance > 0.0 and Tally { trials, extreme }.is_settled(alpha) {
        chance_of_settling += chance
      }
    }
  }

  expect chance_of_settling <= 0.001
}
