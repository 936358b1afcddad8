import random

// Every `period`th trial is extreme.
fn one_in(period: Int, first: Int, end: Int) -> Int { end / period - first / period }

test "the edges of the unsettled range are those that exact fractions give" {
  (extreme, expected) = each(
    (0, Verdict.different),
    (56, Verdict.different),
    (57, Verdict.undecided),
    (149, Verdict.undecided),
    (150, Verdict.within_chance),
    (2000, Verdict.within_chance),
  )
  expect decide(0.05, 2000, (_, _) => extreme)
    == Outcome { verdict: expected, tally: Tally { trials: 2000, extreme } }
}

test "a clear case stops after one round, and a closer one takes more" {
  expect decide(0.05, Int.max_value(), (first, end) => one_in(2, first, end)).tally.trials == 2000
  expect decide(0.05, 100_000, (first, end) => one_in(25, first, end))
    == Outcome { verdict: :different, tally: Tally { trials: 16_000, extreme: 640 } }
}

test "a p-value of alpha runs each trial of the budget once, and is undecided" (extra: u16) {
  budget = 1 + Int(extra)
  var next_trial = 0
  outcome = decide(0.05, budget, (first, end) => {
    expect first == next_trial and first < end
    next_trial = end
    one_in(20, first, end)
  })

  expect next_trial == budget
  expect outcome
    == Outcome { verdict: :undecided, tally: Tally { trials: budget, extreme: budget / 20 } }
}

test "looking after every round doesn't make a coin at alpha settle" {
  var rng = random.new(1), settled = 0
  for _ in 0..200 {
    outcome = decide(0.05, 16_000, (first, end) => {
      List.filled_by(end - first, _ => Int(rng.chance(0.05))).sum()
    })

    if outcome.verdict is not :undecided { settled += 1 }
  }

  expect settled == 0
}
