import ./weather { Spell }

test "equal shares are even, and one bird in four bearing everything is a quarter" {
  expect evenness([3.0, 3.0, 3.0]) == 1.0 and evenness([5.0]) == 1.0 and evenness([0.0, 0.0]) == 1.0
  expect evenness([0.0, 8.0, 0.0, 0.0]) == 0.25
}

test "evenness matches the Gini coefficient's definition, pair by pair" (amounts: List<u16>) {
  shares = amounts.map(amount => F64(amount)) + [1.0]
  differences = shares.sum(a => shares.sum(b => (a - b).abs()))
  gini = differences / (2.0 * F64(shares.size) * shares.sum())
  expect (evenness(shares) - (1.0 - gini)).abs() < 1e-9
}

test "walking counts as time outside, so two birds share that equally however they walk" {
  spells = [Spell { minutes: 2, wind_from: 90.0, wind_speed: 16.0, temperature: -22.0 }]
  finished = run.simulate(2, spells, 1, _ => {})
  expect finished.birds[0].tally.walking != finished.birds[1].tally.walking
  expect of_time_outside(finished) == 1.0
}
