test "equal shares are even, and one bird in four bearing everything is a quarter" {
  expect evenness([3.0, 3.0, 3.0]) == 1.0 and evenness([5.0]) == 1.0 and evenness([0.0, 0.0]) == 1.0
  expect evenness([0.0, 8.0, 0.0, 0.0]) == 0.25
}

test "evenness matches the Gini coefficient's definition, pair by pair" (amounts: List<u16>) {
  shares = amounts.map(amount => F64(amount)) + [1.0]
  differences = shares.sum(a => shares.sum(b => (a - b).abs()))
  gini = differences / (2.0 * F64(shares.size) * shares.sum())
  expect (evenness(shares) - (1.0 - gini)).abs() < 1e-9
}

test "the comparison agrees with a run in which nobody did move" {
  spells = [
    Spell { minutes: 20, wind_from: 270.0, wind_speed: 2.0, temperature: 5.0 },
    Spell { minutes: 10, wind_from: 0.0, wind_speed: 0.0, temperature: -30.0 },
  ]
  still = if_nobody_moved(19, spells)
  expect still.size == 30
  expect (still[29] - of_heat_lost(run.simulate(19, spells, _ => {}))).abs() < 1e-9
}

test "the comparison agrees at every minute of a long record that's too mild to move in" {
  spells = List.filled_by(50, at => Spell {
    minutes: 1 + at % 3,
    wind_from: F64(at * 7),
    wind_speed: F64(at % 5),
    temperature: F64(20 + at % 7),
  })

  still = if_nobody_moved(19, spells)
  finished = run.simulate(19, spells, now => {
    if now.ticks % 6 == 0 {
      expect (still[now.ticks / 6 - 1] - of_heat_lost(now)).abs() < 1e-9
    }
  })

  expect finished.birds.all(bird => bird.walks == 0)
  expect (heat_lost_if_nobody_moved(19, spells) - finished.birds.sum(bird => bird.heat_lost)).abs()
    < 1e-6
}

test "taking turns shares the cold more evenly than standing still" {
  spells = [
    Spell { minutes: 480, wind_from: each(270.0, 10.0), wind_speed: 12.0, temperature: -30.0 },
  ]
  expect of_heat_lost(run.simulate(37, spells, _ => {})) > 0.9
  expect if_nobody_moved(37, spells)[479] < 0.75
}

test "walking counts as time outside, so two birds share that equally however they walk" {
  spells = [Spell { minutes: 2, wind_from: 90.0, wind_speed: 16.0, temperature: -22.0 }]
  finished = run.simulate(2, spells, _ => {})
  expect finished.birds[0].tally.walking != finished.birds[1].tally.walking
  expect of_time_outside(finished) == 1.0
}
