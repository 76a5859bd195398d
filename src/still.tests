test "the comparison agrees with a run in which nobody did move" {
  spells = [
    Spell { minutes: 20, wind_from: 270.0, wind_speed: 2.0, temperature: 5.0 },
    Spell { minutes: 10, wind_from: 0.0, wind_speed: 0.0, temperature: -30.0 },
  ]
  still = StillHuddle(19, spells)
  expect still.evenness_by_minute.size == 31
  expect (
    still.evenness_at(180) - fairness.of_heat_lost(run.simulate(19, spells, 1, _ => {}))
  ).abs() < 1e-9
}

test "the comparison agrees at every minute of a long record that's too mild to move in" {
  spells = List.filled_by(50, at => Spell {
    minutes: 1 + at % 3,
    wind_from: F64(at * 7),
    wind_speed: F64(at % 5),
    temperature: F64(20 + at % 7),
  })

  still = StillHuddle(19, spells)
  finished = run.simulate(19, spells, 1, now => {
    if now.ticks % 6 == 0 {
      expect (still.evenness_at(now.ticks) - fairness.of_heat_lost(now)).abs() < 1e-9
    }
  })

  expect finished.birds.all(bird => bird.walks == 0)
  expect (still.heat_lost - finished.birds.sum(bird => bird.heat_lost)).abs() < 1e-6
}

test "taking turns shares the cold more evenly than standing still" {
  spells = [
    Spell { minutes: 480, wind_from: each(270.0, 10.0), wind_speed: 12.0, temperature: -30.0 },
  ]
  expect fairness.of_heat_lost(run.simulate(37, spells, 1, _ => {})) > 0.9
  expect StillHuddle(37, spells).evenness_at(2880) < 0.75
}
