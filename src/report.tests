import ./weather { Spell }

// In a calm nobody moves, so the figures can be worked out by hand. The middle bird of seven loses
// 36 W, and the six around it, with three open sides each, lose 66 W.
fn calm_run() -> Run {
  run.simulate(
    7,
    [Spell { minutes: 200, wind_from: 0.0, wind_speed: 0.0, temperature: -22.0 }],
    _ => {},
  )
}

test "each figure of the summary is in its own place" {
  // Time outside is 1 - 6 / (7 * 6) even, and heat lost is 1 - 6 * 30 / (7 * 432).
  expect summary(calm_run(), 0.25) == """
    7 birds, 1,200 ticks, 0 walks
    Time outside: from 0% to 100% of the run
    Evenness of time outside: 86%
    Evenness of heat lost: 94% (25% if nobody moved)
    """
}

test "the cost of walking compares all the birds' heat" {
  // The seven birds lose 432 + 6 * 792 = 5,184 kJ.
  expect cost_of_walking(calm_run(), 4000.0) == """
    Most walking at once: 0 (limit 1)
    Heat lost in all: 130% of the loss if nobody moved
    """
}

test "each figure of the table is in its own column" {
  expect csv_table(calm_run()).lines()[..3] == [
    "bird,inside_ticks,edge_ticks,walking_ticks,walks,heat_lost_kj",
    "1,1200,0,0,0,432.0",
    "2,0,1200,0,0,792.0",
  ]
}

expect [0.0, 0.004, 0.126, 0.996, 1.0].map(percent) == ["0%", "0%", "13%", "100%", "100%"]
