import ./weather { Spell }

// In a calm nobody moves, so the figures can be worked out by hand. The middle bird of seven loses
// 36 W, and the six around it, with three open sides each, lose 66 W.
fn calm_run() -> Run {
  run.simulate(
    7,
    [Spell { minutes: 200, wind_from: 0.0, wind_speed: 0.0, temperature: -22.0 }],
    1,
    _ => {},
  )
}

// These figures are made up, so that they can't pass for the run's own.
const made_up_still = StillHuddle {
  evenness_by_minute: List.filled(200, 1.0) + [0.25],
  heat_lost: 4000.0,
}

test "each figure of the summary is in its own place" {
  // Time outside is 1 - 6 / (7 * 6) even, and heat lost is 1 - 6 * 30 / (7 * 432).
  expect summary(calm_run(), made_up_still) == """
    7 birds, 1,200 ticks, 0 walks
    Time outside: from 0% to 100% of the run
    Evenness of time outside: 86%
    Evenness of heat lost: 94% (25% if nobody moved)
    """
}

test "the cost of walking compares all the birds' heat" {
  // The seven birds lose 432 + 6 * 792 = 5,184 kJ.
  expect cost_of_walking(calm_run(), made_up_still) == """
    Most walking at once: 0 (limit 1)
    Heat lost in all: 130% of the loss if nobody moved
    """
}

test "each figure of the table is in its own column" {
  expect csv_table(calm_run()).lines()[..3] == [
    "bird,inside_ticks,edge_ticks,walking_ticks,walks,heat_lost_kj",
    "1,1200,0,0,0,432.0",
    "2,0,1200,0,0,792.0",
  ]
}

test "the table can be in minutes" {
  expect csv_table(calm_run(), :minutes).lines()[..3] == [
    "bird,inside_minutes,edge_minutes,walking_minutes,walks,heat_lost_kj",
    "1,200,0,0,0,432.0",
    "2,0,200,0,0,792.0",
  ]
}

fn minutes_for(inside: Size, edge: Size, walking: Size) -> (Int, Int, Int) {
  whole_minutes(Tally { inside, edge, walking })
}

test minutes_for {
  17, 398, 53   => (3, 66, 9)
  0, 267_840, 0 => (0, 44_640, 0)

  // To the nearest minute, each of these would come to a minute too many or too few.
  3, 5, 4       => (0, 1, 1)
  0, 3, 3       => (0, 1, 0)
  3, 0, 3       => (1, 0, 0)
  2, 2, 2       => (1, 0, 0)
  4, 4, 4       => (1, 1, 0)
}

test "a bird's minutes add up to the run, and no others that do are nearer" {
  length = each(1..=4)
  for inside in 0..=length * 6 {
    for edge in 0..=length * 6 - inside {
      walking = length * 6 - inside - edge
      (a, b, c) = minutes_for(inside, edge, walking)
      errors = [a * 6 - inside, b * 6 - edge, c * 6 - walking]
      expect a + b + c == length and errors.all(error => error.abs() < 6)

      // Moving a minute from one time to another would help only if they were this far apart.
      expect errors.all(over => errors.all(under => over - under <= 6))
    }
  }
}

expect [0.0, 0.004, 0.126, 0.996, 1.0].map(percent) == ["0%", "0%", "13%", "100%", "100%"]
