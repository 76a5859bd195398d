import ./sample_weather { veering }

test "a bird's stints add up to its tally" {
  recorded = record(each(1, 2, 19), veering, 1)
  for index, bird in recorded.finished.birds {
    ticks = Role.all.map(role => {
      recorded.stints(index).filter(stint => stint.role == role).sum(stint => stint.to - stint.from)
    })

    expect ticks == [bird.tally.inside, bird.tally.edge, bird.tally.walking]
  }
}

test "the changes give each bird's cell and shade at every tick" {
  recorded = record(12, veering, 1)
  expect recorded.minutes.map(minute => minute.time) == List.filled_by(36, minute => minute * 6)
  _ = run.simulate(12, veering, 1, now => {
    for index, history in recorded.birds {
      expect history.cells.last_where(change => change.time <= now.ticks)?.value
        == now.huddle.cells[index]
      expect history.shades.last_where(change => change.time <= now.ticks)?.value
        == shade_of(now.birds[index].chill)
    }
  })
}

expect [0.0, 40.0, 120.0, 200.0, 1e200].map(shade_of) == [0, 0, 8, 16, 16]
