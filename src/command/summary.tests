// The figures that the command reports.
import server/scenarios { read_file, run_command }
import ../fairness
import ../main { easing_gale, five_minutes, gale, header, saved_lines, turning_gale, with_tool }
import ../report
import ../run
import ../still { StillHuddle }
import ../weather

test "a lone bird spends the whole hour on the edge" with scenarios {
  with_tool(() => {
    expect run_command("gale -n 1 --table ticks").stderr == """
      1 bird, 360 ticks, 0 walks
      Time outside: from 100% to 100% of the run
      Evenness of time outside: 100%
      Evenness of heat lost: 100% (100% if nobody moved)

      """
    expect read_file("ticks")
      == "bird,inside_ticks,edge_ticks,walking_ticks,walks,heat_lost_kj\n1,0,360,0,0,1209.6\n"
  })
}

test "the summary and the table give the figures of a run in which birds take turns"
    with scenarios {
  spells = weather.parse(gale)
  finished = run.simulate(19, spells, 1, _ => {})
  outside =
    finished.birds.map(bird => F64(360 - bird.tally.inside) / 360.0).sorted_by(share => share)
  figures = [
    outside[0],
    outside[18],
    fairness.evenness(outside),
    fairness.evenness(finished.birds.map(bird => bird.heat_lost)),
    StillHuddle(19, spells).evenness_by_minute[60],
  ].map(report.percent)
  expect Set.of(figures).size == 5  // So none can pass for another.

  with_tool(() => {
    expect run_command("gale -n 19 --table ticks").stderr == """
      19 birds, 360 ticks, {finished.birds.sum(bird => bird.walks)} walks
      Time outside: from {figures[0]} to {figures[1]} of the run
      Evenness of time outside: {figures[2]}
      Evenness of heat lost: {figures[3]} ({figures[4]} if nobody moved)

      """

    rows = saved_lines("ticks")[1..]
    expect rows.size == 19
    for index, bird in finished.birds {
      expect bird.tally.inside + bird.tally.edge + bird.tally.walking == 360
      ticks = "{bird.tally.inside},{bird.tally.edge},{bird.tally.walking}"
      expect rows[index] == "{index + 1},{ticks},{bird.walks},{bird.heat_lost.to_fixed(1)}"
    }
  })
}

test "with --walkers, the summary says what walking costs" with scenarios {
  (options, weather_rows, words) = each(
    ("--birds 7 --walkers 1", five_minutes, "Heat lost in all: 110%"),
    ("--birds 7 --walkers 2", five_minutes, "Most walking at once: 2 (limit 2)"),
    ("--birds 2 --walkers 2", five_minutes, "Most walking at once: 1 (limit 2)"),
    ("--birds 19 --walkers 100", turning_gale, "Most walking at once: 7 (limit 100)"),
    ("--birds 51 --walkers auto", easing_gale, "Heat lost in all: 110%"),
    ("--birds 2501 --walkers auto", "1,270,12,40\n", "Most walking at once: 0 (limit 100)"),
  )
  with_tool(() => {
    result = run_command("- {options} -o picture", input: header + weather_rows)
    expect result.exit_code == 0 and result.stdout == "" and result.stderr.contains(words)
  })
}

test "if no heat is lost, that's 100% of the loss if nobody moved" with scenarios {
  with_tool(() => {
    expect run_command("- -n 7 --walkers 3", input: "{header}5,270,12,{each(38, 60)}\n").stderr
      .ends_with("\nHeat lost in all: 100% of the loss if nobody moved\n")
  })
}

test "a night of west wind gives 500 birds 1,455 walks" with scenarios {
  set_time_limit(120s)
  with_tool(() => {
    result = run_command("- -n 500 --walkers auto -o picture", input: "{header}480,270,12,-35\n")
    expect result.exit_code == 0 and result.stdout == "" and result.stderr.contains("1,455 walks")
  })
}
