// What each option does, and the values that it refuses. outputs.tests has --out and --table.
import server/scenarios { CommandResult, read_file, run_command, write_file }
import ../main { five_minutes, header, refusal, saved_lines, with_tool }
import ../run
import ../weather

test "just 10,000 birds are run, in weather at the ends of its ranges" with scenarios {
  with_tool(() => {
    result = run_command("- --birds 10000 -o picture", input: "{header}1,270,90,-90\n1,0,0,60\n")
    expect result.exit_code == 0 and result.stderr.starts_with("10,000 birds, 12 ticks")
  })
}

test "more than 10,000 birds are refused, and the help says so" with scenarios {
  with_tool(() => {
    expect run_command("- --birds {each(10_001, 100_000)}", input: "{header}1,270,8,-24\n")
      == refusal("--birds: must be from 1 to 10,000 (see --help)")
    expect run_command("--help").stdout.contains("10,000")
  })
}

test "--walkers is refused unless it's from 1 to 100 or auto, and the help says so" with scenarios {
  wrong = each("0", "101", "-1", "2.5", "2.0", "1e1", "many", "Auto", "99999999999999999999")
  with_tool(() => {
    expect run_command("- --birds 37 --walkers {wrong}", input: header + five_minutes)
      == refusal("--walkers must be a whole number from 1 to 100, or auto (see --help)")
    expect run_command("--help").stdout.contains("--walkers K")
  })
}

test "--walkers 1 only adds two lines to the end of the summary" with scenarios {
  with_tool(() => {
    plain = run_command("- -n 7", input: header + five_minutes)
    added =
      "Most walking at once: 1 (limit 1)\nHeat lost in all: 110% of the loss if nobody moved\n"
    expect run_command("- -n 7 --walkers 1", input: header + five_minutes)
      == CommandResult { ..plain, stderr: plain.stderr + added }
  })
}

test "--in-minutes changes only the table's header and times, which add up to the run"
    with scenarios {
  command = "gale {each("-n 19", "-n 19 --walkers 4")} --table"
  with_tool(() => {
    plain = run_command("{command} ticks")
    expect plain.exit_code == 0 and run_command("{command} minutes --in-minutes") == plain

    tick_rows = saved_lines("ticks")
    minute_rows = saved_lines("minutes")
    expect minute_rows[0] == "bird,inside_minutes,edge_minutes,walking_minutes,walks,heat_lost_kj"
    expect minute_rows.size == 20
    for bird in 1..=19 {
      before = tick_rows[bird].split(',').list()
      after = minute_rows[bird].split(',').list()
      expect after[0] == before[0] and after[4..] == before[4..]

      ticks = before[1..4].filter_map(cell => cell.to_int())
      minutes = after[1..4].filter_map(cell => cell.to_int())
      expect minutes.sum() == 60
      for at, time in minutes { expect (time * 6 - ticks[at]).abs() < 6 }
    }
  })
}

test "--in-minutes is refused without --table, and the help says so" with scenarios {
  with_tool(() => {
    write_file("old", "from an earlier run")
    expect run_command("gale -n 7 --in-minutes{each("", " -o old", " -o new")}")
      == refusal("--in-minutes needs --table (see --help)")
    expect read_file("old") == "from an earlier run" and read_file("new") is none
    expect run_command("--help").stdout.contains("--in-minutes    with --table")
  })
}

test "--in-minutes takes no value" with scenarios {
  with_tool(() => {
    result = run_command("gale -n 7 --table minutes --in-minutes{each("=true", "=", " true")}")
    expect result.exit_code == 2 and result.stdout == "" and read_file("minutes") is none
  })
}

test "any of the birds can be followed, and no other" with scenarios {
  with_tool(() => {
    expect run_command("gale -n 7 --follow 1").stdout.contains("class='tag'>1<")
    expect run_command("gale -n 7 --follow 7").stdout.contains("class='tag'>7<")
    wrong = run_command(each("gale -n 7 --follow 0", "gale -n 7 --follow 8"))
    expect wrong.exit_code == 2 and wrong.stderr.contains("--follow must be from 1 to the number")
  })
}

test "without --follow, the first bird that walks is followed" with scenarios {
  record = "{header}30,{each(0, 100, 200, 270)},16,-22\n"
  var walkers = List<Size>()
  _ = run.simulate(19, weather.parse(record), 1, now => {
    for walk in now.huddle.walks { walkers.push_unique(walk.bird) }
  })

  expect walkers.size > 1 and walkers[0] > 0
  with_tool(() => {
    expect run_command("- -n 19", input: record)
      == run_command("- -n 19 --follow {walkers[0] + 1}", input: record)
  })
}

test "if nobody walks, bird 1 is followed" with scenarios {
  with_tool(() => {
    expect run_command("- -n 19", input: "{header}5,0,0,-22\n").stdout.contains("class='tag'>1<")
  })
}

test "the speed sets how long the animation takes" with scenarios {
  with_tool(() => {
    expect run_command("gale -n 7 --speed 60").stdout.contains("dur='10.000s'")
    expect run_command("gale -n 7 --speed 0").exit_code == 2
  })
}
