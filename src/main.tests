// These tests run the real main on a simulated machine.
import server/scenarios { CommandResult, main_host, read_file, run_command, write_file }
import ./fairness
import ./run
import ./sample_weather { winter_night }

const header = "minutes,wind_from,wind_speed,temperature\n"
const gale = "minutes,wind_from,wind_speed,temperature\n60,0,16,-22\n"

fn with_tool(scene: fn()) {
  scenarios.run(main, autostart: false, files: [("gale", gale)], scene)
}

fn refusal(message: Str) -> CommandResult {
  CommandResult { exit_code: 2, stderr: "huddle: {message}\n" }
}

fn saved_lines(name: Str) -> List<Text> {
  text = read_file(name) else panic("{name} wasn't saved")
  text.lines().map(line => "{line}")
}

// Runs the tool on these rows of weather, and returns the table's rows, without its header.
fn table_for(options: Str, weather_rows: Str) -> Text {
  expect run_command("- {options} -o picture --table ticks", input: header + weather_rows).exit_code
    == 0
  saved_lines("ticks")[1..].join("\n")
}

test "a lone bird spends the whole hour on the edge" with scenarios {
  with_tool(() => {
    expect run_command("gale -n 1 --table ticks").stderr == """
      1 bird, 360 ticks, 0 walks
      Time outside: from 100% to 100% of the run
      Evenness of time outside: 100%
      Evenness of heat lost: 100% (100% if nobody moved)

      """
    expect read_file("ticks")
      == "bird,inside_ticks,edge_ticks,walking_ticks,walks,heat_lost_kj\n1,0,360,0,0,1209.6\n"
  })
}

test "the summary and the table give the figures of a run in which birds take turns"
    with scenarios {
  spells = weather.parse(gale)
  finished = run.simulate(19, spells, _ => {})
  outside =
    finished.birds.map(bird => F64(360 - bird.tally.inside) / 360.0).sorted_by(share => share)
  figures = [
    outside[0],
    outside[18],
    fairness.evenness(outside),
    fairness.evenness(finished.birds.map(bird => bird.heat_lost)),
    fairness.if_nobody_moved(19, spells)[59],
  ].map(report.percent)
  expect Set.of(figures).size == 5  // So none can pass for another.

  with_tool(() => {
    expect run_command("gale -n 19 --table ticks").stderr == """
      19 birds, 360 ticks, {finished.birds.sum(bird => bird.walks)} walks
      Time outside: from {figures[0]} to {figures[1]} of the run
      Evenness of time outside: {figures[2]}
      Evenness of heat lost: {figures[3]} ({figures[4]} if nobody moved)

      """

    rows = saved_lines("ticks")[1..]
    expect rows.size == 19
    for index, bird in finished.birds {
      expect bird.tally.inside + bird.tally.edge + bird.tally.walking == 360
      ticks = "{bird.tally.inside},{bird.tally.edge},{bird.tally.walking}"
      expect rows[index] == "{index + 1},{ticks},{bird.walks},{bird.heat_lost.to_fixed(1)}"
    }
  })
}

const readme: Str = embed "../README.md"

test "the README's example prints what the README says" with scenarios {
  with_tool(() => {
    summary = run_command("- --birds 37", input: winter_night).stderr
    expect readme.contains("\n\n    {summary.lines().join("\n    ")}\n\n")
  })
}

test "the README's table in minutes begins as the README says" with scenarios {
  with_tool(() => {
    expect run_command("- --birds 37 --table minutes --in-minutes", input: winter_night).exit_code
      == 0
    rows = saved_lines("minutes")
    expect readme.contains("\n\n    {rows[..5].join("\n    ")}\n\n")
  })
}

test "the README's run of 500 birds prints what the README says" with scenarios {
  set_time_limit(120s)
  with_tool(() => {
    summary = run_command("- --birds 500 --walkers auto -o picture", input: winter_night).stderr
    expect summary.contains("at once: 20 (limit 20)\nHeat lost in all: 113% of")
    expect readme.contains("\n\n    {summary.lines().join("\n    ")}\n\n")
  })
}

test "bad input is refused, and says why" with scenarios {
  with_tool(() => {
    expect run_command("x -n 7") == refusal("\"x\": no such file or folder")
    write_file("latin", concat([gale, [u8(0xb0)]]))
    expect run_command("latin -n 7") == refusal("the weather isn't UTF-8 text")
    expect run_command("- -n 7", input: header)
      == refusal("in the weather, there are no rows of weather")
    expect run_command("- -n 7", input: "{header}5,400,3,-20\n")
      == refusal("in the weather, wind_from: must be from 0 to 360 degrees, on line 2")
    expect run_command(each("gale", "gale -n 0", "gale -n -3", "gale -n many")).exit_code == 2
    expect run_command("gale -n 9223372036854775807").exit_code == 2
  })
}

const header_with_notes = "minutes,wind_from,wind_speed,temperature,notes\n"

test "ditto marks are refused, since they'd quote the row between them" with scenarios {
  rows = "60,270,12,-35,snow\n60,270,12,-35,\"\n60,280,14,-36,\"\n60,270,12,-35,clear\n"
  with_tool(() => {
    expect run_command("- --birds 7", input: header_with_notes + rows)
      == refusal("in the weather, a cell has a line break in it, on line 3")
  })
}

test "a cell may be quoted within one line" with scenarios {
  rows = "10,270,8,-35,\"snow, 2\"\" deep\"\n10,90,12,-30,\"\"\"\"\n"
  with_tool(() => {
    result = run_command("- -n 12 -o picture --table ticks", input: header_with_notes + rows)
    expect result.exit_code == 0 and read_file("ticks") == """
      bird,inside_ticks,edge_ticks,walking_ticks,walks,heat_lost_kj
      1,40,80,0,0,119.6
      2,0,102,18,3,180.1
      3,0,120,0,0,135.8
      4,0,106,14,2,185.6
      5,50,70,0,0,84.7
      6,0,107,13,3,193.3
      7,0,109,11,2,177.8
      8,0,111,9,2,209.9
      9,39,74,7,1,139.7
      10,0,120,0,0,146.6
      11,6,96,18,4,207.5
      12,0,103,17,3,190.9

      """
  })
}

const wind_range = "wind_speed: must be from 0 to 90 m/s"
const temperature_range = "temperature: must be from -90 to 60 °C"

test "a station's marker for a missing reading is refused" with scenarios {
  (row, complaint) = each(
    ("60,315,999.9,-33", wind_range),
    ("60,315,99.9,-33", wind_range),
    ("60,315,-99.9,-33", wind_range),
    ("60,315,20,999.9", temperature_range),
    ("60,315,20,99.9", temperature_range),
    ("60,315,20,-99.9", temperature_range),
  )
  with_tool(() => {
    expect run_command("- --birds 37", input: winter_night.replace("60,315,20,-33", row))
      == refusal("in the weather, {complaint}, on line 5")
  })
}

test "a reading may be at the end of its range, but not past it" with scenarios {
  (last_allowed, past_it, complaint) = each(
    ("90,-30", "90.1,-30", wind_range),
    ("0,-30", "-0.1,-30", wind_range),
    ("12,60", "12,60.1", temperature_range),
    ("12,-90", "12,-90.1", temperature_range),
  )
  record = "{header}5,270,{last_allowed}\n"
  with_tool(() => {
    expect run_command("- --birds 7", input: record).exit_code == 0
    expect run_command("- --birds 7", input: "{record}5,270,{past_it}\n")
      == refusal("in the weather, {complaint}, on line 3")
  })
}

const too_long = "in the weather, the minutes add up to more than 44,640, which is 31 days"

test "a record of over 31 days is refused" with scenarios {
  with_tool(() => {
    expect run_command("- --birds 1", input: "{header}44000,270,8,-24\n641,300,12,-30\n")
      == refusal(too_long)
    expect run_command("- --birds 37", input: "{header}999999,270,8,-24\n") == refusal(too_long)
  })
}

test "a record of just 31 days is run" with scenarios {
  with_tool(() => {
    result =
      run_command("- --birds 1 -o picture", input: "{header}44000,270,8,-24\n640,300,12,-30\n")
    expect result.exit_code == 0 and result.stderr.starts_with("1 bird, 267,840 ticks")
  })
}

test "just 10,000 birds are run, in weather at the ends of its ranges" with scenarios {
  with_tool(() => {
    result = run_command("- --birds 10000 -o picture", input: "{header}1,270,90,-90\n1,0,0,60\n")
    expect result.exit_code == 0 and result.stderr.starts_with("10,000 birds, 12 ticks")
  })
}

test "more than 10,000 birds are refused, and the help says so" with scenarios {
  with_tool(() => {
    expect run_command("- --birds {each(10_001, 100_000)}", input: "{header}1,270,8,-24\n")
      == refusal("--birds: must be from 1 to 10,000 (see --help)")
    expect run_command("--help").stdout.contains("10,000")
  })
}

test "an output never replaces the weather" with scenarios {
  with_tool(() => {
    expect run_command("gale -n 7 --table ./gale") == refusal("--table would overwrite the weather")
    expect run_command("gale -n 7 -o gale") == refusal("--out would overwrite the weather")
    expect read_file("gale") == gale
  })
}

test "one new file for both outputs is refused, and isn't made" with scenarios {
  with_tool(() => {
    expect run_command("gale -n 7 -o both --table {each("both", "./both")}")
      == refusal("--table would overwrite the picture")
    expect read_file("both") is none
    expect run_command("both --birds 7") == refusal("\"both\": no such file or folder")
  })
}

test "the table never replaces the picture, even on a disk that ignores case" with scenarios {
  with_tool(() => {
    main_host().edit_disk(disk => { disk.ignores_case = true })
    expect run_command("gale -n 7 -o both --table BOTH")
      == refusal("--table would overwrite the picture")
    expect read_file("both") == run_command("gale -n 7").stdout
  })
}

test "any of the birds can be followed, and no other" with scenarios {
  with_tool(() => {
    expect run_command("gale -n 7 --follow 1").stdout.contains("class='tag'>1<")
    expect run_command("gale -n 7 --follow 7").stdout.contains("class='tag'>7<")
    wrong = run_command(each("gale -n 7 --follow 0", "gale -n 7 --follow 8"))
    expect wrong.exit_code == 2 and wrong.stderr.contains("--follow must be from 1 to the number")
  })
}

test "without --follow, the first bird that walks is followed" with scenarios {
  record = "{header}30,{each(0, 100, 200, 270)},16,-22\n"
  var walkers = List<Size>()
  _ = run.simulate(19, weather.parse(record), now => {
    for walk in now.huddle.walks { walkers.push_unique(walk.bird) }
  })

  expect walkers.size > 1 and walkers[0] > 0
  with_tool(() => {
    expect run_command("- -n 19", input: record)
      == run_command("- -n 19 --follow {walkers[0] + 1}", input: record)
  })
}

test "if nobody walks, bird 1 is followed" with scenarios {
  with_tool(() => {
    expect run_command("- -n 19", input: "{header}5,0,0,-22\n").stdout.contains("class='tag'>1<")
  })
}

test "the speed sets how long the animation takes" with scenarios {
  with_tool(() => {
    expect run_command("gale -n 7 --speed 60").stdout.contains("dur='10.000s'")
    expect run_command("gale -n 7 --speed 0").exit_code == 2
  })
}

test "a mistyped folder for either output is reported before anything is printed or saved"
    with scenarios {
  (mistyped, other) = each(("--table", "-o"), ("--out", "--table"))
  with_tool(() => {
    write_file("old", "from an earlier run")
    expect run_command("gale -n 7{each("", " {other} old", " {other} new")} {mistyped} nope/file")
      == CommandResult { exit_code: 3, stderr: "huddle: \"nope/file\": no such file or folder\n" }

    expect read_file("old") == "from an earlier run" and read_file("new") is none
  })
}

test "an output in a folder that can't be entered isn't blamed on the input" with scenarios {
  with_tool(() => {
    write_file("private/other", "")
    main_host().edit_disk(disk => { disk.denied = ["private/out"] })
    expect run_command("gale -n 7 {each("--out", "--table")} private/out").exit_code == 3
  })
}

test "whichever call the disk fails, it exits with 3 or saves both outputs whole" with scenarios {
  with_tool(() => {
    record = "{header}2,0,16,-22\n"
    picture = run_command("- -n 2 --table whole", input: record).stdout
    write_file("picture", "old")
    write_file("ticks", "old")

    // The last of these is past the run's last call.
    call = each(0..=60)
    main_host().edit_disk(disk => { disk.failing_calls = [call] })
    exit_code = run_command("- -n 2 -o picture --table ticks", input: record).exit_code
    main_host().edit_disk(disk => { disk.failing_calls = [] })
    if exit_code != 3 or call == 60 {
      expect exit_code == 0
      expect read_file("picture") == picture and read_file("ticks") == read_file("whole")
    }
  })
}

const five_minutes = "5,270,12,-30\n"
const turning_gale = "15,285,20,-35\n2,0,0,-35\n15,100,9,-28\n"
const easing_gale = "20,315,20,-33\n12,230,7,-29\n"

test "seven birds with one walker" with scenarios {
  with_tool(() => {
    expect table_for("--birds 7 --walkers 1", five_minutes) == """
      1,16,14,0,0,26.2
      2,0,26,4,1,60.2
      3,0,30,0,0,53.4
      4,0,25,5,1,58.1
      5,0,30,0,0,37.2
      6,0,25,5,1,64.9
      7,0,30,0,0,46.1
      """
  })
}

test "seven birds with two walkers" with scenarios {
  with_tool(() => {
    expect table_for("--birds 7 --walkers 2", five_minutes) == """
      1,16,13,1,1,35.9
      2,0,26,4,1,56.5
      3,0,27,3,1,57.2
      4,0,23,7,2,62.0
      5,0,30,0,0,41.2
      6,0,25,5,1,62.2
      7,0,25,5,1,49.9
      """
  })
}

test "of two birds, one has to stand while the other walks" with scenarios {
  with_tool(() => {
    expect table_for("--birds 2 --walkers 2", five_minutes) == """
      1,0,21,9,3,91.3
      2,0,19,11,4,90.2
      """
  })
}

test "there may be more walkers allowed than there are birds" with scenarios {
  with_tool(() => {
    expect table_for("--birds 19 --walkers 100", turning_gale) == """
      1,40,119,33,4,250.2
      2,28,112,52,6,279.0
      3,46,114,32,4,231.9
      4,24,131,37,4,286.9
      5,63,94,35,4,229.8
      6,32,107,53,6,307.0
      7,32,125,35,4,269.6
      8,14,146,32,4,306.1
      9,14,135,43,5,306.8
      10,26,133,33,4,257.2
      11,34,101,57,6,279.6
      12,38,119,35,4,252.4
      13,14,136,42,6,296.8
      14,14,135,43,5,310.8
      15,24,123,45,6,299.6
      16,32,107,53,6,285.6
      17,26,129,37,5,282.5
      18,14,135,43,5,324.1
      19,48,109,35,4,245.6
      """
  })
}

test "sixteen birds with four walkers, of whom those with four neighbors give way" with scenarios {
  with_tool(() => {
    expect table_for("--birds 16 --walkers 4", "15,270,12,-35\n5,180,8,-30\n") == """
      1,43,56,21,3,144.3
      2,30,72,18,3,183.3
      3,31,64,25,4,193.8
      4,38,61,21,3,152.0
      5,22,78,20,3,170.5
      6,5,75,40,5,212.5
      7,15,86,19,3,164.5
      8,4,98,18,3,183.4
      9,12,83,25,4,189.6
      10,15,82,23,3,165.2
      11,4,88,28,5,209.9
      12,22,78,20,3,166.5
      13,22,82,16,4,170.9
      14,8,85,27,4,196.8
      15,0,94,26,4,191.0
      16,7,84,29,4,192.0
      """
  })
}

test "a night of west wind gives 500 birds 1,455 walks" with scenarios {
  set_time_limit(120s)
  with_tool(() => {
    result = run_command("- -n 500 --walkers auto -o picture", input: "{header}480,270,12,-35\n")
    expect result.exit_code == 0 and result.stdout == "" and result.stderr.contains("1,455 walks")
  })
}

test "auto gives 51 birds three walkers" with scenarios {
  with_tool(() => {
    expect table_for("--birds 51 --walkers auto", easing_gale) == """
      1,120,63,9,1,131.2
      2,115,71,6,1,155.3
      3,108,77,7,1,150.0
      4,92,90,10,1,192.4
      5,170,22,0,0,89.6
      6,126,54,12,1,128.1
      7,171,21,0,0,90.2
      8,89,80,23,2,218.5
      9,51,127,14,1,230.9
      10,103,89,0,0,134.8
      11,65,120,7,1,190.7
      12,192,0,0,0,80.1
      13,157,35,0,0,111.9
      14,32,137,23,2,261.5
      15,68,99,25,2,218.4
      16,48,121,23,3,253.2
      17,178,14,0,0,83.3
      18,106,75,11,1,163.0
      19,192,0,0,0,80.1
      20,44,136,12,1,228.7
      21,50,118,24,2,243.0
      22,123,55,14,1,183.6
      23,71,93,28,2,216.3
      24,60,118,14,1,206.2
      25,96,76,20,2,180.4
      26,42,141,9,1,222.0
      27,192,0,0,0,80.1
      28,0,176,16,2,279.4
      29,166,26,0,0,87.8
      30,13,166,13,1,205.4
      31,124,68,0,0,114.4
      32,138,41,13,1,157.5
      33,41,139,12,1,209.3
      34,46,132,14,1,211.5
      35,93,99,0,0,118.1
      36,0,179,13,2,318.7
      37,161,31,0,0,105.1
      38,41,143,8,1,239.0
      39,86,93,13,1,181.5
      40,53,130,9,1,209.5
      41,92,92,8,1,180.4
      42,145,47,0,0,115.1
      43,1,178,13,1,265.6
      44,147,32,13,1,143.1
      45,130,54,8,1,174.0
      46,46,132,14,2,222.1
      47,124,61,7,1,178.9
      48,11,158,23,3,305.8
      49,0,164,28,2,277.6
      50,112,69,11,2,189.8
      51,130,62,0,0,123.9
      """
  })
}

test "with --walkers, the summary says what walking costs" with scenarios {
  (options, weather_rows, words) = each(
    ("--birds 7 --walkers 1", five_minutes, "Heat lost in all: 110%"),
    ("--birds 7 --walkers 2", five_minutes, "Most walking at once: 2 (limit 2)"),
    ("--birds 2 --walkers 2", five_minutes, "Most walking at once: 1 (limit 2)"),
    ("--birds 19 --walkers 100", turning_gale, "Most walking at once: 7 (limit 100)"),
    ("--birds 51 --walkers auto", easing_gale, "Heat lost in all: 110%"),
    ("--birds 2501 --walkers auto", "1,270,12,40\n", "Most walking at once: 0 (limit 100)"),
  )
  with_tool(() => {
    result = run_command("- {options} -o picture", input: header + weather_rows)
    expect result.exit_code == 0 and result.stdout == "" and result.stderr.contains(words)
  })
}

test "if no heat is lost, that's 100% of the loss if nobody moved" with scenarios {
  with_tool(() => {
    expect run_command("- -n 7 --walkers 3", input: "{header}5,270,12,{each(38, 60)}\n").stderr
      .ends_with("\nHeat lost in all: 100% of the loss if nobody moved\n")
  })
}

test "--walkers is refused unless it's from 1 to 100 or auto, and the help says so" with scenarios {
  wrong = each("0", "101", "-1", "2.5", "2.0", "1e1", "many", "Auto", "99999999999999999999")
  with_tool(() => {
    expect run_command("- --birds 37 --walkers {wrong}", input: header + five_minutes)
      == refusal("--walkers must be a whole number from 1 to 100, or auto (see --help)")
    expect run_command("--help").stdout.contains("--walkers K")
  })
}

test "--walkers 1 only adds two lines to the end of the summary" with scenarios {
  with_tool(() => {
    plain = run_command("- -n 7", input: header + five_minutes)
    added =
      "Most walking at once: 1 (limit 1)\nHeat lost in all: 110% of the loss if nobody moved\n"
    expect run_command("- -n 7 --walkers 1", input: header + five_minutes)
      == CommandResult { ..plain, stderr: plain.stderr + added }
  })
}

test "in a calm, each bird spends all its minutes in one way" with scenarios {
  with_tool(() => {
    expect table_for("-n 7 --in-minutes", "90,0,0,-20\n") == """
      1,90,0,0,0,187.9
      2,0,90,0,0,344.5
      3,0,90,0,0,344.5
      4,0,90,0,0,344.5
      5,0,90,0,0,344.5
      6,0,90,0,0,344.5
      7,0,90,0,0,344.5
      """
  })
}

test "three birds' times are rounded to whole minutes" with scenarios {
  with_tool(() => {
    expect table_for("-n 3 --in-minutes", "20,270,15,-25\n") == """
      1,0,14,6,9,311.6
      2,0,14,6,10,311.6
      3,0,14,6,9,308.2
      """
  })
}

test "eight birds' table, in ticks and in minutes" with scenarios {
  with_tool(() => {
    rising_gale = "40,270,14,-25\n38,300,22,-33\n"
    expect table_for("-n 8", rising_gale) == """
      1,17,398,53,12,843.5
      2,0,404,64,11,907.6
      3,0,408,60,10,890.8
      4,0,414,54,12,867.1
      5,4,403,61,11,904.4
      6,0,410,58,13,851.1
      7,0,419,49,11,841.1
      8,0,414,54,13,880.0
      """

    expect table_for("-n 8 --in-minutes", rising_gale) == """
      1,3,66,9,12,843.5
      2,0,67,11,11,907.6
      3,0,68,10,10,890.8
      4,0,69,9,12,867.1
      5,1,67,10,11,904.4
      6,0,68,10,13,851.1
      7,0,70,8,11,841.1
      8,0,69,9,13,880.0
      """
  })
}

test "the table can be in minutes with several walkers" with scenarios {
  with_tool(() => {
    expect table_for("-n 9 --walkers 3 --in-minutes", "40,240,16,-25\n") == """
      1,3,27,10,13,425.7
      2,0,30,10,12,433.2
      3,0,28,12,14,453.4
      4,0,29,11,12,434.9
      5,0,31,9,15,447.0
      6,0,28,12,13,454.7
      7,0,32,8,14,450.9
      8,0,30,10,12,439.9
      9,0,27,13,15,483.3
      """
  })
}

test "31 days of minutes are written as plain digits" with scenarios {
  with_tool(() => {
    expect table_for("-n 1 --in-minutes", "44640,0,0,-10\n") == "1,0,44640,0,0,205701.1"
  })
}

test "--in-minutes changes only the table's header and times, which add up to the run"
    with scenarios {
  command = "gale {each("-n 19", "-n 19 --walkers 4")} --table"
  with_tool(() => {
    plain = run_command("{command} ticks")
    expect plain.exit_code == 0 and run_command("{command} minutes --in-minutes") == plain

    tick_rows = saved_lines("ticks")
    minute_rows = saved_lines("minutes")
    expect minute_rows[0] == "bird,inside_minutes,edge_minutes,walking_minutes,walks,heat_lost_kj"
    expect minute_rows.size == 20
    for bird in 1..=19 {
      before = tick_rows[bird].split(',').list()
      after = minute_rows[bird].split(',').list()
      expect after[0] == before[0] and after[4..] == before[4..]

      ticks = before[1..4].filter_map(cell => cell.to_int())
      minutes = after[1..4].filter_map(cell => cell.to_int())
      expect minutes.sum() == 60
      for at, time in minutes { expect (time * 6 - ticks[at]).abs() < 6 }
    }
  })
}

test "--in-minutes is refused without --table, and the help says so" with scenarios {
  with_tool(() => {
    write_file("old", "from an earlier run")
    expect run_command("gale -n 7 --in-minutes{each("", " -o old", " -o new")}")
      == refusal("--in-minutes needs --table (see --help)")
    expect read_file("old") == "from an earlier run" and read_file("new") is none
    expect run_command("--help").stdout.contains("--in-minutes    with --table")
  })
}

test "--in-minutes takes no value" with scenarios {
  with_tool(() => {
    result = run_command("gale -n 7 --table minutes --in-minutes{each("=true", "=", " true")}")
    expect result.exit_code == 2 and result.stdout == "" and read_file("minutes") is none
  })
}

test "eleven birds with two walkers, in nearly still air that turns and then freshens"
    with scenarios {
  weather_rows = "40,270,0.05,-60\n40,90,0.05,-60\n40,90,6,-60\n"
  with_tool(() => {
    expect table_for("--birds 11 --walkers 2", weather_rows) == """
      1,488,195,37,7,741.3
      2,0,682,38,8,965.3
      3,0,675,45,9,950.5
      4,5,678,37,7,961.3
      5,445,229,46,9,810.1
      6,0,679,41,8,1014.4
      7,0,670,50,9,958.1
      8,0,670,50,10,1122.8
      9,0,666,54,11,1074.1
      10,0,669,51,10,1026.6
      11,0,668,52,10,1016.8
      """
    expect run_command("- --birds 11 --walkers 2", input: header + weather_rows).stderr
      .contains("Heat lost in all: 107%")
  })
}

test "in minutes, a bird with a short walk may show no time walking" with scenarios {
  with_tool(() => {
    expect table_for("--birds 14 --in-minutes", "12,20,14,-30\n") == """
      1,8,4,0,0,58.7
      2,5,6,1,1,96.8
      3,0,11,1,1,125.1
      4,2,10,0,0,72.9
      5,0,11,1,1,112.8
      6,8,4,0,0,36.4
      7,0,12,0,1,96.2
      8,0,11,1,1,114.9
      9,0,11,1,1,113.7
      10,5,6,1,1,83.4
      11,0,12,0,0,92.8
      12,0,11,1,2,124.2
      13,0,12,0,0,93.6
      14,2,9,1,1,109.9
      """
  })
}

test "a station's untidy export is run, with its columns in any order" with scenarios {
  export = "\u{feff}time,temperature,flag,wind_speed,flag,wind_from,minutes\r\n"
    + "03:00, -31.5 ,a,14.5,b,360,8\r\n\r\n03:08,-28,,\"9\",,45,7\r\n"
  with_tool(() => {
    result =
      run_command("- --birds 9 --follow 9 --speed 0.5 -o picture --table ticks", input: export)
    expect result.exit_code == 0
    expect result.stderr.contains("Evenness of heat lost: 95% (76% if nobody moved)")
    expect read_file("ticks") == """
      bird,inside_ticks,edge_ticks,walking_ticks,walks,heat_lost_kj
      1,20,61,9,2,128.5
      2,0,81,9,2,147.9
      3,0,77,13,3,151.2
      4,0,78,12,2,147.7
      5,10,76,4,1,120.8
      6,5,79,6,1,126.3
      7,0,83,7,1,139.9
      8,5,74,11,2,144.8
      9,0,82,8,2,159.5

      """
  })
}

test "a column that's needed is refused if it's given twice" with scenarios {
  with_tool(() => {
    expect run_command("- --birds 7", input: "{header.trim()},wind_speed\n5,270,12,-30,23\n")
      == refusal("in the weather, two columns are called wind_speed")
  })
}

test "after two refusals, an old picture in a folder is still there to be replaced" with scenarios {
  with_tool(() => {
    write_file("w.csv", "{header}12,180,10,-25\n")
    write_file("pictures/old.svg", "old")
    expect run_command("w.csv --birds 5 --table ./w.csv")
      == refusal("--table would overwrite the weather")
    expect run_command("w.csv --birds 5 --out pictures")
      == CommandResult { exit_code: 3, stderr: "huddle: \"pictures\": it's a folder\n" }
    expect read_file("pictures/old.svg") == "old"

    result = run_command("w.csv --birds 5 --out pictures/old.svg --table ticks")
    expect result.exit_code == 0 and result.stderr.starts_with("5 birds, 72 ticks, 18 walks")
    expect read_file("pictures/old.svg") == run_command("w.csv --birds 5").stdout
    expect read_file("ticks") == """
      bird,inside_ticks,edge_ticks,walking_ticks,walks,heat_lost_kj
      1,0,61,11,3,126.2
      2,0,63,9,4,127.5
      3,0,63,9,3,124.3
      4,0,58,14,4,134.3
      5,0,60,12,4,137.8

      """
  })
}

test "bad weather is reported before a mistyped folder" with scenarios {
  record = "{header}5,360,12,-30\n5,360.1,12,-30\n"
  with_tool(() => {
    expect run_command("- --birds 7 --out nope/huddle.svg", input: record)
      == refusal("in the weather, wind_from: must be from 0 to 360 degrees, on line 3")
  })
}
