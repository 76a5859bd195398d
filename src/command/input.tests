// Which records of weather the command runs, and which it refuses.
import server/scenarios { run_command, write_file }
import ../main { gale, header, header_with_notes, refusal, with_tool }
import ../sample_weather { winter_night }

test "bad input is refused, and says why" with scenarios {
  with_tool(() => {
    expect run_command("x -n 7") == refusal("\"x\": no such file or folder")
    write_file("latin", concat([gale, [u8(0xb0)]]))
    expect run_command("latin -n 7") == refusal("the weather isn't UTF-8 text")
    expect run_command("- -n 7", input: header)
      == refusal("in the weather, there are no rows of weather")
    expect run_command("- -n 7", input: "{header}5,400,3,-20\n")
      == refusal("in the weather, wind_from: must be from 0 to 360 degrees, on line 2")
    expect run_command(each("gale", "gale -n 0", "gale -n -3", "gale -n many")).exit_code == 2
    expect run_command("gale -n 9223372036854775807").exit_code == 2
  })
}

test "a column that's needed is refused if it's given twice" with scenarios {
  with_tool(() => {
    expect run_command("- --birds 7", input: "{header.trim()},wind_speed\n5,270,12,-30,23\n")
      == refusal("in the weather, two columns are called wind_speed")
  })
}

test "ditto marks are refused, since they'd quote the row between them" with scenarios {
  rows = "60,270,12,-35,snow\n60,270,12,-35,\"\n60,280,14,-36,\"\n60,270,12,-35,clear\n"
  with_tool(() => {
    expect run_command("- --birds 7", input: header_with_notes + rows)
      == refusal("in the weather, a cell has a line break in it, on line 3")
  })
}

const wind_range = "wind_speed: must be from 0 to 90 m/s"
const temperature_range = "temperature: must be from -90 to 60 °C"

test "a station's marker for a missing reading is refused" with scenarios {
  (row, complaint) = each(
    ("60,315,999.9,-33", wind_range),
    ("60,315,99.9,-33", wind_range),
    ("60,315,-99.9,-33", wind_range),
    ("60,315,20,999.9", temperature_range),
    ("60,315,20,99.9", temperature_range),
    ("60,315,20,-99.9", temperature_range),
  )
  with_tool(() => {
    expect run_command("- --birds 37", input: winter_night.replace("60,315,20,-33", row))
      == refusal("in the weather, {complaint}, on line 5")
  })
}

test "a reading may be at the end of its range, but not past it" with scenarios {
  (last_allowed, past_it, complaint) = each(
    ("90,-30", "90.1,-30", wind_range),
    ("0,-30", "-0.1,-30", wind_range),
    ("12,60", "12,60.1", temperature_range),
    ("12,-90", "12,-90.1", temperature_range),
  )
  record = "{header}5,270,{last_allowed}\n"
  with_tool(() => {
    expect run_command("- --birds 7", input: record).exit_code == 0
    expect run_command("- --birds 7", input: "{record}5,270,{past_it}\n")
      == refusal("in the weather, {complaint}, on line 3")
  })
}

const too_long = "in the weather, the minutes add up to more than 44,640, which is 31 days"

test "a record of over 31 days is refused" with scenarios {
  with_tool(() => {
    expect run_command("- --birds 1", input: "{header}44000,270,8,-24\n641,300,12,-30\n")
      == refusal(too_long)
    expect run_command("- --birds 37", input: "{header}999999,270,8,-24\n") == refusal(too_long)
  })
}

test "a record of just 31 days is run" with scenarios {
  with_tool(() => {
    result =
      run_command("- --birds 1 -o picture", input: "{header}44000,270,8,-24\n640,300,12,-30\n")
    expect result.exit_code == 0 and result.stderr.starts_with("1 bird, 267,840 ticks")
  })
}
