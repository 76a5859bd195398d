// The README's examples print what it says.
import server/scenarios { run_command }
import ../main { saved_lines, with_tool }
import ../sample_weather { winter_night }

const readme: Str = embed "../../README.md"

test "the README's example prints what the README says" with scenarios {
  with_tool(() => {
    summary = run_command("- --birds 37", input: winter_night).stderr
    expect readme.contains("\n\n    {summary.lines().join("\n    ")}\n\n")
  })
}

test "the README's table in minutes begins as the README says" with scenarios {
  with_tool(() => {
    expect run_command("- --birds 37 --table minutes --in-minutes", input: winter_night).exit_code
      == 0
    rows = saved_lines("minutes")
    expect readme.contains("\n\n    {rows[..5].join("\n    ")}\n\n")
  })
}

test "the README's run of 500 birds prints what the README says" with scenarios {
  set_time_limit(120s)
  with_tool(() => {
    summary = run_command("- --birds 500 --walkers auto -o picture", input: winter_night).stderr
    expect summary.contains("at once: 20 (limit 20)\nHeat lost in all: 113% of")
    expect readme.contains("\n\n    {summary.lines().join("\n    ")}\n\n")
  })
}
