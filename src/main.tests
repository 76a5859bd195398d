// Helpers that run the real main on a simulated machine. The tests that use them are in command/,
// which has a file for each subject.
import server/scenarios { CommandResult, read_file, run_command }

pub const header = "minutes,wind_from,wind_speed,temperature\n"
pub const header_with_notes = "minutes,wind_from,wind_speed,temperature,notes\n"

// A whole record, which `with_tool` saves as the file "gale".
pub const gale = "minutes,wind_from,wind_speed,temperature\n60,0,16,-22\n"

// Rows of weather, to go after a header.
pub const five_minutes = "5,270,12,-30\n"
pub const turning_gale = "15,285,20,-35\n2,0,0,-35\n15,100,9,-28\n"
pub const easing_gale = "20,315,20,-33\n12,230,7,-29\n"

pub fn with_tool(scene: fn()) {
  scenarios.run(main, autostart: false, files: [("gale", gale)], scene)
}

pub fn refusal(message: Str) -> CommandResult {
  CommandResult { exit_code: 2, stderr: "huddle: {message}\n" }
}

pub fn saved_lines(name: Str) -> List<Text> {
  text = read_file(name) else panic("{name} wasn't saved")
  text.lines().map(line => "{line}")
}

// Runs the tool on these rows of weather, and returns the table's rows, without its header.
pub fn table_for(options: Str, weather_rows: Str) -> Text {
  expect run_command("- {options} -o picture --table ticks", input: header + weather_rows).exit_code
    == 0
  saved_lines("ticks")[1..].join("\n")
}
