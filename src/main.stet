// The huddle command. It exits with 2 for a wrong option or a bad record of weather, and with 3 if
// its output couldn't be written.
import cli
import io
import system
import ./huddle { BirdCount }
import ./recording
import ./report
import ./weather { Spell }

// Animates a huddle of penguins taking turns in the wind, and measures how evenly they share the
// cold.
data Options {
  weather: cli.FileOrDash,  // CSV with the columns minutes, wind_from, wind_speed and temperature
  birds: BirdCount,         // how many birds there are
  table_file: cli.File?,    // save each bird's ticks and heat loss as CSV
}

Options is cli.Cli {
  weather as "WEATHER", birds as "-n --birds N", table_file as "--table FILE"
}

// The ways that a run can fail. Each one holds the message for the user.
type Failure = bad_input(Text) | write_failed(Text)

fn read_weather(path: Path?) -> List<Spell> {
  bytes = io.reader_or_stdin(path).read_all() catch e { fail Failure.bad_input("{e}") }
  text = bytes.utf8() else fail Failure.bad_input("the weather isn't UTF-8 text")
  weather.parse(text) catch e { fail Failure.bad_input("in the weather, {e}") }
}

fn write(path: Path?, text: Str) {
  io.save_or_print(path, add => add(text)) catch e { fail Failure.write_failed("{e}") }
}

fn refuse_same_file(first: Path?, second: Path?, message: Str) {
  if first is some(a) and second is some(b) {
    is_same = io.is_same_file(a, b) catch e { fail Failure.bad_input("{e}") }
    if is_same { fail Failure.bad_input(message) }
  }
}

fn execute(options: Options) {
  weather_path = options.weather.path()
  table_path = options.table_file?.path()
  spells = read_weather(weather_path)
  refuse_same_file(weather_path, table_path, "--table would overwrite the weather")

  recorded = recording.record(options.birds, spells)

  if table_path is some(path) { write(path, report.csv_table(recorded.finished)) }
  io.print_error(report.summary(recorded.finished, recorded.last_minute().evenness_if_still))
}

// Prints the message on standard error, with any control characters escaped, and returns the code.
fn report_error(exit_code: u8, message: Str) -> u8 {
  io.report(exit_code, "huddle: {system.unquoted_line(message)}")
}

fn main() -> u8 {
  options = cli.read<Options>("huddle") catch e { return cli.report(e) }
  execute(options) catch failure {
    return match failure {
      :bad_input(message) => report_error(2, message)
      :write_failed(message) => report_error(3, message)
    }
  }

  0
}
