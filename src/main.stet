// The huddle command. It exits with 2 for a wrong option or a bad record of weather, and with 3 if
// its output couldn't be written.
part outputs

import cli
import file_details
import io
import system
import unix { FileInfo }
import ./huddle { BirdCount }
import ./picture
import ./recording
import ./report
import ./svg { TicksPerSecond }
import ./walkers { Walkers, default_walker_limit }
import ./weather { Spell }

// Animates a huddle of penguins taking turns, and measures how evenly they share the cold.
data Options {
  weather: cli.FileOrDash,  // CSV with the columns minutes, wind_from, wind_speed and temperature
  birds: BirdCount,         // how many birds there are, from 1 to 10,000
  // how many may walk at once: 1 (the default) to 100, or auto for one in 25 birds
  walkers: Walkers?,
  out: cli.File?,                // save the SVG here, instead of printing it
  table_file: cli.File?,         // save each bird's ticks and heat loss as CSV
  in_minutes: Bool,              // with --table, give its times in whole minutes instead of ticks
  follow: Int?,                  // the bird to follow, from 1 to N, if not the first one that walks
  speed: TicksPerSecond = 12.0,  // ticks played in each second
}
  where follow is none or (follow is some(bird) and 1 <= bird <= birds),
    "--follow must be from 1 to the number of birds",
    table_file is not none or not in_minutes, "--in-minutes needs --table"

Options is cli.Cli {
  weather as "WEATHER",
  birds as "-n --birds N",
  walkers as "--walkers K",
  out as "-o --out FILE",
  table_file as "--table FILE",
  follow as "--follow BIRD",
  speed as "--speed TICKS"
}

data BadInput { message: Text }

fn read_weather(path: Path?) -> List<Spell> {
  claim if succeeds { result.sum(spell => spell.minutes) <= 44_640 }

  bytes = io.reader_or_stdin(path).read_all() catch e { fail BadInput { message: "{e}" } }
  text = bytes.utf8() else fail BadInput { message: "the weather isn't UTF-8 text" }
  weather.parse(text) catch e { fail BadInput { message: "in the weather, {e}" } }
}

fn execute(options: Options) {
  // Nothing is simulated until the weather and the outputs have passed, and nothing is printed or
  // saved until the run is over.
  claim before recording.record(_, _, _) { read_weather returned _ and check_outputs returned _ }
  claim before io.save_or_print(_, _) { recording.record returned _ }

  // Only input within the limits is simulated. The numbers are the README's, to check the types.
  claim before recording.record(count, record, limit) {
    1 <= count <= 10_000
      and 1 <= limit <= 100
      and record.sum(spell => spell.minutes) <= 44_640
      and every spell in record {
        0.0 <= spell.wind_speed <= 90.0 and -90.0 <= spell.temperature <= 60.0
      }
  }

  paths = Paths {
    weather: options.weather.path(),
    picture: options.out?.path(),
    table_file: options.table_file?.path(),
  }

  spells = read_weather(paths.weather)
  check_outputs(paths)

  walker_limit = options.walkers?.limit(options.birds) else default_walker_limit
  recorded = recording.record(options.birds, spells, walker_limit)
  followed = if options.follow is some(number) { number - 1 } else { recorded.first_to_walk() }
  write_picture(paths, picture.draw(recorded, followed, options.speed))

  if paths.table_file is not none {
    unit: report.TimeUnit = if options.in_minutes { :minutes } else { :ticks }
    write_table(paths, report.csv_table(recorded.finished, unit))
  }

  io.print_error(report.summary(recorded.finished, recorded.still))
  if options.walkers is not none {
    io.print_error(report.cost_of_walking(recorded.finished, recorded.still))
  }
}

// Prints the message on standard error, with any control characters escaped, and returns the code.
fn report_error(exit_code: u8, message: Str) -> u8 {
  io.report(exit_code, "huddle: {system.unquoted_line(message)}")
}

fn main() -> u8 {
  options = cli.read<Options>("huddle") catch e { return cli.report(e) }
  execute(options) catch failure {
    return match failure {
      BadInput(bad) => report_error(2, bad.message)
      // Only the outputs fail in this way, since `read_weather` turns its own into `BadInput`.
      io.Error(e) => report_error(3, "{e}")
    }
  }

  0
}
