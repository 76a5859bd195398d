// The huddle command. It exits with 2 for a wrong option or a bad record of weather, and with 3 if
// its output couldn't be written.
import cli
import file_details
import io
import system
import unix { FileInfo }
import ./fairness
import ./huddle { BirdCount }
import ./picture
import ./recording
import ./report
import ./svg { TicksPerSecond }
import ./walkers { Walkers }
import ./weather { Spell }

// Animates a huddle of penguins taking turns, and measures how evenly they share the cold.
data Options {
  weather: cli.FileOrDash,  // CSV with the columns minutes, wind_from, wind_speed and temperature
  birds: BirdCount,         // how many birds there are, from 1 to 10,000
  // how many may walk at once: 1 (the default) to 100, or auto for one in 25 birds
  walkers: Walkers?,
  out: cli.File?,                // save the SVG here, instead of printing it
  table_file: cli.File?,         // save each bird's ticks and heat loss as CSV
  in_minutes: Bool,              // with --table, give its times in whole minutes instead of ticks
  follow: Int?,                  // the bird to follow, from 1 to N, if not the first one that walks
  speed: TicksPerSecond = 12.0,  // ticks played in each second
}
  where follow is none or (follow is some(bird) and 1 <= bird <= birds),
    "--follow must be from 1 to the number of birds",
    table_file is not none or not in_minutes, "--in-minutes needs --table"

Options is cli.Cli {
  weather as "WEATHER",
  birds as "-n --birds N",
  walkers as "--walkers K",
  out as "-o --out FILE",
  table_file as "--table FILE",
  follow as "--follow BIRD",
  speed as "--speed TICKS"
}

// The ways that a run can fail. Each one holds the message for the user.
type Failure = bad_input(Text) | write_failed(Text)

const same_outputs = "--table would overwrite the picture"

fn read_weather(path: Path?) -> List<Spell> {
  claim if succeeds { result.sum(spell => spell.minutes) <= 44_640 }

  bytes = io.reader_or_stdin(path).read_all() catch e { fail Failure.bad_input("{e}") }
  text = bytes.utf8() else fail Failure.bad_input("the weather isn't UTF-8 text")
  weather.parse(text) catch e { fail Failure.bad_input("in the weather, {e}") }
}

fn write(path: Path?, text: Str) {
  io.save_or_print(path, add => add(text)) catch e { fail Failure.write_failed("{e}") }
}

// The weather has been read by now, so a failed lookup only means that it isn't safe to write.
fn refuse_same_file(first: Path?, second: Path?, message: Str) {
  if first is some(a) and second is some(b) {
    is_same = io.is_same_file(a, b) catch e { fail Failure.write_failed("{e}") }
    if is_same { fail Failure.bad_input(message) }
  }
}

// Returns a standard stream's path if the shell has redirected it to or from a file. A terminal or
// a pipe can be shared without losing anything.
fn if_redirected(take stream: Path) -> Path? {
  stat = io.stat(stream) catch e { fail Failure.write_failed("{e}") }
  if stat?.kind == :file { stream } else { none }
}

// Fails if an output is a folder, or is a new file whose folder doesn't exist.
fn check_folder(output: Path) {
  if io.stat(output) is some(stat) {
    if stat.kind == :folder { fail io.error(output, :is_folder) }
    return
  }

  // A link may lead to a file that's yet to be made, and a name that ends in a slash is a folder's.
  file = file_details.resolve_link(output)
  if file.display().ends_with("/") { fail io.error(output, :missing) }

  // Unlike a `stat` of the folder, this needs no more access than the output itself.
  if FileInfo.open_parent(file, :read) is :failed(reason) { fail io.error(output, reason) }
}

// Whether two outputs would make one file, which `io.is_same_file` can't tell until it exists.
fn is_same_new_file(first: Path, second: Path) -> Bool {
  if io.stat(first) is not none or io.stat(second) is not none { return false }

  // Nothing lies below a file, so only the file itself is within it.
  io.is_within(file_details.resolve_link(first), file_details.resolve_link(second))
}

// Refuses the outputs that can be told to be wrong before the run. It only looks.
fn check_outputs(weather_path: Path?, out_path: Path?, table_path: Path?)
    uses files.read, file_details.resolve_link {
  weather_file = weather_path else if_redirected("/dev/stdin")
  picture_file = out_path else if_redirected("/dev/stdout")
  picture_name = if out_path is none { "standard output" } else { "--out" }
  refuse_same_file(weather_file, picture_file, "{picture_name} would overwrite the weather")
  refuse_same_file(weather_file, table_path, "--table would overwrite the weather")
  refuse_same_file(picture_file, table_path, same_outputs)

  {
    if out_path is some(path) { check_folder(path) }
    if table_path is some(path) { check_folder(path) }
    if out_path is some(out)
        and table_path is some(table_file)
        and is_same_new_file(out, table_file) {
      fail Failure.bad_input(same_outputs)
    }
  } catch io.Error(e) {
    fail Failure.write_failed("{e}")
  }
}

fn execute(options: Options) {
  // Nothing is simulated until the weather and the outputs have passed, and nothing is printed or
  // saved until the run is over.
  claim before recording.record(_, _, _) { read_weather returned _ and check_outputs returned _ }
  claim before io.save_or_print(_, _) { recording.record returned _ }

  // Only input within the limits is simulated. The numbers are the README's, to check the types.
  claim before recording.record(count, record, limit) {
    1 <= count <= 10_000
      and 1 <= limit <= 100
      and record.sum(spell => spell.minutes) <= 44_640
      and every spell in record {
        0.0 <= spell.wind_speed <= 90.0 and -90.0 <= spell.temperature <= 60.0
      }
  }

  weather_path = options.weather.path()
  out_path = options.out?.path()
  table_path = options.table_file?.path()
  spells = read_weather(weather_path)
  check_outputs(weather_path, out_path, table_path)

  recorded = recording.record(options.birds, spells, options.walkers?.limit(options.birds) else 1)
  followed = if options.follow is some(number) { number - 1 } else { recorded.first_to_walk() }
  write(out_path, picture.draw(recorded, followed, options.speed))

  if table_path is some(path) {
    // A disk that ignores case, or a link made during the run, can still make two names one file.
    refuse_same_file(out_path, path, same_outputs)
    unit: report.TimeUnit = if options.in_minutes { :minutes } else { :ticks }
    write(path, report.csv_table(recorded.finished, unit))
  }

  io.print_error(report.summary(recorded.finished, recorded.last_minute().evenness_if_still))
  if options.walkers is not none {
    still_heat_lost = fairness.heat_lost_if_nobody_moved(options.birds, spells)
    io.print_error(report.cost_of_walking(recorded.finished, still_heat_lost))
  }
}

// Prints the message on standard error, with any control characters escaped, and returns the code.
fn report_error(exit_code: u8, message: Str) -> u8 {
  io.report(exit_code, "huddle: {system.unquoted_line(message)}")
}

fn main() -> u8 {
  options = cli.read<Options>("huddle") catch e { return cli.report(e) }
  execute(options) catch failure {
    return match failure {
      :bad_input(message) => report_error(2, message)
      :write_failed(message) => report_error(3, message)
    }
  }

  0
}
