// Checks and writes the picture and the table. An output that would overwrite something fails with
// `BadInput`, and one that can't be written fails with an `io.Error`.
part of main

// The files that the command line names.
data Paths {
  weather: Path?,     // none for standard input
  picture: Path?,     // none for standard output
  table_file: Path?,  // none if there's no table
}

const table_over_picture = "--table would overwrite the picture"

// Makes every refusal that can be made before the run, in this order. It only looks.
fn check_outputs(paths: Paths) uses files.read, file_details.resolve_link {
  // 1. No output is an existing file that's also the weather or the other output.
  weather_file = paths.weather else if_redirected("/dev/stdin")
  picture_file = paths.picture else if_redirected("/dev/stdout")
  picture_name = if paths.picture is none { "standard output" } else { "--out" }
  refuse_overwrite(weather_file, picture_file, "{picture_name} would overwrite the weather")
  refuse_overwrite(weather_file, paths.table_file, "--table would overwrite the weather")
  refuse_overwrite(picture_file, paths.table_file, table_over_picture)

  // 2. No output is a folder, or is in a folder that doesn't exist.
  if paths.picture is some(path) { check_folder(path) }
  if paths.table_file is some(path) { check_folder(path) }

  // 3. The outputs aren't one new file. This is last, so that a missing folder is reported as that.
  if is_same_new_file(paths.picture, paths.table_file) {
    fail BadInput { message: table_over_picture }
  }
}

fn write_picture(paths: Paths, text: Str) { io.save_or_print(paths.picture, add => add(text)) }

// This makes the one refusal that comes after the run. A disk that ignores case, or a link made
// during the run, can still make two names one file, which shows once the picture is saved.
fn write_table(paths: Paths, text: Str) {
  require paths.table_file is not none

  refuse_overwrite(paths.picture, paths.table_file, table_over_picture)
  io.save_or_print(paths.table_file, add => add(text))
}

// Fails with the message if both paths are given, and lead to one file that exists.
fn refuse_overwrite(kept: Path?, output: Path?, message: Str) {
  if kept is some(a) and output is some(b) and io.is_same_file(a, b) { fail BadInput { message } }
}

// Whether two outputs would make one file, which `io.is_same_file` can't tell until it exists.
fn is_same_new_file(first: Path?, second: Path?) -> Bool {
  (some(a), some(b)) = (first, second) else return false
  if io.stat(a) is not none or io.stat(b) is not none { return false }

  // Nothing lies below a file, so only the file itself is within it.
  io.is_within(file_details.resolve_link(a), file_details.resolve_link(b))
}

// Returns a standard stream's path if the shell has redirected it to or from a file. A terminal or
// a pipe can be shared without losing anything.
fn if_redirected(take stream: Path) -> Path? {
  if io.stat(stream)?.kind == :file { stream } else { none }
}

// Fails if an output is a folder, or is a new file whose folder doesn't exist.
fn check_folder(output: Path) {
  if io.stat(output) is some(stat) {
    if stat.kind == :folder { fail io.error(output, :is_folder) }
    return
  }

  // A link may lead to a file that's yet to be made, and a name that ends in a slash is a folder's.
  file = file_details.resolve_link(output)
  if file.display().ends_with("/") { fail io.error(output, :missing) }

  // Unlike a `stat` of the folder, this needs no more access than the output itself.
  if FileInfo.open_parent(file, :read) is :failed(reason) { fail io.error(output, reason) }
}
