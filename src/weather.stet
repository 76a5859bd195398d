// The record of wind and temperature, which is a CSV file with one row for each spell of weather.
import csv
import ./hex { Point }

// A tick is ten seconds, which is how long a walking bird takes to cross one cell.
pub const ticks_per_minute = 6

const longest_record_minutes = 31 * 24 * 60

pub type Minutes = Int where it >= 1, "must be at least 1"
pub type Bearing = F64 where 0.0 <= it <= 360.0, "must be from 0 to 360 degrees"

// These leave out 999.9, 99.9 and -99.9, which stations write where they have no reading.
pub type Speed = F64 where 0.0 <= it <= 90.0, "must be from 0 to 90 m/s"
pub type Celsius = F64 where -90.0 <= it <= 60.0, "must be from -90 to 60 °C"

pub data Spell {
  minutes: Minutes,
  wind_from: Bearing,  // in degrees clockwise from north, as a weather station gives it
  wind_speed: Speed,   // in meters a second
  temperature: Celsius,
}

Spell is csv.Csv

pub table Problem | message: LogLine {
  no_rows         | "there are no rows of weather"
  too_long        | "the minutes add up to more than 44,640, which is 31 days"
}

Problem is Shown {
  fn text(self) -> LogLine { @message }
}

pub data RepeatedColumn { name: Text }

RepeatedColumn is Shown {
  fn text(self) -> Text { "two columns are called {@name}" }
}

pub data LineBreak { line: Int }

LineBreak is Shown {
  fn text(self) -> Text { "a cell has a line break in it, on line {@line}" }
}

// A row is one line. CSV lets a quoted cell run on, but then two ditto marks would hide the rows
// between them. Any other fault in the CSV is left for the decoder to report.
fn refuse_line_breaks(text: Str) {
  var rows = csv.line_reader(',')
  rows.max_row_bytes = text.size
  for line in text.lines() {
    if rows.is_mid_row() { fail LineBreak { line: rows.line } }
    match rows.add_line(line) {
      :row => if rows.row.any(cell => cell.has('\r')) { fail LineBreak { line: rows.line } }
      :need_input => {}
      :invalid(_) => return
    }
  }
}

// Other columns may share a name, since they're ignored.
fn refuse_repeated_columns(text: Str) {
  var header = csv.reader(text, ',')
  if not header.next() { return }
  for name in csv.column_names<Spell>() {
    if header.row.count(cell => cell.trim() == name) > 1 { fail RepeatedColumn { name } }
  }
}

pub fn parse(text: Str) -> List<Spell> {
  claim if succeeds { result.sum(spell => spell.minutes) <= 44_640 }

  refuse_line_breaks(text)
  refuse_repeated_columns(text)
  options = csv.Options {
    header_rules: csv.HeaderRules { duplicate_names: :first },
    max_row_bytes: text.size,
  }

  spells = csv.decode_with<Spell>(text, options, records: csv.RecordOptions { trim_cells: true })
  if spells.is_empty() { fail Problem.no_rows }
  if spells.sum(spell => i128(spell.minutes)) > longest_record_minutes { fail Problem.too_long }

  spells
}

pub fn Spell.ticks(self) -> Int { @minutes * ticks_per_minute }

// The direction in which the wind blows, with a length of 1.
pub fn Spell.downwind(self) -> Point {
  angle = @wind_from.to_radians()
  Point { x: -angle.sin(), y: angle.cos() }
}

pub fn Spell.is_calm(self) -> Bool { @wind_speed == 0.0 }
