import random

const header = "minutes,wind_from,wind_speed,temperature\n"

fn complaint(text: Str) -> Text {
  _ = parse(text) catch e { return "{e}" }
  "accepted"
}

test "columns are found by name, whatever else a station exports" {
  expect parse("time, temperature, wind_speed, wind_from, minutes\r\n03:00, -31.5, 12, 270, 60\r\n")
    == [Spell { minutes: 60, wind_from: 270.0, wind_speed: 12.0, temperature: -31.5 }]
}

test "a station may put a column with the same name after each reading" {
  expect parse("minutes,wind_from,flag,wind_speed,flag,temperature,flag\n60,270,a,12,b,-31.5,c\n")
    == [Spell { minutes: 60, wind_from: 270.0, wind_speed: 12.0, temperature: -31.5 }]
}

test "no other columns change what's read, whatever their names, cells and order" (seed: u64) {
  var rng = random.new(seed)
  var columns: List<(Text, Text)> = [
    ("minutes", "60"),
    ("wind_from", "270"),
    ("wind_speed", "12"),
    ("temperature", "-31.5"),
  ]
  others = ["", " ", "flag", " flag", "7", "Temperature", "wind_speed_max", "°C", "\"a,\"\"b\"\"\""]
  for _ in 0..rng.below(8) {
    columns.push((others[rng.below(others.size)], others[rng.below(others.size)]))
  }

  rng.shuffle(edit columns)
  names = columns.map(column => column.0).join(",")
  cells = columns.map(column => column.1).join(",")
  expect parse("{names}\n{cells}\n")
    == [Spell { minutes: 60, wind_from: 270.0, wind_speed: 12.0, temperature: -31.5 }]
}

test "a record that's accepted has a spell for each line, whatever is typed in its notes" {
  notes = ["", "snow", "\"", "\"\"", "\"snow", "2\"", "\"a,\"\"b\"", "\" \"\"", ","]
  ending = each("\n", "\r\n", "\r")
  var rng = random.new(1), accepted = 0
  for _ in 0..2000 {
    minutes = List.filled_by(1 + rng.below(4), at => at + 1)
    var text = "before,{header.trim()},after\n"
    for length in minutes {
      (before, after) = (notes[rng.below(notes.size)], notes[rng.below(notes.size)])
      text.add("{before},{length},270,12,-35,{after}{if length == 1 { ending } else { "\n" }}")
    }

    spells = parse(text) catch _ { continue }
    expect spells.map(spell => spell.minutes) == minutes
    accepted += 1
  }

  expect accepted > 0 or ending == "\r"
}

test "a line break in any cell is refused, with the line where the first such cell begins" (
  seed: u64,
) {
  var rng = random.new(seed), text = each("", "\u{feff}"), first_line: Int? = none
  ending = each("\n", "\r\n")
  for row in 0..4 {
    text.add(ending.repeat(rng.below(2)))
    line = text.count("\n") + 1
    var cells = List<Text>()
    for cell in (if row == 0 { "a,{header.trim()},b" } else { "a,60,270,12,-35,b" }).split(',') {
      if rng.below(16) == 0 {
        cells.push("\"{cell}{["\n", "\r\n", "\r", "\n\n"][rng.below(4)]}\"")
        first_line = first_line else line
      } else {
        cells.push(if rng.below(2) == 0 { "\"{cell}\"" } else { "{cell}" })
      }
    }

    text.add(cells.join(",") + ending)
  }

  expect complaint(text)
    == if first_line is some(line) {
      "a cell has a line break in it, on line {line}"
    } else {
      "accepted"
    }
}

test "a stray quote is refused with its own line, whatever comes after it" {
  later = each("", "\n", "\n\n", "\n5,0,0,0,clear\n", "\n5,0,0,0,\"clear\"\n", "\n5,0,0,0,2\"\n")
  stray = each("\"", "\"snow", "2\" deep", "\"snow\"y")
  expect complaint("{header.trim()},notes\n5,0,0,0,snow\n5,0,0,0,{stray}{later}").contains("line 3")
}

test "a line break is found after a line of any length" {
  long_row = "5,0,0,0,\"{"snow ".repeat(300_000)}\"\n"
  expect complaint("{header.trim()},notes\n{long_row}5,0,0,0,\"two\nlines\"\n")
    == "a cell has a line break in it, on line 3"
}

test "a column that's needed can't be given twice, since either could be the one that's meant" {
  name = each("minutes", "wind_from", "wind_speed", "temperature")
  start = each("", "\u{feff}", "\n")
  expect complaint("{start}{name}{each("", " ")},{header}9,5,270,12,-30\n")
    == "two columns are called {name}"
}

test "a bad cell is refused with its line and column" {
  (row, column) = each(
    ("0,270,12,-30", "minutes"),
    ("1.5,270,12,-30", "minutes"),
    ("5,-1,12,-30", "wind_from"),
    ("5,361,12,-30", "wind_from"),
    ("5,west,12,-30", "wind_from"),
    ("5,270,-0.1,-30", "wind_speed"),
    ("5,270,NaN,-30", "wind_speed"),
    ("5,270,1e999,-30", "wind_speed"),
    ("5,270,12,-274", "temperature"),
    ("5,270,12,", "temperature"),
  )
  message = complaint("{header}5,270,12,-30\n{row}\n")
  expect message.contains("line 3") and message.contains(column)
}

test "a record has some weather, and its minutes can't overflow" {
  expect parse("") fails csv.RecordError { line: 1, .. }
  expect parse(header) fails Problem.no_rows
  expect parse(header + "1000000000000000000,0,0,0\n".repeat(10)) fails Problem.too_long
}

test "a record is refused just when it's over 31 days, however its minutes are divided" (
  rows: List<u16>,
) {
  // The last row brings the total to the limit or just past it, if there's room, or else is huge.
  minutes = rows.map(row => Int(row) + 1)
  room = 44_640 - minutes.sum()
  last = each(max(room, 1), max(room + 1, 1), Int.max_value())
  text = header + (minutes + [last]).map(length => "{length},270,8,-24\n").join("")
  if last <= room {
    expect parse(text).map(spell => spell.minutes) == minutes + [last]
  } else {
    expect complaint(text).contains("44,640")
  }
}

test "a north wind blows down the picture, and a west wind to the right" {
  (wind_from, x, y) = each((0.0, 0.0, 1.0), (90.0, -1.0, 0.0), (270.0, 1.0, 0.0), (360.0, 0.0, 1.0))
  spell = Spell { minutes: 1, wind_from, wind_speed: 5.0, temperature: 0.0 }
  expect spell.downwind().minus(Point { x, y }).length() < 1e-9
}
