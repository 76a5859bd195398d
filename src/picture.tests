// These tests play the finished SVG as a viewer would, and compare it with the run.
import ./fairness
import ./hex { Point }
import ./report
import ./weather { Spell }
import ./run

const veering = [
  Spell { minutes: 20, wind_from: 270.0, wind_speed: 12.0, temperature: -30.0 },
  Spell { minutes: 15, wind_from: 20.0, wind_speed: 20.0, temperature: -35.0 },
]

data Animation { ticks: List<Int>, values: List<Text> }

fn after(text: Str, mark: Str) -> Str {
  from text

  text.cut_text(mark).1 else panic("there's no {mark}")
}

fn attribute(text: Str, name: Str) -> Text { after(text, " {name}='").cut('\'').0 }

fn float(text: Str) -> F64 { text.to_float() else panic("{text} isn't a number") }

// Reads the first animation of an attribute after an id, in a picture that plays a tick a second.
fn animation(picture: Str, id: Str, name: Str) -> Animation {
  element = after(after(picture, "id='{id}'"), "attributeName='{name}'")
  seconds = float(attribute(element, "dur").trim_suffix("s"))
  ticks = attribute(element, "keyTimes").split(';').map(time => {
    (float(time) * seconds).round().to_int() else panic("a time is finite")
  })

  values: List<Text> = attribute(element, "values").split(';').map(value => "{value}")
  expect ticks.size == values.size and ticks[0] == 0 and ticks.is_sorted()
  Animation { ticks, values }
}

fn Animation.latest(self, tick: Int) -> Int { @ticks.partition_point(time => time <= tick) - 1 }

// One of the numbers in the value, blended between the keys on either side.
fn Animation.number_at(self, tick: Int, index: Int = 0) -> F64 {
  at = @latest(tick)
  from = float(@values[at].words().list()[index])
  to = float(@values[at + 1].words().list()[index])
  from + (to - from) * F64(tick - @ticks[at]) / F64(@ticks[at + 1] - @ticks[at])
}

fn Animation.point_at(self, tick: Int) -> Point {
  Point { x: @number_at(tick, 0) / 100.0, y: @number_at(tick, 1) / 100.0 }
}

test "at every tick, each bird is drawn in its cell and its tint, and one has the ring" {
  count = each(1, 2, 19)
  followed = count - 1
  picture = draw(recording.record(count, veering), followed, 1.0)
  expect picture.count("href='#penguin'") == count

  places = List.filled_by(count, bird => animation(picture, "bird-{bird + 1}", "transform"))
  tints = List.filled_by(count, bird => animation(picture, "bird-{bird + 1}", "fill"))
  expect animation(picture, "followed", "transform") == places[followed]
  _ = run.simulate(count, veering, now => {
    for bird, cell in now.huddle.cells {
      expect places[bird].point_at(now.ticks).minus(cell.center()).length() < 0.001
      expect tints[bird].values[tints[bird].latest(now.ticks)]
        == scene.tint(recording.shade_of(now.birds[bird].chill))
    }
  })
}

test "no bird ever leaves the view" {
  count = each(2, 3, 19, 60)
  picture = draw(recording.record(count, veering), 0, 1.0)
  view = animation(picture, "view", "transform")
  pixels_per_cell = 100.0 * float(after(after(picture, "id='view'"), "scale(").cut(')').0)
  _ = run.simulate(count, veering, now => {
    for cell in now.huddle.cells {
      shift = view.point_at(now.ticks)
      expect ((cell.center().x + shift.x).abs() + 0.5) * pixels_per_cell < scene_area.width / 2.0
      expect ((cell.center().y + shift.y).abs() + 0.5) * pixels_per_cell < scene_area.height / 2.0
    }
  })
}

test "at every tick, each bar is as long as its bird's time on the edge and outside" {
  picture = draw(recording.record(19, veering), 0, 1.0)
  edge = List.filled_by(19, bird => animation(picture, "edge-{bird + 1}", "width"))
  outside = List.filled_by(19, bird => animation(picture, "outside-{bird + 1}", "width"))
  finished = run.simulate(19, veering, now => {
    for index, bird in now.birds {
      expect edge[index].number_at(now.ticks) == F64(bird.tally.edge)
      expect outside[index].number_at(now.ticks) == F64(bird.tally.edge + bird.tally.walking)
    }
  })

  // A viewer that doesn't animate shows the end.
  for index, bird in finished.birds {
    expect attribute(after(picture, "id='edge-{index + 1}'"), "width") == "{bird.tally.edge}"
  }
}

test "the line of evenness ends at the figure that's written under it" {
  picture = draw(recording.record(19, veering), 0, 1.0)
  evenness = fairness.of_heat_lost(run.simulate(19, veering, _ => {}))
  expect picture.contains("taking turns, ends at {report.percent(evenness)}<")

  points = attribute(after(picture, "id='turns'"), "points")
  last_y = points.cut_last(',').1 else panic("it has points")
  drawn = 1.0 - 0.5 * (float(last_y) - evenness_area.y) / evenness_area.height
  expect (drawn - evenness).abs() < 0.001
}

test "the most extreme weather still draws with finite numbers" {
  spell = Spell {
    minutes: 2,
    wind_from: 360.0,
    wind_speed: each(0.0, 1e-300, F64.max_value()),
    temperature: each(-273.15, 38.0, F64.max_value()),
  }

  picture = draw(recording.record(each(1, 8), [spell]), 0, each(0.001, 1_000_000.0)).lower_ascii()
  expect not picture.contains("nan") and not picture.contains("inf")
}
