// Reads the text of a finished SVG and plays its animations, as a viewer would, for tests to
// compare with the run.
import ./hex { Point }
import ./svg { Area }

pub fn after(text: Str, mark: Str) -> Str {
  from text

  text.cut_text(mark).1 else panic("there's no {mark}")
}

pub fn before(text: Str, mark: Str) -> Str {
  from text

  text.cut_text(mark).0
}

pub fn attribute(text: Str, name: Str) -> Text { after(text, " {name}='").cut('\'').0 }

pub fn float(text: Str) -> F64 { text.to_float() else panic("{text} isn't a number") }

pub fn numbers(text: Str) -> List<F64> { text.replace(",", " ").words().map(word => float(word)) }

// The points of the first polyline.
pub fn points(text: Str) -> List<Point> {
  numbers(attribute(text, "points")).chunks(2).map(pair => Point { x: pair[0], y: pair[1] })
}

// The place and size of the first rectangle.
pub fn rect(text: Str) -> Area {
  sides = ["x", "y", "width", "height"].map(name => float(attribute(text, name)))
  Area { x: sides[0], y: sides[1], width: sides[2], height: sides[3] }
}

// The color of the swatch that comes before these words in a key.
pub fn key_color(picture: Str, words: Str) -> Text {
  swatches = before(picture, ">{words}</text>").split_text("<rect").list()
  attribute(swatches[swatches.size - 1], "fill")
}

// The attributes of the first label that has just these words.
pub fn label_of(text: Str, words: Str) -> Text {
  labels = before(text, ">{words}</text>").split_text("<text").list()
  labels[labels.size - 1]
}

pub fn label_y(text: Str, words: Str) -> F64 { float(attribute(label_of(text, words), "y")) }

pub fn panels(picture: Str) -> List<Area> {
  picture.split_text("class='panel'").list()[1..].map(panel => rect(panel))
}

pub data Animation { ticks: List<Int>, values: List<Text>, is_smooth: Bool }

pub fn animation(picture: Str, id: Str, name: Str) -> Animation {
  first_animation(after(picture, "id='{id}'"), name)
}

// Reads the first animation of an attribute, in a picture that plays a tick a second.
pub fn first_animation(text: Str, name: Str) -> Animation {
  element = after(text, "attributeName='{name}'")
  seconds = float(attribute(element, "dur").trim_suffix("s"))
  ticks = attribute(element, "keyTimes").split(';').map(time => {
    (float(time) * seconds).round().to_int() else panic("a time is finite")
  })

  values: List<Text> = attribute(element, "values").split(';').map(value => "{value}")
  expect ticks.size == values.size and ticks[0] == 0 and ticks.is_sorted()
  Animation { ticks, values, is_smooth: attribute(element, "calcMode") == "linear" }
}

pub fn Animation.latest(self, tick: Int) -> Int { @ticks.partition_point(time => time <= tick) - 1 }

// One of the numbers in the value, blended between the keys on either side.
pub fn Animation.number_at(self, tick: Int, index: Int = 0) -> F64 {
  expect @is_smooth

  at = @latest(tick)
  from = float(@values[at].words().list()[index])
  to = float(@values[at + 1].words().list()[index])
  from + (to - from) * F64(tick - @ticks[at]) / F64(@ticks[at + 1] - @ticks[at])
}

// The scene has 100 units to a cell.
pub fn in_cells(point: Point) -> Point { Point { x: point.x / 100.0, y: point.y / 100.0 } }

pub fn Animation.point_at(self, tick: Int) -> Point {
  in_cells(Point { x: @number_at(tick, 0), y: @number_at(tick, 1) })
}

// How the scene is put on the page.
pub data View { middle: Point, pixels_per_cell: F64, shift: Animation }

pub fn view_of(picture: Str) -> View {
  placing = after(picture, "id='view'")
  middle = numbers(before(after(placing, "translate("), ")"))
  View {
    middle: Point { x: middle[0], y: middle[1] },
    pixels_per_cell: 100.0 * float(before(after(placing, "scale("), ")")),
    shift: first_animation(placing, "transform"),
  }
}

// Where on the page something that moves in the scene is.
pub fn View.locate(self, place: Animation, tick: Int) -> Point {
  (point, shift) = (place.point_at(tick), @shift.point_at(tick))
  Point {
    x: @middle.x + (point.x + shift.x) * @pixels_per_cell,
    y: @middle.y + (point.y + shift.y) * @pixels_per_cell,
  }
}
