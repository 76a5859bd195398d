// Draws the huddle from above. The view follows it, so the ice slides by underneath.
import colors
import ./hex { Cell, Point }
import ./recording { Change, History, Recording, coldest_shade }
import ./svg { Area, Key, Playback, final_value, label, number }
import ./weather { ticks_per_minute }

// The scene's own units, in which the artwork is drawn.
const cell_width = 100.0

// The followed bird's ring and number reach up to a cell from its middle. They're never drawn
// smaller than this, so that they can still be found in a big huddle.
const least_marker_scale = 0.35

// Runs from orange through cream to blue, which people who are color-blind can tell apart too.
pub fn tint(shade: Int) -> Text {
  coldness = 2.0 * F64(shade) / F64(coldest_shade) - 1.0
  (lightness, a, b) = if coldness < 0.0 { (0.70, 0.13, 0.13) } else { (0.58, -0.04, -0.17) }
  amount = coldness.abs()
  "{colors.oklab(0.94 + (lightness - 0.94) * amount, a * amount, 0.02 + (b - 0.02) * amount)}"
}

pub fn draw(recorded: Recording, playback: Playback, followed: Size, area: Area) -> Text {
  // The view only catches up with the center once a minute. In a tick, each walker moves the center
  // by at most one bird's share of a cell, and it can stray for half of that minute. A run in which
  // nobody walks is drawn as if one bird might.
  most_walking = max(recorded.finished.most_walking, 1)
  lag = F64(ticks_per_minute * most_walking) / 2.0 / F64(recorded.birds.size)
  scale = min(
    scale_to_fit(recorded.reach.x + lag, area.width),
    scale_to_fit(recorded.reach.y + lag, area.height),
  )
  view = recorded.minutes.map(minute => {
    Key { time: minute.time, value: position(hex.origin.center().minus(minute.center)) }
  })

  var world = ice(recorded, area.width / scale)
  world.add(trail(recorded.birds[followed].cells, playback))
  for bird, history in recorded.birds { world.add(penguin(bird, history, playback)) }
  world.add(marker(followed, recorded.birds[followed].cells, playback, scale))

  """
    <clipPath id='window'><rect {area.attributes()} rx='12'/></clipPath>
    <g clip-path='url(#window)'><g id='view' transform='translate({area.middle()}) scale({scale})'>
    {playback.transform("translate", view, :smooth, world)}</g></g>

    """
}

// Leaves room for the marker on the farthest bird, whether it's to scale or at its least size. A
// small huddle isn't magnified to fill the view.
fn scale_to_fit(reach: F64, room: F64) -> F64 {
  cells = max(reach, 3.3)
  half = room / 2.0 / cell_width
  min(half / (cells + 1.0), (half - least_marker_scale) / cells)
}

fn position(point: Point) -> Text {
  "{number(point.x * cell_width)} {number(point.y * cell_width)}"
}

// Covers all that comes into view.
fn ice(recorded: Recording, view_width: F64) -> Text {
  var farthest = 0.0
  for minute in recorded.minutes { farthest = max(farthest, minute.center.length()) }
  half = farthest * cell_width + view_width
  sheet = Area { x: -half, y: -half, width: 2.0 * half, height: 2.0 * half }
  "<rect {sheet.attributes()} fill='url(#ice)'/>\n"
}

// A bird waits in its cell, and then takes one tick to cross to the next.
fn step_keys(cells: [Change<Cell>], value: fn(Int) -> Text) -> List<Key> {
  var keys = List<Key>()
  for step, change in cells {
    if step > 0 and cells[step - 1].time < change.time - 1 {
      keys.push(Key { time: change.time - 1, value: value(step - 1) })
    }

    keys.push(Key { time: change.time, value: value(step) })
  }

  keys
}

fn carried_along(cells: [Change<Cell>], playback: Playback, content: Str) -> Text {
  keys = step_keys(cells, step => position(cells[step].value.center()))
  playback.transform("translate", keys, :smooth, content)
}

fn penguin(bird: Size, history: History, playback: Playback) -> Text {
  tints = history.shades.map(change => Key { time: change.time, value: tint(change.value) })
  body = "<use href='#penguin' fill='{final_value(tints)}'>{playback.animate("fill", tints, :sudden)}</use>"
  "<g id='bird-{bird + 1}'>{carried_along(history.cells, playback, body)}</g>"
}

fn marker(bird: Size, cells: [Change<Cell>], playback: Playback, scale: F64) -> Text {
  tag = label(0.0, -64.0, "tag", "{bird + 1}")
  ring = "<g transform='scale({number(max(least_marker_scale / scale, 1.0))})'><use href='#ring'/>{tag}</g>"
  "<g id='followed'>{carried_along(cells, playback, ring)}</g>"
}

// The line that a bird leaves behind it. It's one long dash, which slides on as the bird walks.
fn trail(cells: [Change<Cell>], playback: Playback) -> Text {
  points = cells.map(change => position(change.value.center())).join(" ")
  length = F64(cells.size - 1) * cell_width
  left = step_keys(cells, step => number(length - F64(step) * cell_width))
  """
    <polyline class='trail' points='{points}' stroke-dasharray='{number(length)} {number(length + cell_width)}'
      stroke-dashoffset='{final_value(left)}'>
    {playback.animate("stroke-dashoffset", left, :smooth)}</polyline>

    """
}
