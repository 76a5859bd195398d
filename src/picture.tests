// These tests play the finished SVG with svg_player.tests, and compare it with the run.
import ./fairness
import ./hex { Cell, Point }
import ./huddle { Huddle }
import ./report
import ./run
import ./sample_weather { Gust, veering, winter_night }
import ./still { StillHuddle }
import ./svg_player {
  after, animation, attribute, before, first_animation, float, in_cells, key_color, label_of,
  label_y, numbers, panels, points, rect, view_of,
}
import ./walkers { WalkerLimit }
import ./weather { Spell }

test "at every tick, each bird is drawn in its cell and its tint, and one has the ring" {
  (count, walker_limit) = (each(1, 2, 19), each(1, 100))
  followed = count - 1
  picture = draw(recording.record(count, veering, walker_limit), followed, 1.0)
  expect picture.count("href='#penguin'") == count

  places = List.filled_by(count, bird => animation(picture, "bird-{bird + 1}", "transform"))
  tints = List.filled_by(count, bird => animation(picture, "bird-{bird + 1}", "fill"))
  expect animation(picture, "followed", "transform") == places[followed]
  expect not tints.any(tint => tint.is_smooth)
  finished = run.simulate(count, veering, walker_limit, now => {
    for bird, cell in now.huddle.cells {
      expect places[bird].point_at(now.ticks).minus(cell.center()).length() < 0.001
      expect tints[bird].values[tints[bird].latest(now.ticks)]
        == scene.tint(recording.shade_of(now.birds[bird].chill))
    }
  })

  // A viewer that doesn't animate shows the end.
  for bird, cell in finished.huddle.cells {
    drawn = after(picture, "id='bird-{bird + 1}'")
    place = numbers(before(after(drawn, "translate("), ")"))
    expect in_cells(Point { x: place[0], y: place[1] }).minus(cell.center()).length() < 0.001
    expect attribute(drawn, "fill") == scene.tint(recording.shade_of(finished.birds[bird].chill))
  }
}

// How much more red than blue a color such as #ff8800 has.
fn redness(color: Str) -> Int {
  channels = [1, 5].map(at => color[at..at + 2].parse_digits(16) else panic("{color} isn't hex"))
  Int(channels[0]) - Int(channels[1])
}

test "a warm bird is orange and a cold one is blue, as the key says" {
  // In this calm, the middle bird of seven loses 36 W. A lone bird in the wind loses over 300.
  calm = Spell { minutes: 30, wind_from: 0.0, wind_speed: 0.0, temperature: -22.0 }
  picture = draw(recording.record(7, [calm], 1), 0, 1.0)
  sheltered = attribute(after(picture, "id='bird-1'"), "fill")
  exposed = attribute(after(draw(recording.record(1, veering, 1), 0, 1.0), "id='bird-1'"), "fill")
  expect redness(sheltered) > 100 and redness(exposed) < -100

  key = after(before(picture, ">cold</text>"), "class='panel' {key_area.attributes()}")
  swatches = key.split_text("<rect").list()[1..]
  colors = swatches.map(swatch => attribute(swatch, "fill"))
  expect colors.first() == sheltered and colors.last() == exposed
  for at in 1..swatches.size {
    expect rect(swatches[at - 1]).x < rect(swatches[at]).x
    expect redness(colors[at - 1]) > redness(colors[at])
  }

  (warm, cold) = key.cut_text(">warm</text>")
  expect float(attribute(after(warm, "<text"), "x")) == rect(swatches[0]).x
  expect float(attribute(cold else "", "x")) > rect(swatches[swatches.size - 1]).x
}

test "at every tick, the trail runs through the followed bird's cells, and ends at its feet" {
  followed = each(0..7)
  trail = after(draw(recording.record(7, veering, 1), followed, 1.0), "class='trail'")
  corners = points(trail)
  dash = numbers(attribute(trail, "stroke-dasharray"))
  offset = first_animation(trail, "stroke-dashoffset")
  var way: List<Cell> = [Huddle(7).cells[followed]]
  _ = run.simulate(7, veering, 1, now => {
    if way.last() != now.huddle.cells[followed] { way.push(now.huddle.cells[followed]) }
    expect dash[0] - offset.number_at(now.ticks) == 100.0 * F64(way.size - 1)
  })

  // The gap is long enough that a second dash never shows.
  expect way.size > 1 and corners.size == way.size and dash[1] >= dash[0]
  for at, cell in way {
    expect in_cells(corners[at]).minus(cell.center()).length() < 0.001
  }
}

test "at every tick, the strip has the key's color for what the followed bird is doing" {
  followed = each(0..7)
  picture = draw(recording.record(7, veering, 1), followed, 1.0)
  expect picture.contains("class='heading followed'>Bird {followed + 1}<")

  colors = ["inside", "on the edge", "walking"].map(words => key_color(picture, words))
  expect Set.of(colors).size == 3

  parts =
    before(after(picture, "clip-path='url(#timeline)'"), "</g>").split_text("<rect").list()[1..]
  uncovered = animation(picture, "timeline", "width")
  tick_width = timeline_area.width / 210.0
  var earlier = run.Tally {}
  _ = run.simulate(7, veering, 1, now => {
    tally = now.birds[followed].tally
    role = [
      tally.inside > earlier.inside,
      tally.edge > earlier.edge,
      tally.walking > earlier.walking,
    ].find(true) else panic("a tick is counted")
    x = timeline_area.x + (F64(now.ticks) - 0.5) * tick_width
    expect parts
        .filter(part => rect(part).x < x < rect(part).right())
        .map(part => attribute(part, "fill"))
      == [colors[role]]
    expect (uncovered.number_at(now.ticks) - F64(now.ticks) * tick_width).abs() < 0.01
    earlier = tally
  })
}

fn are_apart(a: Area, b: Area) -> Bool {
  a.right() <= b.x or b.right() <= a.x or a.bottom() <= b.y or b.bottom() <= a.y
}

// Whether a box is all inside a window whose corners are rounded.
fn is_within(box: Area, window: Area, radius: F64) -> Bool {
  Point {
    x: max(max(window.x - box.x, box.right() - window.right()) + radius, 0.0),
    y: max(max(window.y - box.y, box.bottom() - window.bottom()) + radius, 0.0),
  }.length() <= radius
}

// Boxes around a bird's tile, and around the ring with a number of five digits, in cells.
const bird_box = Area { x: -0.5, y: -0.55, width: 1.0, height: 1.1 }
const marker_box = Area { x: -0.64, y: -0.95, width: 1.28, height: 1.56 }

// Everything moves in straight lines between ticks, so this covers the frames between them too.
fn expect_all_in_view(count: Int, spells: [Spell], walker_limit: Int) {
  recorded = recording.record(count, spells, walker_limit)
  picture = draw(recorded, recorded.first_to_walk(), 1.0)
  clip = after(picture, "id='window'")
  (window, radius) = (rect(clip), float(attribute(clip, "rx")))
  covers = panels(picture)
  expect covers.size == 3

  view = view_of(picture)
  marker_size = float(before(after(after(picture, "id='followed'"), "scale("), ")"))
  var shapes = picture.split_text("id='bird-").list()[1..].map(bird => {
    (first_animation(bird, "transform"), bird_box, view.pixels_per_cell)
  })

  expect shapes.size == count
  shapes.push(
    (animation(picture, "followed", "transform"), marker_box, view.pixels_per_cell * marker_size)
  )
  for (place, box, pixels) in shapes {
    for tick in 0..=recorded.finished.ticks {
      middle = view.locate(place, tick)
      drawn = Area {
        x: middle.x + box.x * pixels,
        y: middle.y + box.y * pixels,
        width: box.width * pixels,
        height: box.height * pixels,
      }

      expect is_within(drawn, window, radius) and covers.all(panel => are_apart(drawn, panel))
    }
  }
}

test "no bird ever leaves the view, or goes behind a panel, and nor does the ring" {
  expect_all_in_view(each(1, 2, 3, 19, 60, 400), veering, each(1, 100))
}

type Flock = Int where 1 <= it <= 150

test "every bird is in view, however the wind turns" (
  count: Flock,
  walker_limit: WalkerLimit,
  gusts: [Gust; 3],
) {
  // These are short, and cold enough that birds walk.
  spells = gusts.map(gust => {
    Spell { ..gust.spell(), minutes: 2 + gust.minutes % 10, temperature: -40.0 }
  })

  expect_all_in_view(count, spells, 1)
  expect_all_in_view(count, spells, walker_limit)
}

test "the ringed bird of 1,000 doesn't go behind a panel early in the sample night" {
  recorded = recording.record(1000, [Spell { ..weather.parse(winter_night)[0], minutes: 10 }], 1)
  picture = draw(recorded, recorded.first_to_walk(), 1.0)
  bird = view_of(picture).locate(animation(picture, "followed", "transform"), each(39, 40))
  for panel in panels(picture) {
    expect not (panel.x < bird.x < panel.right() and panel.y < bird.y < panel.bottom())
  }
}

test "at every tick, each bar is as long as its bird's time on the edge and outside" {
  walker_limit = each(1, 100)
  picture = draw(recording.record(19, veering, walker_limit), 0, 1.0)
  edge = List.filled_by(19, bird => animation(picture, "edge-{bird + 1}", "width"))
  outside = List.filled_by(19, bird => animation(picture, "outside-{bird + 1}", "width"))
  finished = run.simulate(19, veering, walker_limit, now => {
    for index, bird in now.birds {
      expect edge[index].number_at(now.ticks) == F64(bird.tally.edge)
      expect outside[index].number_at(now.ticks) == F64(bird.tally.edge + bird.tally.walking)
    }
  })

  // A viewer that doesn't animate shows the end.
  for index, bird in finished.birds {
    expect attribute(after(picture, "id='edge-{index + 1}'"), "width") == "{bird.tally.edge}"
  }
}

test "the line of evenness ends at the figure that's written under it" {
  picture = draw(recording.record(19, veering, 1), 0, 1.0)
  evenness = fairness.of_heat_lost(run.simulate(19, veering, 1, _ => {}))
  expect picture.contains("taking turns, ends at {report.percent(evenness)}<")

  points = attribute(after(picture, "id='turns'"), "points")
  last_y = points.cut_last(',').1 else panic("it has points")
  drawn = 1.0 - 0.5 * (float(last_y) - evenness_area.y) / evenness_area.height
  expect (drawn - evenness).abs() < 0.001
}

test "each bar is in its bird's row and the key's colors, and the followed bird's is outlined" {
  (count, followed) = each((1, 0), (19, 0), (19, 11), (60, 59))
  picture = draw(recording.record(count, veering, 1), followed, 1.0)
  chart = before(after(picture, "Everyone's time outside"), "How evenly")
  rows = chart.split_text("<g transform='translate(").list()[1..]
  expect rows.size == count

  outline = rect(after(chart, "class='outline'"))
  for bird, row in rows {
    corner = numbers(before(row, ")"))
    scale = numbers(before(after(row, "scale("), ")"))
    middle = corner[1] + scale[1] / 2.0
    expect corner[0] == bars_area.x and (scale[0] * 210.0 - bars_area.width).abs() < 0.01
    expect (outline.y < middle < outline.bottom()) == (bird == followed)
    if bird == followed or chart.contains(">{bird + 1}</text>") {
      expect (label_y(chart, "{bird + 1}") - 4.0 - middle).abs() < 0.01
    }

    // The edge's part is drawn second, so it covers the start of the other.
    outside = after(row, "id='outside-{bird + 1}'")
    expect attribute(outside, "fill") == key_color(picture, "walking")
    expect attribute(after(outside, "id='edge-{bird + 1}'"), "fill")
      == key_color(picture, "on the edge")
  }
}

test "at every minute, each line of evenness reads as its own figure on the axis" {
  // The second run begins in air so close to a bird's own warmth that only the edge loses any heat.
  // So its lines start below 50%, and the axis has to start at 0.
  (count, first_temperature, floor) = each((19, -30.0, 0.5), (37, 37.9999995, 0.0))
  spells = [
    Spell { ..veering[0], minutes: 1, temperature: first_temperature },
    Spell { ..veering[0], minutes: 19 },
    veering[1],
  ]
  chart = after(draw(recording.record(count, spells, 1), 0, 1.0), "How evenly the cold is shared")
  top = label_y(chart, "100%") - 4.0
  bottom = label_y(chart, report.percent(floor)) - 4.0
  expect top == evenness_area.y and bottom == evenness_area.bottom()

  var taking_turns = List<F64>()
  _ = run.simulate(count, spells, 1, now => {
    if now.ticks % 6 == 0 {
      taking_turns.push(fairness.evenness(now.birds.map(bird => bird.heat_lost)))
    }
  })

  standing_still = StillHuddle(count, spells).evenness_by_minute[1..]
  expect report.percent(taking_turns[34]) != report.percent(standing_still[34])

  (class, words, figures) = each(
    ("turns", "taking turns, ends at", taking_turns),
    ("still", "standing still,", standing_still),
  )
  line = points(after(chart, "class='{class}'"))
  expect line.size == 35
  for minute, point in line {
    expect (point.x - evenness_area.across(F64(minute + 1) / 35.0)).abs() < 0.01
    expect (1.0 - (1.0 - floor) * (point.y - top) / (bottom - top) - figures[minute]).abs() < 0.001
    expect top <= point.y <= bottom
  }

  key = before(after(chart, "<path class='{class}'"), "</text>")
  expect key.ends_with(">{words} {report.percent(figures[34])}")
}

test "at every minute, the map's dot has gone the way that the huddle has" {
  map = after(draw(recording.record(19, veering, 1), 0, 1.0), "class='way'")
  var centers: List<Point> = [Huddle(19).center()]
  _ = run.simulate(19, veering, 1, now => {
    if now.ticks % 6 == 0 { centers.push(now.huddle.center()) }
  })

  way = points(map)
  dot = first_animation(map, "transform")
  scale = way[35].minus(way[0]).length() / centers[35].minus(centers[0]).length()
  for minute, center in centers {
    expect Point { x: dot.number_at(minute * 6, 0), y: dot.number_at(minute * 6, 1) }.minus(
      way[minute]
    ).length() < 1e-9
    moved = center.minus(centers[0])
    drawn = way[minute].minus(way[0])
    expect drawn.minus(Point { x: moved.x * scale, y: moved.y * scale }).length() < 0.05
  }
}

test "the axes are labeled to scale, and the lines are uncovered in step with the run" {
  picture = draw(recording.record(7, veering, 1), 0, 1.0)
  expect picture.count(">35 min<") == 2

  bars = after(picture, "Everyone's time outside")
  for quarter, words in ["0%", "25%", "50%", "75%", "100%"] {
    expect float(attribute(label_of(bars, words), "x")) == bars_area.across(F64(quarter) / 4.0)
  }

  tick = each(0, 70, 210)
  edge =
    rect(after(picture, "id='curves'")).x + animation(picture, "curves", "width").number_at(tick)
  expect (edge - evenness_area.across(F64(tick) / 210.0)).abs() < 0.01
}

test "the snow and the report change when the weather does" {
  picture = draw(recording.record(7, veering, 1), 0, 1.0)
  snow = animation(picture, "snow", "transform")
  expect snow.ticks[..2] == [0, 120] and snow.values[..2] == ["270", "20"]

  (tick, words) =
    each((119, [">12 m/s<", ">from the west<"]), (120, [">20 m/s<", ">from the north<"]))
  shown = picture.split_text("<g visibility=").list()[1..].filter(report_text => {
    visibility = first_animation(report_text, "visibility")
    visibility.values[visibility.latest(tick)] == "visible"
  })

  expect shown.size == 1 and words.all(line => before(shown[0], "</g>").contains(line))
}

test "a viewer that doesn't animate shows no snow if the run ends in a calm" {
  calm = Spell { minutes: 1, wind_from: 0.0, wind_speed: 0.0, temperature: -30.0 }
  picture = draw(recording.record(7, [veering[0], calm], 1), 0, 1.0)
  expect before(after(picture, "id='snow'"), ">").contains(" stroke-opacity='0'")
}

test "without animation, everything that's animated is as it is in the last frame" {
  spells = [veering[0], Spell { ..veering[1], wind_speed: each(0.0, 3.0, 20.0) }]
  picture = draw(recording.record(each(1, 7), spells, 1), 0, 1.0)
  var open_tags = List<Str>(), checked = 0
  for piece in picture.split('<').list()[1..] {
    tag = before(piece, ">")
    if tag.starts_with("animate") {
      last = attribute(tag, "values").cut_last(';').1 else panic("it has two values or more")
      name = attribute(tag, "attributeName")
      still = if name == "transform" { "{attribute(tag, "type")}({last})" } else { "{last}" }
      expect open_tags[open_tags.size - 1].contains(" {name}='{still}'")
      checked += 1
    } else if tag.starts_with("/") {
      _ = open_tags.pop()
    } else if not tag.ends_with("/") and not tag.starts_with("!") {
      open_tags.push(tag)
    }
  }

  expect open_tags.is_empty() and checked == picture.count("attributeName=")
}

test "the most extreme weather still draws with finite numbers" {
  spell = Spell {
    minutes: 2,
    wind_from: 360.0,
    wind_speed: each(0.0, 1e-300, 90.0),
    temperature: each(-90.0, 38.0, 60.0),
  }

  picture =
    draw(recording.record(each(1, 8), [spell], 1), 0, each(0.001, 1_000_000.0)).lower_ascii()
  expect not picture.contains("nan") and not picture.contains("inf")
}
