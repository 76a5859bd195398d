// The charts beside the scene, which grow as the run plays.
import ./huddle { Role }
import ./recording { Minute, Recording, Stint }
import ./report { percent }
import ./svg { Area, Key, Playback, final_value, label, number }

table role_color(role: Role) -> Str {
  :inside  => "#f6b489"
  :edge    => "#5b93dd"
  :walking => "#1b2f5b"
}

table role_words(role: Role) -> Str {
  :inside  => "inside"
  :edge    => "on the edge"
  :walking => "walking"
}

// One bar for each bird. The chart's whole width is the whole run.
pub fn time_outside(recorded: Recording, playback: Playback, followed: Size, area: Area) -> Text {
  var chart = label(area.x, area.y - 14.0, "heading", "Everyone's time outside")
  chart.add(label(area.right(), area.y - 14.0, "small end", "as a share of the whole run"))
  for quarter in 0..=4 {
    x = area.across(F64(quarter) / 4.0)
    chart.add("<path class='rule' d='M{number(x)} {number(area.y)}V{number(area.bottom())}'/>")
    chart.add(label(x, area.bottom() + 15.0, "small middle", percent(F64(quarter) / 4.0)))
  }

  count = recorded.birds.size
  row = area.height / F64(count)
  for bird in 0..count {
    thickness = min(row * 0.75, 28.0)
    middle = area.y + (F64(bird) + 0.5) * row
    chart.add("<g transform='translate({number(area.x)} {middle - thickness / 2.0}) ")
    chart.add("scale({area.width / F64(playback.ticks)} {thickness})'>")
    chart.add("{bar(bird, recorded.stints(bird), playback)}</g>\n")
  }

  // The followed bird's number goes in the margin, along with others that there's room for.
  followed_y = area.y + (F64(followed) + 0.5) * row
  for bird in 0..count by count.ceil_div(20) {
    y = area.y + (F64(bird) + 0.5) * row
    if (y - followed_y).abs() > 11.0 {
      chart.add(label(area.x - 6.0, y + 4.0, "small end", "{bird + 1}"))
    }
  }

  height = row.clamp(3.0, 36.0)
  outline = Area { x: area.x - 1.0, y: followed_y - height / 2.0, width: area.width + 2.0, height }
  chart.add("<rect class='outline' {outline.attributes()}/>")
  chart + label(area.x - 6.0, followed_y + 4.0, "followed end", "{followed + 1}")
}

// Its width is in ticks. The edge's part covers the start of a bar for all the time outside, and
// what shows of that is the walking.
fn bar(bird: Size, stints: [Stint], playback: Playback) -> Text {
  outside = running_total(stints, role => role != :inside)
  edge = running_total(stints, role => role == :edge)
  growing_rect("outside-{bird + 1}", :walking, outside, playback)
    + growing_rect("edge-{bird + 1}", :edge, edge, playback)
}

fn running_total(stints: [Stint], counts: fn(Role) -> Bool) -> List<Key> {
  var keys: List<Key> = [Key { time: 0, value: "0" }], total = 0
  for stint in stints {
    if counts(stint.role) { total += stint.to - stint.from }
    keys.push(Key { time: stint.to, value: "{total}" })
  }

  keys
}

fn growing_rect(id: Str, role: Role, widths: [Key], playback: Playback) -> Text {
  "<rect id='{id}' width='{final_value(widths)}' height='1' fill='{role_color(role)}'>"
    + "{playback.animate("width", widths, :smooth)}</rect>"
}

// The followed bird's run from left to right, with the key to the colors.
pub fn timeline(recorded: Recording, playback: Playback, followed: Size, area: Area) -> Text {
  var chart = label(area.x, area.y - 12.0, "heading followed", "Bird {followed + 1}")
  for at, role in Role.all {
    x = area.right() - 330.0 + F64(at) * 110.0
    swatch = Area { x, y: area.y - 23.0, width: 12.0, height: 12.0 }
    chart.add("<rect {swatch.attributes()} fill='{role_color(role)}'/>")
    chart.add(label(x + 17.0, area.y - 12.0, "note", role_words(role)))
  }

  var strip = ""
  for stint in recorded.stints(followed) {
    x = area.across(F64(stint.from) / F64(playback.ticks))
    part = Area { ..area, x, width: area.across(F64(stint.to) / F64(playback.ticks)) - x }
    strip.add("<rect {part.attributes()} fill='{role_color(stint.role)}'/>\n")
  }

  chart.add(
    "<rect {area.attributes()} fill='#e6edf4'/>{revealed("timeline", area, playback, strip)}"
  )
  chart + time_axis(recorded, area)
}

// How evenly the heat lost so far is shared, with the huddle taking turns and standing still.
pub fn evenness(recorded: Recording, playback: Playback, area: Area) -> Text {
  var chart = label(area.x, area.y - 14.0, "heading", "How evenly the cold is shared")
  still = recorded.still

  // The axis starts at 50%, unless a line would fall below that.
  fits_top_half =
    recorded.minutes.all(minute => min(minute.evenness, still.evenness_at(minute.time)) >= 0.5)
  floor = if fits_top_half { 0.5 } else { 0.0 }
  for level in [floor, (floor + 1.0) / 2.0, 1.0] {
    y = height_of(level, floor, area)
    chart.add("<path class='rule' d='M{number(area.x)} {number(y)}H{number(area.right())}'/>")
    chart.add(label(area.x - 6.0, y + 4.0, "small end", percent(level)))
  }

  still_points =
    curve(recorded, area, minute => height_of(still.evenness_at(minute.time), floor, area))
  turns_points = curve(recorded, area, minute => height_of(minute.evenness, floor, area))
  lines = "<polyline class='still' points='{still_points}'/><polyline id='turns' class='turns' points='{turns_points}'/>"
  chart.add(
    revealed("curves", Area { ..area, y: area.y - 3.0, height: area.height + 6.0 }, playback, lines)
  )

  last = recorded.last_minute()
  last_if_still = still.evenness_at(last.time)
  y = area.bottom() + 36.0
  chart.add(line_key(area.x, y, "turns", "taking turns, ends at {percent(last.evenness)}"))
  chart.add(line_key(area.across(0.58), y, "still", "standing still, {percent(last_if_still)}"))
  chart + time_axis(recorded, area)
}

fn height_of(share: F64, floor: F64, area: Area) -> F64 {
  area.bottom() - (share - floor) / (1.0 - floor) * area.height
}

// The line starts after a minute, since at time 0 there's no cold to share.
fn curve(recorded: Recording, area: Area, height: fn(Minute) -> F64) -> Text {
  recorded.minutes[1..]
    .map(minute => {
      "{number(area.across(F64(minute.time) / F64(recorded.finished.ticks)))},{number(height(minute))}"
    })
    .join(" ")
}

fn line_key(x: F64, y: F64, class: Str, words: Str) -> Text {
  "<path class='{class}' d='M{number(x)} {number(y - 4.0)}h22'/>{label(x + 28.0, y, "note", words)}"
}

// Uncovers the content from left to right, in step with the run.
fn revealed(id: Str, area: Area, playback: Playback, content: Str) -> Text {
  widths = [Key { time: 0, value: "0" }, Key { time: playback.ticks, value: number(area.width) }]
  """
    <clipPath id='{id}'><rect {area.attributes()}>{playback.animate("width", widths, :smooth)}</rect></clipPath>
    <g clip-path='url(#{id})'>{content}</g>

    """
}

fn time_axis(recorded: Recording, area: Area) -> Text {
  y = area.bottom() + 15.0
  label(area.x, y, "small", "start")
    + label(area.right(), y, "small end", duration(recorded.spells.sum(spell => spell.minutes)))
}

fn duration(minutes: Int) -> Text {
  match (minutes / 60, minutes % 60) {
    (0, rest) => "{rest} min"
    (hours, 0) => "{hours} h"
    (hours, rest) => "{hours} h {rest} min"
  }
}

expect [1, 60, 135].map(duration) == ["1 min", "1 h", "2 h 15 min"]
