// The snow that blows over the scene, and the panels beside it: the weather, a map of the huddle's
// way, and the key.
import random
import ./hex { Point }
import ./recording { Recording, coldest_shade }
import ./scene
import ./svg { Area, Key, Playback, final_value, label, number }
import ./weather { Spell }

table Compass | words: Str {
  north       | "north"
  north_east  | "north-east"
  east        | "east"
  south_east  | "south-east"
  south       | "south"
  south_west  | "south-west"
  west        | "west"
  north_west  | "north-west"
}

// The snow's pixels per tick rise with the wind, and level off at this.
const fastest_snow = 60.0

// Calls `draw_spell` for each spell, and shows what it returns while that spell lasts.
fn spell_by_spell(spells: [Spell], playback: Playback, draw_spell: fn(Spell) -> Text) -> Text {
  var drawn = "", time = 0
  for spell in spells {
    drawn.add(playback.during(time, time + spell.ticks(), draw_spell(spell)))
    time += spell.ticks()
  }

  drawn
}

// Dashed lines that run down the picture before they're turned, as a north wind does.
pub fn snow(spells: [Spell], playback: Playback, area: Area) -> Text {
  var angles = List<Key>()
  var opacities = List<Key>()
  var offsets: List<Key> = [Key { time: 0, value: "0" }]
  var time = 0, blown = 0.0
  for spell in spells {
    strength = spell.wind_speed / (spell.wind_speed + 20.0)
    angles.push(Key { time, value: number(spell.wind_from) })
    opacities.push(Key { time, value: number(strength.sqrt()) })
    time += spell.ticks()
    blown += fastest_snow * strength * F64(spell.ticks())
    offsets.push(Key { time, value: number(-blown) })
  }

  var rng = random.new(1), streaks = ""
  half = Point { x: area.width, y: area.height }.length() / 2.0
  for line in 0..48 {
    x = number((F64(line) + rng.float()) / 24.0 * half - half)
    top = number(-half - 300.0 * rng.float())
    dashes = "{20 + rng.below(50)} {150 + rng.below(200)}"
    streaks.add("<path d='M{x} {top}V{number(half)}' stroke-dasharray='{dashes}'/>")
  }

  """
    <g clip-path='url(#window)'><g id='snow' class='snow' transform='translate({area.middle()})'
      stroke-dashoffset='{final_value(offsets)}' stroke-opacity='{final_value(opacities)}'>
    {playback.animate("stroke-dashoffset", offsets, :smooth)}
    {playback.animate("stroke-opacity", opacities, :sudden)}
    {playback.transform("rotate", angles, :sudden, streaks)}</g></g>

    """
}

pub fn weather_report(spells: [Spell], playback: Playback, area: Area) -> Text {
  readings = spell_by_spell(spells, playback, spell => {
    x = area.across(0.5)
    (speed, direction) = wind_words(spell)
    place = "translate({number(x)} {number(area.y + 62.0)})"
    arrow = "<use href='#arrow' transform='{place} rotate({number(spell.wind_from)})'/>"
    label(x, area.y + 28.0, "heading middle", "{number(spell.temperature)} &#176;C")
      + label(x, area.y + 104.0, "note middle", speed)
      + (if spell.is_calm() {
        ""
      } else {
        label(x, area.y + 120.0, "small middle", direction) + arrow
      })
  })

  panel(area) + readings
}

// Returns the speed and the direction, which each have a line.
fn wind_words(spell: Spell) -> (Text, Text) {
  if spell.is_calm() { return ("no wind", "") }
  point = (spell.wind_from / 45.0).round().to_int() else panic("a bearing is from 0 to 360")
  ("{number(spell.wind_speed)} m/s", "from the {Compass.all[point % 8].words}")
}

// The way that the huddle's center takes in the whole run, with a dot for where it is now.
pub fn route_map(recorded: Recording, playback: Playback, area: Area) -> Text {
  var low = recorded.minutes[0].center, high = low
  for minute in recorded.minutes {
    low = Point { x: min(low.x, minute.center.x), y: min(low.y, minute.center.y) }
    high = Point { x: max(high.x, minute.center.x), y: max(high.y, minute.center.y) }
  }

  // A huddle that hardly moves isn't magnified until it seems to.
  size = high.minus(low)
  scale = min((area.width - 24.0) / max(size.x, 10.0), (area.height - 40.0) / max(size.y, 10.0))
  middle = Point { x: (low.x + high.x) / 2.0, y: (low.y + high.y) / 2.0 }
  keys = recorded.minutes.map(minute => {
    offset = minute.center.minus(middle)
    Key { time: minute.time, value: "{number(offset.x * scale)} {number(offset.y * scale + 9.0)}" }
  })

  """
    {panel(area)}{label(area.across(0.5), area.y + 16.0, "small middle", "the huddle's way")}
    <g transform='translate({area.middle()})'>
    <polyline class='way' points='{keys.map(key => key.value).join(" ")}'/>
    {playback.transform("translate", keys, :smooth, "<circle r='5' fill='#e8691f'/>")}</g>

    """
}

pub fn warmth_key(area: Area) -> Text {
  var key = panel(area)
  strip = Area { x: area.x + 12.0, y: area.y + 12.0, width: area.width - 24.0, height: 12.0 }
  width = strip.width / F64(coldest_shade + 1)
  for shade in 0..=coldest_shade {
    swatch = Area { ..strip, x: strip.x + F64(shade) * width, width: width + 0.5 }
    key.add("<rect {swatch.attributes()} fill='{scene.tint(shade)}'/>")
  }

  key
    + label(strip.x, strip.bottom() + 16.0, "small", "warm")
    + label(strip.right(), strip.bottom() + 16.0, "small end", "cold")
}

fn panel(area: Area) -> Text { "<rect class='panel' {area.attributes()} rx='8'/>" }
