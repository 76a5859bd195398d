import ./sample_weather { spell_of }

const area = Area { x: 0.0, y: 0.0, width: 200.0, height: 100.0 }
const ten_minutes = Playback { ticks: 60, speed: 10.0 }
const wind_then_calm = [spell_of(5, 270.0, 20.0, -20.0), spell_of(5, 45.0, 0.0, -20.0)]

test "the wind is named for the nearest point of the compass" {
  expect wind_words(spell_of(5, each(0.0, 22.0, 350.0, 360.0), 7.5, -20.0))
    == ("7.5 m/s", "from the north")
  expect wind_words(spell_of(5, 230.0, 12.0, -20.0)) == ("12 m/s", "from the south-west")
  expect wind_words(spell_of(5, 230.0, 0.0, -20.0)) == ("no wind", "")
}

test "the snow turns with the wind, and stops in a calm" {
  drawn = snow(wind_then_calm, ten_minutes, area)
  expect drawn.contains("keyTimes='0.00000;0.30000;1' values='270;45;45'")
  expect drawn.contains("values='0;-900;-900;-900'") and drawn.contains("values='0.71;0;0'")
}

test "each spell's report gives way to the next" {
  drawn = weather_report(wind_then_calm, ten_minutes, area)
  (first, second) = drawn.cut_text("from the west")
  expect first.contains("keyTimes='0.00000;0.30000;1' values='visible;hidden;hidden'")
  expect second?.contains("keyTimes='0.00000;0.30000;1' values='hidden;visible;visible'") == true
  expect drawn.count("#arrow") == 1
}

test "a report gives the temperature, and its arrow turns with the wind" {
  drawn = weather_report([spell_of(5, 230.0, 12.0, -20.0)], ten_minutes, area)
  expect drawn.contains(">-20 &#176;C<") and drawn.contains("rotate(230)")
}
