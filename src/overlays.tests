fn wind(wind_from: F64, wind_speed: F64) -> Spell {
  Spell { minutes: 5, wind_from, wind_speed, temperature: -20.0 }
}

const area = Area { x: 0.0, y: 0.0, width: 200.0, height: 100.0 }
const ten_minutes = Playback { ticks: 60, speed: 10.0 }

test "the wind is named for the nearest point of the compass" {
  expect wind_words(wind(each(0.0, 22.0, 350.0, 360.0), 7.5)) == ("7.5 m/s", "from the north")
  expect wind_words(wind(230.0, 12.0)) == ("12 m/s", "from the south-west")
  expect wind_words(wind(230.0, 0.0)) == ("no wind", "")
}

test "the snow turns with the wind, and stops in a calm" {
  drawn = snow([wind(270.0, 20.0), wind(45.0, 0.0)], ten_minutes, area)
  expect drawn.contains("keyTimes='0.00000;0.30000;1' values='270;45;45'")
  expect drawn.contains("values='0;-900;-900;-900'") and drawn.contains("values='0.71;0;0'")
}

test "each spell's report gives way to the next" {
  drawn = weather_report([wind(270.0, 20.0), wind(45.0, 0.0)], ten_minutes, area)
  (first, second) = drawn.cut_text("from the west")
  expect first.contains("keyTimes='0.00000;0.30000;1' values='visible;hidden;hidden'")
  expect second?.contains("keyTimes='0.00000;0.30000;1' values='hidden;visible;visible'") == true
  expect drawn.count("#arrow") == 1
}

test "a report gives the temperature, and its arrow turns with the wind" {
  drawn = weather_report([wind(230.0, 12.0)], ten_minutes, area)
  expect drawn.contains(">-20 &#176;C<") and drawn.contains("rotate(230)")
}
