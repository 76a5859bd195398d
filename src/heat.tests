import ./huddle { Huddle }
import ./sample_weather { air_of }

test "a lone bird has no shelter, and a surrounded one feels no wind" {
  air = air_of(270.0, 16.0, -22.0)
  expect air.shelter(Huddle(1).standing, hex.origin) == 0.0
  expect (air.heat_loss(Huddle(1).standing, hex.origin) - 60.0 * 5.6).abs() < 1e-9
  expect (air.heat_loss(Huddle(7).standing, hex.origin) - 60.0 * 0.6).abs() < 1e-9
}

test "a bird shelters the cells behind it, and less with distance" {
  shelter =
    [-1, 1, 2, 5].map(q => air_of(270.0, 10.0, -20.0).shelter(Huddle(1).standing, Cell { q, r: 0 }))
  expect shelter == [0.0, 0.5, 0.25, 0.0]
}

test "from any direction, the lee is warmer than the windward side, and the middle is warmest" {
  standing = Huddle(37).standing
  for wind_from in 0..=360 {
    air = air_of(F64(wind_from), 10.0, -25.0)
    front = standing.cells.keys().min_by(cell => cell.center().dot(air.spell.downwind()))
      else panic("there are birds")
    lee_loss = air.heat_loss(standing, Cell { q: -front.q, r: -front.r })
    expect air.heat_loss(standing, hex.origin) < lee_loss < air.heat_loss(standing, front)
  }
}

// These leave room for one more step within the limits.
type BelowTopSpeed = Int where 0 <= it < 90
type AboveColdest = Int where -90 < it <= 60

test "more wind or more cold never saves heat" (
  bearing: u8,
  whole_speed: BelowTopSpeed,
  whole_degrees: AboveColdest,
  at: u8,
) {
  (wind_from, speed, degrees) = (F64(bearing), F64(whole_speed), F64(whole_degrees))
  huddle = Huddle(30)
  cell = huddle.cells[at % 30]
  loss = air_of(wind_from, speed, degrees).heat_loss(huddle.standing, cell)
  expect 0.0 <= loss <= air_of(wind_from, speed + 1.0, degrees).heat_loss(huddle.standing, cell)
  expect loss <= air_of(wind_from, speed, degrees - 1.0).heat_loss(huddle.standing, cell)
}

test "cells that are mirror images across the wind lose exactly the same heat" {
  huddle = Huddle(37)
  air = air_of(F64(each(0..=12) * 30), 12.0, -30.0)
  downwind = air.spell.downwind()
  for cell in huddle.cells {
    along = 2.0 * cell.center().dot(downwind)
    image = Point { x: along * downwind.x, y: along * downwind.y }.minus(cell.center())
    twin = huddle.cells.first_where(other => other.center().minus(image).length() < 0.01)
      else panic("a hexagon is symmetric")
    expect air.heat_loss(huddle.standing, twin) == air.heat_loss(huddle.standing, cell)
  }
}

test "a wake widens behind its bird, and two wakes multiply" {
  // This cell is 1.5 behind a bird at the origin and 0.87 to one side, so 1.73 from it.
  air = air_of(270.0, 16.0, -22.0)
  aside = 0.5 * (-0.75 / (0.925 * 0.925)).exp() / 3.0.sqrt()
  expect (air.shelter(Huddle(1).standing, Cell { q: 1, r: 1 }) - aside).abs() < 1e-9

  // Two birds in line leave 1/2 * 3/4 of the wind, and cover one side of six.
  var pair = Cluster.new(hex.origin)
  pair.add(Cell { q: 1, r: 0 })
  watts = 60.0 * (0.6 + 5.0 / 6.0 * (1.0 + 6.0.sqrt()))
  expect (air.heat_loss(pair, Cell { q: 2, r: 0 }) - watts).abs() < 1e-6
}

test "a wake reaches four cells" {
  expect air_of(270.0, 10.0, -20.0).shelter(Huddle(1).standing, Cell { q: 4, r: 0 }) == 0.125
}
