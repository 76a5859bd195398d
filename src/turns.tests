import random
import ./hex { Cell }
import ./plain_grid { has_holes, is_one_piece, neighbor_count }
import ./weather { Spell }

fn wind(wind_from: F64, wind_speed: F64) -> Air {
  Air(Spell { minutes: 1, wind_from, wind_speed, temperature: -30.0 })
}

// Seven comfortable birds, but for those in these cells.
fn walk_of_seven(cold: [(Cell, F64)], air: Air) -> Walk? {
  huddle = Huddle(7)
  chills = huddle.cells.map(cell => cold.first_where(pair => pair.0 == cell)?.1 else 0.0)
  next_walk(huddle, chills, air)
}

const west = Cell { q: -1, r: 0 }
const north_west = Cell { q: 0, r: -1 }

test "the coldest bird on the edge walks to the sheltered side" {
  cold = [(hex.origin, 300.0), (west, 200.0), (north_west, 150.0)]
  walk = walk_of_seven(cold, wind(270.0, 12.0)) else panic("somebody walks")
  expect walk.route[0] == west and walk.route[walk.route.size - 1].center().x > 1.0
}

test "a colder bird that's already in the lee doesn't hold up the others" {
  cold = [(Cell { q: 1, r: 0 }, 300.0), (north_west, 150.0)]
  expect walk_of_seven(cold, wind(270.0, 12.0))?.route.first() == north_west
}

test "nobody walks if everyone is comfortable, or if there's no sheltered side" {
  expect walk_of_seven([(west, comfortable_chill)], wind(270.0, 12.0)) is none
  expect walk_of_seven([(west, 200.0)], wind(270.0, 0.0)) is none
}

// The lowest heat loss that a bird could get by moving, found by trying every cell nearby.
fn plain_best_loss(huddle: Huddle, bird: Size, air: Air) -> F64? {
  start = huddle.cells[bird]
  others = huddle.cells.filter(cell => cell != start)
  if neighbor_count(others, start) == 6 or not is_one_piece(others) { return none }
  standing = huddle.without(bird)
  Set.of(others.flat_map(cell => copy cell.neighbors()[..]))
    .keys()
    .filter(cell => not huddle.cells.has(cell) and not has_holes(others + [cell]))
    .filter(cell => cell.center().minus(start.center()).dot(air.spell.downwind()) > 0.001)
    .map(cell => air.heat_loss(standing, cell))
    .filter(loss => loss < air.heat_loss(standing, start))
    .min_by(loss => loss)
}

test "every bird's choice matches a search of all the cells, as the wind veers" {
  count = each(1, 2, 3, 6, 12, 20)
  var rng = random.new(u64(count)), huddle = Huddle(count)
  for _ in 0..40 {
    air = wind(F64(rng.below(24) * 15), F64(1 + rng.below(25)))
    for bird in 0..count {
      loss = best_walk(huddle, bird, air)
        .map(walk => air.heat_loss(huddle.without(bird), walk.route[walk.route.size - 1]))
      expect loss == plain_best_loss(huddle, bird, air)
    }

    chills = List.filled_by(count, _ => rng.float() * 300.0)
    if next_walk(huddle, chills, air) is some(walk) { huddle.send(walk) }
    while huddle.walk is not none {
      huddle.step()
      huddle.settle()
    }
  }
}
