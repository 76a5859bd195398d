import ./plain_grid { are_adjacent, cluster_of, has_holes, is_one_piece, neighbor_count }
import ./plain_walks { planned_cells }
import ./sample_weather { Gust, air_of, spell_of }

type Few = Int where 1 <= it <= 24
type FewWalkers = Int where 1 <= it <= 8

test "the rules hold at every tick, judged from the birds' cells alone" (
  count: Few,
  gusts: [Gust; 3],
) {
  expect_rules_to_hold(count, 1, gusts.map(gust => gust.spell()))
}

test "the rules hold with several walkers too" (
  count: Few,
  walker_limit: FewWalkers,
  gusts: [Gust; 3],
) {
  expect_rules_to_hold(count, walker_limit, gusts.map(gust => gust.spell()))
}

test "the rules hold in a crowded procession, though the wind turns right around" {
  spells = [
    spell_of(15, 270.0, 20.0, -35.0),
    spell_of(1, 0.0, 0.0, -35.0),
    spell_of(15, 90.0, 20.0, -35.0),
  ]
  expect_rules_to_hold(each(2, 3, 5, 19, 80), each(2, 5, 100), spells)
}

fn expect_rules_to_hold(count: Int, walker_limit: Int, spells: [Spell]) {
  var before = Huddle(count).cells, tallies = List.filled(count, Tally {}), most_moved = 0
  finished = simulate(count, spells, walker_limit, now => {
    cells = now.huddle.cells
    expect cells.size == count and Set.of(cells).size == count

    standing = cells.filter(cell => before.has(cell))
    expect standing.size >= count - walker_limit
      and is_one_piece(standing)
      and not has_holes(standing)

    most_moved = max(most_moved, count - standing.size)
    expect now.most_walking == most_moved

    for bird, cell in cells {
      if cell != before[bird] {
        expect are_adjacent(before[bird], cell) and not before.has(cell)
        expect neighbor_count(standing, cell) > 0
        tallies[bird].walking += 1
      } else if neighbor_count(standing, cell) == 6 {
        tallies[bird].inside += 1
      } else {
        tallies[bird].edge += 1
      }
    }

    before = cells
  })

  expect finished.birds.map(bird => bird.tally) == tallies
}

test "while any bird is walking, none sets off that will have four or more neighbors" (
  count: Few,
  walker_limit: FewWalkers,
  gusts: [Gust; 3],
) {
  var before = Huddle(count + 12)
  _ = simulate(count + 12, gusts.map(gust => gust.spell()), walker_limit + 1, now => {
    under_way = before.walks.filter(walk => walk.route.size > 1)
    if not under_way.is_empty() and now.huddle.walks.get(under_way.size) is some(walk) {
      expect neighbor_count(planned_cells(before), before.cells[walk.bird]) < 4
    }

    before = now.huddle
  })
}

test "the huddle creeps downwind, stays compact, and gives everyone a turn" {
  spells = [spell_of(360, each(0.0, 45.0, 100.0, 200.0, 270.0), each(4.0, 15.0), -30.0)]
  finished = simulate(37, spells, 1, _ => {})
  center = finished.huddle.center()
  expect center.length() > 15.0 and center.dot(spells[0].downwind()) > 0.9 * center.length()
  expect finished.huddle.cells.all(cell => cell.center().minus(center).length() < 7.0)
  expect finished.birds.all(bird => bird.walks > 0)
}

test "nobody moves in mild weather, or in a calm" {
  spells = [each(spell_of(60, 270.0, 2.0, 5.0), spell_of(60, 270.0, 0.0, -40.0))]
  expect simulate(19, spells, 1, _ => {}).huddle.cells == Huddle(19).cells
}

test "an hour at 336 watts is 1,209.6 kilojoules, and the chill catches up with it" {
  alone = simulate(1, [spell_of(60, 0.0, 16.0, -22.0)], 1, _ => {}).birds[0]
  expect (alone.heat_lost - 1209.6).abs() < 1e-6 and (alone.chill - 336.0).abs() < 0.01
}

test "a run sends the bird whose chill is worst, and counts its walk" {
  air = air_of(300.0, 14.0, -30.0)
  var state = Run(19, 1), walks = List.filled(19, 0)
  for _ in 0..600 {
    settled = state.huddle.settled()
    chills = state.birds.map(bird => bird.chill)
    state.tick(air)

    if settled.walks.is_empty() and state.huddle.walks is [walk] {
      walks[walk.bird] += 1
      for other, chill in chills {
        expect chill <= chills[walk.bird] or turns.best_walk(settled, other, air) is none
      }
    }
  }

  expect walks.sum() > 50 and state.birds.map(bird => bird.walks) == walks
}

test "a wind from 360 degrees gives the same run as one from 0" {
  expect simulate(37, [spell_of(180, 360.0, 12.0, -30.0)], 1, _ => {}).birds
    == simulate(37, [spell_of(180, 0.0, 12.0, -30.0)], 1, _ => {}).birds
}

test "birds start warm, and a walker feels the wind but shelters nobody" {
  expect Run(19, 1).birds.all(bird => bird.chill == 0.0 and bird.heat_lost == 0.0)

  // While one of two birds walks, the other loses the 336 W that a lone bird would.
  var earlier = Run(2, 1).birds, walking_ticks = 0
  _ = simulate(2, [spell_of(20, 270.0, 16.0, -22.0)], 1, now => {
    if now.huddle.walks is [walk] {
      losses = [0, 1].map(bird => now.birds[bird].heat_lost - earlier[bird].heat_lost)
      expect (losses[1 - walk.bird] - 3.36).abs() < 1e-9 and 2.0 < losses[walk.bird] < 3.0
      walking_ticks += 1
    }

    earlier = now.birds
  })

  expect walking_ticks > 0
}

test "a walker arrives, though the wind turns right around" {
  var state = Run(19, 1)
  while state.huddle.walks.is_empty() { state.tick(air_of(270.0, 16.0, -22.0)) }
  walk = state.huddle.walks[0]
  airs = walk.route[1..].map(_ => air_of(90.0, 30.0, -40.0))
  expect airs.size > 1 and walker_arrives(state, walk, airs)
}

test "each of several walkers takes the whole route that it set off on, a step in every tick" {
  spells = [
    spell_of(10, 270.0, 20.0, -35.0),
    spell_of(1, 0.0, 0.0, -35.0),
    spell_of(10, 90.0, 20.0, -35.0),
  ]
  var ahead = List.filled(60, List<Cell>()), before = Huddle(60).cells, most = 0
  _ = simulate(60, spells, 100, now => {
    starters = now.huddle.walks.filter(walk => ahead[walk.bird].is_empty())
    expect starters.size <= 1
    for walk in starters { ahead[walk.bird] = walk.route }
    most = max(most, ahead.count(route => not route.is_empty()))

    for bird, edit route in ahead {
      expect now.huddle.cells[bird] == if route.is_empty() { before[bird] } else { route.remove(0) }
    }

    before = now.huddle.cells
  })

  expect most > 5
}

test "heat loss goes by the birds that are really standing, and not by where walkers are heading" {
  spells = [spell_of(20, 300.0, 14.0, -30.0)]
  air = Air(spells[0])
  var earlier = Run(37, 1)
  _ = simulate(37, spells, 100, now => {
    standing = cluster_of(now.huddle.cells.filter(cell => earlier.huddle.cells.has(cell)))
    for index, bird in now.birds {
      watts = air.heat_loss(standing, now.huddle.cells[index])
      expect (bird.heat_lost - earlier.birds[index].heat_lost - watts / 100.0).abs() < 1e-9
    }

    earlier = now
  })
}

test "each tick has the weather of its own spell, however long the record is" {
  spells = List.filled_by(each(1, 3, 50), at => Spell {
    minutes: 1 + at % 3,
    wind_from: F64(at * 7),
    wind_speed: F64(at % 5 * 4),
    temperature: F64(-10 - at),
  })

  airs = spells.flat_map(spell => List.filled(spell.minutes * 6, Air(spell)))
  var earlier = Run(7, 1).birds
  finished = simulate(7, spells, 1, now => {
    for index, bird in now.birds {
      watts = airs[now.ticks - 1].heat_loss(now.huddle.standing, now.huddle.cells[index])
      expect (bird.heat_lost - earlier[index].heat_lost - watts / 100.0).abs() < 1e-9
    }

    earlier = now.birds
  })

  expect finished.ticks == airs.size
}

test "in a west wind, 500 birds with 20 walkers keep at least 390 inside at every tick" {
  set_time_limit(120s)

  // A night and a day of this wind are the start of these three days.
  _ = simulate(500, [spell_of(4320, 270.0, 12.0, -35.0)], 20, now => {
    expect List.filled_by(500, bird => now.huddle.role(bird)).count(role => role == :inside) >= 390
  })
}
