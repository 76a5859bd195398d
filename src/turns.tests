import random
import ./plain_grid { cluster_of, has_holes, is_one_piece, neighbor_count, steps_around }
import ./plain_walks { Mishap, first_mishap, planned_cells }
import ./run
import ./sample_weather { air_of }
import ./weather { Spell }

fn first_walk(huddle: Huddle, chills: [F64], air: Air) -> Walk? {
  var dead_ends = DeadEnds()
  next_walk(huddle, chills, air, edit dead_ends)
}

// Seven comfortable birds, but for those in these cells.
fn walk_of_seven(cold: [(Cell, F64)], air: Air) -> Walk? {
  huddle = Huddle(7)
  chills = huddle.cells.map(cell => cold.first_where(pair => pair.0 == cell)?.1 else 0.0)
  first_walk(huddle, chills, air)
}

const west = Cell { q: -1, r: 0 }
const north_west = Cell { q: 0, r: -1 }

test "the coldest bird on the edge walks to the sheltered side" {
  cold = [(hex.origin, 300.0), (west, 200.0), (north_west, 150.0)]
  walk = walk_of_seven(cold, air_of(270.0, 12.0)) else panic("somebody walks")
  expect walk.route[0] == west and walk.route[walk.route.size - 1].center().x > 1.0
}

test "a colder bird that's already in the lee doesn't hold up the others" {
  cold = [(Cell { q: 1, r: 0 }, 300.0), (north_west, 150.0)]
  expect walk_of_seven(cold, air_of(270.0, 12.0))?.route.first() == north_west
}

test "nobody walks if everyone is comfortable, or if there's no sheltered side" {
  expect walk_of_seven([(west, comfortable_chill)], air_of(270.0, 12.0)) is none
  expect walk_of_seven([(west, 200.0)], air_of(270.0, 0.0)) is none
}

test "a bird is comfortable at 80 watts, and no more" {
  expect walk_of_seven([(west, 80.0)], air_of(270.0, 12.0)) is none
  expect walk_of_seven([(west, 80.000001)], air_of(270.0, 12.0))?.route.first() == west
}

test "of equally cold birds, the lowest number goes" {
  huddle = Huddle(19)
  air = air_of(F64(each(0..12) * 30), 12.0)
  free = List.filled_by(19, bird => bird).filter(bird => best_walk(huddle, bird, air) is not none)
  expect free.size > 1 and first_walk(huddle, List.filled(19, 150.0), air)?.bird == free[0]
}

// Watts that are this close differ only by the rounding of the arithmetic.
const rounding_error = 1e-9

data Choice { loss: F64, steps: Int }

// The lowest heat loss that a bird could get by moving, and the fewest steps that get it, found by
// trying every cell nearby.
fn plain_choice(huddle: Huddle, bird: Size, air: Air) -> Choice? {
  if huddle.walks.any(walk => walk.bird == bird) { return none }
  start = huddle.cells[bird]
  planned = planned_cells(huddle)
  others = planned.filter(cell => cell != start)
  if neighbor_count(others, start) == 6 or not is_one_piece(others) { return none }
  standing = cluster_of(others)
  warmer = Set.of(others.flat_map(cell => copy cell.neighbors()[..]))
    .keys()
    .filter(cell => not planned.has(cell) and not has_holes(others + [cell]))
    .filter(cell => cell.center().minus(start.center()).dot(air.spell.downwind()) > 0.001)
    .filter(cell => air.heat_loss(standing, cell) < air.heat_loss(standing, start) - rounding_error)
  loss = try warmer.map(cell => air.heat_loss(standing, cell)).min_by(watts => watts)
  steps = try warmer
    .filter(cell => air.heat_loss(standing, cell) < loss + rounding_error)
    .map(cell => steps_around(others, start, cell))
    .min()
  Choice { loss, steps }
}

fn expect_plain_choices(huddle: Huddle, air: Air) {
  for bird in 0..huddle.cells.size {
    choice = best_walk(huddle, bird, air).map(walk => Choice {
      loss: air.heat_loss(huddle.without(bird), walk.route[walk.route.size - 1]),
      steps: walk.route.size - 1,
    })

    expect choice == plain_choice(huddle, bird, air)
  }
}

fn after_walking(take huddle: Huddle) -> Huddle {
  while not huddle.walks.is_empty() {
    huddle.step()
    huddle.settle()
  }

  huddle
}

test "every bird's choice matches a search of all the cells, as the wind veers" {
  count = each(1, 2, 3, 6, 12, 20)
  var rng = random.new(u64(count)), huddle = Huddle(count)
  for _ in 0..40 {
    air = air_of(F64(rng.below(24) * 15), F64(1 + rng.below(25)))
    expect_plain_choices(huddle, air)

    chills = List.filled_by(count, _ => rng.float() * 300.0)
    if first_walk(huddle, chills, air) is some(walk) { huddle.send(walk) }
    huddle = after_walking(huddle)
  }
}

// Birds that seek warmth keep the huddle round, so these walk to any place at all.
test "in a ragged huddle, every bird that could safely leave can, and makes the best choice" {
  var rng = random.new(each(1, 2, 3)), huddle = Huddle(19), in_notches = 0
  for _ in 0..40 {
    for bird, cell in huddle.cells {
      others = huddle.cells.filter(other => other != cell)
      neighbors = neighbor_count(others, cell)
      expect huddle.can_leave(bird) == (neighbors < 6 and is_one_piece(others))
      if neighbors == 5 { in_notches += 1 }
    }

    expect_plain_choices(huddle, air_of(F64(rng.below(360)), 12.0))

    walker = rng.below(19)
    if not huddle.can_leave(walker) { continue }
    rim = Rim(huddle.without(walker), huddle.cells[walker])
    places = rim.places()
    huddle.send(Walk { bird: walker, route: rim.route_to(places[rng.below(places.size)]) })
    huddle = after_walking(huddle)
  }

  expect in_notches > 0
}

// In these runs, birds once walked to the mirror image of their own place, or of a nearer one.
test "a steady wind along a line of the grid makes ties, and rounding doesn't settle them" {
  (count, wind_from) = each((7, 180.0), (19, 30.0), (37, 300.0))
  air = air_of(wind_from, 12.0)
  var state = run.Run(count, 1)
  for _ in 0..400 {
    state.tick(air)
    settled = state.huddle.settled()
    if settled.walks.is_empty() { expect_plain_choices(settled, air) }
  }
}

test "in nearly still air, birds that found no place go as soon as one turns up" {
  (count, walker_limit) = (each(19, 37, 61), each(1, 2, 5))
  var rng = random.new(u64(count + walker_limit)), state = run.Run(count, walker_limit)
  var spell = Spell { minutes: 1, wind_from: 270.0, wind_speed: 0.2, temperature: -45.0 }
  var stalls = 0, starts = 0
  for _ in 0..150 {
    // One reading changes at a time, so that none can be overlooked.
    match rng.below(3) {
      0 => spell.wind_from = F64(rng.below(360))
      1 => spell.wind_speed = [0.01, 0.1, 0.3, 3.0][rng.below(4)]
      else => spell.temperature = [-90.0, -45.0, 38.0][rng.below(3)]
    }

    air = Air(spell)
    for _ in 0..20 {
      settled = state.huddle.settled()
      chills = state.birds.map(bird => bird.chill)
      coldest_free = List
        .filled_by(count, bird => bird)
        .filter(bird => settled.walks.size < walker_limit and chills[bird] > 80.0)
        .sorted_by(bird => (-chills[bird], bird))
        .first_where(bird => free_walk(settled, bird, air) is not none)

      state.tick(air)
      expect state.huddle.walks.get(settled.walks.size)?.bird == coldest_free
      if coldest_free is not none { starts += 1 }
      if state.huddle.walks.is_empty() and chills.any(chill => chill > 80.0) { stalls += 1 }
    }
  }

  expect starts > 10 and stalls > 10
}

type Verdict = free | would_split | blocked(Mishap)

// Whether there's room for a bird to set off, found by playing out its plan along with the walks
// under way.
fn plain_verdict(huddle: Huddle, plan: Walk) -> Verdict {
  walks = huddle.walks + [plan]
  standing = huddle.cells.filter(cell => not walks.any(walk => walk.route[0] == cell))
  if not is_one_piece(standing) { return :would_split }
  if first_mishap(standing, walks) is some(mishap) { :blocked(mishap) } else { :free }
}

test "with several walkers, birds plan, give way and set off as a plain search says" {
  (count, walker_limit) = (each(2, 3, 4, 7, 12, 19), each(2, 3, 100))
  var rng = random.new(u64(count + walker_limit)), state = run.Run(count, walker_limit)
  for _ in 0..15 {
    air = air_of(F64(rng.below(24) * 15), F64(5 + rng.below(25)))
    for _ in 0..12 {
      settled = state.huddle.settled()
      expect_plain_choices(settled, air)

      chills = state.birds.map(bird => bird.chill)
      coldest_free = List
        .filled_by(count, bird => bird)
        .filter(bird => chills[bird] > 80.0)
        .filter(bird => {
          settled.walks.is_empty()
            or neighbor_count(planned_cells(settled), settled.cells[bird]) < 4
        })
        .sorted_by(bird => (-chills[bird], bird))
        .filter_map(bird => best_walk(settled, bird, air))
        .first_where(plan => plain_verdict(settled, plan) == :free)
      var walks = copy settled.walks
      if walks.size < walker_limit and coldest_free is some(plan) { walks.push(plan) }

      state.tick(air)
      expect state.huddle.walks == walks.map(walk => Walk { ..walk, route: walk.route[1..] })
    }
  }
}

// These birds walk to any place at all, as holes are hardly ever at stake in a round huddle.
test "in a ragged huddle, a walk lacks room for each of the reasons, and for no other" {
  var rng = random.new(each(1, 2, 3)), huddle = Huddle(19), seen = Set<Verdict>()
  for _ in 0..1000 {
    huddle.settle()
    var free_plans = List<Walk>()
    for bird, cell in huddle.cells {
      if not huddle.can_leave(bird) { continue }
      rim = Rim(huddle.without(bird), cell)
      places = rim.places()
      plan = Walk { bird, route: rim.route_to(places[rng.below(places.size)]) }
      verdict = plain_verdict(huddle, plan)
      expect huddle.has_room_for(plan) == (verdict == :free)
      seen.add(verdict)
      if verdict == :free { free_plans.push(plan) }
    }

    if rng.choice(free_plans) is some(plan) { huddle.send(plan) }
    huddle.step()
  }

  expect seen == Set.of(Mishap.all.map(mishap => Verdict.blocked(mishap)) + [:free, :would_split])
}
