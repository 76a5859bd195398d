// Decides whose turn it is to walk, and where that bird settles. Nothing here aims at fairness: a
// bird only looks for a warmer place for itself.
part proofs/turns

import ./cluster { Cluster }
import ./dead_ends { DeadEnds }
import ./heat { Air }
import ./hex { Cell }
import ./huddle { Huddle }
import ./procession { Walk }
import ./rim { Rim, finds_every_route }

// A bird's chill is the watts that it has been losing lately. Up to this, it's content to stay.
pub const comfortable_chill = 80.0

// A step straight across the wind isn't downwind, whichever way its sine is rounded.
const least_progress = 1e-6

fn is_downwind(from: Cell, to: Cell, air: Air) -> Bool {
  to.center().minus(from.center()).dot(air.spell.downwind()) > least_progress
}

// Returns the walk that a bird plans, if it has one, in the huddle as it will be once every walker
// has settled. Its new place is the warmest one downwind, and the nearest of those that are equally
// warm.
pub fn best_walk(huddle: Huddle, bird: Size, air: Air) -> Walk? {
  proved require bird < huddle.cells.size
  claim if result is some(walk) { walk.bird == bird and huddle.is_possible(walk) }

  // A bird only sets off in a wind, for a place that's downwind and warmer than the one it leaves.
  spec start = huddle.cells[bird]
  claim if result is some(walk) {
    air.spell.wind_speed != 0.0
      and is_downwind(start, walk.place(), air)
      and air.heat_loss(huddle.without(bird), walk.place())
        < air.heat_loss(huddle.without(bird), start)
  }

  // No route leads to a place downwind that's warmer than where the bird ends up, even if it stays.
  claim if air.spell.wind_speed != 0.0 and huddle.can_leave(bird) {
    every other: Walk {
      if other.bird == bird
          and huddle.is_possible(other)
          and is_downwind(start, other.place(), air) {
        not (air.heat_loss(huddle.without(bird), other.place()) < air.heat_loss(
          huddle.without(bird),
          if result is some(walk) { walk.place() } else { start },
        ))
      }
    }
  }

  claim if air.spell.wind_speed != 0.0 and huddle.can_leave(bird) {
    (result is none) == is_dead_end(huddle.planned, start, air)
  }

  if air.spell.is_calm() or not huddle.can_leave(bird) { return none }
  rim = Rim(huddle.without(bird), huddle.cells[bird])
  prove every other: Walk {
    if other.bird == bird and huddle.is_possible(other) {
      rim.is_place(other.place()) or other.place() == start
    }
  } by {
    finds_every_route(rim, other.route, other.route.size - 1)
  }

  place = try warmer_place(rim, air)
  Walk { bird, route: rim.route_to(place) }
}

// Returns the warmest place downwind, if it's warmer than the start. The nearest wins a tie.
fn warmer_place(rim: Rim, air: Air) -> Cell? {
  claim if result is some(place) {
    rim.is_place(place)
      and is_downwind(rim.start, place, air)
      and air.heat_loss(rim.others, place) < air.heat_loss(rim.others, rim.start)
  }

  claim every cell: Cell {
    if rim.is_place(cell) and is_downwind(rim.start, cell, air) {
      not (air.heat_loss(rim.others, cell) < air.heat_loss(rim.others, result else rim.start))
    }
  }

  places = rim.places().filter(cell => is_downwind(rim.start, cell, air))
  var warmest: Cell? = none, least_loss = air.heat_loss(rim.others, rim.start)
  for at, cell in places {
    invariant identical(least_loss, air.heat_loss(rim.others, warmest else rim.start))
    invariant if warmest is some(place) {
      places.has(place) and least_loss < air.heat_loss(rim.others, rim.start)
    }

    invariant every earlier in 0..at {
      not (air.heat_loss(rim.others, places[earlier]) < least_loss)
    }

    loss = air.heat_loss(rim.others, cell)
    if loss < least_loss {
      warmest = cell
      least_loss = loss
    }
  }

  warmest
}

// While any bird is walking, one with four or more neighbors in the planned huddle gives way. It
// would leave a notch, and a procession of such birds would deepen those until the huddle
// unraveled.
fn four_neighbor_rule_applies(huddle: Huddle, bird: Size) -> Bool {
  not huddle.walks.is_empty()
    and huddle.cells[bird].neighbors().count(side => huddle.planned.has(side)) >= 4
}

// Returns the walk of the coldest free bird, unless that bird is comfortable.
pub fn next_walk(huddle: Huddle, chills: [F64], air: Air, edit dead_ends: DeadEnds) -> Walk? {
  require chills.size == huddle.cells.size
  proved require dead_ends.are_up_to_date(huddle.planned)
  claim dead_ends.are_up_to_date(huddle.planned)
  claim if result is some(walk) {
    huddle.is_possible(walk)
      and free_walk(huddle, walk.bird, air) == walk
      and chills[walk.bird] > 80.0
  }

  // No free bird has a better right to go than the one that's sent.
  claim every bird in 0..chills.size {
    if goes_first(bird, result?.bird, chills) { free_walk(huddle, bird, air) is none }
  }

  if air.spell.is_calm() { return none }

  // Planning is slow, so no bird plans until all those ahead of it have had their chance.
  queue = coldest_first(huddle, chills)
  for at, bird in queue {
    invariant every earlier in 0..at { free_walk(huddle, queue[earlier], air) is none }

    if four_neighbor_rule_applies(huddle, bird) { continue }
    walk = dead_ends.best_walk(huddle, bird, air) else continue
    if huddle.has_room_for(walk) { return walk }
  }

  none
}

// Returns the cold birds that can leave. Those that are equally cold stay in order of their
// numbers.
fn coldest_first(huddle: Huddle, chills: [F64]) -> List<Size> {
  proved require chills.size == huddle.cells.size
  claim every bird in result {
    bird < chills.size and chills[bird] > 80.0 and huddle.can_leave(bird)
  }

  claim every bird in 0..chills.size {
    if chills[bird] > 80.0 and huddle.can_leave(bird) { result.has(bird) }
  }

  claim every a, first in result {
    every b, second in result {
      if a <= b { not goes_first(second, first, chills) }
    }
  }

  var cold = List<Size>()
  for bird, chill in chills {
    invariant every other in cold {
      other < bird and chills[other] > 80.0 and huddle.can_leave(other)
    }

    invariant every other in 0..bird {
      if chills[other] > 80.0 and huddle.can_leave(other) { cold.has(other) }
    }

    invariant every a, first in cold {
      every b, second in cold {
        if a < b { first < second }
      }
    }

    if chill > comfortable_chill and huddle.can_leave(bird) { cold.push(bird) }
  }

  cold.sorted_by(bird => -chills[bird])
}
