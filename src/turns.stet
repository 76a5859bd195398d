// Decides whose turn it is to walk, and where that bird settles. Nothing here aims at fairness: a
// bird only looks for a warmer place for itself.
import ./heat { Air }
import ./huddle { Huddle, Walk }
import ./rim { Rim }

// A bird's chill is the watts that it has been losing lately. Up to this, it's content to stay.
pub const comfortable_chill = 80.0

// A step straight across the wind isn't downwind, whichever way its sine is rounded.
const least_progress = 1e-6

// Returns the walk that a bird would take, or none if it isn't free. Its new place is the warmest
// one downwind, and the nearest of those that are equally warm.
pub fn best_walk(huddle: Huddle, bird: Size, air: Air) -> Walk? {
  proved require bird < huddle.cells.size
  claim if result is some(walk) { walk.bird == bird and huddle.is_possible(walk) }

  // No bird is sent to a colder place than the one it leaves.
  claim if result is some(walk) {
    air.heat_loss(huddle.without(bird), walk.route[walk.route.size - 1])
      < air.heat_loss(huddle.without(bird), huddle.cells[bird])
  }

  if air.spell.is_calm() or not huddle.can_leave(bird) { return none }
  rim = Rim(huddle.without(bird), huddle.cells[bird])
  place = try rim.places()
    .filter(
      cell => cell.center().minus(rim.start.center()).dot(air.spell.downwind()) > least_progress
    )
    .min_by(cell => air.heat_loss(rim.others, cell))
  is_warmer = air.heat_loss(rim.others, place) < air.heat_loss(rim.others, rim.start)
  if is_warmer { Walk { bird, route: rim.route_to(place) } } else { none }
}

// Returns the walk of the coldest free bird, unless that bird is comfortable.
pub fn next_walk(huddle: Huddle, chills: [F64], air: Air) -> Walk? {
  require chills.size == huddle.cells.size
  claim if result is some(walk) {
    huddle.is_possible(walk)
      and best_walk(huddle, walk.bird, air) == walk
      and chills[walk.bird] > 80.0
  }

  // No free bird has a better right to go than the one that's sent.
  claim every bird in 0..chills.size {
    if goes_first(bird, result?.bird, chills) { best_walk(huddle, bird, air) is none }
  }

  var coldest: Walk? = none, worst_chill = comfortable_chill
  for bird, chill in chills {
    invariant worst_chill >= comfortable_chill
    invariant if coldest is some(walk) {
      walk.bird < bird and identical(worst_chill, chills[walk.bird])
    } else {
      identical(worst_chill, comfortable_chill)
    }

    invariant every earlier in 0..bird {
      if goes_first(earlier, coldest?.bird, chills) { best_walk(huddle, earlier, air) is none }
    }

    if chill > worst_chill and best_walk(huddle, bird, air) is some(walk) {
      coldest = walk
      worst_chill = chill
    }
  }

  coldest
}

// Whether a bird is colder than the one that's sent, or as cold with a lower number. If none is
// sent, it's whether the bird is cold at all. The 80 W is from the notes, so that it checks the
// constant.
pub spec fn goes_first(bird: Int, sent: Size?, chills: [F64]) -> Bool {
  chill = chills.get(bird) else return false
  rival = sent else return chill > 80.0
  chills.get(rival) is some(rival_chill)
    and (chill > rival_chill or (chill == rival_chill and bird < rival))
}
