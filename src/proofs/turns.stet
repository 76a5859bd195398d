// The terms that claims and tests use to say whose turn it is. A run calls none of them.
part of turns

// Returns a bird's planned walk, or none if it isn't free. A bird that has to give way tries no
// other place or route. Keep this apart from `next_walk`, which is proved to agree with it.
pub fn free_walk(huddle: Huddle, bird: Size, air: Air) -> Walk? {
  proved require bird < huddle.cells.size
  claim result
    == if best_walk(huddle, bird, air) is some(walk)
        and not four_neighbor_rule_applies(huddle, bird)
        and huddle.has_room_for(walk) {
          walk
        } else {
          none
        }

  // A bird only gives way to walkers.
  claim if huddle.walks.is_empty() { result == best_walk(huddle, bird, air) }

  if four_neighbor_rule_applies(huddle, bird) { return none }
  walk = try best_walk(huddle, bird, air)
  if huddle.has_room_for(walk) { walk } else { none }
}

// Whether a bird could leave this cell of the planned huddle, but would find no warmer place.
pub fn is_dead_end(planned: Cluster, cell: Cell, air: Air) -> Bool {
  planned.has_one_arc(cell) and warmer_place(Rim(planned.without(cell), cell), air) is none
}

// Whether a bird is colder than the one that's sent, or as cold with a lower number. If none is
// sent, it's whether the bird is cold at all. The 80 W is from the README, so that it checks the
// constant.
pub spec fn goes_first(bird: Int, sent: Size?, chills: [F64]) -> Bool {
  chill = chills.get(bird) else return false
  rival = sent else return chill > 80.0
  chills.get(rival) is some(rival_chill)
    and (chill > rival_chill or (chill == rival_chill and bird < rival))
}
