part of procession

// Once every walker has stepped, the rest of each walk is as clear as it was, and a tick nearer.
pub proof fn clear_after_step(standing: Cluster, before: [Walk], after: [Walk]) {
  require are_clear(standing, before), after.size == before.size
  require every at, walk in after { is_one_further(before[at], walk) }
  claim are_clear(standing, after)

  prove every at, walk in after {
    walk.place() == before[at].place() and walk.route.size == before[at].route.size - 1
  }

  prove every at, walk in after {
    every tick in 1..walk.route.size { is_clear_step(standing, after, walk, tick) }
  } by {
    prove is_clear_step(standing, before, before[at], tick + 1)
    prove every index, other in after {
      position(other, tick) == position(before[index], tick + 1)
        and position(other, tick - 1) == position(before[index], tick)
    }
  }

  prove every at in 0..after.size { closes_no_hole(standing, after, at) } by {
    prove closes_no_hole(standing, before, at)
    prove every cell: Cell {
      stands_first(standing, after, at, cell) == stands_first(standing, before, at, cell)
    }
  }
}

// The others already counted on the first walker to arrive standing in its place.
pub proof fn clear_after_settling(
  standing: Cluster,
  walks: [Walk],
  first: Int,
  wider: Cluster,
  rest: [Walk],
) {
  require 0 <= first < walks.size and walks[first].has_arrived()
  require every at in 0..first { not walks[at].has_arrived() }
  require every at, walk in walks { at == first or walk.bird != walks[first].bird }
  require every cell: Cell {
    wider.has(cell) == (cell == walks[first].place() or standing.has(cell))
  }

  require are_clear(standing, walks), rest == walks.without(first)
  claim are_clear(wider, rest)

  prove every at, walk in walks {
    at == first or walk == rest[if at < first { at } else { at - 1 }]
  }

  prove every at, walk in rest {
    every tick in 1..walk.route.size { is_clear_step(wider, rest, walk, tick) }
  } by {
    prove walk == walks[if at < first { at } else { at + 1 }]
    prove is_clear_step(standing, walks, walk, tick)
    prove position(walks[first], tick) != position(walk, tick)
  }

  prove every at in 0..rest.size { closes_no_hole(wider, rest, at) } by {
    was_at = if at < first { at } else { at + 1 }
    prove closes_no_hole(standing, walks, was_at)
    prove every cell: Cell {
      stands_first(wider, rest, at, cell) == stands_first(standing, walks, was_at, cell)
    }
  }
}

// A route along the rim is clear if nobody else is walking.
pub proof fn clear_alone(standing: Cluster, planned: Cluster, walks: [Walk]) {
  require walks.size == 1 and is_route(walks[0].route, planned)
  require every cell: Cell { standing.has(cell) == planned.has(cell) }
  claim are_clear(standing, walks)

  prove every cell: Cell { stands_first(standing, walks, 0, cell) == standing.has(cell) }
  prove closes_no_hole(standing, walks, 0)
}
