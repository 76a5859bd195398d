// Finds where a bird can walk: the empty cells that run around the edge of the others.
part proofs/rim

import ./cluster { Cluster }
import ./hex { Cell, touches }

// The rim is the empty cells that share a side with one of the others.
pub spec fn is_on_rim(cell: Cell, others: Cluster) -> Bool {
  not others.has(cell) and any other in others.cells { touches(cell, other) }
}

// A route goes from cell to touching cell without leaving the rim, and ends where the bird won't
// close off a hole.
pub spec fn is_route(route: [Cell], others: Cluster) -> Bool {
  route.size > 0
    and (every cell in route { is_on_rim(cell, others) })
    and (every at in 1..route.size { touches(route[at - 1], route[at]) })
    and others.has_one_arc(route[route.size - 1])
}

pub type Rim {
  pub readonly others: Cluster,
  pub readonly start: Cell,
  // Each cell that can be reached, nearest first, with the cell before it on a shortest route.
  pub readonly came_from: Map<Cell, Cell>,
}
  claim every cell, previous in @came_from {
    is_on_rim(cell, @others)
      and @came_from.has(previous)
      and (cell == @start or touches(previous, cell))
  }

  // The search missed nothing: no step along the rim leads out of the cells that it found.
  claim @came_from.has(@start)
  claim every cell, _ in @came_from { is_explored(cell, @came_from, @others) }

  // Following `came_from` always leads to an earlier entry, and so to the start.
  claim every cell, previous in @came_from {
    cell == @start or order(@came_from, previous) < order(@came_from, cell)
  }

spec fn is_explored(cell: Cell, came_from: Map<Cell, Cell>, others: Cluster) -> Bool {
  every next: Cell {
    if touches(cell, next) and is_on_rim(next, others) { came_from.has(next) }
  }
}

spec fn order(came_from: Map<Cell, Cell>, cell: Cell) -> Int { came_from.position(cell) else 0 }

// Searches breadth first from `start`.
pub fn Rim.new(take others: Cluster, start: Cell) -> Rim {
  proved require is_on_rim(start, others)
  claim terminates
  claim result.start == start and identical(result.others, old others)

  var came_from = Map<Cell, Cell>(), done = 0
  came_from[start] = start
  while done < came_from.size {
    decreases 6 * others.cells.size - done
    invariant every cell, _ in came_from {
      if order(came_from, cell) < done { is_explored(cell, came_from, others) }
    }

    proof rim_is_finite(came_from, others)
    from = came_from.key_at(done)
    for next in from.neighbors() {
      if not came_from.has(next) and not others.has(next) and others.is_beside(next) {
        came_from[next] = from
      }
    }

    done += 1
  }

  Rim { others, start, came_from }
}

// Whether the bird can reach a cell, and settle there without closing off a hole.
pub spec fn Rim.is_place(self, cell: Cell) -> Bool {
  @came_from.has(cell) and cell != @start and @others.has_one_arc(cell)
}

// Returns the cells where the bird could settle, nearest first.
pub fn Rim.places(self) -> List<Cell> {
  claim every cell: Cell { result.has(cell) == @is_place(cell) }

  @came_from.keys().filter(cell => cell != @start and @others.has_one_arc(cell))
}

// Returns a shortest route along the rim, including both of its ends.
pub fn Rim.route_to(self, place: Cell) -> List<Cell> {
  proved require @is_place(place)
  claim terminates
  claim is_route(result, @others)
  claim result.size >= 2 and result[0] == @start and result[result.size - 1] == place

  var route: List<Cell> = [place]
  while route[0] != @start {
    decreases order(@came_from, route[0])

    route.insert(0, @came_from[route[0]])
  }

  route
}
