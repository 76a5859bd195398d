// Finds where a bird can walk: the empty cells that run around the edge of the others.
import ./cluster { Cluster }
import ./hex { Cell, touches }

// A route goes from cell to touching cell, avoids the others, and ends beside one of them.
pub spec fn is_route(route: [Cell], others: Cluster) -> Bool {
  route.size > 0
    and (every cell in route { not others.has(cell) })
    and (every at in 1..route.size { touches(route[at - 1], route[at]) })
    and (any other in others.cells { touches(route[route.size - 1], other) })
}

pub type Rim {
  pub readonly others: Cluster,
  pub readonly start: Cell,
  // Each cell that can be reached, nearest first, with the cell before it on a shortest route.
  pub readonly came_from: Map<Cell, Cell>,
}
  claim every cell, previous in @came_from {
    not @others.has(cell)
      and @came_from.has(previous)
      and (cell == @start or touches(previous, cell))
      and (cell == @start or any other in @others.cells { touches(cell, other) })
  }

// Searches breadth first from the empty cell `start`.
pub fn Rim.new(take others: Cluster, start: Cell) -> Rim {
  proved require not others.has(start)
  claim result.start == start and identical(result.others, old others)

  var came_from = Map<Cell, Cell>(), done = 0
  came_from[start] = start
  while done < came_from.size {
    from = came_from.key_at(done)
    for next in from.neighbors() {
      if not came_from.has(next) and not others.has(next) and others.is_beside(next) {
        came_from[next] = from
      }
    }

    done += 1
  }

  Rim { others, start, came_from }
}

// Returns the cells where the bird could settle without closing off a hole, nearest first.
pub fn Rim.places(self) -> List<Cell> {
  claim every place in result { @came_from.has(place) and place != @start }

  @came_from.keys().filter(cell => cell != @start and @others.has_one_arc(cell))
}

// Returns a shortest route along the rim, including both of its ends.
pub fn Rim.route_to(self, place: Cell) -> List<Cell> {
  proved require @came_from.has(place) and place != @start
  claim is_route(result, @others)
  claim result.size >= 2 and result[0] == @start and result[result.size - 1] == place

  var route: List<Cell> = [place]
  while route[0] != @start { route.insert(0, @came_from[route[0]]) }

  route
}
