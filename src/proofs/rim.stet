part of rim

// The search ends, because each cell that it finds is one of the six around some bird.
proof fn rim_is_finite(came_from: Map<Cell, Cell>, others: Cluster) {
  require every cell, _ in came_from { is_on_rim(cell, others) }
  claim came_from.size <= 6 * others.cells.size

  pigeonhole(came_from.keys(), cell => (cell.q, cell.r), around(others.cells.keys()))
}

// These are plain pairs, since a Cell's coordinates could overflow.
spec fn around(cells: [Cell]) -> [(Int, Int)] {
  claim result.size == 6 * cells.size
  claim every cell in cells {
    every other: Cell {
      if touches(other, cell) { result.has((other.q, other.r)) }
    }
  }

  Cell { q, r } = cells.last() else return []
  around(cells[..cells.size - 1])
    + [(q + 1, r), (q, r + 1), (q - 1, r + 1), (q - 1, r), (q, r - 1), (q + 1, r - 1)]
}

// The search finds each cell of any route that a bird could take.
pub proof fn finds_every_route(rim: Rim, route: [Cell], at: Int) {
  require is_route(route, rim.others), route[0] == rim.start, 0 <= at < route.size
  claim rim.came_from.has(route[at])

  if at > 0 { finds_every_route(rim, route, at - 1) }
}
