part of rim

// The search ends, because each cell that it finds is one of the six around some bird.
proof fn rim_is_finite(came_from: Map<Cell, Cell>, others: Cluster) {
  require every cell, _ in came_from { is_on_rim(cell, others) }
  claim came_from.size <= 6 * others.cells.size

  pigeonhole(came_from.keys(), cell => (cell.q, cell.r), around(others.cells.keys()))
}

// These are plain pairs, since a Cell's coordinates could overflow.
spec fn around(cells: [Cell]) -> [(Int, Int)] {
  claim result.size == 6 * cells.size
  claim every cell in cells {
    every other: Cell {
      if touches(other, cell) { result.has((other.q, other.r)) }
    }
  }

  Cell { q, r } = cells.last() else return []
  around(cells[..cells.size - 1])
    + [(q + 1, r), (q, r + 1), (q - 1, r + 1), (q - 1, r), (q, r - 1), (q + 1, r - 1)]
}
