// Slow and obvious geometry on plain lists, for tests to compare the real code with.
import ./cluster { Cluster }
import ./hex { Cell }

pub fn are_adjacent(a: Cell, b: Cell) -> Bool {
  dq = a.q - b.q
  dr = a.r - b.r
  dq.abs() + dr.abs() + (dq + dr).abs() == 2
}

pub fn is_one_piece(cells: [Cell]) -> Bool {
  first = cells.first() else return false
  var reached: List<Cell> = [first], done = 0
  while done < reached.size {
    from = reached[done]
    for cell in cells {
      if are_adjacent(from, cell) { reached.push_unique(cell) }
    }

    done += 1
  }

  reached.size == cells.size
}

// The cells may come in any order, so long as they're in one piece.
pub fn cluster_of(cells: [Cell]) -> Cluster {
  require is_one_piece(cells)

  var cluster = Cluster.new(cells[0])
  while cluster.cells.size < cells.size {
    for cell in cells {
      if cluster.is_beside(cell) { cluster.add(cell) }
    }
  }

  cluster
}

pub fn neighbor_count(cells: [Cell], cell: Cell) -> Int {
  cells.count(other => are_adjacent(cell, other))
}

// The fewest steps from one cell to another, through empty cells that are beside the others.
pub fn steps_around(others: [Cell], start: Cell, goal: Cell) -> Int {
  edge = others.flat_map(cell => copy cell.neighbors()[..]).filter(cell => not others.has(cell))
  var reached: List<Cell> = [start]
  for steps in 0..edge.size {
    if reached.has(goal) { return steps }
    reached = Set.of(edge.filter(cell => neighbor_count(reached, cell) > 0) + reached).keys()
  }

  panic("the goal can't be reached")
}

// A connected shape has no holes if cells - touching pairs + touching triples is 1, by Euler.
pub fn has_holes(cells: [Cell]) -> Bool {
  var pairs = 0, triples = 0
  for i, a in cells {
    near = cells[..i].filter(b => are_adjacent(a, b))
    pairs += near.size
    for j, b in near { triples += neighbor_count(near[..j], b) }
  }

  cells.size - pairs + triples != 1
}

expect has_holes(hex.disk(1)[1..]) and not has_holes(hex.disk(2))
expect not is_one_piece([Cell { q: 0, r: 0 }, Cell { q: 1, r: 1 }])
