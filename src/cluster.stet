// A set of cells that's always in one piece. A huddle has one for the birds that are standing, and
// one for where they'll all be once every walker has settled.
import ./hex { Cell, touches }

// A way to divide the grid in two: these cells, and all the others.
pub spec data Split { left: SpecSet<Cell> }

// Whether a split leaves every pair of touching cells on the same side.
pub spec fn parts_no_neighbors(split: Split, cells: Set<Cell>) -> Bool {
  every a in cells {
    every b in cells {
      if touches(a, b) { split.left.has(a) == split.left.has(b) }
    }
  }
}

pub spec fn is_on_one_side(split: Split, cells: Set<Cell>) -> Bool {
  every a in cells {
    every b in cells { split.left.has(a) == split.left.has(b) }
  }
}

// Cells are connected if they can't be divided into two groups that don't touch.
pub spec fn is_connected(cells: Set<Cell>) -> Bool {
  every split: Split {
    if parts_no_neighbors(split, cells) { is_on_one_side(split, cells) }
  }
}

pub type Cluster { pub readonly cells: Set<Cell> }
  claim is_connected(@cells)

pub fn Cluster.new(first: Cell) -> Cluster {
  claim every cell: Cell { result.has(cell) == (cell == first) }

  Cluster { cells: Set.of([first]) }
}

pub fn Cluster.has(self, cell: Cell) -> Bool { @cells.has(cell) }

// Whether a cell shares a side with one of the cluster's.
pub fn Cluster.is_beside(self, cell: Cell) -> Bool {
  claim result == any other in @cells { touches(cell, other) }

  cell.neighbors().any(neighbor => @has(neighbor))
}

// How many of a cell's six sides have no neighbor.
pub fn Cluster.open_sides(self, cell: Cell) -> Int {
  claim (result == 0) == every other: Cell {
    if touches(cell, other) { @has(other) }
  }

  cell.neighbors().count(neighbor => not @has(neighbor))
}

// Whether a cell's neighbors form one unbroken arc, which doesn't go all the way around. Emptying
// such a cell can't split the cluster, and filling it can't close off a hole. In a cluster with no
// holes, emptying any other cell on the edge would split it.
pub fn Cluster.has_one_arc(self, cell: Cell) -> Bool {
  ring = cell.neighbors()
  is_one_arc([
    @has(ring[0]),
    @has(ring[1]),
    @has(ring[2]),
    @has(ring[3]),
    @has(ring[4]),
    @has(ring[5]),
  ])
}

pub fn is_one_arc(filled: [Bool; 6]) -> Bool {
  var arcs = 0
  for side in 0..6 {
    if filled[side] and not filled[(side + 1) % 6] { arcs += 1 }
  }

  arcs == 1
}

pub fn Cluster.add(edit self, cell: Cell) {
  proved require any other in @cells { touches(cell, other) }
  claim every other: Cell { @has(other) == (other == cell or (old self).has(other)) }

  @cells.add(cell)
}

pub fn Cluster.remove(edit self, cell: Cell) {
  proved require @has_one_arc(cell)
  claim every other: Cell { @has(other) == (other != cell and (old self).has(other)) }

  ring = cell.neighbors()
  spec before = @cells
  @cells.swap_remove(cell)
  prove every split: Split {
    if parts_no_neighbors(split, @cells) { is_on_one_side(split, @cells) }
  } by {
    prove every a in ring {
      every b in ring {
        if before.has(a) and before.has(b) { split.left.has(a) == split.left.has(b) }
      }
    }

    put_back(split, before, @cells, cell)
  }
}

pub fn Cluster.without(self, cell: Cell) -> Cluster {
  proved require @has_one_arc(cell)
  claim every other: Cell { result.has(other) == (other != cell and @has(other)) }

  var rest = copy self
  rest.remove(cell)
  rest
}

// If a removed cell's neighbors are all on one side of a split, the cell can be put back on that
// side. That gives a split of the connected cells from before, which can't have divided them.
proof fn put_back(split: Split, before: Set<Cell>, after: Set<Cell>, cell: Cell) {
  require is_connected(before), parts_no_neighbors(split, after)
  require every other: Cell { after.has(other) == (other != cell and before.has(other)) }
  require every a in after {
    every b in after {
      if touches(cell, a) and touches(cell, b) { split.left.has(a) == split.left.has(b) }
    }
  }

  claim is_on_one_side(split, after)

  is_left = any other in after { touches(cell, other) and split.left.has(other) }
  wider = Split { left: if is_left { split.left.with_key(cell) } else { split.left.without(cell) } }
  prove parts_no_neighbors(wider, before)

  // This is where being connected before is used.
  prove is_on_one_side(wider, before)
}

// The definition isn't true of everything: a cell that touches none of the others breaks it.
pub proof fn stray_cell_disconnects(cells: Set<Cell>, stray: Cell, other: Cell) {
  require cells.has(stray), cells.has(other), stray != other
  require every cell in cells { not touches(stray, cell) }
  claim not is_connected(cells)

  split = Split { left: SpecSet<Cell>().with_key(stray) }
  prove parts_no_neighbors(split, cells) and not is_on_one_side(split, cells)
}
