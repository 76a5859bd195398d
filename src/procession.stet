// Looks ahead at the walks that are under way, to see whether they get in each other's way. Ticks
// are counted from now, so the next step is taken in tick 1. Walks are listed in the order they
// began.
part proofs/procession

import ./cluster { Cluster, is_one_arc }
import ./hex { Cell, touches }
import ./rim { is_route }

// The route begins with the cell that the bird is in now, and ends with its new place.
pub data Walk { bird: Size, route: List<Cell> } where route.size > 0

pub fn Walk.place(self) -> Cell { @route[@route.size - 1] }

pub fn Walk.has_arrived(self) -> Bool { @route.size == 1 }

// A walker settles at the start of the tick after its last step.
fn Walk.stands_in(self, tick: Int) -> Bool { @route.size <= tick }

fn Walk.cell_after(self, tick: Size) -> Cell { @route[min(tick, @route.size - 1)] }

// The same bird is on the same route, and has one cell fewer to go.
pub spec fn is_one_further(before: Walk, after: Walk) -> Bool {
  after.bird == before.bird and after.route == before.route[1..]
}

// Where a walker is at the end of a tick.
pub spec fn position(walk: Walk, tick: Int) -> Cell {
  if 0 <= tick < walk.route.size { walk.route[tick] } else { walk.place() }
}

// A step goes into a cell that was empty when the tick began, and that no other walker enters. It
// ends beside a bird that's standing in that tick.
pub spec fn is_clear_step(standing: Cluster, walks: [Walk], walk: Walk, tick: Int) -> Bool {
  cell = position(walk, tick)
  not standing.has(cell)
    and (every other in walks {
      other.bird == walk.bird
        or (position(other, tick - 1) != cell and position(other, tick) != cell)
    })
    and ((any bird in standing.cells { touches(cell, bird) })
      or any other in walks { other.route.size <= tick and touches(cell, other.place()) })
}

// Whether a bird stands in a cell by the time that the walker at this position in the list settles.
pub spec fn stands_first(standing: Cluster, walks: [Walk], at: Int, cell: Cell) -> Bool {
  standing.has(cell)
    or (walks.get(at) is some(walk) and any index, other in walks {
      other.place() == cell
        and (other.route.size < walk.route.size
          or (other.route.size == walk.route.size and index < at))
    })
}

pub spec fn closes_no_hole(standing: Cluster, walks: [Walk], at: Int) -> Bool {
  walk = walks.get(at) else return false
  ring = walk.place().neighbors()
  is_one_arc([
    stands_first(standing, walks, at, ring[0]),
    stands_first(standing, walks, at, ring[1]),
    stands_first(standing, walks, at, ring[2]),
    stands_first(standing, walks, at, ring[3]),
    stands_first(standing, walks, at, ring[4]),
    stands_first(standing, walks, at, ring[5]),
  ])
}

// Every walk can be finished as planned, if nobody else sets off.
pub spec fn are_clear(standing: Cluster, walks: [Walk]) -> Bool {
  (every walk in walks {
    every tick in 1..walk.route.size { is_clear_step(standing, walks, walk, tick) }
  }) and every at in 0..walks.size { closes_no_hole(standing, walks, at) }
}

pub fn can_finish(standing: Cluster, walks: [Walk]) -> Bool {
  claim result == are_clear(standing, walks)

  // The latest walk is the likeliest to be blocked.
  for at, walk in reverse walks {
    for tick in 1..walk.route.size {
      if not can_step(standing, walks, walk, tick) { return false }
    }

    if not can_settle(standing, walks, at) { return false }
  }

  true
}

fn can_step(standing: Cluster, walks: [Walk], walk: Walk, tick: Size) -> Bool {
  proved require 1 <= tick < walk.route.size
  claim result == is_clear_step(standing, walks, walk, tick)

  cell = walk.route[tick]
  is_taken = standing.has(cell) or walks.any(other => {
    other.bird != walk.bird
      and (other.cell_after(tick - 1) == cell or other.cell_after(tick) == cell)
  })

  not is_taken
    and (standing.is_beside(cell)
      or walks.any(other => other.stands_in(tick) and cell.neighbors().has(other.place())))
}

// Whether a walker would close off no hole, given the birds that will have settled before it.
fn can_settle(standing: Cluster, walks: [Walk], at: Size) -> Bool {
  proved require at < walks.size
  claim result == closes_no_hole(standing, walks, at)

  ring = walks[at].place().neighbors()
  is_one_arc([
    is_filled(standing, walks, at, ring[0]),
    is_filled(standing, walks, at, ring[1]),
    is_filled(standing, walks, at, ring[2]),
    is_filled(standing, walks, at, ring[3]),
    is_filled(standing, walks, at, ring[4]),
    is_filled(standing, walks, at, ring[5]),
  ])
}

fn is_filled(standing: Cluster, walks: [Walk], at: Size, cell: Cell) -> Bool {
  proved require at < walks.size
  claim result == stands_first(standing, walks, at, cell)

  if standing.has(cell) { return true }
  for other, walk in walks {
    if walk.place() == cell and (walk.route.size, other) < (walks[at].route.size, at) {
      return true
    }
  }

  false
}
