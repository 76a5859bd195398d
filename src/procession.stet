// Looks ahead at the walks that are under way, to see whether they get in each other's way. Ticks
// are counted from now, so the next step is taken in tick 1. Walks are listed in the order they
// began.
import arrays
import ./cluster { Cluster, is_one_arc }
import ./hex { Cell, touches }

// The route begins with the cell that the bird is in now, and ends with its new place.
pub data Walk { bird: Size, route: List<Cell> } where route.size > 0

pub fn Walk.place(self) -> Cell { @route[@route.size - 1] }

// A walker settles at the start of the tick after its last step.
fn Walk.stands_in(self, tick: Int) -> Bool { @route.size <= tick }

fn Walk.cell_after(self, tick: Size) -> Cell { @route[min(tick, @route.size - 1)] }

// Whether every walk could be finished as planned, if nobody else set off.
pub fn can_finish(standing: Cluster, walks: [Walk]) -> Bool {
  // The latest walk is the likeliest to be blocked.
  for at, walk in reverse walks {
    for tick in 1..walk.route.size {
      if not can_step(standing, walks, walk, tick) { return false }
    }

    if not can_settle(standing, walks, at) { return false }
  }

  true
}

fn can_step(standing: Cluster, walks: [Walk], walk: Walk, tick: Size) -> Bool {
  cell = walk.route[tick]
  is_taken = standing.has(cell) or walks.any(other => {
    other.bird != walk.bird
      and (other.cell_after(tick - 1) == cell or other.cell_after(tick) == cell)
  })

  not is_taken
    and (standing.is_beside(cell)
      or walks.any(other => other.stands_in(tick) and cell.neighbors().has(other.place())))
}

// Whether a walker would close off no hole, given the birds that will have settled before it.
fn can_settle(standing: Cluster, walks: [Walk], at: Size) -> Bool {
  is_one_arc(
    arrays.map(walks[at].place().neighbors(), cell => is_filled(standing, walks, at, cell))
  )
}

fn is_filled(standing: Cluster, walks: [Walk], at: Size, cell: Cell) -> Bool {
  if standing.has(cell) { return true }
  for other, walk in walks {
    if walk.place() == cell and (walk.route.size, other) < (walks[at].route.size, at) {
      return true
    }
  }

  false
}
