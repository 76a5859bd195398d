// Plays walks out a tick at a time, in the slow and obvious way, for tests to compare the real code
// with.
import ./hex { Cell }
import ./huddle { Huddle }
import ./plain_grid { has_holes, neighbor_count }
import ./procession { Walk }

pub type Mishap = cell_not_empty | two_enter_one_cell | off_the_edge | hole_closed

// Where each bird will be once every walker has settled.
pub fn planned_cells(huddle: Huddle) -> List<Cell> {
  var cells = huddle.cells
  for walk in huddle.walks { cells[walk.bird] = walk.route[walk.route.size - 1] }
  cells
}

// Returns the first thing that would go wrong if nobody else set off.
pub fn first_mishap(take standing: List<Cell>, take walks: List<Walk>) -> Mishap? {
  while not walks.is_empty() {
    for walk in walks.filter(walk => walk.route.size == 1) {
      standing.push(walk.route[0])
      if has_holes(standing) { return :hole_closed }
    }

    walks.retain(walk => walk.route.size > 1)
    occupied = standing + walks.map(walk => walk.route[0])
    entered = walks.map(walk => walk.route[1])
    if entered.any(cell => occupied.has(cell)) { return :cell_not_empty }
    if Set.of(entered).size < entered.size { return :two_enter_one_cell }
    if entered.any(cell => neighbor_count(standing, cell) == 0) { return :off_the_edge }
    walks = walks.map(walk => Walk { bird: walk.bird, route: walk.route[1..] })
  }

  none
}
