import random
import ./plain_grid { cluster_of }
import ./plain_walks { Mishap, first_mishap }

fn walks_along(routes: [List<(Int, Int)>]) -> List<Walk> {
  List.filled_by(routes.size, bird => {
    Walk { bird, route: routes[bird].map(((q, r)) => Cell { q, r }) }
  })
}

// The birds stand in a row, from (0, 0) to (5, 0).
fn can_finish_by_row(routes: [List<(Int, Int)>]) -> Bool {
  can_finish(cluster_of(List.filled_by(6, q => Cell { q, r: 0 })), walks_along(routes))
}

test "a walker may follow another at a cell's distance, but not on its heels" {
  expect can_finish_by_row([[(2, 1), (3, 1), (4, 1)], [(0, 1), (1, 1), (2, 1)]])
  expect not can_finish_by_row([[(2, 1), (3, 1), (4, 1)], [(1, 1), (2, 1), (3, 1)]])
}

test "two walkers can't swap cells, or enter the same one" {
  expect not can_finish_by_row([[(1, 1), (2, 1)], [(2, 1), (1, 1)]])
  expect not can_finish_by_row([[(1, 1), (2, 1)], [(3, 1), (2, 1)]])
}

test "a walker can't pass through a place where another has settled" {
  expect not can_finish_by_row([[(0, 1), (1, 1), (2, 1), (3, 1), (4, 1)], [(3, 2), (3, 1)]])
}

test "a walker counts as standing from the tick after its last step" {
  expect can_finish_by_row([[(1, 1), (2, 1)], [(4, 1), (3, 1), (2, 2)]])
  expect not can_finish_by_row([[(0, 1), (1, 1), (2, 1)], [(4, 1), (3, 1), (2, 2)]])
}

test "a walker may not close off a hole with the help of another" {
  // Four birds stand around the origin, and the fifth and sixth sides are still open.
  bay = cluster_of(hex.origin.neighbors()[..4])
  expect can_finish(bay, walks_along([[(-1, -1), (0, -1)]]))
  expect not can_finish(bay, walks_along([[(-1, -1), (0, -1)], [(2, -1), (1, -1)]]))
  expect can_finish(bay, walks_along([[(-1, -1), (0, -1)], [(1, -1), (0, 0)]]))
}

// A walk that mostly keeps to the edge of these cells, and takes no notice of other walkers.
fn wander(edit rng: random.Rng, bird: Size, start: Cell, standing: Cluster) -> Walk {
  var route: List<Cell> = [start]
  for _ in 0..1 + rng.below(4) {
    around = route[route.size - 1].neighbors()
    edge = around.filter(cell => not standing.has(cell) and standing.is_beside(cell))
    route.push(
      if edge.is_empty() or rng.below(8) == 0 {
        around[rng.below(6)]
      } else {
        edge[rng.below(edge.size)]
      }
    )
  }

  Walk { bird, route }
}

test "looking ahead agrees with playing the walks out, around ragged huddles" {
  var rng = random.new(each(1, 2, 3))
  var standing = Cluster.new(hex.origin)
  var outcomes = List<Mishap?>()
  area = hex.disk(3)
  for _ in 0..3000 {
    cell = area[rng.below(area.size)]
    if standing.has_one_arc(cell) {
      if standing.has(cell) { standing.remove(cell) } else { standing.add(cell) }
    }

    var starts = hex.disk(4).filter(start => not standing.has(start) and standing.is_beside(start))
    rng.shuffle(edit starts)
    var walks = List<Walk>()
    for bird in 0..1 + rng.below(4) { walks.push(wander(edit rng, bird, starts[bird], standing)) }

    mishap = first_mishap(standing.cells.keys(), walks)
    expect can_finish(standing, walks) == (mishap is none)
    outcomes.push_unique(mishap)
  }

  expect outcomes.size == Mishap.all.size + 1
}
