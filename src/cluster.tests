import random
import ./plain_grid { has_holes, is_one_piece, neighbor_count }

test "one arc is just what keeps a shape in one piece and free of holes" (seed: u64) {
  var rng = random.new(seed), cluster = Cluster.new(hex.origin)
  area = hex.disk(3)
  for _ in 0..150 {
    cell = area[rng.below(area.size)]
    others = cluster.cells.keys().filter(other => other != cell)
    neighbors = neighbor_count(others, cell)
    expect cluster.open_sides(cell) == 6 - neighbors
    expect cluster.is_beside(cell) == (neighbors > 0)

    if cluster.has(cell) {
      expect cluster.has_one_arc(cell) == (neighbors < 6 and is_one_piece(others))
      if cluster.has_one_arc(cell) { cluster.remove(cell) }
    } else {
      expect cluster.has_one_arc(cell) == (neighbors > 0 and not has_holes(others + [cell]))
      if cluster.has_one_arc(cell) { cluster.add(cell) }
    }
  }
}

test "the middle of a line holds it together, and its ends don't" {
  var line = Cluster.new(hex.origin)
  line.add(Cell { q: 1, r: 0 })
  line.add(Cell { q: 2, r: 0 })
  expect [0, 1, 2].map(q => line.has_one_arc(Cell { q, r: 0 })) == [true, false, true]
}
