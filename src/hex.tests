test "neighbors are one unit from the cell, and from each other in turn" (q: i8, r: i8) {
  cell = Cell { q, r }
  ring = cell.neighbors()
  for side, neighbor in ring {
    expect (neighbor.center().minus(cell.center()).length() - 1.0).abs() < 1e-9
    expect (neighbor.center().minus(ring[(side + 1) % 6].center()).length() - 1.0).abs() < 1e-9
  }
}

test "disks have the sizes of a triangular lattice's" {
  expect [0, 1, 2, 3, 4, 5].map(radius => disk(radius).size) == [1, 7, 19, 37, 61, 91]
}

test "a disk starts at the origin, and works outward" {
  expect disk(4)[0] == origin
  expect disk(4).map(cell => cell.squared_distance()).is_sorted()
}
