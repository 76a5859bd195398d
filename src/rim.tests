import ./plain_grid { cluster_of }

test "a bird goes around the others by the shorter side" {
  rim = Rim(cluster_of(hex.disk(1)), Cell { q: -2, r: 0 })
  route = rim.route_to(Cell { q: 2, r: -1 })
  expect route.map(cell => (cell.q, cell.r))
    == [(-2, 0), (-1, -1), (0, -2), (1, -2), (2, -2), (2, -1)]
}

test "every other cell around a round huddle is a place to settle" {
  rim = Rim(cluster_of(hex.disk(1)), Cell { q: -2, r: 0 })
  expect Set.of(rim.places() + [rim.start]) == Set.of(hex.disk(2)[7..])
}

test "the mouth of a bay can be walked through, but isn't a place to settle" {
  mouth = hex.origin.neighbors()[5]
  rim = Rim(cluster_of(hex.origin.neighbors()[..5]), Cell { q: -2, r: 0 })
  expect not rim.places().has(mouth)
  expect rim.places().has(hex.origin) and rim.route_to(hex.origin).has(mouth)
}
