import ./plain_grid { has_holes, is_one_piece }

test "a new huddle is one solid piece, of any size" {
  for count in 1..=130 {
    huddle = Huddle(count)
    expect is_one_piece(huddle.cells) and not has_holes(huddle.cells)
  }

  expect Huddle(10_000).standing.cells.size == 10_000
}

test "of seven birds, one is inside and can't leave" {
  huddle = Huddle(7)
  expect huddle.role(0) == :inside and not huddle.can_leave(0)
  for bird in 1..7 { expect huddle.role(bird) == :edge and huddle.can_leave(bird) }
  expect huddle.center().length() < 1e-9
}

test "a lone bird has nowhere to go" { expect not Huddle(1).can_leave(0) }

test "a bird leaves, walks its route a cell at a time, and settles" {
  var huddle = Huddle(7)
  bird = huddle.cells.find(Cell { q: -1, r: 0 }) else panic("seven birds make a hexagon")
  route = rim.Rim(huddle.without(bird), huddle.cells[bird]).route_to(Cell { q: 2, r: -1 })
  huddle.send(Walk { bird, route })
  expect huddle.role(0) == :edge and huddle.can_leave(0) and not huddle.can_leave(bird)

  for cell in route[1..] {
    huddle.step()
    expect huddle.cells[bird] == cell and huddle.role(bird) == :walking
    huddle.settle()
  }

  expect huddle.role(bird) == :edge and huddle.walks.is_empty()
}

test "birds are numbered outward, and leave no nearer cell empty" {
  cells = Huddle(each(1, 5, 19, 100)).cells
  distances = cells.map(cell => cell.squared_distance())
  expect distances.is_sorted()
  expect hex.disk(8)
    .all(cell => cells.has(cell) or cell.squared_distance() >= distances[cells.size - 1])
}
