// Where each bird is, and the only ways in which one can move. A bird is its position in `cells`.
import ./cluster { Cluster }
import ./hex { Cell, Point, touches }
import ./procession {
  Walk, are_clear, can_finish, clear_after_settling, clear_after_step, clear_alone, is_clear_step,
  is_one_further,
}
import ./rim { is_on_rim, is_route }

pub type BirdCount = Int where 1 <= it <= 10_000, "must be from 1 to 10,000"

pub type Role = inside | edge | walking

pub type Huddle {
  pub readonly cells: List<Cell>,
  pub readonly standing: Cluster,  // This is always connected.
  pub readonly planned: Cluster,   // the huddle as it will be once every walker has settled
  pub readonly walks: List<Walk>,  // in the order in which they began
}
  // No two birds share a cell.
  claim every a, here in @cells {
    every b, there in @cells { a == b or here != there }
  }

  // `standing` has the cells of the birds that aren't walking, and no others.
  claim every bird, cell in @cells { @standing.has(cell) == not @is_walking(bird) }
  claim every cell in @standing.cells { @cells.has(cell) }

  // `planned` has those cells and the walkers' places, and no others.
  claim every cell: Cell {
    @planned.has(cell) == (@standing.has(cell) or any walk in @walks { walk.place() == cell })
  }

  // Each walk is a different bird's, and goes from that bird's cell, a cell at a time.
  claim every a, first in @walks {
    every b, second in @walks { a == b or first.bird != second.bird }
  }

  claim every walk in @walks {
    walk.bird < @cells.size and walk.route[0] == @cells[walk.bird]
  }
  claim every walk in @walks {
    every at in 1..walk.route.size { touches(walk.route[at - 1], walk.route[at]) }
  }

  // No two birds aim for one place, and none aims for a cell in which a bird is standing.
  claim every a in @walks {
    every b in @walks { a.bird == b.bird or a.place() != b.place() }
  }
  claim every walk in @walks { not @standing.has(walk.place()) }

  // Nothing is in any walker's way, and each one is on the edge when it arrives.
  claim are_clear(@standing, @walks)
  claim every walk in @walks {
    if walk.has_arrived() { is_on_rim(walk.place(), @standing) }
  }

// Packs the birds as close to the origin as they'll go, with the first one in the middle.
pub fn Huddle.new(count: BirdCount) -> Huddle {
  claim result.cells.size == count and result.walks.is_empty()

  middle = Cluster.new(hex.origin)
  var huddle = Huddle { cells: [hex.origin], standing: middle, planned: middle, walks: [] }
  nearest = hex.disk(count.isqrt())
  for bird in 1..count {
    // allow(slow-guard): the check only looks at six neighbors, once for each bird.
    huddle.add_bird(nearest[bird])
  }

  huddle
}

fn Huddle.add_bird(edit self, cell: Cell) {
  require @walks.is_empty(), not @standing.has(cell), @standing.is_beside(cell)
  claim @cells == old @cells + [cell] and @walks.is_empty()

  @cells.push(cell)
  @standing.add(cell)
  @planned.add(cell)
}

pub fn Huddle.is_walking(self, bird: Int) -> Bool { @walks.any(walk => walk.bird == bird) }

pub fn Huddle.role(self, bird: Size) -> Role {
  if @is_walking(bird) {
    :walking
  } else if @standing.open_sides(@cells[bird]) == 0 {
    :inside
  } else {
    :edge
  }
}

// The average of the birds' positions.
pub fn Huddle.center(self) -> Point {
  count = F64(@cells.size)
  Point {
    x: @cells.sum(cell => cell.center().x) / count,
    y: @cells.sum(cell => cell.center().y) / count,
  }
}

// Whether a standing bird is on the edge of the planned huddle, and the rest of that would stay
// connected without it.
pub fn Huddle.can_leave(self, bird: Size) -> Bool {
  @planned.has_one_arc(@cells[bird]) and not @is_walking(bird)
}

// Returns the cells of all the birds but this one, as they will be once every walker has settled.
pub fn Huddle.without(self, bird: Size) -> Cluster {
  proved require bird < @cells.size and @can_leave(bird)
  claim every cell: Cell {
    result.has(cell) == (cell != @cells[bird] and @planned.has(cell))
  }

  claim is_on_rim(@cells[bird], result)

  @planned.without(@cells[bird])
}

// Whether the birds that are really standing would stay connected if this walk began, and it could
// be finished along with all those under way.
pub fn Huddle.has_room_for(self, walk: Walk) -> Bool {
  claim result
    == (@standing.has_one_arc(walk.route[0])
      and are_clear(@standing.without(walk.route[0]), @walks + [walk]))
  claim if @walks.is_empty() and @is_possible(walk) { result }

  start = walk.route[0]
  if not @standing.has_one_arc(start) { return false }

  others = @standing.without(start)
  walks = @walks + [walk]
  prove if @walks.is_empty() and @is_possible(walk) { are_clear(others, walks) } by {
    clear_alone(others, @without(walk.bird), walks)
  }

  can_finish(others, walks)
}

// Starts a walk. The bird stays where it is until `step` is called.
pub fn Huddle.send(edit self, take walk: Walk) {
  proved require @is_possible(walk) and @has_room_for(walk)
  proved require every other in @walks { not other.has_arrived() }
  claim @cells == old @cells and @walks == old @walks + [old walk]

  @planned = @without(walk.bird)
  @planned.add(walk.place())
  @standing.remove(walk.route[0])
  @walks.push(walk)
}

// Whether a bird could take this walk in the planned huddle.
pub spec fn Huddle.is_possible(self, walk: Walk) -> Bool {
  walk.bird < @cells.size
    and @can_leave(walk.bird)
    and walk.route.size >= 2
    and is_route(walk.route, @without(walk.bird))
    and walk.route[0] == @cells[walk.bird]
}

// Each bird is where it was, unless it's a walker and has stepped into an empty cell beside it,
// on the edge of the standing birds.
pub spec fn is_one_step(before: [Cell], after: Huddle) -> Bool {
  after.cells.size == before.size and every bird, cell in after.cells {
    cell == before[bird]
      or (after.is_walking(bird)
        and touches(before[bird], cell)
        and not before.has(cell)
        and is_on_rim(cell, after.standing))
  }
}

pub spec fn Huddle.has_advanced(self, before: Walk) -> Bool {
  any walk in @walks { is_one_further(before, walk) }
}

// Moves each walker to the next cell of its route.
pub fn Huddle.step(edit self) {
  proved require every walk in @walks { not walk.has_arrived() }
  claim is_one_step(old @cells, self)
  claim every bird, cell in @cells { @is_walking(bird) == (cell != (old @cells)[bird]) }
  claim @walks.size == (old @walks).size
  claim every at, walk in @walks { is_one_further((old @walks)[at], walk) }

  spec before = @walks
  prove every walk in @walks { is_clear_step(@standing, @walks, walk, 1) }
  prove every walk in @walks {
    not @cells.has(walk.route[1]) and is_on_rim(walk.route[1], @standing)
  }

  prove every a in @walks {
    every b in @walks { a.bird == b.bird or a.route[1] != b.route[1] }
  }

  move_walkers(edit @cells, @walks)
  for edit walk in @walks { _ = walk.route.remove(0) }

  prove every at, walk in @walks { is_one_further(before[at], walk) }
  proof clear_after_step(@standing, before, @walks)
}

fn move_walkers(edit cells: List<Cell>, walks: [Walk]) {
  proved require every walk in walks { walk.bird < cells.size and walk.route.size > 1 }
  proved require every a, first in walks {
    every b, second in walks { a == b or first.bird != second.bird }
  }

  claim cells.size == (old cells).size
  claim every walk in walks { cells[walk.bird] == walk.route[1] }
  claim every bird, cell in cells {
    cell == (old cells)[bird] or any walk in walks { walk.bird == bird }
  }

  for walk in walks { cells[walk.bird] = walk.route[1] }
}

// The walkers that have reached their new places stand there, in the order in which they set off.
pub fn Huddle.settle(edit self) {
  claim @cells == old @cells
  claim @walks == (old @walks).filter(walk => not walk.has_arrived())

  while @walks.find_where(walk => walk.has_arrived()) is some(first) {
    decreases @walks.size
    invariant @cells == old @cells
    invariant @walks.filter(walk => not walk.has_arrived())
      == (old @walks).filter(walk => not walk.has_arrived())

    @settle_walker(first)
  }
}

fn Huddle.settle_walker(edit self, first: Size) {
  proved require @walks.find_where(walk => walk.has_arrived()) == first
  claim @cells == old @cells and @walks == (old @walks).without(first)
  claim (old @standing).has_one_arc((old @walks)[first].place())

  @standing.add(@walks.remove(first).place())
  proof clear_after_settling(old @standing, old @walks, first, @standing, @walks)
}

// Returns the huddle as `settle` would leave it, for claims and tests.
pub fn Huddle.settled(self) -> Huddle {
  var after = copy self
  after.settle()
  after
}
