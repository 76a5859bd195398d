// Where each bird is, and the only ways in which one can move. A bird is its position in `cells`.
import ./cluster { Cluster }
import ./hex { Cell, Point, touches }
import ./procession { Walk }
import ./rim { is_on_rim, is_route }

pub type BirdCount = Int where 1 <= it <= 10_000, "must be from 1 to 10,000"

pub type Role = inside | edge | walking

pub type Huddle {
  pub readonly cells: List<Cell>,
  pub readonly standing: Cluster,  // This is always connected.
  pub readonly walk: Walk?,
}
  // No two birds share a cell.
  claim every a, here in @cells {
    every b, there in @cells { a == b or here != there }
  }

  // `standing` has the cells of the birds that aren't walking, and no others.
  claim every bird, cell in @cells { @standing.has(cell) == not @is_walking(bird) }
  claim every cell in @standing.cells { @cells.has(cell) }

  claim if @walk is some(walk) {
    walk.bird < @cells.size
      and is_route(walk.route, @standing)
      and walk.route[0] == @cells[walk.bird]
  }

// Packs the birds as close to the origin as they'll go, with the first one in the middle.
pub fn Huddle.new(count: BirdCount) -> Huddle {
  claim result.cells.size == count and result.walk is none

  var huddle = Huddle { cells: [hex.origin], standing: Cluster.new(hex.origin), walk: none }
  nearest = hex.disk(count.isqrt())
  for bird in 1..count {
    // allow(slow-guard): the check only looks at six neighbors, once for each bird.
    huddle.add_bird(nearest[bird])
  }

  huddle
}

fn Huddle.add_bird(edit self, cell: Cell) {
  require @walk is none, not @standing.has(cell), @standing.is_beside(cell)
  claim @cells == old @cells + [cell] and @walk is none

  @cells.push(cell)
  @standing.add(cell)
}

pub fn Huddle.is_walking(self, bird: Int) -> Bool { @walk is some(walk) and walk.bird == bird }

pub fn Huddle.role(self, bird: Size) -> Role {
  if @is_walking(bird) {
    :walking
  } else if @standing.open_sides(@cells[bird]) == 0 {
    :inside
  } else {
    :edge
  }
}

// The average of the birds' positions.
pub fn Huddle.center(self) -> Point {
  count = F64(@cells.size)
  Point {
    x: @cells.sum(cell => cell.center().x) / count,
    y: @cells.sum(cell => cell.center().y) / count,
  }
}

// Whether a bird is on the edge, and the others would stay connected without it.
pub fn Huddle.can_leave(self, bird: Size) -> Bool {
  @walk is none and @standing.has_one_arc(@cells[bird])
}

// Returns the cells of all the birds but this one.
pub fn Huddle.without(self, bird: Size) -> Cluster {
  proved require bird < @cells.size and @can_leave(bird)
  claim every cell: Cell {
    result.has(cell) == (cell != @cells[bird] and @standing.has(cell))
  }

  claim is_on_rim(@cells[bird], result)

  var others = @standing
  others.remove(@cells[bird])
  others
}

// Starts a walk. The bird stays where it is until `step` is called.
pub fn Huddle.send(edit self, take walk: Walk) {
  proved require @is_possible(walk)
  claim @cells == old @cells and @walk == old walk

  @standing = @without(walk.bird)
  @walk = walk
}

pub spec fn Huddle.is_possible(self, walk: Walk) -> Bool {
  walk.bird < @cells.size
    and @can_leave(walk.bird)
    and walk.route.size >= 2
    and is_route(walk.route, @without(walk.bird))
    and walk.route[0] == @cells[walk.bird]
}

// Each bird is where it was, unless it's the walker and has stepped into an empty cell beside it,
// on the edge of the standing birds.
pub spec fn is_one_step(before: [Cell], after: Huddle) -> Bool {
  after.cells.size == before.size and every bird, cell in after.cells {
    cell == before[bird]
      or (after.is_walking(bird)
        and touches(before[bird], cell)
        and not before.has(cell)
        and is_on_rim(cell, after.standing))
  }
}

// The same bird is on the same route, and has one cell fewer to go.
pub spec fn Huddle.has_advanced(self, before: Walk) -> Bool {
  before.route.size > 1
    and @walk is some(walk)
    and walk.bird == before.bird
    and walk.route == before.route[1..]
}

// Moves the walker, if there is one, to the next cell of its route.
pub fn Huddle.step(edit self) {
  claim is_one_step(old @cells, self)
  claim if (old @walk) is some(walk) and walk.route.size > 1 {
    @has_advanced(walk)
  } else {
    @cells == old @cells and @walk == old @walk
  }

  if edit @walk is some(walk) and walk.route.size > 1 {
    _ = walk.route.remove(0)
    @cells[walk.bird] = walk.route[0]
  }
}

// A walker that has reached its new place stands there.
pub fn Huddle.settle(edit self) {
  claim @cells == old @cells
  claim @walk == if (old @walk) is some(walk) and walk.route.size == 1 { none } else { old @walk }

  if @walk is some(walk) and walk.route.size == 1 {
    @standing.add(walk.route[0])
    @walk = none
  }
}

// Returns the huddle as `settle` would leave it, for claims and tests.
pub fn Huddle.settled(self) -> Huddle {
  var after = copy self
  after.settle()
  after
}
