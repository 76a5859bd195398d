// The hexagonal grid. Neighboring cells are one unit apart, x points east and y points south, as it
// does in the picture.

// Axial coordinates: q counts cells to the east, and r counts rows to the south-east.
pub data Cell { q: Int, r: Int }

pub data Point { x: F64, y: F64 }

pub const origin = Cell { q: 0, r: 0 }
pub const row_height = 0.8660254037844386

// Whether two cells share a side.
pub spec fn touches(a: Cell, b: Cell) -> Bool {
  dq = b.q - a.q
  dr = b.r - a.r
  -1 <= dq <= 1 and -1 <= dr <= 1 and dq != dr
}

// Returns the six cells around this one, clockwise from the east.
pub fn Cell.neighbors(self) -> [Cell; 6] {
  claim every neighbor in result { touches(self, neighbor) }
  claim every other: Cell {
    if touches(self, other) { result.has(other) }
  }

  [
    Cell { q: @q + 1, r: @r },
    Cell { q: @q, r: @r + 1 },
    Cell { q: @q - 1, r: @r + 1 },
    Cell { q: @q - 1, r: @r },
    Cell { q: @q, r: @r - 1 },
    Cell { q: @q + 1, r: @r - 1 },
  ]
}

pub fn Cell.plus(self, offset: Cell) -> Cell { Cell { q: @q + offset.q, r: @r + offset.r } }

pub fn Cell.center(self) -> Point {
  Point { x: F64(@q) + F64(@r) / 2.0, y: F64(@r) * row_height }
}

// The square of the straight distance from the origin, which is a whole number on this grid.
pub fn Cell.squared_distance(self) -> Int { @q * @q + @q * @r + @r * @r }

pub fn Point.minus(self, other: Point) -> Point { Point { x: @x - other.x, y: @y - other.y } }

pub fn Point.dot(self, other: Point) -> F64 { @x * other.x + @y * other.y }

pub fn Point.length(self) -> F64 { @dot(self).sqrt() }

// Returns the cells that are at most `radius` from the origin, nearest first.
pub fn disk(radius: Int) -> List<Cell> {
  var cells = List<Cell>()
  for r in -2 * radius..=2 * radius {
    for q in -2 * radius..=2 * radius {
      cell = Cell { q, r }
      if cell.squared_distance() <= radius * radius { cells.push(cell) }
    }
  }

  cells.sort_by_int(cell => cell.squared_distance())
  cells
}
