// What the picture needs to know about a run. A bird's history is kept as changes, since most birds
// stand still for most of the time. Time 0 is the start, and time n is the end of the nth tick.
import ./fairness
import ./hex { Cell, Point }
import ./huddle { BirdCount, Role }
import ./run { Run }
import ./still { StillHuddle }
import ./walkers { WalkerLimit }
import ./weather { Spell, ticks_per_minute }

// Warmth is drawn in shades, from 0 at the warmest chill to `coldest_shade` at the coldest. The
// scale is fixed, so that two pictures can be compared.
pub const coldest_shade = 16
pub const warmest_chill = 40.0
pub const coldest_chill = 200.0

pub data Change<T> { time: Int, value: T }

pub data History {
  cells: List<Change<Cell>> = [],  // when the bird arrived in each
  shades: List<Change<Int>> = [],
  roles: List<Change<Role>> = [],  // when it began each
}

pub data Stint { from: Int, to: Int, role: Role }

pub data Minute { time: Int, center: Point, evenness: F64 }

pub data Recording {
  finished: Run,
  still: StillHuddle,
  spells: List<Spell>,
  birds: List<History>,
  minutes: List<Minute>,  // the start, and the end of each minute
  reach: Point,           // the farthest that any bird got from the center, along each axis
}

fn note<T: Equal + Plain>(edit changes: List<Change<T>>, time: Int, value: T) {
  if changes.last() is some(last) and last.value == value { return }
  changes.push(Change { time, value })
}

pub fn shade_of(chill: F64) -> Int {
  coldness = (chill - warmest_chill) / (coldest_chill - warmest_chill)
  (coldness * F64(coldest_shade)).round().to_int_clamped(0, coldest_shade)
}

fn note_birds(edit birds: List<History>, now: Run) {
  for index, edit history in birds {
    note(edit history.cells, now.ticks, now.huddle.cells[index])
    note(edit history.shades, now.ticks, shade_of(now.birds[index].chill))
    if now.ticks > 0 {
      note(edit history.roles, now.ticks - 1, now.huddle.role(index))
    }
  }
}

pub fn record(count: BirdCount, spells: [Spell], walker_limit: WalkerLimit) -> Recording {
  start = Run(count, walker_limit)
  var birds = List.filled(count, History {}), reach = Point { x: 0.0, y: 0.0 }
  var minutes: List<Minute> = [Minute { time: 0, center: start.huddle.center(), evenness: 1.0 }]
  note_birds(edit birds, start)

  finished = run.simulate(count, spells, walker_limit, now => {
    note_birds(edit birds, now)
    center = now.huddle.center()
    for cell in now.huddle.cells {
      offset = cell.center().minus(center)
      reach = Point { x: max(reach.x, offset.x.abs()), y: max(reach.y, offset.y.abs()) }
    }

    if now.ticks % ticks_per_minute == 0 {
      minutes.push(Minute { time: now.ticks, center, evenness: fairness.of_heat_lost(now) })
    }
  })

  Recording { finished, still: StillHuddle(count, spells), spells, birds, minutes, reach }
}

pub fn Recording.last_minute(self) -> Minute { @minutes[@minutes.size - 1] }

// Divides the run into the stretches that a bird spent in each role.
pub fn Recording.stints(self, bird: Size) -> List<Stint> {
  roles = @birds[bird].roles
  List.filled_by(roles.size, at => Stint {
    from: roles[at].time,
    to: roles.get(at + 1)?.time else @finished.ticks,
    role: roles[at].value,
  })
}

// The bird that takes the first walk, which is a good one to watch. If nobody walks, it's bird 0.
pub fn Recording.first_to_walk(self) -> Size {
  @birds.find_min_by(history => history.cells.get(1)?.time else Int.max_value())
    else panic("a huddle has at least one bird")
}
