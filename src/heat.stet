// Estimates how sheltered a cell is, and how fast a bird there loses heat.
import ./cluster { Cluster }
import ./hex { Cell, Point }
import ./weather { Spell }

const body_celsius = 38.0

// These are in watts for each degree that the air is colder than the bird.
const covered_loss = 0.6    // from the head and feet, which no neighbor covers
const still_air_loss = 1.0  // more, with all six sides open
const wind_loss = 1.0       // more again, times the square root of the wind's speed

// Each bird leaves a wake, which widens and fades with distance. Lengths are in cells.
const wake_length = 4
const wake_width = 0.4
const wake_spread = 0.35
const wake_strength = 0.5  // the share of the wind that it stops for a bird directly behind

// A bird that stands this far from a cell stops this share of the cell's wind.
data Windbreak { offset: Cell, share: F64 }

// A spell of weather, with its wakes worked out.
pub type Air { pub readonly spell: Spell, windbreaks: List<Windbreak> }
  claim identical(@windbreaks, windbreaks_in(@spell))

pub fn Air.new(spell: Spell) -> Air { Air { spell, windbreaks: windbreaks_in(spell) } }

// Whether nothing that's worked out from the two can differ. So unlike `==`, it tells 0 from -0.
// A spell's minutes don't affect the heat, but comparing them makes the two identical, and then a
// proof needn't know which fields a search reads. At worst, a search is repeated for a new row.
pub fn Air.is_same(self, other: Air) -> Bool {
  claim result == identical(self, other)

  @spell.minutes == other.spell.minutes
    and @spell.wind_from.bits() == other.spell.wind_from.bits()
    and @spell.wind_speed.bits() == other.spell.wind_speed.bits()
    and @spell.temperature.bits() == other.spell.temperature.bits()
}

fn windbreaks_in(spell: Spell) -> List<Windbreak> {
  hex.disk(wake_length)
    .map(offset => Windbreak { offset, share: stopped_share(offset.center(), spell.downwind()) })
    .filter(windbreak => windbreak.share > 0.01)
}

fn stopped_share(offset: Point, downwind: Point) -> F64 {
  upwind = -offset.dot(downwind)
  if upwind < 0.01 { return 0.0 }
  across = offset.dot(Point { x: -downwind.y, y: downwind.x }) / (wake_width + wake_spread * upwind)
  wake_strength * (-across * across).exp() / offset.length()
}

// The share of the wind that the standing birds keep off a cell, from 0 to 1.
pub fn Air.shelter(self, standing: Cluster, cell: Cell) -> F64 {
  var exposure = 1.0
  for windbreak in @windbreaks {
    if standing.has(cell.plus(windbreak.offset)) { exposure *= 1.0 - windbreak.share }
  }

  1.0 - exposure
}

// The watts that a bird in this cell loses. Air that's warmer than the bird takes none.
pub fn Air.heat_loss(self, standing: Cluster, cell: Cell) -> F64 {
  gap = max(body_celsius - @spell.temperature, 0.0)
  open_sides = standing.open_sides(cell)
  if open_sides == 0 { return rounded(gap * covered_loss) }

  wind = @spell.wind_speed * (1.0 - @shelter(standing, cell))
  open_loss = F64(open_sides) / 6.0 * (still_air_loss + wind_loss * wind.sqrt())
  rounded(gap * (covered_loss + open_loss))
}

// Rounds to a microwatt. Equally sheltered cells differ in their last digits, as their wakes are
// multiplied in different orders, and that mustn't make one of them the warmer.
fn rounded(watts: F64) -> F64 { (watts * 1e6).round() / 1e6 }
