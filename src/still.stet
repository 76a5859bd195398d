// The huddle that never moves, which a run is compared with. Every bird keeps its first place.
import ./fairness
import ./heat { Air }
import ./huddle { BirdCount, Huddle }
import ./run { kilojoules }
import ./weather { Spell, ticks_per_minute }

pub data StillHuddle {
  evenness_by_minute: List<F64>,  // of the heat lost so far, at the start and after each minute
  heat_lost: F64,                 // in kilojoules, by all the birds in the whole record
}

pub fn StillHuddle.new(count: BirdCount, spells: [Spell]) -> StillHuddle {
  huddle = Huddle(count)
  var lost_by_bird = List.filled(count, 0.0)
  var still = StillHuddle { evenness_by_minute: [1.0], heat_lost: 0.0 }
  for spell in spells {
    air = Air(spell)
    watts = huddle.cells.map(cell => air.heat_loss(huddle.standing, cell))
    still.heat_lost += kilojoules(watts.sum(), spell.ticks())
    for _ in 0..spell.minutes {
      for bird, edit lost in lost_by_bird { lost += kilojoules(watts[bird], ticks_per_minute) }
      still.evenness_by_minute.push(fairness.evenness(lost_by_bird))
    }
  }

  still
}

// The evenness of the heat lost in the whole minutes up to this tick.
pub fn StillHuddle.evenness_at(self, tick: Int) -> F64 {
  @evenness_by_minute[tick / ticks_per_minute]
}
