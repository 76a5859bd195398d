// Measures how evenly the cold is shared.
import ./heat { Air }
import ./huddle { BirdCount, Huddle }
import ./run { Run, kilojoules }
import ./weather { Spell, ticks_per_minute }

// One minus the Gini coefficient. It's 1 if all the shares are equal, and nears 0 as one bird bears
// everything. If there's nothing to bear, that's even too.
pub fn evenness(shares: [F64]) -> F64 {
  total = shares.sum()
  if total == 0.0 { return 1.0 }

  // This adds up the difference between each pair: a share counts once for each that's below it,
  // and once against for each that's above.
  var differences = 0.0
  for rank, share in shares.sorted_by(each_share => each_share) {
    differences += F64(2 * rank + 1 - shares.size) * share
  }

  1.0 - differences / (F64(shares.size) * total)
}

pub fn of_heat_lost(state: Run) -> F64 { evenness(state.birds.map(bird => bird.heat_lost)) }

pub fn of_time_outside(state: Run) -> F64 {
  evenness(state.birds.map(bird => F64(bird.tally.outside())))
}

// The evenness of the heat lost so far, after each minute, had every bird kept its first place.
pub fn if_nobody_moved(count: BirdCount, spells: [Spell]) -> List<F64> {
  still = Huddle(count)
  var heat_lost = List.filled(count, 0.0), by_minute = List<F64>()
  for spell in spells {
    air = Air(spell)
    watts = still.cells.map(cell => air.heat_loss(still.standing, cell))
    for _ in 0..spell.minutes {
      for bird, edit lost in heat_lost { lost += kilojoules(watts[bird], ticks_per_minute) }
      by_minute.push(evenness(heat_lost))
    }
  }

  by_minute
}

// The kilojoules that all the birds would lose in the whole record, had each kept its first place.
pub fn heat_lost_if_nobody_moved(count: BirdCount, spells: [Spell]) -> F64 {
  still = Huddle(count)
  spells.sum(spell => {
    air = Air(spell)
    kilojoules(still.cells.sum(cell => air.heat_loss(still.standing, cell)), spell.ticks())
  })
}
