// Measures how evenly the cold is shared.
import ./run { Run }

// One minus the Gini coefficient. It's 1 if all the shares are equal, and nears 0 as one bird bears
// everything. If there's nothing to bear, that's even too.
pub fn evenness(shares: [F64]) -> F64 {
  total = shares.sum()
  if total == 0.0 { return 1.0 }

  // This adds up the difference between each pair: a share counts once for each that's below it,
  // and once against for each that's above.
  var differences = 0.0
  for rank, share in shares.sorted_by(each_share => each_share) {
    differences += F64(2 * rank + 1 - shares.size) * share
  }

  1.0 - differences / (F64(shares.size) * total)
}

pub fn of_heat_lost(state: Run) -> F64 { evenness(state.birds.map(bird => bird.heat_lost)) }

pub fn of_time_outside(state: Run) -> F64 {
  evenness(state.birds.map(bird => F64(bird.tally.outside())))
}
