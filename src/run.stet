// Takes a huddle through a record of weather, a tick at a time, and keeps each bird's account.
import ./dead_ends { DeadEnds }
import ./heat { Air }
import ./hex { Cell, touches }
import ./huddle { BirdCount, Huddle, Role, is_one_step }
import ./procession { Walk, is_one_further }
import ./turns
import ./walkers { WalkerLimit }
import ./weather { Spell, ticks_per_minute }

// A bird's chill follows its heat loss with a lag of about five minutes.
const chill_lag_ticks = 30.0

pub data Tally { inside: Size = 0, edge: Size = 0, walking: Size = 0 }

pub data Bird {
  tally: Tally = Tally {},
  walks: Size = 0,
  chill: F64 = 0.0,      // in watts
  heat_lost: F64 = 0.0,  // in kilojoules
}

pub type Run {
  pub readonly huddle: Huddle,
  pub readonly birds: List<Bird>,
  pub readonly ticks: Size,
  pub readonly walker_limit: WalkerLimit,  // how many birds may walk at once
  pub readonly most_walking: Size,         // the most that have moved in one tick
  dead_ends: DeadEnds,
}
  claim @birds.size == @huddle.cells.size
  claim @huddle.walks.size <= @most_walking <= @walker_limit

  // No bird is kept waiting by a search that's out of date.
  claim @dead_ends.are_up_to_date(@huddle.planned)

  // Each bird's inside, edge and walking ticks add up to the run.
  claim every bird in @birds {
    bird.tally.inside + bird.tally.edge + bird.tally.walking == @ticks
  }

pub fn Tally.outside(self) -> Int { @edge + @walking }

fn Tally.counting(self, role: Role) -> Tally {
  match role {
    :inside => Tally { ..self, inside: @inside + 1 }
    :edge => Tally { ..self, edge: @edge + 1 }
    :walking => Tally { ..self, walking: @walking + 1 }
  }
}

// What a bird did in a tick, judged only by where the birds were before and after it. It walked if
// it moved, and was inside if birds that didn't move were on all six sides of it.
spec fn observed_role(before: [Cell], after: [Cell], bird: Int) -> Role {
  if after.get(bird) != before.get(bird) { return :walking }
  is_surrounded = after.get(bird) is some(here) and every side: Cell {
    if touches(here, side) { before.has(side) and after.has(side) }
  }

  if is_surrounded { :inside } else { :edge }
}

spec fn is_counted_as(role: Role, before: Tally, after: Tally) -> Bool {
  after.inside - before.inside == (if role == :inside { 1 } else { 0 })
    and after.edge - before.edge == (if role == :edge { 1 } else { 0 })
    and after.walking - before.walking == (if role == :walking { 1 } else { 0 })
}

pub fn kilojoules(watts: F64, ticks: Int) -> F64 {
  watts * F64(ticks) * 60.0 / F64(ticks_per_minute) / 1000.0
}

pub fn Run.new(count: BirdCount, walker_limit: WalkerLimit) -> Run {
  claim result.birds.size == count and result.ticks == 0 and result.walker_limit == walker_limit

  Run {
    huddle: Huddle(count),
    birds: List.filled(count, Bird {}),
    ticks: 0,
    walker_limit,
    most_walking: 0,
    dead_ends: DeadEnds(),
  }
}

// A walker settles at the start of the tick after its last step, so each step is one walking tick.
pub fn Run.tick(edit self, air: Air) {
  claim @ticks == old @ticks + 1 and @walker_limit == old @walker_limit
  claim @most_walking == max(old @most_walking, @huddle.walks.size)
  claim is_one_step(old @huddle.cells, @huddle)

  // Each bird's tick is counted under what it really did.
  claim every index, bird in @birds {
    is_counted_as(
      observed_role(old @huddle.cells, @huddle.cells, index),
      (old @birds)[index].tally,
      bird.tally,
    )
  }

  // A walker never waits, turns back or changes its route, whatever the weather does.
  claim every walk in old @huddle.walks { walk.has_arrived() or @huddle.has_advanced(walk) }

  // At most one bird sets off. It's cold and free, and takes the first step of its planned walk.
  spec settled = (old @huddle).settled()
  spec chills = (old @birds).map(bird => bird.chill)
  claim settled.walks.size <= @huddle.walks.size <= settled.walks.size + 1
  claim if @huddle.walks.get(settled.walks.size) is some(walk) {
    chills[walk.bird] > 80.0
      and turns.free_walk(settled, walk.bird, air) is some(best)
      and is_one_further(best, walk)
  }

  // While any bird is walking, none sets off that has four or more neighbors in the huddle as it
  // will be.
  claim if not settled.walks.is_empty() and @huddle.walks.get(settled.walks.size) is some(walk) {
    settled.cells[walk.bird].neighbors().count(side => settled.planned.has(side)) < 4
  }

  // If one more could walk, no free bird was passed over, going by the chills that the birds really
  // had.
  claim if settled.walks.size < @walker_limit {
    every index in 0..chills.size {
      if turns.goes_first(index, @huddle.walks.get(settled.walks.size)?.bird, chills) {
        turns.free_walk(settled, index, air) is none
      }
    }
  }

  // Each bird's chill goes a thirtieth of the way to the heat loss in its own cell.
  claim every index, bird in @birds {
    identical(
      bird.chill,
      chills[index]
        + (air.heat_loss(@huddle.standing, @huddle.cells[index]) - chills[index]) / 30.0,
    )
  }

  @huddle.settle()
  @send_next_bird(air)
  @huddle.step()
  @keep_accounts(air)

  prove every index in 0..@birds.size {
    @huddle.is_walking(index) == (@huddle.cells[index] != (old @huddle.cells)[index])
  }

  prove every cell: Cell {
    @huddle.standing.has(cell) == ((old @huddle.cells).has(cell) and @huddle.cells.has(cell))
  }
}

// Sends the coldest free bird, if there's one and another may walk.
fn Run.send_next_bird(edit self, air: Air) {
  proved require every walk in @huddle.walks { not walk.has_arrived() }

  if @huddle.walks.size >= @walker_limit { return }
  chills = @birds.map(bird => bird.chill)
  walk = turns.next_walk(@huddle, chills, air, edit @dead_ends) else return
  @birds[walk.bird].walks += 1
  @huddle.send(walk)
  @dead_ends.forget()
  @most_walking = max(@most_walking, @huddle.walks.size)
}

// Counts the tick for each bird, along with the heat that it lost where it is now.
fn Run.keep_accounts(edit self, air: Air) {
  for index, edit bird in @birds {
    watts = air.heat_loss(@huddle.standing, @huddle.cells[index])
    bird.chill += (watts - bird.chill) / chill_lag_ticks
    bird.heat_lost += kilojoules(watts, 1)
    bird.tally = bird.tally.counting(@huddle.role(index))
  }

  @ticks += 1
}

// This is only here for its claim: in any weather, a walker stands in its new place after one tick
// for each step of its route.
pub fn walker_arrives(take state: Run, walk: Walk, airs: [Air]) -> Bool {
  proved require state.huddle.walks.has(walk) and airs.size == walk.route.size - 1
  claim result

  for done, air in airs {
    invariant any now in state.huddle.walks {
      now.bird == walk.bird and now.route == walk.route[done..]
    }

    state.tick(air)
  }

  settled = state.huddle.settled()
  not settled.is_walking(walk.bird) and settled.cells[walk.bird] == walk.place()
}

// Runs the whole record, and shows `watch` the state after each tick.
pub fn simulate(
  count: BirdCount,
  spells: [Spell],
  walker_limit: WalkerLimit,
  watch: fn(Run),
) -> Run {
  claim terminates
  claim result.huddle.cells.size == count and result.walker_limit == walker_limit
  claim every bird in result.birds {
    bird.tally.inside + bird.tally.edge + bird.tally.walking
      == spells.sum(spell => spell.minutes) * 6
  }

  var run = Run(count, walker_limit)
  for at, spell in spells {
    invariant run.ticks == spells[..at].sum(earlier => earlier.minutes) * 6

    air = Air(spell)
    spec start = run.ticks
    for tick in 0..spell.ticks() {
      invariant run.birds.size == count and run.ticks == start + tick

      run.tick(air)
      watch(run)
    }
  }

  run
}
