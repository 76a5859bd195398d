// Remembers which birds found no warmer place. In a cold, nearly still spell, that's most birds on
// the edge, and each would otherwise search the whole rim again in every tick.
//
// A search depends only on the bird's cell, the planned huddle and the air. So a bird that found
// nothing is skipped until the air changes, or until a bird sets off, which is the only thing that
// changes the planned huddle.
import ./cluster { Cluster }
import ./heat { Air }
import ./hex { Cell }
import ./huddle { Huddle }
import ./procession { Walk }
import ./turns

pub type DeadEnds {
  cells: Set<Cell>,
  air: Air?,  // in which the birds in those cells searched
}

pub fn DeadEnds.new() -> DeadEnds { DeadEnds { cells: Set(), air: none } }

pub spec fn DeadEnds.are_up_to_date(self, planned: Cluster) -> Bool {
  if @air is some(air) {
    every cell in @cells { turns.is_dead_end(planned, cell, air) }
  }
}

// Gives the answer of `turns.best_walk`, but doesn't repeat a search that found nothing.
pub fn DeadEnds.best_walk(edit self, huddle: Huddle, bird: Size, air: Air) -> Walk? {
  proved require bird < huddle.cells.size and huddle.can_leave(bird) and not air.spell.is_calm()
  proved require @are_up_to_date(huddle.planned)
  claim @are_up_to_date(huddle.planned)
  claim result == turns.best_walk(huddle, bird, air)

  if not (@air is some(last) and last.is_same(air)) { self = DeadEnds { cells: Set(), air } }

  cell = huddle.cells[bird]
  if @cells.has(cell) { return none }
  walk = turns.best_walk(huddle, bird, air)
  if walk is none { @cells.add(cell) }
  walk
}

// This has to be called whenever a bird sets off, as a claim on `Run` checks.
pub fn DeadEnds.forget(edit self) { @cells = Set() }
