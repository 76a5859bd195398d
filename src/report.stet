// The results in words and as a table. Birds are numbered from 1 wherever a person sees them.
import decimal
import ./fairness
import ./run { Run, Tally }
import ./still { StillHuddle }
import ./weather { ticks_per_minute }

pub type TimeUnit = ticks | minutes

pub fn percent(share: F64) -> Text { "{(share * 100.0).to_fixed(0)}%" }

spec fn is_within_a_minute(minutes: Int, ticks: Int) -> Bool { -6 < 6 * minutes - ticks < 6 }

// Rounds a bird's three times together. If each went to its nearest minute, they might not add up
// to the run.
fn whole_minutes(tally: Tally) -> (Int, Int, Int) {
  require tally.inside + tally.outside() > 0
  require (tally.inside + tally.outside()) % ticks_per_minute == 0
  claim never panics

  claim is_within_a_minute(result.0, tally.inside)
  claim is_within_a_minute(result.1, tally.edge)
  claim is_within_a_minute(result.2, tally.walking)

  // No bird seems to have had a longer or a shorter night than the others.
  claim 6 * (result.0 + result.1 + result.2) == tally.inside + tally.edge + tally.walking

  ticks = [tally.inside, tally.edge, tally.walking]
  minutes = decimal.split_by_weights(ticks.sum() / ticks_per_minute, ticks)
    else panic("a run lasts at least a minute")
  (minutes[0], minutes[1], minutes[2])
}

pub fn csv_table(finished: Run, unit: TimeUnit = :ticks) -> Text {
  var lines = "bird,inside_{unit.name},edge_{unit.name},walking_{unit.name},walks,heat_lost_kj\n"
  for index, bird in finished.birds {
    (inside, edge, walking) = match unit {
      :ticks => (bird.tally.inside, bird.tally.edge, bird.tally.walking)
      :minutes => whole_minutes(bird.tally)
    }

    lines.add("{index + 1},{inside},{edge},{walking},{bird.walks},{bird.heat_lost.to_fixed(1)}\n")
  }

  lines
}

pub fn summary(finished: Run, still: StillHuddle) -> Text {
  birds = finished.birds.size.with_noun("bird", "birds")
  walks = finished.birds.sum(bird => bird.walks).with_noun("walk", "walks")
  outside = finished.birds
    .map(bird => F64(bird.tally.outside()) / F64(finished.ticks))
    .sorted_by(share => share)
  still_evenness = still.evenness_at(finished.ticks)
  """
    {birds}, {finished.ticks.with_commas()} ticks, {walks}
    Time outside: from {percent(outside[0])} to {percent(outside[outside.size - 1])} of the run
    Evenness of time outside: {percent(fairness.of_time_outside(finished))}
    Evenness of heat lost: {percent(fairness.of_heat_lost(finished))} ({percent(still_evenness)} if nobody moved)
    """
}

// The lines that --walkers adds to the summary. If standing still loses no heat, nobody is ever
// cold enough to walk, so none is lost in the run either.
pub fn cost_of_walking(finished: Run, still: StillHuddle) -> Text {
  heat_lost = finished.birds.sum(bird => bird.heat_lost)
  share = if still.heat_lost == 0.0 { 1.0 } else { heat_lost / still.heat_lost }
  """
    Most walking at once: {finished.most_walking} (limit {finished.walker_limit})
    Heat lost in all: {percent(share)} of the loss if nobody moved
    """
}
