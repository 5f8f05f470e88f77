// A connection's usual share of faults, from the day before the period.
import ./tally { Tally }

pub const history_minutes = 24 * 60

const min_hour_results = 20
const min_hours = 3
const assumed_level = 500

// Without a ceiling, a connection that had been down all day would pass for healthy.
const max_level = 2_500

// Faults in each 10,000 attempts.
pub type Level = Int where 0 <= it <= max_level

pub type Basis = measured | capped | assumed
pub data Usual { level: Level, basis: Basis }

// Takes the median of the hours, so that an outage in the history doesn't raise the level.
// `history` has a tally for each minute.
pub fn Usual.of(history: [Tally]) -> Usual {
  levels = history.chunks(60).filter_map(hour => level_of(tally.total(hour))).sorted()
  if levels.size < min_hours { return Usual { level: assumed_level, basis: :assumed } }

  median = levels[(levels.size - 1) / 2]
  level = Level.of(median) else return Usual { level: max_level, basis: :capped }
  Usual { level, basis: :measured }
}

fn level_of(hour: Tally) -> Int? {
  results = hour.succeeded + hour.faults
  if results < min_hour_results { return none }
  hour.faults * 10_000 / results
}
